// These tests run the real main on a fake terminal. Time is simulated, so waiting takes no time.
import sockets { FakeSignals }
import system { FakeDisk, FakeEnv, FakeLog, FakeStdin, FakeStdout }
import tasks
import unix { FakeTerminal }
import extra/tui
import ./helpers { away }

fn disk_with_family() -> FakeDisk {
  var disk = FakeDisk.new()
  disk.files["family.txt"] = copy helpers.example_text.bytes
  disk
}

with Env = FakeEnv { vars: Map(), arguments: ["family.txt"] },
  Fs, Disk, FileInfo, FileControl = disk_with_family(),
  Log = FakeLog.new(),
  Signals = FakeSignals.new(),
  Stdin = FakeStdin { input: [], stays_open: true },
  Stdout, Console = FakeStdout.new(),
  Terminal = FakeTerminal.new()

test "q quits, and the terminal is put back" {
  // If the q were lost, the program would rightly keep running.
  run_as_written()
  Stdin.after(2s, "q")
  expect main() == 0 and Terminal.mode is :normal
  expect Stdout.out.contains("Mon 1 Mar 2027")
}

test "Ctrl-C isn't a success" {
  run_as_written()
  Stdin.after(1s, "\x03")
  expect main() == 130
}

test "the terminal is put back after SIGTERM" {
  run_as_written()  // If the signal were lost, the program would rightly keep running.
  Signals.after(1s, :term)
  _ = main()
  expect Terminal.mode is :normal and Signals.exit_signal == :term
}

test "it says so if there's no terminal" {
  Terminal.attached = false
  expect main() == 1 and Log.lines.any(line => line.contains("can't use the terminal"))
}

test "a mistake in the file is reported with its line, and nothing is offered" {
  Fs.files["family.txt"] = copy "arrangement A | Ava\nusual Here | alwais | home\n".bytes
  expect main() == 1 and Stdout.out.is_empty()
  expect Log.lines.any(line => line.contains("family.txt: line 2: 'alwais' isn't a day"))
}

test "a missing file is reported" {
  Env.arguments = ["other.txt"]
  expect main() == 1 and Log.lines.any(line => line.contains("other.txt: no such file"))
}

fn screen_after(wait: Duration) -> Text {
  _ = tasks.sleep(wait)
  var pane = tui.Pane.new(80, 24, 0)
  _ = pane.push(Stdout.out)
  pane.frame(0).text()
}

fn write_family(text: Str) { Fs.files["family.txt"] = copy text.bytes }

test "r reads the file again, and keeps the question" {
  run_as_written()
  rule = "usual Lives here | always | home\n"
  write_family("arrangement A | Ava, Ben\n{rule}")
  for (time, keys) in [(1s, "1+"), (3s, "r"), (5s, "r"), (7s, "q")] { Stdin.after(time, keys) }

  _ = tasks.all(
    () => { expect main() == 0 },
    () => {
      _ = tasks.sleep(2s)
      write_family("arrangement A | Cleo, Ben, Ava\nusual\n")
      refused = screen_after(2s)
      expect refused.contains("Still showing the earlier rules. family.txt: line 2:")
      expect refused.contains("1 Ava  2✓Ben")

      write_family("arrangement A | Cleo, Ben, Ava\n{rule}")
      reloaded = screen_after(2s)
      expect reloaded.contains("1✓Cleo  2✓Ben  3 Ava") and reloaded.contains("Needs 3 nights")
      expect not reloaded.contains("Still showing")
    },
  )
}

test "r keeps commitments set aside" {
  run_as_written()
  Env.arguments = ["family.txt", "--from", "2027-01-09"]
  write_family(helpers.school_and_work)
  for (time, keys) in [(1s, "b\r{helpers.down}"), (3s, "r"), (5s, "b"), (7s, "q")] {
    Stdin.after(time, keys)
  }

  _ = tasks.all(
    () => { expect main() == 0 },
    () => {
      for _ in 0..2 {
        expect screen_after(2s).contains("Ava's School on 10 days, and Sam's Work on 10 days")
      }

      expect screen_after(2s).contains("Fri 22 Jan 17:00 – Mon 25 Jan 08:30")
    },
  )
}

test "a # in the middle of a line starts no comment" {
  run_as_written()
  Env.arguments = ["family.txt", "--from", "2027-01-09"]
  write_family("{helpers.school_and_work}\narrangement Other | Cleo, Dev  # ages 9, 12")
  Stdin.after(3s, "q")

  _ = tasks.all(
    () => { expect main() == 0 },
    () => {
      expect screen_after(2s).contains("1✓Ava  2✓Sam  3✓Cleo  4✓Dev  # ages 9  5✓12")
    },
  )
}

test "the year starts now, by the local clock" {
  // It's just after 09:00 on 1 March in UTC.
  Env.vars["TZ"] = "HST10"
  expect year_to_search(none) == helpers.span("2027-02-28 23:00", "2028-02-28")
}

test "a year at the calendar's end is refused" {
  Env.arguments = ["family.txt", "--from", "9999-01-01"]
  expect main() == 1 and Log.lines.any(line => line.contains("between the years 10 and 9990"))
}

// Expects the rule to stop the program from starting, and returns why.
fn refusal(when: Str) -> Text {
  run_as_written()
  Env.arguments = ["family.txt", "--from", "2027-01-09"]
  write_family(away(when))
  expect main() == 1 and Stdout.out.is_empty()
  "{Log.lines[0]}".trim_prefix("everyone-home: family.txt: ")
}

test "a school year that 'from' or 'until' falls in is refused, and not dropped" {
  (keyword, date) = each(("from", "2027-01-01"), ("from", "2027-06-30"), ("until", "2027-03-31"))
  expect refusal("Sep 1 to Jun 30 {keyword} {date}")
    == "line 4: its '{keyword}' date, {date}, falls partway through it; move that date, and write the part year as a rule with its own dates"
}

test "a week from Friday afternoon to Friday evening isn't taken for three hours" {
  expect refusal("Fri 15:00 to Fri 18:00 every 2 weeks from 2027-01-01")
    == "line 4: it could end that same Friday or a week later; before 'every', write 'Fri 15:00 to 18:00' for the same day, or '2027-01-01 15:00 to 2027-01-08 18:00' for a week"
}

test "an evening that ends at 00:00 isn't taken for nearly a year" {
  expect refusal("Dec 24 18:00 to Dec 24 00:00")
    == "line 4: it ends earlier in the day than it starts, so it would last nearly a year; write 24:00 for the midnight that ends the day, or end it on another day"
}

test "an hour of one digit isn't taken for morning" {
  run_as_written()
  (line, written, slip, readings) = each(
    (4, "Fri 17:00 to Sun 18:00", "Fri 5:00 to Sun 6:00", "05:00 or 17:00"),
    (8, "09:00 to 17:00", "09:00 to 5:00", "05:00 or 17:00"),
    (10, "Feb 19", "Feb 19\ndaytime 8:00 to 20:00", "08:00 or 20:00"),
  )
  write_family(helpers.school_and_work.replace(written, slip))
  Stdin.after(1s, "q")
  expect main() == 1 and Stdout.out.is_empty()
  expect Log.lines[0].contains("family.txt: line {line}: ")
  expect Log.lines[0].contains("the clock has 24 hours, so write {readings}")
}

test "a commitment that can't be understood stops the program" {
  run_as_written()
  line = each(
    "busy Piano | Tue 16:00 to 17:00",
    "busy Piano | Tue 16:00 to 17:00 | for Zed",
    "off Piano | Feb 15",
    "off School | Feb 15 | for Sam",
    "busy Term | Sep 1 to Jun 30 from 2027-01-01 | for Ava",
  )
  write_family("{helpers.school_and_work}\n{line}")
  expect main() == 1 and Stdout.out.is_empty()
  expect Log.lines.any(logged => logged.contains("family.txt: line 10: "))
}

test "after r, each of those is shown whole, over the earlier rules" {
  when = each(
    "Sep 1 to Jun 30 from 2027-01-01",
    "Fri 15:00 to Fri 18:00 every 2 weeks from 2027-01-01",
    "Dec 24 18:00 to Dec 24 00:00",
  )
  message = refusal(when)
  write_family(away("Sep 1 to Jun 30"))
  for (time, keys) in [(3s, "r"), (5s, "q")] { Stdin.after(time, keys) }

  _ = tasks.all(
    () => { expect main() == 0 },
    () => {
      _ = tasks.sleep(2s)
      write_family(away(when))
      screen = screen_after(2s).words().list().join(" ")
      expect screen.contains("Still showing the earlier rules. family.txt: {message}")
      expect screen.contains("Next Thu 1 Jul 00:00")
    },
  )
}
