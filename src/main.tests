// Starting, reading the file again and stopping, with the real main on a simulated machine.
import server/scenarios { HostProcess }
import ./helpers { away, down, example_text, school_and_work }
import ./machine { on_machine, press, refusal, save_family, start, using }

// The system puts the terminal back when any program ends, so this has to look before that.
fn main_and_then_the_terminal() -> u8 {
  code = main()
  if Terminal.set_input_mode(:normal) is :done(:normal) { Log.line("the terminal is back") }
  code
}

// Stops the program in this way, and expects this exit code and the terminal to be put back.
fn expect_clean_exit(code: Int, stop: fn(HostProcess)) {
  scenarios.run(main_and_then_the_terminal, autostart: false, () => {
    save_family(example_text)
    program = start()
    stop(program)
    expect program.wait_for_exit(10s) == code
    expect program.stderr() == "the terminal is back\n"
  })
}

test "q quits, and the terminal is put back" with scenarios {
  expect_clean_exit(0, program => program.type_text("q"))
}

test "Ctrl-C isn't a success" with scenarios {
  expect_clean_exit(130, program => program.type_text("\x03"))
}

test "the terminal is put back after SIGTERM, and the program ends by that signal" with scenarios {
  expect_clean_exit(143, program => program.signal(:term))
}

test "it says so if there's no terminal" with scenarios {
  on_machine(example_text, () => {
    expect refusal(has_terminal: false).starts_with("can't use the terminal")
  })
}

test "a mistake in the file is reported with its line, and nothing is offered" with scenarios {
  on_machine("arrangement A | Ava\nusual Here | alwais | home\n", () => {
    expect refusal().starts_with("family.txt: line 2: 'alwais' isn't a day")
  })
}

test "a missing file is reported" with scenarios {
  on_machine(example_text, () => {
    expect refusal("other.txt").starts_with("other.txt: no such file")
  })
}

test "r reads the file again, and keeps the question" with scenarios {
  rule = "usual Lives here | always | home\n"
  using("arrangement A | Ava, Ben\n{rule}", program => {
    _ = press(program, "1+")
    save_family("arrangement A | Cleo, Ben, Ava\nusual\n")
    refused = press(program, "r")
    expect refused.contains("Still showing the earlier rules. family.txt: line 2:")
    expect refused.contains("1 Ava 2✓Ben")

    save_family("arrangement A | Cleo, Ben, Ava\n{rule}")
    reloaded = press(program, "r")
    expect reloaded.contains("1✓Cleo 2✓Ben 3 Ava") and reloaded.contains("Needs 3 nights")
    expect not reloaded.contains("Still showing")
  })
}

test "r keeps commitments set aside" with scenarios {
  using(school_and_work, program => {
    for keys in ["b\r{down}", "r"] {
      expect press(program, keys).contains("Ava's School on 10 days, and Sam's Work on 10 days")
    }

    expect press(program, "b").contains("Fri 22 Jan 17:00 – Mon 25 Jan 08:30")
  })
}

test "a # in the middle of a line starts no comment" with scenarios {
  using("{school_and_work}\narrangement Other | Cleo, Dev  # ages 9, 12", program => {
    expect machine.frame_of(program).text().contains("1✓Ava  2✓Sam  3✓Cleo  4✓Dev  # ages 9  5✓12")
  })
}

test "the year starts now, by the local clock" with scenarios {
  // It's just after 09:00 on 1 March in UTC.
  (time_zone, year, stretch) = each(
    ("", "Mon 1 Mar 2027 – Tue 29 Feb 2028", "Mon 1 Mar 09:00 – Tue 29 Feb 24:00"),
    ("TZ=HST10", "Sun 28 Feb 2027 – Sun 27 Feb 2028", "Sun 28 Feb 23:00 – Sun 27 Feb 24:00"),
  )
  on_machine("arrangement A | Ava\nusual Here | always | home", () => {
    program = scenarios.start_command("{time_zone} family.txt", has_terminal: true)
    screen = press(program, "")
    expect screen.contains(year) and screen.contains("Next {stretch}")
    program.signal(:kill)
  })
}

test "a year at the calendar's end is refused" with scenarios {
  on_machine(example_text, () => {
    expect refusal("family.txt --from 9999-01-01").contains("between the years 10 and 9990")
  })
}

test "a school year that 'from' or 'until' falls in is refused, and not dropped" with scenarios {
  (keyword, date) = each(("from", "2027-01-01"), ("from", "2027-06-30"), ("until", "2027-03-31"))
  on_machine(away("Sep 1 to Jun 30 {keyword} {date}"), () => {
    expect refusal()
      == "family.txt: line 4: its '{keyword}' date, {date}, falls partway through it; move that date, and write the part year as a rule with its own dates"
  })
}

test "a week from Friday afternoon to Friday evening isn't taken for three hours" with scenarios {
  on_machine(away("Fri 15:00 to Fri 18:00 every 2 weeks from 2027-01-01"), () => {
    expect refusal()
      == "family.txt: line 4: it could end that same Friday or a week later; before 'every', write 'Fri 15:00 to 18:00' for the same day, or '2027-01-01 15:00 to 2027-01-08 18:00' for a week"
  })
}

test "an evening that ends at 00:00 isn't taken for nearly a year" with scenarios {
  on_machine(away("Dec 24 18:00 to Dec 24 00:00"), () => {
    expect refusal()
      == "family.txt: line 4: it ends earlier in the day than it starts, so it would last nearly a year; write 24:00 for the midnight that ends the day, or end it on another day"
  })
}

test "after r, each of those is shown whole, over the earlier rules" with scenarios {
  when = each(
    "Sep 1 to Jun 30 from 2027-01-01",
    "Fri 15:00 to Fri 18:00 every 2 weeks from 2027-01-01",
    "Dec 24 18:00 to Dec 24 00:00",
  )
  using(away("Sep 1 to Jun 30"), program => {
    save_family(away(when))
    screen = press(program, "r")
    expect screen.contains("Still showing the earlier rules. {refusal()}")
    expect screen.contains("Next Thu 1 Jul 00:00")
  })
}

test "an hour of one digit isn't taken for morning" with scenarios {
  (line, written, slip, readings) = each(
    (4, "Fri 17:00 to Sun 18:00", "Fri 5:00 to Sun 6:00", "05:00 or 17:00"),
    (8, "09:00 to 17:00", "09:00 to 5:00", "05:00 or 17:00"),
    (10, "Feb 19", "Feb 19\ndaytime 8:00 to 20:00", "08:00 or 20:00"),
  )
  on_machine(school_and_work.replace(written, slip), () => {
    reason = refusal()
    expect reason.starts_with("family.txt: line {line}: ")
    expect reason.contains("the clock has 24 hours, so write {readings}")
  })
}

test "a commitment that can't be understood stops the program" with scenarios {
  line = each(
    "busy Piano | Tue 16:00 to 17:00",
    "busy Piano | Tue 16:00 to 17:00 | for Zed",
    "off Piano | Feb 15",
    "off School | Feb 15 | for Sam",
    "busy Term | Sep 1 to Jun 30 from 2027-01-01 | for Ava",
  )
  on_machine("{school_and_work}\n{line}", () => {
    expect refusal().starts_with("family.txt: line 10: ")
  })
}
