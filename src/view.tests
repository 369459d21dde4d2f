import ./outing { Unit }
import ./helpers {
  away, down, escape, example_rules, example_text, left, right, school_and_work, span, up,
}
import ./questions { ask }
import ./screens { frame_after, render, words_on }

// Opens the file, types the keys and returns the words on the screen.
fn screen_after(keys: Str, text: Str = example_rules) -> Text {
  var app = ask(text)
  words_on(frame_after(edit app, keys))
}

fn highlighted_after(keys: Str) -> Text {
  var app = ask(example_rules)
  ui.highlighted_text(frame_after(edit app, keys))
}

test "the year lists its months" {
  screen = screen_after("")
  expect screen.contains("Sat 9 Jan 2027 – Sat 8 Jan 2028")
  expect screen.contains("Jan 2027") and screen.contains("Jan 2028")
}

test "the arrows choose a month" {
  expect highlighted_after(down + down + up).contains("Feb 2027")
}

test "a month's row marks the days that work, and the ones that are unresolved" {
  screen = screen_after("")
  expect screen.contains("Feb 2027 ····○●○···········○●○······· 2")
  expect screen.contains("Jun 2027 ···················?·········· 1")
  expect screen.contains("Next Fri 5 Feb 17:30 – Sun 7 Feb 18:00, 2 nights")
  expect screen.contains("Longest Mon 5 Jul 10:15 – Thu 22 Jul 18:00, 17 nights")
}

test "it says so when nothing works" {
  expect screen_after("", "arrangement A | Ava").contains("No stretch is long enough.")
}

test "leaving people out opens up more of the year" {
  screen = screen_after("3456")
  expect screen.contains("1✓Ava 2✓Ben 3 Cleo 4 Dev 5 Eli 6 Fay 7✓Sam 8✓Jo")
  expect screen.contains("Next Sat 9 Jan 00:00 – Fri 15 Jan 17:00, 6 nights")
  expect screen_after("3456" + "6543") == screen_after("")
  expect screen_after("9") == screen_after("")
}

test "with nobody chosen, nothing is offered" {
  expect screen_after("a").contains("Nobody is chosen.") and not screen_after("a").contains("○●")
  expect screen_after("aa") == screen_after("")
}

test "a month says so too" {
  screen = screen_after("a\r", school_and_work)
  expect screen.contains("Nothing works this month.")
  expect screen.contains("Sat 9 Jan Nobody is chosen.")
}

test "the list of people chooses too" {
  expect screen_after("w").contains("[✓] Cleo Week on, week off")
  expect screen_after("w" + down + " \r") == screen_after("2")
}

test "the tenth person has no digit, and is chosen in the list" {
  text = "arrangement A | A1, A2, A3, A4, A5, A6, A7, A8, A9, Zed\nusual Here | always | home"
  first_nine = "Who 1✓A1 2✓A2 3✓A3 4✓A4 5✓A5 6✓A6 7✓A7 8✓A8 9✓A9"
  expect screen_after("", text).contains("{first_nine} ✓Zed Needs")
  expect screen_after("w" + down.repeat(9) + " \r", text).contains("{first_nine} Zed Needs")
}

test "the outing can be longer, shorter or in another unit" {
  expect screen_after("+").contains("Next Sun 28 Mar 18:30 – Wed 31 Mar 15:00, 3 nights")
  expect screen_after("---").contains("Needs 1 night, in by 20:00, until 08:00")
  expect screen_after("h++").contains("Needs 4 hours, between 08:00 and 20:00")
  expect screen_after("d").contains("Needs 2 days, in by 08:00, until 20:00")
}

test "= lengthens the outing as + does" {
  screen = screen_after("=", school_and_work)
  expect screen == screen_after("+", school_and_work) and screen.contains("Needs 3 nights")
  expect screen.contains("Next Fri 22 Jan 17:00 – Mon 25 Jan 08:30")
}

test "an outing of hours can fill the daytime, and no more" {
  twelve_hours = "h" + "+".repeat(10)
  screen = screen_after(twelve_hours, school_and_work)
  expect screen.contains("Needs 12 hours")
  expect screen.contains("Next Sat 9 Jan 00:00 – Mon 11 Jan 08:30, 2 days")

  var app = ask(school_and_work)
  expect words_on(frame_after(edit app, twelve_hours + "+")).contains("No stretch is long enough.")
  expect app.outing.count == 13 and app.findings.is_empty()
}

test "a stretch can fill the year, and says that only the search bounds it" {
  screen = screen_after("1b\r", school_and_work)
  expect screen.contains("● Sat 9 Jan 00:00 – Sat 8 Jan 24:00") and screen.count(" – ") == 2
  expect screen.contains("with room for 364 nights.")
  expect screen.contains(
    "It starts where the search does. It ends where the search does, and may go on."
  )
}

test "that stretch is offered for 364 nights and no more, and + stops at 366" {
  var app = ask(school_and_work, 364, :nights, only: "Sam", counts_commitments: false)
  expect app.stretches() == [span("2027-01-09", "2028-01-09")]
  expect words_on(frame_after(edit app, "+")).contains("Needs 365 nights")
    and app.stretches().is_empty()

  longest = words_on(frame_after(edit app, "+"))
  expect longest.contains("Needs 366 nights") and words_on(frame_after(edit app, "+")) == longest
}

test "a month opens into its stretches, and says what bounds each" {
  screen = screen_after(down + "\r")
  expect screen.contains("February 2027")
  expect screen.contains("● Fri 5 Feb 17:30 – Sun 7 Feb 18:00 2 nights")
  expect screen.contains("● Fri 19 Feb 17:30 – Sun 21 Feb 18:00 2 nights")
  expect screen.contains(
    "Just before: Eli and Fay in handover. Just after: Eli and Fay at Marisol's."
  )
}

test "the cursor follows the list, and moves by a day or a month within the year" {
  expect screen_after(down + "\r" + right).contains("Sat 6 Feb Everyone you chose is home all day.")
  expect screen_after(down + "\r" + down)
    .contains("Fri 19 Feb For some or all of the day: Eli and Fay at")
  expect screen_after("\r" + left + "[").contains("Sat 9 Jan For some")
  expect screen_after("\r" + "]".repeat(14) + right.repeat(9))
    .contains("Sat 8 Jan Everyone you chose")
  expect highlighted_after("\r]]" + escape).contains("Mar 2027")
}

test "a stretch that crosses into a month is listed in both" {
  stretch = "● Fri 30 Apr 17:30 – Sun 2 May 18:00"
  expect screen_after("\r]]]").contains(stretch) and screen_after("\r]]]]").contains(stretch)
}

test "a conflict is listed with both of its rules, for whoever it's about" {
  screen = screen_after("\r]]]]]")
  expect screen.contains("? Sun 20 Jun 12:00 – 19:00 unresolved")
  expect screen.contains(
    "Rules of equal rank disagree about Ben. Father's Day (holiday, line 19) says home Ben's birthday (holiday, line 20) says Dana's"
  )
  expect not screen_after("2\r]]]]]").contains("? Sun 20 Jun")
}

test "time that no rule covers is pointed out" {
  expect screen_after("\r", "arrangement A | Ava").contains("No rule says where to find Ava.")
}

test "details that don't fit can be scrolled" {
  text = "place Camp\narrangement A | Ava\n"
    + "usual Here | always | home\nusual There | always | Camp\n".repeat(4)
  expect not screen_after("\r", text).contains("This time isn't offered")
  expect screen_after("\r\x1b[6~", text).contains("This time isn't offered")
}

test "another conflict's details start from the top, and so say who it's about" {
  text = "place Camp\narrangement A | Ava, Ben\n"
    + "usual Here | always | home\nusual There | always | Camp\n".repeat(4)
  expect screen_after("\r\x1b[6~1", text).contains("Rules of equal rank disagree about Ben.")
}

test "a day opens into the rule that places each child" {
  screen = screen_after(down + "\r\r")
  expect screen.contains("Fri 5 Feb 2027")
  expect screen.contains("00:00–24:00 at home: Our week (usual, line 25)")
  expect screen.contains("Eli and Fay {"░".repeat(32)}▒▒▒{"█".repeat(13)}")
  expect screen.contains("00:00–16:00 at Marisol's: School nights (usual, line 36)")
  expect screen.contains("16:00–17:30 in handover: Our weekend (rotation, line 37)")
  expect screen.contains(
    "17:30–24:00 at home: Our weekend (rotation, line 37) 1st, 3rd and 5th Fri"
  )
  expect screen_after(down + "\r\r" + right + escape).contains("Sat 6 Feb Everyone")
}

test "a holiday says whose year it is, and what it overrides" {
  screen = screen_after("\r]]" + down + down + left + "\r")
  expect screen.contains(
    "at home: Easter (holiday, line 31) Fri before Easter 09:00 to Mon 18:00, in odd years overrides Rob's week (rotation, line 26)"
  )
}

test "a day shows a conflict even for someone who isn't chosen" {
  screen = screen_after("\r]]]]]\r2\x1b[F")
  expect screen.contains("Ben (not chosen)")
  expect screen.contains("12:00–19:00 unresolved Father's Day (holiday, line 19) says home")
  expect screen.contains("Ben's birthday (holiday, line 20) says Dana's")
}

test "a day shows time that no rule covers, and the handover after it" {
  text = """
    arrangement A | Ava | handover 30m
    usual Here | 2027-01-09 12:00 to 2027-01-20 12:00 | home
    """
  screen = screen_after("\r\r", text)
  expect screen.contains("Sat 9 Jan 2027")
  expect screen.contains("Ava {"?".repeat(24)}▒{"█".repeat(23)} 00:00–12:00 placed by no rule")
  expect screen.contains("12:00–12:30 in handover: Here (usual, line 2)")
  expect screen.contains("12:30–24:00 at home: Here (usual, line 2)")
}

test "a bar doesn't hide a short absence" {
  text = "place Shop\narrangement A | Ava\nusual Here | always | home\nexception Errand | 00:40 to 00:41 | Shop"
  expect screen_after("\r\r", text).contains("Ava █░██")
}

test "a near miss says which household to ask, for which night, and what to write down" {
  expect screen_after("+").contains("Feb 2027 ···◇◇◇◇◇·········◇◇◇◇◇······ 4")

  screen = screen_after("+\r]")
  expect screen.contains("◇ Thu 4 Feb 13:30 – Sun 7 Feb 18:00 near miss")
  expect screen.contains(
    "Swap the night of Thu 4 Feb with Marisol's, and there's room for 3 nights."
  )
  expect screen.contains("Eli and Fay would be home instead of: School nights (usual, line 36).")
  expect screen.contains("You could give Sat 30 Jan in return. Press s")

  lines = screen_after("+\r]s")
  expect lines.contains("Swap the night of Thu 4 Feb for Sat 30 Jan with Marisol's.")
  expect lines.contains("swap Agreed | 2027-02-04 12:00 to Fri 16:00 | home | for Eli, Fay")
  expect lines.contains("swap Agreed | 2027-01-30 12:00 to Sun 18:00 | Marisol's | for Eli, Fay")
}

test "the lines open only for a near miss, and close at Esc or another question" {
  expect screen_after("\r]s") == screen_after("\r]")
  key = each("+", "1", "h")
  expect screen_after("+\r]s" + key) == screen_after("+\r]" + key)
  expect screen_after("+\r]s" + escape) == screen_after("+\r]")
}

test "a near miss is for the chosen people only" {
  expect screen_after("+125\r]").contains("Fay would be home instead of")
  expect screen_after("+" + down.repeat(12) + "-\r").contains("The search ends here")
}

const every_key: [Str; 24] = [
  up,
  down,
  left,
  right,
  escape,
  "\r",
  "\r",
  "\t",
  "[",
  "]",
  "]",
  "1",
  "5",
  "a",
  "w",
  " ",
  "+",
  "-",
  "h",
  "d",
  "s",
  "b",
  "\x1b[F",
  "\x1b[6~",
]

type Presses = List<u8> where it.size <= 30

test "only y asks for a swap to be added" {
  var app = ask(example_rules)
  keys = "+\r]s" + each(every_key) + each("", "r", "Y", "\x19", "\x1b[200~y\x1b[201~")
  _ = frame_after(edit app, keys)
  expect app.to_record is none
}

test "no keys or screen size lose the cursor" (presses: Presses, columns: u8, rows: u8) {
  var app = ask(each(example_rules, example_text))
  var session = ui.Session.new((columns, rows / 4))
  for press in presses {
    _ = render(edit session, edit app, every_key[press % every_key.size])
    expect app.year.first_day() <= app.day <= app.year.last_day()
    expect (app.selected_finding() is none) == app.month_findings().is_empty()
  }
}

test "whatever key selects another finding, scrolling before it makes no difference" {
  // The screen is so short that the details of any near miss can be scrolled.
  short = (80, 19)
  var app = ask(example_rules)
  top = frame_after(edit app, "+\r]", short).text()
  var scrolled = copy app, unscrolled = copy app
  expect frame_after(edit scrolled, "\x1b[6~", short).text() != top

  key = each(every_key)
  screen = frame_after(edit scrolled, "\x1b[6~" + key, short).text()
  if scrolled.selected_finding() != app.selected_finding() {
    expect screen == frame_after(edit unscrolled, key, short).text()
  }
}

test "for an outing of hours, a long stretch is measured in days" {
  expect screen_after("h").contains("Longest Mon 5 Jul 10:15 – Thu 22 Jul 18:00, 16 days")
  expect screen_after("h\r]").contains("with Marisol's, and there's room for 4 hours.")
}

test "the longest stretch is the one with the most nights, and not the most minutes" {
  text = """
    household Dana's
    arrangement A | Ava
    usual There | always | Dana's
    exception Two nights | 2027-02-05 19:00 to Sun 09:00 | home
    exception One night | 2027-03-05 20:30 to Mon 07:30 | home
    """
  expect screen_after("-", text).contains("Longest Fri 5 Feb 19:00 – Sun 7 Feb 09:00, 2 nights")
}

test "for an outing of hours, it's the one with the most days" {
  text = """
    household Dana's
    arrangement A | Ava
    usual There | always | Dana's
    exception One day | 2027-02-05 08:30 to Sun 19:30 | home
    exception Two days | 2027-03-05 08:00 to Sat 20:00 | home
    """
  expect screen_after("h", text).contains("Longest Fri 5 Mar 08:00 – Sat 6 Mar 20:00, 2 days")
}

test "whole school years can have dates, and a last weekend stays whole" {
  expect screen_after("", away("Sep 1 to Jun 30 from 2026-09-01 until 2027-06-30"))
    .contains("Next Thu 1 Jul 00:00")
  expect screen_after("", away("Sep 1 to Jun 30 from 2027-07-01"))
    .contains("Next Sat 9 Jan 00:00 – Tue 31 Aug 24:00")
  expect screen_after("", away("Fri 17:00 to Sun 18:00 until 2027-01-15"))
    .contains("Longest Sun 17 Jan 18:00")
}

test "a month names the commitments that spoil a day, and those that bound a stretch" {
  expect screen_after("\r" + right.repeat(6), school_and_work).contains(
    "Fri 15 Jan For some or all of the day: Ava at Dana's; Ava busy with School; Sam busy with Work."
  )
  expect screen_after("2\r" + right.repeat(2), school_and_work)
    .contains("Mon 11 Jan For some or all of the day: Ava busy with School. ─")
  expect screen_after("2\r" + right.repeat(37), school_and_work)
    .contains("Mon 15 Feb Everyone you chose is home all day.")
  expect screen_after("\r" + down + down, school_and_work)
    .contains("Just before: Sam busy with Work. Just after: Ava busy with School.")
}

test "every screen shows whether commitments count, and b changes that there" {
  keys = each("", "\r", "\r\r", "\r" + down + "s", "w")
  expect screen_after(keys, school_and_work).contains("Commitments count b set aside")
  expect screen_after("b" + keys, school_and_work)
    .contains("Commitments are set aside b count them")
  expect screen_after(keys + "b", school_and_work)
    .contains("Commitments are set aside b count them")
}

test "a long list of people doesn't hide that" {
  names = List.filled_by(30, n => "Child {n}").join(", ")
  expect screen_after("w", "arrangement A | {names}\nbusy School | weekdays | for Child 1")
    .contains("Commitments count b set aside")
}

test "a commitment that's set aside doesn't spoil a day" {
  expect screen_after("b\r" + right.repeat(2), school_and_work)
    .contains("Mon 11 Jan Everyone you chose is home all day.")
}

test "without commitments, b is neither shown nor does anything" {
  expect not screen_after("").contains("Commitments")
  expect screen_after("+\r]sb") == screen_after("+\r]s")
}

test "with commitments set aside, a stretch says which it overlaps, and on how many days" {
  screen = screen_after("b\r" + down, school_and_work)
  expect screen.contains("● Sun 17 Jan 18:30 – Fri 29 Jan 17:00")
  expect screen.contains("It overlaps Ava's School on 10 days, and Sam's Work on 10 days.")
  expect screen_after("1b\r", school_and_work).contains("It overlaps Sam's Work on 260 days.")
  expect not screen_after("\r", school_and_work).contains("It overlaps")
}

test "so does a near miss" {
  keys = "b" + "+".repeat(11) + "\r" + down
  expect screen_after(keys, school_and_work)
    .contains("room for 13 nights. It overlaps Ava's School on 10 days, and Sam's Work on 10 days.")
}

test "a day counts once, a night shift is on two, and time that's lifted isn't counted" {
  text = """
    arrangement A | Ava, Ben, Cleo
    usual Here | 2027-01-11 12:00 to Fri 08:30 | home
    busy School | weekdays 08:30 to 11:00 | for Ava, Ben, Cleo
    busy School | Tue 13:00 to 15:00 | for Ava
    off School | Wed to Thu | for Cleo
    busy Shift | Tue 22:00 to 06:00 | for Ben
    """
  expect screen_after("b\r" + down, text).contains(
    "It overlaps Ava and Ben's School on 3 days, Cleo's School on 1 day, and Ben's Shift on 2 days."
  )
  expect screen_after("b\r" + down, "{text}\noff School | always\noff Shift | Jan 12 to Jan 13")
    .contains("It overlaps none of their commitments.")
}

test "a day shows each commitment beside the rules, and what lifts it, whatever b says" {
  screen =
    screen_after(each("", "b") + "2\r" + right.repeat(4) + "\r", helpers.with_an_afternoon_off)
  expect screen.contains("Wed 13 Jan 2027")
  expect screen.contains(
    "Ava {"█".repeat(17)}{"▚".repeat(7)}{"█".repeat(24)} 00:00–24:00 at home: Lives here (usual, line 3) 08:30–12:00 busy with School (line 8) 12:00–15:00 let off School (line 7 lifts line 8)"
  )
  expect screen.contains("(usual, line 6) 09:00–17:00 busy with Work (line 9)")
  expect screen.contains("█ home ▚ busy ▒ handover ░ away # busy, not home ? unresolved")
}

test "in a bar, being busy hides no absence or conflict, and a busy minute isn't hidden" {
  text = """
    place Shop
    arrangement A | Ava
    usual Here | always | home
    exception Errand | 01:00 to 02:30 | Shop
    exception Chores | 02:00 to 02:30 | home
    busy Alarm | 00:29 to 00:30 | for Ava
    busy Call | 01:30 to 03:00 | for Ava
    """
  expect screen_after("\r\r", text).contains("Ava ▚█░#?▚██")
  expect screen_after("\r\r").contains("█ home ▒ handover ░ away ? unresolved")
}

test "the example family's school and work rule out near misses, until they're set aside" {
  expect screen_after("+", example_text).contains("Mar 2027 ····◇◇◇◇··········◇◇◇◇········· 2")
  expect screen_after("+b", example_text).contains("Mar 2027 ···◇◇◇◇◇·········◇◇◇◇◇·····○●●○ 1 4")
}

test "at 80 by 24, each of the example family's days is summed up in full" {
  var app = ask(example_text)
  app.screen = :month
  for day in app.year.first_day()..=app.year.last_day() {
    app.go_to_day(day)
    expect not frame_after(edit app, "").text().contains("…")
  }
}

test "and each finding's details fit without scrolling" {
  (count, unit) = each((6, Unit.hours), (2, Unit.nights), (3, Unit.nights))
  var app = ask(example_text, count, unit, counts_commitments: each(true, false))
  app.screen = :month
  for month in app.year.months() {
    app.go_to_month(month)
    for index, finding in app.month_findings() {
      app.select(index)
      last_words: Str = match finding {
        :stretch(span) => if span.end == app.year.end { "It ends" } else { "Just after" }
        :near_miss(miss) => {
          is_unlike =
            app.repayment(miss) is some(given) and app.is_free(given) != app.is_free(miss.swap)
          if is_unlike { "free night" } else { "Press s" }
        }
        :unresolved(_) => "This time isn't offered"
      }

      expect frame_after(edit app, "").text().contains(last_words)
    }
  }
}

test "a long mistake in a file with a long path is whole both times, after r and then y" {
  message = "/Users/somebody/Library/Mobile Documents/Family/Arrangements/family.txt: line 64: it could end that same Wednesday or a week later; before 'every', write 'Wed 15:00 to 18:00' for the same day, or '2027-01-06 15:00 to 2027-01-13 18:00' for a week"
  var app = ask(example_text)
  app.go_to_day(helpers.day(each("2027-01-09", "2027-03-04")))
  (app.screen, app.load_failure, app.outcome) = (:month, message, :not_added(message))
  expect words_on(frame_after(edit app, "")).count(message) == 2
}
