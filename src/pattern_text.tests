import time
import ./helpers { day, span }

// Returns the first two occurrences from March 2027 on.
fn meaning(text: Str) -> Text {
  occurrences = parse_pattern(text).occurrences(span("2027-03-01", "2028-03-01"))
  occurrences.first_items(2).map(each => each.describe()).join("; ")
}

fn complaint(text: Str) -> Text {
  _ = parse_pattern(text) catch e { return e.message }
  "accepted"
}

test meaning {
  "always"                                         => "Mon 1 Mar 00:00 – Tue 29 Feb 24:00"
  "2027-07-01 to 2027-07-14"                       => "Thu 1 Jul 00:00 – Wed 14 Jul 24:00"
  "2027-03-05 17:00 to Sun 18:00"                  => "Fri 5 Mar 17:00 – Sun 7 Mar 18:00"
  "09:00 to 15:00"                                 => "Mon 1 Mar 09:00 – 15:00; Tue 2 Mar 09:00 – 15:00"
  "weekdays 08:30 to 15:00 from 2027-03-05"        => "Fri 5 Mar 08:30 – 15:00; Mon 8 Mar 08:30 – 15:00"
  "Weekdays 20:00 to 07:00 from 2027-03-05"        => "Fri 5 Mar 20:00 – Sat 6 Mar 07:00; Mon 8 Mar 20:00 – Tue 9 Mar 07:00"
  "weekdays from 2027-03-06"                       => "Mon 8 Mar 00:00 – 24:00; Tue 9 Mar 00:00 – 24:00"
  "Wednesday 15:00 to 19:30"                       => "Wed 3 Mar 15:00 – 19:30; Wed 10 Mar 15:00 – 19:30"
  "Wed 15:00 to 08:00 until 2027-03-03"            => "Wed 3 Mar 15:00 – Thu 4 Mar 08:00"
  "Fri 17:00 to Sun 18:00 every 2 weeks from 2027-01-01" => "Fri 12 Mar 17:00 – Sun 14 Mar 18:00; Fri 26 Mar 17:00 – Sun 28 Mar 18:00"
  "Fri 18:00 to Fri 18:00 every 2 weeks from 2027-02-26 until 2027-03-11" => "Fri 26 Feb 18:00 – Fri 5 Mar 18:00"
  "2027-03-02 to 2027-03-03 every 4 days"          => "Tue 2 Mar 00:00 – Wed 3 Mar 24:00; Sat 6 Mar 00:00 – Sun 7 Mar 24:00"
  "1st, 3rd and 5th Fri from 2027-04-10"           => "Fri 16 Apr 00:00 – 24:00; Fri 30 Apr 00:00 – 24:00"
  "Dec 24 12:00 to 26 December 12:00"              => "Fri 24 Dec 12:00 – Sun 26 Dec 12:00"
  "Jul 5, 12:00 to Jul 9, 18:00"                   => "Mon 5 Jul 12:00 – Fri 9 Jul 18:00"
  "Fri to Fri 00:00 every 2 weeks from 2027-03-05" => "Fri 5 Mar 00:00 – Thu 11 Mar 24:00; Fri 19 Mar 00:00 – Thu 25 Mar 24:00"
  "second Sun of May"                              => "Sun 9 May 00:00 – 24:00"
  "Wed before 4th Thu of Nov 18:00 to Sun 18:00"   => "Wed 24 Nov 18:00 – Sun 28 Nov 18:00"
  "Fri before Easter to Mon after Easter"          => "Fri 26 Mar 00:00 – Mon 29 Mar 24:00"
}

test "an end that can be read only one way is accepted" {
  expect meaning("Fri 15:00 to 18:00 every 2 weeks from 2027-01-01")
    == "Fri 12 Mar 15:00 – 18:00; Fri 26 Mar 15:00 – 18:00"
  expect meaning("2027-01-01 15:00 to 2027-01-08 18:00 every 14 days")
    == "Fri 26 Feb 15:00 – Fri 5 Mar 18:00; Fri 12 Mar 15:00 – Fri 19 Mar 18:00"
  expect meaning("Mon 15:00 to Mon 08:00 every 2 weeks from 2027-01-04")
    == "Mon 1 Mar 15:00 – Mon 8 Mar 08:00; Mon 15 Mar 15:00 – Mon 22 Mar 08:00"
  expect meaning("Fri 15:00 to Fri 18:00") == "Fri 5 Mar 15:00 – 18:00; Fri 12 Mar 15:00 – 18:00"
  expect meaning("Dec 24 18:00 to 24:00") == "Fri 24 Dec 18:00 – 24:00"
  expect meaning("Jul 1 12:00 to Jul 1 12:00")
    == "Wed 1 Jul 12:00 – Thu 1 Jul 12:00; Thu 1 Jul 12:00 – Sat 1 Jul 12:00"
  expect meaning("2027-03-05 12:00 to Fri 24:00") == "Fri 5 Mar 12:00 – 24:00"
}

test "any other end is the first time that it comes round" {
  expect meaning("2027-01-01 15:00 to Fri 18:00 every 2 weeks")
    == "Fri 12 Mar 15:00 – 18:00; Fri 26 Mar 15:00 – 18:00"
  expect meaning("1st and 3rd Fri 15:00 to Fri 18:00")
    == "Fri 5 Mar 15:00 – 18:00; Fri 19 Mar 15:00 – 18:00"
  expect first_in_2027("Dec 24 to Dec 24 00:00") == span("2027-12-24", "2028-12-24")
}

test complaint {
  ""                                         => "a day or a time is missing"
  "Fri to"                                   => "a day or a time is missing"
  "Fri 17:00"                                => "say when it ends, as in 'Wed 15:00 to 19:00'"
  "Fri 17:60 to Sun"                         => "'17:60' isn't a time such as 08:30 or 17:00"
  "Fri 5:00 to Sun 6:00"                     => "'5:00' could be before or after noon; the clock has 24 hours, so write 05:00 or 17:00"
  "Fri to Sun 24:01"                         => "'24:01' isn't a time such as 08:30 or 17:00"
  "Fri 24:00 to Sun"                         => "start at 00:00 on the next day, not at 24:00"
  "Fri 5pm to Sun"                           => "'fri 5pm' isn't a day such as 2027-03-05, Fri, Dec 24 or 4th Thu of Nov"
  "Sat, Sun"                                 => "'sat' isn't 1st, 2nd, 3rd, 4th, 5th or last"
  "and Fri"                                  => "'and' isn't a list such as '1st, 3rd and 5th'"
  "1st and Fri"                              => "'1st and' isn't a list such as '1st, 3rd and 5th'"
  "2nd last Fri"                             => "'2nd last' isn't a list such as '1st, 3rd and 5th'"
  "1st and first Fri"                        => "'first' is named twice"
  "Fri,"                                     => "'fri ,' isn't a day such as 2027-03-05, Fri, Dec 24 or 4th Thu of Nov"
  "Dec +24"                                  => "'+24' isn't a day that every December has"
  "Day before Easter"                        => "'day' isn't a day of the week"
  "15:00 to Thu 08:00"                       => "say which day it starts on, as in 'Wed 15:00 to Thu 08:00'"
  "weekdays 15:00 to Thu 08:00"              => "say which day it starts on, as in 'Wed 15:00 to Thu 08:00'"
  "Fri 15:00 to weekdays 08:00"              => "it has to end at a time, on a day of the week, or on a date written like its start"
  "weekdays every 2 weeks from 2027-01-04"   => "to repeat like this, it has to start on a date such as 2027-03-05"
  "2027-02-30"                               => "'2027-02-30' isn't a date such as 2027-03-05"
  "Feb 29"                                   => "'29' isn't a day that every February has"
  "5th Mon of May"                           => "not every year has a '5th mon of may'; try 'last'"
  "2027-03-05 to 2027-03-04"                 => "it has to end after it starts"
  "1st Fri to 1st Sun"                       => "it has to end at a time, on a day of the week, or on a date written like its start"
  "2nd Sat of May to 2nd Sun of May"         => "in some years it would end before it starts"
  "Fri to Sun every 2 weeks"                 => "add 'from' and the date of the first Friday"
  "Fri to Sun every 2 weeks from 2027-01-09" => "Sat 9 Jan 2027 isn't a Friday"
  "Fri every 10 days from 2027-01-08"        => "to repeat like this, it has to start on a date such as 2027-03-05"
  "2027-01-08 every 0 days"                  => "it has to repeat after 1 day to 7 years"
  "2027-01-08 every 9223372036854775807 weeks" => "it has to repeat after 1 day to 7 years"
  "2027-01-01 to 2027-01-08 every 1 week"    => "it would start again before it has ended"
  "2027-01-08 until 2027-02-01"              => "'from' and 'until' are only for something that repeats"
  "Fri from 2027-02-01 until 2027-01-01"     => "its 'until' date is before it begins"
}

test "a time is accepted just if it's written as the screens would show it" {
  (hour, digits) = (each(0..=25), each(1..=3))
  for minute in 0..=60 {
    word = "{hour.zero_pad(digits)}:{minute.zero_pad(2)}"
    clock = ClockTime.of(hour * 60 + minute)
    is_as_shown = clock is some(shown) and wall.clock_text(shown) == word
    expect (word, parse_clock(word) catch _ { none })
      == (word, if is_as_shown { clock } else { none })
  }
}

test "a week from Friday to Friday isn't taken for one Friday" {
  expect complaint("Fri to Fri every 2 weeks from 2027-01-01")
    == "it could end that same Friday or a week later; give both times, as in 'Fri 18:00 to Fri 18:00' for a week"
}

// The harm to avoid is a week away that shrinks to a day, which would leave the child looking free.
test "a rule that runs to a weekday reaches a later day, unless two times say that it doesn't" {
  (start, repeat) = each(
    ("Wed", ""),
    ("Fri", "every 2 weeks from 2027-03-05"),
    ("1st and 3rd Thu", ""),
    ("last Mon of May", ""),
    ("Easter", ""),
    ("Sat before Easter", ""),
    ("Tue after Jul 4", ""),
    ("Dec 24", ""),
    ("2027-03-05", ""),
    ("2027-03-06", "every 10 days"),
  )
  (start_time, end_time) = each(("", ""), ("18:00", ""), ("", "18:00"))

  var refused = 0
  for weekday in wall.weekday_names {
    // Two times settle it, except in the rotation that names Friday at both ends.
    is_clear = start != "Fri" or weekday != "Friday"
    expect (complaint("{start} 09:00 to {weekday} 18:00 {repeat}") == "accepted") == is_clear

    text = "{start} {start_time} to {weekday} {end_time} {repeat}"
    found = parse_pattern(text) catch _ {
      refused += 1
      continue
    }

    occurrences = found.occurrences(span("2027-01-01", "2029-01-01"))
    expect (text, occurrences.any(one => one.last_day() > one.first_day())) == (text, true)
  }

  expect refused <= 1
}

const clocks = ["00:00", "00:01", "15:00", "15:01", "23:59", "24:00"]

fn first_in_2027(text: Str) -> Span {
  parse_pattern(text)
      .occurrences(span("2027-01-01", "2028-01-01"))
      .first_where(one => one.first_day() >= day("2027-01-01"))
    else panic("it never starts")
}

// The harm to avoid is the same, for a rotation that gives both times.
test "a rotation from a weekday to the same one is about a week, or says how to write each meaning" {
  first = day("2027-01-01") + each(0..7)
  weekday = wall.weekday_names[wall.weekday_of(first)]
  repeat = "every {each("2 weeks", "14 days", "3 weeks", "52 weeks")} from {wall.date_of(first)}"
  for opens in clocks[..5] {
    for closes in clocks {
      text = "{weekday} {opens} to {weekday[..3]} {closes} {repeat}"
      message = complaint(text)
      expect (text, message == "accepted") == (text, closes <= opens)

      end = first * 1440 + parse_clock(closes)
      week = Span { start: first * 1440 + parse_clock(opens), end: end + 7 * 1440 }
      if message == "accepted" {
        expect first_in_2027(text) == week
        continue
      }

      [_, "every", _, same_day, _, next_week, _] =
        message.split('\'').list() else panic("{message}")
      expect first_in_2027("{same_day} {repeat}") == Span { start: week.start, end }
      expect first_in_2027("{next_week} {repeat}") == week
    }
  }
}

test "the calendar's last Friday has no date a week later to suggest" {
  expect complaint("Fri 15:00 to Fri 18:00 every 2 weeks from 9999-12-31")
    .ends_with("for the same day, or both dates for a week")
}

// The harm to avoid is an evening that grows into nearly a year.
test "a yearly rule from a day to the same one is part of that day, or a whole year" {
  (start, end) = each(
    ("Dec 24", "24 December"),
    ("Jan 1", "Jan 1"),
    ("Easter", "Easter"),
    ("4th Thu of Nov", "fourth Thursday of November"),
    ("Fri before Jul 4", "Fri before Jul 4"),
  )
  for opens in clocks[..5] {
    for closes in clocks {
      text = "{start} {opens} to {end} {closes}"
      if closes < opens {
        expect (text, complaint(text).contains("24:00")) == (text, true)
        continue
      }

      one = first_in_2027(text)
      expect one.first_day() == one.last_day() or (one.end - one.start) % 1440 == 0
    }
  }
}

fn applies_at(found: Pattern, minute: Int) -> Bool {
  not found.occurrences(Span { start: minute, end: minute + 1 }).is_empty()
}

// The harm to avoid is a part year that's dropped, or one that runs on past its date.
test "a yearly rule can have just those dates that neither drop its time nor are overrun" {
  when = each(
    "Sep 1 to Jun 30",
    "Dec 25",
    "Dec 24 18:00 to 08:00",
    "Dec 24 12:00 to Dec 26 00:00",
    "Feb 28 23:59 to Mar 1 00:01",
    "Jul 1 12:00 to Jul 1 12:00",
    "Jan 1 to Dec 31",
    "Fri before Jan 1 to Mon 18:00",
    "Fri before Easter to Mon after Easter",
  )
  unlimited = parse_pattern(when)
  for number in day("2027-06-01")..day("2028-06-01") {
    (date, whole_day) = (wall.date_of(number), wall.whole_days(number, number))
    from = Pattern { ..unlimited, first_day: number }
    loses_time = applies_at(unlimited, whole_day.start) and not applies_at(from, whole_day.start)
    expect (date, complaint("{when} from {date}") != "accepted") == (date, loses_time)

    runs_on = applies_at(Pattern { ..unlimited, last_day: number }, whole_day.end)
    expect (date, complaint("{when} until {date}") != "accepted") == (date, runs_on)
  }
}

test "that goes for dates at either end of the calendar too" {
  year = each(0, 1, 2, 3, 9997, 9998, 9999)
  easter = time.Date { year, month: 3, day: 22 }.day_number() + pattern.days_to_easter(year)
  for number in day("{year.zero_pad(4)}-01-01")..=day("{year.zero_pad(4)}-12-31") {
    date = wall.date_of(number)
    is_in_summer = date.month is 7 | 8
    for (when, is_clear) in [
      ("Sep 1 to Jun 30 from", is_in_summer or (date.month, date.day) == (9, 1)),
      ("Sep 1 to Jun 30 until", is_in_summer or (date.month, date.day) == (6, 30)),
      ("Easter to Mon from", number != easter + 1),
      ("Easter to Mon until", number != easter),
      ("Fri before Jan 1 until", true),
      ("Sat after Dec 31 from", true),
    ] {
      expect (when, date, complaint("{when} {date}") == "accepted") == (when, date, is_clear)
    }
  }
}

const vocabulary: List<Text> = "to to to every from until before after of and always weekdays easter fri sun last 5th dec feb 2 31 weeks days 00:00 17:00 24:00 0000-01-01 2027-03-05 9999-12-31".words()
  .map(word => Text(word))

test "any words are either refused or can be laid over a year" (choices: [u8]) {
  text = choices.first_items(8).map(choice => vocabulary[choice % vocabulary.size]).join(" ")
  found = parse_pattern(text) catch _ { return }
  year = span("2027-03-01", "2028-03-01")
  expect found.occurrences(year).all(each => each.overlaps(year) and each.describe().size > 0)
}
