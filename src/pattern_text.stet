// Reads the part of a rule that says when it applies:
//
//     always
//     START [to END] [every N weeks|days] [from DATE] [until DATE]
import time
import ./mistakes { Mistake, mistake }
import ./pattern {
  Boundary, Cycle, CycleDays, Days, Ending, Landmark, Nth, Nths, Pattern, Shape, Weekday,
}
import ./wall { ClockTime, Day, Span, minute_at, minutes_per_day, minutes_per_hour }

type WrittenDay = dated(Day) | recurring(Days)

// A start or an end, as it was written.
type Point { day: WrittenDay, clock: ClockTime? }

const sunday = 6

pub fn parse_clock(word: Str) -> ClockTime {
  if word.cut(':') is (hour_digits, some(minute_digits))
      and hour_digits.size <= 2
      and minute_digits.size == 2
      and hour_digits.parse_digits(10) is some(hour)
      and hour <= 24
      and minute_digits.parse_digits(10) is some(minute)
      and minute < minutes_per_hour
      and ClockTime.of(hour * minutes_per_hour + minute) is some(clock) {
    if hour_digits.size == 2 { return clock }
    fail mistake(
      "'{word}' could be before or after noon; the clock has 24 hours, so write 0{word} or {hour + 12}:{minute_digits}"
    )
  }

  fail mistake("'{word}' isn't a time such as 08:30 or 17:00")
}

fn parse_date(word: Str) -> Day {
  date = time.Date.parse(word) else fail mistake("'{word}' isn't a date such as 2027-03-05")
  date.day_number()
}

// A name may be cut short, down to three letters.
fn find_name(names: [Str], word: Str) -> Size? {
  names.find_where(name => word.size >= 3 and name.lower_ascii().starts_with(word))
}

fn parse_weekday(word: Str) -> Weekday {
  find_name(wall.weekday_names, word) else fail mistake("'{word}' isn't a day of the week")
}

fn find_month(word: Str) -> time.Month? { (try find_name(time.month_names, word)) + 1 }

fn parse_nth(word: Str) -> Nth {
  Nth.all.first_where(nth => word == nth.word or word == nth.name)
    else fail mistake("'{word}' isn't 1st, 2nd, 3rd, 4th, 5th or last")
}

// Reads "1st, 3rd and 5th". Without a comma or an "and", "2nd last" would pass for two weeks.
fn parse_nths(words: [Str]) -> Nths {
  var nths = List<Nth>()
  for part in words.split_where(word => word is "," | "and") {
    [word] = part else fail mistake("'{words.join(" ")}' isn't a list such as '1st, 3rd and 5th'")
    nth = parse_nth(word)
    if nths.has(nth) { fail mistake("'{word}' is named twice") }
    nths.push(nth)
  }

  nths
}

fn parse_yearly_date(month: time.Month, digits: Str) -> Landmark {
  // 2001 wasn't a leap year.
  if digits.parse_digits(10) is some(day) and time.Date.of(2001, month, day) is some(date) {
    return :date(month, date.day)
  }

  fail mistake("'{digits}' isn't a day that every {time.month_names[month - 1]} has")
}

fn parse_landmark(words: [Str]) -> Landmark {
  match words {
    ["easter"] => :easter
    [name, digits] if find_month(name) is some(month) => parse_yearly_date(month, digits)
    [digits, name] if find_month(name) is some(month) => parse_yearly_date(month, digits)
    [nth_word, weekday, "of", month_name] if find_month(month_name) is some(month) => {
      nth = parse_nth(nth_word)
      if nth == :fifth {
        fail mistake("not every year has a '{words.join(" ")}'; try 'last'")
      }

      :nth(nth, parse_weekday(weekday), month)
    }
    else => fail mistake(
      "'{words.join(" ")}' isn't a day such as 2027-03-05, Fri, Dec 24 or 4th Thu of Nov"
    )
  }
}

fn parse_days(words: [Str]) -> Days {
  last = words.last() else return :daily
  if words is ["weekdays"] { return :weekdays }
  if words is [weekday, "before", ..] {
    return :yearly(parse_landmark(words[2..]), :before(parse_weekday(weekday)))
  }

  if words is [weekday, "after", ..] {
    return :yearly(parse_landmark(words[2..]), :after(parse_weekday(weekday)))
  }

  weekday = find_name(wall.weekday_names, last) else return :yearly(parse_landmark(words), :on)
  if words.size == 1 {
    :weekly(weekday)
  } else {
    :monthly(parse_nths(words[..words.size - 1]), weekday)
  }
}

fn parse_point(words: [Str]) -> Point {
  last = words.last() else fail mistake("a day or a time is missing")
  clock: ClockTime? = if last.has(':') { parse_clock(last) } else { none }
  day_words = if clock is none { words } else { words[..words.size - 1] }
  if day_words is [date] and date.has('-') { return Point { day: :dated(parse_date(date)), clock } }
  Point { day: :recurring(parse_days(day_words)), clock }
}

// Returns none if the day falls on different weekdays, as 24 December does.
fn WrittenDay.weekday(self) -> Weekday? {
  match self {
    :dated(day) => wall.weekday_of(day)
    :recurring(:weekly(weekday) | :monthly(_, weekday)) => weekday
    :recurring(:yearly(_, :before(weekday) | :after(weekday))) => weekday
    :recurring(:yearly(:nth(_, weekday, _), :on)) => weekday
    :recurring(:yearly(:easter, :on)) => sunday
    :recurring(:daily | :weekdays | :yearly(:date(_, _), :on)) => none
  }
}

// "Fri to Fri" would end on the Friday that it starts, though a parent is likelier to mean a week.
fn check_end_is_clear(start: Point, end: Point) {
  if end.day is :recurring(:weekly(weekday))
      and start.day.weekday() == weekday
      and (start.clock is none or end.clock is none)
      and end.clock != 0 {
    name = wall.weekday_names[weekday]
    fail mistake(
      "it could end that same {name} or a week later; give both times, as in '{name[..3]} 18:00 to {name[..3]} 18:00' for a week"
    )
  }
}

// A day with no time means all of that day.
fn parse_ends(words: [Str]) -> (Point, Point) {
  to = words.find("to") else {
    start = parse_point(words)
    if start.clock is not none { fail mistake("say when it ends, as in 'Wed 15:00 to 19:00'") }
    return (start, Point { day: :recurring(:daily), clock: none })
  }

  start = parse_point(words[..to])
  if start.clock == minutes_per_day { fail mistake("start at 00:00 on the next day, not at 24:00") }
  end = parse_point(words[to + 1..])
  check_end_is_clear(start, end)
  (start, end)
}

// An end such as "1st Sun" is refused, since it's sometimes before the "1st Fri" that it follows.
fn end_boundary(end: Point, is_yearly: Bool) -> Ending {
  if end.day is :recurring(days)
      and (days is :daily | :weekly(_) or (days is :yearly(_, _) and is_yearly)) {
    return Boundary { days, clock: end.clock else minutes_per_day }
  }

  fail mistake("it has to end at a time, on a day of the week, or on a date written like its start")
}

fn span_from(day: Day, start: Point, end: Point) -> Span {
  first = minute_at(day, start.clock else 0)
  if start.day is :dated(_) and end.day is :dated(end_day) {
    after = minute_at(end_day, end.clock else minutes_per_day)
    if after <= first { fail mistake("it has to end after it starts") }
    return Span { start: first, end: after }
  }

  end_boundary(end, is_yearly: false).close(first)
}

fn plain_shape(start: Point, end: Point) -> Shape {
  match start.day {
    :dated(day) => :once(span_from(day, start, end))
    :recurring(days) => {
      opening = Boundary { days, clock: start.clock else 0 }
      closing = end_boundary(end, is_yearly: days is :yearly(_, _))
      if days is :daily | :weekdays and closing.days is :weekly(_) {
        fail mistake("say which day it starts on, as in 'Wed 15:00 to Thu 08:00'")
      }

      if days is :yearly(_, _) and closing.days == days and closing.clock < opening.clock {
        fail mistake(
          "it ends earlier in the day than it starts, so it would last nearly a year; write 24:00 for the midnight that ends the day, or end it on another day"
        )
      }

      if closing.days is :yearly(_, _) and pattern.changes_order(opening, closing) {
        fail mistake("in some years it would end before it starts")
      }

      :calendar(opening, closing)
    }
  }
}

// In a rotation, "Fri 15:00 to Fri 18:00" would be three hours, though a parent may mean a week.
fn same_day_or_a_week(first: Span) -> Mistake {
  (name, date) =
    (wall.weekday_names[wall.weekday_of(first.first_day())], wall.date_of(first.first_day()))
  (opens, closes) = (wall.clock_text(first.start_clock()), wall.clock_text(first.end_clock()))
  week: Text = if date.plus_days(7) is some(later) {
    "'{date} {opens} to {later} {closes}'"
  } else {
    "both dates"
  }

  mistake(
    "it could end that same {name} or a week later; before 'every', write '{name[..3]} {opens} to {closes}' for the same day, or {week} for a week"
  )
}

fn cycle_shape(start: Point, end: Point, days: CycleDays, from: Day?) -> Shape {
  day = match start.day {
    :dated(first) => first
    :recurring(:weekly(weekday)) if days % 7 == 0 => {
      name = wall.weekday_names[weekday]
      first = from else fail mistake("add 'from' and the date of the first {name}")
      if wall.weekday_of(first) != weekday {
        fail mistake("{wall.full_day_text(first)} isn't a {name}")
      }

      first
    }
    else => fail mistake("to repeat like this, it has to start on a date such as 2027-03-05")
  }

  first = span_from(day, start, end)
  if first.end - first.start > days * minutes_per_day {
    fail mistake("it would start again before it has ended")
  }

  if days >= 14
      and start.day is :recurring(:weekly(_))
      and end.day == start.day
      and first.last_day() == day {
    fail same_day_or_a_week(first)
  }

  :cycle(Cycle { first, days })
}

// Removes a closing clause such as "until 2027-08-31", and returns its date.
fn take_date(edit words: List<Str>, keyword: Str) -> Day? {
  if words.last_items(2) is not [word, date] or word != keyword { return none }
  day = parse_date(date)
  words.truncate(words.size - 2)
  day
}

// Removes a closing clause such as "every 2 weeks", and returns its length.
fn take_cycle(edit words: List<Str>) -> CycleDays? {
  at = try words.find("every")
  days = match words[at + 1..] {
    [count, "weeks" | "week"] => count.parse_digits(10)?.checked_mul(7)
    [count, "days" | "day"] => count.parse_digits(10)
    else =>
      fail mistake("write how it repeats like 'every 2 weeks from 2027-03-05 until 2030-06-30'")
  }

  words.truncate(at)
  CycleDays.of(days else 0) else fail mistake("it has to repeat after 1 day to 7 years")
}

fn partway(keyword: Str, day: Day) -> Mistake {
  mistake(
    "its '{keyword}' date, {wall.date_of(day)}, falls partway through it; move that date, and write the part year as a rule with its own dates"
  )
}

// `from` and `until` go by an occurrence's start, so they'd drop or overrun a part of a school
// year.
fn check_years_are_whole(found: Pattern) {
  claim if succeeds { pattern.keeps_to_its_dates(found) }

  if found.first_day is some(day) and pattern.runs_into(found.shape, day) {
    fail partway("from", day)
  }

  if found.last_day is some(day) and pattern.runs_into(found.shape, day + 1) {
    fail partway("until", day)
  }
}

// A comma can be a pause before a time or a clause, as in "Jul 5, 12:00". Any other counts as a
// word.
fn is_pause(words: [Str], at: Size) -> Bool {
  words[at] == ","
    and words.get(at - 1) is some(before)
    and before is not "," | "to"
    and words.get(at + 1) is some(after)
    and (after.has(':') or after is "and" | "to" | "every" | "from" | "until")
}

pub fn parse_pattern(text: Str) -> Pattern {
  claim if succeeds { pattern.keeps_to_its_dates(result) }

  plain = text.lower_ascii().replace(",", " , ")
  written = plain.words().list()
  var words = List<Str>()
  for at, word in written {
    if not is_pause(written, at) { words.push(word) }
  }

  if words is ["always"] { return Pattern { shape: :always } }

  last_day = take_date(edit words, "until")
  first_day = take_date(edit words, "from")
  cycle_days = take_cycle(edit words)
  (start, end) = parse_ends(words)
  shape = if cycle_days is some(days) {
    cycle_shape(start, end, days, first_day)
  } else {
    plain_shape(start, end)
  }

  if shape is :once(_) and (first_day else last_day) is not none {
    fail mistake("'from' and 'until' are only for something that repeats")
  }

  earliest = if start.day is :dated(day) { max(day, first_day else day) } else { first_day }
  if (earliest, last_day) is (some(first), some(last)) and last < first {
    fail mistake("its 'until' date is before it begins")
  }

  found = Pattern { shape, first_day, last_day }
  check_years_are_whole(found)
  found
}
