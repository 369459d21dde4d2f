// When a rule applies: once, in a fixed cycle, or on days that the calendar picks out.
part proofs/pattern

import time
import ./wall { ClockTime, Day, Minute, Span, minute_at, minutes_per_day, weekday_of }

// Monday is 0.
pub type Weekday = Size where it <= 6

const monday = 0
const friday = 4

pub table Nth | word: Str {
  first       | "1st"
  second      | "2nd"
  third       | "3rd"
  fourth      | "4th"
  fifth       | "5th"
  last        | "last"
}

// A day that every year has. So it's never 29 February, or a fifth weekday.
pub type Landmark = date(time.Month, time.Day) | nth(Nth, Weekday, time.Month) | easter

pub type Shift = on | before(Weekday) | after(Weekday)

// `weekdays` is each day from Monday to Friday.
pub type Days =
  | daily
  | weekdays
  | weekly(Weekday)
  | monthly(Nths, Weekday)
  | yearly(Landmark, Shift)

pub type Nths = List<Nth> where it.size > 0

// Where an occurrence starts or ends.
pub data Boundary { days: Days, clock: ClockTime }

// Up to seven years.
pub type CycleDays = Int where 1 <= it <= 2557

pub data Cycle { first: Span, days: CycleDays }

// An occurrence can't end on a monthly day, which is sometimes before the one that it follows.
// `weekdays` only says when one starts.
pub type Ending = Boundary where it.days is not :monthly(_, _) | :weekdays

pub type Shape = always | once(Span) | cycle(Cycle) | calendar(start: Boundary, end: Ending)

// Only the occurrences that start between `first_day` and `last_day` count.
pub data Pattern { shape: Shape, first_day: Day? = none, last_day: Day? = none }
  where shape is not :always or (first_day is none and last_day is none)

// A calendar occurrence ends within this many days, since no yearly day takes longer to come round.
// That's a leap year, five weeks for Easter to move in, and a week for a shift.
const longest_occurrence = 410

// The calendar begins with the year 0, and a search looks back for what has begun already.
const start_of_year_two = minute_at(time.Date { year: 2, month: 1, day: 1 }.day_number(), 0)

pub spec fn is_weekday(day: Int, weekday: Int) -> Bool { (day + 3).floor_mod(7) == weekday }

pub spec fn first_of(year: time.Year, month: time.Month) -> Int {
  time.epoch_day(time.Date { year, month, day: 1 })
}

// The day is that weekday, in the month's first seven days, its second seven, and so on, or its
// last.
pub spec fn is_nth(day: Int, nth: Nth, weekday: Int, year: time.Year, month: time.Month) -> Bool {
  days_before = if nth == :last { time.month_length(year, month) - 7 } else { 7 * Int(nth) }
  is_weekday(day, weekday) and 0 <= day - first_of(year, month) - days_before < 7
}

pub spec fn is_landmark(day: Int, landmark: Landmark, year: time.Year) -> Bool {
  match landmark {
    :date(month, date) => day == first_of(year, month) + date - 1
    :nth(nth, weekday, month) => is_nth(day, nth, weekday, year, month)
    :easter => day == first_of(year, 3) + 21 + days_to_easter(year)
  }
}

pub spec fn is_yearly(day: Int, landmark: Landmark, shift: Shift, year: time.Year) -> Bool {
  match shift {
    :on => is_landmark(day, landmark, year)
    :before(weekday) => is_weekday(day, weekday)
      and any later in day + 1..day + 8 { is_landmark(later, landmark, year) }
    :after(weekday) => is_weekday(day, weekday)
      and any earlier in day - 7..day { is_landmark(earlier, landmark, year) }
  }
}

pub spec fn is_one_of(day: Int, days: Days) -> Bool {
  match days {
    :daily => true
    :weekdays => not is_weekday(day, 5) and not is_weekday(day, 6)
    :weekly(weekday) => is_weekday(day, weekday)
    :monthly(nths, weekday) => {
      date = time.date_of_epoch_day(day)
      any nth in nths { is_nth(day, nth, weekday, date.year, date.month) }
    }
    :yearly(landmark, shift) => any year: time.Year { is_yearly(day, landmark, shift, year) }
  }
}

// The span ends the first time after its start that the boundary comes round.
pub spec fn ends_at(span: Span, end: Boundary) -> Bool {
  day = (span.end - end.clock).floor_div(1440)
  span.end == day * 1440 + end.clock
    and is_one_of(day, end.days)
    and every earlier in span.start.floor_div(1440)..day {
      earlier * 1440 + end.clock <= span.start or not is_one_of(earlier, end.days)
    }
}

pub spec fn starts_at(span: Span, start: Boundary) -> Bool {
  day = (span.start - start.clock).floor_div(1440)
  span.start == day * 1440 + start.clock and is_one_of(day, start.days)
}

// This says what a pattern means, whatever part of the calendar is looked at. Any span is an
// occurrence of `always`.
pub spec fn is_occurrence(span: Span, pattern: Pattern) -> Bool {
  day = span.start.floor_div(1440)
  (pattern.first_day else day) <= day <= (pattern.last_day else day) and match pattern.shape {
    :always => true
    :once(only) => span == only
    :cycle(cycle) => any turn: Int { turn >= 0 and is_turn(span, cycle, turn) }
    :calendar(start, end) => starts_at(span, start) and ends_at(span, end)
  }
}

// This takes in every day that a search of the years 10 to 9991 can reach.
pub spec fn is_far_from_the_ends(day: Int) -> Bool { first_of(5, 1) <= day < first_of(9995, 1) }

// A yearly pattern applies at each minute of its times between `first_day` and `last_day`, and at
// no other.
pub spec fn keeps_to_its_dates(pattern: Pattern) -> Bool {
  if pattern.shape is :calendar(start, end) and start.days is :yearly(_, _) {
    every span: Span {
      every minute in span.start..span.end {
        day = minute.floor_div(1440)
        if starts_at(span, start) and ends_at(span, end) and is_far_from_the_ends(day) {
          is_occurrence(span, pattern)
            == ((pattern.first_day else day) <= day <= (pattern.last_day else day))
        }
      }
    }
  }
}

fn weekday_on_or_after(day: Day, weekday: Weekday) -> Day {
  claim day <= result < day + 7 and is_weekday(result, weekday)

  day + (weekday - weekday_of(day)).floor_mod(7)
}

// A fifth weekday may spill into the next month.
fn Nth.in_month(self, weekday: Weekday, month: time.YearMonth) -> Day {
  claim is_nth(result, self, weekday, month.year, month.month)

  if self == :last {
    return weekday_on_or_after(month.last_day().day_number() - 6, weekday)
  }

  weekday_on_or_after(month.first_day().day_number(), weekday) + 7 * Int(self)
}

// Returns the days from 22 March to Western Easter Sunday, by the anonymous Gregorian algorithm.
pub fn days_to_easter(year: time.Year) -> Int {
  claim never panics
  claim 0 <= result <= 35

  golden = year % 19
  (century, in_century) = (year / 100, year % 100)
  lunar_correction = (century - (century + 8) / 25 + 1) / 3
  to_full_moon = (19 * golden + century - century / 4 - lunar_correction + 15) % 30
  to_sunday = (32 + 2 * (century % 4) + 2 * (in_century / 4) - to_full_moon - in_century % 4) % 7
  late_weeks = (golden + 11 * to_full_moon + 22 * to_sunday) / 451
  to_full_moon + to_sunday - 7 * late_weeks
}

fn easter(year: time.Year) -> Day {
  time.Date { year, month: 3, day: 22 }.day_number() + days_to_easter(year)
}

fn yearly_day(landmark: Landmark, shift: Shift, year: time.Year) -> Day {
  claim is_yearly(result, landmark, shift, year)

  day = match landmark {
    :date(month, date) => time.Date { year, month, day: date }.day_number()
    :nth(nth, weekday, month) => nth.in_month(weekday, time.YearMonth { year, month })
    :easter => easter(year)
  }

  prove is_landmark(day, landmark, year)
  match shift {
    :on => day
    :before(weekday) => weekday_on_or_after(day - 7, weekday)
    :after(weekday) => weekday_on_or_after(day + 1, weekday)
  }
}

fn Days.on_or_after(self, from: Day) -> Day {
  claim from <= result and is_one_of(result, self)
  claim every day in from..result { not is_one_of(day, self) }
  claim self is :monthly(_, _) or result < from + longest_occurrence - 1

  match self {
    :daily => from
    :weekdays => if weekday_of(from) <= friday { from } else { weekday_on_or_after(from, monday) }
    :weekly(weekday) => weekday_on_or_after(from, weekday)
    :monthly(nths, weekday) => {
      var day = weekday_on_or_after(from, weekday)
      while not nths.any(nth => nth.in_month(weekday, wall.date_of(day).year_month()) == day) {
        invariant from <= day and is_weekday(day, weekday)

        day += 7
      }

      day
    }
    :yearly(landmark, shift) => yearly_on_or_after(landmark, shift, from)
  }
}

fn yearly_on_or_after(landmark: Landmark, shift: Shift, from: Day) -> Day {
  claim from <= result < from + longest_occurrence - 1
  claim any year: time.Year { is_yearly(result, landmark, shift, year) }
  claim every day in from..result {
    every year: time.Year { not is_yearly(day, landmark, shift, year) }
  }

  // A shift can carry last year's day into this one.
  var year: time.Year = wall.date_of(from).year - 1, day = yearly_day(landmark, shift, year)
  proof starts_early_enough(from, day, landmark, shift, year)
  while day < from {
    invariant have_passed(landmark, shift, year, from)

    proof years_in_order(day, landmark, shift, year)
    year += 1
    day = yearly_day(landmark, shift, year)
  }

  proof years_in_order(day, landmark, shift, year)
  day
}

// Returns the span from `start` until this boundary next comes round.
pub fn Boundary.close(self, start: Minute) -> Span {
  claim result.start == start and ends_at(result, self)
  claim every other: Span {
    if other.start == start and ends_at(other, self) { other == result }
  }

  var day = @days.on_or_after(wall.day_of(start))
  if minute_at(day, @clock) <= start { day = @days.on_or_after(day + 1) }
  Span { start, end: minute_at(day, @clock) }
}

fn calendar_occurrences(start: Boundary, end: Ending, window: Span) -> List<Span> {
  require window.start >= start_of_year_two
  claim every span in result {
    starts_at(span, start)
      and ends_at(span, end)
      and span.start < window.end
      and window.start < span.end
  }

  claim every span: Span {
    if starts_at(span, start)
        and ends_at(span, end)
        and span.start < window.end
        and window.start < span.end {
      result.has(span)
    }
  }

  // Whatever reaches into the window started no earlier than the search below does.
  prove every span: Span {
    if ends_at(span, end) and window.start < span.end {
      span.start >= (window.first_day() - longest_occurrence + 1) * 1440
    }
  } by {
    ends_in_time(span, end)
  }

  var found = List<Span>(), day = start.days.on_or_after(window.first_day() - longest_occurrence)
  while day <= window.last_day() {
    invariant is_one_of(day, start.days)
    invariant every span: Span {
      if starts_at(span, start)
          and ends_at(span, end)
          and span.start < window.end
          and window.start < span.end
          and span.start < day * 1440 + start.clock {
        found.has(span)
      }
    }

    occurrence = end.close(minute_at(day, start.clock))
    if occurrence.overlaps(window) { found.push(occurrence) }
    day = start.days.on_or_after(day + 1)
  }

  found
}

// Two yearly days can change places from one year to the next, as "the Friday before 25 December"
// and 24 December do. That occurrence would then run on for nearly a year.
pub fn changes_order(start: Boundary, end: Ending) -> Bool {
  // These 500 years have every kind of calendar, and every date of Easter.
  tried = Span { start: 0, end: minute_at(182_622, 0) }
  lengths = calendar_occurrences(start, end, tried).map(span => span.end - span.start)
  (some(shortest), some(longest)) =
    (lengths.min(), lengths.max()) else panic("every calendar pattern occurs in 500 years")
  longest - shortest > 183 * minutes_per_day
}

// A yearly rule that starts on "the Saturday after 25 December" sometimes starts in January. Some
// calendar years then have two of its occurrences, and others have none.
pub fn Pattern.strays_across_new_year(self) -> Bool {
  :calendar(start, _) = @shape else return false
  :yearly(landmark, shift) = start.days else return false

  // These 28 years have every kind of calendar.
  months = List.filled_by(28, at => wall.date_of(yearly_day(landmark, shift, 2000 + at)).month)
  months.has(12) and months.has(1)
}

// From any other day, a search for yearly days could run off the calendar.
const first_searchable = time.Date { year: 2, month: 3, day: 1 }.day_number()
const last_searchable = time.Date { year: 9997, month: 12, day: 31 }.day_number()

// The calendar repeats after these 1,200 years. So does Easter, for the days outside that range.
const same_calendar = 3 * 146_097

fn searchable_like(day: Day) -> Day {
  if day < first_searchable {
    day + same_calendar
  } else if day > last_searchable {
    day - same_calendar
  } else {
    day
  }
}

// Returns whether the shape is yearly, and has an occurrence that starts before this day and
// reaches into it.
pub fn runs_into(shape: Shape, day: Day) -> Bool {
  claim if not result { is_clear_of(shape, day) }

  :calendar(start, end) = shape else return false
  if start.days is not :yearly(_, _) { return false }
  midnight = minute_at(searchable_like(day), 0)
  found = calendar_occurrences(start, end, Span { start: midnight, end: midnight + 1 })
  prove every span: Span {
    if ends_at(span, end) and span.end > start_of_year_two {
      span.end - span.start <= longest_occurrence * 1440
    }
  } by {
    ends_in_time(span, end)
  }

  found.any(span => span.start < midnight)
}

// The span is the cycle's first, moved on by this many whole cycles.
pub spec fn is_turn(span: Span, cycle: Cycle, turn: Int) -> Bool {
  span.start == cycle.first.start + turn * cycle.days * 1440
    and span.end == cycle.first.end + turn * cycle.days * 1440
}

fn Cycle.occurrences(self, window: Span) -> List<Span> {
  // A rotation keeps its beat from its first date, and misses no turn that touches the window.
  claim every span in result {
    any turn: Int { turn >= 0 and is_turn(span, self, turn) }
  }

  claim every turn: Int {
    if turn >= 0
        and @first.start + turn * @days * 1440 < window.end
        and window.start < @first.end + turn * @days * 1440 {
      any span in result { is_turn(span, self, turn) }
    }
  }

  step = @days * minutes_per_day
  first_turn = max((window.start - @first.end).floor_div(step) + 1, 0)
  var found = List<Span>()
  for turn in first_turn..(window.end - @first.start).ceil_div(step) {
    invariant every span in found {
      any done in first_turn..turn { is_turn(span, self, done) }
    }

    found.push(Span { start: @first.start + turn * step, end: @first.end + turn * step })
  }

  found
}

// Returns each occurrence that overlaps the window, whole. One that's `always` is the window.
pub fn Pattern.occurrences(self, window: Span) -> List<Span> {
  claim every span in result { is_occurrence(span, self) }
  claim if @shape is :always {
    result.has(window)
  } else {
    every span: Span {
      if is_occurrence(span, self) and span.start < window.end and window.start < span.end {
        result.has(span)
      }
    }
  }

  spans: List<Span> = match @shape {
    :always => [window]
    :once(span) => if span.overlaps(window) { [span] } else { [] }
    :cycle(cycle) => cycle.occurrences(window)
    :calendar(start, end) => calendar_occurrences(start, end, window)
  }

  spans.filter(span => @allows_start(span.first_day()))
}

fn Pattern.allows_start(self, day: Day) -> Bool {
  (@first_day else day) <= day <= (@last_day else day)
}
