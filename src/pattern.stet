// When a rule applies: once, in a fixed cycle, or on days that the calendar picks out.
import time
import ./wall { ClockTime, Day, Minute, Span, minute_at, minutes_per_day, weekday_of }

// Monday is 0.
pub type Weekday = Size where it <= 6

pub table Nth | word: Str {
  first       | "1st"
  second      | "2nd"
  third       | "3rd"
  fourth      | "4th"
  fifth       | "5th"
  last        | "last"
}

// A day that every year has. So it's never 29 February, or a fifth weekday.
pub type Landmark = date(time.Month, time.Day) | nth(Nth, Weekday, time.Month) | easter

pub type Shift = on | before(Weekday) | after(Weekday)

pub type Days = daily | weekly(Weekday) | monthly(Nths, Weekday) | yearly(Landmark, Shift)
pub type Nths = List<Nth> where it.size > 0

// Where an occurrence starts or ends.
pub data Boundary { days: Days, clock: ClockTime }

// Up to seven years.
pub type CycleDays = Int where 1 <= it <= 2557

pub data Cycle { first: Span, days: CycleDays }

pub type Shape = always | once(Span) | cycle(Cycle) | calendar(start: Boundary, end: Boundary)

// Only the occurrences that start between `first_day` and `last_day` count.
pub data Pattern { shape: Shape, first_day: Day? = none, last_day: Day? = none }

// A calendar occurrence ends within this many days, since no yearly day takes longer to come round.
// Easter can take 385, and a shift adds up to 7.
const longest_occurrence = 400

fn weekday_on_or_after(day: Day, weekday: Weekday) -> Day {
  claim day <= result < day + 7 and weekday_of(result) == weekday

  day + (weekday - weekday_of(day)).floor_mod(7)
}

// A fifth weekday may spill into the next month.
fn Nth.in_month(self, weekday: Weekday, month: time.YearMonth) -> Day {
  if self == :last {
    return weekday_on_or_after(month.last_day().day_number() - 6, weekday)
  }

  weekday_on_or_after(month.first_day().day_number(), weekday) + 7 * Int(self)
}

// Western Easter Sunday, by the anonymous Gregorian algorithm.
fn easter(year: time.Year) -> Day {
  golden = year % 19
  (century, in_century) = (year / 100, year % 100)
  lunar_correction = (century - (century + 8) / 25 + 1) / 3
  to_full_moon = (19 * golden + century - century / 4 - lunar_correction + 15) % 30
  to_sunday = (32 + 2 * (century % 4) + 2 * (in_century / 4) - to_full_moon - in_century % 4) % 7
  late_weeks = (golden + 11 * to_full_moon + 22 * to_sunday) / 451
  time.Date { year, month: 3, day: 22 }.day_number() + to_full_moon + to_sunday - 7 * late_weeks
}

fn yearly_day(landmark: Landmark, shift: Shift, year: time.Year) -> Day {
  day = match landmark {
    :date(month, date) => time.Date { year, month, day: date }.day_number()
    :nth(nth, weekday, month) => nth.in_month(weekday, time.YearMonth { year, month })
    :easter => easter(year)
  }

  match shift {
    :on => day
    :before(weekday) => weekday_on_or_after(day - 7, weekday)
    :after(weekday) => weekday_on_or_after(day + 1, weekday)
  }
}

fn Days.on_or_after(self, from: Day) -> Day {
  match self {
    :daily => from
    :weekly(weekday) => weekday_on_or_after(from, weekday)
    :monthly(nths, weekday) => {
      var day = weekday_on_or_after(from, weekday)
      while not nths.any(nth => nth.in_month(weekday, wall.date_of(day).year_month()) == day) {
        day += 7
      }

      day
    }
    :yearly(landmark, shift) => {
      // A shift can carry last year's day into this one.
      var year = wall.date_of(from).year - 1
      while yearly_day(landmark, shift, year) < from { year += 1 }
      yearly_day(landmark, shift, year)
    }
  }
}

// Returns the span from `start` until this boundary next comes round.
pub fn Boundary.close(self, start: Minute) -> Span {
  var day = @days.on_or_after(wall.day_of(start))
  if minute_at(day, @clock) <= start { day = @days.on_or_after(day + 1) }
  Span { start, end: minute_at(day, @clock) }
}

fn calendar_occurrences(start: Boundary, end: Boundary, window: Span) -> List<Span> {
  var found = List<Span>(), day = start.days.on_or_after(window.first_day() - longest_occurrence)
  while day <= window.last_day() {
    occurrence = end.close(minute_at(day, start.clock))
    if occurrence.overlaps(window) { found.push(occurrence) }
    day = start.days.on_or_after(day + 1)
  }

  found
}

// Two yearly days can change places from one year to the next, as "the Friday before 25 December"
// and 24 December do. That occurrence would then run on for nearly a year.
pub fn changes_order(start: Boundary, end: Boundary) -> Bool {
  century = Span { start: 0, end: minute_at(36_525, 0) }
  lengths = calendar_occurrences(start, end, century).map(span => span.end - span.start)
  (some(shortest), some(longest)) =
    (lengths.min(), lengths.max()) else panic("every calendar pattern occurs in a century")
  longest - shortest > 183 * minutes_per_day
}

// The span is the cycle's first, moved on by this many whole cycles.
pub spec fn is_turn(span: Span, cycle: Cycle, turn: Int) -> Bool {
  span.start == cycle.first.start + turn * cycle.days * 1440
    and span.end == cycle.first.end + turn * cycle.days * 1440
}

fn Cycle.occurrences(self, window: Span) -> List<Span> {
  // A rotation keeps its beat from its first date, and misses no turn that touches the window.
  claim every span in result {
    any turn: Int { turn >= 0 and is_turn(span, self, turn) }
  }

  claim every turn: Int {
    if turn >= 0
        and @first.start + turn * @days * 1440 < window.end
        and window.start < @first.end + turn * @days * 1440 {
      any span in result { is_turn(span, self, turn) }
    }
  }

  step = @days * minutes_per_day
  first_turn = max((window.start - @first.end).floor_div(step) + 1, 0)
  var found = List<Span>()
  for turn in first_turn..(window.end - @first.start).ceil_div(step) {
    invariant every span in found {
      any done in first_turn..turn { is_turn(span, self, done) }
    }

    found.push(Span { start: @first.start + turn * step, end: @first.end + turn * step })
  }

  found
}

// Returns each occurrence that overlaps the window, whole. One that's `always` is the window.
pub fn Pattern.occurrences(self, window: Span) -> List<Span> {
  spans: List<Span> = match @shape {
    :always => [window]
    :once(span) => if span.overlaps(window) { [span] } else { [] }
    :cycle(cycle) => cycle.occurrences(window)
    :calendar(start, end) => calendar_occurrences(start, end, window)
  }

  spans.filter(span => @allows_start(span.first_day()))
}

fn Pattern.allows_start(self, day: Day) -> Bool {
  (@first_day else day) <= day <= (@last_day else day)
}
