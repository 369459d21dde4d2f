// Time as the family's wall clock and calendar show it. Arrangements are written in those terms,
// so there are no time zones here, and every day has 24 hours.
import time

pub const minutes_per_hour = 60
pub const minutes_per_day = 1440

// Both count from the start of 1 January 1970.
pub type Day = Int
pub type Minute = Int

// Minutes after midnight. The last value is the midnight that ends the day.
pub type ClockTime = Int where 0 <= it <= minutes_per_day

// The minutes from `start` up to, but not including, `end`.
pub data Span { start: Minute, end: Minute } where start < end

pub const weekday_names: [Str; 7] = [
  "Monday",
  "Tuesday",
  "Wednesday",
  "Thursday",
  "Friday",
  "Saturday",
  "Sunday",
]

pub fn minute_at(day: Day, clock: ClockTime) -> Minute { day * minutes_per_day + clock }

pub fn day_of(minute: Minute) -> Day { minute.floor_div(minutes_per_day) }

pub fn date_of(day: Day) -> time.Date { time.Date.from_day_number(day) }

// Returns 0 for a Monday, and 6 for a Sunday.
pub fn weekday_of(day: Day) -> Size { (day + 3).floor_mod(7) }

pub fn whole_days(first: Day, last: Day) -> Span {
  Span { start: minute_at(first, 0), end: minute_at(last + 1, 0) }
}

pub fn whole_month(month: time.YearMonth) -> Span {
  whole_days(month.first_day().day_number(), month.last_day().day_number())
}

pub fn Span.has(self, minute: Minute) -> Bool { @start <= minute < @end }

pub fn Span.overlaps(self, other: Span) -> Bool { @start < other.end and other.start < @end }

pub fn Span.contains(self, other: Span) -> Bool {
  // Tests judge other code by this, so it has a claim of its own.
  claim result == every minute in other.start..other.end { @start <= minute < @end }

  @start <= other.start and other.end <= @end
}

pub fn Span.first_day(self) -> Day { day_of(@start) }

pub fn Span.last_day(self) -> Day { day_of(@end - 1) }

pub fn Span.months(self) -> List<time.YearMonth> {
  date_of(@first_day()).year_month().through(date_of(@last_day()).year_month())
}

// Rules are worked out for a few years on either side of a search, so none starts near either end
// of the calendar.
pub fn can_search_from(date: time.Date) -> Bool { 10 <= date.year <= 9990 }

// Returns the time from `now` until its date comes round again.
pub fn coming_year(now: Minute) -> Span {
  anniversary = date_of(day_of(now)).plus_months(12) else panic("a search can start on this date")
  Span { start: now, end: minute_at(anniversary.day_number(), 0) }
}

// As in "March 2027".
pub fn month_text(month: time.YearMonth) -> Text {
  "{time.month_names[month.month - 1]} {month.year}"
}

// As in "Fri 5 Mar".
pub fn day_text(day: Day) -> Text {
  date = date_of(day)
  "{weekday_names[weekday_of(day)][..3]} {date.day} {time.month_names[date.month - 1][..3]}"
}

// As in "Fri 5 Mar 2027".
pub fn full_day_text(day: Day) -> Text { "{day_text(day)} {date_of(day).year}" }

pub fn clock_text(clock: ClockTime) -> Text {
  "{(clock / minutes_per_hour).zero_pad(2)}:{(clock % minutes_per_hour).zero_pad(2)}"
}

pub fn Span.start_clock(self) -> ClockTime { @start - minute_at(@first_day(), 0) }

// A span that ends at midnight ends at 24:00 on its last day.
pub fn Span.end_clock(self) -> ClockTime { @end - minute_at(@last_day(), 0) }

// As in "Fri 5 Mar 17:30 – Sun 7 Mar 18:00".
pub fn Span.describe(self) -> Text {
  end_day = if @last_day() == @first_day() { "" } else { "{day_text(@last_day())} " }
  start = "{day_text(@first_day())} {clock_text(@start_clock())}"
  "{start} – {end_day}{clock_text(@end_clock())}"
}
