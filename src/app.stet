// What the parent has asked for and where they're looking. This module knows nothing about keys or
// drawing.
import time
import ./wall { Day, Span }

pub type App {
  pub readonly year: Span,
  // The day under the cursor. Its month is the selected month.
  pub readonly day: Day,
}

pub fn App.new(year: Span) -> App { App { year, day: year.first_day() } }

pub fn App.month(self) -> time.YearMonth { wall.date_of(@day).year_month() }

// The cursor stops at either end of the year.
pub fn App.go_to_day(edit self, day: Day) { @day = day.clamp(@year.first_day(), @year.last_day()) }

pub fn App.go_to_month(edit self, month: time.YearMonth) {
  if month != @month() { @go_to_day(month.first_day().day_number()) }
}
