// Puts a question to the program without a screen, for the tests to share.
import random
import ./app { App }
import ./family_file
import ./helpers { day, span }
import ./outing { Count, Unit }
import ./swaps { NearMiss }
import ./wall { Span }

// What `--from 2027-01-09` searches.
pub const usual_year = span("2027-01-09", "2028-01-09")

// The drawn families' rules all have something to say about these weeks around a new year.
pub const three_weeks = span("2026-12-21", "2027-01-11")

// Reads the file, and looks for this outing with everyone, or with `only` this person.
pub fn ask(
  text: Str,
  count: Count = 2,
  unit: Unit = :nights,
  only: Str? = none,
  counts_commitments: Bool = true,
  year: Span = usual_year,
) -> App {
  var app = App.new(family_file.parse(text), year)
  for person in 0..app.family.people.size {
    if only is some(name) and app.family.people[person].name != name { app.toggle(person) }
  }

  if unit != app.outing.unit { app.count_outing_in(unit) }
  if count != app.outing.count { app.lengthen_outing(count - app.outing.count) }
  if not counts_commitments { app.toggle_commitments() }
  app
}

// Draws the people, the outing and whether commitments count. Most such questions have near misses.
pub fn drawn_question(text: Str, edit rng: random.Rng, year: Span) -> App {
  var app = ask(text, year: year)
  for person in 0..app.family.people.size {
    if rng.below(3) == 0 { app.toggle(person) }
  }

  app.count_outing_in(Unit.all[rng.below(3)])
  if not app.family.commitments.is_empty() and rng.below(3) == 0 { app.toggle_commitments() }

  // A longer outing is offered less often, which leaves more nights to spare.
  app.lengthen_outing(rng.below(12))
  while listed_misses(app).is_empty() and app.outing.count > 1 { app.lengthen_outing(-1) }
  app
}

// Returns the window, started at a drawn minute of its first day.
pub fn drawn_start(edit rng: random.Rng, window: Span, days_later: Int = 0) -> Span {
  later = days_later * 1440
  Span { start: window.start + later + rng.below(1440), end: window.end + later }
}

pub fn listed_misses(app: App) -> List<NearMiss> {
  app.findings.filter_map(finding => if finding is :near_miss(miss) { miss } else { none })
}

// Returns the first near miss that asks for the night of this date.
pub fn near_miss_on(app: App, date: Str) -> NearMiss {
  listed_misses(app).first_where(miss => miss.swap.night == day(date)) else panic("it isn't listed")
}

// Returns the night to give for that near miss, as in "Sat 6 Feb", or "none".
pub fn night_in_return(app: App, date: Str) -> Text {
  given = app.repayment(near_miss_on(app, date)) else return "none"
  wall.day_text(given.night)
}
