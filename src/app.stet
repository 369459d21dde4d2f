// What the parent has asked for and where they're looking. This module knows nothing about keys or
// drawing.
import time
import ./family { Family }
import ./findings { Finding }
import ./outing { Count, Outing, Unit }
import ./together { Schedule }
import ./wall { Day, Span }

// The large parts are frozen, since the state is copied for each key.
pub type App {
  pub readonly family: Frozen<Family>,
  pub readonly year: Span,
  pub readonly schedules: Frozen<List<Schedule>>,
  // Positions in the family's list of people, in order.
  pub readonly chosen: List<Size>,
  pub readonly outing: Outing = Outing { count: 2, unit: :nights },
  pub readonly findings: Frozen<List<Finding>> = Frozen.of([]),
  // The day under the cursor. Its month is the selected month.
  pub readonly day: Day,
  // The selected row of the list of people, while that's open.
  pub picker: Size? = none,
}

fn everyone(of: Family) -> List<Size> { List.filled_by(of.people.size, person => Size(person)) }

pub fn App.new(take family: Family, year: Span) -> App {
  schedules = Frozen.of(family.schedules(year))
  chosen = everyone(family)
  var app = App { family: Frozen.of(family), year, schedules, chosen, day: year.first_day() }
  app.search()
  app
}

fn App.search(edit self) {
  @findings = Frozen.of(findings.search(@schedules, @chosen, @outing, @year, @family.daytime))
}

pub fn App.toggle(edit self, person: Size) {
  require person < @family.people.size

  if @chosen.find(person) is some(at) {
    @chosen.remove(at)
  } else {
    @chosen.push(person)
    @chosen.sort()
  }

  @search()
}

// Chooses everyone, or nobody if everyone is chosen already.
pub fn App.toggle_everyone(edit self) {
  @chosen = if @chosen.size == @family.people.size { [] } else { everyone(@family) }
  @search()
}

// Does nothing if the outing would be shorter than one unit, or longer than a year.
pub fn App.lengthen_outing(edit self, by: Int) {
  @outing.count = Count.of(@outing.count + by) else return
  @search()
}

pub fn App.count_outing_in(edit self, unit: Unit) {
  @outing.unit = unit
  @search()
}

pub fn App.findings_in(self, span: Span) -> List<Finding> {
  @findings.filter(finding => finding.span().overlaps(span))
}

pub fn App.month(self) -> time.YearMonth { wall.date_of(@day).year_month() }

// The cursor stops at either end of the year.
pub fn App.go_to_day(edit self, day: Day) { @day = day.clamp(@year.first_day(), @year.last_day()) }

pub fn App.go_to_month(edit self, month: time.YearMonth) {
  if month != @month() { @go_to_day(month.first_day().day_number()) }
}
