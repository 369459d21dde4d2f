// What a search of the year turns up for the chosen people.
import ./outing { Daytime, Outing }
import ./placement { Placement }
import ./swaps { NearMiss }
import ./together { Schedule }
import ./wall { Span }

// A time for which the rules don't say where these people are, because they disagree or are silent.
pub data Doubt { span: Span, placement: Placement, people: List<Size> }

pub type Finding = stretch(Span) | near_miss(NearMiss) | unresolved(Doubt)

pub fn Finding.span(self) -> Span {
  match self {
    :stretch(span) => span
    :near_miss(miss) => miss.stretch
    :unresolved(doubt) => doubt.span
  }
}

fn doubts(schedules: [Schedule], chosen: [Size], year: Span) -> List<Doubt> {
  var people_by_period = Map<placement.Period, List<Size>>()
  for person in chosen {
    for period in placement.periods(schedules[person].stays, year) {
      if period.placement is not :at(_) { people_by_period.get_or_insert(period, []).push(person) }
    }
  }

  people_by_period.map((period, people) => Doubt {
    span: period.span,
    placement: period.placement,
    people,
  })
}

// Returns the findings in the order in which they start. `chosen` has positions in `schedules`, and
// a swap's loans are in the same order. With nobody chosen, there's nothing to find.
pub fn search(
  schedules: [Schedule],
  chosen: [Size],
  outing: Outing,
  year: Span,
  daytime: Daytime,
) -> List<Finding> {
  if chosen.is_empty() { return [] }
  people = chosen.map(person => schedules[person])
  var found = outing.offers(people, year, daytime).map(span => Finding.stretch(span))
  for miss in swaps.near_misses(people, outing, year, daytime) { found.push(:near_miss(miss)) }
  for doubt in doubts(schedules, chosen, year) { found.push(:unresolved(doubt)) }
  found.sort_by(finding => finding.span().start)
  found
}
