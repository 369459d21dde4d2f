// The people, places and rules that a family's file describes.
import ./outing { Daytime }
import ./pattern { Pattern }
import ./placement { Place, Rank, Stay }
import ./together { Handover, Schedule }
import ./wall { Span, minutes_per_day }

pub data Person { name: Text, arrangement: Text, handover: Handover }

// Where a rule puts people, by the year in which an occurrence starts. It doesn't apply in a year
// that has no place.
pub data Turns { odd_years: Place? = none, even_years: Place? = none }

pub data Rule {
  line: Size,
  rank: Rank,
  title: Text,
  // The pattern as it was written.
  wording: Text,
  pattern: Pattern,
  turns: Turns,
  // Positions in the family's list of people.
  people: List<Size>,
}

pub data Family {
  households: List<Text> = [],
  other_places: List<Text> = [],
  daytime: Daytime = Daytime { start: 8 * 60, end: 20 * 60 },
  people: List<Person> = [],
  rules: List<Rule> = [],
}

// The longest handover can reach into the year from a week before it, and a night at either end
// depends on the days beside it.
const margin = 9 * minutes_per_day

pub fn starts_in_odd_year(span: Span) -> Bool { wall.date_of(span.first_day()).year % 2 == 1 }

fn Turns.place_for(self, occurrence: Span) -> Place? {
  if starts_in_odd_year(occurrence) { @odd_years } else { @even_years }
}

fn Rule.stays(self, window: Span) -> List<Stay> {
  @pattern.occurrences(window).filter_map(span => {
    Stay { span, rank: @rank, place: try @turns.place_for(span), line: @line }
  })
}

// Returns a schedule for each person, in the same order.
pub fn Family.schedules(self, year: Span) -> List<Schedule> {
  window = Span { start: year.start - margin, end: year.end + margin }
  var schedules = @people.map(person => Schedule { stays: [], handover: person.handover })
  for rule in @rules {
    stays = rule.stays(window)
    for person in rule.people { schedules[person].stays.extend(stays) }
  }

  schedules
}

pub fn Family.place_name(self, place: Place) -> Str {
  match place {
    :home => "home"
    :household(index) => @households[index]
    :elsewhere(index) => @other_places[index]
  }
}

pub fn Family.rule_of(self, stay: Stay) -> read Rule {
  @rules.first_where(rule => rule.line == stay.line) else panic("the stay came from these rules")
}
