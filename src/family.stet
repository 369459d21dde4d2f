// The people, places, rules and commitments that a family's file describes.
part proofs/family

import time
import ./agreed { swaps_count_from }
import ./commitments { Commitment, busy_times, is_busy }
import ./outing { Daytime }
import ./pattern { Pattern, is_occurrence }
import ./placement { Place, Rank, Stay }
import ./together { Handover, Schedule, covers, is_present }
import ./wall { Span, minutes_per_day }

pub data Person { name: Text, arrangement: Text, handover: Handover }

// Where a rule puts people, by the year in which an occurrence starts. It doesn't apply in a year
// that has no place.
pub data Turns { odd_years: Place? = none, even_years: Place? = none }

pub data Rule {
  line: Size,
  rank: Rank,
  title: Text,
  // The pattern as it was written.
  wording: Text,
  pattern: Pattern,
  turns: Turns,
  // Positions in the family's list of people.
  people: List<Size>,
} where pattern.shape is not :always or turns.odd_years == turns.even_years

pub data Family {
  households: List<Text> = [],
  other_places: List<Text> = [],
  daytime: Daytime = Daytime { start: 8 * 60, end: 20 * 60 },
  people: List<Person> = [],
  rules: List<Rule> = [],
  commitments: List<Commitment> = [],
}

// The year's last night depends on the days after it.
const look_ahead = 2 * minutes_per_day

// The span is an occurrence of the rule, and it's this place's turn in the year in which it starts.
pub spec fn is_turn_of(place: Place, span: Span, rule: Rule) -> Bool {
  year = time.date_of_epoch_day(span.start.floor_div(1440)).year
  is_occurrence(span, rule.pattern)
    and place == if year % 2 == 0 { rule.turns.even_years } else { rule.turns.odd_years }
}

// The rule puts its people in this place at this minute, unless another outranks it.
pub spec fn puts(rule: Rule, place: Place, minute: Int) -> Bool {
  any span: Span {
    span.start <= minute < span.end and is_turn_of(place, span, rule)
  }
}

pub spec fn comes_from(stay: Stay, rule: Rule) -> Bool {
  stay.line == rule.line and stay.rank == rule.rank and is_turn_of(stay.place, stay.span, rule)
}

// The stays have all that the rule says about the minutes from `start` until `end`.
pub spec fn has_all_of(stays: [Stay], rule: Rule, start: Int, end: Int) -> Bool {
  every minute in start..end {
    every place: Place {
      if puts(rule, place, minute) {
        any stay in stays {
          stay.span.start <= minute < stay.span.end
            and stay.place == place
            and comes_from(stay, rule)
        }
      }
    }
  }
}

// The schedule has nothing but this person's rules. It has all that they say about the year, the
// time before it in which a swap makes agreed time, and the two days after it that a night can
// reach.
pub spec fn is_schedule_of(schedule: Schedule, person: Int, known: Family, year: Span) -> Bool {
  0 <= person < known.people.size
    and schedule.handover == known.people[person].handover
    and (every stay in schedule.stays {
      any rule in known.rules { is_for(rule, person) and comes_from(stay, rule) }
    })
    and every rule in known.rules {
      if is_for(rule, person) {
        has_all_of(schedule.stays, rule, swaps_count_from(year), year.end + 2 * 1440)
      }
    }
}

pub spec fn is_for(rule: Rule, person: Int) -> Bool {
  any each in rule.people { each == person }
}

// The spans cover just the minutes at which the person is busy, in the year and the day that
// follows its last night.
pub spec fn are_busy_times(spans: [Span], person: Int, known: Family, year: Span) -> Bool {
  every minute in year.start..year.end + 2 * 1440 {
    covers(spans, minute) == is_busy(known.commitments, person, minute)
  }
}

pub spec fn are_schedules(schedules: [Schedule], known: Family, year: Span) -> Bool {
  schedules.size == known.people.size and every person in 0..schedules.size {
    is_schedule_of(schedules[person], person, known, year)
      and are_busy_times(schedules[person].busy, person, known, year)
  }
}

pub fn starts_in_odd_year(span: Span) -> Bool { wall.date_of(span.first_day()).year % 2 == 1 }

fn Turns.place_for(self, occurrence: Span) -> Place? {
  claim result
    == if time.date_of_epoch_day(occurrence.start.floor_div(1440)).year % 2 == 0 {
      @even_years
    } else {
      @odd_years
    }

  if starts_in_odd_year(occurrence) { @odd_years } else { @even_years }
}

fn Rule.stays(self, window: Span) -> List<Stay> {
  claim every stay in result { comes_from(stay, self) }
  claim has_all_of(result, self, window.start, window.end)

  @pattern.occurrences(window).filter_map(span => {
    Stay { span, rank: @rank, place: try @turns.place_for(span), line: @line }
  })
}

// Returns a schedule for each person, in the same order.
pub fn Family.schedules(self, year: Span) -> List<Schedule> {
  claim are_schedules(result, self, year)

  // The look back also takes in any handover that reaches into the year, which is at most a week.
  window = Span { start: year.start - agreed.look_back, end: year.end + look_ahead }
  var schedules = @people.map(person => Schedule { stays: [], handover: person.handover })
  for at, rule in @rules {
    invariant every person in 0..schedules.size {
      schedules[person].handover == @people[person].handover
        and has_rules(schedules[person].stays, person, @rules[..at], window)
    }

    stays = rule.stays(window)
    spec before = schedules
    for index, person in rule.people {
      invariant every other in 0..schedules.size {
        schedules[other].handover == before[other].handover and every stay: Stay {
          schedules[other].stays.has(stay)
            == (before[other].stays.has(stay)
              or (stays.has(stay) and any each in rule.people[..index] { each == other }))
        }
      }

      schedules[person].stays.extend(stays)
    }

    prove every person in 0..schedules.size {
      has_rules(schedules[person].stays, person, @rules[..at] + [rule], window)
    } by {
      one_more_rule(
        schedules[person].stays,
        before[person].stays,
        stays,
        person,
        @rules[..at],
        rule,
        window,
      )
    }
  }

  List.filled_by(schedules.size, person => Schedule {
    ..schedules[person],
    busy: busy_times(@commitments, person, window),
  })
}

// The harm to avoid is a child who's counted as present while the file has them somewhere else, or
// on their way back from there, even if that was before the year began.
pub proof fn honors_the_file(
  schedule: Schedule,
  person: Int,
  known: Family,
  year: Span,
  rule: Rule,
  place: Place,
  minute: Int,
  later: Int,
) {
  require is_schedule_of(schedule, person, known, year)
  require known.rules.has(rule)
    and is_for(rule, person)
    and puts(rule, place, minute)
    and place != :home
  require every other in known.rules {
    if is_for(other, person) and puts(other, :home, minute) { Int(other.rank) <= Int(rule.rank) }
  }

  require year.start <= later < year.end and minute <= later <= minute + schedule.handover
  claim not is_present(schedule, later)
}

pub fn Family.place_name(self, place: Place) -> Str {
  match place {
    :home => "home"
    :household(index) => @households[index]
    :elsewhere(index) => @other_places[index]
  }
}

pub fn Family.rule_of(self, stay: Stay) -> read Rule {
  claim @rules.has(result) and result.line == stay.line

  @rules.first_where(rule => rule.line == stay.line) else panic("the stay came from these rules")
}
