// What a search of the year turns up for the chosen people.
import ./outing { Daytime, Outing, has_room }
import ./placement { Period, Placement, holds, is_disputed, is_period }
import ./swaps { NearMiss, is_near_miss }
import ./together { Schedule, is_present, is_stretch }
import ./wall { Span }

// A time for which the rules don't say where these people are, because they disagree or are silent.
pub data Doubt { span: Span, placement: Placement, people: List<Size> }

pub type Finding = stretch(Span) | near_miss(NearMiss) | unresolved(Doubt)

pub fn Finding.span(self) -> Span {
  match self {
    :stretch(span) => span
    :near_miss(miss) => miss.stretch
    :unresolved(doubt) => doubt.span
  }
}

// The doubt is about some of the chosen people, and is a whole period of the year for each of them.
pub spec fn is_doubt(doubt: Doubt, schedules: [Schedule], chosen: [Size], year: Span) -> Bool {
  doubt.placement is not :at(_) and doubt.people.size > 0 and every person in doubt.people {
    chosen.has(person)
      and person < schedules.size
      and is_period(
        Period { span: doubt.span, placement: doubt.placement },
        schedules[person].stays,
        year,
      )
  }
}

pub spec fn reports(doubt: Doubt, person: Size, minute: Int, kind: Placement) -> Bool {
  doubt.span.start <= minute < doubt.span.end
    and doubt.placement == kind
    and doubt.people.has(person)
}

// Each minute at which a chosen person's rules disagree or are silent is reported as that.
pub spec fn lists_every_doubt(
  found: [Finding],
  schedules: [Schedule],
  chosen: [Size],
  year: Span,
) -> Bool {
  every person in chosen {
    person < schedules.size and every minute in year.start..year.end {
      every kind: Placement {
        if kind is not :at(_) and holds(schedules[person].stays, minute, kind) {
          any finding in found {
            finding is :unresolved(doubt) and reports(doubt, person, minute, kind)
          }
        }
      }
    }
  }
}

// These are all of the findings for the chosen people, and no others.
pub spec fn is_answer(
  found: [Finding],
  schedules: [Schedule],
  chosen: [Size],
  counts_commitments: Bool,
  outing: Outing,
  year: Span,
  daytime: Daytime,
) -> Bool {
  people = schedules_of(chosen, schedules, counts_commitments)
  if chosen.is_empty() { return found.is_empty() }
  (every span: Span {
    found.has(:stretch(span))
      == (is_stretch(span, people, year) and has_room(span, outing, daytime))
  })
    and (every miss: NearMiss {
      found.has(:near_miss(miss)) == is_near_miss(miss, people, outing, year, daytime)
    })
    and (every finding in found {
      if finding is :unresolved(doubt) { is_doubt(doubt, schedules, chosen, year) }
    })
    and lists_every_doubt(found, schedules, chosen, year)
}

// With commitments set aside, everyone is where they were, and nobody is ever busy.
pub spec fn schedules_of(
  chosen: [Size],
  schedules: [Schedule],
  counts_commitments: Bool,
) -> [Schedule] {
  chosen.map(person => {
    whole = schedules.get(person) else Schedule { stays: [], handover: 0 }
    if counts_commitments { whole } else { Schedule { ..whole, busy: [] } }
  })
}

// Returns the chosen people's schedules, as the search sees them.
pub fn searched_schedules(
  chosen: [Size],
  schedules: [Schedule],
  counts_commitments: Bool,
) -> List<Schedule> {
  require every person in chosen { person < schedules.size }
  claim result == schedules_of(chosen, schedules, counts_commitments)

  chosen.map(person => {
    if counts_commitments { schedules[person] } else { Schedule { ..schedules[person], busy: [] } }
  })
}

// The loops in `doubts` file each person under their periods of doubt.
spec fn is_under(person: Size, period: Period, filed: Map<Period, List<Size>>) -> Bool {
  filed.get(period) is some(people) and people.has(person)
}

spec fn is_filed(
  person: Size,
  schedule: Schedule,
  filed: Map<Period, List<Size>>,
  year: Span,
) -> Bool {
  every minute in year.start..year.end {
    every kind: Placement {
      if kind is not :at(_) and holds(schedule.stays, minute, kind) {
        any period: Period {
          period.span.start <= minute < period.span.end
            and period.placement == kind
            and is_under(person, period, filed)
        }
      }
    }
  }
}

fn doubts(schedules: [Schedule], chosen: [Size], year: Span) -> List<Doubt> {
  require every person in chosen { person < schedules.size }
  claim every doubt in result { is_doubt(doubt, schedules, chosen, year) }
  claim every person in chosen {
    every minute in year.start..year.end {
      every kind: Placement {
        if kind is not :at(_) and holds(schedules[person].stays, minute, kind) {
          any doubt in result { reports(doubt, person, minute, kind) }
        }
      }
    }
  }

  var people_by_period = Map<Period, List<Size>>()
  for at, person in chosen {
    invariant every period, people in people_by_period {
      is_doubt(
        Doubt { span: period.span, placement: period.placement, people },
        schedules,
        chosen,
        year,
      )
    }

    invariant every done in chosen[..at] { is_filed(done, schedules[done], people_by_period, year) }

    spec before = people_by_period
    periods = placement.periods(schedules[person].stays, year)
    for index, period in periods {
      invariant every known: Period {
        every who: Size {
          if is_under(who, known, before) { is_under(who, known, people_by_period) }
        }
      }

      invariant every done in periods[..index] {
        done.placement is :at(_) or is_under(person, done, people_by_period)
      }

      if period.placement is not :at(_) { people_by_period.get_or_insert(period, []).push(person) }
    }

    prove every period in periods {
      every minute in period.span.start..period.span.end {
        every either: Placement {
          if holds(schedules[person].stays, minute, either) { either == period.placement }
        }
      }
    }
  }

  people_by_period.map((period, people) => Doubt {
    span: period.span,
    placement: period.placement,
    people,
  })
}

// Returns the findings in the order in which they start. `chosen` has positions in `schedules`, and
// a swap's loans are in the same order. With nobody chosen, there's nothing to find.
pub fn search(
  schedules: [Schedule],
  chosen: [Size],
  counts_commitments: Bool,
  outing: Outing,
  year: Span,
  daytime: Daytime,
) -> List<Finding> {
  require every person in chosen { person < schedules.size }
  claim is_answer(result, schedules, chosen, counts_commitments, outing, year, daytime)
  claim every i in 0..result.size {
    every j in 0..i { result[j].span().start <= result[i].span().start }
  }

  // No trip is planned around a chosen person who isn't there, or whose time is disputed.
  claim every finding in result {
    if finding is :stretch(span) {
      every person in chosen {
        every minute in span.start..span.end {
          is_present(schedules[person], minute) and not is_disputed(schedules[person].stays, minute)
        }
      }
    }
  }

  if chosen.is_empty() { return [] }
  people = searched_schedules(chosen, schedules, counts_commitments)
  var found = outing.offers(people, year, daytime).map(span => Finding.stretch(span))
  found.append(
    swaps.near_misses(people, outing, year, daytime).map(miss => Finding.near_miss(miss))
  )
  found.append(doubts(schedules, chosen, year).map(doubt => Finding.unresolved(doubt)))
  prove is_answer(found, schedules, chosen, counts_commitments, outing, year, daytime)
  found.sort_by(finding => finding.span().start)
  found
}
