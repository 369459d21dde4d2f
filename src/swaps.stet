// Near misses: trips that one night, swapped with one household, would make possible.
part repayment, proofs/swaps

import ./agreed { is_anyones_agreed_time }
import ./nights { can_lend, is_of_night, is_one_night, is_rest_of_night, loan_for }
import ./outing { Daytime, Outing, has_room, within_one, would_do }
import ./placement { Place, Stay, is_at }
import ./together { Schedule, are_together, covers, is_present, is_stretch }
import ./wall { Day, Span, minute_at, minutes_per_day }

// A night that changes hands between home and a household. `loans` has an entry for each person,
// which is the time that changes hands, or none if the swap isn't about them.
pub data Swap { household: Size, night: Day, loans: List<Span?> }

pub data NearMiss { swap: Swap, stretch: Span }

// Groups the swap's people by their hours, which brothers and sisters usually share. `chosen` has
// the person that each loan is for.
pub fn Swap.people_by_loan(self, chosen: [Size]) -> Map<Span, List<Size>> {
  var people = Map<Span, List<Size>>()
  for i, loan in @loans {
    if loan is some(span) { people.get_or_insert(span, []).push(chosen[i]) }
  }

  people
}

// The swap asks only for time that's this household's to give, and only for the one night.
pub spec fn is_theirs_to_give(swap: Swap, people: [Schedule]) -> Bool {
  swap.loans.size == people.size and every i in 0..people.size {
    if swap.loans[i] is some(loan) {
      is_one_night(loan, swap.night) and every minute in loan.start..loan.end {
        is_at(people[i].stays, minute, :household(swap.household))
      }
    }
  }
}

// The swap asks for this night from each person who spends it at the household and could be lent,
// and for nothing else.
pub spec fn is_whole_night(swap: Swap, people: [Schedule], year: Span) -> Bool {
  swap.loans.size == people.size and every i in 0..people.size {
    can_lend(people[i], :household(swap.household), swap.night, year) == (swap.loans[i] is not none)
      and if swap.loans[i] is some(loan) {
        is_rest_of_night(loan, people[i], :household(swap.household), swap.night, year)
      }
  }
}

spec fn is_within(time: Span?, minute: Int) -> Bool {
  time is some(span) and span.start <= minute < span.end
}

spec fn would_be_present(person: Schedule, loan: Span?, minute: Int) -> Bool {
  every earlier in minute - person.handover..minute + 1 {
    is_within(loan, earlier) or is_at(person.stays, earlier, :home)
  }
}

// Everyone would be available, if the loans were spent at home. A swap lifts no commitment.
pub spec fn would_be_together(swap: Swap, people: [Schedule], minute: Int) -> Bool {
  swap.loans.size == people.size and every i in 0..people.size {
    would_be_present(people[i], swap.loans[i], minute) and not covers(people[i].busy, minute)
  }
}

// With the swap, this would be a whole stretch of the year.
pub spec fn would_be_stretch(span: Span, swap: Swap, people: [Schedule], year: Span) -> Bool {
  year.start <= span.start
    and span.end <= year.end
    and (every minute in span.start..span.end { would_be_together(swap, people, minute) })
    and (span.start == year.start or not would_be_together(swap, people, span.start - 1))
    and (span.end == year.end or not would_be_together(swap, people, span.end))
}

// As things stand, no time in the year that would do for the outing touches the span.
pub spec fn needs_swap(
  span: Span,
  people: [Schedule],
  outing: Outing,
  year: Span,
  daytime: Daytime,
) -> Bool {
  every time: Span {
    if year.start <= time.start
        and time.end <= year.end
        and would_do(time, outing, people, daytime) {
      time.end <= span.start or span.end <= time.start
    }
  }
}

pub spec fn is_near_miss(
  miss: NearMiss,
  people: [Schedule],
  outing: Outing,
  year: Span,
  daytime: Daytime,
) -> Bool {
  is_whole_night(miss.swap, people, year)
    and would_be_stretch(miss.stretch, miss.swap, people, year)
    and has_room(miss.stretch, outing, daytime)
    and needs_swap(miss.stretch, people, outing, year, daytime)
}

// `changed` has a `swap` rule that brings each loan home.
spec fn is_applied(changed: [Schedule], swap: Swap, people: [Schedule]) -> Bool {
  swap.loans.size == people.size and changed.size == people.size and every i in 0..people.size {
    changed[i].handover == people[i].handover
      and changed[i].busy == people[i].busy
      and changed[i].stays == match swap.loans[i] {
        some(span) => people[i].stays + [Stay { span, rank: :swap, place: :home }]
        none => people[i].stays
      }
  }
}

// Returns the schedules as they'd be with a `swap` rule that brings each loan home.
pub fn Swap.applied_to(self, people: [Schedule]) -> List<Schedule> {
  require @loans.size == people.size
  claim is_applied(result, self, people)

  var changed = copy people
  for i, loan in @loans {
    if loan is some(span) {
      changed[i].stays.push(Stay { span, rank: :swap, place: :home })
    }
  }

  changed
}

// Returns the part of the year that the swap could change, together with any of the existing
// stretches that this would join. So a stretch that's found in it is never cut short.
fn Swap.reach(self, people: [Schedule], existing: [Span], year: Span) -> Span? {
  proved require @loans.size == people.size
  proved require every loan in @loans {
    if loan is some(span) { year.start <= span.start }
  }

  proved require are_stretches(existing, people, year)
  claim is_reach(result, self, people, existing, year)

  var start = year.end, end = year.start
  for i, loan in @loans {
    span = loan else continue
    (start, end) = (min(start, span.start), max(end, span.end + people[i].handover))
  }

  for stretch in existing {
    if stretch.start < start <= stretch.end { start = stretch.start }
    if stretch.start <= end < stretch.end { end = stretch.end }
  }

  end = min(end, year.end)
  if start < end { Span { start, end } } else { none }
}

// Returns each household that has one of the people at the end of this day.
fn hosts(people: [Schedule], night: Day) -> List<Size> {
  claim every person in people {
    every host: Size {
      if is_at(person.stays, (night + 1) * 1440 - 1, :household(host)) { result.has(host) }
    }
  }

  var households = List<Size>()
  for person in people {
    if placement.placement_at(person.stays, minute_at(night + 1, 0) - 1) is :at(:household(host)) {
      households.push_unique(host)
    }
  }

  households
}

// Returns the swap that brings everyone home from this household for this night.
fn swap_for(household: Size, night: Day, people: [Schedule], year: Span) -> Swap {
  claim result.household == household and result.night == night
  claim is_whole_night(result, people, year)

  loans = people.map(person => loan_for(person, :household(household), night, year))
  Swap { household, night, loans }
}

// Returns the near misses that this swap makes. `existing` has the year's stretches as things
// stand, and `offered` has those of them that are long enough.
fn Swap.misses(
  self,
  people: [Schedule],
  existing: [Span],
  offered: [Span],
  outing: Outing,
  year: Span,
  daytime: Daytime,
) -> List<NearMiss> {
  proved require is_whole_night(self, people, year) and are_stretches(existing, people, year)
  proved require every span: Span {
    needs_swap(span, people, outing, year, daytime)
      == every offer in offered { offer.end <= span.start or span.end <= offer.start }
  }

  claim every miss in result { is_near_miss(miss, people, outing, year, daytime) }
  claim every miss: NearMiss {
    if miss.swap == self and is_near_miss(miss, people, outing, year, daytime) { result.has(miss) }
  }

  proof loans_are_unswapped(self, people, year)
  searched = @reach(people, existing, year)

  // A trip that needs the swap has a minute that the swap changes, so it's within reach.
  prove every miss: NearMiss {
    if miss.swap == self and is_near_miss(miss, people, outing, year, daytime) {
      searched is some(span) and span.start < miss.stretch.end and miss.stretch.start < span.end
    }
  }

  reach = searched else return []
  changed = @applied_to(people)
  proof same_stretches(self, people, changed, existing, reach, year)
  trips = outing.offers(changed, reach, daytime)
    .filter(trip => not offered.any(offer => offer.overlaps(trip)))

  trips.map(stretch => NearMiss { swap: self, stretch })
}

// Returns the near misses in the order of their nights. A swap that would only lengthen a stretch
// that's offered already isn't one.
pub fn near_misses(
  people: [Schedule],
  outing: Outing,
  year: Span,
  daytime: Daytime,
) -> List<NearMiss> {
  claim every miss in result { is_near_miss(miss, people, outing, year, daytime) }
  claim every miss: NearMiss {
    if is_near_miss(miss, people, outing, year, daytime) { result.has(miss) }
  }

  // Nobody is asked for time that isn't theirs, or for a swap that leaves the trip impossible.
  claim every miss in result {
    is_theirs_to_give(miss.swap, people)
      and would_do(miss.stretch, outing, miss.swap.applied_to(people), daytime)
  } by {
    is_theirs_and_works(miss, people, miss.swap.applied_to(people), outing, year, daytime)
  }

  existing = together.stretches(people, year)
  offered = existing.filter(stretch => outing.fits(stretch, daytime))
  prove every offer in offered {
    year.start <= offer.start and offer.end <= year.end and would_do(offer, outing, people, daytime)
  }

  prove every time: Span {
    if year.start <= time.start
        and time.end <= year.end
        and would_do(time, outing, people, daytime) {
      any offer in offered { offer.start <= time.start and time.end <= offer.end }
    }
  } by {
    within_one(existing, time)
  }

  prove every miss: NearMiss {
    if is_near_miss(miss, people, outing, year, daytime) {
      year.first_day() <= miss.swap.night <= year.last_day()
        and is_host(miss.swap.household, people, miss.swap.night)
    }
  } by {
    changes_something(miss, people, outing, year, daytime)
  }

  var found = List<NearMiss>()
  for night in year.first_day()..year.last_day() + 1 {
    invariant every miss in found { is_near_miss(miss, people, outing, year, daytime) }
    invariant every miss: NearMiss {
      if is_near_miss(miss, people, outing, year, daytime) and miss.swap.night < night {
        found.has(miss)
      }
    }

    households = hosts(people, night)
    for at, household in households {
      invariant every miss: NearMiss {
        if is_near_miss(miss, people, outing, year, daytime)
            and (miss.swap.night < night
              or miss.swap.night == night and households[..at].has(miss.swap.household)) {
          found.has(miss)
        }
      }

      swap = swap_for(household, night, people, year)
      proof only_one_swap(swap, people, year)
      found.append(swap.misses(people, existing, offered, outing, year, daytime))
    }
  }

  found
}
