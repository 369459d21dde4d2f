// The lemmas behind the claims on near misses and the night in return.
part of swaps

// The minute is in a loan, or in the handover that would have followed it.
spec fn could_change(swap: Swap, people: [Schedule], minute: Int) -> Bool {
  any i in 0..min(people.size, swap.loans.size) {
    swap.loans[i] is some(loan) and loan.start <= minute < loan.end + people[i].handover
  }
}

// The span is what `reach` returns: it has all that the swap could change, and cuts no stretch.
spec fn is_reach(
  reach: Span?,
  swap: Swap,
  people: [Schedule],
  existing: [Span],
  year: Span,
) -> Bool {
  (every minute in year.start..year.end {
    if could_change(swap, people, minute) { is_within(reach, minute) }
  })
    and if reach is some(span) {
      year.start <= span.start
        and span.end <= year.end
        and not covers(existing, span.start - 1)
        and (span.end == year.end or not covers(existing, span.end))
    }
}

// These are the year's stretches, in order.
spec fn are_stretches(spans: [Span], people: [Schedule], year: Span) -> Bool {
  (every span in spans { year.start <= span.start })
    and (every i in 0..spans.size {
      every j in 0..i { spans[j].end < spans[i].start }
    })
    and every minute in year.start..year.end {
      covers(spans, minute) == are_together(people, minute)
    }
}

spec fn is_host(household: Size, people: [Schedule], night: Int) -> Bool {
  any person in people {
    is_at(person.stays, (night + 1) * 1440 - 1, :household(household))
  }
}

// No `swap` rule touches the loan, so one that is added for it decides.
spec fn is_unswapped(person: Schedule, loan: Span?) -> Bool {
  if loan is some(span) {
    every stay in person.stays {
      if stay.rank == :swap { stay.span.end <= span.start or span.end <= stay.span.start }
    }
  }
}

proof fn loan_is_unswapped(loan: Span, person: Schedule, place: Place, night: Int, year: Span) {
  require can_lend(person, place, night, year)
    and is_rest_of_night(loan, person, place, night, year)
  claim is_unswapped(person, loan)
  claim year.start <= loan.start
  claim every minute in loan.start..loan.end { is_at(person.stays, minute, place) }

  prove year.start <= loan.start and is_of_night(person, place, night, loan.start)
}

proof fn loans_are_unswapped(swap: Swap, people: [Schedule], year: Span) {
  require is_whole_night(swap, people, year)
  claim is_theirs_to_give(swap, people)
  claim every i in 0..people.size {
    is_unswapped(people[i], swap.loans[i])
      and if swap.loans[i] is some(loan) { year.start <= loan.start }
  }

  prove every i in 0..people.size {
    if swap.loans[i] is some(loan) {
      is_unswapped(people[i], loan)
        and year.start <= loan.start
        and every minute in loan.start..loan.end {
          is_at(people[i].stays, minute, :household(swap.household))
        }
    }
  } by {
    if swap.loans[i] is some(loan) {
      loan_is_unswapped(loan, people[i], :household(swap.household), swap.night, year)
    }
  }
}

proof fn changes_nothing_else(swap: Swap, people: [Schedule], minute: Int) {
  require swap.loans.size == people.size
  claim could_change(swap, people, minute)
    or would_be_together(swap, people, minute) == are_together(people, minute)
}

proof fn rule_brings_everyone_home(
  swap: Swap,
  people: [Schedule],
  changed: [Schedule],
  minute: Int,
) {
  require is_applied(changed, swap, people)
  require every i in 0..people.size { is_unswapped(people[i], swap.loans[i]) }
  claim are_together(changed, minute) == would_be_together(swap, people, minute)
}

// Searching just the swap's reach finds the same stretches there as searching the year would.
proof fn same_stretches(
  swap: Swap,
  people: [Schedule],
  changed: [Schedule],
  existing: [Span],
  reach: Span,
  year: Span,
) {
  require is_whole_night(swap, people, year) and is_applied(changed, swap, people)
  require are_stretches(existing, people, year) and is_reach(reach, swap, people, existing, year)
  claim every trip: Span {
    is_stretch(trip, changed, reach)
      == (would_be_stretch(trip, swap, people, year)
        and reach.start < trip.end
        and trip.start < reach.end)
  }

  loans_are_unswapped(swap, people, year)
  prove every minute in year.start..year.end {
    are_together(changed, minute) == would_be_together(swap, people, minute)
  } by {
    rule_brings_everyone_home(swap, people, changed, minute)
  }

  changes_nothing_else(swap, people, reach.end)
}

proof fn is_theirs_and_works(
  miss: NearMiss,
  people: [Schedule],
  changed: [Schedule],
  outing: Outing,
  year: Span,
  daytime: Daytime,
) {
  require is_near_miss(miss, people, outing, year, daytime)
    and is_applied(changed, miss.swap, people)
  claim is_theirs_to_give(miss.swap, people) and would_do(miss.stretch, outing, changed, daytime)
}

proof fn only_one_swap(swap: Swap, people: [Schedule], year: Span) {
  require is_whole_night(swap, people, year)
  claim every other: Swap {
    if other.night == swap.night
        and other.household == swap.household
        and is_whole_night(other, people, year) {
      other == swap
    }
  } by {
    prove every i in 0..people.size { other.loans[i] == swap.loans[i] }
  }
}

proof fn changes_something(
  miss: NearMiss,
  people: [Schedule],
  outing: Outing,
  year: Span,
  daytime: Daytime,
) {
  require is_near_miss(miss, people, outing, year, daytime)
  claim year.start < (miss.swap.night + 1) * 1440 and miss.swap.night * 1440 < year.end
  claim is_host(miss.swap.household, people, miss.swap.night)
  claim any minute in miss.stretch.start..miss.stretch.end {
    could_change(miss.swap, people, minute)
  }
}

proof fn all_stay_present(
  after: [Schedule],
  before: [Schedule],
  asked: Swap,
  given: Swap?,
  kept: [Span],
  year: Span,
  minute: Int,
) {
  require is_whole_night(asked, before, year) and all_have_lines(after, before, asked, given)
  require if given is some(swap) { is_spare(swap, asked, before, kept, year) }
  require covers(kept, minute)
  require would_be_together(asked, before, minute) or are_together(before, minute)
  claim are_together(after, minute)
}
