// Time at home that a swap has a part in. The family may have planned a trip on any of it.
import ./nights { is_there }
import ./placement { Period, is_period }
import ./together { Schedule, covers }
import ./wall { Span, minutes_per_day }

// A trip may have begun before the year, so swaps count from this long before it.
pub const look_back = 28 * minutes_per_day

// The claims go by this and not by `look_back`, so that a slip in one can't change both.
pub spec fn swaps_count_from(year: Span) -> Int { year.start - 28 * 1440 }

pub spec fn is_swapped_home(person: Schedule, minute: Int) -> Bool {
  any stay in person.stays {
    stay.rank == :swap and stay.place == :home and stay.span.start <= minute < stay.span.end
  }
}

// The person is at home without a break between this minute and one at which a `swap` rule has them
// there, in the year or the look back before it.
pub spec fn is_agreed_time(person: Schedule, minute: Int, year: Span) -> Bool {
  any swapped in swaps_count_from(year)..year.end {
    is_swapped_home(person, swapped)
      and is_there(person, :home, min(minute, swapped), max(minute, swapped))
  }
}

pub spec fn is_anyones_agreed_time(everyone: [Schedule], minute: Int, year: Span) -> Bool {
  any person in everyone { is_agreed_time(person, minute, year) }
}

// The spans cover the agreed time of the year and the look back before it, whoever it belongs to,
// and nothing else.
pub spec fn are_agreed_times(spans: [Span], everyone: [Schedule], year: Span) -> Bool {
  (every span in spans {
    swaps_count_from(year) <= span.start and span.end <= year.end
  })
    and every minute in swaps_count_from(year)..year.end {
      covers(spans, minute) == is_anyones_agreed_time(everyone, minute, year)
    }
}

fn times_of(person: Schedule, year: Span) -> List<Span> {
  claim every span in result {
    swaps_count_from(year) <= span.start and span.end <= year.end
  }

  claim every minute in swaps_count_from(year)..year.end {
    covers(result, minute) == is_agreed_time(person, minute, year)
  }

  swapped = person.stays.filter(stay => stay.rank == :swap and stay.place == :home)
  if swapped.is_empty() { return [] }

  window = Span { start: year.start - look_back, end: year.end }
  periods = placement.periods(person.stays, window)
  prove every period in periods {
    every minute in period.span.start..period.span.end {
      is_agreed_time(person, minute, year)
        == (period.placement == :at(:home) and has_swap(person, period.span))
    }
  } by {
    is_agreed_whole(person, period, minute, year, window)
  }

  periods
    .filter(period => {
      period.placement == :at(:home) and swapped.any(stay => stay.span.overlaps(period.span))
    })
    .map(period => period.span)
}

spec fn has_swap(person: Schedule, span: Span) -> Bool {
  any stay in person.stays {
    stay.rank == :swap
      and stay.place == :home
      and stay.span.start < span.end
      and span.start < stay.span.end
  }
}

// A period is agreed from end to end, or not at all.
proof fn is_agreed_whole(person: Schedule, period: Period, minute: Int, year: Span, window: Span) {
  require window.start == swaps_count_from(year) and window.end == year.end
  require is_period(period, person.stays, window) and period.span.start <= minute < period.span.end
  claim is_agreed_time(person, minute, year)
    == (period.placement == :at(:home) and has_swap(person, period.span))

  prove every stay in person.stays {
    if period.placement == :at(:home)
        and stay.rank == :swap
        and stay.place == :home
        and stay.span.overlaps(period.span) {
      swapped = max(stay.span.start, period.span.start)
      is_swapped_home(person, swapped)
        and is_there(person, :home, min(minute, swapped), max(minute, swapped))
    }
  }
}

pub fn times(everyone: [Schedule], year: Span) -> List<Span> {
  claim are_agreed_times(result, everyone, year)

  everyone.flat_map(person => times_of(person, year))
}
