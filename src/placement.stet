// Where one person is, given every stay that their rules ask for. Each rule is laid over the
// calendar by itself, and the highest rank wins minute by minute. That's why a holiday can't shift
// a rotation.
import ./wall { Minute, Span }

// From the lowest to the highest.
pub type Rank = usual | rotation | vacation | holiday | exception | swap

// The numbers are positions in the family's lists. Only a household can swap a night.
pub type Place = home | household(Size) | elsewhere(Size)

// One occurrence of a rule. `line` is the rule's line in the family's file, if it's written there.
pub data Stay { span: Span, rank: Rank, place: Place, line: Size? = none }

pub type Placement = at(Place) | unresolved | no_rule

// A time during which a person's placement doesn't change.
pub data Period { span: Span, placement: Placement }

// A rule puts the person there, and it outranks every rule that says otherwise.
pub spec fn is_at(stays: [Stay], minute: Int, place: Place) -> Bool {
  any stay in stays {
    stay.span.start <= minute < stay.span.end and stay.place == place and every other in stays {
      if other.span.start <= minute < other.span.end and other.place != place {
        Int(other.rank) < Int(stay.rank)
      }
    }
  }
}

// The stay applies, and none that applies outranks it.
pub spec fn is_deciding(stays: [Stay], minute: Int, stay: Stay) -> Bool {
  stay.span.start <= minute < stay.span.end and every other in stays {
    if other.span.start <= minute < other.span.end { Int(other.rank) <= Int(stay.rank) }
  }
}

pub spec fn is_disputed(stays: [Stay], minute: Int) -> Bool {
  any one in stays {
    is_deciding(stays, minute, one) and any other in stays {
      is_deciding(stays, minute, other) and other.place != one.place
    }
  }
}

pub spec fn holds(stays: [Stay], minute: Int, placement: Placement) -> Bool {
  match placement {
    :at(place) => is_at(stays, minute, place)
    :unresolved => is_disputed(stays, minute)
    :no_rule => every stay in stays { not stay.span.start <= minute < stay.span.end }
  }
}

// A person is in one place at a time, and never both placed and unresolved.
pub proof fn only_one_holds(stays: [Stay], minute: Int, one: Placement, other: Placement) {
  claim if holds(stays, minute, one) and holds(stays, minute, other) { one == other }
}

// The placement holds throughout the period, and the period can't be made longer within the window.
pub spec fn is_period(period: Period, stays: [Stay], window: Span) -> Bool {
  (start, end) = (period.span.start, period.span.end)
  window.start <= start
    and end <= window.end
    and (every minute in start..end { holds(stays, minute, period.placement) })
    and (start == window.start or not holds(stays, start - 1, period.placement))
    and (end == window.end or not holds(stays, end, period.placement))
}

// Returns the stays of the highest rank that applies at this minute.
pub fn deciding_stays(stays: [Stay], minute: Minute) -> List<Stay> {
  claim every stay in result { stays.has(stay) and is_deciding(stays, minute, stay) }
  claim every stay in stays {
    if is_deciding(stays, minute, stay) { result.has(stay) }
  }

  claim if result.is_empty() { holds(stays, minute, :no_rule) }

  applying = stays.filter(stay => stay.span.has(minute))
  top = applying.max_by(stay => Int(stay.rank)) else return []
  applying.filter(stay => stay.rank == top.rank)
}

pub fn placement_at(stays: [Stay], minute: Minute) -> Placement {
  claim holds(stays, minute, result)
  claim every place: Place {
    if is_at(stays, minute, place) { result == :at(place) }
  }

  // A conflict is never settled silently.
  claim if is_disputed(stays, minute) { result == :unresolved }

  deciding = deciding_stays(stays, minute)
  first = deciding.first() else return :no_rule
  if deciding.all(stay => stay.place == first.place) { :at(first.place) } else { :unresolved }
}

// Returns the first minute of the window, after its start, at which a stay begins or ends. If
// there's none, it returns the window's end.
pub fn next_change(stays: [Stay], window: Span) -> Minute {
  claim window.start < result <= window.end
  claim every stay in stays {
    not window.start < stay.span.start < result and not window.start < stay.span.end < result
  }

  var next = window.end
  for stay in stays {
    if window.start < stay.span.start < next { next = stay.span.start }
    if window.start < stay.span.end < next { next = stay.span.end }
  }

  next
}

// Returns the period that the window begins with.
fn first_period(stays: [Stay], window: Span) -> Period {
  claim result.span.start == window.start and is_period(result, stays, window)

  placement = placement_at(stays, window.start)
  var end = next_change(stays, window)
  while end < window.end and placement_at(stays, end) == placement {
    end = next_change(stays, Span { start: end, end: window.end })
  }

  Period { span: Span { start: window.start, end }, placement }
}

// Divides the window into periods, in order. Neighbors always differ in their placement, so a
// weekend that runs on into a holiday at the same household is one period.
pub fn periods(stays: [Stay], window: Span) -> List<Period> {
  claim every period in result { is_period(period, stays, window) }
  claim every minute in window.start..window.end {
    any period in result { period.span.start <= minute < period.span.end }
  }

  // The search for near misses asks about many short windows, which few of the stays touch.
  nearby = stays.filter(stay => stay.span.overlaps(window))
  var found = List<Period>(), start = window.start
  while start < window.end {
    invariant window.start <= start
    invariant start == window.start or start == window.end or every either: Placement {
      not (holds(stays, start - 1, either) and holds(stays, start, either))
    }

    period = first_period(nearby, Span { start, end: window.end })
    prove every minute in period.span.start..period.span.end {
      holds(stays, minute, period.placement)
    }

    prove period.span.end == window.end or not holds(stays, period.span.end, period.placement)
    prove every either: Placement {
      if holds(stays, period.span.end - 1, either) { either == period.placement }
    } by {
      only_one_holds(stays, period.span.end - 1, either, period.placement)
    }

    found.push(period)
    start = period.span.end
  }

  found
}

// A stay such as a holiday changes nothing before or after it, and wins over every lower rank.
pub proof fn overrides_without_shifting(stays: [Stay], added: Stay, minute: Minute, place: Place) {
  claim if not added.span.has(minute) {
    is_at(stays + [added], minute, place) == is_at(stays, minute, place)
  }

  claim if added.span.has(minute)
      and stays.all(stay => not stay.span.has(minute) or Int(stay.rank) < Int(added.rank)) {
    is_at(stays + [added], minute, place) == (place == added.place)
  }
}

claim Int(Rank.usual) < Int(Rank.rotation) < Int(Rank.vacation) < Int(Rank.holiday)
claim Int(Rank.holiday) < Int(Rank.exception) < Int(Rank.swap)
