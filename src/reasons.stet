// Why a person is where they are, minute by minute.
import ./placement { Placement, Stay, holds, is_deciding }
import ./together { Schedule, covers, is_present }
import ./wall { Minute, Span }

pub data Reason {
  placement: Placement,
  // Someone who's placed at home isn't present until their handover is over.
  is_present: Bool,
  // The stays of the highest rank. There are several if they conflict, or happen to agree.
  deciding: List<Stay>,
  // Lower stays that would have put the person somewhere else, apart from the usual place.
  overridden: List<Stay>,
}

pub data Segment { span: Span, reason: Reason }

pub spec fn explains(reason: Reason, person: Schedule, minute: Int) -> Bool {
  holds(person.stays, minute, reason.placement)
    and reason.is_present == is_present(person, minute)
    and (every stay in reason.deciding {
      person.stays.has(stay) and is_deciding(person.stays, minute, stay)
    })
    and every stay in person.stays {
      if is_deciding(person.stays, minute, stay) { reason.deciding.has(stay) }
    }
}

fn overridden_stays(stays: [Stay], minute: Minute, deciding: [Stay]) -> List<Stay> {
  stays.filter(
    stay => stay.span.has(minute)
      and stay.rank != :usual
      and deciding.all(winner => winner.rank != stay.rank and winner.place != stay.place)
  )
}

// Returns the start of the window, up to where a stay or a handover begins or ends.
fn first_segment(person: Schedule, window: Span) -> Segment {
  claim result.span.start == window.start and result.span.end <= window.end
  claim every minute in result.span.start..result.span.end {
    explains(result.reason, person, minute)
  }

  steady = Span { start: window.start, end: placement.next_change(person.stays, window) }
  present = together.times_present(person, steady)
  (is_home, end) = match present.first() {
    none => (false, steady.end)
    some(stretch) if stretch.start > steady.start => (false, stretch.start)
    some(stretch) => (true, stretch.end)
  }

  deciding = placement.deciding_stays(person.stays, window.start)
  reason = Reason {
    placement: placement.placement_at(person.stays, window.start),
    is_present: is_home,
    deciding,
    overridden: overridden_stays(person.stays, window.start, deciding),
  }

  Segment { span: Span { start: window.start, end }, reason }
}

// Divides the window into segments, in order, with a new one wherever the reason changes.
pub fn segments(person: Schedule, window: Span) -> List<Segment> {
  claim every segment in result {
    every minute in segment.span.start..segment.span.end {
      explains(segment.reason, person, minute)
    }
  }

  claim every minute in window.start..window.end {
    any segment in result { segment.span.start <= minute < segment.span.end }
  }

  var found = List<Segment>(), current = first_segment(person, window)
  while current.span.end < window.end {
    next = first_segment(person, Span { start: current.span.end, end: window.end })
    if next.reason == current.reason {
      current.span.end = next.span.end
    } else {
      found.push(replace(edit current, next))
    }
  }

  found.push(current)
  found
}

// Returns the stays that place any of these people for some of the span, by person and then in
// order of time. A stay may be there more than once.
pub fn deciding_during(schedules: [Schedule], people: [Size], span: Span) -> List<Stay> {
  people.flat_map(person => {
    segments(schedules[person], span).flat_map(segment => segment.reason.deciding)
  })
}
