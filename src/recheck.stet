// Whether a swap on the screen still holds when `y` is pressed. The file may have been edited since
// it was read, and the clock has moved on since the search.
import ./app { App }
import ./family { Family }
import ./outing { Daytime, Outing }
import ./swap_lines
import ./swaps { NearMiss, Swap }
import ./wall { Minute, Span }

// Returns the near miss's trip in the file as it is now, or none if an edit has spoiled the swap.
// The same lines have to be on offer still, for all of the same trip, since one night can make
// several. Swaps are compared by their lines, since people and households may have moved in the
// file.
pub fn trip_after_unread_edits(
  take family: Family,
  app: App,
  miss: NearMiss,
  given: Swap?,
) -> Span? {
  if family == app.family.value { return miss.stretch }

  var current = copy app
  current.reload(family, app.year)
  lines = swap_lines.whole(app, miss.swap, given)
  for finding in current.findings {
    :near_miss(other) = finding else continue
    if not other.stretch.contains(miss.stretch) { continue }
    in_return = if given is some(swap) { current.repayment_on(other, swap.night) } else { none }
    if swap_lines.whole(current, other.swap, in_return) == lines { return other.stretch }
  }

  none
}

// Returns whether either night has begun, or what's left of the trip has no room for the outing.
pub fn is_too_late(
  now: Minute,
  asked: Swap,
  given: Swap?,
  trip: Span,
  outing: Outing,
  daytime: Daytime,
) -> Bool {
  has_begun(asked, now)
    or (given is some(swap) and has_begun(swap, now))
    or not has_room_left(trip, now, outing, daytime)
}

fn has_begun(swap: Swap, now: Minute) -> Bool {
  swap.loans.any(loan => loan is some(span) and span.start < now)
}

fn has_room_left(trip: Span, now: Minute, outing: Outing, daytime: Daytime) -> Bool {
  now < trip.end and outing.fits(Span { start: max(trip.start, now), end: trip.end }, daytime)
}
