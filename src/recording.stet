// Adds an agreed swap to the family's file. Nothing else writes to it.
import file_changes { Snapshot }
import file_details
import io
import ./app { App, Outcome }
import ./family { Family }
import ./family_file
import ./outing { Daytime, Outing }
import ./swap_lines
import ./swaps { NearMiss, Swap }
import ./wall { Minute, Span }

// The file is replaced in one step, since a crash or a full disk could cut an append short.
pub fn add_swap(path: Path, app: App, miss: NearMiss, now: Minute) -> Outcome {
  // The one write only adds to what the file holds.
  claim never uses files except [files.read, Snapshot.replace_if_unchanged]
  claim Snapshot.replace_if_unchanged.calls.size <= 1
  claim before Snapshot.replace_if_unchanged(snapshot, _, saved) {
    snapshot.bytes is some(had) and saved.starts_with(had)
  }

  // No line is passed over: the text that it adds to has been read whole, with no mistake.
  claim before Snapshot.replace_if_unchanged(snapshot, _, _) {
    any family_file.parse(whole) returned _ { snapshot.bytes is some(had) and had == whole.bytes }
  }

  // The parent is told that the swap was added just if that write succeeded.
  claim (result is :added(_)) == (Snapshot.replace_if_unchanged returned _)

  (text, is_locked) = (io.read_text(path), is_read_only(path)) catch e {
    return :not_added(e.unquoted())
  }

  family = family_file.parse(text) catch e { return :not_added(e.in_file(path)) }
  if is_locked { return :not_added("{path.display()}: it's read-only") }

  (given, daytime) = (app.repayment(miss), family.daytime)
  trip = trip_in(family, app, miss, given)
    else return :not_added("your file has changed. Press r to read it again.")
  if has_begun(miss.swap, now)
      or (given is some(swap) and has_begun(swap, now))
      or not has_room_left(trip, now, app.outing, daytime) {
    return :not_added("time has passed. Press r to search from now.")
  }

  longer = swap_lines.extended(text, swap_lines.whole(app, miss.swap, given))
  Snapshot { bytes: copy text.bytes }.replace_if_unchanged(path, longer.text) catch e {
    may_be_replaced = e.reason is :other and not still_holds(path, text)
    return if may_be_replaced { :unsure(longer.first_line) } else { :not_added(e.unquoted()) }
  }

  :added(longer.first_line)
}

// Returns the near miss's trip in a file that may have been edited since it was read. The same
// lines have to be on offer still, for all of the same trip, since one night can make several.
// Swaps are compared by their lines, since people and households may have moved in the file.
fn trip_in(take family: Family, app: App, miss: NearMiss, given: Swap?) -> Span? {
  if family == app.family.value { return miss.stretch }

  var current = copy app
  current.reload(family, app.year)
  lines = swap_lines.whole(app, miss.swap, given)
  for finding in current.findings {
    :near_miss(other) = finding else continue
    if not other.stretch.contains(miss.stretch) { continue }
    in_return = if given is some(swap) { current.repayment_on(other, swap.night) } else { none }
    if swap_lines.whole(current, other.swap, in_return) == lines { return other.stretch }
  }

  none
}

fn has_begun(swap: Swap, now: Minute) -> Bool {
  swap.loans.any(loan => loan is some(span) and span.start < now)
}

fn has_room_left(trip: Span, now: Minute, outing: Outing, daytime: Daytime) -> Bool {
  now < trip.end and outing.fits(Span { start: max(trip.start, now), end: trip.end }, daytime)
}

// The system would let root replace such a file.
fn is_read_only(path: Path) -> Bool {
  file_details.metadata(path, follow: true) is some(file) and file.mode & 0o222 == 0
}

fn still_holds(path: Path, text: Str) -> Bool {
  (io.read_text(path) catch _ { return false }) == text
}
