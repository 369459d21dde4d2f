// Adds an agreed swap to the family's file. Nothing else writes to it.
import file_changes { Snapshot }
import file_details
import io
import ./app { App, Outcome }
import ./family { Family }
import ./family_file
import ./swaps { NearMiss, Swap }

// The file is replaced in one step, since a crash or a full disk could cut an append short.
pub fn add_swap(path: Path, app: App, miss: NearMiss) -> Outcome {
  // The one write only adds to what the file holds.
  claim never uses files except [files.read, Snapshot.replace_if_unchanged]
  claim Snapshot.replace_if_unchanged.calls.size <= 1
  claim before Snapshot.replace_if_unchanged(snapshot, _, saved) {
    snapshot.bytes is some(had) and saved.starts_with(had)
  }

  // No line is passed over: the text that it adds to has been read whole, with no mistake.
  claim before Snapshot.replace_if_unchanged(snapshot, _, _) {
    any family_file.parse(whole) returned _ { snapshot.bytes is some(had) and had == whole.bytes }
  }

  // The parent is told that the swap was added just if that write succeeded.
  claim (result is :added(_)) == (Snapshot.replace_if_unchanged returned _)

  (text, is_locked) = (io.read_text(path), is_read_only(path)) catch e {
    return :not_added(e.unquoted())
  }

  family = family_file.parse(text) catch e { return :not_added("{path.display()}: {e.message}") }
  if is_locked { return :not_added("{path.display()}: it's read-only") }

  given = app.repayment(miss)
  if not still_works(app, miss, given, family) {
    return :not_added("your file has changed. Press r to read it again.")
  }

  longer = family_file.extended(text, lines_of(app, miss.swap, given))
  Snapshot { bytes: copy text.bytes }.replace_if_unchanged(path, longer.text) catch e {
    may_be_replaced = e.reason is :other and not still_holds(path, text)
    return if may_be_replaced { :unsure(longer.first_line) } else { :not_added(e.unquoted()) }
  }

  :added(longer.first_line)
}

fn lines_of(app: App, asked: Swap, given: Swap?) -> List<Text> {
  app.swap_lines(asked, given).map(pieces => pieces.join(" "))
}

// The file may have been edited since it was read. The same lines have to be on offer still, for
// all of the same trip, since one night can make several. Swaps are compared by their lines, since
// people and households may have moved in the file.
fn still_works(app: App, miss: NearMiss, given: Swap?, take family: Family) -> Bool {
  if family == app.family.value { return true }

  var current = copy app
  current.reload(family, app.year)
  lines = lines_of(app, miss.swap, given)
  current.findings.any(finding => {
    :near_miss(other) = finding else return false
    if not other.stretch.contains(miss.stretch) { return false }
    in_return = if given is some(swap) { current.repayment_on(other, swap.night) } else { none }
    lines_of(current, other.swap, in_return) == lines
  })
}

// The system would let root replace such a file.
fn is_read_only(path: Path) -> Bool {
  file_details.metadata(path, follow: true) is some(file) and file.mode & 0o222 == 0
}

fn still_holds(path: Path, text: Str) -> Bool {
  (io.read_text(path) catch _ { return false }) == text
}
