// Adds an agreed swap to the family's file. Nothing else writes to it.
import file_changes { Snapshot }
import file_details
import io
import ./app { App, Outcome }
import ./family { Family }
import ./family_file
import ./mistakes { Mistake }
import ./recheck
import ./swap_lines
import ./swaps { NearMiss, Swap }
import ./wall { Minute }

// Why the file was left as it was.
type Refusal = disk(io.Error) | mistake(Mistake) | read_only | file_changed | time_passed

fn Refusal.reason(self, path: Path) -> Text {
  match self {
    :disk(error) => error.unquoted()
    :mistake(wrong) => wrong.in_file(path)
    :read_only => "{path.display()}: it's read-only"
    :file_changed => "your file has changed. Press r to read it again."
    :time_passed => "time has passed. Press r to search from now."
  }
}

pub fn add_swap(path: Path, app: App, miss: NearMiss, now: Minute) -> Outcome {
  // The one write only adds to what the file holds.
  claim never uses files except [files.read, Snapshot.replace_if_unchanged]
  claim Snapshot.replace_if_unchanged.calls.size <= 1
  claim before Snapshot.replace_if_unchanged(snapshot, _, saved) {
    snapshot.bytes is some(had) and saved.starts_with(had)
  }

  // No line is passed over: the text that it adds to has been read whole, with no mistake.
  claim before Snapshot.replace_if_unchanged(snapshot, _, _) {
    any family_file.parse(whole) returned _ { snapshot.bytes is some(had) and had == whole.bytes }
  }

  // The parent is told that the swap was added just if that write succeeded.
  claim (result is :added(_)) == (Snapshot.replace_if_unchanged returned _)

  {
    (text, family) = read_writable(path)
    given = app.repayment(miss)
    check_swap_holds(family, app, miss, given, now)
    save_with_lines(path, text, swap_lines.whole(app, miss.swap, given))
  } catch refusal {
    :not_added(refusal.reason(path))
  }
}

// Returns the file's text and what it says, unless it has a mistake or mustn't be written to.
fn read_writable(path: Path) -> (Text, Family) {
  (text, is_locked) = (io.read_text(path), is_read_only(path)) catch e { fail Refusal.disk(e) }
  family = family_file.parse(text) catch e { fail Refusal.mistake(e) }
  if is_locked { fail Refusal.read_only }
  (text, family)
}

fn check_swap_holds(take family: Family, app: App, miss: NearMiss, given: Swap?, now: Minute) {
  daytime = family.daytime
  trip = recheck.trip_after_unread_edits(family, app, miss, given) else fail Refusal.file_changed
  if recheck.is_too_late(now, miss.swap, given, trip, app.outing, daytime) {
    fail Refusal.time_passed
  }
}

// The file is replaced in one step, since a crash or a full disk could cut an append short.
fn save_with_lines(path: Path, text: Str, lines: [Text]) -> Outcome {
  longer = swap_lines.extended(text, lines)
  Snapshot { bytes: copy text.bytes }.replace_if_unchanged(path, longer.text) catch e {
    if e.reason is :other and not still_has_text(path, text) { return :unsure(longer.first_line) }
    fail Refusal.disk(e)
  }

  :added(longer.first_line)
}

// The system would let root replace such a file.
fn is_read_only(path: Path) -> Bool {
  file_details.metadata(path, follow: true) is some(file) and file.mode & 0o222 == 0
}

fn still_has_text(path: Path, text: Str) -> Bool {
  (io.read_text(path) catch _ { return false }) == text
}
