// Adds an agreed swap to the family's file. Nothing else writes to it.
import file_changes { Snapshot }
import file_details
import io
import ./app { App, Outcome }
import ./family_file
import ./swaps { NearMiss }

// The file is replaced in one step, since a crash or a full disk could cut an append short.
pub fn add_swap(path: Path, app: App, miss: NearMiss) -> Outcome {
  lines = app.swap_lines(miss.swap, app.repayment(miss)).map(pieces => pieces.join(" "))
  text = io.read_text(path) catch e { return :not_added(e.unquoted()) }
  is_locked = is_read_only(path) catch e { return :not_added(e.unquoted()) }
  if is_locked { return :not_added("{path.display()}: it's read-only") }

  longer = family_file.extended(text, lines)
  Snapshot { bytes: copy text.bytes }.replace_if_unchanged(path, longer.text) catch e {
    may_be_replaced = e.reason is :other and not still_holds(path, text)
    return if may_be_replaced { :unsure(longer.first_line) } else { :not_added(e.unquoted()) }
  }

  :added(longer.first_line)
}

// The system would let root replace such a file.
fn is_read_only(path: Path) -> Bool {
  file_details.metadata(path, follow: true) is some(file) and file.mode & 0o222 == 0
}

fn still_holds(path: Path, text: Str) -> Bool {
  (io.read_text(path) catch _ { return false }) == text
}
