// Adds an agreed swap to the family's file. Nothing else writes to it.
import file_changes { Snapshot }
import io
import ./app { App, Outcome }
import ./family_file
import ./swaps { NearMiss }

// The file is replaced in one step, since a crash or a full disk could cut an append short.
pub fn add_swap(path: Path, app: App, miss: NearMiss) -> Outcome {
  lines = app.swap_lines(miss.swap, app.repayment(miss)).map(pieces => pieces.join(" "))
  text = io.read_text(path) catch e { return :not_added(e.unquoted()) }
  longer = family_file.extended(text, lines)
  Snapshot { bytes: copy text.bytes }.replace_if_unchanged(path, longer.text) catch e {
    return :not_added(e.unquoted())
  }

  :added(longer.first_line)
}
