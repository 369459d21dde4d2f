// The lines to add to the file for the selected near miss. They may be copied from the screen, so
// they have it to themselves, and are shown whole or not at all.
import unicode
import extra/term_ui as ui
import ./app { App }
import ./marks { Mark }
import ./near_miss_view
import ./swap_lines
import ./wall { day_text }

pub fn show(edit app: App) {
  some(:near_miss(miss)) = app.selected_finding() else panic("this opens only for a near miss")
  given = app.repayment(miss)
  household = app.family.households[miss.swap.household]
  in_return: Text = if given is some(swap) { " for {day_text(swap.night)}" } else { "" }
  ui.text(
    "Swap the night of {day_text(miss.swap.night)}{in_return} with {household}.",
    style: Mark.near_miss.style,
  )
  if given is some(swap) { near_miss_view.warn_if_unlike(app, miss.swap, swap) }
  ui.text("If they agree, press y to add this to your file, or copy it there and press r:")
  ui.label("")

  ui.with_size((columns, height) => {
    rows =
      swap_lines.in_pieces(app, miss.swap, given).flat_map(pieces => fill_rows(pieces, columns))
    if rows.size <= height and rows.all(row => unicode.display_width(row) <= columns) {
      for row in rows { ui.label(row) }
      if ui.is_pressed(:char('y')) { app.to_record = miss }
    } else {
      ui.text("Make the window larger to see the lines.", style: Mark.unresolved.style)
    }
  })

  if ui.is_pressed(:escape) { app.screen = :month }
}

// Starts a new, indented row wherever the next piece wouldn't fit.
fn fill_rows(pieces: [Text], columns: Size) -> List<Text> {
  var rows: List<Text> = [pieces[0]]
  for piece in pieces[1..] {
    longer = "{rows[rows.size - 1]} {piece}"
    if unicode.display_width(longer) <= columns {
      rows[rows.size - 1] = longer
    } else {
      rows.push("  {piece}")
    }
  }

  rows
}
