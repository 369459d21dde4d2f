// The lines to add to the file for the selected near miss. They're copied from the screen, so they
// have it to themselves, and are shown whole or not at all.
import unicode
import extra/term_ui as ui
import ./app { App }
import ./marks { Mark }
import ./near_miss_view
import ./placement { Place }
import ./swaps { Swap }
import ./wall { day_text }
import ./wording

pub fn show(edit app: App) {
  some(:near_miss(miss)) = app.selected_finding() else panic("this opens only for a near miss")
  repayment = app.repayment(miss)
  household = app.family.households[miss.swap.household]
  in_return: Text = if repayment is some(swap) { " for {day_text(swap.night)}" } else { "" }
  ui.text(
    "Swap the night of {day_text(miss.swap.night)}{in_return} with {household}.",
    style: Mark.near_miss.style,
  )
  if repayment is some(swap) { near_miss_view.warn_if_unlike(app, miss.swap, swap) }
  ui.text("If they agree, add all of this to the end of your file, and press r:")
  ui.label("")

  ui.with_size((columns, height) => {
    var rows = rows_of(app, miss.swap, :home, columns)
    if repayment is some(swap) {
      rows += rows_of(app, swap, :household(swap.household), columns)
    }

    if rows.size <= height and rows.all(row => unicode.display_width(row) <= columns) {
      for row in rows { ui.label(row) }
    } else {
      ui.text("Make the window larger to see the lines.", style: Mark.unresolved.style)
    }
  })

  if ui.is_pressed(:escape) { app.screen = :month }
}

fn rows_of(app: App, swap: Swap, place: Place, columns: Size) -> List<Text> {
  var rows = List<Text>()
  for span, people in app.people_by_loan(swap) {
    rows.append(fill_rows(wording.swap_pieces(app.family, people, span, place), columns))
  }

  rows
}

// Starts a new, indented row wherever the next piece wouldn't fit.
fn fill_rows(pieces: [Text], columns: Size) -> List<Text> {
  var rows: List<Text> = [pieces[0]]
  for piece in pieces[1..] {
    longer = "{rows[rows.size - 1]} {piece}"
    if unicode.display_width(longer) <= columns {
      rows[rows.size - 1] = longer
    } else {
      rows.push("  {piece}")
    }
  }

  rows
}
