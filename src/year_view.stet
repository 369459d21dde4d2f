// The year at a glance: a row for each month, with its weekdays lined up.
import time
import extra/term_ui as ui
import extra/tui { Run }
import ./app { App }
import ./marks { muted }
import ./wall { Span }

// A month of 31 days that starts on a Sunday needs this many.
const day_cells = 37
const name_width = 9
const count_headings = " Works  Near misses  Unresolved"

pub fn show(edit app: App) {
  ui.with_size((columns, _) => {
    cell_width = if columns >= name_width + 2 * day_cells + count_headings.size { 2 } else { 1 }
    headings(cell_width)
    months = app.year.months()
    current = months.find(app.month()) else panic("the cursor stays within the year")
    selected = ui.list("months", months.size, current, i => month_row(app, months[i], cell_width))
    app.go_to_month(months[selected])
  })

  highlights(app)
  marks.legend()
  if ui.is_pressed(:enter) { app.screen = :month }
}

fn headings(cell_width: Size) {
  var line = " ".repeat(name_width)
  for cell in 0..day_cells {
    line.add(wall.weekday_names[cell % 7][..1].pad_end(cell_width))
  }

  ui.label(line + count_headings, style: muted)
}

fn month_row(app: App, month: time.YearMonth, cell_width: Size) {
  span = wall.whole_month(month)
  findings = app.findings_in(span)
  name = "{time.month_names[month.month - 1][..3]} {month.year}"
  var runs: List<Run> = [Run { text: name.pad_end(name_width) }]

  monday = span.first_day() - wall.weekday_of(span.first_day())
  for day in monday..monday + day_cells {
    whole = wall.whole_days(day, day)
    is_shown = whole.overlaps(span) and whole.overlaps(app.year)
    mark = marks.day_mark(findings, day)
    symbol = if is_shown { mark.symbol } else { " " }
    runs.push(Run {
      text: symbol.pad_end(cell_width),
      style: if is_shown { mark.style } else { muted },
    })
  }

  runs.push(count(findings.count(finding => finding is :stretch(_)), " Works".size))
  runs.push(count(findings.count(finding => finding is :near_miss(_)), "  Near misses".size))
  runs.push(count(findings.count(finding => finding is :unresolved(_)), "  Unresolved".size))
  ui.styled_text(runs, wraps: false)
}

fn count(number: Size, width: Size) -> Run {
  Run { text: (if number == 0 { "" } else { "{number}" }).pad_start(width) }
}

fn highlights(app: App) {
  if app.chosen.is_empty() {
    return ui.label("Nobody is chosen. Press w to say who should be there.")
  }

  stretches = app.stretches()
  (some(next), some(longest)) = (stretches.first(), app.longest_stretch()) else {
    ui.label("No stretch is long enough. Try a near miss, a shorter outing or fewer people.")
    return
  }

  highlight(app, "Next", next)
  highlight(app, "Longest", longest)
}

fn highlight(app: App, name: Str, span: Span) {
  length = app.length_of(span)
  ui.styled_text(
    [
      Run { text: name.pad_end(name_width), style: muted },
      Run { text: "{span.describe()}, {length}" },
    ],
    wraps: false,
  )
}
