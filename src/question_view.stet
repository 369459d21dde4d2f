// Who should be there, for how long, and whether commitments count. These stay at the top of every
// screen, and their keys work on all of them.
import extra/term_ui as ui
import extra/tui { Run }
import ./app { App }
import ./marks { muted, strong }
import ./outing { Daytime, Unit }
import ./wall { clock_text }

const digits = "123456789"

pub fn show(edit app: App) {
  people_line(app)
  outing_line(app)
  if app.family.commitments.is_empty() { ui.separator() } else { commitments_line(edit app) }

  for person, digit in digits.char_list().first_items(app.family.people.size) {
    if ui.is_pressed(:char(digit)) { app.toggle(person) }
  }

  if ui.is_pressed(:char('w')) { app.picker = 0 }
  if ui.is_pressed(:char('a')) { app.toggle_everyone() }
  if ui.is_pressed(:char('+')) or ui.is_pressed(:char('=')) { app.lengthen_outing(1) }
  if ui.is_pressed(:char('-')) { app.lengthen_outing(-1) }
  if ui.is_pressed(:char('h')) { app.count_outing_in(:hours) }
  if ui.is_pressed(:char('d')) { app.count_outing_in(:days) }
  if ui.is_pressed(:char('n')) { app.count_outing_in(:nights) }
}

fn people_line(app: App) {
  var runs: List<Run> = [Run { text: "Who   ", style: muted }]
  for index, person in app.family.people {
    if index < digits.size { runs.push(Run { text: "{index + 1}", style: muted }) }
    runs.push(
      if app.chosen.has(index) {
        Run { text: "✓{person.name}  ", style: marks.chosen }
      } else {
        Run { text: " {person.name}  ", style: muted }
      }
    )
  }

  ui.column(height: :at_most(3), () => ui.styled_text(runs))
}

fn meaning(unit: Unit, daytime: Daytime) -> Text {
  (morning, evening) = (clock_text(daytime.start), clock_text(daytime.end))
  match unit {
    :hours => "between {morning} and {evening}"
    :days => "in by {morning}, until {evening}"
    :nights => "in by {evening}, until {morning}"
  }
}

fn outing_line(app: App) {
  unit = app.outing.unit
  runs: List<Run> = [
    Run { text: "Needs ", style: muted },
    Run { text: unit.amount(app.outing.count), style: strong },
    Run { text: ", {meaning(unit, app.family.daytime)}" },
    Run { text: "   +/- length  h/d/n hours/days/nights", style: muted },
  ]
  ui.styled_text(runs, wraps: false)
}

// This shares the separator's row, since a month has none to spare at 80 by 24.
fn commitments_line(edit app: App) {
  (choice, action): (Run, Str) = if app.counts_commitments {
    (Run { text: "Commitments count", style: strong }, "set aside")
  } else {
    (Run { text: "Commitments are set aside", style: marks.warning }, "count them")
  }

  ui.row(gap: 1, () => {
    ui.styled_text([choice, Run { text: "   b {action}", style: muted }], wraps: false)
    ui.column(width: :fill, () => ui.separator())
  })

  if ui.is_pressed(:char('b')) { app.toggle_commitments() }
}

// The list of people reaches those who have no digit.
pub fn picker(edit app: App) {
  current = app.picker else return
  ui.dialog("who", "Who should be there?", width: :fixed(56), () => {
    count = app.family.people.size
    selected = ui.list("people", count, current, height: :fixed(min(count, 12)), index => {
      person = app.family.people[index]
      box = if app.chosen.has(index) { "[✓]" } else { "[ ]" }
      runs: List<Run> = [
        Run { text: "{box} {person.name}  " },
        Run { text: person.arrangement, style: muted },
      ]
      ui.styled_text(runs, wraps: false)
    })

    app.picker = selected

    // The list may cover that line of the screen behind it.
    if not app.family.commitments.is_empty() { commitments_line(edit app) }

    if ui.is_pressed(:char(' '), help: "choose") { app.toggle(selected) }
    if ui.is_pressed(:char('a'), help: "all or none") { app.toggle_everyone() }
    if ui.is_pressed(:enter, help: "done") or ui.is_pressed(:escape) { app.picker = none }
    ui.key_help()
  })
}
