// What the screen shows, and what each key does.
import extra/term_ui as ui
import extra/tui { Style }
import ./app { App }
import ./wall

// This runs again after every key, so it changes the state only inside a handler.
pub fn show(edit app: App) {
  ui.column(padding: (1, 0), () => {
    title(app)
    ui.separator()
    month_list(edit app)
    ui.key_help()
  })

  if ui.is_pressed(:char('q'), help: "quit") { ui.quit() }
}

fn title(app: App) {
  ui.row(() => {
    ui.label("When Everyone Is Home", style: Style { bold: true })
    ui.spacer()
    first = wall.full_day_text(app.year.first_day())
    ui.label("{first} – {wall.full_day_text(app.year.last_day())}", style: Style { dim: true })
  })
}

fn month_list(edit app: App) {
  months = app.year.months()
  current = months.find(app.month()) else panic("the cursor stays within the year")
  selected = ui.list("months", months.size, current, i => ui.label(wall.month_text(months[i])))
  app.go_to_month(months[selected])
}
