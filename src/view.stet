// What the screen shows, and what each key does.
import extra/term_ui as ui
import ./app { App, Screen }
import ./day_view
import ./marks { muted, strong }
import ./month_view
import ./question_view
import ./swap_view
import ./wall
import ./year_view

table screen_keys(screen: Screen) -> Str {
  :year  => "↑↓ month  Enter open"
  :month => "↑↓ choose  ←→ day  [ ] month  Enter open  Esc year"
  :day   => "↑↓ scroll  ←→ day  Esc month"
  :swap  => "y add  Esc month"
}

// This runs again after every key, so it changes the state only inside a handler.
pub fn show(edit app: App) {
  ui.intercept_keys(event => {
    if event is :key(_, _) { app.outcome = none }
    false
  })

  ui.column(padding: (1, 0), () => {
    title(app)
    if app.load_failure is some(message) {
      ui.text("Still showing the earlier rules. {message}", style: marks.Mark.unresolved.style)
    }

    question_view.show(edit app)
    match app.screen {
      :year => year_view.show(edit app)
      :month => month_view.show(edit app)
      :day => day_view.show(edit app)
      :swap => swap_view.show(edit app)
    }

    ui.label("{screen_keys(app.screen)}  w who  r reload  q quit", style: muted)
  })

  if ui.is_pressed(:char('q')) { ui.quit() }
  question_view.picker(edit app)
}

fn title(app: App) {
  ui.row(() => {
    ui.label("When Everyone Is Home", style: strong)
    ui.spacer()
    first = wall.full_day_text(app.year.first_day())
    ui.label("{first} – {wall.full_day_text(app.year.last_day())}", style: muted)
  })
}
