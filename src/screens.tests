// Runs the view with no terminal, for the tests to share.
import extra/term_ui as ui
import extra/tui { Frame }
import ./app { App }
import ./swaps { NearMiss }
import ./view

pub const usual_size: (Int, Int) = (80, 24)

// Types the keys into a session that goes on, and so remembers its focus and scrolling.
pub fn render(edit session: ui.Session, edit app: App, keys: Str) -> Frame {
  session.send_keys(keys, uses_alt: false)
  session.render((edit provider) => with ui.View = edit provider { view.show(edit app) })
}

// Types the keys into a new session.
pub fn frame_after(edit app: App, keys: Str, size: (Int, Int) = usual_size) -> Frame {
  var session = ui.Session.new(size)
  render(edit session, edit app, keys)
}

// Returns the text with one space between words, however they're laid out.
pub fn words_on(frame: Frame) -> Text { frame.text().words().list().join(" ") }

// Returns whole rows of the screen, from the first swap down to the keys.
pub fn swap_rows(frame: Frame) -> List<Text> {
  screen = frame.text()
  rows = screen.lines()
  first = rows.find_where(row => row.contains("swap Agreed |")) else return []
  rows[first..rows.size - 1].map(row => Text(row))
}

// Returns the state with the near miss selected in its month.
pub fn looking_at(app: App, miss: NearMiss) -> App {
  var looking = copy app
  looking.go_to_day(miss.stretch.first_day())
  looking.select(looking.month_findings().find(:near_miss(miss)) else panic("it isn't listed"))
  looking.screen = :month
  looking
}

// Selects the near miss, and then types the keys.
pub fn near_miss_frame(
  app: App,
  miss: NearMiss,
  keys: Str,
  size: (Int, Int) = usual_size,
) -> Frame {
  var looking = looking_at(app, miss)
  frame_after(edit looking, keys, size)
}

pub fn shown_lines(app: App, miss: NearMiss, size: (Int, Int) = usual_size) -> List<Text> {
  swap_rows(near_miss_frame(app, miss, "s", size))
}
