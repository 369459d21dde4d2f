// A Session runs the view with no terminal.
import extra/tui
import ./family_file
import ./helpers { down, example_text, span, up }

fn app_for(text: Str) -> App {
  App.new(family_file.parse(text), span("2027-01-09", "2028-01-09"))
}

fn frame_after(keys: Str, text: Str = example_text) -> tui.Frame {
  var app = app_for(text), session = ui.Session.new((80, 24))
  session.send_keys(keys, uses_alt: false)
  session.render((edit provider) => with ui.View = edit provider { show(edit app) })
}

// Returns the text on the screen, with one space between words, however they're laid out.
fn screen_after(keys: Str, text: Str = example_text) -> Text {
  frame_after(keys, text).text().words().list().join(" ")
}

test "the year lists its months" {
  screen = screen_after("")
  expect screen.contains("Sat 9 Jan 2027 – Sat 8 Jan 2028")
  expect screen.contains("Jan 2027") and screen.contains("Jan 2028")
}

test "the arrows choose a month" {
  expect ui.highlighted_text(frame_after(down + down + up)).contains("Feb 2027")
}

test "a month's row marks the days that work, and the ones that are unresolved" {
  screen = screen_after("")
  expect screen.contains("Feb 2027 ····○●○···········○●○······· 2")
  expect screen.contains("Jun 2027 ···················?·········· 1")
  expect screen.contains("Next Fri 5 Feb 17:30 – Sun 7 Feb 18:00, 2 nights")
  expect screen.contains("Longest Mon 5 Jul 10:15 – Thu 22 Jul 18:00, 17 nights")
}

test "it says so when nothing works" {
  expect screen_after("", "arrangement A | Ava").contains("No stretch is long enough.")
}
