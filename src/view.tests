// A Session runs the view with no terminal.
import ./helpers { down, span, up }

fn frame_after(keys: Str) -> tui.Frame {
  var app = App.new(span("2027-01-09", "2028-01-09")), session = ui.Session.new((80, 24))
  session.send_keys(keys)
  session.render((edit provider) => with ui.View = edit provider { show(edit app) })
}

test "the year lists its months" {
  screen = frame_after("").text()
  expect screen.contains("Sat 9 Jan 2027 – Sat 8 Jan 2028")
  expect screen.contains("January 2027") and screen.contains("January 2028")
}

test "the arrows choose a month" {
  expect ui.highlighted_text(frame_after(down + down + up)).contains("February 2027")
}
