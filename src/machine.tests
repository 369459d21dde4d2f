// Runs the real main on a simulated machine, and types into its terminal, for the tests to share.
// Time is simulated too, so waiting takes no time.
import extra/term_ui as ui
import extra/tui
import server/scenarios { HostProcess, main_host }
import ./helpers { down, escape }
import ./main
import ./screens { words_on }
import ./wall { Minute }

// The machine starts with this text in family.txt, and nothing running.
pub fn on_machine(text: Str, steps: fn()) {
  scenarios.run(main.main, autostart: false, files: [("family.txt", text.bytes)], steps)
}

pub fn family_text() -> Text { scenarios.read_file("family.txt") else panic("it has gone") }

pub fn save_family(text: Str) { scenarios.write_file("family.txt", text) }

pub fn frame_of(program: HostProcess) -> tui.Frame {
  var pane = tui.Pane.new(80, 24, 0)
  _ = pane.push(program.terminal_output().bytes)
  pane.frame(0)
}

// Types the keys, and returns the screen with one space between words.
pub fn press(program: HostProcess, keys: Str) -> Text {
  program.type_text(keys)
  scenarios.wait(1s)
  words_on(frame_of(program))
}

// Moves down the month's list to this finding.
pub fn select(program: HostProcess, finding: Str) {
  for _ in 0..31 {
    _ = press(program, "")
    if ui.highlighted_text(frame_of(program)).contains(finding) { return }
    program.type_text(down)
  }

  panic("it isn't listed")
}

// The machine's time zone is UTC.
pub fn set_clock(now: Minute) {
  scenarios.move_clock(Moment.from_seconds(now * 60) - main_host().run_function(() => Clock.now()))
}

// The search is from 9 January 2027, unless it's to go by a clock that says `now`.
pub fn start(now: Minute? = none) -> HostProcess {
  if now is some(time) { set_clock(time) }
  arguments = if now is none { "family.txt --from 2027-01-09" } else { "family.txt" }
  program = scenarios.start_command(arguments, has_terminal: true)
  expect press(program, "").contains("When Everyone Is Home")
  program
}

// Runs the program on this file, and expects it to last through the steps and then to quit cleanly.
pub fn using(text: Str, now: Minute? = none, steps: fn(HostProcess)) {
  on_machine(text, () => {
    program = start(now)
    steps(program)
    expect program.exit_code() is none

    _ = press(program, escape)  // The list of people may be open.
    program.type_text("q")
    expect program.wait_for_exit(10s) == 0
  })
}

// Expects the program not to start, and returns the reason that it gives.
pub fn refusal(arguments: Str = "family.txt --from 2027-01-09", has_terminal: Bool = true) -> Text {
  ended = scenarios.run_command(arguments, has_terminal: has_terminal)
  expect ended.exit_code == 1 and ended.stdout.is_empty()
  ended.stderr.trim().trim_prefix("everyone-home: ")
}
