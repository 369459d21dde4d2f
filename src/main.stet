// everyone-home FILE
//
// Shows when the members of a blended family are under one roof in the coming year.
import cli
import io
import screen_io { ScreenIo }
import system
import terminal
import time
import zone
import extra/term_ui as ui
import ./app { App }
import ./family { Family }
import ./family_file
import ./recording
import ./swaps { NearMiss }
import ./view
import ./wall { ClockTime, Minute, Span }

// Finds the dates in the coming year when the people you choose are all at home.
data Options {
  file: cli.File,    // the family's households, arrangements and rules
  from: time.Date?,  // start the year on this date (YYYY-MM-DD), and not now
}

Options is cli.Cli { file as "FILE", from as "--from DATE" }

claim never uses files except [files.read, recording.add_swap]

type Failure { message: Text }

// How long the program has to finish after a signal such as SIGTERM.
const time_to_stop = 5s

// Returns the present minute by the local clock. With --from, it's always the start of that date.
fn now(from: time.Date?) -> Minute {
  (today, clock): (time.Date, ClockTime) = if from is some(date) {
    (date, 0)
  } else {
    local = zone.local(system.time_zone()) catch e { fail Failure { message: "{e}" } }
    present = local.to_local(Clock.now())
    (present.date, present.time.hour * wall.minutes_per_hour + present.time.minute)
  }

  if not wall.can_search_from(today) {
    fail Failure { message: "the year has to start between the years 10 and 9990" }
  }

  wall.minute_at(today.day_number(), clock)
}

fn year_to_search(from: time.Date?) -> Span { wall.coming_year(now(from)) }

fn read_family(path: Path) -> Family {
  text = io.read_text(path) catch e { fail Failure { message: "{e.unquoted()}" } }
  family_file.parse(text) catch e { fail Failure { message: e.in_file(path) } }
}

fn reload(edit app: App, options: Options) {
  app.reload(read_family(options.file.path()), year_to_search(options.from)) catch e {
    app.load_failure = e.message
  }
}

fn record(edit app: App, miss: NearMiss, options: Options) {
  outcome = recording.add_swap(options.file.path(), app, miss, now(options.from)) catch e {
    :not_added(e.message)
  }

  if outcome is not :not_added(_) { reload(edit app, options) }
  (app.screen, app.outcome) = (:month, outcome)
}

// Takes over the terminal, runs the view until it ends, and then puts the terminal back.
fn run_on_screen(edit app: App, options: Options) -> ui.Ending {
  (ending, received) = terminal.full_screen(time_to_stop, screen => with ScreenIo = screen.io() {
    ui.run(edit app, (edit draft, edit provider) => with ui.View = edit provider {
      view.show(edit draft)
      if ui.is_pressed(:char('r')) { reload(edit draft, options) }
      if draft.to_record.take() is some(miss) { record(edit draft, miss, options) }
    })
  })

  // If a signal stopped the program, it exits by that signal once main has returned.
  if received is some(signal) { Signals.exit_with_signal(signal) }
  ending
}

fn main() -> u8 {
  options = cli.read<Options>("everyone-home") catch e { return cli.report(e) }
  var app = App.new(read_family(options.file.path()), year_to_search(options.from)) catch e {
    return io.report(1, "everyone-home: {system.unquoted_line(e.message)}")
  }

  ending = run_on_screen(edit app, options) catch e {
    return io.report(1, "everyone-home: can't use the terminal: {e}")
  }

  match ending {
    :quit => 0
    :interrupted => 130  // as a shell reports Ctrl-C
  }
}
