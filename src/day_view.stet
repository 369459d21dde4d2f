// One day: where each person is at each hour, the rule that puts them there, and their commitments.
import extra/term_ui as ui
import extra/tui { Run, Style }
import ./app { App }
import ./commitments { Booking }
import ./family
import ./marks { muted, strong }
import ./placement { Stay }
import ./reasons { Reason, Segment }
import ./wall { Span, clock_text, minutes_per_day }
import ./wording

const name_width = 24
const minutes_per_cell = 30

// From the best to the worst. A cell of a bar shows the worst of its minutes, so that it never
// hides an absence.
table Shade  | symbol: Str | style: Style                         | meaning: Str {
  home       | "█"         | Style { color: :green }              | "home"
  busy       | "▚"         | Style { color: :magenta }            | "busy"
  handover   | "▒"         | Style { color: :yellow }             | "handover"
  away       | "░"         | Style { dim: true }                  | "away"
  busy_away  | "#"         | Style { color: :magenta, dim: true } | "busy, not home"
  unresolved | "?"         | Style { color: :red, bold: true }    | "unresolved"
}

// People whose days are the same, for the same reasons.
type Group { people: List<Size>, is_chosen: Bool, segments: List<Segment>, bookings: List<Booking> }

pub fn show(edit app: App) {
  ui.row(() => {
    ui.label(wall.full_day_text(app.day), style: strong, width: :fixed(name_width))
    ui.label(List.filled_by(9, i => (i * 3).zero_pad(2)).join("    "), style: muted)
  })

  day_groups = groups(app)
  ui.component("{app.day}", () => {
    ui.scroll_list("people", day_groups.size, index => group_rows(app, day_groups[index]))
  })

  shades = Shade.all.filter(
    shade => shade is not :busy | :busy_away or not app.family.commitments.is_empty()
  )
  marks.legend_of(
    shades.map(shade => (Run { text: shade.symbol, style: shade.style }, shade.meaning))
  )

  if ui.is_pressed(:left) { app.go_to_day(app.day - 1) }
  if ui.is_pressed(:right) { app.go_to_day(app.day + 1) }
  if ui.is_pressed(:escape) { app.screen = :month }
}

// Everyone is shown, with the chosen people first.
fn groups(app: App) -> List<Group> {
  day = wall.whole_days(app.day, app.day)
  var found = List<Group>()
  for person, schedule in app.schedules {
    segments = reasons.segments(schedule, day)
    bookings = commitments.bookings(app.family.commitments, person, day)
    is_chosen = app.chosen.has(person)
    if found.find_where(
      group => group.is_chosen == is_chosen
        and group.segments == segments
        and group.bookings == bookings
    ) is some(at) {
      found[at].people.push(person)
    } else {
      found.push(Group { people: [person], is_chosen, segments, bookings })
    }
  }

  found.sort_by(group => not group.is_chosen)
  found
}

fn shade_of(reason: Reason) -> Shade {
  match reason.placement {
    :at(:home) => if reason.is_present { :home } else { :handover }
    :at(_) => :away
    :unresolved | :no_rule => :unresolved
  }
}

// Being busy hides neither an absence nor a conflict.
table while_busy(shade: Shade) -> Shade {
  :home or :busy                   => :busy
  :handover or :away or :busy_away => :busy_away
  :unresolved                      => :unresolved
}

fn bar(app: App, group: Group) -> List<Run> {
  List.filled_by(minutes_per_day / minutes_per_cell, index => {
    start = wall.minute_at(app.day, index * minutes_per_cell)
    cell = Span { start, end: start + minutes_per_cell }
    shades = group.segments
      .filter(segment => segment.span.overlaps(cell))
      .map(segment => shade_of(segment.reason))
    worst = shades.max_by(shade => Int(shade)) else panic("the segments cover the day")
    is_busy =
      group.bookings.any(booking => booking.off_line is none and booking.span.overlaps(cell))
    shown = if is_busy { while_busy(worst) } else { worst }
    Run { text: shown.symbol, style: shown.style }
  })
}

fn group_rows(app: App, group: Group) {
  ui.row(() => {
    names = wording.names(app.family, group.people)
    ui.text(
      if group.is_chosen { names } else { "{names} (not chosen)" },
      style: if group.is_chosen { marks.chosen } else { muted },
      width: :fixed(name_width),
    )
    ui.styled_text(bar(app, group), wraps: false)
  })

  for segment in group.segments { timed_row(segment.span, explanation(app, segment.reason)) }
  for booking in group.bookings { timed_row(booking.span, booking_runs(booking)) }
}

fn timed_row(span: Span, runs: [Run]) {
  ui.row(() => {
    hours = "{clock_text(span.start_clock())}–{clock_text(span.end_clock())}"
    ui.label("  {hours}", width: :fixed(15))
    ui.styled_text(runs, width: :fill)
  })
}

fn booking_runs(booking: Booking) -> List<Run> {
  if booking.off_line is some(line) {
    return [Run { text: "let off {booking.name} (line {line} lifts line {booking.busy_line})" }]
  }

  [
    Run { text: "busy", style: Shade.busy.style },
    Run { text: " with {booking.name} (line {booking.busy_line})" },
  ]
}

fn explanation(app: App, reason: Reason) -> List<Run> {
  shade = shade_of(reason)
  style = if shade == :away { Style {} } else { shade.style }
  var runs: List<Run> = [Run { text: wording.whereabouts(app.family, reason), style }]
  for index, stay in reason.deciding {
    lead = if index == 0 and reason.placement is :at(_) { ": " } else { "\n" }
    rule = if reason.placement is :unresolved {
      wording.rule_says(app.family, stay)
    } else {
      wording.rule_name(app.family, stay)
    }

    runs.push(Run { text: "{lead}{rule}" })
    if shade != :handover and terms(app, stay) is some(text) {
      runs.push(Run { text: "\n{text}", style: muted })
    }
  }

  for stay in reason.overridden {
    runs.push(Run { text: "\noverrides {wording.rule_name(app.family, stay)}", style: muted })
  }

  runs
}

// Says when the rule applies, in the file's words, unless that's always.
fn terms(app: App, stay: Stay) -> Text? {
  rule = app.family.rule_of(stay)
  if rule.pattern.shape is :always { return none }
  if rule.turns.odd_years == rule.turns.even_years { return rule.wording }
  "{rule.wording}, in {if family.starts_in_odd_year(stay.span) { "odd" } else { "even" }} years"
}
