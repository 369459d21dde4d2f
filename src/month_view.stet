// One month: its calendar, what was found in it, and why the selected finding is as it is.
import extra/term_ui as ui
import extra/tui { Run, Style }
import ./app { App }
import ./findings { Doubt, Finding }
import ./marks { Mark, muted, strong }
import ./near_miss_view
import ./overlap_view
import ./reasons
import ./wall { Span }
import ./wording

const calendar_width = 27
const calendar_height = 7

pub fn show(edit app: App) {
  heading(app)
  ui.row(height: :fixed(calendar_height), gap: 2, () => {
    ui.column(width: :fixed(calendar_width), () => calendar(app))
    finding_list(edit app)
  })

  // Why a swap wasn't added can take several rows, and at 80 by 24 it needs these.
  if app.outcome is not some(:not_added(_)) { day_summary(app) }
  ui.separator()

  // Each finding's details start from the top.
  selected = app.selected_finding()
  ui.component(selected.map(finding => "{finding}") else "", () => {
    ui.scroll("details", takes_focus: false, () => {
      if selected is some(finding) { details(app, finding) }
    })

    // The list of findings has the focus, and would take these keys.
    ui.intercept_keys(event => {
      if app.picker is not none or event is not :key(:page_up | :page_down, _) { return false }
      ui.scroll_by("details", if event is :key(:page_up, _) { -3 } else { 3 })
      true
    })
  })

  marks.legend()

  if ui.is_pressed(:left) { app.go_to_day(app.day - 1) }
  if ui.is_pressed(:right) { app.go_to_day(app.day + 1) }
  if ui.is_pressed(:char('[')) { app.step_month(-1) }
  if ui.is_pressed(:char(']')) { app.step_month(1) }
  if ui.is_pressed(:enter) { app.screen = :day }
  if selected is some(:near_miss(_)) and ui.is_pressed(:char('s')) { app.screen = :swap }

  if ui.is_pressed(:escape) { app.screen = :year }
}

// What came of `y` shares this row, since a month has none to spare at 80 by 24.
fn heading(app: App) {
  ui.row(gap: 2, () => {
    ui.label(wall.month_text(app.month()), style: strong)
    outcome = app.outcome else return
    (message, style): (Text, Style) = match outcome {
      :added(line) => ("The swap was added to your file from line {line}.", Mark.whole_day.style)
      :not_added(reason) => ("The swap wasn't added: {reason}", Mark.unresolved.style)
      :unsure(line) => (
        "The disk failed, so the swap may not be saved. Look for it in your file from line {line}.",
        Mark.unresolved.style,
      )
    }

    ui.text(message, style: style, width: :fill)
  })
}

fn calendar(app: App) {
  ui.label(wall.weekday_names.map(name => name[..2]).join("  "), style: muted)
  month = wall.whole_month(app.month())
  findings = app.month_findings()
  selected = app.selected_finding()
  for monday in month.first_day() - wall.weekday_of(month.first_day())..=month.last_day() by 7 {
    var runs = List<Run>()
    for day in monday..monday + 7 {
      if day != monday { runs.push(Run { text: " " }) }
      whole = wall.whole_days(day, day)
      if not whole.overlaps(month) or not whole.overlaps(app.year) {
        runs.push(Run { text: "   " })
        continue
      }

      mark = marks.day_mark(findings, day)
      underline = selected is some(finding) and finding.span().overlaps(whole)
      style = Style { ..mark.style, underline, reverse: day == app.day }
      runs.push(Run { text: "{wall.date_of(day).day}{mark.symbol}".pad_start(3), style })
    }

    ui.styled_text(runs, wraps: false)
  }
}

fn finding_list(edit app: App) {
  findings = app.month_findings()
  if findings.is_empty() { return ui.text("Nothing works this month.", width: :fill) }

  selected = ui.list("findings", findings.size, app.selected, index => {
    finding = findings[index]
    (mark, note): (Mark, Text) = match finding {
      :stretch(span) => (:whole_day, app.length_of(span))
      :near_miss(_) => (:near_miss, "near miss")
      :unresolved(_) => (:unresolved, "unresolved")
    }

    runs: List<Run> = [
      mark.run(),
      Run { text: " {finding.span().describe()} " },
      Run { text: note, style: mark.style },
    ]
    ui.styled_text(runs, wraps: false)
  })

  if selected != app.selected { app.select(selected) }
}

// Says where the chosen people are who aren't present for all of this span.
fn absences(app: App, span: Span) -> List<Text> {
  var people_by_whereabouts = Map<Text, List<Size>>()
  for person in app.chosen {
    var steps = reasons.segments(app.schedules[person], span)
      .filter(segment => not segment.reason.is_present)
      .map(segment => wording.whereabouts(app.family, segment.reason))
    steps.dedup()
    if not steps.is_empty() {
      people_by_whereabouts.get_or_insert(steps.join(", then "), []).push(person)
    }
  }

  people_by_whereabouts.map(
    (whereabouts, people) => "{wording.names(app.family, people)} {whereabouts}"
  )
}

// Says which of the chosen people each counted commitment keeps busy for some of this span.
fn busy_people(app: App, span: Span) -> List<Text> {
  if not app.counts_commitments { return [] }
  app.family.commitments.filter_map(commitment => {
    people = app.chosen.filter(person => not commitment.times(person, span).is_empty())
    if people.is_empty() { return none }
    "{wording.names(app.family, people)} busy with {commitment.name}"
  })
}

fn obstacles(app: App, span: Span) -> Text {
  (absences(app, span) + busy_people(app, span)).join("; ")
}

fn day_summary(app: App) {
  missing = obstacles(app, wall.whole_days(app.day, app.day))
  summary: Text = if app.chosen.is_empty() {
    "Nobody is chosen."
  } else if missing.is_empty() {
    "Everyone you chose is home all day."
  } else {
    "For some or all of the day: {missing}."
  }

  runs: List<Run> = [
    Run { text: "{wall.day_text(app.day)}  ", style: strong },
    Run { text: summary },
  ]

  // It keeps two rows, so that the details stay still, and takes more only to name commitments.
  most_rows = if app.family.commitments.is_empty() { 2 } else { 4 }
  ui.row(() => {
    ui.column(width: :fixed(0), height: :fixed(2), () => {})
    ui.column(width: :fill, height: :at_most(most_rows), () => ui.styled_text(runs))
  })
}

fn details(app: App, finding: Finding) {
  match finding {
    :stretch(span) => stretch_details(app, span)
    :near_miss(miss) => near_miss_view.show(app, miss)
    :unresolved(doubt) => doubt_details(app, doubt)
  }
}

fn stretch_details(app: App, span: Span) {
  ui.text(
    "Everyone you chose is home, with room for {app.length_of(span)}.",
    style: Mark.whole_day.style,
  )
  overlap_view.show(app, span)
  ui.text(
    if span.start == app.year.start {
      "It starts where the search does."
    } else {
      "Just before: {obstacles(app, Span { start: span.start - 1, end: span.start })}."
    }
  )
  ui.text(
    if span.end == app.year.end {
      "It ends where the search does, and may go on."
    } else {
      "Just after: {obstacles(app, Span { start: span.end, end: span.end + 1 })}."
    }
  )
}

fn doubt_details(app: App, doubt: Doubt) {
  people = wording.names(app.family, doubt.people)
  if doubt.placement is :no_rule {
    ui.text("No rule says where to find {people}.", style: Mark.unresolved.style)
    return ui.text("Add one, such as: usual Lives here | always | home")
  }

  ui.text("Rules of equal rank disagree about {people}.", style: Mark.unresolved.style)
  stays = reasons.deciding_during(app.schedules, doubt.people, doubt.span)
  statements = Set.of(stays.map(stay => wording.rule_says(app.family, stay)))
  for statement in statements { ui.text("  {statement}") }
  ui.text("This time isn't offered until you change a rule, or add one of a higher rank.")
}
