// What to ask another household for, and what to give in return.
import extra/term_ui as ui
import ./app { App }
import ./marks { Mark }
import ./overlap_view
import ./reasons
import ./swaps { NearMiss, Swap }
import ./wall { Span }
import ./wording

pub fn show(app: App, miss: NearMiss) {
  household = app.family.households[miss.swap.household]
  ui.text(
    "Swap the night of {wall.day_text(miss.swap.night)} with {household}, and there's room for {app.length_of(miss.stretch)}.",
    style: Mark.near_miss.style,
  )
  overlap_view.show(app, miss.stretch)

  if miss.stretch.end == app.year.end {
    ui.text("The search ends here, so the days after it might do without a swap.")
  }

  for span, people in miss.swap.people_by_loan(app.chosen) {
    ui.text(
      "{wording.names(app.family, people)} would be home instead of: {rules_during(app, people, span)}."
    )
  }

  given = app.repayment(miss)
  ui.text(
    if given is some(swap) {
      "You could give {wall.day_text(swap.night)} in return. Press s for the lines to add."
    } else {
      "There's no spare night to give in return. Press s for the lines to add."
    }
  )
  if given is some(swap) { warn_if_unlike(app, miss.swap, swap) }
}

pub fn warn_if_unlike(app: App, asked: Swap, given: Swap) {
  night = wall.day_text(given.night)
  match (app.is_free(asked), app.is_free(given)) {
    (true, false) =>
      ui.text("{night} isn't a free night like the one asked for.", style: marks.warning)
    (false, true) =>
      ui.text("{night} is a free night, and the one asked for isn't.", style: marks.warning)
    else => {}
  }
}

// Names the rules that a swap would set aside, so that nobody asks for a holiday without knowing.
fn rules_during(app: App, people: [Size], span: Span) -> Text {
  stays = reasons.deciding_during(app.schedules, people, span)
  wording.listed(Set.of(stays.map(stay => wording.rule_name(app.family, stay))).keys())
}
