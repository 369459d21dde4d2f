// What to ask another household for, and what to write down if they agree.
import extra/term_ui as ui
import ./app { App }
import ./marks { Mark, muted }
import ./placement { Place }
import ./reasons
import ./swaps { NearMiss, Swap }
import ./wall { Span }
import ./wording

// Brothers and sisters usually share their hours, and so can share a line.
fn people_by_loan(app: App, loans: [Span?]) -> Map<Span, List<Size>> {
  var people = Map<Span, List<Size>>()
  for i, loan in loans {
    if loan is some(span) { people.get_or_insert(span, []).push(app.chosen[i]) }
  }

  people
}

pub fn show(app: App, miss: NearMiss) {
  household = app.family.households[miss.swap.household]
  ui.text(
    "Swap the night of {wall.day_text(miss.swap.night)} with {household}, and there's room for {app.length_of(miss.stretch)}.",
    style: Mark.near_miss.style,
  )

  if miss.stretch.end == app.year.end {
    ui.text("The search ends here, so the days after it might do without a swap.")
  }

  for span, people in people_by_loan(app, miss.swap.loans) {
    ui.text(
      "{wording.names(app.family, people)} would be home instead of: {rules_during(app, people, span)}."
    )
  }

  repayment = app.repayment(miss)
  ui.text(
    if repayment is some(swap) {
      "You could give {wall.day_text(swap.night)} in return. If they agree, add this and press r:"
    } else {
      "There's no spare night to give in return. If they agree, add this and press r:"
    }
  )
  swap_lines(app, miss.swap, :home)
  if repayment is some(swap) { swap_lines(app, swap, :household(swap.household)) }
}

fn swap_lines(app: App, swap: Swap, place: Place) {
  for span, people in people_by_loan(app, swap.loans) {
    ui.text(wording.swap_line(app.family, people, span, place), style: muted)
  }
}

// Names the rules that a swap would set aside, so that nobody asks for a holiday without knowing.
fn rules_during(app: App, people: [Size], span: Span) -> Text {
  var names = Set<Text>()
  for person in people {
    for segment in reasons.segments(app.schedules[person], span) {
      names.extend(segment.reason.deciding.map(stay => wording.rule_name(app.family, stay)))
    }
  }

  wording.listed(names.keys())
}
