// What the chosen people would miss for a trip, while commitments are set aside.
import extra/term_ui as ui
import ./app { App }
import ./marks
import ./wall { Span }
import ./wording

pub fn show(app: App, trip: Span) {
  if app.counts_commitments or app.family.commitments.is_empty() { return }
  var missed = overlaps(app, trip)
  last = missed.pop() else return ui.text("It overlaps none of their commitments.")
  others: Text = if missed.is_empty() { "" } else { "{missed.join(", ")}, and " }
  ui.text("It overlaps {others}{last}.", style: marks.warning)
}

// As in "Ava and Ben's School on 10 days". People are named together if their counts are the same.
fn overlaps(app: App, trip: Span) -> List<Text> {
  app.family.commitments.flat_map(commitment => {
    var people_by_count = Map<Int, List<Size>>()
    for person in app.chosen {
      count = commitment.days(person, trip).size
      if count > 0 { people_by_count.get_or_insert(count, []).push(person) }
    }

    people_by_count.map((count, people) => {
      "{wording.names(app.family, people)}'s {commitment.name} on {count.with_noun("day", "days")}"
    })
  })
}
