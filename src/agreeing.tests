// Copies the lines that a near miss shows into the file, as a parent would, and checks what they
// did. The tests of the lines and of agreed time share this.
import ./app { App }
import ./family_file
import ./placement { Place }
import ./screens { shown_lines }
import ./swaps { NearMiss }
import ./wall { Span }

// The time that one person is to spend at one place.
pub data Move { person: Size, span: Span, place: Place }

pub fn promised_moves(app: App, miss: NearMiss) -> List<Move> {
  var moves = List<Move>()
  given = app.repayment(miss)
  for i, person in app.chosen {
    if miss.swap.loans[i] is some(loan) { moves.push(Move { person, span: loan, place: :home }) }
    if given is some(swap) and swap.loans[i] is some(loan) {
      moves.push(Move { person, span: loan, place: :household(miss.swap.household) })
    }
  }

  moves
}

// Returns the stays that `after` has and `before` lacks, by person and then with home first.
pub fn added_moves(before: App, after: App) -> List<Move> {
  var moves = List<Move>()
  for person, schedule in after.schedules {
    earlier = before.schedules[person].stays
    expect schedule.stays[..earlier.size] == earlier
    for stay in schedule.stays[earlier.size..] {
      expect stay.rank == :swap
      moves.push(Move { person, span: stay.span, place: stay.place })
    }
  }

  moves
}

fn conflict_count(app: App) -> Int { app.findings.count(finding => finding is :unresolved(_)) }

// Returns the file with the lines added, and has the app read it.
pub fn agree(edit app: App, text: Str, miss: NearMiss) -> Text {
  before = copy app
  agreed = "{text}\n{shown_lines(app, miss).join("\n")}"
  app.reload(family_file.parse(agreed), app.year)

  expect added_moves(before, app) == promised_moves(before, miss)
  expect app.stretches().has(miss.stretch) and conflict_count(app) == conflict_count(before)
  expect before.stretches().all(had => app.stretches().any(has => has.contains(had)))
  agreed
}
