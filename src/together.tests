const dana = placement.Place.household(0)

fn span(start: Int, end: Int) -> Span { Span { start, end } }

// A person who's at home, apart from these visits.
fn away(visits: [(Int, Int)], handover: Handover = 0) -> Schedule {
  var stays =
    visits.map(((start, end)) => Stay { span: span(start, end), rank: :rotation, place: dana })
  stays.push(Stay { span: span(-1000, 1000), rank: :usual, place: :home })
  Schedule { stays, handover }
}

test "a stretch needs everyone" {
  people = [away([(10, 30)]), away([(20, 40), (60, 70)])]
  expect stretches(people, span(0, 100)) == [span(0, 10), span(40, 60), span(70, 100)]
}

test "one child leaving as another arrives leaves no stretch" {
  expect stretches([away([(0, 50)]), away([(50, 100)])], span(0, 100)).is_empty()
}

test "a child isn't home until their own handover is over" {
  people = [away([(10, 30)], handover: 15), away([(10, 40)], handover: 2)]
  expect stretches(people, span(0, 100)) == [span(0, 10), span(45, 100)]
}

test "a handover that began before the window counts" {
  expect stretches([away([(-20, -5)], handover: 15)], span(0, 100)) == [span(10, 100)]
}

test "a time at home that's shorter than the handover isn't a stretch" {
  expect stretches([away([(0, 40), (50, 100)], handover: 10)], span(0, 100)).is_empty()
}

test "unresolved time isn't offered" {
  var person = away([(10, 30)])
  person.stays.push(Stay { span: span(0, 50), rank: :rotation, place: :home })
  expect stretches([person], span(0, 100)) == [span(0, 10), span(30, 100)]
}
