const dana = Place.household(0)
const rob = Place.household(1)

fn stay(start: Int, end: Int, rank: Rank, place: Place) -> Stay {
  Stay { span: Span { start, end }, rank, place }
}

fn outline(stays: [Stay]) -> List<(Int, Placement)> {
  periods(stays, Span { start: 0, end: 100 }).map(period => (period.span.start, period.placement))
}

test "a holiday overrides a rotation, which then carries on" {
  stays = [
    stay(20, 30, :holiday, :home),
    stay(0, 100, :usual, :home),
    stay(10, 40, :rotation, dana),
  ]
  expect outline(stays)
    == [(0, :at(:home)), (10, :at(dana)), (20, :at(:home)), (30, :at(dana)), (40, :at(:home))]
}

test "equal ranks that disagree are unresolved, but only where they overlap" {
  stays = [stay(0, 60, :holiday, :home), stay(40, 100, :holiday, dana), stay(0, 100, :usual, :home)]
  expect outline(stays) == [(0, :at(:home)), (40, :unresolved), (60, :at(dana))]
  expect outline([stay(0, 100, :holiday, rob), stay(0, 100, :holiday, dana)]) == [(0, :unresolved)]
}

test "equal ranks that agree aren't a conflict" {
  expect outline([stay(0, 60, :holiday, dana), stay(40, 100, :holiday, dana)]) == [(0, :at(dana))]
}

test "a higher rank settles a conflict" {
  stays = [
    stay(0, 100, :holiday, rob),
    stay(0, 100, :holiday, dana),
    stay(0, 50, :exception, :home),
  ]
  expect outline(stays) == [(0, :at(:home)), (50, :unresolved)]
}

test "time that no rule covers isn't time at home" {
  expect outline([]) == [(0, :no_rule)]
  expect outline([stay(10, 20, :usual, :home)]) == [(0, :no_rule), (10, :at(:home)), (20, :no_rule)]
}
