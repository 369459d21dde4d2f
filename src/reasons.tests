import ./placement { Place, Rank }

const dana = Place.household(0)

fn stay(line: Size, start: Int, end: Int, rank: Rank, place: Place) -> Stay {
  Stay { span: Span { start, end }, rank, place, line }
}

fn lines(stays: [Stay]) -> List<Size> { stays.filter_map(each => each.line) }

// Returns each segment's start, whether the person is present, and the lines that win and lose.
fn outline(stays: [Stay]) -> List<Text> {
  person = Schedule { stays: [stay(1, -50, 150, :usual, :home)] + stays, handover: 5 }
  segments(person, Span { start: 0, end: 100 }).map(segment => {
    reason = segment.reason
    "{segment.span.start} {reason.is_present} {lines(reason.deciding)} {lines(reason.overridden)}"
  })
}

test "a holiday names the rotation that it overrides, and begins with a handover" {
  expect outline([stay(2, 10, 60, :rotation, dana), stay(3, 30, 80, :holiday, :home)]) == [
    "0 true [1] []",
    "10 false [2] []",
    "30 false [3] [2]",
    "35 true [3] [2]",
    "60 true [3] []",
    "80 true [1] []",
  ]
}

test "a lower rule that makes no difference doesn't divide the day" {
  expect outline([stay(2, 10, 60, :rotation, dana), stay(3, 0, 100, :holiday, dana)])
    == ["0 false [3] []"]
}

test "a conflict names both rules" {
  expect outline([stay(2, 0, 100, :holiday, dana), stay(3, 50, 100, :holiday, :home)])
    == ["0 false [2] []", "50 false [2, 3] []"]
}
