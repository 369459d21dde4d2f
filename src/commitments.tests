import ./family_file
import ./helpers { span }

const school = """
  arrangement A | Ava, Ben
  busy School | weekdays 08:30 to 15:00 | for Ava, Ben

  """

// Returns when the person is busy from Wednesday 13 to Thursday 14 January, with these lines added.
fn times_with(person: Size, lines: Str) -> Text {
  known = family_file.parse(school + lines)
  busy_times(known.commitments, person, span("2027-01-13", "2027-01-15"))
    .map(each => each.describe().replace(" Jan", ""))
    .join("; ")
}

test "'off' lifts a commitment minute by minute, for all who have it or for those that it names" {
  expect times_with(each(0, 1), "off School | Wed 12:00 to 12:01\noff School | Thu")
    == "Wed 13 08:30 – 12:00; Wed 13 12:01 – 15:00"
  expect times_with(0, "off School | Wed | for Ava") == "Thu 14 08:30 – 15:00"
  expect times_with(1, "off School | Wed | for Ava") == "Wed 13 08:30 – 15:00; Thu 14 08:30 – 15:00"
}

test "it lifts each line of that commitment, wherever it's written, and no other commitment" {
  lines = """
    off School | Wed to Thu 14:00
    busy school | 14:00 to 16:00 | for Ava
    busy Piano | Wed 14:00 to 17:00 | for Ava
    """
  expect times_with(0, lines) == "Thu 14 14:00 – 16:00; Wed 13 14:00 – 17:00"
}

test "it shifts no cycle" {
  lines = """
    off School | always
    busy Shift | 2027-01-07 09:00 to 17:00 every 2 days | for Ben
    off Shift | Jan 9
    """
  expect times_with(1, lines) == "Wed 13 09:00 – 17:00"
}
