import ./helpers { span }
import ./placement { Stay }

const usual_daytime = Daytime { start: 8 * 60, end: 20 * 60 }

// Returns the hours, days and nights that fit.
fn lengths(start: Str, end: Str) -> List<Int> {
  Unit.all.map(unit => unit.longest_in(span(start, end), usual_daytime))
}

test lengths {
  "2027-03-05 17:30", "2027-03-07 18:00" => [12, 1, 2]
  "2027-03-05 20:00", "2027-03-06 08:00" => [0, 0, 1]
  "2027-03-05 20:01", "2027-03-06 08:00" => [0, 0, 0]
  "2027-03-05 20:00", "2027-03-06 07:59" => [0, 0, 0]
  "2027-03-05 08:00", "2027-03-05 20:00" => [12, 1, 0]
  "2027-03-05 08:01", "2027-03-05 20:00" => [11, 0, 0]
  "2027-03-05 17:00", "2027-03-06 10:00" => [3, 0, 1]
  "2027-03-05 19:00", "2027-03-06 10:00" => [2, 0, 1]
  "2027-03-01", "2027-03-08"             => [12, 7, 6]
}

test "a slow handover can cost a night" {
  weekend = Stay {
    span: span("2027-03-05 18:00", "2027-03-07 18:00"),
    rank: :rotation,
    place: :home,
  }

  march = span("2027-03-01", "2027-04-01")
  trip = Outing { count: 2, unit: :nights }
  expect trip.offers([Schedule { stays: [weekend], handover: 120 }], march, usual_daytime)
    == [span("2027-03-05 20:00", "2027-03-07 18:00")]
  expect trip.offers([Schedule { stays: [weekend], handover: 121 }], march, usual_daytime)
    .is_empty()
}
