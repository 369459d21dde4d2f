import ./helpers { day, span }

test "a visit is shared among its nights" {
  weekend = span("2027-03-05 17:00", "2027-03-07 18:00")
  expect night_of(weekend, day("2027-03-05")) == span("2027-03-05 17:00", "2027-03-06 12:00")
  expect night_of(weekend, day("2027-03-06")) == span("2027-03-06 12:00", "2027-03-07 18:00")
  expect night_of(weekend, day(each("2027-03-04", "2027-03-07"))) is none

  overnight = span("2027-03-06 09:00", "2027-03-07 19:00")
  expect night_of(overnight, day("2027-03-06")) == overnight
}
