import ./helpers { day, minute, span }

test "weekdays agree with the calendar" (date: time.Date) {
  expect weekday_of(date.day_number()) == date.weekday() - 1
}

test "the coming year runs from now to the day before the anniversary" {
  year = coming_year(minute("2027-01-09 09:05"))
  expect year == span("2027-01-09 09:05", "2028-01-09")
  expect year.months().size == 13
  expect coming_year(minute("2027-01-01")).months().size == 12
  expect coming_year(minute("2028-02-29")) == span("2028-02-29", "2029-02-28")
}

test "a search starts between the years 10 and 9990" {
  expect can_search_from(date_of(day(each("0010-01-01", "9990-12-31"))))
  expect not can_search_from(date_of(day(each("0009-12-31", "9991-01-01", "9999-01-01"))))
}

test "a span is described by its days and times" {
  expect span("2027-03-05 17:30", "2027-03-07 18:00").describe()
    == "Fri 5 Mar 17:30 – Sun 7 Mar 18:00"
  expect span("2027-03-05 09:00", "2027-03-06").describe() == "Fri 5 Mar 09:00 – 24:00"
  expect span("1969-12-31 23:59", "1970-01-01 00:01").describe()
    == "Wed 31 Dec 23:59 – Thu 1 Jan 00:01"
}
