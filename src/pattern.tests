import ./helpers { day, span }

const sunday = 6
const midnight = Boundary { days: :daily, clock: 1440 }

fn starts(shape: Shape, from: Str, to: Str) -> Text {
  occurrences = Pattern { shape }.occurrences(span(from, to))
  occurrences.map(each => "{wall.date_of(each.first_day())}").join(" ")
}

fn whole(days: Days) -> Shape { :calendar(Boundary { days, clock: 0 }, midnight) }

fn easter_text(year: time.Year) -> Text { "{wall.date_of(easter(year))}" }

test easter_text {
  1954 => "1954-04-18"
  1981 => "1981-04-19"
  2008 => "2008-03-23"
  2027 => "2027-03-28"
  2028 => "2028-04-16"
  2038 => "2038-04-25"
  2285 => "2285-03-22"
}

// Knuth's way, by the moon's age at the new year, shares no step with the program's.
fn easter_by_epact(year: time.Year) -> Day {
  (golden, century) = (year % 19 + 1, year / 100 + 1)
  var epact = (11 * golden + 20 + (8 * century + 5) / 25 - 5 - (3 * century / 4 - 12)).floor_mod(30)
  if epact == 24 or (epact == 25 and golden > 11) { epact += 1 }
  day_of_march = if epact > 23 { 74 - epact } else { 44 - epact }
  full_moon = time.Date { year, month: 3, day: 1 }.day_number() + day_of_march - 1
  full_moon + 7 - time.Date.from_day_number(full_moon).weekday() % 7
}

test "Easter agrees with another algorithm in every year" {
  for year in 0..=9999 { expect easter(year) == easter_by_epact(year) }
}

test "alternate weekends keep their beat through a year of 53 weeks, and start when told" {
  weekends = Shape.cycle(Cycle { first: span("2026-12-11 17:00", "2026-12-13 18:00"), days: 14 })
  expect starts(weekends, "2026-11-01", "2027-01-23")
    == "2026-12-11 2026-12-25 2027-01-08 2027-01-22"
  expect starts(weekends, "2026-12-27 17:59", "2027-01-08 17:00") == "2026-12-25"
  expect starts(weekends, "2026-12-27 18:00", "2027-01-08 17:01") == "2027-01-08"
}

test "a fifth Friday is only in the months that have one" {
  expect starts(whole(:monthly([:first, :fifth], friday)), "2027-01-01", "2027-04-01")
    == "2027-01-01 2027-01-29 2027-02-05 2027-03-05"
}

test "holidays that move are found each year" {
  expect starts(whole(:yearly(:nth(:fourth, 3, 11), :on)), "2027-01-01", "2030-01-01")
    == "2027-11-25 2028-11-23 2029-11-22"
  expect starts(whole(:yearly(:nth(:last, 0, 5), :on)), "2027-01-01", "2029-01-01")
    == "2027-05-31 2028-05-29"
}

test "before and after never mean the day itself, and can cross the new year" {
  expect starts(whole(:yearly(:date(1, 1), :before(friday))), "2026-12-01", "2028-01-01")
    == "2026-12-25 2027-12-31"
  expect starts(whole(:yearly(:date(12, 31), :after(friday))), "2028-01-03", "2028-02-01")
    == "2028-01-07"
}

test "a holiday that began last year is still going on" {
  start = Boundary { days: :yearly(:date(12, 28), :on), clock: 720 }
  end = Boundary { days: :yearly(:date(1, 3), :on), clock: 1080 }
  expect Pattern { shape: :calendar(start, end) }.occurrences(span("2027-01-02", "2027-06-01"))
    == [span("2026-12-28 12:00", "2027-01-03 18:00")]
}

test "first and last days choose occurrences by their start, and don't cut one short" {
  shape = Shape.calendar(
    Boundary { days: :weekly(friday), clock: 0 },
    Boundary { days: :weekly(sunday), clock: 1440 },
  )
  pattern = Pattern { shape, first_day: day("2027-03-06"), last_day: day("2027-03-12") }
  expect pattern.occurrences(span("2027-01-01", "2028-01-01")) == [span("2027-03-12", "2027-03-15")]
}

test "yearly days that change places are noticed" {
  start = Boundary { days: :yearly(:date(12, 25), :before(friday)), clock: 900 }
  expect changes_order(start, Boundary { days: :yearly(:date(12, 24), :on), clock: 720 })
  expect not changes_order(start, Boundary { days: :yearly(:date(12, 25), :on), clock: 720 })
}

test "so are days that change places only at the earliest or latest Easter" {
  // Easter next falls on 22 March in 2285.
  easter_day = Days.yearly(:easter, :on)
  expect changes_order(
    Boundary { days: :yearly(:date(3, 23), :on), clock: 0 },
    Boundary { days: easter_day, clock: 1440 },
  )
  expect not changes_order(
    Boundary { days: :yearly(:date(3, 22), :on), clock: 0 },
    Boundary { days: easter_day, clock: 1440 },
  )
  expect changes_order(
    Boundary { days: easter_day, clock: 0 },
    Boundary { days: :yearly(:date(4, 24), :on), clock: 1440 },
  )
}

test "the years that are tried for that have every date of Easter" {
  dates = Set.of(List.filled_by(500, n => days_to_easter(1970 + n)))
  expect dates.size == 35
}

// A model that asks of each day whether it's the one that's described.
fn is_nth(nth: Nth, weekday: Weekday, date: time.Date) -> Bool {
  is_last = date.day + 7 > time.days_in_month(date.year, date.month)
  date.weekday() == weekday + 1
    and if nth == :last { is_last } else { (date.day - 1) / 7 == Int(nth) }
}

fn is_landmark(landmark: Landmark, number: Day) -> Bool {
  date = time.Date.from_day_number(number)
  match landmark {
    :date(month, day_of_month) => date.month == month and date.day == day_of_month
    :nth(nth, weekday, month) => date.month == month and is_nth(nth, weekday, date)
    :easter =>
      [day("2026-04-05"), day("2027-03-28"), day("2028-04-16"), day("2029-04-01")].has(number)
  }
}

fn is_described(days: Days, number: Day) -> Bool {
  date = time.Date.from_day_number(number)
  week = [1, 2, 3, 4, 5, 6, 7]
  match days {
    :daily => true
    :weekdays => date.weekday() <= 5
    :weekly(weekday) => date.weekday() == weekday + 1
    :monthly(nths, weekday) => nths.any(nth => is_nth(nth, weekday, date))
    :yearly(landmark, :on) => is_landmark(landmark, number)
    :yearly(landmark, :before(weekday)) =>
      date.weekday() == weekday + 1 and week.any(n => is_landmark(landmark, number + n))
    :yearly(landmark, :after(weekday)) =>
      date.weekday() == weekday + 1 and week.any(n => is_landmark(landmark, number - n))
  }
}

type DayOfYear = Int where 0 <= it < 365

test "calendar days agree with the model" (days: Days, offset: DayOfYear) {
  // The reader refuses the days that some years lack.
  if days is :yearly(:nth(:fifth, _, _), _) { return }
  if days is :yearly(:date(month, date), _) and date > time.days_in_month(2027, month) { return }

  first = day("2027-01-01") + offset
  expected = List.filled_by(366, n => first + n).filter(number => is_described(days, number))
  found = Pattern { shape: whole(days) }.occurrences(wall.whole_days(first, first + 365))
  expect found == expected.map(number => wall.whole_days(number, number))
}
