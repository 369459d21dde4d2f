import ./family_file
import ./helpers { span, visit }

// Returns the near misses for a trip of so many nights, with these rules added.
fn misses(nights: Int, rules: Str, from: Str = "2027-02-20") -> List<Text> {
  family = family_file.parse(visit + rules)
  year = span(from, "2027-03-15")
  trip = Outing { count: nights, unit: :nights }
  near_misses(family.schedules(year), trip, year, family.daytime).map(miss => {
    night = wall.day_text(miss.swap.night)
    "{family.households[miss.swap.household]} {night}: {miss.stretch.describe()}"
  })
}

test "a night at either end makes a stretch one night longer" {
  expect misses(5, "") == [
    "Rob's Sun 28 Feb: Sun 28 Feb 12:30 – Fri 5 Mar 18:00",
    "Rob's Fri 5 Mar: Mon 1 Mar 09:30 – Sat 6 Mar 12:00",
  ]
  expect misses(6, "").is_empty()
}

test "a trip that works already isn't a near miss" { expect misses(4, "").is_empty() }

test "a night in the middle joins two stretches, with no handover between them" {
  expect misses(4, "exception Midweek | 2027-03-03 15:00 to 08:00 | Dana's | for Ben")
    == ["Dana's Wed 3 Mar: Mon 1 Mar 09:30 – Fri 5 Mar 18:00"]
}

test "two households, or two nights, are too much to ask" {
  night = "exception Midweek | 2027-03-03 15:00 to 08:00"
  expect misses(4, "{night} | Dana's | for Ben\n{night} | Rob's | for Ava").is_empty()
  expect misses(4, "exception Midweek | 2027-03-02 15:00 to Thu 08:00 | Dana's").is_empty()
}

test "a swap can't settle a conflict, or take a night from camp, a swap or a visit with no night" {
  night = "Midweek | 2027-03-03 15:00 to 08:00"
  expect misses(4, "exception {night} | Dana's\nexception {night} | home").is_empty()
  expect misses(4, "exception {night} | Camp").is_empty()
  expect misses(4, "swap {night} | Dana's").is_empty()
  expect misses(4, "exception Dinner | 2027-03-03 15:00 to 19:00 | Dana's").is_empty()
}

test "time that has passed isn't swapped" {
  expect misses(5, "", from: "2027-02-28 19:00")[0].ends_with("Sun 28 Feb 19:30 – Fri 5 Mar 18:00")
  expect misses(5, "", from: "2027-02-28 19:31").size == 1
}
