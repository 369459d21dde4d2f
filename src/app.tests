import ./drawn_files { drawn_busy_family, drawn_family }
import ./family_file
import ./helpers { school_and_work, span }
import ./placement
import ./questions { ask, three_weeks }

test "someone who was left out stays out after a reload, in whatever case their name is written" {
  var app = ask("arrangement A | ava, Ben", only: "Ben")
  app.reload(family_file.parse("arrangement A | Ben, Ava, Cleo"), app.year)
  expect app.chosen == [0, 2]
}

fn outline(found: [Finding]) -> List<Text> {
  found.map(finding => match finding {
    :stretch(time) => time.describe()
    :near_miss(miss) => "{miss.stretch.describe()}, asking for {wall.day_text(miss.swap.night)}"
    :unresolved(_) => "unresolved"
  })
}

fn january_stretches(app: App) -> List<Text> {
  outline(app.month_findings().filter(finding => finding is :stretch(_)))
}

test "a stretch stops for the chosen people's commitments, and no handover follows them" {
  expect january_stretches(ask(school_and_work, 2, :nights))
    == ["Sat 9 Jan 00:00 – Mon 11 Jan 08:30", "Fri 22 Jan 17:00 – Mon 25 Jan 08:30"]
  expect january_stretches(ask(school_and_work, 2, :nights, only: "Ava"))
    == ["Sat 9 Jan 00:00 – Mon 11 Jan 08:30", "Fri 22 Jan 15:00 – Mon 25 Jan 08:30"]
}

test "a week off school isn't a week off work" {
  expect outline(ask(school_and_work, 7, :nights, only: "Ava").findings)
    == ["Sun 14 Feb 18:30 – Mon 22 Feb 08:30"]
  expect ask(school_and_work, 7, :nights).findings.is_empty()
}

test "a near miss stops for school too" {
  expect outline(ask(school_and_work, 9, :nights, only: "Ava").findings)
    == ["Sat 13 Feb 12:30 – Mon 22 Feb 08:30, asking for Sat 13 Feb"]
}

test "an afternoon off is offered" {
  expect ask(helpers.with_an_afternoon_off, 6, :hours, only: "Ava")
    .stretches()
    .has(span("2027-01-13 12:00", "2027-01-14 08:30"))
}

test "05:00 is morning" {
  text = school_and_work.replace("Fri 17:00 to Sun 18:00", "Fri 05:00 to Sun 06:00")
  expect ask(text, 1, :days, only: "Ava")
    .stretches()
    .has(span("2027-01-17 06:30", "2027-01-18 08:30"))
}

test "a rule can start on weekdays, and Friday's runs into Saturday" {
  text = school_and_work.replace(
    "Fri 17:00 to Sun 18:00 every 2 weeks from 2027-01-01",
    "weekdays 20:00 to 07:00",
  )
  stays = ask(text, 2, :nights, only: "Ava").schedules[0].stays
  visits = placement.periods(stays, span("2027-01-16", "2027-01-19"))
    .filter(period => period.placement == :at(:household(0)))
  expect visits.map(visit => visit.span.describe())
    == ["Sat 16 Jan 00:00 – 07:00", "Mon 18 Jan 20:00 – 24:00"]
}

test "commitments can be set aside, which a reload keeps, and counted again" {
  counted = ask(school_and_work, 2, :nights)
  var app = copy counted
  app.toggle_commitments()
  app.reload(family_file.parse(school_and_work), app.year)
  expect january_stretches(app)[1] == "Sun 17 Jan 18:30 – Fri 29 Jan 17:00"

  app.toggle_commitments()
  expect app.findings == counted.findings
}

type DrawnCount = Int where 1 <= it <= 8

test "commitments move nobody, and set aside they leave the findings of the file without them" (
  seed: u64,
  count: DrawnCount,
  unit: Unit,
  left_out: u8,
) {
  var without = ask(drawn_family(seed).text(), count, unit, year: three_weeks)
  var app = ask(drawn_busy_family(seed).text(), count, unit, year: three_weeks)
  if left_out % 4 < app.family.people.size {
    without.toggle(left_out % 4)
    app.toggle(left_out % 4)
  }

  expect app.schedules.map(person => person.stays) == without.schedules.map(person => person.stays)
  expect app.findings.filter(finding => finding is :unresolved(_))
    == without.findings.filter(finding => finding is :unresolved(_))

  app.toggle_commitments()
  expect app.findings == without.findings
}
