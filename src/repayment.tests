// Which night is offered in return. agreed.tests has the nights that are spared as agreed time.
import ./helpers { day, school_and_work, span, visit }
import ./questions { ask, listed_misses, near_miss_on, night_in_return }
import ./screens { near_miss_frame }

// Returns the night to give Rob for Sunday 28 February, with these rules added.
fn given_to_rob(rules: Str) -> Text {
  app = ask(visit + rules, 5, :nights, year: span("2027-02-20", "2027-03-20"))
  night_in_return(app, "2027-02-28")
}

test given_to_rob {
  "" => "none"
  "rotation Weekend | 2027-03-12 18:00 to Sun 18:00 | home" => "Fri 12 Mar"
  "rotation Weekend | 2027-03-12 18:00 to Sun 18:00 | home | for Ava" => "none"
  "holiday Weekend | 2027-03-12 18:00 to Sun 18:00 | home" => "none"
  "rotation Long visit | 2027-03-12 18:00 to Wed 18:00 | home" => "none"
}

test "a free night is given for a free night, though a school night is nearer" {
  app = ask(school_and_work, 9, :nights, only: "Ava")
  miss = near_miss_on(app, "2027-02-13")
  screen = near_miss_frame(app, miss, "").text()
  expect screen.contains("You could give Sat 6 Feb in return.")
    and not screen.contains("free night")
}

test "with no free night to spare, it's the nearest, and the screens say that it isn't free" {
  app = ask(school_and_work, 2, :nights, only: "Ava")
  miss = near_miss_on(app, "2027-01-16")
  expect miss.stretch == span("2027-01-16 12:30", "2027-01-18 08:30")
  expect near_miss_frame(app, miss, "").text().contains("You could give Mon 18 Jan in return.")
  expect near_miss_frame(app, miss, each("", "s"))
    .text()
    .contains("Mon 18 Jan isn't a free night like the one asked for.")
}

// Ava is asked home for Monday 1 March, which is a school night. She's also home on these nights.
// Returns what's said of the night in return.
fn offer_among(nights: [Str], lines: Str = "", counts: Bool = true) -> Text {
  var text: Text = """
    household Dana's
    arrangement A | Ava, Ben
    usual There | always | Dana's
    exception Visit | 2027-02-28 16:00 to Mon 13:00 | home
    busy School | 2027-03-02 23:59 to 24:00 | for Ava
    {lines}
    """
  for night in nights { text.add("\nrotation Night | {night} 18:00 to 08:00 | home") }
  app = ask(text, 2, :nights, only: "Ava", counts_commitments: counts)
  near_miss_frame(app, near_miss_on(app, "2027-03-01"), "")
    .text()
    .lines()
    .filter(row => row.contains("in return") or row.contains("free night"))
    .map(row => row.trim().replace(" Press s for the lines to add.", ""))
    .join(" ")
}

test "a night of the same kind is looked for up to 28 days away, whatever b says" {
  counts = each(true, false)
  school = "busy School | weekdays 08:30 to 15:00 from 2027-03-08 | for Ava\nbusy School | Feb 1 to Feb 2 | for Ava"
  expect offer_among(["2027-03-05", "2027-03-29"], school, counts)
    == "You could give Mon 29 Mar in return."
  expect offer_among(["2027-03-05", "2027-02-01"], school, counts)
    == "You could give Mon 1 Feb in return."
  expect offer_among(["2027-02-01", "2027-03-29"], school, counts)
    == "You could give Mon 29 Mar in return."
  expect offer_among(["2027-03-05", "2027-03-30", "2027-01-31"], school, counts)
    == "You could give Fri 5 Mar in return. Fri 5 Mar is a free night, and the one asked for isn't."
  expect offer_among(["2027-04-02", "2027-03-30"], school, counts)
    == "You could give Tue 30 Mar in return."
}

test "only the swap's people, and only time that isn't lifted, keep a night from being free" {
  nights: List<Str> = ["2027-03-04", "2027-03-10"]
  school = "busy School | Mar 11 | for Ava\nbusy School | Mar 5 00:00 to 00:01"
  expect offer_among(nights, "{school} | for Ava").contains("give Thu 4 Mar")
  expect offer_among(nights, "{school} | for Ben").contains("give Wed 10 Mar")
  expect offer_among(nights, "{school} | for Ava\noff School | Mar 5").contains("give Wed 10 Mar")
}

test "a chosen parent's work doesn't make a child's night a school night" {
  text = school_and_work.replace("weekdays 09:00 to 17:00", "2027-02-07")
  app = ask(text, 9, :nights)
  expect app.repayment(listed_misses(app)[0])?.night == day("2027-02-06")
}
