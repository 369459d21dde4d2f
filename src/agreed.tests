// Which time is agreed, as seen from the nights in return that keep clear of it.
import random
import ./agreeing { agree }
import ./app { App }
import ./drawn_files { drawn_text }
import ./helpers { school_and_work, span }
import ./questions {
  ask, drawn_question, drawn_start, listed_misses, near_miss_on, night_in_return, three_weeks,
}
import ./screens { near_miss_frame, shown_lines }

const weekends = """
  usual Lives there | always | Dana's
  rotation Weekend | Fri 16:00 to Sun 18:00 | home
  vacation Break | 2027-03-12 16:00 to 2027-03-15 18:00 | home

  """

// The swap makes a trip of three nights, from Thursday 4 March.
const with_a_trip = "household Dana's\narrangement Weekends | Ava\n{weekends}"
  + "swap Agreed | 2027-03-04 12:00 to Fri 16:00 | home\n"

// Swapping Thursday 11 March too would make this trip of four nights.
const next_trip = span("2027-03-11 12:00", "2027-03-15 18:00")

test "the night in return leaves a shorter trip that was agreed earlier" {
  var app = ask(with_a_trip, 4, :nights)
  expect night_in_return(app, "2027-03-11") == "Fri 19 Mar"

  miss = near_miss_on(app, "2027-03-11")
  expect miss.stretch == next_trip
  _ = agree(edit app, with_a_trip, miss)
  app.lengthen_outing(-1)
  expect app.stretches().has(span("2027-03-04 12:00", "2027-03-07 18:00"))
}

test "it keeps clear of the agreed time of someone who isn't chosen" {
  app = ask("{with_a_trip}arrangement Others | Ben\n{weekends}", 4, :nights, only: "Ben")
  expect near_miss_on(app, "2027-03-11").stretch == next_trip
  expect night_in_return(app, "2027-03-11") == "Fri 19 Mar"
}

test "a swap that sends someone away makes no agreed time" {
  away = "2027-03-05 16:00 to Sat 12:00 | Dana's"
  app = ask(with_a_trip.replace("2027-03-04 12:00 to Fri 16:00 | home", away), 4, :nights)
  expect near_miss_on(app, "2027-03-11").stretch == next_trip
  expect night_in_return(app, "2027-03-11") == "Sat 6 Mar"
}

test "if only agreed nights are left, the near miss has no night in return" {
  app = ask(with_a_trip.replace("Weekend | Fri", "Weekend | 2027-03-05"), 4, :nights)
  miss = near_miss_on(app, "2027-03-11")
  expect miss.stretch == next_trip
  expect app.repayment(miss) is none
  expect near_miss_frame(app, miss, "").text().contains("There's no spare night to give in return.")
  expect shown_lines(app, miss).join("\n").trim()
    == "swap Agreed | 2027-03-11 12:00 to Fri 16:00 | home | for Ava"
}

test "agreed time runs on through school days" {
  text = "{school_and_work}\nswap Agreed | 2027-01-30 12:00 to Sun 18:00 | home | for Ava"
  app = ask(text, 9, :nights, only: "Ava")
  miss = near_miss_on(app, "2027-02-13")
  expect near_miss_frame(app, miss, "").text().contains("You could give Fri 5 Mar in return.")
}

fn given_after_february_swap(from: Str, night: Str) -> Text {
  text = "{school_and_work}\nswap Agreed | 2027-02-13 12:00 to Sun 18:00 | home | for Ava"
  year = span(from, from.replace("2027", "2028"))
  night_in_return(ask(text, 13, :nights, only: "Ava", counts_commitments: false, year: year), night)
}

test "a trip stays agreed once its swapped night has passed, until there's a break in it" {
  expect given_after_february_swap(each("2027-02-13", "2027-02-15"), "2027-02-27") == "Fri 19 Mar"
  expect given_after_february_swap("2027-03-01", "2027-03-13") == "Sat 6 Mar"
}

// Kit isn't chosen, and is home all year.
fn given_despite_kit(swapped: Str, away: Str = "2020-01-01") -> Text {
  text = """
    {school_and_work}
    arrangement Full time | Kit
    usual Lives here | always | home
    swap Agreed | {swapped} | home | for Kit
    exception Away | {away} | Dana's
    """
  night_in_return(ask(text, 9, :nights, only: "Ava"), "2027-02-13")
}

test "a swap makes agreed time if some of it is in the 28 days before the search" {
  expect given_despite_kit("2026-12-11 12:00 to Sat 12:00") == "none"
  expect given_despite_kit("2026-12-10 12:00 to Fri 12:00") == "Sat 6 Feb"
  expect given_despite_kit("2026-12-11 12:00 to Sat 00:01") == "none"
  expect given_despite_kit("2026-12-11 12:00 to 24:00") == "Sat 6 Feb"
  expect given_despite_kit("2026-12-12", away: "2026-12-13 00:00 to 00:01") == "Sat 6 Feb"
}

// Returns the person's stays at home in the year that have some of a swap, then or in the 28 days
// before. They go on beyond the year.
fn agreed_stays(app: App, who: Size) -> List<Span> {
  (year, counted) = (app.year, Span { start: app.year.start - 28 * 1440, end: app.year.end })
  person = app.family.schedules(counted)[who]
  swapped = person.stays.filter(
    stay => stay.rank == :swap and stay.place == :home and stay.span.overlaps(counted)
  )
  placement.periods(person.stays, wall.whole_days(counted.first_day(), year.last_day() + 2))
    .filter(period => period.placement == :at(:home) and period.span.overlaps(year))
    .map(period => period.span)
    .filter(home => swapped.any(stay => stay.span.overlaps(home)))
}

// Agrees to up to four near misses, each for other people and another outing, and so many days
// after the last. Returns how many had a night in return while there was agreed time to lose.
fn agree_to_other_questions(seed: u64, is_busy: Bool, days_apart: Int) -> Int {
  var rng = random.new(seed), text = drawn_text(rng.next(), is_busy), at_risk = 0
  for turn in 0..4 {
    before = drawn_question(text, edit rng, drawn_start(edit rng, three_weeks, turn * days_apart))
    miss = rng.choice(listed_misses(before)) else continue
    var after = copy before
    text = agree(edit after, text, miss)

    stays = List.filled_by(before.schedules.size, who => agreed_stays(before, who)).join([])
    for stay in stays {
      for at, person in before.schedules {
        kept = together.times_present(after.schedules[at], stay)
        expect together.times_present(person, stay).all(had => kept.any(has => has.contains(had)))
      }
    }

    if not stays.is_empty() and before.repayment(miss) is not none { at_risk += 1 }
  }

  at_risk
}

test "the lines cost nobody a minute of agreed time, whatever is asked next, and when" (seed: u64) {
  _ = agree_to_other_questions(seed, is_busy: each(false, true), days_apart: each(0, 5))
}

test "the drawn families give nights in return while they have agreed time" {
  (is_busy, days_apart) = (each(false, true), each(0, 5))
  expect List.filled_by(100, seed => agree_to_other_questions(u64(seed), is_busy, days_apart)).sum()
    >= 10
}
