// Copies the lines that a near miss shows into the file, as a parent would, and reads it again.
import random
import ./drawn_files { drawn_busy_family, drawn_family }
import ./family_file
import ./helpers { day, school_and_work, span }
import ./placement { Place }
import ./questions {
  ask, drawn_question, drawn_start, near_miss_on, near_misses, night_in_return, three_weeks,
}
import ./screens { frame_after, looking_at, near_miss_frame, shown_lines }
import ./swaps { NearMiss }
import ./together { Schedule }
import ./wall { Span }

// The time that one person is to spend at one place.
data Move { person: Size, span: Span, place: Place }

fn promised_moves(app: App, miss: NearMiss) -> List<Move> {
  var moves = List<Move>()
  given = app.repayment(miss)
  for i, person in app.chosen {
    if miss.swap.loans[i] is some(loan) { moves.push(Move { person, span: loan, place: :home }) }
    if given is some(swap) and swap.loans[i] is some(loan) {
      moves.push(Move { person, span: loan, place: :household(miss.swap.household) })
    }
  }

  moves
}

// Returns the stays that `after` has and `before` lacks, by person and then with home first.
fn added_moves(before: App, after: App) -> List<Move> {
  var moves = List<Move>()
  for person, schedule in after.schedules {
    earlier = before.schedules[person].stays
    expect schedule.stays[..earlier.size] == earlier
    for stay in schedule.stays[earlier.size..] {
      expect stay.rank == :swap
      moves.push(Move { person, span: stay.span, place: stay.place })
    }
  }

  moves
}

fn conflict_count(app: App) -> Int { app.findings.count(finding => finding is :unresolved(_)) }

// Returns the file with the lines added, and has the app read it.
fn agree(edit app: App, text: Str, miss: NearMiss) -> Text {
  before = copy app
  agreed = "{text}\n{shown_lines(app, miss).join("\n")}"
  app.reload(family_file.parse(agreed), app.year)

  expect added_moves(before, app) == promised_moves(before, miss)
  expect app.stretches().has(miss.stretch) and conflict_count(app) == conflict_count(before)
  expect before.stretches()
    .all(had => app.stretches().any(has => has.start <= had.start and had.end <= has.end))
  agreed
}

fn drawn_text(seed: u64, is_busy: Bool) -> Text {
  (if is_busy { drawn_busy_family(seed) } else { drawn_family(seed) }).text()
}

// Agrees to up to three near misses in turn, and returns whether each had a night in return.
fn agree_to_some(seed: u64, is_busy: Bool) -> List<Bool> {
  var rng = random.new(seed), text = drawn_text(rng.next(), is_busy)
  var app = drawn_question(text, edit rng, drawn_start(edit rng, three_weeks))
  var were_repaid = List<Bool>()
  for _ in 0..3 {
    miss = rng.choice(near_misses(app)) else break
    were_repaid.push(app.repayment(miss) is not none)
    text = agree(edit app, text, miss)
  }

  were_repaid
}

test "the lines mean the same time and people, make the trip work, and cost no other" (seed: u64) {
  _ = agree_to_some(seed, is_busy: each(false, true))
}

test "the drawn families have near misses, with and without a night in return" {
  is_busy = each(false, true)
  were_repaid = List.filled_by(100, seed => agree_to_some(u64(seed), is_busy)).join([])
  expect were_repaid.count(is_repaid => is_repaid) >= 15
  expect were_repaid.count(is_repaid => not is_repaid) >= 5
}

// Returns the person's stays at home in the year that have some of a swap, then or in the 28 days
// before. They go on beyond the year.
fn agreed_stays(app: App, who: Size) -> List<Span> {
  (year, counted) = (app.year, Span { start: app.year.start - 28 * 1440, end: app.year.end })
  person = app.family.schedules(counted)[who]
  swapped = person.stays.filter(
    stay => stay.rank == :swap and stay.place == :home and stay.span.overlaps(counted)
  )
  placement.periods(person.stays, wall.whole_days(counted.first_day(), year.last_day() + 2))
    .filter(period => period.placement == :at(:home) and period.span.overlaps(year))
    .map(period => period.span)
    .filter(home => swapped.any(stay => stay.span.overlaps(home)))
}

// Agrees to up to four near misses, each for other people and another outing, and so many days
// after the last. Returns how many had a night in return while there was agreed time to lose.
fn agree_to_other_questions(seed: u64, is_busy: Bool, days_apart: Int) -> Int {
  var rng = random.new(seed), text = drawn_text(rng.next(), is_busy), at_risk = 0
  for turn in 0..4 {
    before = drawn_question(text, edit rng, drawn_start(edit rng, three_weeks, turn * days_apart))
    miss = rng.choice(near_misses(before)) else continue
    var after = copy before
    text = agree(edit after, text, miss)

    stays = List.filled_by(before.schedules.size, who => agreed_stays(before, who)).join([])
    for stay in stays {
      for at, person in before.schedules {
        kept = together.times_present(after.schedules[at], stay)
        expect together.times_present(person, stay)
          .all(had => kept.any(has => has.start <= had.start and had.end <= has.end))
      }
    }

    if not stays.is_empty() and before.repayment(miss) is not none { at_risk += 1 }
  }

  at_risk
}

test "the lines cost nobody a minute of agreed time, whatever is asked next, and when" (seed: u64) {
  _ = agree_to_other_questions(seed, is_busy: each(false, true), days_apart: each(0, 5))
}

test "the drawn families give nights in return while they have agreed time" {
  (is_busy, days_apart) = (each(false, true), each(0, 5))
  expect List.filled_by(100, seed => agree_to_other_questions(u64(seed), is_busy, days_apart)).sum()
    >= 10
}

test "a screen of any size shows all of the lines or none, and y works just if it shows them" (
  seed: u64,
) {
  var rng = random.new(seed)
  text = drawn_family(rng.next()).text()
  before = drawn_question(text, edit rng, drawn_start(edit rng, three_weeks))
  miss = rng.choice(near_misses(before)) else return
  columns = rng.below(128)
  for rows in 0..=24 {
    lines = shown_lines(before, miss, (columns, rows))
    var pressed = looking_at(before, miss)
    _ = frame_after(edit pressed, "sy", (columns, rows))
    expect pressed.to_record == if lines.is_empty() { none } else { miss }
    if lines.is_empty() { continue }

    after = ask("{text}\n{lines.join("\n")}", year: before.year)
    expect added_moves(before, after) == promised_moves(before, miss)
  }
}

test "a window that's too small for the lines says so" {
  app = ask(school_and_work, 9, :nights, only: "Ava")
  miss = near_miss_on(app, "2027-02-13")
  screen = near_miss_frame(app, miss, "s", (40, 12)).text()
  expect screen.contains("Make the window larger") and not screen.contains("swap Agreed")
}

// Returns whether the file allows these names. If it does, the lines have to read back.
fn allows(household: Str, child: Str) -> Bool {
  text = """
    household Dana
    household {household}
    arrangement A | {child}
    usual Lives here | always | home
    rotation Visit | Wed 15:00 to 08:00 | {household} in odd years
    """
  var app = ask(text, 7, :nights, year: span("2027-03-01", "2027-03-15")) catch _ { return false }
  miss = near_misses(app)[0]
  expect app.repayment(miss) is not none
  _ = agree(edit app, text, miss)
  true
}

test allows {
  "Rob", "Ava"                            => true
  "in odd years", "Ava in odd years"      => true
  "Rob\u{a0}B", "Zoe\u{308} 👨\u{200d}👧" => true
  "Rob", "می\u{200c}نا"                   => true
  "Dana in odd years", "Ava"              => false
  "Dana In Even Years", "Ava"             => false
  "Rob\tB", "Ava"                         => false
  "Rob", "Ava\tRose"                      => false
  "Rob", "Ava\x1b"                        => false
  "Rob", "Ava\u{200f}"                    => false
}

const weekends = """
  usual Lives there | always | Dana's
  rotation Weekend | Fri 16:00 to Sun 18:00 | home
  vacation Break | 2027-03-12 16:00 to 2027-03-15 18:00 | home

  """

// The swap makes a trip of three nights, from Thursday 4 March.
const with_a_trip = "household Dana's\narrangement Weekends | Ava\n{weekends}"
  + "swap Agreed | 2027-03-04 12:00 to Fri 16:00 | home\n"

test "the night in return leaves a shorter trip that was agreed earlier" {
  var app = ask(with_a_trip, 4, :nights)
  expect night_in_return(app, "2027-03-11") == "Fri 19 Mar"

  miss = near_miss_on(app, "2027-03-11")
  expect miss.stretch == span("2027-03-11 12:00", "2027-03-15 18:00")
  _ = agree(edit app, with_a_trip, miss)
  app.lengthen_outing(-1)
  expect app.stretches().has(span("2027-03-04 12:00", "2027-03-07 18:00"))
}

test "it keeps clear of the agreed time of someone who isn't chosen" {
  app = ask("{with_a_trip}arrangement Others | Ben\n{weekends}", 4, :nights, only: "Ben")
  expect near_miss_on(app, "2027-03-11").stretch == span("2027-03-11 12:00", "2027-03-15 18:00")
  expect night_in_return(app, "2027-03-11") == "Fri 19 Mar"
}

test "a swap that sends someone away makes no agreed time" {
  away = "2027-03-05 16:00 to Sat 12:00 | Dana's"
  app = ask(with_a_trip.replace("2027-03-04 12:00 to Fri 16:00 | home", away), 4, :nights)
  expect near_miss_on(app, "2027-03-11").stretch == span("2027-03-11 12:00", "2027-03-15 18:00")
  expect night_in_return(app, "2027-03-11") == "Sat 6 Mar"
}

test "if only agreed nights are left, the near miss has no night in return" {
  app = ask(with_a_trip.replace("Weekend | Fri", "Weekend | 2027-03-05"), 4, :nights)
  miss = near_miss_on(app, "2027-03-11")
  expect miss.stretch == span("2027-03-11 12:00", "2027-03-15 18:00")
  expect app.repayment(miss) is none
  expect near_miss_frame(app, miss, "").text().contains("There's no spare night to give in return.")
  expect shown_lines(app, miss).join("\n").trim()
    == "swap Agreed | 2027-03-11 12:00 to Fri 16:00 | home | for Ava"
}

test "a free night is given for a free night, though a school night is nearer" {
  app = ask(school_and_work, 9, :nights, only: "Ava")
  miss = near_miss_on(app, "2027-02-13")
  screen = near_miss_frame(app, miss, "").text()
  expect screen.contains("You could give Sat 6 Feb in return.")
    and not screen.contains("free night")
}

test "agreed time runs on through school days" {
  text = "{school_and_work}\nswap Agreed | 2027-01-30 12:00 to Sun 18:00 | home | for Ava"
  app = ask(text, 9, :nights, only: "Ava")
  miss = near_miss_on(app, "2027-02-13")
  expect near_miss_frame(app, miss, "").text().contains("You could give Fri 5 Mar in return.")
}

fn given_after_february_swap(from: Str, night: Str) -> Text {
  text = "{school_and_work}\nswap Agreed | 2027-02-13 12:00 to Sun 18:00 | home | for Ava"
  year = span(from, from.replace("2027", "2028"))
  night_in_return(ask(text, 13, :nights, only: "Ava", counts_commitments: false, year: year), night)
}

test "a trip stays agreed once its swapped night has passed, until there's a break in it" {
  expect given_after_february_swap(each("2027-02-13", "2027-02-15"), "2027-02-27") == "Fri 19 Mar"
  expect given_after_february_swap("2027-03-01", "2027-03-13") == "Sat 6 Mar"
}

// Kit isn't chosen, and is home all year.
fn given_despite_kit(swapped: Str, away: Str = "2020-01-01") -> Text {
  text = """
    {school_and_work}
    arrangement Full time | Kit
    usual Lives here | always | home
    swap Agreed | {swapped} | home | for Kit
    exception Away | {away} | Dana's
    """
  night_in_return(ask(text, 9, :nights, only: "Ava"), "2027-02-13")
}

test "a swap makes agreed time if some of it is in the 28 days before the search" {
  expect given_despite_kit("2026-12-11 12:00 to Sat 12:00") == "none"
  expect given_despite_kit("2026-12-10 12:00 to Fri 12:00") == "Sat 6 Feb"
  expect given_despite_kit("2026-12-11 12:00 to Sat 00:01") == "none"
  expect given_despite_kit("2026-12-11 12:00 to 24:00") == "Sat 6 Feb"
  expect given_despite_kit("2026-12-12", away: "2026-12-13 00:00 to 00:01") == "Sat 6 Feb"
}

test "with no free night to spare, it's the nearest, and the screens say that it isn't free" {
  app = ask(school_and_work, 2, :nights, only: "Ava")
  miss = near_miss_on(app, "2027-01-16")
  expect miss.stretch == span("2027-01-16 12:30", "2027-01-18 08:30")
  expect near_miss_frame(app, miss, "").text().contains("You could give Mon 18 Jan in return.")
  expect near_miss_frame(app, miss, each("", "s"))
    .text()
    .contains("Mon 18 Jan isn't a free night like the one asked for.")
}

// Ava is asked home for Monday 1 March, which is a school night. She's also home on these nights.
// Returns what's said of the night in return.
fn offer_among(nights: [Str], lines: Str = "", counts: Bool = true) -> Text {
  var text: Text = """
    household Dana's
    arrangement A | Ava, Ben
    usual There | always | Dana's
    exception Visit | 2027-02-28 16:00 to Mon 13:00 | home
    busy School | 2027-03-02 23:59 to 24:00 | for Ava
    {lines}
    """
  for night in nights { text.add("\nrotation Night | {night} 18:00 to 08:00 | home") }
  app = ask(text, 2, :nights, only: "Ava", counts_commitments: counts)
  near_miss_frame(app, near_miss_on(app, "2027-03-01"), "")
    .text()
    .lines()
    .filter(row => row.contains("in return") or row.contains("free night"))
    .map(row => row.trim().replace(" Press s for the lines to add.", ""))
    .join(" ")
}

test "a night of the same kind is looked for up to 28 days away, whatever b says" {
  counts = each(true, false)
  school = "busy School | weekdays 08:30 to 15:00 from 2027-03-08 | for Ava\nbusy School | Feb 1 to Feb 2 | for Ava"
  expect offer_among(["2027-03-05", "2027-03-29"], school, counts)
    == "You could give Mon 29 Mar in return."
  expect offer_among(["2027-03-05", "2027-02-01"], school, counts)
    == "You could give Mon 1 Feb in return."
  expect offer_among(["2027-02-01", "2027-03-29"], school, counts)
    == "You could give Mon 29 Mar in return."
  expect offer_among(["2027-03-05", "2027-03-30", "2027-01-31"], school, counts)
    == "You could give Fri 5 Mar in return. Fri 5 Mar is a free night, and the one asked for isn't."
  expect offer_among(["2027-04-02", "2027-03-30"], school, counts)
    == "You could give Tue 30 Mar in return."
}

test "only the swap's people, and only time that isn't lifted, keep a night from being free" {
  nights: List<Str> = ["2027-03-04", "2027-03-10"]
  school = "busy School | Mar 11 | for Ava\nbusy School | Mar 5 00:00 to 00:01"
  expect offer_among(nights, "{school} | for Ava").contains("give Thu 4 Mar")
  expect offer_among(nights, "{school} | for Ben").contains("give Wed 10 Mar")
  expect offer_among(nights, "{school} | for Ava\noff School | Mar 5").contains("give Wed 10 Mar")
}

test "a chosen parent's work doesn't make a child's night a school night" {
  text = school_and_work.replace("weekdays 09:00 to 17:00", "2027-02-07")
  app = ask(text, 9, :nights)
  expect app.repayment(near_misses(app)[0])?.night == day("2027-02-06")
}
