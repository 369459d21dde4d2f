// The lines that a near miss shows, and what they mean once they're copied into the file.
import random
import ./agreeing { added_moves, agree, promised_moves }
import ./drawn_files { drawn_family, drawn_text }
import ./family_file
import ./helpers { example_rules, school_and_work, span }
import ./questions { ask, drawn_question, drawn_start, listed_misses, near_miss_on, three_weeks }
import ./screens { frame_after, looking_at, near_miss_frame, shown_lines, swap_rows, words_on }

// Agrees to up to three near misses in turn, and returns whether each had a night in return.
fn agree_to_some(seed: u64, is_busy: Bool) -> List<Bool> {
  var rng = random.new(seed), text = drawn_text(rng.next(), is_busy)
  var app = drawn_question(text, edit rng, drawn_start(edit rng, three_weeks))
  var were_repaid = List<Bool>()
  for _ in 0..3 {
    miss = rng.choice(listed_misses(app)) else break
    were_repaid.push(app.repayment(miss) is not none)
    text = agree(edit app, text, miss)
  }

  were_repaid
}

test "the lines mean the same time and people, make the trip work, and cost no other" (seed: u64) {
  _ = agree_to_some(seed, is_busy: each(false, true))
}

test "the drawn families have near misses, with and without a night in return" {
  is_busy = each(false, true)
  were_repaid = List.filled_by(100, seed => agree_to_some(u64(seed), is_busy)).join([])
  expect were_repaid.count(is_repaid => is_repaid) >= 15
  expect were_repaid.count(is_repaid => not is_repaid) >= 5
}

test "a screen of any size shows all of the lines or none, and y works just if it shows them" (
  seed: u64,
) {
  var rng = random.new(seed)
  text = drawn_family(rng.next()).text()
  before = drawn_question(text, edit rng, drawn_start(edit rng, three_weeks))
  miss = rng.choice(listed_misses(before)) else return
  columns = rng.below(128)
  for rows in 0..=24 {
    lines = shown_lines(before, miss, (columns, rows))
    var pressed = looking_at(before, miss)
    _ = frame_after(edit pressed, "sy", (columns, rows))
    expect pressed.to_record == if lines.is_empty() { none } else { miss }
    if lines.is_empty() { continue }

    after = ask("{text}\n{lines.join("\n")}", year: before.year)
    expect added_moves(before, after) == promised_moves(before, miss)
  }
}

test "a window that's too small for the lines says so" {
  app = ask(school_and_work, 9, :nights, only: "Ava")
  miss = near_miss_on(app, "2027-02-13")
  screen = near_miss_frame(app, miss, "s", (40, 12)).text()
  expect screen.contains("Make the window larger") and not screen.contains("swap Agreed")
}

// Returns whether the file allows these names. If it does, the lines have to read back.
fn allows(household: Str, child: Str) -> Bool {
  text = """
    household Dana
    household {household}
    arrangement A | {child}
    usual Lives here | always | home
    rotation Visit | Wed 15:00 to 08:00 | {household} in odd years
    """
  var app = ask(text, 7, :nights, year: span("2027-03-01", "2027-03-15")) catch _ { return false }
  miss = listed_misses(app)[0]
  expect app.repayment(miss) is not none
  _ = agree(edit app, text, miss)
  true
}

test allows {
  "Rob", "Ava"                            => true
  "in odd years", "Ava in odd years"      => true
  "Rob\u{a0}B", "Zoe\u{308} 👨\u{200d}👧" => true
  "Rob", "می\u{200c}نا"                   => true
  "Dana in odd years", "Ava"              => false
  "Dana In Even Years", "Ava"             => false
  "Rob\tB", "Ava"                         => false
  "Rob", "Ava\tRose"                      => false
  "Rob", "Ava\x1b"                        => false
  "Rob", "Ava\u{200f}"                    => false
}

test "writing down a near miss as it's shown makes its stretch work, and costs no other" {
  var app = ask(example_rules, each(3, 5, 18), :nights)
  app.screen = :swap
  var tried = 0
  for month in app.year.months() {
    app.go_to_month(month)
    for index, finding in app.month_findings() {
      :near_miss(miss) = finding else continue
      app.select(index)
      lines = swap_rows(frame_after(edit app, "", (120, 40))).join("\n")

      agreed = family_file.parse(example_rules + lines)
      offers = app.outing.offers(agreed.schedules(app.year), app.year, agreed.daytime)
      expect offers.has(miss.stretch) and app.stretches().all(stretch => offers.has(stretch))
      tried += 1
    }
  }

  expect tried > 0
}

// Copies the lines for the first near miss for eight nights from a screen of 80 by 24. Returns the
// year's screen once they're in the file.
fn year_with_copied_lines(text: Str) -> Text {
  var before = ask(text, 8, :nights)
  rows = swap_rows(frame_after(edit before, "\rs"))
  var after = ask("{text}\n{rows.join("\n")}", 8, :nights)
  words_on(frame_after(edit after, ""))
}

test "a swap for children with long names can be copied from the screen" {
  text = """
    household Grandma and Grandpa's
    arrangement A | Elizabeth, Frances
    usual Here | always | home
    rotation Midweek | Wed 15:00 to Thu 08:00 | Grandma and Grandpa's
    """
  expect year_with_copied_lines(text).contains("Next Sat 9 Jan 00:00 – Wed 20 Jan 15:00, 11 nights")
}

test "so can a swap that takes a line for each of three children" {
  text = """
    household Dana's
    arrangement A | Ava, Ben, Cleo
    usual Here | always | home
    rotation Midweek | Wed 15:00 to Thu 08:00 | Dana's | for Ava
    rotation Midweek | Wed 17:00 to Thu 08:00 | Dana's | for Ben
    rotation Midweek | Wed 18:00 to Thu 08:00 | Dana's | for Cleo
    """
  expect year_with_copied_lines(text).contains("Next Sat 9 Jan 00:00 – Wed 20 Jan 15:00, 11 nights")
}
