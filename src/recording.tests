// These tests press y in the real main, on a simulated machine.
import file_details
import random
import server/scenarios { HostProcess, main_host }
import ./drawn_files { drawn_busy_family }
import ./helpers { down, minute, school_and_work }
import ./machine {
  family_text, on_machine, press, refusal, save_family, select, set_clock, start, using,
}
import ./questions { drawn_question, drawn_start, usual_year }
import ./wall { Span }

fn set_mode(mode: Int) {
  main_host().run_function(() => file_details.chmod("family.txt", mode) catch e { panic("{e}") })
}

const nine_lines = "{school_and_work}\n"

// Looks for nine nights with Ava alone, and opens February.
const february = "2+++++++\r]"

const february_swap = """
  swap Agreed | 2027-02-13 12:00 to Sun 18:00 | home | for Ava
  swap Agreed | 2027-02-06 12:00 to Sun 12:00 | Dana's | for Ava

  """

test "y adds the swap with its night in return, once, and says where until the next key"
    with scenarios {
  using(nine_lines, program => {
    expect press(program, "{february}s").contains("press y to add this to your file")
    screen = press(program, "y")
    expect family_text() == nine_lines + february_swap
    expect screen.contains("February 2027 The swap was added to your file from line 10.")
    expect screen.contains("● Sat 13 Feb 12:30 – Mon 22 Feb 08:30")
    expect not screen.contains("near miss")
    expect screen.contains("1✓Ava 2 Sam Needs 9 nights") and screen.contains("Commitments count")
    expect press(program, "") == screen

    expect press(program, "y")
      == screen.replace(" The swap was added to your file from line 10.", "")
    expect family_text() == nine_lines + february_swap

    day = press(program, helpers.left.repeat(7) + "\r")
    expect day.contains("Sat 6 Feb 2027")
    expect day.contains("12:00–24:00 at Dana's: Agreed (swap, line 11)")
  })
}

test "one swap is added after another" with scenarios {
  using(nine_lines, program => {
    expect press(program, "2\r{down}sy").contains("added to your file from line 10.")
    screen = press(program, "{down}{down}sy")
    expect screen.contains("added to your file from line 12.")
    expect family_text().lines()[9..].map(line => line.words().list()[3])
      == ["2027-01-16", "2027-01-18", "2027-01-30", "2027-02-01"]
    expect screen.count(" ● ") == 5  // One is in the legend.
    for start in ["Sat 9 Jan 00:00", "Sat 16 Jan 12:30", "Fri 22 Jan 15:00", "Sat 30 Jan 12:30"] {
      expect screen.contains(" ● {start} – ")
    }

    expect not screen.contains("near miss")
  })
}

test "the example in README.md runs as it's shown" with scenarios {
  using(helpers.example_text, program => {
    month = press(program, "+b{down}{down}\r")
    expect month.contains("March 2027 Mo Tu We Th Fr Sa Su ◇ Thu 4 Mar 13:30 – Sun 7 Mar 18:00")
    expect month.contains("Swap the night of Thu 4 Mar with Marisol's")
    expect press(program, "s").contains(
      "swap Agreed | 2027-03-04 12:00 to Fri 16:00 | home | for Eli, Fay swap Agreed | 2027-02-20 12:00 to Sun 18:00 | Marisol's | for Eli, Fay"
    )

    added = press(program, "y")
    expect added.contains("The swap was added to your file from line 64.")
    expect added.contains("● Thu 4 Mar 13:30 – Sun 7 Mar 18:00")
    expect press(program, "\r").contains("13:30–24:00 at home: Agreed (swap, line 64)")
  })
}

test "commitments stay set aside after y" with scenarios {
  using(helpers.example_text, program => {
    screen = press(program, "+b\r]]sy")
    expect family_text() == helpers.example_text + """
      swap Agreed | 2027-03-04 12:00 to Fri 16:00 | home | for Eli, Fay
      swap Agreed | 2027-02-20 12:00 to Sun 18:00 | Marisol's | for Eli, Fay

      """
    expect screen.contains("● Thu 4 Mar 13:30 – Sun 7 Mar 18:00")
    expect screen.contains("Commitments are set aside") and not screen.contains("…")
  })
}

test "a swap with no night in return is one line" with scenarios {
  text = "{nine_lines.lines()[..2].join("\n")}\nusual Lives there | always | Dana's\n"
  using(text, program => {
    expect press(program, "-\rsy").contains("added to your file from line 4.")
    expect family_text() == "{text}swap Agreed | 2027-01-09 12:00 to Sun 12:00 | home | for Ava\n"
  })
}

test "a last line with no line break keeps to itself" with scenarios {
  using("{nine_lines}# the end", program => {
    expect press(program, "{february}sy").contains("added to your file from line 11.")
    expect family_text() == "{nine_lines}# the end\n{february_swap}"
  })
}

test "the lines end in CR LF if the file's do" with scenarios {
  using(nine_lines.replace("\n", "\r\n"), program => {
    expect press(program, "{february}sy").contains("added to your file from line 10.")
    expect family_text() == (nine_lines + february_swap).replace("\n", "\r\n")
  })
}

test "y does nothing unless the lines are shown" with scenarios {
  keys = each("", "\r\r", february, "{february}sw", "{february}sb")
  using(nine_lines, program => {
    screen = press(program, keys)
    expect press(program, "y") == screen and family_text() == nine_lines
  })
}

test "a read-only file is left as it was, even by root" with scenarios {
  is_root = each(false, true)
  using(nine_lines, program => {
    set_mode(0o444)
    main_host().edit_disk((edit disk) => disk.ignores_modes = is_root)
    screen = press(program, "{february}sy")
    expect screen.contains("The swap wasn't added: family.txt: it's read-only")
    expect screen.contains("◇ Sat 13 Feb 12:30 – Mon 22 Feb 08:30 near miss")
    expect family_text() == nine_lines

    set_mode(0o600)
    expect press(program, "sy").contains("added to your file from line 10.")
  })
}

test "a file that has gone isn't made again" with scenarios {
  using(nine_lines, program => {
    scenarios.remove_file("family.txt")
    expect press(program, "{february}sy")
      .contains("The swap wasn't added: family.txt: no such file")
    expect scenarios.read_file("family.txt") is none
  })
}

test "a line that takes several rows is added as one, and only if the rows fit" with scenarios {
  using(nine_lines, program => {
    program.resize(40, 12)
    expect not press(program, "{february}sy").contains("swap Agreed")
    expect family_text() == nine_lines

    program.resize(40, 24)
    expect press(program, "").contains("for Ava")
    _ = press(program, "y")
    expect family_text() == nine_lines + february_swap
  })
}

test "a disk with room for only one of the lines gets neither" with scenarios {
  using(nine_lines, program => {
    main_host().edit_disk((edit disk) => disk.max_file_size = nine_lines.size + 70)
    expect press(program, "{february}sy")
      .contains("The swap wasn't added: family.txt: it's too large")
    expect family_text() == nine_lines
  })
}

// Presses y on a disk that fails after this many calls, and then cuts the power.
fn outcome_with_fault(calls: Int, fails_again: Bool) -> Text {
  save_family(nine_lines)
  main_host().run_function(() => io.sync_tree(".") catch e { panic("{e}") })
  program = start()
  _ = press(program, "{february}s")
  main_host().edit_disk(
    (edit disk) => disk.failing_calls = if fails_again { [calls, 0, 0, 0] } else { [calls] }
  )
  screen = press(program, "y")
  expect program.exit_code() is none
  main_host().edit_disk((edit disk) => disk.failing_calls = [])
  seen = family_text()
  scenarios.power_loss()

  for text in [seen, family_text()] {
    expect text == nine_lines or text == nine_lines + february_swap
    if screen.contains("was added") { expect text != nine_lines }
    if screen.contains("wasn't added") { expect text == nine_lines }
  }

  outcomes: List<Text> = ["was added", "wasn't added", "may not be saved"]
  outcomes.first_where(words => screen.contains(words)) else panic("it says nothing")
}

test "wherever the disk fails, the swap is whole or absent, and the screen is truthful"
    with scenarios {
  fails_again = each(false, true)
  on_machine("", () => {
    outcomes = List.filled_by(60, calls => outcome_with_fault(calls, fails_again))
    expect Set.of(outcomes).size == 3 and outcomes[59] == "was added"
  })
}

test "wherever the power fails, the swap is whole or absent" with scenarios {
  changes = each(0..12)
  using(nine_lines, program => {
    main_host().edit_disk((edit disk) => disk.power_loss_after = changes)
    screen = press(program, "{february}sy")
    main_host().edit_disk((edit disk) => disk.restart(each(0..5)))
    expect family_text() == nine_lines + february_swap
      or (family_text() == nine_lines and not screen.contains("was added"))
  })
}

// Saves this file while February's lines are shown, and presses y. Returns whether they were added.
fn is_added_after_edit(program: HostProcess, edited: Str) -> Bool {
  _ = press(program, "{february}s")
  save_family(edited)
  screen = press(program, "y")
  if family_text() == edited {
    expect screen.contains("The swap wasn't added: your file has changed. Press r")
    return false
  }

  expect family_text() == edited + february_swap
  expect screen.contains("added to your file from line {edited.lines().size + 1}.")
  true
}

test "edits that haven't been read are kept, and the swap follows them" with scenarios {
  edited = each(
    "{nine_lines}# Dana said yes.\n",
    "household Rob's\narrangement New | Ben\nusual Here | always | home\n{nine_lines}",
    "{nine_lines}busy Dentist | 2027-03-10 16:00 to 17:00 | for Ava\n",
    // The trip is a little longer.
    "{nine_lines}off School | 2027-02-22 08:30 to 12:00\n",
    // Thursday 11 February would now be the fairest night, but that's not the one that was agreed.
    "{nine_lines}off School | Feb 12\n",
  )
  using(nine_lines, program => {
    expect is_added_after_edit(program, edited)
    expect not press(program, "").contains("near miss")
  })
}

test "the swap isn't added if such an edit means that it would make no trip, or cost one"
    with scenarios {
  edited = each(
    // The night in return is now agreed time, or part of an offered stretch.
    "{nine_lines}swap Agreed | 2027-01-30 12:00 to Sun 18:00 | home | for Ava\n",
    "{nine_lines}off School | Feb 1 to Feb 12\n",
    // The trip is spoiled, or it's no longer Dana's night.
    "{nine_lines}busy Dentist | Feb 17 | for Ava\n",
    "{nine_lines}busy Dentist | 2027-02-22 08:15 to 08:30 | for Ava\n",
    nine_lines.replace("Dana's", "Rob's"),
    nine_lines + february_swap,
  )
  using(nine_lines, program => { expect not is_added_after_edit(program, edited) })
}

test "nor is it added for a trip that's gone, though the same night still makes another"
    with scenarios {
  text = "{nine_lines}busy Football | Sat 17:00 to 19:00 | for Ava\n"
  edited = "{text}busy Tournament | 2027-01-17 | for Ava\n"
  using(text, program => {
    _ = press(program, "2h++\r")
    select(program, "Sat 16 Jan 19:00 – Mon 18 Jan 08:30")
    _ = press(program, "s")
    save_family(edited)
    screen = press(program, "y")
    expect family_text() == edited
    expect screen.contains("The swap wasn't added: your file has changed. Press r")

    reloaded = press(program, "r")
    expect reloaded.contains("◇ Sat 16 Jan 12:30 – 17:00 near miss") and reloaded.contains(" 17· ")
  })
}

test "a trip that an edit has shortened has to be seen again, though the outing would still fit"
    with scenarios {
  edited = "{nine_lines}busy Party | 2027-02-13 12:00 to 15:00 | for Ava\n"
  using(nine_lines, program => {
    expect not is_added_after_edit(program, edited)
    expect press(program, "r").contains("◇ Sat 13 Feb 15:00 – Mon 22 Feb 08:30 near miss")
    _ = press(program, "sy")
    expect family_text() == edited + february_swap
  })
}

test "a mistyped line stops y until it's mended, whether or not r has tried to read it"
    with scenarios {
  mistyped = "{nine_lines}swap Agreed | 2027-01-30 12:00 to Sun 18:00 | home | for Eva\n"
  using(nine_lines, program => {
    _ = press(program, "{february}s")
    save_family(mistyped)
    screen = press(program, each("y", "rsy"))
    expect family_text() == mistyped
    expect screen.contains("wasn't added: family.txt: line 10: 'Eva' isn't in an arrangement")
    expect not screen.contains("Press r")

    mended = mistyped.replace("Eva", "Ava")
    save_family(mended)
    _ = press(program, "rsy")
    expect family_text() == mended + """
      swap Agreed | 2027-02-13 12:00 to Sun 18:00 | home | for Ava
      swap Agreed | 2027-03-05 12:00 to Sat 12:00 | Dana's | for Ava

      """
  })
}

// The example family's March is crowded, and after r the mistake is on the screen twice.
test "whatever would stop the program from starting stops y, which shows the same words whole"
    with scenarios {
  text = helpers.example_text
  edited = each(
    "",
    "{text}usual\n",
    "nonsense\n{text}usual\n",
    "{text}busy Piano | Tue 4:00 to 5:00 | for Ava\n",
    "{text}off Piano | Feb 15\n",
    "{text}rotation Week | Wed 15:00 to Wed 18:00 every 2 weeks from 2027-01-06 | home\n",
    // The new lines would be read as the rest of these.
    "{text}swap Other | 2027-05-01 | home | for Ava,",
    "{text}swap Other | 2027-05-01 | home | for Ava,\n",
    "{text}swap Other | 2027-05-01 |\n",
  )
  using(text, program => {
    _ = press(program, each("+b\r]]s", "-\r]]s"))
    save_family(edited)
    reason = refusal()
    screen = press(program, each("y", "rsy"))
    expect family_text() == edited
    expect screen.contains("The swap wasn't added: {reason} Mo Tu We")
    expect screen.ends_with("r reload q quit")
  })
}

const time_has_passed = "The swap wasn't added: time has passed. Press r"

test "a night that has begun can be given in the minute that it's offered, and no later"
    with scenarios {
  is_late = each(false, true)
  asked = "swap Agreed | 2027-01-16 12:00 to Sun 18:00 | home | for Ava\n"
  given = "swap Agreed | 2027-01-09 23:59 to Sun 12:00 | Dana's | for Ava\n"
  using(nine_lines, now: minute("2027-01-09 23:59"), program => {
    expect press(program, "2\rs").contains(given.trim())
    if not is_late {
      _ = press(program, "y")
      expect family_text() == nine_lines + asked + given
      return
    }

    set_clock(minute("2027-01-10 00:01"))
    screen = press(program, "y")
    expect family_text() == nine_lines and screen.contains(time_has_passed)
    expect press(program, "r").contains("You could give Mon 18 Jan in return.")
    expect press(program, "sy").contains("added to your file from line 10.")
    expect family_text()
      == "{nine_lines}{asked}swap Agreed | 2027-01-18 12:00 to Tue 12:00 | Dana's | for Ava\n"
  })
}

test "a trip that has begun needs room for the outing in what's left of it" with scenarios {
  (clock, has_room) = each(("20:00", true), ("20:01", false))
  using(nine_lines, now: minute("2027-01-09 14:00"), program => {
    _ = press(program, "2b+++++\r")
    select(program, "Sat 9 Jan 14:00 – Sat 16 Jan 12:00")
    _ = press(program, "s")
    set_clock(minute("2027-01-09 {clock}"))
    screen = press(program, "y")
    expect family_text().lines().size == if has_room { 11 } else { 9 }
    expect screen.contains(if has_room { "The swap was added" } else { time_has_passed })
  })
}

test "that room is measured by the daytime that the file has by then" with scenarios {
  (evening, has_room) = each(("19:30", true), ("19:29", false))
  using(nine_lines, now: minute("2027-01-09 14:00"), program => {
    _ = press(program, "2b+++++\r")
    select(program, "Sat 9 Jan 14:00 – Sat 16 Jan 12:00")
    _ = press(program, "s")
    save_family("{nine_lines}daytime 08:00 to {evening}\n")
    set_clock(minute("2027-01-09 19:30"))
    expect press(program, "y")
      .contains(if has_room { "The swap was added" } else { time_has_passed })
  })
}

test "with --from, the clock plays no part" with scenarios {
  using(nine_lines, program => {
    _ = press(program, "{february}s")
    set_clock(minute("2030-01-01"))
    _ = press(program, "y")
    expect family_text() == nine_lines + february_swap
  })
}

test "two copies that add swaps at once lose nothing, and each says what it did" with scenarios {
  using(nine_lines, first => {
    second = start()
    _ = press(first, "{february}s")
    _ = press(second, "2\r{down}s")
    first.type_text("y")
    second.type_text("y")

    var added = List<(Int, Text)>()
    january_swap = """
      swap Agreed | 2027-01-16 12:00 to Sun 18:00 | home | for Ava
      swap Agreed | 2027-01-18 12:00 to Tue 12:00 | Dana's | for Ava

      """
    for (program, lines) in [(first, february_swap), (second, january_swap)] {
      screen = press(program, "")
      line =
        [10, 12].first_where(number => screen.contains("added to your file from line {number}."))
      if line is some(number) {
        added.push((number, lines))
      } else {
        expect screen.contains("wasn't added")
      }
    }

    expect not added.is_empty()
    expect family_text() == nine_lines + added.sorted().map(((_, lines)) => lines).join("")
    second.signal(:kill)
  })
}

// A drawn file, a drawn question, and one of the first month's near misses.
data DrawnSwap { text: Text, app: App, miss: NearMiss }

fn drawn_swap(edit rng: random.Rng, year: Span) -> DrawnSwap {
  loop {
    text = drawn_busy_family(rng.next()).text() + "\n"
    app = drawn_question(text, edit rng, year)
    listed = app.month_findings().filter(finding => finding is :near_miss(_))
    if rng.choice(listed) is some(:near_miss(miss)) { return DrawnSwap { text, app, miss } }
  }
}

// Returns the keys that put the same question to the program, and show the near miss's lines.
fn DrawnSwap.keys(self) -> Text {
  var keys = ""
  for person in 0..@app.family.people.size {
    if not @app.chosen.has(person) { keys.add("{person + 1}") }
  }

  if not @app.counts_commitments { keys.add("b") }

  // The program opens with 2 nights, so after the minus it's counted up from 1.
  keys.add("{@app.outing.unit.name[..1]}-{"+".repeat(@app.outing.count - 1)}")
  row = @app.month_findings().find(:near_miss(@miss)) else panic("it's listed")
  "{keys}\r{down.repeat(row)}s"
}

fn DrawnSwap.lines(self) -> Text {
  swap_lines.whole(@app, @miss.swap, @app.repayment(@miss)).map(line => "{line}\n").join("")
}

// Saves this file while the lines are shown, and presses y. Returns whether they were added, and
// expects this reason if they weren't.
fn DrawnSwap.is_added(self, program: HostProcess, edited: Str, reason: Str) -> Bool {
  save_family(edited)
  screen = press(program, "y")
  program.signal(:kill)
  if family_text() == edited {
    expect screen.contains("The swap wasn't added: {reason}. Press r")
    return false
  }

  expect family_text() == edited + @lines() and screen.contains("The swap was added")
  true
}

// The edit takes up some of one person's time, in the trip or just beside it.
fn is_added_after_drawn_edit(seed: u64) -> Bool {
  var rng = random.new(seed)
  drawn = drawn_swap(edit rng, usual_year)
  (family, trip) = (drawn.app.family, drawn.miss.stretch)
  length = [1, 60, 1200][rng.below(3)]
  inside = trip.start + rng.below(trip.end - trip.start)
  first =
    [trip.start - length, trip.start - length + 1, inside, trip.end - 1, trip.end][rng.below(5)]
  taken = Span { start: first, end: first + length }
  when = "{wall.date_of(taken.first_day())} {wall.clock_text(taken.start_clock())} to {wall.clock_text(taken.end_clock())}"
  (person, is_busy) = (rng.below(family.people.size), rng.below(2) == 0)
  who = "for {family.people[person].name}"
  edited = drawn.text
    + if is_busy {
      "busy Party | {when} | {who}\n"
    } else {
      "place Zoo\nexception Party | {when} | Zoo | {who}\n"
    }

  save_family(drawn.text)
  program = start()
  _ = press(program, drawn.keys())
  is_added = drawn.is_added(program, edited, "your file has changed")

  // A commitment can cost the trip its time, but can't spoil the swap in any other way.
  if is_busy {
    counts = drawn.app.counts_commitments and drawn.app.chosen.has(person)
    expect is_added == not (counts and taken.overlaps(trip))
  }

  if is_added {
    var after = copy drawn.app
    after.reload(family_file.parse(family_text()), after.year)
    expect after.stretches().any(stretch => stretch.contains(trip))
  }

  is_added
}

test "after any such edit, a swap that's added makes every minute of the trip that was selected" (
  seed: u64,
) with scenarios {
  on_machine("", () => { _ = is_added_after_drawn_edit(seed) })
}

test "the drawn edits stop some swaps, and not others" with scenarios {
  on_machine("", () => {
    were_added = List.filled_by(20, seed => is_added_after_drawn_edit(u64(seed)))
    expect 4 <= were_added.count(is_added => is_added) <= 16
  })
}

// The clock moves on, or even back, while the lines are shown.
fn is_added_at_drawn_time(seed: u64) -> Bool {
  var rng = random.new(seed)
  year = drawn_start(edit rng, usual_year)
  drawn = drawn_swap(edit rng, year)
  (trip, agreed) = (drawn.miss.stretch, family_file.parse(drawn.text + drawn.lines()))
  starts = agreed.rules[drawn.app.family.rules.size..]
    .flat_map(rule => rule.pattern.occurrences(year))
    .map(span => span.start)
  first = starts.min() else panic("a swap has a line")
  inside = trip.start + rng.below(trip.end - trip.start)
  now = [year.start - 60, first, first + 1, inside, min(inside, first), trip.end][rng.below(6)]

  save_family(drawn.text)
  program = start(year.start)
  _ = press(program, drawn.keys())
  set_clock(now)
  is_added = drawn.is_added(program, drawn.text, "time has passed")

  // A search that starts now, with the lines in the file, says whether the trip would work.
  var after = copy drawn.app
  after.reload(agreed, Span { start: now, end: max(now, year.end) + 1 })
  expect is_added == (now <= first and after.stretches().any(stretch => stretch.overlaps(trip)))
  is_added
}

test "at any time, a swap is added just if its lines are still to come and its trip would work" (
  seed: u64,
) with scenarios {
  on_machine("", () => { _ = is_added_at_drawn_time(seed) })
}

test "the drawn times stop some swaps, and not others" with scenarios {
  on_machine("", () => {
    were_added = List.filled_by(20, seed => is_added_at_drawn_time(u64(seed)))
    expect 4 <= were_added.count(is_added => is_added) <= 16
  })
}
