// Compares what a day says with the rules of a drawn file, without going through any schedule.
import ./commitments { Entry }
import ./drawn_files { drawn_busy_family, drawn_family }
import ./family { Family, Rule }
import ./placement { Place }
import ./questions { ask, three_weeks }

// Returns the highest rules that apply to the person at this minute, and where each puts them.
fn deciding_rules(known: Family, person: Size, minute: Int) -> List<(Rule, Place)> {
  var found = List<(Rule, Place)>()
  for rule in known.rules.filter(each => each.people.has(person)) {
    for occurrence in rule.pattern.occurrences(Span { start: minute, end: minute + 1 }) {
      is_odd = wall.date_of(occurrence.first_day()).year % 2 == 1
      place = (if is_odd { rule.turns.odd_years } else { rule.turns.even_years }) else continue
      found.push((rule, place))
    }
  }

  found.filter(((rule, _)) => found.all(((other, _)) => Int(other.rank) <= Int(rule.rank)))
}

type DayOfSearch = Int where 0 <= it < 21

test "a day names the rules that place each person, and no others" (
  seed: u64,
  offset: DayOfSearch,
) {
  drawn = drawn_family(seed)
  var app = ask(drawn.text(), year: three_weeks)
  app.go_to_day(app.day + offset)

  shown = groups(app)
  expect shown.flat_map(group => group.people).sorted() == app.chosen
  for group in shown {
    for segment in group.segments {
      text = explanation(app, segment.reason).map(run => run.text).join("")
      (reason, _) = text.cut_text("\noverrides")
      for person in group.people {
        for minute in [segment.span.start, segment.span.end - 1] {
          deciding = deciding_rules(drawn.family, person, minute)
          expect reason.count(", line ") == deciding.size
          expect deciding.all(
            ((rule, _)) => reason.contains("{rule.title} ({rule.rank.name}, line {rule.line})")
          )

          first = deciding[0].1
          if deciding.any(((_, place)) => place != first) {
            expect reason.starts_with("unresolved\n")
          } else if first == :home {
            expect reason.starts_with(
              if segment.reason.is_present { "at home: " } else { "in handover: " }
            )
          } else {
            expect reason.starts_with("at {drawn.family.place_name(first)}: ")
          }
        }
      }
    }
  }
}

fn lines_at(entries: [Entry], person: Size, minute: Int) -> List<Size> {
  entries
    .filter(entry => entry.people.has(person))
    .filter(
      entry => not entry.pattern.occurrences(Span { start: minute, end: minute + 1 }).is_empty()
    )
    .map(entry => entry.line)
}

// Returns what the day should say of the person's commitments at this minute.
fn statements(known: Family, person: Size, minute: Int) -> List<Text> {
  known.commitments.flat_map(commitment => {
    (name, off_lines) = (commitment.name, lines_at(commitment.off, person, minute))
    lines_at(commitment.busy, person, minute).flat_map(line => {
      if off_lines.is_empty() { return ["busy with {name} (line {line})"] }
      off_lines.map(off => "let off {name} (line {off} lifts line {line})")
    })
  })
}

test "a day names each person's busy and off lines, and agrees with the search" (
  seed: u64,
  offset: DayOfSearch,
) {
  drawn = drawn_busy_family(seed)
  var app = ask(drawn.text(), year: three_weeks)
  app.go_to_day(app.day + offset)

  day = wall.whole_days(app.day, app.day)
  for group in groups(app) {
    edges = group.bookings.flat_map(each => [
      each.span.start - 1,
      each.span.start,
      each.span.end - 1,
      each.span.end,
    ])
    hours = List.filled_by(24, hour => day.start + hour * 60) + [day.end - 1]
    for minute in (edges + hours).filter(each => day.has(each)) {
      shown = group.bookings
        .filter(booking => booking.span.has(minute))
        .map(booking => booking_runs(booking).map(run => run.text).join(""))
      for person in group.people {
        expect shown.sorted() == statements(drawn.family, person, minute).sorted()
        expect shown.any(text => text.starts_with("busy"))
          == app.schedules[person].busy.any(time => time.has(minute))
      }
    }
  }
}
