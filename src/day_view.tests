// Compares what a day says with the rules of a drawn file, without going through any schedule.
import ./drawn_files { drawn_family }
import ./family { Family, Rule }
import ./family_file
import ./helpers { span }
import ./placement { Place }

// Returns the highest rules that apply to the person at this minute, and where each puts them.
fn deciding_rules(known: Family, person: Size, minute: Int) -> List<(Rule, Place)> {
  var found = List<(Rule, Place)>()
  for rule in known.rules.filter(each => each.people.has(person)) {
    for occurrence in rule.pattern.occurrences(Span { start: minute, end: minute + 1 }) {
      is_odd = wall.date_of(occurrence.first_day()).year % 2 == 1
      place = (if is_odd { rule.turns.odd_years } else { rule.turns.even_years }) else continue
      found.push((rule, place))
    }
  }

  found.filter(((rule, _)) => found.all(((other, _)) => Int(other.rank) <= Int(rule.rank)))
}

type DayOfSearch = Int where 0 <= it < 21

test "a day names the rules that place each person, and no others" (
  seed: u64,
  offset: DayOfSearch,
) {
  drawn = drawn_family(seed)
  var app = App.new(family_file.parse(drawn.lines.join("\n")), span("2026-12-21", "2027-01-11"))
  app.go_to_day(app.day + offset)

  shown = groups(app)
  expect shown.flat_map(group => group.people).sorted() == app.chosen
  for group in shown {
    for segment in group.segments {
      text = explanation(app, segment.reason).map(run => run.text).join("")
      (reason, _) = text.cut_text("\noverrides")
      for person in group.people {
        for minute in [segment.span.start, segment.span.end - 1] {
          deciding = deciding_rules(drawn.family, person, minute)
          expect reason.count(", line ") == deciding.size
          expect deciding.all(
            ((rule, _)) => reason.contains("{rule.title} ({rule.rank.name}, line {rule.line})")
          )

          first = deciding[0].1
          if deciding.any(((_, place)) => place != first) {
            expect reason.starts_with("unresolved\n")
          } else if first == :home {
            expect reason.starts_with(
              if segment.reason.is_present { "at home: " } else { "in handover: " }
            )
          } else {
            expect reason.starts_with("at {drawn.family.place_name(first)}: ")
          }
        }
      }
    }
  }
}
