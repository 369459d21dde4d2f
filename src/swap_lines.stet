// A swap as lines of the family's file: what they say, and how they go on the end of its text.
import ./app { App }
import ./family { Family }
import ./placement { Place }
import ./swaps { Swap }
import ./wall { Span, clock_text, date_of }

// Returns the lines for the night that's asked for, and then for the one in return. People with the
// same hours share a line. A line's pieces can be joined by spaces or by line breaks, since each
// but the last ends in a bar or a comma.
pub fn in_pieces(app: App, asked: Swap, given: Swap?) -> List<List<Text>> {
  var lines = lines_for(app, asked, :home)
  if given is some(swap) { lines += lines_for(app, swap, :household(swap.household)) }
  lines
}

// Returns the same lines as they're saved.
pub fn whole(app: App, asked: Swap, given: Swap?) -> List<Text> {
  in_pieces(app, asked, given).map(pieces => pieces.join(" "))
}

fn lines_for(app: App, swap: Swap, place: Place) -> List<List<Text>> {
  swap.people_by_loan(app.chosen).map((span, people) => line_for(app.family, people, span, place))
}

// Returns a line that puts these people in this place.
fn line_for(known: Family, people: [Size], span: Span, place: Place) -> List<Text> {
  start = "{date_of(span.first_day())} {clock_text(span.start_clock())}"
  end = "{wall.weekday_names[wall.weekday_of(span.last_day())][..3]} {clock_text(span.end_clock())}"
  var pieces: List<Text> = ["swap Agreed |", "{start} to {end} |", "{known.place_name(place)} |"]
  for at, person in people {
    (before, after) =
      (if at == 0 { "for " } else { "" }, if at < people.size - 1 { "," } else { "" })
    pieces.push("{before}{known.people[person].name}{after}")
  }

  pieces
}

// A file's text with more lines at its end, and the number of the first of those.
pub data Extended { text: Text, first_line: Size }

// The new lines end as the file's first line does.
pub fn extended(text: Str, lines: [Text]) -> Extended {
  claim result.text.starts_with(text)

  (first, rest) = text.cut('\n')
  ending: Str = if rest is not none and first.ends_with("\r") { "\r\n" } else { "\n" }
  var longer = Text(text)
  if not text.is_empty() and not text.ends_with("\n") { longer.add(ending) }

  first_line = longer.count("\n") + 1
  for line in lines { longer.add("{line}{ending}") }
  Extended { text: longer, first_line }
}
