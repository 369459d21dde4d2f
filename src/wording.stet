// Puts people, places and rules into words.
import ./family { Family }
import ./placement { Place, Stay }
import ./reasons { Reason }
import ./wall { Span, clock_text, date_of }

// As in "Ava, Ben and Cleo".
pub fn listed(items: [Text]) -> Text {
  if items.size <= 2 { return items.join(" and ") }
  "{items[..items.size - 1].join(", ")} and {items[items.size - 1]}"
}

pub fn names(known: Family, people: [Size]) -> Text {
  listed(people.map(person => known.people[person].name))
}

// As in "at Dana's".
pub fn whereabouts(known: Family, reason: Reason) -> Text {
  match reason.placement {
    :at(:home) => if reason.is_present { "at home" } else { "in handover" }
    :at(place) => "at {known.place_name(place)}"
    :unresolved => "unresolved"
    :no_rule => "placed by no rule"
  }
}

// As in "Christmas (holiday, line 21)".
pub fn rule_name(known: Family, stay: Stay) -> Text {
  rule = known.rule_of(stay)
  "{rule.title} ({rule.rank.name}, line {rule.line})"
}

// As in "Christmas (holiday, line 21) says Dana's".
pub fn rule_says(known: Family, stay: Stay) -> Text {
  "{rule_name(known, stay)} says {known.place_name(stay.place)}"
}

// Returns a line for the family's file that puts these people in this place. Its pieces can be
// joined by spaces or by line breaks, since each but the last ends in a bar or a comma.
pub fn swap_pieces(known: Family, people: [Size], span: Span, place: Place) -> List<Text> {
  start = "{date_of(span.first_day())} {clock_text(span.start_clock())}"
  end = "{wall.weekday_names[wall.weekday_of(span.last_day())][..3]} {clock_text(span.end_clock())}"
  var pieces: List<Text> = ["swap Agreed |", "{start} to {end} |", "{known.place_name(place)} |"]
  for at, person in people {
    (before, after) =
      (if at == 0 { "for " } else { "" }, if at < people.size - 1 { "," } else { "" })
    pieces.push("{before}{known.people[person].name}{after}")
  }

  pieces
}
