// Puts people, places and rules into words.
import ./family { Family }
import ./placement { Stay }
import ./reasons { Reason }

// As in "Ava, Ben and Cleo".
pub fn listed(items: [Text]) -> Text {
  if items.size <= 2 { return items.join(" and ") }
  "{items[..items.size - 1].join(", ")} and {items[items.size - 1]}"
}

pub fn names(known: Family, people: [Size]) -> Text {
  listed(people.map(person => known.people[person].name))
}

// As in "at Dana's".
pub fn whereabouts(known: Family, reason: Reason) -> Text {
  match reason.placement {
    :at(:home) => if reason.is_present { "at home" } else { "in handover" }
    :at(place) => "at {known.place_name(place)}"
    :unresolved => "unresolved"
    :no_rule => "placed by no rule"
  }
}

// As in "Christmas (holiday, line 21)".
pub fn rule_name(known: Family, stay: Stay) -> Text {
  rule = known.rule_of(stay)
  "{rule.title} ({rule.rank.name}, line {rule.line})"
}

// As in "Christmas (holiday, line 21) says Dana's".
pub fn rule_says(known: Family, stay: Stay) -> Text {
  "{rule_name(known, stay)} says {known.place_name(stay.place)}"
}
