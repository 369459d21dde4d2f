// The lemma behind the claim on schedules.
part of family

// The stays have all that these rules say about the person in the window, and nothing else.
spec fn has_rules(stays: [Stay], person: Int, rules: [Rule], window: Span) -> Bool {
  (every stay in stays {
    any rule in rules { is_for(rule, person) and comes_from(stay, rule) }
  })
    and every rule in rules {
      if is_for(rule, person) { has_all_of(stays, rule, window.start, window.end) }
    }
}

proof fn one_more_rule(
  after: [Stay],
  before: [Stay],
  added: [Stay],
  person: Int,
  rules: [Rule],
  rule: Rule,
  window: Span,
) {
  require has_rules(before, person, rules, window)
  require has_all_of(added, rule, window.start, window.end)
    and every stay in added { comes_from(stay, rule) }
  require every stay: Stay {
    after.has(stay) == (before.has(stay) or (added.has(stay) and is_for(rule, person)))
  }

  claim has_rules(after, person, rules + [rule], window)

  prove every stay in before { after.has(stay) }
  prove every stay in added {
    if is_for(rule, person) { after.has(stay) }
  }

  prove every stay in after {
    before.has(stay) or (added.has(stay) and is_for(rule, person))
  }
}
