// Why the package's lists are in the rule's order, and name no fact twice.

part of verdict

proof fn lists_join_in_order(a: [Text], a_facts: [Fact], b: [Text], b_facts: [Fact]) {
  require names_differ(a_facts + b_facts)
  require are_listed_in_order(a, a_facts), are_listed_in_order(b, b_facts)
  claim are_listed_in_order(a + b, a_facts + b_facts)

  spec a_names = a_facts.map(fact => fact.name)
  spec b_names = b_facts.map(fact => fact.name)
  filter_same(a_names, name => (a + b).has(name), name => a.has(name))
  filter_same(b_names, name => (a + b).has(name), name => b.has(name))
}

spec fn names_where(all: [Need], is_listed: fn(Need) -> Bool) -> [Text] {
  all.filter(is_listed).map(need => need.fact.name)
}

// Whichever of a pruning's facts are listed, they're in the rule's order.
proof fn kept_names_are_in_order(
  pruned: Rule,
  rule: Rule,
  outcome: Bool,
  is_listed: fn(Need) -> Bool,
) {
  require names_differ(facts_in(rule)), is_pruned_from(pruned, rule, outcome)
  claim are_listed_in_order(names_where(needs(pruned, outcome), is_listed), facts_in(rule))

  if rule is :negated(inner) and pruned is :negated(kept) {
    kept_names_are_in_order(kept, inner, not outcome, is_listed)
  } else if rule is :group(_, parts) and pruned is :group(_, kept) {
    kept_parts_are_in_order(kept, parts, parts.size, outcome, is_listed)
  }
}

proof fn kept_parts_are_in_order(
  kept: [Rule],
  parts: [Rule],
  end: Int,
  outcome: Bool,
  is_listed: fn(Need) -> Bool,
) {
  require 0 <= end <= parts.size, are_pruned_from(kept, parts, end, outcome)

  spec facts = parts[..end].flat_map(part => facts_in(part))
  spec names = names_where(kept.flat_map(part => needs(part, outcome)), is_listed)

  require names_differ(facts)

  claim are_listed_in_order(names, facts)

  if kept.size == 0 { return }
  spec earlier_facts = parts[..end - 1].flat_map(part => facts_in(part))
  spec last_facts = facts_in(parts[end - 1])
  if are_pruned_from(kept, parts, end - 1, outcome) {
    kept_parts_are_in_order(kept, parts, end - 1, outcome, is_listed)
    lists_join_in_order(names, earlier_facts, [], last_facts)
  } else {
    last = kept.size - 1
    spec earlier = names_where(kept[..last].flat_map(part => needs(part, outcome)), is_listed)
    spec latest = names_where(needs(kept[last], outcome), is_listed)
    kept_parts_are_in_order(kept[..last], parts, end - 1, outcome, is_listed)
    kept_names_are_in_order(kept[last], parts[end - 1], outcome, is_listed)

    // The last part's names come after all the others.
    prove names == earlier + latest
    lists_join_in_order(earlier, earlier_facts, latest, last_facts)
  }
}

proof fn changes_keep_their_order(all: [Need], pricing: Pricing) {
  claim changes_for(all, pricing).map(change => change.name)
    == names_where(all, need => takes_a_change(need, pricing))

  if all.size > 0 { changes_keep_their_order(all[..all.size - 1], pricing) }
}

proof fn changes_are_in_order(pruned: Rule, rule: Rule, outcome: Bool, pricing: Pricing) {
  require names_differ(facts_in(rule)), is_pruned_from(pruned, rule, outcome)

  spec changes = changes_for(needs(pruned, outcome), pricing)
  claim are_listed_in_order(changes.map(change => change.name), facts_in(rule))

  changes_keep_their_order(needs(pruned, outcome), pricing)
  kept_names_are_in_order(pruned, rule, outcome, need => takes_a_change(need, pricing))
}

proof fn answers_are_in_order(pruned: Rule, rule: Rule, outcome: Bool, pricing: Pricing) {
  require names_differ(facts_in(rule)), is_pruned_from(pruned, rule, outcome)

  spec answers = answers_for(needs(pruned, outcome), pricing)
  claim are_listed_in_order(answers.map(answer => answer.name), facts_in(rule))

  kept_names_are_in_order(pruned, rule, outcome, need => takes_an_answer(need.fact, pricing))
}

proof fn open_names_are_in_order(rule: Rule) {
  require names_differ(facts_in(rule))
  claim are_listed_in_order(open_names(rule), facts_in(rule))

  match rule {
    :fact(_) => {}
    :negated(inner) => open_names_are_in_order(inner)
    :group(_, parts) => part_names_are_in_order(parts, parts.size)
  }
}

proof fn part_names_are_in_order(parts: [Rule], end: Int) {
  require 0 <= end <= parts.size

  spec facts = parts[..end].flat_map(part => facts_in(part))

  require names_differ(facts)

  claim are_listed_in_order(parts[..end].flat_map(part => open_names(part)), facts)

  if end == 0 { return }
  last = end - 1
  spec earlier_facts = parts[..last].flat_map(part => facts_in(part))
  spec earlier = parts[..last].flat_map(part => open_names(part))
  part_names_are_in_order(parts, last)
  open_names_are_in_order(parts[last])
  lists_join_in_order(earlier, earlier_facts, open_names(parts[last]), facts_in(parts[last]))
}
