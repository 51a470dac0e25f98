// Why the changes that a pruning calls for force its outcome.

part of verdict

spec fn changes_for(all: [Need], pricing: Pricing) -> [Change] {
  if all.size == 0 { return [] }
  need = all[all.size - 1]
  before = changes_for(all[..all.size - 1], pricing)
  if not takes_a_change(need, pricing) { return before }
  before + [Change { name: need.fact.name, to: need.wanted, cost: need.fact.cost else 0 }]
}

proof fn changes_join(a: [Need], b: [Need], pricing: Pricing) {
  claim changes_for(a + b, pricing) == changes_for(a, pricing) + changes_for(b, pricing)

  if b.size > 0 { changes_join(a, b[..b.size - 1], pricing) }
}

proof fn changes_match_needs(all: [Need], pricing: Pricing) {
  require pricing is not :per_fact
  claim tally_of(answers_for(all, pricing), changes_for(all, pricing)) == tally_for(all, pricing)
  claim every change in changes_for(all, pricing) {
    any need in all {
      need.fact.name == change.name
        and need.wanted == change.to
        and takes_a_change(need, pricing)
        and (need.fact.cost else 0) == change.cost
    }
  }

  claim every need in all {
    not takes_a_change(need, pricing)
      or changes_for(all, pricing).any(change => change.name == need.fact.name)
  }

  if all.size > 0 { changes_match_needs(all[..all.size - 1], pricing) }
}

spec fn alter_their_facts(changes: [Change], rule: Rule) -> Bool {
  every change in changes {
    facts_in(rule).any(fact => fact.name == change.name and fact.truth != change.to)
  }
}

proof fn pruning_is_a_plan(pruning: Pruning, rule: Rule, outcome: Bool) {
  require names_differ(facts_in(rule)), is_sound(pruning, rule, outcome, :per_change)

  spec kept = needs(pruning.rule, outcome)
  spec changes = changes_for(kept, :per_change)
  claim is_a_way_to(outcome, changes, rule)
  claim tally_of([], changes) == as_tally(pruning.price)
  claim alter_their_facts(changes, rule)

  needs_are_of_facts(rule, outcome)
  changes_match_needs(kept, :per_change)

  // No condition is used twice, so no fact is needed both ways.
  prove every a in needs(rule, outcome) {
    every b in needs(rule, outcome) {
      if a.fact.name == b.fact.name { a == b }
    }
  }

  // So the changes leave each fact that's kept just as it's needed.
  prove every need in kept { truth_after(need.fact, changes) == need.wanted }
  prove every world: World {
    if is_possible(world, facts_in(rule), changes) { all_hold(kept, world) }
  }
}

// If a change could be left out, the rest would be a shorter plan that costs no more.
proof fn fewest_changes_are_all_needed(changes: List<Change>, outcome: Bool, rule: Rule) {
  require are_allowed(changes, facts_in(rule)), alter_their_facts(changes, rule)
  require none_has_fewer_changes(changes.size, changes.sum(change => change.cost), outcome, rule)
  claim are_all_needed(changes, outcome, rule)

  // What's left is still allowed, so it can only fail by not forcing the outcome.
  prove every at in 0..changes.size {
    not forces(facts_in(rule), changes.without(at), rule, outcome)
  }
}
