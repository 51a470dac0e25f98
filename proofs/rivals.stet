// Why no other plan or reason beats the search's. Whatever forces an outcome gives it even in the
// worst world that it allows, and the search is no dearer than that world's bill.

part of verdict

// The world in which the needs in `secured` hold, and all the others fail.
spec fn worst_world(all: [Need], secured: [Need]) -> World {
  World {
    true_names: all.filter(need => secured.has(need) == need.wanted).map(need => need.fact.name),
  }
}

proof fn only_secured_needs_hold(rule: Rule, outcome: Bool, secured: [Need]) {
  require names_differ(facts_in(rule))

  spec all = needs(rule, outcome)
  claim every need in all { holds(need, worst_world(all, secured)) == secured.has(need) }

  needs_are_of_facts(rule, outcome)
  prove every a in all {
    every b in all {
      if a.fact.name == b.fact.name { a == b }
    }
  }
}

spec fn is_to_one_of(all: [Need], change: Change) -> Bool {
  any need in all { need.fact.name == change.name }
}

spec fn is_about_one_of(all: [Need], answer: Answer) -> Bool {
  any need in all { need.fact.name == answer.name }
}

// The tally of just those answers and changes that are for these needs.
spec fn spent_on(all: [Need], answers: [Answer], changes: [Change]) -> Tally {
  Tally {
    cost: changes.sum(change => if is_to_one_of(all, change) { change.cost } else { 0 }),
    answers: answers.count(answer => is_about_one_of(all, answer)),
    changes: changes.count(change => is_to_one_of(all, change)),
  }
}

// No two facts share a name, so no answer or change is counted twice.
proof fn spending_adds_up(all: [Need], answers: [Answer], changes: [Change]) {
  require names_differ(all.map(need => need.fact)), all.size > 0

  spec last = all.size - 1
  claim spent_on(all, answers, changes)
    == sum_of(spent_on(all[..last], answers, changes), spent_on([all[last]], answers, changes))
}

// No two facts share a name, so no change is billed twice.
proof fn changes_cover_bill(all: [Need], world: World, changes: [Change]) {
  require names_differ(all.map(need => need.fact))
  require every need in all {
    if holds(need, world) and need.fact.truth != need.wanted {
      any change in changes {
        change.name == need.fact.name and change.cost == need.fact.cost
      }
    }
  }

  claim is_at_most(bill(all, world, :per_change), spent_on(all, [], changes))

  if all.size == 0 { return }
  changes_cover_bill(all[..all.size - 1], world, changes)
  spending_adds_up(all, [], changes)
}

proof fn way_is_no_cheaper(changes: [Change], price: Price?, rule: Rule, outcome: Bool) {
  require names_differ(facts_in(rule)), is_cheapest(price, rule, outcome, :per_change)
  require is_a_way_to(outcome, changes, rule)
  claim price is some(found) and is_at_most(as_tally(found), tally_of([], changes))

  spec all = needs(rule, outcome)
  spec secured = all.filter(need => truth_after(need.fact, changes) == need.wanted)
  spec world = worst_world(all, secured)
  needs_are_of_facts(rule, outcome)
  only_secured_needs_hold(rule, outcome, secured)

  // In that world, just the needs that the changes leave met hold.
  prove every need in all {
    holds(need, world) == (truth_after(need.fact, changes) == need.wanted)
  }

  prove is_possible(world, facts_in(rule), changes)
  prove every need in all {
    if holds(need, world) and need.fact.truth != need.wanted {
      any change in changes {
        change.name == need.fact.name and change.cost == need.fact.cost
      }
    }
  }

  prove is_rival(world, rule, outcome, :per_change)
  changes_cover_bill(all, world, changes)
}

proof fn no_way_is_cheaper(price: Price?, rule: Rule, outcome: Bool) {
  require names_differ(facts_in(rule)), is_cheapest(price, rule, outcome, :per_change)
  require (price?.answers else 0) == 0
  claim if price is some(found) {
    none_is_cheaper(found.cost, outcome, rule)
      and none_has_fewer_changes(found.changes, found.cost, outcome, rule)
  } else {
    is_out_of_reach(outcome, rule)
  }

  prove every changes: List<Change> {
    if is_a_way_to(outcome, changes, rule) {
      price is some(found) and is_at_most(as_tally(found), tally_of([], changes))
    }
  } by {
    way_is_no_cheaper(changes, price, rule, outcome)
  }
}

// No two facts share a name, so none is counted twice.
proof fn facts_cover_bill(all: [Need], world: World, facts: [Fact]) {
  require names_differ(all.map(need => need.fact))
  require every need in all {
    if holds(need, world) { facts.has(need.fact) }
  }

  claim bill(all, world, :per_fact).cost <= facts.count(fact => all.any(need => need.fact == fact))

  if all.size > 0 { facts_cover_bill(all[..all.size - 1], world, facts) }
}

proof fn facts_are_no_fewer(facts: [Fact], price: Price?, rule: Rule, outcome: Bool) {
  require names_differ(facts_in(rule)), is_cheapest(price, rule, outcome, :per_fact)
  require are_a_reason(facts, rule, outcome)
  claim price is some(found) and found.cost <= facts.size

  spec all = needs(rule, outcome)
  spec secured = all.filter(need => facts.has(need.fact) and need.fact.truth == need.wanted)
  spec world = worst_world(all, secured)
  needs_are_of_facts(rule, outcome)
  only_secured_needs_hold(rule, outcome, secured)  // Each fact that's left out goes the wrong way.
  prove every need in all {
    holds(need, world) == (facts.has(need.fact) and need.fact.truth == need.wanted)
  }

  prove is_possible(world, facts, [])
  facts_cover_bill(all, world, facts)
}

proof fn no_reason_is_shorter(pruning: Pruning, rule: Rule, outcome: Bool) {
  require names_differ(facts_in(rule)), is_sound(pruning, rule, outcome, :per_fact)
  require is_cheapest(pruning.price, rule, outcome, :per_fact)
  claim none_is_shorter(facts_in(pruning.rule).size, outcome, rule)

  needs_are_of_facts(pruning.rule, outcome)
  prove every facts: List<Fact> {
    if are_a_reason(facts, rule, outcome) { pruning.price.cost <= facts.size }
  } by {
    facts_are_no_fewer(facts, pruning.price, rule, outcome)
  }
}

// Whether a need holds already, or one of these answers or changes is for it.
spec fn is_covered(need: Need, answers: [Answer], changes: [Change]) -> Bool {
  need.fact.truth == need.wanted
    or (need.fact.truth is none and answers.any(answer => answer.name == need.fact.name))
    or changes.any(change => change.name == need.fact.name and change.cost == need.fact.cost)
}

proof fn hope_covers_bill(
  all: [Need],
  world: World,
  answers: [Answer],
  changes: [Change],
  passed_over: Set<Text>,
) {
  require none_is_passed_over(answers, passed_over)
  require names_differ(all.map(need => need.fact))
  require every need in all {
    if holds(need, world) { is_covered(need, answers, changes) }
  }

  claim is_at_most(bill(all, world, :hopeful(passed_over)), spent_on(all, answers, changes))

  if all.size == 0 { return }
  spec earlier = all[..all.size - 1]
  spec last = all[all.size - 1]
  hope_covers_bill(earlier, world, answers, changes, passed_over)
  spending_adds_up(all, answers, changes)
  need_is_paid_for(last, world, answers, changes, passed_over)
}

// A rival may pay for a fact that the search asks about, or ask about one that it changes for free.
// Either swap only makes the rival worse.
proof fn need_is_paid_for(
  need: Need,
  world: World,
  answers: [Answer],
  changes: [Change],
  passed_over: Set<Text>,
) {
  require none_is_passed_over(answers, passed_over)
  require if holds(need, world) { is_covered(need, answers, changes) }
  claim is_at_most(bill([need], world, :hopeful(passed_over)), spent_on([need], answers, changes))
}

proof fn hope_is_no_better(
  answers: [Answer],
  changes: [Change],
  price: Price?,
  rule: Rule,
  outcome: Bool,
  passed_over: Set<Text>,
) {
  require names_differ(facts_in(rule)), is_cheapest(price, rule, outcome, :hopeful(passed_over))
  require could_lead_to(outcome, answers, changes, rule), none_is_passed_over(answers, passed_over)
  claim price is some(found) and is_at_most(as_tally(found), tally_of(answers, changes))

  spec all = needs(rule, outcome)
  spec secured =
    all.filter(need => truth_after(as_answered(need.fact, answers), changes) == need.wanted)
  spec world = worst_world(all, secured)
  needs_are_of_facts(rule, outcome)
  only_secured_needs_hold(rule, outcome, secured)
  prove every need in all {
    holds(need, world) == (truth_after(as_answered(need.fact, answers), changes) == need.wanted)
  }

  prove is_possible(world, facts_in(rule).map(fact => as_answered(fact, answers)), changes)

  // So the rival has paid for, or asked about, each need that holds there and didn't already.
  prove every need in all {
    if holds(need, world) { is_covered(need, answers, changes) }
  }

  prove is_rival(world, rule, outcome, :hopeful(passed_over))
  hope_covers_bill(all, world, answers, changes, passed_over)
}

proof fn no_hope_is_better(price: Price?, rule: Rule, outcome: Bool, passed_over: Set<Text>) {
  require names_differ(facts_in(rule)), is_cheapest(price, rule, outcome, :hopeful(passed_over))
  claim every answers: List<Answer> {
    every changes: List<Change> {
      if could_lead_to(outcome, answers, changes, rule)
          and none_is_passed_over(answers, passed_over) {
        price is some(found) and is_at_most(as_tally(found), tally_of(answers, changes))
      }
    }
  } by {
    hope_is_no_better(answers, changes, price, rule, outcome, passed_over)
  }
}
