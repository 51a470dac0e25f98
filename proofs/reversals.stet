// Why the questions that are left after every helpful change are just those that decide whether an
// outcome can be reached.

part of verdict

spec fn best_fact(need: Need) -> Fact {
  if need.fact.cost is none { need.fact } else { Fact { ..need.fact, truth: need.wanted } }
}

spec fn is_best_case(best: Rule, rule: Rule, outcome: Bool) -> Bool {
  facts_in(best) == needs(rule, outcome).map(need => best_fact(need))
    and every world: World { is_met(best, world) == is_met(rule, world) }
}

proof fn best_cases_join(best: [Rule], parts: [Rule], outcome: Bool) {
  require best.size == parts.size
  require every i, part in parts { is_best_case(best[i], part, outcome) }
  claim best.flat_map(part => facts_in(part))
    == parts.flat_map(part => needs(part, outcome)).map(need => best_fact(need))
  claim every world: World {
    best.count(part => is_met(part, world)) == parts.count(part => is_met(part, world))
  }

  if parts.size > 0 {
    best_cases_join(best[..parts.size - 1], parts[..parts.size - 1], outcome)
  }
}

proof fn best_case_keeps_names(best: Rule, rule: Rule, outcome: Bool) {
  require names_differ(facts_in(rule)), is_best_case(best, rule, outcome)
  claim facts_in(best).map(fact => fact.name) == facts_in(rule).map(fact => fact.name)
  claim names_differ(facts_in(best))

  needs_are_of_facts(rule, outcome)
}

// Meeting more of an outcome's needs never loses it.
proof fn more_help_never_hurts(rule: Rule, outcome: Bool, world: World, better: World) {
  require every need in needs(rule, outcome) {
    if holds(need, world) { holds(need, better) }
  }

  claim if is_met(rule, world) == outcome { is_met(rule, better) == outcome }

  match rule {
    :fact(_) => {}
    :negated(inner) => more_help_never_hurts(inner, not outcome, world, better)
    :group(_, parts) => {
      prove every part in parts {
        if is_met(part, world) == outcome { is_met(part, better) == outcome }
      } by {
        more_help_never_hurts(part, outcome, world, better)
      }
    }
  }
}

// The same world, once every fact that isn't fixed is changed in favor of the outcome.
spec fn improved(world: World, rule: Rule, outcome: Bool) -> World {
  all = needs(rule, outcome)
  worst_world(all, all.filter(need => need.fact.cost is not none or holds(need, world)))
}

spec fn is_improved(better: World, world: World, rule: Rule, outcome: Bool) -> Bool {
  every need in needs(rule, outcome) {
    holds(need, better) == (need.fact.cost is not none or holds(need, world))
  }
}

proof fn improvement_exists(world: World, rule: Rule, outcome: Bool) {
  require names_differ(facts_in(rule))
  claim is_improved(improved(world, rule, outcome), world, rule, outcome)

  spec all = needs(rule, outcome)
  only_secured_needs_hold(
    rule,
    outcome,
    all.filter(need => need.fact.cost is not none or holds(need, world)),
  )
}

proof fn improvement_decides(better: World, world: World, best: Rule, rule: Rule, outcome: Bool) {
  require is_best_case(best, rule, outcome), is_improved(better, world, rule, outcome)
  claim is_possible(better, facts_in(best), []) == is_possible(world, fixed_facts_in(rule), [])
  claim is_within_reach(outcome, rule, world) == (is_met(rule, better) == outcome)

  needs_are_of_facts(rule, outcome)
  prove agree_on(fixed_facts_in(rule), better, world)
  prove every changed: World {
    if agree_on(fixed_facts_in(rule), changed, world) and is_met(rule, changed) == outcome {
      is_met(rule, better) == outcome
    }
  } by {
    more_help_never_hurts(rule, outcome, changed, better)
  }
}

proof fn question_opens_a_way(name: Text, world: World, best: Rule, rule: Rule, outcome: Bool) {
  require is_best_case(best, rule, outcome), hangs_on(name, best, world)
  claim way_hangs_on(name, outcome, rule, world)

  spec other = flipped(world, name)
  improvement_decides(world, world, best, rule, outcome)
  improvement_decides(other, other, best, rule, outcome)
}

proof fn opener_is_a_question(name: Text, world: World, best: Rule, rule: Rule, outcome: Bool) {
  require names_differ(facts_in(rule)), is_best_case(best, rule, outcome)
  require way_hangs_on(name, outcome, rule, world)
  claim could_matter(name, best)

  spec other = flipped(world, name)
  spec better = improved(world, rule, outcome)
  spec other_better = improved(other, rule, outcome)
  improvement_exists(world, rule, outcome)
  improvement_exists(other, rule, outcome)
  improvement_decides(better, world, best, rule, outcome)
  improvement_decides(other_better, other, best, rule, outcome)
  if not open_names(best).has(name) {
    prove every open in open_names(best) { facts_in(best).any(fact => fact.name == open) } by {
      best_case_keeps_names(best, rule, outcome)
      open_names_are_in_order(best)
    }

    open_names_decide(best, better, other_better)
  }

  best_case_keeps_names(best, rule, outcome)
  open_name_matters(best, name)
}

// If the best case is sure to give the outcome, then making every helpful change is a way to it.
proof fn sure_best_case_is_a_way(best: Rule, rule: Rule, outcome: Bool) {
  require names_differ(facts_in(rule)), is_best_case(best, rule, outcome)
  require forces(facts_in(best), [], best, outcome), facts_in(rule).size <= Size.max_items()
  claim not is_out_of_reach(outcome, rule)

  spec all = needs(rule, outcome)
  spec changeable = all.filter(need => need.fact.cost is not none)
  spec changes = changes_for(changeable, :per_change)
  needs_are_of_facts(rule, outcome)
  changes_match_needs(changeable, :per_change)

  prove every need in all { truth_after(need.fact, changes) == best_fact(need).truth }
  prove every world: World {
    if is_possible(world, facts_in(rule), changes) { is_possible(world, facts_in(best), []) }
  }
}

proof fn best_case_rules_out(best: Rule, rule: Rule, outcome: Bool) {
  require names_differ(facts_in(rule)), is_best_case(best, rule, outcome)
  claim is_ruled_out(outcome, rule) == forces(facts_in(best), [], best, not outcome)

  prove every world: World {
    if is_possible(world, facts_in(best), []) { is_possible(world, fixed_facts_in(rule), []) }
  } by {
    improvement_decides(world, world, best, rule, outcome)
  }

  prove every world: World {
    if forces(facts_in(best), [], best, not outcome)
        and is_possible(world, fixed_facts_in(rule), []) {
      is_met(rule, world) != outcome
    }
  } by {
    improvement_exists(world, rule, outcome)
    improvement_decides(improved(world, rule, outcome), world, best, rule, outcome)
  }
}

proof fn best_case_asks_what_is_left(names: [Text], best: Rule, rule: Rule, outcome: Bool) {
  require names_differ(facts_in(rule)), is_best_case(best, rule, outcome)
  require is_out_of_reach(outcome, rule), facts_in(rule).size <= Size.max_items()
  require every name: Text { names.has(name) == could_matter(name, best) }
  require are_enough_to_decide(names, best)
  claim (names.size == 0) == is_ruled_out(outcome, rule)
  claim every name: Text { names.has(name) == could_open_a_way(name, outcome, rule) }

  best_case_rules_out(best, rule, outcome)
  if forces(facts_in(best), [], best, outcome) { sure_best_case_is_a_way(best, rule, outcome) }
  if names.size > 0 { prove could_matter(names[0], best) }

  prove every name: Text {
    every world: World {
      if hangs_on(name, best, world) { could_open_a_way(name, outcome, rule) }
    }
  } by {
    question_opens_a_way(name, world, best, rule, outcome)
  }

  prove every name: Text {
    every world: World {
      if way_hangs_on(name, outcome, rule, world) { could_matter(name, best) }
    }
  } by {
    opener_is_a_question(name, world, best, rule, outcome)
  }
}

// A plan leaves the fixed facts alone, so they allow the world that it leads to.
proof fn way_is_not_ruled_out(changes: [Change], rule: Rule, outcome: Bool) {
  require names_differ(facts_in(rule)), is_a_way_to(outcome, changes, rule)
  claim not is_ruled_out(outcome, rule)

  leaning_decides(rule, changes, outcome)

  // This is that world, with the unknowns going the plan's way.
  prove is_possible(leaning(rule, changes, outcome), fixed_facts_in(rule), [])
}
