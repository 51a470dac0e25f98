// What it means for the fixed facts to rule an outcome out, or for an unknown one to decide that.

part of verdict

pub spec fn fixed_facts_in(rule: Rule) -> [Fact] {
  facts_in(rule).filter(fact => fact.cost is none)
}

// Whether what's known of the fixed facts gives the rule the other outcome, whatever is changed and
// however the unknown facts turn out.
pub spec fn is_ruled_out(outcome: Bool, rule: Rule) -> Bool {
  forces(fixed_facts_in(rule), [], rule, not outcome)
}

// Whether the rule could have this outcome, if its fixed facts were as they are in this world.
pub spec fn is_within_reach(outcome: Bool, rule: Rule, world: World) -> Bool {
  any changed: World {
    agree_on(fixed_facts_in(rule), changed, world) and is_met(rule, changed) == outcome
  }
}

pub spec fn agree_on(facts: [Fact], a: World, b: World) -> Bool {
  every fact in facts { a.true_names.has(fact.name) == b.true_names.has(fact.name) }
}

// Whether the fixed facts could be as in this world with the named one either way, and it then
// decides whether the outcome is within reach.
pub spec fn way_hangs_on(name: Text, outcome: Bool, rule: Rule, world: World) -> Bool {
  other = flipped(world, name)
  is_possible(world, fixed_facts_in(rule), [])
    and is_possible(other, fixed_facts_in(rule), [])
    and is_within_reach(outcome, rule, world) != is_within_reach(outcome, rule, other)
}

pub spec fn could_open_a_way(name: Text, outcome: Bool, rule: Rule) -> Bool {
  any world: World { way_hangs_on(name, outcome, rule, world) }
}
