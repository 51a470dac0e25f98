// What it means for a plan to work, and to be the cheapest that does.

part of verdict

// Whether each change is to one of these facts that isn't fixed, and at that fact's cost.
pub spec fn are_allowed(changes: [Change], facts: [Fact]) -> Bool {
  every change in changes {
    any fact in facts { fact.name == change.name and fact.cost == change.cost }
  }
}

pub spec fn is_a_way_to(outcome: Bool, changes: [Change], rule: Rule) -> Bool {
  are_allowed(changes, facts_in(rule)) and forces(facts_in(rule), changes, rule, outcome)
}

// Whether a plan brings the outcome about, and its total is what its changes cost.
pub spec fn works(plan: Plan, outcome: Bool, rule: Rule) -> Bool {
  is_a_way_to(outcome, plan.changes, rule)
    and plan.total_cost == plan.changes.sum(change => change.cost)
}

// Whether every way to the outcome costs at least `total`.
pub spec fn none_is_cheaper(total: Int, outcome: Bool, rule: Rule) -> Bool {
  every changes: List<Change> {
    if is_a_way_to(outcome, changes, rule) { total <= changes.sum(change => change.cost) }
  }
}

// Whether every way to the outcome that costs no more than `total` takes at least `size` changes.
pub spec fn none_has_fewer_changes(size: Int, total: Int, outcome: Bool, rule: Rule) -> Bool {
  every changes: List<Change> {
    if is_a_way_to(outcome, changes, rule) and changes.sum(change => change.cost) <= total {
      size <= changes.size
    }
  }
}

// Whether each change alters its fact, and the outcome wouldn't be sure without it.
pub spec fn are_all_needed(changes: [Change], outcome: Bool, rule: Rule) -> Bool {
  every at, change in changes {
    facts_in(rule).any(fact => fact.name == change.name and fact.truth != change.to)
      and not forces(facts_in(rule), changes.without(at), rule, outcome)
  }
}

pub spec fn is_out_of_reach(outcome: Bool, rule: Rule) -> Bool {
  every changes: List<Change> { not is_a_way_to(outcome, changes, rule) }
}
