// The least that an outcome can cost, which plans, hopes and statements all have to quote.

part of verdict

// What the rule's cheapest sure plan costs, and what its hope does, if it has them. They're just
// what `cheapest_way_to` and `hope_of` quote, as `costs_are_as_quoted` proves.
pub spec fn plan_cost(rule: Rule, outcome: Bool) -> Int? { lowest_cost(rule, outcome, :per_change) }

pub spec fn hope_cost(rule: Rule, outcome: Bool) -> Int? {
  hoped = lowest_cost(rule, outcome, fully_hopeful) else return none
  if plan_cost(rule, outcome) is some(cost) and cost <= hoped { none } else { hoped }
}
