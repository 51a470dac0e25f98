// The least that an outcome can cost, which plans, hopes and statements all have to quote.

part of verdict

// Whether a hope would ask about this fact, and not change it.
spec fn takes_an_answer(fact: Fact, pricing: Pricing) -> Bool {
  pricing is :hopeful(passed_over)
    and fact.truth is none
    and fact.cost != 0
    and not passed_over.has(fact.name)
}

// Whether the fact is as `wanted` already, or could be asked about or changed.
spec fn can_rely_on(fact: Fact, wanted: Bool, pricing: Pricing) -> Bool {
  fact.truth == wanted
    or takes_an_answer(fact, pricing)
    or (pricing is not :per_fact and fact.cost is not none)
}

// What it costs to rely on the fact. A reason counts its facts, so there each costs 1.
spec fn cost_of(fact: Fact, wanted: Bool, pricing: Pricing) -> Int {
  claim result >= 0

  if pricing is :per_fact { return 1 }
  if fact.truth == wanted or takes_an_answer(fact, pricing) { 0 } else { fact.cost else 0 }
}

// The least that any `count` of these costs add up to, or none if there are too few.
spec fn least_total(costs: [Int?], count: Int) -> Int? {
  claim (result is none) == (costs.count(cost => cost is not none) < count)

  if count <= 0 { return 0 }
  if costs.size == 0 { return none }
  last = costs.size - 1
  without_last = least_total(costs[..last], count)
  cost = costs[last] else return without_last
  rest = least_total(costs[..last], count - 1) else return none
  if without_last is some(total) { min(total, rest + cost) } else { rest + cost }
}

// The least that it costs to force the outcome, over every choice of each group's parts, or none if
// nothing can force it.
spec fn lowest_cost(rule: Rule, outcome: Bool, pricing: Pricing) -> Int? {
  match rule {
    :fact(fact) => if can_rely_on(fact, outcome, pricing) {
      cost_of(fact, outcome, pricing)
    } else {
      none
    }
    :negated(inner) => lowest_cost(inner, not outcome, pricing)
    :group(quorum, parts) => least_total(
      parts.map(part => lowest_cost(part, outcome, pricing)),
      parts_required(quorum, parts.size, outcome),
    )
  }
}

// What the rule's cheapest sure plan costs, and what its hope does, if it has them. They're just
// what `cheapest_way_to` and `hope_of` quote, as `costs_are_as_quoted` proves.
pub spec fn plan_cost(rule: Rule, outcome: Bool) -> Int? { lowest_cost(rule, outcome, :per_change) }

pub spec fn hope_cost(rule: Rule, outcome: Bool) -> Int? {
  hoped = lowest_cost(rule, outcome, fully_hopeful) else return none
  if plan_cost(rule, outcome) is some(cost) and cost <= hoped { none } else { hoped }
}

// Whether a hope has the lowest cost. With no hope, some sure way has to cost as little.
spec fn is_lowest_hope(found: Hope?, rule: Rule, outcome: Bool, pricing: Pricing) -> Bool {
  lowest = lowest_cost(rule, outcome, pricing) else return found is none
  if found is some(hope) { return hope.total_cost == lowest }
  any changes: List<Change> {
    is_a_way_to(outcome, changes, rule) and changes.sum(change => change.cost) == lowest
  }
}
