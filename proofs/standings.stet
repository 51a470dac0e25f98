// Why a statement's costs are those of the search, though it never makes a plan. Each comes to
// `lowest_cost`, which tries every choice of a group's parts.

part of verdict

// How far the costs that are under the cutoff fall short of it, in all.
spec fn savings(costs: [Int?], cutoff: Int) -> Int {
  costs.sum(each => if each is some(cost) { max(cutoff - cost, 0) } else { 0 })
}

// Whether the `count` lowest costs are all those under the cutoff, and some that equal it.
spec fn is_cutoff(cutoff: Int, costs: [Int?], count: Int) -> Bool {
  costs.count(each => each is some(cost) and cost < cutoff)
    <= count
    <= costs.count(each => each is some(cost) and cost <= cutoff)
}

proof fn cutoff_gives_least_total(costs: [Int?], count: Int, cutoff: Int) {
  require count >= 0

  spec bound = count * cutoff - savings(costs, cutoff)
  claim if least_total(costs, count) is some(total) { total >= bound }
  claim if is_cutoff(cutoff, costs, count) { least_total(costs, count) == bound }

  if costs.size == 0 { return }
  cutoff_gives_least_total(costs[..costs.size - 1], count, cutoff)
  if count > 0 {
    cutoff_gives_least_total(costs[..costs.size - 1], count - 1, cutoff)
  }
}

spec fn all_present(costs: [i128]) -> [Int?] { costs.map(cost => some(cost)) }

proof fn missing_costs_drop_out(entries: [Statement], count: Int) {
  claim least_total(entries.map(entry => entry.standing.sure_cost()), count)
    == least_total(all_present(entries.filter_map(entry => entry.standing.sure_cost())), count)
  claim least_total(entries.map(entry => entry.standing.cost_at_best()), count)
    == least_total(all_present(entries.filter_map(entry => entry.standing.cost_at_best())), count)

  if entries.size > 0 and count > 0 {
    missing_costs_drop_out(entries[..entries.size - 1], count)
    missing_costs_drop_out(entries[..entries.size - 1], count - 1)
  }
}

proof fn present_costs_count(costs: [i128], cutoff: Int) {
  spec all = all_present(costs)
  claim costs.count(cost => cost < cutoff)
    == all.count(each => each is some(cost) and cost < cutoff)
  claim costs.count(cost => cost <= cutoff)
    == all.count(each => each is some(cost) and cost <= cutoff)
  claim costs.sum(cost => max(cutoff - cost, 0)) == savings(all, cutoff)

  if costs.size > 0 { present_costs_count(costs[..costs.size - 1], cutoff) }
}

proof fn first_costs_add_up(ranked: [i128], count: Int, cutoff: Int) {
  require 0 <= count <= ranked.size
  require every i, cost in ranked {
    if i < count { cost <= cutoff } else { cost >= cutoff }
  }

  claim ranked.count(cost => cost < cutoff) <= count <= ranked.count(cost => cost <= cutoff)
  claim ranked[..count].sum() == count * cutoff - ranked.sum(cost => max(cutoff - cost, 0))

  if ranked.size > 0 {
    first_costs_add_up(ranked[..ranked.size - 1], min(count, ranked.size - 1), cutoff)
  }
}

proof fn lowest_come_first(costs: [i128], ranked: [i128], count: Int) {
  require is_permutation(ranked, costs), 1 <= count <= ranked.size
  require every i in 0..ranked.size {
    every j in 0..i { ranked[j] <= ranked[i] }
  }

  claim least_total(all_present(costs), count) == ranked[..count].sum()

  spec cutoff = ranked[count - 1]
  first_costs_add_up(ranked, count, cutoff)
  present_costs_count(costs, cutoff)
  cutoff_gives_least_total(all_present(costs), count, cutoff)
}

proof fn kept_costs_add_up(options: [Pruning?], is_kept: [Bool], costs: [Int?], cutoff: Int) {
  require costs.size == options.size, is_kept.size >= options.size
  require every i, option in options {
    costs[i] == option?.price.cost
      and if option is some(found) {
        if is_kept[i] { found.price.cost <= cutoff } else { found.price.cost >= cutoff }
      } else {
        not is_kept[i]
      }
  }

  spec count = is_kept[..options.size].count(pick => pick)
  claim is_cutoff(cutoff, costs, count)
  claim kept_tally(options, is_kept).cost == count * cutoff - savings(costs, cutoff)

  if options.size > 0 {
    last = options.size - 1
    kept_costs_add_up(options[..last], is_kept, costs[..last], cutoff)
  }
}

spec fn are_lowest(prices: [Price?], parts: [Rule], outcome: Bool, pricing: Pricing) -> Bool {
  prices.size == parts.size
    and every i, price in prices { price?.cost == lowest_cost(parts[i], outcome, pricing) }
}

proof fn group_has_no_cost(
  quorum: Quorum,
  parts: List<Rule>,
  prices: [Price?],
  outcome: Bool,
  pricing: Pricing,
) {
  require are_lowest(prices, parts, outcome, pricing)
  claim if prices.count(option => option is not none)
      < parts_required(quorum, parts.size, outcome) {
    lowest_cost(:group(quorum, parts), outcome, pricing) is none
  }
}

proof fn kept_cost_is_lowest(
  quorum: Quorum,
  parts: List<Rule>,
  options: [Pruning?],
  prices: [Price?],
  is_kept: [Bool],
  outcome: Bool,
  pricing: Pricing,
) {
  require are_lowest(prices, parts, outcome, pricing), options.size == parts.size
  require are_cheapest(prices, parts, outcome, pricing)
  require every i, option in options { prices[i] == option?.price }
  require picks_cheapest(is_kept, prices, parts_required(quorum, parts.size, outcome))
  claim lowest_cost(:group(quorum, parts), outcome, pricing) == kept_tally(options, is_kept).cost

  spec costs = parts.map(part => lowest_cost(part, outcome, pricing))
  spec cutoff = dearest(is_kept, prices).cost
  kept_costs_add_up(options, is_kept, costs, cutoff)
  cutoff_gives_least_total(costs, parts_required(quorum, parts.size, outcome), cutoff)
}

// Whether `low` is no more than `high`, where none is the highest of all.
spec fn is_no_higher(low: Int?, high: Int?) -> Bool {
  if high is some(limit) { low is some(cost) and 0 <= cost <= limit } else { (low else 0) >= 0 }
}

proof fn less_costs_no_more(low: [Int?], high: [Int?], count: Int) {
  require low.size == high.size, every i, cost in low { is_no_higher(cost, high[i]) }
  claim is_no_higher(least_total(low, count), least_total(high, count))

  if low.size > 0 and count > 0 {
    last = low.size - 1
    less_costs_no_more(low[..last], high[..last], count)
    less_costs_no_more(low[..last], high[..last], count - 1)
  }
}

proof fn hoping_costs_no_more(rule: Rule, outcome: Bool) {
  claim is_no_higher(
    lowest_cost(rule, outcome, fully_hopeful),
    lowest_cost(rule, outcome, :per_change),
  )

  match rule {
    :fact(_) => {}
    :negated(inner) => hoping_costs_no_more(inner, not outcome)
    :group(quorum, parts) => {
      prove every part in parts {
        is_no_higher(
          lowest_cost(part, outcome, fully_hopeful),
          lowest_cost(part, outcome, :per_change),
        )
      } by {
        hoping_costs_no_more(part, outcome)
      }

      less_costs_no_more(
        parts.map(part => lowest_cost(part, outcome, fully_hopeful)),
        parts.map(part => lowest_cost(part, outcome, :per_change)),
        parts_required(quorum, parts.size, outcome),
      )
    }
  }
}

proof fn fewer_cost_no_more(costs: [Int?], count: Int) {
  require every cost in costs { (cost else 0) >= 0 }
  claim is_no_higher(least_total(costs, count - 1), least_total(costs, count))

  if costs.size > 0 and count > 0 {
    fewer_cost_no_more(costs[..costs.size - 1], count)
    fewer_cost_no_more(costs[..costs.size - 1], count - 1)
  }
}

proof fn met_rule_is_free(rule: Rule, outcome: Bool, pricing: Pricing) {
  require pricing is :per_change or identical(pricing, fully_hopeful)
  claim if verdict_after(rule, []) == outcome { lowest_cost(rule, outcome, pricing) == 0 }

  match rule {
    :fact(_) => {}
    :negated(inner) => met_rule_is_free(inner, not outcome, pricing)
    :group(quorum, parts) => {
      prove every part in parts {
        (lowest_cost(part, outcome, pricing) else 0) >= 0
          and if verdict_after(part, []) == outcome { lowest_cost(part, outcome, pricing) == 0 }
      } by {
        hoping_costs_no_more(part, outcome)
        met_rule_is_free(part, outcome, pricing)
      }

      cutoff_gives_least_total(
        parts.map(part => lowest_cost(part, outcome, pricing)),
        parts_required(quorum, parts.size, outcome),
        0,
      )
    }
  }
}

spec fn cost_shown(entry: Statement, pricing: Pricing) -> Int? {
  if pricing is :hopeful(_) { entry.standing.cost_at_best() } else { entry.standing.sure_cost() }
}

// The parts that are met cost nothing, so they can be left out if they're counted.
proof fn met_parts_drop_out(
  entries: [Statement],
  parts: [Rule],
  end: Int,
  outcome: Bool,
  pricing: Pricing,
  count: Int,
) {
  require 0 <= end <= parts.size, are_entries_for(entries, parts, end, outcome, false)
  require pricing is :per_change or identical(pricing, fully_hopeful)

  spec shown = entries.map(entry => cost_shown(entry, pricing))
  claim every cost in shown { (cost else 0) >= 0 }
  claim entries.size <= end
  claim least_total(parts[..end].map(part => lowest_cost(part, outcome, pricing)), count)
    == least_total(shown, count - (end - entries.size))

  if end == 0 { return }
  if verdict_after(parts[end - 1], []) == outcome {
    met_rule_is_free(parts[end - 1], outcome, pricing)
    met_parts_drop_out(entries, parts, end - 1, outcome, pricing, count)
    met_parts_drop_out(entries, parts, end - 1, outcome, pricing, count - 1)
    fewer_cost_no_more(shown, count - (end - 1 - entries.size))
  } else {
    last = entries.size - 1
    hoping_costs_no_more(parts[end - 1], outcome)
    prove shown[last] == lowest_cost(parts[end - 1], outcome, pricing)
    met_parts_drop_out(entries[..last], parts, end - 1, outcome, pricing, count)
    met_parts_drop_out(entries[..last], parts, end - 1, outcome, pricing, count - 1)
  }
}

proof fn group_costs_what_is_unmet(
  entries: [Statement],
  quorum: Quorum,
  parts: List<Rule>,
  outcome: Bool,
) {
  require are_entries_for(entries, parts, parts.size, outcome, false)

  spec sure = lowest_cost(:group(quorum, parts), outcome, :per_change)
  spec at_best = lowest_cost(:group(quorum, parts), outcome, fully_hopeful)
  spec needed = parts_required(quorum, parts.size, outcome)
  spec short = needed - (parts.size - entries.size)
  claim sure == least_total(entries.map(entry => entry.standing.sure_cost()), short)
  claim at_best == least_total(entries.map(entry => entry.standing.cost_at_best()), short)
  claim is_no_higher(at_best, sure)

  hoping_costs_no_more(:group(quorum, parts), outcome)
  met_parts_drop_out(entries, parts, parts.size, outcome, :per_change, needed)
  met_parts_drop_out(entries, parts, parts.size, outcome, fully_hopeful, needed)
}
