// Why the facts that a pruning keeps are enough to force its outcome.

part of verdict

// A fact, and the truth that would push the rule toward an outcome.
spec data Need { fact: Fact, wanted: Bool }

spec fn needs(rule: Rule, outcome: Bool) -> [Need] {
  match rule {
    :fact(fact) => [Need { fact, wanted: outcome }]
    :negated(inner) => needs(inner, not outcome)
    :group(_, parts) => parts.flat_map(part => needs(part, outcome))
  }
}

proof fn needs_are_of_facts(rule: Rule, outcome: Bool) {
  claim needs(rule, outcome).map(need => need.fact) == facts_in(rule)

  match rule {
    :fact(_) => {}
    :negated(inner) => needs_are_of_facts(inner, not outcome)
    :group(_, parts) => {
      prove every part in parts {
        needs(part, outcome).map(need => need.fact) == facts_in(part)
      } by {
        needs_are_of_facts(part, outcome)
      }

      needs_join(parts, outcome)
    }
  }
}

proof fn needs_join(parts: [Rule], outcome: Bool) {
  require every part in parts {
    needs(part, outcome).map(need => need.fact) == facts_in(part)
  }

  claim parts.flat_map(part => needs(part, outcome)).map(need => need.fact)
    == parts.flat_map(part => facts_in(part))

  if parts.size > 0 { needs_join(parts[..parts.size - 1], outcome) }
}

spec fn meets(world: World, all: [Need]) -> Bool {
  every need in all { world.true_names.has(need.fact.name) == need.wanted }
}

spec fn takes_a_change(need: Need, pricing: Pricing) -> Bool {
  need.fact.truth != need.wanted and not takes_an_answer(need.fact, pricing)
}

spec fn total_cost(all: [Need], pricing: Pricing) -> Int {
  all.sum(need => cost_of(need.fact, need.wanted, pricing))
}

spec fn total_answers(all: [Need], pricing: Pricing) -> Int {
  all.count(need => takes_an_answer(need.fact, pricing))
}

spec fn total_changes(all: [Need], pricing: Pricing) -> Int {
  all.count(need => takes_a_change(need, pricing))
}

spec fn is_sound(pruning: Pruning, rule: Rule, outcome: Bool, pricing: Pricing) -> Bool {
  opaque
  kept = needs(pruning.rule, outcome)
  pruning.price.cost == total_cost(kept, pricing)
    and pruning.price.answers == total_answers(kept, pricing)
    and pruning.price.changes == total_changes(kept, pricing)
    and (every need in kept {
      needs(rule, outcome).has(need) and can_rely_on(need.fact, need.wanted, pricing)
    })
    and every world: World {
      if meets(world, kept) {
        is_met(rule, world) == outcome and is_met(pruning.rule, world) == outcome
      }
    }
}

spec fn picks_cheapest(picks: [Bool], prices: [Price?], count: Int) -> Bool {
  picks.size == prices.size
    and picks.count(pick => pick) == count
    and (every i, pick in picks {
      if pick { prices[i] is not none }
    })
    and every i in 0..picks.size {
      every j in 0..picks.size {
        if picks[i] and not picks[j] and prices[i] is some(picked) and prices[j] is some(passed) {
          picked <= passed
        }
      }
    }
}

proof fn cutoff_splits(ranked: [Price], count: Int) {
  require 1 <= count <= ranked.size
  require every i in 0..ranked.size {
    every j in 0..i { not (ranked[i] < ranked[j]) }
  }

  spec cutoff = ranked[count - 1]
  claim ranked.count(price => price < cutoff) < count
  claim ranked.count(price => price < cutoff) + ranked.count(price => price == cutoff) >= count
}

proof fn ranked_counts(prices: [Price?], ranked: [Price], cutoff: Price) {
  require is_permutation(ranked, prices.filter_map(price => price))
  claim ranked.count(price => price < cutoff)
    == prices.count(each => each is some(price) and price < cutoff)
  claim ranked.count(price => price == cutoff) == prices.count(each => each == cutoff)

  present_counts(prices, cutoff)
}

proof fn present_counts(prices: [Price?], cutoff: Price) {
  spec present = prices.filter_map(price => price)
  claim present.count(price => price < cutoff)
    == prices.count(each => each is some(price) and price < cutoff)
  claim present.count(price => price == cutoff) == prices.count(each => each == cutoff)

  if prices.size > 0 { present_counts(prices[..prices.size - 1], cutoff) }
}

spec fn kept_rules(options: [Pruning?], is_kept: [Bool]) -> [Rule] {
  if options.size == 0 { return [] }
  last = options.size - 1
  before = kept_rules(options[..last], is_kept)
  if is_kept.get(last) == true and options[last] is some(pruning) {
    before + [pruning.rule]
  } else {
    before
  }
}

spec fn kept_cost(options: [Pruning?], is_kept: [Bool]) -> Int {
  if options.size == 0 { return 0 }
  last = options.size - 1
  before = kept_cost(options[..last], is_kept)
  if is_kept.get(last) == true and options[last] is some(pruning) {
    before + pruning.price.cost
  } else {
    before
  }
}

spec fn kept_answers(options: [Pruning?], is_kept: [Bool]) -> Int {
  if options.size == 0 { return 0 }
  last = options.size - 1
  before = kept_answers(options[..last], is_kept)
  if is_kept.get(last) == true and options[last] is some(pruning) {
    before + pruning.price.answers
  } else {
    before
  }
}

spec fn kept_changes(options: [Pruning?], is_kept: [Bool]) -> Int {
  if options.size == 0 { return 0 }
  last = options.size - 1
  before = kept_changes(options[..last], is_kept)
  if is_kept.get(last) == true and options[last] is some(pruning) {
    before + pruning.price.changes
  } else {
    before
  }
}

spec fn are_sound(
  options: [Pruning?],
  is_kept: [Bool],
  parts: [Rule],
  outcome: Bool,
  pricing: Pricing,
) -> Bool {
  options.size == parts.size and is_kept.size >= parts.size and every i in 0..parts.size {
    if is_kept[i] {
      options[i] is some(pruning) and is_sound(pruning, parts[i], outcome, pricing)
    }
  }
}

proof fn kept_needs(
  options: [Pruning?],
  is_kept: [Bool],
  parts: [Rule],
  outcome: Bool,
  pricing: Pricing,
) {
  require are_sound(options, is_kept, parts, outcome, pricing)

  spec kept = kept_rules(options, is_kept).flat_map(part => needs(part, outcome))
  claim kept_rules(options, is_kept).size == is_kept[..parts.size].count(pick => pick)
  claim kept_cost(options, is_kept) == total_cost(kept, pricing)
  claim kept_answers(options, is_kept) == total_answers(kept, pricing)
  claim kept_changes(options, is_kept) == total_changes(kept, pricing)
  claim every need in kept {
    parts.flat_map(part => needs(part, outcome)).has(need)
      and can_rely_on(need.fact, need.wanted, pricing)
  }

  if parts.size > 0 {
    kept_needs(options[..parts.size - 1], is_kept, parts[..parts.size - 1], outcome, pricing)
  }
}

proof fn kept_parts_hold(
  options: [Pruning?],
  is_kept: [Bool],
  parts: [Rule],
  outcome: Bool,
  pricing: Pricing,
  world: World,
) {
  require are_sound(options, is_kept, parts, outcome, pricing)

  spec kept = kept_rules(options, is_kept)

  require meets(world, kept.flat_map(part => needs(part, outcome)))

  claim kept.count(part => is_met(part, world)) == if outcome { kept.size } else { 0 }
  claim if outcome {
    parts.count(part => is_met(part, world)) >= kept.size
  } else {
    parts.count(part => is_met(part, world)) <= parts.size - kept.size
  }

  if parts.size > 0 {
    kept_parts_hold(
      options[..parts.size - 1],
      is_kept,
      parts[..parts.size - 1],
      outcome,
      pricing,
      world,
    )
  }
}

proof fn group_is_sound(
  quorum: Quorum,
  parts: List<Rule>,
  outcome: Bool,
  pricing: Pricing,
  options: [Pruning?],
  is_kept: [Bool],
  pruning: Pruning,
) {
  require are_sound(options, is_kept, parts, outcome, pricing), is_kept.size == parts.size
  require is_kept.count(pick => pick) == parts_required(quorum, parts.size, outcome)
  require pruning.rule is :group(after, kept)
    and after == quorum.after_pruning(parts.size, outcome)
    and kept == kept_rules(options, is_kept)
  require pruning.price.cost == kept_cost(options, is_kept)
  require pruning.price.answers == kept_answers(options, is_kept)
  require pruning.price.changes == kept_changes(options, is_kept)
  claim is_sound(pruning, :group(quorum, parts), outcome, pricing)

  kept_needs(options, is_kept, parts, outcome, pricing)
  prove every world: World {
    if meets(world, needs(pruning.rule, outcome)) {
      is_met(:group(quorum, parts), world) == outcome and is_met(pruning.rule, world) == outcome
    }
  } by {
    kept_parts_hold(options, is_kept, parts, outcome, pricing, world)
  }
}

proof fn pruning_is_a_reason(pruning: Pruning, rule: Rule, outcome: Bool) {
  require is_sound(pruning, rule, outcome, :per_fact)

  spec facts = facts_in(pruning.rule)
  claim every fact in facts { facts_in(rule).has(fact) and fact.truth is not none }
  claim forces(facts, [], rule, outcome) and forces(facts, [], pruning.rule, outcome)

  needs_are_of_facts(rule, outcome)
  prove every world: World {
    if is_possible(world, facts, []) { meets(world, needs(pruning.rule, outcome)) }
  }
}
