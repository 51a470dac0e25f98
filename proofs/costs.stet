// Why no changes that force an outcome cost less than the pruning that the search finds.

part of verdict

// Whether the changes give the outcome, and the search could rely on every fact as they leave it.
spec fn is_rival(changes: [Change], rule: Rule, outcome: Bool, pricing: Pricing) -> Bool {
  verdict_after(rule, changes) == outcome and every fact in facts_in(rule) {
    if truth_after(fact, changes) is some(truth) { can_rely_on(fact, truth, pricing) }
  }
}

// What it would cost to rely on all of these facts, as the changes leave them.
spec fn bill(facts: [Fact], changes: [Change], pricing: Pricing) -> Int {
  claim result >= 0

  facts.sum(fact => if truth_after(fact, changes) is some(truth) {
    cost_of(fact, truth, pricing)
  } else {
    0
  })
}

spec fn is_cheapest(price: Price?, rule: Rule, outcome: Bool, pricing: Pricing) -> Bool {
  opaque
  every changes: List<Change> {
    if is_rival(changes, rule, outcome, pricing) {
      price is some(found) and found.cost <= bill(facts_in(rule), changes, pricing)
    }
  }
}

// The highest cost that was picked, or zero.
spec fn dearest(picks: [Bool], prices: [Price?]) -> Int {
  claim result >= 0
  claim every i, option in prices {
    if picks.get(i) == true and option is some(price) { price.cost <= result }
  }

  claim result == 0 or any i, option in prices {
    picks.get(i) == true and option is some(price) and price.cost == result
  }

  if prices.size == 0 { return 0 }
  last = prices.size - 1
  before = dearest(picks, prices[..last])
  if picks.get(last) == true and prices[last] is some(price) {
    max(before, Int(price.cost))
  } else {
    before
  }
}

// Measured against the cutoff, each part that's kept is a saving, and each other part isn't. So a
// rival that pays for some other choice of parts saves no more.
proof fn exchange(
  options: [Pruning?],
  is_kept: [Bool],
  parts: [Rule],
  changes: [Change],
  outcome: Bool,
  pricing: Pricing,
  cutoff: Int,
) {
  require options.size == parts.size, is_kept.size >= parts.size
  require every i, option in options {
    if option is some(found) {
      if is_kept[i] { found.price.cost <= cutoff } else { found.price.cost >= cutoff }
    } else {
      not is_kept[i]
    }
  }

  require every i, part in parts {
    if verdict_after(part, changes) == outcome {
      options[i] is some(found) and found.price.cost <= bill(facts_in(part), changes, pricing)
    }
  }

  spec paid_for = parts.count(part => verdict_after(part, changes) == outcome)
  claim kept_cost(options, is_kept) - cutoff * is_kept[..parts.size].count(pick => pick)
    <= bill(parts.flat_map(part => facts_in(part)), changes, pricing) - cutoff * paid_for

  if parts.size > 0 {
    last = parts.size - 1
    exchange(options[..last], is_kept, parts[..last], changes, outcome, pricing, cutoff)
    prove bill(parts.flat_map(part => facts_in(part)), changes, pricing)
      == bill(parts[..last].flat_map(part => facts_in(part)), changes, pricing)
        + bill(facts_in(parts[last]), changes, pricing)
  }
}

spec fn are_cheapest(prices: [Price?], parts: [Rule], outcome: Bool, pricing: Pricing) -> Bool {
  prices.size == parts.size and every i, price in prices {
    is_cheapest(price, parts[i], outcome, pricing) and (price?.cost else 0) >= 0
  }
}

// A rival has to force as many parts as the search keeps, and pays at least each one's price.
proof fn rival_pays_for_parts(
  quorum: Quorum,
  parts: List<Rule>,
  prices: [Price?],
  changes: List<Change>,
  outcome: Bool,
  pricing: Pricing,
) {
  require are_cheapest(prices, parts, outcome, pricing),
    is_rival(changes, :group(quorum, parts), outcome, pricing)

  spec paid_for = parts.count(part => verdict_after(part, changes) == outcome)
  claim parts_to_keep(quorum, parts.size, outcome)
    <= paid_for
    <= prices.count(option => option is not none)
  claim every i, part in parts {
    if verdict_after(part, changes) == outcome {
      prices[i] is some(price) and price.cost <= bill(facts_in(part), changes, pricing)
    }
  }

  prove every part in parts {
    if verdict_after(part, changes) == outcome { is_rival(changes, part, outcome, pricing) }
  }
}

proof fn group_has_no_rival(
  quorum: Quorum,
  parts: List<Rule>,
  prices: [Price?],
  outcome: Bool,
  pricing: Pricing,
) {
  require are_cheapest(prices, parts, outcome, pricing)
  claim if prices.count(option => option is not none) < parts_to_keep(quorum, parts.size, outcome) {
    is_cheapest(none, :group(quorum, parts), outcome, pricing)
  }

  prove every changes: List<Change> {
    if is_rival(changes, :group(quorum, parts), outcome, pricing) {
      prices.count(option => option is not none) >= parts_to_keep(quorum, parts.size, outcome)
    }
  } by {
    rival_pays_for_parts(quorum, parts, prices, changes, outcome, pricing)
  }
}

proof fn group_is_cheapest(
  quorum: Quorum,
  parts: List<Rule>,
  options: [Pruning?],
  prices: [Price?],
  is_kept: [Bool],
  outcome: Bool,
  pricing: Pricing,
  price: Price,
) {
  require are_cheapest(prices, parts, outcome, pricing), options.size == parts.size
  require every i, option in options { prices[i] == option?.price }
  require picks_cheapest(is_kept, prices, parts_to_keep(quorum, parts.size, outcome))
  require price.cost == kept_cost(options, is_kept)
  claim is_cheapest(price, :group(quorum, parts), outcome, pricing)

  prove every changes: List<Change> {
    if is_rival(changes, :group(quorum, parts), outcome, pricing) {
      price.cost <= bill(facts_in(:group(quorum, parts)), changes, pricing)
    }
  } by {
    rival_pays_for_parts(quorum, parts, prices, changes, outcome, pricing)
    exchange(options, is_kept, parts, changes, outcome, pricing, dearest(is_kept, prices))
  }
}

// No two facts share a name, so no change is billed twice.
proof fn bill_is_covered(facts: [Fact], changes: [Change]) {
  require names_differ(facts)
  require every fact in facts {
    every change in changes {
      if change.name == fact.name { fact.cost == change.cost }
    }
  }

  claim bill(facts, changes, :per_change) <= spent_on(facts, changes)

  if facts.size > 0 {
    last = facts.size - 1
    bill_is_covered(facts[..last], changes)
  }
}

spec fn is_to_one_of(facts: [Fact], change: Change) -> Bool {
  any fact in facts { fact.name == change.name }
}

spec fn spent_on(facts: [Fact], changes: [Change]) -> Int {
  changes.sum(change => if is_to_one_of(facts, change) { change.cost } else { 0 })
}

proof fn way_is_a_rival(changes: [Change], rule: Rule, outcome: Bool) {
  require names_differ(facts_in(rule)), is_a_way_to(outcome, changes, rule)
  claim is_rival(changes, rule, outcome, :per_change)
  claim bill(facts_in(rule), changes, :per_change) <= changes.sum(change => change.cost)

  verdict_is_exact(rule, changes, outcome)

  bill_is_covered(facts_in(rule), changes)
}

proof fn no_way_is_cheaper(price: Price?, rule: Rule, outcome: Bool) {
  require names_differ(facts_in(rule)), is_cheapest(price, rule, outcome, :per_change)
  claim if price is some(found) {
    none_is_cheaper(found.cost, outcome, rule)
  } else {
    is_out_of_reach(outcome, rule)
  }

  prove every changes: List<Change> {
    if is_a_way_to(outcome, changes, rule) {
      price is some(found) and found.cost <= changes.sum(change => change.cost)
    }
  } by {
    way_is_a_rival(changes, rule, outcome)
  }
}

proof fn known_verdict_has_a_reason(price: Price?, rule: Rule, outcome: Bool) {
  require verdict_after(rule, []) == outcome, is_cheapest(price, rule, outcome, :per_fact)
  claim price is not none

  // Changing nothing already gives the outcome.
  prove is_rival(List<Change>(), rule, outcome, :per_fact)
}
