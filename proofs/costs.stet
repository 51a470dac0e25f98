// Why the search's pruning is the cheapest: any world that gives the outcome relies on facts that
// cost at least as much.

part of verdict

// Whether a world gives the outcome, and the search could rely on every fact that helps in it.
spec fn is_rival(world: World, rule: Rule, outcome: Bool, pricing: Pricing) -> Bool {
  is_met(rule, world) == outcome and every need in needs(rule, outcome) {
    if holds(need, world) { can_rely_on(need.fact, need.wanted, pricing) }
  }
}

// What it would take to rely on all the needs that hold in a world.
spec fn bill(all: [Need], world: World, pricing: Pricing) -> Tally {
  claim has_no_negatives(result)
  claim pricing is :hopeful(_) or result.answers == 0

  Tally {
    cost: all.sum(need => {
      if holds(need, world) { cost_of(need.fact, need.wanted, pricing) } else { 0 }
    }),
    answers: all.count(need => holds(need, world) and takes_an_answer(need.fact, pricing)),
    changes: all.count(need => holds(need, world) and takes_a_change(need, pricing)),
  }
}

spec fn is_no_dearer(price: Price, all: [Need], world: World, pricing: Pricing) -> Bool {
  is_at_most(as_tally(price), bill(all, world, pricing))
}

spec fn is_cheapest(price: Price?, rule: Rule, outcome: Bool, pricing: Pricing) -> Bool {
  opaque
  every world: World {
    if is_rival(world, rule, outcome, pricing) {
      price is some(found) and is_no_dearer(found, needs(rule, outcome), world, pricing)
    }
  }
}

// The highest price that was picked, or `free`.
spec fn dearest(picks: [Bool], prices: [Price?]) -> Price {
  claim every i, option in prices {
    if picks.get(i) == true and option is some(price) { price <= result }
  }

  claim result == free or any i, option in prices { picks.get(i) == true and option == result }

  if prices.size == 0 { return free }
  last = prices.size - 1
  before = dearest(picks, prices[..last])
  if picks.get(last) == true and prices[last] is some(price) and before < price {
    price
  } else {
    before
  }
}

// Measured against the cutoff, each part that's kept is a saving, and each other part isn't. So a
// rival that pays for some other choice of parts saves no more.
proof fn exchange(
  options: [Pruning?],
  is_kept: [Bool],
  parts: [Rule],
  world: World,
  outcome: Bool,
  pricing: Pricing,
  cutoff: Price,
) {
  require options.size == parts.size, is_kept.size >= parts.size
  require every i, option in options {
    if option is some(found) {
      if is_kept[i] { found.price <= cutoff } else { found.price >= cutoff }
    } else {
      not is_kept[i]
    }
  }

  require every i, part in parts {
    if is_met(part, world) == outcome {
      options[i] is some(found) and is_no_dearer(found.price, needs(part, outcome), world, pricing)
    }
  }

  spec paid_for = parts.count(part => is_met(part, world) == outcome)
  spec extra = paid_for - is_kept[..parts.size].count(pick => pick)
  spec all = parts.flat_map(part => needs(part, outcome))
  claim is_at_most(
    sum_of(kept_tally(options, is_kept), times(extra, as_tally(cutoff))),
    bill(all, world, pricing),
  )

  if parts.size > 0 {
    last = parts.size - 1
    exchange(options[..last], is_kept, parts[..last], world, outcome, pricing, cutoff)
  }
}

spec fn are_cheapest(prices: [Price?], parts: [Rule], outcome: Bool, pricing: Pricing) -> Bool {
  prices.size == parts.size and every i, price in prices {
    is_cheapest(price, parts[i], outcome, pricing) and has_no_negatives(as_tally(price else free))
  }
}

// A rival has to win as many parts as the search keeps, and pays at least each one's price.
proof fn rival_pays_for_parts(
  quorum: Quorum,
  parts: List<Rule>,
  prices: [Price?],
  world: World,
  outcome: Bool,
  pricing: Pricing,
) {
  require are_cheapest(prices, parts, outcome, pricing),
    is_rival(world, :group(quorum, parts), outcome, pricing)

  spec paid_for = parts.count(part => is_met(part, world) == outcome)
  claim parts_required(quorum, parts.size, outcome)
    <= paid_for
    <= prices.count(option => option is not none)
  claim every i, part in parts {
    if is_met(part, world) == outcome {
      prices[i] is some(price) and is_no_dearer(price, needs(part, outcome), world, pricing)
    }
  }

  prove every part in parts {
    if is_met(part, world) == outcome { is_rival(world, part, outcome, pricing) }
  }
}

proof fn group_has_no_rival(
  quorum: Quorum,
  parts: List<Rule>,
  prices: [Price?],
  outcome: Bool,
  pricing: Pricing,
) {
  require are_cheapest(prices, parts, outcome, pricing)
  claim if prices.count(option => option is not none)
      < parts_required(quorum, parts.size, outcome) {
    is_cheapest(none, :group(quorum, parts), outcome, pricing)
  }

  prove every world: World {
    if is_rival(world, :group(quorum, parts), outcome, pricing) {
      prices.count(option => option is not none) >= parts_required(quorum, parts.size, outcome)
    }
  } by {
    rival_pays_for_parts(quorum, parts, prices, world, outcome, pricing)
  }
}

proof fn group_is_cheapest(
  quorum: Quorum,
  parts: List<Rule>,
  options: [Pruning?],
  prices: [Price?],
  is_kept: [Bool],
  outcome: Bool,
  pricing: Pricing,
  price: Price,
) {
  require are_cheapest(prices, parts, outcome, pricing), options.size == parts.size
  require every i, option in options { prices[i] == option?.price }
  require picks_cheapest(is_kept, prices, parts_required(quorum, parts.size, outcome))
  require as_tally(price) == kept_tally(options, is_kept)
  claim is_cheapest(price, :group(quorum, parts), outcome, pricing)

  prove every world: World {
    if is_rival(world, :group(quorum, parts), outcome, pricing) {
      is_no_dearer(price, needs(:group(quorum, parts), outcome), world, pricing)
    }
  } by {
    rival_pays_for_parts(quorum, parts, prices, world, outcome, pricing)
    exchange(options, is_kept, parts, world, outcome, pricing, dearest(is_kept, prices))
  }
}
