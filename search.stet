// Finds the cheapest set of facts that forces a rule to come out a given way.

part of verdict

// The part of a rule that's enough to force an outcome, and what its facts cost in all.
type Pruning { rule: Rule, price: Price }

type Price = Int

// Returns the price of relying on a fact to be `wanted`, or none if it can't be relied on.
fn price_of(fact: Fact, wanted: Bool) -> Price? {
  if fact.truth == wanted { 1 } else { none }
}

// Returns the cheapest pruning that forces `outcome`, or none if nothing can force it. No two parts
// of a group share a fact, so a group's cheapest pruning is made of its parts' cheapest ones.
fn prune(rule: Rule, outcome: Bool) -> Pruning? {
  match rule {
    :fact(fact) => Pruning { rule, price: try price_of(fact, outcome) }
    :negated(inner) => {
      pruning = try prune(inner, not outcome)
      Pruning { rule: :negated(take pruning.rule), price: pruning.price }
    }
    :group(quorum, parts) => {
      prune_group(quorum, parts.map(part => prune(part, outcome)), outcome)
    }
  }
}

// Keeps just as many of a group's parts as it needs, given the cheapest pruning of each.
fn prune_group(quorum: Quorum, take options: List<Pruning?>, outcome: Bool) -> Pruning? {
  prices: List<Price?> = options.map(option => option?.price)
  is_kept = try pick_cheapest(prices, quorum.parts_needed(options.size, outcome))

  var kept = List<Rule>(), price = 0
  for at, option in take options {
    if is_kept[at] and take option is some(pruning) {
      price += pruning.price
      kept.push(take pruning.rule)
    }
  }

  Pruning { rule: :group(quorum.after_pruning(outcome), kept), price }
}

// A failed "at least 3 of 5" is explained by three parts that failed. It needed one of those three,
// so that's what the pruned group says. With its old count, it would claim to need all three.
fn Quorum.after_pruning(self, outcome: Bool) -> Quorum {
  if self is :at_least(_) and not outcome { :at_least(1) } else { self }
}

// Marks the `count` lowest prices, and the earliest of those that tie. Returns none if there aren't
// that many.
fn pick_cheapest(prices: [Price?], count: Int) -> List<Bool>? {
  if count == 0 { return List.filled(prices.size, false) }

  var ranked = prices.filter_map(price => price)
  if ranked.size < count { return none }
  ranked.sort()
  cutoff = ranked[count - 1]

  var is_picked = List<Bool>(), ties_left = count - ranked.count(price => price < cutoff)
  for option in prices {
    if option == cutoff and ties_left > 0 {
      ties_left -= 1
      is_picked.push(true)
    } else {
      is_picked.push(option is some(price) and price < cutoff)
    }
  }

  is_picked
}
