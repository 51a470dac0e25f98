// Finds the cheapest set of facts that forces a rule to come out a given way.

part of verdict

// The part of a rule that's enough to force an outcome, and what its facts cost in all.
type Pruning { rule: Rule, price: Price }

// Prices are ordered by cost, then by answers and then by changes, so that a question is only asked
// if it could save something, and a free change is only made if it's needed.
type Price { cost: i128, answers: Int, changes: Int }

Price is Ordered

const free = Price { cost: 0, answers: 0, changes: 0 }

fn Price.plus(self, other: Price) -> Price {
  Price {
    cost: @cost + other.cost,
    answers: @answers + other.answers,
    changes: @changes + other.changes,
  }
}

// A reason, a plan of changes and a hope are found by the same search, with different prices. A
// hopeful search is given the names of the facts whose questions were passed over.
type Pricing = per_fact | per_change | hopeful(Set<Text>)

const fully_hopeful: Pricing = :hopeful(Set())

// Returns whether the search would count on a fact's answer, and not change it. Asking about a fact
// that's free to change would save nothing.
fn Pricing.asks_about(self, fact: Fact) -> Bool {
  self is :hopeful(passed_over)
    and fact.truth is none
    and fact.cost != 0
    and not passed_over.has(fact.name)
}

// Returns the price of relying on a fact to be `wanted`, or none if it can't be relied on.
fn Pricing.price(self, fact: Fact, wanted: Bool) -> Price? {
  match self {
    :per_fact => if fact.truth == wanted { Price { ..free, cost: 1 } } else { none }
    :per_change | :hopeful(_) => if fact.truth == wanted {
      free
    } else if @asks_about(fact) {
      Price { ..free, answers: 1 }
    } else {
      Price { ..free, cost: try fact.cost, changes: 1 }
    }
  }
}

// Returns the cheapest pruning that forces `outcome`, or none if nothing can force it. No two parts
// of a group share a fact, so a group's cheapest pruning is made of its parts' cheapest ones.
fn prune(rule: Rule, outcome: Bool, pricing: Pricing) -> Pruning? {
  claim if result is some(pruning) { is_sound(pruning, rule, outcome, pricing) }
  claim if result is some(pruning) { is_pruned_from(pruning.rule, rule, outcome) }
  claim is_cheapest(result?.price, rule, outcome, pricing)
  claim result?.price.cost == lowest_cost(rule, outcome, pricing)

  match rule {
    :fact(fact) => Pruning { rule, price: try pricing.price(fact, outcome) }
    :negated(inner) => {
      pruning = try prune(inner, not outcome, pricing)
      Pruning { rule: :negated(take pruning.rule), price: pruning.price }
    }
    :group(quorum, parts) => {
      var options = List<Pruning?>()
      for at, part in parts {
        invariant options.size == at

        options.push(prune(part, outcome, pricing))
      }

      prices: List<Price?> = options.map(option => option?.price)

      proof group_has_no_rival(quorum, parts, prices, outcome, pricing)
      proof group_has_no_cost(quorum, parts, prices, outcome, pricing)
      is_kept = try pick_cheapest(prices, quorum.parts_needed(parts.size, outcome))
      spec all_options = options
      pruning = regroup(quorum.after_pruning(parts.size, outcome), options, is_kept)
      proof group_is_sound(quorum, parts, outcome, pricing, all_options, is_kept, pruning)
      proof kept_parts_are_pruned(all_options, is_kept, parts, outcome)
      proof group_is_cheapest(
        quorum, parts, all_options, prices, is_kept, outcome, pricing, pruning.price,
      )
      proof kept_cost_is_lowest(quorum, parts, all_options, prices, is_kept, outcome, pricing)
      pruning
    }
  }
}

// Makes a group of the options that are kept.
fn regroup(quorum: Quorum, take options: List<Pruning?>, is_kept: [Bool]) -> Pruning {
  require is_kept.size == options.size
  claim result.rule is :group(same, parts)
    and same == quorum
    and parts == kept_rules(old options, is_kept)
  claim as_tally(result.price) == kept_tally(old options, is_kept)

  var kept = List<Rule>(), price = free
  for at, option in take options {
    invariant kept == kept_rules((old options)[..at], is_kept)

    if is_kept[at] and take option is some(pruning) {
      price = price.plus(pruning.price)
      kept.push(take pruning.rule)
    }
  }

  Pruning { rule: :group(quorum, kept), price }
}

// A failed "at least 3 of 5" is explained by three parts that failed. As `at_least(3)`, the pruned
// group would claim to need all three. If it's later met and pruned again, the parts that are left
// can no longer show that the rule's group fell short.
fn Quorum.after_pruning(self, size: Size, outcome: Bool) -> Quorum {
  match self {
    :at_least(count) if not outcome => :short_of(count, size)
    :short_of(_, _) if outcome => :at_least(1)
    else => self
  }
}

// Marks the `count` lowest prices, and the earliest of those that tie. Returns none if there aren't
// that many.
fn pick_cheapest(prices: [Price?], count: Int) -> List<Bool>? {
  require count >= 0
  claim (result is none) == (prices.count(option => option is not none) < count)
  claim if result is some(picks) { picks_cheapest(picks, prices, count) }

  if count == 0 { return List.filled(prices.size, false) }

  var ranked = prices.filter_map(price => price)
  if ranked.size < count { return none }
  ranked.sort()
  cutoff = ranked[count - 1]

  var is_picked = List<Bool>(), ties_left = count - ranked.count(price => price < cutoff)
  proof cutoff_splits(ranked, count)
  proof ranked_counts(prices, ranked, cutoff)
  spec ties = ties_left
  for at, option in prices {
    invariant is_picked.size == at
    invariant ties_left == max(ties - prices[..at].count(each => each == cutoff), 0)
    invariant is_picked.count(pick => pick)
      == prices[..at].count(each => each is some(price) and price < cutoff) + ties - ties_left
    invariant every i, pick in is_picked {
      if prices[i] is some(price) {
        if pick { price <= cutoff } else { price >= cutoff }
      } else {
        not pick
      }
    }

    if option == cutoff and ties_left > 0 {
      ties_left -= 1
      is_picked.push(true)
    } else {
      is_picked.push(option is some(price) and price < cutoff)
    }
  }

  is_picked
}

// Adds the changes that would bring every fact of a pruned rule in line with `outcome`, apart from
// those that are asked about.
fn add_changes(pruned: Rule, outcome: Bool, pricing: Pricing, edit changes: List<Change>) {
  proved require every need in needs(pruned, outcome) {
    can_rely_on(need.fact, need.wanted, pricing)
  }

  claim changes == old changes + changes_for(needs(pruned, outcome), pricing)

  match pruned {
    :fact(fact) => if fact.truth != outcome and not pricing.asks_about(fact) {
      prove fact.cost is not none  // So the panic below can't happen.
      cost = fact.cost else panic("a pruning never relies on changing a fixed fact")
      changes.push(Change { name: fact.name, to: outcome, cost })
    }
    :negated(inner) => add_changes(inner, not outcome, pricing, edit changes)
    :group(_, parts) => for at, part in parts {
      invariant changes
        == old changes + changes_for(parts[..at].flat_map(done => needs(done, outcome)), pricing)

      add_changes(part, outcome, pricing, edit changes)
      proof changes_join(
        parts[..at].flat_map(done => needs(done, outcome)),
        needs(part, outcome),
        pricing,
      )
    }
  }
}

// Adds the answers that a hopeful pruning counts on.
fn add_answers(pruned: Rule, outcome: Bool, pricing: Pricing, edit answers: List<Answer>) {
  claim answers == old answers + answers_for(needs(pruned, outcome), pricing)

  match pruned {
    :fact(fact) => if pricing.asks_about(fact) {
      answers.push(Answer { name: fact.name, truth: outcome })
    }
    :negated(inner) => add_answers(inner, not outcome, pricing, edit answers)
    :group(_, parts) => for at, part in parts {
      invariant answers
        == old answers + answers_for(parts[..at].flat_map(done => needs(done, outcome)), pricing)

      add_answers(part, outcome, pricing, edit answers)
    }
  }
}
