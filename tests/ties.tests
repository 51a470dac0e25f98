// No claim says which of two equally good answers is given. These tests do, on rules too large for
// the model that tries every combination.

import verdict { Assessment, Change, Fact, Hope, Rule, at_least, fact }
import ./model { LargeFactCount }

// How many of a group's parts it takes to give it the outcome.
fn parts_wanted(group: Rule, outcome: Bool) -> Int {
  match group {
    :group(:all, parts) => if outcome { parts.size } else { 1 }
    :group(:any | :short_of(_, _), parts) => if outcome { 1 } else { parts.size }
    :group(:at_least(count), parts) => if outcome { count } else { max(parts.size + 1 - count, 0) }
    else => panic("it's not a group")
  }
}

fn plain_reason(rule: Rule, outcome: Bool) -> List<Fact>? {
  match rule {
    :fact(known) => if known.truth == outcome { [known] } else { none }
    :negated(inner) => plain_reason(inner, not outcome)
    :group(_, parts) => {
      var reasons = parts.filter_map(part => plain_reason(part, outcome))
      if reasons.size < parts_wanted(rule, outcome) { return none }
      while reasons.size > parts_wanted(rule, outcome) {
        reasons.remove(last_of_the_worst(reasons.map(facts => facts.size)))
      }

      reasons.flat_map(facts => facts)
    }
  }
}

fn plain_plan(rule: Rule, outcome: Bool) -> List<Change>? {
  match rule {
    :fact(known) if known.truth == outcome => []
    :fact(known) => [Change { name: known.name, to: outcome, cost: try known.cost }]
    :negated(inner) => plain_plan(inner, not outcome)
    :group(_, parts) => {
      var plans = parts.filter_map(part => plain_plan(part, outcome))
      if plans.size < parts_wanted(rule, outcome) { return none }
      while plans.size > parts_wanted(rule, outcome) {
        ranks = plans.map(changes => (changes.sum(change => change.cost), changes.size))
        plans.remove(last_of_the_worst(ranks))
      }

      plans.flat_map(changes => changes)
    }
  }
}

// The best hope, even if it's no better than a sure plan.
fn plain_hope(rule: Rule, outcome: Bool, passed_over: [Text]) -> Hope? {
  match rule {
    :fact(fact) => model.hopes(rule, outcome)
      .filter(hope => hope.answers.is_empty() or not passed_over.has(fact.name))
      .min_by(hope => model.rank(hope))
    :negated(inner) => plain_hope(inner, not outcome, passed_over)
    :group(_, parts) => {
      var hopes = parts.filter_map(part => plain_hope(part, outcome, passed_over))
      if hopes.size < parts_wanted(rule, outcome) { return none }
      while hopes.size > parts_wanted(rule, outcome) {
        hopes.remove(last_of_the_worst(hopes.map(hope => model.rank(hope))))
      }

      Hope {
        answers: hopes.flat_map(hope => hope.answers),
        changes: hopes.flat_map(hope => hope.changes),
        total_cost: hopes.sum(hope => hope.total_cost),
      }
    }
  }
}

fn last_of_the_worst<Rank: Ordered>(ranks: [Rank]) -> Int {
  ranks.find_last_where(rank => ranks.all(other => other <= rank)) else panic("there are no ranks")
}

test "of equally short reasons, the earlier parts' is given" (seed: u64, size: LargeFactCount) {
  for rule in model.random_rules(seed, size) {
    expect Assessment(rule).reason()?.facts()
      == (plain_reason(rule, true) else plain_reason(rule, false))
  }
}

test "of equally good plans, the earlier parts' is given" (seed: u64, size: LargeFactCount) {
  for rule in model.random_rules(seed, size) {
    for outcome in [true, false] {
      expect Assessment(rule).cheapest_way_to(outcome)?.changes == plain_plan(rule, outcome)
    }
  }
}

test "of equally good hopes, the earlier parts' is given" (seed: u64, size: LargeFactCount) {
  for rule in model.random_rules(seed, size) {
    for outcome in [true, false] {
      sure_cost = plain_plan(rule, outcome).map(changes => changes.sum(change => change.cost))
      for passed_over in [List<Text>(), model.random_names(seed, rule)] {
        best = plain_hope(rule, outcome, passed_over)
        is_no_better = best is some(hope) and sure_cost is some(cost) and cost <= hope.total_cost
        expect Assessment(rule).hope_of(outcome, Set.of(passed_over))
          == if is_no_better { none } else { best }
      }
    }
  }
}

test "a wide group's ties go to its earlier parts, whatever its count" {
  rule = at_least(each(1..=40), List.filled_by(40, i => fact("f{40 - i}", false, cost: i % 3)))
  expect Assessment(rule).reason()?.facts() == plain_reason(rule, false)
  expect Assessment(rule).cheapest_way_to(true)?.changes == plain_plan(rule, true)
}
