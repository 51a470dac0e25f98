// How the proofs add up and compare prices.

part of verdict

// A Price whose numbers have no limit.
spec data Tally { cost: Int, answers: Int, changes: Int }

spec fn as_tally(price: Price) -> Tally {
  Tally { cost: price.cost, answers: price.answers, changes: price.changes }
}

spec fn tally_of(answers: [Answer], changes: [Change]) -> Tally {
  Tally { cost: changes.sum(change => change.cost), answers: answers.size, changes: changes.size }
}

// What it takes to rely on all of these needs.
spec fn tally_for(all: [Need], pricing: Pricing) -> Tally {
  Tally {
    cost: all.sum(need => cost_of(need.fact, need.wanted, pricing)),
    answers: all.count(need => takes_an_answer(need.fact, pricing)),
    changes: all.count(need => takes_a_change(need, pricing)),
  }
}

spec fn sum_of(a: Tally, b: Tally) -> Tally {
  Tally { cost: a.cost + b.cost, answers: a.answers + b.answers, changes: a.changes + b.changes }
}

spec fn times(count: Int, each: Tally) -> Tally {
  Tally { cost: each.cost * count, answers: each.answers * count, changes: each.changes * count }
}

spec fn is_at_most(a: Tally, b: Tally) -> Bool {
  if a.cost != b.cost { return a.cost < b.cost }
  if a.answers != b.answers { return a.answers < b.answers }
  a.changes <= b.changes
}

spec fn has_no_negatives(tally: Tally) -> Bool {
  tally.cost >= 0 and tally.answers >= 0 and tally.changes >= 0
}
