import verdict { Assessment, FactNeeded, PartsNeeded, Rule, Standing, Statement, Truth }
import verdict { all_of, any_of, at_least, fact, negated, unknown }

fn entry(name: Str, needed: Bool, truth: Truth, standing: Standing) -> Statement {
  Statement { requirement: :fact(FactNeeded { name, needed, truth }), standing }
}

test "a caller can walk a statement, and read its counts and costs" {
  rule = at_least(3, [
    fact("bill", true),
    negated(fact("in debt", true, cost: 30)),
    fact("citizen", unknown),
    fact("over 65", false),
    fact("lease", unknown, cost: 70),
  ])

  unmet: List<Statement> = [
    entry("in debt", false, true, :costs(30)),
    entry("citizen", true, unknown, :not_sure(0)),
    entry("over 65", true, false, :ruled_out),
    entry("lease", true, unknown, :costs_or_less(70, 0)),
  ]

  expect Assessment(rule).statement_for(true) == Statement {
    requirement: :group(PartsNeeded { needed: 3, size: 5, met_count: 1, unknown_count: 2, unmet }),
    standing: :costs_or_less(100, 0),
  }
}

test "there's no price under a requirement that's ruled out" {
  rule = all_of([fact("over 65", false), fact("fee", false, cost: 50)])
  expect Assessment(rule).statement_for(true)?.requirement is :group(group)
    and group.unmet
      == [entry("over 65", true, false, :ruled_out), entry("fee", true, false, :would_not_help)]
}

test "there's no statement for the verdict that a rule already has" {
  outcome = each(true, false)
  expect Assessment(fact("a", outcome, cost: 1)).statement_for(outcome) is none
  expect Assessment(all_of([])).statement_for(true) is none
  expect Assessment(at_least(0, [fact("a", false)])).statement_for(true) is none
  expect Assessment(at_least(9, [fact("a", true)])).statement_for(false) is none
}

test "a statement's costs add up exactly, and a hope can save as little as 1" {
  most = Int.max_value()
  rule = all_of([fact("a", false, most), fact("b", false, most), fact("c", unknown, cost: 1)])
  expect Assessment(rule).statement_for(true)?.standing
    == :costs_or_less(i128(most) * 2 + 1, i128(most) * 2)
}

test "a standing has no hope if asking would save nothing" {
  by_form = all_of([fact("citizen", unknown), fact("form", false, cost: 100)])
  rule = any_of([by_form, fact("bond", false, cost: 100)])
  expect Assessment(rule).statement_for(true)?.standing == :costs(100)
}
