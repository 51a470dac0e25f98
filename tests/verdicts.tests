import verdict {
  Assessment, RepeatedFact, Rule, Truth, all_of, any_of, at_least, fact, negated, unknown,
}
import ./model { FactCount }

fn verdict_of(rule: Rule) -> Truth { Assessment(rule).verdict() }

test "an unknown fact leaves the verdict open only if it could tip it" {
  expect verdict_of(all_of([fact("a", true), fact("b", unknown)])) == unknown
  expect verdict_of(all_of([fact("a", false), fact("b", unknown)])) == false
  expect verdict_of(any_of([fact("a", true), fact("b", unknown)])) == true
  expect verdict_of(negated(fact("a", unknown))) == unknown
  expect verdict_of(at_least(2, [fact("a", true), fact("b", unknown), fact("c", true)])) == true
  expect verdict_of(at_least(2, [fact("a", false), fact("b", unknown), fact("c", false)])) == false
}

test "empty groups and extreme counts mean what they say" {
  expect verdict_of(all_of([])) == true
  expect verdict_of(any_of([])) == false
  expect verdict_of(at_least(0, [fact("a", false)])) == true
  expect verdict_of(at_least(2, [fact("a", true)])) == false
  expect verdict_of(at_least(1 << 56, [fact("a", unknown)])) == false
}

test "a condition that's used twice is refused, wherever it is" {
  rule = any_of([fact("a", unknown), all_of([fact("b", true), negated(fact("a", unknown))])])
  expect Assessment(rule) fails RepeatedFact { name: "a" }
}

test "a refusal names the first repeat, and not the first fact or the first that has a repeat" {
  names = ["a", "b", "c", "d", "c", "b", "e"]
  expect Assessment(all_of(names.map(name => fact(name, true)))) fails RepeatedFact { name: "c" }
}

test "a name is a repeat even if its truth and cost differ" {
  rule = any_of([fact("a", true), fact("a", false, cost: 1)])
  expect Assessment(rule) fails RepeatedFact { name: "a" }
}

test "names are compared exactly" {
  expect verdict_of(all_of([fact("a", true), fact("A", true), fact("", true)])) == true
}

test "the verdict is what every possible world agrees on" (seed: u64, size: FactCount) {
  for rule in model.random_rules(seed, size) {
    expect rule.facts() == model.facts_in(rule)
    expect verdict_of(rule) == model.forced_outcome(rule, model.facts_in(rule))
  }
}
