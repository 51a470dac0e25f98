import verdict { Assessment, NoSuchFact, Truth, all_of, any_of, at_least, fact, negated, unknown }
import ./model { FactCount }

test "an unknown in a group that's settled isn't asked about" {
  rule = all_of([
    any_of([fact("a", unknown), fact("b", true)]),
    negated(fact("c", unknown)),
    at_least(2, [fact("d", unknown), fact("e", false), fact("f", unknown)]),
  ])

  expect Assessment(rule).questions() == ["c", "d", "f"]
}

test "answers use up the questions, until there's a verdict" {
  var assessment =
    Assessment(at_least(2, [fact("a", unknown), fact("b", unknown), fact("c", unknown)]))

  assessment.set("b", false)
  expect assessment.questions() == ["a", "c"]
  assessment.set("a", false)
  expect assessment.questions().is_empty() and assessment.verdict() == false
  assessment.set("b", unknown)
  expect assessment.questions() == ["b", "c"]
}

test "an answer about a fact that isn't there is refused, and changes nothing" {
  var assessment = Assessment(all_of([fact("a", unknown)]))
  expect assessment.set("b", true) fails NoSuchFact { name: "b" }
  expect assessment.rule == all_of([fact("a", unknown)])
}

test "an answer goes to the fact with exactly that name" {
  // The last two are both an é, as one character and as two.
  names = ["a", "A", " a", "a ", "ab", "", "\u{e9}", "e\u{301}"]
  target = names[each(0..names.size)]
  var assessment = Assessment(all_of(names.map(name => fact(name, unknown))))
  assessment.set(target, true)
  expect assessment.rule
    == all_of(names.map(name => fact(name, if name == target { true } else { unknown })))
}

test "an answer under a name that's only close is refused" {
  var assessment = Assessment(fact("lease", unknown))
  close = each("Lease", "lease ", "leas", "leases", "")
  expect assessment.set(close, true) fails NoSuchFact { name: close }
  expect assessment.rule == fact("lease", unknown)
}

test "the questions are just the unknowns that could matter" (seed: u64, size: FactCount) {
  for rule in model.random_rules(seed, size) {
    open = model.facts_in(rule).filter(each => each.truth is none).map(each => each.name)
    expect Assessment(rule).questions() == open.filter(name => model.could_matter(rule, name))
  }
}

test "an answer changes that fact and no other" (seed: u64, size: FactCount, truth: Truth) {
  for rule in model.random_rules(seed, size) {
    for at, target in model.facts_in(rule) {
      var assessment = Assessment(rule), expected = model.facts_in(rule)
      assessment.set(target.name, truth)
      expected[at].truth = truth
      expect model.facts_in(assessment.rule) == expected

      assessment.set(target.name, target.truth)
      expect assessment.rule == rule
    }
  }
}

test "making a reversal's changes reverses the verdict" (seed: u64, size: FactCount) {
  for rule in model.random_rules(seed, size) {
    var assessment = Assessment(rule)
    before = assessment.verdict() else continue
    :possible(plan) = assessment.reversal() else continue
    for change in plan.changes { assessment.set(change.name, change.to) }
    expect assessment.verdict() == not before
  }
}
