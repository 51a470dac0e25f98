import verdict { Answer, Assessment, Change, Cost, Hope, Plan, Rule }
import verdict { all_of, any_of, at_least, fact, negated, unknown }
import ./model { FactCount }

fn yes(name: Str) -> Answer { Answer { name, truth: true } }

fn no(name: Str) -> Answer { Answer { name, truth: false } }

fn buy(name: Str, cost: Cost) -> Change { Change { name, to: true, cost } }

fn passing(names: [Text]) -> Set<Text> { Set.of(names) }

fn bond_or_form(bond: Cost, form: Cost) -> Rule {
  any_of([fact("bond", false, bond), all_of([fact("citizen", unknown), fact("form", false, form)])])
}

test "someone is asked about citizenship before they're sent to pay a bond" {
  var assessment = Assessment(bond_or_form(9000, 1))
  bond = Plan { changes: [buy("bond", 9000)], total_cost: 9000 }
  expect assessment.hope_of(true)
    == Hope { answers: [yes("citizen")], changes: [buy("form", 1)], total_cost: 1 }
  expect assessment.reversal() == :possible(bond)
  expect assessment.questions().is_empty()

  assessment.set("citizen", true)
  expect assessment.hope_of(true) is none
  expect assessment.cheapest_way_to(true) == Plan { changes: [buy("form", 1)], total_cost: 1 }

  assessment.set("citizen", false)
  expect assessment.hope_of(true) is none
  expect assessment.cheapest_way_to(true) == bond
}

test "there's no hope if asking would save nothing" {
  expect Assessment(bond_or_form(100, 100)).hope_of(true) is none
}

test "a hope can count on a no, and on a fact that could be paid for" {
  var assessment = Assessment(all_of([
    fact("fee", false, cost: 50),
    fact("reference", unknown, cost: 60),
    negated(fact("banned", unknown)),
  ]))

  expect assessment.cheapest_way_to(true) is none
  expect assessment.hope_of(true)
    == Hope { answers: [yes("reference"), no("banned")], changes: [buy("fee", 50)], total_cost: 50 }

  assessment.set("banned", false)
  expect assessment.cheapest_way_to(true)?.total_cost == 110
  expect assessment.hope_of(true)
    == Hope { answers: [yes("reference")], changes: [buy("fee", 50)], total_cost: 50 }

  assessment.set("reference", false)
  expect assessment.hope_of(true) is none
}

test "when an answer disappoints, the next hope counts on others" {
  documents: List<Rule> = [
    fact("passport", unknown),
    fact("bill", unknown, cost: 30),
    fact("lease", false, cost: 400),
    fact("payslip", false, cost: 20),
    fact("licence", unknown),
  ]

  var assessment = Assessment(all_of([fact("fee", false, cost: 5), at_least(2, documents)]))
  expect assessment.cheapest_way_to(true)?.total_cost == 55
  expect assessment.hope_of(true)
    == Hope { answers: [yes("passport"), yes("bill")], changes: [buy("fee", 5)], total_cost: 5 }

  assessment.set("passport", false)
  expect assessment.hope_of(true)
    == Hope { answers: [yes("bill"), yes("licence")], changes: [buy("fee", 5)], total_cost: 5 }

  assessment.set("bill", false)
  assessment.set("licence", true)
  expect assessment.hope_of(true) is none
  expect assessment.cheapest_way_to(true)
    == Plan { changes: [buy("fee", 5), buy("payslip", 20)], total_cost: 25 }
}

test "fewer answers win over fewer changes" {
  rule = any_of([
    all_of([fact("a", unknown), fact("b", unknown), fact("c", false, cost: 10)]),
    all_of([fact("d", unknown), fact("e", false, cost: 4), fact("f", false, cost: 6)]),
    fact("g", false, cost: 11),
  ])

  expect Assessment(rule).hope_of(true)
    == Hope { answers: [yes("d")], changes: [buy("e", 4), buy("f", 6)], total_cost: 10 }
}

test "an unknown verdict has a hope of each outcome" {
  assessment =
    Assessment(all_of([fact("resident", true, cost: 500), fact("insured", unknown, cost: 80)]))

  expect assessment.verdict() == unknown
  expect assessment.hope_of(true) == Hope { answers: [yes("insured")], changes: [], total_cost: 0 }
  expect assessment.hope_of(false) == Hope { answers: [no("insured")], changes: [], total_cost: 0 }
}

test "there's no hope of an outcome that's ruled out, or that the rule already has" {
  rule = all_of([fact("over 18", false), fact("citizen", unknown), fact("fee", false, cost: 50)])
  expect Assessment(rule).hope_of(each(true, false)) is none
}

test "an unknown that's free to change isn't asked about" {
  free_consent = all_of([fact("fee", false, cost: 50), fact("consent", unknown, cost: 0)])
  expect Assessment(free_consent).hope_of(true) is none

  changes: List<Change> = [buy("fee", 50), buy("consent", 0)]
  expect Assessment(all_of([free_consent, fact("citizen", unknown)])).hope_of(true)
    == Hope { answers: [yes("citizen")], changes, total_cost: 50 }
}

test "a hope's costs add up exactly, and can save as little as 1" {
  most = Int.max_value()
  rule = all_of([fact("a", false, most), fact("b", false, most), fact("c", unknown, cost: 1)])
  expect Assessment(rule).hope_of(true)?.total_cost == i128(most) * 2
}

test "when a question is passed over, the hope counts on another" {
  var assessment = Assessment(all_of([
    fact("form", false, cost: 1),
    any_of([fact("bond", false, cost: 9000), fact("born here", unknown), fact("veteran", unknown)]),
  ]))

  expect assessment.hope_of(true)?.answers == [yes("born here")]
  expect assessment.hope_of(true, passing(["born here"]))
    == Hope { answers: [yes("veteran")], changes: [buy("form", 1)], total_cost: 1 }
  expect assessment.hope_of(true, passing(["born here", "veteran"])) is none
  expect assessment.cheapest_way_to(true)
    == Plan { changes: [buy("form", 1), buy("bond", 9000)], total_cost: 9001 }

  assessment.set("veteran", true)
  expect assessment.hope_of(true, passing(["born here"])) is none
  expect assessment.cheapest_way_to(true) == Plan { changes: [buy("form", 1)], total_cost: 1 }
  expect assessment.rule.facts().any(each => each.name == "born here" and each.truth == unknown)
}

test "a hope may pay to settle a fact that was passed over, unless it's fixed" {
  assessment = Assessment(all_of([
    fact("fee", false, cost: 50),
    fact("reference", unknown, cost: 60),
    negated(fact("banned", unknown)),
  ]))

  changes: List<Change> = [buy("fee", 50), buy("reference", 60)]
  expect assessment.hope_of(true, passing(["reference"]))
    == Hope { answers: [no("banned")], changes, total_cost: 110 }

  expect assessment.hope_of(true, passing(["banned"])) is none
  expect assessment.cheapest_way_to(true) is none
  expect assessment.reversal() == :depends_on(["banned"])
}

test "a hope of a no pays for a question that's passed over, and ends if that fact is fixed" {
  assessment = Assessment(any_of([
    fact("lease", true, cost: 400),
    fact("reference", unknown, cost: 60),
    fact("guarantor", unknown),
  ]))

  lease = Change { name: "lease", to: false, cost: 400 }
  reference = Change { name: "reference", to: false, cost: 60 }
  expect assessment.cheapest_way_to(true) == Plan { changes: [], total_cost: 0 }
  expect assessment.hope_of(false)
    == Hope { answers: [no("reference"), no("guarantor")], changes: [lease], total_cost: 400 }
  expect assessment.hope_of(false, passing(["reference"]))
    == Hope { answers: [no("guarantor")], changes: [lease, reference], total_cost: 460 }
  expect assessment.hope_of(false, passing(["guarantor"])) is none
}

test "a hope may count on an unknown that the reversal doesn't depend on" {
  owes = all_of([fact("in debt", unknown), fact("unpaid", true, cost: 10)])
  assessment = Assessment(all_of([
    fact("fee", false, cost: 50),
    negated(any_of([fact("banned", unknown), owes])),
    fact("adult", unknown),
  ]))

  expect assessment.questions().is_empty()
  expect assessment.reversal() == :depends_on(["banned", "adult"])

  answers: List<Answer> = [no("banned"), no("in debt"), yes("adult")]
  expect assessment.hope_of(true) == Hope { answers, changes: [buy("fee", 50)], total_cost: 50 }

  changes: List<Change> = [buy("fee", 50), Change { name: "unpaid", to: false, cost: 10 }]
  expect assessment.hope_of(true, passing(["in debt"]))
    == Hope { answers: [no("banned"), yes("adult")], changes, total_cost: 60 }
}

test "passing over a fact that's known, or isn't there, changes nothing" {
  assessment = Assessment(all_of([fact("adult", true), bond_or_form(9000, 1)]))
  expect assessment.hope_of(true, passing(["adult", "form", "Citizen", ""]))
    == Hope { answers: [yes("citizen")], changes: [buy("form", 1)], total_cost: 1 }
}

test "a hope is the best that counts on nothing passed over, if it beats every plan" (
  seed: u64,
  size: FactCount,
  outcome: Bool,
) {
  for rule in model.random_rules(seed, size) {
    for passed_over in [List<Text>(), model.random_names(seed, rule)] {
      worth_asking = model.hopes_worth_asking(rule, outcome, passed_over)
      found = Assessment(rule).hope_of(outcome, passing(passed_over))
      expect (found is none) == worth_asking.is_empty()
      hope = found else continue

      expect worth_asking.has(hope)
      for other in worth_asking { expect model.rank(hope) <= model.rank(other) }
    }
  }
}

// `truths` is how the unknown facts really are, which the caller only learns by asking.
test "asking until there's no hope gets the price that knowing everything would" (
  seed: u64,
  size: FactCount,
  outcome: Bool,
  truths: [Bool; 6],
) {
  for rule in model.random_rules(seed, size) {
    var all_known = Assessment(rule), asked = Assessment(rule), unasked = Map<Text, Bool>()
    for at, each in model.facts_in(rule).filter(each => each.truth is none) {
      all_known.set(each.name, truths[at])
      unasked[each.name] = truths[at]
    }

    while asked.hope_of(outcome) is some(hope) {
      expect not hope.answers.is_empty()
      for answer in hope.answers {
        truth = unasked.swap_remove(answer.name) else panic("{answer.name} is already known")
        asked.set(answer.name, truth)
      }
    }

    expect asked.cheapest_way_to(outcome)?.total_cost
      == all_known.cheapest_way_to(outcome)?.total_cost
  }
}
