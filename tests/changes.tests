import verdict { Assessment, Change, Fact, Plan, Reversal, Rule }
import verdict { all_of, any_of, at_least, fact, fixed, negated, unknown }
import ./model { FactCount }

fn reversal_of(rule: Rule) -> Reversal { Assessment(rule).reversal() }

fn names_changed(rule: Rule) -> List<Text> {
  :possible(plan) = reversal_of(rule) else panic("there's no reversal")
  plan.changes.map(change => change.name)
}

test "two cheap changes beat one dear one" {
  rule = any_of([
    fact("a", false, cost: 10),
    all_of([fact("b", false, cost: 4), negated(fact("c", true, cost: 5))]),
  ])

  changes: List<Change> = [
    Change { name: "b", to: true, cost: 4 },
    Change { name: "c", to: false, cost: 5 },
  ]

  expect reversal_of(rule) == :possible(Plan { changes, total_cost: 9 })
}

test "a yes can be reversed too" {
  parts: List<Rule> = [fact("a", true, cost: 3), fact("b", true, cost: 9), fact("c", true, cost: 1)]
  expect names_changed(at_least(2, parts)) == ["a", "c"]
}

test "a fact is fixed unless it's given a cost" {
  expect names_changed(any_of([fact("a", false), fact("b", false, cost: 1_000)])) == ["b"]
  expect reversal_of(all_of([fact("a", false, fixed), fact("b", false, cost: 1)])) == :impossible
  expect reversal_of(:fact(Fact { name: "a", truth: false })) == :impossible
}

test "a plan pays to settle an unknown, and never hopes for the best" {
  expect names_changed(all_of([fact("a", false, cost: 1), fact("b", unknown, cost: 2)]))
    == ["a", "b"]

  expect reversal_of(all_of([fact("a", false, cost: 1), fact("b", unknown)])) == :depends_on(["b"])
}

test "a reversal isn't called impossible while an unknown fact could still allow it" {
  var assessment =
    Assessment(all_of([fact("has a lease", false, cost: 400), fact("is a citizen", unknown)]))

  expect assessment.reversal() == :depends_on(["is a citizen"])
  assessment.set("is a citizen", true)
  expect assessment.reversal() is :possible(plan) and plan.total_cost == 400
  assessment.set("is a citizen", false)
  expect assessment.reversal() == :impossible
}

test "an unknown verdict has no reversal, but has a way to each outcome" {
  assessment = Assessment(all_of([fact("a", true, cost: 1), fact("b", unknown, cost: 2)]))
  expect assessment.reversal() == :undecided
  expect assessment.cheapest_way_to(true)?.total_cost == 2
  expect assessment.cheapest_way_to(false)?.total_cost == 1
}

test "a tie goes to the fewest changes, and then to the earliest" {
  two = all_of([fact("a", false, cost: 0), fact("b", false, cost: 2)])
  expect names_changed(any_of([two, fact("c", false, cost: 2), fact("d", false, cost: 2)])) == ["c"]
}

test "a free change isn't suggested unless it's needed" {
  parts: List<Rule> = [fact("a", false, cost: 0), fact("b", false, cost: 0), fact("c", true)]
  expect names_changed(at_least(2, parts)) == ["a"]
}

test "the largest costs add up exactly" {
  most = Int.max_value()
  dearer = all_of([fact("a", false, most), fact("b", false, most), fact("c", false, 1)])
  cheaper = all_of([fact("d", false, most), fact("e", false, most)])
  expect Assessment(any_of([dearer, cheaper])).cheapest_way_to(true)?.total_cost == i128(most) * 2
}

test "a plan is the cheapest of all that work" (seed: u64, size: FactCount, outcome: Bool) {
  for rule in model.random_rules(seed, size) {
    that_work = model.ways_to(rule, outcome)
    found = Assessment(rule).cheapest_way_to(outcome)
    expect (found is none) == that_work.is_empty()
    plan = found else continue

    expect that_work.has(plan.changes)
    expect plan.total_cost == total(plan.changes)
    for other in that_work {
      expect (total(plan.changes), plan.changes.size) <= (total(other), other.size)
    }
  }
}

fn total(changes: [Change]) -> Int { changes.sum(change => change.cost) }

test "a reversal is the cheapest way to the other verdict" (seed: u64, size: FactCount) {
  for rule in model.random_rules(seed, size) {
    assessment = Assessment(rule)
    outcome = model.forced_outcome(rule, model.facts_in(rule))
    match assessment.reversal() {
      :possible(plan) => expect outcome is some(now) and assessment.cheapest_way_to(not now) == plan
      :depends_on(_) | :impossible => {
        expect outcome is some(now) and assessment.cheapest_way_to(not now) is none
      }
      :undecided => expect outcome is none
    }
  }
}

test "a reversal is impossible just when the fixed facts rule it out" (seed: u64, size: FactCount) {
  for rule in model.random_rules(seed, size) {
    assessment = Assessment(rule)
    now = assessment.verdict() else continue
    expect (assessment.reversal() == :impossible) == (model.forced_by_fixed_facts(rule) == now)
  }
}

test "a reversal depends on just the unknowns that could allow it" (seed: u64, size: FactCount) {
  for rule in model.random_rules(seed, size) {
    assessment = Assessment(rule)
    now = assessment.verdict() else continue
    :depends_on(names) = assessment.reversal() else continue
    open = model.facts_in(rule).filter(each => each.truth is none).map(each => each.name)
    expect names == open.filter(name => model.could_open_a_way(rule, name, not now))
  }
}
