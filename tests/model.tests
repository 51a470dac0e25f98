// A slow model of the spec, which tries every way that the facts could be, and small random rules
// to compare it on. It uses the package's types and none of its logic.

import random
import verdict { Answer, Change, Cost, Fact, Hope, Rule }

// A world is one way that the facts could be: the names of those that are true.
pub type World = List<Text>

pub fn is_met(rule: Rule, world: World) -> Bool {
  match rule {
    :fact(fact) => world.has(fact.name)
    :negated(inner) => not is_met(inner, world)
    :group(:all, parts) => parts.all(part => is_met(part, world))
    :group(:any | :short_of(_, _), parts) => parts.any(part => is_met(part, world))
    :group(:at_least(count), parts) => parts.count(part => is_met(part, world)) >= count
  }
}

pub fn facts_in(rule: Rule) -> List<Fact> {
  match rule {
    :fact(fact) => [fact]
    :negated(inner) => facts_in(inner)
    :group(_, parts) => parts.flat_map(part => facts_in(part))
  }
}

// Returns every world that agrees with what's known of the facts.
pub fn worlds(facts: [Fact]) -> List<World> {
  var all: List<World> = [[]]
  for fact in facts {
    where_true = all.map(world => world + [fact.name])
    if fact.truth == true { all = where_true } else if fact.truth is none { all += where_true }
  }

  all
}

// Returns the outcome that these facts force on the rule, if they force one.
pub fn forced_outcome(rule: Rule, facts: [Fact]) -> Bool? {
  outcomes = worlds(facts).map(world => is_met(rule, world))
  if not outcomes.has(false) { true } else if not outcomes.has(true) { false } else { none }
}

// Returns the outcome that the rule's fixed facts force by themselves, if they force one.
pub fn forced_by_fixed_facts(rule: Rule) -> Bool? {
  facts = facts_in(rule)
  forced_outcome(rule, knowing_only(facts, facts.filter(fact => fact.cost is none)))
}

// Few enough that every combination can be tried.
pub type FactCount = Int where 0 <= it <= 6

// For tests that don't try every combination.
pub type LargeFactCount = Int where 7 <= it <= 80

// Returns a batch of rules with `size` facts each. They include empty groups, and counts of zero or
// of more than a group has.
pub fn random_rules(seed: u64, size: Size) -> List<Rule> {
  var rng = random.new(seed), rules = List<Rule>()
  for _ in 0..10 { rules.push(random_rule(edit rng, 0, size)) }
  rules
}

// The facts are numbered from `first` up to `end`.
fn random_rule(edit rng: random.Rng, first: Int, end: Int) -> Rule {
  if rng.below(5) == 0 { return :negated(random_rule(edit rng, first, end)) }
  if end - first == 1 and rng.below(6) > 0 { return :fact(random_fact(edit rng, "f{first}")) }

  var parts = List<Rule>(), next = first
  while next < end {
    size = if rng.below(20) == 0 { 0 } else { 1 + rng.below((end - next + 1) / 2) }
    parts.push(random_rule(edit rng, next, next + size))
    next += size
  }

  match rng.below(8) {
    0 | 1 => :group(:all, parts)
    2 | 3 => :group(:any, parts)
    4 => :group(:at_least(rng.below(parts.size + 3)), parts)
    else => :group(:at_least((parts.size + 1 + rng.below(2)) / 2), parts)
  }
}

fn random_fact(edit rng: random.Rng, name: Str) -> Fact {
  truths: [Bool?; 3] = [true, false, none]

  // With so few costs, many plans tie.
  costs: [Cost?; 6] = [none, 0, 1, 2, 3, 7]
  Fact { name, truth: truths[rng.below(3)], cost: costs[rng.below(6)] }
}

// Returns the names of about a third of the rule's facts.
pub fn random_names(seed: u64, rule: Rule) -> List<Text> {
  var rng = random.new(seed), names = List<Text>()
  for fact in facts_in(rule) {
    if rng.below(3) == 0 { names.push(fact.name) }
  }

  names
}

pub fn subsets(facts: [Fact]) -> List<List<Fact>> {
  var all: List<List<Fact>> = [[]]
  for fact in facts { all += all.map(subset => subset + [fact]) }
  all
}

// Returns the facts, with all but those in `kept` made unknown.
pub fn knowing_only(facts: [Fact], kept: [Fact]) -> List<Fact> {
  facts.map(fact => if kept.has(fact) { fact } else { Fact { ..fact, truth: none } })
}

// Returns every list of changes that could be made to these facts.
pub fn possible_changes(facts: [Fact]) -> List<List<Change>> {
  var all: List<List<Change>> = [[]]
  for fact in facts {
    cost = fact.cost else continue
    before = copy all
    for to in [true, false] {
      if fact.truth != to {
        all += before.map(changes => changes + [Change { name: fact.name, to, cost }])
      }
    }
  }

  all
}

pub fn after_changes(facts: [Fact], changes: [Change]) -> List<Fact> {
  facts.map(fact => {
    change = changes.first_where(each => each.name == fact.name) else return fact
    Fact { ..fact, truth: change.to }
  })
}

// Returns every list of changes that's sure to give the rule the outcome, however dear.
pub fn ways_to(rule: Rule, outcome: Bool) -> List<List<Change>> {
  facts = facts_in(rule)
  possible_changes(facts).filter(changes => {
    forced_outcome(rule, after_changes(facts, changes)) == outcome
  })
}

// Returns every way that some or all of the unknown facts could turn out.
pub fn possible_answers(facts: [Fact]) -> List<List<Answer>> {
  var all: List<List<Answer>> = [[]]
  for fact in facts.filter(each => each.truth is none) {
    before = copy all
    for truth in [true, false] {
      all += before.map(answers => answers + [Answer { name: fact.name, truth }])
    }
  }

  all
}

pub fn after_answers(facts: [Fact], answers: [Answer]) -> List<Fact> {
  facts.map(fact => {
    answer = answers.first_where(each => each.name == fact.name) else return fact
    Fact { ..fact, truth: answer.truth }
  })
}

// Returns every hope of the outcome, however dear. Those with no answers are the sure plans.
pub fn hopes(rule: Rule, outcome: Bool) -> List<Hope> {
  facts = facts_in(rule)
  var all = List<Hope>()
  for answers in possible_answers(facts) {
    answered = after_answers(facts, answers)
    not_asked = facts.filter(fact => not answers.any(answer => answer.name == fact.name))
    for changes in possible_changes(not_asked) {
      if forced_outcome(rule, after_changes(answered, changes)) == outcome {
        all.push(Hope { answers, changes, total_cost: changes.sum(change => change.cost) })
      }
    }
  }

  all
}

// The lower, the better.
pub fn rank(hope: Hope) -> (i128, Int, Int) {
  (hope.total_cost, hope.answers.size, hope.changes.size)
}

// Whether the rule's outcome hangs on this fact alone, in some world that's still possible.
pub fn could_matter(rule: Rule, name: Text) -> Bool {
  worlds(facts_in(rule)).any(world => {
    is_met(rule, world + [name]) != is_met(rule, world.filter(other => other != name))
  })
}

// Whether reaching the outcome hangs on this fact alone, for some way that the fixed facts could
// be.
pub fn could_open_a_way(rule: Rule, name: Text, outcome: Bool) -> Bool {
  fixed = facts_in(rule).filter(fact => fact.cost is none)
  fixed.any(fact => fact.name == name) and worlds(fixed).any(world => {
    can_reach(rule, world + [name], outcome)
      != can_reach(rule, world.filter(other => other != name), outcome)
  })
}

fn can_reach(rule: Rule, fixed_world: World, outcome: Bool) -> Bool {
  changeable = knowing_only(facts_in(rule).filter(fact => fact.cost is not none), [])
  worlds(changeable).any(changed => is_met(rule, fixed_world + changed) == outcome)
}

// Returns the hopes that count on no answer that was passed over, and cost less than every plan.
pub fn hopes_worth_asking(rule: Rule, outcome: Bool, passed_over: [Text]) -> List<Hope> {
  all = hopes(rule, outcome)
  plans = all.filter(hope => hope.answers.is_empty())
  all.filter(hope => {
    not hope.answers.any(answer => passed_over.has(answer.name))
      and plans.all(plan => hope.total_cost < plan.total_cost)
  })
}
