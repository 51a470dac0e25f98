// What a rule means, and what it is for facts to force an outcome. The other files in meaning/
// build on this one. Together they define the terms of the package's claims, and none of them is
// compiled.

part of verdict

// One way that all the facts could be.
pub spec data World { true_names: List<Text> }

pub spec fn is_met(rule: Rule, world: World) -> Bool {
  match rule {
    :fact(fact) => world.true_names.has(fact.name)
    :negated(inner) => not is_met(inner, world)
    :group(quorum, parts) => {
      parts.count(part => is_met(part, world)) >= threshold(quorum, parts.size)
    }
  }
}

pub spec fn threshold(quorum: Quorum, size: Int) -> Int {
  match quorum {
    :all => size
    :any | :short_of(_, _) => 1
    :at_least(count) => count
  }
}

// How many of a group's `size` parts have to have the outcome, for the group to have it.
pub spec fn parts_required(quorum: Quorum, size: Int, outcome: Bool) -> Int {
  if outcome { threshold(quorum, size) } else { max(size - threshold(quorum, size) + 1, 0) }
}

pub spec fn facts_in(rule: Rule) -> [Fact] {
  match rule {
    :fact(fact) => [fact]
    :negated(inner) => facts_in(inner)
    :group(_, parts) => parts.flat_map(part => facts_in(part))
  }
}

pub spec fn names_differ(facts: [Fact]) -> Bool {
  every i in 0..facts.size {
    every j in 0..i { facts[i].name != facts[j].name }
  }
}

// Whether this is the name of the first fact that repeats an earlier one's name.
pub spec fn is_first_repeat(name: Text, facts: [Fact]) -> Bool {
  any at, fact in facts {
    fact.name == name
      and facts[..at].any(earlier => earlier.name == name)
      and names_differ(facts[..at])
  }
}

// Whether these are the names of some of the facts, in the facts' order. If no two facts share a
// name, that lists none twice.
pub spec fn are_listed_in_order(names: [Text], facts: [Fact]) -> Bool {
  names == facts.map(fact => fact.name).filter(name => names.has(name))
}

// What's known of a fact once the changes are made.
pub spec fn truth_after(fact: Fact, changes: [Change]) -> Truth {
  if changes.find_where(change => change.name == fact.name) is some(at) {
    changes[at].to
  } else {
    fact.truth
  }
}

// Whether a world agrees with all that's known of the facts, once the changes are made.
pub spec fn is_possible(world: World, facts: [Fact], changes: [Change]) -> Bool {
  every fact in facts {
    if truth_after(fact, changes) is some(truth) { world.true_names.has(fact.name) == truth }
  }
}

// Whether the facts, once the changes are made, give the rule this outcome whatever else is true.
pub spec fn forces(facts: [Fact], changes: [Change], rule: Rule, outcome: Bool) -> Bool {
  every world: World {
    if is_possible(world, facts, changes) { is_met(rule, world) == outcome }
  }
}

// The verdict from the bottom up, once the changes are made. If no name is repeated, that's just
// what the facts force, as `verdict_is_exact` proves.
spec fn verdict_after(rule: Rule, changes: [Change]) -> Truth {
  match rule {
    :fact(fact) => truth_after(fact, changes)
    :negated(inner) => if verdict_after(inner, changes) is some(truth) { not truth } else { none }
    :group(quorum, parts) => {
      yes = parts.count(part => verdict_after(part, changes) == true)
      no = parts.count(part => verdict_after(part, changes) == false)
      needed = threshold(quorum, parts.size)
      if yes >= needed { true } else if parts.size - no < needed { false } else { none }
    }
  }
}
