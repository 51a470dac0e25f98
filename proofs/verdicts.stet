// Why working a rule out from the bottom up gives just what its facts force.

part of verdict

proof fn group_facts(parts: [Rule]) {
  spec all = parts.flat_map(part => facts_in(part))
  claim every part in parts {
    every fact in facts_in(part) { all.has(fact) }
  }

  claim every fact in all {
    any part in parts { facts_in(part).has(fact) }
  }
}

proof fn parts_are_apart(parts: [Rule]) {
  require names_differ(parts.flat_map(part => facts_in(part)))
  claim every part in parts { names_differ(facts_in(part)) }
  claim are_apart(parts)
}

spec fn share_no_name(a: [Fact], b: [Fact]) -> Bool {
  every x in a {
    every y in b { x.name != y.name }
  }
}

proof fn verdict_is_forced(rule: Rule, changes: [Change], world: World) {
  require is_possible(world, facts_in(rule), changes)
  claim if verdict_after(rule, changes) is some(outcome) { is_met(rule, world) == outcome }

  match rule {
    :fact(_) => {}
    :negated(inner) => verdict_is_forced(inner, changes, world)
    :group(_, parts) => {
      prove every part in parts {
        if verdict_after(part, changes) is some(outcome) { is_met(part, world) == outcome }
      } by {
        verdict_is_forced(part, changes, world)
      }
    }
  }
}

proof fn only_its_facts_count(rule: Rule, a: World, b: World) {
  require agree_on(facts_in(rule), a, b)
  claim is_met(rule, a) == is_met(rule, b)

  match rule {
    :fact(_) => {}
    :negated(inner) => only_its_facts_count(inner, a, b)
    :group(_, parts) => {
      prove every part in parts { is_met(part, a) == is_met(part, b) } by {
        only_its_facts_count(part, a, b)
      }
    }
  }
}

// Takes each part's facts from that part's own world.
spec fn combined(parts: [Rule], worlds: [World]) -> World {
  if parts.size == 0 or worlds.size < parts.size { return World { true_names: [] } }
  last = parts.size - 1
  names = facts_in(parts[last]).map(fact => fact.name)
  others = combined(parts[..last], worlds).true_names.filter(name => not names.has(name))
  World { true_names: others + worlds[last].true_names.filter(name => names.has(name)) }
}

spec fn are_apart(parts: [Rule]) -> Bool {
  every i in 0..parts.size {
    every j in 0..i { share_no_name(facts_in(parts[i]), facts_in(parts[j])) }
  }
}

proof fn combined_agrees(parts: [Rule], worlds: [World], at: Int) {
  require are_apart(parts), worlds.size >= parts.size, 0 <= at < parts.size
  claim agree_on(facts_in(parts[at]), combined(parts, worlds), worlds[at])

  if at < parts.size - 1 { combined_agrees(parts[..parts.size - 1], worlds, at) }
}

proof fn worlds_combine(parts: [Rule], worlds: [World], changes: [Change]) {
  spec facts = parts.flat_map(part => facts_in(part))

  require names_differ(facts), worlds.size == parts.size
  require every i, part in parts { is_possible(worlds[i], facts_in(part), changes) }

  claim is_possible(combined(parts, worlds), facts, changes)
  claim every i, part in parts {
    is_met(part, combined(parts, worlds)) == is_met(part, worlds[i])
  }

  parts_are_apart(parts)
  spec world = combined(parts, worlds)
  prove every i in 0..parts.size { agree_on(facts_in(parts[i]), world, worlds[i]) } by {
    combined_agrees(parts, worlds, i)
  }

  prove every i in 0..parts.size { is_met(parts[i], world) == is_met(parts[i], worlds[i]) } by {
    only_its_facts_count(parts[i], world, worlds[i])
  }
}

// The world in which every unknown fact pushes the rule toward `outcome`.
spec fn leaning(rule: Rule, changes: [Change], outcome: Bool) -> World {
  match rule {
    :fact(fact) => World {
      true_names: if truth_after(fact, changes) else outcome { [fact.name] } else { [] },
    }
    :negated(inner) => leaning(inner, changes, not outcome)
    :group(_, parts) => combined(parts, parts.map(part => leaning(part, changes, outcome)))
  }
}

proof fn leaning_decides(rule: Rule, changes: [Change], outcome: Bool) {
  require names_differ(facts_in(rule))
  claim is_possible(leaning(rule, changes, outcome), facts_in(rule), changes)
  claim is_met(rule, leaning(rule, changes, outcome)) == (verdict_after(rule, changes) else outcome)

  match rule {
    :fact(_) => {}
    :negated(inner) => leaning_decides(inner, changes, not outcome)
    :group(_, parts) => {
      parts_are_apart(parts)
      prove every part in parts {
        is_possible(leaning(part, changes, outcome), facts_in(part), changes)
          and is_met(part, leaning(part, changes, outcome))
            == (verdict_after(part, changes) else outcome)
      } by {
        leaning_decides(part, changes, outcome)
      }

      worlds_combine(parts, parts.map(part => leaning(part, changes, outcome)), changes)
      spec world = leaning(rule, changes, outcome)
      prove every part in parts {
        is_met(part, world) == (verdict_after(part, changes) else outcome)
      }

      prove if outcome {
        parts.count(part => is_met(part, world))
          == parts.size - parts.count(part => verdict_after(part, changes) == false)
      }

      prove if not outcome {
        parts.count(part => is_met(part, world))
          == parts.count(part => verdict_after(part, changes) == true)
      }
    }
  }
}

proof fn verdict_is_exact(rule: Rule, changes: [Change], outcome: Bool) {
  require names_differ(facts_in(rule))
  claim (verdict_after(rule, changes) == outcome) == forces(facts_in(rule), changes, rule, outcome)

  leaning_decides(rule, changes, not outcome)
  prove every world: World {
    if is_possible(world, facts_in(rule), changes) and verdict_after(rule, changes) == outcome {
      is_met(rule, world) == outcome
    }
  } by {
    verdict_is_forced(rule, changes, world)
  }
}
