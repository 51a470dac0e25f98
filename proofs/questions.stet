// Why the unknown facts with no settled group around them are just those that could matter.

part of verdict

spec fn open_names(rule: Rule) -> [Text] {
  if verdict_after(rule, []) is not none { return [] }
  match rule {
    :fact(fact) => [fact.name]
    :negated(inner) => open_names(inner)
    :group(_, parts) => parts.flat_map(part => open_names(part))
  }
}

proof fn open_names_decide(rule: Rule, a: World, b: World) {
  require is_possible(a, facts_in(rule), []), is_possible(b, facts_in(rule), [])
  require answer_alike(open_names(rule), a, b)
  claim is_met(rule, a) == is_met(rule, b)

  if verdict_after(rule, []) is not none {
    verdict_is_forced(rule, [], a)
    verdict_is_forced(rule, [], b)  // A settled rule comes out the same in both worlds.
    return
  }

  match rule {
    :fact(_) => {}
    :negated(inner) => open_names_decide(inner, a, b)
    :group(_, parts) => {
      prove every part in parts { is_met(part, a) == is_met(part, b) } by {
        open_names_decide(part, a, b)
      }
    }
  }
}

// Settles the unknowns so that `target` of the truths are true, if that's within reach.
spec fn settled(truths: [Truth], target: Int) -> [Bool] {
  claim result.size == truths.size
  claim every i, truth in truths { truth is none or truth == result[i] }
  claim if truths.count(truth => truth == true)
      <= target
      <= truths.size - truths.count(truth => truth == false) {
    result.count(is_true => is_true) == target
  }

  if truths.size == 0 { return [] }
  rest = truths[..truths.size - 1]
  is_true = truths[truths.size - 1] else (target > rest.count(truth => truth == true))
  settled(rest, target - Int(is_true)) + [is_true]
}

// Flipping a fact of one part does nothing to the others.
proof fn flip_stays_in_part(parts: [Rule], at: Int, name: Text, world: World) {
  require are_apart(parts), 0 <= at < parts.size
  require any fact in facts_in(parts[at]) { fact.name == name }
  claim every i, part in parts {
    i == at or agree_on(facts_in(part), world, flipped(world, name))
  }

  claim every i, part in parts {
    i == at or is_met(part, world) == is_met(part, flipped(world, name))
  }

  prove every i in 0..parts.size {
    if i != at {
      is_met(parts[i], world) == is_met(parts[i], flipped(world, name))
    }
  } by {
    only_its_facts_count(parts[i], world, flipped(world, name))
  }
}

// If a group is one part short without the part at `at`, then it hangs on whatever that part does.
proof fn part_tips_group(quorum: Quorum, parts: List<Rule>, at: Int, name: Text, world: World) {
  require names_differ(facts_in(:group(quorum, parts))), 0 <= at < parts.size
  require is_possible(world, facts_in(:group(quorum, parts)), []), hangs_on(name, parts[at], world)
  require parts.count(part => is_met(part, world)) - Int(is_met(parts[at], world))
    == threshold(quorum, parts.size) - 1
  claim hangs_on(name, :group(quorum, parts), world)

  spec other = flipped(world, name)
  parts_are_apart(parts)
  group_facts(parts)
  if not any fact in facts_in(parts[at]) { fact.name == name } {
    only_its_facts_count(parts[at], world, other)
  }

  flip_stays_in_part(parts, at, name, world)
  prove every part in parts { is_possible(other, facts_in(part), []) }
  count_differs_at(parts, at, part => is_met(part, world), part => is_met(part, other))
}

// An open group's other parts can always be settled so that it's one part short.
proof fn open_part_matters(quorum: Quorum, parts: List<Rule>, at: Int, name: Text, inner: World) {
  require names_differ(facts_in(:group(quorum, parts))), 0 <= at < parts.size
  require verdict_after(:group(quorum, parts), []) is none, verdict_after(parts[at], []) is none
  require hangs_on(name, parts[at], inner)
  claim could_matter(name, :group(quorum, parts))

  spec needed = threshold(quorum, parts.size)
  spec is_inner_met = is_met(parts[at], inner)
  spec open = parts.map(part => verdict_after(part, []))
  spec truths = open.with_item_at(at, is_inner_met)
  count_with(open, at, is_inner_met, truth => truth == true)
  count_with(open, at, is_inner_met, truth => truth == false)
  spec outcomes = settled(truths, needed - 1 + Int(is_inner_met))
  prove outcomes.count(is_true => is_true) == needed - 1 + Int(is_inner_met)

  spec worlds = range_list(0, parts.size)
    .map(i => if i == at { inner } else { leaning(parts[i], [], outcomes[i]) })
  parts_are_apart(parts)
  prove every i in 0..parts.size {
    is_possible(worlds[i], facts_in(parts[i]), []) and is_met(parts[i], worlds[i]) == outcomes[i]
  } by {
    leaning_decides(parts[i], [], outcomes[i])
  }

  spec world = combined(parts, worlds)
  worlds_combine(parts, worlds, [])
  prove parts.map(part => is_met(part, world)) == outcomes
  combined_agrees(parts, worlds, at)
  only_its_facts_count(parts[at], world, inner)
  only_its_facts_count(parts[at], flipped(world, name), flipped(inner, name))
  prove hangs_on(name, parts[at], world)
  part_tips_group(quorum, parts, at, name, world)
}

proof fn open_name_matters(rule: Rule, name: Text) {
  require names_differ(facts_in(rule)), open_names(rule).has(name)
  claim could_matter(name, rule)

  match rule {
    :fact(_) => prove hangs_on(name, rule, World { true_names: [] })
    :negated(inner) => open_name_matters(inner, name)
    :group(quorum, parts) => {
      prove parts.any(part => open_names(part).has(name))
      at = parts.find_where(part => open_names(part).has(name)) else return
      parts_are_apart(parts)
      open_name_matters(parts[at], name)
      prove every world: World {
        if hangs_on(name, parts[at], world) { could_matter(name, rule) }
      } by {
        open_part_matters(quorum, parts, at, name, world)
      }
    }
  }
}

proof fn other_name_cannot_matter(rule: Rule, name: Text) {
  require not open_names(rule).has(name)
  claim not could_matter(name, rule)

  prove every world: World { not hangs_on(name, rule, world) } by {
    if hangs_on(name, rule, world) { open_names_decide(rule, world, flipped(world, name)) }
  }
}

proof fn open_names_are_the_questions(rule: Rule) {
  require names_differ(facts_in(rule))
  claim every name: Text { open_names(rule).has(name) == could_matter(name, rule) } by {
    if open_names(rule).has(name) {
      open_name_matters(rule, name)
    } else {
      other_name_cannot_matter(rule, name)
    }
  }

  claim are_enough_to_decide(open_names(rule), rule)

  prove every a: World {
    every b: World {
      if is_possible(a, facts_in(rule), [])
          and is_possible(b, facts_in(rule), [])
          and answer_alike(open_names(rule), a, b) {
        is_met(rule, a) == is_met(rule, b)
      }
    }
  } by {
    open_names_decide(rule, a, b)
  }
}
