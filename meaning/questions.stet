// What it means for an unknown fact to matter, and for its answer to be recorded.

part of verdict

// Whether a world is possible with this fact either way, and the fact then decides the outcome.
pub spec fn hangs_on(name: Text, rule: Rule, world: World) -> Bool {
  other = flipped(world, name)
  is_possible(world, facts_in(rule), [])
    and is_possible(other, facts_in(rule), [])
    and is_met(rule, world) != is_met(rule, other)
}

pub spec fn flipped(world: World, name: Text) -> World {
  names = world.true_names
  World {
    true_names: if names.has(name) { names.filter(other => other != name) } else { names + [name] },
  }
}

pub spec fn could_matter(name: Text, rule: Rule) -> Bool {
  any world: World { hangs_on(name, rule, world) }
}

// Whether any two possible worlds that give the same answers give the rule the same outcome.
pub spec fn are_enough_to_decide(questions: [Text], rule: Rule) -> Bool {
  every a: World {
    every b: World {
      if is_possible(a, facts_in(rule), [])
          and is_possible(b, facts_in(rule), [])
          and answer_alike(questions, a, b) {
        is_met(rule, a) == is_met(rule, b)
      }
    }
  }
}

pub spec fn answer_alike(questions: [Text], a: World, b: World) -> Bool {
  every name in questions { a.true_names.has(name) == b.true_names.has(name) }
}

pub spec fn has_fact_called(name: Str, rule: Rule) -> Bool {
  facts_in(rule).any(fact => fact.name == name)
}

// The same rule, except for the truth of the fact that has exactly this name.
pub spec fn with_answer(rule: Rule, name: Str, truth: Truth) -> Rule {
  match rule {
    :fact(fact) => if fact.name == name { :fact(Fact { ..fact, truth }) } else { rule }
    :negated(inner) => :negated(with_answer(inner, name, truth))
    :group(quorum, parts) => :group(quorum, parts.map(part => with_answer(part, name, truth)))
  }
}
