// What an outcome needs of each of a rule's facts. Most of the other proofs reason in these terms.

part of verdict

// A fact, and the truth that would push the rule toward an outcome.
spec data Need { fact: Fact, wanted: Bool }

spec fn needs(rule: Rule, outcome: Bool) -> [Need] {
  match rule {
    :fact(fact) => [Need { fact, wanted: outcome }]
    :negated(inner) => needs(inner, not outcome)
    :group(_, parts) => parts.flat_map(part => needs(part, outcome))
  }
}

spec fn holds(need: Need, world: World) -> Bool {
  world.true_names.has(need.fact.name) == need.wanted
}

spec fn all_hold(all: [Need], world: World) -> Bool {
  every need in all { holds(need, world) }
}

spec fn takes_a_change(need: Need, pricing: Pricing) -> Bool {
  need.fact.truth != need.wanted and not takes_an_answer(need.fact, pricing)
}

proof fn needs_are_of_facts(rule: Rule, outcome: Bool) {
  claim needs(rule, outcome).map(need => need.fact) == facts_in(rule)

  match rule {
    :fact(_) => {}
    :negated(inner) => needs_are_of_facts(inner, not outcome)
    :group(_, parts) => {
      prove every part in parts {
        needs(part, outcome).map(need => need.fact) == facts_in(part)
      } by {
        needs_are_of_facts(part, outcome)
      }

      needs_join(parts, outcome)
    }
  }
}

proof fn needs_join(parts: [Rule], outcome: Bool) {
  require every part in parts {
    needs(part, outcome).map(need => need.fact) == facts_in(part)
  }

  claim parts.flat_map(part => needs(part, outcome)).map(need => need.fact)
    == parts.flat_map(part => facts_in(part))

  if parts.size > 0 { needs_join(parts[..parts.size - 1], outcome) }
}
