// Why an answer changes just the fact that it names.

part of verdict

spec fn answered(facts: [Fact], name: Str, truth: Truth) -> [Fact] {
  facts.map(fact => if fact.name == name { Fact { ..fact, truth } } else { fact })
}

proof fn answer_changes_one_fact(rule: Rule, name: Str, truth: Truth) {
  claim facts_in(with_answer(rule, name, truth)) == answered(facts_in(rule), name, truth)

  match rule {
    :fact(_) => {}
    :negated(inner) => answer_changes_one_fact(inner, name, truth)
    :group(_, parts) => {
      prove every part in parts {
        facts_in(with_answer(part, name, truth)) == answered(facts_in(part), name, truth)
      } by {
        answer_changes_one_fact(part, name, truth)
      }

      answers_join(parts, name, truth)
    }
  }
}

proof fn answers_join(parts: [Rule], name: Str, truth: Truth) {
  require every part in parts {
    facts_in(with_answer(part, name, truth)) == answered(facts_in(part), name, truth)
  }

  claim parts.map(part => with_answer(part, name, truth)).flat_map(part => facts_in(part))
    == answered(parts.flat_map(part => facts_in(part)), name, truth)

  if parts.size > 0 { answers_join(parts[..parts.size - 1], name, truth) }
}

proof fn stray_answer_changes_nothing(rule: Rule, name: Str, truth: Truth) {
  require not has_fact_called(name, rule)
  claim with_answer(rule, name, truth) == rule

  match rule {
    :fact(_) => {}
    :negated(inner) => stray_answer_changes_nothing(inner, name, truth)
    :group(_, parts) => {
      prove every part in parts { with_answer(part, name, truth) == part } by {
        stray_answer_changes_nothing(part, name, truth)
      }
    }
  }
}

proof fn answer_is_for_one_part(parts: [Rule], name: Str, truth: Truth) {
  require names_differ(parts.flat_map(part => facts_in(part)))
  claim every part in parts { names_differ(facts_in(part)) }
  claim every i in 0..parts.size {
    every j in 0..i {
      not (has_fact_called(name, parts[i]) and has_fact_called(name, parts[j]))
    }
  }

  claim every part in parts {
    if not has_fact_called(name, part) { with_answer(part, name, truth) == part }
  } by {
    stray_answer_changes_nothing(part, name, truth)
  }

  parts_are_apart(parts)
}
