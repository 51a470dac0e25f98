// Why a statement prices just what could help. With every helpful change left open, a requirement
// that's ruled out has failed, and the facts that have a price are the questions that are left.

part of verdict

spec fn open_fact(need: Need) -> Fact {
  if need.fact.cost is none or need.fact.truth == need.wanted {
    need.fact
  } else {
    Fact { ..need.fact, truth: none }
  }
}

spec fn is_left_open(open: Rule, rule: Rule, outcome: Bool) -> Bool {
  facts_in(open) == needs(rule, outcome).map(need => open_fact(need))
    and every world: World { is_met(open, world) == is_met(rule, world) }
}

proof fn opening_keeps_the_rule(rule: Rule, outcome: Bool) {
  claim is_left_open(left_open(rule, outcome), rule, outcome)

  match rule {
    :fact(_) => {}
    :negated(inner) => opening_keeps_the_rule(inner, not outcome)
    :group(_, parts) => {
      prove every part in parts { is_left_open(left_open(part, outcome), part, outcome) } by {
        opening_keeps_the_rule(part, outcome)
      }

      open_parts_join(parts.map(part => left_open(part, outcome)), parts, outcome)
    }
  }
}

proof fn open_parts_join(open: [Rule], parts: [Rule], outcome: Bool) {
  require open.size == parts.size
  require every i, part in parts { is_left_open(open[i], part, outcome) }
  claim open.flat_map(part => facts_in(part))
    == parts.flat_map(part => needs(part, outcome)).map(need => open_fact(need))
  claim every world: World {
    open.count(part => is_met(part, world)) == parts.count(part => is_met(part, world))
  }

  if parts.size > 0 {
    open_parts_join(open[..parts.size - 1], parts[..parts.size - 1], outcome)
  }
}

proof fn opening_keeps_names(rule: Rule, outcome: Bool) {
  require names_differ(facts_in(rule))
  claim names_differ(facts_in(left_open(rule, outcome)))

  opening_keeps_the_rule(rule, outcome)
  needs_are_of_facts(rule, outcome)
}

spec fn verdict_if_open(rule: Rule, outcome: Bool) -> Truth {
  if lowest_cost(rule, outcome, fully_hopeful) is none { return not outcome }
  if verdict_after(rule, []) == outcome { outcome } else { none }
}

proof fn open_verdict(rule: Rule, outcome: Bool) {
  claim verdict_after(left_open(rule, outcome), []) == verdict_if_open(rule, outcome)

  met_rule_is_free(rule, outcome, fully_hopeful)
  match rule {
    :fact(_) => {}
    :negated(inner) => open_verdict(inner, not outcome)
    :group(quorum, parts) => {
      prove every part in parts {
        verdict_after(left_open(part, outcome), []) == verdict_if_open(part, outcome)
          and if verdict_after(part, []) == outcome {
            lowest_cost(part, outcome, fully_hopeful) == 0
          }
      } by {
        open_verdict(part, outcome)
      }

      open_group_verdict(quorum, parts, outcome)
    }
  }
}

proof fn open_group_verdict(quorum: Quorum, parts: List<Rule>, outcome: Bool) {
  require every part in parts {
    verdict_after(left_open(part, outcome), []) == verdict_if_open(part, outcome)
      and if verdict_after(part, []) == outcome { lowest_cost(part, outcome, fully_hopeful) == 0 }
  }

  spec rule = Rule.group(quorum, parts)
  claim verdict_after(left_open(rule, outcome), []) == verdict_if_open(rule, outcome)

  spec open = parts.map(part => left_open(part, outcome))
  spec needed = parts_required(quorum, parts.size, outcome)
  spec met = parts.count(part => verdict_after(part, []) == outcome)
  spec in_reach = parts.count(part => lowest_cost(part, outcome, fully_hopeful) is not none)
  prove open.count(part => verdict_after(part, []) == outcome) == met
  prove open.count(part => verdict_after(part, []) == (not outcome)) == parts.size - in_reach
  prove met <= in_reach
  prove (lowest_cost(rule, outcome, fully_hopeful) is none) == (in_reach < needed)
  verdicts_add_up(parts)
  prove (verdict_after(rule, []) == outcome) == (met >= needed)
  prove left_open(rule, outcome) == :group(quorum, open)
}

proof fn costless_rule_fails(rule: Rule, outcome: Bool, world: World) {
  require every fact in facts_in(rule) {
    if fact.cost is none and fact.truth is some(truth) { world.true_names.has(fact.name) == truth }
  }

  claim if is_met(rule, world) == outcome { lowest_cost(rule, outcome, fully_hopeful) is not none }

  match rule {
    :fact(_) => {}
    :negated(inner) => costless_rule_fails(inner, not outcome, world)
    :group(_, parts) => {
      prove every part in parts {
        if is_met(part, world) == outcome { lowest_cost(part, outcome, fully_hopeful) is not none }
      } by {
        costless_rule_fails(part, outcome, world)
      }
    }
  }
}

proof fn no_cost_means_ruled_out(rule: Rule, outcome: Bool) {
  require names_differ(facts_in(rule))

  spec at_best = lowest_cost(rule, outcome, fully_hopeful)
  claim (at_best is none) == is_ruled_out(outcome, rule)
  claim at_best is not none
    or (plan_cost(rule, outcome) is none and verdict_after(rule, []) != outcome)

  hoping_costs_no_more(rule, outcome)
  met_rule_is_free(rule, outcome, fully_hopeful)
  prove every world: World {
    if at_best is none and is_possible(world, fixed_facts_in(rule), []) {
      is_met(rule, world) != outcome
    }
  } by {
    costless_rule_fails(rule, outcome, world)
  }

  spec open = left_open(rule, outcome)
  opening_keeps_the_rule(rule, outcome)
  opening_keeps_names(rule, outcome)
  open_verdict(rule, outcome)
  needs_are_of_facts(rule, outcome)
  leaning_decides(open, [], outcome)

  // If there's a cost, this is a world that gives the outcome.
  prove is_possible(leaning(open, [], outcome), fixed_facts_in(rule), [])
}

proof fn priced_names_are_open(entry: Statement, rule: Rule, outcome: Bool, is_barred: Bool) {
  require is_entry_for(entry, rule, outcome, is_barred)
  claim priced_names(entry) == if is_barred { [] } else { open_names(left_open(rule, outcome)) }
  claim prices_lead_to_facts(entry)

  open_verdict(rule, outcome)
  hoping_costs_no_more(rule, outcome)
  open_rule_has_a_name(left_open(rule, outcome))
  if rule is :negated(inner) {
    priced_names_are_open(entry, inner, not outcome, is_barred)
  } else if rule is :group(_, parts) and entry.requirement is :group(group) {
    spec are_barred = is_barred or entry.standing is :ruled_out
    priced_parts_are_open(group.unmet, parts, parts.size, outcome, are_barred)
  }
}

proof fn priced_parts_are_open(
  entries: [Statement],
  parts: [Rule],
  end: Int,
  outcome: Bool,
  is_barred: Bool,
) {
  require 0 <= end <= parts.size, are_entries_for(entries, parts, end, outcome, is_barred)

  spec open = parts[..end].map(part => left_open(part, outcome))
  claim entries.flat_map(entry => priced_names(entry))
    == if is_barred { [] } else { open.flat_map(part => open_names(part)) }
  claim every entry in entries { prices_lead_to_facts(entry) }

  if end == 0 { return }
  if verdict_after(parts[end - 1], []) == outcome {
    open_verdict(parts[end - 1], outcome)
    priced_parts_are_open(entries, parts, end - 1, outcome, is_barred)
  } else {
    last = entries.size - 1
    priced_names_are_open(entries[last], parts[end - 1], outcome, is_barred)
    priced_parts_are_open(entries[..last], parts, end - 1, outcome, is_barred)
  }
}

proof fn open_rule_has_a_name(rule: Rule) {
  claim if verdict_after(rule, []) is none { open_names(rule).size > 0 }

  match rule {
    :fact(_) => {}
    :negated(inner) => open_rule_has_a_name(inner)
    :group(_, parts) => {
      at = parts.find_where(part => verdict_after(part, []) is none) else return
      open_rule_has_a_name(parts[at])
    }
  }
}

proof fn prices_are_for_what_helps(found: Statement?, rule: Rule, outcome: Bool) {
  require names_differ(facts_in(rule))
  require if found is some(entry) { is_entry_for(entry, rule, outcome, false) }
  claim if found is some(entry) {
    prices_lead_to_facts(entry) and every name: Text {
      priced_names(entry).has(name) == could_help(name, outcome, rule)
    }
  }

  entry = found else return
  priced_names_are_open(entry, rule, outcome, false)
  opening_keeps_names(rule, outcome)
  open_names_are_the_questions(left_open(rule, outcome))
}
