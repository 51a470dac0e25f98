// Why leaving out what would not help keeps every price, and why it's done just when it would
// hide nothing.

part of verdict

// What remains of a group's entries, once what would not help is left out.
spec fn entries_left(entries: [Statement]) -> [Statement] {
  entries
    .map(entry => without_what_would_not_help(entry))
    .filter(entry => not would_not_help(entry))
}

// An entry as the loop in `leave_out_what_would_not_help` leaves it.
spec fn after_visit(entry: Statement) -> Statement {
  if would_not_help(entry) { entry } else { without_what_would_not_help(entry) }
}

proof fn marked_entries_need_no_visit(entries: [Statement]) {
  claim entries_left(entries)
    == entries.map(entry => after_visit(entry)).filter(entry => not would_not_help(entry))

  if entries.size > 0 { marked_entries_need_no_visit(entries[..entries.size - 1]) }
}

proof fn leaving_out_keeps_prices(entry: Statement, rule: Rule, outcome: Bool, is_barred: Bool) {
  require is_entry_for(entry, rule, outcome, is_barred)
  claim priced_names(without_what_would_not_help(entry)) == priced_names(entry)
  claim prices_lead_to_facts(without_what_would_not_help(entry))
  claim priced_lines(without_what_would_not_help(entry)) == priced_lines(entry)
  claim if is_barred { priced_lines(entry).size == 0 }

  priced_names_are_open(entry, rule, outcome, is_barred)
  if rule is :negated(inner) {
    leaving_out_keeps_prices(entry, inner, not outcome, is_barred)
  } else if rule is :group(_, parts) and entry.requirement is :group(group) {
    spec are_barred = is_barred or entry.standing is :ruled_out
    entries_left_keep_prices(group.unmet, parts, parts.size, outcome, are_barred)
  }
}

proof fn entries_left_keep_prices(
  entries: [Statement],
  parts: [Rule],
  end: Int,
  outcome: Bool,
  is_barred: Bool,
) {
  require 0 <= end <= parts.size, are_entries_for(entries, parts, end, outcome, is_barred)
  claim entries_left(entries).flat_map(entry => priced_names(entry))
    == entries.flat_map(entry => priced_names(entry))
  claim every entry in entries_left(entries) { prices_lead_to_facts(entry) }
  claim entries_left(entries).flat_map(entry => priced_lines(entry))
    == entries.flat_map(entry => priced_lines(entry))
  claim if is_barred { entries.flat_map(entry => priced_lines(entry)).size == 0 }

  if end == 0 { return }
  if verdict_after(parts[end - 1], []) == outcome {
    entries_left_keep_prices(entries, parts, end - 1, outcome, is_barred)
  } else {
    last = entries.size - 1
    priced_names_are_open(entries[last], parts[end - 1], outcome, is_barred)
    leaving_out_keeps_prices(entries[last], parts[end - 1], outcome, is_barred)
    entries_left_keep_prices(entries[..last], parts, end - 1, outcome, is_barred)
  }
}

spec fn how_it_can_be_met(entry: Statement) -> CanBeMet {
  if entry.standing is :would_not_help { return :only_with_what_would_not_help }
  :group(group) = entry.requirement else return :without_what_would_not_help
  short = group.needed - group.met_count
  if group.unmet.count(part => how_it_can_be_met(part) is :without_what_would_not_help) >= short {
    return :without_what_would_not_help
  }

  if group.unmet.count(part => how_it_can_be_met(part) is not :not_at_all) >= short {
    return :only_with_what_would_not_help
  }

  :not_at_all
}

spec fn is_closed_to(outcome: Bool, rule: Rule) -> Bool {
  lowest_cost(rule, outcome, fully_hopeful) is none
}

// Whether a requirement has no entry, once what would not help is left out.
spec fn is_left_out(rule: Rule, outcome: Bool, is_barred: Bool) -> Bool {
  verdict_after(rule, []) == outcome or (is_barred and not is_closed_to(outcome, rule))
}

// The needs that a statement lists, once what would not help is left out.
spec fn listed_needs(rule: Rule, outcome: Bool, is_barred: Bool) -> [Need] {
  if is_left_out(rule, outcome, is_barred) { return [] }
  match rule {
    :fact(fact) => [Need { fact, wanted: outcome }]
    :negated(inner) => listed_needs(inner, not outcome, is_barred)
    :group(_, parts) =>
      parts.flat_map(part => { listed_needs(part, outcome, is_closed_to(outcome, rule)) })
  }
}

// Whether those needs would be enough for the outcome.
spec fn lists_enough(rule: Rule, outcome: Bool, is_barred: Bool) -> Bool {
  if is_left_out(rule, outcome, is_barred) { return verdict_after(rule, []) == outcome }
  match rule {
    :fact(_) => true
    :negated(inner) => lists_enough(inner, not outcome, is_barred)
    :group(quorum, parts) => {
      parts.count(part => lists_enough(part, outcome, is_closed_to(outcome, rule)))
        >= parts_required(quorum, parts.size, outcome)
    }
  }
}

// Whether all of its needs would be.
spec fn can_be_met(rule: Rule, outcome: Bool) -> Bool {
  match rule {
    :fact(_) => true
    :negated(inner) => can_be_met(inner, not outcome)
    :group(quorum, parts) => {
      parts.count(part => can_be_met(part, outcome)) >= parts_required(quorum, parts.size, outcome)
    }
  }
}

proof fn open_rule_lists_enough(rule: Rule, outcome: Bool) {
  claim is_closed_to(outcome, rule)
    or (lists_enough(rule, outcome, false) and can_be_met(rule, outcome))

  match rule {
    :fact(_) => {}
    :negated(inner) => open_rule_lists_enough(inner, not outcome)
    :group(_, parts) => {
      prove every part in parts {
        is_closed_to(outcome, part)
          or (lists_enough(part, outcome, false) and can_be_met(part, outcome))
      } by {
        open_rule_lists_enough(part, outcome)
      }
    }
  }
}

spec fn as_answers(all: [Need]) -> [Answer] {
  all.map(need => Answer { name: need.fact.name, truth: need.wanted })
}

proof fn entry_tells_what_is_listed(entry: Statement, rule: Rule, outcome: Bool, is_barred: Bool) {
  require is_entry_for(entry, rule, outcome, is_barred)
  claim as_answers(listed_needs(rule, outcome, is_barred))
    == if would_not_help(entry) { [] } else { facts_needed(without_what_would_not_help(entry)) }
  claim (how_it_can_be_met(entry) is :without_what_would_not_help)
    == lists_enough(rule, outcome, is_barred)
  claim (how_it_can_be_met(entry) is :not_at_all) != can_be_met(rule, outcome)
    or lists_enough(rule, outcome, is_barred)
  claim if lists_enough(rule, outcome, is_barred) { can_be_met(rule, outcome) }

  hoping_costs_no_more(rule, outcome)
  open_rule_lists_enough(rule, outcome)
  if rule is :negated(inner) {
    entry_tells_what_is_listed(entry, inner, not outcome, is_barred)
  } else if rule is :group(_, parts) and entry.requirement is :group(group) {
    spec are_barred = is_barred or entry.standing is :ruled_out
    entries_tell_what_is_listed(group.unmet, parts, parts.size, outcome, are_barred)
  }
}

proof fn entries_tell_what_is_listed(
  entries: [Statement],
  parts: [Rule],
  end: Int,
  outcome: Bool,
  is_barred: Bool,
) {
  require 0 <= end <= parts.size, are_entries_for(entries, parts, end, outcome, is_barred)

  spec met = parts[..end].count(part => verdict_after(part, []) == outcome)
  spec met_without =
    entries.count(entry => how_it_can_be_met(entry) is :without_what_would_not_help)
  spec met_with = entries.count(entry => how_it_can_be_met(entry) is not :not_at_all)
  claim as_answers(parts[..end].flat_map(part => listed_needs(part, outcome, is_barred)))
    == entries_left(entries).flat_map(entry => facts_needed(entry))
  claim met + met_without == parts[..end].count(part => lists_enough(part, outcome, is_barred))
  claim met + met_with == parts[..end].count(part => can_be_met(part, outcome))

  if end == 0 { return }
  if verdict_after(parts[end - 1], []) == outcome {
    met_rule_is_free(parts[end - 1], outcome, fully_hopeful)
    open_rule_lists_enough(parts[end - 1], outcome)
    entries_tell_what_is_listed(entries, parts, end - 1, outcome, is_barred)
  } else {
    last = entries.size - 1
    entry_tells_what_is_listed(entries[last], parts[end - 1], outcome, is_barred)
    entries_tell_what_is_listed(entries[..last], parts, end - 1, outcome, is_barred)
  }
}

proof fn meeting_every_need_is_best(rule: Rule, outcome: Bool, world: World) {
  claim if is_met(rule, world) == outcome { can_be_met(rule, outcome) }
  claim if can_be_met(rule, outcome) and all_hold(needs(rule, outcome), world) {
    is_met(rule, world) == outcome
  }

  match rule {
    :fact(_) => {}
    :negated(inner) => meeting_every_need_is_best(inner, not outcome, world)
    :group(_, parts) => {
      prove every part in parts {
        (if is_met(part, world) == outcome { can_be_met(part, outcome) })
          and if can_be_met(part, outcome) and all_hold(needs(part, outcome), world) {
            is_met(part, world) == outcome
          }
      } by {
        meeting_every_need_is_best(part, outcome, world)
      }
    }
  }
}

proof fn some_facts_could_give(rule: Rule, outcome: Bool) {
  require names_differ(facts_in(rule))
  claim can_be_met(rule, outcome) != no_facts_could_give(outcome, rule)

  spec all = needs(rule, outcome)
  only_secured_needs_hold(rule, outcome, all)
  meeting_every_need_is_best(rule, outcome, worst_world(all, all))
  prove every world: World {
    if is_met(rule, world) == outcome { can_be_met(rule, outcome) }
  } by {
    meeting_every_need_is_best(rule, outcome, world)
  }
}

proof fn listed_needs_are_needs(rule: Rule, outcome: Bool, is_barred: Bool) {
  claim every need in listed_needs(rule, outcome, is_barred) { needs(rule, outcome).has(need) }

  match rule {
    :fact(_) => {}
    :negated(inner) => listed_needs_are_needs(inner, not outcome, is_barred)
    :group(_, parts) => {
      spec are_barred = is_closed_to(outcome, rule)
      prove every part in parts {
        every need in listed_needs(part, outcome, are_barred) { needs(part, outcome).has(need) }
      } by {
        listed_needs_are_needs(part, outcome, are_barred)
      }
    }
  }
}

proof fn enough_gives_the_outcome(rule: Rule, outcome: Bool, is_barred: Bool, world: World) {
  require loses_nothing(world, needs(rule, outcome))
  require all_hold(listed_needs(rule, outcome, is_barred), world)
  claim if lists_enough(rule, outcome, is_barred) { is_met(rule, world) == outcome }

  met_rule_stays_met(rule, outcome, world)
  if is_left_out(rule, outcome, is_barred) { return }
  match rule {
    :fact(_) => {}
    :negated(inner) => enough_gives_the_outcome(inner, not outcome, is_barred, world)
    :group(_, parts) => {
      spec are_barred = is_closed_to(outcome, rule)
      prove every part in parts {
        if lists_enough(part, outcome, are_barred) { is_met(part, world) == outcome }
      } by {
        enough_gives_the_outcome(part, outcome, are_barred, world)
      }
    }
  }
}

// Whether the only needs that hold in this world are those that do now, and those in `listed`.
spec fn gains_only(listed: [Need], world: World, all: [Need]) -> Bool {
  every need in all {
    if holds(need, world) { need.fact.truth == need.wanted or listed.has(need) }
  }
}

proof fn unmet_rule_stays_unmet(rule: Rule, outcome: Bool, world: World) {
  require gains_only([], world, needs(rule, outcome))
  claim if is_met(rule, world) == outcome { verdict_after(rule, []) == outcome }

  match rule {
    :fact(_) => {}
    :negated(inner) => unmet_rule_stays_unmet(inner, not outcome, world)
    :group(_, parts) => {
      prove every part in parts {
        if is_met(part, world) == outcome { verdict_after(part, []) == outcome }
      } by {
        unmet_rule_stays_unmet(part, outcome, world)
      }
    }
  }
}

// No condition is used twice, so a part's need can't be listed under another part.
proof fn part_lists_its_own(parts: [Rule], at: Int, outcome: Bool, is_barred: Bool) {
  require are_apart(parts), 0 <= at < parts.size
  claim every need in needs(parts[at], outcome) {
    if parts.flat_map(part => listed_needs(part, outcome, is_barred)).has(need) {
      listed_needs(parts[at], outcome, is_barred).has(need)
    }
  }

  needs_are_of_facts(parts[at], outcome)
  prove every part in parts {
    every need in listed_needs(part, outcome, is_barred) { facts_in(part).has(need.fact) }
  } by {
    listed_needs_are_needs(part, outcome, is_barred)
  }
}

proof fn too_little_falls_short(rule: Rule, outcome: Bool, is_barred: Bool, world: World) {
  require names_differ(facts_in(rule))
  require gains_only(listed_needs(rule, outcome, is_barred), world, needs(rule, outcome))
  claim if is_met(rule, world) == outcome { lists_enough(rule, outcome, is_barred) }

  if is_left_out(rule, outcome, is_barred) {
    unmet_rule_stays_unmet(rule, outcome, world)
  } else if rule is :negated(inner) {
    too_little_falls_short(inner, not outcome, is_barred, world)
  } else if rule is :group(_, parts) {
    spec are_barred = is_closed_to(outcome, rule)
    parts_are_apart(parts)
    prove every at, part in parts {
      if is_met(part, world) == outcome { lists_enough(part, outcome, are_barred) }
    } by {
      part_lists_its_own(parts, at, outcome, are_barred)
      too_little_falls_short(part, outcome, are_barred, world)
    }
  }
}

proof fn enough_means_sure(rule: Rule, outcome: Bool) {
  require names_differ(facts_in(rule))

  spec listed = listed_needs(rule, outcome, false)
  spec answers = as_answers(listed)
  claim lists_enough(rule, outcome, false) == is_sure_after(answers, [], rule, outcome)

  spec all = needs(rule, outcome)
  spec facts = facts_in(rule).map(fact => as_answered(fact, answers))
  listed_needs_are_needs(rule, outcome, false)
  if lists_enough(rule, outcome, false) {
    prove every world: World {
      if is_possible(world, facts, []) { is_met(rule, world) == outcome }
    } by {
      answers_mend(answers, rule, outcome, world)
      enough_gives_the_outcome(rule, outcome, false, world)
    }
  } else {
    // It fails in the world where every other fact that isn't met goes the wrong way.
    spec secured = all.filter(need => as_answered(need.fact, answers).truth == need.wanted)
    spec world = worst_world(all, secured)
    needs_are_of_facts(rule, outcome)
    only_secured_needs_hold(rule, outcome, secured)  // So there is such a world.
    prove every a in all {
      every b in all {
        if a.fact.name == b.fact.name { a == b }
      }
    }

    prove every need in all {
      holds(need, world) == (as_answered(need.fact, answers).truth == need.wanted)
    }

    too_little_falls_short(rule, outcome, false, world)
  }
}

proof fn when_leaving_out_hides_nothing(whole: Statement, rule: Rule, outcome: Bool) {
  require names_differ(facts_in(rule)), is_entry_for(whole, rule, outcome, false)
  claim hides_nothing(without_what_would_not_help(whole), rule, outcome)
    == (how_it_can_be_met(whole) is not :only_with_what_would_not_help)
  claim whole.standing is :ruled_out or how_it_can_be_met(whole) is :without_what_would_not_help

  hoping_costs_no_more(rule, outcome)
  open_rule_lists_enough(rule, outcome)
  entry_tells_what_is_listed(whole, rule, outcome, false)
  enough_means_sure(rule, outcome)
  some_facts_could_give(rule, outcome)
}
