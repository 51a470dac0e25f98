// Why a whole statement has an entry for each unmet requirement, and so leaves nothing out.

part of verdict

// An entry as it is under a group that's ruled out.
spec fn marked(entry: Statement) -> Statement {
  if entry.standing is :ruled_out { return entry }
  requirement: Requirement = match entry.requirement {
    :fact(_) => entry.requirement
    :group(group) => {
      :group(PartsNeeded { ..group, unmet: group.unmet.map(part => marked(part)) })
    }
  }

  Statement { requirement, standing: :would_not_help }
}

proof fn marked_entry_is_barred(entry: Statement, rule: Rule, outcome: Bool) {
  require is_entry_for(entry, rule, outcome, false)
  claim is_entry_for(marked(entry), rule, outcome, true)

  if entry.standing is :ruled_out and rule is :group(_, _) { return }
  if rule is :negated(inner) {
    marked_entry_is_barred(entry, inner, not outcome)
  } else if rule is :group(_, parts) and entry.requirement is :group(group) {
    marked_entries_are_barred(group.unmet, parts, parts.size, outcome)
  }
}

proof fn marked_entries_are_barred(entries: [Statement], parts: [Rule], end: Int, outcome: Bool) {
  require 0 <= end <= parts.size, are_entries_for(entries, parts, end, outcome, false)
  claim are_entries_for(entries.map(entry => marked(entry)), parts, end, outcome, true)

  if end == 0 { return }
  if verdict_after(parts[end - 1], []) == outcome {
    marked_entries_are_barred(entries, parts, end - 1, outcome)
  } else {
    last = entries.size - 1
    marked_entry_is_barred(entries[last], parts[end - 1], outcome)
    marked_entries_are_barred(entries[..last], parts, end - 1, outcome)
  }
}

spec fn is_shown_as_unknown(entry: Statement) -> Bool {
  match entry.requirement {
    :fact(fact) => fact.truth is none
    :group(group) => group.met_count + group.unknown_count >= group.needed
  }
}

proof fn verdicts_add_up(parts: [Rule]) {
  claim parts.count(part => verdict_after(part, []) == true)
      + parts.count(part => verdict_after(part, []) == false)
      + parts.count(part => verdict_after(part, []) is none)
    == parts.size
}

proof fn entry_shows_its_verdict(entry: Statement, rule: Rule, outcome: Bool, is_barred: Bool) {
  require is_entry_for(entry, rule, outcome, is_barred)
  claim is_shown_as_unknown(entry) == (verdict_after(rule, []) is none)

  match rule {
    :fact(_) => {}
    :negated(inner) => entry_shows_its_verdict(entry, inner, not outcome, is_barred)
    :group(_, parts) => verdicts_add_up(parts)
  }
}

proof fn entries_are_counted(
  entries: [Statement],
  parts: [Rule],
  end: Int,
  outcome: Bool,
  is_barred: Bool,
) {
  require 0 <= end <= parts.size, are_entries_for(entries, parts, end, outcome, is_barred)
  claim end - entries.size == parts[..end].count(part => verdict_after(part, []) == outcome)
  claim entries.count(entry => is_shown_as_unknown(entry))
    == parts[..end].count(part => verdict_after(part, []) is none)

  if end == 0 { return }
  if verdict_after(parts[end - 1], []) == outcome {
    entries_are_counted(entries, parts, end - 1, outcome, is_barred)
  } else {
    last = entries.size - 1
    entry_shows_its_verdict(entries[last], parts[end - 1], outcome, is_barred)
    entries_are_counted(entries[..last], parts, end - 1, outcome, is_barred)
  }
}

// Whether every need that holds now still does in this world.
spec fn loses_nothing(world: World, all: [Need]) -> Bool {
  every need in all {
    if need.fact.truth == need.wanted { holds(need, world) }
  }
}

spec fn comes_true(world: World, answers: [Answer]) -> Bool {
  every answer in answers { world.true_names.has(answer.name) == answer.truth }
}

proof fn met_rule_stays_met(rule: Rule, outcome: Bool, world: World) {
  require loses_nothing(world, needs(rule, outcome))
  claim if verdict_after(rule, []) == outcome { is_met(rule, world) == outcome }

  match rule {
    :fact(_) => {}
    :negated(inner) => met_rule_stays_met(inner, not outcome, world)
    :group(_, parts) => {
      prove every part in parts {
        if verdict_after(part, []) == outcome { is_met(part, world) == outcome }
      } by {
        met_rule_stays_met(part, outcome, world)
      }
    }
  }
}

// Once its statement's facts are mended, a rule has the outcome if it does in any `other` world.
proof fn mended_is_best(
  entry: Statement,
  rule: Rule,
  outcome: Bool,
  is_barred: Bool,
  mended: World,
  other: World,
) {
  require is_entry_for(entry, rule, outcome, is_barred), loses_nothing(mended, needs(rule, outcome))
  require comes_true(mended, facts_needed(entry))
  claim if is_met(rule, other) == outcome { is_met(rule, mended) == outcome }

  if rule is :negated(inner) {
    mended_is_best(entry, inner, not outcome, is_barred, mended, other)
  } else if rule is :group(_, parts) and entry.requirement is :group(group) {
    mended_parts_are_best(
      group.unmet,
      parts,
      parts.size,
      outcome,
      is_barred or entry.standing is :ruled_out,
      mended,
      other,
    )
  }
}

proof fn mended_parts_are_best(
  entries: [Statement],
  parts: [Rule],
  end: Int,
  outcome: Bool,
  is_barred: Bool,
  mended: World,
  other: World,
) {
  require 0 <= end <= parts.size, are_entries_for(entries, parts, end, outcome, is_barred)
  require every part in parts { loses_nothing(mended, needs(part, outcome)) }
  require every entry in entries { comes_true(mended, facts_needed(entry)) }
  claim every part in parts[..end] {
    if is_met(part, other) == outcome { is_met(part, mended) == outcome }
  }

  if end == 0 { return }
  if verdict_after(parts[end - 1], []) == outcome {
    met_rule_stays_met(parts[end - 1], outcome, mended)
    mended_parts_are_best(entries, parts, end - 1, outcome, is_barred, mended, other)
  } else {
    last = entries.size - 1
    mended_is_best(entries[last], parts[end - 1], outcome, is_barred, mended, other)
    mended_parts_are_best(entries[..last], parts, end - 1, outcome, is_barred, mended, other)
  }
}

spec fn are_among(answers: [Answer], all: [Need]) -> Bool {
  every answer in answers {
    any need in all {
      need.fact.name == answer.name and need.wanted == answer.truth
    }
  }
}

proof fn entry_lists_needs(entry: Statement, rule: Rule, outcome: Bool, is_barred: Bool) {
  require is_entry_for(entry, rule, outcome, is_barred)
  claim are_among(facts_needed(entry), needs(rule, outcome))

  if rule is :negated(inner) {
    entry_lists_needs(entry, inner, not outcome, is_barred)
  } else if rule is :group(_, parts) and entry.requirement is :group(group) {
    entries_list_needs(
      group.unmet,
      parts,
      parts.size,
      outcome,
      is_barred or entry.standing is :ruled_out,
    )
  }
}

proof fn entries_list_needs(
  entries: [Statement],
  parts: [Rule],
  end: Int,
  outcome: Bool,
  is_barred: Bool,
) {
  require 0 <= end <= parts.size, are_entries_for(entries, parts, end, outcome, is_barred)
  claim are_among(
    entries.flat_map(entry => facts_needed(entry)),
    parts[..end].flat_map(part => needs(part, outcome)),
  )

  if end == 0 { return }
  if verdict_after(parts[end - 1], []) == outcome {
    entries_list_needs(entries, parts, end - 1, outcome, is_barred)
  } else {
    last = entries.size - 1
    entry_lists_needs(entries[last], parts[end - 1], outcome, is_barred)
    entries_list_needs(entries[..last], parts, end - 1, outcome, is_barred)
  }
}

proof fn answers_mend(answers: [Answer], rule: Rule, outcome: Bool, world: World) {
  require names_differ(facts_in(rule)), are_among(answers, needs(rule, outcome))
  require is_possible(world, facts_in(rule).map(fact => as_answered(fact, answers)), [])
  claim loses_nothing(world, needs(rule, outcome)) and comes_true(world, answers)

  spec all = needs(rule, outcome)
  needs_are_of_facts(rule, outcome)

  // No condition is used twice, so no fact is needed both ways.
  prove every a in all {
    every b in all {
      if a.fact.name == b.fact.name { a == b }
    }
  }
}

proof fn statement_hides_nothing(found: Statement?, rule: Rule, outcome: Bool) {
  require names_differ(facts_in(rule))
  require if found is some(entry) { is_entry_for(entry, rule, outcome, false) }
  claim if found is some(entry) { hides_nothing(entry, rule, outcome) }

  entry = found else return
  spec answers = facts_needed(entry)
  entry_lists_needs(entry, rule, outcome, false)
  prove every mended: World {
    every other: World {
      if is_possible(mended, facts_in(rule).map(fact => as_answered(fact, answers)), [])
          and is_met(rule, other) == outcome {
        is_met(rule, mended) == outcome
      }
    }
  } by {
    answers_mend(answers, rule, outcome, mended)
    mended_is_best(entry, rule, outcome, false, mended, other)
  }
}
