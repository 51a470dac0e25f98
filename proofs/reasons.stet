// Why a pruning that relies only on known facts is a reason, and has its verdict in every part.

part of verdict

proof fn pruning_is_a_reason(pruning: Pruning, rule: Rule, outcome: Bool) {
  require is_sound(pruning, rule, outcome, :per_fact)

  spec facts = facts_in(pruning.rule)
  claim every fact in facts { facts_in(rule).has(fact) and fact.truth is not none }
  claim forces(facts, [], rule, outcome) and forces(facts, [], pruning.rule, outcome)

  needs_are_of_facts(rule, outcome)
  prove every world: World {
    if is_possible(world, facts, []) { all_hold(needs(pruning.rule, outcome), world) }
  }
}

spec fn are_as_wanted(all: [Need]) -> Bool {
  every need in all { need.fact.truth == need.wanted }
}

proof fn pruning_is_unanimous(pruned: Rule, rule: Rule, outcome: Bool) {
  require is_pruned_from(pruned, rule, outcome), are_as_wanted(needs(pruned, outcome))
  claim is_unanimous(pruned, outcome)

  if rule is :negated(inner) and pruned is :negated(kept) {
    pruning_is_unanimous(kept, inner, not outcome)
  } else if rule is :group(_, parts) and pruned is :group(_, kept) {
    kept_parts_are_unanimous(kept, parts, parts.size, outcome)
  }
}

proof fn kept_parts_are_unanimous(kept: [Rule], parts: [Rule], end: Int, outcome: Bool) {
  require 0 <= end <= parts.size, are_pruned_from(kept, parts, end, outcome)
  require are_as_wanted(kept.flat_map(part => needs(part, outcome)))
  claim every part in kept {
    is_unanimous(part, outcome) and verdict_after(part, []) == outcome
  }

  if kept.size == 0 { return }
  if are_pruned_from(kept, parts, end - 1, outcome) {
    kept_parts_are_unanimous(kept, parts, end - 1, outcome)
  } else {
    pruning_is_unanimous(kept[kept.size - 1], parts[end - 1], outcome)
    kept_parts_are_unanimous(kept[..kept.size - 1], parts, end - 1, outcome)
  }
}
