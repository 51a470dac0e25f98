// What it means for a pruned rule to be a reason, and the shortest one.

part of verdict

// Whether these are the rule's own facts, and force the outcome whatever its other facts are.
pub spec fn are_a_reason(facts: [Fact], rule: Rule, outcome: Bool) -> Bool {
  facts.all(fact => facts_in(rule).has(fact)) and forces(facts, [], rule, outcome)
}

// Whether it takes at least `size` of the rule's facts to force the outcome.
pub spec fn none_is_shorter(size: Int, outcome: Bool, rule: Rule) -> Bool {
  every facts: List<Fact> {
    if are_a_reason(facts, rule, outcome) { size <= facts.size }
  }
}

// Whether `pruned` is the rule with some parts of its groups left out, and nothing added or moved.
// Each group keeps just as many parts as it takes to give it its outcome.
pub spec fn is_pruned_from(pruned: Rule, rule: Rule, outcome: Bool) -> Bool {
  match rule {
    :fact(_) => pruned == rule
    :negated(inner) => pruned is :negated(kept) and is_pruned_from(kept, inner, not outcome)
    :group(quorum, parts) => pruned is :group(shown, kept)
      and keeps_its_count(shown, quorum, parts.size, outcome)
      and kept.size == parts_required(quorum, parts.size, outcome)
      and are_pruned_from(kept, parts, parts.size, outcome)
  }
}

// Whether a pruned group has the quorum that its rule's outline shows, or else the count and size
// of an at-least group that failed.
pub spec fn keeps_its_count(shown: Quorum, quorum: Quorum, size: Int, outcome: Bool) -> Bool {
  if quorum is :at_least(count) and not outcome {
    return shown is :short_of(needed, total) and needed == count and total == size
  }

  if quorum is :short_of(_, _) and outcome { shown is :at_least(1) } else { shown == quorum }
}

// Whether each of `kept` is pruned from a different one of the parts before `end`, in their order.
pub spec fn are_pruned_from(kept: [Rule], parts: [Rule], end: Int, outcome: Bool) -> Bool {
  if kept.size == 0 { return true }
  if end <= 0 or end > parts.size { return false }
  last = kept.size - 1
  are_pruned_from(kept, parts, end - 1, outcome)
    or (is_pruned_from(kept[last], parts[end - 1], outcome)
      and are_pruned_from(kept[..last], parts, end - 1, outcome))
}

// Whether the rule has this verdict, and so does each part at any depth, or the opposite under a
// not.
pub spec fn is_unanimous(rule: Rule, outcome: Bool) -> Bool {
  verdict_after(rule, []) == outcome and match rule {
    :fact(_) => true
    :negated(inner) => is_unanimous(inner, not outcome)
    :group(_, parts) => parts.count(part => not is_unanimous(part, outcome)) == 0
  }
}

// Whether the rule has this outcome in every world in which the pruned rule does.
pub spec fn follows_from(pruned: Rule, rule: Rule, outcome: Bool) -> Bool {
  every world: World {
    if is_met(pruned, world) == outcome { is_met(rule, world) == outcome }
  }
}
