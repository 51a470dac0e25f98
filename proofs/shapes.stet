// Why a pruning is the rule with parts left out, and so says nothing that the rule doesn't.

part of verdict

proof fn kept_parts_are_pruned(options: [Pruning?], is_kept: [Bool], parts: [Rule], outcome: Bool) {
  require options.size <= parts.size, options.size <= is_kept.size
  require every i, option in options {
    if is_kept[i] {
      option is some(pruning) and is_pruned_from(pruning.rule, parts[i], outcome)
    }
  }

  claim kept_rules(options, is_kept).size == is_kept[..options.size].count(pick => pick)
  claim are_pruned_from(kept_rules(options, is_kept), parts, options.size, outcome)

  if options.size > 0 {
    kept_parts_are_pruned(options[..options.size - 1], is_kept, parts, outcome)
  }
}

proof fn rule_follows_from_pruning(pruned: Rule, rule: Rule, outcome: Bool) {
  require is_pruned_from(pruned, rule, outcome)
  claim follows_from(pruned, rule, outcome)

  prove every world: World {
    if is_met(pruned, world) == outcome { is_met(rule, world) == outcome }
  } by {
    rule_follows_in(world, pruned, rule, outcome)
  }
}

proof fn rule_follows_in(world: World, pruned: Rule, rule: Rule, outcome: Bool) {
  require is_pruned_from(pruned, rule, outcome)
  claim if is_met(pruned, world) == outcome { is_met(rule, world) == outcome }

  if rule is :negated(inner) and pruned is :negated(kept) {
    rule_follows_in(world, kept, inner, not outcome)
  } else if rule is :group(_, parts) and pruned is :group(_, kept) {
    parts_follow_in(world, kept, parts, parts.size, outcome)
  }
}

proof fn parts_follow_in(world: World, kept: [Rule], parts: [Rule], end: Int, outcome: Bool) {
  require 0 <= end <= parts.size, are_pruned_from(kept, parts, end, outcome)

  spec met_in_kept = kept.count(part => is_met(part, world))
  spec met_in_all = parts[..end].count(part => is_met(part, world))
  claim if outcome {
    met_in_kept <= met_in_all
  } else {
    kept.size - met_in_kept <= end - met_in_all
  }

  if kept.size == 0 { return }
  if are_pruned_from(kept, parts, end - 1, outcome) {
    parts_follow_in(world, kept, parts, end - 1, outcome)
  } else {
    rule_follows_in(world, kept[kept.size - 1], parts[end - 1], outcome)
    parts_follow_in(world, kept[..kept.size - 1], parts, end - 1, outcome)
  }
}
