// Why the facts that a pruning keeps are enough to force its outcome, at the price that it gives.
// Reasons, plans and hopes all rest on this.

part of verdict

spec fn is_sound(pruning: Pruning, rule: Rule, outcome: Bool, pricing: Pricing) -> Bool {
  opaque
  kept = needs(pruning.rule, outcome)
  as_tally(pruning.price) == tally_for(kept, pricing)
    and (every need in kept {
      needs(rule, outcome).has(need) and can_rely_on(need.fact, need.wanted, pricing)
    })
    and every world: World {
      if all_hold(kept, world) {
        is_met(rule, world) == outcome and is_met(pruning.rule, world) == outcome
      }
    }
}

spec fn kept_rules(options: [Pruning?], is_kept: [Bool]) -> [Rule] {
  if options.size == 0 { return [] }
  last = options.size - 1
  before = kept_rules(options[..last], is_kept)
  if is_kept.get(last) == true and options[last] is some(pruning) {
    before + [pruning.rule]
  } else {
    before
  }
}

spec fn kept_tally(options: [Pruning?], is_kept: [Bool]) -> Tally {
  if options.size == 0 { return as_tally(free) }
  last = options.size - 1
  before = kept_tally(options[..last], is_kept)
  if is_kept.get(last) == true and options[last] is some(pruning) {
    sum_of(before, as_tally(pruning.price))
  } else {
    before
  }
}

spec fn are_sound(
  options: [Pruning?],
  is_kept: [Bool],
  parts: [Rule],
  outcome: Bool,
  pricing: Pricing,
) -> Bool {
  options.size == parts.size and is_kept.size >= parts.size and every i in 0..parts.size {
    if is_kept[i] {
      options[i] is some(pruning) and is_sound(pruning, parts[i], outcome, pricing)
    }
  }
}

proof fn kept_needs(
  options: [Pruning?],
  is_kept: [Bool],
  parts: [Rule],
  outcome: Bool,
  pricing: Pricing,
) {
  require are_sound(options, is_kept, parts, outcome, pricing)

  spec kept = kept_rules(options, is_kept).flat_map(part => needs(part, outcome))
  claim kept_rules(options, is_kept).size == is_kept[..parts.size].count(pick => pick)
  claim kept_tally(options, is_kept) == tally_for(kept, pricing)
  claim every need in kept {
    parts.flat_map(part => needs(part, outcome)).has(need)
      and can_rely_on(need.fact, need.wanted, pricing)
  }

  if parts.size > 0 {
    kept_needs(options[..parts.size - 1], is_kept, parts[..parts.size - 1], outcome, pricing)
  }
}

proof fn kept_parts_hold(
  options: [Pruning?],
  is_kept: [Bool],
  parts: [Rule],
  outcome: Bool,
  pricing: Pricing,
  world: World,
) {
  require are_sound(options, is_kept, parts, outcome, pricing)

  spec kept = kept_rules(options, is_kept)

  require all_hold(kept.flat_map(part => needs(part, outcome)), world)

  claim kept.count(part => is_met(part, world)) == if outcome { kept.size } else { 0 }
  claim if outcome {
    parts.count(part => is_met(part, world)) >= kept.size
  } else {
    parts.count(part => is_met(part, world)) <= parts.size - kept.size
  }

  if parts.size > 0 {
    kept_parts_hold(
      options[..parts.size - 1],
      is_kept,
      parts[..parts.size - 1],
      outcome,
      pricing,
      world,
    )
  }
}

proof fn group_is_sound(
  quorum: Quorum,
  parts: List<Rule>,
  outcome: Bool,
  pricing: Pricing,
  options: [Pruning?],
  is_kept: [Bool],
  pruning: Pruning,
) {
  require are_sound(options, is_kept, parts, outcome, pricing), is_kept.size == parts.size
  require is_kept.count(pick => pick) == parts_required(quorum, parts.size, outcome)
  require pruning.rule is :group(after, kept)
    and after == quorum.after_pruning(parts.size, outcome)
    and kept == kept_rules(options, is_kept)
  require as_tally(pruning.price) == kept_tally(options, is_kept)
  claim is_sound(pruning, :group(quorum, parts), outcome, pricing)

  kept_needs(options, is_kept, parts, outcome, pricing)
  prove every world: World {
    if all_hold(needs(pruning.rule, outcome), world) {
      is_met(:group(quorum, parts), world) == outcome and is_met(pruning.rule, world) == outcome
    }
  } by {
    kept_parts_hold(options, is_kept, parts, outcome, pricing, world)
  }
}
