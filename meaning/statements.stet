// What a statement has to list, what it may leave out, and what its standings promise.

part of verdict

// Whether the rule doesn't have the outcome, and this is its whole entry, with nothing left out.
// `is_barred` says whether a requirement above it is ruled out.
pub spec fn is_entry_for(entry: Statement, rule: Rule, outcome: Bool, is_barred: Bool) -> Bool {
  verdict_after(rule, []) != outcome
    and is_standing(entry.standing, plan_cost(rule, outcome), hope_cost(rule, outcome), is_barred)
    and match rule {
      :fact(fact) => entry.requirement is :fact(shown)
        and shown.name == fact.name
        and shown.needed == outcome
        and shown.truth == fact.truth
      :negated(inner) => is_entry_for(entry, inner, not outcome, is_barred)
      :group(quorum, parts) => entry.requirement is :group(shown)
        and shown.needed == parts_required(quorum, parts.size, outcome)
        and shown.size == parts.size
        and shown.met_count == parts.count(part => verdict_after(part, []) == outcome)
        and shown.unknown_count == parts.count(part => verdict_after(part, []) is none)
        and are_entries_for(
          shown.unmet,
          parts,
          parts.size,
          outcome,
          is_barred or entry.standing is :ruled_out,
        )
    }
}

// Whether these are the entries for just those parts before `end` that don't have the outcome, in
// their order.
pub spec fn are_entries_for(
  entries: [Statement],
  parts: [Rule],
  end: Int,
  outcome: Bool,
  is_barred: Bool,
) -> Bool {
  if end <= 0 or end > parts.size { return entries.size == 0 }
  if verdict_after(parts[end - 1], []) == outcome {
    return are_entries_for(entries, parts, end - 1, outcome, is_barred)
  }

  last = entries.size - 1
  last >= 0
    and is_entry_for(entries[last], parts[end - 1], outcome, is_barred)
    and are_entries_for(entries[..last], parts, end - 1, outcome, is_barred)
}

// Whether this is the standing of a requirement whose cheapest sure plan and hope cost this much.
pub spec fn is_standing(standing: Standing, plan: Int?, hope: Int?, is_barred: Bool) -> Bool {
  if plan is none and hope is none { return standing is :ruled_out }
  if is_barred { return standing is :would_not_help }
  match standing {
    :not_sure(hoped) => plan is none and hope == hoped
    :costs_or_less(cost, hoped) => plan == cost and hope == hoped
    :costs(cost) => plan == cost and hope is none
    :ruled_out | :would_not_help => false
  }
}

pub spec fn would_not_help(entry: Statement) -> Bool { entry.standing is :would_not_help }

// The same entry, less those under it that would not help, each with everything under it.
pub spec fn without_what_would_not_help(entry: Statement) -> Statement {
  :group(group) = entry.requirement else return entry
  unmet = group.unmet
    .map(part => without_what_would_not_help(part))
    .filter(part => not would_not_help(part))
  Statement { ..entry, requirement: :group(PartsNeeded { ..group, unmet }) }
}

// Whether the statement is the whole one without what would not help, or else the whole one, just
// where leaving that out would hide something.
pub spec fn is_cut_from(statement: Statement, whole: Statement, rule: Rule, outcome: Bool) -> Bool {
  rest = without_what_would_not_help(whole)
  is_entry_for(whole, rule, outcome, false)
    and statement == if hides_nothing(rest, rule, outcome) { rest } else { whole }
}

// Whether the outcome would be sure if every fact in the statement became what it needs to be,
// unless no facts at all could give it.
pub spec fn hides_nothing(statement: Statement, rule: Rule, outcome: Bool) -> Bool {
  is_sure_after(facts_needed(statement), [], rule, outcome) or no_facts_could_give(outcome, rule)
}

// Each fact in a statement, with the truth that it needs.
pub spec fn facts_needed(entry: Statement) -> [Answer] {
  match entry.requirement {
    :fact(fact) => [Answer { name: fact.name, truth: fact.needed }]
    :group(group) => group.unmet.flat_map(part => facts_needed(part))
  }
}

pub spec fn no_facts_could_give(outcome: Bool, rule: Rule) -> Bool {
  every world: World { is_met(rule, world) != outcome }
}

// Whether each entry that's ruled out, at any depth, shows why. A fact is one of these that's fixed
// and known to be wrong. A group lists so many parts that are ruled out that the rest are too few.
pub spec fn shows_what_closed_it(entry: Statement, facts: [Fact]) -> Bool {
  is_closed = entry.standing is :ruled_out
  match entry.requirement {
    :fact(shown) => not is_closed or facts.any(fact => {
      fact.name == shown.name and fact.cost is none and fact.truth == (not shown.needed)
    })
    :group(group) => {
      left = group.size - group.unmet.count(part => part.standing is :ruled_out)
      (not is_closed or left < group.needed)
        and group.unmet.count(part => not shows_what_closed_it(part, facts)) == 0
    }
  }
}

pub spec fn has_price(entry: Statement) -> Bool {
  entry.standing is not (:ruled_out | :would_not_help)
}

// The names of the facts that have a price, at any depth.
pub spec fn priced_names(entry: Statement) -> [Text] {
  match entry.requirement {
    :fact(fact) => if has_price(entry) { [fact.name] } else { [] }
    :group(group) => group.unmet.flat_map(part => priced_names(part))
  }
}

// Whether each group that has a price, at any depth, has a fact under it that has one too.
pub spec fn prices_lead_to_facts(entry: Statement) -> Bool {
  :group(group) = entry.requirement else return true
  (priced_names(entry).size > 0 or not has_price(entry))
    and group.unmet.count(part => not prices_lead_to_facts(part)) == 0
}

// The entries that have a price, at any depth and in order, each without those under it.
pub spec fn priced_lines(entry: Statement) -> [Statement] {
  :group(group) = entry.requirement else return if has_price(entry) { [entry] } else { [] }
  line = Statement { ..entry, requirement: :group(PartsNeeded { ..group, unmet: [] }) }
  (if has_price(entry) { [line] } else { [] }) + group.unmet.flat_map(part => priced_lines(part))
}

// The same rule, with each fact that could be changed in favor of the outcome made unknown.
pub spec fn left_open(rule: Rule, outcome: Bool) -> Rule {
  match rule {
    :fact(fact) => if fact.cost is none or fact.truth == outcome {
      rule
    } else {
      :fact(Fact { ..fact, truth: none })
    }
    :negated(inner) => :negated(left_open(inner, not outcome))
    :group(quorum, parts) => :group(quorum, parts.map(part => left_open(part, outcome)))
  }
}

// Whether the outcome could come to hang on this fact alone, with no fixed fact changed and none
// undone that's already as it needs to be.
pub spec fn could_help(name: Text, outcome: Bool, rule: Rule) -> Bool {
  could_matter(name, left_open(rule, outcome))
}
