// Finds every requirement that stands in the way of an outcome, and what each would cost. That
// makes the whole statement, and would_not_help.stet then leaves parts of it out.

part of verdict

// A requirement that isn't met yet. The entries under a group's are statements too.
pub data Statement { requirement: Requirement, standing: Standing }

// A negation has no entry of its own. It turns around what's needed of everything under it.
pub type Requirement = fact(FactNeeded) | group(PartsNeeded)

// The fact called `name` needs to be `needed`, and is `truth`.
pub data FactNeeded { name: Text, needed: Bool, truth: Truth }

// A group needs `needed` of its `size` parts. `unmet` has an entry for each part that isn't met,
// whether it failed or is unknown, in the rule's order, unless it's left out because it would not
// help. The counts are of all the parts, shown or not.
pub data PartsNeeded {
  needed: Int,
  size: Size,
  met_count: Size,
  unknown_count: Size,
  unmet: List<Statement>,
}

// What it would take to meet a requirement, as if it were the whole rule.
pub type Standing =
  | ruled_out                  // It has neither a sure plan nor a hope.
  | would_not_help             // It could be met, but a requirement above it is ruled out.
  | not_sure(i128)             // It has no sure plan, and its hope costs this.
  | costs_or_less(i128, i128)  // What its cheapest sure plan costs, and then what its hope does.
  | costs(i128)                // Its cheapest sure plan costs this, and it has no hope.

// `at_best` is the cost if the unknowns turn out well. It's only a hope if it saves something.
fn standing_from(sure: i128?, at_best: i128?) -> Standing {
  hoped = at_best else return :ruled_out
  cost = sure else return :not_sure(hoped)
  if hoped < cost { :costs_or_less(cost, hoped) } else { :costs(cost) }
}

fn Standing.sure_cost(self) -> i128? {
  match self {
    :costs(cost) | :costs_or_less(cost, _) => cost
    :not_sure(_) | :ruled_out | :would_not_help => none
  }
}

fn Standing.cost_at_best(self) -> i128? {
  match self {
    :costs(cost) | :costs_or_less(_, cost) | :not_sure(cost) => cost
    :ruled_out | :would_not_help => none
  }
}

// Returns whether the unknown facts could still meet it, with nothing changed.
fn Requirement.is_unknown(self) -> Bool {
  match self {
    :fact(fact) => fact.truth is none
    :group(group) => group.met_count + group.unknown_count >= group.needed
  }
}

// Returns the whole statement, with what would not help marked but still there, or none if the rule
// already has the outcome. A group's costs come from its parts' entries, since a search for each
// entry would take the square of the rule's depth.
fn find_unmet(rule: Rule, outcome: Bool) -> Statement? {
  claim (result is none) == (verdict_after(rule, []) == outcome)
  claim if result is some(entry) { is_entry_for(entry, rule, outcome, false) }

  match rule {
    :fact(fact) => {
      if fact.truth == outcome { return none }
      Statement {
        requirement: :fact(FactNeeded { name: fact.name, needed: outcome, truth: fact.truth }),
        standing: standing_from(
          Pricing.per_change.price(fact, outcome)?.cost,
          fully_hopeful.price(fact, outcome)?.cost,
        ),
      }
    }
    :negated(inner) => find_unmet(inner, not outcome)
    :group(quorum, parts) => {
      var unmet = List<Statement>()
      for at, part in parts {
        invariant are_entries_for(unmet, parts, at, outcome, false)

        if find_unmet(part, outcome) is some(entry) { unmet.push(entry) }
      }

      proof entries_are_counted(unmet, parts, parts.size, outcome, false)
      proof marked_entries_are_barred(unmet, parts, parts.size, outcome)
      proof group_costs_what_is_unmet(unmet, quorum, parts, outcome)
      group_entry(quorum.parts_needed(parts.size, outcome), parts.size, unmet)
    }
  }
}

// Returns none if enough of the group's parts are met.
fn group_entry(needed: Int, size: Size, take unmet: List<Statement>) -> Statement? {
  met_count = size - unmet.size
  if met_count >= needed { return none }

  // One pass gathers all three, since a wide group's time goes on reading its entries from memory.
  var unknown_count = 0, sure = List<i128>(), at_best = List<i128>()
  for at, entry in unmet {
    invariant unknown_count == unmet[..at].count(done => is_shown_as_unknown(done))
    invariant sure == unmet[..at].filter_map(done => done.standing.sure_cost())
    invariant at_best == unmet[..at].filter_map(done => done.standing.cost_at_best())

    if entry.requirement.is_unknown() { unknown_count += 1 }
    if entry.standing.sure_cost() is some(cost) { sure.push(cost) }
    if entry.standing.cost_at_best() is some(cost) { at_best.push(cost) }
  }

  proof missing_costs_drop_out(unmet, needed - met_count)
  standing = standing_from(
    total_of_lowest(sure, needed - met_count),
    total_of_lowest(at_best, needed - met_count),
  )

  if standing is :ruled_out { mark_what_would_not_help(edit unmet) }

  Statement {
    requirement: :group(PartsNeeded { needed, size, met_count, unknown_count, unmet }),
    standing,
  }
}

// Returns none if there are fewer than `count` costs.
fn total_of_lowest(take costs: List<i128>, count: Int) -> i128? {
  require count > 0
  claim result == least_total(all_present(old costs), count)

  if costs.size < count { return none }
  costs.sort()
  proof lowest_come_first(old costs, costs, count)
  costs[..count].sum()
}
