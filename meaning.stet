// What a rule means. The package's claims are written in these terms, which are never compiled.

part of verdict

// One way that all the facts could be.
pub spec data World { true_names: List<Text> }

pub spec fn is_met(rule: Rule, world: World) -> Bool {
  match rule {
    :fact(fact) => world.true_names.has(fact.name)
    :negated(inner) => not is_met(inner, world)
    :group(quorum, parts) => {
      parts.count(part => is_met(part, world)) >= threshold(quorum, parts.size)
    }
  }
}

pub spec fn threshold(quorum: Quorum, size: Int) -> Int {
  match quorum {
    :all => size
    :any | :short_of(_, _) => 1
    :at_least(count) => count
  }
}

pub spec fn facts_in(rule: Rule) -> [Fact] {
  match rule {
    :fact(fact) => [fact]
    :negated(inner) => facts_in(inner)
    :group(_, parts) => parts.flat_map(part => facts_in(part))
  }
}

pub spec fn names_differ(facts: [Fact]) -> Bool {
  every i in 0..facts.size {
    every j in 0..i { facts[i].name != facts[j].name }
  }
}

// Whether this is the name of the first fact that repeats an earlier one's name.
pub spec fn is_first_repeat(name: Text, facts: [Fact]) -> Bool {
  any at, fact in facts {
    fact.name == name
      and facts[..at].any(earlier => earlier.name == name)
      and names_differ(facts[..at])
  }
}

// Whether these are the names of some of the facts, in the facts' order. If no two facts share a
// name, that lists none twice.
pub spec fn are_listed_in_order(names: [Text], facts: [Fact]) -> Bool {
  names == facts.map(fact => fact.name).filter(name => names.has(name))
}

pub spec fn has_fact_called(name: Str, rule: Rule) -> Bool {
  facts_in(rule).any(fact => fact.name == name)
}

// The same rule, except for the truth of the fact that has exactly this name.
pub spec fn with_answer(rule: Rule, name: Str, truth: Truth) -> Rule {
  match rule {
    :fact(fact) => if fact.name == name { :fact(Fact { ..fact, truth }) } else { rule }
    :negated(inner) => :negated(with_answer(inner, name, truth))
    :group(quorum, parts) => :group(quorum, parts.map(part => with_answer(part, name, truth)))
  }
}

// What's known of a fact once the changes are made.
pub spec fn truth_after(fact: Fact, changes: [Change]) -> Truth {
  if changes.find_where(change => change.name == fact.name) is some(at) {
    changes[at].to
  } else {
    fact.truth
  }
}

// Whether a world agrees with all that's known of the facts, once the changes are made.
pub spec fn is_possible(world: World, facts: [Fact], changes: [Change]) -> Bool {
  every fact in facts {
    if truth_after(fact, changes) is some(truth) { world.true_names.has(fact.name) == truth }
  }
}

// Whether the facts, once the changes are made, give the rule this outcome whatever else is true.
pub spec fn forces(facts: [Fact], changes: [Change], rule: Rule, outcome: Bool) -> Bool {
  every world: World {
    if is_possible(world, facts, changes) { is_met(rule, world) == outcome }
  }
}

// Whether these are the rule's own facts, and force the outcome whatever its other facts are.
pub spec fn are_a_reason(facts: [Fact], rule: Rule, outcome: Bool) -> Bool {
  facts.all(fact => facts_in(rule).has(fact)) and forces(facts, [], rule, outcome)
}

// Whether it takes at least `size` of the rule's facts to force the outcome.
pub spec fn none_is_shorter(size: Int, outcome: Bool, rule: Rule) -> Bool {
  every facts: List<Fact> {
    if are_a_reason(facts, rule, outcome) { size <= facts.size }
  }
}

// Whether `pruned` is the rule with some parts of its groups left out, and nothing added or moved.
// Each group keeps just as many parts as it takes to give it its outcome.
pub spec fn is_pruned_from(pruned: Rule, rule: Rule, outcome: Bool) -> Bool {
  match rule {
    :fact(_) => pruned == rule
    :negated(inner) => pruned is :negated(kept) and is_pruned_from(kept, inner, not outcome)
    :group(quorum, parts) => pruned is :group(shown, kept)
      and keeps_its_count(shown, quorum, parts.size, outcome)
      and kept.size == parts_to_keep(quorum, parts.size, outcome)
      and are_pruned_from(kept, parts, parts.size, outcome)
  }
}

// Whether a pruned group has the quorum that its rule's outline shows, or else the count and size
// of an at-least group that failed.
pub spec fn keeps_its_count(shown: Quorum, quorum: Quorum, size: Int, outcome: Bool) -> Bool {
  if quorum is :at_least(count) and not outcome {
    return shown is :short_of(needed, total) and needed == count and total == size
  }

  if quorum is :short_of(_, _) and outcome { shown is :at_least(1) } else { shown == quorum }
}

// Whether each of `kept` is pruned from a different one of the parts before `end`, in their order.
pub spec fn are_pruned_from(kept: [Rule], parts: [Rule], end: Int, outcome: Bool) -> Bool {
  if kept.size == 0 { return true }
  if end <= 0 or end > parts.size { return false }
  last = kept.size - 1
  are_pruned_from(kept, parts, end - 1, outcome)
    or (is_pruned_from(kept[last], parts[end - 1], outcome)
      and are_pruned_from(kept[..last], parts, end - 1, outcome))
}

pub spec fn parts_to_keep(quorum: Quorum, size: Int, outcome: Bool) -> Int {
  if outcome { threshold(quorum, size) } else { max(size - threshold(quorum, size) + 1, 0) }
}

// Whether the rule has this verdict, and so does each part at any depth, or the opposite under a
// not.
pub spec fn is_unanimous(rule: Rule, outcome: Bool) -> Bool {
  verdict_after(rule, []) == outcome and match rule {
    :fact(_) => true
    :negated(inner) => is_unanimous(inner, not outcome)
    :group(_, parts) => parts.count(part => not is_unanimous(part, outcome)) == 0
  }
}

// Whether the rule has this outcome in every world in which the pruned rule does.
pub spec fn follows_from(pruned: Rule, rule: Rule, outcome: Bool) -> Bool {
  every world: World {
    if is_met(pruned, world) == outcome { is_met(rule, world) == outcome }
  }
}

// Whether a world is possible with this fact either way, and the fact then decides the outcome.
pub spec fn hangs_on(name: Text, rule: Rule, world: World) -> Bool {
  other = flipped(world, name)
  is_possible(world, facts_in(rule), [])
    and is_possible(other, facts_in(rule), [])
    and is_met(rule, world) != is_met(rule, other)
}

pub spec fn flipped(world: World, name: Text) -> World {
  names = world.true_names
  World {
    true_names: if names.has(name) { names.filter(other => other != name) } else { names + [name] },
  }
}

pub spec fn could_matter(name: Text, rule: Rule) -> Bool {
  any world: World { hangs_on(name, rule, world) }
}

// Whether any two possible worlds that give the same answers give the rule the same outcome.
pub spec fn are_enough_to_decide(questions: [Text], rule: Rule) -> Bool {
  every a: World {
    every b: World {
      if is_possible(a, facts_in(rule), [])
          and is_possible(b, facts_in(rule), [])
          and answer_alike(questions, a, b) {
        is_met(rule, a) == is_met(rule, b)
      }
    }
  }
}

pub spec fn answer_alike(questions: [Text], a: World, b: World) -> Bool {
  every name in questions { a.true_names.has(name) == b.true_names.has(name) }
}

// Whether each change is to one of these facts that isn't fixed, and at that fact's cost.
pub spec fn are_allowed(changes: [Change], facts: [Fact]) -> Bool {
  every change in changes {
    any fact in facts { fact.name == change.name and fact.cost == change.cost }
  }
}

pub spec fn is_a_way_to(outcome: Bool, changes: [Change], rule: Rule) -> Bool {
  are_allowed(changes, facts_in(rule)) and forces(facts_in(rule), changes, rule, outcome)
}

// Whether a plan brings the outcome about, and its total is what its changes cost.
pub spec fn works(plan: Plan, outcome: Bool, rule: Rule) -> Bool {
  is_a_way_to(outcome, plan.changes, rule)
    and plan.total_cost == plan.changes.sum(change => change.cost)
}

// Whether every way to the outcome costs at least `total`.
pub spec fn none_is_cheaper(total: Int, outcome: Bool, rule: Rule) -> Bool {
  every changes: List<Change> {
    if is_a_way_to(outcome, changes, rule) { total <= changes.sum(change => change.cost) }
  }
}

// Whether every way to the outcome that costs no more than `total` takes at least `size` changes.
pub spec fn none_has_fewer_changes(size: Int, total: Int, outcome: Bool, rule: Rule) -> Bool {
  every changes: List<Change> {
    if is_a_way_to(outcome, changes, rule) and changes.sum(change => change.cost) <= total {
      size <= changes.size
    }
  }
}

// Whether each change alters its fact, and the outcome wouldn't be sure without it.
pub spec fn are_all_needed(changes: [Change], outcome: Bool, rule: Rule) -> Bool {
  every at, change in changes {
    facts_in(rule).any(fact => fact.name == change.name and fact.truth != change.to)
      and not forces(facts_in(rule), changes.without(at), rule, outcome)
  }
}

pub spec fn is_out_of_reach(outcome: Bool, rule: Rule) -> Bool {
  every changes: List<Change> { not is_a_way_to(outcome, changes, rule) }
}

// The fact, once the answers have come in.
pub spec fn as_answered(fact: Fact, answers: [Answer]) -> Fact {
  at = answers.find_where(answer => answer.name == fact.name) else return fact
  Fact { ..fact, truth: answers[at].truth }
}

// Whether the outcome is sure if the answers come true and the changes are then made.
pub spec fn is_sure_after(answers: [Answer], changes: [Change], rule: Rule, outcome: Bool) -> Bool {
  forces(facts_in(rule).map(fact => as_answered(fact, answers)), changes, rule, outcome)
}

pub spec fn are_about_unknowns(answers: [Answer], facts: [Fact]) -> Bool {
  every answer in answers {
    any fact in facts { fact.name == answer.name and fact.truth is none }
  }
}

// Whether some unknown facts could turn out as the answers say, and the changes would then be a way
// to the outcome.
pub spec fn could_lead_to(outcome: Bool, answers: [Answer], changes: [Change], rule: Rule) -> Bool {
  are_about_unknowns(answers, facts_in(rule))
    and are_allowed(changes, facts_in(rule))
    and is_sure_after(answers, changes, rule, outcome)
}

// Whether a hope would bring the outcome about, and its total is what its changes cost.
pub spec fn could_work(hope: Hope, outcome: Bool, rule: Rule) -> Bool {
  could_lead_to(outcome, hope.answers, hope.changes, rule)
    and hope.total_cost == hope.changes.sum(change => change.cost)
}

// Whether none of the answers is to a question that was passed over.
pub spec fn avoid(answers: [Answer], passed_over: Set<Text>) -> Bool {
  every answer in answers { not passed_over.has(answer.name) }
}

pub spec fn share_no_fact(answers: [Answer], changes: [Change]) -> Bool {
  every answer in answers {
    every change in changes { answer.name != change.name }
  }
}

// Whether a hope costs less than these answers and changes, or the same with fewer answers, or ties
// on both and has no more changes.
pub spec fn is_no_worse(hope: Hope, answers: [Answer], changes: [Change]) -> Bool {
  total = changes.sum(change => change.cost)
  if hope.total_cost != total { return hope.total_cost < total }
  if hope.answers.size != answers.size { return hope.answers.size < answers.size }
  hope.changes.size <= changes.size
}

pub spec fn none_is_better(hope: Hope, outcome: Bool, rule: Rule, passed_over: Set<Text>) -> Bool {
  every answers: List<Answer> {
    every changes: List<Change> {
      if could_lead_to(outcome, answers, changes, rule) and avoid(answers, passed_over) {
        is_no_worse(hope, answers, changes)
      }
    }
  }
}

// Whether each change alters its fact, and the outcome wouldn't be sure without any one answer or
// change.
pub spec fn has_nothing_to_spare(hope: Hope, outcome: Bool, rule: Rule) -> Bool {
  (every at in 0..hope.answers.size {
    not is_sure_after(hope.answers.without(at), hope.changes, rule, outcome)
  })
    and every at, change in hope.changes {
      facts_in(rule).any(fact => fact.name == change.name and fact.truth != change.to)
        and not is_sure_after(hope.answers, hope.changes.without(at), rule, outcome)
    }
}

// Whether every way that's sure to give the outcome costs more than `total`.
pub spec fn beats_every_way(total: Int, outcome: Bool, rule: Rule) -> Bool {
  every changes: List<Change> {
    if is_a_way_to(outcome, changes, rule) { total < changes.sum(change => change.cost) }
  }
}

// Whether, however the unknowns that weren't passed over turned out, any way to the outcome that
// they opened would cost at least as much as one that's sure already.
pub spec fn asking_saves_nothing(outcome: Bool, rule: Rule, passed_over: Set<Text>) -> Bool {
  every answers: List<Answer> {
    every changes: List<Change> {
      if could_lead_to(outcome, answers, changes, rule) and avoid(answers, passed_over) {
        any sure: List<Change> {
          is_a_way_to(outcome, sure, rule)
            and sure.sum(change => change.cost) <= changes.sum(change => change.cost)
        }
      }
    }
  }
}

pub spec fn fixed_facts_in(rule: Rule) -> [Fact] {
  facts_in(rule).filter(fact => fact.cost is none)
}

// Whether what's known of the fixed facts gives the rule the other outcome, whatever is changed and
// however the unknown facts turn out.
pub spec fn is_ruled_out(outcome: Bool, rule: Rule) -> Bool {
  forces(fixed_facts_in(rule), [], rule, not outcome)
}

// Whether the rule could have this outcome, if its fixed facts were as they are in this world.
pub spec fn is_within_reach(outcome: Bool, rule: Rule, world: World) -> Bool {
  any changed: World {
    agree_on(fixed_facts_in(rule), changed, world) and is_met(rule, changed) == outcome
  }
}

pub spec fn agree_on(facts: [Fact], a: World, b: World) -> Bool {
  every fact in facts { a.true_names.has(fact.name) == b.true_names.has(fact.name) }
}

// Whether the fixed facts could be as in this world with the named one either way, and it then
// decides whether the outcome is within reach.
pub spec fn way_hangs_on(name: Text, outcome: Bool, rule: Rule, world: World) -> Bool {
  other = flipped(world, name)
  is_possible(world, fixed_facts_in(rule), [])
    and is_possible(other, fixed_facts_in(rule), [])
    and is_within_reach(outcome, rule, world) != is_within_reach(outcome, rule, other)
}

pub spec fn could_open_a_way(name: Text, outcome: Bool, rule: Rule) -> Bool {
  any world: World { way_hangs_on(name, outcome, rule, world) }
}

// Whether the statement is the whole one without what would not help, or else the whole one, just
// where leaving that out would hide something.
pub spec fn is_cut_from(statement: Statement, whole: Statement, rule: Rule, outcome: Bool) -> Bool {
  rest = without_what_would_not_help(whole)
  is_entry_for(whole, rule, outcome, false)
    and statement == if hides_nothing(rest, rule, outcome) { rest } else { whole }
}

// The same entry, less those under it that would not help, each with everything under it.
pub spec fn without_what_would_not_help(entry: Statement) -> Statement {
  :group(group) = entry.requirement else return entry
  unmet = group.unmet
    .map(part => without_what_would_not_help(part))
    .filter(part => not would_not_help(part))
  Statement { ..entry, requirement: :group(PartsNeeded { ..group, unmet }) }
}

pub spec fn would_not_help(entry: Statement) -> Bool { entry.standing is :would_not_help }

// Whether the outcome would be sure if every fact in the statement became what it needs to be,
// unless no facts at all could give it.
pub spec fn hides_nothing(statement: Statement, rule: Rule, outcome: Bool) -> Bool {
  is_sure_after(facts_needed(statement), [], rule, outcome) or no_facts_could_give(outcome, rule)
}

// Whether the rule doesn't have the outcome, and this is its whole entry, with nothing left out.
// `is_barred` says whether a requirement above it is ruled out.
pub spec fn is_entry_for(entry: Statement, rule: Rule, outcome: Bool, is_barred: Bool) -> Bool {
  verdict_after(rule, []) != outcome
    and is_standing(entry.standing, plan_cost(rule, outcome), hope_cost(rule, outcome), is_barred)
    and match rule {
      :fact(fact) => entry.requirement is :fact(shown)
        and shown.name == fact.name
        and shown.needed == outcome
        and shown.truth == fact.truth
      :negated(inner) => is_entry_for(entry, inner, not outcome, is_barred)
      :group(quorum, parts) => entry.requirement is :group(shown)
        and shown.needed == parts_to_keep(quorum, parts.size, outcome)
        and shown.size == parts.size
        and shown.met_count == parts.count(part => verdict_after(part, []) == outcome)
        and shown.unknown_count == parts.count(part => verdict_after(part, []) is none)
        and are_entries_for(
          shown.unmet,
          parts,
          parts.size,
          outcome,
          is_barred or entry.standing is :ruled_out,
        )
    }
}

// Whether these are the entries for just those parts before `end` that don't have the outcome, in
// their order.
pub spec fn are_entries_for(
  entries: [Statement],
  parts: [Rule],
  end: Int,
  outcome: Bool,
  is_barred: Bool,
) -> Bool {
  if end <= 0 or end > parts.size { return entries.size == 0 }
  if verdict_after(parts[end - 1], []) == outcome {
    return are_entries_for(entries, parts, end - 1, outcome, is_barred)
  }

  last = entries.size - 1
  last >= 0
    and is_entry_for(entries[last], parts[end - 1], outcome, is_barred)
    and are_entries_for(entries[..last], parts, end - 1, outcome, is_barred)
}

// Whether this is the standing of a requirement whose cheapest sure plan and hope cost this much.
pub spec fn is_standing(standing: Standing, plan: Int?, hope: Int?, is_barred: Bool) -> Bool {
  if plan is none and hope is none { return standing is :ruled_out }
  if is_barred { return standing is :would_not_help }
  match standing {
    :not_sure(hoped) => plan is none and hope == hoped
    :costs_or_less(cost, hoped) => plan == cost and hope == hoped
    :costs(cost) => plan == cost and hope is none
    :ruled_out | :would_not_help => false
  }
}

// What the rule's cheapest sure plan costs, and what its hope does, if it has them. They're just
// what `cheapest_way_to` and `hope_of` quote, as `costs_are_as_quoted` proves.
pub spec fn plan_cost(rule: Rule, outcome: Bool) -> Int? { lowest_cost(rule, outcome, :per_change) }

pub spec fn hope_cost(rule: Rule, outcome: Bool) -> Int? {
  hoped = lowest_cost(rule, outcome, fully_hopeful) else return none
  if plan_cost(rule, outcome) is some(cost) and cost <= hoped { none } else { hoped }
}

// Each fact in a statement, with the truth that it needs.
pub spec fn facts_needed(entry: Statement) -> [Answer] {
  match entry.requirement {
    :fact(fact) => [Answer { name: fact.name, truth: fact.needed }]
    :group(group) => group.unmet.flat_map(part => facts_needed(part))
  }
}

pub spec fn no_facts_could_give(outcome: Bool, rule: Rule) -> Bool {
  every world: World { is_met(rule, world) != outcome }
}

pub spec fn has_price(entry: Statement) -> Bool {
  entry.standing is not (:ruled_out | :would_not_help)
}

// The names of the facts that have a price, at any depth.
pub spec fn priced_names(entry: Statement) -> [Text] {
  match entry.requirement {
    :fact(fact) => if has_price(entry) { [fact.name] } else { [] }
    :group(group) => group.unmet.flat_map(part => priced_names(part))
  }
}

// Whether each group that has a price, at any depth, has a fact under it that has one too.
pub spec fn prices_lead_to_facts(entry: Statement) -> Bool {
  :group(group) = entry.requirement else return true
  (priced_names(entry).size > 0 or not has_price(entry))
    and group.unmet.count(part => not prices_lead_to_facts(part)) == 0
}

// The entries that have a price, at any depth and in order, each without those under it.
pub spec fn priced_lines(entry: Statement) -> [Statement] {
  :group(group) = entry.requirement else return if has_price(entry) { [entry] } else { [] }
  line = Statement { ..entry, requirement: :group(PartsNeeded { ..group, unmet: [] }) }
  (if has_price(entry) { [line] } else { [] }) + group.unmet.flat_map(part => priced_lines(part))
}

// Whether each entry that's ruled out, at any depth, shows why. A fact is one of these that's fixed
// and known to be wrong. A group lists so many parts that are ruled out that the rest are too few.
pub spec fn shows_what_closed_it(entry: Statement, facts: [Fact]) -> Bool {
  is_closed = entry.standing is :ruled_out
  match entry.requirement {
    :fact(shown) => not is_closed or facts.any(fact => {
      fact.name == shown.name and fact.cost is none and fact.truth == (not shown.needed)
    })
    :group(group) => {
      left = group.size - group.unmet.count(part => part.standing is :ruled_out)
      (not is_closed or left < group.needed)
        and group.unmet.count(part => not shows_what_closed_it(part, facts)) == 0
    }
  }
}

// The same rule, with each fact that could be changed in favor of the outcome made unknown.
pub spec fn left_open(rule: Rule, outcome: Bool) -> Rule {
  match rule {
    :fact(fact) => if fact.cost is none or fact.truth == outcome {
      rule
    } else {
      :fact(Fact { ..fact, truth: none })
    }
    :negated(inner) => :negated(left_open(inner, not outcome))
    :group(quorum, parts) => :group(quorum, parts.map(part => left_open(part, outcome)))
  }
}

// Whether the outcome could come to hang on this fact alone, with no fixed fact changed and none
// undone that's already as it needs to be.
pub spec fn could_help(name: Text, outcome: Bool, rule: Rule) -> Bool {
  could_matter(name, left_open(rule, outcome))
}

// A line for the rule and its verdict, and under it the lines for its parts, one level deeper.
pub spec fn outline_of(rule: Rule, depth: Int) -> [[u8]] {
  below = match rule {
    :fact(_) => []
    :negated(inner) => outline_of(inner, depth + 1)
    :group(_, parts) => parts.flat_map(part => outline_of(part, depth + 1))
  }

  [line_for(rule, depth)] + below
}

// Whether a name has no line break or other control in it, and doesn't start blank.
pub spec fn is_plain(name: Str) -> Bool {
  not starts_blank(name) and every c in name.chars.remaining() { not c.is_unsafe_to_print() }
}

pub spec fn starts_blank(text: Str) -> Bool {
  text.chars.remaining().first() is some(c) and (c.is_space() or unicode.is_default_ignorable(c))
}

pub spec fn line_for(rule: Rule, depth: Int) -> [u8] {
  truth = verdict_after(rule, [])
  subject = match rule {
    :fact(fact) => on_one_line(fact.name).bytes
    :negated(_) => "not this".bytes
    :group(:all, _) => "all of these".bytes
    :group(:any, _) => "any of these".bytes
    :group(:at_least(count), _) => "at least ".bytes + signed_decimal(count) + " of these".bytes
    :group(:short_of(count, size), _) => if truth == false {
      "at least ".bytes + signed_decimal(count) + " of ".bytes + signed_decimal(size)
    } else {
      "at least 1 of these".bytes
    }
  }

  ending = if truth == true { ": yes" } else if truth == false { ": no" } else { ": unknown" }
  "  ".repeat(depth) + subject + ending.bytes
}

// Whether the text has no control, no line or paragraph separator, and no mark that changes its
// direction.
pub spec fn is_safe_to_log(text: Str) -> Bool {
  every c in text.chars.remaining() {
    Int(c) is not (0..=0x1f | 0x7f..=0x9f | 0x2028 | 0x2029)
      and Int(c) is not (0x61c | 0x200e | 0x200f | 0x202a..=0x202e | 0x2066..=0x2069)
  }
}

// Earlier names for some of these terms, kept so that a caller's own claims still build.
pub spec fn shortened(entry: Statement) -> Statement { without_what_would_not_help(entry) }

pub spec fn is_worth_listing(entry: Statement) -> Bool { not would_not_help(entry) }
