// Says whether a nested rule is met and why, what would reverse that, and what's still worth
// asking.

pub module

import unicode

// The code.
part rules, search, questions, reversals, statement, would_not_help
part outline, statement_text, names

// The terms that the claims use. Read meaning/rules.stet first.
part meaning/rules, meaning/reasons, meaning/questions, meaning/plans, meaning/hopes
part meaning/reversals, meaning/costs, meaning/statements, meaning/outlines, meaning/names
part meaning/former_names

// Why the claims hold. You needn't read these to know what's claimed.
part proofs/verdicts, proofs/needs, proofs/questions, proofs/answers, proofs/reversals
part proofs/tallies, proofs/search, proofs/picks, proofs/shapes, proofs/costs, proofs/rivals
part proofs/reasons, proofs/plans, proofs/hopes, proofs/order
part proofs/entries, proofs/standings, proofs/help, proofs/would_not_help, proofs/routes

// A rule that has been checked to use each condition once. Every answer relies on that, because it
// lets each part of a group be worked out without looking at the others.
pub type Assessment { pub readonly rule: Rule }
  claim names_differ(facts_in(@rule))
  claim facts_in(@rule).size <= Size.max_items()  // So a List can hold a change to each.

pub data RepeatedFact { name: Text }

RepeatedFact is Shown {
  fn text(self) -> Text {
    claim is_safe_to_log(result)

    "the rule uses \"{with_escapes(@name)}\" more than once"
  }
}

pub fn Assessment.new(take rule: Rule) -> Assessment fails RepeatedFact {
  claim succeeds == names_differ(facts_in(old rule))
  claim if succeeds { result.rule == old rule }
  claim if fails RepeatedFact { name } { is_first_repeat(name, facts_in(old rule)) }

  var seen = Set<Text>()
  facts = rule.facts()
  for at, fact in facts {
    invariant every name: Text {
      seen.has(name) == facts[..at].any(earlier => earlier.name == name)
    }

    if seen.has(fact.name) { fail RepeatedFact { name: fact.name } }
    seen.add(fact.name)
  }

  Assessment { rule }
}

// Returns whether the rule is met, or `unknown` if that depends on facts that aren't known yet.
pub fn Assessment.verdict(self) -> Truth {
  claim (result == true) == forces(facts_in(@rule), [], @rule, true)
  claim (result == false) == forces(facts_in(@rule), [], @rule, false)

  proof verdict_is_exact(@rule, [], true)
  proof verdict_is_exact(@rule, [], false)  // The same, for a no.
  evaluate(@rule)
}

// Returns the rule, pruned to the fewest facts that force its verdict whatever the others are.
// Returns none if the verdict is unknown.
pub fn Assessment.reason(self) -> Rule? {
  claim (result is none) == (@verdict() is none)
  claim if result is some(reason) {
    every fact in facts_in(reason) { facts_in(@rule).has(fact) and fact.truth is not none }
  }

  claim if result is some(reason) and @verdict() is some(outcome) {
    forces(facts_in(reason), [], @rule, outcome) and forces(facts_in(reason), [], reason, outcome)
  }

  claim if result is some(reason) and @verdict() is some(outcome) {
    is_pruned_from(reason, @rule, outcome) and follows_from(reason, @rule, outcome)
  }

  claim if result is some(reason) and @verdict() is some(outcome) {
    none_is_shorter(facts_in(reason).size, outcome, @rule)
  }

  // So each group that fell short still fails, and its line has the rule's count and size.
  claim if result is some(reason) and @verdict() is some(outcome) { is_unanimous(reason, outcome) }

  outcome = try @verdict()
  found = prune(@rule, outcome, :per_fact)

  // So the panic below can't happen.
  proof facts_are_no_fewer(facts_in(@rule), found?.price, @rule, outcome)
  pruning = take found else panic("the known facts force a known verdict")
  proof pruning_is_a_reason(pruning, @rule, outcome)
  proof rule_follows_from_pruning(pruning.rule, @rule, outcome)
  proof pruning_is_unanimous(pruning.rule, @rule, outcome)
  proof no_reason_is_shorter(pruning, @rule, outcome)
  take pruning.rule
}

// Make the fact called `name` true or false, as `to` says.
pub data Change { name: Text, to: Bool, cost: Cost }

// The total is wider than a Cost, so that adding up any costs is exact.
pub data Plan { changes: List<Change>, total_cost: i128 }

// Returns the cheapest changes that would make the verdict `outcome`, however the facts that are
// still unknown turn out. Returns none if no changes are sure to, though some might once more is
// known. Before you quote its price, see whether `hope_of` has questions that could lower it.
pub fn Assessment.cheapest_way_to(self, outcome: Bool) -> Plan? {
  claim if result is some(plan) {
    works(plan, outcome, @rule) and none_is_cheaper(plan.total_cost, outcome, @rule)
  } else {
    is_out_of_reach(outcome, @rule)
  }

  claim if result is some(plan) {
    none_has_fewer_changes(plan.changes.size, plan.total_cost, outcome, @rule)
  }

  // Nobody is sent to do something pointless, or to do it twice, even if it's free.
  claim if result is some(plan) {
    are_all_needed(plan.changes, outcome, @rule)
      and are_listed_in_order(plan.changes.map(change => change.name), facts_in(@rule))
  }

  claim result?.total_cost == plan_cost(@rule, outcome)

  found = prune(@rule, outcome, :per_change)
  proof no_way_is_cheaper(found?.price, @rule, outcome)
  pruning = try found
  proof pruning_is_a_plan(pruning, @rule, outcome)
  var changes = List<Change>()
  add_changes(pruning.rule, outcome, :per_change, edit changes)
  proof fewest_changes_are_all_needed(changes, outcome, @rule)  // Or a shorter plan would do.
  proof changes_are_in_order(pruning.rule, @rule, outcome, :per_change)
  Plan { changes, total_cost: pruning.price.cost }
}

// The unknown fact called `name` would have to turn out to be `truth`.
pub data Answer { name: Text, truth: Bool }

// If the answers come out as hoped, the changes are all that's left to do. The total is theirs,
// since an answer costs nothing.
pub data Hope { answers: List<Answer>, changes: List<Change>, total_cost: i128 }

// Returns the cheapest way to make the verdict `outcome` if the unknown facts turn out well.
// Returns none if no answers could beat the cheapest sure plan, or the outcome is ruled out. Before
// you quote a plan's price, ask one of a hope's questions, `set` the answer and call this again.
//
// If someone can't answer, add the fact's name to `passed_over`. The hope then counts on none of
// those facts' answers, though it may pay to change one that isn't fixed.
pub fn Assessment.hope_of(self, outcome: Bool, passed_over: Set<Text> = Set()) -> Hope? {
  claim if result is some(hope) {
    could_work(hope, outcome, @rule)
      and not hope.answers.is_empty()
      and none_is_passed_over(hope.answers, passed_over)
  }

  claim if result is some(hope) {
    share_no_fact(hope.answers, hope.changes)
      and are_listed_in_order(hope.answers.map(answer => answer.name), facts_in(@rule))
      and are_listed_in_order(hope.changes.map(change => change.name), facts_in(@rule))
  }

  // Nobody is sent to pay while an answer could lower the price, or is asked when none could.
  claim if result is some(hope) {
    none_is_better(hope, outcome, @rule, passed_over)
      and beats_every_way(hope.total_cost, outcome, @rule)
  } else {
    asking_saves_nothing(outcome, @rule, passed_over)
  }

  claim if result is some(hope) { has_nothing_to_spare(hope, outcome, @rule) }
  claim is_lowest_hope(result, @rule, outcome, :hopeful(passed_over))

  pricing: Pricing = :hopeful(passed_over)
  found = prune(@rule, outcome, pricing)
  proof no_hope_is_better(found?.price, @rule, outcome, passed_over)
  pruning = try found
  proof pruning_is_a_hope(pruning, @rule, outcome, passed_over)
  var answers = List<Answer>(), changes = List<Change>()
  add_answers(pruning.rule, outcome, pricing, edit answers)
  add_changes(pruning.rule, outcome, pricing, edit changes)
  proof answers_are_in_order(pruning.rule, @rule, outcome, pricing)
  proof changes_are_in_order(pruning.rule, @rule, outcome, pricing)

  proof ways_need_no_answers(@rule, outcome)

  // A sure plan is a hope with no answers, so it wins unless some hope costs strictly less.
  if answers.is_empty() { return none }

  hope = Hope { answers, changes, total_cost: pruning.price.cost }
  proof best_hope_has_nothing_to_spare(hope, outcome, @rule, passed_over)
  hope
}

// `depends_on` means that whether it can be done turns on the named facts, which are fixed and
// still unknown. `undecided` means that the verdict is unknown, so there's nothing to reverse yet.
pub type Reversal = possible(Plan) | depends_on(List<Text>) | impossible | undecided

// Returns the cheapest changes that would turn a yes into a no, or a no into a yes. Before you
// quote their price, see whether `hope_of` has questions that could lower it.
pub fn Assessment.reversal(self) -> Reversal {
  claim match result {
    :possible(plan) => @verdict() is some(now)
      and @cheapest_way_to(not now) == plan
      and works(plan, not now, @rule)
      and none_is_cheaper(plan.total_cost, not now, @rule)
    :depends_on(names) => @verdict() is some(now)
      and is_out_of_reach(not now, @rule)
      and not names.is_empty()
      and are_listed_in_order(names, facts_in(@rule))
      and every name: Text { names.has(name) == could_open_a_way(name, not now, @rule) }
    :impossible => @verdict() is some(now) and is_out_of_reach(not now, @rule)
    :undecided => @verdict() is none
  }

  // Nobody is told to give up while there's still hope, or given hope when there's none.
  claim if @verdict() is some(now) { (result is :impossible) == is_ruled_out(not now, @rule) }

  outcome = @verdict() else return :undecided
  if @cheapest_way_to(not outcome) is some(plan) {
    proof way_is_not_ruled_out(plan.changes, @rule, not outcome)
    return :possible(plan)
  }

  // Whatever would be left to ask, even after every change that could help.
  best = best_case(@rule, not outcome)
  proof best_case_keeps_names(best, @rule, not outcome)
  at_best = Assessment { rule: best }
  names = at_best.questions()
  proof best_case_asks_what_is_left(names, at_best.rule, @rule, not outcome)
  if names.is_empty() { :impossible } else { :depends_on(names) }
}

// Returns all that stands in the way of `outcome`, where a reason gives just one ground. Returns
// none if that's the verdict already. It leaves out what would not help, unless the whole rule is
// ruled out and would need some of that as well as other fixed facts. Before you show its prices,
// see whether `hope_of` has questions that could lower them.
pub fn Assessment.statement_for(self, outcome: Bool) -> Statement? {
  claim (result is none) == (@verdict() == outcome)
  claim if result is some(statement) {
    any whole: Statement {
      is_cut_from(statement, whole, @rule, outcome)
        and priced_lines(statement) == priced_lines(whole)
    }
  }

  claim if result is some(statement) {
    is_standing(
      statement.standing,
      @cheapest_way_to(outcome)?.total_cost,
      @hope_of(outcome)?.total_cost,
      false,
    )
  }

  // Nothing is kept from me.
  claim if result is some(statement) { hides_nothing(statement, @rule, outcome) }
  claim if result is some(statement) { shows_what_closed_it(statement, facts_in(@rule)) }

  // I'm told to give up only if the fixed facts bar the way, and never sent to pay for nothing.
  claim (result?.standing == :ruled_out) == is_ruled_out(outcome, @rule)
  claim if result is some(statement) {
    prices_lead_to_facts(statement) and every name: Text {
      priced_names(statement).has(name) == could_help(name, outcome, @rule)
    }
  }

  found = find_unmet(@rule, outcome)
  proof no_cost_means_ruled_out(@rule, outcome)
  proof prices_are_for_what_helps(found, @rule, outcome)
  proof statement_hides_nothing(found, @rule, outcome)
  var statement = try found
  spec whole = statement
  proof when_leaving_out_hides_nothing(whole, @rule, outcome)
  proof leaving_out_keeps_prices(whole, @rule, outcome, false)
  proof closed_routes_show_why(whole, @rule, outcome, false, facts_in(@rule))

  // would_not_help.stet sets out the steps, and why these entries were made at all.
  if not must_keep_what_would_not_help(statement) { leave_out_what_would_not_help(edit statement) }
  statement
}

// So the costs in each entry are those that its requirement would be quoted, as a whole rule.
pub proof fn costs_are_as_quoted(assessment: Assessment, outcome: Bool) {
  claim plan_cost(assessment.rule, outcome) == assessment.cheapest_way_to(outcome)?.total_cost
    and hope_cost(assessment.rule, outcome) == assessment.hope_of(outcome)?.total_cost
}

// Returns the names of the unknown facts that could still change the verdict, in the rule's order.
pub fn Assessment.questions(self) -> List<Text> {
  claim every name: Text { result.has(name) == could_matter(name, @rule) }
  claim are_enough_to_decide(result, @rule)
  claim are_listed_in_order(result, facts_in(@rule))

  proof open_names_are_in_order(@rule)
  proof open_names_are_the_questions(@rule)
  var questions = List<Text>()
  _ = add_questions(@rule, edit questions)
  questions
}

pub data NoSuchFact { name: Text }

NoSuchFact is Shown {
  fn text(self) -> Text {
    claim is_safe_to_log(result)

    "the rule has no fact called \"{with_escapes(@name)}\""
  }
}

// Records the answer to a question, or a change to a fact.
pub fn Assessment.set(edit self, name: Str, truth: Truth) fails NoSuchFact {
  claim succeeds == has_fact_called(name, old @rule)
  claim if succeeds { @rule == with_answer(old @rule, name, truth) } else { @rule == old @rule }
  claim if fails NoSuchFact { name: missing } { missing == name }

  proof answer_changes_one_fact(@rule, name, truth)
  if not set_truth(edit @rule, name, truth) { fail NoSuchFact { name } }
}
