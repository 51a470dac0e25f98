// Why the answers and changes that a hopeful pruning calls for force its outcome, and are all
// needed.

part of verdict

spec fn answers_for(all: [Need], pricing: Pricing) -> [Answer] {
  all
    .filter(need => takes_an_answer(need.fact, pricing))
    .map(need => Answer { name: need.fact.name, truth: need.wanted })
}

proof fn pruning_is_a_hope(pruning: Pruning, rule: Rule, outcome: Bool, passed_over: Set<Text>) {
  require names_differ(facts_in(rule)), is_sound(pruning, rule, outcome, :hopeful(passed_over))

  spec kept = needs(pruning.rule, outcome)
  spec answers = answers_for(kept, :hopeful(passed_over))
  spec changes = changes_for(kept, :hopeful(passed_over))
  claim could_lead_to(outcome, answers, changes, rule) and none_is_passed_over(answers, passed_over)
  claim tally_of(answers, changes) == as_tally(pruning.price)
  claim share_no_fact(answers, changes)
  claim alter_their_facts(changes, rule)

  needs_are_of_facts(rule, outcome)
  changes_match_needs(kept, :hopeful(passed_over))

  // No condition is used twice, so no fact is needed both ways, or both asked about and changed.
  prove every a in needs(rule, outcome) {
    every b in needs(rule, outcome) {
      if a.fact.name == b.fact.name { a == b }
    }
  }

  // So each fact that's kept ends up just as it's needed.
  prove every need in kept {
    truth_after(as_answered(need.fact, answers), changes) == need.wanted
  }

  prove every world: World {
    if is_possible(world, facts_in(rule).map(fact => as_answered(fact, answers)), changes) {
      all_hold(kept, world)
    }
  }
}

proof fn ways_need_no_answers(rule: Rule, outcome: Bool) {
  claim every changes: List<Change> {
    is_a_way_to(outcome, changes, rule) == could_lead_to(outcome, [], changes, rule)
  }
}

// If an answer or a change could be left out, the rest would be a better hope.
proof fn best_hope_has_nothing_to_spare(
  hope: Hope,
  outcome: Bool,
  rule: Rule,
  passed_over: Set<Text>,
) {
  require could_work(hope, outcome, rule), none_is_better(hope, outcome, rule, passed_over)
  require none_is_passed_over(hope.answers, passed_over), alter_their_facts(hope.changes, rule)
  claim has_nothing_to_spare(hope, outcome, rule)
}
