// What it means for a hope to work if its answers come true, and to be the best that does.

part of verdict

// The fact, once the answers have come in.
pub spec fn as_answered(fact: Fact, answers: [Answer]) -> Fact {
  at = answers.find_where(answer => answer.name == fact.name) else return fact
  Fact { ..fact, truth: answers[at].truth }
}

// Whether the outcome is sure if the answers come true and the changes are then made.
pub spec fn is_sure_after(answers: [Answer], changes: [Change], rule: Rule, outcome: Bool) -> Bool {
  forces(facts_in(rule).map(fact => as_answered(fact, answers)), changes, rule, outcome)
}

pub spec fn are_about_unknowns(answers: [Answer], facts: [Fact]) -> Bool {
  every answer in answers {
    any fact in facts { fact.name == answer.name and fact.truth is none }
  }
}

// Whether some unknown facts could turn out as the answers say, and the changes would then be a way
// to the outcome.
pub spec fn could_lead_to(outcome: Bool, answers: [Answer], changes: [Change], rule: Rule) -> Bool {
  are_about_unknowns(answers, facts_in(rule))
    and are_allowed(changes, facts_in(rule))
    and is_sure_after(answers, changes, rule, outcome)
}

// Whether a hope would bring the outcome about, and its total is what its changes cost.
pub spec fn could_work(hope: Hope, outcome: Bool, rule: Rule) -> Bool {
  could_lead_to(outcome, hope.answers, hope.changes, rule)
    and hope.total_cost == hope.changes.sum(change => change.cost)
}

// Whether none of the answers is to a question that was passed over.
pub spec fn none_is_passed_over(answers: [Answer], passed_over: Set<Text>) -> Bool {
  every answer in answers { not passed_over.has(answer.name) }
}

pub spec fn share_no_fact(answers: [Answer], changes: [Change]) -> Bool {
  every answer in answers {
    every change in changes { answer.name != change.name }
  }
}

// Whether a hope costs less than these answers and changes, or the same with fewer answers, or ties
// on both and has no more changes.
pub spec fn is_no_worse(hope: Hope, answers: [Answer], changes: [Change]) -> Bool {
  total = changes.sum(change => change.cost)
  if hope.total_cost != total { return hope.total_cost < total }
  if hope.answers.size != answers.size { return hope.answers.size < answers.size }
  hope.changes.size <= changes.size
}

pub spec fn none_is_better(hope: Hope, outcome: Bool, rule: Rule, passed_over: Set<Text>) -> Bool {
  every answers: List<Answer> {
    every changes: List<Change> {
      if could_lead_to(outcome, answers, changes, rule)
          and none_is_passed_over(answers, passed_over) {
        is_no_worse(hope, answers, changes)
      }
    }
  }
}

// Whether each change alters its fact, and the outcome wouldn't be sure without any one answer or
// change.
pub spec fn has_nothing_to_spare(hope: Hope, outcome: Bool, rule: Rule) -> Bool {
  (every at in 0..hope.answers.size {
    not is_sure_after(hope.answers.without(at), hope.changes, rule, outcome)
  })
    and every at, change in hope.changes {
      facts_in(rule).any(fact => fact.name == change.name and fact.truth != change.to)
        and not is_sure_after(hope.answers, hope.changes.without(at), rule, outcome)
    }
}

// Whether every way that's sure to give the outcome costs more than `total`.
pub spec fn beats_every_way(total: Int, outcome: Bool, rule: Rule) -> Bool {
  every changes: List<Change> {
    if is_a_way_to(outcome, changes, rule) { total < changes.sum(change => change.cost) }
  }
}

// Whether, however the unknowns that weren't passed over turned out, any way to the outcome that
// they opened would cost at least as much as one that's sure already.
pub spec fn asking_saves_nothing(outcome: Bool, rule: Rule, passed_over: Set<Text>) -> Bool {
  every answers: List<Answer> {
    every changes: List<Change> {
      if could_lead_to(outcome, answers, changes, rule)
          and none_is_passed_over(answers, passed_over) {
        any sure: List<Change> {
          is_a_way_to(outcome, sure, rule)
            and sure.sum(change => change.cost) <= changes.sum(change => change.cost)
        }
      }
    }
  }
}
