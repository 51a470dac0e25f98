// What a statement must never do to the person who reads it, tried on random rules.

import verdict { Answer, Assessment, Rule, Statement, negated }
import ./model { FactCount, LargeFactCount }
import ./statement_model { by_the_other_calls, entries_in, facts_needed, plain_statement }

test "nothing is kept from me" (seed: u64, size: FactCount, outcome: Bool) {
  for rule in model.random_rules(seed, size) {
    statement = Assessment(rule).statement_for(outcome) else continue
    facts = model.facts_in(rule)
    mended = model.after_answers(facts, facts_needed(entries_in(statement)))
    expect model.forced_outcome(rule, mended) == outcome
      or model.forced_outcome(rule, model.knowing_only(facts, [])) == not outcome
  }
}

test "I'm ruled out just when the fixed facts say so" (seed: u64, size: FactCount, outcome: Bool) {
  for rule in model.random_rules(seed, size) {
    expect (Assessment(rule).statement_for(outcome)?.standing == :ruled_out)
      == (model.forced_by_fixed_facts(rule) == not outcome)
  }
}

fn has_price(entry: Statement) -> Bool { entry.standing is not (:ruled_out | :would_not_help) }

// Whether some hope, however dear, would no longer be sure without this answer or change.
fn could_help(need: Answer, rule: Rule, outcome: Bool) -> Bool {
  facts = model.facts_in(rule)
  model.hopes(rule, outcome).any(hope => {
    steps =
      hope.answers + hope.changes.map(change => Answer { name: change.name, truth: change.to })
    others = steps.filter(step => step != need)
    model.forced_outcome(rule, model.after_answers(facts, others)) != outcome
  })
}

test "I'm only shown a price for what could help" (seed: u64, size: FactCount, outcome: Bool) {
  for rule in model.random_rules(seed, size) {
    statement = Assessment(rule).statement_for(outcome) else continue
    for entry in entries_in(statement).filter(has_price) {
      expect facts_needed(entries_in(entry)).any(need => could_help(need, rule, outcome))
    }
  }
}

// The line that each entry with a price prints as, in order.
fn priced_lines(statement: Statement) -> List<Text> {
  entries_in(statement).filter(has_price).map(entry => "{entry}".lines()[0])
}

test "every price in my whole statement is still there" (seed: u64, size: LargeFactCount) {
  for rule in model.random_rules(seed, size) {
    expect Assessment(rule).statement_for(true).map(priced_lines)
      == plain_statement(rule, false, false, by_the_other_calls).map(priced_lines)
  }
}

// The parts that could each give a rule the outcome alone, taken as a yes, and so on down.
fn routes_in(rule: Rule, outcome: Bool) -> List<Rule> {
  var routes: List<Rule> = [if outcome { rule } else { negated(rule) }]
  match rule {
    :negated(inner) => routes += routes_in(inner, not outcome)
    :group(:any, parts) if outcome => routes += parts.flat_map(part => routes_in(part, true))
    :group(:all, parts) if not outcome => routes += parts.flat_map(part => routes_in(part, false))
    else => {}
  }

  routes
}

test "a closed route shows fixed facts that close it" (seed: u64, size: FactCount, outcome: Bool) {
  for rule in model.random_rules(seed, size) {
    statement = Assessment(rule).statement_for(outcome) else continue
    listed = facts_needed(entries_in(statement)).map(need => need.name)
    for route in routes_in(rule, outcome) {
      facts = model.facts_in(route)
      shown = facts.filter(fact => fact.cost is none and listed.has(fact.name))
      expect (model.forced_outcome(route, model.knowing_only(facts, shown)) == false)
        == (model.forced_by_fixed_facts(route) == false)
    }
  }
}
