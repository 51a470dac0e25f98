// A slow model of statements, which works out each entry from scratch, and the tests that compare
// the package's statements with it.

import verdict { Answer, Assessment, FactNeeded, PartsNeeded, Rule, Standing, Statement }
import verdict { Fact, Requirement, negated }
import ./model { FactCount, LargeFactCount }

// What the model needs to know of a requirement, when it's taken as a whole rule.
pub data Findings { verdict: Bool?, plan_cost: i128?, hope_cost: i128? }

fn by_trying_everything(rule: Rule) -> Findings {
  Findings {
    verdict: model.forced_outcome(rule, model.facts_in(rule)),
    plan_cost: model.ways_to(rule, true).map(changes => changes.sum(change => change.cost)).min(),
    hope_cost: model.hopes_worth_asking(rule, true, []).map(hope => hope.total_cost).min(),
  }
}

pub fn by_the_other_calls(rule: Rule) -> Findings {
  assessment = Assessment(rule) catch _ { panic("a random rule repeats no name") }
  Findings {
    verdict: assessment.verdict(),
    plan_cost: assessment.cheapest_way_to(true)?.total_cost,
    hope_cost: assessment.hope_of(true)?.total_cost,
  }
}

fn plain_standing(found: Findings, is_barred: Bool) -> Standing {
  match (found.plan_cost, found.hope_cost) {
    (none, none) => :ruled_out
    _ if is_barred => :would_not_help
    (none, some(hope)) => :not_sure(hope)
    (some(plan), some(hope)) => :costs_or_less(plan, hope)
    (some(plan), none) => :costs(plan)
  }
}

// The whole statement for a yes. `is_negated` says whether the rule is under an odd number of nots,
// and `is_barred` whether a requirement above it is ruled out.
pub fn plain_statement(
  rule: Rule,
  is_negated: Bool,
  is_barred: Bool,
  look_at: fn(Rule) -> Findings,
) -> Statement? {
  found = look_at(if is_negated { negated(rule) } else { rule })
  if found.verdict == true { return none }

  standing = plain_standing(found, is_barred)
  requirement: Requirement = match rule {
    :negated(inner) => return plain_statement(inner, not is_negated, is_barred, look_at)
    :fact(fact) => :fact(FactNeeded { name: fact.name, needed: not is_negated, truth: fact.truth })
    :group(quorum, parts) => {
      count: Int = match quorum {
        :all => parts.size
        :any | :short_of(_, _) => 1
        :at_least(least) => least
      }

      verdicts = parts.map(part => look_at(if is_negated { negated(part) } else { part }).verdict)
      :group(PartsNeeded {
        needed: if is_negated { parts.size - count + 1 } else { count },
        size: parts.size,
        met_count: verdicts.count(verdict => verdict == true),
        unknown_count: verdicts.count(verdict => verdict is none),
        unmet: parts.filter_map(part => {
          plain_statement(part, is_negated, is_barred or standing is :ruled_out, look_at)
        }),
      })
    }
  }

  Statement { requirement, standing }
}

fn plain_without_what_would_not_help(entry: Statement) -> Statement? {
  if entry.standing is :would_not_help { return none }
  :group(group) = entry.requirement else return entry
  unmet = group.unmet.filter_map(plain_without_what_would_not_help)
  Statement { ..entry, requirement: :group(PartsNeeded { ..group, unmet }) }
}

fn with_truths(rule: Rule, truth_of: fn(Fact) -> Bool?) -> Rule {
  match rule {
    :fact(fact) => :fact(Fact { ..fact, truth: truth_of(fact) })
    :negated(inner) => :negated(with_truths(inner, truth_of))
    :group(quorum, parts) => :group(quorum, parts.map(part => with_truths(part, truth_of)))
  }
}

pub fn entries_in(statement: Statement) -> List<Statement> {
  var entries: List<Statement> = [statement]
  if statement.requirement is :group(group) { entries += group.unmet.flat_map(entries_in) }
  entries
}

pub fn facts_needed(entries: [Statement]) -> List<Answer> {
  entries.filter_map(entry => {
    :fact(fact) = entry.requirement else return none
    Answer { name: fact.name, truth: fact.needed }
  })
}

// What would not help is left out, unless that would keep something from the person who reads it.
fn expected_statement(rule: Rule, look_at: fn(Rule) -> Findings) -> Statement? {
  whole = try plain_statement(rule, false, false, look_at)
  short = plain_without_what_would_not_help(whole) else panic("nothing is above the top")
  listed = facts_needed(entries_in(short))
  mended = with_truths(rule, fact => {
    listed.first_where(need => need.name == fact.name)?.truth else fact.truth
  })

  is_impossible = look_at(with_truths(rule, _ => none)).verdict == false
  if look_at(mended).verdict == true or is_impossible { short } else { whole }
}

test "each entry is what trying every combination gives" (seed: u64, size: FactCount) {
  for rule in model.random_rules(seed, size) {
    expect Assessment(rule).statement_for(true) == expected_statement(rule, by_trying_everything)
  }
}

test "each entry agrees with its own verdict, plan and hope" (seed: u64, size: LargeFactCount) {
  for rule in model.random_rules(seed, size) {
    expect Assessment(rule).statement_for(true) == expected_statement(rule, by_the_other_calls)
  }
}

test "the statement for a no is the negated rule's for a yes" (seed: u64, size: u8) {
  for rule in model.random_rules(seed, size) {
    expect Assessment(rule).statement_for(false) == Assessment(negated(rule)).statement_for(true)
  }
}
