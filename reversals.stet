// Finds a rule's best case. When no plan is sure to reverse a verdict, the questions that are left
// in the best case are what a reversal depends on.

part of verdict

// Returns the rule with every fact that isn't fixed changed in favor of `outcome`.
fn best_case(rule: Rule, outcome: Bool) -> Rule {
  claim is_best_case(result, rule, outcome)

  match rule {
    :fact(fact) => if fact.cost is none { rule } else { :fact(Fact { ..fact, truth: outcome }) }
    :negated(inner) => :negated(best_case(inner, not outcome))
    :group(quorum, parts) => {
      best_parts = parts.map(part => best_case(part, outcome))
      proof best_cases_join(best_parts, parts, outcome)
      :group(quorum, best_parts)
    }
  }
}
