// Takes one applicant through a housing grant: what to ask, why they're refused, and what would
// change that. Costs are in dollars, and a fact with no cost is fixed.

import verdict { Assessment, Rule, all_of, any_of, at_least, fact, negated, unknown }

fn housing_grant() -> Rule {
  all_of([
    any_of([fact("is a citizen", true), fact("has a residence permit", unknown)]),
    negated(fact("owns a second home", false)),
    at_least(2, [
      fact("has a signed lease", false, cost: 400),
      fact("has proof of income", unknown, cost: 25),
      fact("has a landlord's reference", false, cost: 60),
      fact("has lived here for five years", unknown),
    ]),
  ])
}

fn report(assessment: Assessment) {
  reason = assessment.reason() else {
    Console.print("It's too soon to say. We still need to know whether the applicant:")
    for question in assessment.questions() { Console.print("  {question}") }
    return
  }

  Console.print(
    if assessment.verdict() == true { "Granted, because:" } else { "Refused, because:" }
  )
  Console.print("{reason}")

  if assessment.reversal() is :possible(plan) {
    Console.print("That can be reversed for ${plan.total_cost}:")
    for change in plan.changes {
      Console.print("  make \"{change.name}\" {change.to} (${change.cost})")
    }
  }
}

fn main() {
  var assessment = Assessment(housing_grant())
  report(assessment)

  Console.print("\nThe applicant only moved here last year.\n")
  assessment.set("has lived here for five years", false)
  report(assessment)
}
