// Takes one applicant through a housing grant: what to ask, why they're refused, all that stands in
// their way, and what would change that. Costs are in dollars, and a fact with no cost is fixed.

import verdict { Assessment, Plan, Rule, all_of, any_of, at_least, fact, negated, unknown }

fn housing_grant() -> Rule {
  all_of([
    any_of([fact("is a citizen", true), fact("has a residence permit", unknown)]),
    negated(fact("owns a second home", false)),
    at_least(2, [
      fact("has a signed lease", false, cost: 400),
      fact("has proof of income", unknown, cost: 25),
      fact("has a landlord's reference", false, cost: 60),
      fact("has lived here for five years", unknown),
    ]),
  ])
}

fn ask(preamble: Str, questions: [Text]) {
  Console.print("{preamble} We still need to know whether the applicant:")
  for question in questions { Console.print("  {question}") }
}

fn report(assessment: Assessment) {
  is_granted = assessment.verdict() == true
  if assessment.reason() is some(reason) {
    Console.print(if is_granted { "Granted, because:" } else { "Refused, because:" })
    Console.print("{reason}")
  }

  // A statement has prices in it, so it waits for a hope's questions as a quote does.
  if assessment.verdict() == false
      and assessment.hope_of(true) is none
      and assessment.statement_for(true) is some(statement) {
    Console.print("This is everything that stands in the way:")
    Console.print("{statement}")
  }

  match assessment.reversal() {
    :undecided => ask("It's too soon to say.", assessment.questions())
    :impossible => Console.print("That can't be reversed.")
    :depends_on(names) => ask("It's too soon to say if that can be reversed.", names)
    :possible(plan) => {
      // Nobody is sent to pay while an answer could still lower the price.
      if assessment.hope_of(not is_granted) is some(hope) {
        names = hope.answers.map(answer => answer.name)
        ask("That can be reversed, but the price may come down.", names)
      } else {
        quote(plan)
      }
    }
  }
}

fn quote(plan: Plan) {
  Console.print("That can be reversed for ${plan.total_cost}:")
  for change in plan.changes {
    Console.print("  make \"{change.name}\" {change.to} (${change.cost})")
  }
}

fn main() {
  var assessment = Assessment(housing_grant())
  report(assessment)

  Console.print("\nThe applicant only moved here last year.\n")
  assessment.set("has lived here for five years", false)
  report(assessment)

  Console.print("\nThe applicant has found a payslip.\n")
  assessment.set("has proof of income", true)
  report(assessment)
}
