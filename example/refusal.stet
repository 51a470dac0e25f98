import verdict { Assessment, all_of, any_of, fact, negated }

fn main() {
  assessment = Assessment(all_of([
    negated(fact("owns a second home", false)),  // With no cost, a fact is fixed.
    fact("has filed a form", false, cost: 1),
    any_of([fact("has a lease", false, cost: 400), fact("has a reference", false, cost: 60)]),
  ]))

  if assessment.verdict() == false { Console.print("Refused.") }
  if assessment.reason() is some(reason) { Console.print("\nOne reason:\n{reason}") }

  // A reason gives one ground. Tell someone who's refused all of them.
  if assessment.statement_for(true) is some(statement) {
    Console.print("\nAll that stands in the way:\n{statement}")
  }

  // Every fact here is known. If some aren't, ask about them before you quote a price.
  if assessment.cheapest_way_to(true) is some(plan) {
    Console.print("\nThe cheapest way to qualify costs {plan.total_cost}:")
    for change in plan.changes { Console.print("  {change.name}, for {change.cost}") }
  }
}
