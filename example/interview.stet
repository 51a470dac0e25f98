import verdict { Assessment, Truth, all_of, any_of, fact, negated, unknown }

// Asks one question at a time, since any answer can make the others pointless.
fn interview(edit assessment: Assessment, ask: fn(Str) -> Truth) {
  var passed_over = Set<Text>()
  while next_question(assessment, passed_over) is some(question) {
    answer = ask(question)
    if answer == unknown { passed_over.add(question) } else { assessment.set(question, answer) }
  }
}

fn next_question(assessment: Assessment, passed_over: Set<Text>) -> Text? {
  for question in assessment.questions() {
    if not passed_over.has(question) { return question }
  }

  // Before you quote a price, ask about whatever could lower it.
  hope = try assessment.hope_of(true, passed_over)
  hope.answers[0].name
}

// Stands in for asking the applicant, who can't say where they were born.
fn ask_applicant(question: Str) -> Truth {
  Console.print("Ask: {question}")
  if question == "was born here" { unknown } else { true }
}

fn main() {
  rule = all_of([
    negated(fact("owns a second home", false)),  // With no cost, a fact is fixed.
    fact("has filed a form", false, cost: 1),
    any_of([
      fact("has a bond", false, cost: 9000),
      fact("was born here", unknown),
      fact("is a citizen", unknown),
    ]),
  ])

  var assessment = Assessment(rule)
  interview(edit assessment, ask_applicant)
  if assessment.reason() is some(reason) { Console.print("{reason}") }

  // A reason gives one ground. Tell someone who's refused all of them.
  if assessment.statement_for(true) is some(statement) { Console.print("{statement}") }

  if assessment.cheapest_way_to(true) is some(plan) {
    for change in plan.changes { Console.print("Change: {change.name}, for {change.cost}") }
  }
}
