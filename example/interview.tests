import system { FakeLog, FakeStdout }
import verdict { Rule }
import ../tests/model { FactCount }
import ./readme

const source: Str = embed "interview.stet"

test "README.md shows this program, and what it prints" {
  var stdout = FakeStdout.new()
  code = with Console = edit stdout, Log = FakeLog.new() { main() }
  expect code == 0
  expect readme.shows(source, stdout.out.utf8_lossy())
}

data Interview { asked: List<Text>, after: Assessment }

// The applicant says "I don't know" to any question that isn't in `knows`.
fn interviewed(rule: Rule, knows: [(Text, Bool)]) -> Interview {
  var asked = List<Text>(), after = Assessment(rule)
  interview(edit after, question => {
    if asked.has(question) { panic("{question} is asked twice") }
    asked.push(question)
    knows.first_where(known => known.0 == question)?.1
  })

  Interview { asked, after }
}

fn citizen_or_conviction() -> Rule {
  any_of([fact("citizen", unknown), fact("conviction", unknown)])
}

test "nothing more is asked once an answer has settled the verdict" {
  done = interviewed(citizen_or_conviction(), [("citizen", true), ("conviction", false)])
  expect done.asked == ["citizen"]
  expect done.after.verdict() == true
}

test "someone who can't answer is asked each question once" {
  done = interviewed(citizen_or_conviction(), [])
  expect done.asked == ["citizen", "conviction"]
  expect done.after.verdict() == unknown
}

test "nothing more is asked for a hope once an answer has ended it" {
  both = all_of([fact("citizen", unknown), fact("veteran", unknown)])
  rule = all_of([fact("form", false, cost: 1), any_of([fact("bond", false, cost: 9000), both])])
  done = interviewed(rule, [("citizen", false), ("veteran", true)])
  expect done.asked == ["citizen"]
  expect done.after.cheapest_way_to(true)?.total_cost == 9001
}

// What an applicant would say about each of a random rule's facts, if they know.
fn knowledge(rule: Rule, truths: [Truth]) -> List<(Text, Bool)> {
  var knows = List<(Text, Bool)>()
  for at, each in model.facts_in(rule) {
    if truths[at] is some(truth) { knows.push((each.name, truth)) }
  }

  knows
}

// Whether one of the best hopes that are left counts on this fact's answer.
fn could_lower_price(rule: Rule, name: Text, passed_over: [Text]) -> Bool {
  hopes = model.hopes_worth_asking(rule, true, passed_over)
  best = hopes.map(hope => model.rank(hope)).min()
  hopes.any(hope => model.rank(hope) == best and hope.answers.any(answer => answer.name == name))
}

test "each question is new and still matters, and none that could tip the verdict is missed" (
  seed: u64,
  size: FactCount,
  truths: [Truth; 6],
) {
  for rule in model.random_rules(seed, size) {
    knows = knowledge(rule, truths)
    done = interviewed(rule, knows)
    var so_far = Assessment(rule), passed_over = List<Text>()
    for question in done.asked {
      expect model.facts_in(so_far.rule).any(each => each.name == question and each.truth is none)
      expect model.could_matter(so_far.rule, question)
        or could_lower_price(so_far.rule, question, passed_over)

      answer = knows.first_where(known => known.0 == question)?.1
      if answer is none { passed_over.push(question) } else { so_far.set(question, answer) }
    }

    expect done.after.rule == so_far.rule
    for open in model.facts_in(so_far.rule).filter(each => each.truth is none) {
      expect passed_over.has(open.name) or not model.could_matter(so_far.rule, open.name)
    }
  }
}

fn born_here_or_veteran() -> Rule {
  all_of([
    fact("form", false, cost: 1),
    any_of([fact("bond", false, cost: 9000), fact("born here", unknown), fact("veteran", unknown)]),
  ])
}

test "someone who can't say where they were born is still asked if they're a veteran" {
  done = interviewed(born_here_or_veteran(), [("veteran", true)])
  expect done.asked == ["born here", "veteran"]
  expect done.after.cheapest_way_to(true)?.total_cost == 1
}

test "when the asking ends, no answers to what wasn't asked could lower the price" (
  seed: u64,
  size: FactCount,
  truths: [Truth; 6],
) {
  for rule in model.random_rules(seed, size) {
    done = interviewed(rule, knowledge(rule, truths))
    quoted = done.after.cheapest_way_to(true)?.total_cost
    not_asked = model.facts_in(rule).filter(each => not done.asked.has(each.name))
    for answers in model.possible_answers(not_asked) {
      var told_more = copy done.after
      for answer in answers { told_more.set(answer.name, answer.truth) }
      plan = told_more.cheapest_way_to(true) else continue
      expect quoted is some(price) and price <= plan.total_cost
    }
  }
}
