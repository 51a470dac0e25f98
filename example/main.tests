// Callers copy README.md's example, so it's kept in main.stet too, where it can be tested.

import system { FakeLog, FakeStdout }
import verdict { Rule }

const readme: Str = embed "../README.md"
const source: Str = embed "main.stet"

test "README.md shows this program, and what it prints" {
  var stdout = FakeStdout.new()
  code = with Console = edit stdout, Log = FakeLog.new() { main() }
  expect code == 0

  as_added = source.replace("import verdict", "import local/verdict")
  expect readme.contains("```stet\n{as_added}```\nThat prints:\n```\n{stdout.out.utf8_lossy()}```")
}

data Interview { asked: List<Text>, after: Assessment }

// The applicant says "I don't know" to any question that isn't in `knows`.
fn interviewed(rule: Rule, knows: [(Str, Bool)]) -> Interview {
  var asked = List<Text>(), after = Assessment(rule)
  interview(edit after, question => {
    if asked.has(question) { panic("{question} is asked twice") }
    asked.push(question)
    knows.first_where(known => known.0 == question)?.1
  })

  Interview { asked, after }
}

fn citizen_or_conviction() -> Rule {
  any_of([fact("citizen", unknown), fact("conviction", unknown)])
}

test "nothing more is asked once an answer has settled the verdict" {
  done = interviewed(citizen_or_conviction(), [("citizen", true), ("conviction", false)])
  expect done.asked == ["citizen"]
  expect done.after.verdict() == true
}

test "someone who can't answer is asked each question once" {
  done = interviewed(citizen_or_conviction(), [])
  expect done.asked == ["citizen", "conviction"]
  expect done.after.verdict() == unknown
}

test "nothing more is asked for a hope once an answer has ended it" {
  both = all_of([fact("citizen", unknown), fact("veteran", unknown)])
  rule = all_of([fact("form", false, cost: 1), any_of([fact("bond", false, cost: 9000), both])])
  done = interviewed(rule, [("citizen", false), ("veteran", true)])
  expect done.asked == ["citizen"]
  expect done.after.cheapest_way_to(true)?.total_cost == 9001
}
