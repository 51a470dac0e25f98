import verdict { Assessment, FactNeeded, PartsNeeded, Rule, Standing, Statement, Truth }
import verdict { all_of, any_of, at_least, fact, negated, unknown }

fn entry(name: Str, needed: Bool, truth: Truth, standing: Standing) -> Statement {
  Statement { requirement: :fact(FactNeeded { name, needed, truth }), standing }
}

test "a caller can walk a statement, and read its counts and costs" {
  rule = at_least(3, [
    fact("bill", true),
    negated(fact("in debt", true, cost: 30)),
    fact("citizen", unknown),
    fact("over 65", false),
    fact("lease", unknown, cost: 70),
  ])

  unmet: List<Statement> = [
    entry("in debt", false, true, :costs(30)),
    entry("citizen", true, unknown, :not_sure(0)),
    entry("over 65", true, false, :ruled_out),
    entry("lease", true, unknown, :costs_or_less(70, 0)),
  ]

  expect Assessment(rule).statement_for(true) == Statement {
    requirement: :group(PartsNeeded { needed: 3, size: 5, met_count: 1, unknown_count: 2, unmet }),
    standing: :costs_or_less(100, 0),
  }
}

test "there's no price under a requirement that's ruled out" {
  rule = all_of([fact("over 65", false), fact("fee", false, cost: 50)])
  expect Assessment(rule).statement_for(true)?.requirement is :group(group)
    and group.unmet
      == [entry("over 65", true, false, :ruled_out), entry("fee", true, false, :would_not_help)]
}

test "there's no statement for the verdict that a rule already has" {
  outcome = each(true, false)
  expect Assessment(fact("a", outcome, cost: 1)).statement_for(outcome) is none
  expect Assessment(all_of([])).statement_for(true) is none
  expect Assessment(at_least(0, [fact("a", false)])).statement_for(true) is none
  expect Assessment(at_least(9, [fact("a", true)])).statement_for(false) is none
}

test "a statement's costs add up exactly, and a hope can save as little as 1" {
  most = Int.max_value()
  rule = all_of([fact("a", false, most), fact("b", false, most), fact("c", unknown, cost: 1)])
  expect Assessment(rule).statement_for(true)?.standing
    == :costs_or_less(i128(most) * 2 + 1, i128(most) * 2)
}

test "a standing has no hope if asking would save nothing" {
  by_form = all_of([fact("citizen", unknown), fact("form", false, cost: 100)])
  rule = any_of([by_form, fact("bond", false, cost: 100)])
  expect Assessment(rule).statement_for(true)?.standing == :costs(100)
}

fn printed(assessment: Assessment, outcome: Bool = true) -> Text {
  statement = assessment.statement_for(outcome) else panic("there's no statement")
  "{statement}"
}

test "a statement shows the fixed facts that bar the way, which the reason leaves out" {
  assessment = Assessment(all_of([
    fact("form signed", false, cost: 1),
    fact("fee paid", false, cost: 50),
    any_of([fact("citizen", false), fact("settled", false)]),
    negated(fact("banned", false)),
  ]))

  expect assessment.reason() == all_of([fact("form signed", false, cost: 1)])
  expect printed(assessment) == """
    needs 4 of 4, has 1 (ruled out)
      form signed: needs yes, is no (would not help)
      fee paid: needs yes, is no (would not help)
      needs 1 of 2, has 0 (ruled out)
        citizen: needs yes, is no (ruled out)
        settled: needs yes, is no (ruled out)
    """
}

test "a statement says how many more parts are needed, and shrinks as they're met" {
  var assessment = Assessment(at_least(3, [
    fact("passport", false, cost: 90),
    fact("bill", true),
    fact("licence", false, cost: 40),
    fact("payslip", false, cost: 5),
    fact("lease", false, cost: 400),
  ]))

  expect printed(assessment) == """
    needs 3 of 5, has 1 (costs 45)
      passport: needs yes, is no (costs 90)
      licence: needs yes, is no (costs 40)
      payslip: needs yes, is no (costs 5)
      lease: needs yes, is no (costs 400)
    """

  assessment.set("payslip", true)
  expect printed(assessment) == """
    needs 3 of 5, has 2 (costs 40)
      passport: needs yes, is no (costs 90)
      licence: needs yes, is no (costs 40)
      lease: needs yes, is no (costs 400)
    """

  assessment.set("lease", true)
  expect assessment.statement_for(true) is none
}

test "a negation has no entry, and turns around what's under it" {
  unpaid =
    all_of([fact("in debt", true, cost: 900), negated(fact("payment plan", false, cost: 10))])
  expect printed(Assessment(negated(any_of([fact("convicted", false), unpaid])))) == """
    needs 2 of 2, has 1 (costs 10)
      needs 1 of 2, has 0 (costs 10)
        in debt: needs no, is yes (costs 900)
        payment plan: needs yes, is no (costs 10)
    """
}

test "each entry has its own standing, and a group still counts the parts that are left out" {
  rule = any_of([
    fact("bond", false, cost: 9000),
    all_of([fact("citizen", unknown), fact("form", false, cost: 1)]),
    all_of([fact("over 65", false), any_of([fact("pass", unknown, cost: 20)])]),
  ])

  expect printed(Assessment(rule)) == """
    needs 1 of 3, has 0 (costs 9000, or 1 at best)
      bond: needs yes, is no (costs 9000)
      needs 2 of 2, has 0, 1 unknown (not sure, 1 at best)
        citizen: needs yes, is unknown (not sure, 0 at best)
        form: needs yes, is no (costs 1)
      needs 2 of 2, has 0, 1 unknown (ruled out)
        over 65: needs yes, is no (ruled out)
    """
}

test "a rule that's met has a statement for a no" {
  assessment = Assessment(all_of([
    fact("resident", true, cost: 500),
    any_of([fact("employed", true), fact("student", true, cost: 70), fact("retired", false)]),
  ]))

  expect assessment.statement_for(true) is none
  expect printed(assessment, false) == """
    needs 1 of 2, has 0 (costs 500)
      resident: needs no, is yes (costs 500)
      needs 3 of 3, has 1 (ruled out)
        employed: needs no, is yes (ruled out)
    """
}

test "a statement for a no prices the unknowns that would have to be no as well" {
  assessment = Assessment(any_of([
    fact("lease", true, cost: 400),
    fact("reference", unknown, cost: 60),
    fact("guarantor", unknown),
  ]))

  expect printed(assessment, false) == """
    needs 3 of 3, has 0, 2 unknown (not sure, 400 at best)
      lease: needs no, is yes (costs 400)
      reference: needs no, is unknown (costs 60, or 0 at best)
      guarantor: needs no, is unknown (not sure, 0 at best)
    """
}

test "an unknown verdict has a statement for each outcome" {
  assessment = Assessment(negated(at_least(2, [
    fact("late in May", true, cost: 30),
    fact("late in June", unknown),
    fact("late in July", false),
    fact("late in August", unknown, cost: 70),
  ])))

  expect assessment.verdict() == unknown
  expect printed(assessment, true) == """
    needs 3 of 4, has 1, 2 unknown (costs 100, or 0 at best)
      late in May: needs no, is yes (costs 30)
      late in June: needs no, is unknown (not sure, 0 at best)
      late in August: needs no, is unknown (costs 70, or 0 at best)
    """

  expect printed(assessment, false) == """
    needs 2 of 4, has 1, 2 unknown (costs 70, or 0 at best)
      late in June: needs yes, is unknown (not sure, 0 at best)
      late in July: needs yes, is no (ruled out)
      late in August: needs yes, is unknown (costs 70, or 0 at best)
    """
}

test "a group that needs more parts than it has is ruled out" {
  expect printed(Assessment(at_least(3, [fact("a", true), fact("b", false, cost: 5)])))
    == "needs 3 of 2, has 1 (ruled out)"

  expect printed(Assessment(any_of([]))) == "needs 1 of 0, has 0 (ruled out)"
  expect printed(Assessment(all_of([])), false) == "needs 1 of 0, has 0 (ruled out)"
  expect printed(Assessment(at_least(0, [fact("a", false)])), false)
    == "needs 2 of 1, has 1 (ruled out)"
  expect printed(Assessment(at_least(1 << 56, []))) == "needs {1 << 56} of 0, has 0 (ruled out)"
}

test "a name prints on one line, and its entry keeps it exactly" {
  assessment = Assessment(negated(negated(fact("fee\npaid", unknown, cost: 0))))
  expect printed(assessment) == "fee paid: needs yes, is unknown (costs 0)"
  expect assessment.statement_for(true) == entry("fee\npaid", true, unknown, :costs(0))
}

fn veterans_route() -> Rule {
  all_of([fact("veteran", false), fact("service record", false, cost: 15)])
}

test "a closed route shows only what closed it, until an answer opens it again" {
  var assessment = Assessment(any_of([fact("fee", false, cost: 300), veterans_route()]))
  expect printed(assessment) == """
    needs 1 of 2, has 0 (costs 300)
      fee: needs yes, is no (costs 300)
      needs 2 of 2, has 0 (ruled out)
        veteran: needs yes, is no (ruled out)
    """

  assessment.set("veteran", true)
  expect printed(assessment) == """
    needs 1 of 2, has 0 (costs 15)
      fee: needs yes, is no (costs 300)
      needs 2 of 2, has 1 (costs 15)
        service record: needs yes, is no (costs 15)
    """
}

test "a fixed fact that didn't close the route goes with its group" {
  status = any_of([fact("citizen", false), fact("settled", false)])
  papers = any_of([fact("born here", false), fact("permit", false, cost: 60)])
  rule = any_of([fact("deposit", false, cost: 800), all_of([status, papers])])
  expect printed(Assessment(rule)) == """
    needs 1 of 2, has 0 (costs 800)
      deposit: needs yes, is no (costs 800)
      needs 2 of 2, has 0 (ruled out)
        needs 1 of 2, has 0 (ruled out)
          citizen: needs yes, is no (ruled out)
          settled: needs yes, is no (ruled out)
    """
}

test "the entries around a closed route keep their order and prices" {
  rule = all_of([
    fact("form", false, cost: 1),
    at_least(2, [
      fact("payslip", false, cost: 5),
      negated(any_of([fact("convicted", true), fact("in debt", true, cost: 900)])),
      fact("lease", false, cost: 400),
    ]),
  ])

  expect printed(Assessment(rule)) == """
    needs 2 of 2, has 0 (costs 406)
      form: needs yes, is no (costs 1)
      needs 2 of 3, has 0 (costs 405)
        payslip: needs yes, is no (costs 5)
        needs 2 of 2, has 0 (ruled out)
          convicted: needs no, is yes (ruled out)
        lease: needs yes, is no (costs 400)
    """
}

test "a group may be left with no entries under it" {
  too_few = at_least(3, [fact("a", true), fact("b", false, cost: 5)])
  expect printed(Assessment(any_of([fact("fee", false, cost: 50), too_few]))) == """
    needs 1 of 2, has 0 (costs 50)
      fee: needs yes, is no (costs 50)
      needs 3 of 2, has 1 (ruled out)
    """
}

test "with every route closed, what wouldn't help goes if the fixed facts would be enough" {
  expect printed(Assessment(any_of([fact("over 65", false), veterans_route()]))) == """
    needs 1 of 2, has 0 (ruled out)
      over 65: needs yes, is no (ruled out)
      needs 2 of 2, has 0 (ruled out)
        veteran: needs yes, is no (ruled out)
    """
}

test "with every route closed, what wouldn't help stays if the fixed facts wouldn't be enough" {
  expect printed(Assessment(veterans_route())) == """
    needs 2 of 2, has 0 (ruled out)
      veteran: needs yes, is no (ruled out)
      service record: needs yes, is no (would not help)
    """

  rule = any_of([fact("employed", true), fact("retired", unknown)])
  expect printed(Assessment(rule), false) == """
    needs 2 of 2, has 0, 1 unknown (ruled out)
      employed: needs no, is yes (ruled out)
      retired: needs no, is unknown (would not help)
    """
}

test "in a whole statement, a fixed fact is ruled out even under a group that would not help" {
  papers = any_of([fact("born here", false), fact("permit", false, cost: 60)])
  expect printed(Assessment(all_of([fact("veteran", false), papers]))) == """
    needs 2 of 2, has 0 (ruled out)
      veteran: needs yes, is no (ruled out)
      needs 1 of 2, has 0 (would not help)
        born here: needs yes, is no (ruled out)
        permit: needs yes, is no (would not help)
    """
}
