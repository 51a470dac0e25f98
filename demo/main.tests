import system { FakeLog, FakeStdout }

test "the applicant is asked what matters, told why, and shown the cheapest way in" {
  var stdout = FakeStdout.new()
  code = with Console = edit stdout, Log = FakeLog.new() { main() }
  expect code == 0
  expect stdout.out.utf8_lossy() == """
    It's too soon to say. We still need to know whether the applicant:
      has proof of income
      has lived here for five years

    The applicant only moved here last year.

    Refused, because:
    all of these: no
      at least 2 of 4: no
        has a signed lease: no
        has a landlord's reference: no
        has lived here for five years: no
    That can be reversed, but the price may come down. We still need to know whether the applicant:
      has proof of income

    The applicant has found a payslip.

    Refused, because:
    all of these: no
      at least 2 of 4: no
        has a signed lease: no
        has a landlord's reference: no
        has lived here for five years: no
    This is everything that stands in the way:
    needs 3 of 3, has 2 (costs 60)
      needs 2 of 4, has 1 (costs 60)
        has a signed lease: needs yes, is no (costs 400)
        has a landlord's reference: needs yes, is no (costs 60)
        has lived here for five years: needs yes, is no (ruled out)
    That can be reversed for $60:
      make "has a landlord's reference" true ($60)

    """
}

fn report_on(rule: Rule) -> Text {
  var stdout = FakeStdout.new()
  with Console = edit stdout { report(Assessment(rule)) }
  stdout.out.utf8_lossy()
}

test "the applicant is told when nothing would help" {
  expect report_on(fact("is a citizen", false)) == """
    Refused, because:
    is a citizen: no
    This is everything that stands in the way:
    is a citizen: needs yes, is no (ruled out)
    That can't be reversed.

    """
}

test "the applicant is asked about a fixed fact that a reversal depends on" {
  rule = all_of([fact("has a lease", false, cost: 400), fact("is a citizen", unknown)])
  expect report_on(rule) == """
    Refused, because:
    all of these: no
      has a lease: no
    It's too soon to say if that can be reversed. We still need to know whether the applicant:
      is a citizen

    """
}

test "the price of reversing a grant waits for its answers too" {
  rule = any_of([fact("has a lease", true, cost: 400), fact("has a reference", unknown, cost: 60)])
  expect report_on(rule) == """
    Granted, because:
    any of these: yes
      has a lease: yes
    That can be reversed, but the price may come down. We still need to know whether the applicant:
      has a reference

    """
}

test "someone who's granted isn't shown a statement" {
  expect report_on(fact("has a lease", true, cost: 400)) == """
    Granted, because:
    has a lease: yes
    That can be reversed for $400:
      make "has a lease" false ($400)

    """
}

test "someone who isn't refused yet isn't shown a statement, even with no hope to ask about" {
  expect report_on(fact("consents", unknown, cost: 0)) == """
    It's too soon to say. We still need to know whether the applicant:
      consents

    """
}
