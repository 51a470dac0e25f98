import system { FakeLog, FakeStdout }

test "the applicant is asked what matters, told why, and shown the cheapest way in" {
  var stdout = FakeStdout.new()
  code = with Console = edit stdout, Log = FakeLog.new() { main() }
  expect code == 0
  expect stdout.out.utf8_lossy() == """
    It's too soon to say. We still need to know whether the applicant:
      has proof of income
      has lived here for five years

    The applicant only moved here last year.

    Refused, because:
    all of these: no
      at least 1 of these: no
        has a signed lease: no
        has a landlord's reference: no
        has lived here for five years: no
    That can be reversed for $85:
      make "has proof of income" true ($25)
      make "has a landlord's reference" true ($60)

    """
}
