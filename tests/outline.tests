import verdict { Assessment, RepeatedFact, all_of, any_of, at_least, fact, negated, unknown }

test "a rule prints as an outline, with a verdict on each line" {
  rule = all_of([
    negated(any_of([fact("a", false), fact("b", unknown)])),
    at_least(1, [fact("c", true), negated(fact("d", true))]),
  ])

  expect "{rule}" == """
    all of these: unknown
      not this: unknown
        any of these: unknown
          a: no
          b: unknown
      at least 1 of these: yes
        c: yes
        not this: no
          d: yes
    """
}

test "a lone fact or an empty group is one line" {
  expect "{fact("a", true)}" == "a: yes"
  expect "{any_of([])}" == "any of these: no"
}

test "an at-least group prints its own count, whatever its size" {
  (count, outcome) = each((0, "yes"), (2, "unknown"), (3, "no"), (12, "no"), (1 << 56, "no"))
  rule = at_least(count, [fact("a", true), fact("b", unknown), fact("c", false)])
  expect "{rule}" == """
    at least {count} of these: {outcome}
      a: yes
      b: unknown
      c: no
    """
}

test "a rule that's refused for a repeat still prints, with each use as a separate fact" {
  rule = any_of([fact("a", unknown), negated(fact("a", unknown))])
  expect Assessment(rule) fails RepeatedFact { name: "a" }
  expect "{rule}" == """
    any of these: unknown
      a: unknown
      not this: unknown
        a: unknown
    """
}
