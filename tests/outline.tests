import verdict { all_of, any_of, at_least, fact, negated, unknown }

test "a rule prints as an outline, with a verdict on each line" {
  rule = all_of([
    negated(any_of([fact("a", false), fact("b", unknown)])),
    at_least(1, [fact("c", true), negated(fact("d", true))]),
  ])

  expect "{rule}" == """
    all of these: unknown
      not this: unknown
        any of these: unknown
          a: no
          b: unknown
      at least 1 of these: yes
        c: yes
        not this: no
          d: yes
    """
}

test "a lone fact or an empty group is one line" {
  expect "{fact("a", true)}" == "a: yes"
  expect "{any_of([])}" == "any of these: no"
}

test "an at-least group prints its own count, whatever its size" {
  (count, outcome) = each((0, "yes"), (2, "unknown"), (3, "no"), (12, "no"), (1 << 56, "no"))
  rule = at_least(count, [fact("a", true), fact("b", unknown), fact("c", false)])
  expect "{rule}" == """
    at least {count} of these: {outcome}
      a: yes
      b: unknown
      c: no
    """
}

test "a name prints as it is" {
  name = each("", " Über 18 ", "a: no", "two\nlines")
  expect "{negated(fact(name, true))}" == "not this: no\n  {name}: yes"
}

test "a line break in a name can't put a false line in the outline" {
  rule = all_of([fact("has a lease: yes\n  has a reference", false)])
  expect "{rule}".lines().size == 2
}

test "spaces before a name don't move its fact into another group" {
  rule = all_of([any_of([fact("is a citizen", true)]), fact("  has a lease", false)])
  expect "{rule}" == """
    all of these: no
      any of these: yes
        is a citizen: yes
      has a lease: no
    """
}
