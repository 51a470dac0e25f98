import verdict { Assessment, Rule, all_of, any_of, at_least, fact, negated, unknown }
import ./model { FactCount, LargeFactCount }

fn reason_for(rule: Rule) -> Rule? { Assessment(rule).reason() }

test "a reason keeps the rule's shape, and only the facts that settled it" {
  rule = all_of([
    fact("adult", true),
    any_of([fact("citizen", false), negated(fact("visitor", true))]),
    fact("low income", unknown),
  ])

  expect reason_for(rule)
    == all_of([any_of([fact("citizen", false), negated(fact("visitor", true))])])
}

test "the shortest reason wins, and then the earliest" {
  long = all_of([fact("a", true), fact("b", true)])
  expect reason_for(any_of([long, fact("c", true), fact("d", true)])) == any_of([fact("c", true)])
}

test "a met at-least group keeps its count, and its parts' order" {
  long = all_of([fact("a", true), fact("b", true)])
  expect reason_for(at_least(2, [long, fact("c", false), fact("d", true)]))
    == at_least(2, [long, fact("d", true)])
}

test "a failed at-least group has its count and size, and parts of which it needed one" {
  rule = at_least(3, [fact("a", false), fact("b", true), fact("c", false), fact("d", false)])
  expect reason_for(rule) == :group(:short_of(3, 4), [fact("a", false), fact("c", false)])
}

fn printed_reason(rule: Rule) -> Text {
  reason = reason_for(rule) else panic("there's no reason")
  "{reason}"
}

fn three_of_five() -> Rule {
  at_least(3, ["a", "b", "c", "d", "e"].map(name => fact(name, false)))
}

test "a failed at-least group prints the rule's own count and size" {
  expect printed_reason(three_of_five()) == """
    at least 3 of 5: no
      a: no
      b: no
      c: no
    """
}

test "as a rule, a failed group needs one of its parts, and shows its counts only while it fails" {
  var assessment = Assessment(reason_for(three_of_five()) else panic("there's no reason"))
  expect assessment.verdict() == false
  expect assessment.reason() == assessment.rule

  assessment.set("a", unknown)
  expect "{assessment.rule}" == "at least 1 of these: unknown\n  a: unknown\n  b: no\n  c: no"

  assessment.set("a", true)
  expect assessment.verdict() == true
  expect "{assessment.rule}" == "at least 1 of these: yes\n  a: yes\n  b: no\n  c: no"
  expect assessment.reason() == at_least(1, [fact("a", true)])
}

test "a group with too few parts says how many it needed and had" {
  rule = all_of([fact("citizen", true), at_least(3, [fact("a", true), fact("b", true)])])
  expect printed_reason(rule) == """
    all of these: no
      at least 3 of 2: no
    """
}

test "a failed group under a not prints its counts, and a met one prints as in the rule" {
  rule = all_of([
    negated(at_least(2, [fact("a", false), fact("b", unknown), fact("c", false)])),
    at_least(1, [fact("d", false), fact("e", true)]),
  ])

  expect printed_reason(rule) == """
    all of these: yes
      not this: yes
        at least 2 of 3: no
          a: no
          c: no
      at least 1 of these: yes
        e: yes
    """
}

test "a failed group inside another prints its own count and size" {
  rule = at_least(2, [
    at_least(2, [fact("a", false), fact("b", false), fact("c", true)]),
    fact("d", true),
    negated(at_least(1, [fact("e", true), fact("f", false)])),
  ])

  expect printed_reason(rule) == """
    at least 2 of 3: no
      at least 2 of 3: no
        a: no
        b: no
      not this: no
        at least 1 of these: yes
          e: yes
    """
}

test "an unknown verdict has no reason" {
  expect reason_for(all_of([fact("a", true), fact("b", unknown)])) is none
}

test "a rule that no fact can affect has a reason with no facts" {
  expect reason_for(at_least(0, [fact("a", true)])) == at_least(0, [])
  expect reason_for(at_least(3, [fact("a", false)])) == :group(:short_of(3, 1), [])
}

test "a reason forces the verdict, and no fewer facts do" (seed: u64, size: FactCount) {
  for rule in model.random_rules(seed, size) {
    facts = model.facts_in(rule)
    outcome = model.forced_outcome(rule, facts)
    expect (reason_for(rule) is none) == (outcome is none)
    reason = reason_for(rule) else continue

    kept = model.facts_in(reason)
    expect kept == facts.filter(each => kept.has(each) and each.truth is not none)
    expect model.forced_outcome(rule, model.knowing_only(facts, kept)) == outcome
    expect model.forced_outcome(reason, kept) == outcome
    for fewer in model.subsets(facts).filter(subset => subset.size == kept.size - 1) {
      expect model.forced_outcome(rule, model.knowing_only(facts, fewer)) is none
    }
  }
}

test "a pruned rule says nothing that the whole rule doesn't" (seed: u64, size: FactCount) {
  for rule in model.random_rules(seed, size) {
    reason = reason_for(rule) else continue
    outcome = Assessment(rule).verdict()
    for world in model.worlds(model.knowing_only(model.facts_in(rule), [])) {
      if model.is_met(reason, world) == outcome { expect model.is_met(rule, world) == outcome }
    }
  }
}

// Every line that a reason for this rule could have, in order.
fn true_lines(rule: Rule, indent: Str = "") -> List<Text> {
  outcome = Assessment(rule).verdict()
  line = if rule is :group(:at_least(count), parts) and outcome == false {
    "at least {count} of {parts.size}: no"
  } else {
    "{"{rule}".lines()[0]}"
  }

  below: List<Text> = match rule {
    :fact(_) => []
    :negated(inner) => true_lines(inner, "{indent}  ")
    :group(_, parts) => parts.flat_map(part => true_lines(part, "{indent}  "))
  }

  ["{indent}{line}"] + below
}

// Whether the lines are some of `all`, in the same order.
fn are_among(lines: [Str], all: [Text]) -> Bool {
  var found = 0
  for line in all {
    if found < lines.size and lines[found] == line { found += 1 }
  }

  found == lines.size
}

test "each line of a reason is the rule's own, with its count" (
  seed: u64,
  small: FactCount,
  large: LargeFactCount,
) {
  for rule in model.random_rules(seed, small) + model.random_rules(seed, large) {
    reason = reason_for(rule) else continue
    expect are_among("{reason}".lines(), true_lines(rule))
    expect printed_reason(reason) == "{reason}"
  }
}

// The same rule, with each group that fell short written as "at least 1".
fn as_plain_rule(rule: Rule) -> Rule {
  match rule {
    :fact(_) => rule
    :negated(inner) => negated(as_plain_rule(inner))
    :group(:short_of(_, _), parts) => at_least(1, parts.map(as_plain_rule))
    :group(quorum, parts) => :group(quorum, parts.map(as_plain_rule))
  }
}

test "a reason with a fact changed answers as it would with \"at least 1\"" (
  seed: u64,
  small: FactCount,
  large: LargeFactCount,
  truth: Bool?,
  outcome: Bool,
) {
  for rule in model.random_rules(seed, small) + model.random_rules(seed, large) {
    var changed = Assessment(reason_for(rule) else continue)
    for name in model.random_names(seed, changed.rule) { changed.set(name, truth) }
    plain = Assessment(as_plain_rule(changed.rule))
    expect changed.verdict() == plain.verdict() and changed.questions() == plain.questions()
    expect changed.reason()?.facts() == plain.reason()?.facts()
    expect changed.reversal() == plain.reversal()
    expect changed.hope_of(outcome) == plain.hope_of(outcome)
    expect changed.statement_for(outcome) == plain.statement_for(outcome)
  }
}
