// Runs very wide and very deep rules through every call, and checks the answers.

import verdict { Assessment, Rule, Standing, Statement }
import verdict { all_of, any_of, at_least, fact, negated, unknown }

data WrongAnswer { call: Text }

fn check(call: Str, is_right: Bool) {
  if not is_right { fail WrongAnswer { call } }
}

// Half of the facts are needed, and the costs are the numbers below `size`, shuffled.
fn try_wide_rule(size: Size) {
  half = size / 2
  refused =
    Assessment(at_least(half, List.filled_by(size, i => fact("f{i}", false, i * 7919 % size))))
  check("verdict", refused.verdict() == false)
  check("reason", refused.reason()?.facts().size == half + 1)
  check(
    "reversal",
    refused.reversal() is :possible(plan) and plan.total_cost == half * (half - 1) / 2,
  )
  check("outline", "{refused.rule}".lines().size == size + 1)

  var open = Assessment(at_least(half, List.filled_by(size, i => fact("f{i}", unknown))))
  open.set("f{size - 1}", true)
  check("questions", open.questions().size == size - 1)

  hopeful = Assessment(all_of([open.rule, fact("last", false, cost: 1)]))
  check("depends_on", hopeful.reversal() is :depends_on(names) and names.size == size - 1)

  // Half of the facts are asked about, which leaves the cheaper half of the rest to pay for.
  quarter = size / 4
  half_known = Assessment(at_least(half + quarter, List.filled_by(size, i => {
    if i % 2 == 0 { fact("f{i}", unknown, 1) } else { fact("f{i}", false, i / 2 * 7919 % half) }
  })))

  check(
    "hope_of",
    half_known.hope_of(true) is some(hope)
      and hope.answers.size == half
      and hope.changes.size == quarter
      and hope.total_cost == quarter * (quarter - 1) / 2,
  )

  // With every other question passed over, there are as many more changes to pay for, at 1 each.
  passed_over = Set.of(List.filled_by(quarter, i => "f{4 * i}"))
  check(
    "hope_of, passing over",
    half_known.hope_of(true, passed_over) is some(hope)
      and hope.answers.size == quarter
      and hope.changes.size == half
      and hope.total_cost == quarter + quarter * (quarter - 1) / 2,
  )

  check(
    "statement_for",
    half_known.statement_for(true) is some(statement)
      and statement.standing is :costs_or_less(cost, hoped)
      and cost == half + quarter * (quarter - 1) / 2
      and hoped == quarter * (quarter - 1) / 2
      and "{statement}".lines().size == size + 1,
  )
}

// Each level needs one more fact, so every answer is as deep as the rule.
fn chain(depth: Size, truth: Bool?) -> Rule {
  var rule = all_of([])
  for i in 0..depth { rule = all_of([rule, fact("f{i}", truth, cost: 1)]) }
  rule
}

fn try_deep_rule(depth: Size) {
  granted = Assessment(chain(depth, true))
  check("reason", granted.reason() == granted.rule)
  check("reversal", granted.reversal() is :possible(plan) and plan.total_cost == 1)
  check("outline", "{granted.rule}".lines().size == 2 * depth + 1)

  var open = Assessment(chain(depth, unknown))
  check("cheapest_way_to", open.cheapest_way_to(true)?.total_cost == depth)
  check("hope_of", open.hope_of(true)?.answers.size == depth)
  open.set("f0", true)
  check("questions", open.questions().size == depth - 1)
}

// Counts the entries with this standing, down the first parts of a statement.
fn count_down(statement: Statement, standing: Standing) -> Int {
  here = Int(statement.standing == standing)
  :group(group) = statement.requirement else return here
  if group.unmet.is_empty() { here } else { here + count_down(group.unmet[0], standing) }
}

// A search for each entry would take the square of the depth. So would marking all that's under
// each entry that's ruled out.
fn try_deep_statements(depth: Size) {
  open = chain(depth, unknown)
  check(
    "deep statement",
    Assessment(open).statement_for(true)?.standing == :costs_or_less(depth, 0),
  )

  barred = Assessment(all_of([open, fact("bar", false)])).statement_for(true)
  check("barred at the top", barred is some(top) and count_down(top, :would_not_help) == depth + 1)

  var rule = fact("bar", false)
  for i in 0..depth {
    rule = negated(any_of([negated(rule), fact("f{i}", true, cost: 1)]))
  }

  check(
    "barred at every level",
    Assessment(rule).statement_for(true) is some(top) and count_down(top, :ruled_out) == depth + 1,
  )
}

// Each route is closed by one fixed fact, so the rest of it goes, however wide or deep it is.
fn try_closed_routes(size: Size, depth: Size) {
  fee = fact("fee", false, cost: 300)
  routes = List.filled_by(size / 2, i => all_of([fact("bar{i}", false), fact("f{i}", false, 1)]))
  check(
    "many closed routes",
    Assessment(any_of(routes + [fee])).statement_for(true) is some(top)
      and top.standing == :costs(300)
      and "{top}".lines().size == size + 2,
  )

  deep_route = all_of([chain(depth, unknown), fact("bar", false)])
  check(
    "a deep closed route",
    Assessment(any_of([deep_route, fee])).statement_for(true) is some(top)
      and "{top}".lines().size == 4,
  )

  // With no other route, the fixed fact wouldn't be enough, so nothing goes.
  only_route = all_of(List.filled_by(size, i => fact("f{i}", false, if i > 0 { 1 } else { none })))
  check(
    "a wide route that's the only one",
    Assessment(only_route).statement_for(true) is some(top) and "{top}".lines().size == size + 1,
  )
}

fn main() {
  try_wide_rule(1_000_000)
  try_deep_rule(5_000)
  try_deep_statements(50_000)
  try_closed_routes(1_000_000, 50_000)
}
