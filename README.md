# verdict

A Stet package for telling someone why they do or don't qualify. Give it a rule made of all, any,
not and at-least groups, with each condition marked true, false or unknown. It gives you the verdict,
the facts that settled it, the cheapest changes that would reverse it, and the questions that are
still worth asking.

Add it to your program with `stet add PATH/TO/THIS/FOLDER local/verdict`.

```stet
import local/verdict { Assessment, all_of, any_of, fact, negated, unknown }

fn main() {
  rule = all_of([
    negated(fact("owns a second home", false)),  // With no cost, a fact is fixed.
    any_of([fact("has a lease", false, cost: 400), fact("has a reference", unknown, cost: 60)]),
  ])

  var assessment = Assessment(rule)
  for question in assessment.questions() { Console.print("Ask: {question}") }
  assessment.set("has a reference", false)

  if assessment.reason() is some(reason) { Console.print("{reason}") }
  if assessment.reversal() is :possible(plan) {
    for change in plan.changes { Console.print("Change: {change.name}, for {change.cost}") }
  }
}
```
That prints:
```
Ask: has a reference
all of these: no
  any of these: no
    has a lease: no
    has a reference: no
Change: has a reference, for 60
```
demo/main.stet is a longer example.

## The calls
Build a `Rule` from `fact(name, truth, cost)`, `negated(rule)`, `all_of(parts)`, `any_of(parts)` and
`at_least(count, parts)`. A truth is `true`, `false` or `unknown`, so any `Bool?` will do. A cost is
a whole number from zero up, or `fixed`, which is the default. A rule prints as an outline, and you
can `match` on it to show it your own way.

| Call | What it returns |
|-|-|
| `Assessment(rule)` | The checked rule. It fails with `RepeatedFact` if two facts have exactly the same name. |
| `verdict()` | `true`, `false` or `unknown`. |
| `reason()` | The rule pruned to the fewest facts that force the verdict, or none if the verdict is unknown. `facts()` lists them. |
| `reversal()` | `:possible(plan)`, `:impossible`, or `:undecided` if the verdict is unknown. A plan has `changes` and a `total_cost`. |
| `cheapest_way_to(outcome)` | The cheapest plan that makes the verdict `outcome`, whatever it is now, or none if there isn't one. |
| `questions()` | The names of the unknown facts that could still matter. |
| `set(name, truth)` | Nothing. It records an answer or a change, even to a fixed fact, and fails with `NoSuchFact` for a name that isn't there. |

- A plan may pay to settle an unknown fact that isn't fixed. It never counts on one turning out well.
- Of equally cheap plans, the one with the fewest changes wins. Other ties go to a group's earlier
  parts. Facts, changes and questions are listed in the rule's order.
- A failed "at least 3 of 5" is pruned to "at least 1 of" three parts that failed, since it needed
  one of those.
- An empty `all_of` and `at_least(0, …)` are met. An empty `any_of`, and a count that's more than the
  group has, are not.

No call tries combinations of facts, and each takes under a second on a million of them. The calls
recurse, so nesting is limited by the stack: 200,000 levels worked in a Stet program, and 500,000
panicked. An outline's indentation grows with the square of the depth. If strangers supply your
rules, limit their depth as you read them.

## What's proved
These hold for every call that returns. meaning.stet defines their terms.
- A rule is accepted exactly when no name appears twice in it.
- The verdict is true or false exactly when it would be so however the unknown facts turned out.
- Every known verdict has a reason. Its facts are known facts of the rule, and force that verdict on
  both the rule and the pruned rule, whatever the other facts are.
- A plan's changes bring its outcome about, however the remaining unknowns turn out. None is to a
  fixed fact, each is listed at its fact's cost, and the total is their sum.
- No changes that are sure to bring that outcome about cost less. If no plan is returned, there are
  no such changes. A reversal is such a plan for the opposite verdict.
- Each question is about an unknown fact that decides the verdict for some values of the other
  unknowns. Answering all the questions is enough to settle the verdict.

## What's only tested
Small random rules are compared with a model that tries every combination. That checks that a reason
has the fewest facts and says nothing that the whole rule doesn't, that a plan has the fewest changes
for its cost, that lists are in the rule's order, and that `set` changes the right fact.
Examples check the rule builders, other ties, a reason's shape and the printed outline.
test/large.stet runs a rule with a million facts, and one with 5,000 levels.
