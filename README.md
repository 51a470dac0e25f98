# verdict

This is a Stet package for telling someone why they do or don't qualify. You give it a rule made of
facts, each of which is true, false or unknown. It gives you the verdict, the reason for it, the
cheapest changes that would reverse it, and the questions that are still worth asking.

It's [proved](#whats-proved) that a reason really forces the verdict, that a plan reverses it at the
lowest cost without touching a fixed fact, and that every question could still matter. A few things,
such as speed, are [only tested](#whats-only-tested).

## Getting started
Add the package to your project with `stet add PATH/TO/THIS/FOLDER local/verdict`. Then save this
program as src/main.stet, and run it with `stet run src/main.stet`.

```stet
import local/verdict { Assessment, all_of, any_of, fact, negated }

fn main() {
  assessment = Assessment(all_of([
    negated(fact("owns a second home", false)),  // With no cost, a fact is fixed.
    fact("has filed a form", false, cost: 1),
    any_of([fact("has a lease", false, cost: 400), fact("has a reference", false, cost: 60)]),
  ]))

  if assessment.verdict() == false { Console.print("Refused.") }
  if assessment.reason() is some(reason) { Console.print("\nOne reason:\n{reason}") }

  // A reason gives one ground. Tell someone who's refused all of them.
  if assessment.statement_for(true) is some(statement) {
    Console.print("\nAll that stands in the way:\n{statement}")
  }

  // Every fact here is known. If some aren't, ask about them before you quote a price.
  if assessment.cheapest_way_to(true) is some(plan) {
    Console.print("\nThe cheapest way to qualify costs {plan.total_cost}:")
    for change in plan.changes { Console.print("  {change.name}, for {change.cost}") }
  }
}
```
That prints:
```
Refused.

One reason:
all of these: no
  has filed a form: no

All that stands in the way:
needs 3 of 3, has 1 (costs 61)
  has filed a form: needs yes, is no (costs 1)
  needs 1 of 2, has 0 (costs 60)
    has a lease: needs yes, is no (costs 400)
    has a reference: needs yes, is no (costs 60)

The cheapest way to qualify costs 61:
  has filed a form, for 1
  has a reference, for 60
```
To try it in this folder, run `stet run example/refusal.stet`.

## Asking one question at a time
When some facts are unknown, ask about one, `set` the answer and look again, since one answer can
make the other questions pointless. `questions()` lists the unknowns that could change the verdict.
Others could lower the price, and `hope_of` finds those. A *hope* is the cheapest way to an outcome
if the unknowns turn out well. **Ask until there's no hope left before you quote a price,** in a plan
or a statement, since one hope needn't name every unknown that could lower it.

```stet
import local/verdict { Assessment, Truth, all_of, any_of, fact, negated, unknown }

// Asks one question at a time, since any answer can make the others pointless.
fn interview(edit assessment: Assessment, ask: fn(Str) -> Truth) {
  var passed_over = Set<Text>()
  while next_question(assessment, passed_over) is some(question) {
    answer = ask(question)
    if answer == unknown { passed_over.add(question) } else { assessment.set(question, answer) }
  }
}

fn next_question(assessment: Assessment, passed_over: Set<Text>) -> Text? {
  for question in assessment.questions() {
    if not passed_over.has(question) { return question }
  }

  // Before you quote a price, ask about whatever could lower it.
  hope = try assessment.hope_of(true, passed_over)
  hope.answers[0].name
}

// Stands in for asking the applicant, who can't say where they were born.
fn ask_applicant(question: Str) -> Truth {
  Console.print("Ask: {question}")
  if question == "was born here" { unknown } else { true }
}

fn main() {
  rule = all_of([
    negated(fact("owns a second home", false)),  // With no cost, a fact is fixed.
    fact("has filed a form", false, cost: 1),
    any_of([
      fact("has a bond", false, cost: 9000),
      fact("was born here", unknown),
      fact("is a citizen", unknown),
    ]),
  ])

  var assessment = Assessment(rule)
  interview(edit assessment, ask_applicant)
  if assessment.reason() is some(reason) { Console.print("{reason}") }

  // A reason gives one ground. Tell someone who's refused all of them.
  if assessment.statement_for(true) is some(statement) { Console.print("{statement}") }

  if assessment.cheapest_way_to(true) is some(plan) {
    for change in plan.changes { Console.print("Change: {change.name}, for {change.cost}") }
  }
}
```
That prints:
```
Ask: was born here
Ask: is a citizen
all of these: no
  has filed a form: no
needs 3 of 3, has 2 (costs 1)
  has filed a form: needs yes, is no (costs 1)
Change: has filed a form, for 1
```
That program is example/interview.stet. If someone can't answer, it *passes over* the question, by
keeping its name in a set that it gives to `hope_of`. The hope then doesn't count on that answer,
though it may pay to settle the fact if it isn't fixed. To every other call, the fact is simply
unknown. So skip it in their lists of questions, and expect a statement's "at best" to count on it.

## The calls
Build a `Rule` from `fact(name, truth, cost)`, `negated(rule)`, `all_of(parts)`, `any_of(parts)` and
`at_least(count, parts)`. A truth is `true`, `false` or `unknown`, so any `Bool?` will do. A cost is
a whole number from zero up, or `fixed`, which is the default. An empty `all_of` and `at_least(0, …)`
are met. An empty `any_of` isn't, and nor is a group that needs more parts than it has.

A rule prints as an outline, and you can `match` on it to show it your own way. `facts()` lists its
facts. The other calls are on an `Assessment`, and their lists are in the rule's order.

| Call | What it does |
|-|-|
| `Assessment(rule)` | It checks the rule, and fails with `RepeatedFact` if two facts have the same name. |
| `verdict()` | It returns `true`, `false` or `unknown`. |
| `reason()` | It returns the rule pruned to the fewest facts that force the verdict, or none if the verdict is unknown. |
| `statement_for(outcome)` | It returns all that stands in the way of `outcome`, or none if that's the verdict already. |
| `cheapest_way_to(outcome)` | It returns the cheapest plan that's sure to give `outcome`, or none if no plan is sure to yet. |
| `hope_of(outcome, passed_over)` | It returns the best hope of `outcome`, or none if it's ruled out or no hope costs less than the cheapest plan. You can leave out `passed_over`. |
| `reversal()` | It says whether the verdict can be reversed, and how. |
| `questions()` | It returns the names of the unknown facts that could still change the verdict. |
| `set(name, truth)` | It records an answer or a change, even to a fixed fact. It fails with `NoSuchFact` for a name that isn't there. |

[Fine points](#fine-points) has more on each kind of answer, and on names.

## What's proved
These hold for every call that returns, on a rule of any size. Facts *force* an outcome, or make it
*sure*, if the rule has it whatever the other facts are. The claims are in the code, and the files in
meaning/ define their terms.

- **Each builder** keeps the facts that it's given, and means what its name says.
- **A rule is accepted** exactly when no name appears twice. A refusal names the first repeat.
- **The verdict** is true or false exactly when it would be so however the unknown facts turned out.
- **The questions** are exactly the unknown facts that could still tip the verdict, and answering
  them all settles it.
- **`set`** changes the truth of the fact with exactly that name, and nothing else. It fails exactly
  when there's no such fact, and then reports that name and changes nothing.
- **Every known verdict has a reason,** whose facts are known facts of the rule. They force the
  verdict, and no fewer would. It's the rule with parts left out, and each group keeps its count and
  just as many parts as it needs. A failed at-least group also keeps its size, and still fails. Read
  as a rule, the reason has the same verdict, and any facts that gave it that would give the whole
  rule that verdict too.
- **A plan** makes its outcome sure. No other plan costs less, or costs the same with fewer changes.
  If none is returned, no plan is sure to work.
- **A hope** makes its outcome sure if its answers come true, and costs less than any plan. It has at
  least one answer, and each is about an unknown fact that it doesn't change and that wasn't passed
  over. No other such hope is cheaper, or wins the tie on answers or changes. If none is returned, no
  answers to the questions that weren't passed over would give a cheaper plan, or a first one.
- **No plan or hope** changes a fixed fact, or has an answer or a change that it could do without.
  Each change alters its fact and is listed at that fact's cost, and the total is their sum.
- **A reversal** is the cheapest plan for the opposite verdict, if there is one. It's `:impossible`
  exactly when the known fixed facts force the verdict by themselves. Otherwise `:depends_on` names
  exactly the unknown fixed facts that could decide whether it can be done, and there's at least one.
- **Questions, changes, answers and the names in `:depends_on`** are listed once each, in the rule's
  order.
- **There's a statement** exactly when the verdict isn't already the outcome. Its entries, with their
  order, counts and standings, and what's left out, are as [Statements](#statements) says.
  - If every fact that it lists became what it needs to be, even the fixed ones, the outcome would be
    sure, unless no facts at all could give it. One closed route may still need more than it lists.
  - Its costs are those that `cheapest_way_to` and `hope_of` give, and leaving out what would not
    help never removes or changes one.
  - Its top is ruled out exactly when the known fixed facts force the other outcome. A fact that's
    ruled out is fixed and known to be wrong, and a group that's ruled out lists so many such entries
    that its other parts are too few.
  - A fact has a price exactly when it could be the one that tips the outcome, without changing a
    fixed fact or undoing one that's met. A group with a price has such a fact under it.
- **An outline** has a line for each fact, negation and group, in order and indented by its depth,
  with its own name or count and its own verdict. If the rule repeats a name, a group may show as
  unknown though the facts settle it. Names are shown as [Names](#names) says, going by Stet's own
  lists of those characters, so none can add a line feed, a carriage return or a space of indent.
- **A failure's message** has no line break, control or direction mark, whatever the name.

## What's only tested
- Other ties go to a group's earlier parts. Random rules of up to 80 facts are compared with a plain
  version of the search.
- The interview asks only what still matters, and nothing twice. When it stops, no question that it
  didn't ask could lower the price.
- Asking until there's no hope comes to an end, at the price that knowing every fact would give.
- A statement prints as shown on this page, and the one for a no is the negated rule's for a yes.
- A fact that's given no cost is fixed.
- The two failures have the right wording and escapes. Every Unicode character is tried, there and in
  an outline.
- Calls return, and quickly. test/large.stet runs a rule with a million facts, and one with 5,000
  levels, or 50,000 for a statement. The stack's depth and the arithmetic on totals and depths are
  checked at run time, and would panic sooner than give a wrong answer.

A claim is only as right as its terms, so rules of up to six facts are also compared with a separate
model that tries every combination. To check it all, run `stet prove` and `stet test --scripts`.

## Limits
No call tries combinations of facts, and each takes under a second on a million of them. But `set`
searches the rule each time, so 50,000 answers to a rule of 100,000 facts took 19 seconds. For that
many, build the rule again. The interview looks again after each answer, so asking tens of thousands
of questions that way is slow too.

The calls recurse, so nesting is limited by the stack: 200,000 levels worked in a Stet program, and
500,000 panicked. Printing gives out sooner, since an outline or a statement grows with the square of
the depth: an outline of 20,000 levels took 2 GB. If strangers supply your rules, limit their depth
as you read them.

## Fine points
### Reasons
A reason is the shortest thing that justifies a verdict, so it suits a log or a grant. **Use a
statement instead when someone will act on the answer,** as in a refusal letter. A reason may name
something that can be mended, while a fixed fact that it leaves out bars the way.

A failed at-least group prints with the rule's own numbers, as in `at least 3 of 5: no`, over three
parts that failed. To read the numbers, `match` on `:group(:short_of(count, size), parts)`. Read as a
rule, that group needs one of the parts that it kept. So if you `set` one, and the group no longer
fails, it prints as `at least 1 of these`.

### Plans and hopes
You can ask for either outcome, whatever the verdict is now. A plan has `changes` and a `total_cost`.
It may pay to settle an unknown fact that isn't fixed, but it never counts on one turning out well.
A hope also has the `answers` that it counts on, each with a `name` and a `truth`.

Of equally cheap plans, the one with the fewest changes wins. Of equally cheap hopes, it's the one
with the fewest answers, and then the fewest changes. Other ties, including those between reasons,
go to a group's earlier parts.

### Reversals
Having no plan needn't mean that it can't be done, so say something for each kind of reversal, as
demo/main.stet does.
- `:possible(plan)` has the cheapest plan for the opposite verdict.
- `:depends_on(names)` means that some fixed facts have to be known first. Ask about one, `set` the
  answer and call it again. `questions()` won't list them, since they can't change the verdict.
- `:impossible` means that the fixed facts rule it out.
- `:undecided` means that the verdict is unknown.

### Statements
A statement has an entry for each fact and group that isn't met, whether it failed or is unknown. It
lists every option that's open, so use a plan to say which to take. Each entry is a `Statement`,
which you can print or walk. Its `requirement` is one of these:
- `:fact(fact)` has the exact `name`, the truth that's `needed` and the `truth` that it has.
- `:group(group)` has how many parts are `needed`, its `size`, its `met_count` and `unknown_count`,
  and the entries for the `unmet` parts that are listed. The counts are of all its parts.

A negation has no entry. Under an odd number of them, a fact needs to be no, and a group that needed
k of its n parts needs n − k + 1 of them, each negated. The statement for a no is the negated rule's
for a yes.

An entry's `standing` is the first of these that applies. The plan and the hope are those for that
requirement alone, as if it were the whole rule, with no question passed over.

| Standing | It prints as | When it applies |
|-|-|-|
| `:ruled_out` | `ruled out` | It has neither a plan nor a hope. |
| `:would_not_help` | `would not help` | A requirement above it, at any distance, is ruled out. |
| `:not_sure(h)` | `not sure, H at best` | It has no plan, and its hope costs `h`. |
| `:costs_or_less(c, h)` | `costs C, or H at best` | Its cheapest plan costs `c`, and its hope costs `h`. |
| `:costs(c)` | `costs C` | Its cheapest plan costs `c`, and it has no hope. |

**What's met and what would not help are left out,** each with everything under it, even a fixed
fact. So a closed route shows only the fixed facts that closed it, and a group may have no entries
under it. Here someone can qualify by paying a fee, or as a veteran with a service record. The
missing record isn't listed unless "veteran" is `set` to true.
```
needs 1 of 2, has 0 (costs 300)
  fee: needs yes, is no (costs 300)
  needs 2 of 2, has 0 (ruled out)
    veteran: needs yes, is no (ruled out)
```
There's one exception. If the whole rule is ruled out, and the fixed facts that would be left
wouldn't be enough for an outcome that other facts could give, every entry that would not help stays.
That's common in an outright refusal, and never happens to someone who has a plan or a hope. With no
fee to pay instead, the statement shows that being a veteran wouldn't be enough:
```
needs 2 of 2, has 0 (ruled out)
  veteran: needs yes, is no (ruled out)
  service record: needs yes, is no (would not help)
```

### Names
Every call and failure takes and returns a name exactly, so **spell each condition one way.** Two
spellings that look alike, or only print alike, are two facts, as when an é is one character or two.
A plan could ask for one true and the other false.

An outline or a printed statement shows a space for each line break, control or mark that changes the
text's direction, and for each private-use character from U+10FE80 to U+10FEFF. From the name's start,
it then drops spaces of any kind and the characters that Unicode calls default ignorable, such as
U+200B. Other characters that look blank stay, so a name that starts with U+2800, the Braille blank,
can seem to be in another group.

A failure's message shows each line break, control or direction mark as an escape, such as `\u{1b}`.
The rest stays as it is, backslashes too, so a name that spells out an escape reads the same as one
with that control in it.
