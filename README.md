# verdict

A Stet package for telling someone why they do or don't qualify. Give it a rule made of all, any,
not and at-least groups, with each condition marked true, false or unknown. It gives you the verdict,
the facts that settled it, everything that stands in the way of another, the cheapest changes that
would reverse it, and the questions that are still worth asking, including those that could lower
the price.

Add it to your program with `stet add PATH/TO/THIS/FOLDER local/verdict`.

```stet
import local/verdict { Assessment, Truth, all_of, any_of, fact, negated, unknown }

// Asks one question at a time, since any answer can make the others pointless.
fn interview(edit assessment: Assessment, ask: fn(Str) -> Truth) {
  var passed_over = Set<Text>()
  while next_question(assessment, passed_over) is some(question) {
    answer = ask(question)
    if answer == unknown { passed_over.add(question) } else { assessment.set(question, answer) }
  }
}

fn next_question(assessment: Assessment, passed_over: Set<Text>) -> Text? {
  for question in assessment.questions() {
    if not passed_over.has(question) { return question }
  }

  // Before you quote a price, ask about whatever could lower it.
  hope = try assessment.hope_of(true, passed_over)
  hope.answers[0].name
}

// Stands in for asking the applicant, who can't say where they were born.
fn ask_applicant(question: Str) -> Truth {
  Console.print("Ask: {question}")
  if question == "was born here" { unknown } else { true }
}

fn main() {
  rule = all_of([
    negated(fact("owns a second home", false)),  // With no cost, a fact is fixed.
    fact("has filed a form", false, cost: 1),
    any_of([
      fact("has a bond", false, cost: 9000),
      fact("was born here", unknown),
      fact("is a citizen", unknown),
    ]),
  ])

  var assessment = Assessment(rule)
  interview(edit assessment, ask_applicant)
  if assessment.reason() is some(reason) { Console.print("{reason}") }

  // A reason gives one ground. Tell someone who's refused all of them.
  if assessment.statement_for(true) is some(statement) { Console.print("{statement}") }

  if assessment.cheapest_way_to(true) is some(plan) {
    for change in plan.changes { Console.print("Change: {change.name}, for {change.cost}") }
  }
}
```
That prints:
```
Ask: was born here
Ask: is a citizen
all of these: no
  has filed a form: no
needs 3 of 3, has 2 (costs 1)
  has filed a form: needs yes, is no (costs 1)
Change: has filed a form, for 1
```
That program is example/main.stet. demo/main.stet is a longer one, which says something for each
kind of reversal.

## The calls
Build a `Rule` from `fact(name, truth, cost)`, `negated(rule)`, `all_of(parts)`, `any_of(parts)` and
`at_least(count, parts)`. A truth is `true`, `false` or `unknown`, so any `Bool?` will do. A cost is
a whole number from zero up, or `fixed`, which is the default. A rule prints as an outline, and you
can `match` on it to show it your own way.

| Call | What it returns |
|-|-|
| `Assessment(rule)` | The checked rule. It fails with `RepeatedFact` if two facts have exactly the same name. |
| `verdict()` | `true`, `false` or `unknown`. |
| `reason()` | The rule pruned to the fewest facts that force the verdict, or none if the verdict is unknown. `facts()` lists them. |
| `statement_for(outcome)` | A statement of all that stands in the way of `outcome`, or none if that's the verdict already. See [Statements](#statements). |
| `reversal()` | `:possible(plan)`, `:depends_on(names)` if some fixed facts have to be known first, `:impossible` if the fixed facts rule it out, or `:undecided` if the verdict is unknown. A plan has `changes` and a `total_cost`. |
| `cheapest_way_to(outcome)` | The cheapest plan that's sure to make the verdict `outcome`, whatever it is now, or none if no plan is sure to. There may be one once more is known. |
| `hope_of(outcome, passed_over)` | The cheapest way to make the verdict `outcome`, whatever it is now, if the unknowns turn out well. It counts on no answer about a fact whose name is in the set `passed_over`, which is empty by default. A hope has the `answers` that it counts on, each a `name` and a `truth`, the `changes` that would still be needed, and their `total_cost`. It's none if no hope costs less than the cheapest sure plan, or the outcome is ruled out. |
| `questions()` | The names of the unknown facts that could still change the verdict. |
| `set(name, truth)` | Nothing. It records an answer or a change, even to a fixed fact, and fails with `NoSuchFact` for a name that isn't there. |

- A plan may pay to settle an unknown fact that isn't fixed. It never counts on one turning out well.
- **Ask one question at a time,** as the example does. One answer can make the others pointless, so
  `set` it and get the list again, whether that's `questions()`, a hope's answers or `:depends_on`.
- **Ask a hope's questions before you quote a price,** in a plan or a statement. Go on until
  `hope_of` returns none, since a hope needn't name every unknown that could lower the price.
- **If someone can't answer, pass over that question and go on.** Keep its name in a set, and give
  that to `hope_of` each time, as the example does. The hope may pay to settle such a fact, unless
  it's fixed. The fact stays unknown, so every other call is as if it had never been asked: skip it
  in `questions()` and `:depends_on`, and expect a statement's "at best" to count on it still.
- **Say something for each kind of reversal,** with a `match`. Having no plan needn't mean that it
  can't be done. If it's `:depends_on(names)`, ask about one, `set` the answer and call it again.
  `questions()` won't list them, since they can't change the verdict as it stands.
- Of equally cheap plans, the one with the fewest changes wins. Of equally cheap hopes, it's the one
  with the fewest answers, and then the fewest changes. Other ties go to a group's earlier parts.
  Facts, changes, answers and questions are listed in the rule's order.
- Names are compared exactly, so spell each condition one way. Two spellings that look alike, as when
  an é is one character or two, are two facts, and a plan could ask for one true and the other false.
  The same goes for names that only look alike once they're printed.
- At a name's start, an outline or a printed statement drops any run of spaces and of the characters
  that Unicode calls default ignorable, such as U+200B. **Other characters that merely look blank
  are shown as they are,** so a name that starts with U+2800, the blank Braille pattern, can seem to
  be in another group. Every call still takes and returns the exact name.
- A failure's message shows each line break, control or mark that changes the text's direction as an
  escape, such as `\u{1b}`, and the rest of the name as it is. The failure's `name` is exact.
- In a reason, a failed at-least group prints with the rule's own count and number of parts, as in
  `at least 3 of 5: no`, over three parts that failed. To read those numbers, `match` on
  `:group(:short_of(count, size), parts)`. Read as a rule, that group needs one of the parts that it
  kept. So if you `set` one, and the group no longer fails, it prints as `at least 1 of these`.
- An empty `all_of` and `at_least(0, …)` are met. An empty `any_of`, and a count that's more than the
  group has, are not.

No call tries combinations of facts, and each takes under a second on a million of them. But `set`
searches the rule each time, so 50,000 answers to a rule of 100,000 facts took 19 seconds. For that
many, build the rule again. The example looks again after each answer, so asking tens of thousands
of questions that way is slow too.

The calls recurse, so nesting is limited by the stack: 200,000 levels worked in a Stet program, and
500,000 panicked. Printing gives out sooner, since an outline or a statement grows with the square of
the depth: an outline of 20,000 levels took 2 GB. If strangers supply your rules, limit their depth
as you read them.

## Statements
**Use a statement in place of a reason when someone will act on the answer,** as in a refusal letter.
A reason is the shortest thing that justifies a verdict, so it suits a log or a grant. But it gives
one ground, and may name something that can be mended while a fixed fact that it leaves out bars the
way. Here someone can qualify by paying a fee, or as a veteran with a service record:
```
needs 1 of 2, has 0 (costs 300)
  fee: needs yes, is no (costs 300)
  needs 2 of 2, has 0 (ruled out)
    veteran: needs yes, is no (ruled out)
```
A statement has an entry for each fact and group that isn't met, whether it failed or is unknown. It
lists every option that's open, so use a plan to say which to take. A negation has no entry. Under an
odd number of them, a fact needs to be no, and a group that needed k of its n parts needs n − k + 1
of them, each negated. The statement for a no is the negated rule's for a yes.

**It leaves out what's met, and what would not help,** each with everything under it. So a closed
route shows only the fixed facts that closed it. Above, the missing service record isn't listed, and
it comes back if "veteran" is `set` to true. A group's counts are of all its parts, shown or not, and
it may have no entries under it.

**There's one exception, so that nothing is kept from you.** If the whole rule is ruled out, and the
fixed facts that would be left wouldn't be enough for an outcome that other facts could give, every
entry that would not help stays. That never happens to someone who has a plan or a hope. Here the
reason is "form signed" alone. The statement shows that signing wouldn't help, and that being a
citizen wouldn't be enough:
```
needs 4 of 4, has 1 (ruled out)
  form signed: needs yes, is no (would not help)
  fee paid: needs yes, is no (would not help)
  needs 1 of 2, has 0 (ruled out)
    citizen: needs yes, is no (ruled out)
    settled: needs yes, is no (ruled out)
```

Each entry is a `Statement`, which you can print or walk. Its `requirement` is one of these:
- `:fact(fact)`, with the exact `name`, the truth that's `needed` and the `truth` that it has.
- `:group(group)`, with how many parts are `needed`, its `size`, its `met_count` and `unknown_count`,
  and the entries for those of its `unmet` parts that are listed, in the rule's order.

Its `standing` is the first of these that applies. The plan and the hope are those for that
requirement alone, as if it were the whole rule, with no question passed over.

| Standing | It prints as | When |
|-|-|-|
| `:ruled_out` | `ruled out` | It has neither a sure plan nor a hope. |
| `:would_not_help` | `would not help` | A requirement above it, at any distance, is ruled out. It's only listed in the exception above. |
| `:not_sure(h)` | `not sure, H at best` | It has no sure plan, and its hope costs `h`. |
| `:costs_or_less(c, h)` | `costs C, or H at best` | Its cheapest sure plan costs `c`, and its hope costs `h`. |
| `:costs(c)` | `costs C` | Its cheapest sure plan costs `c`, and it has no hope. |

## What's proved
These hold for every call that returns, on a rule of any size. Some facts *force* an outcome, or make
it *sure*, if the rule has that outcome whatever the other facts are. meaning/ defines the terms.
- **Building.** Each builder keeps the facts that it's given, and means what its name says.
- **Repeats.** A rule is accepted exactly when no name appears twice in it. A refusal names the first
  fact that repeats an earlier one.
- **The verdict** is true or false exactly when it would be so however the unknown facts turned out.
- **Reasons.** Every known verdict has one.
  - Its facts are known facts of the rule, and they force that verdict. No fewer facts would.
  - It's the rule with parts left out, and nothing added or moved. Each group keeps just as many
    parts as it needs, and its kind and count. A failed at-least group also has the number of parts
    that it had in the rule. It still fails in the reason, so its line shows both numbers.
  - Read as a rule itself, it has the same verdict. Any other facts that gave it that verdict would
    give the whole rule that verdict too.
- **Plans.** A plan's changes bring its outcome about, however the remaining unknowns turn out.
  - None is to a fixed fact, each is listed at its fact's cost, and the total is their sum.
  - Each alters its fact, and without it the outcome wouldn't be sure, even if it's free. They're in
    the rule's order, with no fact listed twice.
  - No other sure plan costs less, or costs the same and has fewer changes. If none is returned,
    there's no sure plan. Learning an unknown may reveal one, or a cheaper one.
- **Hopes.** If a hope's answers come true and its changes are made, they bring its outcome about,
  however the remaining unknowns turn out.
  - It has at least one answer, and each is about an unknown fact that wasn't passed over, and that
    it doesn't also change. No change is to a fixed fact, each is listed at its fact's cost, and the
    total is their sum.
  - Each change alters its fact, and without any one answer or change the outcome wouldn't be sure.
    Both lists are in the rule's order, with no fact listed twice.
  - It costs less than any sure plan. Of the hopes that count on nothing that was passed over, none
    costs less, or costs the same and has fewer answers, or ties on both and has fewer changes.
  - If no hope is returned, no answers to the questions that weren't passed over would give a cheaper
    plan, or a plan where there's none.
- **A reversal** is the cheapest sure plan for the opposite verdict, if there is one.
  - It's `:impossible` exactly when the known fixed facts force the verdict by themselves.
  - Otherwise `:depends_on` names exactly the unknown fixed facts that could decide whether it can
    be done. There's at least one, and they're listed once each, in the rule's order.
- **Statements.** There's one exactly when the verdict isn't already the outcome. These rules are
  about its entries, as you'd walk them. How it prints is only tested.
  - It lists each requirement that isn't met, in the rule's order and shape. A fact's entry has its
    exact name and truths, and a group's counts all of its parts.
  - It leaves out just what's met and what would not help, each with everything under it. But what
    would not help all stays if leaving it out would break the next rule. That's common when the
    whole rule is ruled out.
  - If every fact that it lists became what it needs to be, even the fixed ones, the outcome would be
    sure, unless no facts at all could give it. That's true of the whole statement, and not of each
    route: a closed route may need more than it lists.
  - Leaving out what would not help never removes or changes a price.
  - Each entry's standing is as in the table above, at the costs that `cheapest_way_to` and `hope_of`
    give for that requirement alone, with nothing passed over. So the top agrees with that plan and
    hope for the whole rule. The top is ruled out exactly when the known fixed facts force the other
    outcome by themselves.
  - An entry that's ruled out shows why. A fact is fixed, and known to be the opposite of what's
    needed. A group lists enough ruled-out parts that its other parts are too few to meet it.
  - A fact has a price, sure or "at best", exactly when it could help: it could be the one that tips
    the outcome, without changing a fixed fact or undoing one that's already met. A group with a
    price has such a fact under it.
- **The questions** are exactly the unknown facts that could still tip the verdict, once each and in
  the rule's order. Answering them all is enough to settle it.
- **`set`** changes the truth of the fact with exactly that name, and nothing else. It fails exactly
  when there's no such fact, and then reports that name and changes nothing.
- **A failure's message** has no line break, control or mark that changes the text's direction,
  whatever the name.
- **An outline** is a line for each fact, negation and group, in order and indented by its depth, with
  its own name or count and its own verdict. If the rule repeats a name, a group may show as unknown
  though the facts settle it.
  - No name can put a line feed or a carriage return in it, or add to its indent a space of any kind
    or a character that Unicode calls default ignorable.
  - A name is shown exactly, unless it starts with one of those, or has a line break, a control, a
    mark that changes the text's direction, or a private-use character from U+10FE80 to U+10FEFF.

## What's only tested
- That other ties go to a group's earlier parts. Random rules of up to 80 facts are compared with a
  plain version of the search.
- That the example asks only what still matters, and nothing twice, and that when it stops, no
  question that it didn't ask could lower the price.
- That asking until there's no hope comes to an end, at the price that knowing every fact would give.
- That a name which an outline can't show exactly has a space for each of those breaks, controls,
  marks and private-use characters, and keeps all else but the blank run at its start. Every Unicode
  character is tried.
- How a statement prints, and that the one for a no is the negated rule's for a yes.
- That a fact which is given no cost is fixed, and the wording of the two failures, escapes included.
- That calls return, and how fast. test/large.stet runs a rule with a million facts, and one with
  5,000 levels, or 50,000 for a statement. The stack's depth and the arithmetic on totals and depths
  are checked at run time, and would panic sooner than give a wrong answer.

A claim is only as right as its terms. So rules of up to six facts are also compared with a separate
model that tries every combination.
