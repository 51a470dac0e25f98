# Reviews

## 2027-01-07, at 6c25b71
**No bug found.** A number below is a fact's cost, and a fact with none is fixed.

### What I tried
All of it was through a separate program that added the package as README.md says.
- 20,000 random rules of up to seven facts, against a new model that tries every combination. They
  had nested nots, empty groups, counts from 0 to more than the group has, many ties, free changes
  and the largest cost. Verdicts, outlines, reasons, questions and reversals agreed, and so did the
  plans, hopes' costs and sizes, and printed statements for both outcomes.
- Each call that answers, and `set`, on a million facts in 28 mixes of shape, truth and cost. The
  slowest took 0.5 s. At 50,000 and 200,000 levels, the slowest took 0.12 s.
- README.md's example, the demo, odd names, and building an `Assessment` without its check for
  repeats, which doesn't compile.

### For the owner to decide
Each of these does what README.md or NOTES.md says, but could hurt someone. The worst is first.

1. **One question that can't be answered hides the other hopes.** All of [form: no, 1; any of
   [bond: no, 9000; born here: unknown; veteran: unknown]]. The hope asks only about "born here", and
   `questions()` is empty. If the applicant can't say, README.md tells the caller to stop. So they're
   quoted 9,001 and never asked about "veteran", which could make it 1. Only their statement shows it.
2. **Most outright refusals still list what wouldn't help.** This is the open question in NOTES.md.
   Any of [all of [veteran: no; record: no, 15]; all of [over 65: no; pass: no, 20]] prints "record"
   and "pass" as `would not help`, which the ticket asked to leave out. Of my 1,641 statements that
   were ruled out, had such entries and could be met by other facts, 1,534 kept them. Nor does
   the exception cover each route: make the second just "over 65: no", and "record" goes, though
   being a veteran still wouldn't be enough.
3. **A group with too few parts gives a reason that explains nothing.** At least 3 of [a: yes; b: yes]
   has the one-line reason `at least 1 of these: no`, with no sign that it needed three and had two.
   That can happen whenever the parts come from an applicant's own data. The statement does say
   `needs 3 of 2, has 2 (ruled out)`.
4. **README.md's example asks questions that no longer matter.** Its loops ask a whole list before
   they look again. On any of [citizen: unknown; conviction: unknown], its first loop asks about the
   conviction after "citizen: yes" has settled the verdict. Its loop over a hope's answers likewise
   goes on after one of them has ended the hope. Each list is right when it's returned, but a caller
   who copies the example breaks rule 6.
5. **An invisible character lets a name shift its line.** All of [any of [citizen: yes]; X: no], where
   X is U+200B, two spaces and "lease", prints "lease" level with "citizen", as if it were another
   option in that group. A statement does so too, and so does U+FEFF. README.md promises to show such
   a name exactly, but to a reader it breaks rule 11.

Two gaps that you've settled already are as README.md says: two spellings of "café" get a plan that
makes one true and the other false, and 500,000 levels panic.

## 2027-01-07, at 03fb991
**No bug found.** This review looked where the one above didn't. The code hasn't changed since, so
that one's five points still stand.

### What I tried
- 20,000 random rules of up to 300 facts, each against a restatement of itself: parts shuffled,
  groups turned around by De Morgan's law, and costs multiplied by 2^60. They agreed on verdicts,
  questions, reasons' sizes, plans' and hopes' costs, and the facts that each statement lists.
- Long runs of `set` on those rules. Making a plan's changes in any order lowered the price by just
  what was paid, and only the last gave the outcome. Undoing them restored the rule, and a copy was
  never affected. Asking one question at a time ended at the price that knowing everything gives.
- The ticket's "a statement takes no longer than it did", against c3962a3, on five shapes of a million
  facts. On none of them was it slower by more than the times varied between runs.
- A million facts with long names, falling, peaked or huge random costs, three wrappers around each
  fact, or 10,000 levels of 100. The slowest call took 0.9 s.
- Depth for other callers. A task goes as deep as `main`, some 360,000 levels, and `tasks.isolated`
  survives going deeper. Through a wrapper for Python, the limit is about 44,000, or 2,200 on a
  thread with a 512 KB stack, and going deeper raises an exception. I didn't try JavaScript.
- Every Unicode character in an outline's name, first and in the middle, blank names, counts of 0
  and 2^56 under a not, and `stet release` of the package, which passes.

### For the owner to decide
None of these breaks what README.md or NOTES.md says, but each could hurt someone. The worst is first.

1. **A reason can understate how far short someone is.** At least 3 of five facts that are all no
   has the reason `at least 1 of these: no`, over three of them. Someone who reads that and gets one
   is still refused, since they need three. README.md gives this wording, and says to use a statement
   in a letter. But its example and the demo both print the reason first, and the demo prints it
   with no statement while there's a hope to ask about.
2. **Printing hides the difference between two names.** All of ["a b": no, 1; not (" a b": yes, 3)]
   is accepted, as the second has a space at its start, which splitting a list at commas would leave.
   A tab in place of the inner space does the same. The statement has both `a b: needs yes, is no`
   and `a b: needs no, is yes`, with nothing to tell them apart. You've settled that look-alike names
   are two facts, but these only look alike once they're printed. A blank name prints as
   `: needs yes, is no`.
3. **Asking until there's no hope takes the square of the rule's size.** All of [form: no, 1; any of
   [bond: no, 9000; N fixed unknowns]], with README.md's loop and each answer no, calls `hope_of` N
   times. That took 0.05 s for 1,000, 15 s for 16,000 and 93 s for 40,000. Nobody asks a person that
   much, but a program that looks the answers up might. README.md warns only of `set`, which took
   28 s for 100,000 answers.
4. **A failure's message has the name as it is, controls and all.** Repeat a name that has a line
   feed and a terminal's escape code in it, and printing the `RepeatedFact` writes both, though an
   outline shows them as spaces. It matters only if strangers supply the rules.
