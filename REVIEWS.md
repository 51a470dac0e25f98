# Reviews

## 2027-01-07, at 6c25b71
**No bug found.** A number below is a fact's cost, and a fact with none is fixed.

### What I tried
All of it was through a separate program that added the package as README.md says.
- 20,000 random rules of up to seven facts, against a new model that tries every combination. They
  had nested nots, empty groups, counts from 0 to more than the group has, many ties, free changes
  and the largest cost. Verdicts, outlines, reasons, questions and reversals agreed, and so did the
  plans, hopes' costs and sizes, and printed statements for both outcomes.
- Each call that answers, and `set`, on a million facts in 28 mixes of shape, truth and cost. The
  slowest took 0.5 s. At 50,000 and 200,000 levels, the slowest took 0.12 s.
- README.md's example, the demo, odd names, and building an `Assessment` without its check for
  repeats, which doesn't compile.

### For the owner to decide
Each of these does what README.md or NOTES.md says, but could hurt someone. The worst is first.

1. **One question that can't be answered hides the other hopes.** All of [form: no, 1; any of
   [bond: no, 9000; born here: unknown; veteran: unknown]]. The hope asks only about "born here", and
   `questions()` is empty. If the applicant can't say, README.md tells the caller to stop. So they're
   quoted 9,001 and never asked about "veteran", which could make it 1. Only their statement shows it.
2. **Most outright refusals still list what wouldn't help.** This is the open question in NOTES.md.
   Any of [all of [veteran: no; record: no, 15]; all of [over 65: no; pass: no, 20]] prints "record"
   and "pass" as `would not help`, which the ticket asked to leave out. Of my 1,641 statements that
   were ruled out, had such entries and could be met by other facts, 1,534 kept them. Nor does
   the exception cover each route: make the second just "over 65: no", and "record" goes, though
   being a veteran still wouldn't be enough.
3. **A group with too few parts gives a reason that explains nothing.** At least 3 of [a: yes; b: yes]
   has the one-line reason `at least 1 of these: no`, with no sign that it needed three and had two.
   That can happen whenever the parts come from an applicant's own data. The statement does say
   `needs 3 of 2, has 2 (ruled out)`.
4. **README.md's example asks questions that no longer matter.** Its loops ask a whole list before
   they look again. On any of [citizen: unknown; conviction: unknown], its first loop asks about the
   conviction after "citizen: yes" has settled the verdict. Its loop over a hope's answers likewise
   goes on after one of them has ended the hope. Each list is right when it's returned, but a caller
   who copies the example breaks rule 6.
5. **An invisible character lets a name shift its line.** All of [any of [citizen: yes]; X: no], where
   X is U+200B, two spaces and "lease", prints "lease" level with "citizen", as if it were another
   option in that group. A statement does so too, and so does U+FEFF. README.md promises to show such
   a name exactly, but to a reader it breaks rule 11.

Two gaps that you've settled already are as README.md says: two spellings of "café" get a plan that
makes one true and the other false, and 500,000 levels panic.
