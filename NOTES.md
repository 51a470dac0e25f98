# Notes

## Open questions about the spec
None.

## Rules that must always hold
1. I'm told yes or no only if no unknown fact could make it otherwise, and "unknown" only if it
   could still go either way.
2. The facts in my reason are my own, and force the verdict whatever the other facts are.
3. If I make a plan's changes, the verdict really is reversed.
4. No cheaper changes would reverse it, and I'm told that it can't be done only if it can't,
   however the unknown facts turn out.
5. I'm never told to change a fixed fact.
6. I'm asked about an unknown only if it could still matter: to the verdict, to whether an outcome
   can be reached at all, or to its price. I'm asked about every one that could matter to the
   verdict, or else to whether it can be reversed at all.
7. A rule that uses a condition twice is refused, since the answers above could be wrong for it.
8. My reason is my rule with parts left out, and no fewer facts would have settled it.
9. I'm never told to make a change that isn't needed or changes nothing, or to make one twice.
10. My answer is recorded against the fact that I named and no other, or else refused with nothing
    changed.
11. An outline or a printed statement never misstates a rule.
12. When I'm offered no hope, and so when the asking ends, no answers to the questions that I wasn't
    asked could give me a cheaper plan, or a plan where I have none. A hope never counts on an answer
    that I couldn't give.
13. If a hope's answers come true and I make its changes, I get the outcome at the cost that I was
    quoted, and no fixed fact is changed.
14. Every answer that a hope asks for is needed: its changes and its other answers wouldn't make the
    outcome sure.
15. Nothing is kept from me. If every fact in my statement became what it needs to be, I'd have the
    outcome, unless no facts at all could give it.
16. The top of my statement agrees with my plan, and with my hope when no question is passed over. It
    says "ruled out" only if the known fixed facts rule the outcome out.
17. My statement never shows me a price for something that couldn't help me to the outcome.
18. Leaving out what wouldn't help me never removes or changes a price.
19. A route that's closed to me still shows the fixed facts that closed it.
20. The README's example asks me one question at a time, looks again after each answer, and never
    asks the same one twice, even if I don't know.
21. My reason never shows a group with a count other than my rule's.
22. No name can put a line break or a control in a failure's message.

## Other rules
- The README's example asks about each unknown that could tip the verdict, even if the verdict would
  stay unknown for want of an answer that I couldn't give.
- The cheapest way to the verdict that a rule already has is a plan with no changes.
- Passing over a name that's known already, or isn't in the rule, has no effect and isn't refused.
- A hope changes an unknown fact that costs nothing, and doesn't ask about it, since that takes
  fewer answers at the same cost.
- The reason for a group that needs more parts than it has shows none of them.
- An outline or a printed statement shows each line break or other control in a name as a space, or
  drops it if it's among the blanks at the name's start.
- A failure's message leaves a backslash as it is, so a name that spells out an escape reads the same
  as one with that control in it.
- A closed route under an entry that would not help is left out with it, fixed facts and all, since
  they aren't what closed the route above.
- A statement counts a group's part as unknown if that part's verdict is, even if it's ruled out.
- A rule that repeats a name can still be printed. Its outline treats each use as a separate fact,
  so "a or not a" shows as unknown if a is.
