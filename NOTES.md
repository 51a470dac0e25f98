# Notes

## Open questions about the spec
None.

## Rules that must always hold
1. I'm told yes or no only if no unknown fact could make it otherwise, and "unknown" only if it
   could still go either way.
2. A rule that uses a condition twice is refused, since the answers could be wrong for it.
3. My reason is my rule with parts left out, and each of its groups has my rule's count. Its facts
   are my own, they force the verdict whatever the other facts are, and no fewer would.
4. If I make a plan's changes, or a hope's once its answers have come true, I get the outcome at the
   cost that I was quoted. I'm never told to change a fixed fact.
5. No cheaper changes than my plan's would give me the outcome, and I'm told that it can't be done
   only if it can't, however the unknown facts turn out.
6. Every change that I'm told to make, and every answer that a hope asks for, is needed: the outcome
   wouldn't be sure without it. No change is listed twice, or leaves its fact as it was.
7. I'm asked about an unknown only if it could still matter: to the verdict, to whether an outcome
   can be reached at all, or to its price. I'm asked about every one that could matter to the
   verdict, or else to whether it can be reversed at all.
8. A hope never counts on an answer that I couldn't give. When I'm offered no hope, no answers to
   the questions that I wasn't asked could give me a cheaper plan, or a plan where I have none.
9. The README's interview asks me one question at a time, looks again after each answer, and never
   asks the same one twice, even if I don't know.
10. My answer is recorded against the fact that I named and no other, or else refused with nothing
    changed.
11. Nothing is kept from me. If every fact in my statement became what it needs to be, I'd have the
    outcome, unless no facts at all could give it. Leaving out what would not help never removes or
    changes a price, and a closed route still shows the fixed facts that closed it.
12. The top of my statement agrees with my plan, and with my hope when no question is passed over.
    It says "ruled out" only if the known fixed facts rule the outcome out.
13. My statement never shows me a price for something that couldn't help me to the outcome.
14. An outline or a printed statement never misstates a rule.
15. No name can put a line break or a control in a failure's message.

## Other rules
- The cheapest way to the verdict that a rule already has is a plan with no changes.
- Passing over a name that's known already, or isn't in the rule, has no effect and isn't refused.
- A hope changes an unknown fact that costs nothing, and doesn't ask about it, since that takes
  fewer answers at the same cost.
- The reason for a group that needs more parts than it has shows none of them.
- A statement counts a group's part as unknown if that part's verdict is, even if it's ruled out.
- A rule that repeats a name can still be printed. Its outline treats each use as a separate fact,
  so "a or not a" shows as unknown if a is.
