# Notes

## Open questions about the spec
- **May a suggested change settle an unknown fact?** The spec doesn't say. Here it may, at that
  fact's cost, unless the fact is fixed. A suggestion never counts on an unknown turning out well.
- **What reverses an unknown verdict?** Here nothing does, and the caller is told so. They can ask
  for the cheapest way to a yes, or to a no, instead.
- **Is a fact with no cost free or fixed?** Here it's fixed, so that a forgotten cost never tells
  someone to change their age.
- **Should I be asked about an unknown that could make my plan cheaper?** Here I'm not, once some
  plan is sure to work. So I may be told to pay 9,000 when, if I'm a citizen, 1 would do. The plan
  could come with those questions instead.
- **What's the reason when a group needs more parts than it has?** Here "at least 3 of" two parts is
  pruned to "at least 1 of" none, which is true but tells me little. Such a rule is probably a
  mistake, and could be refused instead.
- **Are two spellings of a name one condition?** Here they're two, even if they look the same, as
  when an é is one character or two. A rule that uses both may get a plan that nobody could follow.
  Names that look alike could be refused as repeats instead.

## Rules that must always hold
1. I'm told yes or no only if no unknown fact could make it otherwise, and "unknown" only if it
   could still go either way.
2. The facts in my reason are my own, and force the verdict whatever the other facts are.
3. If I make the suggested changes, the verdict really is reversed.
4. No cheaper changes would reverse it, and I'm told that it can't be done only if it can't,
   however the unknown facts turn out.
5. I'm never told to change a fixed fact.
6. I'm asked about an unknown only if it could still matter, and about every one that could: to the
   verdict, or else to whether it can be reversed at all.
7. A rule that uses a condition twice is refused, since the answers above could be wrong for it.
8. My reason is my rule with parts left out, and no fewer facts would have settled it.
9. I'm never told to make a change that isn't needed or changes nothing, or to make one twice.
10. My answer is recorded against the fact that I named and no other, or else refused with nothing
    changed.
11. An outline never misstates a rule.

## Other rules
- The cheapest way to the verdict that a rule already has is a plan with no changes.
- An outline shows each line break or other control in a name as a space, and drops any spaces at
  the name's start. Every call still takes and returns the exact name.
- A rule that repeats a name can still be printed. Its outline treats each use as a separate fact,
  so "a or not a" shows as unknown if a is.
