// Says whether a nested rule is met and why, what would reverse that, and what's still worth
// asking.

pub module

part rules, search

// A rule that has been checked to use each condition once. Every answer relies on that, because it
// lets each part of a group be worked out without looking at the others.
pub type Assessment { pub readonly rule: Rule }

pub data RepeatedFact { name: Text }

RepeatedFact is Shown {
  fn text(self) -> Text { "the rule uses \"{@name}\" more than once" }
}

pub fn Assessment.new(take rule: Rule) -> Assessment fails RepeatedFact {
  var seen = Set<Text>()
  for fact in rule.facts() {
    if seen.has(fact.name) { fail RepeatedFact { name: fact.name } }
    seen.add(fact.name)
  }

  Assessment { rule }
}

// Returns whether the rule is met, or `unknown` if that depends on facts that aren't known yet.
pub fn Assessment.verdict(self) -> Truth { evaluate(@rule) }

// Returns the rule, pruned to the fewest facts that force its verdict whatever the others are.
// Returns none if the verdict is unknown.
pub fn Assessment.reason(self) -> Rule? {
  outcome = try @verdict()
  pruning = prune(@rule, outcome) else panic("the known facts force a known verdict")
  take pruning.rule
}
