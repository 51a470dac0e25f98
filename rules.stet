// What a rule is made of, and how its verdict follows from its facts.

part of verdict

// True, false or `unknown`.
pub type Truth = Bool?

pub const unknown: Truth = none

fn in_words(truth: Truth) -> Str {
  known = truth else return "unknown"
  if known { "yes" } else { "no" }
}

// In any unit that the caller likes, such as cents or days.
pub type Cost = Int where it >= 0

pub const fixed: Cost? = none

// A condition, what's known of it, and what it would cost to change, unless it's `fixed`. Its name
// identifies it.
pub data Fact { name: Text, truth: Truth, cost: Cost? = fixed }

// How many of a group's parts have to be met.
//
// `short_of(count, size)` comes from a reason. The rule's group needed `count` of its `size` parts,
// and these are enough of them that failed to rule that out. It needed one of these, so that's when
// this group is met.
pub type Quorum = all | any | at_least(Size) | short_of(Size, Size)

pub type Rule = fact(Fact) | negated(Rule) | group(Quorum, List<Rule>)

pub fn fact(name: Str, truth: Truth, cost: Cost? = fixed) -> Rule {
  claim result is :fact(made) and made.name == name and made.truth == truth and made.cost == cost

  :fact(Fact { name, truth, cost })
}

pub fn negated(take rule: Rule) -> Rule {
  claim facts_in(result) == facts_in(old rule)
  claim every world: World { is_met(result, world) != is_met(old rule, world) }

  :negated(rule)
}

pub fn all_of(take parts: List<Rule>) -> Rule {
  claim result is :group(_, same) and same == old parts
  claim every world: World {
    is_met(result, world) == (old parts).all(part => is_met(part, world))
  }

  :group(:all, parts)
}

pub fn any_of(take parts: List<Rule>) -> Rule {
  claim result is :group(_, same) and same == old parts
  claim every world: World {
    is_met(result, world) == (old parts).any(part => is_met(part, world))
  }

  :group(:any, parts)
}

pub fn at_least(count: Size, take parts: List<Rule>) -> Rule {
  claim result is :group(_, same) and same == old parts
  claim every world: World {
    is_met(result, world) == ((old parts).count(part => is_met(part, world)) >= count)
  }

  :group(:at_least(count), parts)
}

// Returns the rule's facts, in the order that they're written.
pub fn Rule.facts(self) -> List<Fact> {
  claim result == facts_in(self)

  var facts = List<Fact>()
  add_facts(self, edit facts)
  facts
}

fn add_facts(rule: Rule, edit facts: List<Fact>) {
  claim facts == old facts + facts_in(rule)

  match rule {
    :fact(fact) => facts.push(fact)
    :negated(inner) => add_facts(inner, edit facts)
    :group(_, parts) => for part in parts { add_facts(part, edit facts) }
  }
}

// Returns how many of a group's `size` parts have to come out as `outcome` for the group to do so.
// That's more than `size` if it never can.
fn Quorum.parts_needed(self, size: Size, outcome: Bool) -> Int {
  to_meet: Int = match self {
    :all => size
    :any | :short_of(_, _) => 1
    :at_least(count) => count
  }

  if outcome { to_meet } else { max(size - to_meet + 1, 0) }
}

// Returns a group's verdict, given those of its parts.
fn Quorum.verdict(self, truths: [Truth]) -> Truth {
  if truths.count(truth => truth == true) >= @parts_needed(truths.size, true) { return true }
  if truths.count(truth => truth == false) >= @parts_needed(truths.size, false) { return false }
  unknown
}

fn opposite(truth: Truth) -> Truth { truth.map(known => not known) }

fn evaluate(rule: Rule) -> Truth {
  claim result == verdict_after(rule, [])

  match rule {
    :fact(fact) => fact.truth
    :negated(inner) => opposite(evaluate(inner))
    :group(quorum, parts) => quorum.verdict(parts.map(part => evaluate(part)))
  }
}
