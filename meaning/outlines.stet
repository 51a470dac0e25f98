// The exact text of a rule's outline.

part of verdict

// A line for the rule and its verdict, and under it the lines for its parts, one level deeper.
pub spec fn outline_of(rule: Rule, depth: Int) -> [[u8]] {
  below = match rule {
    :fact(_) => []
    :negated(inner) => outline_of(inner, depth + 1)
    :group(_, parts) => parts.flat_map(part => outline_of(part, depth + 1))
  }

  [line_for(rule, depth)] + below
}

pub spec fn line_for(rule: Rule, depth: Int) -> [u8] {
  truth = verdict_after(rule, [])
  subject = match rule {
    :fact(fact) => name_as_shown(fact.name)
    :negated(_) => "not this".bytes
    :group(:all, _) => "all of these".bytes
    :group(:any, _) => "any of these".bytes
    :group(:at_least(count), _) => "at least ".bytes + signed_decimal(count) + " of these".bytes
    :group(:short_of(count, size), _) => if truth == false {
      "at least ".bytes + signed_decimal(count) + " of ".bytes + signed_decimal(size)
    } else {
      "at least 1 of these".bytes
    }
  }

  ending = if truth == true { ": yes" } else if truth == false { ": no" } else { ": unknown" }
  "  ".repeat(depth) + subject + ending.bytes
}
