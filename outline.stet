// Writes a rule or a reason for a person to read.

part of verdict

// A rule prints as an indented outline, with a line for each fact or group and its verdict.
Rule is Shown {
  fn text(self) -> Text {
    var lines = List<Text>()
    _ = add_outline(self, 0, edit lines)
    lines.join("\n")
  }
}

// Returns the rule's verdict. That's only known after its parts' lines, so it's appended last.
fn add_outline(rule: Rule, depth: Int, edit lines: List<Text>) -> Truth {
  at = lines.size
  lines.push("  ".repeat(depth) + heading(rule))

  truth = match rule {
    :fact(fact) => fact.truth
    :negated(inner) => opposite(add_outline(inner, depth + 1, edit lines))
    :group(quorum, parts) => {
      quorum.verdict(parts.map(part => add_outline(part, depth + 1, edit lines)))
    }
  }

  lines[at].add(": {in_words(truth)}")
  truth
}

fn heading(rule: Rule) -> Text {
  match rule {
    :fact(fact) => fact.name
    :negated(_) => "not this"
    :group(:all, _) => "all of these"
    :group(:any, _) => "any of these"
    :group(:at_least(count), _) => "at least {count} of these"
  }
}

fn in_words(truth: Truth) -> Str {
  known = truth else return "unknown"
  if known { "yes" } else { "no" }
}
