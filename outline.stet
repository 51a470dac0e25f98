// Writes a rule or a reason as an outline, for a person to read.

part of verdict

// A rule prints as an indented outline, with a line for each fact or group and its verdict.
Rule is Shown {
  fn text(self) -> Text {
    claim result.bytes == outline_of(self, 0).join("\n")

    var lines = List<Text>()
    _ = add_outline(self, 0, edit lines)
    lines.join("\n")
  }
}

// Returns the rule's verdict. That's only known after its parts' lines, so its own is finished
// last.
fn add_outline(rule: Rule, depth: Int, edit lines: List<Text>) -> Truth {
  claim result == verdict_after(rule, [])
  claim as_bytes(lines) == as_bytes(old lines) + outline_of(rule, depth)

  at = lines.size
  lines.push("  ".repeat(depth))
  spec opened = as_bytes(lines)

  truth = match rule {
    :fact(fact) => fact.truth
    :negated(inner) => opposite(add_outline(inner, depth + 1, edit lines))
    :group(quorum, parts) => {
      var truths = List<Truth>()
      for index, part in parts {
        invariant truths == parts[..index].map(done => verdict_after(done, []))
        invariant as_bytes(lines)
          == opened + parts[..index].flat_map(done => outline_of(done, depth + 1))

        truths.push(add_outline(part, depth + 1, edit lines))
      }

      quorum.verdict(truths)
    }
  }

  prove truth == verdict_after(rule, [])
  prove as_bytes(lines) == opened + outline_of(rule, depth)[1..]
  lines[at].add(heading(rule, truth))
  lines[at].add(": {in_words(truth)}")
  truth
}

spec fn as_bytes(lines: [Text]) -> [[u8]] { lines.map(line => line.bytes) }

fn heading(rule: Rule, truth: Truth) -> Text {
  // Or it could add a line to the outline, or seem to be at another depth.
  claim not result.bytes.has('\n') and not result.bytes.has('\r') and result.get(0) != ' '

  match rule {
    :fact(fact) => on_one_line(fact.name)
    :negated(_) => "not this"
    :group(:all, _) => "all of these"
    :group(:any, _) => "any of these"
    :group(:at_least(count), _) => "at least {count} of these"
    :group(:short_of(count, size), _) if truth == false => "at least {count} of {size}"
    // One of these parts is enough for this group, but may not be for the one that it was cut from.
    :group(:short_of(_, _), _) => "at least 1 of these"
  }
}
