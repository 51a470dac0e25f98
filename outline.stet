// Writes a rule, a reason, a statement or a name for a person to read.

part of verdict

// A rule prints as an indented outline, with a line for each fact or group and its verdict.
Rule is Shown {
  fn text(self) -> Text {
    claim result.bytes == outline_of(self, 0).join("\n")

    var lines = List<Text>()
    _ = add_outline(self, 0, edit lines)
    lines.join("\n")
  }
}

// Returns the rule's verdict. That's only known after its parts' lines, so its own is finished
// last.
fn add_outline(rule: Rule, depth: Int, edit lines: List<Text>) -> Truth {
  claim result == verdict_after(rule, [])
  claim as_bytes(lines) == as_bytes(old lines) + outline_of(rule, depth)

  at = lines.size
  lines.push("  ".repeat(depth))
  spec opened = as_bytes(lines)

  truth = match rule {
    :fact(fact) => fact.truth
    :negated(inner) => opposite(add_outline(inner, depth + 1, edit lines))
    :group(quorum, parts) => {
      var truths = List<Truth>()
      for index, part in parts {
        invariant truths == parts[..index].map(done => verdict_after(done, []))
        invariant as_bytes(lines)
          == opened + parts[..index].flat_map(done => outline_of(done, depth + 1))

        truths.push(add_outline(part, depth + 1, edit lines))
      }

      quorum.verdict(truths)
    }
  }

  prove truth == verdict_after(rule, [])
  prove as_bytes(lines) == opened + outline_of(rule, depth)[1..]
  lines[at].add(heading(rule, truth))
  lines[at].add(": {in_words(truth)}")
  truth
}

spec fn as_bytes(lines: [Text]) -> [[u8]] { lines.map(line => line.bytes) }

fn heading(rule: Rule, truth: Truth) -> Text {
  // Or it could add a line to the outline, or seem to be at another depth.
  claim not result.bytes.has('\n') and not result.bytes.has('\r') and result.get(0) != ' '

  match rule {
    :fact(fact) => on_one_line(fact.name)
    :negated(_) => "not this"
    :group(:all, _) => "all of these"
    :group(:any, _) => "any of these"
    :group(:at_least(count), _) => "at least {count} of these"
    :group(:short_of(count, size), _) if truth == false => "at least {count} of {size}"
    // One of these parts is enough for this group, but may not be for the one that it was cut from.
    :group(:short_of(_, _), _) => "at least 1 of these"
  }
}

// A statement prints with a line for each entry, indented under its group's.
Statement is Shown {
  fn text(self) -> Text {
    var lines = List<Text>()
    add_entries(self, 0, edit lines)
    lines.join("\n")
  }
}

fn add_entries(entry: Statement, depth: Int, edit lines: List<Text>) {
  lines.push("{"  ".repeat(depth)}{shortfall(entry.requirement)} ({entry.standing})")
  if entry.requirement is :group(group) {
    for part in group.unmet { add_entries(part, depth + 1, edit lines) }
  }
}

fn shortfall(requirement: Requirement) -> Text {
  match requirement {
    :fact(fact) => {
      "{on_one_line(fact.name)}: needs {in_words(fact.needed)}, is {in_words(fact.truth)}"
    }
    :group(group) => {
      counts = "needs {group.needed} of {group.size}, has {group.met_count}"
      if group.unknown_count == 0 { counts } else { "{counts}, {group.unknown_count} unknown" }
    }
  }
}

Standing is Shown {
  fn text(self) -> Text {
    match self {
      :ruled_out => "ruled out"
      :would_not_help => "would not help"
      :not_sure(hoped) => "not sure, {hoped} at best"
      :costs_or_less(cost, hoped) => "costs {cost}, or {hoped} at best"
      :costs(cost) => "costs {cost}"
    }
  }
}

// Returns the name with a space for each line break or other control, and nothing blank at its
// start.
fn on_one_line(name: Str) -> Text {
  claim not result.bytes.has('\n') and not result.bytes.has('\r') and result.get(0) != ' '
  claim not starts_blank(result)
  claim if is_plain(name) { result == name }

  var line = ""
  for c in name.chars {
    invariant not starts_blank(line)
    invariant if is_plain(name) { line.bytes + _rest.bytes == name.bytes }

    shown = if c.is_unsafe_to_print() { ' ' } else { c }
    if not (line.is_empty() and is_blank(shown)) { line.push_char(shown) }
  }

  line
}

fn is_blank(c: Char) -> Bool { c.is_space() or unicode.is_default_ignorable(c) }

// Returns the name with an escape, such as \u{1b}, for each line break, control or direction mark.
fn with_escapes(name: Str) -> Text {
  claim is_safe_to_log(result)

  var shown = ""
  for c in name.chars {
    invariant is_safe_to_log(shown)

    if needs_escape(c) { shown.add("\\u\{{Int(c).hex(1)}}") } else { shown.push_char(c) }
  }

  shown
}

// The private-use characters that std also calls unsafe to print are none of those.
fn needs_escape(c: Char) -> Bool { c.is_unsafe_to_print() and Int(c) is not 0x10fe80..=0x10feff }

fn in_words(truth: Truth) -> Str {
  known = truth else return "unknown"
  if known { "yes" } else { "no" }
}
