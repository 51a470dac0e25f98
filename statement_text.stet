// Writes a statement for a person to read.

part of verdict

// A statement prints with a line for each entry, indented under its group's.
Statement is Shown {
  fn text(self) -> Text {
    var lines = List<Text>()
    add_entries(self, 0, edit lines)
    lines.join("\n")
  }
}

fn add_entries(entry: Statement, depth: Int, edit lines: List<Text>) {
  lines.push("{"  ".repeat(depth)}{shortfall(entry.requirement)} ({entry.standing})")
  if entry.requirement is :group(group) {
    for part in group.unmet { add_entries(part, depth + 1, edit lines) }
  }
}

fn shortfall(requirement: Requirement) -> Text {
  match requirement {
    :fact(fact) => {
      "{on_one_line(fact.name)}: needs {in_words(fact.needed)}, is {in_words(fact.truth)}"
    }
    :group(group) => {
      counts = "needs {group.needed} of {group.size}, has {group.met_count}"
      if group.unknown_count == 0 { counts } else { "{counts}, {group.unknown_count} unknown" }
    }
  }
}

Standing is Shown {
  fn text(self) -> Text {
    match self {
      :ruled_out => "ruled out"
      :would_not_help => "would not help"
      :not_sure(hoped) => "not sure, {hoped} at best"
      :costs_or_less(cost, hoped) => "costs {cost}, or {hoped} at best"
      :costs(cost) => "costs {cost}"
    }
  }
}
