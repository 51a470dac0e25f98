// Why a closed route shows the fixed facts that closed it, with or without what would not help.

part of verdict

proof fn closed_routes_show_why(
  entry: Statement,
  rule: Rule,
  outcome: Bool,
  is_barred: Bool,
  facts: [Fact],
) {
  require is_entry_for(entry, rule, outcome, is_barred)
  require every fact in facts_in(rule) { facts.has(fact) }
  claim shows_what_closed_it(entry, facts)
    and shows_what_closed_it(without_what_would_not_help(entry), facts)
  claim (entry.standing is :ruled_out) == is_closed_to(outcome, rule)

  hoping_costs_no_more(rule, outcome)
  if rule is :negated(inner) {
    closed_routes_show_why(entry, inner, not outcome, is_barred, facts)
  } else if rule is :group(_, parts) and entry.requirement is :group(group) {
    spec are_barred = is_barred or entry.standing is :ruled_out
    closed_parts_show_why(group.unmet, parts, parts.size, outcome, are_barred, facts)
  }
}

proof fn closed_parts_show_why(
  entries: [Statement],
  parts: [Rule],
  end: Int,
  outcome: Bool,
  is_barred: Bool,
  facts: [Fact],
) {
  require 0 <= end <= parts.size, are_entries_for(entries, parts, end, outcome, is_barred)
  require every part in parts {
    every fact in facts_in(part) { facts.has(fact) }
  }

  spec closed =
    end - parts[..end].count(part => lowest_cost(part, outcome, fully_hopeful) is not none)
  claim entries.count(entry => entry.standing is :ruled_out) == closed
  claim entries_left(entries).count(entry => entry.standing is :ruled_out) == closed
  claim every entry in entries { shows_what_closed_it(entry, facts) }
  claim every entry in entries_left(entries) { shows_what_closed_it(entry, facts) }

  if end == 0 { return }
  if verdict_after(parts[end - 1], []) == outcome {
    met_rule_is_free(parts[end - 1], outcome, fully_hopeful)
    closed_parts_show_why(entries, parts, end - 1, outcome, is_barred, facts)
  } else {
    last = entries.size - 1
    closed_routes_show_why(entries[last], parts[end - 1], outcome, is_barred, facts)
    closed_parts_show_why(entries[..last], parts, end - 1, outcome, is_barred, facts)
  }
}
