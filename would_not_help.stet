// Leaves out of a statement what would not help, which is each entry that could be met but is under
// one that's ruled out. That takes three steps:
//
// 1. Mark. A group's standing comes from its parts' entries, so they're made before it's known
//    whether they would help. If the group then turns out to be ruled out, they're marked.
// 2. Decide. Marked entries can't be dropped at once, because they all stay if leaving them out
//    would hide something. That's only known when the whole statement is there.
// 3. Leave out. Unless they have to stay, the marked entries are removed.

part of verdict

// Step 1. Marks the entries under a group that's ruled out, at any depth, in place of their prices.
// allow(deep-input): it goes only as deep as the rule that the caller built
fn mark_what_would_not_help(edit entries: List<Statement>) {
  claim terminates
  claim entries == (old entries).map(entry => marked(entry))

  for edit entry in entries {
    // What's under such an entry is marked already. Skipping it means that none is marked twice.
    if entry.standing is :ruled_out { continue }

    entry.standing = :would_not_help
    if edit entry.requirement is :group(group) { mark_what_would_not_help(edit group.unmet) }
  }
}

// Step 2. Returns whether leaving them out would make it seem that the fixed facts were all that
// stood in the way. A statement that isn't ruled out can be met without them, so it's not searched.
fn must_keep_what_would_not_help(whole: Statement) -> Bool {
  whole.standing is :ruled_out and how_to_meet(whole) is :only_with_what_would_not_help
}

// Whether an entry would be met if its facts became what they need to be, even the fixed ones.
type CanBeMet =
  | without_what_would_not_help    // The facts that would be left are enough.
  | only_with_what_would_not_help  // It also takes some that would be left out.
  | not_at_all                     // A group needs more parts than it has, or than can be met.

fn how_to_meet(entry: Statement) -> CanBeMet {
  claim result == how_it_can_be_met(entry)

  // A marked entry could be met, so there's no need to look under it.
  if entry.standing is :would_not_help { return :only_with_what_would_not_help }
  :group(group) = entry.requirement else return :without_what_would_not_help

  var met_without = 0, met_with = 0
  for part in group.unmet {
    how = how_to_meet(part)
    if how is :without_what_would_not_help { met_without += 1 }
    if how is not :not_at_all { met_with += 1 }
  }

  short = group.needed - group.met_count
  if met_without >= short { return :without_what_would_not_help }
  if met_with >= short { :only_with_what_would_not_help } else { :not_at_all }
}

// Step 3. Removes the marked entries, at any depth, each with everything under it.
// allow(deep-input): it goes only as deep as the rule that the caller built
fn leave_out_what_would_not_help(edit entry: Statement) {
  claim terminates
  claim entry == without_what_would_not_help(old entry)

  if edit entry.requirement is :group(group) {
    spec before = group.unmet
    var has_marked = false
    for at, edit part in group.unmet {
      invariant has_marked == before[..at].any(done => would_not_help(done))
      invariant group.unmet == before[..at].map(done => after_visit(done)) + before[at..]

      if part.standing is :would_not_help {
        has_marked = true
      } else {
        leave_out_what_would_not_help(edit part)
      }
    }

    proof marked_entries_need_no_visit(before)

    // Most groups have none to remove, and are spared a second pass over their entries.
    if has_marked {
      group.unmet.retain(part => part.standing is not :would_not_help)
    }
  }
}
