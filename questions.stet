// Finds the unknown facts that could still matter, and records their answers.

part of verdict

// Adds the rule's unknown facts that could still change its verdict, and returns that verdict. They
// are the ones with no settled group around them, since any open part of an open group can tip it.
fn add_questions(rule: Rule, edit questions: List<Text>) -> Truth {
  claim result == verdict_after(rule, [])
  claim questions == old questions + open_names(rule)

  match rule {
    :fact(fact) => {
      if fact.truth is none { questions.push(fact.name) }
      fact.truth
    }
    :negated(inner) => opposite(add_questions(inner, edit questions))
    :group(quorum, parts) => {
      size_before = questions.size
      var truths = List<Truth>()
      for at, part in parts {
        invariant truths == parts[..at].map(done => verdict_after(done, []))
        invariant questions == old questions + parts[..at].flat_map(done => open_names(done))

        truths.push(add_questions(part, edit questions))
      }

      truth = quorum.verdict(truths)
      if truth is not none { questions.truncate(size_before) }
      truth
    }
  }
}

// Returns false if the rule has no fact with that name.
// allow(deep-input): it goes only as deep as the rule that the caller built
fn set_truth(edit rule: Rule, name: Str, truth: Truth) -> Bool {
  proved require names_differ(facts_in(rule))  // So it can stop at the first match.
  claim terminates
  claim result == has_fact_called(name, old rule)
  claim rule == with_answer(old rule, name, truth)
  claim result or rule == old rule

  match edit rule {
    :fact(fact) => {
      if fact.name != name { return false }
      fact.truth = truth
      true
    }
    :negated(inner) => set_truth(edit inner, name, truth)
    :group(_, parts) => {
      spec before = parts
      proof answer_is_for_one_part(parts, name, truth)
      var is_found = false
      for at, edit part in parts {
        invariant every done in before[..at] { not has_fact_called(name, done) }

        is_found = set_truth(edit part, name, truth)
        if is_found { break }
      }

      is_found
    }
  }
}
