// The former names of some public terms. Nothing here uses them, but a caller's own claims might.

part of verdict

pub spec fn shortened(entry: Statement) -> Statement { without_what_would_not_help(entry) }

pub spec fn is_worth_listing(entry: Statement) -> Bool { not would_not_help(entry) }

pub spec fn parts_to_keep(quorum: Quorum, size: Int, outcome: Bool) -> Int {
  parts_required(quorum, size, outcome)
}

pub spec fn avoid(answers: [Answer], passed_over: Set<Text>) -> Bool {
  none_is_passed_over(answers, passed_over)
}
