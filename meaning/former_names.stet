// The former names of some public terms. Nothing here uses them, but a caller's own claims might.

part of verdict

pub spec fn shortened(entry: Statement) -> Statement { without_what_would_not_help(entry) }

pub spec fn is_worth_listing(entry: Statement) -> Bool { not would_not_help(entry) }
