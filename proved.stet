// This file is only here for its proofs, since the claims of a function that takes a closure are
// only confirmed if something calls it. The package's users can't import it.

import ./smallchange { Edit, Options, Outcome, PlanOutcome, Record, Rules, suggest, try_plan }

pub data Undecided {}

// The two lists can be anything, so this stands for any test that depends only on its record.
pub fn suggest_for_any_test(
  record: Record,
  allowed: Rules,
  options: Options,
  accepted: [Record],
  undecided: [Record],
) -> Outcome {
  suggest(record, allowed, edited => {
    if undecided.has(edited) { fail Undecided {} }
    accepted.has(edited)
  }, options)
}

// This edits a variable and uses a port, and stands for a test that may say anything at any time.
pub fn suggest_for_any_verdicts(record: Record, allowed: Rules, options: Options) -> Outcome {
  var is_accepted = false
  suggest(record, allowed, _ => {
    if Random.below(2) == 0 { fail Undecided {} }
    if Random.below(2) == 0 { is_accepted = not is_accepted }
    is_accepted
  }, options)
}

// These give `try_plan` the same two kinds of test.
pub fn try_plan_for_any_test(
  record: Record,
  allowed: Rules,
  plan: [Edit],
  accepted: [Record],
  undecided: [Record],
) -> PlanOutcome {
  try_plan(record, allowed, edited => {
    if undecided.has(edited) { fail Undecided {} }
    accepted.has(edited)
  }, plan)
}

pub fn try_plan_for_any_verdicts(record: Record, allowed: Rules, plan: [Edit]) -> PlanOutcome {
  var is_accepted = false
  try_plan(record, allowed, _ => {
    if Random.below(2) == 0 { fail Undecided {} }
    if Random.below(2) == 0 { is_accepted = not is_accepted }
    is_accepted
  }, plan)
}
