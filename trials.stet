// Runs the caller's test on edited records, within a budget, and strips needless edits by it.

import ./edits { Edit, apply, are_among, are_compatible }
import ./records { FieldError, Record }

pub data Budget { tests_left: Size }
pub data OutOfTests {}

pub fn passes<E>(
  record: Record,
  chosen: [Edit],
  edit budget: Budget,
  accepts: fn(Record) -> Bool fails E | FieldError,
) -> Bool fails E | FieldError | OutOfTests {
  claim if succeeds { has_verdict(record, chosen, accepts, result) }
  claim if succeeds { was_judged(record, chosen, result) }

  // Each run is paid for, and the budget holds at every run, even if the test then panics.
  claim run_test.calls.size <= old budget.tests_left - budget.tests_left
  claim run_test.calls.size <= old budget.tests_left

  if budget.tests_left == 0 { fail OutOfTests {} }
  budget.tests_left -= 1
  run_test(apply(record, chosen), accepts)
}

// This is the only place where the caller's test is run, so that claims can count the runs.
pub fn run_test<E>(edited: Record, accepts: fn(Record) -> Bool fails E | FieldError) -> Bool
    fails E | FieldError {
  accepts(edited)
}

// Drops edits from an accepted set, trying the last ones first, until each that's left is needed.
// The record itself has been refused, so a lone edit is needed without asking again.
pub fn strip<E>(
  record: Record,
  take chosen: List<Edit>,
  edit budget: Budget,
  accepts: fn(Record) -> Bool fails E | FieldError,
) -> List<Edit> fails E | FieldError | OutOfTests {
  claim run_test.calls.size <= old budget.tests_left - budget.tests_left
  claim run_test.calls.size <= old budget.tests_left
  claim if succeeds { are_among(result, old chosen) }
  claim if succeeds and (old chosen).size > 0 { result.size > 0 }
  claim if succeeds { result == old chosen or was_judged(record, result, true) }
  claim if succeeds and are_compatible(old chosen) { are_compatible(result) }
  claim if succeeds
      and has_verdict(record, [], accepts, false)
      and has_verdict(record, old chosen, accepts, true) {
    is_just_enough(record, result, accepts)
  }

  // An edit may only have been needed to make up for one that's since been dropped. So it takes a
  // whole pass that drops nothing to show that all of them are needed.
  loop {
    size = chosen.size
    for at in reverse 0..size {
      invariant at <= chosen.size <= size
      invariant if has_verdict(record, old chosen, accepts, true) {
        has_verdict(record, chosen, accepts, true)
      }

      invariant if chosen.size == size {
        every done in at..size { has_verdict(record, chosen.without(done), accepts, false) }
      }

      if chosen.size == 1 { return chosen }
      rest = chosen[..at] + chosen[at + 1..]
      if passes(record, rest, edit budget, accepts) { chosen = rest }
    }

    if chosen.size == size { return chosen }
  }
}

// Whether the edits can be made, and the test then gives this verdict.
pub spec fn has_verdict<E>(
  record: Record,
  chosen: [Edit],
  accepts: fn(Record) -> Bool fails E | FieldError,
  verdict: Bool,
) -> Bool {
  opaque
  verdict_on(record, chosen, accepts) == verdict
}

// Only claims call this. It's ordinary code so that they hold even for a test that could panic.
fn verdict_on<E>(
  record: Record,
  chosen: [Edit],
  accepts: fn(Record) -> Bool fails E | FieldError,
) -> Bool? {
  answer = accepts(apply(record, chosen)) catch _ { return none }
  answer
}

// Whether the test accepts these edits, and refuses them with any one left out.
pub spec fn is_just_enough<E>(
  record: Record,
  chosen: [Edit],
  accepts: fn(Record) -> Bool fails E | FieldError,
) -> Bool {
  opaque
  has_verdict(record, chosen, accepts, true)
    and every at in 0..chosen.size { has_verdict(record, chosen.without(at), accepts, false) }
}

// Whether the test has really been run on the record that these edits make, and gave this verdict.
pub spec fn was_judged(record: Record, chosen: [Edit], verdict: Bool) -> Bool {
  any run_test(edited, _) returned answer {
    answer == verdict and apply(record, chosen) returns made and identical(edited, made)
  }
}
