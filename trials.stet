// Runs the caller's test on edited records, within a budget, and strips needless edits by it.

import ./edits { Edit, apply, are_among, are_compatible }
import ./limits { Limits, are_kept, is_within_limits, keeps_limits, result_is_within }
import ./records { FieldError, Record }

pub data Budget { tests_left: Size, passed_over: Size = 0 }
pub data OutOfTests {}

// Passing over a set uses no tests, so they can't be what ends a search where most sets break a
// limit. It may pass over `patience` sets, and one more for each run, so that a long search that's
// getting somewhere goes on.
internal fn Budget.has_stalled(self, since: Budget, patience: Size) -> Bool {
  @passed_over - since.passed_over >= patience + (since.tests_left - @tests_left)
}

// Whether the edits keep the limits, and the test then accepts them. It won't run the last
// `held_back` tests of the budget.
pub fn passes<E>(
  record: Record,
  limits: Limits,
  chosen: [Edit],
  edit budget: Budget,
  accepts: fn(Record) -> Bool fails E | FieldError,
  held_back: Size = 0,
) -> Bool fails E | FieldError | OutOfTests {
  claim if succeeds { has_verdict(record, limits, chosen, accepts, result) }
  claim if succeeds and keeps_limits(record, limits, chosen) { was_judged(record, chosen, result) }
  claim if succeeds and result { has_passed(record, limits, chosen) }

  // Each run is paid for, and the budget holds at every run, even if the test then panics.
  claim run_test.calls.size <= old budget.tests_left - budget.tests_left
  claim run_test.calls.size <= old budget.tests_left
  claim before run_test(edited, _) { is_within_limits(record, limits, edited) }
  claim budget.keeps_back(held_back, old budget)
  claim if fails OutOfTests(_) { old budget.tests_left <= held_back }
  claim budget.tests_left >= old budget.tests_left - 1

  if not are_kept(record, limits, chosen) {
    budget.passed_over += 1
    return false
  }

  if budget.tests_left <= held_back { fail OutOfTests {} }
  budget.tests_left -= 1
  edited = apply(record, chosen)

  // The edits keep the limits, so the record that the test sees is within them.
  proof result_is_within(record, limits, chosen, edited)
  run_test(edited, accepts)
}

// This is the only place where the caller's test is run, so that claims can count the runs.
pub fn run_test<E>(edited: Record, accepts: fn(Record) -> Bool fails E | FieldError) -> Bool
    fails E | FieldError {
  accepts(edited)
}

// Drops edits from an accepted set, trying the last ones first, until each that's left is needed.
// The record itself has been refused, so a lone edit is needed without asking again.
pub fn strip<E>(
  record: Record,
  limits: Limits,
  take chosen: List<Edit>,
  edit budget: Budget,
  accepts: fn(Record) -> Bool fails E | FieldError,
  held_back: Size = 0,
) -> List<Edit> fails E | FieldError | OutOfTests {
  claim run_test.calls.size <= old budget.tests_left - budget.tests_left
  claim run_test.calls.size <= old budget.tests_left
  claim before run_test(edited, _) { is_within_limits(record, limits, edited) }
  claim budget.keeps_back(held_back, old budget)
  claim if (old chosen).size == 1 { succeeds }
  claim if succeeds { is_cheapest_lone_pass_if_any(result) } else { no_lone_edit_passed() }
  claim if succeeds { are_among(result, old chosen) }
  claim if succeeds and (old chosen).size > 0 { result.size > 0 }
  claim if succeeds { result == old chosen or has_passed(record, limits, result) }
  claim if succeeds and are_compatible(old chosen) { are_compatible(result) }
  claim if succeeds
      and has_verdict(record, limits, [], accepts, false)
      and has_verdict(record, limits, old chosen, accepts, true) {
    is_just_enough(record, limits, result, accepts)
  }

  // An edit may only have been needed to make up for one that's since been dropped. So each has to
  // be tried again after the last drop. Those before that one's place were tried in the same pass.
  var last_drop: Size = 0
  loop {
    invariant run_test.calls.size <= old budget.tests_left - budget.tests_left
    invariant budget.keeps_back(held_back, old budget) and is_cheapest_lone_pass_if_any(chosen)
    invariant last_drop <= chosen.size
    invariant every done in 0..last_drop {
      has_verdict(record, limits, chosen.without(done), accepts, false)
    }

    size = chosen.size
    for at in reverse 0..size {
      invariant run_test.calls.size <= old budget.tests_left - budget.tests_left
      invariant budget.keeps_back(held_back, old budget) and is_cheapest_lone_pass_if_any(chosen)
      invariant at <= chosen.size <= size
      invariant if has_verdict(record, limits, old chosen, accepts, true) {
        has_verdict(record, limits, chosen, accepts, true)
      }

      invariant last_drop <= chosen.size
      invariant every done in 0..chosen.size {
        if (if chosen.size == size {
          done < last_drop or done >= at
        } else {
          at <= done < last_drop
        }) {
          has_verdict(record, limits, chosen.without(done), accepts, false)
        }
      }

      if chosen.size == 1 or chosen.size == size and at < last_drop { return chosen }
      rest = chosen[..at] + chosen[at + 1..]
      if passes(record, limits, rest, edit budget, accepts, held_back) {
        (chosen, last_drop) = (rest, at)
      }
    }

    if chosen.size == size { return chosen }
  }
}

// Whether none of the tests that were held back has been run.
pub spec fn Budget.keeps_back(self, held_back: Int, before: Budget) -> Bool {
  @tests_left >= min(before.tests_left, held_back)
}

// A lone pass is a run of the test that was for one edit by itself, and accepted it. This is
// whether each so far has taken at least this much effort.
pub spec fn no_lone_pass_is_cheaper(effort: Int) -> Bool {
  every passes(chosen: set) returned answer {
    if answer and set.size == 1 { effort <= set[0].effort }
  }
}

pub spec fn no_lone_edit_passed() -> Bool {
  every passes(chosen: set) returned answer { not answer or set.size != 1 }
}

// If there's been any lone pass, this set is a lone edit too, and none of them was cheaper.
pub spec fn is_cheapest_lone_pass_if_any(chosen: [Edit]) -> Bool {
  if chosen.size == 1 { no_lone_pass_is_cheaper(chosen[0].effort) } else { no_lone_edit_passed() }
}

// Whether the edits can be made, and the test then gives this verdict. Edits that break a limit
// count as refused.
pub spec fn has_verdict<E>(
  record: Record,
  limits: Limits,
  chosen: [Edit],
  accepts: fn(Record) -> Bool fails E | FieldError,
  verdict: Bool,
) -> Bool {
  opaque
  if keeps_limits(record, limits, chosen) {
    verdict_on(record, chosen, accepts) == verdict
  } else {
    not verdict
  }
}

// Only claims call this. It's ordinary code so that they hold even for a test that could panic.
fn verdict_on<E>(
  record: Record,
  chosen: [Edit],
  accepts: fn(Record) -> Bool fails E | FieldError,
) -> Bool? {
  answer = accepts(apply(record, chosen)) catch _ { return none }
  answer
}

// Whether these edits pass, and with any one left out are refused or break a limit.
pub spec fn is_just_enough<E>(
  record: Record,
  limits: Limits,
  chosen: [Edit],
  accepts: fn(Record) -> Bool fails E | FieldError,
) -> Bool {
  opaque
  has_verdict(record, limits, chosen, accepts, true) and every at in 0..chosen.size {
    has_verdict(record, limits, chosen.without(at), accepts, false)
  }
}

// Whether the test has really been run on the record that these edits make, and gave this verdict.
pub spec fn was_judged(record: Record, chosen: [Edit], verdict: Bool) -> Bool {
  any run_test(edited, _) returned answer {
    answer == verdict and apply(record, chosen) returns made and identical(edited, made)
  }
}

pub spec fn has_passed(record: Record, limits: Limits, chosen: [Edit]) -> Bool {
  keeps_limits(record, limits, chosen) and was_judged(record, chosen, true)
}
