// Finds a good set of edits when there are too many cheaper ones to try them all.
//
// It tries the sets that proposals.stet draws. One that's accepted is eased off as far as the test
// allows, and stripped.

import ./edits { Edit, are_among, are_compatible, effort_of, part_is_no_dearer, total_effort }
import ./ladders { Ladders }
import ./leeway { within_reach }
import ./limits { Limits, is_within_limits }
import ./proposals { Proposer, is_proposal }
import ./records { FieldError, Record }
import ./trials {
  Budget, OutOfTests, has_passed, has_verdict, is_cheapest_lone_pass_if_any, is_just_enough,
  no_lone_edit_passed, no_lone_pass_is_cheaper, passes, run_test, strip,
}
import ./wanted { adds_no_field, fits, is_among_wanted, stays_wanted }

// How many sets a guess may pass over for a limit, besides those that its runs of the test earn.
const max_passed_over_per_guess = 5_000

// For how many tests it favors drastic sets that are fitted to the limits, which are slow to draw.
const early_tests = 1_000

// Returns the cheapest accepted set that it comes across, stripped. It stops improving one after
// about `share` tests. Until it has one, it may spend all but `held_back` tests of the budget.
pub fn guess<E>(
  record: Record,
  limits: Limits,
  open: [Edit],
  is_wanted: fn([Str]) -> Bool,
  share: Size,
  edit budget: Budget,
  accepts: fn(Record) -> Bool fails E | FieldError,
  held_back: Size = 0,
) -> List<Edit>? fails E | FieldError {
  claim run_test.calls.size <= old budget.tests_left - budget.tests_left
  claim run_test.calls.size <= old budget.tests_left
  claim before run_test(edited, _) { is_within_limits(record, limits, edited) }
  claim if succeeds and result is some(found) { has_passed(record, limits, found) }
  claim if succeeds and result is some(found) { is_among_wanted(found, is_wanted) }
  claim if succeeds and result is some(found) { are_among(found, open) and are_compatible(found) }
  claim if succeeds and result is some(found) and has_verdict(record, limits, [], accepts, false) {
    is_just_enough(record, limits, found, accepts)
  }

  claim if succeeds and result is some(found) { no_lone_pass_is_cheaper(effort_of(found)) }
  claim if succeeds and result is none {
    no_lone_edit_passed() and budget.keeps_back(held_back, old budget)
  }

  usable = within_reach(record, limits, open.filter(each => fits([], each, is_wanted)))
  if usable.is_empty() { return none }

  at_start = budget
  var proposer = Proposer(Ladders(record, usable), limits, is_wanted)
  prove every ladder in proposer.ladders.all { are_among(ladder, open) }
  first = try find_any(record, limits, edit proposer, is_wanted, edit budget, accepts, held_back)
  improved(record, limits, first, edit proposer, is_wanted, at_start, share, edit budget, accepts)
}

// Returns the first proposal that's accepted, or none if it stalls or runs out of tests. The set is
// stripped, so that it's fit to suggest even if no tests are left to improve it.
fn find_any<E>(
  record: Record,
  limits: Limits,
  edit proposer: Proposer,
  is_wanted: fn([Str]) -> Bool,
  edit budget: Budget,
  accepts: fn(Record) -> Bool fails E | FieldError,
  held_back: Size,
) -> List<Edit>? fails E | FieldError {
  claim run_test.calls.size <= old budget.tests_left - budget.tests_left
  claim run_test.calls.size <= old budget.tests_left
  claim before run_test(edited, _) { is_within_limits(record, limits, edited) }
  claim budget.keeps_back(held_back, old budget)
  claim identical(proposer.ladders, old proposer.ladders)
  claim if (old proposer).is_valid(is_wanted) { proposer.is_valid(is_wanted) }
  claim if succeeds and result is some(found) { has_passed(record, limits, found) }
  claim if succeeds and result is some(found) and has_verdict(record, limits, [], accepts, false) {
    is_just_enough(record, limits, found, accepts)
  }

  claim if succeeds and result is some(found) and (old proposer).is_valid(is_wanted) {
    is_proposal(found, proposer.ladders, is_wanted)
  }

  claim if succeeds and result is some(found) { no_lone_pass_is_cheaper(effort_of(found)) }
  claim if succeeds and result is none { no_lone_edit_passed() }

  at_start = budget
  {
    while not budget.has_stalled(at_start, max_passed_over_per_guess) {
      invariant run_test.calls.size <= old budget.tests_left - budget.tests_left
      invariant budget.keeps_back(held_back, old budget) and no_lone_edit_passed()
      invariant identical(proposer.ladders, old proposer.ladders)
      invariant if (old proposer).is_valid(is_wanted) { proposer.is_valid(is_wanted) }

      is_early = at_start.tests_left - budget.tests_left < early_tests
      trial = proposer.next([], is_early, is_wanted)
      if trial.is_empty() {
        budget.passed_over += 1
      } else if passes(record, limits, trial, edit budget, accepts, held_back) {
        spec accepted = trial
        needed = strip(record, limits, trial, edit budget, accepts, held_back)
        proof stays_wanted(accepted, needed, is_wanted)
        return needed
      }
    }
  } catch OutOfTests(_) {}

  none
}

// Eases off the first set, and then tries trades on the best so far, until the guess has stalled or
// has had its share of the tests.
fn improved<E>(
  record: Record,
  limits: Limits,
  first: [Edit],
  edit proposer: Proposer,
  is_wanted: fn([Str]) -> Bool,
  at_start: Budget,
  share: Size,
  edit budget: Budget,
  accepts: fn(Record) -> Bool fails E | FieldError,
) -> List<Edit> fails E | FieldError {
  claim run_test.calls.size <= old budget.tests_left - budget.tests_left
  claim run_test.calls.size <= old budget.tests_left
  claim before run_test(edited, _) { is_within_limits(record, limits, edited) }
  claim identical(proposer.ladders, old proposer.ladders)
  claim if succeeds { result == first or has_passed(record, limits, result) }

  spec is_sound =
    (old proposer).is_valid(is_wanted) and is_proposal(first, old proposer.ladders, is_wanted)
  claim if succeeds and is_sound { is_proposal(result, proposer.ladders, is_wanted) }
  claim if succeeds and is_sound {
    effort_of(result) <= effort_of(first) and no_lone_pass_is_cheaper(effort_of(result))
  }

  spec is_stripped = has_verdict(record, limits, [], accepts, false)
    and is_just_enough(record, limits, first, accepts)
  claim if succeeds and is_stripped { is_just_enough(record, limits, result, accepts) }

  var best = copy first
  keep_if_cheaper(record, limits, proposer.ladders, first, edit best, edit budget, accepts)
  proof stays_wanted(first, best, is_wanted)
  while at_start.tests_left - budget.tests_left < share
      and not budget.has_stalled(at_start, max_passed_over_per_guess) {
    invariant if is_sound {
      proposer.is_valid(is_wanted) and is_proposal(best, proposer.ladders, is_wanted)
    }

    // The best only gets cheaper, and no lone edit that has passed beats it.
    invariant if is_sound {
      effort_of(best) <= effort_of(first) and no_lone_pass_is_cheaper(effort_of(best))
    }

    trial = proposer.next(best, is_early: false, is_wanted: is_wanted)

    // There's no use in finding a cheaper set that can't be stripped.
    if trial.size > 1 and budget.tests_left <= trial.size { break }
    if trial.is_empty() {
      budget.passed_over += 1
    } else if (passes(record, limits, trial, edit budget, accepts) catch OutOfTests(_) { break }) {
      spec accepted = trial
      keep_if_cheaper(record, limits, proposer.ladders, trial, edit best, edit budget, accepts)
      proof stays_wanted(accepted, best, is_wanted)
    }
  }

  best
}

// Eases off an accepted set. If it's then cheaper than the best, and there are tests enough to
// strip it, it takes the best one's place.
fn keep_if_cheaper<E>(
  record: Record,
  limits: Limits,
  ladders: Ladders,
  take accepted: List<Edit>,
  edit best: List<Edit>,
  edit budget: Budget,
  accepts: fn(Record) -> Bool fails E | FieldError,
) fails E | FieldError {
  claim run_test.calls.size <= old budget.tests_left - budget.tests_left
  claim run_test.calls.size <= old budget.tests_left
  claim before run_test(edited, _) { is_within_limits(record, limits, edited) }
  claim if succeeds {
    best == old best or best == old accepted or has_passed(record, limits, best)
  }

  claim if succeeds
      and has_verdict(record, limits, [], accepts, false)
      and has_verdict(record, limits, old accepted, accepts, true) {
    best == old best or is_just_enough(record, limits, best, accepts)
  }

  spec is_sound = ladders.is_valid() and ladders.have(old accepted) and are_compatible(old accepted)
  claim if succeeds and is_sound {
    best == old best
      or ladders.have(best) and are_compatible(best) and adds_no_field(old accepted, best)
  }

  claim if succeeds and is_sound { effort_of(best) <= effort_of(old best) }
  claim if succeeds and is_sound { no_lone_pass_is_cheaper(effort_of(best)) }
  claim if succeeds and is_sound and (old accepted).size == 1 {
    effort_of(best) <= (old accepted)[0].effort
  }

  {
    eased = ease(record, limits, ladders, accepted, edit budget, accepts)
    if total_effort(eased) < total_effort(best) {
      spec cheaper = eased
      best = strip(record, limits, eased, edit budget, accepts)
      proof if is_sound { part_is_no_dearer(best, cheaper) }
    }
  } catch OutOfTests(_) {}
}

// Drops each edit of an accepted set, last first, or else swaps it for a cheaper one on its ladder.
// The bisection supposes that more effort helps more. Where that's wrong it only misses a saving,
// since nothing is kept that the test hasn't accepted. It stops while there are still tests enough
// to strip the set, or the whole saving would be lost.
fn ease<E>(
  record: Record,
  limits: Limits,
  ladders: Ladders,
  take chosen: List<Edit>,
  edit budget: Budget,
  accepts: fn(Record) -> Bool fails E | FieldError,
) -> List<Edit> fails E | FieldError | OutOfTests {
  claim run_test.calls.size <= old budget.tests_left - budget.tests_left
  claim run_test.calls.size <= old budget.tests_left
  claim before run_test(edited, _) { is_within_limits(record, limits, edited) }
  claim never fails OutOfTests(_)
  claim if succeeds and ladders.is_valid() { is_cheapest_lone_pass_if_any(result) }
  claim if succeeds and ladders.is_valid() and (old chosen).size == 1 {
    result.size == 1 and result[0].effort <= (old chosen)[0].effort
  }

  claim if succeeds { result == old chosen or has_passed(record, limits, result) }
  claim if succeeds and ladders.have(old chosen) { ladders.have(result) }
  claim if succeeds and are_compatible(old chosen) { are_compatible(result) }
  claim if succeeds and ladders.is_valid() { adds_no_field(old chosen, result) }
  claim if succeeds and has_verdict(record, limits, old chosen, accepts, true) {
    has_verdict(record, limits, result, accepts, true)
  }

  // If an edit has become needless, stripping takes a second pass. Tests are kept for that too, but
  // never more than half of those that could be spared.
  second_pass = min(chosen.size - 1, max(0, budget.tests_left - chosen.size) / 2)
  for at in reverse 0..chosen.size {
    invariant run_test.calls.size <= old budget.tests_left - budget.tests_left

    others = chosen[..at] + chosen[at + 1..]
    ladder = ladders.ladder_for(chosen[at])

    // Rung -1 stands for no edit. Most edits have no slack at all, so the next rung down goes
    // first.
    var low = if others.is_empty() { 0 } else { -1 }
    var high = ladder.partition_point(each => each.effort < chosen[at].effort), rung = high - 1
    while low < high {
      invariant low >= high or chosen.size == others.size + 1 and low <= rung < high
      invariant if others.is_empty() { low >= 0 and chosen.size == 1 }
      invariant if ladders.is_valid() and others.is_empty() {
        every lower in 0..high { ladder[lower].effort <= chosen[0].effort }
      }

      if budget.tests_left <= (if chosen.size > 1 { chosen.size + second_pass } else { 0 }) {
        return chosen
      }

      cheaper = if rung < 0 { others } else { others[..at] + [ladder[rung]] + others[at..] }
      if (rung < 0 or fits(others, ladder[rung], _ => true))
          and passes(record, limits, cheaper, edit budget, accepts) {
        chosen = cheaper
        high = rung
      } else {
        low = rung + 1
      }

      rung = (low + high).floor_div(2)
    }
  }

  chosen
}
