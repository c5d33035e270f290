// Finds a good set of edits when there are too many cheaper ones to try them all.
//
// It tries the sets that proposals.stet draws. One that's accepted is eased off as far as the test
// allows, and stripped.

import ./edits {
  Edit, Effort, are_among, are_compatible, are_within, edited_fields, effort_of, is_by_effort,
  part_is_no_dearer, total_effort, without_clashes,
}
import ./ladders { Ladders, Way }
import ./leeway { within_reach }
import ./limits { Limits, are_kept, is_within_limits }
import ./proposals { Proposer }
import ./records { FieldError, Record }
import ./trials {
  Budget, OutOfTests, has_passed, has_verdict, is_best_alone, is_just_enough, none_passed_alone,
  none_passed_alone_below, passes, run_test, strip,
}
import ./wanted { adds_no_field, fits, is_among_wanted, stays_wanted, wanted_part }

// How many sets a guess may pass over for a limit, besides those that its runs of the test earn.
const patience = 5_000

// For how many tests it favors drastic sets that are fitted to the limits, which are slow to draw.
const early_tests = 1_000

// Returns the cheapest accepted set that it comes across, stripped. It stops improving one after
// about `share` tests, but spends the whole budget before it returns none, unless it stalls. Tests
// that are held back are released once it has a set to return.
pub fn guess<E>(
  record: Record,
  limits: Limits,
  open: [Edit],
  is_wanted: fn([Str]) -> Bool,
  share: Size,
  edit budget: Budget,
  accepts: fn(Record) -> Bool fails E | FieldError,
) -> List<Edit>? fails E | FieldError {
  claim run_test.calls.size <= old budget.tests_left - budget.tests_left
  claim run_test.calls.size <= old budget.tests_left
  claim before run_test(edited, _) { is_within_limits(record, limits, edited) }
  claim if succeeds and result is some(found) { has_passed(record, limits, found) }
  claim if succeeds and result is some(found) { is_among_wanted(found, is_wanted) }
  claim if succeeds and result is some(found) { are_among(found, open) and are_compatible(found) }
  claim if succeeds and result is some(found) and has_verdict(record, limits, [], accepts, false) {
    is_just_enough(record, limits, found, accepts)
  }

  claim if succeeds { is_unbeaten_alone(result) }
  claim if succeeds and result is none { budget.keeps_back(old budget) }

  usable = within_reach(record, limits, open.filter(each => fits([], each, is_wanted)))
  ladders = Ladders(record, usable)
  prove every ladder in ladders.all { are_among(ladder, open) }
  if ladders.all.is_empty() { return none }

  at_start = budget
  stop_at = budget.tests_left - share
  var best: List<Edit>? = none
  var proposer = Proposer(ladders, limits, is_wanted)
  {
    while (best is none or budget.tests_left > stop_at)
        and not budget.has_stalled(at_start, patience) {
      invariant run_test.calls.size <= old budget.tests_left - budget.tests_left
      invariant proposer.ladders.have(best else []) and are_compatible(best else [])
      invariant if best is some(rival) { is_among_wanted(rival, is_wanted) }
      invariant is_unbeaten_alone(best)
      invariant if best is none { budget.keeps_back(old budget) } else { budget.held_back == 0 }

      is_early = at_start.tests_left - budget.tests_left < early_tests
      var trial = proposer.next(best else [], is_early, is_wanted)

      // There's no use in finding a cheaper set that can't be stripped.
      if best is not none and trial.size > 1 and budget.tests_left <= trial.size { break }
      if trial.is_empty() {
        budget.passed_over += 1
      } else if passes(record, limits, trial, edit budget, accepts) {
        // Easing takes more tests than stripping, so the first find is made safe before it.
        if best is none {
          spec drastic = trial
          trial = strip(record, limits, trial, edit budget, accepts)
          proof stays_wanted(drastic, trial, is_wanted)
          best = copy trial
          budget.held_back = 0
          prove none_passed_alone_below(effort_of(trial))
        }

        spec accepted = trial
        eased = ease(record, limits, proposer.ladders, trial, edit budget, accepts)
        spec least = min(effort_of(eased), effort_of(best else []))
        prove if eased.size == 1 { effort_of(eased) == eased[0].effort }
        prove none_passed_alone_below(least)
        if best is some(rival) and total_effort(eased) < total_effort(rival) {
          spec cheaper = eased
          best = strip(record, limits, eased, edit budget, accepts)
          proof part_is_no_dearer(best else [], cheaper)
          prove if best is some(kept) and kept.size == 1 { effort_of(kept) == kept[0].effort }
          prove none_passed_alone_below(effort_of(best else []))
          prove adds_no_field(accepted, best else [])
          proof stays_wanted(accepted, best else [], is_wanted)
        }
      }
    }
  } catch OutOfTests(_) {}

  best
}

// Tries each edit by itself, cheapest first, and returns the first that passes as a set of one.
pub fn cheapest_alone<E>(
  record: Record,
  limits: Limits,
  edits: [Edit],
  edit budget: Budget,
  accepts: fn(Record) -> Bool fails E | FieldError,
) -> List<Edit>? fails E | FieldError {
  claim run_test.calls.size <= old budget.tests_left - budget.tests_left
  claim run_test.calls.size <= old budget.tests_left
  claim before run_test(edited, _) { is_within_limits(record, limits, edited) }
  claim if succeeds and result is some(found) { has_passed(record, limits, found) }
  claim if succeeds and result is some(found) { found.size == 1 and are_among(found, edits) }
  claim if succeeds and result is some(found) and has_verdict(record, limits, [], accepts, false) {
    is_just_enough(record, limits, found, accepts)
  }

  claim if succeeds { is_unbeaten_alone(result) }
  claim if succeeds
      and result is none
      and edits.size + old budget.held_back <= old budget.tests_left {
    every each in edits { has_verdict(record, limits, [each], accepts, false) }
  }

  for each in edits.sorted_by(one => one.effort) {
    invariant run_test.calls.size <= old budget.tests_left - budget.tests_left

    alone: List<Edit> = [each]
    is_accepted = passes(record, limits, alone, edit budget, accepts) catch OutOfTests(_) {
      return none
    }

    if is_accepted { return alone }
  }

  none
}

// Drops each edit of an accepted set, last first, or else swaps it for a cheaper one on its ladder.
// The bisection supposes that more effort helps more. Where that's wrong it only misses a saving,
// since nothing is kept that the test hasn't accepted. It stops while there are still tests enough
// to strip the set, or the whole saving would be lost.
fn ease<E>(
  record: Record,
  limits: Limits,
  ladders: Ladders,
  take chosen: List<Edit>,
  edit budget: Budget,
  accepts: fn(Record) -> Bool fails E | FieldError,
) -> List<Edit> fails E | FieldError | OutOfTests {
  claim run_test.calls.size <= old budget.tests_left - budget.tests_left
  claim run_test.calls.size <= old budget.tests_left
  claim before run_test(edited, _) { is_within_limits(record, limits, edited) }
  claim budget.held_back == old budget.held_back
  claim if old budget.held_back == 0 { never fails OutOfTests(_) }
  claim if succeeds and ladders.is_valid() { is_best_alone(result) }
  claim if succeeds and ladders.is_valid() and (old chosen).size == 1 {
    result.size == 1 and result[0].effort <= (old chosen)[0].effort
  }

  claim if succeeds { result == old chosen or has_passed(record, limits, result) }
  claim if succeeds and ladders.have(old chosen) { ladders.have(result) }
  claim if succeeds and are_compatible(old chosen) { are_compatible(result) }
  claim if succeeds and ladders.is_valid() { adds_no_field(old chosen, result) }
  claim if succeeds and has_verdict(record, limits, old chosen, accepts, true) {
    has_verdict(record, limits, result, accepts, true)
  }

  // If an edit has become needless, stripping takes a second pass. Tests are kept for that too, but
  // never more than half of those that could be spared.
  second_pass = min(chosen.size - 1, max(0, budget.tests_left - chosen.size) / 2)
  for at in reverse 0..chosen.size {
    invariant run_test.calls.size <= old budget.tests_left - budget.tests_left
    invariant if ladders.is_valid() { is_best_alone(chosen) }

    others = chosen[..at] + chosen[at + 1..]
    ladder = ladders.ladder_for(chosen[at])

    // Rung -1 stands for no edit. Most edits have no slack at all, so the next rung down goes
    // first.
    var low = if others.is_empty() { 0 } else { -1 }
    var high = ladder.partition_point(each => each.effort < chosen[at].effort), rung = high - 1
    while low < high {
      invariant if ladders.is_valid() and (old chosen).size == 1 {
        chosen.size == 1 and chosen[0].effort <= (old chosen)[0].effort
      }

      invariant low >= high or chosen.size == others.size + 1 and low <= rung < high
      invariant if others.is_empty() { low >= 0 and chosen.size == 1 }
      invariant if ladders.is_valid() and others.is_empty() {
        every lower in 0..high { ladder[lower].effort <= chosen[0].effort }
      }

      if budget.tests_left <= (if chosen.size > 1 { chosen.size + second_pass } else { 0 }) {
        return chosen
      }

      cheaper = if rung < 0 { others } else { others[..at] + [ladder[rung]] + others[at..] }
      if (rung < 0 or fits(others, ladder[rung], _ => true))
          and passes(record, limits, cheaper, edit budget, accepts) {
        chosen = cheaper
        high = rung
      } else {
        low = rung + 1
      }

      rung = (low + high).floor_div(2)
    }
  }

  chosen
}

// Whether no lone edit has passed, or else none that's cheaper than this set.
spec fn is_unbeaten_alone(best: List<Edit>?) -> Bool {
  if best is some(set) { none_passed_alone_below(effort_of(set)) } else { none_passed_alone() }
}
