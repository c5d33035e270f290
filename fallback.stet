// The second stage of a search, which spends the tests that the ordered search left on guesses.
//
// Guesses may miss an edit that would do by itself. So if there are tests enough, some are held
// back until there's a suggestion, to try each edit alone as a last resort.

import ./cheapest { are_cheapest, are_refused_alone, marked_stay_first, stay_cheapest }
import ./edits { Edit, Effort, are_among, effort_of }
import ./guesses { guess }
import ./limits { Limits, are_kept, is_within_limits }
import ./options { Options }
import ./promises {
  all_just_enough, all_made_from, no_lone_pass_beats_the_suggestions, was_accepted,
}
import ./records { FieldError, Record }
import ./suggestions { Suggestion, marked_come_first }
import ./trials {
  Budget, OutOfTests, has_passed, has_verdict, is_just_enough, no_lone_edit_passed,
  no_lone_pass_is_cheaper, passes, run_test,
}

// Returns how many tests the ordered search has to leave for last resorts: one for each edit,
// unless that's more than a quarter of them all.
pub fn tests_to_hold_back(open: [Edit], options: Options) -> Size {
  if open.size <= options.max_tests / 4 { open.size } else { 0 }
}

// Looks for a suggestion when the ordered search, which reached this effort, has found none.
pub fn first_guess<E>(
  record: Record,
  limits: Limits,
  open: [Edit],
  reached: Effort,
  options: Options,
  edit budget: Budget,
  accepts: fn(Record) -> Bool fails E | FieldError,
) -> Suggestion? fails E | FieldError {
  claim run_test.calls.size <= old budget.tests_left - budget.tests_left
  claim run_test.calls.size <= old budget.tests_left
  claim before run_test(edited, _) { is_within_limits(record, limits, edited) }
  claim if succeeds and result is some(first) {
    was_accepted(first.record) and all_made_from(record, limits, open, [first])
  }

  claim if succeeds and result is some(first) and has_verdict(record, limits, [], accepts, false) {
    all_just_enough(record, limits, [first], accepts)
  }

  claim if succeeds and result is some(first) {
    not first.is_cheapest and are_cheapest(record, limits, open, options.variety, [first], accepts)
  }

  claim if succeeds and result is some(first) { no_lone_pass_is_cheaper(first.effort) }
  claim if succeeds and result is none { no_lone_edit_passed() }
  claim if succeeds
      and result is none
      and 4 * open.size <= options.max_tests
      and open.size <= old budget.tests_left
      and are_refused_alone(record, limits, open, reached, accepts) {
    are_refused_alone(record, limits, open, none, accepts)
  }

  is_holding_back = tests_to_hold_back(open, options) > 0
  last_resorts = open.filter(each => {
    is_holding_back and each.effort >= reached and are_kept(record, limits, [each])
  })

  share = share_of(budget, options, found_count: 0)
  needed = guess(record, limits, open, _ => true, share, edit budget, accepts, last_resorts.size)
    else cheapest_alone(record, limits, last_resorts, edit budget, accepts)
  Suggestion.of(record, limits, try needed, is_cheapest: false)
}

// Adds guesses to the suggestions so far, until there are enough or one finds nothing.
pub fn add_guesses<E>(
  record: Record,
  limits: Limits,
  open: [Edit],
  options: Options,
  edit found: List<Suggestion>,
  edit budget: Budget,
  accepts: fn(Record) -> Bool fails E | FieldError,
) fails E | FieldError {
  claim run_test.calls.size <= old budget.tests_left - budget.tests_left
  claim run_test.calls.size <= old budget.tests_left
  claim before run_test(edited, _) { is_within_limits(record, limits, edited) }
  claim if options.variety.are_different(old found) { options.variety.are_different(found) }
  claim every suggestion in found {
    was_accepted(suggestion.record) or any earlier in old found { identical(earlier, suggestion) }
  }

  claim if all_made_from(record, limits, open, old found) {
    all_made_from(record, limits, open, found)
  }

  claim if has_verdict(record, limits, [], accepts, false)
      and all_just_enough(record, limits, old found, accepts) {
    all_just_enough(record, limits, found, accepts)
  }

  claim found.size <= max(old found.size, options.max_suggestions)
  spec are_marks_true = has_verdict(record, limits, [], accepts, false)
    and are_cheapest(record, limits, open, options.variety, old found, accepts)
    and marked_come_first(old found)
  claim if are_marks_true {
    are_cheapest(record, limits, open, options.variety, found, accepts) and marked_come_first(found)
  }

  claim found.size >= old found.size
  claim every at, earlier in old found { identical(found[at], earlier) }
  claim if succeeds { no_lone_pass_beats_the_suggestions(found) }

  while found.size < options.max_suggestions {
    // Every run so far has been paid for.
    invariant run_test.calls.size <= old budget.tests_left - budget.tests_left
    invariant no_lone_pass_beats_the_suggestions(found)

    needed = guess(
      record,
      limits,
      open,
      fields => options.variety.admits(found, fields),
      share_of(budget, options, found.size),
      edit budget,
      accepts,
    ) else return

    suggestion = Suggestion.of(record, limits, needed, is_cheapest: false)
    prove options.variety.may_follow(found, suggestion.edits)
    proof stay_cheapest(record, limits, open, options.variety, found, suggestion, accepts)
    proof marked_stay_first(record, limits, open, options.variety, found, suggestion, accepts)
    found.push(suggestion)
  }
}

// Shares the tests that are left among the suggestions that are missing. There may be far fewer
// than were asked for, so tests are only kept for a few more.
fn share_of(budget: Budget, options: Options, found_count: Size) -> Size {
  budget.tests_left / min(options.max_suggestions - found_count, 3 * (found_count + 1))
}

// Tries each edit by itself, cheapest first, and returns the first that passes as a set of one.
fn cheapest_alone<E>(
  record: Record,
  limits: Limits,
  edits: [Edit],
  edit budget: Budget,
  accepts: fn(Record) -> Bool fails E | FieldError,
) -> List<Edit>? fails E | FieldError {
  claim run_test.calls.size <= old budget.tests_left - budget.tests_left
  claim run_test.calls.size <= old budget.tests_left
  claim before run_test(edited, _) { is_within_limits(record, limits, edited) }
  claim if succeeds and result is some(found) { has_passed(record, limits, found) }
  claim if succeeds and result is some(found) { found.size == 1 and are_among(found, edits) }
  claim if succeeds and result is some(found) and has_verdict(record, limits, [], accepts, false) {
    is_just_enough(record, limits, found, accepts)
  }

  claim if succeeds and result is some(found) { no_lone_pass_is_cheaper(effort_of(found)) }
  claim if succeeds and result is none { no_lone_edit_passed() }
  claim if succeeds and result is none and edits.size <= old budget.tests_left {
    every each in edits { has_verdict(record, limits, [each], accepts, false) }
  }

  for each in edits.sorted_by(one => one.effort) {
    invariant run_test.calls.size <= old budget.tests_left - budget.tests_left

    alone: List<Edit> = [each]
    is_accepted = passes(record, limits, alone, edit budget, accepts) catch OutOfTests(_) {
      return none
    }

    if is_accepted { return alone }
  }

  none
}
