// The first stage of a search, which tries sets in order of effort. What it finds is the cheapest.

import ./cheapest {
  are_all_there_is, are_cheapest, are_refused_alone, lone_edits_would_do, marked_stay_first,
  refusal_stands, stay_cheapest, would_do,
}
import ./edits {
  Edit, Effort, are_among, are_compatible, are_consistent, are_within, edited_fields,
  part_is_no_dearer, total_effort,
}
import ./limits { Limits, are_kept, is_within_limits }
import ./options { Options }
import ./promises {
  all_just_enough, all_made_from, no_lone_pass_beats_the_suggestions, was_accepted,
}
import ./queue { Queue }
import ./records { FieldError, Record }
import ./suggestions { Suggestion, marked_come_first }
import ./trials { Budget, OutOfTests, has_verdict, passes, run_test, strip }

pub data Progress { found: List<Suggestion>, ending: Ending }

pub type Ending =
  | finished            // It has as many as were asked for, or else all that there are.
  | gave_up_at(Effort)  // The sets that take less effort than this have been dealt with.

// How many sets the ordered search may pass over for a limit, besides those that its runs of the
// test earn. It doesn't shrink with max_tests, since passing over is quick even if the test is
// slow.
const max_passed_over_in_order = 50_000

// It gives up once half of the tests are gone, or if it stalls.
pub fn search_in_order<E>(
  record: Record,
  limits: Limits,
  open: [Edit],
  options: Options,
  edit budget: Budget,
  accepts: fn(Record) -> Bool fails E | FieldError,
  held_back: Size,
) -> Progress fails E | FieldError {
  claim run_test.calls.size <= old budget.tests_left - budget.tests_left
  claim run_test.calls.size <= old budget.tests_left
  claim before run_test(edited, _) { is_within_limits(record, limits, edited) }
  claim budget.keeps_back(held_back, old budget)
  claim if succeeds { options.variety.are_different(result.found) }
  claim if succeeds { result.found.size <= options.max_suggestions }
  claim if succeeds {
    every suggestion in result.found { was_accepted(suggestion.record) and suggestion.is_cheapest }
  }

  claim if succeeds { all_made_from(record, limits, open, result.found) }
  claim if succeeds { no_lone_pass_beats_the_suggestions(result.found) }
  claim if succeeds and has_verdict(record, limits, [], accepts, false) {
    all_just_enough(record, limits, result.found, accepts)
  }

  spec is_sound = has_verdict(record, limits, [], accepts, false) and are_consistent(open)
  claim if succeeds and is_sound {
    are_cheapest(record, limits, open, options.variety, result.found, accepts)
      and marked_come_first(result.found)
  }

  claim if succeeds
      and is_sound
      and result.ending is :finished
      and result.found.size < options.max_suggestions {
    are_all_there_is(record, limits, open, options.variety, result.found, accepts)
  }

  claim if succeeds and is_sound and result.found.size == 0 {
    match result.ending {
      :finished => are_refused_alone(record, limits, open, none, accepts)
      :gave_up_at(effort) => are_refused_alone(record, limits, open, effort, accepts)
    }
  }

  at_start = budget
  var found = List<Suggestion>(), sets = Queue(record, limits, open)
  while found.size < options.max_suggestions {
    invariant sets.is_valid() and budget.keeps_back(held_back, old budget)
    invariant no_lone_pass_beats_the_suggestions(found)
    invariant every suggestion in found { suggestion.is_cheapest }
    invariant if is_sound {
      are_cheapest(record, limits, open, options.variety, found, accepts)
        and marked_come_first(found)
    }

    // Every set that would do is still in the queue, so the next that's accepted is the cheapest.
    invariant if is_sound {
      every set: List<Edit> {
        if would_do(record, limits, open, options.variety, found, set, accepts) {
          sets.is_ahead(set) and sets.leeway.covers(set)
        }
      }
    }

    proof lone_edits_would_do(record, limits, open, options.variety, found, accepts)
    chosen = sets.next(fields => options.variety.admits(found, fields)) else break
    must_stop = if are_kept(record, limits, chosen) {
      budget.tests_left <= options.max_tests / 2
    } else {
      budget.has_stalled(at_start, max_passed_over_in_order)
    }

    if must_stop {
      return Progress { found, ending: :gave_up_at(total_effort(chosen)) }
    }

    {
      if passes(record, limits, chosen, edit budget, accepts, held_back) {
        spec accepted = chosen

        // Its subsets came earlier, so this seldom drops anything. But it keeps the promise that
        // every edit is needed from resting on the queue's order.
        needed = strip(record, limits, chosen, edit budget, accepts, held_back)
        proof part_is_no_dearer(needed, accepted)
        suggestion = Suggestion.of(record, limits, needed, is_cheapest: true)
        prove are_within(suggestion.edits, edited_fields(accepted))
        prove options.variety.may_follow(found, suggestion.edits)
        proof stay_cheapest(record, limits, open, options.variety, found, suggestion, accepts)
        proof marked_stay_first(record, limits, open, options.variety, found, suggestion, accepts)
        prove if is_sound {
          would_do(record, limits, open, options.variety, found, suggestion.edits, accepts)
        }

        prove every set: List<Edit> {
          if are_among(accepted, set) { are_among(suggestion.edits, set) }
        }

        found.push(suggestion)
      } else {
        prove every set: List<Edit> {
          if is_sound
              and are_compatible(set)
              and are_among(chosen, set)
              and are_among(set, chosen) {
            not has_verdict(record, limits, set, accepts, true)
          }
        } by {
          refusal_stands(record, limits, chosen, set, accepts)
        }
      }
    } catch OutOfTests(_) {
      // An accepted set was lost while it was being stripped, so this vouches for no effort.
      return Progress { found, ending: :gave_up_at(0) }
    }
  }

  Progress { found, ending: :finished }
}
