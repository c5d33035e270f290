// Searches for low-effort edits to a record that would turn a refusal into an acceptance.
//
// This file is the package's interface. A search tries sets of edits in order of effort
// (ordered.stet), and if it has to give that up, it spends its other tests on guesses
// (fallback.stet).

pub module

import ./cheapest { are_all_there_is, are_cheapest, are_refused_alone }
import ./edits
import ./fallback { add_guesses, first_guess, tests_to_hold_back }
import ./limits as limiting {
  broken_by, broken_fields, is_within_limits, keeps_limits, result_is_within,
}
import ./options as choosing
import ./ordered { search_in_order }
import ./plans {
  first_not_allowed, in_search_order, is_allowed_plan, is_first_not_allowed, order_changes_nothing,
}
import ./promises {
  all_just_enough, all_made_from, no_lone_pass_beats_the_suggestions, was_accepted, was_plan_judged,
}
import ./records
import ./rules { open_edits_obey }
import ./suggestions { are_in_order }
import ./trials { Budget, OutOfTests, passes, run_test, strip }

pub type Record = records.Record
pub type Value = records.Value
pub type FieldError = records.FieldError
pub type Change = edits.Change
pub type Effect = edits.Effect
pub type Effort = edits.Effort
pub type Edit = edits.Edit
pub type Direction = rules.Direction
pub type Limit = limiting.Limit
pub type Rules = rules.Rules
pub type Suggestion = suggestions.Suggestion
pub type Difference = suggestions.Difference
pub type Variety = suggestions.Variety
pub type Outcome = suggestions.Outcome
pub type PlanOutcome = plans.PlanOutcome
pub type Count = choosing.Count
pub type Options = choosing.Options

// Looks for sets of edits that keep the limits and make `accepts` return true, and returns them
// cheapest first. If `accepts` fails, the search stops with that failure. Its type lists FieldError
// beside E, or else a caller couldn't catch one when its test reads fields.
pub fn suggest<E>(
  record: Record,
  allowed: Rules,
  accepts: fn(Record) -> Bool fails E | FieldError,
  options: Options = Options {},
) -> Outcome fails E | FieldError {
  spec limits = allowed.limits

  // These hold whatever the test does.
  claim run_test.calls.size <= options.max_tests
  claim before run_test(edited, _) { is_within_limits(record, limits, edited) }
  claim if succeeds {
    every suggestion in listed(result) { is_within_limits(record, limits, suggestion.record) }
  } by {
    result_is_within(record, limits, suggestion.edits, suggestion.record)
  }

  claim if succeeds { all_made_from(record, limits, allowed.edits, listed(result)) }
  claim if succeeds {
    every suggestion in listed(result) { was_accepted(suggestion.record) }
  }

  claim if succeeds { listed(result).size <= options.max_suggestions }
  claim if succeeds and result is :found(list) {
    list.size > 0 and every suggestion in list { suggestion.is_cheapest }
  }

  claim if succeeds { options.variety.are_different(listed(result)) }
  claim if succeeds {
    every suggestion in listed(result) { allowed.are_obeyed(record, suggestion.record) }
  } by {
    open_edits_obey(allowed, record, suggestion.edits, suggestion.record)
  }

  claim if succeeds { no_lone_pass_beats_the_suggestions(listed(result)) }

  // These are about a test whose verdict depends only on the record.
  claim if succeeds
      and not accepts(record)
      and 4 * allowed.open_to(record).size <= options.max_tests {
    listed(result).size > 0
      or are_refused_alone(record, limits, allowed.open_to(record), none, accepts)
  }

  claim if succeeds { (result is :already_accepted) == accepts(record) }
  claim if succeeds { all_just_enough(record, limits, listed(result), accepts) }
  claim if succeeds {
    every suggestion in listed(result) { accepts(suggestion.record) }
  }

  claim if succeeds {
    are_cheapest(record, limits, allowed.open_to(record), options.variety, listed(result), accepts)
  }

  claim if succeeds and not accepts(record) { are_in_order(listed(result)) }
  claim if succeeds
      and (result is :impossible
        or result is :found(list) and list.size < options.max_suggestions) {
    are_all_there_is(
      record,
      limits,
      allowed.open_to(record),
      options.variety,
      listed(result),
      accepts,
    )
  }

  open = allowed.open_edits(record)
  var budget = Budget { tests_left: options.max_tests }
  is_accepted = passes(record, allowed.limits, [], edit budget, accepts) catch OutOfTests(_) {
    panic("max_tests is at least 1")
  }

  if is_accepted { return :already_accepted }

  held_back = tests_to_hold_back(open, options)
  progress = search_in_order(record, allowed.limits, open, options, edit budget, accepts, held_back)
  var found = take progress.found
  match progress.ending {
    :finished => return if found.is_empty() { :impossible } else { :found(found) }
    :gave_up_at(effort) => if found.is_empty() {
      first = first_guess(record, allowed.limits, open, effort, options, edit budget, accepts)
      found.push(first else return :cut_short([]))
    }
  }

  add_guesses(record, allowed.limits, open, options, edit found, edit budget, accepts)
  :cut_short(options.variety.cheapest_first(found))
}

// Says what would come of a plan, which is some of the rules' edits in any order. No other edit is
// tried. If `accepts` fails, this stops with that failure.
pub fn try_plan<E>(
  record: Record,
  allowed: Rules,
  accepts: fn(Record) -> Bool fails E | FieldError,
  plan: [Edit],
) -> PlanOutcome fails E | FieldError {
  spec limits = allowed.limits
  spec is_allowed = is_allowed_plan(allowed.open_to(record), plan)
  spec is_sound = is_allowed and keeps_limits(record, limits, plan)

  // These hold whatever the test does.
  claim before run_test(edited, _) { is_sound and is_within_limits(record, limits, edited) }
  claim if succeeds {
    match result {
      :not_allowed(field) => not is_allowed and any at, each in plan {
        each.field == field and is_first_not_allowed(allowed.open_to(record), plan, at)
      }
      :breaks_limits(fields) =>
        is_allowed and not is_sound and fields == broken_by(record, limits, plan)
      :already_accepted | :refused | :works(_) => is_sound
    }
  }

  claim if succeeds and result is :already_accepted { was_accepted(record) }
  claim if succeeds and result is :refused { was_plan_judged(record, plan, false) }
  claim if succeeds and result is :works(_) { was_plan_judged(record, plan, true) }

  claim if succeeds and result is :works(suggestion) {
    all_made_from(record, limits, plan, [suggestion])
      and was_accepted(suggestion.record)
      and not suggestion.is_cheapest
  }

  claim if succeeds and result is :works(suggestion) {
    allowed.are_obeyed(record, suggestion.record)
      and is_within_limits(record, limits, suggestion.record)
  }

  // These are about a test whose verdict depends only on the record.
  claim if succeeds and is_sound { (result is :already_accepted) == accepts(record) }
  claim if succeeds and result is :works(suggestion) {
    all_just_enough(record, limits, [suggestion], accepts)
  }

  open = allowed.open_edits(record)
  if first_not_allowed(open, plan) is some(at) { return :not_allowed(plan[at].field) }

  broken = broken_fields(record, allowed.limits, plan)
  if not broken.is_empty() { return :breaks_limits(broken) }

  chosen = in_search_order(open, plan)

  // The limits were checked in the caller's order, and `passes` won't pass over it in this one.
  proof order_changes_nothing(record, limits, plan, chosen)
  prove is_sound and keeps_limits(record, limits, chosen)

  var budget = Budget { tests_left: Size.largest() }
  {
    if passes(record, allowed.limits, [], edit budget, accepts) { return :already_accepted }
    if chosen.is_empty() or not passes(record, allowed.limits, chosen, edit budget, accepts) {
      return :refused
    }

    // No suggestion has a needless edit, even one that the applicant thought of.
    needed = strip(record, allowed.limits, chosen, edit budget, accepts)
    suggestion = Suggestion.of(record, allowed.limits, needed, is_cheapest: false)
    proof open_edits_obey(allowed, record, suggestion.edits, suggestion.record)
    proof result_is_within(record, limits, suggestion.edits, suggestion.record)
    :works(suggestion)
  } catch OutOfTests(_) {
    panic("no plan takes 2^56 tests")
  }
}

// Returns the edits that add `amount` to a field once, twice, and so on up to `count` times. The
// effort, and the amounts that side effects add, are for one step and grow in proportion.
pub fn steps(
  field: Str,
  amount: Int,
  count: Size,
  effort: Effort,
  side_effects: [Effect] = [],
  label: Str = "",
) -> List<Edit> fails FieldError {
  step = Edit { field, change: :add(amount), effort, side_effects, label }
  List.filled_by(count, done => step.times(done + 1))
}

// The claims above are written in terms of this definition and those in promises.stet, which are
// never compiled.

pub spec fn listed(outcome: Outcome) -> [Suggestion] {
  match outcome {
    :found(list) | :cut_short(list) => list
    :already_accepted | :impossible => []
  }
}
