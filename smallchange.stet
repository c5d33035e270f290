// Searches for low-effort edits to a record that would turn a refusal into an acceptance.

pub module

import ./cheapest {
  are_all_there_is, are_cheapest, are_refused_alone, lone_edits_would_do, marked_stay_first,
  refusal_stands, stay_cheapest, would_do,
}
import ./edits {
  apply, are_among, are_compatible, are_consistent, are_within, edited_fields, effects_of,
  effort_of, is_result_of, part_is_no_dearer, total_effort,
}
import ./guesses { cheapest_alone, guess }
import ./limits as limiting {
  Limits, are_kept, broken_by, broken_fields, is_within_limits, keeps_limits, result_is_within,
}
import ./plans {
  first_not_allowed, in_search_order, is_allowed_plan, is_first_not_allowed, order_changes_nothing,
}
import ./queue { Queue }
import ./records
import ./rules { open_edits_obey }
import ./suggestions { are_differences, are_in_order, are_needed_for, marked_come_first }
import ./trials {
  Budget, OutOfTests, has_passed, has_verdict, is_just_enough, passes, run_test, strip,
}

pub type Record = records.Record
pub type Value = records.Value
pub type FieldError = records.FieldError
pub type Change = edits.Change
pub type Effect = edits.Effect
pub type Effort = edits.Effort
pub type Edit = edits.Edit
pub type Direction = rules.Direction
pub type Limit = limiting.Limit
pub type Rules = rules.Rules
pub type Suggestion = suggestions.Suggestion
pub type Difference = suggestions.Difference
pub type Variety = suggestions.Variety
pub type Outcome = suggestions.Outcome
pub type PlanOutcome = plans.PlanOutcome

pub type Count = Size where it >= 1

pub data Options {
  max_suggestions: Count = 3,
  variety: Variety = :separate,
  // How many times the test may be run. Sets are tried in order for the first half of those, and
  // if that isn't enough, the rest go on guesses.
  max_tests: Count = 100_000,
}

// How many sets the ordered search may pass over for a limit, besides those that its runs of the
// test earn. It doesn't shrink with max_tests, since passing over is quick even if the test is
// slow.
const patience = 50_000

// Looks for sets of edits that keep the limits and make `accepts` return true, and returns them
// cheapest first. If `accepts` fails, the search stops with that failure. Its type lists FieldError
// beside E, or else a caller couldn't catch one when its test reads fields.
pub fn suggest<E>(
  record: Record,
  allowed: Rules,
  accepts: fn(Record) -> Bool fails E | FieldError,
  options: Options = Options {},
) -> Outcome fails E | FieldError {
  spec limits = allowed.limits

  // These hold whatever the test does.
  claim run_test.calls.size <= options.max_tests
  claim before run_test(edited, _) { is_within_limits(record, limits, edited) }
  claim if succeeds {
    every suggestion in listed(result) { is_within_limits(record, limits, suggestion.record) }
  } by {
    result_is_within(record, limits, suggestion.edits, suggestion.record)
  }

  claim if succeeds { all_made_from(record, limits, allowed.edits, listed(result)) }
  claim if succeeds {
    every suggestion in listed(result) { was_accepted(suggestion.record) }
  }

  claim if succeeds { listed(result).size <= options.max_suggestions }
  claim if succeeds and result is :found(list) {
    list.size > 0 and every suggestion in list { suggestion.is_cheapest }
  }

  claim if succeeds { options.variety.are_different(listed(result)) }
  claim if succeeds {
    every suggestion in listed(result) { allowed.are_obeyed(record, suggestion.record) }
  } by {
    open_edits_obey(allowed, record, suggestion.edits, suggestion.record)
  }

  claim if succeeds { match_each_lone_pass(listed(result)) }

  // These are about a test whose verdict depends only on the record.
  claim if succeeds
      and not accepts(record)
      and 4 * allowed.open_to(record).size <= options.max_tests {
    listed(result).size > 0
      or are_refused_alone(record, limits, allowed.open_to(record), none, accepts)
  }

  claim if succeeds { (result is :already_accepted) == accepts(record) }
  claim if succeeds { all_just_enough(record, limits, listed(result), accepts) }
  claim if succeeds {
    every suggestion in listed(result) { accepts(suggestion.record) }
  }

  claim if succeeds {
    are_cheapest(record, limits, allowed.open_to(record), options.variety, listed(result), accepts)
  }

  claim if succeeds and not accepts(record) { are_in_order(listed(result)) }
  claim if succeeds
      and (result is :impossible
        or result is :found(list) and list.size < options.max_suggestions) {
    are_all_there_is(
      record,
      limits,
      allowed.open_to(record),
      options.variety,
      listed(result),
      accepts,
    )
  }

  open = allowed.open_edits(record)

  // If there are tests enough, one is held back for each edit, in case nothing else is found.
  held_back = if open.size <= options.max_tests / 4 { open.size } else { 0 }
  var budget = Budget { tests_left: options.max_tests }
  is_accepted = passes(record, allowed.limits, [], edit budget, accepts) catch OutOfTests(_) {
    panic("max_tests is at least 1")
  }

  if is_accepted { return :already_accepted }

  var found = List<Suggestion>(), reached: Effort = 0
  {
    reached = add_cheapest(
      record,
      allowed.limits,
      open,
      options,
      edit found,
      edit budget,
      accepts,
      held_back,
    ) else return if found.is_empty() { :impossible } else { :found(found) }
  } catch OutOfTests(_) {}

  prove if has_verdict(record, allowed.limits, [], accepts, false) and found.size == 0 {
    are_refused_alone(record, allowed.limits, open, reached, accepts)
  }

  prove held_back <= budget.tests_left
  add_guesses(
    record,
    allowed.limits,
    open,
    reached,
    options,
    edit found,
    edit budget,
    accepts,
    held_back,
  )
  prove if has_verdict(record, allowed.limits, [], accepts, false)
      and found.size == 0
      and 4 * open.size <= options.max_tests {
    are_refused_alone(record, allowed.limits, open, none, accepts)
  }

  :cut_short(options.variety.cheapest_first(found))
}

// Says what would come of a plan, which is some of the rules' edits in any order. No other edit is
// tried. If `accepts` fails, this stops with that failure.
pub fn try_plan<E>(
  record: Record,
  allowed: Rules,
  accepts: fn(Record) -> Bool fails E | FieldError,
  plan: [Edit],
) -> PlanOutcome fails E | FieldError {
  spec limits = allowed.limits
  spec is_allowed = is_allowed_plan(allowed.open_to(record), plan)
  spec is_sound = is_allowed and keeps_limits(record, limits, plan)

  // These hold whatever the test does.
  claim before run_test(edited, _) { is_sound and is_within_limits(record, limits, edited) }
  claim if succeeds {
    match result {
      :not_allowed(field) => not is_allowed and any at, each in plan {
        each.field == field and is_first_not_allowed(allowed.open_to(record), plan, at)
      }
      :breaks_limits(fields) =>
        is_allowed and not is_sound and fields == broken_by(record, limits, plan)
      :already_accepted | :refused | :works(_) => is_sound
    }
  }

  claim if succeeds and result is :already_accepted { was_accepted(record) }
  claim if succeeds and result is :refused { was_plan_judged(record, plan, false) }
  claim if succeeds and result is :works(_) { was_plan_judged(record, plan, true) }

  claim if succeeds and result is :works(suggestion) {
    all_made_from(record, limits, plan, [suggestion])
      and was_accepted(suggestion.record)
      and not suggestion.is_cheapest
  }

  claim if succeeds and result is :works(suggestion) {
    allowed.are_obeyed(record, suggestion.record)
      and is_within_limits(record, limits, suggestion.record)
  }

  // These are about a test whose verdict depends only on the record.
  claim if succeeds and is_sound { (result is :already_accepted) == accepts(record) }
  claim if succeeds and result is :works(suggestion) {
    all_just_enough(record, limits, [suggestion], accepts)
  }

  open = allowed.open_edits(record)
  if first_not_allowed(open, plan) is some(at) { return :not_allowed(plan[at].field) }

  broken = broken_fields(record, allowed.limits, plan)
  if not broken.is_empty() { return :breaks_limits(broken) }

  chosen = in_search_order(open, plan)

  // The limits were checked in the caller's order, and `passes` won't pass over it in this one.
  proof order_changes_nothing(record, limits, plan, chosen)
  prove is_sound and keeps_limits(record, limits, chosen)

  var budget = Budget { tests_left: Size.largest() }
  {
    if passes(record, allowed.limits, [], edit budget, accepts) { return :already_accepted }
    if chosen.is_empty() or not passes(record, allowed.limits, chosen, edit budget, accepts) {
      return :refused
    }

    // No suggestion has a needless edit, even one that the applicant thought of.
    needed = strip(record, allowed.limits, chosen, edit budget, accepts)
    suggestion = Suggestion.of(record, allowed.limits, needed, is_cheapest: false)
    proof open_edits_obey(allowed, record, suggestion.edits, suggestion.record)
    proof result_is_within(record, limits, suggestion.edits, suggestion.record)
    :works(suggestion)
  } catch OutOfTests(_) {
    panic("no plan takes 2^56 tests")
  }
}

// Returns the edits that add `amount` to a field once, twice, and so on up to `count` times. The
// effort, and the amounts that side effects add, are for one step and grow in proportion.
pub fn steps(
  field: Str,
  amount: Int,
  count: Size,
  effort: Effort,
  side_effects: [Effect] = [],
  label: Str = "",
) -> List<Edit> fails FieldError {
  step = Edit { field, change: :add(amount), effort, side_effects, label }
  List.filled_by(count, done => step.times(done + 1))
}

// Tries sets in order of effort, and returns none when it's done. If half of the tests are gone
// before that, or it stalls, it returns the effort that it has reached.
fn add_cheapest<E>(
  record: Record,
  limits: Limits,
  open: [Edit],
  options: Options,
  edit found: List<Suggestion>,
  edit budget: Budget,
  accepts: fn(Record) -> Bool fails E | FieldError,
  held_back: Size,
) -> Effort? fails E | FieldError | OutOfTests {
  claim run_test.calls.size <= old budget.tests_left - budget.tests_left
  claim run_test.calls.size <= old budget.tests_left
  claim before run_test(edited, _) { is_within_limits(record, limits, edited) }
  claim if options.variety.are_different(old found) { options.variety.are_different(found) }
  claim every suggestion in found {
    was_accepted(suggestion.record) or any earlier in old found { identical(earlier, suggestion) }
  }

  claim if all_made_from(record, limits, open, old found) {
    all_made_from(record, limits, open, found)
  }

  claim if has_verdict(record, limits, [], accepts, false)
      and all_just_enough(record, limits, old found, accepts) {
    all_just_enough(record, limits, found, accepts)
  }

  spec is_fresh = (old found).size == 0
    and has_verdict(record, limits, [], accepts, false)
    and are_consistent(open)
  claim found.size <= max(old found.size, options.max_suggestions)
  claim if (old found).size == 0 {
    every suggestion in found { suggestion.is_cheapest }
  }

  claim if is_fresh {
    are_cheapest(record, limits, open, options.variety, found, accepts) and marked_come_first(found)
  }

  claim if is_fresh and succeeds and result is none and found.size < options.max_suggestions {
    are_all_there_is(record, limits, open, options.variety, found, accepts)
  }

  claim budget.keeps_back(held_back, old budget)
  claim if succeeds or fails OutOfTests(_) { match_each_lone_pass(found) }
  claim if is_fresh and succeeds and found.size == 0 {
    are_refused_alone(record, limits, open, result, accepts)
  }

  at_start = budget
  var sets = Queue(record, limits, open)
  while found.size < options.max_suggestions {
    invariant sets.is_valid() and budget.keeps_back(held_back, old budget)
    invariant match_each_lone_pass(found)
    invariant if (old found).size == 0 {
      every suggestion in found { suggestion.is_cheapest }
    }

    invariant if is_fresh {
      are_cheapest(record, limits, open, options.variety, found, accepts)
        and marked_come_first(found)
    }

    // Every set that would do is still in the queue, so the next that's accepted is the cheapest.
    invariant if is_fresh {
      every set: List<Edit> {
        if would_do(record, limits, open, options.variety, found, set, accepts) {
          sets.is_ahead(set) and sets.leeway.covers(set)
        }
      }
    }

    proof lone_edits_would_do(record, limits, open, options.variety, found, accepts)
    chosen = sets.next(fields => options.variety.admits(found, fields)) else break
    must_stop = if are_kept(record, limits, chosen) {
      budget.tests_left <= options.max_tests / 2
    } else {
      budget.has_stalled(at_start, patience)
    }

    if must_stop { return total_effort(chosen) }
    if passes(record, limits, chosen, edit budget, accepts, held_back) {
      spec accepted = chosen

      // Its subsets came earlier, so this seldom drops anything. But it keeps the promise that
      // every edit is needed from resting on the queue's order.
      needed = strip(record, limits, chosen, edit budget, accepts, held_back)
      proof part_is_no_dearer(needed, accepted)
      suggestion = Suggestion.of(record, limits, needed, is_cheapest: true)
      prove are_within(suggestion.edits, edited_fields(accepted))
      prove options.variety.may_follow(found, suggestion.edits)
      proof stay_cheapest(record, limits, open, options.variety, found, suggestion, accepts)
      proof marked_stay_first(record, limits, open, options.variety, found, suggestion, accepts)
      prove if is_fresh {
        would_do(record, limits, open, options.variety, found, suggestion.edits, accepts)
      }

      prove every set: List<Edit> {
        if are_among(accepted, set) { are_among(suggestion.edits, set) }
      }

      found.push(suggestion)
    } else {
      prove every set: List<Edit> {
        if is_fresh and are_compatible(set) and are_among(chosen, set) and are_among(set, chosen) {
          not has_verdict(record, limits, set, accepts, true)
        }
      } by {
        refusal_stands(record, limits, chosen, set, accepts)
      }
    }
  }

  none
}

// Shares the tests that are left among the suggestions that are still missing. If there would be no
// suggestion at all, the held-back tests go on lone edits that the ordered search didn't reach.
fn add_guesses<E>(
  record: Record,
  limits: Limits,
  open: [Edit],
  reached: Effort,
  options: Options,
  edit found: List<Suggestion>,
  edit budget: Budget,
  accepts: fn(Record) -> Bool fails E | FieldError,
  held_back: Size,
) fails E | FieldError {
  claim if options.variety.are_different(old found) { options.variety.are_different(found) }
  claim run_test.calls.size <= old budget.tests_left - budget.tests_left
  claim run_test.calls.size <= old budget.tests_left
  claim before run_test(edited, _) { is_within_limits(record, limits, edited) }
  claim every suggestion in found {
    was_accepted(suggestion.record) or any earlier in old found { identical(earlier, suggestion) }
  }

  claim if all_made_from(record, limits, open, old found) {
    all_made_from(record, limits, open, found)
  }

  claim if has_verdict(record, limits, [], accepts, false)
      and all_just_enough(record, limits, old found, accepts) {
    all_just_enough(record, limits, found, accepts)
  }

  claim found.size <= max(old found.size, options.max_suggestions)
  spec is_tidy = has_verdict(record, limits, [], accepts, false)
    and are_cheapest(record, limits, open, options.variety, old found, accepts)
    and marked_come_first(old found)
  claim if is_tidy {
    are_cheapest(record, limits, open, options.variety, found, accepts) and marked_come_first(found)
  }

  claim found.size >= old found.size
  claim every at, earlier in old found { identical(found[at], earlier) }
  claim if succeeds { match_each_lone_pass(found) }
  claim if succeeds
      and found.size == 0
      and open.size <= min(held_back, old budget.tests_left)
      and are_refused_alone(record, limits, open, reached, accepts) {
    are_refused_alone(record, limits, open, none, accepts)
  }

  is_holding_back = found.is_empty() and held_back > 0
  last_resorts = open.filter(each => {
    is_holding_back and each.effort >= reached and are_kept(record, limits, [each])
  })

  while found.size < options.max_suggestions {
    // Every run so far has been paid for.
    invariant run_test.calls.size <= old budget.tests_left - budget.tests_left
    invariant match_each_lone_pass(found)
    invariant if found.size == 0 { budget.tests_left == old budget.tests_left }

    // There may be far fewer than were asked for, so tests are only kept back for a few more.
    share = budget.tests_left / min(options.max_suggestions - found.size, 3 * (found.size + 1))
    var guessed = guess(
      record,
      limits,
      open,
      fields => options.variety.admits(found, fields),
      share,
      edit budget,
      accepts,
      held_back: if found.is_empty() { last_resorts.size } else { 0 },
    )

    if guessed is none and found.is_empty() {
      guessed = cheapest_alone(record, limits, last_resorts, edit budget, accepts)
    }

    needed = guessed else return
    suggestion = Suggestion.of(record, limits, needed, is_cheapest: false)
    prove options.variety.may_follow(found, suggestion.edits)
    proof stay_cheapest(record, limits, open, options.variety, found, suggestion, accepts)
    proof marked_stay_first(record, limits, open, options.variety, found, suggestion, accepts)
    found.push(suggestion)
  }
}

// The claims above are written in terms of these definitions, which are never compiled.

pub spec fn listed(outcome: Outcome) -> [Suggestion] {
  match outcome {
    :found(list) | :cut_short(list) => list
    :already_accepted | :impossible => []
  }
}

// Each suggestion has edits that were offered, go together and keep the limits, the record that
// they make, what that changes, the limits that need each edit, and their total.
pub spec fn all_made_from(
  record: Record,
  limits: Limits,
  offered: [Edit],
  found: [Suggestion],
) -> Bool {
  every suggestion in found {
    are_among(suggestion.edits, offered)
      and are_compatible(suggestion.edits)
      and keeps_limits(record, limits, suggestion.edits)
      and is_result_of(record, effects_of(suggestion.edits), suggestion.record)
      and are_differences(record, suggestion.record, suggestion.differences)
      and are_needed_for(record, limits, suggestion.edits, suggestion.needed_for)
      and suggestion.effort == suggestion.edits.sum(each => each.effort)
  }
}

pub spec fn all_just_enough<E>(
  record: Record,
  limits: Limits,
  found: [Suggestion],
  accepts: fn(Record) -> Bool fails E | FieldError,
) -> Bool {
  every suggestion in found {
    is_just_enough(record, limits, suggestion.edits, accepts)
      and apply(record, suggestion.edits) returns edited
      and identical(suggestion.record, edited)
  }
}

// Whether each lone edit that has passed has a suggestion that's no dearer.
pub spec fn match_each_lone_pass(found: [Suggestion]) -> Bool {
  every passes(chosen: set) returned answer {
    if answer and set.size == 1 {
      any suggestion in found { suggestion.effort <= set[0].effort }
    }
  }
}

pub spec fn was_accepted(record: Record) -> Bool {
  any run_test(edited, _) returned answer { answer and identical(edited, record) }
}

// Whether the test has really been run on the record that the whole plan makes, with this verdict.
pub spec fn was_plan_judged(record: Record, plan: [Edit], verdict: Bool) -> Bool {
  any run_test(edited, _) returned answer {
    answer == verdict and is_result_of(record, effects_of(plan), edited)
  }
}
