// A plan is a set of edits that the caller chose. These parts of trying one need no test.

import ./edits {
  Edit, are_among, are_compatible, are_consistent, effects_of, is_result_of, last_set,
  same_is_added, same_is_set, total_added,
}
import ./limits { Limits, keeps_limits }
import ./records { Record }
import ./suggestions { Suggestion }

// The answer is the first of these that applies. A suggestion leaves out any edits of the plan
// that aren't needed.
pub type PlanOutcome =
  | not_allowed(Text)          // The field of the first edit that isn't open, or that clashes.
  | breaks_limits(List<Text>)  // The fields that end outside their limits, in the record's order.
  | already_accepted
  | refused
  | works(Suggestion)

// Returns the position of the first edit that isn't open, or that clashes with an earlier one.
pub fn first_not_allowed(open: [Edit], plan: [Edit]) -> Int? {
  claim (result is none) == is_allowed_plan(open, plan)
  claim if result is some(at) { is_first_not_allowed(open, plan, at) }

  for at, each in plan {
    invariant is_allowed_plan(open, plan[..at])

    if not open.has(each) or plan[..at].any(earlier => earlier.clashes_with(each)) { return at }
  }

  none
}

// Puts a plan in the order that the queue would give it, so that the caller's order can't decide
// which edits are dropped, or whether a sum overflows on the way.
pub fn in_search_order(open: [Edit], plan: [Edit]) -> List<Edit> {
  claim result.size == plan.size and are_among(result, plan) and are_among(plan, result)
  claim if are_compatible(plan) { are_compatible(result) }

  plan.sorted_by(each => (each.effort, open.find(each) else panic("the plan is allowed")))
}

// The claims are written in terms of these definitions, which are never compiled.

pub spec fn is_allowed_plan(open: [Edit], plan: [Edit]) -> Bool {
  are_among(plan, open) and are_compatible(plan)
}

pub spec fn is_first_not_allowed(open: [Edit], plan: [Edit], at: Int) -> Bool {
  0 <= at < plan.size
    and is_allowed_plan(open, plan[..at])
    and not is_allowed_plan(open, plan[..at + 1])
}

// Edits that go together keep the same limits, and make the same values, in any order.
pub proof fn order_changes_nothing(record: Record, limits: Limits, a: [Edit], b: [Edit]) {
  require are_compatible(a), are_compatible(b), are_consistent(a), are_among(a, b), are_among(b, a)
  claim keeps_limits(record, limits, a) == keeps_limits(record, limits, b)
  claim every edited: Record {
    is_result_of(record, effects_of(a), edited) == is_result_of(record, effects_of(b), edited)
  }

  prove every field, before in record.values {
    total_added(field, effects_of(a)) == total_added(field, effects_of(b))
      and last_set(field, before, effects_of(a)) == last_set(field, before, effects_of(b))
  } by {
    same_is_added(field, a, b)
    same_is_set(field, before, a, b)
  }
}
