// A plan is a set of edits that the caller chose. These parts of trying one need no test.

import ./edits { Edit }
import ./suggestions { Suggestion }

// The answer is the first of these that applies.
pub type PlanOutcome =
  | not_allowed(Text)          // The field of the first edit that isn't open, or that clashes.
  | breaks_limits(List<Text>)  // The fields that end outside their limits, in the record's order.
  | already_accepted
  | refused
  | works(Suggestion)  // The plan, without any edits that it doesn't need.

// Returns the position of the first edit that isn't open, or that clashes with an earlier one.
pub fn first_not_allowed(open: [Edit], plan: [Edit]) -> Int? {
  for at, each in plan {
    if not open.has(each) or plan[..at].any(earlier => earlier.clashes_with(each)) { return at }
  }

  none
}

// Puts a plan in the order that the queue would give it, so that the caller's order can't decide
// which edits are dropped, or whether a sum overflows on the way.
pub fn in_search_order(open: [Edit], plan: [Edit]) -> List<Edit> {
  plan.sorted_by(each => (each.effort, open.find(each) else panic("the plan is allowed")))
}
