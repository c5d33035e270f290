// What a search and a plan promise of their suggestions, for their claims. None of this is
// compiled.

import ./edits { Edit, apply, are_among, are_compatible, effects_of, is_result_of }
import ./limits { Limits, keeps_limits }
import ./records { FieldError, Record }
import ./suggestions { Suggestion, are_differences, are_needed_for }
import ./trials { is_just_enough, passes, run_test }

// Each suggestion has edits that were offered, go together and keep the limits, the record that
// they make, what that changes, the limits that need each edit, and their total.
pub spec fn all_made_from(
  record: Record,
  limits: Limits,
  offered: [Edit],
  found: [Suggestion],
) -> Bool {
  every suggestion in found {
    are_among(suggestion.edits, offered)
      and are_compatible(suggestion.edits)
      and keeps_limits(record, limits, suggestion.edits)
      and is_result_of(record, effects_of(suggestion.edits), suggestion.record)
      and are_differences(record, suggestion.record, suggestion.differences)
      and are_needed_for(record, limits, suggestion.edits, suggestion.needed_for)
      and suggestion.effort == suggestion.edits.sum(each => each.effort)
  }
}

pub spec fn all_just_enough<E>(
  record: Record,
  limits: Limits,
  found: [Suggestion],
  accepts: fn(Record) -> Bool fails E | FieldError,
) -> Bool {
  every suggestion in found {
    is_just_enough(record, limits, suggestion.edits, accepts)
      and apply(record, suggestion.edits) returns edited
      and identical(suggestion.record, edited)
  }
}

// Whether there's a suggestion that's no dearer for each edit that has passed by itself.
pub spec fn no_lone_pass_beats_the_suggestions(found: [Suggestion]) -> Bool {
  every passes(chosen: set) returned answer {
    if answer and set.size == 1 {
      any suggestion in found { suggestion.effort <= set[0].effort }
    }
  }
}

pub spec fn was_accepted(record: Record) -> Bool {
  any run_test(edited, _) returned answer { answer and identical(edited, record) }
}

// Whether the test has really been run on the record that the whole plan makes, with this verdict.
pub spec fn was_plan_judged(record: Record, plan: [Edit], verdict: Bool) -> Bool {
  any run_test(edited, _) returned answer {
    answer == verdict and is_result_of(record, effects_of(plan), edited)
  }
}
