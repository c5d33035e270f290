// What "cheapest" and "impossible" mean, for the claims of `suggest`. None of this is compiled.

part proofs/cheapest

import ./edits {
  Edit, apply, are_among, are_compatible, are_consistent, effort_of, order_is_ignored,
}
import ./limits { Limits }
import ./records { FieldError, Record }
import ./suggestions { Suggestion, Variety, marked_come_first }
import ./trials { has_verdict }

// Whether the set could be suggested after the earlier ones, needless edits aside.
pub spec fn would_do<E>(
  record: Record,
  limits: Limits,
  open: [Edit],
  variety: Variety,
  earlier: [Suggestion],
  set: [Edit],
  accepts: fn(Record) -> Bool fails E | FieldError,
) -> Bool {
  opaque
  are_among(set, open)
    and are_compatible(set)
    and variety.may_follow(earlier, set)
    and has_verdict(record, limits, set, accepts, true)
}

// Whether nothing cheaper would do in place of any suggestion that's marked as the cheapest.
pub spec fn are_cheapest<E>(
  record: Record,
  limits: Limits,
  open: [Edit],
  variety: Variety,
  found: [Suggestion],
  accepts: fn(Record) -> Bool fails E | FieldError,
) -> Bool {
  opaque
  every at, suggestion in found {
    every set: List<Edit> {
      if suggestion.is_cheapest
          and would_do(record, limits, open, variety, found[..at], set, accepts) {
        suggestion.effort <= effort_of(set)
      }
    }
  }
}

pub spec fn are_all_there_is<E>(
  record: Record,
  limits: Limits,
  open: [Edit],
  variety: Variety,
  found: [Suggestion],
  accepts: fn(Record) -> Bool fails E | FieldError,
) -> Bool {
  every set: List<Edit> {
    not would_do(record, limits, open, variety, found, set, accepts)
  }
}

// Whether no open edit passes by itself, of those that take less than this effort if one is given.
pub spec fn are_refused_alone<E>(
  record: Record,
  limits: Limits,
  open: [Edit],
  below: Int?,
  accepts: fn(Record) -> Bool fails E | FieldError,
) -> Bool {
  opaque
  every each in open {
    below is some(effort) and each.effort >= effort
      or not has_verdict(record, limits, [each], accepts, true)
  }
}
