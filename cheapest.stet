// What "cheapest" and "impossible" mean, for the claims of `suggest`. None of this is compiled.

import ./edits {
  Edit, apply, are_among, are_compatible, are_consistent, effort_of, order_is_ignored,
}
import ./records { FieldError, Record }
import ./suggestions { Suggestion, Variety, marked_come_first }
import ./trials { has_verdict }

// Whether the set could be suggested after the earlier ones, needless edits aside.
pub spec fn would_do<E>(
  record: Record,
  open: [Edit],
  variety: Variety,
  earlier: [Suggestion],
  set: [Edit],
  accepts: fn(Record) -> Bool fails E | FieldError,
) -> Bool {
  opaque
  are_among(set, open)
    and are_compatible(set)
    and variety.may_follow(earlier, set)
    and has_verdict(record, set, accepts, true)
}

// Whether nothing cheaper would do in place of any suggestion that's marked as the cheapest.
pub spec fn are_cheapest<E>(
  record: Record,
  open: [Edit],
  variety: Variety,
  found: [Suggestion],
  accepts: fn(Record) -> Bool fails E | FieldError,
) -> Bool {
  opaque
  every at, suggestion in found {
    every set: List<Edit> {
      if suggestion.is_cheapest and would_do(record, open, variety, found[..at], set, accepts) {
        suggestion.effort <= effort_of(set)
      }
    }
  }
}

pub spec fn are_all_there_is<E>(
  record: Record,
  open: [Edit],
  variety: Variety,
  found: [Suggestion],
  accepts: fn(Record) -> Bool fails E | FieldError,
) -> Bool {
  every set: List<Edit> { not would_do(record, open, variety, found, set, accepts) }
}

// A set that's refused in one order isn't accepted in another.
pub proof fn refusal_stands<E>(
  record: Record,
  refused: [Edit],
  set: [Edit],
  accepts: fn(Record) -> Bool fails E | FieldError,
) {
  claim if are_compatible(refused)
      and are_compatible(set)
      and are_consistent(refused)
      and are_among(refused, set)
      and are_among(set, refused)
      and has_verdict(record, refused, accepts, false) {
    not has_verdict(record, set, accepts, true)
  }

  if are_compatible(refused)
      and are_compatible(set)
      and are_consistent(refused)
      and are_among(refused, set)
      and are_among(set, refused)
      and apply(record, refused) returns a
      and apply(record, set) returns b {
    order_is_ignored(record, refused, set, a, b)
  }
}

// What one more suggestion does to the sets that would do.
pub proof fn stay_cheapest<E>(
  record: Record,
  open: [Edit],
  variety: Variety,
  found: [Suggestion],
  next: Suggestion,
  accepts: fn(Record) -> Bool fails E | FieldError,
) {
  spec is_unbeaten = every set: List<Edit> {
    if would_do(record, open, variety, found, set, accepts) { next.effort <= effort_of(set) }
  }

  claim if are_cheapest(record, open, variety, found, accepts)
      and (is_unbeaten or not next.is_cheapest) {
    are_cheapest(record, open, variety, found + [next], accepts)
  }

  claim every set: List<Edit> {
    if would_do(record, open, variety, found + [next], set, accepts) {
      would_do(record, open, variety, found, set, accepts)
        and (next.edits.size == 0 or not are_among(next.edits, set))
    }
  }

  prove every at in 0..=found.size { identical((found + [next])[..at], found[..at]) }
}

// Whatever would do after some suggestions would have done in place of each, so it's no cheaper.
pub proof fn marked_stay_first<E>(
  record: Record,
  open: [Edit],
  variety: Variety,
  found: [Suggestion],
  next: Suggestion,
  accepts: fn(Record) -> Bool fails E | FieldError,
) {
  spec is_tidy = are_cheapest(record, open, variety, found, accepts) and marked_come_first(found)
  spec is_next = would_do(record, open, variety, found, next.edits, accepts)
    and next.effort == effort_of(next.edits)
  claim if is_tidy
      and is_next
      and (not next.is_cheapest or every each in found { each.is_cheapest }) {
    marked_come_first(found + [next])
  }
}
