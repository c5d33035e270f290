// Lemmas about the definitions in cheapest.stet.

part of cheapest

// A set that's refused in one order isn't accepted in another.
pub proof fn refusal_stands<E>(
  record: Record,
  limits: Limits,
  refused: [Edit],
  set: [Edit],
  accepts: fn(Record) -> Bool fails E | FieldError,
) {
  claim if are_compatible(refused)
      and are_compatible(set)
      and are_consistent(refused)
      and are_among(refused, set)
      and are_among(set, refused)
      and has_verdict(record, limits, refused, accepts, false) {
    not has_verdict(record, limits, set, accepts, true)
  }

  if are_compatible(refused)
      and are_compatible(set)
      and are_consistent(refused)
      and are_among(refused, set)
      and are_among(set, refused)
      and apply(record, refused) returns a
      and apply(record, set) returns b {
    order_is_ignored(record, refused, set, a, b)
  }
}

// What one more suggestion does to the sets that would do.
pub proof fn stay_cheapest<E>(
  record: Record,
  limits: Limits,
  open: [Edit],
  variety: Variety,
  found: [Suggestion],
  next: Suggestion,
  accepts: fn(Record) -> Bool fails E | FieldError,
) {
  spec is_unbeaten = every set: List<Edit> {
    if would_do(record, limits, open, variety, found, set, accepts) {
      next.effort <= effort_of(set)
    }
  }

  claim if are_cheapest(record, limits, open, variety, found, accepts)
      and (is_unbeaten or not next.is_cheapest) {
    are_cheapest(record, limits, open, variety, found + [next], accepts)
  }

  claim every set: List<Edit> {
    if would_do(record, limits, open, variety, found + [next], set, accepts) {
      would_do(record, limits, open, variety, found, set, accepts)
        and (next.edits.size == 0 or not are_among(next.edits, set))
    }
  }

  prove every at in 0..=found.size { identical((found + [next])[..at], found[..at]) }
}

// Whatever would do after some suggestions would have done in place of each, so it's no cheaper.
pub proof fn marked_stay_first<E>(
  record: Record,
  limits: Limits,
  open: [Edit],
  variety: Variety,
  found: [Suggestion],
  next: Suggestion,
  accepts: fn(Record) -> Bool fails E | FieldError,
) {
  spec are_marks_true =
    are_cheapest(record, limits, open, variety, found, accepts) and marked_come_first(found)
  spec is_next = would_do(record, limits, open, variety, found, next.edits, accepts)
    and next.effort == effort_of(next.edits)
  claim if are_marks_true
      and is_next
      and (not next.is_cheapest or every each in found { each.is_cheapest }) {
    marked_come_first(found + [next])
  }
}

// Until there's a suggestion, any edit that passes by itself would do.
pub proof fn lone_edits_would_do<E>(
  record: Record,
  limits: Limits,
  open: [Edit],
  variety: Variety,
  found: [Suggestion],
  accepts: fn(Record) -> Bool fails E | FieldError,
) {
  claim every each in open {
    if found.size == 0 and has_verdict(record, limits, [each], accepts, true) {
      would_do(record, limits, open, variety, found, [each], accepts)
        and effort_of([each]) == each.effort
    }
  }
}
