// Lemmas for the claims in edits.stet.

part of edits

// Leaving edits out never makes a set dearer.
pub proof fn part_is_no_dearer(part: [Edit], whole: [Edit]) {
  require are_compatible(part), are_among(part, whole)
  claim effort_of(part) <= effort_of(whole)
  decreases part.size

  if part.last() is some(last) and whole.find(last) is some(at) {
    spec rest = part[..part.size - 1]
    part_is_no_dearer(rest, whole.without(at))
  }
}

// Edits that go together make the same record in any order.
pub proof fn order_is_ignored(
  record: Record,
  a: [Edit],
  b: [Edit],
  made_by_a: Record,
  made_by_b: Record,
) {
  require are_compatible(a), are_compatible(b), are_consistent(a), are_among(a, b), are_among(b, a)
  require is_result_of(record, effects_of(a), made_by_a),
    made_by_a.values.keys() == record.values.keys()
  require is_result_of(record, effects_of(b), made_by_b),
    made_by_b.values.keys() == record.values.keys()
  claim identical(made_by_a, made_by_b)

  maps_go_by_entries()
  prove every field, before in record.values {
    made_by_a.values.get(field) == made_by_b.values.get(field)
  } by {
    same_is_added(field, a, b)
    same_is_set(field, before, a, b)
  }
}

pub proof fn same_is_added(field: Str, a: [Edit], b: [Edit]) {
  require are_compatible(a), are_compatible(b), are_among(a, b), are_among(b, a)
  claim total_added(field, effects_of(a)) == total_added(field, effects_of(b))

  // Each total is a sum over the edits.
  added_by_each(field, a)
  added_by_each(field, b)

  // The two sets only differ in their order.
  same_set_is_permutation(a, b)

  // A sum doesn't depend on that.
  permutation_sum(a, b, each => total_added(field, effects_of_one(each)))
}

proof fn added_by_each(field: Str, chosen: [Edit]) {
  claim total_added(field, effects_of(chosen))
    == chosen.sum(each => total_added(field, effects_of_one(each)))
}

proof fn same_set_is_permutation(a: [Edit], b: [Edit]) {
  require are_compatible(a), are_compatible(b), are_among(a, b), are_among(b, a)
  claim is_permutation(a, b)
}

pub proof fn same_is_set(field: Str, before: Value, a: [Edit], b: [Edit]) {
  require are_compatible(a), are_consistent(a), are_among(a, b), are_among(b, a)
  claim last_set(field, before, effects_of(a)) == last_set(field, before, effects_of(b))

  prove every x in effects_of(a) { effects_of(b).has(x) }
  prove every x in effects_of(b) { effects_of(a).has(x) }
  prove every x in effects_of(a) {
    every y in effects_of(a) { agree(x, y) }
  }

  agreed_is_set(field, before, effects_of(a))
  agreed_is_set(field, before, effects_of(b))
}

proof fn agreed_is_set(field: Str, before: Value, effects: [Effect]) {
  require every x in effects {
    every y in effects { agree(x, y) }
  }

  claim every effect in effects {
    if effect.field == field and effect.change is :set(value) {
      last_set(field, before, effects) == value
    }
  }
}

// Once some of a set's edits set a field, the others can only agree.
pub proof fn value_stands(field: Str, part: [Edit], set: [Edit]) {
  require are_compatible(set), are_consistent(set), are_among(part, set)
  claim if set_by(field, effects_of(part)) is some(value) {
    set_by(field, effects_of(set)) == value
  }

  prove every x in effects_of(part) { effects_of(set).has(x) }
  prove every x in effects_of(set) {
    every y in effects_of(set) { agree(x, y) }
  }
}
