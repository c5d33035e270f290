// Floors and ceilings on numbers, and which of them a set of edits breaks.

import ./edits { Change, Edit, Effect, effects_of, is_result_of, last_set, total_added }
import ./records { FieldError, Record }
import ./totals { Total }

// A value equal to a limit keeps it. If the field starts outside one, its starting value takes that
// one's place.
pub data Limit { floor: Int? = none, ceiling: Int? = none }

pub type Limits = Map<Text, Limit>

internal fn Limit.check(self, field: Str, record: Record) fails FieldError {
  _ = record.number(field)
  if @floor is some(floor) and @ceiling is some(ceiling) and floor > ceiling {
    fail :floor_above_ceiling(field)
  }
}

// Returns how far the value is outside the limits of a field that began at `start`, or else 0.
internal fn Limit.excess(self, start: Int, value: i128) -> i128 {
  claim (result == 0) == @allows(start, value)

  if @floor is some(floor) and value < min(floor, start) { return min(floor, start) - value }
  if @ceiling is some(ceiling) and value > max(ceiling, start) {
    return value - max(ceiling, start)
  }

  0
}

pub fn are_kept(record: Record, limits: Limits, chosen: [Edit]) -> Bool {
  claim result == keeps_limits(record, limits, chosen)

  broken_fields(record, limits, chosen).is_empty()
}

// Returns the fields that these edits would leave outside their limits, in the record's order. It
// doesn't make the record, so a set that overflows can still be passed over.
pub fn broken_fields(record: Record, limits: Limits, chosen: [Edit]) -> List<Text> {
  claim result == broken_by(record, limits, chosen)

  var broken = List<Text>()
  if limits.is_empty() { return broken }

  totals = totals_of(limits, chosen)
  for at in 0..record.values.size {
    invariant broken
      == record.values.keys()[..at].filter(field => breaks(record, limits, chosen, field))

    field = record.values.key_at(at)
    is_broken = totals.get(field) is some(total)
      and record.values.value_at(at) is :number(start)
      and not (total.applied_to(start) is some(value) and limits[field].excess(start, value) == 0)
    prove is_broken == breaks(record, limits, chosen, field)
    if is_broken { broken.push(field) }
  }

  broken
}

// Returns a total for each limited field that the edits name. Calling `total_of` for each
// would walk the edits once for every limit, and there may be a thousand of both.
fn totals_of(limits: Limits, chosen: [Edit]) -> Map<Text, Total> {
  claim are_totals_of(result, limits, effects_of(chosen))

  var totals = Map<Text, Total>()
  for at, each in chosen {
    invariant are_totals_of(totals, limits, effects_of(chosen[..at]))

    spec done = effects_of(chosen[..at]) + [Effect { field: each.field, change: each.change }]
    add_to(edit totals, limits, each.field, each.change)
    for next, effect in each.side_effects {
      invariant are_totals_of(totals, limits, done + each.side_effects[..next])

      add_to(edit totals, limits, effect.field, effect.change)
      prove done + each.side_effects[..next + 1]
        == (done + each.side_effects[..next])
          + [Effect { field: effect.field, change: effect.change }]
    }

    prove effects_of(chosen[..at + 1]) == done + each.side_effects
  }

  totals
}

fn add_to(edit totals: Map<Text, Total>, limits: Limits, field: Str, change: Change) {
  claim every done: [Effect] {
    if are_totals_of(old totals, limits, done) {
      are_totals_of(totals, limits, done + [Effect { field, change }])
    }
  }

  if limits.has(field) { totals.get_or_insert(field, Total {}).add(change) }
}

// The claims are written in terms of these definitions, which are never compiled.

// Whether each limited number is inside its limits, or else no further out than it started.
pub spec fn is_within_limits(record: Record, limits: Limits, edited: Record) -> Bool {
  every field, limit in limits {
    if record.values.get(field) is some(:number(start)) {
      edited.values.get(field) is some(:number(value)) and limit.allows(start, value)
    }
  }
}

pub spec fn Limit.allows(self, start: Int, value: Int) -> Bool {
  (if @floor is some(floor) { value >= floor or value >= start })
    and if @ceiling is some(ceiling) { value <= ceiling or value <= start }
}

pub spec fn keeps_limits(record: Record, limits: Limits, set: [Edit]) -> Bool {
  opaque
  every field, _ in limits { not breaks(record, limits, set, field) }
}

pub spec fn breaks(record: Record, limits: Limits, set: [Edit], field: Str) -> Bool {
  opaque
  limits.get(field) is some(limit)
    and record.values.get(field) is some(:number(start))
    and not (last_set(field, :number(start), effects_of(set)) is :number(base)
      and limit.allows(start, base + total_added(field, effects_of(set))))
}

pub spec fn broken_by(record: Record, limits: Limits, set: [Edit]) -> [Text] {
  record.values.keys().filter(field => breaks(record, limits, set, field))
}

spec fn are_totals_of(totals: Map<Text, Total>, limits: Limits, effects: [Effect]) -> Bool {
  opaque
  every field: Text {
    match totals.get(field) {
      some(total) => limits.has(field) and total.is_of(field, effects)
      none => not limits.has(field) or Total {}.is_of(field, effects)
    }
  }
}

// A set keeps the limits just if the record that it makes is within them.
pub proof fn result_is_within(record: Record, limits: Limits, set: [Edit], edited: Record) {
  claim if is_result_of(record, effects_of(set), edited) {
    keeps_limits(record, limits, set) == is_within_limits(record, limits, edited)
  }

  prove every field, limit in limits {
    if is_result_of(record, effects_of(set), edited)
        and record.values.get(field) is some(:number(start)) {
      breaks(record, limits, set, field)
        != (edited.values.get(field) is some(:number(value)) and limit.allows(start, value))
    }
  }
}
