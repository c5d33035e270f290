// Edits, and the record that a set of them makes.

part proofs/edits

import ./records { FieldError, Record, Value }

pub type Change = set(Value) | add(Int)
pub data Effect { field: Text, change: Change }

// An effort is in any unit that the caller likes. If one could be negative, adding an edit would
// make a set cheaper, and sets couldn't be tried in order.
pub type Effort = Int where it >= 0

// One thing that could be done. The edits of one field are alternatives to each other.
pub data Edit {
  field: Text,
  change: Change,
  effort: Effort,
  side_effects: List<Effect> = [],
  label: Text = "",  // The caller's own words for it, which the search only hands back.
}

// Returns the edit's own change, and then its side effects.
internal fn Edit.effects(self) -> List<Effect> {
  [Effect { field: @field, change: @change }] + @side_effects
}

// Returns the edit that comes to making this one `count` times.
internal fn Edit.times(self, count: Size) -> Edit fails FieldError {
  Edit {
    ..self,
    change: @change.times(count, @field),
    effort: @effort.checked_mul(count) else fail :too_much_effort(@field),
    side_effects: @side_effects.map(effect => Effect {
      ..effect,
      change: effect.change.times(count, effect.field),
    }),
  }
}

fn Change.times(self, count: Size, field: Str) -> Change fails FieldError {
  match self {
    :set(_) => self
    :add(amount) => :add(amount.checked_mul(count) else fail :overflow(field))
  }
}

// Two edits can't both be made if they edit one field, or would set a field to different values.
internal fn Edit.clashes_with(self, other: Edit) -> Bool {
  claim result == not go_together(self, other)

  @field == other.field
    or other.contradicts(@field, @change)
    or @side_effects.any(effect => other.contradicts(effect.field, effect.change))
}

fn Edit.contradicts(self, field: Str, change: Change) -> Bool {
  if change is not :set(_) { return false }

  (@field == field and @change is :set(_) and @change != change) or @side_effects.any(effect => {
    effect.field == field and effect.change is :set(_) and effect.change != change
  })
}

// Returns edits that go together, without comparing each pair. The earlier one wins a clash.
pub fn without_clashes(take edits: List<Edit>) -> List<Edit> {
  claim are_among(result, old edits) and are_compatible(result)

  var kept = List<Edit>(), fields = Set<Text>(), settled = Map<Text, Value>()
  for each in take edits {
    invariant every one in kept { fields.has(one.field) and keeps_to(one, settled) }
    invariant are_compatible(kept)

    if fields.has(each.field) or not each.settle(edit settled) { continue }
    fields.add(each.field)
    kept.push(each)
  }

  kept
}

// Notes the values that this edit sets, and returns false at one that was settled differently.
fn Edit.settle(self, edit settled: Map<Text, Value>) -> Bool {
  claim if result { keeps_to(self, settled) }
  claim every field, value in old settled { settled.get(field) == value }

  for effect in @effects() {
    if effect.change is :set(value) and settled.get_or_insert(effect.field, value) != value {
      return false
    }
  }

  true
}

// Returns the record with these edits made. Every `set` comes before every `add`, so the order of
// edits that don't clash makes no difference.
pub fn apply(record: Record, edits: [Edit]) -> Record fails FieldError {
  claim if edits.is_empty() { succeeds and identical(result, record) }
  claim if succeeds { is_result_of(record, effects_of(edits), result) }
  claim if succeeds { result.values.keys() == record.values.keys() }

  effects = edits.flat_map(each => each.effects())
  var edited = copy record
  for at, effect in effects {
    invariant has_same_fields(record, edited) and edited.values.keys() == record.values.keys()
    invariant every field, before in record.values {
      edited.values.get(field) == last_set(field, before, effects[..at])
    }

    if effect.change is :set(value) {
      if not record.value(effect.field).is_same_kind(value) { fail :wrong_kind(effect.field) }
      edited.values[effect.field] = value
    }
  }

  for at, effect in effects {
    invariant has_same_fields(record, edited) and edited.values.keys() == record.values.keys()
    invariant every field, before in record.values {
      edited.values.get(field) is some(after)
        and is_raised_by(last_set(field, before, effects), total_added(field, effects[..at]), after)
    }

    if effect.change is :add(amount) {
      sum = edited.number(effect.field).checked_add(amount) else fail :overflow(effect.field)
      edited.values[effect.field] = :number(sum)
    }
  }

  edited
}

pub fn total_effort(edits: [Edit]) -> Effort { edits.sum(each => each.effort) }

// Returns the fields that are edited, leaving out those that only a side effect changes.
pub fn edited_fields(edits: [Edit]) -> List<Str> { edits.map(each => each.field[..]) }

// The claims are written in terms of these definitions, which are never compiled.

pub spec fn effects_of(edits: [Edit]) -> [Effect] { edits.flat_map(each => effects_of_one(each)) }

pub spec fn effects_of_one(each: Edit) -> [Effect] {
  [Effect { field: each.field, change: each.change }] + each.side_effects
}

// Each field holds the value that it was set to, or else its old one, plus all that was added.
pub spec fn is_result_of(record: Record, effects: [Effect], edited: Record) -> Bool {
  opaque
  has_same_fields(record, edited) and every field, before in record.values {
    edited.values.get(field) is some(after)
      and is_raised_by(last_set(field, before, effects), total_added(field, effects), after)
  }
}

pub spec fn has_same_fields(a: Record, b: Record) -> Bool {
  every field: Text { a.values.has(field) == b.values.has(field) }
}

pub spec fn last_set(field: Str, before: Value, effects: [Effect]) -> Value {
  claim result == before
    or any effect in effects { effect.field == field and effect.change == :set(result) }

  last = effects.last() else return before
  if last.field == field and last.change is :set(value) { return value }
  last_set(field, before, effects[..effects.size - 1])
}

// The value that the field was last set to, if it was.
pub spec fn set_by(field: Str, effects: [Effect]) -> Value? {
  claim every before: Value { last_set(field, before, effects) == (result else before) }
  claim if result is some(value) {
    any effect in effects { effect.field == field and effect.change == :set(value) }
  } else {
    every effect in effects { effect.field != field or effect.change is not :set(_) }
  }

  last = try effects.last()
  if last.field == field and last.change is :set(value) { return value }
  set_by(field, effects[..effects.size - 1])
}

pub spec fn total_added(field: Str, effects: [Effect]) -> Int {
  effects.sum(effect => if effect.field == field and effect.change is :add(amount) {
    amount
  } else {
    0
  })
}

pub spec fn is_raised_by(base: Value, amount: Int, after: Value) -> Bool {
  if base is :number(from) { after is :number(to) and to == from + amount } else { after == base }
}

pub spec fn are_among(chosen: [Edit], offered: [Edit]) -> Bool {
  every each in chosen { offered.has(each) }
}

// Whether there's one edit for a field, and no field is set to two values.
pub spec fn are_compatible(chosen: [Edit]) -> Bool {
  every i in 0..chosen.size {
    every j in 0..chosen.size { i == j or go_together(chosen[i], chosen[j]) }
  }
}

pub spec fn go_together(a: Edit, b: Edit) -> Bool {
  opaque
  a.field != b.field and every x in effects_of_one(a) {
    every y in effects_of_one(b) { agree(x, y) }
  }
}

pub spec fn agree(a: Effect, b: Effect) -> Bool {
  if a.field == b.field and a.change is :set(x) and b.change is :set(y) { x == y } else { true }
}

spec fn keeps_to(each: Edit, settled: Map<Text, Value>) -> Bool {
  every effect in effects_of_one(each) {
    if effect.change is :set(value) { settled.get(effect.field) == value }
  }
}

pub spec fn effort_of(chosen: [Edit]) -> Int { chosen.sum(each => each.effort) }

pub spec fn is_by_effort(edits: [Edit]) -> Bool {
  every later in 0..edits.size {
    every earlier in 0..later { edits[earlier].effort <= edits[later].effort }
  }
}

// Whether no edit sets a field to two values by itself.
pub spec fn are_consistent(chosen: [Edit]) -> Bool {
  every each in chosen {
    every x in effects_of_one(each) {
      every y in effects_of_one(each) { agree(x, y) }
    }
  }
}

// Whether the edit is in the set, and the set can be made.
pub spec fn is_member(each: Edit, set: [Edit]) -> Bool {
  set.has(each) and are_compatible(set) and are_consistent(set)
}

pub spec fn are_fields_of(fields: [Str], set: [Edit]) -> Bool {
  opaque
  every field in fields {
    any each in set { each.field == field }
  }
}

pub spec fn are_within(set: [Edit], fields: [Str]) -> Bool {
  opaque
  every each in set { fields.has(each.field) }
}
