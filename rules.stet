// Which way each field may move, and so which edits are open to a record.

import ./edits { Change, Edit, Effect, are_consistent, effects_of, is_result_of }
import ./limits { Limits }
import ./records { FieldError, Record, Value }

// `up` and `down` are for numbers and flags, where false is below true. `along` is for words, and
// only lets a field move to a later one in its list.
pub type Direction = locked | up | down | along(List<Text>) | free

// Every field that an edit or a side effect names needs a direction. The others never change.
// Limits bind the record that a whole set of edits makes, so they leave every edit open.
pub data Rules { directions: Map<Text, Direction>, edits: List<Edit>, limits: Limits = Map() }

// Returns the edits that change their own field, and move no field against its direction. The
// others aren't mistakes, so that one set of rules can serve many records.
pub fn Rules.open_edits(self, record: Record) -> List<Edit> fails FieldError {
  claim if succeeds { result == @open_to(record) }
  claim if succeeds {
    every each in result { @is_open(record, each) }
  }

  claim if succeeds { are_consistent(result) }

  @check(record)
  @edits.filter(each => @leave_open(record, each))
}

fn Rules.leave_open(self, record: Record, candidate: Edit) -> Bool {
  claim if @edits.has(candidate) { result == @is_open(record, candidate) }

  changes_its_field(record, candidate)
    and candidate.effects().all(effect => @permits(record, effect))
}

// Without this, someone who has a degree could be told to get it, for the sake of its side effects.
fn changes_its_field(record: Record, candidate: Edit) -> Bool {
  match candidate.change {
    :set(value) => record.values.get(candidate.field) != value
    :add(amount) => amount != 0
  }
}

// Each effect is judged alone, so any subset of a suggestion keeps to the directions too.
fn Rules.permits(self, record: Record, effect: Effect) -> Bool {
  claim result == @is_permitted(record, effect)

  direction = @directions.get(effect.field) else return false
  before = record.values.get(effect.field) else return false
  match effect.change {
    :set(after) => direction.allows(before, after)
    :add(amount) => direction.allows(:number(0), :number(amount))
  }
}

fn Direction.allows(self, before: Value, after: Value) -> Bool {
  before == after or match self {
    :locked => false
    :up => is_below(before, after)
    :down => is_below(after, before)
    :along(words) =>
      position(words, before) is some(from) and position(words, after) is some(to) and from < to
    :free => true
  }
}

table is_below(low: Value, high: Value) -> Bool {
  :number(a) | :number(b) => a < b
  :flag(a)   | :flag(b)   => b and not a
  _          | _          => false
}

fn position(words: [Text], value: Value) -> Int? {
  :word(word) = value else return none
  words.find(word)
}

// Finds mistakes before the search, which might never reach the edit that has one.
fn Rules.check(self, record: Record) fails FieldError {
  claim if succeeds { are_consistent(@edits) }

  for field, direction in @directions { direction.check(field, record.value(field)) }
  for field, limit in @limits { limit.check(field, record) }

  var total_effort = 0
  for each in @edits {
    total_effort = total_effort.checked_add(each.effort) else fail :too_much_effort(each.field)
    var named = Set<Text>()
    effects = each.effects()
    for at, effect in effects {
      invariant every i in 0..at { named.has(effects[i].field) }
      invariant every j in 0..at {
        every i in 0..j { effects[i].field != effects[j].field }
      }

      if named.has(effect.field) { fail :repeated(effect.field) }
      named.add(effect.field)
      @check_change(record, effect.field, effect.change)
    }
  }
}

fn Rules.check_change(self, record: Record, field: Str, change: Change) fails FieldError {
  before = record.value(field)
  direction = @directions.get(field) else fail :no_direction(field)
  match change {
    :set(after) => {
      if not before.is_same_kind(after) { fail :wrong_kind(field) }
      direction.check(field, after)
    }
    :add(_) => if before is not :number(_) { fail :wrong_kind(field) }
  }
}

// Fails if this direction can't tell where the value stands.
fn Direction.check(self, field: Str, value: Value) fails FieldError {
  match self {
    :up | :down => if value is :word(_) { fail :wrong_kind(field) }
    :along(words) => {
      :word(word) = value else fail :wrong_kind(field)
      places = words.count(each => each == word)
      if places == 0 { fail :unlisted_word(field) }
      if places > 1 { fail :repeated_word(field) }
    }
    :locked | :free => {}
  }
}

// The claims are written in terms of these definitions, which are never compiled.

// Whether each field has stayed put or moved in its direction. One with no direction is as locked.
pub spec fn Rules.are_obeyed(self, record: Record, edited: Record) -> Bool {
  every field, before in record.values {
    edited.values.get(field) is some(after)
      and is_forward(@directions.get(field) else :locked, before, after)
  }
}

pub spec fn is_forward(direction: Direction, before: Value, after: Value) -> Bool {
  after == before or match (direction, before, after) {
    (:free, _, _) => true
    (:up, :number(from), :number(to)) => to > from
    (:down, :number(from), :number(to)) => to < from
    (:up, :flag(_), :flag(to)) => to
    (:down, :flag(_), :flag(to)) => not to
    (:along(words), :word(from), :word(to)) =>
      words.find(from) is some(i) and words.find(to) is some(j) and j > i
    else => false
  }
}

pub spec fn Rules.open_to(self, record: Record) -> [Edit] {
  opaque
  @edits.filter(each => @is_open(record, each))
}

pub spec fn Rules.is_open(self, record: Record, candidate: Edit) -> Bool {
  @edits.has(candidate)
    and candidate.change != :add(0)
    and not (candidate.change is :set(value) and record.values.get(candidate.field) == value)
    and @is_permitted(record, Effect { field: candidate.field, change: candidate.change })
    and every effect in candidate.side_effects { @is_permitted(record, effect) }
}

spec fn Rules.is_permitted(self, record: Record, effect: Effect) -> Bool {
  @directions.get(effect.field) is some(direction)
    and record.values.get(effect.field) is some(before)
    and match effect.change {
      :set(after) => is_forward(direction, before, after)
      :add(amount) => is_forward(direction, :number(0), :number(amount))
    }
}

// Edits that each keep to the directions also do so together.
pub proof fn open_edits_obey(rules: Rules, record: Record, chosen: [Edit], edited: Record) {
  require every each in chosen { rules.is_open(record, each) }
  require is_result_of(record, effects_of(chosen), edited)
  claim rules.are_obeyed(record, edited)

  spec effects = effects_of(chosen)
  prove every effect in effects { rules.is_permitted(record, effect) }
  prove every field, before in record.values {
    edited.values.get(field) is some(after)
      and is_forward(rules.directions.get(field) else :locked, before, after)
  }
}
