// Records, rules and edits that tests of every kind are set up with. This isn't a .tests file,
// since the scripts in test/ import it too.

import smallchange { Direction, Edit, Effect, Outcome, Record, Rules, Suggestion }

// Returns the field names "0", "1" and so on.
pub fn numbered(count: Size) -> List<Text> { List.filled_by(count, i => "{i}") }

pub fn zeros(fields: [Text]) -> Record { Record.of(fields.map(field => (field, :number(0)))) }

// Returns a record that has a 0 for each field that an edit or a side effect names.
pub fn zeros_for(edits: [Edit]) -> Record {
  side_effects = edits.flat_map(each => each.side_effects)
  zeros(Set.of(edits.map(each => each.field) + side_effects.map(each => each.field)).keys())
}

// Returns rules that give each of the record's fields the same direction, and have no limits.
pub fn rules_for(record: Record, edits: [Edit], direction: Direction = :free) -> Rules {
  Rules { directions: Map.of(record.values.keys(), field => (field, direction)), edits }
}

pub fn adding(field: Str, amount: Int) -> Effect { Effect { field, change: :add(amount) } }

pub fn setting(field: Str, number: Int) -> Effect {
  Effect { field, change: :set(:number(number)) }
}

pub fn total(record: Record, fields: [Text]) -> Int { fields.sum(field => record.number(field)) }

pub fn first_of(outcome: Outcome) -> Suggestion? {
  match outcome {
    :found(found) | :cut_short(found) => found.first()
    :already_accepted | :impossible => none
  }
}
