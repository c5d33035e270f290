// Which edits can join a set. They mustn't clash with it, and the search has to want its fields.
//
// `is_wanted` says whether a set that edits some fields would differ enough from the suggestions so
// far. Once it has turned some fields down, it has to turn down every list that includes them.

import ./edits {
  Edit, are_among, are_compatible, are_fields_of, are_within, edited_fields, go_together,
}

// Whether some edit of this field might join the chosen ones.
pub fn has_room(chosen: [Edit], field: Str, is_wanted: fn([Str]) -> Bool) -> Bool {
  claim every extra: Edit {
    if not result and extra.field == field { is_ruled_out(chosen, extra, is_wanted) }
  }

  var fields = edited_fields(chosen)
  if fields.has(field) { return false }
  fields.push(field)
  is_wanted(fields)
}

// Whether one more edit can join the chosen ones.
pub fn fits(chosen: [Edit], extra: Edit, is_wanted: fn([Str]) -> Bool) -> Bool {
  claim if result {
    every each in chosen { go_together(each, extra) and go_together(extra, each) }
  }

  claim result or is_ruled_out(chosen, extra, is_wanted)
  claim if result { is_among_wanted([extra] + chosen, is_wanted) }

  if chosen.any(each => each.clashes_with(extra)) { return false }

  var fields = edited_fields(chosen)
  fields.push(extra.field)
  prove are_within([extra] + chosen, fields)

  is_wanted(fields)
}

// Drops each edit whose field isn't wanted together with those before it.
pub fn wanted_part(take chosen: List<Edit>, is_wanted: fn([Str]) -> Bool) -> List<Edit> {
  claim are_among(result, old chosen) and is_among_wanted(result, is_wanted)
  claim if are_compatible(old chosen) { are_compatible(result) }

  loop {
    fields = edited_fields(chosen)
    if is_wanted(fields) { return chosen }
    _ = chosen.remove(fields.size.partition_point(last => is_wanted(fields[..last + 1])))
  }
}

// The claims are written in terms of these definitions, which are never compiled.

// Whether no set that's in play adds this edit to the chosen ones.
pub spec fn is_ruled_out(chosen: [Edit], extra: Edit, is_wanted: fn([Str]) -> Bool) -> Bool {
  opaque
  chosen.has(extra) or every set: List<Edit> {
    not (is_in_play(set, is_wanted) and are_among(chosen, set) and set.has(extra))
  }
}

// Whether the set has no clash, and any of its fields are wanted together.
pub spec fn is_in_play(set: [Edit], is_wanted: fn([Str]) -> Bool) -> Bool {
  are_compatible(set) and every fields: [Str] {
    if are_fields_of(fields, set) and is_wanted(fields) returns answer { answer }
  }
}

// Whether the set is one that the chosen edits could grow into.
pub spec fn is_grown_from(set: [Edit], chosen: [Edit], is_wanted: fn([Str]) -> Bool) -> Bool {
  are_compatible(chosen) and are_among(chosen, set) and is_in_play(set, is_wanted)
}

// Whether the set's fields are wanted, perhaps with more beside them.
pub spec fn is_among_wanted(set: [Edit], is_wanted: fn([Str]) -> Bool) -> Bool {
  opaque
  any fields: [Str] { is_wanted(fields) and are_within(set, fields) }
}

pub spec fn adds_no_field(before: [Edit], after: [Edit]) -> Bool {
  every each in after {
    any earlier in before { earlier.field == each.field }
  }
}

pub proof fn stays_wanted(before: [Edit], after: [Edit], is_wanted: fn([Str]) -> Bool) {
  claim if is_among_wanted(before, is_wanted) and adds_no_field(before, after) {
    is_among_wanted(after, is_wanted)
  }
}
