// What a search returns, and what makes two suggestions different.

part proofs/suggestions

import ./edits {
  Edit, Effort, apply, are_fields_of, are_within, edited_fields, effects_of, is_result_of,
  total_effort,
}
import ./limits { Limits, broken_by, broken_fields }
import ./records { FieldError, Record, Value }

pub data Difference { field: Text, before: Value, after: Value }

Difference is Shown {
  fn text(self) -> Text { "{@field} from {@before} to {@after}" }
}

pub data Suggestion {
  edits: List<Edit>,
  effort: Effort,
  record: Record,                 // The record with those edits made, which the test accepted.
  differences: List<Difference>,  // Each field that ends up changed, by a side effect too.
  // Whether every cheaper set was ruled out, apart from those too like an earlier suggestion.
  is_cheapest: Bool,
  // For each of the edits, the fields that would break a limit without it, in the record's order.
  needed_for: List<List<Text>> = [],
}

Suggestion is Shown {
  fn text(self) -> Text {
    changes = @differences.map(difference => "{difference}").join(", ")
    "{changes} (effort {@effort}{if @is_cheapest { "" } else { ", and less may do" }})"
  }
}

internal fn Suggestion.of(
  record: Record,
  limits: Limits,
  take edits: List<Edit>,
  is_cheapest: Bool,
) -> Suggestion fails FieldError {
  claim if succeeds {
    result.edits == old edits and identical(result.record, apply(record, old edits))
  }

  claim if succeeds {
    is_result_of(record, effects_of(result.edits), result.record)
  }

  claim if succeeds { are_differences(record, result.record, result.differences) }
  claim if succeeds {
    are_needed_for(record, limits, result.edits, result.needed_for)
  }

  claim if succeeds { result.is_cheapest == is_cheapest }
  claim if succeeds { result.effort == result.edits.sum(each => each.effort) }

  edited = apply(record, edits)
  var differences = List<Difference>()
  for field, before in record.values {
    after = edited.value(field)
    if after != before { differences.push(Difference { field, before, after }) }
  }

  needed_for = List.filled_by(edits.size, at => {
    broken_fields(record, limits, edits[..at] + edits[at + 1..])
  })

  Suggestion {
    effort: total_effort(edits),
    edits,
    record: edited,
    differences,
    is_cheapest,
    needed_for,
  }
}

// How a suggestion has to differ from each one before it. With `separate` it edits none of that
// one's fields, and with `overlapping` it leaves at least one of them alone.
pub type Variety = separate | overlapping

// Whether a suggestion that edits these fields may follow the earlier ones.
internal fn Variety.admits(self, earlier: [Suggestion], fields: [Str]) -> Bool {
  claim every set: List<Edit> {
    if @may_follow(earlier, set) and are_fields_of(fields, set) { result }
  }

  claim every set: List<Edit> {
    if result and are_within(set, fields) { @may_follow(earlier, set) }
  }

  claim if earlier.is_empty() { result }

  if earlier.is_empty() { return true }

  edited = Set.of(fields)
  earlier.all(suggestion => match self {
    :separate => not suggestion.edits.any(each => edited.has(each.field))
    :overlapping => not suggestion.edits.all(each => edited.has(each.field))
  })
}

// Sorts suggestions by effort, and drops any that's then too like one before it.
internal fn Variety.cheapest_first(self, suggestions: [Suggestion]) -> List<Suggestion> {
  claim every each in result {
    any given in suggestions { identical(each, given) }
  }

  claim @are_different(result) and are_in_order(result) and result.size <= suggestions.size
  claim every given in suggestions { result.size > 0 and result[0].effort <= given.effort }

  // Those that are marked as the cheapest stay where they are, so the marks stay true.
  claim if @are_different(suggestions) and marked_come_first(suggestions) {
    every at, each in result {
      if each.is_cheapest {
        at < suggestions.size and identical(result[..at + 1], suggestions[..at + 1])
      }
    }
  }

  sorted = by_effort(suggestions)
  spec marked = marked_count(suggestions)
  spec do_marked_stay = @are_different(suggestions) and marked_come_first(suggestions)
  var kept = List<Suggestion>()
  for at, suggestion in sorted {
    invariant if do_marked_stay and at <= marked { identical(kept, suggestions[..at]) }
    invariant if at == 0 {
      kept.size == 0
    } else {
      kept.size > 0 and kept[0].effort == sorted[0].effort
    }

    prove are_fields_of(edited_fields(suggestion.edits), suggestion.edits)
    prove are_within(suggestion.edits, edited_fields(suggestion.edits))
    prove if do_marked_stay and at < marked { @may_follow(kept, suggestion.edits) }
    if @admits(kept, edited_fields(suggestion.edits)) { kept.push(suggestion) }
  }

  kept
}

fn by_effort(suggestions: [Suggestion]) -> List<Suggestion> {
  claim is_permutation(result, suggestions) and are_in_order(result)
  spec marked = marked_count(suggestions)
  claim if marked_come_first(suggestions) {
    identical(result[..marked], suggestions[..marked])
      and every each in result[marked..] { not each.is_cheapest }
  }

  sorted = suggestions.sorted_by(each => each.effort)
  proof if marked_come_first(suggestions) { start_stays(suggestions, sorted, marked) }
  sorted
}

pub type Outcome =
  | already_accepted
  | found(List<Suggestion>)      // As many as were asked for, or else all that there are.
  | impossible                   // Every allowed set that keeps the limits was refused.
  | cut_short(List<Suggestion>)  // There were too many sets to try. The list may be empty.

// The claims are written in terms of these definitions, which are never compiled.

// Whether every field that has changed is listed with its two values, and no other field is.
pub spec fn are_differences(record: Record, edited: Record, differences: [Difference]) -> Bool {
  opaque
  (every difference in differences {
    record.values.get(difference.field) == difference.before
      and edited.values.get(difference.field) == difference.after
      and difference.before != difference.after
  })
    and every field, before in record.values {
      edited.values.get(field) == before
        or any difference in differences { difference.field == field }
    }
}

// Whether each edit has just the fields that break a limit without it, in the record's order.
pub spec fn are_needed_for(
  record: Record,
  limits: Limits,
  edits: [Edit],
  fields: [List<Text>],
) -> Bool {
  opaque
  fields.size == edits.size
    and every at in 0..edits.size { fields[at] == broken_by(record, limits, edits.without(at)) }
}

pub spec fn Variety.are_different(self, suggestions: [Suggestion]) -> Bool {
  every later in 0..suggestions.size {
    every earlier in 0..later {
      @differs_from(suggestions[later].edits, suggestions[earlier].edits)
    }
  }
}

pub spec fn Variety.may_follow(self, earlier: [Suggestion], set: [Edit]) -> Bool {
  opaque
  every suggestion in earlier { @differs_from(set, suggestion.edits) }
}

pub spec fn Variety.differs_from(self, later: [Edit], earlier: [Edit]) -> Bool {
  match self {
    :separate => every a in earlier {
      every b in later { a.field != b.field }
    }
    :overlapping => any a in earlier {
      every b in later { a.field != b.field }
    }
  }
}

pub spec fn are_in_order(found: [Suggestion]) -> Bool {
  every later in 0..found.size {
    every earlier in 0..later { found[earlier].effort <= found[later].effort }
  }
}

// Whether those that are marked as the cheapest come before the guesses, and nothing after one of
// them is cheaper.
pub spec fn marked_come_first(found: [Suggestion]) -> Bool {
  every later in 0..found.size {
    every earlier in 0..later {
      if found[earlier].is_cheapest {
        found[earlier].effort <= found[later].effort
      } else {
        not found[later].is_cheapest
      }
    }
  }
}

spec fn marked_count(found: [Suggestion]) -> Int {
  claim 0 <= result <= found.size

  found.find_where(each => not each.is_cheapest) else found.size
}

spec fn is_cheaper(a: Suggestion, b: Suggestion) -> Bool { a.effort < b.effort }
