// What a search returns, and what makes two suggestions different.

import ./edits {
  Edit, Effort, apply, are_fields_of, are_within, edited_fields, effects_of, is_result_of,
  total_effort,
}
import ./records { FieldError, Record, Value }

pub data Difference { field: Text, before: Value, after: Value }

Difference is Shown {
  fn text(self) -> Text { "{@field} from {@before} to {@after}" }
}

pub data Suggestion {
  edits: List<Edit>,
  effort: Effort,
  record: Record,                 // The record with those edits made, which the test accepted.
  differences: List<Difference>,  // Each field that ends up changed, by a side effect too.
  // Whether every cheaper set was ruled out, apart from those too like an earlier suggestion.
  is_cheapest: Bool,
}

Suggestion is Shown {
  fn text(self) -> Text {
    changes = @differences.map(difference => "{difference}").join(", ")
    "{changes} (effort {@effort}{if @is_cheapest { "" } else { ", and less may do" }})"
  }
}

internal fn Suggestion.of(record: Record, take edits: List<Edit>, is_cheapest: Bool) -> Suggestion
    fails FieldError {
  claim if succeeds {
    result.edits == old edits and identical(result.record, apply(record, old edits))
  }

  claim if succeeds {
    is_result_of(record, effects_of(result.edits), result.record)
  }

  claim if succeeds { result.is_cheapest == is_cheapest }
  claim if succeeds { result.effort == result.edits.sum(each => each.effort) }

  edited = apply(record, edits)
  var differences = List<Difference>()
  for field, before in record.values {
    after = edited.value(field)
    if after != before { differences.push(Difference { field, before, after }) }
  }

  Suggestion { effort: total_effort(edits), edits, record: edited, differences, is_cheapest }
}

// How a suggestion has to differ from each one before it. With `separate` it edits none of that
// one's fields, and with `overlapping` it leaves at least one of them alone.
pub type Variety = separate | overlapping

// Whether a suggestion that edits these fields may follow the earlier ones.
internal fn Variety.admits(self, earlier: [Suggestion], fields: [Str]) -> Bool {
  claim every set: List<Edit> {
    if @may_follow(earlier, set) and are_fields_of(fields, set) { result }
  }

  claim every set: List<Edit> {
    if result and are_within(set, fields) { @may_follow(earlier, set) }
  }

  earlier.all(suggestion => match self {
    :separate => not suggestion.edits.any(each => fields.has(each.field))
    :overlapping => not suggestion.edits.all(each => fields.has(each.field))
  })
}

// Sorts suggestions by effort, and drops any that's then too like one before it.
internal fn Variety.cheapest_first(self, suggestions: [Suggestion]) -> List<Suggestion> {
  claim every each in result {
    any given in suggestions { identical(each, given) }
  }

  claim @are_different(result)

  var kept = List<Suggestion>()
  for suggestion in suggestions.sorted_by(each => each.effort) {
    invariant @are_different(kept)

    if @admits(kept, edited_fields(suggestion.edits)) { kept.push(suggestion) }
  }

  kept
}

pub type Outcome =
  | already_accepted
  | found(List<Suggestion>)      // As many as were asked for, or else all that there are.
  | impossible                   // Every allowed set of edits was refused.
  | cut_short(List<Suggestion>)  // There were too many sets to try. The list may be empty.

// The claims are written in terms of these definitions, which are never compiled.

pub spec fn Variety.are_different(self, suggestions: [Suggestion]) -> Bool {
  every later in 0..suggestions.size {
    every earlier in 0..later {
      @differs_from(suggestions[later].edits, suggestions[earlier].edits)
    }
  }
}

pub spec fn Variety.may_follow(self, earlier: [Suggestion], set: [Edit]) -> Bool {
  opaque
  every suggestion in earlier { @differs_from(set, suggestion.edits) }
}

pub spec fn Variety.differs_from(self, later: [Edit], earlier: [Edit]) -> Bool {
  match self {
    :separate => every a in earlier {
      every b in later { a.field != b.field }
    }
    :overlapping => any a in earlier {
      every b in later { a.field != b.field }
    }
  }
}

pub proof fn stay_different(variety: Variety, found: [Suggestion], next: Suggestion) {
  claim if variety.are_different(found) and variety.may_follow(found, next.edits) {
    variety.are_different(found + [next])
  }
}
