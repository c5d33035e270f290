// What edits do to one field, without making the record. Checking limits, estimating leeway and
// fitting guesses all work it out by a Total.

import ./edits { Change, Edit, Effect, effects_of, set_by, total_added }
import ./records { Value }

// What's added goes on top of the value that's set, in whatever order the changes come.
pub data Total { set_to: Value? = none, added: i128 = 0 }

pub fn Total.add(edit self, change: Change) {
  match change {
    :set(value) => @set_to = value
    :add(amount) => @added += amount
  }
}

// Returns where a number ends up, or none if it's been set to something that isn't a number.
pub fn Total.applied_to(self, start: Int) -> i128? {
  match @set_to {
    none => start + @added
    some(:number(value)) => value + @added
    some(_) => none
  }
}

// The queue asks this of every set, so it doesn't build a map as `totals_of` in limits.stet does.
pub fn total_of(field: Str, chosen: [Edit]) -> Total {
  claim result.is_of(field, effects_of(chosen))

  var total = Total {}
  for at, each in chosen {
    invariant total.is_of(field, effects_of(chosen[..at]))

    spec done = effects_of(chosen[..at]) + [Effect { field: each.field, change: each.change }]
    if each.field == field { total.add(each.change) }
    for next, effect in each.side_effects {
      invariant total.is_of(field, done + each.side_effects[..next])

      if effect.field == field { total.add(effect.change) }
    }
  }

  total
}

// The claims are written in terms of this definition, which is never compiled.

pub spec fn Total.is_of(self, field: Str, effects: [Effect]) -> Bool {
  @set_to == set_by(field, effects) and @added == total_added(field, effects)
}
