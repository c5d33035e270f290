// Treats a floor and a ceiling alike, by measuring changes so that more is safer: up for a floor,
// and down for a ceiling.

import ./edits { Edit, effects_of, set_by, total_added }
import ./limits { Limits, keeps_limits }
import ./records { Record }
import ./totals { total_of }

// One floor or ceiling, as it applies to one record. The field starts `slack` inside it.
pub data Bound { field: Text, start: Int, is_floor: Bool, slack: i128 }

// How far some edits move the field. The lift is by setting it, if they do, and the gain is by
// adding to it. Gains add up, but lifts don't, since a field is only set to one value.
pub data Shift { lift: i128?, gain: i128 }

pub fn bounds_of(record: Record, limits: Limits) -> List<Bound> {
  claim every bound in result { bound.follows_from(record, limits) }

  var bounds = List<Bound>()
  for field, limit in limits {
    invariant every bound in bounds { bound.follows_from(record, limits) }

    some(:number(start)) = record.values.get(field) else continue
    if limit.floor is some(floor) {
      bounds.push(Bound { field, start, is_floor: true, slack: max(0, i128(start) - floor) })
    }

    if limit.ceiling is some(ceiling) {
      bounds.push(Bound { field, start, is_floor: false, slack: max(0, ceiling - i128(start)) })
    }
  }

  bounds
}

pub fn Bound.shift(self, edits: [Edit]) -> Shift {
  claim result.lift == @lift_of(edits) and result.gain == @gain_of(edits)

  total = total_of(@field, edits)
  gain = @inward(total.added)
  some(:number(value)) = total.set_to else return Shift { lift: none, gain }
  Shift { lift: @inward(i128(value) - @start), gain }
}

fn Bound.inward(self, amount: i128) -> i128 {
  if @is_floor { amount } else { -amount }
}

// The claims are written in terms of these definitions, which are never compiled.

pub spec fn Bound.is_kept_by(self, set: [Edit]) -> Bool {
  @slack + (@lift_of(set) else 0) + @gain_of(set) >= 0
}

pub spec fn Bound.follows_from(self, record: Record, limits: Limits) -> Bool {
  opaque
  every set: List<Edit> {
    if keeps_limits(record, limits, set) { @is_kept_by(set) }
  }
}

pub spec fn Bound.gain_of(self, set: [Edit]) -> Int {
  @toward(total_added(@field, effects_of(set)))
}

pub spec fn Bound.lift_of(self, set: [Edit]) -> Int? {
  if set_by(@field, effects_of(set)) is some(:number(value)) {
    @toward(value - @start)
  } else {
    none
  }
}

spec fn Bound.toward(self, amount: Int) -> Int {
  if @is_floor { amount } else { -amount }
}
