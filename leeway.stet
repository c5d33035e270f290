// Tells how much further a set of edits could take each limited field, if every edit that could
// still join it and would help were made. A set that's out even then has overshot for good, and so
// has every set that includes it.

import ./edits {
  Edit, are_among, are_compatible, are_consistent, effects_of, last_set, total_added,
}
import ./limits { Limits, keeps_limits, total_of }
import ./queue { has_room, is_in_play }
import ./records { Record }

pub type Leeway {
  bounds: List<Bound>,
  harms: List<List<Harm>>,  // For each edit, by its position.
}

// One floor or ceiling, as it applies to one record.
type Bound {
  axis: Axis,
  slack: i128,  // How far inside it the field starts.
  worst_harm: i128,
  adders: List<Helper>,
  setters: List<Helper>,
}

// Measures changes to a field so that more is safer: upward for a floor, and downward for a
// ceiling.
type Axis { field: Text, start: Int, is_floor: Bool }

// The edits of one field that move another the safe way, with the most helpful first.
type Helper { field: Text, helps: List<Help> }
type Help { by: Edit, amount: i128 }

// How far an edit's additions go toward one of the bounds.
type Harm { bound: Size, amount: i128 }

// What a set could have to spare at each bound, which is none where no edit could use it up.
pub type Spare { amounts: List<i128?> }

// Leaves out the edits that overshoot for good by themselves, so that nothing looks at them again.
pub fn within_reach(record: Record, limits: Limits, take edits: List<Edit>) -> List<Edit> {
  if limits.is_empty() { return edits }

  leeway = Leeway(record, limits, edits)
  edits.filter(each => leeway.after([each], _ => true) is not none)
}

pub fn Leeway.new(record: Record, limits: Limits, edits: [Edit]) -> Leeway {
  var bounds = List<Bound>()
  for field, limit in limits {
    some(:number(start)) = record.values.get(field) else continue
    if limit.floor is some(floor) {
      bounds.push(Bound(Axis { field, start, is_floor: true }, floor, edits))
    }

    if limit.ceiling is some(ceiling) {
      bounds.push(Bound(Axis { field, start, is_floor: false }, ceiling, edits))
    }
  }

  Leeway { harms: List.filled_by(edits.size, at => harms_of(bounds, edits[at..at + 1])), bounds }
}

fn Bound.new(take axis: Axis, limit: Int, edits: [Edit]) -> Bound {
  var worst_harm: i128 = 0, adds = List<Help>(), sets = List<Help>()
  for at, each in edits {
    (lift, gain) = axis.shift(edits[at..at + 1])
    worst_harm = max(worst_harm, -gain)
    if gain > 0 { adds.push(Help { by: each, amount: gain }) }
    if lift is some(amount) and amount > 0 { sets.push(Help { by: each, amount }) }
  }

  slack = max(0, axis.inward(i128(axis.start) - limit))
  Bound { axis, slack, worst_harm, adders: helpers_of(adds), setters: helpers_of(sets) }
}

fn helpers_of(helps: [Help]) -> List<Helper> {
  by_field = helps.sorted_by(help => -help.amount).group_by(help => help.by.field)
  by_field.map((field, group) => Helper { field, helps: group })
}

fn harms_of(bounds: [Bound], alone: [Edit]) -> List<Harm> {
  var harms = List<Harm>()
  for at, bound in bounds {
    (_, gain) = bound.axis.shift(alone)
    if gain < 0 { harms.push(Harm { bound: at, amount: -gain }) }
  }

  harms
}

fn Axis.inward(self, amount: i128) -> i128 {
  if @is_floor { amount } else { -amount }
}

// Returns how far the edits move the field by setting it, if they do, and how far by adding to it.
fn Axis.shift(self, edits: [Edit]) -> (i128?, i128) {
  total = total_of(@field, edits)
  lift = if total.set_to is some(:number(value)) {
    some(@inward(i128(value) - @start))
  } else {
    none
  }

  (lift, @inward(total.added))
}

// Returns none if the chosen edits have overshot for good.
pub fn Leeway.after(self, chosen: [Edit], is_wanted: fn([Str]) -> Bool) -> Spare? {
  amounts = @bounds.map(bound => bound.spare(chosen, is_wanted))
  if amounts.any(spare => spare is some(amount) and amount < 0) { return none }
  Spare { amounts }
}

// Whether the edit at this position might join a set with this much to spare. It's a quick look,
// and `after` may still rule the two out.
pub fn Leeway.affords(self, spare: Spare, pick: Size) -> Bool {
  @harms[pick].all(harm => spare.amounts[harm.bound] is not some(left) or harm.amount <= left)
}

fn Bound.spare(self, chosen: [Edit], is_wanted: fn([Str]) -> Bool) -> i128? {
  (lift, gain) = @axis.shift(chosen)
  var spare = @slack + gain + (lift else @best_lift(chosen, is_wanted))
  for helper in @adders {
    if spare >= @worst_harm { return none }
    spare += helper.best(chosen, is_wanted)
  }

  spare
}

// A field is only set to one value, so these helps don't add up.
fn Bound.best_lift(self, chosen: [Edit], is_wanted: fn([Str]) -> Bool) -> i128 {
  var best: i128 = 0
  for helper in @setters { best = max(best, helper.best(chosen, is_wanted)) }
  best
}

// Returns the most that one of these edits could help, of those that can join the chosen ones.
fn Helper.best(self, chosen: [Edit], is_wanted: fn([Str]) -> Bool) -> i128 {
  if not has_room(chosen, @field, is_wanted) { return 0 }
  @helps.first_where(help => not chosen.any(each => each.clashes_with(help.by)))?.amount else 0
}
