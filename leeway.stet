// Tells how far inside each limit a set of edits could end up, if every edit that could still join
// it and would help were made. A set that's out even then has overshot for good, and so has every
// set that includes it.

import ./edits { Edit }
import ./limits { Limits, total_of }
import ./queue { has_room }
import ./records { Record }

pub type Leeway {
  bounds: List<Bound>,
  sways: List<List<Sway>>,  // For each edit, by its position.
}

// One floor or ceiling, as it applies to one record.
type Bound {
  axis: Axis,
  slack: i128,  // How far inside it the field starts.
  ample: i128,  // The most that one more edit could take off what a set has to spare.
  adders: List<Helper>,
  setters: List<Helper>,
}

// Measures changes to a field so that more is safer: up for a floor, and down for a ceiling.
type Axis { field: Text, start: Int, is_floor: Bool }

// How far some edits move a field by setting it, if they do, and how far by adding to it.
type Shift { lift: i128?, gain: i128 }

// The edits of one field that move another the safe way, with the most helpful first.
type Helper { field: Text, helps: List<Help> }
type Help { by: Edit, amount: i128 }

// What one edit does at a bound. It takes the place of its own field's adder, if there's one.
type Sway { bound: Size, shift: Shift, adder: Size? }

// How a set could stand at each bound, which is none where it has ample to spare.
pub type Outlook { spares: List<Spare?> }

// The total counts on the lift, and on what each of the bound's adders could give.
type Spare { total: i128, lift: i128, gains: List<i128> }

// Leaves out the edits that overshoot for good by themselves, so that nothing looks at them again.
pub fn within_reach(record: Record, limits: Limits, take edits: List<Edit>) -> List<Edit> {
  if limits.is_empty() { return edits }

  leeway = Leeway(record, limits, edits)
  edits.filter(each => leeway.after([each], _ => true) is not none)
}

pub fn Leeway.new(record: Record, limits: Limits, edits: [Edit]) -> Leeway {
  var bounds = List<Bound>()
  for field, limit in limits {
    some(:number(start)) = record.values.get(field) else continue
    if limit.floor is some(floor) {
      bounds.push(Bound(Axis { field, start, is_floor: true }, floor, edits))
    }

    if limit.ceiling is some(ceiling) {
      bounds.push(Bound(Axis { field, start, is_floor: false }, ceiling, edits))
    }
  }

  Leeway { sways: edits.map(each => sways_of(bounds, each)), bounds }
}

fn Bound.new(take axis: Axis, limit: Int, edits: [Edit]) -> Bound {
  shifts = edits.map(each => axis.shift([each]))
  (gains, lifts) = (shifts.map(shift => shift.gain), shifts.map(shift => shift.lift else 0))
  Bound {
    slack: max(0, axis.inward(i128(axis.start) - limit)),
    ample: spread(gains) + spread(lifts),
    adders: helpers_of(edits, gains),
    setters: helpers_of(edits, lifts),
    axis,
  }
}

// Returns the width of the least range that has all the amounts and 0.
fn spread(amounts: [i128]) -> i128 { max(0, amounts.max() else 0) - min(0, amounts.min() else 0) }

fn helpers_of(edits: [Edit], amounts: [i128]) -> List<Helper> {
  var helps = List<Help>()
  for at, amount in amounts {
    if amount > 0 { helps.push(Help { by: edits[at], amount }) }
  }

  by_field = helps.sorted_by(help => -help.amount).group_by(help => help.by.field)
  by_field.map((field, group) => Helper { field, helps: group })
}

fn sways_of(bounds: [Bound], each: Edit) -> List<Sway> {
  var sways = List<Sway>()
  if bounds.is_empty() { return sways }

  alone = [each]
  for at, bound in bounds {
    shift = bound.axis.shift(alone)
    adder = bound.adders.find_where(helper => helper.field == each.field)
    if shift.gain != 0 or shift.lift is not none or adder is not none {
      sways.push(Sway { bound: at, shift, adder })
    }
  }

  sways
}

fn Axis.inward(self, amount: i128) -> i128 {
  if @is_floor { amount } else { -amount }
}

fn Axis.shift(self, edits: [Edit]) -> Shift {
  total = total_of(@field, edits)
  gain = @inward(total.added)
  some(:number(value)) = total.set_to else return Shift { lift: none, gain }
  Shift { lift: @inward(i128(value) - @start), gain }
}

// Returns none if the chosen edits have overshot for good.
pub fn Leeway.after(self, chosen: [Edit], is_wanted: fn([Str]) -> Bool) -> Outlook? {
  spares = @bounds.map(bound => bound.spare(chosen, is_wanted))
  if spares.any(each => each is some(spare) and spare.total < 0) { return none }
  Outlook { spares }
}

// Whether the edit at this position might join a set that has this outlook. It's a quick look, and
// `after` may still rule the two out, if the edit stands in the way of another field's help.
pub fn Leeway.affords(self, outlook: Outlook, pick: Size) -> Bool {
  @sways[pick].all(sway => outlook.spares[sway.bound] is not some(spare) or spare.affords(sway))
}

fn Spare.affords(self, sway: Sway) -> Bool {
  forgone = if sway.adder is some(at) { @gains[at] } else { 0 }
  @total - forgone + sway.shift.gain - @lift + (sway.shift.lift else @lift) >= 0
}

fn Bound.spare(self, chosen: [Edit], is_wanted: fn([Str]) -> Bool) -> Spare? {
  shift = @axis.shift(chosen)
  lift = shift.lift else @best_lift(chosen, is_wanted)
  var total = @slack + shift.gain + lift, gains = List<i128>()
  for helper in @adders {
    if total >= @ample { return none }
    gain = helper.best(chosen, is_wanted)
    total += gain
    gains.push(gain)
  }

  Spare { total, lift, gains }
}

// A field is only set to one value, so these helps don't add up.
fn Bound.best_lift(self, chosen: [Edit], is_wanted: fn([Str]) -> Bool) -> i128 {
  var best: i128 = 0
  for helper in @setters { best = max(best, helper.best(chosen, is_wanted)) }
  best
}

// Returns the most that one of these edits could help, of those that can join the chosen ones.
fn Helper.best(self, chosen: [Edit], is_wanted: fn([Str]) -> Bool) -> i128 {
  if not has_room(chosen, @field, is_wanted) { return 0 }
  @helps.first_where(help => not chosen.any(each => each.clashes_with(help.by)))?.amount else 0
}
