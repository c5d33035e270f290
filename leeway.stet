// Tells how far inside each limit a set of edits could end up, if every edit that could still join
// it and would help were made. A set that's out even then has overshot for good, and so has every
// set that includes it. rivals.stet takes a closer look where helps are contradicted.

part rivals, proofs/leeway, proofs/rivals

import ./edits {
  Edit, agree, are_among, are_compatible, are_consistent, effects_of, effects_of_one, same_is_added,
  set_by, total_added, value_stands,
}
import ./limits { Limits, keeps_limits }
import ./records { Record, Value }
import ./sources {
  Choice, Help, Helper, Offer, Source, all_given, has_help, help_is_shared, helpers_of,
  less_is_given, one_share_is_less, plain_is_shared, share_in, shares_are_given, shares_of,
}
import ./totals { total_of }
import ./wanted { is_grown_from }

pub type Leeway {
  pub readonly edits: ProofOnly<List<Edit>>,
  bounds: List<Bound>,
  sways: List<List<Sway>>,  // For each edit, by its position.
  rivalries: List<Rivalry>,
}

// One floor or ceiling, as it applies to one record.
type Bound {
  axis: Axis,
  slack: i128,  // How far inside it the field starts.
  ample: i128,  // The most that one more edit could take off what a set has to spare.
  adders: List<Helper>,
  setters: List<Helper>,
}

// Measures changes to a field so that more is safer: up for a floor, and down for a ceiling.
type Axis { field: Text, start: Int, is_floor: Bool }

// How far some edits move a field by setting it, if they do, and how far by adding to it.
type Shift { lift: i128?, gain: i128 }

// What one edit does at a bound. It takes the place of its own field's adder, if there's one.
type Sway { bound: Size, shift: Shift, adder: Size? }

// How a set could stand at each bound, which is none where it has ample to spare.
pub type Outlook { spares: List<Spare?>, prospects: List<Prospect?> }

// The total counts on the lift, and on what each of the bound's adders could give.
type Spare { total: i128, lift: i128, gains: List<i128> }

// Leaves out the edits that overshoot for good by themselves, so that nothing looks at them again.
pub fn within_reach(record: Record, limits: Limits, take edits: List<Edit>) -> List<Edit> {
  claim are_among(result, old edits)
  claim every set: List<Edit> {
    if is_sought(record, limits, old edits, set) { are_among(set, result) }
  }

  if limits.is_empty() { return edits }

  bounds = bounds_of(record, limits, edits)
  edits.filter(each => bounds.all(bound => bound.reaches(each)))
}

fn Bound.reaches(self, each: Edit) -> Bool {
  claim every set: List<Edit> {
    if @covers(set) and are_compatible(set) and set.has(each) { result }
  }

  @spare([each], _ => true) is not some(spare) or spare.total >= 0
}

pub fn Leeway.new(record: Record, limits: Limits, edits: [Edit]) -> Leeway {
  claim result.edits == edits
  claim every set: List<Edit> {
    if is_sought(record, limits, edits, set) { result.covers(set) }
  }

  bounds = bounds_of(record, limits, edits)
  sways = edits.map(each => sways_of(bounds, each))
  prove every pick, each in edits { are_sways_of(bounds, each, sways[pick]) }
  disputes = if bounds.is_empty() { Disputes() } else { disputes_in(edits) }
  rivalries = bounds.filter_map(bound => Rivalry.of(bound, edits, disputes))
  Leeway { edits: proof_only(edits), sways, bounds, rivalries }
}

fn bounds_of(record: Record, limits: Limits, edits: [Edit]) -> List<Bound> {
  claim every bound in result { bound.knows(edits) and bound.follows_from(record, limits) }

  var bounds = List<Bound>()
  for field, limit in limits {
    invariant every bound in bounds { bound.knows(edits) and bound.follows_from(record, limits) }

    some(:number(start)) = record.values.get(field) else continue
    if limit.floor is some(floor) {
      bounds.push(Bound(Axis { field, start, is_floor: true }, floor, edits))
    }

    if limit.ceiling is some(ceiling) {
      bounds.push(Bound(Axis { field, start, is_floor: false }, ceiling, edits))
    }
  }

  bounds
}

fn Bound.new(take axis: Axis, limit: Int, edits: [Edit]) -> Bound {
  claim result.axis == old axis and result.knows(edits)
  claim result.slack == max(0, result.axis.toward(result.axis.start - limit))

  shifts = edits.map(each => axis.shift([each]))
  (gains, lifts) = (shifts.map(shift => shift.gain), shifts.map(shift => shift.lift else 0))
  Bound {
    slack: max(0, axis.inward(i128(axis.start) - limit)),
    ample: spread(gains) + spread(lifts),
    adders: helpers_of(edits, gains),
    setters: helpers_of(edits, lifts),
    axis,
  }
}

// Returns the width of the least range that has all the amounts and 0.
fn spread(amounts: [i128]) -> i128 { max(0, amounts.max() else 0) - min(0, amounts.min() else 0) }

fn sways_of(bounds: [Bound], each: Edit) -> List<Sway> {
  claim are_sways_of(bounds, each, result)

  var sways = List<Sway>()
  if bounds.is_empty() { return sways }

  alone = [each]
  for at, bound in bounds {
    shift = bound.axis.shift(alone)
    adder = bound.adders.find_where(helper => helper.field == each.field)
    if shift.gain != 0 or shift.lift is not none or adder is not none {
      sways.push(Sway { bound: at, shift, adder })
    }
  }

  sways
}

fn Axis.inward(self, amount: i128) -> i128 {
  if @is_floor { amount } else { -amount }
}

fn Axis.shift(self, edits: [Edit]) -> Shift {
  claim result.lift == @lift_of(edits) and result.gain == @gain_of(edits)

  total = total_of(@field, edits)
  gain = @inward(total.added)
  some(:number(value)) = total.set_to else return Shift { lift: none, gain }
  Shift { lift: @inward(i128(value) - @start), gain }
}

// Returns none if the chosen edits have overshot for good.
pub fn Leeway.after(self, chosen: [Edit], is_wanted: fn([Str]) -> Bool) -> Outlook? {
  claim every set: List<Edit> {
    if @covers(set) and is_grown_from(set, chosen, is_wanted) {
      result is some(outlook) and @affords_the_rest(outlook, chosen, set)
    }
  }

  spares = @bounds.map(bound => bound.spare(chosen, is_wanted))
  if spares.any(each => each is some(spare) and spare.total < 0) { return none }
  prospects = @rivalries.map(rivalry => rivalry.prospect(chosen, is_wanted))
  if prospects.any(each => each is some(prospect) and prospect.total < 0) { return none }
  Outlook { spares, prospects }
}

// Whether the edit at this position might join a set that has this outlook. It's a quick look, and
// `after` may still rule the two out, if each stands in the way of a different part of some help.
pub fn Leeway.affords(self, outlook: Outlook, pick: Size) -> Bool {
  claim result == @is_afforded(outlook, pick)

  for at, rivalry in @rivalries {
    if outlook.prospects[at] is some(prospect) and not prospect.affords(rivalry.tolls[pick]) {
      return false
    }
  }

  @sways[pick].all(sway => outlook.spares[sway.bound] is not some(spare) or spare.affords(sway))
}

fn Spare.affords(self, sway: Sway) -> Bool {
  claim result == (@left_after(sway) >= 0)

  forgone = if sway.adder is some(at) { @gains[at] } else { 0 }
  @total - forgone + sway.shift.gain - @lift + (sway.shift.lift else @lift) >= 0
}

fn Bound.spare(self, chosen: [Edit], is_wanted: fn([Str]) -> Bool) -> Spare? {
  claim every set: List<Edit> {
    if @covers(set) and is_grown_from(set, chosen, is_wanted) and result is some(spare) {
      spare.suffices(self, chosen, set)
    }
  }

  shift = @axis.shift(chosen)
  lift = shift.lift else @best_lift(chosen, is_wanted)
  var total = @slack + shift.gain + lift, gains = List<i128>()
  for at, helper in @adders {
    invariant gains.size == at and total == @slack + shift.gain + lift + gains.sum()
    invariant every set: List<Edit> {
      every done in 0..at {
        if is_grown_from(set, chosen, is_wanted) and @adders[done].is_ranked() {
          @adders[done].gives_at_most(gains[done], chosen, set)
        }
      }
    }

    if total >= @ample { return none }
    gain = helper.best(chosen, is_wanted)
    total += gain
    gains.push(gain)
  }

  spare = Spare { total, lift, gains }
  prove every set: List<Edit> {
    if @covers(set) and is_grown_from(set, chosen, is_wanted) {
      (@axis.lift_of(set) else 0) <= lift
    }
  } by {
    lift_is_at_most(self, chosen, set, lift)
  }

  prove every set: List<Edit> {
    if @covers(set) and is_grown_from(set, chosen, is_wanted) { spare.suffices(self, chosen, set) }
  } by {
    best_case_suffices(self, spare, chosen, set)
  }

  spare
}

// A field is only set to one value, so these helps don't add up.
fn Bound.best_lift(self, chosen: [Edit], is_wanted: fn([Str]) -> Bool) -> i128 {
  claim result >= 0
  claim every set: List<Edit> {
    every helper in @setters {
      if is_grown_from(set, chosen, is_wanted) and helper.is_ranked() {
        helper.gives_at_most(result, chosen, set)
      }
    }
  }

  var best: i128 = 0
  for helper in @setters { best = max(best, helper.best(chosen, is_wanted)) }

  best
}

// The claims are written in terms of these definitions, which are never compiled.

// Whether the set is made of these edits, can be made, and keeps the limits.
pub spec fn is_sought(record: Record, limits: Limits, edits: [Edit], set: [Edit]) -> Bool {
  are_among(set, edits)
    and are_compatible(set)
    and are_consistent(set)
    and keeps_limits(record, limits, set)
}

// Whether the set is one that this must never rule out.
pub spec fn Leeway.covers(self, set: [Edit]) -> Bool {
  opaque
  are_compatible(set)
    and @sways.size == @edits.size
    and (every pick, each in @edits { are_sways_of(@bounds, each, @sways[pick]) })
    and (every bound in @bounds { bound.covers(set) })
    and every rivalry in @rivalries { rivalry.covers(set) and rivalry.has_tolls(@edits, set) }
}

pub spec fn Leeway.affords_the_rest(self, outlook: Outlook, chosen: [Edit], set: [Edit]) -> Bool {
  every pick, each in @edits {
    if set.has(each) and not chosen.has(each) { @is_afforded(outlook, pick) }
  }
}

pub spec fn Leeway.is_afforded(self, outlook: Outlook, pick: Int) -> Bool {
  opaque
  (@sways.get(pick) is some(sways) and every sway in sways {
    if outlook.spares.get(sway.bound) is some(some(spare)) { spare.left_after(sway) >= 0 }
  })
    and every at, rivalry in @rivalries {
      if outlook.prospects.get(at) is some(some(prospect))
          and rivalry.tolls.get(pick) is some(toll) {
        prospect.left_after(toll) >= 0
      }
    }
}

spec fn Bound.covers(self, set: [Edit]) -> Bool {
  opaque
  are_consistent(set) and @knows(set) and @is_kept_by(set)
}

spec fn Bound.is_kept_by(self, set: [Edit]) -> Bool {
  @slack + (@axis.lift_of(set) else 0) + @axis.gain_of(set) >= 0
}

spec fn Bound.follows_from(self, record: Record, limits: Limits) -> Bool {
  opaque
  every set: List<Edit> {
    if keeps_limits(record, limits, set) { @is_kept_by(set) }
  }
}

// Whether each of these edits that helps is listed.
spec fn Bound.knows(self, edits: [Edit]) -> Bool {
  (every helper in @adders { helper.is_ranked() })
    and (every helper in @setters { helper.is_ranked() })
    and every each in edits {
      has_help(@adders, each, @axis.gain_of([each]))
        and has_help(@setters, each, @axis.lift_of([each]) else 0)
    }
}

spec fn are_sways_of(bounds: [Bound], each: Edit, sways: [Sway]) -> Bool {
  opaque
  every sway in sways {
    bounds.get(sway.bound) is some(bound) and sway.is_of(bound, each)
  }
}

spec fn Sway.is_of(self, bound: Bound, each: Edit) -> Bool {
  @shift.lift == bound.axis.lift_of([each])
    and @shift.gain == bound.axis.gain_of([each])
    and if @adder is some(at) {
      bound.adders.get(at) is some(helper) and helper.field == each.field
    }
}

// Whether this rules out neither the set, nor any of the edits that it adds to the chosen ones.
spec fn Spare.suffices(self, bound: Bound, chosen: [Edit], set: [Edit]) -> Bool {
  opaque
  @total >= 0 and every each in set {
    every sway: Sway {
      if not chosen.has(each) and sway.is_of(bound, each) { @left_after(sway) >= 0 }
    }
  }
}

spec fn Spare.left_after(self, sway: Sway) -> Int {
  forgone = if sway.adder is some(at) { @gains.get(at) else 0 } else { 0 }
  @total - forgone + sway.shift.gain - @lift + (sway.shift.lift else @lift)
}

spec fn Axis.toward(self, amount: Int) -> Int {
  if @is_floor { amount } else { -amount }
}

spec fn Axis.gain_of(self, set: [Edit]) -> Int { @toward(total_added(@field, effects_of(set))) }

spec fn Axis.lift_of(self, set: [Edit]) -> Int? {
  if set_by(@field, effects_of(set)) is some(:number(value)) {
    @toward(value - @start)
  } else {
    none
  }
}
