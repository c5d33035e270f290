// Estimates how far inside one bound a set could end up, if every edit that could still join it and
// would help were made. An estimate may be too hopeful, but it's never too gloomy.

part proofs/estimates

import ./bounds { Bound, Shift }
import ./edits {
  Edit, are_among, are_compatible, are_consistent, effects_of, is_member, same_is_added,
  value_stands,
}
import ./rivals { Disputes, are_rivals, sources_by_value }
import ./sources {
  Helper, Source, all_given, has_help, helpers_of, less_is_given, plain_is_shared, shares_are_given,
  shares_of,
}
import ./wanted { is_grown_from }

// What the sources give adds up, and the best of the setters goes on top. leeway.stet says how an
// estimate by field differs from one by value.
pub type Estimate { bound: Bound, sources: List<Source>, setters: List<Helper>, is_by_value: Bool }

// How far inside the bound a set could end up. The margin counts on this lift, and on this gain
// from each source.
pub type BestCase { pub readonly margin: i128, lift: i128, gains: List<i128> }

// What one more edit does to a best case. By field, it only takes the place of its own field's
// source, if there's one. By value, it has a cap for each source that it stands in the way of. The
// first could be a cap of 0 too, but reading that from a list made some searches a fifth slower.
pub type Cost { shift: Shift, own_source: Size? = none, caps: List<Cap> = [] }
type Cap { source: Size, most: i128 }

pub fn Estimate.by_field(bound: Bound, edits: [Edit]) -> Estimate {
  claim every set: List<Edit> {
    if are_among(set, edits)
        and are_compatible(set)
        and are_consistent(set)
        and bound.is_kept_by(set) {
      result.covers(set)
    }
  }

  shifts = edits.map(each => bound.shift([each]))
  adders = helpers_of(edits, shifts.map(shift => shift.gain))
  sources = adders.map(helper => Source.alone(helper))
  setters = helpers_of(edits, shifts.map(shift => shift.lift else 0))
  prove every set: List<Edit> {
    every each in edits { bound.gain_of([each]) <= shares_of(sources, set, each) }
  } by {
    plain_is_shared(adders, sources, set, each, bound.gain_of([each]))
  }

  Estimate { bound, sources, setters, is_by_value: false }
}

// Returns the estimate that goes with this one by field, or none if it would be no closer.
pub fn Estimate.by_value(self, edits: [Edit], disputes: Disputes) -> Estimate? {
  claim every set: List<Edit> {
    if result is some(estimate) and @covers(set) and are_compatible(set) and are_among(set, edits) {
      estimate.covers(set)
    }
  }

  adders = @sources.filter_map(source => if source is :alone(helper) { helper } else { none })
  if not are_rivals(adders, @setters, disputes) { return none }

  shifts = edits.map(each => @bound.shift([each]))
  amounts = shifts.map(shift => max(0, shift.lift else 0) + shift.gain)
  sources = sources_by_value(edits, amounts, adders + @setters, disputes)
  Estimate { bound: @bound, sources, setters: [], is_by_value: true }
}

// Stops adding up, and returns none, once it's clear that the margin is ample.
pub fn Estimate.best_case(
  self,
  chosen: [Edit],
  is_wanted: fn([Str]) -> Bool,
  ample: i128,
) -> BestCase? {
  claim every set: List<Edit> {
    if @covers(set) and is_grown_from(set, chosen, is_wanted) and result is some(best) {
      best.margin >= 0 and best.suffices(self, chosen, set)
    }
  }

  shift = @bound.shift(chosen)
  lift = shift.lift else @best_lift(chosen, is_wanted)
  var margin = @bound.slack + shift.gain + lift, gains = List<i128>()
  for at, source in @sources {
    invariant gains.size == at and margin == @bound.slack + shift.gain + lift + gains.sum()
    invariant every set: List<Edit> {
      every done in 0..at {
        if @covers(set) and is_grown_from(set, chosen, is_wanted) {
          @sources[done].given(chosen, set) <= gains[done]
        }
      }
    }

    if margin >= ample { return none }
    gain = source.best(chosen, is_wanted)
    margin += gain
    gains.push(gain)
  }

  best = BestCase { margin, lift, gains }

  prove every set: List<Edit> {
    if @covers(set) and is_grown_from(set, chosen, is_wanted) {
      best.margin >= 0 and best.suffices(self, chosen, set)
    }
  } by {
    best_case_suffices(self, best, chosen, set)
  }

  best
}

fn Estimate.best_lift(self, chosen: [Edit], is_wanted: fn([Str]) -> Bool) -> i128 {
  claim result >= 0
  claim every set: List<Edit> {
    every helper in @setters {
      if is_grown_from(set, chosen, is_wanted) and helper.is_ranked() {
        helper.gives_at_most(result, chosen, set)
      }
    }
  }

  var best: i128 = 0
  for helper in @setters { best = max(best, helper.best(chosen, is_wanted)) }

  best
}

// Returns none if the edit, given as a set of one, makes no difference here.
pub fn Estimate.cost_of(self, alone: [Edit; 1]) -> Cost? {
  claim every set: List<Edit> {
    if @covers(set) and is_member(alone[0], set) and result is some(cost) {
      cost.is_of(self, alone[0], set)
    }
  }

  shift = @bound.shift(alone)
  cost = if @is_by_value {
    Cost { shift, caps: caps_of(@sources, alone) }
  } else {
    Cost { shift, own_source: own_source_of(@sources, alone[0]) }
  }

  is_free =
    shift.gain == 0 and shift.lift is none and cost.own_source is none and cost.caps.is_empty()
  if is_free { none } else { cost }
}

fn own_source_of(sources: [Source], each: Edit) -> Size? {
  claim every set: List<Edit> {
    if is_member(each, set) and result is some(at) {
      sources.get(at) is some(source) and source.given([each], set) <= 0
    }
  }

  try sources.find_where(source => source is :alone(helper) and helper.field == each.field)
}

fn caps_of(sources: [Source], alone: [Edit; 1]) -> List<Cap> {
  claim every set: List<Edit> {
    if is_member(alone[0], set) and (every source in sources { source.is_sound() }) {
      are_caps_of(sources, alone[0], set, result)
    }
  }

  var caps = List<Cap>()
  for at, source in sources {
    most = source.best(alone, _ => true)
    if most < source.most() { caps.push(Cap { source: at, most }) }
  }

  // The queue reads these over and over, and is a quarter faster if they lie close together.
  caps.shrink_to_fit()
  caps
}

// Returns the most that this cost could take off the margin of any set.
pub fn Estimate.worst_of(self, cost: Cost) -> i128 {
  lost_lift = if cost.shift.lift is some(lift) {
    max(0, (@setters.map(helper => helper.most()).max() else 0) - lift)
  } else {
    0
  }

  own = if cost.own_source is some(at) { @sources[at].most() } else { 0 }
  own + cost.caps.sum(cap => @sources[cap.source].most() - cap.most) + lost_lift - cost.shift.gain
}

pub fn BestCase.affords(self, cost: Cost) -> Bool {
  claim result == (@margin_after(cost) >= 0)

  var margin = @margin + cost.shift.gain
  if cost.shift.lift is some(lift) { margin += lift - @lift }
  if cost.own_source is some(own) { margin -= @gains[own] }
  if margin < 0 { return false }

  spec uncapped = margin
  for at, cap in cost.caps {
    invariant margin == uncapped - forgone_by(cost.caps[..at], @gains)

    gain = @gains[cap.source]
    if gain > cap.most { margin -= gain - cap.most }
  }

  margin >= 0
}

// The claims are written in terms of these definitions, which are never compiled.

// Whether the set is one that this must never rule out.
pub spec fn Estimate.covers(self, set: [Edit]) -> Bool {
  opaque
  are_consistent(set)
    and @bound.is_kept_by(set)
    and (every source in @sources { source.is_sound() })
    and (every helper in @setters { helper.is_ranked() })
    and every each in set { @counts(each, set) }
}

// Whether the sources account for the edit's gain, and they or the setters for its lift.
spec fn Estimate.counts(self, each: Edit, set: [Edit]) -> Bool {
  (gain, lift) = (@bound.gain_of([each]), @bound.lift_of([each]) else 0)
  shares = shares_of(@sources, set, each)
  gain <= shares and (gain + lift <= shares or has_help(@setters, each, lift))
}

// Whether this is the lift of the chosen edits, or else no less than that of any setter in the set.
spec fn Estimate.has_no_better_lift(self, lift: Int, chosen: [Edit], set: [Edit]) -> Bool {
  if @bound.lift_of(chosen) is some(given) {
    lift == given
  } else {
    lift >= 0 and every helper in @setters { helper.gives_at_most(lift, chosen, set) }
  }
}

// Whether this affords each of the edits that the set adds to the chosen ones.
pub spec fn BestCase.suffices(self, estimate: Estimate, chosen: [Edit], set: [Edit]) -> Bool {
  opaque
  every each in set {
    every cost: Cost {
      if not chosen.has(each) and cost.is_of(estimate, each, set) { @margin_after(cost) >= 0 }
    }
  }
}

pub spec fn BestCase.margin_after(self, cost: Cost) -> Int {
  own = if cost.own_source is some(at) { @gains.get(at) else 0 } else { 0 }
  moved = cost.shift.gain - @lift + (cost.shift.lift else @lift)
  @margin + moved - own - forgone_by(cost.caps, @gains)
}

spec fn forgone_by(caps: [Cap], gains: [i128]) -> Int {
  caps.sum(cap => max(0, (gains.get(cap.source) else 0) - cap.most))
}

pub spec fn Cost.is_of(self, estimate: Estimate, each: Edit, set: [Edit]) -> Bool {
  opaque
  @shift.lift == estimate.bound.lift_of([each])
    and @shift.gain == estimate.bound.gain_of([each])
    and if @own_source is some(at) {
      @caps.size == 0 and are_caps_of(estimate.sources, each, set, [Cap { source: at, most: 0 }])
    } else {
      are_caps_of(estimate.sources, each, set, @caps)
    }
}

// Whether each cap is for another source, which gives no more than that to the rest of the set.
spec fn are_caps_of(sources: [Source], each: Edit, set: [Edit], caps: [Cap]) -> Bool {
  are_apart(caps) and every cap in caps {
    sources.get(cap.source) is some(source) and source.given([each], set) <= cap.most
  }
}

spec fn are_apart(caps: [Cap]) -> Bool {
  every later in 0..caps.size {
    every earlier in 0..later { caps[earlier].source != caps[later].source }
  }
}
