// Lemmas for the claims in leeway.stet.

part of leeway

// A set that keeps the bound is never ruled out by the best case of some of its edits.
proof fn best_case_suffices(bound: Bound, spare: Spare, chosen: [Edit], set: [Edit]) {
  require bound.covers(set), are_compatible(set), are_compatible(chosen), are_among(chosen, set)
  require spare.total == bound.slack + bound.axis.gain_of(chosen) + spare.lift + spare.gains.sum()
  require (bound.axis.lift_of(set) else 0) <= spare.lift
  require spare.gains.size == bound.adders.size
  require every gain in spare.gains { gain >= 0 }
  require every at, helper in bound.adders { helper.gives_at_most(spare.gains[at], chosen, set) }
  claim spare.suffices(bound, chosen, set)

  prove every each in set {
    if not chosen.has(each) { is_matched(bound, spare.gains, each) }
  } by {
    help_is_matched(bound, spare.gains, chosen, set, each)
  }

  gain_is_at_most(bound, spare.gains, chosen, set)
  prove every each in set {
    every sway: Sway {
      if not chosen.has(each) and sway.is_of(bound, each) { spare.left_after(sway) >= 0 }
    }
  } by {
    one_more_is_afforded(bound, spare, chosen, set, each, sway)
  }
}

proof fn one_more_is_afforded(
  bound: Bound,
  spare: Spare,
  chosen: [Edit],
  set: [Edit],
  each: Edit,
  sway: Sway,
) {
  require bound.is_kept_by(set),
    are_consistent(set),
    are_compatible(set),
    are_compatible(chosen),
    are_among(chosen, set)
  require spare.total == bound.slack + bound.axis.gain_of(chosen) + spare.lift + spare.gains.sum()
  require (bound.axis.lift_of(set) else 0) <= spare.lift
  require are_matched(bound, spare.gains, chosen, set)
  require set.has(each), not chosen.has(each), sway.is_of(bound, each)
  claim spare.left_after(sway) >= 0

  value_stands(bound.axis.field, [each], set)

  prove every other in set { other == each or other.field != each.field }
  if sway.adder is some(at) {
    gain_is_at_most(bound, spare.gains.with_item_at(at, 0), chosen + [each], set)
  } else {
    gain_is_at_most(bound, spare.gains, chosen + [each], set)
  }
}

// Whether each helpful edit that the set adds has a gain, for its own field, that's at least its
// own.
spec fn are_matched(bound: Bound, gains: [i128], chosen: [Edit], set: [Edit]) -> Bool {
  gains.size == bound.adders.size
    and (every gain in gains { gain >= 0 })
    and every each in set { chosen.has(each) or is_matched(bound, gains, each) }
}

spec fn is_matched(bound: Bound, gains: [i128], each: Edit) -> Bool {
  bound.axis.gain_of([each]) <= 0 or any at in 0..min(gains.size, bound.adders.size) {
    bound.adders[at].field == each.field and bound.axis.gain_of([each]) <= gains[at]
  }
}

proof fn help_is_matched(bound: Bound, gains: [i128], chosen: [Edit], set: [Edit], each: Edit) {
  require gains.size == bound.adders.size
  require every at, helper in bound.adders { helper.gives_at_most(gains[at], chosen, set) }
  require set.has(each),
    not chosen.has(each),
    has_help(bound.adders, each, bound.axis.gain_of([each]))
  claim is_matched(bound, gains, each)
}

// A set has one edit for a field, so each of the gains is used up at most once.
proof fn gain_is_at_most(bound: Bound, gains: [i128], chosen: [Edit], set: [Edit]) {
  require are_compatible(set), are_compatible(chosen), are_among(chosen, set)
  require are_matched(bound, gains, chosen, set)
  claim bound.axis.gain_of(set) <= bound.axis.gain_of(chosen) + gains.sum()
  decreases set.size

  if set.last() is some(last) {
    spec rest = set[..set.size - 1]
    spec gain = bound.axis.gain_of([last])
    prove every each in rest { each.field != last.field }
    if chosen.find(last) is some(at) {
      gain_without(bound.axis, chosen, at)
      gain_is_at_most(bound, gains, chosen.without(at), rest)
    } else if gain > 0
        and range_list(0, gains.size)
            .find_where(at => bound.adders[at].field == last.field and gain <= gains[at])
          is some(at) {
      gain_is_at_most(bound, gains.with_item_at(at, 0), chosen, rest)
    } else {
      prove gain <= 0
      gain_is_at_most(bound, gains, chosen, rest)
    }
  }
}

proof fn gain_without(axis: Axis, set: [Edit], at: Int) {
  require 0 <= at < set.size
  claim axis.gain_of(set) == axis.gain_of(set.without(at)) + axis.gain_of([set[at]])
}

proof fn lift_has_a_setter(axis: Axis, set: [Edit]) {
  require are_compatible(set), are_consistent(set)
  claim axis.lift_of(set) is none or any each in set { axis.lift_of([each]) == axis.lift_of(set) }

  if set_by(axis.field, effects_of(set)) is some(value) {
    prove any each in set {
      any x in effects_of_one(each) { x.field == axis.field and x.change == :set(value) }
    }
  }
}

proof fn lift_is_at_most(bound: Bound, chosen: [Edit], set: [Edit], lift: Int) {
  require bound.covers(set), are_compatible(set), are_compatible(chosen), are_among(chosen, set)
  require if bound.axis.lift_of(chosen) is some(given) {
    lift == given
  } else {
    lift >= 0 and every helper in bound.setters { helper.gives_at_most(lift, chosen, set) }
  }

  claim (bound.axis.lift_of(set) else 0) <= lift

  value_stands(bound.axis.field, chosen, set)
  lift_has_a_setter(bound.axis, set)
  prove every each in set {
    if bound.axis.lift_of(chosen) is none and not chosen.has(each) {
      (bound.axis.lift_of([each]) else 0) <= lift
    }
  } by {
    prove has_help(bound.setters, each, bound.axis.lift_of([each]) else 0)
  }

  prove every each in chosen {
    bound.axis.lift_of([each]) is none or bound.axis.lift_of(chosen) is not none
  } by {
    value_stands(bound.axis.field, [each], chosen)
  }
}
