// Lemmas for the claims in estimates.stet.

part of estimates

// A set that keeps the bound is never ruled out by the best case of some of its edits.
proof fn best_case_suffices(estimate: Estimate, best: BestCase, chosen: [Edit], set: [Edit]) {
  require estimate.covers(set), are_compatible(set), are_compatible(chosen), are_among(chosen, set)
  require is_best_case(estimate, best, chosen, set)
  claim best.margin >= 0 and best.suffices(estimate, chosen, set)

  shift_is_at_most(estimate, best.lift, chosen, set, 0)

  // The sources give no more than the gains, so the margin is at least what the set has to spare.
  caps_hold(estimate.sources, best.gains, [], chosen, set)
  prove every each in set {
    every cost: Cost {
      if not chosen.has(each) and cost.is_of(estimate, each, set) { best.margin_after(cost) >= 0 }
    }
  } by {
    cost_is_afforded(estimate, best, chosen, set, each, cost)
  }
}

// Whether the margin adds up, and the set gets no more from any source or setter than it counts on.
spec fn is_best_case(estimate: Estimate, best: BestCase, chosen: [Edit], set: [Edit]) -> Bool {
  best.margin
      == estimate.bound.slack + estimate.bound.gain_of(chosen) + best.lift + best.gains.sum()
    and estimate.has_no_better_lift(best.lift, chosen, set)
    and best.gains.size == estimate.sources.size
    and every at, source in estimate.sources { source.given(chosen, set) <= best.gains[at] }
}

proof fn cost_is_afforded(
  estimate: Estimate,
  best: BestCase,
  chosen: [Edit],
  set: [Edit],
  each: Edit,
  cost: Cost,
) {
  require estimate.covers(set), are_compatible(set), are_compatible(chosen), are_among(chosen, set)
  require is_best_case(estimate, best, chosen, set)
  require set.has(each), not chosen.has(each), cost.is_of(estimate, each, set)
  claim best.margin_after(cost) >= 0

  spec more = chosen + [each]
  one_more_edit(estimate.bound, chosen, set, each)
  one_more_lift(estimate, best.lift, chosen, set, each)
  shift_is_at_most(estimate, estimate.bound.lift_of([each]) else best.lift, more, set, 0)
  prove every source in estimate.sources {
    source.given(more, set) <= min(source.given(chosen, set), source.given([each], set))
  } by {
    less_is_given(source.helpers_for(set), chosen, more, set)
    less_is_given(source.helpers_for(set), [each], more, set)
  }

  if cost.own_source is some(at) {
    caps_hold(estimate.sources, best.gains, [Cap { source: at, most: 0 }], more, set)
  } else {
    caps_hold(estimate.sources, best.gains, cost.caps, more, set)
  }
}

// The set's other edits add no more than the lift and what the sources give. The first `done` are
// already chosen.
proof fn shift_is_at_most(estimate: Estimate, lift: Int, chosen: [Edit], set: [Edit], done: Int) {
  require estimate.covers(set), are_compatible(set), are_compatible(chosen), are_among(chosen, set)
  require estimate.has_no_better_lift(lift, chosen, set)
  require 0 <= done <= set.size, every at in 0..done { chosen.has(set[at]) }
  claim (estimate.bound.lift_of(set) else 0) + estimate.bound.gain_of(set)
    <= lift + estimate.bound.gain_of(chosen) + all_given(estimate.sources, chosen, set)
  decreases set.size - done

  if done == set.size {
    same_is_added(estimate.bound.field, chosen, set)
    value_stands(estimate.bound.field, set, chosen)
    prove every source in estimate.sources { source.given(chosen, set) >= 0 }
  } else if chosen.has(set[done]) {
    shift_is_at_most(estimate, lift, chosen, set, done + 1)
  } else {
    spec each = set[done]
    one_more_lift(estimate, lift, chosen, set, each)
    shares_are_given(estimate.sources, chosen, set, each)
    shift_is_at_most(
      estimate,
      estimate.bound.lift_of([each]) else lift,
      chosen + [each],
      set,
      done + 1,
    )
  }
}

proof fn one_more_edit(bound: Bound, chosen: [Edit], set: [Edit], each: Edit) {
  require is_member(each, set), are_compatible(chosen), are_among(chosen, set), not chosen.has(each)
  claim are_compatible(chosen + [each]) and are_among(chosen + [each], set)
  claim bound.gain_of(chosen + [each]) == bound.gain_of(chosen) + bound.gain_of([each])
  claim bound.lift_of(chosen + [each]) == (bound.lift_of(chosen) else bound.lift_of([each]))

  prove effects_of(chosen + [each]) == effects_of(chosen) + effects_of([each])

  value_stands(bound.field, [each], chosen + [each])
}

// One more edit's own lift takes the place of the one that was counted on.
proof fn one_more_lift(estimate: Estimate, lift: Int, chosen: [Edit], set: [Edit], each: Edit) {
  require estimate.covers(set), are_compatible(set), are_compatible(chosen), are_among(chosen, set)
  require estimate.has_no_better_lift(lift, chosen, set), set.has(each), not chosen.has(each)

  spec after = estimate.bound.lift_of([each]) else lift
  claim estimate.has_no_better_lift(after, chosen + [each], set)
  claim after + estimate.bound.gain_of([each]) <= lift + shares_of(estimate.sources, set, each)

  one_more_edit(estimate.bound, chosen, set, each)
  value_stands(estimate.bound.field, chosen, set)
  value_stands(estimate.bound.field, [each], set)
  prove estimate.counts(each, set)
}

// No source gives more than its gain, or than its cap.
proof fn caps_hold(sources: [Source], gains: [i128], caps: [Cap], chosen: [Edit], set: [Edit]) {
  require gains.size == sources.size, are_apart(caps)
  require every at, source in sources { source.given(chosen, set) <= gains[at] }
  require every cap in caps {
    sources.get(cap.source) is some(source) and source.given(chosen, set) <= cap.most
  }

  claim all_given(sources, chosen, set) <= gains.sum() - forgone_by(caps, gains)
  decreases caps.size

  if caps.last() is some(last) {
    spec rest = caps[..caps.size - 1]
    spec capped = gains.with_item_at(last.source, min(gains[last.source], last.most))
    caps_hold(sources, capped, rest, chosen, set)
  }
}
