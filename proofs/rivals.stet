// Lemmas for the claims in rivals.stet.

part of leeway

// A set that keeps the bound is never ruled out by the prospect of some of its edits.
proof fn prospect_suffices(rivalry: Rivalry, prospect: Prospect, chosen: [Edit], set: [Edit]) {
  require rivalry.covers(set), are_compatible(set), are_compatible(chosen), are_among(chosen, set)
  require prospect.total == rivalry.slack + rivalry.axis.reach_of(chosen) + prospect.gains.sum()
  require prospect.is_lifted == (rivalry.axis.lift_of(chosen) is not none)
  require prospect.gains.size == rivalry.sources.size
  require every at, source in rivalry.sources { source.given(chosen, set) <= prospect.gains[at] }
  claim prospect.suffices(rivalry, chosen, set)

  reach_is_at_most(rivalry, chosen, set, 0)

  // The sources give no more than the gains, so the total is at least what the set has to spare.
  caps_hold(rivalry.sources, prospect.gains, [], chosen, set)
  prove every each in set {
    every toll: Toll {
      if not chosen.has(each) and toll.is_of(rivalry, each, set) { prospect.left_after(toll) >= 0 }
    }
  } by {
    toll_is_afforded(rivalry, prospect, chosen, set, each, toll)
  }
}

proof fn toll_is_afforded(
  rivalry: Rivalry,
  prospect: Prospect,
  chosen: [Edit],
  set: [Edit],
  each: Edit,
  toll: Toll,
) {
  require rivalry.covers(set), are_compatible(set), are_compatible(chosen), are_among(chosen, set)
  require prospect.total == rivalry.slack + rivalry.axis.reach_of(chosen) + prospect.gains.sum()
  require prospect.is_lifted == (rivalry.axis.lift_of(chosen) is not none)
  require prospect.gains.size == rivalry.sources.size
  require every at, source in rivalry.sources { source.given(chosen, set) <= prospect.gains[at] }
  require set.has(each), not chosen.has(each), toll.is_of(rivalry, each, set)
  claim prospect.left_after(toll) >= 0

  spec more = chosen + [each]
  one_more_edit(rivalry.axis, chosen, set, each)
  reach_is_at_most(rivalry, more, set, 0)
  prove every source in rivalry.sources {
    source.given(more, set) <= min(source.given(chosen, set), source.given([each], set))
  } by {
    less_is_given(source.helpers_for(set), chosen, more, set)
    less_is_given(source.helpers_for(set), [each], more, set)
  }

  caps_hold(rivalry.sources, prospect.gains, toll.caps, more, set)
}

// The set's other edits add no more than the sources give. The first `done` are already chosen.
proof fn reach_is_at_most(rivalry: Rivalry, chosen: [Edit], set: [Edit], done: Int) {
  require rivalry.covers(set), are_compatible(set), are_compatible(chosen), are_among(chosen, set)
  require 0 <= done <= set.size, every at in 0..done { chosen.has(set[at]) }
  claim rivalry.axis.reach_of(set)
    <= rivalry.axis.reach_of(chosen) + all_given(rivalry.sources, chosen, set)
  decreases set.size - done

  if done == set.size {
    same_is_added(rivalry.axis.field, chosen, set)
    value_stands(rivalry.axis.field, chosen, set)
    value_stands(rivalry.axis.field, set, chosen)
    prove every source in rivalry.sources { source.given(chosen, set) >= 0 }
    prove all_given(rivalry.sources, chosen, set) >= 0
  } else if chosen.has(set[done]) {
    reach_is_at_most(rivalry, chosen, set, done + 1)
  } else {
    one_more_edit(rivalry.axis, chosen, set, set[done])
    shares_are_given(rivalry.sources, chosen, set, set[done])
    reach_is_at_most(rivalry, chosen + [set[done]], set, done + 1)
  }
}

proof fn one_more_edit(axis: Axis, chosen: [Edit], set: [Edit], each: Edit) {
  require is_member(each, set), are_compatible(chosen), are_among(chosen, set), not chosen.has(each)
  claim are_compatible(chosen + [each]) and are_among(chosen + [each], set)
  claim axis.gain_of(chosen + [each]) == axis.gain_of(chosen) + axis.gain_of([each])
  claim axis.lift_of(chosen + [each]) == (axis.lift_of(chosen) else axis.lift_of([each]))

  prove effects_of(chosen + [each]) == effects_of(chosen) + effects_of([each])

  value_stands(axis.field, [each], chosen + [each])
}

// No source gives more than its gain, or than its cap.
proof fn caps_hold(sources: [Source], gains: [i128], caps: [Cap], chosen: [Edit], set: [Edit]) {
  require gains.size == sources.size, are_apart(caps)
  require every at, source in sources { source.given(chosen, set) <= gains[at] }
  require every cap in caps {
    sources.get(cap.source) is some(source) and source.given(chosen, set) <= cap.most
  }

  claim all_given(sources, chosen, set) <= gains.sum() - forgone_by(caps, gains)
  decreases caps.size

  if caps.last() is some(last) {
    spec rest = caps[..caps.size - 1]
    spec capped = gains.with_item_at(last.source, min(gains[last.source], last.most))
    caps_hold(sources, capped, rest, chosen, set)
  }
}

proof fn stake_is_shared(
  stakes: [Stake],
  choices: [Choice],
  one_of: [Source],
  set: [Edit],
  each: Edit,
  amount: Int,
) {
  require one_of.size == choices.size, every at, choice in choices { one_of[at] == :one_of(choice) }
  require is_member(each, set), is_staked(stakes, each, amount)
  require every choice in choices { choice.is_sound() }
  require every stake in stakes {
    any choice in choices { is_listed(stake, choice) }
  }

  claim amount <= shares_of(one_of, set, each)

  prove every source in one_of { share_in(source.helpers_for(set), each) >= 0 }

  if stakes.first_where(stake => {
    stake.help.by == each and stake.help.amount == amount and stake.need.is_made_by(each)
  }) is some(stake) and choices.find_where(choice => is_listed(stake, choice)) is some(at) {
    prove set_by(stake.need.field, effects_of([each])) == stake.need.value
    value_stands(stake.need.field, [each], set)
    help_is_shared(choices[at].helpers_for(set), each, amount)
    one_share_is_less(one_of, at, set, each)
  }
}
