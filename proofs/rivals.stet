// Lemmas for the claims in rivals.stet.

part of leeway

// A set that keeps the bound is never ruled out by the prospect of some of its edits.
proof fn prospect_suffices(rivalry: Rivalry, prospect: Prospect, chosen: [Edit], set: [Edit]) {
  require rivalry.covers(set), are_compatible(set), are_compatible(chosen), are_among(chosen, set)
  require prospect.total == rivalry.slack + rivalry.axis.reach_of(chosen) + prospect.gains.sum()
  require prospect.is_lifted == (rivalry.axis.lift_of(chosen) is not none)
  require prospect.gains.size == rivalry.sources.size
  require every at, source in rivalry.sources { source.given(chosen, set) <= prospect.gains[at] }
  claim prospect.suffices(rivalry, chosen, set)

  reach_is_at_most(rivalry, chosen, set, 0)

  // The sources give no more than the gains, so the total is at least what the set has to spare.
  caps_hold(rivalry.sources, prospect.gains, [], chosen, set)
  prove every each in set {
    every toll: Toll {
      if not chosen.has(each) and toll.is_of(rivalry, each, set) { prospect.left_after(toll) >= 0 }
    }
  } by {
    toll_is_afforded(rivalry, prospect, chosen, set, each, toll)
  }
}

proof fn toll_is_afforded(
  rivalry: Rivalry,
  prospect: Prospect,
  chosen: [Edit],
  set: [Edit],
  each: Edit,
  toll: Toll,
) {
  require rivalry.covers(set), are_compatible(set), are_compatible(chosen), are_among(chosen, set)
  require prospect.total == rivalry.slack + rivalry.axis.reach_of(chosen) + prospect.gains.sum()
  require prospect.is_lifted == (rivalry.axis.lift_of(chosen) is not none)
  require prospect.gains.size == rivalry.sources.size
  require every at, source in rivalry.sources { source.given(chosen, set) <= prospect.gains[at] }
  require set.has(each), not chosen.has(each), toll.is_of(rivalry, each, set)
  claim prospect.left_after(toll) >= 0

  spec more = chosen + [each]
  one_more_edit(rivalry.axis, chosen, set, each)
  reach_is_at_most(rivalry, more, set, 0)
  prove every source in rivalry.sources {
    source.given(more, set) <= min(source.given(chosen, set), source.given([each], set))
  } by {
    less_is_given(source.helpers_for(set), chosen, more, set)
    less_is_given(source.helpers_for(set), [each], more, set)
  }

  caps_hold(rivalry.sources, prospect.gains, toll.caps, more, set)
}

// The set's other edits add no more than the sources give. The first `done` are already chosen.
proof fn reach_is_at_most(rivalry: Rivalry, chosen: [Edit], set: [Edit], done: Int) {
  require rivalry.covers(set), are_compatible(set), are_compatible(chosen), are_among(chosen, set)
  require 0 <= done <= set.size, every at in 0..done { chosen.has(set[at]) }
  claim rivalry.axis.reach_of(set)
    <= rivalry.axis.reach_of(chosen) + all_given(rivalry.sources, chosen, set)
  decreases set.size - done

  if done == set.size {
    same_is_added(rivalry.axis.field, chosen, set)
    lift_stands(rivalry.axis, chosen, set)
    lift_stands(rivalry.axis, set, chosen)
    prove every source in rivalry.sources { source.given(chosen, set) >= 0 }
    prove all_given(rivalry.sources, chosen, set) >= 0
  } else if chosen.has(set[done]) {
    reach_is_at_most(rivalry, chosen, set, done + 1)
  } else {
    one_more_edit(rivalry.axis, chosen, set, set[done])
    shares_are_given(rivalry.sources, chosen, set, set[done])
    reach_is_at_most(rivalry, chosen + [set[done]], set, done + 1)
  }
}

spec fn all_given(sources: [Source], chosen: [Edit], set: [Edit]) -> Int {
  sources.sum(source => source.given(chosen, set))
}

proof fn one_more_edit(axis: Axis, chosen: [Edit], set: [Edit], each: Edit) {
  require is_member(each, set), are_compatible(chosen), are_among(chosen, set), not chosen.has(each)
  claim are_compatible(chosen + [each]) and are_among(chosen + [each], set)
  claim axis.gain_of(chosen + [each]) == axis.gain_of(chosen) + axis.gain_of([each])
  claim axis.lift_of(chosen + [each]) == (axis.lift_of(chosen) else axis.lift_of([each]))

  prove effects_of(chosen + [each]) == effects_of(chosen) + effects_of([each])

  value_stands(axis.field, [each], chosen + [each])
}

// Once some of a set's edits set a field, the others can only agree.
proof fn value_stands(field: Str, part: [Edit], set: [Edit]) {
  require are_compatible(set), are_consistent(set), are_among(part, set)
  claim if set_by(field, effects_of(part)) is some(value) {
    set_by(field, effects_of(set)) == value
  }

  prove every x in effects_of(part) { effects_of(set).has(x) }
  prove every x in effects_of(set) {
    every y in effects_of(set) { agree(x, y) }
  }
}

// Choosing one more of the set's edits takes just its shares off what's still to be given.
proof fn shares_are_given(sources: [Source], chosen: [Edit], set: [Edit], each: Edit) {
  require are_compatible(set), set.has(each), not chosen.has(each)
  claim all_given(sources, chosen, set)
    == all_given(sources, chosen + [each], set) + shares_of(sources, set, each)
  decreases sources.size

  if sources.last() is some(last) {
    share_is_given(last.helpers_for(set), chosen, set, each)
    shares_are_given(sources[..sources.size - 1], chosen, set, each)
  }
}

proof fn share_is_given(helpers: [Helper], chosen: [Edit], set: [Edit], each: Edit) {
  require are_compatible(set), set.has(each), not chosen.has(each)
  claim given_by(helpers, chosen, set)
    == given_by(helpers, chosen + [each], set) + share_in(helpers, each)
  decreases helpers.size

  if helpers.last() is some(last) {
    share_is_given(helpers[..helpers.size - 1], chosen, set, each)
  }
}

proof fn less_is_given(helpers: [Helper], chosen: [Edit], more: [Edit], set: [Edit]) {
  require are_among(chosen, more)
  claim given_by(helpers, more, set) <= given_by(helpers, chosen, set)
}

// No source gives more than its gain, or than its cap.
proof fn caps_hold(sources: [Source], gains: [i128], caps: [Cap], chosen: [Edit], set: [Edit]) {
  require gains.size == sources.size, are_apart(caps)
  require every at, source in sources { source.given(chosen, set) <= gains[at] }
  require every cap in caps {
    sources.get(cap.source) is some(source) and source.given(chosen, set) <= cap.most
  }

  claim all_given(sources, chosen, set) <= gains.sum() - forgone_by(caps, gains)
  decreases caps.size

  if caps.last() is some(last) {
    spec rest = caps[..caps.size - 1]
    spec capped = gains.with_item_at(last.source, min(gains[last.source], last.most))
    caps_hold(sources, capped, rest, chosen, set)
  }
}

proof fn most_is_most(offer: Offer, chosen: [Edit], set: [Edit]) {
  require offer.is_sound()
  claim given_by(offer.helpers, chosen, set) <= offer.most
}

proof fn plain_is_shared(helpers: [Helper], alone: [Source], set: [Edit], each: Edit, amount: Int) {
  require alone.size == helpers.size, every at, helper in helpers { alone[at] == :alone(helper) }
  require has_help(helpers, each, amount), every helper in helpers { helper.is_ranked() }
  claim amount <= shares_of(alone, set, each)

  prove every source in alone { share_in(source.helpers_for(set), each) >= 0 }
}

proof fn stake_is_shared(
  stakes: [Stake],
  choices: [Choice],
  one_of: [Source],
  set: [Edit],
  each: Edit,
  amount: Int,
) {
  require one_of.size == choices.size, every at, choice in choices { one_of[at] == :one_of(choice) }
  require is_member(each, set), is_staked(stakes, each, amount)
  require every choice in choices { choice.is_sound() }
  require every stake in stakes {
    any choice in choices { choice.lists(stake) }
  }

  claim amount <= shares_of(one_of, set, each)

  prove every source in one_of { share_in(source.helpers_for(set), each) >= 0 }

  if stakes.first_where(stake => {
    stake.help.by == each and stake.help.amount == amount and stake.need.is_made_by(each)
  }) is some(stake) and choices.find_where(choice => choice.lists(stake)) is some(at) {
    prove set_by(stake.need.field, effects_of([each])) == stake.need.value
    value_stands(stake.need.field, [each], set)
    help_is_shared(choices[at].helpers_for(set), each, amount)
    one_share_is_less(one_of, at, set, each)
  }
}

proof fn help_is_shared(helpers: [Helper], each: Edit, amount: Int) {
  require has_help(helpers, each, amount), every helper in helpers { helper.is_ranked() }
  claim amount <= share_in(helpers, each)
}

proof fn one_share_is_less(sources: [Source], at: Int, set: [Edit], each: Edit) {
  require 0 <= at < sources.size
  claim share_in(sources[at].helpers_for(set), each) <= shares_of(sources, set, each)

  prove every source in sources { share_in(source.helpers_for(set), each) >= 0 }
}
