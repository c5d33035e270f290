// Lemmas about the definitions in sources.stet.

part of sources

// Choosing one more of the set's edits takes just its shares off what's still to be given.
pub proof fn shares_are_given(sources: [Source], chosen: [Edit], set: [Edit], each: Edit) {
  require are_compatible(set), set.has(each), not chosen.has(each)
  claim all_given(sources, chosen, set)
    == all_given(sources, chosen + [each], set) + shares_of(sources, set, each)
  decreases sources.size

  if sources.last() is some(last) {
    share_is_given(last.helpers_for(set), chosen, set, each)
    shares_are_given(sources[..sources.size - 1], chosen, set, each)
  }
}

proof fn share_is_given(helpers: [Helper], chosen: [Edit], set: [Edit], each: Edit) {
  require are_compatible(set), set.has(each), not chosen.has(each)
  claim given_by(helpers, chosen, set)
    == given_by(helpers, chosen + [each], set) + share_in(helpers, each)
  decreases helpers.size

  if helpers.last() is some(last) {
    share_is_given(helpers[..helpers.size - 1], chosen, set, each)
  }
}

pub proof fn less_is_given(helpers: [Helper], chosen: [Edit], more: [Edit], set: [Edit]) {
  require are_among(chosen, more)
  claim given_by(helpers, more, set) <= given_by(helpers, chosen, set)
}

proof fn most_is_most(offer: Offer, chosen: [Edit], set: [Edit]) {
  require offer.is_sound()
  claim given_by(offer.helpers, chosen, set) <= offer.most
}

pub proof fn plain_is_shared(
  helpers: [Helper],
  alone: [Source],
  set: [Edit],
  each: Edit,
  amount: Int,
) {
  require alone.size == helpers.size, every at, helper in helpers { alone[at] == :alone(helper) }
  require has_help(helpers, each, amount), every helper in helpers { helper.is_ranked() }
  claim amount <= shares_of(alone, set, each)
}

pub proof fn help_is_shared(helpers: [Helper], each: Edit, amount: Int) {
  require has_help(helpers, each, amount), every helper in helpers { helper.is_ranked() }
  claim amount <= share_in(helpers, each)
}

pub proof fn one_share_is_less(sources: [Source], at: Int, set: [Edit], each: Edit) {
  require 0 <= at < sources.size
  claim share_in(sources[at].helpers_for(set), each) <= shares_of(sources, set, each)

  prove every source in sources { share_in(source.helpers_for(set), each) >= 0 }
}
