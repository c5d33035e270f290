// Finds the sources of help for an estimate by value, where helps are rivals: they contradict each
// other or the edit that's about to join, or they're one field's edits that add and that set.
//
// Each help only counts as needing one of the values that it sets, which is exact unless
// contradictions are tangled. A help that needs a value is split between two sources. Its own
// field's has as much as that field could give anyway, and the value's offer has the rest.

part proofs/rivals

import ./edits { Edit, effects_of, effects_of_one, is_member, set_by, value_stands }
import ./records { Value }
import ./sources {
  Choice, Help, Helper, Offer, Source, has_help, help_is_shared, helpers_of, one_share_is_less,
  plain_is_shared, share_in, shares_of,
}

// A value that a field is set to.
type Setting { field: Text, value: Value }

// The fields that edits of different fields set to different values, each with the number of fields
// whose edits set it.
pub type Disputes = Map<Text, Size>

// The part of a help that can only be had with a value.
type Stake { need: Setting, help: Help }

// Whether a help sets a field that's in dispute, or a field helps both by adding and by setting.
pub fn are_rivals(adders: [Helper], setters: [Helper], disputes: Disputes) -> Bool {
  is_disputed = edits_of(adders + setters).any(help => {
    settings_of(help).any(setting => disputes.has(setting.field))
  })

  is_disputed or setters.any(setter => adders.any(adder => adder.field == setter.field))
}

fn edits_of(helpers: [Helper]) -> List<Edit> {
  helpers.flat_map(helper => helper.helps.map(help => help.by))
}

fn settings_of(each: Edit) -> List<Setting> {
  claim every setting in result { setting.is_made_by(each) }

  each.effects().filter_map(effect => {
    :set(value) = effect.change else return none
    Setting { field: effect.field, value }
  })
}

pub fn disputes_in(edits: [Edit]) -> Disputes {
  var values = Map<Text, Set<Value>>(), parties = Map<Text, Set<Text>>()
  for each in edits {
    for setting in settings_of(each) {
      values.get_or_insert(setting.field, Set()).add(setting.value)
      parties.get_or_insert(setting.field, Set()).add(each.field)
    }
  }

  disputed = values.keys().filter(field => values[field].size > 1 and parties[field].size > 1)
  Map.of(disputed, field => (field, parties[field].size))
}

// Returns the value that a help counts as needing. It's the one that most helps have a say in.
fn need_of(help: Edit, disputes: Disputes, among_helps: Disputes) -> Setting? {
  claim if result is some(need) { need.is_made_by(help) }

  disputed = settings_of(help).filter(setting => disputes.has(setting.field))
  disputed[try disputed.find_max_by(need => (among_helps.get(need.field) else 0, need.field[..]))]
}

// Takes how much each of the edits helps, and the helpers of the estimate by field.
pub fn sources_by_value(
  edits: [Edit],
  amounts: [i128],
  by_field: [Helper],
  disputes: Disputes,
) -> List<Source> {
  require edits.size == amounts.size
  claim every source in result { source.is_sound() }
  claim every set: List<Edit> {
    every at, each in edits {
      if is_member(each, set) { amounts[at] <= shares_of(result, set, each) }
    }
  }

  among_helps = disputes_in(edits_of(by_field))
  needs = edits.map(each => need_of(each, disputes, among_helps))
  var anyway = Map<Text, i128>()
  for at, each in edits {
    edit most = anyway.get_or_insert(each.field, 0)
    if needs[at] is none { most = max(most, amounts[at]) }
  }

  var plain = List<i128>(), stakes = List<Stake>()
  for at, each in edits {
    invariant plain.size == at

    most = anyway[each.field]
    if needs[at] is some(need) and amounts[at] > most {
      stakes.push(Stake { need, help: Help { by: each, amount: amounts[at] - most } })
      plain.push(most)
    } else {
      plain.push(amounts[at])
    }
  }

  (helpers, choices) = (helpers_of(edits, plain), choices_of(stakes, among_helps))
  alone = helpers.map(helper => Source.alone(helper))
  one_of = choices.map(choice => Source.one_of(choice))
  prove every set: List<Edit> {
    every at, each in edits { plain[at] <= shares_of(alone, set, each) }
  } by {
    plain_is_shared(helpers, alone, set, each, plain[at])
  }

  prove every set: List<Edit> {
    every at, each in edits {
      if is_member(each, set) { amounts[at] - plain[at] <= shares_of(one_of, set, each) }
    }
  } by {
    stake_is_shared(stakes, choices, one_of, set, each, amounts[at] - plain[at])
  }

  alone + one_of
}

// Helps that don't dispute a field among themselves are kept apart, which gives closer caps.
fn choices_of(stakes: [Stake], among_helps: Disputes) -> List<Choice> {
  claim every choice in result { choice.is_sound() }
  claim every stake in stakes {
    any choice in result { is_listed(stake, choice) }
  }

  groups = stakes.group_by(stake => {
    (stake.need.field, if among_helps.has(stake.need.field) { none } else { stake.help.by.field })
  })

  groups.keys().map(key => choice_of(key.0, groups[key]))
}

fn choice_of(field: Str, stakes: [Stake]) -> Choice {
  claim result.is_sound()
  claim every stake in stakes {
    if stake.need.field == field { is_listed(stake, result) }
  }

  // The best offers go first, so that the rest can usually be skipped.
  by_value = stakes.sorted_by(stake => -stake.help.amount).group_by(stake => stake.need.value)
  var offers = Map<Value, Offer>(), most: i128 = 0
  for value, own in by_value {
    invariant every _, offer in offers { offer.is_sound() and offer.most <= most }
    invariant every stake in stakes {
      _rest.has(stake.need.value)
        or offers.get(stake.need.value) is some(offer)
          and has_help(offer.helpers, stake.help.by, stake.help.amount)
    }

    offer = offer_of(own)
    most = max(most, offer.most)
    offers[value] = offer
  }

  Choice { field, offers, most }
}

fn offer_of(stakes: [Stake]) -> Offer {
  claim result.is_sound()
  claim every stake in stakes { has_help(result.helpers, stake.help.by, stake.help.amount) }

  helpers = helpers_of(stakes.map(each => each.help.by), stakes.map(each => i128(each.help.amount)))
  Offer { most: helpers.sum(helper => helper.most()), helpers }
}

// The claims are written in terms of these definitions, which are never compiled.

spec fn is_listed(stake: Stake, choice: Choice) -> Bool {
  choice.field == stake.need.field
    and choice.offers.get(stake.need.value) is some(offer)
    and has_help(offer.helpers, stake.help.by, stake.help.amount)
}

spec fn is_staked(stakes: [Stake], each: Edit, amount: Int) -> Bool {
  amount == 0 or any stake in stakes {
    stake.help.by == each and stake.help.amount == amount and stake.need.is_made_by(each)
  }
}

spec fn Setting.is_made_by(self, each: Edit) -> Bool {
  any effect in effects_of_one(each) { effect.field == @field and effect.change == :set(@value) }
}
