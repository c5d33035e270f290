// A bound counts on the best help of every field at once, which is too hopeful if those contradict
// each other, or the edit that's about to join. This is a second estimate for such a bound, and a
// set has to pass both.
//
// The most that any edits could give together is too slow to work out. So each help only counts as
// needing one of the values that it sets, which is exact unless contradictions are tangled.

part of leeway

type Rivalry {
  axis: Axis,
  slack: i128,
  ample: i128,  // The most that one more edit could take off what a set has to spare.
  sources: List<Source>,
  tolls: List<Toll>,  // For each edit, by its position.
}

// What one edit does at a rivalry's bound. It has a cap for each source that it stands in the way
// of.
type Toll { shift: Shift, caps: List<Cap> }
type Cap { source: Size, most: i128 }

// How a set could stand at a rivalry's bound. The total counts on what each source could give.
type Prospect { total: i128, is_lifted: Bool, gains: List<i128> }

// A value that a field is set to.
type Setting { field: Text, value: Value }

// The fields that edits of different fields set to different values, each with the number of fields
// whose edits set it.
type Disputes = Map<Text, Size>

// The part of a help that can only be had with a value.
type Stake { need: Setting, help: Help }

// Returns none if no help sets a field that's in dispute, and no field helps both by adding and by
// setting. The bound's own estimate is then as good.
fn Rivalry.of(bound: Bound, edits: [Edit], disputes: Disputes) -> Rivalry? {
  claim every set: List<Edit> {
    if result is some(rivalry)
        and bound.covers(set)
        and are_compatible(set)
        and are_among(set, edits) {
      rivalry.covers(set) and rivalry.has_tolls(edits, set)
    }
  }

  helps = (bound.adders + bound.setters).flat_map(helper => helper.helps.map(help => help.by))
  is_disputed = helps.any(help => settings_of(help).any(setting => disputes.has(setting.field)))
  is_counted_twice = bound.setters.any(a => bound.adders.any(b => a.field == b.field))
  if not is_disputed and not is_counted_twice { return none }

  shifts = edits.map(each => bound.axis.shift([each]))
  amounts = shifts.map(shift => max(0, shift.lift else 0) + shift.gain)
  prove every at, each in edits { amounts[at] == bound.axis.help_of(each) }
  sources = sources_of(edits, amounts, disputes, disputes_in(helps))
  gains = sources.map(source => source.best([], _ => true))
  tolls = List.filled_by(edits.size, at => Toll {
    shift: shifts[at],
    caps: caps_of(sources, gains, edits[at]),
  })

  ample = tolls.map(toll => toll.forgone(gains) - min(toll.shift.gain, toll.shift.reach())).max()
  Rivalry { axis: bound.axis, slack: bound.slack, ample: max(0, ample else 0), sources, tolls }
}

fn Shift.reach(self) -> i128 { (@lift else 0) + @gain }

fn settings_of(each: Edit) -> List<Setting> {
  claim every setting in result { setting.is_made_by(each) }

  each.effects().filter_map(effect => {
    :set(value) = effect.change else return none
    Setting { field: effect.field, value }
  })
}

fn disputes_in(edits: [Edit]) -> Disputes {
  var values = Map<Text, Set<Value>>(), parties = Map<Text, Set<Text>>()
  for each in edits {
    for setting in settings_of(each) {
      values.get_or_insert(setting.field, Set()).add(setting.value)
      parties.get_or_insert(setting.field, Set()).add(each.field)
    }
  }

  disputed = values.keys().filter(field => values[field].size > 1 and parties[field].size > 1)
  Map.of(disputed, field => (field, parties[field].size))
}

// Returns the value that a help counts as needing. It's the one that most helps have a say in.
fn need_of(help: Edit, disputes: Disputes, among_helps: Disputes) -> Setting? {
  claim if result is some(need) { need.is_made_by(help) }

  disputed = settings_of(help).filter(setting => disputes.has(setting.field))
  disputed[try disputed.find_max_by(need => (among_helps.get(need.field) else 0, need.field[..]))]
}

fn sources_of(
  edits: [Edit],
  amounts: [i128],
  disputes: Disputes,
  among_helps: Disputes,
) -> List<Source> {
  require edits.size == amounts.size
  claim every source in result { source.is_sound() }
  claim every set: List<Edit> {
    every at, each in edits {
      if is_member(each, set) { amounts[at] <= shares_of(result, set, each) }
    }
  }

  needs = edits.map(each => need_of(each, disputes, among_helps))
  var anyway = Map<Text, i128>()
  for at, each in edits {
    edit most = anyway.get_or_insert(each.field, 0)
    if needs[at] is none { most = max(most, amounts[at]) }
  }

  var plain = List<i128>(), stakes = List<Stake>()
  for at, each in edits {
    invariant plain.size == at
    invariant every done in 0..at { is_staked(stakes, edits[done], amounts[done] - plain[done]) }

    most = anyway[each.field]
    if needs[at] is some(need) and amounts[at] > most {
      stakes.push(Stake { need, help: Help { by: each, amount: amounts[at] - most } })
      plain.push(most)
    } else {
      plain.push(amounts[at])
    }
  }

  (helpers, choices) = (helpers_of(edits, plain), choices_of(stakes, among_helps))
  alone = helpers.map(helper => Source.alone(helper))
  one_of = choices.map(choice => Source.one_of(choice))
  prove every set: List<Edit> {
    every at, each in edits { plain[at] <= shares_of(alone, set, each) }
  } by {
    plain_is_shared(helpers, alone, set, each, plain[at])
  }

  prove every set: List<Edit> {
    every at, each in edits {
      if is_member(each, set) { amounts[at] - plain[at] <= shares_of(one_of, set, each) }
    }
  } by {
    stake_is_shared(stakes, choices, one_of, set, each, amounts[at] - plain[at])
  }

  alone + one_of
}

// Helps that don't dispute a field among themselves are kept apart, which gives closer caps.
fn choices_of(stakes: [Stake], among_helps: Disputes) -> List<Choice> {
  claim every choice in result { choice.is_sound() }
  claim every stake in stakes {
    any choice in result { is_listed(stake, choice) }
  }

  groups = stakes.group_by(stake => {
    (stake.need.field, if among_helps.has(stake.need.field) { none } else { stake.help.by.field })
  })

  groups.keys().map(key => choice_of(key.0, groups[key]))
}

fn choice_of(field: Str, stakes: [Stake]) -> Choice {
  claim result.is_sound()
  claim every stake in stakes {
    if stake.need.field == field { is_listed(stake, result) }
  }

  // The best offers go first, so that the rest can usually be skipped.
  by_value = stakes.sorted_by(stake => -stake.help.amount).group_by(stake => stake.need.value)
  var offers = Map<Value, Offer>(), most: i128 = 0
  for value, own in by_value {
    invariant every _, offer in offers { offer.is_sound() and offer.most <= most }
    invariant every stake in stakes {
      _rest.has(stake.need.value)
        or offers.get(stake.need.value) is some(offer)
          and has_help(offer.helpers, stake.help.by, stake.help.amount)
    }

    offer = offer_of(own)
    most = max(most, offer.most)
    offers[value] = offer
  }

  Choice { field, offers, most }
}

fn offer_of(stakes: [Stake]) -> Offer {
  claim result.is_sound()
  claim every stake in stakes { has_help(result.helpers, stake.help.by, stake.help.amount) }

  helpers = helpers_of(stakes.map(each => each.help.by), stakes.map(each => i128(each.help.amount)))
  Offer { most: helpers.sum(helper => helper.most()), helpers }
}

fn caps_of(sources: [Source], gains: [i128], each: Edit) -> List<Cap> {
  claim every set: List<Edit> {
    if is_member(each, set) and (every source in sources { source.is_sound() }) {
      are_caps_of(sources, each, set, result)
    }
  }

  var caps = List<Cap>()
  alone = [each]
  for at, source in sources {
    invariant every cap in caps { cap.source < at }

    most = source.best(alone, _ => true)
    if most < gains[at] { caps.push(Cap { source: at, most }) }
  }

  caps
}

// Returns none if the chosen edits have ample to spare.
fn Rivalry.prospect(self, chosen: [Edit], is_wanted: fn([Str]) -> Bool) -> Prospect? {
  claim every set: List<Edit> {
    if @covers(set) and is_grown_from(set, chosen, is_wanted) and result is some(prospect) {
      prospect.suffices(self, chosen, set)
    }
  }

  shift = @axis.shift(chosen)
  var total = @slack + shift.reach(), gains = List<i128>()
  for at, source in @sources {
    invariant gains.size == at and total == @slack + @axis.reach_of(chosen) + gains.sum()
    invariant every set: List<Edit> {
      every done in 0..at {
        if @covers(set) and is_grown_from(set, chosen, is_wanted) {
          @sources[done].given(chosen, set) <= gains[done]
        }
      }
    }

    if total >= @ample { return none }
    gain = source.best(chosen, is_wanted)
    total += gain
    gains.push(gain)
  }

  prospect = Prospect { total, is_lifted: shift.lift is not none, gains }
  prove every set: List<Edit> {
    if @covers(set) and is_grown_from(set, chosen, is_wanted) {
      prospect.suffices(self, chosen, set)
    }
  } by {
    prospect_suffices(self, prospect, chosen, set)
  }

  prospect
}

fn Prospect.affords(self, toll: Toll) -> Bool {
  claim result == (@left_after(toll) >= 0)

  moved = if @is_lifted { toll.shift.gain } else { toll.shift.reach() }
  @total - toll.forgone(@gains) + moved >= 0
}

fn Toll.forgone(self, gains: [i128]) -> i128 {
  claim result == forgone_by(@caps, gains)

  @caps.sum(cap => max(0, gains[cap.source] - cap.most))
}

// The claims are written in terms of these definitions, which are never compiled.

// Whether the set is one that this must never rule out.
spec fn Rivalry.covers(self, set: [Edit]) -> Bool {
  opaque
  are_consistent(set)
    and @slack + @axis.reach_of(set) >= 0
    and (every source in @sources { source.is_sound() })
    and every each in set { @axis.help_of(each) <= shares_of(@sources, set, each) }
}

spec fn Rivalry.has_tolls(self, edits: [Edit], set: [Edit]) -> Bool {
  @tolls.size == edits.size and every pick, each in edits {
    if set.has(each) { @tolls[pick].is_of(self, each, set) }
  }
}

spec fn Toll.is_of(self, rivalry: Rivalry, each: Edit, set: [Edit]) -> Bool {
  opaque
  @shift.lift == rivalry.axis.lift_of([each])
    and @shift.gain == rivalry.axis.gain_of([each])
    and are_caps_of(rivalry.sources, each, set, @caps)
}

// Whether each cap is for another source, which gives no more than that to the rest of the set.
spec fn are_caps_of(sources: [Source], each: Edit, set: [Edit], caps: [Cap]) -> Bool {
  are_apart(caps) and every cap in caps {
    sources.get(cap.source) is some(source) and source.given([each], set) <= cap.most
  }
}

spec fn are_apart(caps: [Cap]) -> Bool {
  every later in 0..caps.size {
    every earlier in 0..later { caps[earlier].source != caps[later].source }
  }
}

// Whether this rules out neither the set, nor any of the edits that it adds to the chosen ones.
spec fn Prospect.suffices(self, rivalry: Rivalry, chosen: [Edit], set: [Edit]) -> Bool {
  opaque
  @total >= 0 and every each in set {
    every toll: Toll {
      if not chosen.has(each) and toll.is_of(rivalry, each, set) { @left_after(toll) >= 0 }
    }
  }
}

spec fn Prospect.left_after(self, toll: Toll) -> Int {
  lift = if @is_lifted { 0 } else { toll.shift.lift else 0 }
  @total - forgone_by(toll.caps, @gains) + toll.shift.gain + lift
}

spec fn forgone_by(caps: [Cap], gains: [i128]) -> Int {
  caps.sum(cap => max(0, (gains.get(cap.source) else 0) - cap.most))
}

spec fn is_listed(stake: Stake, choice: Choice) -> Bool {
  choice.field == stake.need.field
    and choice.offers.get(stake.need.value) is some(offer)
    and has_help(offer.helpers, stake.help.by, stake.help.amount)
}

spec fn is_staked(stakes: [Stake], each: Edit, amount: Int) -> Bool {
  amount == 0 or any stake in stakes {
    stake.help.by == each and stake.help.amount == amount and stake.need.is_made_by(each)
  }
}

spec fn Setting.is_made_by(self, each: Edit) -> Bool {
  any effect in effects_of_one(each) { effect.field == @field and effect.change == :set(@value) }
}

spec fn is_member(each: Edit, set: [Edit]) -> Bool {
  set.has(each) and are_compatible(set) and are_consistent(set)
}

spec fn Axis.reach_of(self, set: [Edit]) -> Int { (@lift_of(set) else 0) + @gain_of(set) }

// The most that an edit can add to a set's reach.
spec fn Axis.help_of(self, each: Edit) -> Int { max(0, @lift_of([each]) else 0) + @gain_of([each]) }
