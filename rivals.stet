// A bound counts on the best help of every field at once, which is too hopeful if those contradict
// each other, or the edit that's about to join. This is a second estimate for such a bound, and a
// set has to pass both.
//
// The most that any edits could give together is too slow to work out. So each help only counts as
// needing one of the values that it sets, which is exact unless contradictions are tangled.

part of leeway

type Rivalry {
  axis: Axis,
  slack: i128,
  ample: i128,  // The most that one more edit could take off what a set has to spare.
  sources: List<Source>,
  tolls: List<Toll>,  // For each edit, by its position.
}

// What the sources give adds up. A help that needs a value is split between two of them: its own
// field's has as much as that field could give anyway, and the value's offer has the rest.
type Source = alone(Helper) | one_of(Choice)

// The help that needs each value of one field. A set can only take up one offer.
type Choice { field: Text, offers: Map<Value, Offer>, most: i128 }
type Offer { helpers: List<Helper>, most: i128 }

// What one edit does at a rivalry's bound. It has a cap for each source that it stands in the way
// of.
type Toll { shift: Shift, caps: List<Cap> }
type Cap { source: Size, most: i128 }

// How a set could stand at a rivalry's bound. The total counts on what each source could give.
type Prospect { total: i128, is_lifted: Bool, gains: List<i128> }

// A value that a field is set to.
type Setting { field: Text, value: Value }

// The fields that edits of different fields set to different values, each with the number of fields
// whose edits set it.
type Disputes = Map<Text, Size>

// Returns none if no help sets a field that's in dispute.
fn Rivalry.of(bound: Bound, edits: [Edit], disputes: Disputes) -> Rivalry? {
  helps = (bound.adders + bound.setters).flat_map(helper => helper.helps.map(help => help.by))
  if not helps.any(help => settings_of(help).any(setting => disputes.has(setting.field))) {
    return none
  }

  shifts = edits.map(each => bound.axis.shift([each]))
  sources = sources_of(edits, shifts.map(shift => shift.reach()), disputes, disputes_in(helps))
  gains = sources.map(source => source.best([], _ => true))
  tolls = List.filled_by(edits.size, at => Toll {
    shift: shifts[at],
    caps: caps_of(sources, gains, edits[at]),
  })

  ample = tolls.map(toll => toll.forgone(gains) - min(toll.shift.gain, toll.shift.reach())).max()
  Rivalry { axis: bound.axis, slack: bound.slack, ample: max(0, ample else 0), sources, tolls }
}

fn caps_of(sources: [Source], gains: [i128], each: Edit) -> List<Cap> {
  var caps = List<Cap>()
  alone = [each]
  for at, source in sources {
    most = source.best(alone, _ => true)
    if most < gains[at] { caps.push(Cap { source: at, most }) }
  }

  caps
}

fn Toll.forgone(self, gains: [i128]) -> i128 {
  @caps.sum(cap => max(0, gains[cap.source] - cap.most))
}

fn Shift.reach(self) -> i128 { (@lift else 0) + @gain }

fn settings_of(each: Edit) -> List<Setting> {
  each.effects().filter_map(effect => {
    :set(value) = effect.change else return none
    Setting { field: effect.field, value }
  })
}

fn disputes_in(edits: [Edit]) -> Disputes {
  var values = Map<Text, Set<Value>>(), parties = Map<Text, Set<Text>>()
  for each in edits {
    for setting in settings_of(each) {
      values.get_or_insert(setting.field, Set()).add(setting.value)
      parties.get_or_insert(setting.field, Set()).add(each.field)
    }
  }

  disputed = values.keys().filter(field => values[field].size > 1 and parties[field].size > 1)
  Map.of(disputed, field => (field, parties[field].size))
}

// Returns the value that a help counts as needing. It's the one that most helps have a say in.
fn need_of(help: Edit, disputes: Disputes, among_helps: Disputes) -> Setting? {
  disputed = settings_of(help).filter(setting => disputes.has(setting.field))
  disputed.max_by(setting => (among_helps.get(setting.field) else 0, setting.field[..]))
}

fn sources_of(
  edits: [Edit],
  amounts: [i128],
  disputes: Disputes,
  among_helps: Disputes,
) -> List<Source> {
  needs = edits.map(each => need_of(each, disputes, among_helps))
  var anyway = Map<Text, i128>()
  for at, each in edits {
    edit most = anyway.get_or_insert(each.field, 0)
    if needs[at] is none { most = max(most, amounts[at]) }
  }

  plain = List.filled_by(edits.size, at => min(amounts[at], anyway[edits[at].field]))
  extra = List.filled_by(edits.size, at => amounts[at] - plain[at])

  // Helps that don't dispute the field among themselves are kept apart, which gives closer caps.
  var picks = Map<(Text, Text?), Map<Value, List<Size>>>()
  for at in range(edits.size).sorted_by(at => -extra[at]) {
    if extra[at] > 0 and needs[at] is some(need) {
      owner: Text? = if among_helps.has(need.field) { none } else { edits[at].field }
      picks.get_or_insert((need.field, owner), Map()).get_or_insert(need.value, []).push(at)
    }
  }

  helpers_of(edits, plain).map(helper => Source.alone(helper)) + picks.map((key, by_value) => {
    offers = Map.of(by_value.keys(), value => {
      own = by_value[value]
      (value, Offer(helpers_of(own.map(at => edits[at]), own.map(at => extra[at]))))
    })

    Source.one_of(Choice {
      field: key.0,
      most: offers.map((_, offer) => offer.most).max() else 0,
      offers,
    })
  })
}

fn range(size: Size) -> List<Size> { List.filled_by(size, at => Size(at)) }

fn Offer.new(take helpers: List<Helper>) -> Offer {
  Offer { most: helpers.sum(helper => helper.best([], _ => true)), helpers }
}

fn Offer.best(self, chosen: [Edit], is_wanted: fn([Str]) -> Bool) -> i128 {
  @helpers.sum(helper => helper.best(chosen, is_wanted))
}

fn Choice.best(self, chosen: [Edit], is_wanted: fn([Str]) -> Bool) -> i128 {
  if total_of(@field, chosen).set_to is some(value) {
    return (@offers.get(value) else return 0).best(chosen, is_wanted)
  }

  var best: i128 = 0
  for _, offer in @offers {
    if best >= @most { break }
    if offer.most > best { best = max(best, offer.best(chosen, is_wanted)) }
  }

  best
}

fn Source.best(self, chosen: [Edit], is_wanted: fn([Str]) -> Bool) -> i128 {
  match self {
    :alone(helper) => helper.best(chosen, is_wanted)
    :one_of(choice) => choice.best(chosen, is_wanted)
  }
}

// Returns none if the chosen edits have ample to spare.
fn Rivalry.prospect(self, chosen: [Edit], is_wanted: fn([Str]) -> Bool) -> Prospect? {
  shift = @axis.shift(chosen)
  var total = @slack + shift.reach(), gains = List<i128>()
  for source in @sources {
    if total >= @ample { return none }
    gain = source.best(chosen, is_wanted)
    total += gain
    gains.push(gain)
  }

  Prospect { total, is_lifted: shift.lift is not none, gains }
}

fn Prospect.affords(self, toll: Toll) -> Bool {
  @total - toll.forgone(@gains) + (if @is_lifted { toll.shift.gain } else { toll.shift.reach() })
    >= 0
}
