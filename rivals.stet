// A bound counts on the best help of every field at once, which is too hopeful if some of those
// contradict each other. This is a second estimate for such a bound, and a set has to pass both.
//
// The most that any edits could give together is too slow to work out. So each help only counts as
// needing one of the values that it sets, which is exact unless contradictions are tangled.

part of leeway

type Rivalry {
  axis: Axis,
  slack: i128,
  ample: i128,  // The most that one more edit could take off what a set has to spare.
  sources: List<Source>,
  shifts: List<Shift>,  // For each edit, by its position.
}

// What the sources give adds up. A help that needs a value is split between two of them: its own
// field's has as much as that field could give anyway, and the value's offer has the rest.
type Source = alone(Helper) | one_of(Choice)

// The help that needs each value of one field. A set can only take up one offer.
type Choice { field: Text, offers: Map<Value, Offer> }
type Offer { helpers: List<Helper>, most: i128 }

// How a set could stand at a rivalry's bound.
type Prospect { total: i128, is_lifted: Bool }

// A value that a field is set to.
type Setting { field: Text, value: Value }

// Returns none if no two helps contradict each other.
fn Rivalry.of(bound: Bound, edits: [Edit]) -> Rivalry? {
  shifts = edits.map(each => bound.axis.shift([each]))
  amounts = shifts.map(shift => shift.reach())
  needs = needs_of(edits, amounts)
  if needs.all(need => need is none) { return none }

  sources = sources_of(edits, amounts, needs)
  Rivalry { axis: bound.axis, slack: bound.slack, ample: spread(amounts), sources, shifts }
}

fn Shift.reach(self) -> i128 { (@lift else 0) + @gain }

fn settings_of(each: Edit) -> List<Setting> {
  each.effects().filter_map(effect => {
    :set(value) = effect.change else return none
    Setting { field: effect.field, value }
  })
}

// Returns the fields that edits of different fields set to different values, each with the number
// of fields whose edits set it.
fn disputes_in(edits: [Edit]) -> Map<Text, Size> {
  var values = Map<Text, Set<Value>>(), parties = Map<Text, Set<Text>>()
  for each in edits {
    for setting in settings_of(each) {
      values.get_or_insert(setting.field, Set()).add(setting.value)
      parties.get_or_insert(setting.field, Set()).add(each.field)
    }
  }

  disputed = values.keys().filter(field => values[field].size > 1 and parties[field].size > 1)
  Map.of(disputed, field => (field, parties[field].size))
}

// Returns the value that each help counts as needing, which is the most widely disputed one.
fn needs_of(edits: [Edit], amounts: [i128]) -> List<Setting?> {
  var helps = List<Edit>()
  for at, each in edits {
    if amounts[at] > 0 { helps.push(each) }
  }

  disputes = disputes_in(helps)
  List.filled_by(edits.size, at => {
    if amounts[at] <= 0 { return none }
    disputed = settings_of(edits[at]).filter(setting => disputes.has(setting.field))
    disputed.max_by(setting => (disputes[setting.field], setting.field[..]))
  })
}

fn sources_of(edits: [Edit], amounts: [i128], needs: [Setting?]) -> List<Source> {
  var anyway = Map<Text, i128>()
  for at, each in edits {
    edit most = anyway.get_or_insert(each.field, 0)
    if needs[at] is none { most = max(most, amounts[at]) }
  }

  plain = List.filled_by(edits.size, at => min(amounts[at], anyway[edits[at].field]))
  extra = List.filled_by(edits.size, at => amounts[at] - plain[at])
  var picks = Map<Text, Map<Value, List<Size>>>()
  for at in range(edits.size).sorted_by(at => -extra[at]) {
    if extra[at] > 0 and needs[at] is some(need) {
      picks.get_or_insert(need.field, Map()).get_or_insert(need.value, []).push(at)
    }
  }

  helpers_of(edits, plain).map(helper => Source.alone(helper)) + picks.map((field, by_value) => {
    offers = Map.of(by_value.keys(), value => {
      own = by_value[value]
      (value, Offer(helpers_of(own.map(at => edits[at]), own.map(at => extra[at]))))
    })

    Source.one_of(Choice { field, offers })
  })
}

fn range(size: Size) -> List<Size> { List.filled_by(size, at => Size(at)) }

fn Offer.new(take helpers: List<Helper>) -> Offer {
  Offer { most: helpers.sum(helper => helper.best([], _ => true)), helpers }
}

fn Offer.best(self, chosen: [Edit], is_wanted: fn([Str]) -> Bool) -> i128 {
  @helpers.sum(helper => helper.best(chosen, is_wanted))
}

fn Choice.best(self, chosen: [Edit], is_wanted: fn([Str]) -> Bool) -> i128 {
  if total_of(@field, chosen).set_to is some(value) {
    return (@offers.get(value) else return 0).best(chosen, is_wanted)
  }

  var best: i128 = 0
  for _, offer in @offers {
    if offer.most > best { best = max(best, offer.best(chosen, is_wanted)) }
  }

  best
}

fn Source.best(self, chosen: [Edit], is_wanted: fn([Str]) -> Bool) -> i128 {
  match self {
    :alone(helper) => helper.best(chosen, is_wanted)
    :one_of(choice) => choice.best(chosen, is_wanted)
  }
}

// Returns none if the chosen edits have ample to spare.
fn Rivalry.prospect(self, chosen: [Edit], is_wanted: fn([Str]) -> Bool) -> Prospect? {
  shift = @axis.shift(chosen)
  var total = @slack + shift.reach()
  for source in @sources {
    if total >= @ample { return none }
    total += source.best(chosen, is_wanted)
  }

  Prospect { total, is_lifted: shift.lift is not none }
}

fn Prospect.affords(self, shift: Shift) -> Bool {
  @total + (if @is_lifted { shift.gain } else { shift.reach() }) >= 0
}
