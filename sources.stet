// Where help for a limited field could come from, and the most that each source could give a set.
// An edit helps by as much as it moves the field toward the safe side of a floor or a ceiling.

part proofs/sources

import ./edits { Edit, are_among, are_compatible, are_consistent, effects_of, set_by, value_stands }
import ./records { Value }
import ./totals { total_of }
import ./wanted { has_room, is_grown_from }

// A source has helps that exclude each other. What different sources give adds up.
pub type Source = alone(Helper) | one_of(Choice)

// The edits of one field that help, with the most helpful first. A set can only have one of them.
pub data Helper { field: Text, helps: List<Help> }
pub data Help { by: Edit, amount: i128 } where amount > 0

// The helps that need one field to be set, by the value that they need. A set can only take up one
// offer. `most` is what the choice or the offer could give a set that has no edits yet.
pub data Choice { field: Text, offers: Map<Value, Offer>, most: i128 }
pub data Offer { helpers: List<Helper>, most: i128 }

// Returns a helper for each field that helps, given how much each of the edits does.
pub fn helpers_of(edits: [Edit], amounts: [i128]) -> List<Helper> {
  require edits.size == amounts.size
  claim every helper in result { helper.is_ranked() }
  claim every at, each in edits { has_help(result, each, amounts[at]) }

  var by_field = Map<Text, List<Help>>()
  for at, each in edits {
    invariant every done in 0..at {
      amounts[done] <= 0
        or by_field.get(edits[done].field) is some(helps)
          and helps.has(Help { by: edits[done], amount: amounts[done] })
    }

    if amounts[at] > 0 {
      by_field.get_or_insert(each.field, []).push(Help { by: each, amount: amounts[at] })
    }
  }

  by_field.keys().map(field => Helper(field, by_field[field]))
}

fn Helper.new(field: Str, helps: [Help]) -> Helper {
  claim result.field == field
    and result.is_ranked()
    and every help in helps { result.helps.has(help) }

  Helper { field, helps: helps.sorted_by(help => -help.amount) }
}

// Returns the most that this source could give a set that has no edits yet.
pub fn Source.most(self) -> i128 {
  match self {
    :alone(helper) => helper.most()
    :one_of(choice) => choice.most
  }
}

pub fn Helper.most(self) -> i128 { @helps.first()?.amount else 0 }

// Returns the most that this source could give, by edits that can join the chosen ones.
pub fn Source.best(self, chosen: [Edit], is_wanted: fn([Str]) -> Bool) -> i128 {
  claim every set: List<Edit> {
    if @is_sound() and is_grown_from(set, chosen, is_wanted) and are_consistent(set) {
      @given(chosen, set) <= result
    }
  }

  match self {
    :alone(helper) => helper.best(chosen, is_wanted)
    :one_of(choice) => choice.best(chosen, is_wanted)
  }
}

// Returns the most that one of these edits could help, of those that can join the chosen ones.
pub fn Helper.best(self, chosen: [Edit], is_wanted: fn([Str]) -> Bool) -> i128 {
  claim result >= 0
  claim every set: List<Edit> {
    if is_grown_from(set, chosen, is_wanted) and @is_ranked() {
      @gives_at_most(result, chosen, set)
    }
  }

  if not has_room(chosen, @field, is_wanted) { return 0 }
  @helps.first_where(help => not chosen.any(each => each.clashes_with(help.by)))?.amount else 0
}

fn Choice.best(self, chosen: [Edit], is_wanted: fn([Str]) -> Bool) -> i128 {
  claim every set: List<Edit> {
    if @is_sound() and is_grown_from(set, chosen, is_wanted) and are_consistent(set) {
      given_by(@helpers_for(set), chosen, set) <= result
    }
  }

  if total_of(@field, chosen).set_to is some(value) {
    prove every set: List<Edit> {
      if is_grown_from(set, chosen, is_wanted) and are_consistent(set) {
        set_by(@field, effects_of(set)) == value
      }
    } by {
      value_stands(@field, chosen, set)
    }

    return (@offers.get(value) else return 0).best(chosen, is_wanted)
  }

  prove every set: List<Edit> {
    every _, offer in @offers {
      if @is_sound() { given_by(offer.helpers, chosen, set) <= offer.most }
    }
  } by {
    most_is_most(offer, chosen, set)
  }

  var best: i128 = 0
  for value, offer in @offers {
    invariant best >= 0
    invariant every set: List<Edit> {
      every other, done in @offers {
        if not _rest.has(other) and @is_sound() and is_grown_from(set, chosen, is_wanted) {
          given_by(done.helpers, chosen, set) <= best
        }
      }
    }

    if best >= @most { return best }
    if offer.most > best { best = max(best, offer.best(chosen, is_wanted)) }
  }

  best
}

fn Offer.best(self, chosen: [Edit], is_wanted: fn([Str]) -> Bool) -> i128 {
  claim every set: List<Edit> {
    if @is_sound() and is_grown_from(set, chosen, is_wanted) {
      given_by(@helpers, chosen, set) <= result
    }
  }

  var total: i128 = 0
  for at, helper in @helpers {
    invariant every set: List<Edit> {
      if @is_sound() and is_grown_from(set, chosen, is_wanted) {
        given_by(@helpers[..at], chosen, set) <= total
      }
    }

    total += helper.best(chosen, is_wanted)
  }

  total
}

// The claims are written in terms of these definitions, which are never compiled.

pub spec fn has_help(helpers: [Helper], each: Edit, amount: Int) -> Bool {
  opaque
  amount <= 0 or any helper in helpers { helper.lists(each, amount) }
}

pub spec fn Helper.lists(self, each: Edit, amount: Int) -> Bool {
  @field == each.field and any help in @helps { help.by == each and help.amount == amount }
}

pub spec fn Helper.is_ranked(self) -> Bool {
  opaque
  every later in 0..@helps.size {
    every earlier in 0..later { @helps[earlier].amount >= @helps[later].amount }
  }
}

// Whether none of these helps that the set adds to the chosen edits is more than the amount.
pub spec fn Helper.gives_at_most(self, amount: Int, chosen: [Edit], set: [Edit]) -> Bool {
  every help in @helps {
    if help.by.field == @field and set.has(help.by) and not chosen.has(help.by) {
      help.amount <= amount
    }
  }
}

pub spec fn Source.is_sound(self) -> Bool {
  match self {
    :alone(helper) => helper.is_ranked()
    :one_of(choice) => choice.is_sound()
  }
}

pub spec fn Choice.is_sound(self) -> Bool {
  every _, offer in @offers { offer.is_sound() and offer.most <= @most }
}

pub spec fn Offer.is_sound(self) -> Bool {
  @most == @helpers.sum(helper => helper.most()) and every helper in @helpers { helper.is_ranked() }
}

// The helpers of the offer that the set takes up, if any.
pub spec fn Choice.helpers_for(self, set: [Edit]) -> [Helper] {
  value = set_by(@field, effects_of(set)) else return []
  offer = @offers.get(value) else return []
  offer.helpers
}

pub spec fn Source.helpers_for(self, set: [Edit]) -> [Helper] {
  match self {
    :alone(helper) => [helper]
    :one_of(choice) => choice.helpers_for(set)
  }
}

// How much of an edit's help the sources account for, when it's made as part of the set.
pub spec fn shares_of(sources: [Source], set: [Edit], each: Edit) -> Int {
  sources.sum(source => share_in(source.helpers_for(set), each))
}

pub spec fn share_in(helpers: [Helper], each: Edit) -> Int {
  helpers.sum(helper => helper.share(each))
}

pub spec fn Helper.share(self, each: Edit) -> Int {
  if each.field == @field and @helps.find_where(help => help.by == each) is some(at) {
    @helps[at].amount
  } else {
    0
  }
}

// What the source really gives, by the edits that the set adds to the chosen ones.
pub spec fn Source.given(self, chosen: [Edit], set: [Edit]) -> Int {
  given_by(@helpers_for(set), chosen, set)
}

pub spec fn given_by(helpers: [Helper], chosen: [Edit], set: [Edit]) -> Int {
  helpers.sum(helper => helper.given(chosen, set))
}

pub spec fn Helper.given(self, chosen: [Edit], set: [Edit]) -> Int {
  at = set.find_where(each => each.field == @field) else return 0
  if chosen.has(set[at]) { 0 } else { @share(set[at]) }
}

pub spec fn all_given(sources: [Source], chosen: [Edit], set: [Edit]) -> Int {
  sources.sum(source => source.given(chosen, set))
}
