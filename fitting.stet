// Lowers or drops some of a guess's edits, so that it keeps the limits and still does all that it
// can. This only proposes a set, and one that breaks a limit is passed over like any other.

import ./edits { Change, Edit }
import ./ladders { Ladders }
import ./limits { Limit, Limits }
import ./totals { Total }

pub type Fitter {
  blank: Ledger,
  postings: List<List<Postings>>,  // For each rung of each ladder, by their positions.
}

// What one edit does to the limited fields.
type Postings = List<Posting>
type Posting { account: Size, change: Change }

// A ladder that an edit was drawn from, up to that edit, and the rung that's now picked, if any.
type Slot { ladder: Size, rungs: [Postings], pick: Size? }

pub fn Fitter.new(limits: Limits, ladders: Ladders) -> Fitter {
  if limits.is_empty() {
    return Fitter { blank: Ledger { accounts: [] }, postings: [] }
  }

  accounts = limits.map((field, limit) => {
    start = ladders.record.number(field) catch _ { panic("only numbers have limits") }
    Account { limit, start, value: start }
  })

  postings = ladders.all.map(ladder => ladder.map(each => postings_of(each, limits)))
  Fitter { blank: Ledger { accounts }, postings }
}

fn postings_of(each: Edit, limits: Limits) -> Postings {
  each.effects().filter_map(effect => Posting {
    account: try limits.position(effect.field),
    change: effect.change,
  })
}

// Returns how far the cheapest edit of the ladder at this position moves the limited fields, by
// what it adds.
pub fn Fitter.step_size(self, ladder: Size) -> F64 {
  var size = 0.0
  for posting in @postings[ladder][0] {
    if posting.change is :add(amount) { size += F64(amount).abs() }
  }

  size
}

// Returns the ladder and the rung of each edit that's left. The last edits are cut first, and the
// first ones get whatever that leaves over. No edit gets dearer.
pub fn Fitter.fit(self, drawn: [Edit], ladders: Ladders) -> List<(Size, Size)> {
  var slots = drawn.map(each => @slot_for(each, ladders)), ledger = copy @blank
  for slot in slots { ledger.update(slot, Account.enter) }

  // Cutting down can keep edits that each need the other.
  for at in reverse 0..slots.size {
    if ledger.excess > 0 { ledger.refit(edit slots[at]) }
  }

  for edit slot in slots { ledger.refit(edit slot) }

  // It can get stuck between two limits, but building up from nothing never breaks one. The second
  // round spends what later edits have paid in.
  if ledger.excess > 0 {
    ledger = @blank
    for edit slot in slots { slot.pick = none }
    for _ in 0..2 {
      for edit slot in slots { ledger.refit(edit slot) }
    }
  }

  slots.filter_map(slot => (slot.ladder, try slot.pick))
}

fn Fitter.slot_for(self, drawn: Edit, ladders: Ladders) -> Slot {
  at = ladders.position_of(drawn)
  var rung = ladders.all[at].partition_point(each => each.effort < drawn.effort)
  while ladders.all[at][rung] != drawn { rung += 1 }
  Slot { ladder: at, rungs: @postings[at][..rung + 1], pick: rung }
}

// Where the limited fields stand as edits come and go, and how far out they are in all.
type Ledger { accounts: List<Account>, excess: i128 = 0 }

// A fit tries many picks for each slot, so these totals are kept as it goes and not worked out
// anew.
type Account {
  limit: Limit,
  start: Int,
  total: Total = Total {},
  set_count: Int = 0,  // How many of the changes in the total are sets.
  value: i128,         // Where the total leaves the field.
  excess: i128 = 0,
}

fn Account.enter(edit self, change: Change) {
  @total.add(change)
  if change is :set(_) { @set_count += 1 }
}

// A Total can't take a change back, since it doesn't know whether another edit sets the field too.
// If one does, it's taken to set the same value, as edits that go together do.
fn Account.take_back(edit self, change: Change) {
  match change {
    :add(amount) => @total.added -= amount
    :set(value) => {
      @set_count -= 1
      @total.set_to = if @set_count > 0 { value } else { none }
    }
  }
}

fn Account.value_after(self, total: Total) -> i128 {
  total.applied_to(@start) else panic("a limited field is only set to numbers")
}

// Returns the excess that one more change would leave. Fitting spends most of its time here, so it
// doesn't call `Total.add` on a copy, which made some searches a tenth slower.
fn Account.excess_with(self, change: Change) -> i128 {
  @limit.excess(@start, match change {
    :add(amount) => @value + amount
    :set(value) => @value_after(Total { ..@total, set_to: value })
  })
}

// Enters the slot's pick or takes it back, by `post`.
fn Ledger.update(edit self, slot: Slot, post: fn(edit Account, Change)) {
  for posting in slot.rungs[slot.pick else return] {
    edit account = @accounts[posting.account]
    post(edit account, posting.change)
    @excess -= account.excess
    account.value = account.value_after(account.total)
    account.excess = account.limit.excess(account.start, account.value)
    @excess += account.excess
  }
}

// Returns what the excess would be with one more edit.
fn Ledger.excess_with(self, postings: Postings) -> i128 {
  @excess + postings.sum(posting => {
    account = @accounts[posting.account]
    account.excess_with(posting.change) - account.excess
  })
}

// Changes one slot's pick to whichever leaves the fields least far out.
fn Ledger.refit(edit self, edit slot: Slot) {
  if @excess == 0 and slot.pick == slot.rungs.size - 1 { return }

  @update(slot, Account.take_back)
  slot.pick = @best_rung(slot.rungs)
  @update(slot, Account.enter)
}

// The higher rung wins a tie. The bisection supposes that a field's edits are steps of one thing,
// and where that's wrong it may only miss a better rung.
fn Ledger.best_rung(self, rungs: [Postings]) -> Size? {
  top = rungs.size - 1
  at_top = @excess_with(rungs[top])
  if at_top == 0 { return top }

  // Once a limit is reached, most slots have no room for even their first rung.
  if @excess_with(rungs[0]) > @excess {
    return if at_top <= @excess { top } else { none }
  }

  rung = top.partition_point(at => @excess_with(rungs[at + 1]) <= @excess_with(rungs[at]))
  at_rung = @excess_with(rungs[rung])
  if at_top <= min(at_rung, @excess) { top } else if at_rung <= @excess { rung } else { none }
}
