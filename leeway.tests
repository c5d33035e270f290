import random { Rng }
import ./edits { Effect }
import ./limits { Limit, are_kept }
import ./tests/setup { setting, zeros }

fn changing(field: Str, change: edits.Change) -> Edit {
  Edit { field, change: :add(1), effort: 1, side_effects: [Effect { field: "cash", change }] }
}

// Says which of the others could join a purchase, when cash starts at its floor.
fn afforded(price: Int, others: [Edit]) -> List<Bool> {
  record = zeros(["cash"])
  purchase = changing("buy", :add(-price))
  leeway = Leeway(record, Map.of_pairs([("cash", Limit { floor: 0 })]), others + [purchase])
  outlook = leeway.after([purchase], _ => true) else panic("it can be paid for")
  List.filled_by(others.size, pick => leeway.affords(outlook, pick))
}

test "a set that takes one edit of a field can't count on that field's most helpful one" {
  work = [5, 4, 3, 0, -1].map(wage => changing("work", :add(wage)))
  expect afforded(6, work + [changing("sell", :add(2))]) == [true, true, false, false, false, true]
}

test "a set that sets a limited field can't count on the best value that it could be set to" {
  resets = [changing("a", :set(:number(9))), changing("b", :set(:number(5)))]
  expect afforded(6, resets) == [true, false]
}

test "a field's edit that sets the value isn't counted together with its edit that adds to it" {
  loans = [changing("loan", :set(:number(5))), changing("loan", :add(1))]
  expect afforded(5, loans + [changing("tip", :add(-1))]) == [true, false, false]
}

fn adding_and_setting(field: Str, amount: Int, other: Str, value: Int) -> Edit {
  var each = changing(field, :add(amount))
  each.side_effects.push(setting(other, value))
  each
}

// Says whether a purchase of 3 is ruled out by the estimate by field, and by the one by value.
fn rulings(others: [Edit]) -> (Bool, Bool) {
  purchase = changing("buy", :add(-3))
  limits = Limits.of_pairs([("cash", Limit { floor: 0 })])
  leeway = Leeway(zeros(["cash"]), limits, others + [purchase])
  verdicts = leeway.estimates.map(estimate => {
    estimate.best_case([purchase], _ => true, ample: 0) is some(best) and best.margin < 0
  })

  expect leeway.after([purchase], _ => true) is none
  [by_field, by_value] = verdicts else panic("the bound has both estimates")
  (by_field, by_value)
}

test "only the estimate by value sees that the car can't be both sold and leased" {
  ways = [adding_and_setting("sell", 2, "car", 1), adding_and_setting("lease", 2, "car", 2)]
  expect rulings(ways) == (false, true)
}

test "only the estimate by field sees that two loans with different terms are one field's edits" {
  loans = [adding_and_setting("loan", 2, "job", 1), adding_and_setting("loan", 2, "home", 1)]
  disputers = [adding_and_setting("quit", 0, "job", 2), adding_and_setting("move", 0, "home", 2)]
  expect rulings(loans[..] + disputers) == (true, false)
}

fn compatible_sets(edits: [Edit]) -> List<List<Edit>> {
  var sets: List<List<Edit>> = [[]]
  for extra in edits {
    open = sets.filter(set => not set.any(each => each.clashes_with(extra)))
    sets.append(open.map(set => set + [extra]))
  }

  sets
}

// Cash starts at its floor, or at its ceiling if the sign is -1.
type Purse { sign: Int, edits: List<Edit> }

fn Purse.record(self) -> Record { zeros(["cash"]) }

fn Purse.limits(self) -> Limits {
  Map.of_pairs([("cash", if @sign > 0 { Limit { floor: 0 } } else { Limit { ceiling: 0 } })])
}

fn Purse.leeway(self) -> Leeway { Leeway(@record(), @limits(), @edits) }

fn Purse.sets_that_keep_it(self) -> List<List<Edit>> {
  compatible_sets(@edits).filter(set => are_kept(@record(), @limits(), set))
}

fn is_part_of_any(chosen: [Edit], sets: [List<Edit>]) -> Bool {
  sets.any(set => chosen.all(each => set.has(each)))
}

// Four fields raise money, and the first may do so by setting the cash. Each has to do with the car
// or the boat, and most of its edits set that. So may the two purchases.
fn draw_rivals(sign: Int, edit rng: Rng) -> Purse {
  var edits = List<Edit>()
  for field in 0..6 {
    asset = if rng.chance(0.7) { "car" } else { "boat" }
    is_set = field == 0 and rng.chance(0.5)
    for _ in 0..rng.between(1, 2) {
      amount = sign * if field < 4 { rng.between(1, 4) } else { -rng.between(1, 8) }
      var each = changing("{field}", if is_set { :set(:number(amount)) } else { :add(amount) })
      if rng.chance(if field < 4 { 0.8 } else { 0.2 }) {
        each.side_effects.push(setting(asset, rng.below(3)))
      }

      edits.push(each)
    }
  }

  Purse { sign, edits }
}

test "a set is ruled out just if no edits that go together could bring it back" (seed: u32) {
  var rng = random.new(seed)
  purse = draw_rivals(each(1, -1), edit rng)
  (leeway, kept) = (purse.leeway(), purse.sets_that_keep_it())
  for chosen in compatible_sets(purse.edits) {
    expect (leeway.after(chosen, _ => true) is not none) == is_part_of_any(chosen, kept)
  }
}

// Two loans each need some terms to be 1, perhaps only for a larger amount, and the car can be sold
// or leased. The other edits spend, and may set the terms or the car to anything.
fn draw_spoilers(sign: Int, edit rng: Rng) -> (List<Edit>, List<Edit>) {
  var payers = List<Edit>(), spenders = List<Edit>()
  terms: List<Text> = ["job", "home", "car"]
  for loan in ["loan", "advance"] {
    is_set = loan == "loan" and rng.chance(0.3)
    amount = sign * rng.between(2, 6)
    var large = changing(loan, if is_set { :set(:number(amount)) } else { :add(amount) })
    for term in terms[..2] {
      if rng.chance(0.6) { large.side_effects.push(setting(term, 1)) }
    }

    payers.push(large)
    if rng.chance(0.3) { payers.push(changing(loan, :add(sign))) }
  }

  for value in 0..rng.below(3) {
    payers.push(changing("car {value}", :add(sign * rng.between(1, 3))))
    payers[payers.size - 1].side_effects.push(setting("car", value))
  }

  for field in 0..4 {
    var spender = changing("{field}", :add(-sign * rng.below(6)))
    for term in terms {
      if rng.chance(0.3) { spender.side_effects.push(setting(term, rng.below(3))) }
    }

    spenders.push(spender)
  }

  (payers, spenders)
}

// A set that's queued and then ruled out takes time, and nothing bounds how many of those there
// are.
test "an edit may join a set just if the help that it leaves could pay for both" (seed: u32) {
  var rng = random.new(seed)
  sign = each(1, -1)
  (payers, spenders) = draw_spoilers(sign, edit rng)
  purse = Purse { sign, edits: spenders + payers }
  (leeway, kept) = (purse.leeway(), purse.sets_that_keep_it())
  for chosen in compatible_sets(spenders) {
    outlook = leeway.after(chosen, _ => true) else continue
    for pick, extra in spenders {
      if chosen.any(each => each.clashes_with(extra)) { continue }
      expect leeway.affords(outlook, pick) == is_part_of_any(chosen + [extra], kept)
    }
  }
}
