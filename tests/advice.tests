// Searches that are too large to finish, and the advice that they still have to give.

import random
import smallchange {
  Change, Edit, Effect, Limit, FieldError, Options, Outcome, Record, steps, suggest,
}
import ./setup { adding, first_of, numbered, rules_for, total, zeros, zeros_for }

// Each field that's edited is a number that starts at 0, and may move either way.
fn search(edits: [Edit], max_tests: Int, accepts: fn(Record) -> Bool fails FieldError) -> Outcome {
  record = zeros_for(edits)
  suggest(record, rules_for(record, edits), accepts, Options { max_tests })
}

// Ten fields each have 20 steps up and 20 steps down.
fn both_ways(are_rises_first: Bool, effort_to_fall: Int = 1) -> List<Edit> {
  numbered(10).flat_map(field => {
    (rises, falls) = (steps(field, 1, 20, 1), steps(field, -1, 20, effort_to_fall))
    if are_rises_first { rises + falls } else { falls + rises }
  })
}

test "fields that may move both ways are tried both ways, whichever is listed first or is dearer" {
  sign = each(1, -1)
  edits = both_ways(each(true, false), each(1, 2))
  expect first_of(search(edits, 100, edited => sign * total(edited, numbered(10)) >= 150))
    is not none
}

test "guesses find a mixture of rises and falls" {
  (rising, falling) = (numbered(10)[..5], numbered(10)[5..])
  outcome = search(both_ways(each(true, false)), 100_000, edited => {
    total(edited, rising) - total(edited, falling) >= 150
  })

  expect first_of(outcome) is some(first) and first.effort <= 160
}

test "guesses take fields down as far as their floors, and no further" {
  fields = numbered(10)
  record = zeros(fields)
  var rules = rules_for(record, both_ways(true))
  rules.limits = Map.of(fields, field => (field, Limit { floor: -15 }))
  wanted = each(-140, -151)
  outcome = suggest(
    record,
    rules,
    edited => {
      expect fields.all(field => edited.number(field) >= -15)
      total(edited, fields) <= wanted
    },
    Options { max_tests: 100 },
  )

  if wanted == -140 {
    expect outcome is :cut_short([only]) and only.effort == 140
  } else {
    expect outcome == :cut_short([])
  }
}

type FieldCount = Int where 5 <= it <= 12

// Any edit may add or set, and its effort says nothing of how far it goes. The guesses get half of
// the runs, which leaves four to find the set and one to show that each edit is needed.
test "there's advice if only the highest record passes, or only the lowest, whatever the edits" (
  seed: u32,
  field_count: FieldCount,
) {
  var rng = random.new(seed), edits = List<Edit>(), starts = Map<Text, Int>()
  var wanted = Map<Text, Int>()
  sign = each(1, -1)
  for field in numbered(field_count) {
    start = rng.between(-20, 20)
    (starts[field], wanted[field]) = (start, start)
    for _ in 0..rng.between(1, 6) {
      amount = rng.between(1, 9) * if rng.chance(0.5) { 1 } else { -1 }
      change: Change = if rng.chance(0.5) { :add(amount) } else { :set(:number(start + amount)) }
      edits.push(Edit { field, change, effort: rng.below(5) })
      if sign * (start + amount) > sign * wanted[field] { wanted[field] = start + amount }
    }
  }

  if wanted == starts { return }

  rng.shuffle(edit edits)
  record = Record.of(starts.map((field, start) => (field, :number(start))))
  outcome = suggest(
    record,
    rules_for(record, edits),
    edited => wanted.all((field, value) => edited.number(field) == value),
    Options { max_tests: 2 * (4 + field_count) },
  )

  expect first_of(outcome) is not none
}

fn rises(field_count: Size, step_count: Size) -> List<Edit> {
  numbered(field_count).flat_map(field => steps(field, 1, step_count, 1))
}

test "the suggestion is the least that the test accepted, though the runs end while it's eased" {
  (field_count, wanted, max_tests) = each((1, 20, 20), (10, 100, 40))
  var accepted = List<Int>()
  outcome = search(rises(field_count, 1_000), max_tests, edited => {
    sum = total(edited, numbered(field_count))
    if sum >= wanted { accepted.push(sum) }
    sum >= wanted
  })

  expect first_of(outcome) is some(first) and first.effort == wanted and accepted.min() == wanted
}

test "two edits keep their saving, though the runs end while they're eased" {
  outcome = search(rises(2, 1_000), 50, edited => min(edited.number("0"), edited.number("1")) >= 20)
  expect first_of(outcome) is some(first) and first.effort <= 1_020
}

test "a lone edit that was never tried doesn't count, though a dearer one made the same record" {
  jump = Edit { field: "0", change: :set(:number(10)), effort: 50 }
  edits = rises(1, 10) + [jump]
  (max_tests, expected) = each((2, jump), (4, edits[9]))
  outcome = search(edits, max_tests, edited => edited.number("0") >= 10)
  expect outcome is :cut_short([only]) and only.edits == [expected] and not only.is_cheapest
}

test "a suggestion keeps its mark as the cheapest when a guess follows it" {
  edits = steps("a", 1, 1, 1) + steps("b", 1, 100, 1)
  outcome = search(edits, 40, edited => edited.number("a") == 1 or edited.number("b") >= 90)
  expect outcome is :cut_short(found)
    and found.map(each => "{each}")
      == ["a from 0 to 1 (effort 1)", "b from 0 to 90 (effort 90, and less may do)"]
}

type FewFields = Int where 1 <= it <= 4
type FewTests = Int where 1 <= it <= 120

// The test accepts any total that's large enough, apart from some records that it refuses on a
// whim.
test "the first suggestion is no dearer than any lone edit that was accepted" (
  seed: u32,
  field_count: FewFields,
  max_tests: FewTests,
) {
  var rng = random.new(seed), lone_efforts = List<Int>()
  (fields, wanted, doubt) = (numbered(field_count), rng.between(1, 100), rng.float() / 2.0)
  prices = Map.of(fields, field => (field, rng.between(1, 5)))
  edits = fields.flat_map(field => steps(field, 1, 100, prices[field]))
  outcome = search(edits, max_tests, edited => {
    var whim = random.stream(seed, fields.sum(field => prices[field] * edited.number(field)))
    is_accepted = total(edited, fields) >= wanted and not whim.chance(doubt)
    if is_accepted and fields.filter(field => edited.number(field) != 0) is [only] {
      lone_efforts.push(prices[only] * edited.number(only))
    }

    is_accepted
  })

  least = lone_efforts.min() else return
  expect first_of(outcome) is some(first) and first.effort <= least
}

// Every field has to rise. But the last may only be there to prop up another's largest rise, and
// then easing makes it needless. It takes eight runs for each field to be sure of stripping that.
test "a set that's accepted with less effort never comes back with all of it" (
  seed: u32,
  field_count: FewFields,
  is_propped: Bool,
) {
  var rng = random.new(seed)
  fields = numbered(field_count + 1)
  needs = Map.of(fields, field => (field, rng.between(30, 90)))
  (prop, load) = (fields[field_count], fields[rng.below(field_count)])
  for max_tests in (if is_propped { 8 * fields.size } else { 1 })..80 {
    var accepted = List<Int>()
    outcome = search(rises(fields.size, 100), max_tests, edited => {
      is_accepted = fields.all(field => if is_propped and field == prop {
        edited.number(prop) == 100 or edited.number(load) < 100
      } else {
        edited.number(field) >= needs[field]
      })

      if is_accepted { accepted.push(total(edited, fields)) }
      is_accepted
    })

    most = 100 * fields.size
    if accepted.any(effort => effort < most) {
      expect first_of(outcome) is some(first) and first.effort < most
    }
  }
}

// test/large.stet has the same design with 100 measures.
test "the one edit that would mend a design is found, whichever measure is out of tolerance" {
  faulty = "{each(0..10)}"
  outcome = search(rises(10, 20), 800, edited => numbered(10).all(field => {
    if field == faulty { 9 <= edited.number(field) <= 11 } else { edited.number(field) <= 1 }
  }))

  expect outcome is :cut_short([only])
    and only.edits is [one]
    and one.field == faulty
    and 9 <= only.effort <= 11
}

type ManyFields = Int where 1 <= it <= 30

// One edit passes, and only by itself. Most large sets may pass too, as decoys that take many runs
// to strip. Other edits draw on a balance, which may have to come out exactly.
test "with four runs for each open edit, there's advice if one edit alone would do" (
  seed: u32,
  field_count: ManyFields,
  has_decoys: Bool,
) {
  var rng = random.new(seed), edits = List<Edit>()
  (fields, most_edits) = (numbered(field_count), rng.between(1, 4))
  for field in fields {
    for amount in 1..=rng.between(1, most_edits) {
      side_effects: List<Effect> = [adding("balance", rng.between(-9, 9))]
      edits.push(Edit { field, change: :add(amount), effort: rng.below(30), side_effects })
    }
  }

  edit mend = edits[rng.below(edits.size)]
  mend.side_effects = []
  (mended, amount) = (copy mend.field, mend.change)
  record = zeros(fields + ["balance"])
  var rules = rules_for(record, edits)
  rules.limits["balance"] = each(Limit {}, Limit { floor: 0 }, Limit { floor: 0, ceiling: 0 })

  outcome = suggest(
    record,
    rules,
    edited => {
      changed = fields.filter(field => edited.number(field) != 0)
      var whim = random.stream(seed, fields.sum(field => edited.number(field)) * 31 + changed.size)
      changed == [mended] and amount == :add(edited.number(mended))
        or has_decoys and changed.size > max(1, field_count / 3) and whim.chance(0.6)
    },
    Options { max_tests: 4 * edits.size },
  )

  expect first_of(outcome) is not none
}

test "the runs that are held back leave enough to strip a set of every field" {
  edits = List.filled_by(20, i => Edit { field: "{i}", change: :add(1), effort: 1 + i / 3 })
  outcome = search(edits, each(79, 80), edited => total(edited, numbered(20)) >= 18)
  expect first_of(outcome) is some(first) and first.edits.size == 18
}
