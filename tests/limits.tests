// Searches under floors and ceilings, as a caller would.

import random
import smallchange {
  Edit, Effect, Limit, Options, Outcome, Record, Suggestion, Rules, steps, suggest,
}
import ./loan { applicant, approves, loan_rules }
import ./setup { adding, numbered, rules_for, setting, total, zeros }

// Searches with one more limit, and a test that mustn't be run.
fn suggest_with(field: Str, limit: Limit) {
  var rules = loan_rules()
  rules.limits[field] = limit
  _ = suggest(applicant(), rules, _ => panic("the test was run"))
}

test "a mistake in a limit is reported before the test is run" {
  expect suggest_with("savigns", Limit { floor: 0 }) fails :missing("savigns")
  expect suggest_with("car", each(Limit { ceiling: 1 }, Limit {})) fails :wrong_kind("car")
  expect suggest_with("savings", Limit { floor: 10, ceiling: 5 }) fails :floor_above_ceiling(
    "savings"
  )
}

test "a field that no edit names needs no direction, and its floor may be its ceiling" {
  limits = Map<Text, Limit>.of_pairs([("debt", Limit { floor: 5, ceiling: 5 })])
  expect suggest(applicant(), Rules { directions: Map(), edits: [], limits }, approves)
    == :impossible
}

test "an edit that breaks a limit by itself is still open" {
  expect loan_rules().open_edits(applicant()) == loan_rules().edits
}

fn without_the_sale() -> Rules {
  Rules { ..loan_rules(), edits: loan_rules().edits.filter(each => each.field != "car") }
}

// Returns the outcome, and the savings of each record that the test saw.
fn search_loan(
  record: Record,
  rules: Rules,
  options: Options = Options {},
) -> (Outcome, List<Int>) {
  var seen = List<Int>()
  outcome = suggest(record, rules, edited => {
    seen.push(edited.number("savings"))
    approves(edited)
  }, options)

  (outcome, seen)
}

fn texts(found: [Suggestion]) -> List<Text> { found.map(each => "{each}") }

test "selling the car pays for a repayment that savings alone can't" {
  (outcome, seen) = search_loan(applicant(), loan_rules())
  expect outcome is :found(found)
    and texts(found) == [
      "debt from 9000 to 5000, savings from 2500 to 1500, car from yes to no (effort 12)",
      "income from 38000 to 46000 (effort 24)",
    ]

  expect seen.min() == 0
}

test "a suggestion names the fields that would break a limit without each edit" {
  :found([sale, raise]) = search_loan(applicant(), loan_rules()).0 else panic("there are two")
  expect sale.edits.map(each => each.field) == ["car", "debt"]
  expect sale.needed_for == [["savings"], []] and raise.needed_for == [[]]
}

test "needed_for is in the record's order, and not that of the limits or the side effects" {
  record = zeros(["a", "z", "b", "y"])
  edits = steps("a", 1, 1, 1, [adding("y", -1), adding("z", 1)])
    + steps("b", 1, 1, 2, [adding("y", 1), adding("z", -1)])
  rules = Rules {
    ..rules_for(record, edits),
    limits: Map.of_pairs([("y", Limit { floor: 0 }), ("z", Limit { ceiling: 0 })]),
  }

  outcome = suggest(record, rules, edited => edited.number("a") == 1)
  expect outcome is :found([only]) and only.needed_for == [[], ["z", "y"]]
}

test "a value that's equal to its limit keeps it" {
  expect search_loan(applicant(), without_the_sale()).0 is :found(found)
    and texts(found)
      == ["income from 38000 to 41000, debt from 9000 to 6500, savings from 2500 to 0 (effort 14)"]
}

test "an overdrawn applicant may stay as overdrawn, but no more" {
  (outcome, seen) = search_loan(applicant(savings: -1_000), loan_rules())
  expect outcome is :found(found)
    and texts(found)
      == ["income from 38000 to 40000, debt from 9000 to 6000, car from yes to no (effort 16)"]

  expect seen.min() == -1_000
}

test "a field that starts outside one limit still has the other" {
  var rules = loan_rules()
  rules.limits["savings"] = Limit { floor: 0, ceiling: 500 }
  (_, overdrawn) = search_loan(applicant(savings: -1_000), rules)
  expect overdrawn.min() == -1_000 and overdrawn.max() == 500
  (_, rich) = search_loan(applicant(savings: 2_500), rules)
  expect rich.min() == 0 and rich.max() == 2_500
}

// 18 sets keep the limits, counting the empty one. The ordered search gets half of the tests.
test "a search is impossible if only sets that break a limit would pass, and those use no tests" {
  var rules = without_the_sale()
  rules.limits["income"] = Limit { ceiling: 40_000 }
  (outcome, seen) = search_loan(applicant(), rules, each(Options {}, Options { max_tests: 35 }))
  expect outcome == :impossible and seen.size == 18
}

test "a set that overflows is passed over if it breaks a limit, and otherwise fails the search" {
  record = Record.of([("a", :number(Int.max_value() - 2))])
  var rules = rules_for(record, steps("a", 1, 5, 1), :up)
  rules.limits["a"] = Limit { ceiling: Int.max_value() }
  expect suggest(record, rules, _ => false) == :impossible
  rules.limits["a"] = Limit { floor: 0 }
  expect suggest(record, rules, _ => false) fails :overflow("a")
}

// The fields start at 0, and draw on a balance. They may all move either way.
fn search_balance(
  fields: [Text],
  balance: Int,
  limit: Limit,
  edits: [Edit],
  accepts: fn(Record) -> Bool fails smallchange.FieldError,
  options: Options = Options {},
) -> (Outcome, Int) {
  var record = zeros(fields)
  record.values["balance"] = :number(balance)
  rules = Rules { ..rules_for(record, edits), limits: Map.of_pairs([("balance", limit)]) }

  var runs = 0
  outcome = suggest(record, rules, edited => {
    runs += 1
    accepts(edited)
  }, options)

  (outcome, runs)
}

test "a search ends though no set keeps the limits, however many tests it may use" {
  var edits = List<Edit>()
  for i, field in numbered(100) {
    for k in 1..=20 {
      side_effects: List<Effect> = [adding("balance", 1 + k * if i < 50 { 1_000 } else { -1_000 })]
      edits.push(Edit { field, change: :add(k), effort: k, side_effects })
    }
  }

  options = each(Options {}, Options { max_tests: 1_000_000_000 })
  exact = Limit { floor: 0, ceiling: 0 }
  expect search_balance(numbered(100), 0, exact, edits, _ => false, options) == (:cut_short([]), 1)
}

// Each of the fields can rise by 1 up to ten times. A step takes 1 effort, and has these effects.
fn spending(fields: [Text], side_effects: [Effect] = [adding("balance", -1)]) -> List<Edit> {
  fields.flat_map(field => steps(field, 1, count: 10, effort: 1, side_effects))
}

// 496 sets take at most two steps of thirty fields, out of 11^30.
test "sets that overshoot a floor or a ceiling don't keep a search from finishing" {
  (sign, limit) = each((1, Limit { floor: 0 }), (-1, Limit { ceiling: 0 }))
  edits = spending(numbered(30), [adding("balance", -sign)])
  options = each(Options {}, Options { max_tests: 991 })
  expect search_balance(numbered(30), 2 * sign, limit, edits, _ => false, options)
    == (:impossible, 496)
}

test "a search finishes though more sets overshoot than it would ever pass over" {
  edits = steps("a", 1, 100_000, 1, [adding("balance", -1)])
    + steps("b", 1, 100_000, 1, [adding("balance", -1)])
  expect search_balance(["a", "b"], 2, Limit { floor: 0 }, edits, _ => false) == (:impossible, 6)
}

fn rescue(field: Str, side_effects: [Effect]) -> Edit {
  Edit { field, change: :add(1), effort: 50, side_effects }
}

// Thirty fields draw on a balance of 1, and set the mode to 1. Three others are left for rescues.
fn search_rescued(
  rescues: [Edit],
  accepts: fn(Record) -> Bool fails smallchange.FieldError,
  options: Options = Options {},
) -> (Outcome, Int) {
  edits = spending(numbered(30), [adding("balance", -1), setting("mode", 1)]) + rescues
  fields = numbered(30) + ["mode", "car", "boat", "house"]
  search_balance(fields, 1, Limit { floor: 0 }, edits, accepts, options)
}

test "a search finishes if an edit could only bring overshooting sets part of the way back" {
  expect search_rescued([rescue("car", [adding("balance", 1)])], _ => false)
    == (:impossible, 31 + 496)
}

test "a search finishes if rescues don't add up, as they edit one field or set one value" {
  sales = List.filled(20, rescue("car", [adding("balance", 1)]))
  expect search_rescued(sales, _ => false) == (:impossible, 31 + 20 * 496)
  resets = ["car", "boat", "house"].map(field => rescue(Text(field), [setting("balance", 3)]))
  expect search_rescued(resets, _ => false) == (:impossible, 31 + 7 * 5_456)
}

test "a search finishes if overshooting sets contradict the edit that would bring them back" {
  sale =
    rescue("car", [each(adding("balance", 1_000), setting("balance", 1_000)), setting("mode", 2)])
  expect search_rescued([sale], _ => false) == (:impossible, 31 + 1)
}

test "a search finishes if an earlier suggestion has taken the rescue of overshooting sets" {
  sale = Edit { ..rescue("car", [adding("balance", 1_000)]), effort: 2 }
  options = Options { variety: each(smallchange.Variety.all) }
  (outcome, _) = search_rescued([sale], edited => edited.number("car") == 1, options)
  expect outcome is :found([only]) and only.edits == [sale]
}

// Thirty fields each take 1 of an empty balance. The car can be sold, leased or pawned for 2.
fn search_car(
  others: [Edit],
  accepts: fn(Record) -> Bool fails smallchange.FieldError,
) -> (Outcome, Int) {
  ways: List<Text> = ["sell", "lease", "pawn"]
  var edits = numbered(30).flat_map(field => steps(field, 1, 1, 1, [adding("balance", -1)]))
  for i, way in ways {
    edits += steps(way, 1, 1, 5, [adding("balance", 2), setting("car", i + 1)])
  }

  fields = numbered(30) + ways + ["car", "cosigner"]
  search_balance(fields, 0, Limit { floor: 0 }, edits + others, accepts)
}

test "a search finishes if overshooting sets need rescues that set a field to different values" {
  expect search_car([], _ => false) == (:impossible, 1_399)
}

test "a dear edit is marked as the cheapest, though cheaper sets need rescues that contradict" {
  cosign = steps("cosigner", 1, 1, 100)
  (outcome, runs) = search_car(cosign, edited => edited.number("cosigner") == 1)
  expect outcome is :found([only]) and only.edits == cosign and only.is_cheapest and runs < 1_500
}

test "a guess spends just what there is" {
  (outcome, _) = search_balance(
    numbered(30),
    25,
    Limit { floor: 0 },
    spending(numbered(30)),
    edited => total(edited, numbered(30)) >= 25,
    Options { max_tests: 100 },
  )
  expect outcome is :cut_short([first, ..])
    and first.effort == 25
    and first.record.number("balance") == 0
}

test "a guess has one edit pay for the others" {
  (outcome, _) = search_rescued(
    [rescue("car", [adding("balance", 24)])],
    edited => total(edited, numbered(30)) >= 25,
    Options { max_tests: 100 },
  )
  expect outcome is :cut_short([only])
    and only.effort == 75
    and only.needed_for.flat_map(fields => fields) == ["balance"]
}

test "a guess finds edits that can only be made together" {
  edits = spending(numbered(30)[..20]) + spending(numbered(30)[20..], [adding("balance", 1)])
  exact = Limit { floor: 0, ceiling: 0 }
  (outcome, _) = search_balance(
    numbered(30),
    0,
    exact,
    edits,
    edited => total(edited, numbered(30)) >= 200,
    Options { max_tests: 100 },
  )
  expect outcome is :cut_short([only]) and only.effort == 200
}

test "the guesses aren't spent on one set, where each field has a ceiling of its own" {
  fields = numbered(10)
  rules = Rules {
    ..rules_for(zeros(fields), spending(fields, []), :up),
    limits: Map.of(fields, field => (field, Limit { ceiling: 8 })),
  }

  var totals = List<Int>()
  _ = suggest(
    zeros(fields),
    rules,
    edited => {
      totals.push(total(edited, fields))
      false
    },
    Options { max_tests: 100 },
  )

  expect totals[50] == 80 and totals.count(each => each == 80) < 10
}

// Ten fields each have their own gain, and all draw on savings that cover a fifth of their steps.
// The test wants four fifths of the best score that those savings can buy.
fn is_advised(seed: Int) -> Bool {
  var rng = random.new(seed), edits = List<Edit>()
  fields = numbered(10)
  (gains, costs) = (fields.map(_ => rng.between(1, 9)), fields.map(_ => rng.between(1, 9)))
  savings = 2 * costs.sum()
  var best = List.filled(savings + 1, 0)
  for i, field in fields {
    edits += steps(field, 1, 10, rng.between(1, 9), [adding("balance", -costs[i])])
    for _ in 0..10 {
      for spent in reverse costs[i]..best.size {
        best[spent] = max(best[spent], best[spent - costs[i]] + gains[i])
      }
    }
  }

  (outcome, _) = search_balance(
    fields,
    savings,
    Limit { floor: 0 },
    edits,
    edited => {
      List.filled_by(10, i => gains[i] * edited.number(fields[i])).sum() >= best[savings] * 4 / 5
    },
    Options { max_tests: 100 },
  )

  outcome is :found(_) | :cut_short([_, ..])
}

test "with tight savings and 100 runs, nearly every applicant who has an answer is given one" {
  expect List.filled_by(100, is_advised).count(is_given => is_given) >= 95
}

type FewChanges = List<(Bool, Int)> where it.size <= 5

test "limits hold for numbers of any size, and the worst that can happen is an overflow" (
  start: Int,
  a: Int,
  b: Int,
  changes: FewChanges,
) {
  fields = numbered(changes.size)
  edits = List.filled_by(changes.size, i => {
    (is_set, amount) = changes[i]
    rescue(fields[i], [if is_set { setting("balance", amount) } else { adding("balance", amount) }])
  })

  _ = search_balance(
    fields,
    start,
    Limit { floor: min(a, b), ceiling: max(a, b) },
    edits,
    edited => {
      expect min(start, min(a, b)) <= edited.number("balance") <= max(start, max(a, b))
      false
    },
    Options { max_tests: each(2, 100) },
  ) catch :overflow(field) {
    expect field == "balance"
  }
}

test "a set that keeps its limits but overflows on the way fails the search" {
  edits = [rescue("in", [adding("balance", 5)]), rescue("out", [adding("balance", -5)])]
  full = Limit { floor: Int.max_value(), ceiling: Int.max_value() }
  expect search_balance(["in", "out"], Int.max_value(), full, edits, _ => false) fails :overflow(
    "balance"
  )
}
