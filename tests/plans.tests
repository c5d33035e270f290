// Tries an applicant's own plans, as a caller would.

import smallchange { Edit, Limit, PlanOutcome, Rules, steps, suggest, try_plan }
import ./loan { applicant, approves, loan_rules, sell_car }
import ./setup { adding, rules_for, setting, zeros_for }

fn repay(amount: Size) -> Edit {
  Edit {
    field: "debt",
    change: :add(-amount),
    effort: amount / 500,
    side_effects: [adding("savings", -amount)],
  }
}

fn earn(amount: Size) -> Edit {
  Edit { field: "income", change: :add(amount), effort: 3 * amount / 1_000 }
}

fn try_loan(plan: [Edit]) -> PlanOutcome { try_plan(applicant(), loan_rules(), approves, plan) }

// Tries a plan with a test that mustn't be run.
fn try_untested(plan: [Edit], rules: Rules = loan_rules()) -> PlanOutcome {
  try_plan(applicant(), rules, _ => panic("the test was run"), plan)
}

test "selling the car and repaying 5,000 works, in either order" {
  outcome = try_loan(each([sell_car(), repay(5_000)], [repay(5_000), sell_car()]))
  :works(suggestion) = outcome else panic("it works")
  expect suggestion.edits == [sell_car(), repay(5_000)]
  expect suggestion.needed_for == [["savings"], []]
  expect "{suggestion}"
    == "debt from 9000 to 4000, savings from 2500 to 500, car from yes to no "
      + "(effort 14, and less may do)"
}

test "a plan may leave savings at exactly their floor" {
  :works(suggestion) = try_loan([repay(2_500), earn(3_000)]) else panic("it works")
  expect suggestion.effort == 14 and suggestion.record.number("savings") == 0
  expect suggestion.needed_for == [[], []]
}

test "a plan may leave an overdrawn applicant as overdrawn, but no more" {
  (overdrawn, rules) = (applicant(savings: -1_000), loan_rules())
  outcome = try_plan(overdrawn, rules, approves, [sell_car(), repay(3_000), earn(2_000)])
  :works(suggestion) = outcome else panic("it works")
  expect suggestion.effort == 16 and suggestion.record.number("savings") == -1_000
  expect suggestion.edits[0] == sell_car() and suggestion.needed_for == [["savings"], [], []]

  plan = [sell_car(), repay(3_500), earn(2_000)]
  expect try_plan(overdrawn, rules, _ => panic("the test was run"), plan)
    == :breaks_limits(["savings"])
}

test "a plan that falls short is refused, and so is the empty plan" {
  expect try_loan([repay(2_000), earn(1_000)]) == :refused
  expect try_loan([]) == :refused
}

test "the empty plan doesn't ask the test about the same record twice" {
  var calls = 0
  outcome = try_plan(applicant(), loan_rules(), _ => {
    calls += 1
    calls > 1
  }, [])

  expect outcome == :refused and calls == 1
}

test "each field that breaks a limit is named, in the record's order" {
  expect try_untested([repay(4_000)]) == :breaks_limits(["savings"])

  var rules = loan_rules()
  rules.limits["income"] = Limit { ceiling: 40_000 }
  expect try_untested([repay(4_000), earn(3_000)], rules) == :breaks_limits(["income", "savings"])
}

test "a plan isn't allowed to edit a field twice, or to use an edit that isn't open" {
  expect try_untested([repay(1_000), repay(each(3_000, 1_000))]) == :not_allowed("debt")
  expect try_untested([earn(20_000)]) == :not_allowed("income")

  var rules = loan_rules()
  rules.directions["car"] = :locked
  expect try_untested([repay(4_000), sell_car()], rules) == :not_allowed("car")
}

test "the first edit that isn't allowed is named, whatever is wrong with it" {
  expect try_untested([repay(500), repay(1_000), earn(20_000)]) == :not_allowed("debt")
  expect try_untested([repay(500), earn(20_000), repay(1_000)]) == :not_allowed("income")
}

test "an edit that differs from the rules' in any part isn't allowed" {
  altered = each(
    Edit { ..repay(4_000), side_effects: [] },
    Edit { ..repay(4_000), effort: 0 },
    Edit { ..repay(4_000), label: "my own" },
    Edit { ..repay(4_000), field: "dept" },
  )

  expect try_untested([altered]) == :not_allowed(altered.field)
}

test "of two edits that set a field to different values, the later one's own field is named" {
  spend_all = Edit { ..earn(1_000), side_effects: [setting("savings", 0)] }
  top_up = Edit { field: "savings", change: :set(:number(5_000)), effort: 1 }
  rules = Rules { ..loan_rules(), edits: [spend_all, top_up] }
  expect try_untested([top_up, spend_all], rules) == :not_allowed("income")
  expect try_untested([spend_all, top_up], rules) == :not_allowed("savings")
}

test "a record that passes is already accepted, unless the plan is at fault" {
  (rich, rules) = (applicant(income: 50_000), loan_rules())
  expect try_plan(rich, rules, approves, [earn(1_000)]) == :already_accepted
  expect try_plan(rich, rules, approves, []) == :already_accepted
  expect try_plan(rich, rules, approves, [repay(4_000)]) == :breaks_limits(["savings"])
  expect try_plan(rich, rules, approves, [earn(20_000)]) == :not_allowed("income")
}

test "a mistake in the rules fails any plan, before the test is run" {
  var rules = loan_rules()
  rules.limits["savigns"] = Limit { floor: 0 }
  for plan in [List<Edit>(), [earn(8_000)], [earn(20_000)], [repay(4_000)]] {
    expect try_untested(plan, rules) fails :missing("savigns")
  }
}

test "a plan that works comes back without the edits that it doesn't need" {
  expect try_loan([sell_car(), repay(5_000), earn(1_000)]) == try_loan([sell_car(), repay(5_000)])
  expect try_loan([earn(8_000), sell_car()]) is :works(suggestion)
    and "{suggestion}" == "income from 38000 to 46000 (effort 24, and less may do)"
}

test "a plan keeps two edits that are only needless together" {
  plan = steps("earned", 1, 1, 1)
    + steps("borrowed", 1, 1, 1, [adding("cash", 1)])
    + steps("spent", 1, 1, 1, [adding("cash", -1)])
  record = zeros_for(plan)
  var rules = rules_for(record, plan), calls = 0
  rules.limits["cash"] = Limit { floor: 0, ceiling: 0 }
  outcome = try_plan(record, rules, edited => {
    calls += 1
    edited.number("earned") == 1
  }, plan)

  :works(suggestion) = outcome else panic("it works")
  expect suggestion.edits == plan and suggestion.effort == 3 and calls == 3
  expect suggestion.needed_for == [[], ["cash"], ["cash"]]
  expect suggestion.differences.map(each => each.field) == ["earned", "borrowed", "spent"]
}

test "if either of two parts would do, the dearest edit is dropped, in any order" {
  plan = [earn(8_000), sell_car(), repay(5_000)]
  expect try_loan(each(plan, plan.reversed())) == try_loan([sell_car(), repay(5_000)])
}

test "a search's suggestion works as a plan, and only loses its mark" {
  :found(found) = suggest(applicant(), loan_rules(), approves) else panic("there are two")
  for suggestion in found {
    expect try_loan(suggestion.edits.reversed())
      == :works(smallchange.Suggestion { ..suggestion, is_cheapest: false })
  }
}

test "a plan that overflows fails, unless it's answered before its record is made" {
  (huge, rules) = (applicant(income: Int.max_value()), loan_rules())
  expect try_plan(huge, rules, _ => false, [earn(1_000)]) fails :overflow("income")
  expect try_plan(huge, rules, _ => true, [earn(1_000)]) == :already_accepted
  expect try_plan(huge, rules, _ => false, [earn(1_000), repay(4_000)])
    == :breaks_limits(["savings"])
}

// Savings are full, so a sum overflows on the way if the sale comes before the repayment.
test "the edits are made cheapest first, with ties in the rules' order, whatever the plan's order" {
  record = applicant(savings: Int.max_value())
  sale = Edit { ..sell_car(), effort: each(5, 6, 7) }
  rules = Rules { ..loan_rules(), edits: [repay(3_000), sale] }
  plan = each(rules.edits, rules.edits.reversed())
  if sale.effort < repay(3_000).effort {
    expect try_plan(record, rules, approves, plan) fails :overflow("savings")
  } else {
    expect try_plan(record, rules, approves, plan) == :refused
  }
}

test "a part of a plan that overflows fails it, as it would a search" {
  record = applicant(savings: Int.max_value())
  rules = Rules { ..loan_rules(), edits: [repay(4_000), Edit { ..sell_car(), effort: 9 }] }
  expect try_plan(record, rules, edited => not edited.flag("car"), rules.edits) fails :overflow(
    "savings"
  )
}

data BureauDown {}

// The three runs are on the record, on the plan, and on a part of it.
test "a plan passes on the test's own failure, from any run" {
  failing_run = each(1..=3)
  var calls = 0
  expect try_plan(
    applicant(),
    loan_rules(),
    edited => {
      calls += 1
      if calls == failing_run { fail BureauDown {} }
      approves(edited)
    },
    [sell_car(), repay(5_000)],
  ) fails BureauDown {}
}

test "a field that the test misspells can be caught from a plan" {
  var caught = ""
  _ = try_plan(applicant(), loan_rules(), edited => edited.flag("cat"), []) catch :missing(field) {
    caught = field
  }

  expect caught == "cat"
}
