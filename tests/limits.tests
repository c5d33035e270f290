// Searches under floors and ceilings, as a caller would.

import smallchange { Edit, Effect, Limit, Record, Rules, steps, suggest }

fn applicant(savings: Int = 2_500) -> Record {
  Record.of([
    ("income", :number(38_000)),
    ("debt", :number(9_000)),
    ("savings", :number(savings)),
    ("car", :flag(true)),
  ])
}

fn approves(record: Record) -> Bool {
  record.number("income") - 2 * record.number("debt") >= 28_000
}

fn adding(field: Str, amount: Int) -> Effect { Effect { field, change: :add(amount) } }

fn loan_rules() -> Rules {
  var edits = steps("debt", -500, count: 18, effort: 1, side_effects: [adding("savings", -500)])
  edits += steps("income", 1_000, count: 15, effort: 3)
  edits.push(Edit {
    field: "car",
    change: :set(:flag(false)),
    effort: 4,
    side_effects: [adding("savings", 3_000)],
  })

  Rules {
    directions: Map.of_pairs([
      ("income", :up),
      ("debt", :down),
      ("savings", :free),
      ("car", :down),
    ]),
    edits,
    limits: Map.of_pairs([("savings", Limit { floor: 0 })]),
  }
}

// Searches with one more limit, and a test that mustn't be run.
fn suggest_with(field: Str, limit: Limit) {
  var rules = loan_rules()
  rules.limits[field] = limit
  _ = suggest(applicant(), rules, _ => panic("the test was run"))
}

test "a mistake in a limit is reported before the test is run" {
  expect suggest_with("savigns", Limit { floor: 0 }) fails :missing("savigns")
  expect suggest_with("car", each(Limit { ceiling: 1 }, Limit {})) fails :wrong_kind("car")
  expect suggest_with("savings", Limit { floor: 10, ceiling: 5 }) fails :floor_above_ceiling(
    "savings"
  )
}

test "a field that no edit names needs no direction, and its floor may be its ceiling" {
  limits = Map<Text, Limit>.of_pairs([("debt", Limit { floor: 5, ceiling: 5 })])
  expect suggest(applicant(), Rules { directions: Map(), edits: [], limits }, approves)
    == :impossible
}

test "an edit that breaks a limit by itself is still open" {
  expect loan_rules().open_edits(applicant()) == loan_rules().edits
}
