// Runs large searches in which most sets break a limit. Each is timed against a search of 100
// fields that has no limits, which takes under a second, so that the machine's speed doesn't
// matter.

import smallchange { Edit, Effect, Limit, Outcome, Record, suggest }
import ../tests/setup { adding, rules_for, zeros_for }

// Edit k of field i adds k for effort k, and adds `yield(i, k)` to a balance.
fn edits_of(field_count: Size, step_count: Size, yield: fn(Int, Int) -> Int) -> List<Edit> {
  var edits = List<Edit>()
  for i in 0..field_count {
    for k in 1..=step_count {
      side_effects: List<Effect> = [adding("balance", yield(i, k))]
      edits.push(Edit { field: "{i}", change: :add(k), effort: k, side_effects })
    }
  }

  edits
}

data Run { outcome: Outcome, calls: Int, seconds: F64 }

// Every field starts at 0, apart from the balance.
fn search(edits: [Edit], balance: Int, limit: Limit?) -> Run {
  var record = zeros_for(edits)
  record.values["balance"] = :number(balance)
  timed(record, edits, limit)
}

// Fifteen fields each spend 1 of an empty balance. Another 85 have 20 dear edits each, which set
// the job to a word that the one loan contradicts.
fn search_freelancing(job_for: fn(Int, Int) -> Text) -> Run {
  var edits = edits_of(15, 1, (_, _) => -1)
  for i in 15..100 {
    for k in 1..=20 {
      side_effects: List<Effect> = [taking_job(job_for(i, k))]
      edits.push(Edit { field: "{i}", change: :add(k), effort: 100 + k, side_effects })
    }
  }

  side_effects: List<Effect> = [adding("balance", 1_000), taking_job("permanent")]
  edits.push(Edit { field: "loan", change: :set(:flag(true)), effort: 500, side_effects })

  var record = zeros_for(edits)
  record.values["job"] = :word("temporary")
  record.values["loan"] = :flag(false)
  timed(record, edits, Limit { floor: 0 })
}

fn taking_job(job: Str) -> Effect { Effect { field: "job", change: :set(:word(job)) } }

// The test refuses everything, so the search goes on for as long as it can.
fn timed(record: Record, edits: [Edit], limit: Limit?) -> Run {
  var rules = rules_for(record, edits)
  if limit is some(given) { rules.limits["balance"] = given }

  var calls = 0
  started = Clock.monotonic()
  outcome = suggest(record, rules, _ => {
    calls += 1
    false
  })

  Run { outcome, calls, seconds: (Clock.monotonic() - started).float_seconds() }
}

fn main() -> u8 {
  (floor, exact) = (Limit { floor: 0 }, Limit { floor: 0, ceiling: 0 })
  usual = search(edits_of(100, 20, (_, k) => -k), 0, none).seconds
  cut_short: Outcome = :cut_short([])

  // Each has its outcome and its number of runs, and may take so many times as long as usual.
  var is_good = true
  for (name, run, outcome, calls, allowance) in [
    (
      "savings for two steps",
      search(edits_of(30, 10, (_, k) => -k), 2, floor),
      Outcome.impossible,
      496,
      1.0,
    ),
    (
      "savings for three steps",
      search(edits_of(100, 20, (_, k) => -k), 3, floor),
      cut_short,
      100_000,
      15.0,
    ),
    (
      "more effort spends less",
      search(edits_of(100, 20, (_, k) => k - 21), 3, floor),
      cut_short,
      100_000,
      15.0,
    ),
    (
      "many edits pay in a little",
      search(edits_of(100, 20, (i, k) => if i < 50 { k } else { -45 * k }), 0, floor),
      cut_short,
      100_000,
      15.0,
    ),
    (
      "all the help is needed",
      search(edits_of(100, 20, (i, k) => if i < 50 { k } else { -1_000 }), 0, floor),
      cut_short,
      100_000,
      15.0,
    ),
    (
      "no set balances",
      search(edits_of(100, 20, (i, k) => 1 + k * if i < 50 { 1_000 } else { -1_000 }), 0, exact),
      cut_short,
      1,
      15.0,
    ),
    (
      "many steps",
      search(edits_of(2, 100_000, (_, k) => -k), 50_000, floor),
      cut_short,
      100_000,
      15.0,
    ),
    (
      "most edits contradict the one that pays",
      search_freelancing((_, _) => "freelance"),
      cut_short,
      100_000,
      8.0,
    ),
    (
      "most edits contradict the one that pays, and each other too",
      search_freelancing((_, k) => "job {k}"),
      cut_short,
      100_000,
      8.0,
    ),
  ] {
    Console.print(
      "{name}: {run.calls} runs in {run.seconds.to_fixed(2)} s, against {usual.to_fixed(2)} s"
    )
    if run.outcome != outcome or run.calls != calls or run.seconds > allowance * usual {
      is_good = false
    }
  }

  if is_good { 0 } else { 1 }
}
