// Runs searches that are far too large to finish, and holds each best guess against the true
// optimum. The test is a weighted sum here, so that the optimum can be worked out. Others have
// just one edit that would do, which has to be found.

import random
import smallchange { Options, steps, suggest }
import ../tests/setup { numbered, rules_for, zeros }

type Lever { name: Text, gain: Int, price: Int }

fn least_effort(levers: [Lever], step_count: Size, target: Size) -> Int {
  // For each score up to the target, the least effort that gets at least that far.
  var least: List<Int?> = List.filled_by(target + 1, score => if score == 0 { 0 } else { none })
  for lever in levers {
    for _ in 0..step_count {
      for score in reverse 1..least.size {
        effort = (least[max(0, score - lever.gain)] else continue) + lever.price
        if least[score] is not some(known) or effort < known { least[score] = effort }
      }
    }
  }

  least[target] else panic("the target is within reach")
}

// Returns whether the best suggestion is within a tenth of the optimum, and the budget was kept.
fn is_near_optimum(field_count: Size, step_count: Size, options: Options) -> Bool {
  var rng = random.new(1)
  levers = List.filled_by(field_count, i => Lever {
    name: "field {i}",
    gain: rng.between(1, 9),
    price: rng.between(1, 9),
  })

  record = zeros(levers.map(lever => lever.name))
  edits = levers.flat_map(lever => steps(lever.name, 1, step_count, lever.price))
  rules = rules_for(record, edits, :up)
  target = levers.sum(lever => lever.gain) * step_count / 4
  var calls = 0
  started = Clock.monotonic()
  outcome = suggest(record, rules, edited => {
    calls += 1
    levers.sum(lever => lever.gain * edited.number(lever.name)) >= target
  }, options)

  elapsed = Clock.monotonic() - started
  :cut_short(found) = outcome else panic("the search was meant to be too large")
  optimum = least_effort(levers, step_count, target)
  efforts = found.map(suggestion => suggestion.effort)
  Console.print(
    "{field_count} fields of {step_count} steps: {efforts} against {optimum}, in {elapsed}"
  )
  calls <= options.max_tests
    and efforts.first() is some(best)
    and optimum <= best <= optimum + optimum / 10
}

// Returns whether the one edit that would mend a design of 100 measures is found.
fn is_mended(faulty: Size) -> Bool {
  names = numbered(100)
  record = zeros(names)
  rules = rules_for(record, names.flat_map(name => steps(name, 1, 20, 1)))
  outcome = suggest(record, rules, edited => {
    9 <= edited.number(names[faulty]) <= 11
      and names.all(name => name == names[faulty] or edited.number(name) <= 1)
  })

  :cut_short(found) = outcome else panic("the search was meant to be too large")
  Console.print("measure {faulty} is out of tolerance: {found}")
  found is [only] and only.edits is [one] and one.field == names[faulty] and 9 <= one.effort <= 11
}

fn main() -> u8 {
  results = [
    is_near_optimum(20, 10, Options {}),
    is_near_optimum(20, 10, Options { variety: :overlapping, max_suggestions: 10 }),
    is_near_optimum(100, 20, Options {}),
    is_near_optimum(5, 1_000, Options {}),
    is_mended(0),
    is_mended(50),
    is_mended(99),
  ]

  if results.all(is_good => is_good) { 0 } else { 1 }
}
