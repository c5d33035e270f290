// Checks that the work between two runs of the test doesn't grow faster than the record does. Each
// search is timed against a smaller one, so that the machine's speed doesn't matter.

import smallchange { Options, Variety, steps, suggest }
import ../tests/setup { numbered, rules_for, total, zeros }

// The test wants the fields to add up to this percentage of the most that they can.
data Search { field_count: Size, step_count: Size, percent: Int, variety: Variety, max_tests: Size }

// Returns the least of three timings, in seconds for each field of each record that's tested.
fn Search.pace(self) -> F64 {
  names = numbered(@field_count)
  record = zeros(names)
  rules = rules_for(record, names.flat_map(name => steps(name, 1, @step_count, 1)), :up)
  target = (@field_count * @step_count * @percent).ceil_div(100)
  var least = F64.infinity()
  for _ in 0..3 {
    var calls = 0
    started = Clock.monotonic()

    // A short search is repeated, so that a busy machine slows it as much as a long one.
    while Clock.monotonic() - started < 20ms {
      _ = suggest(
        record,
        rules,
        edited => {
          calls += 1
          total(edited, names) >= target
        },
        Options { variety: @variety, max_tests: @max_tests },
      )
    }

    least = min(least, (Clock.monotonic() - started).float_seconds() / F64(calls * @field_count))
  }

  least
}

// The large search is 32 times the small one, which leaves ample room for noise and for caches.
fn keeps_pace(small: Search, large: Search) -> Bool {
  slowdown = large.pace() / small.pace()
  Console.print("{large}: {slowdown.to_fixed(1)} times as slow")
  slowdown < 5.0
}

fn main() -> u8 {
  var results = List<Bool>()
  for variety in Variety.all {
    // Something passes early or late, with room for other suggestions or without, or nothing does.
    for percent in [1, 40, 60, 101] {
      for field_count in 1..=3 {
        small = Search { field_count, step_count: 500, percent, variety, max_tests: 1_000 }
        results.push(keeps_pace(small, Search { ..small, step_count: 16_000, max_tests: 32_000 }))
      }

      narrow = Search { field_count: 20, step_count: 2, percent, variety, max_tests: 4_000 }
      results.push(keeps_pace(narrow, Search { ..narrow, field_count: 640 }))
    }
  }

  if results.all(is_kept => is_kept) { 0 } else { 1 }
}
