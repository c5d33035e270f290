// Runs the caller's test on edited records, within a budget, and strips needless edits by it.

import ./edits { Edit, apply }
import ./records { FieldError, Record }

pub data Budget { tests_left: Size }
pub data OutOfTests {}

// This is the only place where the caller's test is run.
pub fn passes<E>(
  record: Record,
  chosen: [Edit],
  edit budget: Budget,
  accepts: fn(Record) -> Bool fails E,
) -> Bool fails E | FieldError | OutOfTests {
  if budget.tests_left == 0 { fail OutOfTests {} }
  budget.tests_left -= 1
  accepts(apply(record, chosen))
}

// Drops edits from an accepted set, trying the last ones first, until each that's left is needed.
// The record itself has been refused, so a lone edit is needed without asking again.
pub fn strip<E>(
  record: Record,
  take chosen: List<Edit>,
  edit budget: Budget,
  accepts: fn(Record) -> Bool fails E,
) -> List<Edit> fails E | FieldError | OutOfTests {
  // An edit may only have been needed to make up for one that's since been dropped. So it takes a
  // whole pass that drops nothing to show that all of them are needed.
  loop {
    size = chosen.size
    for at in reverse 0..size {
      if chosen.size == 1 { return chosen }
      rest = chosen[..at] + chosen[at + 1..]
      if passes(record, rest, edit budget, accepts) { chosen = rest }
    }

    if chosen.size == size { return chosen }
  }
}
