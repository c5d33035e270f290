// What a caller can choose about a search.

import ./suggestions { Variety }

pub type Count = Size where it >= 1

pub data Options {
  max_suggestions: Count = 3,
  variety: Variety = :separate,
  // How many times the test may be run. Sets are tried in order for the first half of those, and
  // if that isn't enough, the rest go on guesses.
  max_tests: Count = 100_000,
}
