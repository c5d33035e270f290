import ./tests/setup { zeros }

// A suggestion that raises these fields, each at the same effort.
fn raising(fields: [Str], effort: Effort) -> Suggestion {
  record = zeros(["a", "b", "c"])
  Suggestion.of(record, Map(), fields.map(field => Edit { field, change: :add(1), effort }), false)
}

test "a guess is dropped if a cheaper one turns up that edits only some of its fields" {
  (wide, narrow, other) = (raising(["a", "b"], 5), raising(["a"], 7), raising(["b", "c"], 4))
  expect Variety.overlapping.cheapest_first([wide, narrow, other]) == [narrow, other]
}

expect "{raising(["c", "a"], 2)}" == "a from 0 to 1, c from 0 to 1 (effort 4, and less may do)"
