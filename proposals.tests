import ./tests/finishes { finishes, unfinished }

test "an edit isn't cut down to one that contradicts the rest" {
  [a, _, b] = finishes() else panic("there are three")
  expect cut_down([a, b], Ladders(unfinished(), finishes()), 3) == [a]
}
