import ./edits { Effort }
import ./tests/finishes { finishes, unfinished }
import ./tests/setup { numbered, total, zeros }

// Each field can be raised by 1 to 5, at its own price for each unit.
fn raises(prices: [Int]) -> List<Edit> {
  var edits = List<Edit>()
  for i, price in prices {
    for amount in 1..=5 {
      edits.push(Edit { field: "{i}", change: :add(amount), effort: price * amount })
    }
  }

  edits
}

// Makes one guess with no limits, in which every field starts at 0 and is wanted.
fn guessed_effort(
  prices: [Int],
  max_tests: Size,
  accepts: fn(Record) -> Bool fails FieldError,
  share: Size? = none,
) -> Effort? {
  var budget = Budget { tests_left: max_tests }
  (record, open) = (zeros(numbered(prices.size)), raises(prices))
  best = guess(record, Map(), open, _ => true, share else max_tests, edit budget, accepts)
  total_effort(try best)
}

test "a guess trades costly edits for cheap ones" {
  prices = List.filled_by(20, i => if i % 2 == 0 { 10 } else { 1 })

  // The ten cheap fields are enough by themselves.
  expect guessed_effort(prices, 3_000, record => total(record, numbered(20)) >= 42) == 42
}

test "a guess gets past an edit that spoils the most drastic set" {
  effort = guessed_effort(List.filled(12, 1), 2_000, record => {
    record.number("3") == 0 and total(record, numbered(12)) >= 45
  }, share: 100)

  expect effort == 45
}

test "no test is run if no field is wanted" {
  var budget = Budget { tests_left: 10 }
  record = zeros(numbered(2))
  expect guess(record, Map(), raises([1, 1]), _ => false, 10, edit budget, _ => true) is none
  expect budget.tests_left == 10
}

test "a stripped set is returned even if no tests are left to ease it off" {
  expect guessed_effort([1, 1], 3, record => total(record, numbered(2)) >= 7) == 10
}

test "the unedited record is never tried again, though nothing else is cheaper" {
  effort = guessed_effort([1, 1, 1], 100, record => {
    expect total(record, numbered(3)) > 0
    true
  })

  expect effort == 1
}

test "more tests never make a guess dearer" {
  var efforts = List<Int>()
  for count in 10..60 {
    effort = guessed_effort([2, 3, 4], count, record => total(record, numbered(3)) >= 1)
    efforts.push(effort else panic("any edit is enough"))
  }

  expect efforts.reversed().is_sorted() and efforts.last() == 2
}

test "an edit isn't eased off to one that contradicts the rest" {
  [a, _, b] = finishes() else panic("there are three")
  record = unfinished()
  var budget = Budget { tests_left: 100 }
  eased = ease(record, Map(), Ladders(record, finishes()), [a, b], edit budget, edited => {
    edited.number("a") > 0 and edited.number("b") > 0
  })

  expect eased == [a, b]
}

test "a set of many fields is drawn without comparing each pair of them" {
  expect guessed_effort(List.filled(20_000, 1), 10, _ => false) is none
}
