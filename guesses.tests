import ./edits { Effect }

// Fields named "0", "1" and so on, which start at 0.
fn zeros(count: Size) -> Record { Record.of(List.filled_by(count, i => ("{i}", :number(0)))) }

// Each field can be raised by 1 to 5, at its own price for each unit.
fn raises(prices: [Int]) -> List<Edit> {
  var edits = List<Edit>()
  for i, price in prices {
    for amount in 1..=5 {
      edits.push(Edit { field: "{i}", change: :add(amount), effort: price * amount })
    }
  }

  edits
}

fn total(record: Record) -> Int { record.values.keys().sum(field => record.number(field)) }

test "it trades costly edits for cheap ones" {
  var budget = Budget { tests_left: 3_000 }
  open = raises(List.filled_by(20, i => if i % 2 == 0 { 10 } else { 1 }))
  best = guess(zeros(20), Map(), open, _ => true, 3_000, edit budget, record => total(record) >= 42)

  // The ten cheap fields are enough by themselves.
  expect best.map(chosen => total_effort(chosen)) == 42
}

test "it gets past an edit that spoils the most drastic set" {
  var budget = Budget { tests_left: 2_000 }
  best = guess(
    zeros(12),
    Map(),
    raises(List.filled(12, 1)),
    _ => true,
    100,
    edit budget,
    record => { record.number("3") == 0 and total(record) >= 45 },
  )

  expect best.map(chosen => total_effort(chosen)) == 45
}

test "no test is run if no field is wanted" {
  var budget = Budget { tests_left: 10 }
  expect guess(zeros(2), Map(), raises([1, 1]), _ => false, 10, edit budget, _ => true) is none
  expect budget.tests_left == 10
}

test "a stripped set is returned even if no tests are left to ease it off" {
  var budget = Budget { tests_left: 3 }
  best =
    guess(zeros(2), Map(), raises([1, 1]), _ => true, 3, edit budget, record => total(record) >= 7)
  expect best.map(chosen => total_effort(chosen)) == 10
}

test "the unedited record is never tried again, though nothing else is cheaper" {
  var budget = Budget { tests_left: 100 }
  best = guess(zeros(3), Map(), raises([1, 1, 1]), _ => true, 100, edit budget, record => {
    expect total(record) > 0
    true
  })

  expect best.map(chosen => total_effort(chosen)) == 1
}

test "more tests never make a guess dearer" {
  var efforts = List<Int>()
  for count in 10..60 {
    var budget = Budget { tests_left: count }
    best = guess(
      zeros(3),
      Map(),
      raises([2, 3, 4]),
      _ => true,
      count,
      edit budget,
      record => total(record) >= 1,
    )
    efforts.push(total_effort(best else panic("any edit is enough")))
  }

  expect efforts.reversed().is_sorted() and efforts.last() == 2
}

fn unfinished() -> Record {
  Record.of([("a", :number(0)), ("b", :number(0)), ("finish", :word("bare"))])
}

fn finishing(field: Str, amount: Size, finish: Str) -> Edit {
  side_effects: List<Effect> = [Effect { field: "finish", change: :set(:word(finish)) }]
  Edit { field, change: :add(amount), effort: amount, side_effects }
}

// The cheapest edit of "b" sets the finish to another word than the one edit of "a" does.
fn finishes() -> List<Edit> {
  [finishing("a", 1, "oil"), finishing("b", 1, "wax"), finishing("b", 2, "oil")]
}

test "an edit isn't cut down to one that contradicts the rest" {
  [a, _, b] = finishes() else panic("there are three")
  expect cut_down(unfinished(), [a, b], ladders_of(unfinished(), finishes()), 3) == [a]
}

test "an edit isn't eased off to one that contradicts the rest" {
  [a, _, b] = finishes() else panic("there are three")
  record = unfinished()
  var budget = Budget { tests_left: 100 }
  eased = ease(record, Map(), ladders_of(record, finishes()), [a, b], edit budget, edited => {
    edited.number("a") > 0 and edited.number("b") > 0
  })

  expect eased == [a, b]
}

test "only the edits that would make a set unwanted are dropped from it" {
  edits = raises([1, 1, 1, 1, 1]).filter(each => each.effort == 1)
  kept =
    wanted_part(edits, fields => not (fields.has("0") and (fields.has("1") or fields.has("3"))))
  expect edited_fields(kept) == ["0", "2", "4"]
}

test "a set of many fields is drawn without comparing each pair of them" {
  var budget = Budget { tests_left: 10 }
  open = raises(List.filled(20_000, 1))
  expect guess(zeros(20_000), Map(), open, _ => true, 10, edit budget, _ => false) is none
}
