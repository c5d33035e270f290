import ./limits { Limit }
import ./tests/setup { adding, zeros }

fn abc() -> Record { zeros(["a", "b", "c"]) }

fn raises(fields: [Str]) -> List<Edit> {
  fields.map(field => Edit { field, change: :add(1), effort: 1 })
}

fn raising_with(field: Str, change_in_c: Int) -> Edit {
  Edit { field, change: :add(1), effort: 1, side_effects: [adding("c", change_in_c)] }
}

test "edits that make no difference are dropped" {
  var budget = Budget { tests_left: 100 }
  kept =
    strip(abc(), Map(), raises(["a", "b", "c"]), edit budget, record => record.number("b") == 1)
  expect kept == raises(["b"])
}

test "an edit is dropped if it only made up for one that's dropped after it" {
  var budget = Budget { tests_left: 100 }
  kept = strip(abc(), Map(), raises(["a", "b", "c"]), edit budget, record => {
    record.number("a") == 1 and record.number("c") >= record.number("b")
  })

  expect kept == raises(["a"])
}

test "an edit isn't tried again unless another has been dropped since" {
  var budget = Budget { tests_left: 3 }
  kept = strip(abc(), Map(), raises(["a", "b", "c"]), edit budget, record => {
    record.number("a") == 1 and record.number("b") == 1
  })

  expect kept == raises(["a", "b"])
}

test "a set that's only partly stripped when the tests run out isn't returned" {
  var budget = Budget { tests_left: 2 }, calls = 0
  expect strip(abc(), Map(), raises(["a", "b", "c"]), edit budget, _ => {
    calls += 1
    false
  }) fails OutOfTests {}

  expect calls == 2
}

test "an edit is kept if a limit needs it, and that takes no test" {
  limits = Limits.of_pairs([("c", Limit { floor: 0 })])
  (earn, spend) = (raising_with("a", 1), raising_with("b", -1))
  var budget = Budget { tests_left: 1 }
  kept = strip(abc(), limits, [earn, spend], edit budget, record => record.number("b") == 1)
  expect kept == [earn, spend] and budget == Budget { tests_left: 0, passed_over: 1 }
}
