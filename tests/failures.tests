// Catches the package's failures as a caller would, with a test that reads fields itself.

import smallchange { FieldError, Options, Record, Rules, steps, suggest }
import ./setup { rules_for }

fn shelf() -> Record { Record.of([("thickness", :number(17))]) }

fn thickening(field: Str) -> Rules {
  Rules { directions: Map.of_pairs([(field, :up)]), edits: steps(field, 1, count: 5, effort: 2) }
}

fn is_thick(shelf: Record) -> Bool { shelf.number("thickness") >= 19 }

test "a field that the rules misspell can be caught whole, by its type or by its case" {
  rules = thickening("thicknes")
  var caught = List<Text>()
  _ = suggest(shelf(), rules, is_thick) catch e { caught.push("{e}") }
  _ = suggest(shelf(), rules, is_thick) catch FieldError(e) { caught.push("{e}") }
  _ = suggest(shelf(), rules, is_thick) catch :missing(field) { caught.push(field) }

  message = "the record has no field named thicknes"
  expect caught == [message, message, "thicknes"]
}

// The third test is the first to read the field. Out of 4 that's a guess, and out of 100 it isn't.
test "a field that the test misspells can be caught, at any stage of the search" {
  var calls = 0, caught = ""
  _ = suggest(
    shelf(),
    thickening("thickness"),
    edited => {
      calls += 1
      calls >= 3 and edited.number("span") > 0
    },
    Options { max_tests: each(4, 100) },
  ) catch :missing(field) {
    caught = field
  }

  expect caught == "span" and calls == 3
}

data GaugeBroken {}

fn trouble_with(field: Str) -> Text {
  _ = suggest(shelf(), thickening(field), edited => {
    if is_thick(edited) { fail GaugeBroken {} }
    false
  }) catch e {
    return match e {
      FieldError(mistake) => "{mistake}"
      GaugeBroken(_) => "the gauge is broken"
    }
  }

  "none"
}

test "the test's own failure can be told from a mistake in a field" {
  expect trouble_with("thickness") == "the gauge is broken"
  expect trouble_with("width") == "the record has no field named width"
}

test "a set that takes a number past the range of an Int fails the search" {
  huge = Record.of([("thickness", :number(Int.max_value() - 2))])
  expect suggest(huge, thickening("thickness"), _ => false) fails :overflow("thickness")
}

test "an overflow loses the suggestion that was found, unless that's all that was asked for" {
  record = Record.of([("earned", :number(0)), ("top", :number(Int.max_value()))])
  earn = steps("earned", 1, 1, 1)
  rules = rules_for(record, earn + steps("top", 1, 1, effort: 2))
  var calls = 0
  expect suggest(record, rules, edited => {
    calls += 1
    edited.number("earned") == 1
  }) fails :overflow("top")

  expect calls == 2

  just_one = Options { max_suggestions: 1 }
  outcome = suggest(record, rules, edited => edited.number("earned") == 1, just_one)
  expect outcome is :found([only]) and only.edits == earn and only.effort == 1
}

test "each failure's message names its field" {
  expect "{FieldError.repeated("age")}" == "age is named twice"
  expect "{FieldError.wrong_kind("age")}" == "age holds another kind of value"
  expect "{FieldError.no_direction("age")}"
    == "an edit changes age, but the rules give it no direction"
  expect "{FieldError.unlisted_word("job")}" == "job has a word that its direction doesn't list"
  expect "{FieldError.repeated_word("job")}" == "job has a word that its direction lists twice"
  expect "{FieldError.floor_above_ceiling("age")}" == "age has a floor that's above its ceiling"
  expect "{FieldError.overflow("age")}" == "the edits make age too large for an Int"
  expect "{FieldError.too_much_effort("age")}"
    == "an edit of age makes the total effort too large for an Int"
}
