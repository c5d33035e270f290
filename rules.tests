fn applicant() -> Record {
  Record.of([
    ("age", :number(30)),
    ("income", :number(100)),
    ("degree", :word("bachelor")),
    ("cosigner", :flag(false)),
  ])
}

// Whether the change is open, as the only edit of rules that give its field this direction.
fn is_open(field: Str, direction: Direction, change: Change) -> Bool {
  directions = Map<Text, Direction>.of_pairs([(field, direction)])
  rules = Rules { directions, edits: [Edit { field, change, effort: 1 }] }
  not rules.open_edits(applicant()).is_empty()
}

fn degrees() -> Direction { :along(["school", "bachelor", "master"]) }

test "a number only moves in its direction, whether it's set or added to" {
  rise = each(Change.add(1), Change.set(:number(101)))
  drop = each(Change.add(-1), Change.set(:number(99)))
  expect is_open("income", :up, rise) and not is_open("income", :up, drop)
  expect is_open("income", :down, drop) and not is_open("income", :down, rise)
  expect is_open("income", :free, rise) and is_open("income", :free, drop)
  expect not is_open("income", :locked, rise) and not is_open("income", :locked, drop)
}

test "a flag or a word only moves in its direction" {
  expect is_open("cosigner", :up, :set(:flag(true)))
  expect not is_open("cosigner", :down, :set(:flag(true)))
  expect is_open("degree", degrees(), :set(:word("master")))
  expect not is_open("degree", degrees(), :set(:word("school")))
}

test "an edit that's already been made isn't open" {
  expect not is_open("degree", degrees(), :set(:word("bachelor")))
  expect not is_open("income", :free, :add(0))
}

fn study(side_effect: Effect, age: Direction) -> Rules {
  Rules {
    directions: Map.of_pairs([("degree", degrees()), ("age", age)]),
    edits: [
      Edit {
        field: "degree",
        change: :set(:word("master")),
        effort: 1,
        side_effects: [side_effect],
      },
    ],
  }
}

test "a side effect has to keep to its field's direction" {
  two_years = Effect { field: "age", change: :add(2) }
  expect study(two_years, :up).open_edits(applicant()).size == 1
  expect study(two_years, each(Direction.locked, Direction.down)).open_edits(applicant()).is_empty()
}

test "a mistake in a direction or an edit is a failure" {
  expect is_open("agee", :locked, :add(1)) fails :missing("agee")
  expect is_open("degree", :up, :set(:word("master"))) fails :wrong_kind("degree")
  expect is_open("income", degrees(), :add(1)) fails :wrong_kind("income")
  expect is_open("cosigner", :free, :add(1)) fails :wrong_kind("cosigner")
  expect is_open("income", :locked, :set(:flag(true))) fails :wrong_kind("income")
  expect is_open("degree", degrees(), :set(:word("doctor"))) fails :unlisted_word("degree")
  expect is_open("degree", :along(["master"]), :set(:word("master"))) fails :unlisted_word("degree")
}

test "a word that has two places in its direction is a failure" {
  twice: Direction = :along(["school", "master", "bachelor", "master"])
  expect is_open("degree", twice, :set(:word("master"))) fails :repeated_word("degree")
}

type Word = school | bachelor | master | doctor
type Words = List<Word> where it.size <= 6

test "a word moves just to those that are later, wherever the list has them" (drawn: Words) {
  words = drawn.map(word => Text(word.name))
  for from, before in words {
    for to, after in words {
      if before != "bachelor" or after == before { continue }
      verdict = is_open("degree", :along(words), :set(:word(after))) catch :repeated_word(_) {
        expect Set.of(words).size < words.size
        continue
      }

      expect verdict == (from < to)
    }
  }
}

test "a mistake in a side effect is a failure" {
  raise = Effect { field: "income", change: :add(2) }
  expect study(raise, :up).open_edits(applicant()) fails :no_direction("income")
  undo = Effect { field: "degree", change: :set(:word("bachelor")) }
  expect study(undo, :up).open_edits(applicant()) fails :repeated("degree")
  misfit = Effect { field: "age", change: :set(:flag(true)) }
  expect study(misfit, each(Direction.free, Direction.locked))
    .open_edits(applicant()) fails :wrong_kind("age")
}

test "two side effects of an edit can't name one field" {
  var rules = study(Effect { field: "age", change: :set(:number(32)) }, :up)
  rules.edits[0].side_effects.push(Effect { field: "age", change: :set(:number(33)) })
  expect rules.open_edits(applicant()) fails :repeated("age")
}

test "efforts that can't be added up are a failure" {
  huge = Edit { field: "age", change: :add(1), effort: Int.max_value() }
  rules = Rules { directions: Map.of_pairs([("age", :up)]), edits: [huge, huge] }
  expect rules.open_edits(applicant()) fails :too_much_effort("age")
}
