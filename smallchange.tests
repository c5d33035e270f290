import ./tests/setup { adding, first_of, numbered, rules_for, setting, total, zeros }

fn applicant() -> Record {
  Record.of([
    ("age", :number(22)),
    ("income", :number(30)),
    ("debt", :number(20)),
    ("savings", :number(8)),
    ("cosigner", :flag(false)),
  ])
}

fn repay(amount: Int, effort: Effort) -> Edit {
  side_effects: List<Effect> = [adding("savings", -amount)]
  Edit { field: "debt", change: :add(-amount), effort, side_effects, label: "repay {amount}" }
}

fn loan_rules() -> Rules {
  Rules {
    directions: Map.of_pairs([
      ("age", :locked),
      ("income", :up),
      ("debt", :down),
      ("savings", :free),
      ("cosigner", :up),
    ]),
    edits: [
      Edit { field: "age", change: :add(10), effort: 0, label: "be older" },
      Edit { field: "income", change: :add(5), effort: 3, label: "earn 5" },
      Edit { field: "income", change: :add(10), effort: 8, label: "earn 10" },
      repay(5, 1),
      repay(10, 2),
      Edit { field: "cosigner", change: :set(:flag(true)), effort: 9, label: "cosign" },
    ],
  }
}

fn approves(record: Record) -> Bool {
  record.number("savings") >= 0
    and (record.number("age") > 30
      or record.flag("cosigner")
      or record.number("income") - record.number("debt") >= 20)
}

fn summary(found: [Suggestion]) -> List<Text> {
  found.map(each => "{each.effort}: {each.edits.map(one => one.label).join(", ")}")
}

test "the suggestions are the cheapest that share no field" {
  :found(found) = suggest(applicant(), loan_rules(), approves) else panic("none was found")
  expect summary(found) == ["4: repay 5, earn 5", "9: cosign"]
  expect found[0].record.number("savings") == 3
  expect "{found[0]}" == "income from 30 to 35, debt from 20 to 15, savings from 8 to 3 (effort 4)"
}

test "an overlapping suggestion only has to spare one field of each earlier one" {
  outcome = suggest(applicant(), loan_rules(), approves, Options { variety: :overlapping })
  expect outcome is :found(found)
    and summary(found) == ["4: repay 5, earn 5", "8: earn 10", "9: cosign"]
}

test "the search stops when it has as many as were asked for" {
  outcome = suggest(applicant(), loan_rules(), approves, Options { max_suggestions: 1 })
  expect outcome is :found(found) and summary(found) == ["4: repay 5, earn 5"]
}

expect suggest(applicant(), loan_rules(), _ => true) == :already_accepted
expect suggest(applicant(), loan_rules(), record => record.number("age") > 30) == :impossible
expect suggest(applicant(), Rules { directions: Map(), edits: [] }, approves) == :impossible

test "a side effect may set a locked field to the value that it has, but to no other" {
  age = each(30, 31)
  record = Record.of([("age", :number(30)), ("courses", :number(0))])
  study = steps("courses", 1, 1, 1, [setting("age", age)])
  var allowed = rules_for(record, study), calls = 0
  allowed.directions["age"] = :locked
  outcome = suggest(record, allowed, edited => {
    calls += 1
    edited.number("courses") == 1
  })

  if age == 30 {
    expect outcome is :found([only])
      and only.edits == study
      and only.differences.map(each => each.field) == ["courses"]
  } else {
    expect outcome == :impossible and calls == 1
  }
}

test "running out of tests is never taken to mean that nothing would help" {
  expect suggest(applicant(), loan_rules(), approves, Options { max_tests: 1 }) == :cut_short([])
}

expect Options {} == Options { max_suggestions: 3, variety: :separate, max_tests: 100_000 }

// The record itself takes one test, and its five edits take five more.
test "sets are tried in order for half of the tests, rounded up" {
  record = Record.of([("debt", :number(20))])
  allowed = rules_for(record, steps("debt", -1, 5, 1), :down)
  expect suggest(record, allowed, _ => false, Options { max_tests: 11 }) == :impossible
  expect suggest(record, allowed, _ => false, Options { max_tests: 10 }) == :cut_short([])
}

// Twenty numbers that can each be raised five times, and have to reach a total. A step of every
// other one takes 1 effort, and of the rest 10.
fn total_outcome(target: Int, options: Options) -> Outcome {
  names = numbered(20)
  record = zeros(names)
  var allowed = rules_for(record, [], :up)
  for i, name in names {
    allowed.edits += steps(name, 1, 5, if i % 2 == 0 { 10 } else { 1 })
  }

  suggest(record, allowed, edited => total(edited, names) >= target, options)
}

test "the tests that the ordered search leaves go on making a guess cheaper" {
  outcome = total_outcome(42, Options { max_suggestions: 1, max_tests: 6_000 })

  // The ten cheap fields are enough by themselves.
  expect outcome is :cut_short([only]) and only.effort == 42
}

test "asking for many suggestions doesn't starve the best one of tests" {
  outcome = total_outcome(42, Options { max_suggestions: 1_000, max_tests: 18_000 })
  expect outcome is :cut_short([best, ..]) and best.effort == 42
}

type Target = Int where 1 <= it <= 100
type FewTests = Int where 1 <= it <= 150

test "with three times the tests, the best of any number is as good as a lone suggestion" (
  target: Target,
  third: FewTests,
  max_suggestions: Count,
  variety: Variety,
) {
  lone = total_outcome(target, Options { max_suggestions: 1, max_tests: 2 * third })
  limit = first_of(lone)?.effort else return
  many = total_outcome(target, Options { max_suggestions, variety, max_tests: 6 * third })
  expect first_of(many) is some(best) and best.effort <= limit
}

// Forty switches that are all off. The test wants all of the first 15, or else all of the last 20,
// and in either case those that are essential.
fn switch_outcome(options: Options, essential: [Str] = []) -> Outcome {
  names = numbered(40)
  record = Record.of(names.map(name => (name, :flag(false))))
  edits = names.map(field => Edit { field, change: :set(:flag(true)), effort: 1 })
  suggest(record, rules_for(record, edits, :up), edited => {
    essential.all(name => edited.flag(name))
      and (names[..15].all(name => edited.flag(name)) or names[20..].all(name => edited.flag(name)))
  }, options)
}

test "sets that are too far down the order to reach are guessed, and marked as guesses" {
  outcome = switch_outcome(Options { max_tests: 2_000 })
  expect outcome is :cut_short(found)
    and found.map(each => (each.effort, each.is_cheapest)) == [(15, false), (20, false)]
}

test "guesses share a field that always has to change, but only if they may overlap" {
  overlapping = switch_outcome(Options { variety: :overlapping, max_tests: 4_000 }, ["17"])
  expect overlapping is :cut_short(both)
    and both.map(each => (each.effort, each.record.flag("17"))) == [(16, true), (21, true)]

  separate = switch_outcome(Options { variety: :separate, max_tests: 4_000 }, ["17"])
  expect separate is :cut_short([_])
}

test "the same question gets the same guesses" {
  expect switch_outcome(Options { max_tests: 400 }) == switch_outcome(Options { max_tests: 400 })
}

test "a mistake in the rules is reported even if the record is accepted" {
  var misspelled = loan_rules()
  misspelled.directions["agee"] = :locked
  expect suggest(applicant(), misspelled, _ => true) fails :missing("agee")
}

port Lender {
  decide(record: Record) -> yes | no | down
}

data LenderDown {}

test "the test can use a port, and its failure stops the search" {
  Lender.decide.answer_next(:no)
  Lender.decide.answer_next(:down)
  expect suggest(applicant(), loan_rules(), record => match Lender.decide(record) {
    :yes => true
    :no => false
    :down => fail LenderDown {}
  }) fails LenderDown {}

  expect Lender.decide.calls.size == 2
}

test "each step adds its amount, its effort and its side effects once more" {
  spend = Effect { field: "savings", change: :add(-5) }
  expect steps("debt", -5, count: 2, effort: 3, side_effects: [spend], label: "repay")
    == [Edit { ..repay(5, 3), label: "repay" }, Edit { ..repay(10, 6), label: "repay" }]
}

test "a side effect that sets a value is the same for every step" {
  mark = Effect { field: "cosigner", change: :set(:flag(true)) }
  expect steps("debt", -5, 3, 1, [mark]).map(each => each.side_effects[0]) == [mark, mark, mark]
}

expect steps("debt", Int.max_value(), count: 2, effort: 1) fails :overflow("debt")
expect steps("debt", 1, count: 2, effort: Int.max_value()) fails :too_much_effort("debt")

expect steps("debt", 1, 2, 1, [
  Effect { field: "savings", change: :add(Int.max_value()) },
]) fails :overflow("savings")
