fn applicant() -> Record {
  Record.of([("debt", :number(9_000)), ("savings", :number(5_000)), ("job", :word("temporary"))])
}

fn plain(field: Str, change: Change) -> Edit { Edit { field, change, effort: 1 } }

fn with_effect(field: Str, change: Change, other: Str, other_change: Change) -> Edit {
  Edit { field, change, effort: 1, side_effects: [Effect { field: other, change: other_change }] }
}

test "side effects on one field add up" {
  repay = with_effect("debt", :add(-2_000), "savings", :add(-2_000))
  retrain = with_effect("job", :set(:word("permanent")), "savings", :add(-500))
  edited = apply(applicant(), [repay, retrain])
  expect edited.number("debt") == 7_000 and edited.number("savings") == 2_500
  expect edited.word("job") == "permanent"
}

test "an amount is added to the value that's set, in either order" {
  clear = plain("debt", :set(:number(0)))
  study = with_effect("job", :set(:word("permanent")), "debt", :add(2_000))
  expect not clear.clashes_with(study) and not study.clashes_with(clear)
  expect apply(applicant(), [clear, study]).number("debt") == 2_000
  expect apply(applicant(), [study, clear]).number("debt") == 2_000
}

test "edits clash if they edit one field, or set one to different values" {
  expect plain("debt", :add(-1)).clashes_with(plain("debt", :add(-2)))

  quit = plain("job", :set(:word("none")))
  travel = with_effect("savings", :add(-1), "job", :set(:word("none")))
  work = with_effect("debt", :add(-1), "job", :set(:word("permanent")))
  expect quit.clashes_with(work) and work.clashes_with(quit) and travel.clashes_with(work)
  expect not quit.clashes_with(travel) and not travel.clashes_with(quit)
}

test "of edits that clash the first is kept, and so is each that clashes with none" {
  (quit, save) = (plain("job", :set(:word("none"))), plain("savings", :add(1)))
  work = with_effect("debt", :add(-1), "job", :set(:word("permanent")))
  travel = with_effect("debt", :add(1), "job", :set(:word("none")))
  expect without_clashes([quit, work, save, plain("savings", :add(2)), travel])
    == [quit, save, travel]
}

test "an edit that makes no sense for the record is a failure" {
  record = applicant()
  expect apply(record, [plain("age", :set(:number(1)))]) fails :missing("age")
  expect apply(record, [plain("job", :add(1))]) fails :wrong_kind("job")
  expect apply(record, [plain("debt", :set(:flag(true)))]) fails :wrong_kind("debt")
  expect apply(record, [plain("debt", :add(Int.max_value()))]) fails :overflow("debt")
}
