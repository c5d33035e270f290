fn applicant() -> Record {
  Record.of([("income", :number(38_000)), ("job", :word("temporary")), ("cosigner", :flag(false))])
}

test "a field is read as the kind of value that it holds" {
  record = applicant()
  expect record.number("income") == 38_000
  expect record.word("job") == "temporary"
  expect not record.flag("cosigner")
}

test "a misspelled field or the wrong kind is a failure, and never a default" {
  record = applicant()
  expect record.number("incme") fails :missing("incme")
  expect record.number("job") fails :wrong_kind("job")
  expect record.word("cosigner") fails :wrong_kind("cosigner")
  expect record.flag("income") fails :wrong_kind("income")
}

expect Record.of([("age", :number(30)), ("age", :number(31))]) fails :repeated("age")
expect "{Value.number(-3)} {Value.word("oak")} {Value.flag(true)}" == "-3 oak yes"
