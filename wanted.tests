import ./tests/setup { numbered }

test "only the edits that would make a set unwanted are dropped from it" {
  edits = numbered(5).map(field => Edit { field, change: :add(1), effort: 1 })
  kept =
    wanted_part(edits, fields => not (fields.has("0") and (fields.has("1") or fields.has("3"))))
  expect edited_fields(kept) == ["0", "2", "4"]
}
