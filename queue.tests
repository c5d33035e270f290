fn labeled(field: Str, effort: Effort, label: Str) -> Edit {
  Edit { field, change: :add(1), effort, label }
}

fn labels(edits: [Edit]) -> Text { edits.map(each => each.label).sorted().join("") }

fn unlimited(edits: [Edit]) -> Queue { Queue(Record { values: Map() }, Map(), edits) }

fn drain(edit queue: Queue, is_wanted: fn([Str]) -> Bool) -> List<List<Edit>> {
  var sets = List<List<Edit>>()
  while queue.next(is_wanted) is some(chosen) { sets.push(chosen) }
  sets
}

test "sets come cheapest first, with one edit for a field, and the smaller first in a tie" {
  var queue = unlimited([labeled("x", 3, "c"), labeled("y", 1, "a"), labeled("x", 2, "b")])
  expect drain(edit queue, _ => true).map(labels) == ["a", "b", "c", "ab", "ac"]
}

test "a field that's no longer wanted is skipped, without visiting its 2^40 sets" {
  var edits = List.filled_by(40, i => labeled("old {i}", 1, "o"))
  edits.push(labeled("new", 1_000, "n"))
  var queue = unlimited(edits)
  for _ in 0..100 { _ = queue.next(_ => true) }
  expect drain(edit queue, fields => fields.all(field => field == "new")).map(labels) == ["n"]
}

type Small = Int where 0 <= it <= 3
type Drawn = List<(Small, Small)> where it.size <= 8

test "each set of edits to different fields comes once, in order" (drawn: Drawn) {
  edits = List.filled_by(drawn.size, i => labeled("{drawn[i].0}", drawn[i].1, "{i}"))
  var expected: List<List<Edit>> = [[]]
  for extra in edits {
    open = expected.filter(chosen => chosen.all(each => each.field != extra.field))
    expected.append(open.map(chosen => chosen + [extra]))
  }

  var queue = unlimited(edits)
  sets = drain(edit queue, _ => true)
  expect sets.map(labels).sorted() == expected[1..].map(labels).sorted()
  expect sets.map(chosen => (chosen.sum(each => each.effort), chosen.size)).is_sorted()
}

test "the steps of a field that's already in the set are skipped, without visiting each" {
  var queue = unlimited(List.filled_by(200_000, i => labeled("cents", i, "")))
  expect drain(edit queue, _ => true).size == 200_000
}
