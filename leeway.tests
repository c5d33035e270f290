import ./edits { Effect }
import ./limits { Limit }

fn changing(field: Str, change: edits.Change) -> Edit {
  Edit { field, change: :add(1), effort: 1, side_effects: [Effect { field: "cash", change }] }
}

// Says which of the others could join a purchase, when cash starts at its floor.
fn afforded(price: Int, others: [Edit]) -> List<Bool> {
  record = Record.of([("cash", :number(0))])
  purchase = changing("buy", :add(-price))
  leeway = Leeway(record, Map.of_pairs([("cash", Limit { floor: 0 })]), others + [purchase])
  outlook = leeway.after([purchase], _ => true) else panic("it can be paid for")
  List.filled_by(others.size, pick => leeway.affords(outlook, pick))
}

test "an edit takes the place of its field's most helpful one" {
  work = [5, 4, 3, 0, -1].map(wage => changing("work", :add(wage)))
  expect afforded(6, work + [changing("sell", :add(2))]) == [true, true, false, false, false, true]
}

test "a value that's set takes the place of the best that could be" {
  resets = [changing("a", :set(:number(9))), changing("b", :set(:number(5)))]
  expect afforded(6, resets) == [true, false]
}
