// A part with two measures, whose edits also set its finish, and so may contradict each other.

import smallchange { Edit, Effect, Record }

pub fn unfinished() -> Record {
  Record.of([("a", :number(0)), ("b", :number(0)), ("finish", :word("bare"))])
}

fn finishing(field: Str, amount: Size, finish: Str) -> Edit {
  side_effects: List<Effect> = [Effect { field: "finish", change: :set(:word(finish)) }]
  Edit { field, change: :add(amount), effort: amount, side_effects }
}

// The cheapest edit of "b" sets the finish to another word than the one edit of "a" does.
pub fn finishes() -> List<Edit> {
  [finishing("a", 1, "oil"), finishing("b", 1, "wax"), finishing("b", 2, "oil")]
}
