// Lemmas for the claims in suggestions.stet.

part of suggestions

// A stable sort doesn't move the first items, if nothing after one of them is cheaper.
proof fn start_stays(given: [Suggestion], sorted: [Suggestion], count: Int) {
  require 0 <= count <= given.size
  require are_in_order(sorted), keeps_ties(sorted, given, is_cheaper)
  require every i in 0..count {
    every j in i..given.size { given[i].effort <= given[j].effort }
  }

  claim sorted.size == given.size and identical(sorted[..count], given[..count])
  claim is_permutation(sorted[count..], given[count..])
}
