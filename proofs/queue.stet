// Lemmas for the claims in queue.stet.

part of queue

proof fn leads_to_dearer(by_effort: [Edit], entry: Entry, set: [Edit]) {
  require is_by_effort(by_effort), entry.is_sound(by_effort), entry.leads_to(by_effort, set)
  claim entry.effort <= effort_of(set)

  spec last = entry.edits.size - 1
  spec stem = entry.edits[..last]
  if set.find_where(each => not stem.has(each)) is some(at) {
    part_is_no_dearer(stem, set.without(at))
  }
}

proof fn comes_first_is_an_order(entries: [Entry]) {
  claim is_strict_weak_order(entries, comes_first)
}
