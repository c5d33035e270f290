// Lists the sets of edits in order of effort, without building more of them than are asked for.
//
// With the edits sorted by effort, a set has at most two successors: it with the next edit that
// fits added, and it with its last edit swapped for the next that fits. Neither is cheaper than it,
// and each set succeeds exactly one other, so a heap of successors yields each set once, in order.

import ./edits { Edit, Effort, are_among, are_compatible, edited_fields, go_together, total_effort }

pub type Queue { pub readonly by_effort: List<Edit>, waiting: Heap<Entry> }
  claim every entry in @waiting.items() {
    are_picked(@by_effort, entry.picks, entry.edits) and are_compatible(entry.edits)
  }

// picks holds positions in by_effort, in rising order, and is never empty.
type Entry { effort: Effort, picks: List<Size>, edits: ProofOnly<List<Edit>> }

// Fewer edits win a tie, so that a set comes after its subsets even if some edits take no effort.
fn comes_first(a: Entry, b: Entry) -> Bool {
  (a.effort, a.picks.size, a.picks[..]) < (b.effort, b.picks.size, b.picks[..])
}

// The edits' total effort has to fit in an Int.
pub fn Queue.new(edits: [Edit]) -> Queue {
  claim are_among(result.by_effort, edits)

  var queue = Queue { by_effort: edits.sorted_by(each => each.effort), waiting: Heap() }
  queue.push_extended([], [], 0, _ => true)
  queue
}

// Returns the next set that has no clash, and whose edited fields are wanted. Once is_wanted has
// turned some fields down, it has to turn down every list that includes them, in later calls too.
// That lets a whole branch be skipped unseen.
pub fn Queue.next(edit self, is_wanted: fn([Str]) -> Bool) -> List<Edit>? {
  claim @by_effort == old @by_effort
  claim if result is some(next) {
    are_among(next, @by_effort) and are_compatible(next) and is_wanted(edited_fields(next))
  }

  while @waiting.pop(comes_first) is some(entry) {
    chosen = entry.picks.map(pick => @by_effort[pick])
    fields = edited_fields(chosen)
    last = chosen.size - 1
    from = entry.picks[last] + 1

    // These were wanted when the entry was pushed, but may not be now.
    if not is_wanted(fields[..last]) { continue }
    @push_extended(entry.picks[..last], chosen[..last], from, is_wanted)
    if not is_wanted(fields) { continue }
    @push_extended(entry.picks, chosen, from, is_wanted)
    return chosen
  }

  none
}

// Pushes the chosen edits together with the first one that fits, at or after `from`.
fn Queue.push_extended(
  edit self,
  picks: [Size],
  chosen: [Edit],
  from: Size,
  is_wanted: fn([Str]) -> Bool,
) {
  proved require are_picked(@by_effort, picks, chosen) and are_compatible(chosen)
  claim @by_effort == old @by_effort

  for pick in from..@by_effort.size {
    extra = @by_effort[pick]
    if fits(chosen, extra, is_wanted) {
      entry = Entry {
        effort: total_effort(chosen) + extra.effort,
        picks: picks + [pick],
        edits: proof_only(chosen + [extra]),
      }

      @waiting.push(entry, comes_first)
      return
    }
  }
}

// Whether one more edit can join the chosen ones.
pub fn fits(chosen: [Edit], extra: Edit, is_wanted: fn([Str]) -> Bool) -> Bool {
  claim if result {
    every each in chosen { go_together(each, extra) and go_together(extra, each) }
  }

  if chosen.any(each => each.clashes_with(extra)) { return false }

  var fields = edited_fields(chosen)
  fields.push(extra.field)
  is_wanted(fields)
}

// The claims are written in terms of these definitions, which are never compiled.

spec fn are_picked(by_effort: [Edit], picks: [Size], chosen: [Edit]) -> Bool {
  picks.size == chosen.size and every at, pick in picks { by_effort.get(pick) == chosen[at] }
}
