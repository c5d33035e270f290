// Lists the sets of edits in order of effort, without building more of them than are asked for.
//
// With the edits sorted by effort, a set has at most two successors: it with the next edit that
// fits added, and it with its last edit swapped for the next that fits. Neither is cheaper than it,
// and each set succeeds exactly one other, so a heap of successors yields each set once, in order.
//
// Sets that have overshot a limit for good are left out. Others that break one are still listed,
// since the sets that mend them are their successors.

part proofs/queue

import ./edits {
  Edit, Effort, are_among, are_compatible, are_fields_of, edited_fields, effort_of, go_together,
  is_by_effort, part_is_no_dearer, total_effort,
}
import ./leeway { Leeway, Outlook, is_sought, within_reach }
import ./limits { Limits }
import ./records { Record }
import ./wanted { fits, has_room, is_in_play, is_ruled_out }

pub type Queue {
  pub readonly by_effort: List<Edit>,
  picks_by_field: Map<Text, List<Size>>,  // Where each field's edits are in by_effort.
  pub readonly leeway: Leeway,
  waiting: Heap<Entry>,
}

// picks holds positions in by_effort, in rising order, and is never empty.
type Entry { effort: Effort, picks: List<Size>, edits: ProofOnly<List<Edit>> }

// Fewer edits win a tie, so that a set comes after its subsets even if some edits take no effort.
fn comes_first(a: Entry, b: Entry) -> Bool {
  (a.effort, a.picks.size, a.picks[..]) < (b.effort, b.picks.size, b.picks[..])
}

// The edits' total effort has to fit in an Int.
pub fn Queue.new(record: Record, limits: Limits, edits: [Edit]) -> Queue {
  claim result.is_valid() and are_among(result.by_effort, edits)
  claim every set: List<Edit> {
    if set.size > 0 and is_sought(record, limits, edits, set) {
      result.is_ahead(set) and result.leeway.covers(set)
    }
  }

  var by_effort = within_reach(record, limits, edits)
  by_effort.sort_by(each => each.effort)
  prove every set: List<Edit> {
    if is_sought(record, limits, edits, set) { is_sought(record, limits, by_effort, set) }
  }

  var queue = Queue {
    picks_by_field: index_by_field(by_effort),
    leeway: Leeway(record, limits, by_effort),
    by_effort,
    waiting: Heap(),
  }

  _ = queue.push_extended([], [], 0, _ => true)
  queue
}

fn index_by_field(edits: [Edit]) -> Map<Text, List<Size>> {
  claim is_index_of(result, edits)

  var picks_by_field = Map<Text, List<Size>>()
  for pick, each in edits {
    invariant is_index_of(picks_by_field, edits[..pick])

    picks_by_field.get_or_insert(each.field, []).push(pick)
  }

  picks_by_field
}

// Returns the next set that has no clash, and whose edited fields are wanted. Once is_wanted has
// turned some fields down, it has to turn down every list that includes them, in later calls too.
// That lets a whole branch be skipped unseen.
pub fn Queue.next(edit self, is_wanted: fn([Str]) -> Bool) -> List<Edit>? {
  claim @by_effort == old @by_effort and identical(@leeway, old @leeway)
  claim if (old self).is_valid() { @is_valid() }
  claim if result is some(next) {
    are_among(next, @by_effort) and is_wanted(edited_fields(next))
  }

  claim if (old self).is_valid() and result is some(next) { next.size > 0 and are_compatible(next) }

  // No set is passed over for a dearer one, and none is lost.
  claim every set: List<Edit> {
    if (old self).is_valid()
        and (old self).is_ahead(set)
        and is_in_play(set, is_wanted)
        and @leeway.covers(set) {
      result is some(next)
        and effort_of(next) <= effort_of(set)
        and (@is_ahead(set) or are_among(set, next) and are_among(next, set))
    }
  }

  while @pop_first() is some(entry) {
    invariant if (old self).is_valid() { @is_valid() }
    invariant every set: List<Edit> {
      if (old self).is_valid()
          and (old self).is_ahead(set)
          and is_in_play(set, is_wanted)
          and @leeway.covers(set) {
        @is_ahead(set)
      }
    }

    chosen = entry.picks.map(pick => @by_effort[pick])
    fields = edited_fields(chosen)
    last = chosen.size - 1
    from = entry.picks[last] + 1
    prove if entry.is_sound(@by_effort) { chosen == entry.edits }

    // A set that the entry leads to is the entry's own, or lies behind one of its two successors.
    prove every set: List<Edit> {
      if entry.is_sound(@by_effort) and entry.leads_to(@by_effort, set) {
        are_fields_of(fields[..last], set)
          and (can_grow(@by_effort, chosen[..last], from, set)
            or are_fields_of(fields, set)
              and are_among(chosen, set)
              and (are_among(set, chosen) or can_grow(@by_effort, chosen, from, set)))
      }
    }

    // These were wanted when the entry was pushed, but may not be now.
    if not is_wanted(fields[..last]) { continue }
    _ = @push_extended(entry.picks[..last], chosen[..last], from, is_wanted)
    if not is_wanted(fields) { continue }
    if @push_extended(entry.picks, chosen, from, is_wanted) { return chosen }
  }

  none
}

fn Queue.pop_first(edit self) -> Entry? {
  claim @by_effort == old @by_effort and identical(@leeway, old @leeway)
  claim if (old self).is_valid() { @is_valid() }
  claim if (old self).is_valid() and result is some(entry) { entry.is_sound(@by_effort) }
  claim every set: List<Edit> {
    if (old self).is_valid() and (old self).is_ahead(set) {
      result is some(entry)
        and entry.effort <= effort_of(set)
        and (@is_ahead(set) or entry.leads_to(@by_effort, set))
    }
  }

  proof comes_first_is_an_order(@waiting.items())
  prove every set: List<Edit> {
    every entry in @waiting.items() {
      if @is_valid() and entry.leads_to(@by_effort, set) { entry.effort <= effort_of(set) }
    }
  } by {
    leads_to_dearer(@by_effort, entry, set)
  }

  @waiting.pop(comes_first)
}

// Pushes the chosen edits together with the first one that fits, at or after `from`. Returns false
// if they've overshot for good.
fn Queue.push_extended(
  edit self,
  picks: [Size],
  chosen: [Edit],
  from: Size,
  is_wanted: fn([Str]) -> Bool,
) -> Bool {
  claim if (old self).is_valid()
      and are_picked(@by_effort, picks, chosen)
      and are_compatible(chosen) {
    @is_valid()
  }

  claim @by_effort == old @by_effort and identical(@leeway, old @leeway)
  claim every set: List<Edit> {
    if (old self).is_ahead(set) { @is_ahead(set) }
  }

  claim every set: List<Edit> {
    if (old self).is_valid()
        and are_compatible(chosen)
        and can_grow(@by_effort, chosen, from, set)
        and is_in_play(set, is_wanted)
        and @leeway.covers(set) {
      @is_ahead(set)
    }
  }

  claim every set: List<Edit> {
    if are_compatible(chosen)
        and are_among(chosen, set)
        and is_in_play(set, is_wanted)
        and @leeway.covers(set) {
      result
    }
  }

  outlook = @leeway.after(chosen, is_wanted) else return false
  pick = @first_fit(chosen, outlook, from, is_wanted) else return true
  prove every set: List<Edit> {
    if @is_valid()
        and are_compatible(chosen)
        and can_grow(@by_effort, chosen, from, set)
        and is_in_play(set, is_wanted)
        and @leeway.covers(set) {
      can_grow(@by_effort, chosen, pick, set)
    }
  }

  extra = @by_effort[pick]
  entry = Entry {
    effort: total_effort(chosen) + extra.effort,
    picks: picks + [pick],
    edits: proof_only(chosen + [extra]),
  }

  proof comes_first_is_an_order(@waiting.items() + [entry])
  @waiting.push(entry, comes_first)
  true
}

// Returns the position of the first edit, at or after `from`, that can join the chosen ones.
fn Queue.first_fit(
  self,
  chosen: [Edit],
  outlook: Outlook,
  from: Size,
  is_wanted: fn([Str]) -> Bool,
) -> Size? {
  claim if result is some(pick) { can_join(@by_effort, chosen, pick) }
  spec is_indexed = is_index_of(@picks_by_field, @by_effort)
  claim if is_indexed {
    every at in from..(result else @by_effort.size) {
      @is_passed_over(chosen, outlook, at, is_wanted)
    }
  }

  if fits(chosen, try @by_effort.get(from), is_wanted) and @leeway.affords(outlook, from) {
    return from
  }

  // A field may have a great many edits, so one that there's no room for is passed over whole.
  var first = @by_effort.size
  for field, picks in @picks_by_field {
    invariant if is_indexed {
      every at in from..first {
        _rest.has(@by_effort[at].field) or @is_passed_over(chosen, outlook, at, is_wanted)
      }
    }

    sooner = between(picks, from, first)
    if sooner.is_empty() or not has_room(chosen, field, is_wanted) { continue }
    first = @first_fit_among(sooner, chosen, outlook, is_wanted) else continue
  }

  if first < @by_effort.size { first } else { none }
}

fn Queue.first_fit_among(
  self,
  picks: [Size],
  chosen: [Edit],
  outlook: Outlook,
  is_wanted: fn([Str]) -> Bool,
) -> Size? {
  claim if result is some(pick) { picks.has(pick) and can_join(@by_effort, chosen, pick) }
  claim if picks.is_sorted() {
    every pick in picks {
      result is some(first) and first <= pick or @is_passed_over(chosen, outlook, pick, is_wanted)
    }
  }

  for pick in picks {
    if @leeway.affords(outlook, pick) and fits(chosen, @by_effort[pick], is_wanted) { return pick }
  }

  none
}

// Returns the part of a sorted list that's in from..to.
fn between(picks: [Size], from: Size, to: Size) -> [Size] {
  claim if picks.is_sorted() {
    result.is_sorted()
      and every pick: Size { result.has(pick) == (picks.has(pick) and from <= pick < to) }
  }

  later = picks[picks.partition_point(pick => pick < from)..]
  later[..later.partition_point(pick => pick < to)]
}

// The claims are written in terms of these definitions, which are never compiled.

// This isn't a claim on the type, since those can't be used in a proof that compares records by
// their entries, as the proof of "cheapest" does.
pub spec fn Queue.is_valid(self) -> Bool {
  is_by_effort(@by_effort)
    and @leeway.edits == @by_effort
    and is_index_of(@picks_by_field, @by_effort)
    and is_heap(@waiting.items(), comes_first)
    and every entry in @waiting.items() { entry.is_sound(@by_effort) }
}

spec fn are_picked(by_effort: [Edit], picks: [Size], chosen: [Edit]) -> Bool {
  picks.size == chosen.size and every at, pick in picks { by_effort.get(pick) == chosen[at] }
}

// Whether each edit's position is listed under its field, and the lists are in order.
spec fn is_index_of(picks_by_field: Map<Text, List<Size>>, edits: [Edit]) -> Bool {
  opaque
  (every at, each in edits {
    picks_by_field.get(each.field) is some(picks) and picks.has(at)
  })
    and every field, picks in picks_by_field {
      picks.is_sorted() and every pick in picks { pick < edits.size and edits[pick].field == field }
    }
}

spec fn can_join(by_effort: [Edit], chosen: [Edit], pick: Int) -> Bool {
  by_effort.get(pick) is some(extra)
    and every each in chosen { go_together(each, extra) and go_together(extra, each) }
}

spec fn Queue.is_passed_over(
  self,
  chosen: [Edit],
  outlook: Outlook,
  pick: Int,
  is_wanted: fn([Str]) -> Bool,
) -> Bool {
  @by_effort.get(pick) is some(extra) and is_ruled_out(chosen, extra, is_wanted)
    or not @leeway.is_afforded(outlook, pick)
}

spec fn Entry.is_sound(self, by_effort: [Edit]) -> Bool {
  @picks.size > 0
    and are_picked(by_effort, @picks, @edits)
    and are_compatible(@edits)
    and @effort == effort_of(@edits)
}

// Whether the set, in any order, is still to come.
pub spec fn Queue.is_ahead(self, set: [Edit]) -> Bool {
  any entry in @waiting.items() { entry.leads_to(@by_effort, set) }
}

// Whether the set is this entry's, or that of one of its successors, however distant.
spec fn Entry.leads_to(self, by_effort: [Edit], set: [Edit]) -> Bool {
  opaque
  @picks.last() is some(from)
    and @edits.size > 0
    and can_grow(by_effort, @edits[..@edits.size - 1], from, set)
}

// Whether the set is the stem with one or more edits added, from this position on.
spec fn can_grow(by_effort: [Edit], stem: [Edit], from: Int, set: [Edit]) -> Bool {
  opaque
  are_among(stem, set) and not are_among(set, stem) and every each in set {
    stem.has(each) or any at in 0..by_effort.size { at >= from and by_effort[at] == each }
  }
}
