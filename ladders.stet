// Arranges edits for guessing. A ladder has the edits that move one field one way, so that a guess
// can step along it for more or less of the same thing.

import ./edits { Edit, are_among, is_by_effort }
import ./records { Record }

// Its rungs are cheapest first, and then shortest first.
pub type Ladder = List<Edit> where it.size > 0

// An edit of a word or a flag counts as rising.
pub type Way = rising | falling

// A ladder is known by its position in `all`. The maps give that for each field that has one.
pub type Ladders {
  pub readonly all: List<Ladder>,
  pub readonly record: Record,
  rising: Map<Text, Size>,
  falling: Map<Text, Size>,
}

pub fn Ladders.new(record: Record, edits: [Edit]) -> Ladders {
  claim result.is_valid()
  claim every ladder in result.all { are_among(ladder, edits) }

  all = ladders_of(record, edits)
  Ladders {
    rising: positions_of(record, all, :rising),
    falling: positions_of(record, all, :falling),
    all,
    record,
  }
}

fn ladders_of(record: Record, edits: [Edit]) -> List<Ladder> {
  claim every ladder in result { are_among(ladder, edits) }
  claim have_one_field_each(result) and are_by_effort(result)

  var grouped = Map<(Text, Way), Ladder>()
  sorted = edits.sorted_by(one => (one.effort, distance(record, one).abs()))
  for at, each in sorted {
    invariant every _, ladder in grouped {
      is_by_effort(ladder) and every rung in ladder { sorted[..at].has(rung) }
    }

    invariant every key, ladder in grouped {
      every rung in ladder { rung.field == key.0 }
    }

    key: (Text, Way) = (each.field, Way.of(record, each))
    if edit grouped.get(key) is some(ladder) { ladder.push(each) } else { grouped[key] = [each] }
  }

  grouped.values()
}

fn positions_of(record: Record, all: [Ladder], way: Way) -> Map<Text, Size> {
  claim are_positions_in(all, result)

  var positions = Map<Text, Size>()
  for at, ladder in all {
    if Way.of(record, ladder[0]) == way { positions[ladder[0].field] = at }
  }

  positions
}

fn Way.of(record: Record, each: Edit) -> Way {
  if distance(record, each) < 0 { :falling } else { :rising }
}

// Returns how far an edit raises its own field, which is 0 for a word or a flag.
fn distance(record: Record, each: Edit) -> i128 {
  match each.change {
    :add(amount) => amount
    :set(:number(to)) if record.values.get(each.field) is some(:number(from)) => i128(to) - from
    :set(_) => 0
  }
}

pub fn Ladders.way_of(self, each: Edit) -> Way { Way.of(@record, each) }

// Returns the position of the ladder that moves this field this way, if there is one.
pub fn Ladders.position(self, field: Str, way: Way) -> Size? {
  match way {
    :rising => @rising.get(field)
    :falling => @falling.get(field)
  }
}

pub fn Ladders.position_of(self, each: Edit) -> Size {
  @position(each.field, @way_of(each)) else panic("every edit is on a ladder")
}

pub fn Ladders.ladder_for(self, each: Edit) -> read Ladder {
  from self
  claim @all.has(result)
  claim if @is_valid() {
    is_by_effort(result) and every rung in result { rung.field == each.field }
  }

  @all[@position_of(each)]
}

// Returns the top rung of each of the ladders at these positions.
pub fn Ladders.dearest(self, positions: [Size]) -> List<Edit> {
  positions.map(at => @all[at][@all[at].size - 1])
}

// Returns the edit that takes each field furthest this way, which needn't be its dearest.
pub fn Ladders.furthest(self, way: Way) -> List<Edit> {
  claim @have(result)

  @all.filter_map(ladder => {
    if @way_of(ladder[0]) != way { return none }
    ladder[try ladder.find_max_by(each => (distance(@record, each).abs(), each.effort))]
  })
}

// The claims are written in terms of these definitions, which are never compiled.

pub spec fn Ladders.have(self, chosen: [Edit]) -> Bool {
  every each in chosen {
    any ladder in @all { ladder.has(each) }
  }
}

pub spec fn Ladders.is_valid(self) -> Bool {
  opaque
  have_one_field_each(@all)
    and are_by_effort(@all)
    and are_positions_in(@all, @rising)
    and are_positions_in(@all, @falling)
}

spec fn have_one_field_each(all: [Ladder]) -> Bool {
  every ladder in all {
    every rung in ladder { rung.field == ladder[0].field }
  }
}

spec fn are_by_effort(all: [Ladder]) -> Bool {
  every ladder in all { is_by_effort(ladder) }
}

spec fn are_positions_in(all: [Ladder], positions: Map<Text, Size>) -> Bool {
  every field, at in positions { at < all.size and all[at][0].field == field }
}
