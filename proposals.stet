// Draws the sets that a guess tries. Nothing here runs the test.
//
// The first sets are drastic, since those are the likeliest to pass, and random ones follow. Once a
// set has been accepted, the rest are trades on it: more effort on some fields, and enough less on
// others to come out cheaper. A bad trade costs only one test. Nothing says whether a number should
// rise or fall, so both ways are tried. A set that breaks a limit is fitted to the limits.

import random { Rng }
import ./edits { Edit, Effort, are_compatible, total_effort, without_clashes }
import ./fitting { Fitter }
import ./ladders { Ladders, Way }
import ./limits { Limits, are_kept }
import ./wanted { adds_no_field, fits, is_among_wanted, wanted_part }

// How often an early set is a drastic one and not a random one, if the limits leave a choice of
// them.
const drastic_chance = 0.7

// How often a drastic set gives the first share of the limits to the edits that draw least on them.
const thrifty_chance = 0.7

// How often a set is drawn from the mixed pool, if any field can go both ways.
const mixed_pool_chance = 0.25

pub type Proposer {
  pub readonly ladders: Ladders,
  limits: Limits,
  fitter: Fitter,
  pools: Pools,
  // The unmixed pools whose dearest edits don't all fit. Each has many drastic sets, and not one.
  tight_pools: List<Pool>,
  openings: List<List<Edit>>,
  rng: Rng,
  turn: Size = 0,  // How many sets it has proposed.
}

// The positions of the ladders that a set is drawn from.
type Pool = List<Size>

// The rising and the falling pool each have one ladder for every field, which goes that way if it
// can. The mixed pool has them all, and there a field goes the way that's drawn first.
type Pools { rising: Pool, falling: Pool, mixed: Pool }

pub fn Proposer.new(
  take ladders: Ladders,
  limits: Limits,
  is_wanted: fn([Str]) -> Bool,
) -> Proposer {
  claim identical(result.ladders, old ladders)
  claim if (old ladders).is_valid() { result.is_valid(is_wanted) }

  var rng = random.new(0)  // A fixed seed, so that the same question gets the same answer.
  pools = Pools(ladders)
  openings = openings_of(limits, ladders, pools, is_wanted, edit rng)
  tight_pools = pools.unmixed().filter(pool => {
    not are_kept(ladders.record, limits, without_clashes(ladders.dearest(pool)))
  })

  fitter = Fitter(limits, ladders)
  Proposer { ladders, limits, fitter, pools, tight_pools, openings, rng }
}

// Returns the next set to try, which is empty if fitting left nothing of it. `best` is empty until
// a set has been accepted. Drastic sets are slow to fit, so they're only favored if `is_early`.
pub fn Proposer.next(
  edit self,
  best: [Edit],
  is_early: Bool,
  is_wanted: fn([Str]) -> Bool,
) -> List<Edit> {
  claim identical(@ladders, old @ladders)
  claim if (old self).is_valid(is_wanted) { @is_valid(is_wanted) }
  claim if (old self).is_valid(is_wanted) and @ladders.have(best) {
    is_proposal(result, @ladders, is_wanted)
  }

  drawn = if @turn < @openings.size {
    copy @openings[@turn]
  } else if not best.is_empty() {
    @trade_on(best, is_wanted)
  } else if is_early and not @tight_pools.is_empty() and @rng.chance(drastic_chance) {
    @drastic_set(is_wanted)
  } else {
    @random_set(is_wanted)
  }

  @turn += 1
  if are_kept(@ladders.record, @limits, drawn) { drawn } else { @fitted(drawn, is_wanted) }
}

// Returns the sets to try first: the dearest edits of each unmixed pool, and then every number at
// its highest and at its lowest, if that's different and keeps the limits.
fn openings_of(
  limits: Limits,
  ladders: Ladders,
  pools: Pools,
  is_wanted: fn([Str]) -> Bool,
  edit rng: Rng,
) -> List<List<Edit>> {
  claim every set in result { is_proposal(set, ladders, is_wanted) }

  var openings = List<List<Edit>>()
  for pool in pools.unmixed() {
    openings.push(with_more([], ladders, pool, pool.size, 1.0, is_wanted, edit rng))
  }

  for way in Way.all {
    extreme = ladders.furthest(way)
    is_new =
      not extreme.is_empty() and pools.unmixed().all(pool => extreme != ladders.dearest(pool))
    if is_new and are_kept(ladders.record, limits, extreme) {
      openings.push(wanted_part(without_clashes(extreme), is_wanted))
    }
  }

  openings
}

// Returns a set that does all it can within the limits. Edits that draw little on them tend to go
// furthest, so those usually get the first share.
fn Proposer.drastic_set(edit self, is_wanted: fn([Str]) -> Bool) -> List<Edit> {
  claim is_proposal(result, @ladders, is_wanted)

  pool = @tight_pools[@turn % @tight_pools.size]
  var drawn = with_more([], @ladders, pool, pool.size, 1.0, is_wanted, edit @rng)
  if @rng.chance(thrifty_chance) {
    prices = Map.of(drawn, each => {
      (each.field, @fitter.step_size(@ladders.position_of(each)) * @rng.float())
    })

    drawn.sort_by(each => prices[each.field])
  }

  @fitted(drawn, is_wanted)
}

fn Proposer.random_set(edit self, is_wanted: fn([Str]) -> Bool) -> List<Edit> {
  claim is_proposal(result, @ladders, is_wanted)

  pool = @pools.draw(@ladders, [], @turn, edit @rng)
  boldness = @rng.float()
  count = @rng.between(1, pool.size)
  with_more([], @ladders, pool, count, boldness, is_wanted, edit @rng)
}

// Returns the best set with new edits of one or two fields, and the rest cut down to pay for them.
fn Proposer.trade_on(edit self, best: [Edit], is_wanted: fn([Str]) -> Bool) -> List<Edit> {
  claim if @ladders.is_valid() and @ladders.have(best) { is_proposal(result, @ladders, is_wanted) }

  pool = @pools.draw(@ladders, best, @turn, edit @rng)
  boldness = @rng.float()
  count = @rng.between(1, min(2, pool.size))
  raised = with_more(best, @ladders, pool, count, boldness, is_wanted, edit @rng)
  traded = cut_down(raised, @ladders, total_effort(best))
  if traded.is_empty() { raised } else { traded }
}

// Returns the set lowered to keep the limits, which may leave it empty.
fn Proposer.fitted(self, drawn: [Edit], is_wanted: fn([Str]) -> Bool) -> List<Edit> {
  claim is_proposal(result, @ladders, is_wanted)

  lowered = @fitter.fit(drawn, @ladders).map(((at, rung)) => @ladders.all[at][rung])
  wanted_part(without_clashes(lowered), is_wanted)
}

// Returns the base with new edits from `count` of the pool's ladders. Each is its ladder's
// costliest with a chance of `boldness`. The new ones go first, so that they win any clash and are
// cut down last.
fn with_more(
  base: [Edit],
  ladders: Ladders,
  pool: [Size],
  count: Size,
  boldness: F64,
  is_wanted: fn([Str]) -> Bool,
  edit rng: Rng,
) -> List<Edit> {
  claim if ladders.have(base) { ladders.have(result) }
  claim are_compatible(result) and is_among_wanted(result, is_wanted)

  var shuffled = copy base, order = copy pool, drawn = List<Edit>()
  rng.shuffle(edit shuffled)
  rng.shuffle(edit order)
  for at in order.first_items(count) {
    ladder = ladders.all[at]
    drawn.push(ladder[if rng.chance(boldness) { ladder.size - 1 } else { rng.below(ladder.size) }])
  }

  drawn.append(shuffled)
  wanted_part(without_clashes(drawn), is_wanted)
}

// Drops or lowers the last edits, just enough to bring the total effort below the limit. The result
// is empty if that takes them all.
fn cut_down(take chosen: List<Edit>, ladders: Ladders, limit: Effort) -> List<Edit> {
  claim if ladders.have(old chosen) { ladders.have(result) }
  claim if are_compatible(old chosen) { are_compatible(result) }
  claim if ladders.is_valid() { adds_no_field(old chosen, result) }

  while total_effort(chosen) >= limit and chosen.pop() is some(last) {
    ladder = ladders.ladder_for(last)
    room = limit - total_effort(chosen)
    rung = ladder.partition_point(each => each.effort < room) - 1
    if rung >= 0 and fits(chosen, ladder[rung], _ => true) { chosen.push(ladder[rung]) }
  }

  chosen
}

fn Pools.new(ladders: Ladders) -> Pools {
  mixed = List.filled_by(ladders.all.size, at => Size(at))
  Pools { rising: going(ladders, mixed, :rising), falling: going(ladders, mixed, :falling), mixed }
}

// Leaves out each ladder whose field has another that goes this way.
fn going(ladders: Ladders, pool: Pool, way: Way) -> Pool {
  pool.filter(at => ladders.position(ladders.all[at][0].field, way) is not some(own) or own == at)
}

// Whether any field can go both ways. If none can, the three pools are the same.
fn Pools.are_different(self) -> Bool { @rising.size < @mixed.size }

fn Pools.unmixed(self) -> List<Pool> {
  if @are_different() { [@rising, @falling] } else { [@rising] }
}

// The two ways take turns until a set is accepted, and then the way that its edits go is favored.
fn Pools.draw(self, ladders: Ladders, accepted: [Edit], turn: Size, edit rng: Rng) -> [Size] {
  from self

  if not @are_different() or rng.chance(mixed_pool_chance) { return @mixed }
  way = if rng.choice(accepted) is some(each) { ladders.way_of(each) } else { Way.all[turn % 2] }
  match way {
    :rising => @rising
    :falling => @falling
  }
}

// The claims are written in terms of these definitions, which are never compiled.

pub spec fn is_proposal(set: [Edit], ladders: Ladders, is_wanted: fn([Str]) -> Bool) -> Bool {
  ladders.have(set) and are_compatible(set) and is_among_wanted(set, is_wanted)
}

pub spec fn Proposer.is_valid(self, is_wanted: fn([Str]) -> Bool) -> Bool {
  @ladders.is_valid() and every set in @openings { is_proposal(set, @ladders, is_wanted) }
}
