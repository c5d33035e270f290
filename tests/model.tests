// Compares the package with a model that tries every subset, on small worlds whose test is
// arbitrary. The model works on plain arrays, and calls nothing of the package's. It holds a flag
// as 0 or 1, and a word as its position in `words`.

import random
import smallchange {
  Change, Direction, Edit, Effect, Limit, Options, Record, Rules, Suggestion, Value, suggest,
  try_plan,
}

const field_count = 5
const edit_count = 9
const words: List<Text> = ["pine", "ash", "teak", "oak"]  // Not in the order of the alphabet.

type Numbers = [Int; field_count]
type Kind = number | flag | word
type Way = locked | up | down | free
type Step { field: Size, is_set: Bool, amount: Int }
type Move { steps: List<Step>, effort: Size }  // The first step is the edit's own.

// What the test accepts: one record in so many, or those whose numbers reach a total.
type Rule = one_in(Int) | total_of(Int)

type World {
  seed: u32,
  kinds: List<Kind>,
  start: Numbers,
  ways: List<Way>,
  moves: List<Move>,
  rule: Rule,
  floors: List<Int?> = List.filled(field_count, none),
  ceilings: List<Int?> = List.filled(field_count, none),
}

type Shape = numbers | mixed | ladders | limited_numbers | limited_mixed | budget

fn draw_world(shape: Shape, seed: u32) -> World {
  match shape {
    :numbers => draw_scattered(seed, [:number])
    :mixed => draw_scattered(seed, [:number, :flag, :word])
    :ladders => draw_ladders(seed)
    :limited_numbers => with_limits(draw_scattered(seed, [:number]))
    :limited_mixed => with_limits(draw_scattered(seed, [:number, :number, :flag, :word]))
    :budget => draw_budget(seed)
  }
}

// Any field may have any edits, side effects and direction.
fn draw_scattered(seed: u32, kind_mix: [Kind]) -> World {
  var rng = random.new(seed), start: Numbers = [0; field_count], moves = List<Move>()
  kinds = List.filled_by(field_count, _ => kind_mix[rng.below(kind_mix.size)])
  for field, kind in kinds { start[field] = draw_number(kind, 1, edit rng) }
  mix = [Way.locked, Way.up, Way.down, Way.free, Way.free, Way.free, Way.free]
  ways = List.filled_by(field_count, _ => mix[rng.below(mix.size)])
  for _ in 0..edit_count {
    fields = rng.sample(List.filled_by(field_count, i => i), rng.between(1, 2))
    steps = fields.map(field => Step {
      field,
      is_set: kinds[field] is not :number or rng.chance(0.4),
      amount: draw_number(kinds[field], 2, edit rng),
    })

    moves.push(Move { steps, effort: rng.below(5) })
  }

  World { seed, kinds, start, ways, moves, rule: :one_in(rng.between(3, 12)) }
}

// Each number has four steps, and some of those also set a word that they all share. Guesses move
// up and down such steps, so they keep meeting one that would contradict another field's.
fn draw_ladders(seed: u32) -> World {
  var rng = random.new(seed), moves = List<Move>()
  word_field = field_count - 1
  for field in 0..word_field {
    price = rng.between(1, 4)
    for amount in 1..=4 {
      var steps: List<Step> = [Step { field, is_set: false, amount }]
      if rng.chance(0.5) {
        steps.push(Step { field: word_field, is_set: true, amount: rng.below(words.size) })
      }

      moves.push(Move { steps, effort: price * amount })
    }
  }

  World {
    seed,
    kinds: List.filled(word_field, Kind.number) + [Kind.word],
    start: [0; field_count],
    ways: List.filled(field_count, Way.free),
    moves,
    rule: :total_of(rng.between(5, 12)),
  }
}

// Any number may have a floor and a ceiling, and may start outside them.
fn with_limits(take world: World) -> World {
  var rng = random.stream(world.seed, -1)
  for field, kind in world.kinds {
    if kind is not :number { continue }
    floor = rng.between(-2, 1)
    if rng.chance(0.5) { world.floors[field] = floor }
    if rng.chance(0.4) { world.ceilings[field] = floor + rng.below(4) }
  }

  world
}

// Three numbers have three steps each, which draw on one balance, pay into it or set it. Some also
// set a word, so the edit that would pay for another may contradict it.
fn draw_budget(seed: u32) -> World {
  var rng = random.new(seed), moves = List<Move>()
  (balance, word_field) = (3, 4)
  for field in 0..balance {
    (price, yield) = (rng.below(4), rng.between(-3, 2))
    for amount in 1..=3 {
      var steps: List<Step> = [
        Step { field, is_set: false, amount },
        Step { field: balance, is_set: rng.chance(0.15), amount: yield * amount },
      ]

      if rng.chance(0.3) {
        steps.push(Step { field: word_field, is_set: true, amount: rng.below(2) })
      }

      moves.push(Move { steps, effort: price * amount })
    }
  }

  var world = World {
    seed,
    kinds: List.filled(word_field, Kind.number) + [Kind.word],
    start: [0, 0, 0, rng.between(-2, 4), 0],
    ways: List.filled(field_count, Way.free),
    moves,
    rule: :total_of(rng.between(2, 6)),
  }

  world.floors[balance] = 0
  if rng.chance(0.4) { world.ceilings[balance] = rng.below(3) }
  world
}

fn draw_number(kind: Kind, reach: Size, edit rng: random.Rng) -> Int {
  match kind {
    :number => rng.between(-reach, reach)
    :flag => rng.below(2)
    :word => rng.below(words.size)
  }
}

fn World.accepts(self, numbers: Numbers) -> Bool {
  match @rule {
    // These verdicts follow no pattern, so more of a good edit may well be refused.
    :one_in(rarity) => {
      var key = 0
      for number in numbers { key = key * 64 + number + 32 }
      var rng = random.stream(@seed, key)
      rng.below(rarity) == 0
    }
    :total_of(target) => numbers.sum() >= target
  }
}

fn World.is_forward(self, field: Size, distance: Int) -> Bool {
  match @ways[field] {
    :locked => distance == 0
    :up => distance >= 0
    :down => distance <= 0
    :free => true
  }
}

// The fields that are past a limit, and further out than they started.
fn World.broken(self, numbers: Numbers) -> List<Int> {
  List.filled_by(field_count, i => i).filter(i => {
    (@floors[i] is some(floor) and numbers[i] < floor and numbers[i] < @start[i])
      or (@ceilings[i] is some(ceiling) and numbers[i] > ceiling and numbers[i] > @start[i])
  })
}

fn World.distance(self, step: Step) -> Int {
  if step.is_set { step.amount - @start[step.field] } else { step.amount }
}

fn World.is_allowed(self, moves: [Move]) -> Bool {
  steps = moves.flat_map(move => move.steps)
  sets = steps.filter(step => step.is_set)
  Set.of(fields_of(moves)).size == moves.size
    and moves.all(move => @distance(move.steps[0]) != 0)
    and steps.all(step => @is_forward(step.field, @distance(step)))
    and sets.all(a => sets.all(b => a.field != b.field or a.amount == b.amount))
}

fn World.after(self, moves: [Move]) -> Numbers {
  var numbers = @start
  for field in 0..field_count {
    steps = moves.flat_map(move => move.steps).filter(step => step.field == field)
    base = steps.first_where(step => step.is_set)?.amount else @start[field]
    numbers[field] = base + steps.filter(step => not step.is_set).sum(step => step.amount)
  }

  numbers
}

// No move can be added to a set that isn't allowed to make one that is, so those are left behind.
fn World.allowed_sets(self) -> List<List<Move>> {
  var sets: List<List<Move>> = [[]]
  for move in @moves {
    sets.append(sets.map(set => set + [move]).filter(set => @is_allowed(set)))
  }

  sets
}

fn World.accepted_sets(self) -> List<List<Move>> {
  @allowed_sets().filter(set => @broken(@after(set)).is_empty() and @accepts(@after(set)))
}

fn fields_of(moves: [Move]) -> List<Int> { moves.map(move => Int(move.steps[0].field)) }

fn effort_of(moves: [Move]) -> Int { moves.sum(move => move.effort) }

fn differs(later: [Move], earlier: [Move], may_overlap: Bool) -> Bool {
  in_common = fields_of(earlier).count(field => fields_of(later).has(field))
  if may_overlap { in_common < earlier.size } else { in_common == 0 }
}

// These translate between the model and the package.

fn World.value_of(self, field: Size, number: Int) -> Value {
  match @kinds[field] {
    :number => :number(number)
    :flag => :flag(number == 1)
    :word => :word(words[number])
  }
}

fn World.record_of(self, numbers: Numbers) -> Record {
  Record.of(List.filled_by(field_count, i => ("{i}", @value_of(i, numbers[i]))))
}

fn World.numbers_of(self, record: Record) -> Numbers {
  var numbers: Numbers = [0; field_count]
  for i, kind in @kinds {
    numbers[i] = match kind {
      :number => record.number("{i}")
      :flag => if record.flag("{i}") { 1 } else { 0 }
      :word => words.find(record.word("{i}")) else panic("no edit has another word")
    }
  }

  numbers
}

fn World.change_of(self, step: Step) -> Change {
  if step.is_set { :set(@value_of(step.field, step.amount)) } else { :add(step.amount) }
}

table direction_of(way: Way, kind: Kind) -> Direction {
  :locked | _     => :locked
  :up     | :word => :along(words)
  :down   | :word => :along(words.reversed())
  :up     | _     => :up
  :down   | _     => :down
  :free   | _     => :free
}

fn World.rules(self) -> Rules {
  var rules = Rules { directions: Map(), edits: [] }
  for field, way in @ways {
    rules.directions["{field}"] = direction_of(way, @kinds[field])
  }

  // These go in backward, so that their order isn't the record's.
  for field in reverse 0..field_count {
    limit = Limit { floor: @floors[field], ceiling: @ceilings[field] }
    if limit != Limit {} { rules.limits["{field}"] = limit }
  }

  for i, move in @moves {
    rules.edits.push(Edit {
      field: "{move.steps[0].field}",
      change: @change_of(move.steps[0]),
      effort: move.effort,
      side_effects: move.steps[1..].map(step => Effect {
        field: "{step.field}",
        change: @change_of(step),
      }),
      label: "{i}",
    })
  }

  rules
}

fn World.moves_of(self, edits: [Edit]) -> List<Move> {
  edits.map(each => @moves[each.label.to_int() else panic("a label is a position")])
}

// Checks what holds of any one suggestion. `seen` has all that the test was run on.
fn check_suggestion(world: World, suggestion: Suggestion, seen: [Numbers]) {
  moves = world.moves_of(suggestion.edits)
  numbers = world.numbers_of(suggestion.record)
  expect world.is_allowed(moves) and numbers == world.after(moves)
  expect seen.has(numbers) and world.accepts(numbers)
  expect suggestion.effort == effort_of(moves)
  changed = List.filled_by(field_count, i => i).filter(i => numbers[i] != world.start[i])
  expect suggestion.differences == changed.map(i => smallchange.Difference {
    field: "{i}",
    before: world.value_of(i, world.start[i]),
    after: world.value_of(i, numbers[i]),
  })

  expect suggestion.needed_for.size == moves.size
  for at in 0..moves.size {
    dropped = world.after(moves[..at] + moves[at + 1..])
    broken = world.broken(dropped)
    expect suggestion.needed_for[at] == broken.map(i => "{i}")
    expect not broken.is_empty() or seen.has(dropped) and not world.accepts(dropped)
  }
}

fn check_search(world: World, options: Options) {
  var seen = List<Numbers>()
  outcome = suggest(world.record_of(world.start), world.rules(), record => {
    seen.push(world.numbers_of(record))
    world.accepts(world.numbers_of(record))
  }, options)

  expect seen.size <= options.max_tests
  reachable = Set.of(world.allowed_sets().map(set => world.after(set)))
  for numbers in seen {
    expect reachable.has(numbers) and world.broken(numbers).is_empty()
    for field, number in numbers { expect world.is_forward(field, number - world.start[field]) }
  }

  expect (outcome is :already_accepted) == world.accepts(world.start)
  if outcome is :already_accepted { return }

  // These are the accepted sets that could come next.
  var rivals = world.accepted_sets()
  found = match outcome {
    :found(list) | :cut_short(list) => list
    :impossible | :already_accepted => List<Suggestion>()
  }

  for suggestion in found {
    check_suggestion(world, suggestion, seen)
    moves = world.moves_of(suggestion.edits)
    expect rivals.any(rival => rival.size == moves.size and rival.all(move => moves.has(move)))
    expect suggestion.is_cheapest or outcome is :cut_short(_)
    if suggestion.is_cheapest {
      expect rivals.all(rival => effort_of(rival) >= suggestion.effort)
    }

    rivals.retain(rival => differs(rival, moves, options.variety is :overlapping))
  }

  expect found.size <= options.max_suggestions
  expect found.map(suggestion => suggestion.effort).is_sorted()
  if outcome is :cut_short(_) {
    expect options.max_tests < 2_000  // Half of that is ample for every subset.
  } else {
    expect (outcome is :impossible) == found.is_empty()
    expect found.size == options.max_suggestions or rivals.is_empty()
  }
}

type FewSuggestions = Int where 1 <= it <= 6
type FewTests = Int where 1 <= it <= 40

test "a full search agrees with the model" (seed: u32, max_suggestions: FewSuggestions) {
  for shape in Shape.all {
    for variety in smallchange.Variety.all {
      check_search(draw_world(shape, seed), Options { max_suggestions, variety })
    }
  }
}

test "a search that's short of tests keeps every promise" (seed: u32, max_tests: FewTests) {
  for shape in Shape.all {
    for variety in smallchange.Variety.all {
      check_search(draw_world(shape, seed), Options { max_tests, variety })
    }
  }
}

test "guesses never set a word to two values, at any point where the tests run out" {
  for seed in 0..100 {
    check_search(draw_ladders(u32(seed)), Options { max_tests: 20 + seed % 60 })
  }
}

test "the drawn worlds often need several edits at once" {
  shape = each(Shape.all)
  var count = 0
  for seed in 0..100 {
    sets = draw_world(shape, u32(seed)).accepted_sets()
    if not sets.is_empty() and sets.all(moves => moves.size >= 2) { count += 1 }
  }

  expect count >= 10
}

test "in the budget worlds, the cheapest set often has one edit pay for another" {
  var count = 0
  for seed in 0..100 {
    world = draw_budget(u32(seed))
    sets = world.accepted_sets()
    cheapest = sets.min_by(set => effort_of(set)) else continue
    if cheapest.any(move => not world.broken(world.after([move])).is_empty()) { count += 1 }
  }

  expect count >= 10
}

test "the open edits are those that the model allows by themselves" (seed: u32) {
  world = draw_world(each(Shape.mixed, Shape.limited_mixed), seed)
  open = world.rules().open_edits(world.record_of(world.start))
  expect world.moves_of(open) == world.moves.filter(move => world.is_allowed([move]))
}

test "the mixed worlds often suggest moving a one-way word, and a one-way flag" {
  kind = each(Kind.word, Kind.flag)
  var count = 0
  for seed in 0..300 {
    world = draw_world(:mixed, u32(seed))
    outcome = suggest(world.record_of(world.start), world.rules(), record => {
      world.accepts(world.numbers_of(record))
    })

    :found(found) = outcome else continue
    fields = found.flat_map(suggestion => fields_of(world.moves_of(suggestion.edits)))
    if fields.any(field => world.kinds[field] == kind and world.ways[field] is :up | :down) {
      count += 1
    }
  }

  expect count >= 10
}

// Tries the moves at these positions as a plan, and returns the name of the answer.
fn check_plan(world: World, picks: [Int]) -> Str {
  (rules, moves) = (world.rules(), picks.map(pick => world.moves[pick]))
  var seen = List<Numbers>()
  outcome = try_plan(world.record_of(world.start), rules, record => {
    seen.push(world.numbers_of(record))
    world.accepts(world.numbers_of(record))
  }, picks.map(pick => rules.edits[pick]))

  for at in 0..moves.size {
    if not world.is_allowed(moves[..at + 1]) {
      expect outcome == :not_allowed("{moves[at].steps[0].field}") and seen.is_empty()
      return "not allowed"
    }
  }

  broken = world.broken(world.after(moves))
  if not broken.is_empty() {
    expect outcome == :breaks_limits(broken.map(i => "{i}")) and seen.is_empty()
    return "breaks limits"
  }

  if world.accepts(world.start) {
    expect outcome == :already_accepted and seen == [world.start]
    return "already accepted"
  }

  if not world.accepts(world.after(moves)) {
    expect outcome == :refused
    expect seen == if moves.is_empty() { [world.start] } else { [world.start, world.after(moves)] }
    return "refused"
  }

  parts = World { ..world, moves }.allowed_sets().map(set => world.after(set))
  expect seen.all(numbers => parts.has(numbers) and world.broken(numbers).is_empty())
  expect seen.has(world.after(moves)) and seen.size <= 1 + moves.size * (moves.size + 1) / 2

  :works(suggestion) = outcome else panic("the model says that it works")
  check_suggestion(world, suggestion, seen)
  expect not suggestion.is_cheapest
  expect suggestion.edits.all(each => picks.any(pick => rules.edits[pick] == each))

  // It comes back whole unless it passes without one of its edits.
  has_needless_edit = List
    .filled_by(moves.size, at => world.after(moves[..at] + moves[at + 1..]))
    .any(numbers => world.broken(numbers).is_empty() and world.accepts(numbers))
  expect (suggestion.edits.size < moves.size) == has_needless_edit
  if has_needless_edit { "works in part" } else { "works whole" }
}

// Most of these have one edit for a field, since a plan that doesn't is turned away at once.
fn draw_plan(world: World, edit rng: random.Rng) -> List<Int> {
  var picks = List<Int>()
  for _ in 0..rng.below(7) {
    pick = rng.below(world.moves.size)
    if rng.chance(0.15) or world.is_allowed((picks + [pick]).map(at => world.moves[at])) {
      picks.push(pick)
    }
  }

  picks
}

test "a plan's answer agrees with the model" (seed: u32) {
  var rng = random.stream(seed, -2)
  for shape in Shape.all {
    world = draw_world(shape, seed)
    for _ in 0..5 { _ = check_plan(world, draw_plan(world, edit rng)) }
  }
}

test "a plan that's allowed gets the same answer in any order" (seed: u32) {
  var rng = random.stream(seed, -2)
  world = draw_world(each(Shape.all), seed)
  var picks = draw_plan(world, edit rng)
  if not world.is_allowed(picks.map(pick => world.moves[pick])) { return }

  (record, rules) = (world.record_of(world.start), world.rules())
  var outcomes = List<smallchange.PlanOutcome>()
  for _ in 0..3 {
    rng.shuffle(edit picks)
    plan = picks.map(pick => rules.edits[pick])
    outcomes.push(try_plan(record, rules, edited => world.accepts(world.numbers_of(edited)), plan))
  }

  expect outcomes.all(outcome => outcome == outcomes[0])
}

test "the drawn plans often get each answer" {
  var rng = random.new(0), counts = Map<Text, Int>()
  for seed in 0..100 {
    for shape in Shape.all {
      world = draw_world(shape, u32(seed))
      counts.increment(check_plan(world, draw_plan(world, edit rng)))
    }
  }

  expect counts.size == 6 and counts.all((_, count) => count >= 10)
}
