import random
import ./at_random { lend_at_random, return_at_random, run_at_random, write_at_random }
import ./twins { Twins }

// What an extension has done with an object. A `lent` one's loan is still open.
type Use = protected | exposed | lent | returned | exposed_later | lent_later

// The extension makes its writes between these two.
fn begin_use(edit twins: Twins, id: Int, use: Use) {
  if use is :exposed { twins.expose(id) }
  if use is :lent | :returned { twins.lend(id) }
}

fn end_use(edit twins: Twins, use: Use) {
  if use is :returned { twins.return_last_loan() }
}

// Every way to make one of these choices for each of three objects.
fn triples<T: Plain>(choices: [T]) -> List<[T; 3]> {
  choices.flat_map(a => choices.flat_map(b => choices.map(c => [a, b, c])))
}

// Each of three objects links to one of them, or to nothing.
fn every_graph() -> List<[Int?; 3]> { triples<Int?>([0, 1, 2, none]) }

// Makes three objects of one slot, and keeps them through a collection. The later uses follow that.
fn small_world(targets: [Int?; 3], uses: [Use; 3], is_full: Bool) -> Twins {
  var twins = Twins.new()
  ids = List.filled_by(3, _ => twins.allocate(1))
  for id in ids {
    begin_use(edit twins, id, uses[id])
    twins.write_carelessly(id, 0, targets[id])
    end_use(edit twins, uses[id])
  }

  twins.collect(is_full, ids)
  for id in ids {
    if uses[id] is :exposed_later { twins.expose(id) }
    if uses[id] is :lent_later { twins.lend(id) }
  }

  twins
}

test "every graph of three objects, exposed at any time, agrees with the model" {
  set_time_limit(120s)
  for targets in every_graph() {
    for uses in triples<Use>([:protected, :exposed, :exposed_later]) {
      for is_full in [false, true] { try_every_write(small_world(targets, uses, is_full)) }
    }
  }
}

fn try_every_write(world: Twins) {
  for id in world.model.nodes.keys() {
    for is_full in [false, true] {
      var twins = copy world
      twins.write_carelessly(id, 0, twins.allocate(1))
      twins.collect(is_full, [0])
      twins.collect(false, [])
    }
  }
}

test "every graph of three objects, each lent or exposed in any way, agrees with the model" {
  set_time_limit(120s)
  for targets in every_graph() {
    for uses in triples<Use>([:protected, :exposed, :lent, :returned, :lent_later]) {
      world = small_world(targets, uses, is_full: false)
      for is_full in [false, true] { try_returning_loans(world, is_full) }
    }
  }
}

fn try_returning_loans(world: Twins, is_full: Bool) {
  var twins = copy world
  while not twins.open_loans.is_empty() {
    twins.return_loan(0)
    twins.collect(is_full, [0])
  }

  for id in twins.model.nodes.keys() { twins.write_carelessly(id, 0, twins.allocate(1)) }
  twins.collect(false, [])
}

// These include both sides of the largest small size, and an object with several cards.
const slot_counts = [0, 1, 1, 2, 2, 2, 3, 8, 8, 26, 400, 511, 512, 1100, 2047]

test "a small, busy heap agrees with the model" (seed: u32) {
  run_at_random(seed, collections: 30, max_steps_between: 12, sizes: slot_counts, has_loans: false)
}

test "a small, busy heap with loans agrees with the model" (seed: u32) {
  run_at_random(seed, collections: 30, max_steps_between: 12, sizes: slot_counts, has_loans: true)
}

test "a small, busy heap with loans and copies agrees with the model" (seed: u32) {
  run_at_random(
    seed,
    collections: 30,
    max_steps_between: 12,
    sizes: slot_counts,
    has_loans: true,
    has_copies: true,
  )
}

test "a copy between objects of any ages and protection agrees with the model" {
  var twins = Twins.new()
  slot_count = each(5, 1026)
  are_old = [each(false, true), each(false, true)]
  old_ids = List.filled_by(3, _ => twins.allocate(slot_count))
  twins.collect(false, old_ids)
  ids = List.filled_by(2, at => if are_old[at] { old_ids[at] } else { twins.allocate(slot_count) })
  for id in ids {
    use = each(Use.protected, Use.exposed, Use.lent, Use.returned)
    begin_use(edit twins, id, use)
    end_use(edit twins, use)
  }

  (source, destination) = (ids[0], ids[each(0, 1)])
  twins.write_carelessly(source, 1, old_ids[2])
  twins.write_carelessly(source, slot_count - 2, twins.allocate(0))
  (from, to) = each((0, 1), (1, 0))
  twins.copy_slots(source, from, destination, to, slot_count - 1)
  twins.expect_agreement()
  twins.collect(each(false, true), [destination])
  twins.collect(false, [])
}

test "a heap of many pages agrees with the model" {
  set_time_limit(120s)
  sizes = each(slot_counts[..4], slot_counts[..])
  run_at_random(
    u32(each(0..3)),
    collections: 12,
    max_steps_between: 10_000 / sizes.size,
    sizes: sizes,
    has_loans: each(false, true),
  )
}

test "a heap that's wide enough to scan in several parts agrees with the model" {
  set_time_limit(120s)
  var rng = random.new(1), twins = Twins.new()
  table = twins.allocate(20_000)
  if each(false, true) { twins.expose(table) }
  exposure_rate = each(0.02, 0.25)
  for is_full in [false, false, true, false] {
    ids = List.filled_by(
      9000,
      at => twins.allocate(if at % 500 == 0 { 600 } else { rng.below(12) }),
    )
    alive = twins.model.nodes.keys()
    for id in ids {
      if rng.chance(exposure_rate) { twins.expose(id) }
      if rng.chance(0.5) { write_at_random(edit twins, edit rng, table, id) }
      for _ in 0..2 { write_at_random(edit twins, edit rng, id, rng.choice(alive)) }
    }

    twins.collect(is_full, [table])
  }
}

test "thousands of loans, of small and large objects, agree with the model" {
  set_time_limit(120s)
  var rng = random.new(1), twins = Twins.new()
  table = twins.allocate(20_000)
  for is_full in [false, false, true, false] {
    ids = List.filled_by(6000, at => twins.allocate(if at % 500 == 0 { 600 } else { 2 }))
    alive = twins.model.nodes.keys()
    twins.lend(table)
    for id in ids { twins.write_carelessly(table, rng.below(20_000), id) }
    twins.return_last_loan()
    for _ in ids {
      lend_at_random(edit twins, edit rng, alive)
      if rng.chance(0.05) { twins.expose(ids[rng.below(ids.size)]) }
    }

    return_at_random(edit twins, edit rng, 0.5)
    twins.collect(is_full, [table])
  }
}

// A flood's four workers take stripes of 64 pages in turn, so this gives each at least two.
const stripe_count = 9
const stripe_pages = 64

// Returns the ids of some objects that are spread over every stripe, in a random order.
fn allocate_in_stripes(edit twins: Twins, edit rng: random.Rng, count: Size) -> List<Int> {
  var ids = List<Int>()
  for _ in 0..stripe_count {
    for at in 0..count / stripe_count {
      ids.push(twins.allocate(if at % 400 == 0 { 600 } else { 2 }))
    }

    // Each of these is garbage, and takes a page.
    for _ in 0..stripe_pages { _ = twins.allocate(512) }
  }

  rng.shuffle(edit ids)
  ids
}

test "a heap that needs every worker of a flood, twice over, agrees with the model" {
  set_time_limit(120s)
  var rng = random.new(1), twins = Twins.new()
  width = 3000
  table = twins.allocate(50_000)
  ids = allocate_in_stripes(edit twins, edit rng, 4 * width)
  for at, id in ids {
    // Each object is the only way to one in the next level, so skipping any of them loses another.
    if at < width { twins.write(table, at, id) } else { twins.write(ids[at - width], 0, id) }
    if at > 0 and rng.chance(0.3) { twins.write(id, 1, ids[rng.below(at)]) }
    if rng.chance(0.02) { twins.expose(id) }
  }

  twins.collect(each(false, true), [table])
  expect twins.heap.object_count() == ids.size + 1
}
