import generations { Collector, Exposed, ExposureCost, Loan, Object, ObjectType, Report, Value }
import random
import ./helpers { collect, panics }
import ./model { Cost, Model, Node }

// Takes each step in both the collector and the model, and compares them after each collection.
type Twins {
  heap: Collector,
  types: List<ObjectType>,
  model: Model = Model {},
  // Every object that there has been, by its id in the model.
  objects: List<Object> = [],
  // What an extension has kept, by id.
  access: Map<Int, Exposed> = Map(),
  // Each open loan has its object's id.
  open_loans: List<(Int, Loan)> = [],
  returned_loans: List<Loan> = [],
}

fn Twins.new() -> Twins {
  var heap = Collector.new()
  types = ["A", "B", "C"].map(name => heap.declare_type(name))
  Twins { heap, types }
}

fn Twins.allocate(edit self, slot_count: Size) -> Int {
  id = @objects.size
  type_index = id % @types.size
  @objects.push(@heap.allocate(@types[type_index], slot_count))
  @model.nodes[id] = Node { type_index, slots: List.filled(slot_count, none) }
  id
}

fn Twins.value(self, target: Int?) -> Value {
  if target is some(id) { Value.link(@objects[id]) } else { Value.nil() }
}

fn Twins.write(edit self, id: Int, slot: Size, target: Int?) {
  @heap.write(@objects[id], slot, @value(target))
  @model.write(id, slot, target)
}

fn Twins.loan_of(self, id: Int) -> Loan? {
  if @model.node(id).open_loans == 0 { return none }
  @open_loans.last_where(open => open.0 == id).map(open => open.1)
}

// Reports the write only if no extension has the object.
fn Twins.write_carelessly(edit self, id: Int, slot: Size, target: Int?) {
  if @loan_of(id) is some(loan) {
    @heap.loan_slots(loan)[slot] = @value(target)
  } else {
    access = @access.get(id) else return @write(id, slot, target)
    @heap.raw_slots(access)[slot] = @value(target)
  }

  @model.write(id, slot, target)
}

fn Twins.copy_slots(edit self, source: Int, from: Size, destination: Int, to: Size, count: Size) {
  (first, second) = (@objects[source], @objects[destination])
  if @model.copy_slots(source, from, destination, to, count) {
    @heap.copy_slots(first, from, second, to, count)
  } else {
    expect panics(@heap, (edit scratch) => scratch.copy_slots(first, from, second, to, count))
  }
}

fn Twins.lend(edit self, id: Int) {
  @open_loans.push((id, @heap.lend(@objects[id])))
  @model.lend(id)
}

// Takes a position among the open loans.
fn Twins.return_loan(edit self, at: Size) {
  (id, loan) = @open_loans.swap_remove(at)
  @heap.return_loan(loan)
  @returned_loans.push(loan)
  @model.return_loan(id)
}

fn Twins.return_at_random(edit self, edit rng: random.Rng, rate: F64) {
  for at in reverse 0..@open_loans.size {
    if rng.chance(rate) { @return_loan(at) }
  }
}

fn Twins.expose(edit self, id: Int) {
  @access[id] = @heap.expose(@objects[id])
  @model.expose(id)
}

fn Twins.collect(edit self, is_full: Bool, root_ids: [Int]) {
  roots = root_ids.map(id => @value(id))
  count_before = @model.nodes.size
  report = collect(edit @heap, is_full, roots)
  words_scanned = if is_full {
    @model.collect_full(root_ids)
  } else {
    @model.collect_young(root_ids)
  }

  expect report == Report { objects_reclaimed: count_before - @model.nodes.size, words_scanned }
  @expect_agreement()
}

fn Twins.expect_agreement(self) {
  expect @heap.object_count() == @model.nodes.size
  for id, object in @objects {
    expect @heap.has(object) == @model.nodes.has(id)
    expect @heap.is_dangling(Value.link(object)) != @model.nodes.has(id)
  }

  for id, node in @model.nodes {
    object = @objects[id]
    expect @heap.slots(object) == node.slots.map(target => @value(target))
    expect @heap.type_of(object) == @types[node.type_index]
    expect @heap.is_old(object) == node.is_old and @heap.is_exposed(object) == node.is_exposed
  }

  expect @open_loans.all(open => @heap.is_open(open.1))
  expect not @returned_loans.any(loan => @heap.is_open(loan))

  costs = @model.costs.entry_list().sorted_by(entry => (-entry.value.words_rescanned, entry.key))
  ranking = @heap.exposure_costs().map(cost => {
    ExposureCost { object_type, objects_exposed, rescans, words_rescanned, open_loans, .. } = cost
    (object_type, Cost { objects_exposed, rescans, words_rescanned, open_loans })
  })

  expect ranking == costs.map(entry => (@types[entry.key], entry.value))
}

test "every graph of three objects, exposed at any time, agrees with the model" {
  set_time_limit(120s)
  for graph in 0..4.pow(3) {
    for exposures in 0..3.pow(3) {
      for is_full in [false, true] { try_every_write(small_world(graph, exposures, is_full)) }
    }
  }
}

// Each object has a digit in `graph`, for its one link, and a digit in `exposures`, which says
// whether it's exposed before a first collection, after it or never.
fn small_world(graph: Int, exposures: Int, is_full: Bool) -> Twins {
  var twins = Twins.new()
  ids = List.filled_by(3, _ => twins.allocate(1))
  for id in ids {
    if exposures / 3.pow(id) % 3 == 0 { twins.expose(id) }
    twins.write_carelessly(id, 0, ids.get(graph / 4.pow(id) % 4))
  }

  twins.collect(is_full, ids)
  for id in ids {
    if exposures / 3.pow(id) % 3 == 1 { twins.expose(id) }
  }

  twins
}

fn try_every_write(world: Twins) {
  for id in world.model.nodes.keys() {
    for is_full in [false, true] {
      var twins = copy world
      twins.write_carelessly(id, 0, twins.allocate(1))
      twins.collect(is_full, [0])
      twins.collect(false, [])
    }
  }
}

test "every graph of three objects, each lent or exposed in any way, agrees with the model" {
  set_time_limit(120s)
  for graph in 0..4.pow(3) {
    for uses in 0..5.pow(3) {
      for is_full in [false, true] { try_loans(graph, uses, is_full) }
    }
  }
}

// Each object has a digit in `uses`. It's protected, exposed, lent until the first collection, lent
// across that, or lent just after it.
fn try_loans(graph: Int, uses: Int, is_full: Bool) {
  var twins = Twins.new()
  ids = List.filled_by(3, _ => twins.allocate(1))
  for id in ids {
    use = uses / 5.pow(id) % 5
    if use == 1 { twins.expose(id) }
    if use is 2 | 3 { twins.lend(id) }
    twins.write_carelessly(id, 0, ids.get(graph / 4.pow(id) % 4))
    if use == 2 { twins.return_loan(twins.open_loans.size - 1) }
  }

  twins.collect(false, ids)
  for id in ids {
    if uses / 5.pow(id) % 5 == 4 { twins.lend(id) }
  }

  while not twins.open_loans.is_empty() {
    twins.return_loan(0)
    twins.collect(is_full, [0])
  }

  for id in twins.model.nodes.keys() { twins.write_carelessly(id, 0, twins.allocate(1)) }
  twins.collect(false, [])
}

// These include both sides of the largest small size, and an object with several cards.
const slot_counts = [0, 1, 1, 2, 2, 2, 3, 8, 8, 26, 400, 511, 512, 1100, 2047]

fn Twins.write_at_random(edit self, edit rng: random.Rng, id: Int, target: Int?) {
  size = @model.node(id).slots.size
  if size == 0 { return }

  slot = rng.below(size)
  if (@access.has(id) or @loan_of(id) is not none) and rng.chance(0.1) {
    // This object may be long gone.
    @write_carelessly(id, slot, rng.below(@objects.size))
  } else if rng.chance(0.8) {
    @write_carelessly(id, slot, target)
  } else {
    @write(id, slot, target)
  }
}

// Lends an object for one call, or else leaves the loan open.
fn Twins.lend_at_random(edit self, edit rng: random.Rng, alive: [Int]) {
  id = alive[rng.below(alive.size)]
  @lend(id)
  @write_at_random(edit rng, id, rng.choice(alive))
  if rng.chance(0.6) { @return_loan(@open_loans.size - 1) }
}

// Copies a run of any length that fits, often within one object.
fn Twins.copy_at_random(edit self, edit rng: random.Rng, alive: [Int]) {
  source = alive[rng.below(alive.size)]
  destination = if rng.chance(0.3) { source } else { alive[rng.below(alive.size)] }
  (source_size, destination_size) =
    (@model.node(source).slots.size, @model.node(destination).slots.size)
  count = rng.below(min(source_size, destination_size) + 1)
  @copy_slots(
    source,
    rng.below(source_size - count + 1),
    destination,
    rng.below(destination_size - count + 1),
    count,
  )
}

fn run_at_random(
  seed: u32,
  collections: Int,
  max_steps_between: Int,
  sizes: [Int],
  has_loans: Bool,
  has_copies: Bool = false,
) {
  var rng = random.new(seed), twins = Twins.new(), roots = List<Int>()
  exposure_rate = rng.float() * rng.float()
  for _ in 0..collections {
    var alive = twins.model.nodes.keys()
    for _ in 0..rng.below(max_steps_between) {
      newest = twins.allocate(sizes[rng.below(sizes.size)])
      alive.push(newest)
      twins.write_at_random(edit rng, alive[rng.below(alive.size)], newest)
      target = if rng.chance(0.3) { none } else { rng.choice(alive) }
      twins.write_at_random(edit rng, alive[rng.below(alive.size)], target)
      if rng.chance(exposure_rate) { twins.expose(alive[rng.below(alive.size)]) }
      if has_loans and rng.chance(0.5) { twins.lend_at_random(edit rng, alive) }
      if has_copies { twins.copy_at_random(edit rng, alive) }
      if rng.chance(0.2) { roots.push(newest) }
    }

    twins.return_at_random(edit rng, 0.5)
    roots.retain(_ => rng.chance(0.7))
    twins.collect(rng.chance(0.2), roots)
  }

  twins.return_at_random(edit rng, 1.0)
  twins.collect(true, [])
  expect twins.heap.reserved_bytes() == 0
}

test "a small, busy heap agrees with the model" (seed: u32) {
  run_at_random(seed, collections: 30, max_steps_between: 12, sizes: slot_counts, has_loans: false)
}

test "a small, busy heap with loans agrees with the model" (seed: u32) {
  run_at_random(seed, collections: 30, max_steps_between: 12, sizes: slot_counts, has_loans: true)
}

test "a small, busy heap with loans and copies agrees with the model" (seed: u32) {
  run_at_random(
    seed,
    collections: 30,
    max_steps_between: 12,
    sizes: slot_counts,
    has_loans: true,
    has_copies: true,
  )
}

test "a copy between objects of any ages and protection agrees with the model" {
  var twins = Twins.new()
  slot_count = each(5, 1026)
  are_old = [each(false, true), each(false, true)]
  old_ids = List.filled_by(3, _ => twins.allocate(slot_count))
  twins.collect(false, old_ids)
  ids = List.filled_by(2, at => if are_old[at] { old_ids[at] } else { twins.allocate(slot_count) })
  for id in ids {
    // It's protected, exposed, lent, or lent and returned.
    use = each(0..4)
    if use == 1 { twins.expose(id) }
    if use >= 2 { twins.lend(id) }
    if use == 3 { twins.return_loan(twins.open_loans.size - 1) }
  }

  (source, destination) = (ids[0], ids[each(0, 1)])
  twins.write_carelessly(source, 1, old_ids[2])
  twins.write_carelessly(source, slot_count - 2, twins.allocate(0))
  (from, to) = each((0, 1), (1, 0))
  twins.copy_slots(source, from, destination, to, slot_count - 1)
  twins.expect_agreement()
  twins.collect(each(false, true), [destination])
  twins.collect(false, [])
}

test "a heap of many pages agrees with the model" {
  set_time_limit(120s)
  sizes = each(slot_counts[..4], slot_counts[..])
  run_at_random(
    u32(each(0..3)),
    collections: 12,
    max_steps_between: 10_000 / sizes.size,
    sizes: sizes,
    has_loans: each(false, true),
  )
}

test "a heap that's wide enough to scan in several parts agrees with the model" {
  set_time_limit(120s)
  var rng = random.new(1), twins = Twins.new()
  table = twins.allocate(20_000)
  if each(false, true) { twins.expose(table) }
  exposure_rate = each(0.02, 0.25)
  for is_full in [false, false, true, false] {
    ids = List.filled_by(
      9000,
      at => twins.allocate(if at % 500 == 0 { 600 } else { rng.below(12) }),
    )
    alive = twins.model.nodes.keys()
    for id in ids {
      if rng.chance(exposure_rate) { twins.expose(id) }
      if rng.chance(0.5) { twins.write_at_random(edit rng, table, id) }
      for _ in 0..2 { twins.write_at_random(edit rng, id, rng.choice(alive)) }
    }

    twins.collect(is_full, [table])
  }
}

test "thousands of loans, of small and large objects, agree with the model" {
  set_time_limit(120s)
  var rng = random.new(1), twins = Twins.new()
  table = twins.allocate(20_000)
  for is_full in [false, false, true, false] {
    ids = List.filled_by(6000, at => twins.allocate(if at % 500 == 0 { 600 } else { 2 }))
    alive = twins.model.nodes.keys()
    twins.lend(table)
    for id in ids { twins.write_carelessly(table, rng.below(20_000), id) }
    twins.return_loan(twins.open_loans.size - 1)
    for _ in ids {
      twins.lend_at_random(edit rng, alive)
      if rng.chance(0.05) { twins.expose(ids[rng.below(ids.size)]) }
    }

    twins.return_at_random(edit rng, 0.5)
    twins.collect(is_full, [table])
  }
}

// A flood's four workers take stripes of 64 pages in turn, so this gives each at least two.
const stripe_count = 9
const stripe_pages = 64

// Returns the ids of some objects that are spread over every stripe, in a random order.
fn Twins.allocate_in_stripes(edit self, edit rng: random.Rng, count: Size) -> List<Int> {
  var ids = List<Int>()
  for _ in 0..stripe_count {
    for at in 0..count / stripe_count {
      ids.push(@allocate(if at % 400 == 0 { 600 } else { 2 }))
    }

    // Each of these is garbage, and takes a page.
    for _ in 0..stripe_pages { _ = @allocate(512) }
  }

  rng.shuffle(edit ids)
  ids
}

test "a heap that needs every worker of a flood, twice over, agrees with the model" {
  set_time_limit(120s)
  var rng = random.new(1), twins = Twins.new()
  width = 3000
  table = twins.allocate(50_000)
  ids = twins.allocate_in_stripes(edit rng, 4 * width)
  for at, id in ids {
    // Each object is the only way to one in the next level, so skipping any of them loses another.
    if at < width { twins.write(table, at, id) } else { twins.write(ids[at - width], 0, id) }
    if at > 0 and rng.chance(0.3) { twins.write(id, 1, ids[rng.below(at)]) }
    if rng.chance(0.02) { twins.expose(id) }
  }

  twins.collect(each(false, true), [table])
  expect twins.heap.object_count() == ids.size + 1
}
