// Times copies against the same work slot by slot. It logs the times, and panics if a copy is wrong
// or too slow. With the argument `all`, it also tries the copies that have the most to check.

import generations { Collector, Object, ObjectType, Value }
import random

const table_size = 1_000_000
const rounds = 20
const short_copies = 1_000_000

// `mixed` has links and integers in a random order. `scattered` has links in a random order, to
// objects whose pages have several births, so that checking one takes a read of its target.
type Filling = links | integers | mixed | scattered

// The table is old, and so is all that it links to.
type Bench { heap: Collector, node: ObjectType, table: Object }

fn Bench.new(filling: Filling) -> Bench {
  var heap = Collector.new(), rng = random.new(1)
  node = heap.declare_type("Node")
  table = heap.allocate(node, table_size)
  roots = [Value.link(table)]
  var order = List.filled_by(table_size, at => at)
  if filling is :scattered { rng.shuffle(edit order) }
  for done, at in order {
    is_integer = filling is :integers or filling is :mixed and rng.chance(0.5)
    heap.write(
      table,
      at,
      if is_integer { Value.int(at) } else { Value.link(heap.allocate(node, 3)) },
    )
    if filling is :scattered and done % 100 == 0 { _ = heap.collect_young(roots) }
  }

  _ = heap.collect_young(roots)
  Bench { heap, node, table }
}

fn copy_slot_by_slot(edit heap: Collector, source: Object, destination: Object) {
  for at in 0..table_size { heap.write(destination, at, heap.slots(source)[at]) }
}

// Copies the whole table to a new object that has one more slot.
fn Bench.time_long_copy(edit self, is_to_old: Bool, is_one_call: Bool) -> Duration {
  destination = @heap.allocate(@node, table_size + 1)
  if is_to_old { _ = @heap.collect_young([Value.link(destination)]) }

  start = Clock.monotonic()
  if is_one_call {
    @heap.copy_slots(@table, 0, destination, 0, table_size)
  } else {
    copy_slot_by_slot(edit @heap, @table, destination)
  }

  time = Clock.monotonic() - start
  slots = @heap.slots(destination)
  if slots[..table_size] != @heap.slots(@table) or not slots[table_size].is_nil() {
    panic("a copy is wrong")
  }

  time
}

fn time_long_copies(filling: Filling, is_exposed: Bool, is_to_old: Bool) {
  var bench = Bench.new(filling), copying = 0s, looping = 0s
  if is_exposed { _ = bench.heap.expose(bench.table) }
  for _ in 0..rounds {
    copying += bench.time_long_copy(is_to_old, is_one_call: true)
    looping += bench.time_long_copy(is_to_old, is_one_call: false)
  }

  source = if is_exposed { "exposed" } else { "protected" }
  destination = if is_to_old { "old" } else { "young" }
  title = "{filling.name}, {source} to {destination}"
  Log.line("{title}: {copying / rounds}, against {looping / rounds} slot by slot")
  if copying * 2 > looping { panic("the copies took over half as long as the loops") }
}

fn median(times: [Duration]) -> Duration { times.sorted()[times.size / 2] }

// A loop that's written in line, with a destination that's in the cache, is the quickest to beat.
fn time_lent_copies(is_for_life: Bool, is_to_old: Bool) {
  var heap = Collector.new(), copying = List<Duration>(), looping = List<Duration>()
  node = heap.declare_type("Node")
  x = heap.allocate(node, table_size)
  for at in 0..table_size { heap.write(x, at, Value.link(heap.allocate(node, 0))) }
  _ = heap.collect_young([Value.link(x)])
  y = heap.allocate(node, table_size)
  if is_to_old { _ = heap.collect_young([Value.link(y)]) }
  if is_for_life { _ = heap.expose(x) } else { _ = heap.lend(x) }

  for _ in 0..101 {
    start = Clock.monotonic()
    heap.copy_slots(x, 0, y, 0, table_size)
    middle = Clock.monotonic()
    for at in 0..table_size { heap.write(y, at, heap.slots(x)[at]) }
    copying.push(middle - start)
    looping.push(Clock.monotonic() - middle)
  }

  title =
    "{if is_for_life { "exposed" } else { "lent" }} to {if is_to_old { "old" } else { "young" }}"
  Log.line("{title}: {median(copying)}, against {median(looping)} slot by slot")
  if median(copying) * 2 > median(looping) {
    panic("the copies took over half as long as the loops")
  }
}

// Shifts four slots back and forth.
fn Bench.time_short_copies(edit self, object: Object) {
  start = Clock.monotonic()
  for done in 0..short_copies { @heap.copy_slots(object, done % 2, object, 1 - done % 2, 4) }
  time = Clock.monotonic() - start
  Log.line("a million copies of 4 slots among {@heap.slots(object).size}: {time}")
  if time >= 10s { panic("a million short copies took 10 seconds") }
}

fn time_short_copies() {
  var bench = Bench.new(:links)
  small = bench.heap.allocate(bench.node, 5)
  bench.heap.copy_slots(bench.table, 0, small, 0, 5)
  _ = bench.heap.collect_young([Value.link(small)])
  bench.time_short_copies(small)
  bench.time_short_copies(bench.table)
}

fn main() {
  time_short_copies()
  time_lent_copies(is_for_life: false, is_to_old: true)
  time_lent_copies(is_for_life: true, is_to_old: true)
  time_lent_copies(is_for_life: false, is_to_old: false)
  if not Env.args().any(arg => arg == "all") {
    return time_long_copies(:links, is_exposed: false, is_to_old: false)
  }

  for filling in Filling.all {
    for is_exposed in [false, true] {
      for is_to_old in [false, true] { time_long_copies(filling, is_exposed, is_to_old) }
    }
  }
}
