// Times copies against the same work slot by slot. It logs the times, and panics if a copy is wrong
// or too slow. With the argument `all`, it also tries the copies that have the most to check.

import generations { Collector, Object, ObjectType, Value }
import random

const table_size = 1_000_000
const rounds = 101
const short_copies = 1_000_000

// `mixed` has links and integers in a random order. `shuffled` and `scattered` have links in a
// random order, and in `scattered` their pages have several births, so that checking one takes a
// read of its target. One link in a thousand of `renewed`'s is to a young object.
type Filling = links | integers | mixed | shuffled | scattered | renewed

type Source = protected | lent | exposed

// The table is old, and so is all that it links to.
type Bench { heap: Collector, node: ObjectType, table: Object }

fn Bench.new(filling: Filling) -> Bench {
  var heap = Collector.new(), rng = random.new(1)
  node = heap.declare_type("Node")
  table = heap.allocate(node, table_size)
  roots = [Value.link(table)]
  var order = List.filled_by(table_size, at => at)
  if filling is :shuffled | :scattered { rng.shuffle(edit order) }
  for done, at in order {
    is_integer = filling is :integers or filling is :mixed and rng.chance(0.5)
    heap.write(
      table,
      at,
      if is_integer { Value.int(at) } else { Value.link(heap.allocate(node, 0)) },
    )
    if filling is :scattered and done % 100 == 0 { _ = heap.collect_young(roots) }
  }

  _ = heap.collect_young(roots)
  Bench { heap, node, table }
}

fn median(times: [Duration]) -> Duration { times.sorted()[times.size / 2] }

// Copies the whole table to an object that has one more slot. The loop is written in line, since
// that's the quickest.
fn time_long_copies(filling: Filling, source: Source, is_to_old: Bool) {
  var bench = Bench.new(filling), copying = List<Duration>(), looping = List<Duration>()
  (table, node) = (bench.table, bench.node)
  edit heap = bench.heap
  destination = heap.allocate(node, table_size + 1)
  if is_to_old { _ = heap.collect_young([Value.link(destination)]) }
  if source is :lent { _ = heap.lend(table) }
  if source is :exposed { _ = heap.expose(table) }
  if filling is :renewed {
    for at in 999..table_size by 1000 { heap.write(table, at, Value.link(heap.allocate(node, 0))) }
  }

  heap.copy_slots(table, 0, destination, 0, table_size)
  if heap.slots(destination) != heap.slots(table) + [Value.nil()] { panic("a copy is wrong") }

  for _ in 0..rounds {
    start = Clock.monotonic()
    heap.copy_slots(table, 0, destination, 0, table_size)
    middle = Clock.monotonic()
    for at in 0..table_size { heap.write(destination, at, heap.slots(table)[at]) }
    copying.push(middle - start)
    looping.push(Clock.monotonic() - middle)
  }

  title = "{filling.name}, {source.name} to {if is_to_old { "old" } else { "young" }}"
  Log.line("{title}: {median(copying)}, against {median(looping)} slot by slot")
  if median(copying) * 2 > median(looping) {
    panic("the copies took over half as long as the loops")
  }
}

// Shifts four slots back and forth.
fn Bench.time_short_copies(edit self, object: Object) {
  start = Clock.monotonic()
  for done in 0..short_copies { @heap.copy_slots(object, done % 2, object, 1 - done % 2, 4) }
  time = Clock.monotonic() - start
  Log.line("a million copies of 4 slots among {@heap.slots(object).size}: {time}")
  if time >= 10s { panic("a million short copies took 10 seconds") }
}

fn time_short_copies() {
  var bench = Bench.new(:links)
  small = bench.heap.allocate(bench.node, 5)
  bench.heap.copy_slots(bench.table, 0, small, 0, 5)
  _ = bench.heap.collect_young([Value.link(small)])
  bench.time_short_copies(small)
  bench.time_short_copies(bench.table)
}

fn main() {
  time_short_copies()
  tries_all = Env.args().any(arg => arg == "all")
  for filling in Filling.all {
    if filling is not :links and not tries_all { continue }

    for source in Source.all {
      for is_to_old in [false, true] { time_long_copies(filling, source, is_to_old) }
    }
  }
}
