// Times a small heap that's collected often, after a burst of objects has come and gone. It logs
// the times, and panics if a report is wrong or the burst has slowed the collector down.

import generations { Collector, Object, ObjectType, Report, Value }

const collections = 1000
const objects_per_collection = 10_000
const tries = 5

type Bench { heap: Collector, node: ObjectType, roots: List<Value>, live_words: Size = 2 }

fn Bench.new() -> Bench {
  var heap = Collector.new()
  node = heap.declare_type("Node")
  Bench { roots: [Value.link(heap.allocate(node, 1))], heap, node }
}

fn Bench.time_load(edit self) -> Duration {
  expected = Report { objects_reclaimed: objects_per_collection, words_scanned: @live_words }
  start = Clock.monotonic()
  for _ in 0..collections {
    for _ in 0..objects_per_collection { _ = @heap.allocate(@node, 3) }
    if @heap.collect_full(@roots) != expected { panic("a report is wrong") }
  }

  Clock.monotonic() - start
}

fn Bench.allocate(edit self, count: Size, slot_count: Size) -> List<Object> {
  List.filled_by(count, _ => @heap.allocate(@node, slot_count))
}

fn time_after_burst(count: Size, slot_count: Size, keeps_ends: Bool) {
  var fresh = Bench.new(), bench = Bench.new()
  burst = bench.allocate(count, slot_count)
  kept: List<Object> = if keeps_ends { [burst[0], burst[count - 1]] } else { [] }
  bench.roots.append(kept.map(object => Value.link(object)))
  bench.live_words += kept.size * (slot_count + 1)
  if bench.heap.collect_full(bench.roots).objects_reclaimed != count - kept.size {
    panic("the burst wasn't reclaimed")
  }

  // The machine's speed drifts, so this compares the best of several runs that are made in turn.
  var without = forever, after = forever
  for _ in 0..tries {
    without = min(without, fresh.time_load())
    after = min(after, bench.time_load())
  }

  Log.line(
    "after {count} objects of {slot_count} slots, {kept.size} kept: {after}, against {without}"
  )
  if after > without * 3 {
    panic("the load took over three times as long after the burst")
  }

  _ = bench.allocate(count, slot_count)
  if burst.filter(object => bench.heap.has(object)) != kept { panic("an object came back") }
}

fn main() {
  time_after_burst(200_000, 512, keeps_ends: false)
  time_after_burst(200_000, 512, keeps_ends: true)
  time_after_burst(10_000_000, 3, keeps_ends: false)
}
