// Times an interpreter that has no extensions. Two objects of each request survive, so later ones
// go into the gaps between them. It logs the time, and panics if a collection reclaims too little
// or the heap grows too large.

import generations { Collector, ObjectType, Value }
import random

const sizes = [1, 2, 2, 2, 2, 3, 3, 4, 6, 9, 16, 40]
const record_count = 2_000_000
const rounds = 500
const requests_per_round = 1000
const objects_per_request = 100
const max_reserved_bytes = 242 << 20

// Makes a chain of objects, and returns a link to the last, which reaches only the one before it.
fn serve(edit heap: Collector, node: ObjectType) -> Value {
  var last = Value.nil()
  for at in 0..objects_per_request {
    object = heap.allocate(node, sizes[at % sizes.size])
    heap.write(object, 0, if at == objects_per_request - 2 { Value.int(at) } else { last })
    last = Value.link(object)
  }

  last
}

fn main() {
  var heap = Collector.new(), rng = random.new(1)
  node = heap.declare_type("Node")
  table = heap.allocate(node, record_count)
  records = List.filled_by(record_count, _ => heap.allocate(node, sizes[rng.below(sizes.size)]))
  for at, record in records { heap.write(table, at, Value.link(record)) }
  roots = [Value.link(table)]
  _ = heap.collect_full(roots)

  start = Clock.monotonic()
  for _ in 0..rounds {
    for _ in 0..requests_per_round {
      response = serve(edit heap, node)
      heap.write(records[rng.below(record_count)], 0, response)
    }

    reclaimed = heap.collect_young(roots).objects_reclaimed
    if reclaimed < requests_per_round * (objects_per_request - 2) { panic("garbage survived") }
  }

  Log.line("{Clock.monotonic() - start}, and {heap.reserved_bytes() >> 20} MiB reserved")
  if heap.reserved_bytes() > max_reserved_bytes { panic("the heap is too large") }
}
