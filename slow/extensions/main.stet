// Extensions that write through raw_slots. A release proves that each leaves the collector sound,
// so slow/release.sh tries them from outside, where they can't be given any hint.

import generations { Collector, Exposed, Value }

fn number_each(edit heap: Collector, access: Exposed) {
  for at, edit slot in heap.raw_slots(access) { slot = Value.int(at) }
}

fn main() {
  var heap = Collector.new()
  table = heap.expose(heap.allocate(heap.declare_type("Table"), 8))
  number_each(edit heap, table)
  Console.print("{heap.collect_young([Value.link(table.object)])}")
}
