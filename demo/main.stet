// A toy interpreter with two old extensions, neither of which reports its writes. It runs for a
// while, and then shows which extension's objects would be most worth protecting.

import generations { Collector, Exposed, Object, ObjectType, Value }

const request_count = 1000
const requests_per_collection = 100

// Makes a list of the numbers below `size`, and reports every write.
fn make_list(edit heap: Collector, pair: ObjectType, size: Size) -> Value {
  var list = Value.nil()
  for number in reverse 0..size {
    cell = heap.allocate(pair, 2)
    heap.write(cell, 0, Value.int(number))
    heap.write(cell, 1, list)
    list = Value.link(cell)
  }

  list
}

fn list_size(heap: Collector, list: Value) -> Int {
  var size = 0, rest = list
  while rest.to_object() is some(cell) {
    size += 1
    rest = heap.slots(cell)[1]
  }

  size
}

// The extensions' code. It keeps the latest results, and never tells the collector.
fn remember(edit heap: Collector, store: Exposed, request: Int, answer: Value) {
  edit slots = heap.raw_slots(store)
  slots[request % slots.size] = answer
}

// Stores an object in a global, and hands it to an extension.
fn install(edit heap: Collector, globals: Object, slot: Size, object: Object) -> Exposed {
  heap.write(globals, slot, Value.link(object))
  heap.expose(object)
}

fn main() {
  var heap = Collector.new()
  pair = heap.declare_type("Pair")
  globals = heap.allocate(heap.declare_type("Globals"), 2)
  cache = install(edit heap, globals, 0, heap.allocate(heap.declare_type("Cache"), 64))
  history = install(edit heap, globals, 1, heap.allocate(heap.declare_type("History"), 4))
  roots = [Value.link(globals)]

  var reclaimed = 0
  for request in 1..=request_count {
    answer = make_list(edit heap, pair, 10)
    remember(edit heap, cache, request, answer)
    remember(edit heap, history, request, answer)

    // Between requests, everything that the interpreter needs can be reached from the roots.
    if request % requests_per_collection == 0 {
      reclaimed += heap.collect_young(roots).objects_reclaimed
    }
  }

  Console.print("Young collections reclaimed {reclaimed} objects.")
  Console.print("A full one reclaimed {heap.collect_full(roots).objects_reclaimed} more.")
  cached_pairs = heap.slots(cache.object).sum(list => list_size(heap, list))
  Console.print("The cache still has its {cached_pairs} pairs.")
  for cost in heap.exposure_costs() {
    Console.print(
      "Exposing {cost.name} cost {cost.words_rescanned} words in {cost.rescans} rescans."
    )
  }
}
