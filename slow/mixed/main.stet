// Unreported writes in the midst of the collector's own calls. What those calls claim can crowd out
// the proof that a write is sound, which is why so many of their spec functions are opaque.

import generations { Collector, Value }

fn with_exposures() -> Int {
  var heap = Collector.new()
  cache = heap.allocate(heap.declare_type("Cache"), 8)
  roots = [Value.link(cache)]
  _ = heap.collect_young(roots)
  entry = heap.allocate(heap.declare_type("Entry"), 1)
  heap.write(entry, 0, Value.int(42))
  first = heap.expose(cache)
  heap.raw_slots(first)[0] = Value.link(entry)
  _ = heap.collect_young(roots)
  if not heap.has(entry) or heap.is_exposed(entry) { panic("the entry wasn't kept as it was") }

  second = heap.expose(entry)
  heap.raw_slots(second)[0] = Value.int(43)
  heap.collect_young(roots).words_scanned
}

fn with_loans() -> Int {
  var heap = Collector.new()
  cache = heap.allocate(heap.declare_type("Cache"), 8)
  roots = [Value.link(cache)]
  _ = heap.collect_young(roots)
  entry = heap.allocate(heap.declare_type("Entry"), 1)
  heap.write(entry, 0, Value.int(42))
  first = heap.lend(cache)
  heap.loan_slots(first)[0] = Value.link(entry)
  heap.return_loan(first)
  _ = heap.collect_young(roots)
  if not heap.has(entry) or heap.is_exposed(entry) { panic("the entry wasn't kept as it was") }

  second = heap.lend(entry)
  heap.loan_slots(second)[0] = Value.int(43)
  heap.collect_young(roots).words_scanned
}

fn main() { Console.print("{with_exposures()} {with_loans()}") }
