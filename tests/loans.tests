import generations { Collector, Loan, Object, Report, Value }
import ./helpers { links, new_heap, panics }

// Returns a collector with an old, protected cache of 8 slots, and the roots, which are just that.
fn heap_with_cache() -> (Collector, Object, List<Value>) {
  var heap = Collector.new()
  cache = heap.allocate(heap.declare_type("Cache"), 8)
  roots = links([cache])
  _ = heap.collect_young(roots)
  (heap, cache, roots)
}

fn collect(edit heap: Collector, is_full: Bool, roots: [Value]) -> Report {
  if is_full { heap.collect_full(roots) } else { heap.collect_young(roots) }
}

fn is_refused(heap: Collector, loan: Loan) -> Bool {
  not heap.is_open(loan) and match each(0..3) {
    0 => panics(heap, (edit scratch) => { _ = scratch.loan_slots(loan)[0] })
    1 => panics(heap, (edit scratch) => { scratch.loan_slots(loan)[0] = Value.int(1) })
    else => panics(heap, (edit scratch) => scratch.return_loan(loan))
  }
}

test "lending exposes an object at once, and returning changes no slot" {
  var (heap, cache, roots) = heap_with_cache()
  loan = heap.lend(cache)
  expect heap.is_open(loan) and loan.object == cache
  expect heap.is_exposed(cache) and heap.is_old(cache)

  entry = heap.allocate(heap.declare_type("Entry"), 1)
  heap.loan_slots(loan)[7] = Value.link(entry)
  if each(true, false) { heap.return_loan(loan) }
  expect collect(edit heap, each(true, false), roots).objects_reclaimed == 0
  expect heap.slots(cache) == List.filled(7, Value.nil()) + links([entry])
}

test "an open loan is a root" {
  var (heap, node) = new_heap()
  x = heap.allocate(node, 1)
  y = heap.allocate(node, 0)
  heap.write(x, 0, Value.link(y))
  loan = heap.lend(x)
  expect collect(edit heap, each(true, false), [])
    == Report { objects_reclaimed: 0, words_scanned: 3 }
  expect not heap.is_old(x) and heap.is_exposed(x) and heap.is_old(y)

  heap.return_loan(loan)
  expect heap.collect_young([]) == Report { objects_reclaimed: 1, words_scanned: 0 }
  expect not heap.has(x) and not heap.is_open(loan)
  expect panics(heap, (edit scratch) => { _ = scratch.lend(x) })
  expect heap.collect_full([]).objects_reclaimed == 1 and not heap.has(y)
}

test "a returned loan is refused, whatever becomes of its object" {
  var (heap, node) = new_heap()
  object = heap.allocate(node, 1)
  loan = heap.lend(object)
  kept = [loan]
  if each(true, false) { _ = heap.lend(object) }
  heap.return_loan(loan)
  match each(0..4) {
    0 => {}
    1 => _ = heap.lend(object)
    2 => _ = heap.expose(object)
    else => {
      _ = heap.collect_full([])
      _ = heap.lend(heap.allocate(node, 1))
    }
  }

  expect is_refused(heap, kept[0])
}

test "loans are returned in any order, and each keeps just its own object" {
  var (heap, node) = new_heap()
  var open = List.filled_by(4, _ => heap.lend(heap.allocate(node, 1)))
  while not open.is_empty() {
    loan = open.remove(each(0..open.size))
    heap.return_loan(loan)
    expect heap.collect_full([]).objects_reclaimed == 1 and not heap.has(loan.object)
    expect open.all(other => heap.is_open(other))
  }
}

test "a loan from another collector doesn't reach a protected object" {
  var (heap, node) = new_heap()
  object = heap.allocate(node, 1)
  var other = copy heap
  foreign = other.lend(object)
  if each(true, false) { _ = heap.lend(heap.allocate(node, 1)) }
  expect is_refused(heap, foreign)
}
