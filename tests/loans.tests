import generations { Collector, Loan, Object, Report, Value }
import ./helpers { collect, links, new_heap, panics }

// Returns a collector with an old, protected cache of 8 slots, and the roots, which are just that.
fn heap_with_cache() -> (Collector, Object, List<Value>) {
  var heap = Collector.new()
  cache = heap.allocate(heap.declare_type("Cache"), 8)
  roots = links([cache])
  _ = heap.collect_young(roots)
  (heap, cache, roots)
}

// Returns the words that each of some young collections scans.
fn scans(edit heap: Collector, roots: [Value], count: Size) -> List<Int> {
  List.filled_by(count, _ => heap.collect_young(roots).words_scanned)
}

// Returns the objects exposed, the rescans, the words and the open loans of the costliest type.
fn top_cost(heap: Collector) -> (Int, Int, Int, Int) {
  cost = heap.exposure_costs()[0]
  (cost.objects_exposed, cost.rescans, cost.words_rescanned, cost.open_loans)
}

fn is_old_and_protected(heap: Collector, object: Object) -> Bool {
  heap.is_old(object) and not heap.is_exposed(object)
}

fn is_refused(heap: Collector, loan: Loan) -> Bool {
  not heap.is_open(loan) and match each(0..3) {
    0 => panics(heap, (edit scratch) => { _ = scratch.loan_slots(loan)[0] })
    1 => panics(heap, (edit scratch) => { scratch.loan_slots(loan)[0] = Value.int(1) })
    else => panics(heap, (edit scratch) => scratch.return_loan(loan))
  }
}

test "lending exposes an object at once, and returning changes no slot" {
  var (heap, cache, roots) = heap_with_cache()
  loan = heap.lend(cache)
  expect heap.is_open(loan) and loan.object == cache
  expect heap.is_exposed(cache) and heap.is_old(cache)

  entry = heap.allocate(heap.declare_type("Entry"), 1)
  heap.loan_slots(loan)[7] = Value.link(entry)
  if each(true, false) { heap.return_loan(loan) }
  expect collect(edit heap, is_full: each(false, true), roots).objects_reclaimed == 0
  expect heap.slots(cache) == List.filled(7, Value.nil()) + links([entry])
}

test "an open loan is a root" {
  var (heap, node) = new_heap()
  x = heap.allocate(node, 1)
  y = heap.allocate(node, 0)
  heap.write(x, 0, Value.link(y))
  loan = heap.lend(x)
  expect collect(edit heap, is_full: each(false, true), [])
    == Report { objects_reclaimed: 0, words_scanned: 3 }
  expect not heap.is_old(x) and heap.is_exposed(x) and heap.is_old(y)

  heap.return_loan(loan)
  expect heap.collect_young([]) == Report { objects_reclaimed: 1, words_scanned: 0 }
  expect not heap.has(x) and not heap.is_open(loan)
  expect panics(heap, (edit scratch) => { _ = scratch.lend(x) })
  expect heap.collect_full([]).objects_reclaimed == 1 and not heap.has(y)
}

test "a returned loan is refused, whatever becomes of its object" {
  var (heap, node) = new_heap()
  object = heap.allocate(node, 1)
  loan = heap.lend(object)
  kept = [loan]
  if each(true, false) { _ = heap.lend(object) }
  heap.return_loan(loan)
  match each(0..4) {
    0 => {}
    1 => _ = heap.lend(object)
    2 => _ = heap.expose(object)
    else => {
      _ = heap.collect_full([])
      _ = heap.lend(heap.allocate(node, 1))
    }
  }

  expect is_refused(heap, kept[0])
}

test "loans are returned in any order, and each keeps just its own object" {
  var (heap, node) = new_heap()
  var open = List.filled_by(4, _ => heap.lend(heap.allocate(node, 1)))
  while not open.is_empty() {
    loan = open.remove(each(0..open.size))
    heap.return_loan(loan)
    expect heap.collect_full([]).objects_reclaimed == 1 and not heap.has(loan.object)
    expect open.all(other => heap.is_open(other))
  }
}

test "a loan from another collector doesn't reach a protected object" {
  var (heap, node) = new_heap()
  object = heap.allocate(node, 1)
  var other = copy heap
  foreign = other.lend(object)
  if each(true, false) { _ = heap.lend(heap.allocate(node, 1)) }
  expect is_refused(heap, foreign)
}

test "protection comes back at the next collection, and the object can count again" {
  var (heap, cache, roots) = heap_with_cache()
  loan = heap.lend(cache)
  entry = heap.allocate(heap.declare_type("Entry"), 1)
  heap.loan_slots(loan)[0] = Value.link(entry)
  heap.return_loan(loan)
  expect heap.is_exposed(cache)
  expect heap.collect_young(roots) == Report { objects_reclaimed: 0, words_scanned: 11 }
  expect is_old_and_protected(heap, cache) and is_old_and_protected(heap, entry)
  expect scans(edit heap, roots, 1) == [0] and top_cost(heap) == (1, 1, 9, 0)

  heap.return_loan(heap.lend(cache))
  expect scans(edit heap, roots, 1) == [9] and top_cost(heap) == (2, 2, 18, 0)
}

test "an object stays exposed until its last loan is returned" {
  var (heap, cache, roots) = heap_with_cache()
  a = heap.lend(cache)
  b = heap.lend(cache)
  heap.return_loan(a)
  if each(true, false) {
    expect is_refused(heap, a)
    return
  }

  heap.loan_slots(b)[0] = Value.int(5)
  expect heap.slots(cache)[0] == Value.int(5) and scans(edit heap, roots, 2) == [9, 9]
  expect heap.is_exposed(cache) and top_cost(heap) == (1, 2, 18, 1)

  heap.return_loan(b)
  expect scans(edit heap, roots, 2) == [9, 0] and top_cost(heap) == (1, 3, 27, 0)

  _ = heap.lend(cache)
  expect is_refused(heap, each(a, b))
}

test "an object that's exposed for life stays exposed, before, during or after a loan" {
  var (heap, cache, roots) = heap_with_cache()
  order = each(0..3)
  if order == 0 { _ = heap.expose(cache) }
  loan = heap.lend(cache)
  if order == 1 { _ = heap.expose(cache) }
  heap.return_loan(loan)
  if order == 2 { _ = heap.expose(cache) }
  expect scans(edit heap, roots, 3) == [9, 9, 9]
  expect heap.is_exposed(cache) and top_cost(heap) == (1, 3, 27, 0)
}

test "an access that was given during a loan works after it" {
  var (heap, cache, roots) = heap_with_cache()
  loan = heap.lend(cache)
  access = heap.expose(cache)
  heap.return_loan(loan)
  _ = scans(edit heap, roots, 3)
  entry = heap.allocate(heap.declare_type("Entry"), 0)
  heap.raw_slots(access)[0] = Value.link(entry)
  expect heap.collect_young(roots).objects_reclaimed == 0 and heap.has(entry)
}

test "an object stays exposed while it links to a reclaimed one" {
  var (heap, cache, roots) = heap_with_cache()
  entry = heap.declare_type("Entry")
  dead = heap.allocate(entry, 1)
  _ = heap.collect_young(roots)

  // Another object may have the dead one's address.
  if each(true, false) { _ = heap.allocate(entry, 1) }
  loan = heap.lend(cache)
  heap.loan_slots(loan)[0] = Value.link(dead)
  heap.return_loan(loan)
  expect scans(edit heap, roots, 2) == [9, 9]
  expect heap.is_exposed(cache) and heap.is_dangling(heap.slots(cache)[0])

  heap.write(cache, 0, Value.nil())
  expect scans(edit heap, roots, 1) == [9] and not heap.is_exposed(cache)
  expect scans(edit heap, roots, 1) == [0]
}

test "what a newly protected object links to becomes old, and is rescanned if it's exposed" {
  var (heap, node) = new_heap()
  p = heap.allocate(node, 1)
  q = heap.allocate(node, 1)
  roots = links([p])
  loan = heap.lend(p)
  access = heap.expose(q)
  heap.loan_slots(loan)[0] = Value.link(q)
  expect scans(edit heap, roots, 1) == [4] and not heap.is_old(p) and not heap.is_old(q)

  heap.return_loan(loan)
  expect collect(edit heap, is_full: each(false, true), roots).words_scanned == 4
  expect is_old_and_protected(heap, p) and heap.is_old(q) and heap.is_exposed(q)

  leaf = heap.allocate(node, 0)
  heap.raw_slots(access)[0] = Value.link(leaf)
  expect heap.collect_young(roots) == Report { objects_reclaimed: 0, words_scanned: 3 }
}

test "an object that's exposed for life isn't taken for a lent one that had its address" {
  var (heap, node) = new_heap()
  heap.return_loan(heap.lend(heap.allocate(node, 1)))
  _ = collect(edit heap, is_full: each(false, true), [])
  heir = heap.expose(heap.allocate(node, 1)).object
  _ = heap.collect_young(links([heir]))
  expect heap.is_exposed(heir)
}

test "a saved copy of a collector keeps its own slots and loans" {
  var (heap, node) = new_heap()
  x = heap.allocate(node, 1)
  loan = heap.lend(x)
  var saved = copy heap
  heap.loan_slots(loan)[0] = Value.int(7)
  heap.return_loan(loan)
  expect saved.is_open(loan) and saved.slots(x) == [Value.nil()]
  expect heap.collect_full([]) == Report { objects_reclaimed: 1, words_scanned: 0 }
  expect saved.collect_full([]) == Report { objects_reclaimed: 0, words_scanned: 2 }
}

test "a dangling link in the last slot of a long object keeps it exposed" {
  var (heap, node) = new_heap()
  dead = heap.allocate(node, 0)
  table = heap.allocate(node, 40_000)
  roots = links([table])
  _ = heap.collect_young(roots)
  loan = heap.lend(table)
  heap.loan_slots(loan)[39_999] = Value.link(dead)
  heap.return_loan(loan)
  expect scans(edit heap, roots, 2) == [40_001, 40_001] and heap.is_exposed(table)

  heap.write(table, 39_999, Value.nil())
  expect scans(edit heap, roots, 1) == [40_001] and not heap.is_exposed(table)
  expect scans(edit heap, roots, 1) == [0] and top_cost(heap) == (1, 3, 120_003, 0)
}

test "a young object that an open loan kept is charged for the scan that protects it" {
  var (heap, node) = new_heap()
  object = heap.allocate(node, 0)
  loan = heap.lend(object)
  expect heap.collect_young([]) == Report { objects_reclaimed: 0, words_scanned: 1 }

  heap.return_loan(loan)
  expect scans(edit heap, links([object]), 1) == [1]
  expect is_old_and_protected(heap, object) and top_cost(heap) == (1, 1, 1, 0)
}
