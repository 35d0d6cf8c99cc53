import generations { Collector, Object, ObjectType, Report, Value }
import ./helpers { links, new_heap, panics }

fn ints(numbers: [Int]) -> List<Value> { numbers.map(number => Value.int(number)) }

fn allocate_with(edit heap: Collector, node: ObjectType, values: [Value]) -> Object {
  object = heap.allocate(node, values.size)
  for slot, value in values { heap.write(object, slot, value) }
  object
}

test "a copy fills just its run, and copies links as links" {
  var (heap, node) = new_heap()
  x = heap.allocate(node, 0)
  values: List<Value> = [Value.int(1), Value.nil(), Value.link(x), Value.int(4)]
  a = allocate_with(edit heap, node, values)
  b = allocate_with(edit heap, node, ints([9; 6]))
  heap.copy_slots(a, 0, b, 1, 4)
  expect heap.slots(b) == ints([9]) + values + ints([9]) and heap.slots(a) == values
  expect heap.collect_young(links([b])) == Report { objects_reclaimed: 1, words_scanned: 8 }
  expect not heap.has(a)
}

test "runs may overlap in either direction" {
  var (heap, node) = new_heap()
  object = allocate_with(edit heap, node, ints([1, 2, 3, 4, 5]))
  heap.copy_slots(object, 0, object, 1, 4)
  expect heap.slots(object) == ints([1, 1, 2, 3, 4])
  heap.copy_slots(object, 2, object, 0, 3)
  expect heap.slots(object) == ints([2, 3, 4, 3, 4])
  heap.copy_slots(object, 0, object, 0, 5)
  expect heap.slots(object) == ints([2, 3, 4, 3, 4])
}

test "a copy works between any two objects, small or large, in one page or two" {
  var (heap, node) = new_heap()
  sizes = [5, 511, 511, 511, 511, 6, 512, 1100]
  objects = List.filled_by(
    sizes.size,
    at => allocate_with(
      edit heap,
      node,
      List.filled_by(sizes[at], slot => Value.int(10 * slot + at)),
    ),
  )

  var expected = objects.map(object => heap.slots(object).list())
  (from, to) = (each(0..sizes.size), each(0..sizes.size))
  count = min(sizes[from], sizes[to]) - 2
  heap.copy_slots(objects[from], 1, objects[to], sizes[to] - count, count)
  expected[to] = expected[to][..sizes[to] - count] + expected[from][1..1 + count]
  expect objects.map(object => heap.slots(object).list()) == expected
}

test "an empty run may start just past the last slot" {
  var (heap, node) = new_heap()
  a = allocate_with(edit heap, node, ints([1, 2, 3]))
  b = allocate_with(edit heap, node, ints([4, 5, 6]))
  empty = heap.allocate(node, 0)
  large = heap.allocate(node, 1024)
  if each(false, true) { _ = heap.collect_young(links([a, b, empty, large])) }
  heap.copy_slots(a, 3, b, 3, 0)
  heap.copy_slots(empty, 0, empty, 0, 0)
  heap.copy_slots(large, 1024, large, 1024, 0)
  expect heap.slots(a) == ints([1, 2, 3]) and heap.slots(b) == ints([4, 5, 6])
  expect heap.slots(empty).is_empty()
}

test "a run that doesn't fit is refused, even if it's empty" {
  var (heap, node) = new_heap()
  a = heap.allocate(node, 3)
  b = heap.allocate(node, 3)
  (count, from, to) = each((0, 4, 0), (0, 0, 4), (2, 2, 0), (2, 0, 2), (1 << 56, 1 << 56, 1 << 56))
  expect panics(heap, (edit scratch) => scratch.copy_slots(a, from, b, to, count))
}

test "a reclaimed object is refused, even if another has its address" {
  var (heap, node) = new_heap()
  live = heap.allocate(node, 3)
  slot_count = each(3, 600)
  gone = heap.allocate(node, slot_count)
  _ = heap.collect_young(links([live]))
  if each(false, true) { _ = heap.allocate(node, slot_count) }
  (source, destination) = each((gone, live), (live, gone), (gone, gone))
  expect panics(heap, (edit scratch) => scratch.copy_slots(source, 0, destination, 0, 0))
}

test "a copy needs no loan or access, and leaves protection, loans and the ranking alone" {
  var (heap, node) = new_heap()
  a = allocate_with(edit heap, node, ints([1, 2, 3]))
  b = heap.allocate(node, 3)
  c = heap.allocate(node, 3)
  roots = links([a, b, c])
  _ = heap.collect_young(roots)
  loan = heap.lend(a)
  heap.loan_slots(loan)[0] = Value.int(7)
  access = heap.expose(b)
  ranking = heap.exposure_costs()

  heap.copy_slots(a, 0, b, 0, 3)
  heap.copy_slots(b, 0, c, 0, 3)
  expect heap.raw_slots(access) == ints([7, 2, 3]) and heap.slots(c) == ints([7, 2, 3])
  expect heap.is_old(c) and not heap.is_exposed(c)
  expect heap.is_open(loan) and heap.exposure_costs() == ranking
  expect heap.collect_young(roots).words_scanned == 8
}

test "shifting links to old objects costs no scanning" {
  var (heap, node) = new_heap()
  entries = List.filled_by(1500, _ => heap.allocate(node, 0))
  table = allocate_with(edit heap, node, links(entries))
  roots = links([table])
  _ = heap.collect_young(roots)
  heap.copy_slots(table, 1, table, 0, 1499)
  expect heap.collect_young(roots) == Report { objects_reclaimed: 0, words_scanned: 0 }
  expect heap.collect_full(roots) == Report { objects_reclaimed: 1, words_scanned: 3000 }
  expect not heap.has(entries[0])
}

test "a young link that's copied to an old table costs a scan of just the stretch that it lands in" {
  var (heap, node) = new_heap()
  table = heap.allocate(node, 1500)
  _ = heap.collect_young(links([table]))

  (slot, slots_scanned) =
    each((100, 512), (511, 512), (512, 512), (1023, 512), (1024, 476), (1399, 476))
  child = heap.allocate(node, 0)
  source = heap.allocate(node, 1300)
  heap.write(source, slot - 100, Value.link(child))
  heap.copy_slots(source, 0, table, 100, 1300)
  expect heap.collect_young([]) == Report { objects_reclaimed: 1, words_scanned: slots_scanned + 2 }
  expect heap.has(child)
}

test "a young link survives being shifted out of the stretch that it was written to" {
  var (heap, node) = new_heap()
  table = heap.allocate(node, 1024)
  _ = heap.collect_young(links([table]))

  (from, to) = each((0, 1), (1, 0))
  child = heap.allocate(node, 0)
  heap.write(table, 511 + from, Value.link(child))
  heap.copy_slots(table, from, table, to, 1023)
  expect heap.collect_young([]) == Report { objects_reclaimed: 0, words_scanned: 2 * 513 + 1 }
}

test "a long shift among integers costs a scan of just the stretches that a young link was in" {
  var (heap, node) = new_heap()
  table = allocate_with(edit heap, node, List.filled_by(100_000, slot => Value.int(slot)))
  _ = heap.collect_young(links([table]))

  link = Value.link(heap.allocate(node, 0))
  heap.write(table, 51_199, link)
  heap.copy_slots(table, 0, table, 1, 99_999)
  expect heap.slots(table)[..2] == ints([0, 0]) and heap.slots(table)[51_200] == link
  expect heap.slots(table)[99_999] == Value.int(99_998)
  expect heap.collect_young([]) == Report { objects_reclaimed: 0, words_scanned: 1027 }
}

// Returns an exposed object that holds 1, a link to a reclaimed object, and a link to itself.
fn allocate_with_dangling_link(edit heap: Collector, node: ObjectType) -> Object {
  gone = heap.allocate(node, 0)
  _ = heap.collect_young([])
  if each(false, true) { _ = heap.allocate(node, 0) }
  access = heap.expose(heap.allocate(node, 3))
  heap.raw_slots(access).copy_from([Value.int(1), Value.link(gone), Value.link(access.object)])
  access.object
}

test "a protected object can't be given a link to a reclaimed one, but can have the slots beside it" {
  var (heap, node) = new_heap()
  source = allocate_with_dangling_link(edit heap, node)
  destination = heap.allocate(node, 3)
  if each(false, true) { _ = heap.collect_young(links([source, destination])) }
  (first, count) = each((0, 2), (1, 1), (1, 2))
  expect panics(heap, (edit scratch) => scratch.copy_slots(source, first, destination, 0, count))

  heap.copy_slots(source, 0, destination, 0, 1)
  heap.copy_slots(source, 1, destination, 1, 0)
  heap.copy_slots(source, 2, destination, 1, 1)
  expect heap.slots(destination) == [Value.int(1), Value.link(source), Value.nil()]
}

test "an exposed object can be given a link to a reclaimed one, which collections ignore" {
  var (heap, node) = new_heap()
  source = allocate_with_dangling_link(edit heap, node)
  dangling = heap.slots(source)[1]
  destination = heap.allocate(node, 1)
  heap.return_loan(heap.lend(destination))
  heap.copy_slots(source, 1, source, 0, 2)
  heap.copy_slots(source, 0, destination, 0, 1)
  _ = heap.collect_full(links([destination]))
  expect heap.slots(destination) == [dangling] and heap.is_exposed(destination)
  expect heap.object_count() == 1
}

test "a dangling link that was stored through a loan can be copied only to another lent object" {
  var (heap, node) = new_heap()
  gone = Value.link(heap.allocate(node, 0))
  _ = heap.collect_young([])
  (x, y, z) = (heap.allocate(node, 2), heap.allocate(node, 2), heap.allocate(node, 2))
  loan = heap.lend(x)
  heap.loan_slots(loan).copy_from([Value.int(5), gone])
  expect panics(heap, (edit scratch) => scratch.copy_slots(x, 0, y, 0, 2))

  heap.copy_slots(x, 0, y, 0, 1)
  expect heap.slots(y) == [Value.int(5), Value.nil()]

  _ = heap.lend(z)
  heap.copy_slots(x, 0, z, 0, 2)
  expect heap.slots(z) == [Value.int(5), gone] and heap.is_dangling(gone)
}

test "a young or dangling link is found anywhere in a long run" {
  var (heap, node) = new_heap()
  gone = heap.allocate(node, 0)
  table = heap.allocate(node, 150)
  _ = heap.collect_young(links([table]))
  access = heap.expose(heap.allocate(node, 150))
  for at, edit slot in heap.raw_slots(access) {
    slot = [Value.nil(), Value.int(-at), Value.link(table)][at % 3]
  }

  heap.copy_slots(access.object, 0, table, 0, 150)
  at = each(0..150)
  heap.raw_slots(access)[at] = Value.link(gone)
  expect panics(heap, (edit scratch) => scratch.copy_slots(access.object, 0, table, 0, 150))

  child = heap.allocate(node, 0)
  heap.raw_slots(access)[at] = Value.link(child)
  heap.copy_slots(access.object, 0, table, 0, 150)
  _ = heap.collect_young([])
  expect heap.has(child)
}

// The run is long enough to be checked in several parts, and most of its links are to neighbors.
test "a young or dangling link is found among links to one page, in any part of a long run" {
  var (heap, node) = new_heap()
  count = 70_000
  (first, at) = (each(0, 5), each(5, 63, 64, 100, 32_767, 32_768, 32_773, 69_999))
  targets = List.filled_by(count, _ => heap.allocate(node, 0))
  source = allocate_with(edit heap, node, links(targets))
  table = heap.allocate(node, count + 300)
  heap.write(source, at, Value.nil())
  _ = heap.collect_young(links([source, table]))

  // This link differs from the ones beside it only in its cell.
  loan = heap.lend(source)
  heap.loan_slots(loan)[at] = Value.link(targets[at])
  expect panics(
    heap,
    (edit scratch) => scratch.copy_slots(source, first, table, 300, count - first),
  )

  child = heap.allocate(node, 0)
  heap.loan_slots(loan)[at] = Value.link(child)
  heap.copy_slots(source, first, table, 300, count - first)
  heap.loan_slots(loan)[at] = Value.nil()
  stretch = min(512, count + 300 - (300 + at - first) / 512 * 512)
  expect heap.collect_young([]).words_scanned == (count + 1) + (stretch + 1) + 1
  expect heap.has(child)
}

test "a run of links to neighbors is refused once they're reclaimed, and kept if they're young" {
  var (heap, node) = new_heap()
  table = heap.allocate(node, 128)
  access = heap.expose(heap.allocate(node, 128))
  gone = List.filled_by(128, _ => heap.allocate(node, 0))
  _ = heap.collect_young(links([table, access.object]))

  heirs = List.filled_by(128, _ => heap.allocate(node, 0))
  heap.raw_slots(access).copy_from(links(gone))
  expect panics(heap, (edit scratch) => scratch.copy_slots(access.object, 0, table, 0, 128))

  heap.raw_slots(access).copy_from(links(heirs))
  heap.copy_slots(access.object, 0, table, 0, 128)
  _ = heap.collect_young([])
  expect heirs.all(heir => heap.has(heir))
}
