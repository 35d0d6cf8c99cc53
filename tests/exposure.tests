import generations { Report, Value }
import ./helpers { collect, links, new_heap, panics }

test "exposing an old object takes effect at once, and lasts" {
  var (heap, node) = new_heap()
  holder = heap.allocate(node, 1)
  cache = heap.allocate(node, each(1, 2000))
  heap.write(holder, 0, Value.link(cache))
  roots = links([holder])
  _ = heap.collect_young(roots)
  expect heap.is_old(cache) and not heap.is_exposed(cache)

  access = heap.expose(cache)
  for _ in 0..4 {
    entry = heap.allocate(node, 0)
    heap.raw_slots(access).fill(Value.link(entry))
    _ = collect(edit heap, is_full: each(false, true), roots)
    expect heap.has(entry) and not heap.is_exposed(entry)
  }
}

test "an exposed object that only the roots hold stays young" {
  var (heap, node) = new_heap()
  buffer = heap.expose(heap.allocate(node, 4)).object
  for _ in 0..3 {
    roots = links([buffer])
    report = collect(edit heap, is_full: each(false, true), roots)
    expect report == Report { objects_reclaimed: 0, words_scanned: 5 } and not heap.is_old(buffer)
  }

  expect heap.collect_young([]) == Report { objects_reclaimed: 1, words_scanned: 0 }
  expect not heap.is_exposed(heap.allocate(node, 4))
}

test "a chain of exposed objects behind an old one is rescanned every time" {
  var (heap, node) = new_heap()
  holder = heap.allocate(node, 1)
  _ = heap.collect_young(links([holder]))
  near = heap.expose(heap.allocate(node, 1))
  far = heap.expose(heap.allocate(node, 1))
  heap.write(holder, 0, Value.link(near.object))
  heap.raw_slots(near)[0] = Value.link(far.object)
  _ = heap.collect_young([])

  for _ in 0..3 {
    leaf = heap.allocate(node, 0)
    heap.raw_slots(far)[0] = Value.link(leaf)
    expect heap.collect_young([]).words_scanned == 2 + 2 + 1
    expect heap.has(leaf)
  }
}

test "an object is rescanned once however often it's exposed, until it's reclaimed" {
  var (heap, node) = new_heap()
  object = heap.allocate(node, 9)
  _ = heap.collect_young(links([object]))
  for _ in 0..3 { _ = heap.expose(object) }
  expect heap.collect_young(links([object])).words_scanned == 10
  expect heap.collect_full([]).objects_reclaimed == 1
  expect heap.collect_young([]).words_scanned == 0
}

test "an extension's dangling link keeps nothing alive" {
  var (heap, node) = new_heap()
  holder = heap.allocate(node, 1)
  slot_count = each(1, 2000)
  dead = heap.allocate(node, slot_count)
  roots = links([holder])
  _ = heap.collect_full(roots)

  // This leaves a dirty card, and the young object may have the dead one's address.
  young = heap.allocate(node, each(slot_count, 5))
  heap.write(holder, 0, Value.link(young))
  access = heap.expose(holder)
  heap.raw_slots(access)[0] = Value.link(dead)
  _ = collect(edit heap, is_full: each(false, true), roots)
  expect heap.object_count() == 1 and heap.is_dangling(heap.slots(holder)[0])
}

test "access that outlives its object doesn't reach the cell's next one" {
  var (heap, node) = new_heap()
  stale = heap.expose(heap.allocate(node, 1))
  _ = heap.collect_young([])
  _ = heap.expose(heap.allocate(node, 1))
  expect panics(heap, (edit scratch) => { scratch.raw_slots(stale)[0] = Value.int(1) })
}

test "access from another collector doesn't reach a protected object" {
  var (heap, node) = new_heap()
  object = heap.allocate(node, 1)
  var other = copy heap
  foreign = other.expose(object)
  expect panics(heap, (edit scratch) => { scratch.raw_slots(foreign)[0] = Value.int(1) })
}

test "an extension's link beyond the heap is ignored, however much there is to scan" {
  var (heap, node) = new_heap()
  access = heap.expose(heap.allocate(node, each(1, 20_000)))
  var other = copy heap
  heap.raw_slots(access).fill(Value.link(other.allocate(node, 600)))
  roots = links([access.object])
  _ = collect(edit heap, is_full: each(false, true), roots)
  expect heap.object_count() == 1 and heap.is_dangling(heap.slots(access.object)[0])
}
