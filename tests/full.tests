import generations { Report, Value }
import ./helpers { collect, links, new_heap, panics }

test "a full collection keeps a reachable cycle, and reclaims one that isn't" {
  var (heap, node) = new_heap()
  objects = [1, 1, 1, 1].map(slot_count => heap.allocate(node, slot_count))
  for at, object in objects { heap.write(object, 0, Value.link(objects[at ^ 1])) }

  roots = [Value.nil(), Value.link(objects[1]), Value.int(2), Value.link(objects[1])]
  expect heap.collect_full(roots) == Report { objects_reclaimed: 2, words_scanned: 4 }
  expect objects.map(object => heap.has(object)) == [true, true, false, false]
}

test "a reclaimed object isn't mistaken for the one that takes its cell" {
  var (heap, node) = new_heap()
  slot_count = each(1, 1000)
  dead = heap.allocate(node, slot_count)
  neighbor = heap.allocate(node, slot_count)
  heap.write(dead, 0, Value.int(1))
  _ = heap.collect_full(links([neighbor]))

  heir = heap.allocate(node, slot_count)
  expect heir != dead and not heap.has(dead) and heap.slots(heir)[0].is_nil()
  expect match each(0..5) {
    0 => panics(heap, (edit scratch) => { _ = scratch.slots(dead) })
    1 => panics(heap, (edit scratch) => scratch.write(dead, 0, Value.nil()))
    2 => panics(heap, (edit scratch) => scratch.write(heir, 0, Value.link(dead)))
    3 => panics(heap, (edit scratch) => { _ = scratch.collect_young(links([dead])) })
    else => panics(heap, (edit scratch) => { _ = scratch.collect_full(links([dead])) })
  }
}

test "a long chain is traced without recursion, and its memory is given back" {
  var (heap, node) = new_heap()
  var head = Value.nil()
  for _ in 0..200_000 {
    object = heap.allocate(node, 1)
    heap.write(object, 0, head)
    head = Value.link(object)
  }

  expect heap.collect_full([head]).objects_reclaimed == 0
  expect heap.collect_full([]).objects_reclaimed == 200_000
  expect heap.object_count() == 0 and heap.reserved_bytes() == 0
}

test "a link to a reclaimed object is refused once a larger one covers its cell" {
  var (heap, node) = new_heap()
  _ = heap.allocate(node, 1)
  dead = heap.allocate(node, 1)
  _ = collect(edit heap, is_full: each(false, true), [])

  // This integer has the bits of the dead object's birth epoch.
  heir = heap.allocate(node, 5)
  for slot in 0..5 { heap.write(heir, slot, Value.int(0)) }
  expect not heap.has(dead)
  expect match each(0..3) {
    0 => panics(heap, (edit scratch) => { _ = scratch.slots(dead) })
    1 => panics(heap, (edit scratch) => scratch.write(dead, 0, Value.link(heir)))
    else => panics(heap, (edit scratch) => scratch.write(heir, 0, Value.link(dead)))
  }
}

test "more objects than one scan takes are all scanned" {
  var (heap, node) = new_heap()
  parents = List.filled_by(20_000, _ => heap.expose(heap.allocate(node, 1)).object)
  for parent in parents { heap.write(parent, 0, Value.link(heap.allocate(node, 0))) }
  expect heap.collect_full(links(parents)) == Report { objects_reclaimed: 0, words_scanned: 60_000 }
}
