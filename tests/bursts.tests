import generations { Collector, Object, ObjectType, Report }
import ./helpers { links, new_heap }

fn allocate_many(edit heap: Collector, node: ObjectType, count: Size, slots: Size) -> List<Object> {
  List.filled_by(count, _ => heap.allocate(node, slots))
}

// If a full collection looked at each page that the heap ever had, this would run out of steps.
test "full collections are quick after a burst, even if its first and last objects survive" {
  var (heap, node) = new_heap()
  var roots = links([heap.allocate(node, 1)])
  burst = allocate_many(edit heap, node, 20_000, 512)
  survivors = each(0, 2)
  roots.append(links([burst[0], burst[burst.size - 1]].first_items(survivors)))
  expect heap.collect_full(roots).objects_reclaimed == burst.size - survivors

  for _ in 0..20_000 {
    _ = allocate_many(edit heap, node, 10, 3)
    expect heap.collect_full(roots)
      == Report { objects_reclaimed: 10, words_scanned: 2 + 513 * survivors }
  }

  expect burst.count(object => heap.has(object)) == survivors
  _ = allocate_many(edit heap, node, burst.size, 512)
  expect burst.count(object => heap.has(object)) == survivors
}
