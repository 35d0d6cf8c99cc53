import generations { Collector, Object, ObjectType, Report, Value }
import tasks
import ./helpers { links, new_heap }

fn allocate_many(edit heap: Collector, node: ObjectType, count: Size, slots: Size) -> List<Object> {
  List.filled_by(count, _ => heap.allocate(node, slots))
}

// If a full collection looked at each page that the heap ever had, this would run out of steps.
test "full collections are quick after a burst, even if its first and last objects survive" {
  var (heap, node) = new_heap()
  var roots = links([heap.allocate(node, 1)])
  burst = allocate_many(edit heap, node, 20_000, 512)
  survivors = each(0, 2)
  roots.append(links([burst[0], burst[burst.size - 1]].first_items(survivors)))
  expect heap.collect_full(roots).objects_reclaimed == burst.size - survivors

  for _ in 0..20_000 {
    _ = allocate_many(edit heap, node, 10, 3)
    expect heap.collect_full(roots)
      == Report { objects_reclaimed: 10, words_scanned: 2 + 513 * survivors }
  }

  expect burst.count(object => heap.has(object)) == survivors
  _ = allocate_many(edit heap, node, burst.size, 512)
  expect burst.count(object => heap.has(object)) == survivors
}

// What becomes of a burst's objects before they're dropped.
type History = young | old | exposed | lent | written

test "collections are quick in a heap that's small again, whatever it once held" {
  var (heap, node) = new_heap()
  table = heap.allocate(node, 1)
  (count, slots) = each((20_000, 511), (5000, 600))
  burst = allocate_many(edit heap, node, count, slots)
  history = each(History.all)
  if history is not :young { _ = heap.collect_young(links(burst + [table])) }
  for object in burst {
    match history {
      :young | :old => {}
      :exposed => _ = heap.expose(object)
      :lent => heap.return_loan(heap.lend(object))
      :written => heap.write(object, slots - 1, Value.link(heap.allocate(node, 0)))
    }
  }

  roots = links([table, burst[count / 2], burst[count - 1]])
  _ = heap.collect_young(roots)
  _ = heap.collect_full(roots)

  // A test's processor time is counted in steps, so the machine's speed doesn't matter.
  survivors = tasks.isolated(limits: tasks.Limits { cpu: :total(100ms) }, () => {
    var small = copy heap
    for round in 0..600 {
      entry = small.allocate(node, [0, 9, 600][round % 3])
      loan = small.lend(table)
      small.loan_slots(loan)[0] = Value.link(entry)
      small.return_loan(loan)
      _ = small.collect_young(roots)
      _ = small.collect_full(roots)
    }

    small.object_count()
  })

  expect survivors == if history is :written { 6 } else { 4 }
}
