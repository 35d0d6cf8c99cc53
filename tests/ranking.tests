import generations { Collector, ExposureCost, Report, Value }
import ./helpers { links, new_heap }

test "types are ranked by words rescanned, and ties by the order of declaration" {
  var heap = Collector.new(), roots = List<Value>()
  expect heap.exposure_costs().is_empty()
  for (name, count, slot_count) in [("Pair", 10, 2), ("Table", 1, 99), ("Frame", 3, 9)] {
    object_type = heap.declare_type(name)
    for _ in 0..count {
      roots.push(Value.link(heap.expose(heap.allocate(object_type, slot_count)).object))
    }
  }

  roots.push(Value.link(heap.allocate(heap.declare_type("Never exposed"), 5000)))
  for _ in 0..3 { _ = heap.collect_young(roots) }

  ranking = heap.exposure_costs().map(cost => "{cost.name} {cost.rescans} {cost.words_rescanned}")
  expect ranking == ["Table 2 200", "Pair 20 60", "Frame 6 60"]
}

test "a type isn't charged for scans that protection wouldn't have saved" {
  var (heap, node) = new_heap()
  object = heap.allocate(node, 9)
  for _ in 0..2 { _ = heap.expose(object) }
  _ = heap.collect_young(links([object]))
  _ = heap.collect_full(links([object]))
  free = ExposureCost { object_type: node, name: "Node", objects_exposed: 1 }
  expect heap.exposure_costs() == [free]

  // The charge outlasts the object.
  _ = heap.collect_young(links([object]))
  _ = heap.collect_full([])
  expect heap.exposure_costs() == [ExposureCost { ..free, rescans: 1, words_rescanned: 10 }]
}

test "two types with the same name are ranked separately" {
  var heap = Collector.new()
  (first, second) = (heap.declare_type("Buffer"), heap.declare_type("Buffer"))
  objects = [heap.allocate(first, 1), heap.allocate(second, 3)]
  _ = heap.collect_young(links(objects))
  for object in objects { _ = heap.expose(object) }
  expect heap.collect_young(links(objects)).words_scanned == 6

  ranking = heap.exposure_costs().map(cost => (cost.object_type, cost.words_rescanned))
  expect ranking == [(second, 4), (first, 2)]
}

test "a rescan is charged in full, even after a reported write of a young link" {
  var (heap, node) = new_heap()
  table = heap.allocate(node, 1024)
  _ = heap.collect_young(links([table]))
  _ = heap.expose(table)
  heap.write(table, 600, Value.link(heap.allocate(node, 0)))
  expect heap.collect_young([]) == Report { objects_reclaimed: 0, words_scanned: 1026 }
  expect heap.exposure_costs().map(cost => (cost.rescans, cost.words_rescanned)) == [(1, 1025)]
}

test "each type has its own open loans, which don't change the order" {
  var heap = Collector.new()
  first = heap.allocate(heap.declare_type("First"), 1)
  second = heap.allocate(heap.declare_type("Second"), 1)
  loans = [second, second, first].map(object => heap.lend(object))
  expect open_loans(heap) == ["First: 1 exposed, 1 open", "Second: 1 exposed, 2 open"]

  for loan in loans[1..] { heap.return_loan(loan) }
  _ = heap.collect_full([])
  expect open_loans(heap) == ["First: 1 exposed, 0 open", "Second: 1 exposed, 1 open"]
}

fn open_loans(heap: Collector) -> List<Text> {
  heap.exposure_costs()
    .map(cost => "{cost.name}: {cost.objects_exposed} exposed, {cost.open_loans} open")
}
