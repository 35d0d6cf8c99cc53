import generations { Report, Value }
import ./helpers { collect, links, new_heap }

test "a survivor becomes old, and later young collections skip it" {
  var (heap, node) = new_heap()
  survivor = heap.allocate(node, 9)
  _ = heap.allocate(node, 9)
  expect not heap.is_old(survivor)
  expect heap.collect_young(links([survivor])) == Report { objects_reclaimed: 1, words_scanned: 10 }
  expect heap.is_old(survivor)
  expect heap.collect_young(links([survivor])) == Report { objects_reclaimed: 0, words_scanned: 0 }
}

test "only a full collection reclaims an old object" {
  var (heap, node) = new_heap()
  object = heap.allocate(node, 1)
  _ = heap.collect_young(links([object]))
  _ = heap.collect_young([])
  expect heap.has(object)
  _ = heap.collect_full([])
  expect not heap.has(object)
}

test "a reported write to an old object keeps a young one alive, every time" {
  var (heap, node) = new_heap()
  parent = heap.allocate(node, 2)
  roots = links([parent])
  _ = heap.collect_young(roots)
  for _ in 0..3 {
    child = heap.allocate(node, 0)
    heap.write(parent, 0, Value.link(child))
    heap.write(parent, 1, Value.link(child))
    report = collect(edit heap, is_full: each(false, true), roots)
    expect heap.has(child) and report.words_scanned == 3 + 1
  }
}

test "a write that links nothing young costs no scanning" {
  var (heap, node) = new_heap()
  object = heap.allocate(node, 1)
  _ = heap.collect_young(links([object]))
  heap.write(object, 0, each(Value.nil(), Value.int(1), Value.link(object)))
  expect heap.collect_young([]).words_scanned == 0
}

test "a write to a huge old array costs a scan of just the slots around it" {
  var (heap, node) = new_heap()
  array = heap.allocate(node, 1_000_000)
  _ = heap.collect_young(links([array]))

  (slot, slots_scanned) = each((0, 512), (511, 512), (512, 512), (600_000, 512), (999_999, 64))
  child = heap.allocate(node, 0)
  heap.write(array, slot, Value.link(child))
  expect heap.collect_young([]).words_scanned == slots_scanned + 2
  expect heap.has(child)
}

test "a steady turnover of young objects needs no more memory" {
  var (heap, node) = new_heap()
  var first_peak = 0
  for round in 0..20 {
    for at in 0..2000 { _ = heap.allocate(node, [0, 2, 30, 600][at % 4]) }
    if round == 0 { first_peak = heap.reserved_bytes() }
    expect heap.reserved_bytes() == first_peak
    expect heap.collect_young([]).objects_reclaimed == 2000
  }
}

test "a young collection frees a large object's memory, and keeps an emptied page's" {
  var (heap, node) = new_heap()
  for slot_count in [511, 512] { _ = heap.allocate(node, slot_count) }
  expect heap.reserved_bytes() == 16 * 1024 + 8 * 513
  _ = heap.collect_young([])
  expect heap.reserved_bytes() == 16 * 1024
}
