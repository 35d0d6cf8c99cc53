import generations { Value }
import tasks
import ./helpers { links, new_heap }

test "a collection needs little memory, however many slots link to one young object" {
  set_time_limit(120s)
  slot_count = 8 << 20
  heap_bytes = 8 * slot_count
  report = tasks.isolated(limits: tasks.Limits { memory: heap_bytes + heap_bytes / 4 }, () => {
    var (heap, node) = new_heap()
    table = heap.allocate(node, slot_count)
    _ = heap.collect_young(links([table]))
    access = heap.expose(table)
    entry = heap.allocate(node, 0)
    heap.raw_slots(access).fill(Value.link(entry))
    heap.collect_young([])
  })

  expect report.objects_reclaimed == 0
}
