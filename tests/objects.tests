import generations { Collector, Value }
import ./helpers { new_heap, panics }

test "a new object has its type, and nil in every slot" {
  var heap = Collector.new()
  types = [heap.declare_type("Pair"), heap.declare_type("Pair")]
  chosen = types[each(0, 1)]
  slot_count = each(0, 1, 8, 511, 512, 100_000)
  object = heap.allocate(chosen, slot_count)
  expect types[0] != types[1] and heap.type_of(object) == chosen
  expect heap.slots(object) == List.filled(slot_count, Value.nil())
  expect heap.has(object) and heap.object_count() == 1
}

test "a write changes just its slot" {
  var (heap, node) = new_heap()
  first = heap.allocate(node, 3)
  second = heap.allocate(node, 3)
  heap.write(first, 0, Value.int(-7))
  heap.write(first, 2, Value.link(second))
  expect heap.slots(first) == [Value.int(-7), Value.nil(), Value.link(second)]
  expect heap.slots(second).all(slot => slot.is_nil())
}

test "a write past the last slot is refused, even if the cell has room" {
  var (heap, node) = new_heap()
  object = heap.allocate(node, 8)
  expect not panics(heap, (edit scratch) => scratch.write(object, 7, Value.int(1)))
  expect panics(heap, (edit scratch) => scratch.write(object, 8, Value.int(1)))
}

test "a type that this collector never declared is refused" {
  var (heap, node) = new_heap()
  var other = copy heap
  foreign = other.declare_type("Foreign")
  expect not panics(heap, (edit scratch) => {
    _ = scratch.allocate(node, 1) catch _ { return }
  })

  expect panics(heap, (edit scratch) => {
    _ = scratch.allocate(foreign, 1) catch _ { return }
  })
}

fn bytes_reserved_for(slot_counts: [Int]) -> Int {
  var (heap, node) = new_heap()
  for slot_count in slot_counts { _ = heap.allocate(node, slot_count) }
  heap.reserved_bytes()
}

test "objects of up to 7 slots share no page with larger ones, and a page holds only whole ones" {
  expect bytes_reserved_for([0, 7]) == 16_384 and bytes_reserved_for([7, 8]) == 32_768
  expect bytes_reserved_for([407; 5]) == 16_384 and bytes_reserved_for([408; 5]) == 32_768
}
