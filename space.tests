test "objects of every size keep their own slots, across several pages" {
  var space = Space.new(), objects = List<Object>(), sizes = List<Int>()
  for slot_count in 0..layout.max_small_words + 3 {
    for _ in 0..page_words / (slot_count + 1) + 2 {
      object = space.allocate(0, slot_count)
      space.slots(object.address).fill(Value.int(objects.size))
      objects.push(object)
      sizes.push(slot_count)
    }
  }

  for number, object in objects {
    slots = space.slots(object.address)
    expect space.has(object) and slots.size == sizes[number]
    expect slots.all(slot => slot == Value.int(number))
  }
}

test "a full space refuses only what needs another page" {
  var space = Space.new(max_pages: 1)
  _ = space.allocate(0, 511)
  expect space.allocate(0, each(1, 5000)) fails HeapFull {}
  for _ in 0..3 { _ = space.allocate(0, 511) }
  expect space.allocate(0, 511) fails HeapFull {}
  expect space.object_count == 4
}
