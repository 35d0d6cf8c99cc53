// Extensions that write through raw_slots in every way that there is. A release proves that each
// leaves the collector sound, so slow/release.sh tries them from outside, where they can't be given
// any hint.

import generations { Collector, Exposed, ObjectType, Value }

type Interpreter { heap: Collector, node: ObjectType, tables: List<Exposed> }

data NotANumber {}

fn number_each(edit heap: Collector, access: Exposed) {
  for at, edit slot in heap.raw_slots(access) { slot = Value.int(at) }
}

fn insert_first(edit heap: Collector, access: Exposed, value: Value) {
  edit slots = heap.raw_slots(access)
  for at in reverse 1..slots.size { slots[at] = slots[at - 1] }
  slots[0] = value
}

fn clear_until_nil(edit heap: Collector, access: Exposed) {
  edit slots = heap.raw_slots(access)
  var at = 0
  while at < slots.size {
    if slots[at].is_nil() { return }
    slots[at] = Value.nil()
    at += 1
  }
}

// This may fail partway through.
fn negate_each(edit heap: Collector, access: Exposed) {
  for edit slot in heap.raw_slots(access) {
    slot = Value.int(-(slot.to_int() else fail NotANumber {}))
  }
}

fn move_first(edit heap: Collector, from: Exposed, to: Exposed) {
  heap.raw_slots(to)[0] = heap.raw_slots(from)[0]
  heap.raw_slots(from)[0] = Value.nil()
}

fn rearrange(edit heap: Collector, access: Exposed, values: [Value]) {
  heap.raw_slots(access).fill(Value.nil())
  heap.raw_slots(access)[..values.size].copy_from(values)
  heap.raw_slots(access).sort_by_int(slot => slot.to_int() else 0)
  swap_pairs(edit heap.raw_slots(access))
}

fn swap_pairs(edit slots: [Value]) {
  for at in 1..slots.size by 2 { slots.swap(at - 1, at) }
}

fn Interpreter.clear_tables(edit self) {
  for table in @tables {
    for edit slot in @heap.raw_slots(table) { slot = Value.nil() }
  }
}

// The collector's own calls come between these writes.
fn Interpreter.fill_tables(edit self, roots: [Value]) {
  for table in @tables {
    for at in 0..@heap.slots(table.object).size {
      child = Value.link(@heap.allocate(@node, 1))
      @heap.raw_slots(table)[at] = child
    }

    _ = @heap.collect_young(roots)
  }
}

fn main() {
  var heap = Collector.new()
  node = heap.declare_type("Node")
  tables = List.filled_by(2, _ => heap.expose(heap.allocate(node, 8)))
  roots = tables.map(table => Value.link(table.object))
  number_each(edit heap, tables[0])
  negate_each(edit heap, tables[0])
  insert_first(edit heap, tables[0], roots[1])
  move_first(edit heap, tables[0], tables[1])
  clear_until_nil(edit heap, tables[1])
  rearrange(edit heap, tables[1], roots)

  var interpreter = Interpreter { heap, node, tables }
  interpreter.clear_tables()
  interpreter.fill_tables(roots)
  Console.print("{interpreter.heap.collect_full(roots)}")
}
