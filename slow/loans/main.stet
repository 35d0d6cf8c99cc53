// The extensions of slow/extensions/main.stet, but with loans. slow/release.sh tries these from
// outside too.

import generations { Collector, Loan, Object, ObjectType, Value }

type Interpreter { heap: Collector, node: ObjectType, tables: List<Loan> }

data NotANumber {}

fn number_each(edit heap: Collector, loan: Loan) {
  for at, edit slot in heap.loan_slots(loan) { slot = Value.int(at) }
}

fn insert_first(edit heap: Collector, loan: Loan, value: Value) {
  edit slots = heap.loan_slots(loan)
  for at in reverse 1..slots.size { slots[at] = slots[at - 1] }
  slots[0] = value
}

fn clear_until_nil(edit heap: Collector, loan: Loan) {
  edit slots = heap.loan_slots(loan)
  var at = 0
  while at < slots.size {
    if slots[at].is_nil() { return }
    slots[at] = Value.nil()
    at += 1
  }
}

// This may fail partway through.
fn negate_each(edit heap: Collector, loan: Loan) {
  for edit slot in heap.loan_slots(loan) {
    slot = Value.int(-(slot.to_int() else fail NotANumber {}))
  }
}

fn move_first(edit heap: Collector, from: Loan, to: Loan) {
  heap.loan_slots(to)[0] = heap.loan_slots(from)[0]
  heap.loan_slots(from)[0] = Value.nil()
}

fn rearrange(edit heap: Collector, loan: Loan, values: [Value]) {
  heap.loan_slots(loan).fill(Value.nil())
  heap.loan_slots(loan)[..values.size].copy_from(values)
  heap.loan_slots(loan).sort_by_int(slot => slot.to_int() else 0)
  swap_pairs(edit heap.loan_slots(loan))
}

fn swap_pairs(edit slots: [Value]) {
  for at in 1..slots.size by 2 { slots.swap(at - 1, at) }
}

fn Interpreter.clear_tables(edit self) {
  for table in @tables {
    for edit slot in @heap.loan_slots(table) { slot = Value.nil() }
  }
}

// The collector's own calls come between these writes.
fn Interpreter.fill_tables(edit self, roots: [Value]) {
  for table in @tables {
    for at in 0..@heap.slots(table.object).size {
      child = Value.link(@heap.allocate(@node, 1))
      @heap.loan_slots(table)[at] = child
    }

    _ = @heap.collect_young(roots)
  }
}

// Each of these loans lasts for one call.
fn copy_to_each(edit heap: Collector, objects: [Object], value: Value) {
  for object in objects {
    loan = heap.lend(object)
    for edit slot in heap.loan_slots(loan) { slot = value }
    heap.return_loan(loan)
  }
}

fn main() {
  var heap = Collector.new()
  node = heap.declare_type("Node")
  tables = List.filled_by(2, _ => heap.lend(heap.allocate(node, 8)))
  roots = tables.map(table => Value.link(table.object))
  number_each(edit heap, tables[0])
  negate_each(edit heap, tables[0])
  insert_first(edit heap, tables[0], roots[1])
  move_first(edit heap, tables[0], tables[1])
  clear_until_nil(edit heap, tables[1])
  rearrange(edit heap, tables[1], roots)
  copy_to_each(edit heap, tables.map(table => table.object), roots[0])

  var interpreter = Interpreter { heap, node, tables }
  interpreter.clear_tables()
  interpreter.fill_tables(roots)
  for table in interpreter.tables { interpreter.heap.return_loan(table) }
  Console.print("{interpreter.heap.collect_full(roots)}")
}
