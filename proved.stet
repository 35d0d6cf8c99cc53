// Laws about several calls, in just the words that the package's users have. Nothing runs these.

import ./generations { Collector, Exposed, Loan, Object, ObjectType, Value }

// Whether both objects are alive, and the holder has a link to the target in this slot.
spec fn has_link(heap: Collector, holder: Object, slot: Size, target: Object) -> Bool {
  heap.contents(target) is not none
    and heap.contents(holder) is some(found)
    and slot < found.slots.size
    and found.slots[slot] == Value.link(target)
}

inline fn collect(edit heap: Collector, is_full: Bool, roots: [Value]) {
  _ = if is_full { heap.collect_full(roots) } else { heap.collect_young(roots) }
}

// An extension's write changes its slot, and nothing else.
pub fn write_unreported(edit heap: Collector, access: Exposed, slot: Size, value: Value) {
  claim heap.has_stored(old heap, access.object, slot, value)
    and heap.has_same_loans(old heap, none)

  heap.raw_slots(access)[slot] = value
}

// An object that an extension links in survives, whatever the ages of the two objects, and however
// many collections follow.
pub fn link_in_and_collect(
  edit heap: Collector,
  holder: Object,
  slot: Size,
  target: Object,
  are_full: [Bool],
) {
  require heap.has(target)
  claim has_link(heap, holder, slot, target)

  access = heap.expose(holder)
  write_unreported(edit heap, access, slot, Value.link(target))
  roots: List<Value> = [Value.link(holder)]
  for is_full in are_full {
    invariant has_link(heap, holder, slot, target)

    collect(edit heap, is_full, roots)
  }
}

// A write through a loan changes just its slot, and never gets through once the loan has been
// returned.
pub fn write_through_loan(edit heap: Collector, loan: Loan, slot: Size, value: Value) {
  claim heap.has_stored(old heap, loan.object, slot, value) and heap.has_same_loans(old heap, none)
  claim not (old heap).has_returned(loan)

  heap.loan_slots(loan)[slot] = value
}

// An object that an extension links in during a loan survives, with no root until the return, and
// with just the lent object as a root after it.
pub fn lend_link_in_and_collect(
  edit heap: Collector,
  holder: Object,
  slot: Size,
  target: Object,
  are_full_during: [Bool],
  are_full_after: [Bool],
) {
  require heap.has(target)
  claim has_link(heap, holder, slot, target)

  loan = heap.lend(holder)
  write_through_loan(edit heap, loan, slot, Value.link(target))
  for is_full in are_full_during {
    invariant heap.is_open(loan) and has_link(heap, holder, slot, target)

    collect(edit heap, is_full, [])
  }

  heap.return_loan(loan)
  roots: List<Value> = [Value.link(holder)]
  for is_full in are_full_after {
    invariant has_link(heap, holder, slot, target)

    collect(edit heap, is_full, roots)
  }
}

// A protected object is protected again by the first collection after its loan, and then the loan
// stays returned when it's lent again.
pub fn lend_twice(edit heap: Collector, object: Object, is_full: Bool) -> (Bool, Loan) {
  require heap.has(object), not heap.is_exposed(object)
  claim not result.0 and not heap.is_open(result.1)

  spec before = heap
  loan = heap.lend(object)
  heap.return_loan(loan)
  prove every other: Object {
    (heap.contents(other) is none) == (before.contents(other) is none)
  }

  prove not heap.needs_exposure(object)
  prove heap.as_survivor(object) is some(found) and not found.is_exposed
  collect(edit heap, is_full, [Value.link(object)])
  was_exposed = heap.is_exposed(object)
  _ = heap.lend(object)
  (was_exposed, loan)
}

// Neither age, exposure nor a cycle keeps an object through a full collection. Only a loan does.
pub fn collect_everything(edit heap: Collector) {
  proved require every loan: Loan { not heap.is_open(loan) }
  claim every object: Object { not heap.has(object) }

  _ = heap.collect_full([])
}

// An old reference isn't taken for a new object, whatever became of its own, until 2^31 - 1
// collections have passed.
pub fn allocate_twice(
  edit heap: Collector,
  object_type: ObjectType,
  slot_counts: (Size, Size),
  roots: [Value],
  are_full: [Bool],
) -> (Object, Object) {
  require are_full.size < (1 << 31) - 1
  claim if succeeds { result.0 != result.1 }

  first = heap.allocate(object_type, slot_counts.0)
  for done, is_full in are_full {
    invariant heap.collections_since(first) == done
      and (done > 0 or heap.contents(first) is not none)

    collect(edit heap, is_full, roots)
  }

  (first, heap.allocate(object_type, slot_counts.1))
}
