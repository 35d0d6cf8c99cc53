// Laws about several calls, in just the words that the package's users have. Nothing runs these.

import ./generations { Collector, Exposed, Loan, Object, ObjectType, Value }

// An extension's write changes its slot, and nothing else.
pub fn write_unreported(edit heap: Collector, access: Exposed, slot: Size, value: Value) {
  claim heap.has_stored(old heap, access.object, slot, value)

  heap.raw_slots(access)[slot] = value
}

// An object that an extension links in survives, whatever the ages of the two objects, and however
// many collections follow.
pub fn link_in_and_collect(
  edit heap: Collector,
  holder: Object,
  slot: Size,
  target: Object,
  are_full: [Bool],
) {
  require heap.has(target)
  claim heap.has(target)
  claim heap.contents(holder) is some(found) and found.slots.get(slot) == Value.link(target)

  access = heap.expose(holder)
  write_unreported(edit heap, access, slot, Value.link(target))
  roots: List<Value> = [Value.link(holder)]
  for is_full in are_full {
    invariant heap.contents(target) is not none
    invariant heap.contents(holder) is some(found)
      and slot < found.slots.size
      and found.slots[slot] == Value.link(target)

    _ = if is_full { heap.collect_full(roots) } else { heap.collect_young(roots) }
  }
}

// Neither age, exposure nor a cycle keeps an object through a full collection. Only a loan does.
pub fn collect_everything(edit heap: Collector) {
  proved require every loan: Loan { not heap.is_open(loan) }
  claim every object: Object { not heap.has(object) }

  _ = heap.collect_full([])
}

// An old reference isn't taken for a new object, whatever became of its own, until 2^31 - 1
// collections have passed.
pub fn allocate_twice(
  edit heap: Collector,
  object_type: ObjectType,
  slot_counts: (Size, Size),
  roots: [Value],
  are_full: [Bool],
) -> (Object, Object) {
  require are_full.size < (1 << 31) - 1
  claim if succeeds { result.0 != result.1 }

  first = heap.allocate(object_type, slot_counts.0)
  for done, is_full in are_full {
    invariant heap.collections_since(first) == done
      and (done > 0 or heap.contents(first) is not none)

    _ = if is_full { heap.collect_full(roots) } else { heap.collect_young(roots) }
  }

  (first, heap.allocate(object_type, slot_counts.1))
}
