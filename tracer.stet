// Finds the objects that a collection has to keep.

import ./space as spaces { Group, Space, bit_of, group_of, page_of }
import ./value { Value }

internal type Tracer {
  // The objects that have been reached but not yet scanned.
  pending: List<u32> = [],
}

internal fn Tracer.new() -> Tracer { Tracer {} }

// Marks exactly what the roots reach, and returns the number of words that it scanned.
internal fn Tracer.mark_all(edit self, edit space: Space, roots: [Value]) -> Size {
  space.clear_marks()
  @follow(edit space.groups, roots)
  @scan_pending(edit space)
}

fn Tracer.scan_pending(edit self, edit space: Space) -> Size {
  var words_scanned = 0
  while @pending.pop() is some(address) {
    slots = space.pages[page_of(address)].slots(address)
    words_scanned += slots.size + 1
    @follow(edit space.groups, slots)
  }

  words_scanned
}

inline fn Tracer.follow(edit self, edit groups: [Group], slots: [Value]) {
  for slot in slots {
    target = slot.to_object() else continue
    edit group = groups[group_of(target.address)]
    bit = bit_of(target.address)
    if (group.marked & bit) != 0 { continue }

    group.marked |= bit
    @pending.push(target.address)
  }
}
