// Why a flood's workers and stripes leave nothing out.

part of flood

spec fn stripe_of(address: Int) -> Int { address / (stripe_groups * group_size) }

spec fn has_link(values: [Value], target: Int) -> Bool {
  opaque

  any value in values { value.is_link() and value.address() == target }
}

// Whether a worker has added the targets of its own stripes of a level, below an address.
spec fn Worker.has_scanned_below(
  self,
  before: Worker,
  memory: Memory,
  level: Bitmap,
  number: Int,
  end: Int,
) -> Bool {
  every target: Int {
    @reached.holds(target)
      == (before.reached.holds(target) or any address: Int {
        level.holds(address)
          and address < end
          and stripe_of(address) % worker_count == number
          and has_link(memory.at(address).small_slots(), target)
      })
  }
}

spec fn Worker.has_scanned(
  self,
  before: Worker,
  memory: Memory,
  level: Bitmap,
  number: Int,
) -> Bool {
  opaque

  @has_scanned_below(before, memory, level, number, level.groups.size * group_size)
}

spec fn is_reached(workers: [Worker], address: Int) -> Bool {
  any worker in workers { worker.reached.holds(address) }
}

spec fn is_new_special(space: Space, workers: [Worker], address: Int) -> Bool {
  is_reached(workers, address)
    and not space.marked.holds(address)
    and is_special(space.memory, space.exposed, address)
}

spec fn is_target(memory: Memory, level: Bitmap, target: Int) -> Bool {
  any address: Int {
    level.holds(address) and has_link(memory.at(address).small_slots(), target)
  }
}

proof fn workers_cover_level(space: Space, level: Bitmap, before: [Worker], workers: [Worker]) {
  require workers.size == worker_count, before.size == worker_count
  require every number, worker in workers {
    worker.has_scanned(before[number], space.memory, level, number)
  }

  claim every target: Int {
    is_reached(workers, target)
      == (is_reached(before, target) or is_target(space.memory, level, target))
  }

  prove every address: Int {
    every target: Int {
      if level.holds(address) and has_link(space.memory.at(address).small_slots(), target) {
        workers[stripe_of(address) % worker_count].reached.holds(target)
      }
    }
  }
}

// What one level does.
spec fn has_marked_level(
  before: Space,
  space: Space,
  level: Bitmap,
  next: Bitmap,
  remaining_before: [u32],
  remaining: [u32],
) -> Bool {
  (every address: Int {
    space.marked.holds(address)
      == (before.marked.holds(address) or is_target(space.memory, level, address))
  })
    and (every address: Int {
      next.holds(address)
        == (space.marked.holds(address)
          and not before.marked.holds(address)
          and not is_special(space.memory, space.exposed, address))
    })
    and every address: u32 {
      remaining.count_of(address)
        == remaining_before.count_of(address) + Int(
          space.marked.holds(address)
            and not before.marked.holds(address)
            and is_special(space.memory, space.exposed, address)
        )
    }
}

// Each object that a flood was given or has marked is in the level, or remains, or is done.
spec fn is_under_way(
  space: Space,
  marked_before: Bitmap,
  first: Bitmap,
  level: Bitmap,
  remaining: [u32],
) -> Bool {
  (every address: Int {
    is_new = space.marked.holds(address) and not marked_before.holds(address)
    if first.holds(address) or is_new and not is_special(space.memory, space.exposed, address) {
      level.holds(address) or has_marked_links(space, address)
    } else {
      not level.holds(address)
    }
  })
    and every address: u32 {
      remaining.count_of(address) == Int(
        space.marked.holds(address)
          and not marked_before.holds(address)
          and is_special(space.memory, space.exposed, address)
      )
    }
}

proof fn level_is_done(
  before: Space,
  space: Space,
  marked_before: Bitmap,
  starts: Starts,
  first: Bitmap,
  level: Bitmap,
  next: Bitmap,
  remaining_before: [u32],
  remaining: [u32],
) {
  require space.has_only_new_marks(before), before.can_be_marked()
  require every address: Int {
    if first.holds(address) {
      marked_before.holds(address)
        and not before.exposed.holds(address)
        and before.graph().reaches(starts, address)
    }
  }

  require has_marked_reachable(before, marked_before, starts)
  require is_under_way(before, marked_before, first, level, remaining_before)
  require has_marked_level(before, space, level, next, remaining_before, remaining)
  require identical(space.queued, before.queued)
  claim space.can_be_marked() and has_marked_reachable(space, marked_before, starts)
  claim is_under_way(space, marked_before, first, next, remaining)

  graph.reaches_onward(before.graph(), starts)
  prove every address: Int {
    if is_target(space.memory, level, address) {
      before.has_object_at(address) and before.graph().reaches(starts, address)
    }
  }
}

// These three give a group's bits for is_reached, is_special and the objects that get a mark.
spec fn reached_bits(workers: [Worker], group: Int) -> u64 {
  last = workers.last() else return 0
  reached_bits(workers[..workers.size - 1], group) | (last.reached.groups.get(group) else 0)
}

spec fn special_bits(memory: Memory, exposed: Bitmap, group: Int) -> u64 {
  if memory.has_small(group / groups_per_page) {
    exposed.groups.get(group) else 0
  } else {
    u64.max_value()
  }
}

spec fn new_bits(space: Space, workers: [Worker], group: Int) -> u64 {
  reached_bits(workers, group) & ~(space.marked.groups.get(group) else 0)
}

spec fn has_new_special_bit(space: Space, workers: [Worker], address: Int) -> Bool {
  group = address / group_size
  group < space.marked.groups.size
    and has_bit(
      new_bits(space, workers, group) & special_bits(space.memory, space.exposed, group),
      address % group_size,
    )
}

proof fn reached_bit(workers: [Worker], address: Int) {
  require address >= 0
  claim has_bit(reached_bits(workers, address / group_size), address % group_size)
    == is_reached(workers, address)

  if workers.size > 0 { reached_bit(workers[..workers.size - 1], address) }
}

proof fn bits_agree(space: Space, workers: [Worker]) {
  require space.sizes_agree()
  claim every address in 0..space.marked.groups.size * group_size {
    group = address / group_size
    has_bit(reached_bits(workers, group), address % group_size) == is_reached(workers, address)
      and has_bit(special_bits(space.memory, space.exposed, group), address % group_size)
        == is_special(space.memory, space.exposed, address)
      and has_new_special_bit(space, workers, address) == is_new_special(space, workers, address)
  } by {
    reached_bit(workers, address)
  }
}
