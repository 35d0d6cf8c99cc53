// Marks a large part of the heap on several threads, a level of the graph at a time.
//
// The objects to scan are a bitmap, so they're read in the order of their addresses. Each worker
// records its links' targets in a bitmap of its own, so it needs no lock and looks up no mark.

part proofs/flood

import parallel
import ./bitmap { Bitmap, group_size, groups_per_page }
import ./graph
import ./layout
import ./memory { Memory }
import ./scanner
import ./space { Space }
import ./starts { Starts }
import ./value { Value }

// Each worker's bitmap takes a 128th as much memory as the pages do.
const worker_count = 4

// The workers take stripes of the bitmaps in turn.
const stripe_pages = 64
const stripe_groups = stripe_pages * groups_per_page

// Each level costs a pass over the bitmaps, however few objects it has.
inline fn is_worthwhile(space: Space, objects: Size) -> Bool {
  objects >= 2048 and objects >= space.memory.page_count()
}

// Making the bitmaps takes a while in a huge heap, so it waits until about as long has been spent
// scanning without them.
internal inline fn is_worth_starting(space: Space, objects: Size, words_scanned: Size) -> Bool {
  is_worthwhile(space, objects) and words_scanned >= 64 * space.memory.page_count()
}

type Worker { reached: Bitmap = Bitmap.new(), words_scanned: Size = 0 }

internal data Outcome {
  // The objects that are marked but haven't been scanned.
  remaining: List<u32>,
  words_scanned: Size,
}

// Whether all the marks that are new are on objects that can be reached, and none was cleared.
internal spec fn has_marked_reachable(space: Space, before: Bitmap, starts: Starts) -> Bool {
  before.is_within(space.marked) and every address: Int {
    if space.marked.holds(address) and not before.holds(address) {
      space.graph().reaches(starts, address)
    }
  }
}

internal spec fn has_marked_links(space: Space, address: Int) -> Bool {
  every value in space.memory.at(address).small_slots() {
    if value.is_link() { space.marked.holds(value.address()) }
  }
}

// Whether an object is large or exposed, so that a flood leaves it to its caller.
internal spec fn is_special(memory: Memory, exposed: Bitmap, address: Int) -> Bool {
  exposed.holds(address) or not memory.has_small(address / layout.page_cells)
}

// Whether each object that a flood was given or has marked either remains, or needs no more
// scanning.
internal spec fn leaves_only(
  space: Space,
  marked_before: Bitmap,
  objects: [u32],
  remaining: [u32],
) -> Bool {
  (every address: u32 {
    is_new = space.marked.holds(address) and not marked_before.holds(address)
    if remaining.has(address) {
      is_new or objects.has(address)
    } else {
      (not is_new or not is_special(space.memory, space.exposed, address))
        and (not (is_new or objects.has(address)) or has_marked_links(space, address))
    }
  })
    and every address: u32 {
      if space.exposed.holds(address) { remaining.count_of(address) <= 1 }
    }
}

// Scans these marked objects, and the small, protected ones that they lead to, for as long as
// that's worthwhile. The caller has to scan the cards of any of these that are large.
internal fn mark_from(
  edit space: Space,
  take objects: List<u32>,
  starts: ProofOnly<Starts>,
) -> Outcome {
  proved require space.can_be_marked()
  proved require every address in objects {
    space.marked.holds(address)
      and not space.exposed.holds(address)
      and space.graph().reaches(starts, address)
  }

  claim space.can_be_marked() and has_marked_reachable(space, old space.marked, starts)
  claim leaves_only(space, old space.marked, objects, result.remaining)

  var level = Bitmap.new(space.memory.page_count()), level_size = objects.size
  for at, address in take objects {
    invariant every other: Int {
      level.holds(other) == any listed in (old objects)[..at] { listed == other }
    }

    level.add(address)
  }

  spec first = level
  var workers = List.filled(worker_count, Worker {}), remaining = List<u32>()
  while is_worthwhile(space, level_size) {
    // The workers' bitmaps are never cleared, which is safe since all that's in them is marked.
    invariant every worker in workers { worker.reached.is_within(space.marked) }
    invariant is_under_way(space, old space.marked, first, level, remaining)

    spec (before, level_before, remaining_before) = (space, level, remaining)
    level_size = mark_level(edit space, edit workers, edit level, edit remaining)
    proof level_is_done(
      before,
      space,
      old space.marked,
      starts,
      first,
      level_before,
      level,
      remaining_before,
      remaining,
    )
  }

  level.list(0, level.groups.size, edit remaining)
  Outcome { remaining, words_scanned: workers.sum(worker => worker.words_scanned) }
}

// Marks what a level links to. The large or exposed objects are added to `remaining`, and the
// others become the next level. Returns that level's size.
inline fn mark_level(
  edit space: Space,
  edit workers: [Worker],
  edit level: Bitmap,
  edit remaining: List<u32>,
) -> Size {
  proved require space.can_be_marked() and workers.size == worker_count
  proved require level.groups.size == space.marked.groups.size
  proved require every address: Int {
    if level.holds(address) {
      space.has_object_at(address) and not space.exposed.holds(address)
    }
  }

  proved require every worker in workers { worker.reached.is_within(space.marked) }
  claim every worker in workers { worker.reached.is_within(space.marked) }
  claim has_marked_level(old space, space, old level, level, old remaining, remaining)

  workers.parallel_each((number, edit worker) => {
    invariant every done in 0..number {
      workers[done].has_scanned((old workers)[done], space.memory, level, done)
    }

    worker.scan(space, level, number)
  })

  proof workers_cover_level(space, level, old workers, workers)
  stripes = mark_reached(edit space, workers, edit level)
  for at, stripe in stripes {
    invariant every address: u32 {
      remaining.count_of(address)
        == (old remaining).count_of(address)
          + Int(stripe_of(address) < at and is_new_special(old space, workers, address))
    }

    remaining.extend(stripe.special)
  }

  stripes.sum(stripe => stripe.level_size)
}

simd fn Worker.scan(edit self, space: Space, level: Bitmap, number: Size) {
  proved require space.sizes_agree() and space.objects_fit() and number < worker_count
  proved require every address: Int {
    if level.holds(address) { space.has_object_at(address) }
  }

  claim @has_scanned(old self, space.memory, level, number)

  @reached.groups.grow_to(level.groups.size, 0)
  var objects = List<u32>()
  for first in number * stripe_groups..level.groups.size by worker_count * stripe_groups {
    invariant @has_scanned_below(old self, space.memory, level, number, first * group_size)

    objects.clear()
    level.list(first, min(first + stripe_groups, level.groups.size), edit objects)
    prove first / stripe_groups % worker_count == number and first % stripe_groups == 0
    prove every address in objects {
      level.holds(address) and stripe_of(address) == first / stripe_groups
    }

    prove every address in first * group_size..(first + worker_count * stripe_groups) * group_size {
      if level.holds(address) and stripe_of(address) % worker_count == number {
        objects.has(u32(address))
      }
    }

    @scan_objects(space.memory, objects)
  }
}

inline fn Worker.scan_objects(edit self, memory: Memory, objects: [u32]) {
  proved require scanner.can_scan(memory, objects, [])
  claim every target: Int {
    @reached.holds(target)
      == ((old @reached).holds(target)
        or any address in objects { has_link(memory.at(address).small_slots(), target) })
  }

  var reader = scanner.Reader.new(memory, objects)
  while reader.done < objects.size {
    invariant every target: Int {
      @reached.holds(target)
        == ((old @reached).holds(target) or any address in objects[..reader.done] {
          has_link(memory.at(address).small_slots(), target)
        })
    }

    count = reader.read_links(memory, objects)
    @add_targets(reader.links[..count])
  }

  @words_scanned += reader.words_scanned
}

inline fn Worker.add_targets(edit self, links: [Value]) {
  claim every target: Int {
    @reached.holds(target)
      == ((old @reached).holds(target) or any link in links { link.address() == target })
  }

  for link in links { @reached.add(link.address()) }
}

// Counts the objects that a stripe has in the next level, and lists the large or exposed ones that
// were marked along with them.
type Stripe { level_size: Size = 0, special: List<u32> = [] }

// Marks what the workers have reached, and makes the next level.
fn mark_reached(edit space: Space, workers: [Worker], edit level: Bitmap) -> List<Stripe> {
  proved require space.sizes_agree() and level.groups.size == space.marked.groups.size
  proved require every address: Int {
    if is_reached(workers, address) { space.has_object_at(address) }
  }

  claim result.size == level.groups.size.ceil_div(stripe_groups)
  claim every address: Int {
    space.marked.holds(address)
      == ((old space.marked).holds(address) or is_reached(workers, address))
  }

  claim every address: Int {
    level.holds(address)
      == (is_reached(workers, address)
        and not (old space.marked).holds(address)
        and not is_special(space.memory, space.exposed, address))
  }

  claim every number, stripe in result {
    every address: u32 {
      stripe.special.count_of(address)
        == Int(stripe_of(address) == number and is_new_special(old space, workers, address))
    }
  }

  spec before = space
  var stripes = List.filled(level.groups.size.ceil_div(stripe_groups), Stripe {})
  edit marked = space.marked.groups[..]
  edit next = level.groups[..]
  memory = space.memory
  exposed = space.exposed
  parallel.each_index(stripes.size, number => {
    invariant every group in 0..marked.size {
      if group / stripe_groups < number {
        marked[group] == before.marked.groups[group] | reached_bits(workers, group)
          and next[group]
            == new_bits(before, workers, group) & ~special_bits(memory, exposed, group)
      } else {
        marked[group] == before.marked.groups[group]
      }
    }

    invariant every done in 0..number {
      every address: u32 {
        stripes[done].special.count_of(address)
          == Int(stripe_of(address) == done and has_new_special_bit(before, workers, address))
      }
    }

    edit found = next.chunk_up_to(number, stripe_groups)
    mark_stripe(workers, number, edit marked.chunk_up_to(number, stripe_groups), edit found)
    stripes[number] = take_special(memory, exposed, number, edit found)
  })

  proof bits_agree(before, workers)
  stripes
}

// Leaves the objects that it marks in `found`.
simd fn mark_stripe(workers: [Worker], number: Size, edit marked: [u64], edit found: [u64]) {
  proved require marked.size == found.size
  claim every at in 0..found.size {
    bits = reached_bits(workers, number * stripe_groups + at)
    marked[at] == (old marked)[at] | bits and found[at] == bits & ~(old marked)[at]
  }

  found.fill(0)
  for done, worker in workers {
    invariant every at in 0..found.size {
      found[at] == reached_bits(workers[..done], number * stripe_groups + at)
    }

    reached = worker.reached.groups[number * stripe_groups..][..found.size]
    for at, edit bits in found { bits |= reached[at] }
  }

  for at, edit marks in marked[..found.size] {
    found[at] &= ~marks
    marks |= found[at]
  }
}

// Moves the large or exposed objects out of `found`, which leaves a stripe of the next level.
simd fn take_special(memory: Memory, exposed: Bitmap, number: Size, edit found: [u64]) -> Stripe {
  spec first = number * stripe_groups
  claim every at in 0..found.size {
    found[at] == (old found)[at] & ~special_bits(memory, exposed, first + at)
  }

  claim every address: u32 {
    group = address / group_size
    result.special.count_of(address) == Int(
      first <= group < first + found.size
        and has_bit(
          (old found)[group - first] & special_bits(memory, exposed, group),
          address % group_size,
        )
    )
  }

  var stripe = Stripe {}
  for at, edit bits in found {
    invariant every address: u32 {
      group = address / group_size
      stripe.special.count_of(address) == Int(
        first <= group < first + at
          and has_bit(
            (old found)[group - first] & special_bits(memory, exposed, group),
            address % group_size,
          )
      )
    }

    group = number * stripe_groups + at
    special = if memory.is_small(group / groups_per_page) { exposed.groups[group] } else { bits }
    prove bits & special == bits & special_bits(memory, exposed, group)
      and bits & ~special == bits & ~special_bits(memory, exposed, group)
    bitmap.list_group(group, bits & special, edit stripe.special)
    bits &= ~special
    stripe.level_size += bits.count_ones()
  }

  stripe
}
