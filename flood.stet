// Marks a large part of the heap on several threads, a level of the graph at a time.
//
// The objects to scan are a bitmap, so they're read in the order of their addresses. Each worker
// records its links' targets in a bitmap of its own, so it needs no lock and looks up no mark.

import parallel
import ./bitmap { Bitmap, group_size, groups_per_page }
import ./memory { Memory }
import ./scanner
import ./space { Space }

// Each worker's bitmap takes a 128th as much memory as the pages do.
const worker_count = 4

// The workers take stripes of the bitmaps in turn.
const stripe_pages = 64
const stripe_groups = stripe_pages * groups_per_page

// Each level costs a pass over the bitmaps, however few objects it has.
inline fn is_worthwhile(space: Space, objects: Size) -> Bool {
  objects >= 2048 and objects >= space.memory.page_count()
}

// Making the bitmaps takes a while in a huge heap, so it waits until about as long has been spent
// scanning without them.
internal inline fn is_worth_starting(space: Space, objects: Size, words_scanned: Size) -> Bool {
  is_worthwhile(space, objects) and words_scanned >= 64 * space.memory.page_count()
}

type Worker { reached: Bitmap = Bitmap.new(), words_scanned: Size = 0 }

internal data Outcome {
  // The objects that are marked but haven't been scanned.
  remaining: List<u32>,
  words_scanned: Size,
}

// Scans these marked objects, and the small, protected ones that they lead to, for as long as
// that's worthwhile. The caller has to scan the cards of any of these that are large.
internal fn mark_from(edit space: Space, take objects: List<u32>) -> Outcome {
  var level = Bitmap.new(space.memory.page_count()), level_size = objects.size
  for address in take objects { level.add(address) }

  var workers = List.filled(worker_count, Worker {}), remaining = List<u32>()
  while is_worthwhile(space, level_size) {
    workers.parallel_each((number, edit worker) => worker.scan(space, level, number))
    stripes = mark_reached(edit space, workers, edit level)
    level_size = stripes.sum(stripe => stripe.level_size)
    for stripe in stripes { remaining.extend(stripe.set_aside) }
  }

  level.list(0, level.groups.size, edit remaining)
  Outcome { remaining, words_scanned: workers.sum(worker => worker.words_scanned) }
}

simd fn Worker.scan(edit self, space: Space, level: Bitmap, number: Size) {
  @reached.groups.grow_to(level.groups.size, 0)
  var objects = List<u32>()
  for first in number * stripe_groups..level.groups.size by worker_count * stripe_groups {
    objects.clear()
    level.list(first, min(first + stripe_groups, level.groups.size), edit objects)
    words_scanned = scanner.read_links(space.memory, objects, (edit links) => {
      for link in links { @reached.add(link.address()) }
    })

    @words_scanned += words_scanned
  }
}

// Counts the objects that a stripe has in the next level, and lists the large or exposed ones that
// were marked along with them.
type Stripe { level_size: Size = 0, set_aside: List<u32> = [] }

// Marks what the workers have reached, and makes the next level.
fn mark_reached(edit space: Space, workers: [Worker], edit level: Bitmap) -> List<Stripe> {
  var stripes = List.filled(level.groups.size.ceil_div(stripe_groups), Stripe {})
  edit marked = space.marked.groups[..]
  edit next = level.groups[..]
  memory = space.memory
  exposed = space.exposed
  parallel.each_index(stripes.size, number => {
    edit found = next.chunk_up_to(number, stripe_groups)
    mark_stripe(workers, number, edit marked.chunk_up_to(number, stripe_groups), edit found)
    stripes[number] = set_aside(memory, exposed, number, edit found)
  })

  stripes
}

// Leaves the objects that it marks in `found`.
simd fn mark_stripe(workers: [Worker], number: Size, edit marked: [u64], edit found: [u64]) {
  found.fill(0)
  for worker in workers {
    reached = worker.reached.groups[number * stripe_groups..][..found.size]
    for at, edit bits in found { bits |= reached[at] }
  }

  for at, edit marks in marked[..found.size] {
    found[at] &= ~marks
    marks |= found[at]
  }
}

simd fn set_aside(memory: Memory, exposed: Bitmap, number: Size, edit found: [u64]) -> Stripe {
  var stripe = Stripe {}
  for at, edit bits in found {
    group = number * stripe_groups + at
    special = if memory.is_small(group / groups_per_page) { exposed.groups[group] } else { bits }
    bitmap.list_group(group, bits & special, edit stripe.set_aside)
    bits &= ~special
    stripe.level_size += bits.count_ones()
  }

  stripe
}
