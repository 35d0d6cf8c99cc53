// Frees one page's unreached objects, which takes only its part of each bitmap.

import ./bitmap { group_size, groups_per_page, is_set }
import ./gaps
import ./layout { page_cells }

internal data Swept { objects_freed: Size, free_cells: Size, has_young: Bool }

// An object was reached if it's marked, or was queued.
internal spec fn keeps_reached(
  allocated: [u64],
  marked: [u64],
  exposed: [u64],
  queued: [u64],
  old_exposed: [u64],
  old_queued: [u64],
) -> Bool {
  every cell: Int {
    is_set(allocated, cell) == (is_set(marked, cell) or is_set(old_queued, cell))
      and is_set(exposed, cell) == (is_set(old_exposed, cell) and is_set(allocated, cell))
      and not is_set(queued, cell)
  }
}

internal inline fn sweep_groups(
  edit allocated: [u64],
  marked: [u64],
  edit exposed: [u64],
  edit queued: [u64],
  edit gap_starts: [u64],
) -> Swept {
  proved require allocated.size == groups_per_page and marked.size == groups_per_page
  proved require exposed.size == groups_per_page and queued.size == groups_per_page
  proved require gap_starts.size == groups_per_page
  proved require every cell: Int {
    if is_set(marked, cell) or is_set(queued, cell) { is_set(allocated, cell) }
  }

  claim keeps_reached(allocated, marked, exposed, queued, old exposed, old queued)
  claim gaps.are_widened(gap_starts, old gap_starts, old allocated, allocated)
  claim if result.free_cells == page_cells {
    every cell: Int { not is_set(allocated, cell) }
  }

  claim result.has_young == any cell: Int { is_set(allocated, cell) and not is_set(marked, cell) }

  var reached = [u64(0); groups_per_page], objects_freed = 0
  for at in 0..groups_per_page {
    invariant every done in 0..at {
      reached[done] == marked[done] | (old queued)[done]
        and exposed[done] == (old exposed)[done] & reached[done]
        and queued[done] == 0
    }

    invariant every later in at..groups_per_page {
      exposed[later] == (old exposed)[later] and queued[later] == (old queued)[later]
    }

    reached[at] = marked[at] | queued[at]
    objects_freed += (allocated[at] & ~reached[at]).count_ones()
    exposed[at] &= reached[at]
    queued[at] = 0
  }

  prove every cell: Int {
    is_set(reached, cell) == (is_set(marked, cell) or is_set(old queued, cell))
  }

  prove every at in 0..groups_per_page {
    bits = reached[at] & ~marked[at]
    cell = at * group_size + bits.trailing_zeros()
    if bits != 0 { is_set(reached, cell) and not is_set(marked, cell) }
  }

  free_cells = gaps.widen(edit gap_starts, allocated, reached)
  allocated.copy_from(reached)
  Swept { objects_freed, free_cells, has_young: reached[..] != marked }
}
