// Finds the gaps between a page's objects, from just the bits where objects and gaps start.

part proofs/gaps

import masks
import ./bitmap { group_size, groups_per_page, is_set }
import ./layout { page_cells }

// The addresses of some free cells in one page.
internal data Gap { start: Size = 0, end: Size = 0 }

internal inline fn Gap.cells(self) -> Int { @end - @start }

internal inline fn Gap.take_cells(edit self, cells: Size) -> u32 {
  address = u32(@start)
  @start += cells
  address
}

// No gap starts at an object, and there's an object between any two gaps.
internal spec fn are_separate(gap_starts: [u64], allocated: [u64]) -> Bool {
  opaque

  (every cell: Int { not (is_set(gap_starts, cell) and is_set(allocated, cell)) })
    and every first: Int {
      every second: Int {
        if first < second and is_set(gap_starts, first) and is_set(gap_starts, second) {
          any cell in first..second { is_set(allocated, cell) }
        }
      }
    }
}

// Whether these are the gaps that a sweep should leave.
internal spec fn are_widened(
  gap_starts: [u64],
  before: [u64],
  allocated: [u64],
  reached: [u64],
) -> Bool {
  are_separate(gap_starts, reached)
    // No gap starts in a survivor, which lasts until the next object or gap that there was.
    and (every survivor: Int {
      every gap: Int {
        if survivor < gap and is_set(reached, survivor) and is_set(gap_starts, gap) {
          any cell in survivor + 1..gap + 1 { is_set(allocated, cell) or is_set(before, cell) }
        }
      }
    })
    // A page with no survivor is one gap.
    and every gap in 1..page_cells {
      if is_set(gap_starts, gap) {
        any cell in 0..gap { is_set(reached, cell) }
      }
    }
}

// Whether these cells of a page start where a gap does, and have no object or other gap in them.
internal spec fn is_gap(gap_starts: [u64], allocated: [u64], start: Int, end: Int) -> Bool {
  0 <= start < end <= page_cells
    and is_set(gap_starts, start)
    and (every cell in start..end { not is_set(allocated, cell) })
    and every cell in start + 1..end { not is_set(gap_starts, cell) }
}

// Returns a bit for each cell from a chosen start up to the next start of any kind. `continues` is
// the last such bit of the group before.
inline fn cells_from(chosen: u64, starts: u64, continues: u64) -> u64 {
  claim if chosen & ~starts == 0 and continues <= 1 {
    result == chosen | (~starts & ((result <<% 1) | continues))
  }

  // Adding 1 just after a first cell carries through the cells that follow it.
  carried = ~starts +% ((chosen <<% 1) | continues)
  chosen | (~starts & ~carried)
}

// Widens a page's gaps to take in the objects that weren't reached, and counts their cells.
internal inline fn widen(edit gap_starts: [u64], allocated: [u64], reached: [u64]) -> Size {
  proved require gap_starts.size == groups_per_page and allocated.size == groups_per_page
  proved require reached.size == groups_per_page
  proved require every cell: Int {
    if is_set(reached, cell) { is_set(allocated, cell) }
  }

  claim are_widened(gap_starts, old gap_starts, allocated, reached)
  claim if result == page_cells {
    every cell: Int { not is_set(reached, cell) }
  }

  spec before = gap_starts
  var free_cells = 0, continues: u64 = 0
  for at in 0..groups_per_page {
    invariant continues == u64(follows(reached, allocated, before, at * group_size - 1))
    invariant every later in at..groups_per_page { gap_starts[later] == before[later] }
    invariant every cell in 0..at * group_size {
      is_set(gap_starts, cell) == starts_gap(reached, allocated, before, cell)
    }

    invariant if free_cells == at * group_size {
      every cell in 0..at * group_size { not is_set(reached, cell) }
    }

    used = cells_from(reached[at], allocated[at] | gap_starts[at], continues)
    proof carries_follow(reached, allocated, before, at, continues, used)
    gap_starts[at] = ~used & ((used <<% 1) | continues | u64(at == 0))
    prove every bit in 0..group_size {
      has_bit(gap_starts[at], bit) == starts_gap(reached, allocated, before, at * group_size + bit)
    }

    prove if (~used).count_ones() == group_size { used == 0 }
    continues = used >> 63
    free_cells += (~used).count_ones()
  }

  proof widened(reached, allocated, before, gap_starts)
  free_cells
}

// Gives a page's gaps, from the last to the first.
type Walk {
  page: Size,
  // The first and the last cell of each gap that's still to come.
  firsts: Cells,
  lasts: Cells,
  // What it was made from, and the cell that the gaps which it has given start at.
  gap_starts: ProofOnly<List<u64>>,
  allocated: ProofOnly<List<u64>>,
  limit: ProofOnly<Int>,
}

spec fn Walk.is_valid(self, page: Int) -> Bool {
  @page == page
    and @gap_starts.size == groups_per_page
    and @allocated.size == groups_per_page
    and are_separate(@gap_starts, @allocated)
    and (@limit == page_cells or is_set(@gap_starts, @limit))
    and @firsts.is_valid()
    and @lasts.is_valid()
    and (every cell: Int {
      @firsts.holds(cell) == (cell < @limit and is_set(@gap_starts, cell))
    })
    and every cell: Int {
      @lasts.holds(cell) == (cell < @limit and ends_gap(@gap_starts, @allocated, cell))
    }
}

inline fn Walk.new(page: Size, gap_starts: [u64], allocated: [u64]) -> Walk {
  proved require gap_starts.size == groups_per_page and allocated.size == groups_per_page
  proved require are_separate(gap_starts, allocated)
  claim result.is_valid(page) and result.limit == page_cells
  claim result.gap_starts == gap_starts and result.allocated == allocated

  var firsts = [u64(0); groups_per_page], lasts = [u64(0); groups_per_page], continues: u64 = 0
  for at in 0..groups_per_page {
    invariant every cell in 0..at * group_size {
      is_set(lasts, cell) == ends_gap(gap_starts, allocated, cell)
    }

    free = cells_from(gap_starts[at], allocated[at] | gap_starts[at], continues)
    proof carries_follow(gap_starts, allocated, gap_starts, at, continues, free)
    following = if at + 1 < groups_per_page { allocated[at + 1] } else { 1 }
    firsts[at] = gap_starts[at]
    lasts[at] = free & ((allocated[at] >> 1) | (following <<% 63))
    prove every bit in 0..group_size {
      has_bit(lasts[at], bit) == ends_gap(gap_starts, allocated, at * group_size + bit)
    }

    continues = free >> 63
  }

  Walk {
    page,
    firsts: Cells.new(firsts),
    lasts: Cells.new(lasts),
    gap_starts: proof_only(gap_starts),
    allocated: proof_only(allocated),
    limit: proof_only(page_cells),
  }
}

inline fn Walk.next(edit self) -> Gap? {
  proved require @is_valid(@page)
  spec first = old @page * page_cells
  claim @is_valid(old @page) and @gap_starts == old @gap_starts and @allocated == old @allocated

  claim if result is some(gap) {
    gap.start == first + @limit
      and gap.end <= first + old @limit
      and is_gap(@gap_starts, @allocated, @limit, gap.end - first)
  }

  if @firsts.occupied == 0 { return none }

  start = @firsts.pop()
  last = @lasts.pop()
  proof last_gap(@gap_starts, @allocated, @limit, start, last)
  @limit = proof_only(start)
  Gap { start: @page * page_cells + start, end: @page * page_cells + last + 1 }
}

// Adds a page's gaps to an empty list, from the last to the first.
internal inline fn list(page: Size, gap_starts: [u64], allocated: [u64], edit gaps: List<Gap>) {
  proved require gap_starts.size == groups_per_page and allocated.size == groups_per_page
  proved require are_separate(gap_starts, allocated) and gaps.is_empty()
  claim every gap in gaps {
    is_gap(gap_starts, allocated, gap.start - page * page_cells, gap.end - page * page_cells)
  }

  claim every second in 0..gaps.size {
    every first in 0..second { gaps[second].end <= gaps[first].start }
  }

  var walk = Walk.new(page, gap_starts, allocated)
  while walk.next() is some(gap) {
    invariant every listed in gaps { listed.start >= page * page_cells + walk.limit }

    gaps.push(gap)
  }
}

// Returns the number of cells in a page's largest gap.
internal inline fn largest(gap_starts: [u64], allocated: [u64]) -> Size {
  proved require gap_starts.size == groups_per_page and allocated.size == groups_per_page
  proved require are_separate(gap_starts, allocated)
  claim if result == page_cells { is_gap(gap_starts, allocated, 0, page_cells) }

  var cells = 0, walk = Walk.new(0, gap_starts, allocated)
  while walk.next() is some(gap) { cells = max(cells, gap.cells()) }

  cells
}

// Some of a page's cells. `occupied` has a bit for each group that isn't empty, so that finding the
// next cell takes no loop, whose end would be mispredicted.
type Cells { groups: [u64; groups_per_page], occupied: u64 }

spec fn Cells.holds(self, cell: Int) -> Bool { is_set(@groups, cell) }

spec fn Cells.is_valid(self) -> Bool {
  @occupied < 1 << groups_per_page
    and every at in 0..groups_per_page { has_bit(@occupied, at) == (@groups[at] != 0) }
}

inline fn Cells.new(groups: [u64; groups_per_page]) -> Cells {
  claim result.is_valid() and result.groups == groups

  Cells { groups, occupied: masks.bitmask_x16(at => groups[at] != 0) }
}

// Removes the last cell.
inline fn Cells.pop(edit self) -> Int {
  proved require @is_valid()
  claim @is_valid() and (old self).holds(result)
  claim every cell: Int { @holds(cell) == (cell != result and (old self).holds(cell)) }
  claim every cell: Int {
    if @holds(cell) { cell < result }
  }

  at = @occupied.bit_width() - 1
  bit = @groups[at].bit_width() - 1
  @groups[at] ^= u64(1) << bit
  @occupied ^= u64(@groups[at] == 0) << at
  at * group_size + bit
}
