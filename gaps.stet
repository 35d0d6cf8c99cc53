// Finds the gaps between a page's objects, from just the bits where objects and gaps start.

import masks
import ./bitmap { group_size, groups_per_page }
import ./layout { page_cells }

// The addresses of some free cells in one page.
internal data Gap { start: Size = 0, end: Size = 0 }

internal inline fn Gap.cells(self) -> Int { @end - @start }

internal inline fn Gap.take_cells(edit self, cells: Size) -> u32 {
  address = u32(@start)
  @start += cells
  address
}

// Returns a bit for each cell from a chosen start up to the next start of any kind. `continues` is
// the last such bit of the group before.
inline fn cells_from(chosen: u64, starts: u64, continues: u64) -> u64 {
  // Adding 1 just after a first cell carries through the cells that follow it.
  carried = ~starts +% ((chosen <<% 1) | continues)
  chosen | (~starts & ~carried)
}

// Widens a page's gaps to take in the objects that weren't reached, and counts their cells.
internal inline fn widen(edit gap_starts: [u64], allocated: [u64], reached: [u64]) -> Size {
  var free_cells = 0, continues: u64 = 0
  for at in 0..groups_per_page {
    used = cells_from(reached[at], allocated[at] | gap_starts[at], continues)
    gap_starts[at] = ~used & ((used <<% 1) | continues | u64(at == 0))
    continues = used >> 63
    free_cells += (~used).count_ones()
  }

  free_cells
}

// Visits a page's gaps from the last to the first.
internal inline fn visit(page: Size, gap_starts: [u64], allocated: [u64], on_gap: fn(Gap)) {
  var firsts = [u64(0); groups_per_page], lasts = [u64(0); groups_per_page], continues: u64 = 0
  for at in 0..groups_per_page {
    free = cells_from(gap_starts[at], allocated[at] | gap_starts[at], continues)
    following = if at + 1 < groups_per_page { allocated[at + 1] } else { 1 }
    firsts[at] = gap_starts[at]
    lasts[at] = free & ((allocated[at] >> 1) | (following <<% 63))
    continues = free >> 63
  }

  var starts = Cells.new(firsts), ends = Cells.new(lasts)
  while starts.occupied != 0 {
    on_gap(Gap { start: page * page_cells + starts.pop(), end: page * page_cells + ends.pop() + 1 })
  }
}

// Some of a page's cells. `occupied` has a bit for each group that isn't empty, so that finding the
// next cell takes no loop, whose end would be mispredicted.
type Cells { groups: [u64; groups_per_page], occupied: u64 }

inline fn Cells.new(groups: [u64; groups_per_page]) -> Cells {
  Cells { groups, occupied: masks.bitmask_x16(at => groups[at] != 0) }
}

// Removes the last cell.
inline fn Cells.pop(edit self) -> Int {
  at = @occupied.bit_width() - 1
  bit = @groups[at].bit_width() - 1
  @groups[at] ^= u64(1) << bit
  @occupied ^= u64(@groups[at] == 0) << at
  at * group_size + bit
}
