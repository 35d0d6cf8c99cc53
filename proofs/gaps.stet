// Why carries between bits find the same gaps as a walk over the cells would.

part of gaps

// Whether the latest start of any kind, at or before this cell, is a chosen one.
spec fn follows(chosen: [u64], allocated: [u64], gap_starts: [u64], cell: Int) -> Bool {
  decreases cell + 1

  if cell < 0 { return false }
  if is_set(chosen, cell) { return true }
  if is_set(allocated, cell) or is_set(gap_starts, cell) { return false }
  follows(chosen, allocated, gap_starts, cell - 1)
}

// Whether a sweep leaves this as the first cell of a gap.
spec fn starts_gap(reached: [u64], allocated: [u64], gap_starts: [u64], cell: Int) -> Bool {
  not follows(reached, allocated, gap_starts, cell)
    and (cell == 0 or follows(reached, allocated, gap_starts, cell - 1))
}

spec fn ends_gap(gap_starts: [u64], allocated: [u64], cell: Int) -> Bool {
  follows(gap_starts, allocated, gap_starts, cell)
    and (cell == page_cells - 1 or is_set(allocated, cell + 1))
}

// What cells_from gives for one group.
proof fn carries_follow(
  chosen: [u64],
  allocated: [u64],
  gap_starts: [u64],
  at: Int,
  continues: u64,
  cells: u64,
) {
  require 0 <= at < chosen.size, allocated.size == chosen.size, gap_starts.size == chosen.size
  require continues == u64(follows(chosen, allocated, gap_starts, at * group_size - 1))
  require cells == chosen[at] | (~(allocated[at] | gap_starts[at]) & ((cells <<% 1) | continues))
  claim every bit in 0..group_size {
    has_bit(cells, bit) == follows(chosen, allocated, gap_starts, at * group_size + bit)
  }
}

// Only a chosen start begins one.
proof fn run_begins(chosen: [u64], allocated: [u64], gap_starts: [u64], first: Int, last: Int) {
  require first <= last
  require not follows(chosen, allocated, gap_starts, first),
    follows(chosen, allocated, gap_starts, last)
  decreases last - first
  claim any cell in first + 1..last + 1 { is_set(chosen, cell) }

  if not follows(chosen, allocated, gap_starts, last - 1) { return }
  run_begins(chosen, allocated, gap_starts, first, last - 1)
}

proof fn widened(reached: [u64], allocated: [u64], before: [u64], after: [u64]) {
  require after.size == groups_per_page
  require every cell in 0..page_cells {
    is_set(after, cell) == starts_gap(reached, allocated, before, cell)
  }

  claim every survivor: Int {
    every gap: Int {
      if survivor < gap and is_set(reached, survivor) and is_set(after, gap) {
        any cell in survivor + 1..gap + 1 { is_set(allocated, cell) or is_set(before, cell) }
      }
    }
  }

  claim are_separate(after, reached)
  claim every gap in 1..page_cells {
    if is_set(after, gap) {
      any cell in 0..gap { is_set(reached, cell) }
    }
  }

  prove every first: Int {
    every second: Int {
      if first < second and is_set(after, first) and is_set(after, second) {
        any cell in first..second { is_set(reached, cell) }
      }
    }
  } by {
    run_begins(reached, allocated, before, first, second - 1)
  }
}

// The last first cell and the last last cell before a limit are those of the same gap.
proof fn last_gap(gap_starts: [u64], allocated: [u64], limit: Int, start: Int, last: Int) {
  require gap_starts.size == groups_per_page, allocated.size == groups_per_page
  require are_separate(gap_starts, allocated)
  require limit == page_cells or is_set(gap_starts, limit)
  require start < limit, is_set(gap_starts, start)
  require every cell in start + 1..limit { not is_set(gap_starts, cell) }
  require last < limit, ends_gap(gap_starts, allocated, last)
  require every cell in last + 1..limit { not ends_gap(gap_starts, allocated, cell) }
  claim start <= last
  claim every cell in start..last + 1 { not is_set(allocated, cell) }
  claim every cell in start..last { not ends_gap(gap_starts, allocated, cell) }

  if last < start {
    prove every cell in start..limit {
      follows(gap_starts, allocated, gap_starts, cell) and not is_set(allocated, cell)
    }
  }

  prove every cell in start + 1..last + 1 { not is_set(allocated, cell) } by {
    run_begins(gap_starts, allocated, gap_starts, cell, last)
  }
}
