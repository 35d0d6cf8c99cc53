import random

fn set_bit(edit groups: [u64], cell: Int) { groups[cell / 64] |= u64(1) << (cell % 64) }

test "the gaps after a sweep are those that a walk over the page finds" (seed: u32) {
  var rng = random.new(seed), expected = List<Gap>(), start = 0
  var allocated = [u64(0); 16], reached = [u64(0); 16], gap_starts = [u64(0); 16]
  max_cells = each(1, 5, 200, 5000)
  while start < page_cells {
    end = min(start + 1 + rng.below(max_cells), page_cells)
    is_object = rng.chance(0.8)
    if is_object { set_bit(edit allocated, start) } else { set_bit(edit gap_starts, start) }
    if is_object and rng.chance(0.5) {
      set_bit(edit reached, start)
    } else if edit expected.last() is some(gap) and gap.end == start {
      gap.end = end
    } else {
      expected.push(Gap { start, end })
    }

    start = end
  }

  expect widen(edit gap_starts, allocated, reached) == expected.sum(gap => gap.cells())
  var found = List<Gap>()
  list(0, gap_starts, reached, edit found)
  expect largest(gap_starts, reached) == (expected.map(gap => gap.cells()).max() else 0)
  expect found.reversed() == expected
}
