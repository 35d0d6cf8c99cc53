// Tests a run's values a block at a time, with no branch for each. A mix of links and integers
// would otherwise cost a mispredicted branch for every other value.
//
// A run is some whole blocks and then a tail, which its reader takes a value at a time.

import masks
import ./layout { page_cells }
import ./value { Value }

// A block has a value for each bit of a mask.
internal const block_size = 64

// The bits of a link that say where its object is in its page.
const cell_bits = u64(page_cells - 1) << 32

// Where the values that are too few for another block begin.
internal inline fn tail_start(values: [Value]) -> Size { values.size - values.size % block_size }

internal inline fn starting_at(values: [Value], start: Size) -> [Value] {
  values[start..start + block_size]
}

// Has a bit for each of the block's links.
internal inline fn link_mask(block: [Value]) -> u64 {
  proved require block.size == block_size

  masks.bitmask_x64(lane => block[lane].is_link())
}

// Whether both are links, to objects that have the same page and the same birth.
internal spec fn is_neighbor(value: Value, other: Value) -> Bool {
  value.is_link()
    and other.is_link()
    and value.address() / page_cells == other.address() / page_cells
    and value.target().born == other.target().born
}

// Whether all of the values are neighbors, as the links to objects that were made in turn are.
internal inline fn are_neighbors(block: [Value]) -> Bool {
  proved require block.size == block_size
  claim if result {
    every value in block { is_neighbor(value, block[0]) }
  }

  var differences: u64 = 0
  for at, value in block {
    invariant if differences & ~cell_bits == 0 {
      every done in block[..at] { done.bits & ~cell_bits == block[0].bits & ~cell_bits }
    }

    differences |= value.bits ^ block[0].bits
  }

  block[0].is_link() and (differences & ~cell_bits) == 0
}

// Whether any of the block's links passes a test.
internal inline fn any_link(block: [Value], passes: fn(Value) -> Bool) -> Bool {
  proved require block.size == block_size
  claim result == any value in block { value.is_link() and passes(value) }

  var mask = link_mask(block)
  spec var from = 0
  while mask != 0 {
    invariant 0 <= from <= block_size and every lane in 0..block_size {
      has_bit(mask, lane) == (lane >= from and block[lane].is_link())
    }

    invariant every done in 0..from { not (block[done].is_link() and passes(block[done])) }

    next = masks.first_set_bit(mask)
    prove every skipped in from..next { not block[skipped].is_link() } by {
      prove not has_bit(mask, skipped)
    }

    if passes(block[next]) { return true }
    spec from = next + 1
    mask = masks.clear_first_set_bit(mask)
  }

  prove every skipped in from..block_size { not block[skipped].is_link() } by {
    prove not has_bit(mask, skipped)
  }

  false
}
