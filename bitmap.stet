// A bit for each cell of the heap.

import masks
import ./layout { page_cells }

internal const group_size = 64
internal const groups_per_page = page_cells / group_size

internal type Bitmap { internal groups: List<u64> }

internal fn Bitmap.new(page_count: Size = 0) -> Bitmap {
  Bitmap { groups: List.filled(page_count * groups_per_page, 0) }
}

internal fn Bitmap.add_page(edit self) { @groups.grow_by(groups_per_page, 0) }

internal inline fn Bitmap.page(self, number: Size) -> edit [u64] {
  @groups.chunk(number, groups_per_page)
}

fn bit_of(address: u32) -> u64 { u64(1) << (address % group_size) }

internal inline fn Bitmap.covers(self, address: u32) -> Bool { address / group_size < @groups.size }

internal inline fn Bitmap.has(self, address: u32) -> Bool {
  (@groups[address / group_size] & bit_of(address)) != 0
}

internal inline fn Bitmap.add(edit self, address: u32) {
  @groups[address / group_size] |= bit_of(address)
}

internal inline fn Bitmap.remove(edit self, address: u32) {
  @groups[address / group_size] &= ~bit_of(address)
}

// A page's groups can span three cache lines.
internal inline fn Bitmap.prefetch_page(self, number: Size) {
  for at in [0, 8, 15] { @groups.prefetch(number * groups_per_page + at) }
}

// Appends the addresses whose bits are set, in a range of groups.
internal inline fn Bitmap.list(
  self,
  first_group: Size,
  end_group: Size,
  edit addresses: List<u32>,
) {
  for at, bits in @groups[first_group..end_group] {
    list_group(first_group + at, bits, edit addresses)
  }
}

internal inline fn list_group(number: Size, bits: u64, edit addresses: List<u32>) {
  var rest = bits
  while rest != 0 {
    addresses.push(u32(number * group_size + masks.first_set_bit(rest)))
    rest = masks.clear_first_set_bit(rest)
  }
}
