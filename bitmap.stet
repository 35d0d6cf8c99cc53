// A bit for each cell of the heap.

import masks
import ./layout { page_cells }

internal const group_size = 64
internal const groups_per_page = page_cells / group_size

internal type Bitmap { internal groups: List<u64> }

// Whether a cell's bit is set. A cell beyond the groups has none.
internal spec fn is_set(groups: [u64], cell: Int) -> Bool {
  opaque

  claim if result { 0 <= cell < groups.size * group_size }

  0 <= cell < groups.size * group_size and has_bit(groups[cell / group_size], cell % group_size)
}

internal spec fn Bitmap.holds(self, address: Int) -> Bool { is_set(@groups, address) }

internal spec fn Bitmap.is_within(self, other: Bitmap) -> Bool {
  every address: Int {
    if @holds(address) { other.holds(address) }
  }
}

// What `page` lends.
internal spec fn Bitmap.groups_of(self, page: Int) -> [u64] {
  opaque

  claim result.size == groups_per_page or result.size == 0

  end = (page + 1) * groups_per_page
  if page >= 0 and end <= @groups.size { @groups[end - groups_per_page..end] } else { [] }
}

internal spec fn Bitmap.differs_only_in_page(self, before: Bitmap, page: Int) -> Bool {
  @groups.size == before.groups.size and every other: Int {
    other == page or @groups_of(other) == before.groups_of(other)
  }
}

// A page's groups have the bits of its cells.
internal proof fn page_bits(bitmap: Bitmap, page: Int) {
  require 0 <= page, (page + 1) * groups_per_page <= bitmap.groups.size
  claim bitmap.groups_of(page)
    == bitmap.groups[page * groups_per_page..(page + 1) * groups_per_page]
  claim every cell in 0..page_cells {
    is_set(bitmap.groups_of(page), cell) == bitmap.holds(page * page_cells + cell)
  }

  claim every address in page * page_cells..(page + 1) * page_cells {
    bitmap.holds(address) == is_set(bitmap.groups_of(page), address - page * page_cells)
  }
}

internal proof fn page_bit(bitmap: Bitmap, page: Int, address: Int) {
  require 0 <= page, (page + 1) * groups_per_page <= bitmap.groups.size
  require page * page_cells <= address < (page + 1) * page_cells
  claim bitmap.holds(address) == is_set(bitmap.groups_of(page), address - page * page_cells)
}

// A change to one page's groups leaves the other pages alone.
internal proof fn page_changed(before: Bitmap, after: Bitmap, page: Int) {
  require after.groups.size == before.groups.size
  require every at in 0..before.groups.size {
    at / groups_per_page == page or after.groups[at] == before.groups[at]
  }

  claim after.differs_only_in_page(before, page)
  claim every address: Int {
    address / page_cells == page or after.holds(address) == before.holds(address)
  }
}

internal fn Bitmap.new(page_count: Size = 0) -> Bitmap {
  claim result.groups.size == page_count * groups_per_page
  claim every address: Int { not result.holds(address) }

  Bitmap { groups: List.filled(page_count * groups_per_page, 0) }
}

internal fn Bitmap.add_page(edit self) {
  claim @groups.size == old @groups.size + groups_per_page
  claim every address: Int { @holds(address) == (old self).holds(address) }
  claim every page in 0..old @groups.size / groups_per_page {
    @groups_of(page) == (old self).groups_of(page)
  }

  @groups.grow_by(groups_per_page, 0)
}

internal inline fn Bitmap.page(self, number: Size) -> edit [u64] {
  @groups.chunk(number, groups_per_page)
}

fn bit_of(address: u32) -> u64 { u64(1) << (address % group_size) }

internal inline fn Bitmap.covers(self, address: u32) -> Bool { address / group_size < @groups.size }

internal inline fn Bitmap.has(self, address: u32) -> Bool {
  claim result == @holds(address)

  (@groups[address / group_size] & bit_of(address)) != 0
}

internal inline fn Bitmap.add(edit self, address: u32) {
  claim @differs_only_in_page(old self, address / page_cells)
  claim every other: Int {
    @holds(other) == (other == address or (old self).holds(other))
  }

  @groups[address / group_size] |= bit_of(address)
}

internal inline fn Bitmap.remove(edit self, address: u32) {
  claim @groups.size == old @groups.size
  claim every other: Int {
    @holds(other) == (other != address and (old self).holds(other))
  }

  @groups[address / group_size] &= ~bit_of(address)
}

internal inline fn Bitmap.clear_page(edit self, number: Size) {
  claim @groups.size == old @groups.size
  claim every address: Int {
    @holds(address) == (address / page_cells != number and (old self).holds(address))
  }

  @page(number).fill(0)
}

// A page's groups can span three cache lines.
internal inline fn Bitmap.prefetch_page(self, number: Size) {
  for at in [0, 8, 15] { @groups.prefetch(number * groups_per_page + at) }
}

// Appends the addresses whose bits are set, in a range of groups.
internal inline fn Bitmap.list(
  self,
  first_group: Size,
  end_group: Size,
  edit addresses: List<u32>,
) {
  claim every address: u32 {
    addresses.count_of(address)
      == (old addresses).count_of(address)
        + Int(first_group <= address / group_size < end_group and @holds(address))
  }

  for at, bits in @groups[first_group..end_group] {
    list_group(first_group + at, bits, edit addresses)
  }
}

internal inline fn list_group(number: Size, bits: u64, edit addresses: List<u32>) {
  claim every address: u32 {
    addresses.count_of(address)
      == (old addresses).count_of(address) + Int(has_bit(bits, address - number * group_size))
  }

  var rest = bits
  spec var from = 0
  while rest != 0 {
    invariant every bit in 0..group_size {
      has_bit(rest, bit) == (bit >= from and has_bit(bits, bit))
    }

    invariant every address: u32 {
      addresses.count_of(address)
        == (old addresses).count_of(address) + Int(
          address - number * group_size < from and has_bit(bits, address - number * group_size)
        )
    }

    addresses.push(u32(number * group_size + masks.first_set_bit(rest)))
    spec from = masks.first_set_bit(rest) + 1
    rest = masks.clear_first_set_bit(rest)
  }
}
