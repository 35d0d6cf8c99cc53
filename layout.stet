// How objects are laid out in memory.
//
// An object is a header word followed by its slots. Small objects of all sizes share pages, and
// each takes a whole number of two-word cells. A large object gets a page to itself.
//
// An address is a page's number and then a cell's.

import ./value { Epoch, Value }

internal const page_words = 2048
internal const cell_words = 2
internal const page_cells = page_words / cell_words
internal const max_small_words = 512

internal type SmallSize = Int where 0 <= it < max_small_words

internal fn cells_for(slot_count: SmallSize) -> Size { slot_count / cell_words + 1 }

internal fn page_of(address: u32) -> Size { address / page_cells }

// Where an object's header is in its page.
internal fn first_word(address: u32) -> Size { address % page_cells * cell_words }

internal const max_types = 1 << 24
internal type TypeNumber = u32 where it < max_types

// A large object's slot_count is 0, since its page has the size.
internal data Header { born: Epoch, type_number: TypeNumber, slot_count: SmallSize }

internal fn Header.pack(self) -> Value {
  claim birth_epoch(result) == @born
  claim type_number(result) == @type_number
  claim slot_count(result) == @slot_count

  Value { bits: (u64(@slot_count) << 55) | (u64(@type_number) << 31) | u64(@born) }
}

internal fn birth_epoch(header: Value) -> u32 { u32(header.bits % (1 << 31)) }
internal fn type_number(header: Value) -> TypeNumber { u32((header.bits >> 31) % max_types) }
internal fn slot_count(header: Value) -> SmallSize { Int(header.bits >> 55) }
