// How objects are laid out in memory.
//
// An object is a header word followed by its slots, in a cell. A page has cells of just one size,
// and an object that's too large for any of them gets a page to itself.

import ./value { Epoch, Value }

internal const page_words = 2048
internal const max_small_words = 512

// Above 8 words there are four sizes for each doubling, so under a fifth of a cell goes unused.
internal const cell_sizes = [
  2, 3, 4, 5, 6, 7, 8, 10, 12, 14, 16, 20, 24, 28, 32, 40, 48, 56, 64, 80, 96, 112, 128, 160, 192,
  224, 256, 320, 384, 448, 512,
]

internal const class_count = cell_sizes.size
internal type SizeClass = u8 where it < class_count

const class_by_words =
  List.filled_by(max_small_words + 1, words => u8(cell_sizes.count(size => size < words)))

// Returns the class of the smallest cell that holds this many words, or none for a large object.
internal fn size_class(words: Size) -> SizeClass? {
  if words <= max_small_words { class_by_words[words] } else { none }
}

internal const max_types = 1 << 24
internal type TypeNumber = u32 where it < max_types

// An object's size is stored as the words of its cell that it doesn't use, which fits in a byte
// however large the object is.
internal data Header { born: Epoch, type_number: TypeNumber, spare_words: u8 }

internal fn Header.pack(self) -> Value {
  claim birth_epoch(result) == @born
  claim type_number(result) == @type_number
  claim spare_words(result) == @spare_words

  Value { bits: (u64(@spare_words) << 56) | (u64(@type_number) << 32) | u64(@born) }
}

internal fn birth_epoch(header: Value) -> u32 { u32.wrap(header.bits) }
internal fn type_number(header: Value) -> TypeNumber { u32(header.bits >> 32) % max_types }
internal fn spare_words(header: Value) -> u8 { u8(header.bits >> 56) }
