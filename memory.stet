// The words of each page. They're never resized, so objects don't move.

import ./layout { first_word, page_of, page_words }
import ./value { Epoch, Value }

internal type Memory {
  // Both are by page number, and a page is in at most one of them. Nearly every access reads just
  // the first, which takes one word for each page so that it stays in the cache.
  small: List<Box<[Value; page_words]>?> = [],
  large: List<List<Value>> = [],
}

internal fn Memory.new() -> Memory { Memory {} }

internal fn Memory.page_count(self) -> Size { @small.size }

internal fn Memory.is_small(self, page: Size) -> Bool { @small[page] is not none }

// Whether the object at this address is large. Most addresses show that it isn't.
internal inline fn Memory.is_large(self, address: u32) -> Bool {
  first_word(address) == 0 and not @is_small(page_of(address))
}

// Adds a page that has no words yet.
internal fn Memory.add_page(edit self) {
  @small.push(none)
  @large.push([])
}

internal fn Memory.reserve_small(edit self, page: Size) {
  @small[page] = Box.of([Value.nil(); page_words])
}

internal fn Memory.reserve_large(edit self, page: Size, slot_count: Size) {
  @large[page] = List.filled(slot_count + 1, Value.nil())
}

internal fn Memory.release(edit self, page: Size) {
  @small[page] = none
  @large[page] = []
}

internal fn Memory.reserved_bytes(self) -> Int {
  8 * (page_words * @small.count(page => page is not none) + @large.sum(words => words.size))
}

// Lends the words from this address to the end of its page.
internal inline fn Memory.words(self, address: u32) -> edit [Value] {
  if edit @small[page_of(address)] is some(page) {
    page[first_word(address)..]
  } else {
    @large[page_of(address)][..]
  }
}

internal inline fn Memory.prefetch(self, address: u32) { @words(address).prefetch(0) }

internal inline fn Memory.header(self, address: u32) -> edit Value {
  if edit @small[page_of(address)] is some(page) {
    page[first_word(address)]
  } else {
    @large[page_of(address)][0]
  }
}

internal inline fn Memory.slots(self, address: u32) -> edit [Value] {
  if edit @small[page_of(address)] is some(page) {
    start = first_word(address)
    page[start + 1..][..layout.slot_count(page[start])]
  } else {
    @large[page_of(address)][1..]
  }
}

internal inline fn Memory.slots_if_born(self, address: u32, born: Epoch) -> edit [Value]? {
  if edit @small[page_of(address)] is some(page) {
    start = first_word(address)
    header = page[start]
    if layout.birth_epoch(header) != born { return none }
    page[start + 1..][..layout.slot_count(header)]
  } else {
    edit words = @large[page_of(address)]
    if layout.birth_epoch(words[0]) != born { return none }
    words[1..]
  }
}

// Returns no slots for a large object.
internal inline fn Memory.small_slots(self, address: u32) -> [Value] {
  words = @words(address)
  words[1..][..layout.slot_count(words[0])]
}
