// The words of each page. They're never resized, so objects don't move.

part proofs/memory

import ./bitmap { Bitmap }
import ./layout { cell_words, first_word, max_small_words, page_cells, page_of, page_words }
import ./value { Epoch, Value }

internal type Memory {
  // Both are by page number, and a page is in at most one of them. Nearly every access reads just
  // the first, which takes one word for each page so that it stays in the cache.
  small: List<Box<[Value; page_words]>?> = [],
  large: List<List<Value>> = [],
  // The words of all the pages.
  word_count: Size = 0,
}
  claim @small.size == @large.size

// What's stored for one object. A large one covers all of its page's cells.
internal spec data Body { header: Value, slots: List<Value>, cells: Int, is_large: Bool }

// The slots that are scanned along with the header.
internal spec fn Body.small_slots(self) -> [Value] {
  if @is_large { [] } else { @slots }
}

internal spec fn Body.is_new(self, header: Value, slot_count: Int) -> Bool {
  @cells > 0
    and @header == header
    and @slots.size == slot_count
    and every slot in @slots { slot.is_nil() }
}

spec fn Memory.page(self, page: Int) -> [Value] {
  if page < 0 or page >= @small.size or page >= @large.size { return [] }
  if @small[page] is some(words) { words[..] } else { @large[page] }
}

internal spec fn Memory.has_small(self, page: Int) -> Bool {
  0 <= page < @small.size and @small[page] is not none
}

// Reads an object at this address. It has no cells if what's there can't be one.
internal spec fn Memory.at(self, address: Int) -> Body {
  opaque

  claim result.cells >= 0
  claim if result.cells > 0 {
    0 <= address
      and address / page_cells < @page_count()
      and address % page_cells + result.cells <= page_cells
      and result.is_large == not @has_small(address / page_cells)
      and result.is_large == (result.slots.size >= max_small_words)
      and result.cells
        == if result.is_large { page_cells } else { result.slots.size / cell_words + 1 }
  }

  nothing = Body { header: Value.nil(), slots: [], cells: 0, is_large: false }
  if address < 0 { return nothing }

  words = @page(address / page_cells)
  start = address % page_cells * cell_words
  if not @has_small(address / page_cells) {
    if start > 0 or words.size <= max_small_words or layout.slot_count(words[0]) > 0 {
      return nothing
    }

    return Body { header: words[0], slots: words[1..], cells: page_cells, is_large: true }
  }

  if start >= words.size { return nothing }

  count = layout.slot_count(words[start])
  if start + count >= words.size { return nothing }
  Body {
    header: words[start],
    slots: words[start + 1..start + 1 + count],
    cells: count / cell_words + 1,
    is_large: false,
  }
}

// Whether a cell is in a small page, and is all nil.
internal spec fn Memory.is_blank(self, cell: Int) -> Bool {
  opaque

  words = @page(cell / page_cells)
  start = cell % page_cells * cell_words
  @has_small(cell / page_cells)
    and 0 <= start
    and start + 1 < words.size
    and words[start].is_nil()
    and words[start + 1].is_nil()
}

// Whether a change has left alone all that's outside these cells.
internal spec fn Memory.differs_only_in(self, before: Memory, start: Int, end: Int) -> Bool {
  (every address: Int {
    if before.at(address).cells > 0
        and (address + before.at(address).cells <= start or address >= end) {
      @at(address) == before.at(address)
    }
  })
    and every cell: Int {
      if before.is_blank(cell) and (cell < start or cell >= end) { @is_blank(cell) }
    }
}

internal spec fn Memory.has_same_shape(self, before: Memory, address: Int) -> Bool {
  @at(address).header == before.at(address).header
    and @at(address).slots.size == before.at(address).slots.size
}

internal spec fn Memory.has_same_pages(self, before: Memory) -> Bool {
  @page_count() == before.page_count()
    and every page: Int { @has_small(page) == before.has_small(page) }
}

internal spec fn Memory.differs_only_in_page(self, before: Memory, page: Int) -> Bool {
  @page_count() == before.page_count()
    and @differs_only_in(before, page * page_cells, (page + 1) * page_cells)
    and every other: Int {
      other == page or @has_small(other) == before.has_small(other)
    }
}

// Whether a change has left alone all but the values in this object's slots.
internal spec fn Memory.differs_only_in_slots(self, before: Memory, address: Int) -> Bool {
  body = before.at(address)
  @has_same_pages(before)
    and @differs_only_in(before, address, address + body.cells)
    and @at(address) == Body { ..body, slots: @at(address).slots }
    and @at(address).slots.size == body.slots.size
}

// The same, in terms of the words that `slots` lends.
internal spec fn Memory.has_only_new_words(self, before: Memory, address: Int) -> Bool {
  page = address / page_cells
  first = address % page_cells * cell_words + 1
  end = first + before.at(address).slots.size
  @small.size == before.small.size
    and @large.size == before.large.size
    and @has_small(page) == before.has_small(page)
    and (every other in 0..@small.size {
      other == page or identical(@small[other], before.small[other])
    })
    and (every other in 0..@large.size { other == page or @large[other] == before.large[other] })
    and @page(page).size == before.page(page).size
    and every at in 0..@page(page).size {
      first <= at < end or @page(page)[at] == before.page(page)[at]
    }
}

internal proof fn slots_are_its_own(before: Memory, after: Memory, address: Int) {
  require before.at(address).cells > 0, after.has_only_new_words(before, address)
  claim after.differs_only_in_slots(before, address)
}

internal fn Memory.new() -> Memory { Memory {} }

internal fn Memory.page_count(self) -> Size { @small.size }

internal fn Memory.is_small(self, page: Size) -> Bool { @small[page] is not none }

// Whether the object at this address is large. Most addresses show that it isn't.
internal inline fn Memory.is_large(self, address: u32) -> Bool {
  first_word(address) == 0 and not @is_small(page_of(address))
}

// Adds a page that has no words yet.
internal fn Memory.add_page(edit self) {
  claim @page_count() == (old self).page_count() + 1 and @differs_only_in(old self, 0, 0)
  claim every page: Int { @has_small(page) == (old self).has_small(page) }

  @small.push(none)
  @large.push([])
}

internal fn Memory.reserve_small(edit self, page: Size) {
  claim @has_small(page) and @differs_only_in_page(old self, page)
  claim every cell in page * page_cells..(page + 1) * page_cells { @is_blank(cell) }

  @small[page] = Box.of([Value.nil(); page_words])
  @word_count += page_words
}

internal fn Memory.reserve_large(edit self, page: Size, header: Value, slot_count: Size) {
  proved require not @has_small(page)
  proved require slot_count >= max_small_words and layout.slot_count(header) == 0
  claim not @has_small(page) and @differs_only_in_page(old self, page)
  claim @at(page * page_cells).is_new(header, slot_count)

  @large[page] = List.filled(slot_count + 1, Value.nil())
  @large[page][0] = header
  @word_count += slot_count + 1
}

internal fn Memory.release(edit self, page: Size) {
  claim not @has_small(page) and @differs_only_in_page(old self, page)

  @word_count -= if @is_small(page) { page_words } else { @large[page].size }
  @small[page] = none
  @large[page] = []
}

internal fn Memory.reserved_bytes(self) -> Int { 8 * @word_count }

internal fn Memory.reserved_cells(self) -> Size { @word_count / cell_words }

// Lends the words from this address to the end of its page.
internal inline fn Memory.words(self, address: u32) -> edit [Value] {
  if edit @small[page_of(address)] is some(page) {
    page[first_word(address)..]
  } else {
    @large[page_of(address)][..]
  }
}

internal inline fn Memory.prefetch(self, address: u32) { @words(address).prefetch(0) }

// Makes some cells of a small page nil.
internal inline fn Memory.clear(edit self, address: u32, cells: Size) {
  proved require @has_small(address / page_cells)
  claim @has_same_pages(old self) and @differs_only_in(old self, address, address + cells)
  claim every cell in address..address + cells { @is_blank(cell) }

  @words(address)[..cells * cell_words].fill(Value.nil())
}

// Makes a small object from cells that are nil.
internal inline fn Memory.set_header(edit self, address: u32, header: Value) {
  spec cells = layout.cells_for(layout.slot_count(header))
  proved require address % page_cells + cells <= page_cells
  proved require every cell in address..address + cells { @is_blank(cell) }
  claim @has_same_pages(old self) and @differs_only_in(old self, address, address + cells)
  claim @at(address).is_new(header, layout.slot_count(header))

  prove every word in 0..cells * cell_words {
    @page(address / page_cells)[first_word(address) + word].is_nil()
  } by {
    prove @is_blank(address + word / cell_words)
  }

  @words(address)[0] = header
}

internal inline fn Memory.header(self, address: u32) -> Value {
  claim if @at(address).cells > 0 { result == @at(address).header }

  if @small[page_of(address)] is some(page) {
    page[first_word(address)]
  } else {
    @large[page_of(address)][0]
  }
}

internal inline fn Memory.slots(self, address: u32) -> edit [Value] {
  if edit @small[page_of(address)] is some(page) {
    start = first_word(address)
    page[start + 1..][..layout.slot_count(page[start])]
  } else {
    @large[page_of(address)][1..]
  }
}

internal inline fn Memory.slots_if_born(self, address: u32, born: Epoch) -> edit [Value]? {
  if edit @small[page_of(address)] is some(page) {
    start = first_word(address)
    header = page[start]
    if layout.birth_epoch(header) != born { return none }
    page[start + 1..][..layout.slot_count(header)]
  } else {
    edit words = @large[page_of(address)]
    if layout.birth_epoch(words[0]) != born { return none }
    words[1..]
  }
}

internal spec fn Memory.has_run(self, address: Int, first_slot: Int, count: Int) -> Bool {
  @at(address).cells > 0
    and 0 <= first_slot
    and 0 <= count
    and first_slot + count <= @at(address).slots.size
}

// Whether the destination's run holds what the source's did, and its other slots are as they were.
internal spec fn Memory.has_copied(
  self,
  before: Memory,
  source: Int,
  source_slot: Int,
  destination: Int,
  destination_slot: Int,
  count: Int,
) -> Bool {
  before.has_run(source, source_slot, count)
    and @has_same_shape(before, destination)
    and every slot, value in @at(destination).slots {
      value
        == if destination_slot <= slot < destination_slot + count {
          before.at(source).slots[source_slot + slot - destination_slot]
        } else {
          before.at(destination).slots[slot]
        }
    }
}

// Copies a run of slots to another, which may overlap it.
internal inline fn Memory.copy_slots(
  edit self,
  source: u32,
  source_slot: Size,
  destination: u32,
  destination_slot: Size,
  count: Size,
) {
  proved require @has_run(source, source_slot, count)
    and @has_run(destination, destination_slot, count)
  claim @has_only_new_words(old self, destination)
  claim @has_copied(old self, source, source_slot, destination, destination_slot, count)

  source_word = first_word(source) + 1 + source_slot
  destination_word = first_word(destination) + 1 + destination_slot
  page = page_of(destination)
  if page == page_of(source) {
    return @words(u32(page * page_cells)).copy_items(source_word, destination_word, count)
  }

  // The destination's page is taken out while the source's is read. Its words don't move.
  if @is_small(page) {
    var words = @small[page].take() else panic("the page is small")
    words[destination_word..][..count].copy_from(@slots(source)[source_slot..][..count])
    @small[page] = words
  } else {
    var words = @large[page].take()
    words[destination_word..][..count].copy_from(@slots(source)[source_slot..][..count])
    @large[page] = words
  }
}

// Returns no slots for a large object.
internal inline fn Memory.small_slots(self, address: u32) -> [Value] {
  claim if @at(address).cells > 0 { result == @at(address).small_slots() }

  words = @words(address)
  words[1..][..layout.slot_count(words[0])]
}
