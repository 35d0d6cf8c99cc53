// Hands out cells. New objects go side by side into the gaps between survivors, so those that are
// made together are read together. refill.stet chooses the pages.

part of space

// All 2^32 addresses belong to pages that are in use.
pub data HeapFull {}

pub HeapFull is Shown {
  fn text(self) -> Text { "the heap has no addresses left" }
}

// Hands out the gaps of one page in turn.
type Cursor {
  // What's left of the gap that's being filled, which is all nil.
  gap: Gap = Gap {},
  // The next one is last.
  later: List<Gap> = [],
}

// Whether a change has left alone the objects that there were, and what's recorded about them.
internal spec fn Space.keeps_objects_of(self, before: Space) -> Bool {
  @epoch == before.epoch
    and (every address: Int {
      if before.has_object_at(address) { @memory.at(address) == before.memory.at(address) }
    })
    and (every address: Int { @marked.holds(address) == before.marked.holds(address) })
    and (every address: Int { @exposed.holds(address) == before.exposed.holds(address) })
    and (every address: Int { @queued.holds(address) == before.queued.holds(address) })
    and (every card: Card {
      if @has_dirty(card) { before.has_dirty(card) }
    })
}

internal spec fn Space.has_same_objects(self, before: Space) -> Bool {
  (every address: Int { @has_object_at(address) == before.has_object_at(address) })
    and @keeps_objects_of(before)
}

// Whether a change has added just this object, whose slots are nil.
internal spec fn Space.has_new(
  self,
  before: Space,
  object: Object,
  type_number: TypeNumber,
  slot_count: Int,
) -> Bool {
  body = @memory.at(object.address)
  @keeps_objects_of(before)
    and not before.has_object_at(object.address)
    and @is_alive(object)
    and object.born == @epoch
    and (every address: Int {
      @has_object_at(address) == (address == object.address or before.has_object_at(address))
    })
    and layout.type_number(body.header) == type_number
    and body.is_new(body.header, slot_count)
}

internal inline fn Space.allocate(edit self, type_number: TypeNumber, slot_count: Size) -> Object {
  proved require @is_valid()
  claim @is_valid()
  claim if fails { @has_same_objects(old self) }
  claim if succeeds { @has_new(old self, result, type_number, slot_count) }

  if slot_count >= max_small_words { return @allocate_large(type_number, slot_count) }

  cells = layout.cells_for(slot_count)
  cursor = cursor_for(cells)
  if @cursors[cursor].gap.cells() < cells { @advance(cursor, cells) }
  address = @take_cells(cursor, cells)
  @add_small(address, Header { born: @epoch, type_number, slot_count })
}

inline fn Space.add_small(edit self, address: u32, header: Header) -> Object {
  spec cells = layout.cells_for(header.slot_count)
  proved require @is_valid() and header.born == @epoch and @can_fill(address, address + cells)
  claim @is_valid() and @has_new(old self, result, header.type_number, header.slot_count)

  @memory.set_header(address, header.pack())
  @add_object(address)
}

fn Space.allocate_large(edit self, type_number: TypeNumber, slot_count: Size) -> Object {
  proved require @is_valid() and slot_count >= max_small_words
  claim @is_valid()
  claim if fails { @has_same_objects(old self) }
  claim if succeeds { @has_new(old self, result, type_number, slot_count) }

  page = @take_vacant_page()
  header = Header { born: @epoch, type_number, slot_count: 0 }
  @memory.reserve_large(page, header.pack(), slot_count)
  @dirty_cards[page] = List.filled((slot_count - 1) / card_slots, false)
  @start_filling(page, is_empty: true)
  @add_object(u32(page * page_cells))
}

inline fn Space.add_object(edit self, address: u32) -> Object {
  @allocated.add(address)
  @object_count += 1
  Object { address, born: @epoch }
}

inline fn Space.take_cells(edit self, cursor: Size, cells: Size) -> u32 {
  proved require @is_valid()
    and cursor < @cursors.size
    and 0 < cells <= @cursors[cursor].gap.cells()
  claim @is_valid() and @can_fill(result, result + cells)

  spec gap = @cursors[cursor].gap
  prove @held(cursor, -1) == gap
  address = @cursors[cursor].gap.take_cells(cells)
  prove (address + cells - 1) / page_cells == gap.start / page_cells
  address
}

// Moves a cursor to a gap that has at least this many cells.
fn Space.advance(edit self, cursor: Size, cells: Size) {
  proved require @is_valid() and cursor < @cursors.size and 0 < cells <= page_cells
  claim @is_valid() and @has_same_objects(old self)
  claim if succeeds { @cursors[cursor].gap.cells() >= cells }

  loop {
    invariant @is_valid() and @has_same_objects(old self)

    while @take_later(cursor) is some(gap) {
      if gap.cells() < cells { continue }

      if @cursors[cursor].later.last() is some(next) { @memory.prefetch(u32(next.start)) }
      @clear(gap)
      return @set_gap(cursor, gap)
    }

    spec before = self
    page = @take_open_page(cells) else return @set_gap(cursor, @new_small_page())
    prove before.open_pages.lists(page)
    @list_gaps(cursor, page)
  }
}

inline fn Space.take_later(edit self, cursor: Size) -> Gap? {
  proved require @is_valid() and cursor < @cursors.size
  claim @is_valid()
  claim if result is some(gap) {
    gap.cells() <= 0 or @is_spare(gap.start, gap.end)
  } else {
    @cursors[cursor].later.is_empty()
  }

  spec last = @cursors[cursor].later.size - 1
  prove if last >= 0 { @held(cursor, last) == @cursors[cursor].later[last] }
  @cursors[cursor].later.pop()
}

inline fn Space.clear(edit self, gap: Gap) {
  proved require @is_valid() and @is_spare(gap.start, gap.end)
  claim @is_valid() and @has_same_objects(old self) and @can_fill(gap.start, gap.end)

  @memory.clear(u32(gap.start), gap.cells())
}

fn Space.set_gap(edit self, cursor: Size, gap: Gap) {
  proved require @is_consistent() and cursor < @cursors.size
  proved require gap.cells() == 0 or @can_fill(gap.start, gap.end)
  claim @is_consistent() and @cursors[cursor].gap == gap
  claim every other in 0..@cursors.size {
    other == cursor or @cursors[other] == old @cursors[other]
  }

  prove @held(cursor, -1) == @cursors[cursor].gap
  rest = replace(edit @cursors[cursor].gap, gap)
  prove every other: Int {
    every at: Int {
      @held(other, at)
        == if other == cursor and at == -1 { gap } else { (old self).held(other, at) }
    }
  }

  if rest.cells() > 0 { @give_up(rest) }
}

// Records where the last object in a gap ends.
inline fn Space.give_up(edit self, rest: Gap) {
  proved require @is_consistent() and @is_spare(rest.start, rest.end)
  claim @is_consistent()

  @gap_starts.add(u32(rest.start))
}

simd fn Space.list_gaps(edit self, cursor: Size, page: Size) {
  proved require @is_valid() and cursor < @cursors.size and @cursors[cursor].later.is_empty()
  proved require @is_unlisted(page) and @is_swept(page)
  claim @is_valid()

  proof bitmap.page_bits(@gap_starts, page)
  proof bitmap.page_bits(@allocated, page)
  edit later = @cursors[cursor].later
  gaps.list(page, @gap_starts.page(page), @allocated.page(page), edit later)
  spec listed = later
  prove every gap in listed {
    (old self).is_free(gap.start, gap.end) and gap.start / page_cells == page
  }

  @start_filling(page, is_empty: later[0].cells() == page_cells)
  prove every other: Int {
    every at: Int {
      @held(other, at)
        == if other == cursor and 0 <= at < listed.size {
          listed[at]
        } else {
          (old self).held(other, at)
        }
    }
  }
}

fn Space.new_small_page(edit self) -> Gap {
  proved require @is_valid()
  claim @is_valid() and @has_same_objects(old self)
  claim if succeeds {
    result.cells() == page_cells and @can_fill(result.start, result.end)
  }

  page = @take_vacant_page()
  @memory.reserve_small(page)
  @start_filling(page, is_empty: true)
  Gap { start: page * page_cells, end: (page + 1) * page_cells }
}

fn Space.start_filling(edit self, page: Size, is_empty: Bool) {
  @shared_births[page] = if is_empty { @epoch } else { 0 }
  @add_to_nursery(page)
}

fn Space.add_to_nursery(edit self, page: Size) {
  if not replace(edit @is_in_nursery[page], true) { @nursery.push(page) }
}

fn Space.take_vacant_page(edit self) -> Size {
  proved require @is_valid()
  claim @is_valid() and @has_same_objects(old self)
  claim if succeeds {
    @is_unlisted(result) and @is_unused(result) and not @memory.has_small(result)
  }

  if @vacant_pages.pop() is some(page) {
    @used_pages.add(page)
    return page
  }

  if @memory.page_count() == @max_pages {
    page = @open_pages.take_empty() else fail HeapFull {}
    @memory.release(page)
    return page
  }

  @add_page()
}

inline fn Space.add_page(edit self) -> Size {
  proved require @is_valid() and @memory.page_count() < @max_pages
  claim @is_valid() and @has_same_objects(old self)
  claim @is_unlisted(result) and @is_unused(result) and not @memory.has_small(result)

  @used_pages.add(@memory.page_count())
  @memory.add_page()
  @allocated.add_page()
  @marked.add_page()
  @exposed.add_page()
  @queued.add_page()
  @gap_starts.add_page()
  @dirty_cards.push([])
  @shared_births.push(0)
  @is_in_nursery.push(false)
  @memory.page_count() - 1
}
