// Hands out the heap's cells, and takes back those of the objects that a collection didn't reach.
//
// New objects go side by side into the gaps between survivors, so those that are made together are
// read together. Their state is kept in bitmaps, so that a sweep never touches them.

import ./bitmap { Bitmap, groups_per_page }
import ./gaps { Gap }
import ./layout { Header, TypeNumber, cell_words, max_small_words, page_cells, page_of }
import ./memory { Memory }
import ./open_pages { OpenPages }
import ./value { Epoch, Object, Value }

// An object with more cells than this doesn't end a gap that it's too large for, since the next few
// objects may well fit.
const max_tiny_cells = 4

// A page is only worth filling and sweeping again if it has this many free cells in all, or this
// many in one gap, or if no page can be added.
const min_free_cells = page_cells / 4
const min_gap_cells = 64

// All 2^32 addresses belong to pages that are in use.
pub data HeapFull {}

pub HeapFull is Shown {
  fn text(self) -> Text { "the heap has no addresses left" }
}

// Hands out the gaps of one page in turn.
type Cursor {
  // What's left of the gap that's being filled, which is all nil.
  gap: Gap = Gap {},
  // The next one is last.
  later: List<Gap> = [],
}

// A stretch of an object's slots. Writes are remembered by card, so that one write to a huge array
// doesn't cost a scan of all of it.
internal data Card { address: u32, index: Size }

// A small object is a single card.
internal const card_slots = max_small_words

internal type Space {
  internal memory: Memory = Memory.new(),
  // Each of these four has a bit at the first cell of an object.
  allocated: Bitmap = Bitmap.new(),
  // A mark stays set until the next full collection, and is what makes an object old.
  internal marked: Bitmap = Bitmap.new(),
  // An extension may change these objects without telling anyone.
  internal exposed: Bitmap = Bitmap.new(),
  // The objects that were queued for scanning with no change to their marks: old ones whose first
  // card is dirty, and exposed ones that this collection has reached and is leaving young.
  internal queued: Bitmap = Bitmap.new(),
  // The first cell of each gap, which shows where the object before it ends.
  gap_starts: Bitmap = Bitmap.new(),
  // For each page, which of a large object's later cards are dirty.
  dirty_cards: List<List<Bool>> = [],
  // For each page, the epoch in which all of its objects were born, or 0 if they may differ.
  shared_births: List<u32> = [],
  // The second takes the larger objects that the first has no room for.
  cursors: [Cursor; 2] = [Cursor {}, Cursor {}],
  open_pages: OpenPages = OpenPages.new(),
  // The pages that have no memory.
  vacant_pages: List<Size> = [],
  // The pages that may have an unmarked object. A young collection sweeps only these.
  nursery: List<Size> = [],
  is_in_nursery: List<Bool> = [],
  max_pages: Size,
  internal readonly epoch: Epoch = 1,
  internal readonly object_count: Size = 0,
}

internal fn Space.new(max_pages: Size = (1 << 32) / page_cells) -> Space { Space { max_pages } }

internal inline fn Space.slots(self, address: u32) -> edit [Value] { @memory.slots(address) }

internal inline fn Space.has(self, object: Object) -> Bool {
  @is_allocated(object.address) and @header_matches(object)
}

// Gives the same answer as `has`, but often saves a cache miss if nothing else will read the
// object.
internal inline fn Space.has_target(self, object: Object) -> Bool {
  @is_allocated(object.address)
    and (@shared_births[page_of(object.address)] == object.born or @header_matches(object))
}

inline fn Space.header_matches(self, object: Object) -> Bool {
  layout.birth_epoch(@memory.header(object.address)) == object.born
}

inline fn Space.is_allocated(self, address: u32) -> Bool {
  @allocated.covers(address) and @allocated.has(address)
}

// Panics if the object has been reclaimed. This looks up its page just once, unlike `has` and then
// `slots`.
internal inline fn Space.live_slots(self, object: Object) -> edit [Value] {
  if not @is_allocated(object.address) { panic("the object was already reclaimed") }
  @memory.slots_if_born(object.address, object.born) else panic("the object was already reclaimed")
}

// This tests the mark first, which saves reading the header of an old object.
internal inline fn Space.has_unmarked(self, object: Object) -> Bool {
  @marked.covers(object.address) and not @marked.has(object.address) and @has_target(object)
}

// An extension's link may lead beyond the last page.
internal inline fn Space.may_be_unmarked(self, address: u32) -> Bool {
  @is_in_nursery.get(page_of(address)) else false
}

internal inline fn Space.slots_in(self, card: Card) -> [Value] {
  @slots(card.address)[card.index * card_slots..].first_items(card_slots)
}

internal fn Space.is_dirty(self, card: Card) -> Bool {
  if card.index == 0 { return @queued.has(card.address) }
  @dirty_cards[page_of(card.address)][card.index - 1]
}

internal fn Space.set_dirty(edit self, card: Card, is_dirty: Bool) {
  if card.index > 0 {
    @dirty_cards[page_of(card.address)][card.index - 1] = is_dirty
  } else if is_dirty {
    @queued.add(card.address)
  } else {
    @queued.remove(card.address)
  }
}

internal inline fn Space.allocate(edit self, type_number: TypeNumber, slot_count: Size) -> Object {
  if slot_count >= max_small_words { return @allocate_large(type_number, slot_count) }

  cells = layout.cells_for(slot_count)
  edit gap = @cursors[0].gap
  address = if cells <= gap.cells() { gap.take_cells(cells) } else { @find_cells(cells) }
  @memory.set_header(address, Header { born: @epoch, type_number, slot_count }.pack())
  @add_object(address)
}

fn Space.allocate_large(edit self, type_number: TypeNumber, slot_count: Size) -> Object {
  page = @take_vacant_page()
  header = Header { born: @epoch, type_number, slot_count: 0 }
  @memory.reserve_large(page, header.pack(), slot_count)
  @dirty_cards[page] = List.filled((slot_count - 1) / card_slots, false)
  @start_filling(page, is_empty: true)
  @add_object(u32(page * page_cells))
}

inline fn Space.add_object(edit self, address: u32) -> Object {
  @allocated.add(address)
  @object_count += 1
  Object { address, born: @epoch }
}

// Finds room for an object that doesn't fit in the first cursor's gap.
fn Space.find_cells(edit self, cells: Size) -> u32 {
  cursor = Int(cells > max_tiny_cells)
  if @cursors[cursor].gap.cells() < cells { @advance(cursor, cells) }
  @cursors[cursor].gap.take_cells(cells)
}

// Moves a cursor to a gap that has at least this many cells.
fn Space.advance(edit self, cursor: Size, cells: Size) {
  loop {
    while @cursors[cursor].later.pop() is some(gap) {
      if gap.cells() < cells { continue }

      if @cursors[cursor].later.last() is some(next) { @memory.prefetch(u32(next.start)) }
      @memory.clear(u32(gap.start), gap.cells())
      return @set_gap(cursor, gap)
    }

    page = @open_pages.take_fitting(cells) else return @set_gap(cursor, @new_small_page())
    @list_gaps(cursor, page)
  }
}

fn Space.set_gap(edit self, cursor: Size, gap: Gap) {
  rest = replace(edit @cursors[cursor].gap, gap)
  if rest.cells() > 0 { @gap_starts.add(u32(rest.start)) }
}

simd fn Space.list_gaps(edit self, cursor: Size, page: Size) {
  edit later = @cursors[cursor].later
  var walk = gaps.Walk.new(page, @gap_starts.page(page), @allocated.page(page))
  while walk.next() is some(gap) { later.push(gap) }
  @start_filling(page, is_empty: later[0].cells() == page_cells)
}

fn Space.new_small_page(edit self) -> Gap {
  page = @take_vacant_page()
  @memory.reserve_small(page)
  @start_filling(page, is_empty: true)
  Gap { start: page * page_cells, end: (page + 1) * page_cells }
}

fn Space.start_filling(edit self, page: Size, is_empty: Bool) {
  @shared_births[page] = if is_empty { @epoch } else { 0 }
  @add_to_nursery(page)
}

fn Space.add_to_nursery(edit self, page: Size) {
  if not replace(edit @is_in_nursery[page], true) { @nursery.push(page) }
}

fn Space.take_vacant_page(edit self) -> Size {
  if @vacant_pages.pop() is some(page) { return page }
  if @memory.page_count() == @max_pages {
    page = @open_pages.take_empty() else fail HeapFull {}
    @memory.release(page)
    return page
  }

  @memory.add_page()
  @allocated.add_page()
  @marked.add_page()
  @exposed.add_page()
  @queued.add_page()
  @gap_starts.add_page()
  @dirty_cards.push([])
  @shared_births.push(0)
  @is_in_nursery.push(false)
  @memory.page_count() - 1
}

// sweep_all has to follow this, and puts the nursery right.
internal fn Space.clear_marks(edit self) {
  for page in 0..@memory.page_count() { @marked.page(page).fill(0) }
  @is_in_nursery.fill(true)
}

// Frees every object that wasn't reached, and gives back the memory of the pages that are empty.
internal fn Space.sweep_all(edit self) {
  @start_epoch()
  @vacant_pages.clear()
  @nursery.clear()
  for page in reverse 0..@memory.page_count() { @sweep_page(page) }
  while @open_pages.take_empty() is some(page) { @vacate(page) }
}

// Frees the young objects that weren't reached. Empty pages keep their memory for the next ones.
internal fn Space.sweep_nursery(edit self) {
  @start_epoch()
  pages = @nursery.take()
  for at, page in pages {
    if pages.get(at + 2) is some(later) { @prefetch_bitmaps(later) }
    @sweep_page(page)
  }
}

inline fn Space.prefetch_bitmaps(self, page: Size) {
  @allocated.prefetch_page(page)
  @marked.prefetch_page(page)
  @exposed.prefetch_page(page)
  @queued.prefetch_page(page)
  @gap_starts.prefetch_page(page)
}

fn Space.start_epoch(edit self) {
  for cursor in 0..@cursors.size {
    @set_gap(cursor, Gap {})
    @cursors[cursor].later.clear()
  }

  @epoch = value.next_epoch(@epoch)
}

simd fn Space.sweep_page(edit self, page: Size) {
  edit allocated = @allocated.page(page)
  edit exposed = @exposed.page(page)
  edit queued = @queued.page(page)
  marked = @marked.page(page)
  var reached = [u64(0); groups_per_page], freed = 0, young: u64 = 0
  for at in 0..groups_per_page {
    reached[at] = marked[at] | queued[at]
    freed += (allocated[at] & ~reached[at]).count_ones()
    young |= reached[at] & ~marked[at]
    exposed[at] &= reached[at]
    queued[at] = 0
  }

  free_cells = gaps.widen(edit @gap_starts.page(page), allocated, reached)
  allocated.copy_from(reached)
  @object_count -= freed
  @is_in_nursery[page] = false
  if young != 0 { @add_to_nursery(page) }
  @offer_gaps(page, free_cells)
}

// Lists a page that was swept where allocation will find it.
inline fn Space.offer_gaps(edit self, page: Size, free_cells: Size) {
  @open_pages.remove(page)
  if not @memory.is_small(page) {
    // A large object's memory is unlikely to be the right size for another.
    if free_cells == page_cells { @vacate(page) }
    return
  }

  is_wanted = free_cells >= (if @memory.page_count() == @max_pages { 1 } else { min_free_cells })
  if not is_wanted and free_cells < min_gap_cells { return }

  largest_gap = @largest_gap(page)
  if is_wanted or largest_gap >= min_gap_cells { @open_pages.add(page, largest_gap) }
}

inline fn Space.largest_gap(self, page: Size) -> Size {
  var cells = 0, walk = gaps.Walk.new(page, @gap_starts.page(page), @allocated.page(page))
  while walk.next() is some(gap) { cells = max(cells, gap.cells()) }
  cells
}

fn Space.vacate(edit self, page: Size) {
  @memory.release(page)
  @dirty_cards[page] = []
  @vacant_pages.push(page)
}
