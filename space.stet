// Hands out the heap's cells, and takes back those of the objects that a collection didn't reach.
//
// New objects go side by side into the gaps between survivors, so those that are made together are
// read together. Their state is kept in bitmaps, so that a sweep never touches them.

part space/allocation, space/cards, space/links, space/refill, proofs/space

import parallel
import ./bitmap { Bitmap, group_size, groups_per_page, is_set }
import ./gaps { Gap }
import ./graph { Graph }
import ./layout { Header, TypeNumber, cell_words, max_small_words, page_cells, page_of }
import ./memory { Body, Memory }
import ./open_pages { OpenPages }
import ./sweep { Swept }
import ./value { Epoch, Object, Value, block_size }

internal type Space {
  internal memory: Memory = Memory.new(),
  // Each of these four has a bit at the first cell of an object.
  allocated: Bitmap = Bitmap.new(),
  // A mark stays set until the next full collection, and is what makes an object old.
  internal marked: Bitmap = Bitmap.new(),
  // An extension may change these objects without telling anyone.
  internal exposed: Bitmap = Bitmap.new(),
  // The objects that were queued for scanning with no change to their marks: old ones whose first
  // card is dirty, and exposed ones that this collection has reached and is leaving young.
  internal queued: Bitmap = Bitmap.new(),
  // The first cell of each gap, which shows where the object before it ends.
  gap_starts: Bitmap = Bitmap.new(),
  // For each page, which of a large object's later cards are dirty.
  dirty_cards: List<List<Bool>> = [],
  // For each page, the epoch in which all of its objects were born, or 0 if they may differ.
  shared_births: List<u32> = [],
  // `cursor_for` chooses between them.
  cursors: [Cursor; 2] = [Cursor {}, Cursor {}],
  open_pages: OpenPages = OpenPages.new(),
  // The free cells of the pages that are set aside until the next full collection.
  cells_set_aside: Size = 0,
  // The pages that have no memory.
  vacant_pages: List<Size> = [],
  // All the others. The tables above never shrink, so a full collection visits only these.
  used_pages: Set<Size> = Set(),
  // The pages that may have an unmarked object. A young collection sweeps only these.
  nursery: List<Size> = [],
  is_in_nursery: List<Bool> = [],
  max_pages: Size,
  internal readonly epoch: Epoch = 1,
  internal readonly object_count: Size = 0,
}

internal fn Space.new(max_pages: Size = (1 << 32) / page_cells) -> Space {
  proved require max_pages * page_cells <= 1 << 32
  claim result.is_valid()
  claim every address: Int { not result.has_object_at(address) }
  claim every card: Card { not result.has_dirty(card) }

  Space { max_pages }
}

internal spec fn Space.graph(self) -> Graph { Graph { memory: @memory, allocated: @allocated } }

internal spec fn Space.has_object_at(self, address: Int) -> Bool { @allocated.holds(address) }

internal spec fn Space.is_alive(self, object: Object) -> Bool {
  @has_object_at(object.address)
    and layout.birth_epoch(@memory.at(object.address).header) == object.born
}

// Whether a collection has found that it has to keep the object at this address.
internal spec fn Space.has_reached(self, address: Int) -> Bool {
  @marked.holds(address) or @queued.holds(address)
}

// Holds after a sweep.
internal spec fn Space.has_only_exposed_young(self) -> Bool {
  every address: Int {
    if @has_object_at(address) { @marked.holds(address) or @exposed.holds(address) }
  }
}

// Whether a change has left alone all but the bits that marking sets.
internal spec fn Space.has_only_new_marks(self, before: Space) -> Bool {
  identical(self, Space { ..before, marked: @marked, queued: @queued })
    and @marked.groups.size == before.marked.groups.size
    and @queued.groups.size == before.queued.groups.size
}

// Whether a sweep has freed the objects that weren't reached, and left the others as they were.
internal spec fn Space.keeps_just_reached(self, before: Space) -> Bool {
  @has_no_new_cards(before) and every address: Int { @has_swept(before, address) }
}

internal spec fn Space.has_no_new_cards(self, before: Space) -> Bool {
  every card: Card {
    if card.index > 0 and @has_dirty(card) { before.has_dirty(card) }
  }
}

internal spec fn Space.has_swept(self, before: Space, address: Int) -> Bool {
  is_kept = before.has_reached(address)
  @has_object_at(address) == is_kept
    and (not is_kept or @memory.at(address) == before.memory.at(address))
    and @marked.holds(address) == before.marked.holds(address)
    and @exposed.holds(address) == (is_kept and before.exposed.holds(address))
    and not @queued.holds(address)
}

internal inline fn Space.slots(self, address: u32) -> edit [Value] { @memory.slots(address) }

internal inline fn Space.slot_count(self, address: u32) -> Size {
  claim if @memory.at(address).cells > 0 { result == @memory.at(address).slots.size }

  @slots(address).size
}

internal inline fn Space.has(self, object: Object) -> Bool {
  claim if @objects_fit() { result == @is_alive(object) }

  @is_allocated(object.address) and @header_matches(object)
}

// Often saves the cache miss that `has` takes, if nothing else will read the object.
internal inline fn Space.has_target(self, object: Object) -> Bool {
  claim if @objects_fit() and @births_agree() { result == @is_alive(object) }

  @is_allocated(object.address)
    and (@shared_births[page_of(object.address)] == object.born or @header_matches(object))
}

inline fn Space.header_matches(self, object: Object) -> Bool {
  layout.birth_epoch(@memory.header(object.address)) == object.born
}

inline fn Space.is_allocated(self, address: u32) -> Bool {
  claim result == @has_object_at(address)

  @allocated.covers(address) and @allocated.has(address)
}

// Panics if the object has been reclaimed. This looks up its page just once, unlike `has` and then
// `slots`.
internal inline fn Space.live_slots(self, object: Object) -> edit [Value] {
  if not @is_allocated(object.address) { panic("the object was already reclaimed") }
  @memory.slots_if_born(object.address, object.born) else panic("the object was already reclaimed")
}

// Whether a change has left alone all but the values in this object's slots.
internal spec fn Space.differs_only_in_slots(self, before: Space, address: Int) -> Bool {
  identical(self, Space { ..before, memory: @memory })
    and @memory.has_same_shape(before.memory, address)
    and every other: Int {
      if other != address and before.has_object_at(other) {
        @memory.at(other) == before.memory.at(other)
      }
    }
}

internal spec fn Space.has_stored(
  self,
  before: Space,
  object: Object,
  slot: Int,
  value: Value,
) -> Bool {
  slots = before.memory.at(object.address).slots
  before.is_alive(object)
    and 0 <= slot < slots.size
    and @memory.at(object.address).slots == slots.with_item_at(slot, value)
    and @memory.has_same_shape(before.memory, object.address)
    and every other: Int {
      if other != object.address and before.has_object_at(other) {
        @memory.at(other) == before.memory.at(other)
      }
    }
}

// Doesn't report the write. Panics if the object has been reclaimed.
internal inline fn Space.store(edit self, object: Object, slot: Size, value: Value) {
  proved require @is_valid()
  claim @is_valid() and @has_stored(old self, object, slot, value)

  @live_slots(object)[slot] = value
  proof slots_are_apart(old self, self, object.address)
}

// Panics if the object has been reclaimed, or the run goes past its last slot.
internal inline fn Space.check_run(self, object: Object, first_slot: Size, count: Size) {
  proved require @is_valid()
  claim @is_alive(object) and first_slot + count <= @memory.at(object.address).slots.size

  if first_slot + count > @live_slots(object).size { panic("the run doesn't fit in its object") }
}

// Doesn't report the writes.
internal inline fn Space.copy_slots(
  edit self,
  source: u32,
  from: Size,
  destination: u32,
  to: Size,
  count: Size,
) {
  proved require @is_valid() and @has_object_at(source) and @has_object_at(destination)
  proved require @memory.has_run(source, from, count) and @memory.has_run(destination, to, count)
  claim @is_valid() and @differs_only_in_slots(old self, destination)
  claim @memory.has_copied(old @memory, source, from, destination, to, count)

  @memory.copy_slots(source, from, destination, to, count)
  proof slots_are_apart(old self, self, destination)
}

// This tests the mark first, which saves reading the header of an old object.
internal inline fn Space.has_unmarked(self, object: Object) -> Bool {
  claim if @can_be_marked() {
    result == (@is_alive(object) and not @marked.holds(object.address))
  }

  @marked.covers(object.address) and not @marked.has(object.address) and @has_target(object)
}

// An extension's link may lead beyond the last page.
internal inline fn Space.may_be_unmarked(self, address: u32) -> Bool {
  @is_in_nursery.get(page_of(address)) else false
}

type Collection = young | full

// sweep_all has to follow this, and puts the nursery right.
internal fn Space.clear_marks(edit self) {
  proved require @is_consistent()
  claim @is_consistent()
  claim every address: Int { not @marked.holds(address) }

  proof objects_are_in_used_pages(self)
  for page in @used_pages {
    invariant @marked.is_within((old self).marked)
      and @marked.groups.size == old @marked.groups.size
    invariant every other in @used_pages { _rest.has(other) or @is_nursery(other) }
    invariant every address: Int {
      if @marked.holds(address) { _rest.has(address / page_cells) }
    }

    @marked.clear_page(page)
    @is_in_nursery[page] = true
  }
}

// Frees every object that wasn't reached, and gives back the memory of the pages that are empty.
internal fn Space.sweep_all(edit self) {
  proved require @is_consistent()
  claim @is_valid() and @keeps_just_reached(old self)
  claim @epoch == value.next_epoch(old @epoch)

  @nursery.clear()
  @forget_pages_set_aside()
  pages = @used_pages.keys()
  prove every page: Size { includes(pages, page) == @used_pages.has(page) }
  @sweep_pages(pages, :full)
  while @open_pages.take_empty() is some(page) {
    invariant @is_valid() and @has_no_cursor() and @keeps_just_reached(old self)

    @vacate(page)
  }
}

// Frees the young objects that weren't reached. Empty pages keep their memory for the next ones.
internal fn Space.sweep_nursery(edit self) {
  proved require @is_valid()
  proved require every address: Int {
    if @queued.holds(address) { @is_nursery(address / page_cells) }
  }

  claim @is_valid() and @keeps_just_reached(old self)
  claim @epoch == value.next_epoch(old @epoch)

  @sweep_pages(@nursery.take(), :young)
}

// Sweeps these pages, and starts an epoch. No other page may have anything to sweep.
fn Space.sweep_pages(edit self, pages: [Size], collection: Collection) {
  proved require @is_consistent() and @nursery.is_empty() and is_distinct(pages)
  proved require every page in pages {
    page < @memory.page_count() and not includes(@vacant_pages, page)
  }

  proved require every page: Int {
    if @is_nursery(page) { includes(pages, page) }
  }

  proved require every address: Int {
    if @queued.holds(address) { includes(pages, address / page_cells) }
  }

  claim @is_valid() and @has_no_cursor() and @keeps_just_reached(old self)
  claim @epoch == value.next_epoch(old @epoch)

  @start_epoch()
  spec before = self
  for at, page in pages {
    invariant @is_consistent() and @has_no_cursor()
    invariant every later in at..pages.size {
      not includes(@vacant_pages, pages[later]) and not includes(@nursery, pages[later])
    }

    invariant every other: Int {
      if @is_nursery(other) { includes(@nursery, other) or includes(pages[at..], other) }
    }

    invariant every address: Int {
      if includes(pages[at..], address / page_cells) {
        @has_left(before, address)
      } else {
        @has_swept(before, address)
      }
    }

    if pages.get(at + 2) is some(later) { @prefetch_bitmaps(later) }
    @sweep_page(page, collection)
  }
}

inline fn Space.prefetch_bitmaps(self, page: Size) {
  @allocated.prefetch_page(page)
  @marked.prefetch_page(page)
  @exposed.prefetch_page(page)
  @queued.prefetch_page(page)
  @gap_starts.prefetch_page(page)
}

fn Space.start_epoch(edit self) {
  proved require @is_consistent()
  claim @is_consistent() and @has_no_cursor() and @epoch == value.next_epoch(old @epoch)

  for cursor in 0..@cursors.size {
    invariant @is_consistent()
    invariant every earlier in 0..cursor {
      @cursors[earlier].gap.cells() == 0 and @cursors[earlier].later.is_empty()
    }

    @set_gap(cursor, Gap {})
    spec before = self
    @cursors[cursor].later.clear()
    prove every other: Int {
      every at: Int {
        @held(other, at) == Gap {} or @held(other, at) == before.held(other, at)
      }
    }
  }

  @epoch = value.next_epoch(@epoch)
}

simd fn Space.sweep_page(edit self, page: Size, collection: Collection) {
  proved require @is_consistent() and @has_no_cursor() and page < @memory.page_count()
  proved require not includes(@vacant_pages, page) and not includes(@nursery, page)
  claim @is_consistent() and @memory.page_count() == (old self).memory.page_count()
  claim @has_no_new_cards(old self)
  claim every address: Int {
    if address / page_cells == page {
      @has_swept(old self, address)
    } else {
      @has_left(old self, address)
    }
  }

  claim @is_nursery(page) == includes(@nursery, page)
  claim every other: Int {
    if other != page {
      @is_nursery(other) == (old self).is_nursery(other)
        and includes(@nursery, other) == includes(old @nursery, other)
        and includes(@vacant_pages, other) == includes(old @vacant_pages, other)
    }
  }

  @open_pages.remove(page)
  spec before = self
  swept = @free_unreached(page)
  proof sweep_is_consistent(before, self, page)
  @set_nursery(page, swept.has_young)
  @recycle(page, swept, collection)
}

inline fn Space.free_unreached(edit self, page: Size) -> Swept {
  proved require @sizes_agree() and @flags_agree() and page < @memory.page_count()
  claim @has_sweep_of(old self, page)
  claim if result.free_cells == page_cells { @is_empty(page) }
  claim if result.has_young { not @is_empty(page) } else { @is_all_old(page) }

  proof bitmap.page_bits(@marked, page)
  proof bitmap.page_bits(@queued, page)
  swept = sweep.sweep_groups(
    edit @allocated.page(page),
    @marked.page(page),
    edit @exposed.page(page),
    edit @queued.page(page),
    edit @gap_starts.page(page),
  )

  @object_count -= swept.objects_freed
  proof bitmap.page_changed(old @allocated, @allocated, page)
  proof bitmap.page_changed(old @exposed, @exposed, page)
  proof bitmap.page_changed(old @queued, @queued, page)
  proof bitmap.page_changed(old @gap_starts, @gap_starts, page)
  proof bitmap.page_bits(@allocated, page)
  proof page_is_swept(old self, self, page)
  proof gaps_are_widened(old self, self, page)
  swept
}

inline fn Space.set_nursery(edit self, page: Size, has_young: Bool) {
  proved require @is_consistent()
    and @has_no_cursor()
    and @is_unlisted(page)
    and not includes(@nursery, page)
  proved require has_young or @is_all_old(page)
  claim @is_consistent() and @is_nursery(page) == has_young
  claim @nursery == if has_young { old @nursery + [page] } else { old @nursery }
  claim every other: Int {
    other == page or @is_nursery(other) == (old self).is_nursery(other)
  }

  @is_in_nursery[page] = false
  if has_young { @add_to_nursery(page) }
}

// Puts what a sweep has freed in a page where allocation may find it.
inline fn Space.recycle(edit self, page: Size, swept: Swept, collection: Collection) {
  proved require @is_consistent() and @has_no_cursor() and @is_unlisted(page)
  proved require gaps.are_separate(@gap_starts.groups_of(page), @allocated.groups_of(page))
  proved require if @is_empty(page) { @is_unused(page) and not @is_nursery(page) }
  proved require if swept.free_cells == page_cells { @is_empty(page) }
  claim @is_consistent() and @memory.page_count() == (old self).memory.page_count()
  claim @has_no_new_cards(old self)
  claim every address: Int { @has_left(old self, address) }
  claim every other: Int {
    other == page or includes(@vacant_pages, other) == includes(old @vacant_pages, other)
  }

  if @memory.is_small(page) { return @offer_gaps(page, swept, collection) }

  // A large object's memory is unlikely to be the right size for another.
  if swept.free_cells == page_cells { @vacate(page) }
}

inline fn Space.largest_gap(self, page: Size) -> Size {
  proved require @sizes_agree() and @is_swept(page)
  claim if result == page_cells { @is_empty(page) }

  proof bitmap.page_bits(@allocated, page)
  gaps.largest(@gap_starts.page(page), @allocated.page(page))
}

fn Space.vacate(edit self, page: Size) {
  proved require @is_consistent() and @has_no_cursor() and @is_unlisted(page)
  proved require @is_unused(page) and not @is_nursery(page)
  claim @is_consistent() and @memory.page_count() == (old self).memory.page_count()
  claim @has_no_new_cards(old self)
  claim every address: Int { @has_left(old self, address) }
  claim @vacant_pages == old @vacant_pages + [page]

  @memory.release(page)
  @dirty_cards[page] = []
  @used_pages.swap_remove(page)
  @vacant_pages.push(page)
}
