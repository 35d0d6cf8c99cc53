// The heap's objects, and what's recorded about each. That state is kept in bitmaps, so that a
// sweep never touches an object.
//
// This file looks objects up, and reads and writes their slots. Each other job has a part:
// - space/allocation.stet hands out cells.
// - space/sweeping.stet takes them back.
// - space/refill.stet chooses which pages to fill again.
// - space/cards.stet records which stretches of old objects were written to.
// - space/links.stet checks runs of values for dangling or young links.

part space/allocation, space/cards, space/links, space/refill, space/sweeping, proofs/space

import parallel
import ./bitmap { Bitmap, group_size, groups_per_page, is_set }
import ./blocks { block_size }
import ./gaps { Gap }
import ./graph { Graph }
import ./layout { Header, TypeNumber, cell_words, max_small_words, page_cells, page_of }
import ./memory { Body, Memory }
import ./open_pages { OpenPages }
import ./sweep { Swept }
import ./value { Epoch, Object, Value }

internal type Space {
  internal memory: Memory = Memory.new(),
  // Each of these four has a bit at the first cell of an object.
  allocated: Bitmap = Bitmap.new(),
  // A mark stays set until the next full collection, and is what makes an object old.
  internal marked: Bitmap = Bitmap.new(),
  // An extension may change these objects without telling anyone.
  internal exposed: Bitmap = Bitmap.new(),
  // The objects that were queued for scanning with no change to their marks: old ones whose first
  // card is dirty, and exposed ones that this collection has reached and is leaving young.
  internal queued: Bitmap = Bitmap.new(),
  // The first cell of each gap, which shows where the object before it ends.
  gap_starts: Bitmap = Bitmap.new(),
  // For each page, which of a large object's later cards are dirty.
  dirty_cards: List<List<Bool>> = [],
  // For each page, the epoch in which all of its objects were born, or 0 if they may differ.
  shared_births: List<u32> = [],
  // `cursor_for` chooses between them.
  cursors: [Cursor; 2] = [Cursor {}, Cursor {}],
  open_pages: OpenPages = OpenPages.new(),
  // The free cells of the pages that are set aside until the next full collection.
  cells_set_aside: Size = 0,
  // The pages that have no memory.
  vacant_pages: List<Size> = [],
  // All the others. The tables above never shrink, so a full collection visits only these.
  used_pages: Set<Size> = Set(),
  // The pages that may have an unmarked object. A young collection sweeps only these.
  nursery: List<Size> = [],
  is_in_nursery: List<Bool> = [],
  max_pages: Size,
  internal readonly epoch: Epoch = 1,
  internal readonly object_count: Size = 0,
}

internal fn Space.new(max_pages: Size = (1 << 32) / page_cells) -> Space {
  proved require max_pages * page_cells <= 1 << 32
  claim result.is_valid()
  claim every address: Int { not result.has_object_at(address) }
  claim every card: Card { not result.has_dirty(card) }

  Space { max_pages }
}

internal spec fn Space.graph(self) -> Graph { Graph { memory: @memory, allocated: @allocated } }

internal spec fn Space.has_object_at(self, address: Int) -> Bool { @allocated.holds(address) }

internal spec fn Space.is_alive(self, object: Object) -> Bool {
  @has_object_at(object.address)
    and layout.birth_epoch(@memory.at(object.address).header) == object.born
}

// Whether a collection has found that it has to keep the object at this address.
internal spec fn Space.has_reached(self, address: Int) -> Bool {
  @marked.holds(address) or @queued.holds(address)
}

// Whether a change has left alone all but the bits that marking sets.
internal spec fn Space.has_only_new_marks(self, before: Space) -> Bool {
  identical(self, Space { ..before, marked: @marked, queued: @queued })
    and @marked.groups.size == before.marked.groups.size
    and @queued.groups.size == before.queued.groups.size
}

internal inline fn Space.slots(self, address: u32) -> edit [Value] { @memory.slots(address) }

internal inline fn Space.slot_count(self, address: u32) -> Size {
  claim if @memory.at(address).cells > 0 { result == @memory.at(address).slots.size }

  @slots(address).size
}

internal inline fn Space.has(self, object: Object) -> Bool {
  claim if @objects_fit() { result == @is_alive(object) }

  @is_allocated(object.address) and @header_matches(object)
}

// Often saves the cache miss that `has` takes, if nothing else will read the object.
internal inline fn Space.has_target(self, object: Object) -> Bool {
  claim if @objects_fit() and @births_agree() { result == @is_alive(object) }

  @is_allocated(object.address)
    and (@shared_births[page_of(object.address)] == object.born or @header_matches(object))
}

inline fn Space.header_matches(self, object: Object) -> Bool {
  layout.birth_epoch(@memory.header(object.address)) == object.born
}

inline fn Space.is_allocated(self, address: u32) -> Bool {
  claim result == @has_object_at(address)

  @allocated.covers(address) and @allocated.has(address)
}

// Panics if the object has been reclaimed. This looks up its page just once, unlike `has` and then
// `slots`.
internal inline fn Space.live_slots(self, object: Object) -> edit [Value] {
  if not @is_allocated(object.address) { panic("the object was already reclaimed") }
  @memory.slots_if_born(object.address, object.born) else panic("the object was already reclaimed")
}

// Whether a change has left alone all but the values in this object's slots.
internal spec fn Space.differs_only_in_slots(self, before: Space, address: Int) -> Bool {
  identical(self, Space { ..before, memory: @memory })
    and @memory.has_same_shape(before.memory, address)
    and every other: Int {
      if other != address and before.has_object_at(other) {
        @memory.at(other) == before.memory.at(other)
      }
    }
}

internal spec fn Space.has_stored(
  self,
  before: Space,
  object: Object,
  slot: Int,
  value: Value,
) -> Bool {
  slots = before.memory.at(object.address).slots
  before.is_alive(object)
    and 0 <= slot < slots.size
    and @memory.at(object.address).slots == slots.with_item_at(slot, value)
    and @memory.has_same_shape(before.memory, object.address)
    and every other: Int {
      if other != object.address and before.has_object_at(other) {
        @memory.at(other) == before.memory.at(other)
      }
    }
}

// Doesn't report the write. Panics if the object has been reclaimed.
internal inline fn Space.store(edit self, object: Object, slot: Size, value: Value) {
  proved require @is_valid()
  claim @is_valid() and @has_stored(old self, object, slot, value)

  @live_slots(object)[slot] = value
  proof slots_are_apart(old self, self, object.address)
}

// Panics if the object has been reclaimed, or the run goes past its last slot.
internal inline fn Space.check_run(self, object: Object, first_slot: Size, count: Size) {
  proved require @is_valid()
  claim @is_alive(object) and first_slot + count <= @memory.at(object.address).slots.size

  if first_slot + count > @live_slots(object).size { panic("the run doesn't fit in its object") }
}

// Doesn't report the writes.
internal inline fn Space.copy_slots(
  edit self,
  source: u32,
  source_slot: Size,
  destination: u32,
  destination_slot: Size,
  count: Size,
) {
  proved require @is_valid() and @has_object_at(source) and @has_object_at(destination)
  proved require @memory.has_run(source, source_slot, count)
    and @memory.has_run(destination, destination_slot, count)
  claim @is_valid() and @differs_only_in_slots(old self, destination)
  claim @memory.has_copied(old @memory, source, source_slot, destination, destination_slot, count)

  @memory.copy_slots(source, source_slot, destination, destination_slot, count)
  proof slots_are_apart(old self, self, destination)
}

// This tests the mark first, which saves reading the header of an old object.
internal inline fn Space.has_unmarked(self, object: Object) -> Bool {
  claim if @can_be_marked() {
    result == (@is_alive(object) and not @marked.holds(object.address))
  }

  @marked.covers(object.address) and not @marked.has(object.address) and @has_target(object)
}

// An extension's link may lead beyond the last page.
internal inline fn Space.may_be_unmarked(self, address: u32) -> Bool {
  @is_in_nursery.get(page_of(address)) else false
}
