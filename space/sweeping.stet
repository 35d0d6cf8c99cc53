// Takes back the cells of the objects that a collection didn't reach. It reads only the bitmaps,
// and never touches an object.

part of space

type Collection = young | full

// Holds after a sweep.
internal spec fn Space.has_only_exposed_young(self) -> Bool {
  every address: Int {
    if @has_object_at(address) { @marked.holds(address) or @exposed.holds(address) }
  }
}

// Whether a sweep has freed the objects that weren't reached, and left the others as they were.
internal spec fn Space.keeps_just_reached(self, before: Space) -> Bool {
  @has_no_new_cards(before) and every address: Int { @has_swept(before, address) }
}

internal spec fn Space.has_no_new_cards(self, before: Space) -> Bool {
  every card: Card {
    if card.index > 0 and @has_dirty(card) { before.has_dirty(card) }
  }
}

internal spec fn Space.has_swept(self, before: Space, address: Int) -> Bool {
  is_kept = before.has_reached(address)
  @has_object_at(address) == is_kept
    and (not is_kept or @memory.at(address) == before.memory.at(address))
    and @marked.holds(address) == before.marked.holds(address)
    and @exposed.holds(address) == (is_kept and before.exposed.holds(address))
    and not @queued.holds(address)
}

// sweep_all has to follow this, and puts the nursery right.
internal fn Space.clear_marks(edit self) {
  proved require @is_consistent()
  claim @is_consistent()
  claim every address: Int { not @marked.holds(address) }

  proof objects_are_in_used_pages(self)
  for page in @used_pages {
    invariant @marked.is_within((old self).marked)
      and @marked.groups.size == old @marked.groups.size
    invariant every other in @used_pages { _rest.has(other) or @is_nursery(other) }
    invariant every address: Int {
      if @marked.holds(address) { _rest.has(address / page_cells) }
    }

    @marked.clear_page(page)
    @is_in_nursery[page] = true
  }
}

// Frees every object that wasn't reached, and gives back the memory of the pages that are empty.
internal fn Space.sweep_all(edit self) {
  proved require @is_consistent()
  claim @is_valid() and @keeps_just_reached(old self)
  claim @epoch == value.next_epoch(old @epoch)

  @nursery.clear()
  @forget_pages_set_aside()
  pages = @used_pages.keys()
  prove every page: Size { includes(pages, page) == @used_pages.has(page) }
  @sweep_pages(pages, :full)
  while @open_pages.take_empty() is some(page) {
    invariant @is_valid() and @has_no_cursor() and @keeps_just_reached(old self)

    @vacate(page)
  }
}

// Frees the young objects that weren't reached. Empty pages keep their memory for the next ones.
internal fn Space.sweep_nursery(edit self) {
  proved require @is_valid()
  proved require every address: Int {
    if @queued.holds(address) { @is_nursery(address / page_cells) }
  }

  claim @is_valid() and @keeps_just_reached(old self)
  claim @epoch == value.next_epoch(old @epoch)

  @sweep_pages(@nursery.take(), :young)
}

// Sweeps these pages, and starts an epoch. No other page may have anything to sweep.
fn Space.sweep_pages(edit self, pages: [Size], collection: Collection) {
  proved require @is_consistent() and @nursery.is_empty() and is_distinct(pages)
  proved require every page in pages {
    page < @memory.page_count() and not includes(@vacant_pages, page)
  }

  proved require every page: Int {
    if @is_nursery(page) { includes(pages, page) }
  }

  proved require every address: Int {
    if @queued.holds(address) { includes(pages, address / page_cells) }
  }

  claim @is_valid() and @has_no_cursor() and @keeps_just_reached(old self)
  claim @epoch == value.next_epoch(old @epoch)

  @start_epoch()
  spec before = self
  for at, page in pages {
    invariant @is_consistent() and @has_no_cursor()
    invariant every later in at..pages.size {
      not includes(@vacant_pages, pages[later]) and not includes(@nursery, pages[later])
    }

    invariant every other: Int {
      if @is_nursery(other) { includes(@nursery, other) or includes(pages[at..], other) }
    }

    invariant every address: Int {
      if includes(pages[at..], address / page_cells) {
        @has_left(before, address)
      } else {
        @has_swept(before, address)
      }
    }

    if pages.get(at + 2) is some(later) { @prefetch_bitmaps(later) }
    @sweep_page(page, collection)
  }
}

inline fn Space.prefetch_bitmaps(self, page: Size) {
  @allocated.prefetch_page(page)
  @marked.prefetch_page(page)
  @exposed.prefetch_page(page)
  @queued.prefetch_page(page)
  @gap_starts.prefetch_page(page)
}

fn Space.start_epoch(edit self) {
  proved require @is_consistent()
  claim @is_consistent() and @has_no_cursor() and @epoch == value.next_epoch(old @epoch)

  for cursor in 0..@cursors.size {
    invariant @is_consistent()
    invariant every earlier in 0..cursor {
      @cursors[earlier].gap.cells() == 0 and @cursors[earlier].later.is_empty()
    }

    @set_gap(cursor, Gap {})
    spec before = self
    @cursors[cursor].later.clear()
    prove every other: Int {
      every at: Int {
        @held(other, at) == Gap {} or @held(other, at) == before.held(other, at)
      }
    }
  }

  @epoch = value.next_epoch(@epoch)
}

simd fn Space.sweep_page(edit self, page: Size, collection: Collection) {
  proved require @is_consistent() and @has_no_cursor() and page < @memory.page_count()
  proved require not includes(@vacant_pages, page) and not includes(@nursery, page)
  claim @is_consistent() and @memory.page_count() == (old self).memory.page_count()
  claim @has_no_new_cards(old self)
  claim every address: Int {
    if address / page_cells == page {
      @has_swept(old self, address)
    } else {
      @has_left(old self, address)
    }
  }

  claim @is_nursery(page) == includes(@nursery, page)
  claim every other: Int {
    if other != page {
      @is_nursery(other) == (old self).is_nursery(other)
        and includes(@nursery, other) == includes(old @nursery, other)
        and includes(@vacant_pages, other) == includes(old @vacant_pages, other)
    }
  }

  @open_pages.remove(page)
  spec before = self
  swept = @free_unreached(page)
  proof sweep_is_consistent(before, self, page)
  @set_nursery(page, swept.has_young)
  @recycle(page, swept, collection)
}

inline fn Space.free_unreached(edit self, page: Size) -> Swept {
  proved require @sizes_agree() and @flags_agree() and page < @memory.page_count()
  claim @has_sweep_of(old self, page)
  claim if result.free_cells == page_cells { @is_empty(page) }
  claim if result.has_young { not @is_empty(page) } else { @is_all_old(page) }

  proof bitmap.page_bits(@marked, page)
  proof bitmap.page_bits(@queued, page)
  swept = sweep.sweep_groups(
    edit @allocated.page(page),
    @marked.page(page),
    edit @exposed.page(page),
    edit @queued.page(page),
    edit @gap_starts.page(page),
  )

  @object_count -= swept.objects_freed
  proof bitmap.page_changed(old @allocated, @allocated, page)
  proof bitmap.page_changed(old @exposed, @exposed, page)
  proof bitmap.page_changed(old @queued, @queued, page)
  proof bitmap.page_changed(old @gap_starts, @gap_starts, page)
  proof bitmap.page_bits(@allocated, page)
  proof page_is_swept(old self, self, page)
  proof gaps_are_widened(old self, self, page)
  swept
}

inline fn Space.set_nursery(edit self, page: Size, has_young: Bool) {
  proved require @is_consistent()
    and @has_no_cursor()
    and @is_unlisted(page)
    and not includes(@nursery, page)
  proved require has_young or @is_all_old(page)
  claim @is_consistent() and @is_nursery(page) == has_young
  claim @nursery == if has_young { old @nursery + [page] } else { old @nursery }
  claim every other: Int {
    other == page or @is_nursery(other) == (old self).is_nursery(other)
  }

  @is_in_nursery[page] = false
  if has_young { @add_to_nursery(page) }
}

// Puts what a sweep has freed in a page where allocation may find it.
inline fn Space.recycle(edit self, page: Size, swept: Swept, collection: Collection) {
  proved require @is_consistent() and @has_no_cursor() and @is_unlisted(page)
  proved require gaps.are_separate(@gap_starts.groups_of(page), @allocated.groups_of(page))
  proved require if @is_empty(page) { @is_unused(page) and not @is_nursery(page) }
  proved require if swept.free_cells == page_cells { @is_empty(page) }
  claim @is_consistent() and @memory.page_count() == (old self).memory.page_count()
  claim @has_no_new_cards(old self)
  claim every address: Int { @has_left(old self, address) }
  claim every other: Int {
    other == page or includes(@vacant_pages, other) == includes(old @vacant_pages, other)
  }

  if @memory.is_small(page) { return @offer_gaps(page, swept, collection) }

  // A large object's memory is unlikely to be the right size for another.
  if swept.free_cells == page_cells { @vacate(page) }
}

inline fn Space.largest_gap(self, page: Size) -> Size {
  proved require @sizes_agree() and @is_swept(page)
  claim if result == page_cells { @is_empty(page) }

  proof bitmap.page_bits(@allocated, page)
  gaps.largest(@gap_starts.page(page), @allocated.page(page))
}

fn Space.vacate(edit self, page: Size) {
  proved require @is_consistent() and @has_no_cursor() and @is_unlisted(page)
  proved require @is_unused(page) and not @is_nursery(page)
  claim @is_consistent() and @memory.page_count() == (old self).memory.page_count()
  claim @has_no_new_cards(old self)
  claim every address: Int { @has_left(old self, address) }
  claim @vacant_pages == old @vacant_pages + [page]

  @memory.release(page)
  @dirty_cards[page] = []
  @used_pages.swap_remove(page)
  @vacant_pages.push(page)
}
