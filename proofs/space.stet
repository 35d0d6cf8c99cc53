// What always holds of a Space's pages, cursors and bitmaps.

part of space

// Holds between collections.
internal spec fn Space.is_valid(self) -> Bool {
  opaque

  @is_consistent() and every page, is_in_nursery in @is_in_nursery {
    if is_in_nursery { includes(@nursery, page) }
  }
}

// Holds during a collection too, when the nursery's list may be missing some pages.
internal spec fn Space.is_consistent(self) -> Bool {
  @sizes_agree()
    and @objects_fit()
    and @objects_are_apart()
    and @births_agree()
    and @flags_agree()
    and @cursors_agree()
    and @open_pages_agree()
    and @vacant_pages_agree()
    and are_complements(@used_pages, @vacant_pages, @memory.page_count())
    and @nursery_agrees()
}

internal spec fn Space.sizes_agree(self) -> Bool {
  pages = @memory.page_count()
  groups = pages * groups_per_page
  pages <= @max_pages
    and @max_pages * page_cells <= 1 << 32
    and @allocated.groups.size == groups
    and @marked.groups.size == groups
    and @exposed.groups.size == groups
    and @queued.groups.size == groups
    and @gap_starts.groups.size == groups
    and @dirty_cards.size == pages
    and @shared_births.size == pages
    and @is_in_nursery.size == pages
}

internal spec fn Space.objects_fit(self) -> Bool {
  every address: Int {
    if @has_object_at(address) { @memory.at(address).cells > 0 }
  }
}

// No object or gap starts inside an object.
internal spec fn Space.objects_are_apart(self) -> Bool {
  every address: Int {
    every cell: Int {
      if @has_object_at(address)
          and address < cell
          and (@has_object_at(cell) or @gap_starts.holds(cell)) {
        address + @memory.at(address).cells <= cell
      }
    }
  }
}

internal spec fn Space.births_agree(self) -> Bool {
  every address: Int {
    if @has_object_at(address) {
      @admits_birth(address / page_cells, layout.birth_epoch(@memory.at(address).header))
    }
  }
}

spec fn Space.admits_birth(self, page: Int, epoch: Int) -> Bool {
  0 <= page < @shared_births.size and (@shared_births[page] == 0 or @shared_births[page] == epoch)
}

internal spec fn Space.is_nursery(self, page: Int) -> Bool {
  0 <= page < @is_in_nursery.size and @is_in_nursery[page]
}

internal spec fn Space.flags_agree(self) -> Bool {
  @marked.is_within(@allocated)
    and @exposed.is_within(@allocated)
    and @queued.is_within(@allocated)
    and every address: Int {
      if @has_object_at(address) and not @marked.holds(address) {
        @is_nursery(address / page_cells)
      }
    }
}

// Only an extension can store a link to an object that has been reclaimed.
internal spec fn Space.protected_links_are_live(self) -> Bool {
  every address: Int {
    if @has_object_at(address) and not @exposed.holds(address) {
      every value in @memory.at(address).slots {
        if value.is_link() { @graph().is_live(value) }
      }
    }
  }
}

// What marking relies on, and keeps true.
internal spec fn Space.can_be_marked(self) -> Bool {
  @sizes_agree()
    and @objects_fit()
    and @births_agree()
    and @flags_agree()
    and @protected_links_are_live()
}

// One of a cursor's later gaps, or at -1 the one that it's filling. Any other is empty.
spec fn Space.held(self, cursor: Int, at: Int) -> Gap { held_by(@cursors, cursor, at) }

spec fn held_by(cursors: [Cursor], cursor: Int, at: Int) -> Gap {
  opaque

  if cursor < 0 or cursor >= cursors.size { return Gap {} }
  if at == -1 { cursors[cursor].gap } else { cursors[cursor].later.get(at) else Gap {} }
}

// Whether these cells are in one page, and overlap no object, and no gap starts after the first.
spec fn Space.is_free(self, start: Int, end: Int) -> Bool {
  0 <= start < end
    and start / page_cells == (end - 1) / page_cells
    and (every address: Int {
      if @has_object_at(address) {
        address + @memory.at(address).cells <= start or address >= end
      }
    })
    and every cell in start + 1..end { not @gap_starts.holds(cell) }
}

// Whether new small objects may go in this page.
spec fn Space.is_filling(self, page: Int) -> Bool {
  @memory.has_small(page)
    and @is_nursery(page)
    and not @open_pages.lists(page)
    and @admits_birth(page, @epoch)
}

spec fn is_apart(gap: Gap, start: Int, end: Int) -> Bool {
  gap.end <= gap.start or gap.end <= start or gap.start >= end
}

spec fn Space.no_cursor_holds(self, start: Int, end: Int) -> Bool {
  every cursor: Int {
    every at: Int { is_apart(@held(cursor, at), start, end) }
  }
}

// Whether a cursor or an object could be given these cells.
spec fn Space.is_spare(self, start: Int, end: Int) -> Bool {
  @is_free(start, end) and @is_filling(start / page_cells) and @no_cursor_holds(start, end)
}

spec fn Space.can_fill(self, start: Int, end: Int) -> Bool {
  @is_spare(start, end) and every cell in start..end { @memory.is_blank(cell) }
}

// The cursors' gaps are free and don't overlap, and those that are being filled are nil.
spec fn Space.cursors_agree(self) -> Bool {
  (every cursor: Int {
    every at: Int {
      gap = @held(cursor, at)
      if gap.start < gap.end {
        @is_free(gap.start, gap.end)
          and @is_filling(gap.start / page_cells)
          and (at != -1 or every cell in gap.start..gap.end { @memory.is_blank(cell) })
      }
    }
  })
    and every cursor: Int {
      every at: Int {
        every other: Int {
          every other_at: Int {
            gap = @held(cursor, at)
            if gap.start < gap.end and (other != cursor or other_at != at) {
              is_apart(@held(other, other_at), gap.start, gap.end)
            }
          }
        }
      }
    }
}

// Whether a page's bits show its gaps as a sweep leaves them.
spec fn Space.is_swept(self, page: Int) -> Bool {
  @memory.has_small(page)
    and gaps.are_separate(@gap_starts.groups_of(page), @allocated.groups_of(page))
}

spec fn Space.is_unused(self, page: Int) -> Bool {
  start = page * page_cells
  (every cell in start..start + page_cells { not @has_object_at(cell) })
    and every cell in start + 1..start + page_cells { not @gap_starts.holds(cell) }
}

// Whether no list or cursor would hand out this page's cells.
spec fn Space.is_unlisted(self, page: Int) -> Bool {
  0 <= page < @memory.page_count()
    and not @open_pages.lists(page)
    and not includes(@vacant_pages, page)
    and @no_cursor_holds(page * page_cells, (page + 1) * page_cells)
}

spec fn Space.open_pages_agree(self) -> Bool {
  (every page: Int {
    if @open_pages.lists(page) { @is_swept(page) }
  })
    and every page: Int {
      if @open_pages.lists_as_empty(page) { @is_unused(page) and not includes(@nursery, page) }
    }
}

spec fn includes(pages: [Size], page: Int) -> Bool {
  any listed in pages { listed == page }
}

spec fn is_distinct(pages: [Size]) -> Bool {
  every second in 0..pages.size {
    every first in 0..second { pages[first] != pages[second] }
  }
}

spec fn Space.vacant_pages_agree(self) -> Bool {
  is_distinct(@vacant_pages) and every page in @vacant_pages {
    page < @memory.page_count()
      and not @memory.has_small(page)
      and @is_unused(page)
      and not @is_nursery(page)
  }
}

// Whether the set has just the pages that the list doesn't.
spec fn are_complements(used: Set<Size>, vacant: [Size], page_count: Int) -> Bool {
  opaque

  every page: Size {
    used.has(page) == (page < page_count and not includes(vacant, page))
  }
}

proof fn objects_are_in_used_pages(space: Space) {
  require space.sizes_agree(), space.vacant_pages_agree()
  require are_complements(space.used_pages, space.vacant_pages, space.memory.page_count())
  claim every address: Int {
    if space.has_object_at(address) { space.used_pages.has(address / page_cells) }
  }
}

spec fn Space.nursery_agrees(self) -> Bool {
  is_distinct(@nursery) and every page in @nursery { @is_nursery(page) }
}

spec fn Space.has_no_cursor(self) -> Bool {
  every cursor: Int {
    every at: Int { @held(cursor, at).end <= @held(cursor, at).start }
  }
}

spec fn Space.is_empty(self, page: Int) -> Bool {
  every cell in page * page_cells..(page + 1) * page_cells { not @has_object_at(cell) }
}

spec fn Space.is_all_old(self, page: Int) -> Bool {
  every cell in page * page_cells..(page + 1) * page_cells {
    if @has_object_at(cell) { @marked.holds(cell) }
  }
}

// Whether a sweep has left this address as it was.
spec fn Space.has_left(self, before: Space, address: Int) -> Bool {
  @has_object_at(address) == before.has_object_at(address)
    and (not @has_object_at(address) or @memory.at(address) == before.memory.at(address))
    and @marked.holds(address) == before.marked.holds(address)
    and @exposed.holds(address) == before.exposed.holds(address)
    and @queued.holds(address) == before.queued.holds(address)
}

// What sweeping one page does to the bitmaps.
spec fn Space.has_sweep_of(self, before: Space, page: Int) -> Bool {
  identical(self, Space {
    ..before,
    allocated: @allocated,
    exposed: @exposed,
    queued: @queued,
    gap_starts: @gap_starts,
    object_count: @object_count,
  })
    and @sizes_agree()
    and @allocated.differs_only_in_page(before.allocated, page)
    and @gap_starts.differs_only_in_page(before.gap_starts, page)
    and (every address: Int {
      if address / page_cells == page {
        @has_swept(before, address)
      } else {
        @has_left(before, address)
      }
    })
    and (every cell: Int {
      cell / page_cells == page or @gap_starts.holds(cell) == before.gap_starts.holds(cell)
    })
    and @has_widened_gaps(before, page)
}

spec fn Space.has_widened_gaps(self, before: Space, page: Int) -> Bool {
  gaps.are_separate(@gap_starts.groups_of(page), @allocated.groups_of(page))
    and (not @is_empty(page) or @is_unused(page))
    and every survivor in page * page_cells..(page + 1) * page_cells {
      every gap in survivor + 1..(page + 1) * page_cells {
        if @has_object_at(survivor) and @gap_starts.holds(gap) {
          any cell in survivor + 1..gap + 1 {
            before.has_object_at(cell) or before.gap_starts.holds(cell)
          }
        }
      }
    }
}

// These two turn what sweep_groups says of a page's cells into facts about addresses.
proof fn page_is_swept(before: Space, after: Space, page: Int) {
  require before.sizes_agree(), after.sizes_agree(), 0 <= page < before.memory.page_count()
  require identical(after.memory, before.memory), identical(after.marked, before.marked)
  require sweep.keeps_reached(
    after.allocated.groups_of(page),
    before.marked.groups_of(page),
    after.exposed.groups_of(page),
    after.queued.groups_of(page),
    before.exposed.groups_of(page),
    before.queued.groups_of(page),
  )
  claim every address in page * page_cells..(page + 1) * page_cells {
    after.has_swept(before, address)
  } by {
    bitmap.page_bit(after.allocated, page, address)
    bitmap.page_bit(before.marked, page, address)
  }
}

proof fn gaps_are_widened(before: Space, after: Space, page: Int) {
  require before.sizes_agree(), after.sizes_agree(), 0 <= page < before.memory.page_count()
  require before.memory.page_count() == after.memory.page_count()
  require gaps.are_widened(
    after.gap_starts.groups_of(page),
    before.gap_starts.groups_of(page),
    before.allocated.groups_of(page),
    after.allocated.groups_of(page),
  )
  claim after.has_widened_gaps(before, page)

  bitmap.page_bits(after.gap_starts, page)
  bitmap.page_bits(before.gap_starts, page)
  bitmap.page_bits(after.allocated, page)
  bitmap.page_bits(before.allocated, page)
}

proof fn sweep_is_consistent(before: Space, after: Space, page: Int) {
  require before.is_consistent(), before.has_no_cursor(), before.is_unlisted(page)
  require after.has_sweep_of(before, page)
  claim after.is_consistent()

  prove after.allocated.is_within(before.allocated)
  prove after.objects_are_apart()
}

internal spec fn Space.has_only_new_words(self, before: Space, address: Int) -> Bool {
  identical(self, Space { ..before, memory: @memory })
    and @memory.has_only_new_words(before.memory, address)
}

// No other object, and no gap, shares an object's slots.
internal proof fn slots_are_apart(before: Space, space: Space, address: Int) {
  require before.is_valid(), before.has_object_at(address)
  require space.has_only_new_words(before, address)
  claim space.is_valid() and space.differs_only_in_slots(before, address)

  memory.slots_are_its_own(before.memory, space.memory, address)
}

// Whether a change has left alone every word but the slots of exposed objects.
internal spec fn Space.has_only_exposed_words(self, before: Space) -> Bool {
  identical(self, Space { ..before, memory: @memory })
    and @memory.has_new_words_among(before.memory, before.exposed)
}

// The same, in terms of objects.
internal spec fn Space.differs_only_in_exposed(self, before: Space) -> Bool {
  identical(self, Space { ..before, memory: @memory }) and every address: Int {
    if before.has_object_at(address) {
      @memory.has_same_shape(before.memory, address)
        and @memory.at(address).cells == before.memory.at(address).cells
        and (before.exposed.holds(address) or @memory.at(address) == before.memory.at(address))
    }
  }
}

internal proof fn exposed_slots_are_apart(before: Space, space: Space) {
  require before.is_valid(), space.has_only_exposed_words(before)
  claim space.is_valid() and space.differs_only_in_exposed(before)

  exposed_slots_miss_objects(before, space)
  prove space.memory.has_same_pages(before.memory)
  prove space.cursors_agree()
}

proof fn exposed_slots_miss_objects(before: Space, space: Space) {
  require before.objects_fit(), before.objects_are_apart(), before.flags_agree()
  require space.has_only_exposed_words(before)
  claim space.differs_only_in_exposed(before)

  prove every address: Int {
    if before.has_object_at(address) {
      space.memory.has_same_shape(before.memory, address)
        and space.memory.at(address).cells == before.memory.at(address).cells
        and (before.exposed.holds(address) or space.memory.at(address) == before.memory.at(address))
    }
  }
}

internal proof fn stays_consistent(before: Space, space: Space) {
  require before.is_consistent(), space.has_only_new_marks(before), space.flags_agree()
  claim space.is_consistent()
}

// Whether a change has protected these objects, and done nothing else.
internal spec fn Space.has_protected(self, before: Space, addresses: [u32]) -> Bool {
  identical(self, Space { ..before, exposed: @exposed })
    and @exposed.groups.size == before.exposed.groups.size
    and every address: Int {
      @exposed.holds(address)
        == (before.exposed.holds(address) and not any listed in addresses { listed == address })
    }
}
