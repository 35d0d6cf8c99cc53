// Why writing some objects' slots leaves the rest of memory alone.

part of memory

// Whether a page's word is a slot of one of these objects.
internal spec fn Memory.is_slot_among(self, objects: Bitmap, page: Int, word: Int) -> Bool {
  opaque

  any address: Int {
    first = address % page_cells * cell_words + 1
    objects.holds(address)
      and page == address / page_cells
      and first <= word < first + @at(address).slots.size
  }
}

// Whether a change has left alone every word but these objects' slots.
internal spec fn Memory.has_new_words_among(self, before: Memory, objects: Bitmap) -> Bool {
  @small.size == before.small.size and @large.size == before.large.size and every page: Int {
    @has_small(page) == before.has_small(page)
      and @page(page).size == before.page(page).size
      and every word in 0..@page(page).size {
        @page(page)[word] == before.page(page)[word] or before.is_slot_among(objects, page, word)
      }
  }
}

// Whether none of these objects has any of these cells, except for one that starts at `owner`.
internal spec fn Memory.is_clear_of(
  self,
  objects: Bitmap,
  start: Int,
  end: Int,
  owner: Int?,
) -> Bool {
  every address: Int {
    if objects.holds(address) and address != owner {
      @at(address).cells > 0 and (address + @at(address).cells <= start or address >= end)
    }
  }
}

internal proof fn object_stays(before: Memory, after: Memory, objects: Bitmap, address: Int) {
  body = before.at(address)

  require after.has_new_words_among(before, objects), body.cells > 0
  require before.is_clear_of(objects, address, address + body.cells, address)

  claim after.has_same_shape(before, address) and after.at(address).cells == body.cells
  claim objects.holds(address) or after.at(address) == body

  page = address / page_cells
  start = address % page_cells * cell_words
  prove not before.is_slot_among(objects, page, start)
  prove after.page(page)[start] == before.page(page)[start]
  prove every word in start..start + 1 + body.slots.size {
    objects.holds(address) or not before.is_slot_among(objects, page, word)
  }
}

internal proof fn cell_stays_blank(before: Memory, after: Memory, objects: Bitmap, cell: Int) {
  require after.has_new_words_among(before, objects), before.is_blank(cell)
  require before.is_clear_of(objects, cell, cell + 1, none)
  claim after.is_blank(cell)

  start = cell % page_cells * cell_words
  prove not before.is_slot_among(objects, cell / page_cells, start)
  prove not before.is_slot_among(objects, cell / page_cells, start + 1)
}
