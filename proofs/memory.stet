// Which words a change to some objects' slots may touch.

part of memory

// Whether a page's word is a slot of one of these objects.
internal spec fn Memory.is_slot_among(self, objects: Bitmap, page: Int, word: Int) -> Bool {
  opaque

  any address: Int {
    first = address % page_cells * cell_words + 1
    objects.holds(address)
      and page == address / page_cells
      and first <= word < first + @at(address).slots.size
  }
}

// Whether a change has left alone every word but these objects' slots.
internal spec fn Memory.has_new_words_among(self, before: Memory, objects: Bitmap) -> Bool {
  @small.size == before.small.size and @large.size == before.large.size and every page: Int {
    @has_small(page) == before.has_small(page)
      and @page(page).size == before.page(page).size
      and every word in 0..@page(page).size {
        @page(page)[word] == before.page(page)[word] or before.is_slot_among(objects, page, word)
      }
  }
}
