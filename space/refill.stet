// Chooses which pages allocation fills again, and in what order. These choices only trade memory
// against time, and none of them can harm an object.
//
// Moving to a new gap takes as long as making several objects, and a page that's filled again has
// to be swept again. So a sweep does one of three things with a page of small objects:
// - It opens the page to allocation, if it has a wide gap or many free cells.
// - It leaves the page closed until more of it dies, if it has neither.
// - It sets the page aside until the next full collection, if its free cells are worth having, but
//   only in narrow gaps, and the heap can spare them.

part of space

// A gap of this many cells is wide. It's quick to fill, whatever else is in its page.
const wide_gap_cells = 64

// A page of narrow gaps isn't worth filling and sweeping again with fewer free cells than this.
const min_free_cells = page_cells / 4

// With fewer than this it's still slow to fill, so it may be set aside.
const min_quick_cells = page_cells * 9 / 16

// The cells that are set aside are at most a sixth of the heap, which bounds the memory they cost.
const heap_per_cell_set_aside = 6

// An object with up to this many cells is tiny, and fits in most narrow gaps.
const max_tiny_cells = 4

// Larger objects pass over the partly filled pages while those are at most a 16th of the heap.
const heap_per_open_page = 16

// Opens a page of small objects that was just swept, leaves it closed or sets it aside.
inline fn Space.offer_gaps(edit self, page: Size, swept: Swept, collection: Collection) {
  proved require @sizes_agree() and @is_swept(page) and not @open_pages.lists(page)

  // If no page can be added, every free cell is needed.
  can_grow = @memory.page_count() < @max_pages
  has_enough = swept.free_cells >= (if can_grow { min_free_cells } else { 1 })

  // Such a page can't have a wide gap, which saves looking for one.
  if not has_enough and swept.free_cells < wide_gap_cells { return }

  largest_gap = @largest_gap(page)
  if largest_gap < wide_gap_cells {
    if not has_enough { return }
    if can_grow and @should_set_aside(swept, collection) {
      @cells_set_aside += swept.free_cells
      return
    }
  }

  @open_pages.add(page, largest_gap)
}

// Decides for a page whose gaps are all narrow. A full collection is when such pages come back, so
// it sets none aside. A page with a young object will be swept again, and would be counted twice.
inline fn Space.should_set_aside(self, swept: Swept, collection: Collection) -> Bool {
  collection is :young
    and not swept.has_young
    and swept.free_cells < min_quick_cells
    and @cells_set_aside + swept.free_cells <= @memory.reserved_cells() / heap_per_cell_set_aside
}

// A full collection sweeps every page, so it offers again all of those that were set aside.
inline fn Space.forget_pages_set_aside(edit self) { @cells_set_aside = 0 }

// Larger objects have a cursor of their own, so that they don't have to step around the tiny
// survivors.
inline fn cursor_for(cells: Size) -> Size { Int(cells > max_tiny_cells) }

// Chooses the open page to fill next, which is usually the one with the tightest fit.
//
// Larger objects take an empty page first, which leaves the narrow gaps to the tiny ones. If those
// don't keep up, this would scatter survivors over ever more pages, so it stops.
inline fn Space.take_open_page(edit self, cells: Size) -> Size? {
  if cells > max_tiny_cells
      and @open_pages.partly_filled <= @used_pages.size / heap_per_open_page
      and @open_pages.take_empty() is some(page) {
    return page
  }

  @open_pages.take_fitting(cells)
}
