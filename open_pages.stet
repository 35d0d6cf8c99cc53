// The pages that have room for small objects, sorted by the largest gap in each.

import ./layout { cell_words, max_small_words, page_cells }

// A page's bin is the number of cells in its gap, up to what the largest small object needs.
const roomy_bin = max_small_words / cell_words
const empty_bin = roomy_bin + 1
const bin_count = empty_bin + 1

type Place { bin: u16, position: u32 }

internal type OpenPages {
  bins: List<List<u32>> = [],
  // A bit for each bin that has a page.
  occupied: [u64; bin_count / 64 + 1] = [0; bin_count / 64 + 1],
  // Where each page is listed, by its number.
  places: List<Place?> = [],
}

internal fn OpenPages.new() -> OpenPages { OpenPages {} }

internal fn OpenPages.add(edit self, page: Size, largest_gap: Size) {
  bin = if largest_gap == page_cells { empty_bin } else { min(largest_gap, roomy_bin) }
  @bins.grow_to(bin_count, [])
  @places.grow_to(page + 1, none)
  @places[page] = Place { bin: u16(bin), position: u32(@bins[bin].size) }
  @bins[bin].push(u32(page))
  @occupied[bin / 64] |= u64(1) << (bin % 64)
}

// Does nothing if the page isn't listed.
internal fn OpenPages.remove(edit self, page: Size) {
  if page >= @places.size { return }

  place = @places[page].take() else return
  edit bin = @bins[place.bin]
  bin.swap_remove(place.position)
  if bin.get(place.position) is some(moved) { @places[moved] = place }
  if bin.is_empty() { @occupied[place.bin / 64] &= ~(u64(1) << (place.bin % 64)) }
}

// Removes the page that has the tightest fit for a small object, so an empty one comes last.
internal fn OpenPages.take_fitting(edit self, cells: Size) -> Size? {
  for at in cells / 64..@occupied.size {
    fitting = @occupied[at] & (u64.max_value() <<% max(cells - at * 64, 0))
    if fitting == 0 { continue }

    page = @bins[at * 64 + fitting.trailing_zeros()].last() else panic("the bin has a page")
    @remove(page)
    return page
  }

  none
}

internal fn OpenPages.take_empty(edit self) -> Size? { @take_fitting(empty_bin) }
