// The pages that have room for small objects, sorted by the largest gap in each.

import ./layout { cell_words, max_small_words, page_cells }

// A page's bin is the number of cells in its gap, up to what the largest small object needs.
const roomy_bin = max_small_words / cell_words
const empty_bin = roomy_bin + 1
const bin_count = empty_bin + 1

type Place { bin: u16, position: u32 }

internal type OpenPages {
  bins: List<List<u32>> = [],
  // A bit for each bin that has a page.
  occupied: [u64; bin_count / 64 + 1] = [0; bin_count / 64 + 1],
  // Where each page is listed, by its number.
  places: List<Place?> = [],
  // How many of the pages aren't empty.
  internal readonly partly_filled: Size = 0,
}
  claim @bins.size <= bin_count
  // The bins and the places agree.
  claim every page, listing in @places {
    if listing is some(place) {
      place.bin < @bins.size
        and place.position < @bins[place.bin].size
        and @bins[place.bin][place.position] == page
    }
  }
  claim every bin, pages in @bins {
    every position, page in pages {
      page < @places.size
        and @places[page] is some(place)
        and place.bin == bin
        and place.position == position
    }
  }

// The bin that a page is in, or -1 if it isn't listed.
spec fn OpenPages.bin_of(self, page: Int) -> Int {
  if 0 <= page < @places.size and @places[page] is some(place) { Int(place.bin) } else { -1 }
}

internal spec fn OpenPages.lists(self, page: Int) -> Bool { @bin_of(page) >= 0 }

internal spec fn OpenPages.lists_as_empty(self, page: Int) -> Bool { @bin_of(page) == empty_bin }

internal spec fn OpenPages.differs_only_at(self, before: OpenPages, page: Int) -> Bool {
  every other: Int { other == page or @bin_of(other) == before.bin_of(other) }
}

internal fn OpenPages.new() -> OpenPages {
  claim every page: Int { not result.lists(page) }

  OpenPages {}
}

internal fn OpenPages.add(edit self, page: Size, largest_gap: Size) {
  proved require not @lists(page)
  claim @lists(page) and @lists_as_empty(page) == (largest_gap == page_cells)
  claim @differs_only_at(old self, page)

  bin = if largest_gap == page_cells { empty_bin } else { min(largest_gap, roomy_bin) }
  @bins.grow_to(bin_count, [])
  @places.grow_to(page + 1, none)
  @places[page] = Place { bin: u16(bin), position: u32(@bins[bin].size) }
  @bins[bin].push(u32(page))
  @partly_filled += Int(bin != empty_bin)
  @occupied[bin / 64] |= u64(1) << (bin % 64)
}

// Does nothing if the page isn't listed.
internal fn OpenPages.remove(edit self, page: Size) {
  claim not @lists(page) and @differs_only_at(old self, page)

  if page >= @places.size { return }

  place = @places[page].take() else return
  @partly_filled -= Int(place.bin != empty_bin)
  edit bin = @bins[place.bin]
  bin.swap_remove(place.position)
  if bin.get(place.position) is some(moved) { @places[moved] = place }
  if bin.is_empty() { @occupied[place.bin / 64] &= ~(u64(1) << (place.bin % 64)) }
}

// Removes the page that has the tightest fit for a small object, so an empty one comes last.
internal fn OpenPages.take_fitting(edit self, cells: Size) -> Size? {
  claim if result is some(page) {
    (old self).bin_of(page) >= cells and not @lists(page) and @differs_only_at(old self, page)
  } else {
    identical(self, old self)
  }

  for at in cells / 64..@occupied.size {
    fitting = @occupied[at] & (u64.max_value() <<% max(cells - at * 64, 0))
    if fitting == 0 { continue }

    page = @bins[at * 64 + fitting.trailing_zeros()].last() else panic("the bin has a page")
    @remove(page)
    return page
  }

  none
}

internal fn OpenPages.take_empty(edit self) -> Size? {
  claim if result is some(page) {
    (old self).lists_as_empty(page) and not @lists(page) and @differs_only_at(old self, page)
  } else {
    identical(self, old self)
  }

  @take_fitting(empty_bin)
}
