// The memory that objects live in: pages of cells, and the bits that give each cell's state.
//
// An address is a page's number and then a cell's. A page's words are never resized while it has
// an object in it, so objects don't move.

import ./layout { Header, SizeClass, TypeNumber, cell_sizes, class_count, page_words }
import ./value { Epoch, Object, Value }

const addresses_per_page = page_words / cell_sizes[0]
const group_size = 64
const groups_per_page = addresses_per_page / group_size

// All 2^32 addresses belong to pages that are in use.
pub data HeapFull {}

pub HeapFull is Shown {
  fn text(self) -> Text { "the heap has no addresses left" }
}

// The state of 64 neighboring cells, with a bit for each. It's kept apart from the objects, so
// that a sweep never touches them.
internal data Group {
  allocated: u64 = 0,
  // A mark stays set until the next full collection, and is what makes an object old.
  marked: u64 = 0,
  // An extension may change these objects without telling anyone.
  exposed: u64 = 0,
  // The exposed objects that this collection has reached without marking. The sweep clears it.
  visited: u64 = 0,
}

internal fn page_of(address: u32) -> Size { address / addresses_per_page }
internal fn group_of(address: u32) -> Size { address / group_size }

// Selects an address's bit in its Group.
internal fn bit_of(address: u32) -> u64 { u64(1) << (address % group_size) }

internal type Page {
  words: List<Value> = [],
  cell_words: Size = 0,
  cell_count: Size = 0,
  class: SizeClass? = none,
  // A bit for each card that's waiting to be scanned.
  dirty_cards: List<u64> = [],
  // Whether the page is in its class's open_pages.
  is_open: Bool = false,
  is_in_nursery: Bool = false,
}

// A stretch of an object's slots. Writes are remembered by card, so that one write to a huge array
// doesn't cost a scan of all of it.
internal data Card { address: u32, index: Size }

// A small object is a single card.
internal const card_slots = layout.max_small_words

// Either a page has one cell or its objects have one card each, so this is unique in the page.
fn Card.position(self) -> Int { @address % addresses_per_page + @index }

// The free cells of one group, which a size class is handing out.
type Run { first_address: u32 = 0, free: u64 = 0 }

internal type Space {
  // A tracer reaches these two directly, so that it can set marks while it borrows slots.
  internal readonly pages: List<Page> = [],
  internal groups: List<Group> = [],
  runs: [Run; class_count] = [Run {}; class_count],
  // For each size class, the pages that may have a free cell. The last is filled first.
  open_pages: List<List<Size>>,
  vacant_pages: List<Size> = [],
  // The pages that may have an unmarked object. A young collection sweeps only these.
  nursery: List<Size> = [],
  max_pages: Size,
  internal readonly epoch: Epoch = 1,
  internal readonly object_count: Size = 0,
}

internal fn Space.new(max_pages: Size = (1 << 32) / addresses_per_page) -> Space {
  Space { open_pages: List.filled(class_count, List<Size>()), max_pages }
}

internal fn Space.group(self, address: u32) -> edit Group { @groups[group_of(address)] }

internal fn Space.header(self, address: u32) -> Value {
  page = @pages[page_of(address)]
  page.words[page.cell_start(address)]
}

internal inline fn Space.slots(self, address: u32) -> edit [Value] {
  @pages[page_of(address)].slots(address)
}

internal inline fn Page.slots(self, address: u32) -> edit [Value] {
  start = @cell_start(address)
  @words[start + 1..start + @cell_words - layout.spare_words(@words[start])]
}

fn Page.cell_start(self, address: u32) -> Int { Int(address % addresses_per_page) * @cell_words }

internal inline fn Space.has(self, object: Object) -> Bool {
  group = @groups.get(group_of(object.address)) else return false
  (group.allocated & bit_of(object.address)) != 0
    and layout.birth_epoch(@header(object.address)) == object.born
}

// This tests the mark first, which saves reading the header of an old object.
internal inline fn Space.has_unmarked(self, object: Object) -> Bool {
  group_of(object.address) < @groups.size and not @is_marked(object.address) and @has(object)
}

internal inline fn Space.prefetch(self, address: u32) {
  page = @pages[page_of(address)]
  page.words.prefetch(page.cell_start(address))
}

internal fn Space.is_marked(self, address: u32) -> Bool {
  (@group(address).marked & bit_of(address)) != 0
}

internal fn Space.is_exposed(self, address: u32) -> Bool {
  (@group(address).exposed & bit_of(address)) != 0
}

internal fn Space.is_dirty(self, card: Card) -> Bool {
  bits = @pages[page_of(card.address)].dirty_cards[card.position() / 64]
  ((bits >> (card.position() % 64)) & 1) == 1
}

internal fn Space.set_dirty(edit self, card: Card, is_dirty: Bool) {
  edit bits = @pages[page_of(card.address)].dirty_cards[card.position() / 64]
  bit = u64(1) << (card.position() % 64)
  if is_dirty { bits |= bit } else { bits &= ~bit }
}

internal fn Space.reserved_bytes(self) -> Int { 8 * @pages.sum(page => page.words.size) }

internal inline fn Space.allocate(edit self, type_number: TypeNumber, slot_count: Size) -> Object {
  words = slot_count + 1
  address = if layout.size_class(words) is some(class) {
    @take_cell(class)
  } else {
    u32(@add_page(none, words) * addresses_per_page)
  }

  edit page = @pages[page_of(address)]
  start = page.cell_start(address)
  spare_words = u8(page.cell_words - words)
  page.words[start] = Header { born: @epoch, type_number, spare_words }.pack()
  page.words[start + 1..start + words].fill(Value.nil())
  @group(address).allocated |= bit_of(address)
  @object_count += 1
  Object { address, born: @epoch }
}

inline fn Space.take_cell(edit self, class: SizeClass) -> u32 {
  if @runs[class].free == 0 { @runs[class] = @next_run(class) }

  edit run = @runs[class]
  address = run.first_address + u32(run.free.trailing_zeros())
  run.free &= run.free - 1
  address
}

fn Space.next_run(edit self, class: SizeClass) -> Run {
  loop {
    number = @open_pages[class].last() else {
      @open(@add_page(class, cell_sizes[class]), class)
      continue
    }

    if @first_run(number) is some(run) {
      @add_to_nursery(number)
      return run
    }

    _ = @open_pages[class].pop()
    @pages[number].is_open = false
  }
}

fn Space.open(edit self, page_number: Size, class: SizeClass) {
  @pages[page_number].is_open = true
  @open_pages[class].push(page_number)
}

fn Space.add_to_nursery(edit self, page_number: Size) {
  if not replace(edit @pages[page_number].is_in_nursery, true) { @nursery.push(page_number) }
}

fn Space.first_run(self, page_number: Size) -> Run? {
  cell_count = @pages[page_number].cell_count
  for first_cell in 0..cell_count by group_size {
    first_address = u32(page_number * addresses_per_page + first_cell)
    cells = u64.max_value() >> max(first_cell + group_size - cell_count, 0)
    free = cells & ~@group(first_address).allocated
    if free != 0 { return Run { first_address, free } }
  }

  none
}

// Returns the number of an empty page. With no class, it has just one cell.
fn Space.add_page(edit self, class: SizeClass?, cell_words: Size) -> Size {
  number = @new_page_number()
  size = if class is none { cell_words } else { page_words }
  edit page = @pages[number]

  // A page that a young collection emptied still has its memory, and allocate clears each cell.
  if page.words.size != size { page.words = List.filled(size, Value.nil()) }
  page.class = class
  page.cell_words = cell_words
  page.cell_count = size / cell_words
  page.dirty_cards.grow_to((page.cell_count * cell_words.ceil_div(card_slots)).ceil_div(64), 0)
  @add_to_nursery(number)
  number
}

fn Space.new_page_number(edit self) -> Size {
  if @vacant_pages.pop() is some(number) { return number }
  if @pages.size == @max_pages { fail HeapFull {} }

  @pages.push(Page {})
  @groups.grow_by(groups_per_page, Group {})
  @pages.size - 1
}

internal fn Space.clear_marks(edit self) {
  for edit group in @groups { group.marked = 0 }
}

// Frees every object that wasn't reached, and gives back the memory of the pages that are empty.
internal fn Space.sweep_all(edit self) {
  for edit open in @open_pages { open.clear() }
  @vacant_pages.clear()
  @nursery.clear()

  // The lowest pages are listed last, so that they're filled first and the highest can drain.
  for number in reverse 0..@pages.size {
    @pages[number].is_open = false
    @sweep_page(number)
  }

  for number in @vacant_pages { @pages[number] = Page {} }
  @start_epoch()
}

// Frees the young objects that weren't reached. Empty pages keep their memory for the next ones.
internal fn Space.sweep_nursery(edit self) {
  for number in replace(edit @nursery, []) { @sweep_page(number) }
  @start_epoch()
}

fn Space.sweep_page(edit self, number: Size) {
  first = number * groups_per_page
  var survivors = 0, freed = 0, has_young = false
  for edit group in @groups[first..first + @pages[number].cell_count.ceil_div(group_size)] {
    reached = group.marked | group.visited
    survivors += reached.count_ones()
    freed += (group.allocated & ~reached).count_ones()
    if reached != group.marked { has_young = true }
    group = Group { allocated: reached, marked: group.marked, exposed: group.exposed & reached }
  }

  @object_count -= freed
  @pages[number].is_in_nursery = false
  if has_young { @add_to_nursery(number) }
  @offer_free_cells(number, survivors)
}

// Lists a page that was swept where allocation will find it.
fn Space.offer_free_cells(edit self, number: Size, survivors: Size) {
  edit page = @pages[number]
  if page.is_open { return }

  if survivors == 0 {
    // A large object's memory is unlikely to be the right size for another.
    if page.class is none { page = Page {} }
    @vacant_pages.push(number)
  } else if page.class is some(class) and survivors < page.cell_count {
    @open(number, class)
  }
}

fn Space.start_epoch(edit self) {
  @runs.fill(Run {})
  @epoch = value.next_epoch(@epoch)
}
