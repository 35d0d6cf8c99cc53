import ./layout { SmallSize }

test "objects of every size keep their own slots, across several pages" {
  var space = Space.new(), objects = List<Object>(), sizes = List<Int>()
  for slot_count in 0..layout.max_small_words + 3 {
    for _ in 0..layout.page_words / (slot_count + 1) + 2 {
      object = space.allocate(0, slot_count)
      space.slots(object.address).fill(Value.int(objects.size))
      objects.push(object)
      sizes.push(slot_count)
    }
  }

  for number, object in objects {
    slots = space.slots(object.address)
    expect space.has(object) and slots.size == sizes[number]
    expect slots.all(slot => slot == Value.int(number))
  }
}

test "a full space refuses only what needs another page" {
  var space = Space.new(max_pages: 1)
  _ = space.allocate(0, 511)
  expect space.allocate(0, each(1, 5000)) fails HeapFull {}
  for _ in 0..3 { _ = space.allocate(0, 511) }
  expect space.allocate(0, 511) fails HeapFull {}
  expect space.object_count == 4
}

test "a sweep makes room in a full space, for objects of any size" {
  var space = Space.new(max_pages: 1)
  for _ in 0..4 { _ = space.allocate(0, 511) }
  expect space.allocate(0, 511) fails HeapFull {}
  if each(true, false) { space.sweep_all() } else { space.sweep_nursery() }
  expect space.allocate(0, each(1, 511, layout.page_words - 1, 5000)) succeeds
}

test "a cell's objects are told apart when the epochs start over" {
  var space = Space { ..Space.new(), epoch: (1 << 31) - 1 }
  dead = space.allocate(0, 1)
  space.sweep_nursery()
  heir = space.allocate(0, 1)
  expect heir.address == dead.address and space.has(heir) and not space.has(dead)
}

test "an address beyond the last page has no object" {
  stranger = Object { address: u32.max_value(), born: 1 }
  expect not Space.new().has(stranger) and not Space.new().has_unmarked(stranger)
}

test "the gaps between survivors are filled before a page is added" {
  var space = Space.new(max_pages: 3)
  for at in 0..3 * page_cells {
    address = space.allocate(0, 1).address
    if at % 3 != 0 { space.marked.add(address) }
  }

  if each(true, false) { space.sweep_all() } else { space.sweep_nursery() }
  for _ in 0..page_cells {
    address = space.allocate(0, 1).address
    expect not space.marked.has(address)
  }

  expect space.allocate(0, 1) fails HeapFull {}
}

test "a full space hands out even its last free cell" {
  var space = Space.new(max_pages: 1)
  for at in 0..page_cells {
    address = space.allocate(0, 1).address
    if at != 700 { space.marked.add(address) }
  }

  space.sweep_all()
  expect space.allocate(0, 2) fails HeapFull {}
  expect space.allocate(0, 1).address == 700
}

test "a survivor doesn't keep the free cells that followed it" {
  var space = Space.new(max_pages: 1)
  for _ in 1..page_cells { space.marked.add(space.allocate(0, 1).address) }
  space.sweep_nursery()
  expect space.allocate(0, 1).address == page_cells - 1
}

test "a page is refilled if a quarter of it is free, or 64 cells in one gap, and not otherwise" {
  // One cell in each `spacing` dies, up to `count` of them.
  (spacing, count, is_refilled) =
    each((4, 256, true), (4, 255, false), (1, 64, true), (1, 63, false))
  var space = Space.new()
  for at in 0..page_cells {
    address = space.allocate(0, 1).address
    if at % spacing != 0 or at / spacing >= count { space.marked.add(address) }
  }

  if each(true, false) { space.sweep_all() } else { space.sweep_nursery() }
  expect space.allocate(0, 1).address == if is_refilled { 0 } else { page_cells }
}

test "a young sweep sets aside a page of narrow gaps in a large heap, until the next full one" {
  (survivors, old_pages, is_set_aside) = each((449, 3, true), (448, 3, false), (449, 2, false))
  var server = Server {}
  server.add_old_pages(old_pages)
  for at in 0..page_cells {
    address = server.space.allocate(0, 1).address
    if at * survivors % page_cells < survivors { server.keep(address) }
  }

  server.space.sweep_nursery()
  is_full = each(false, true)
  if is_full { server.space.sweep_all() }
  page = page_of(server.space.allocate(0, 1).address)
  expect page == old_pages + Int(is_set_aside and not is_full)
}

test "young collections stop sweeping a page once its objects are all old" {
  var space = Space.new()
  address = space.allocate(0, each(1, 600)).address

  // This is how a search keeps an exposed object young.
  space.queued.add(address)
  space.sweep_nursery()
  expect space.nursery == [0]

  space.marked.add(address)
  if each(true, false) { space.sweep_all() } else { space.sweep_nursery() }
  expect space.nursery.is_empty() and not space.may_be_unmarked(address)
}

type Step = small | large | keep_last | sweep_nursery | sweep_all

test "the reserved bytes are those of the pages that have memory" (steps: List<Step>) {
  var space = Space.new(max_pages: 3), last: u32? = none
  for step in steps {
    match step {
      :small => last = space.allocate(0, 511).address catch _ { continue }
      :large => last = space.allocate(0, 700).address catch _ { continue }
      :keep_last => if last is some(address) { space.marked.add(address) }
      :sweep_nursery => space.sweep_nursery()
      :sweep_all => {
        space.clear_marks()
        space.sweep_all()
      }
    }

    if step is :sweep_nursery | :sweep_all { last = none }
    pages = List.filled_by(space.memory.page_count(), page => u32(page * page_cells))
    words = pages.sum(page => space.memory.words(page).size)
    expect space.memory.reserved_bytes() == 8 * words
  }
}

// A space that serves requests. Moving to a new gap takes as long as making several objects,
// so the number of gaps stands for the time.
type Server { space: Space = Space.new(), objects: Int = 0, gaps: Int = 0, live_cells: Int = 0 }

fn Server.keep(edit self, address: u32) {
  @space.marked.add(address)
  @live_cells += layout.cells_for(@space.slot_count(address))
}

fn Server.add_old_pages(edit self, count: Size) {
  for _ in 0..4 * count { @keep(@space.allocate(0, 511).address) }
  @space.sweep_nursery()
}

// Each request makes 100 objects, with the sizes in turn, and its last few survive.
fn Server.allocate(edit self, requests: Size, sizes: [SmallSize], survivors: Size) {
  var ends = Set<Int>()
  for number in 0..100 * requests {
    slot_count = sizes[number % 100 % sizes.size]
    address = @space.allocate(0, slot_count).address
    if number % 100 >= 100 - survivors { @keep(address) }
    if not ends.swap_remove(address) { @gaps += 1 }
    ends.add(address + layout.cells_for(slot_count))
    @objects += 1
  }
}

fn Server.serve(edit self, rounds: Size, requests: Size, sizes: [SmallSize], survivors: Size) {
  for _ in 0..rounds {
    @allocate(requests, sizes, survivors)
    @space.sweep_nursery()
  }
}

test "an interpreter's new objects share gaps, though two of each request survive" {
  var server = Server {}
  server.add_old_pages(100)
  server.serve(rounds: 500, requests: 10, [1, 2, 2, 2, 2, 3, 3, 4, 6, 9, 16, 40], survivors: 2)
  expect server.objects / server.gaps >= 8
}

const mixes: List<List<SmallSize>> = [[1], [3], [7], [9], [40, 1], [1, 40], [2, 20, 5]]

test "scattered survivors of any size leave gaps that hold several objects" {
  sizes = mixes[each(0..mixes.size)]
  var server = Server {}
  server.add_old_pages(600)
  server.serve(rounds: 500, requests: 10, sizes, survivors: 2)
  expect server.gaps * 100 / server.objects <= 18
}

test "avoiding narrow gaps takes at most a fifth more memory than pages that are 3/4 full" {
  sizes = mixes[each(0..mixes.size)]
  old_pages = each(0, 30)
  var server = Server {}
  server.add_old_pages(old_pages)
  server.serve(rounds: 500, requests: 10, sizes, survivors: 2)

  survivors = server.live_cells - old_pages * page_cells
  round = 1000 / sizes.size * sizes.sum(size => layout.cells_for(size))
  packed = (old_pages + server.space.cursors.size) * page_cells + survivors * 4 / 3 + round
  expect server.space.memory.reserved_bytes() / 16 <= packed * 6 / 5
}

test "survivors of one size don't spoil the empty pages that much larger objects need" {
  sizes: [SmallSize; 4] = [0, 0, 0, each(3, 9, 16)]
  var server = Server {}
  server.add_old_pages(each(0, 100))
  before = server.space.memory.reserved_bytes() / 16
  for _ in 0..100 {
    server.allocate(requests: 80, sizes, survivors: 1)
    server.allocate(requests: 1, [511], survivors: 0)
    server.space.sweep_nursery()
  }

  round = 2000 * sizes.sum(size => layout.cells_for(size)) + 100 * layout.cells_for(511)
  packed = before + (server.live_cells - before) * 4 / 3 + round + 2 * page_cells
  expect server.space.memory.reserved_bytes() / 16 <= packed * 6 / 5
}
