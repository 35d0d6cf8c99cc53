// Checks runs of values for links that dangle or lead to young objects. A copy needs both checks,
// and protecting a lent object again needs the first. A run may have millions of values.

part of space

// Checking this many slots is enough work to be worth handing to another thread.
internal const slots_per_thread = 1 << 15

internal spec fn Space.links_are_live(self, address: Int) -> Bool {
  @are_live(@memory.at(address).slots)
}

// Whether no link among the values is dangling.
internal spec fn Space.are_live(self, values: [Value]) -> Bool {
  every value in values {
    if value.is_link() { @graph().is_live(value) }
  }
}

internal fn Space.has_dangling_link(self, address: u32) -> Bool {
  proved require @is_valid() and @has_object_at(address)
  claim result == not @links_are_live(address)

  @any_dangles(@slots(address))
}

internal fn Space.any_dangles(self, values: [Value]) -> Bool {
  proved require @sizes_agree() and @objects_fit() and @births_agree()
  claim result == not @are_live(values)

  if values.size <= slots_per_thread { return @any_dangles_here(values) }

  parts = parallel.filled_by(
    values.size.ceil_div(slots_per_thread),
    part => @any_dangles_here(values.chunk_up_to(part, slots_per_thread)),
  )

  prove every at, item in values {
    item == values.chunk_up_to(at / slots_per_thread, slots_per_thread)[at % slots_per_thread]
      and (parts[at / slots_per_thread] or not item.is_link() or @graph().is_live(item))
  }

  parts.has(true)
}

simd fn Space.any_dangles_here(self, values: [Value]) -> Bool {
  proved require @sizes_agree() and @objects_fit() and @births_agree()
  claim result == not @are_live(values)

  tail = blocks.tail_start(values)
  for start in 0..tail by block_size {
    invariant @are_live(values[..start])

    block = blocks.starting_at(values, start)
    if blocks.are_neighbors(block) and @are_surely_live(block) { continue }
    if blocks.any_link(block, link => not @has_target(link.target())) { return true }
  }

  values[tail..].any(item => item.is_link() and not @has_target(item.target()))
}

// Checks links that have one page and one birth, and reads none of their targets.
inline fn Space.are_surely_live(self, neighbors: [Value]) -> Bool {
  proved require @sizes_agree() and @births_agree() and neighbors.size == block_size
  proved require every link in neighbors { blocks.is_neighbor(link, neighbors[0]) }
  claim if result { @are_live(neighbors) }

  first = neighbors[0].target()
  page = page_of(first.address)
  if @shared_births.get(page) != first.born { return false }

  groups = @allocated.page(page)[..groups_per_page]
  var all: u64 = 1
  for at, link in neighbors {
    invariant all <= 1
      and every done in neighbors[..at] { all == 0 or @allocated.holds(done.address()) }

    all &= groups[link.address() / group_size % groups_per_page] >> (link.address() % group_size)
  }

  all != 0
}

internal simd fn Space.any_is_young(self, values: [Value]) -> Bool {
  proved require @sizes_agree() and @flags_agree() and @are_live(values)
  claim result == any link in values { link.is_link() and not @marked.holds(link.address()) }

  tail = blocks.tail_start(values)
  for start in 0..tail by block_size {
    block = blocks.starting_at(values, start)
    if blocks.are_neighbors(block) and not @may_be_unmarked(block[0].address()) { continue }
    if blocks.any_link(block, link => not @marked.has(link.address())) { return true }
  }

  values[tail..].any(item => item.is_link() and not @marked.has(item.address()))
}
