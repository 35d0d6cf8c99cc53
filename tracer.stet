// Finds the objects that a collection has to keep.
//
// Survivors keep their marks, and a young collection stops at any object that's marked.
// Tracer.is_valid says why that's safe.

part proofs/tracer

import parallel
import ./bitmap { Bitmap }
import ./costs as totals { ExposureCost }
import ./graph
import ./layout
import ./rescans { Rescans }
import ./scanner
import ./search as searches { Search }
import ./space as spaces { Card, Space, card_slots }
import ./starts { Roots, Starts, full_starts, young_starts }
import ./value { Object, Value }

internal type Tracer { dirty_cards: List<Card> = [], old_exposed: Rescans = Rescans.new() }

// Between collections, every link from a marked object to an unmarked one is either in a card
// that's in dirty_cards, or in an exposed object that's in old_exposed.
internal spec fn Tracer.is_valid(self, space: Space) -> Bool {
  opaque

  space.protected_links_are_live() and @has_valid_lists(space) and every address: u32 {
    every slot: Size { @has_recorded(space, address, slot) }
  }
}

spec fn Tracer.has_recorded(self, space: Space, address: u32, slot: Size) -> Bool {
  opaque

  slots = space.memory.at(address).slots
  if not space.marked.holds(address) or space.exposed.holds(address) { return true }
  if slot >= slots.size or not slots[slot].is_link() { return true }
  space.marked.holds(slots[slot].address())
    or @dirty_cards.has(Card { address, index: slot / card_slots })
}

spec fn Tracer.has_valid_lists(self, space: Space) -> Bool {
  (every card: Card {
    if space.has_dirty(card) { @dirty_cards.has(card) }
  })
    and (every card in @dirty_cards { space.marked.holds(card.address) })
    and @old_exposed.is_valid(space.memory)
    and every address: u32 {
      @old_exposed.count_of(address)
        == Int(space.marked.holds(address) and space.exposed.holds(address))
    }
}

internal fn Tracer.new() -> Tracer { Tracer {} }

// Stores a link to a live object, behind the write barrier.
internal inline fn Tracer.write_link(
  edit self,
  edit space: Space,
  object: Object,
  slot: Size,
  target: Object,
) {
  proved require space.is_valid() and @is_valid(space) and space.is_alive(target)
  claim space.has_stored(old space, object, slot, Value.link(target))
  claim space.is_valid() and @is_valid(space)

  space.store(object, slot, Value.link(target))
  proof after_writing(self, old space, space, object.address)
  spec stored = space
  if space.marked.has(object.address) { @record_write(edit space, object.address, slot, target) }
  prove every address: u32 {
    every other: Size {
      if (old self).has_recorded(stored, address, other) { @has_recorded(space, address, other) }
    }
  }

  prove every address: u32 {
    every other: Size {
      address == object.address and other == slot or (old self).has_recorded(stored, address, other)
    }
  } by {
    prove (old self).has_recorded(old space, address, other)
  }
}

fn Tracer.record_write(edit self, edit space: Space, address: u32, slot: Size, target: Object) {
  proved require space.is_valid() and @has_valid_lists(space) and space.marked.holds(address)
  proved require slot < space.memory.at(address).slots.size
  claim space.is_valid() and @has_valid_lists(space)
  claim every card in old @dirty_cards { @dirty_cards.has(card) }
  claim space.marked.holds(target.address)
    or space.exposed.holds(address)
    or @dirty_cards.has(Card { address, index: slot / card_slots })

  if space.marked.has(target.address) or space.exposed.has(address) { return }

  @add_dirty_card(edit space, Card { address, index: slot / card_slots })
}

// Copies a run of slots, behind the write barrier.
internal inline fn Tracer.copy_slots(
  edit self,
  edit space: Space,
  source: u32,
  source_slot: Size,
  destination: u32,
  destination_slot: Size,
  count: Size,
) {
  proved require space.is_valid() and @is_valid(space)
  proved require space.has_object_at(source) and space.memory.has_run(source, source_slot, count)
  proved require space.has_object_at(destination)
    and space.memory.has_run(destination, destination_slot, count)
  proved require if space.exposed.holds(source) and not space.exposed.holds(destination) {
    space.are_live(space.memory.at(source).slots[source_slot..source_slot + count])
  }

  claim space.memory.has_copied(
    old space.memory,
    source,
    source_slot,
    destination,
    destination_slot,
    count,
  )
  claim every other: Int {
    if other != destination and space.has_object_at(other) {
      space.memory.at(other) == (old space).memory.at(other)
    }
  }

  claim space.is_valid() and @is_valid(space)

  space.copy_slots(source, source_slot, destination, destination_slot, count)
  proof after_copying(
    self,
    old space,
    space,
    source,
    source_slot,
    destination,
    destination_slot,
    count,
  )
  if space.marked.has(destination) and not space.exposed.has(destination) {
    @record_run(edit space, destination, destination_slot, destination_slot + count)
  }
}

// Dirties just the cards that a write to each of these slots would.
fn Tracer.record_run(edit self, edit space: Space, address: u32, start: Size, end: Size) {
  proved require @can_record_run(space, address, start, end)
  claim space.is_valid() and @is_valid(space)

  if end - start > spaces.slots_per_thread {
    return @record_long_run(edit space, address, start, end)
  }

  for index in start / card_slots..end.ceil_div(card_slots) {
    invariant space.is_valid()
      and @is_valid_outside(space, address, max(start, index * card_slots), end)

    if has_young_link(space, address, index, start, end) {
      @add_dirty_card(edit space, Card { address, index })
    }
  }
}

// Threads can't dirty cards, so they list their findings first. A short run is quicker with no
// list.
inline fn Tracer.record_long_run(
  edit self,
  edit space: Space,
  address: u32,
  start: Size,
  end: Size,
) {
  proved require @can_record_run(space, address, start, end)
  claim space.is_valid() and @is_valid(space)

  first_card = start / card_slots
  for at, is_found in find_young_links(space, address, start, end) {
    invariant space.is_valid()
      and @is_valid_outside(space, address, max(start, (first_card + at) * card_slots), end)

    if is_found {
      @add_dirty_card(edit space, Card { address, index: first_card + at })
    }
  }
}

// Looks at each card of a run, on several threads.
fn find_young_links(space: Space, address: u32, start: Size, end: Size) -> List<Bool> {
  proved require can_look_at(space, address, start, end)
  claim result.size == end.ceil_div(card_slots) - start / card_slots
  claim every at, is_found in result {
    is_found or has_only_old_links(space, address, start / card_slots + at, start, end)
  }

  first_card = start / card_slots
  parallel.filled_by(
    end.ceil_div(card_slots) - first_card,
    at => has_young_link(space, address, first_card + at, start, end),
  )
}

// Looks at the part of a run that's in one card.
inline fn has_young_link(space: Space, address: u32, index: Size, start: Size, end: Size) -> Bool {
  proved require can_look_at(space, address, start, end)
  claim result or has_only_old_links(space, address, index, start, end)

  first = max(start, index * card_slots)
  space.any_is_young(space.slots(address)[first..min(end, (index + 1) * card_slots)])
}

inline fn Tracer.add_dirty_card(edit self, edit space: Space, card: Card) {
  proved require space.is_valid() and @has_valid_lists(space) and space.marked.holds(card.address)
  proved require card.index == 0 or card.address % layout.page_cells == 0
  claim space.is_valid() and @has_valid_lists(space) and @dirty_cards.has(card)
  claim every other in old @dirty_cards { @dirty_cards.has(other) }

  if space.is_dirty(card) { return }

  space.set_dirty(card, true)
  @dirty_cards.push(card)
}

internal fn Tracer.record_exposure(
  edit self,
  edit space: Space,
  edit costs: [ExposureCost],
  address: u32,
) {
  proved require space.is_valid() and @is_valid(space) and space.has_object_at(address)
  claim space.is_valid() and @is_valid(space)
  claim every other: Int {
    space.exposed.holds(other) == (other == address or (old space).exposed.holds(other))
  }

  claim every number, cost in costs {
    before = (old costs)[number]
    is_counted =
      number == totals.type_at(space.memory, address) and not (old space).exposed.holds(address)
    cost.objects_exposed == before.objects_exposed + Int(is_counted)
      and cost == ExposureCost { ..before, objects_exposed: cost.objects_exposed }
  }

  if space.exposed.has(address) { return }

  space.exposed.add(address)
  costs[layout.type_number(space.memory.header(address))].objects_exposed += 1

  // An old object can't be made young again, since nothing records which old objects link to it.
  if space.marked.has(address) { @old_exposed.add(address) }
  prove every other: u32 {
    every slot: Size { @has_recorded(space, other, slot) }
  } by {
    prove (old self).has_recorded(old space, other, slot)
  }
}

// Protects some exposed objects, after a sweep. Young collections will skip them, so they become
// old, and so does all that they link to.
internal fn Tracer.protect(edit self, edit space: Space, addresses: [u32]) {
  proved require space.is_valid() and @is_valid(space) and space.has_only_exposed_young()
  proved require every address in addresses {
    space.has_object_at(address) and space.links_are_live(address)
  }

  claim space.is_valid() and @is_valid(space) and space.has_only_exposed_young()
  claim (old space.marked).is_within(space.marked)
  claim every address: u32 {
    space.exposed.holds(address)
      == ((old space).exposed.holds(address) and not addresses.has(address))
  }

  for at, address in addresses {
    // Each of these is listed for rescanning too, until it's dropped below.
    invariant @has_aged(space, old self, old space)
      and every done in addresses[..at] { is_old_with_targets(space, done) }

    @age_with_targets(edit space, address)
  }

  spec (aged, aged_space) = (self, space)
  for at, address in addresses {
    invariant space.has_protected(aged_space, addresses[..at])

    space.exposed.remove(address)
  }

  @old_exposed.drop_protected(space)
  proof after_protecting(old self, old space, aged, aged_space, self, space, addresses)
}

fn Tracer.age_with_targets(edit self, edit space: Space, address: u32) {
  proved require space.objects_fit()
    and space.has_object_at(address)
    and space.links_are_live(address)
  claim @has_aged(space, old self, old space) and is_old_with_targets(space, address)

  @age(edit space.marked, address)
  for at, slot in space.memory.slots(address) {
    invariant every done in space.memory.at(address).slots[..at] {
      if done.is_link() { space.marked.holds(done.address()) }
    }

    if slot.is_link() { @age(edit space.marked, slot.address()) }
  }
}

// Only an exposed object is still young after a sweep, so it has to be rescanned from now on.
inline fn Tracer.age(edit self, edit marked: Bitmap, address: u32) {
  if marked.has(address) { return }

  marked.add(address)
  @old_exposed.add(address)
}

internal spec fn Tracer.has_no_dirty_cards(self) -> Bool { @dirty_cards.is_empty() }

// Whether every young collection will scan the object.
internal spec fn Tracer.rescans(self, address: u32) -> Bool { @old_exposed.count_of(address) > 0 }

// Whether marking has reached exactly what it should from these starts, and the sweep can follow.
internal spec fn Tracer.has_marked(self, space: Space, starts: Starts) -> Bool {
  @is_ready_to_sweep(space) and every address: Int {
    space.has_reached(address) == space.graph().reaches(starts, address)
  }
}

// Marks the young objects that the roots or old objects reach, and returns the number of words that
// it scanned.
internal fn Tracer.mark_young(
  edit self,
  edit space: Space,
  edit costs: [ExposureCost],
  roots: Roots,
) -> Size {
  proved require space.is_valid() and @is_valid(space) and costs.size <= layout.max_types
  spec starts = young_starts(roots.all(), old space.marked)
  claim space.is_valid()
    and @has_marked(space, starts)
    and (old space.marked).is_within(space.marked)
  claim totals.has_charged(costs, old costs, space.memory, rescanned(old space, starts))

  var cards = @take_dirty_cards(edit space)

  // If an object was exposed after the write, all of it gets scanned, and its links checked.
  cards.retain(card => not space.exposed.has(card.address))
  var search = Search.new(proof_only(starts), cards)
  spec (first_search, first_space) = (search, space)
  proof searches.begins_well(search, space, first_search.dirty_cards())
  proof cards_hold_the_rest(old self, old space, first_search.dirty_cards())
  @old_exposed.begin_scan(space, edit costs)
  proof worklist_holds_the_rest(self, space)
  search.rescan(edit space, @old_exposed.worklist)
  search.finish(edit space, roots)
  proof searches.has_reached_exactly(search, space)
  proof spaces.stays_consistent(first_space, space)
  charge_young(edit costs, space, search.exposed_reached)
  proof charges_add_up(old space, starts, @old_exposed.worklist.objects, search.exposed_reached)
  @old_exposed.add_all(search.exposed_marked)
  search.words_scanned
}

// The objects that a young collection scans only because they're exposed. A new one would have been
// scanned even if it were protected.
internal spec fn rescanned(space: Space, starts: Starts) -> [u32] {
  opaque

  addresses_below(space.memory.page_count() * layout.page_cells)
    .filter(address => is_rescanned(space, starts, address))
}

spec fn is_rescanned(space: Space, starts: Starts, address: u32) -> Bool {
  space.exposed.holds(address)
    and space.graph().reaches(starts, address)
    and (space.marked.holds(address) or has_survived(space, address))
}

spec fn has_survived(space: Space, address: u32) -> Bool {
  layout.birth_epoch(space.memory.at(address).header) != space.epoch
}

// Charges a young collection's scans of exposed objects that were still young to their types.
fn charge_young(edit costs: [ExposureCost], space: Space, addresses: [u32]) {
  proved require every address in addresses { space.memory.at(address).cells > 0 }
  claim totals.has_charged(
    costs,
    old costs,
    space.memory,
    addresses.filter(address => has_survived(space, address)),
  )

  for at, address in addresses {
    invariant totals.has_charged(
      costs,
      old costs,
      space.memory,
      addresses[..at].filter(done => has_survived(space, done)),
    )

    header = space.memory.header(address)
    if layout.birth_epoch(header) == space.epoch { continue }

    costs[layout.type_number(header)].charge(1, space.slot_count(address) + 1)
  }
}

// Marks exactly what the roots reach, and returns the number of words that it scanned.
internal fn Tracer.mark_all(edit self, edit space: Space, roots: Roots) -> Size {
  proved require space.is_valid() and @is_valid(space)
  spec starts = full_starts(roots.all())
  claim space.is_consistent() and @has_marked(space, starts)

  _ = @take_dirty_cards(edit space)
  space.clear_marks()

  // Everything is scanned here, so exposure costs nothing extra.
  var search = Search.new(proof_only(starts))
  proof searches.begins_well(search, space, [])
  search.finish(edit space, roots)
  proof searches.has_reached_exactly(search, space)
  @old_exposed = Rescans.new(search.exposed_marked)
  search.words_scanned
}

fn Tracer.take_dirty_cards(edit self, edit space: Space) -> List<Card> {
  proved require space.is_valid() and @has_valid_lists(space)
  claim space.is_valid() and result == old @dirty_cards and @dirty_cards.is_empty()
  claim every card: Card { not space.has_dirty(card) }
  claim every address: Int { not space.queued.holds(address) }

  for at, card in @dirty_cards {
    invariant every other: Card {
      if space.has_dirty(other) { @dirty_cards[at..].has(other) }
    }

    space.set_dirty(card, false)
  }

  prove every address in 0..1 << 32 {
    not space.has_dirty(Card { address: u32(address), index: 0 })
  }

  @dirty_cards.take()
}
