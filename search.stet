// One collection's search for the unmarked objects that can be reached.
//
// An exposed object is only marked when a protected object links to it, since that link won't be
// scanned again. Otherwise it stays young, and the first collection after it's dropped reclaims it.

part proofs/search

import ./flood
import ./graph
import ./memory { Memory }
import ./scanner
import ./space { Card, Space, card_slots }
import ./starts { Roots, Starts }
import ./value { Value }

// Fewer than these, as in a long chain, are quicker to read without the scanner.
const min_scanned_objects = 32
const min_scanned_cards = 8

// A scan's findings take a word for each link, so these keep them to about 32 MiB.
const objects_per_scan = 1 << 13
const cards_per_scan = 1 << 8

// Some objects to scan. A large one has all of its cards listed too.
internal data Worklist { objects: List<u32> = [], cards: List<Card> = [] }

// Whether scanning the list would read this value.
internal spec fn Worklist.holds(self, memory: Memory, value: Value) -> Bool {
  opaque

  claim if result {
    any address: u32 {
      @has_part_of(address) and memory.at(address).slots.has(value)
    }
  }

  scanner.objects_hold(memory, @objects, value) or scanner.cards_hold(memory, @cards, value)
}

internal spec fn Worklist.has_part_of(self, address: u32) -> Bool {
  opaque

  @objects.has(address) or any card in @cards { card.address == address }
}

// Whether the list has the object, and all of its cards if it's large.
internal spec fn Worklist.has_all_of(self, address: u32, slot_count: Int) -> Bool {
  @objects.has(address) and every card: Card {
    if card.address == address
        and slot_count >= card_slots
        and card.index * card_slots < slot_count {
      @cards.has(card)
    }
  }
}

internal proof fn holds_all_slots(list: Worklist, memory: Memory, address: u32) {
  require memory.at(address).cells > 0, list.has_all_of(address, memory.at(address).slots.size)
  require memory.at(address).slots.size <= 1 << 48
  claim every value in memory.at(address).slots { list.holds(memory, value) }

  prove every at, value in memory.at(address).slots {
    card = Card { address, index: at / card_slots }
    if memory.at(address).is_large {
      list.cards.has(card) and card.slots(memory)[at % card_slots] == value
    }
  }
}

internal inline fn Worklist.add(edit self, space: Space, address: u32) {
  proved require space.memory.at(address).cells > 0
  claim @objects == old @objects + [address] and (old @cards).is_prefix_of(@cards)
  claim every card in @cards { card.address == address or (old @cards).has(card) }
  claim @has_all_of(address, space.memory.at(address).slots.size)
  claim every other: u32 {
    @has_part_of(other) == (other == address or (old self).has_part_of(other))
  }

  claim every value: Value {
    if (old self).holds(space.memory, value) or space.memory.at(address).slots.has(value) {
      @holds(space.memory, value)
    }
  }

  @objects.push(address)
  if space.memory.is_large(address) { @add_cards(address, space.slot_count(address)) }
  proof holds_all_slots(self, space.memory, address)
}

fn Worklist.add_cards(edit self, address: u32, slot_count: Size) {
  claim (old @cards).is_prefix_of(@cards)
  claim every card: Card {
    @cards.has(card)
      == ((old @cards).has(card)
        or card.address == address and card.index * card_slots < slot_count)
  }

  for index in 0..slot_count.ceil_div(card_slots) {
    invariant every card: Card {
      @cards.has(card) == ((old @cards).has(card) or card.address == address and card.index < index)
    }

    @cards.push(Card { address, index })
  }
}

internal fn Worklist.drop_protected(edit self, space: Space) {
  claim @objects == (old @objects).filter(address => space.exposed.holds(address))
  claim every address: u32 {
    @objects.has(address) == ((old @objects).has(address) and space.exposed.holds(address))
  }

  claim every card: Card {
    @cards.has(card) == ((old @cards).has(card) and space.exposed.holds(card.address))
  }

  @objects.retain(address => space.exposed.has(address))
  @cards.retain(card => space.exposed.has(card.address))
}

fn Worklist.is_empty(self) -> Bool { @objects.is_empty() and @cards.is_empty() }

inline fn Worklist.is_short(self) -> Bool {
  @objects.size < min_scanned_objects and @cards.size < min_scanned_cards
}

// Removes and scans some of the list, and returns the number of words that it read. It leaves at
// least their links to unmarked objects in `links`.
inline fn Worklist.scan_some(edit self, space: Space, edit links: List<Value>) -> Size {
  proved require @can_be_scanned(space)
  claim @has_given_up(old self, space, links, [])

  links.clear()
  if not @is_short() { return @scan_many(space, edit links) }

  words_scanned = @read_links(space, edit links)
  @objects.clear()
  @cards.clear()
  words_scanned
}

// Appends all of the list's links, and returns the number of words that it read.
inline fn Worklist.read_links(self, space: Space, edit links: List<Value>) -> Size {
  proved require scanner.can_scan(space.memory, @objects, @cards)
  claim every value: Value {
    links.has(value) == ((old links).has(value) or value.is_link() and @holds(space.memory, value))
  }

  var words_scanned = @objects.size
  for at, address in @objects {
    invariant every value: Value {
      links.has(value)
        == ((old links).has(value)
          or value.is_link() and scanner.objects_hold(space.memory, @objects[..at], value))
    }

    words_scanned += add_links(space.memory.small_slots(address), edit links)
  }

  spec from_objects = links
  for at, card in @cards {
    invariant every value: Value {
      links.has(value)
        == (from_objects.has(value)
          or value.is_link() and scanner.cards_hold(space.memory, @cards[..at], value))
    }

    words_scanned += add_links(space.slots_in(card), edit links)
  }

  words_scanned
}

inline fn add_links(slots: [Value], edit links: List<Value>) -> Size {
  claim every value: Value {
    links.has(value) == ((old links).has(value) or value.is_link() and slots.has(value))
  }

  for slot in slots {
    if slot.is_link() { links.push(slot) }
  }

  slots.size
}

fn Worklist.scan_many(edit self, space: Space, edit links: List<Value>) -> Size {
  proved require @can_be_scanned(space) and links.is_empty()
  claim @has_given_up(old self, space, links, [])

  // In a huge heap, fewer links would keep the list from ever growing long enough for a flood.
  var words_scanned = 0
  while not @is_empty() and links.size < space.memory.page_count() {
    words_scanned += @scan_last(space, edit links)
  }

  words_scanned
}

// Removes as much as one scan takes, and appends its links to unmarked objects.
inline fn Worklist.scan_last(edit self, space: Space, edit links: List<Value>) -> Size {
  proved require @can_be_scanned(space)
  claim @can_be_scanned(space) and @has_given_up(old self, space, links, old links)

  objects_left = max(@objects.size - objects_per_scan, 0)
  cards_left = max(@cards.size - cards_per_scan, 0)
  var words_scanned = 0
  parts = scanner.scan(space, @objects[objects_left..], @cards[cards_left..])
  for at, found in parts {
    invariant every value: Value {
      links.has(value)
        == ((old links).has(value) or any done in parts[..at] { done.links.has(value) })
    }

    links.extend(found.links)
    words_scanned += found.words_scanned
  }

  @objects.truncate(objects_left)
  @cards.truncate(cards_left)
  words_scanned
}

internal type Search {
  // These two have been reached but not yet scanned.
  protected: Worklist,
  exposed: Worklist = Worklist {},
  // The exposed objects that it has reached, and those of them that it has made old.
  internal readonly exposed_reached: List<u32> = [],
  internal readonly exposed_marked: List<u32> = [],
  internal readonly words_scanned: Size,
  internal readonly starts: ProofOnly<Starts>,
}

// Whether an object that has been reached has a link that's still to be followed. A protected
// object's target has to be marked, but an exposed one's may just be queued.
internal spec fn is_loose(space: Space, address: Int, value: Value) -> Bool {
  space.has_reached(address)
    and space.memory.at(address).slots.has(value)
    and if space.exposed.holds(address) {
      space.graph().is_live(value) and not space.has_reached(value.address())
    } else {
      value.is_link() and not space.marked.holds(value.address())
    }
}

// Whether such a link is in neither of the worklists, so that the search wouldn't come to it.
internal spec fn Search.misses(self, space: Space, address: Int, value: Value) -> Bool {
  opaque

  list = if space.exposed.holds(address) { @exposed } else { @protected }
  is_loose(space, address, value) and not list.holds(space.memory, value)
}

// Whether a step has kept all that was reached, and has lost track of no link.
internal spec fn Search.continues(self, space: Space, before: Search, space_before: Space) -> Bool {
  @is_valid(space)
    and identical(@starts, before.starts)
    and space.has_only_new_marks(space_before)
    and space_before.marked.is_within(space.marked)
    and space_before.queued.is_within(space.queued)
    and every address: Int {
      every value: Value {
        if @misses(space, address, value) { before.misses(space_before, address, value) }
      }
    }
}

// A dirty card counts as its slots and one header.
internal fn Search.new(
  take starts: ProofOnly<Starts>,
  take dirty_cards: List<Card> = [],
) -> Search {
  claim result.has_just_begun(starts, dirty_cards)

  Search { words_scanned: dirty_cards.size, protected: Worklist { cards: dirty_cards }, starts }
}

// Follows the links of exposed objects that are already old.
internal fn Search.rescan(edit self, edit space: Space, exposed: Worklist) {
  proved require @is_valid(space)
  proved require every address: u32 {
    if exposed.has_part_of(address) { space.marked.holds(address) }
  }

  claim @continues(space, old self, old space)
  claim every value: Value {
    if exposed.holds(space.memory, value) and space.graph().is_live(value) {
      space.has_reached(value.address())
    }
  }

  var rest = copy exposed, links = List<Value>()
  while not rest.is_empty() {
    invariant @continues(space, old self, old space)
    invariant every value: Value {
      if exposed.holds(space.memory, value) and space.graph().is_live(value) {
        rest.holds(space.memory, value) or space.has_reached(value.address())
      }
    }

    proof is_safe_to_scan(self, space, rest)
    @words_scanned += rest.scan_some(space, edit links)
    @follow_unprotected(edit space, links)
  }
}

internal spec fn has_reached_all(space: Space, values: [Value]) -> Bool {
  every value in values {
    if space.graph().is_live(value) { space.has_reached(value.address()) }
  }
}

// Follows the roots, and then scans until nothing more can be reached.
internal fn Search.finish(edit self, edit space: Space, roots: Roots) {
  proved require @is_valid(space) and @starts.roots == roots.all()
  claim @continues(space, old self, old space) and has_reached_all(space, roots.all())
  claim every address: Int {
    every value: Value {
      if is_loose(space, address, value) { @misses(space, address, value) }
    }
  }

  proof graph.reaches_starts(space.graph(), @starts)
  @follow_unprotected(edit space, roots.passed)
  @follow_unprotected(edit space, roots.loan_links)
  var links = List<Value>(), words_at_last_flood: Size = 0
  while not @exposed.is_empty() or not @protected.is_empty() {
    invariant @continues(space, old self, old space) and has_reached_all(space, roots.all())

    while not @exposed.is_empty() { @scan_exposed(edit space, edit links) }

    if flood.is_worth_starting(
      space,
      @protected.objects.size,
      @words_scanned - words_at_last_flood,
    ) {
      @flood(edit space)
      words_at_last_flood = @words_scanned
    }

    @scan_protected(edit space, edit links)
  }
}

// These two use `links` as scratch space.
inline fn Search.scan_exposed(edit self, edit space: Space, edit links: List<Value>) {
  proved require @is_valid(space)
  claim @continues(space, old self, old space)

  proof is_safe_to_scan(self, space, @exposed)
  @words_scanned += @exposed.scan_some(space, edit links)
  spec scanned = self
  prove every address: Int {
    every value: Value {
      if scanned.misses(space, address, value) {
        (old self).misses(space, address, value)
          or space.exposed.holds(address) and links.has(value)
      }
    }
  }

  @follow_unprotected(edit space, links)
}

inline fn Search.scan_protected(edit self, edit space: Space, edit links: List<Value>) {
  proved require @is_valid(space)
  claim @continues(space, old self, old space)

  proof is_safe_to_scan(self, space, @protected)
  @words_scanned += @protected.scan_some(space, edit links)
  spec scanned = self
  prove every address: Int {
    every value: Value {
      if scanned.misses(space, address, value) {
        (old self).misses(space, address, value) or links.has(value)
      }
    }
  }

  @follow_protected(edit space, links)
}

fn Search.flood(edit self, edit space: Space) {
  proved require @is_valid(space)
  claim @continues(space, old self, old space)

  outcome = flood.mark_from(edit space, @protected.objects.take(), @starts)
  @words_scanned += outcome.words_scanned
  spec flooded = self

  for at, address in outcome.remaining {
    invariant @has_added(flooded, space, outcome.remaining[..at])

    prove outcome.remaining[..at + 1] == outcome.remaining[..at] + [address]
    @add_marked(space, address)
  }

  proof flood_is_valid(old self, old space, flooded, self, space, outcome.remaining)
  proof flood_misses_nothing(old self, old space, flooded, self, space, outcome.remaining)
}

// Follows links that later young collections will skip, so all of their targets become old.
inline fn Search.follow_protected(edit self, edit space: Space, links: [Value]) {
  proved require @is_valid(space) and space.graph().reaches_all(@starts, links)
  proved require every link in links { space.graph().is_live(link) }
  claim @continues(space, old self, old space)
  claim every link in links { space.marked.holds(link.address()) }

  for link in links {
    if not space.marked.has(link.address()) { @mark(edit space, link.address()) }
  }
}

inline fn Search.mark(edit self, edit space: Space, address: u32) {
  proved require @is_valid(space) and @wants(space, address) and not space.marked.holds(address)
  claim @continues(space, old self, old space) and space.marked.holds(address)

  space.marked.add(address)
  @add_marked(space, address)
}

inline fn Search.add_marked(edit self, space: Space, address: u32) {
  proved require space.memory.at(address).cells > 0
  claim @has_added(old self, space, [address])

  if not space.exposed.has(address) { return @protected.add(space, address) }

  @exposed_marked.push(address)
  if not space.queued.has(address) { @add_exposed(space, address) }
}

// Follows links from roots or exposed objects. Every collection reads those again, so an exposed
// target can stay young.
fn Search.follow_unprotected(edit self, edit space: Space, values: [Value]) {
  proved require @is_valid(space) and space.graph().reaches_all(@starts, values)
  claim @continues(space, old self, old space) and has_reached_all(space, values)

  for at, item in values {
    invariant @continues(space, old self, old space) and has_reached_all(space, values[..at])

    target = item.to_object() else continue

    // An extension may have stored a link to an object that was already reclaimed.
    prove space.graph().is_live(item) == space.is_alive(target) and item.address() == target.address
    if space.has_unmarked(target) and not space.queued.has(target.address) {
      @reach(edit space, target.address)
    }
  }
}

inline fn Search.reach(edit self, edit space: Space, address: u32) {
  proved require @is_valid(space) and @wants(space, address) and not space.has_reached(address)
  claim @continues(space, old self, old space) and space.has_reached(address)

  if space.exposed.has(address) {
    space.queued.add(address)
    @add_exposed(space, address)
  } else {
    space.marked.add(address)
    @protected.add(space, address)
  }
}

fn Search.add_exposed(edit self, space: Space, address: u32) {
  proved require space.memory.at(address).cells > 0
  claim @exposed_reached == old @exposed_reached + [address]
  claim every other: u32 {
    @exposed.has_part_of(other) == (other == address or (old @exposed).has_part_of(other))
  }

  claim every value: Value {
    if (old @exposed).holds(space.memory, value) or space.memory.at(address).slots.has(value) {
      @exposed.holds(space.memory, value)
    }
  }

  @exposed_reached.push(address)
  @exposed.add(space, address)
}
