// One collection's search for the unmarked objects that can be reached.
//
// An exposed object is only marked when a protected object links to it, since that link won't be
// scanned again. Otherwise it stays young, and the first collection after it's dropped reclaims it.

import ./flood
import ./graph { Starts }
import ./scanner
import ./space { Card, Space, card_slots }
import ./value { Value }

// Fewer than these, as in a long chain, are quicker to read without the scanner.
const min_scanned_objects = 32
const min_scanned_cards = 8

// These bound the memory that one scan's findings take.
const objects_per_scan = 1 << 14
const cards_per_scan = 1 << 8

// Some objects to scan. A large one has all of its cards listed too.
internal data Worklist { objects: List<u32> = [], cards: List<Card> = [] }

internal inline fn Worklist.add(edit self, space: Space, address: u32) {
  @objects.push(address)
  if space.memory.is_large(address) { @add_cards(address, space.slots(address).size) }
}

fn Worklist.add_cards(edit self, address: u32, slot_count: Size) {
  for index in 0..slot_count.ceil_div(card_slots) { @cards.push(Card { address, index }) }
}

fn Worklist.is_empty(self) -> Bool { @objects.is_empty() and @cards.is_empty() }

inline fn Worklist.is_short(self) -> Bool {
  @objects.size < min_scanned_objects and @cards.size < min_scanned_cards
}

// Removes and scans some of the list, and returns the number of words that it read. It leaves at
// least their links to unmarked objects in `links`.
inline fn Worklist.scan_some(edit self, space: Space, edit links: List<Value>) -> Size {
  links.clear()
  if not @is_short() { return @scan_many(space, edit links) }

  words_scanned = @read_links(space, edit links)
  @objects.clear()
  @cards.clear()
  words_scanned
}

// Appends all of the list's links, and returns the number of words that it read.
inline fn Worklist.read_links(self, space: Space, edit links: List<Value>) -> Size {
  var words_scanned = @objects.size
  for address in @objects {
    words_scanned += add_links(space.memory.small_slots(address), edit links)
  }

  for card in @cards { words_scanned += add_links(space.slots_in(card), edit links) }
  words_scanned
}

inline fn add_links(slots: [Value], edit links: List<Value>) -> Size {
  for slot in slots {
    if slot.is_link() { links.push(slot) }
  }

  slots.size
}

fn Worklist.scan_many(edit self, space: Space, edit links: List<Value>) -> Size {
  // In a huge heap, smaller scans would keep the list from ever growing long enough for a flood.
  objects_left = max(@objects.size - max(objects_per_scan, space.memory.page_count()), 0)
  cards_left = max(@cards.size - cards_per_scan, 0)
  var words_scanned = 0
  for found in scanner.scan(space, @objects[objects_left..], @cards[cards_left..]) {
    links.extend(found.links)
    words_scanned += found.words_scanned
  }

  @objects.truncate(objects_left)
  @cards.truncate(cards_left)
  words_scanned
}

internal type Search {
  // These two have been reached but not yet scanned.
  protected: Worklist,
  exposed: Worklist = Worklist {},
  // The exposed objects that it has reached, and those of them that it has made old.
  internal readonly exposed_reached: List<u32> = [],
  internal readonly exposed_marked: List<u32> = [],
  internal readonly words_scanned: Size,
}

// A dirty card counts as its slots and one header.
internal fn Search.new(take dirty_cards: List<Card> = []) -> Search {
  Search { words_scanned: dirty_cards.size, protected: Worklist { cards: dirty_cards } }
}

// Follows the links of exposed objects that are already old.
internal fn Search.rescan(edit self, edit space: Space, exposed: Worklist) {
  if exposed.is_short() {
    var links = List<Value>()
    @words_scanned += exposed.read_links(space, edit links)
    return @follow_unprotected(edit space, links)
  }

  for found in scanner.scan(space, exposed.objects, exposed.cards) {
    @words_scanned += found.words_scanned
    @follow_unprotected(edit space, found.links)
  }
}

// Follows the roots, and then scans until nothing more can be reached.
internal fn Search.finish(edit self, edit space: Space, roots: [Value]) {
  @follow_unprotected(edit space, roots)
  var links = List<Value>(), words_at_last_flood: Size = 0
  while not @exposed.is_empty() or not @protected.is_empty() {
    while not @exposed.is_empty() {
      @words_scanned += @exposed.scan_some(space, edit links)
      @follow_unprotected(edit space, links)
    }

    if flood.is_worth_starting(
      space,
      @protected.objects.size,
      @words_scanned - words_at_last_flood,
    ) {
      @flood(edit space)
      words_at_last_flood = @words_scanned
    }

    @words_scanned += @protected.scan_some(space, edit links)
    @follow_protected(edit space, links)
  }
}

fn Search.flood(edit self, edit space: Space) {
  outcome = flood.mark_from(
    edit space,
    @protected.objects.take(),
    proof_only(Starts { roots: [], kept: space.marked }),
  )
  @words_scanned += outcome.words_scanned
  for address in outcome.remaining { @add_marked(space, address) }
}

// Follows links that later young collections will skip, so all of their targets become old.
inline fn Search.follow_protected(edit self, edit space: Space, links: [Value]) {
  for link in links {
    if space.marked.has(link.address()) { continue }

    space.marked.add(link.address())
    @add_marked(space, link.address())
  }
}

inline fn Search.add_marked(edit self, space: Space, address: u32) {
  if not space.exposed.has(address) { return @protected.add(space, address) }

  @exposed_marked.push(address)
  if not space.queued.has(address) { @add_exposed(space, address) }
}

// Follows links from roots or exposed objects. Every collection reads those again, so an exposed
// target can stay young.
fn Search.follow_unprotected(edit self, edit space: Space, values: [Value]) {
  for item in values {
    target = item.to_object() else continue

    // An extension may have stored a link to an object that was already reclaimed.
    if not space.has_unmarked(target) or space.queued.has(target.address) { continue }

    if space.exposed.has(target.address) {
      space.queued.add(target.address)
      @add_exposed(space, target.address)
    } else {
      space.marked.add(target.address)
      @protected.add(space, target.address)
    }
  }
}

fn Search.add_exposed(edit self, space: Space, address: u32) {
  @exposed_reached.push(address)
  @exposed.add(space, address)
}
