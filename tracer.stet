// Finds the objects that a collection has to keep.
//
// Survivors keep their marks, and a young collection stops at any object that's marked. That's safe
// because, between collections, every link from a marked object to an unmarked one is either in a
// card that's in dirty_cards, or in an exposed object that's in old_exposed.

import ./bitmap { Bitmap }
import ./costs { ExposureCost }
import ./graph { Starts }
import ./layout
import ./rescans { Rescans }
import ./search { Search }
import ./space as spaces { Card, Space, card_slots }
import ./value { Epoch, Object, Value }

internal type Tracer { dirty_cards: List<Card> = [], old_exposed: Rescans = Rescans.new() }

internal fn Tracer.new() -> Tracer { Tracer {} }

// The write barrier, for a link that was stored in an old object.
internal fn Tracer.record_write(
  edit self,
  edit space: Space,
  address: u32,
  slot: Size,
  target: Object,
) {
  if space.marked.has(target.address) or space.exposed.has(address) { return }

  card = Card { address, index: slot / card_slots }
  if space.is_dirty(card) { return }

  space.set_dirty(card, true)
  @dirty_cards.push(card)
}

internal fn Tracer.record_exposure(
  edit self,
  edit space: Space,
  edit costs: [ExposureCost],
  address: u32,
) {
  if space.exposed.has(address) { return }

  space.exposed.add(address)
  costs[layout.type_number(space.memory.header(address))].objects_exposed += 1

  // An old object can't be made young again, since nothing records which old objects link to it.
  if space.marked.has(address) { @old_exposed.add(address) }
}

// Whether the object has been added to those that young collections scan, since the last one.
internal spec fn Tracer.rescans(self, address: u32) -> Bool { @old_exposed.has_arrival(address) }

// Marks the young objects that the roots or old objects reach, and returns the number of words that
// it scanned.
internal fn Tracer.mark_young(
  edit self,
  edit space: Space,
  edit costs: [ExposureCost],
  roots: [Value],
) -> Size {
  var cards = @take_dirty_cards(edit space)

  // If an object was exposed after the write, all of it gets scanned, and its links checked.
  cards.retain(card => not space.exposed.has(card.address))
  var search = Search.new(proof_only(Starts { roots, kept: space.marked }), cards)
  @old_exposed.begin_scan(space, edit costs)
  search.rescan(edit space, @old_exposed.worklist)
  search.finish(edit space, roots)
  for address in search.exposed_reached { charge(edit costs, space, address) }
  for address in search.exposed_marked { @old_exposed.add(address) }
  search.words_scanned
}

// Charges a young collection's scan of an exposed object that was still young to its type.
fn charge(edit costs: [ExposureCost], space: Space, address: u32) {
  header = space.memory.header(address)

  // A new object would have been scanned even if it were protected.
  if layout.birth_epoch(header) == space.epoch { return }

  costs[layout.type_number(header)].charge(1, space.slots(address).size + 1)
}

// Marks exactly what the roots reach, and returns the number of words that it scanned.
internal fn Tracer.mark_all(edit self, edit space: Space, roots: [Value]) -> Size {
  space.clear_marks()
  _ = @take_dirty_cards(edit space)

  // Everything is scanned here, so exposure costs nothing extra.
  var search = Search.new(proof_only(Starts { roots, kept: Bitmap { groups: [] } }))
  search.finish(edit space, roots)
  @old_exposed = Rescans.new(search.exposed_marked)
  search.words_scanned
}

fn Tracer.take_dirty_cards(edit self, edit space: Space) -> List<Card> {
  for card in @dirty_cards { space.set_dirty(card, false) }
  @dirty_cards.take()
}
