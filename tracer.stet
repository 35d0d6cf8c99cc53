// Finds the objects that a collection has to keep.
//
// Survivors keep their marks, and a young collection stops at any object that's marked. That's safe
// because, between collections, every link from a marked object to an unmarked one is either in a
// card that's in dirty_cards, or in an exposed object that's in old_exposed.
//
// An exposed object is only marked when a protected object links to it, since that link won't be
// scanned again. Otherwise it stays young, and the first collection after it's dropped reclaims it.

import ./bitmap { Bitmap }
import ./costs { ExposureCost }
import ./layout
import ./space as spaces { Card, Space, card_slots }
import ./value { Epoch, Object, Value }

// Objects are fetched this many at a time, so that their cache misses overlap.
const batch_size = 32

internal type Tracer {
  // The objects that have been reached but not yet scanned.
  pending: List<u32> = [],
  dirty_cards: List<Card> = [],
  // The objects that are both marked and exposed. Every young collection scans them all.
  old_exposed: List<u32> = [],
}

internal fn Tracer.new() -> Tracer { Tracer {} }

// The write barrier.
internal inline fn Tracer.record_write(
  edit self,
  edit space: Space,
  address: u32,
  slot: Size,
  value: Value,
) {
  target = value.to_object() else return
  if not space.marked.has(address) or space.marked.has(target.address) { return }
  if space.exposed.has(address) { return }

  card = Card { address, index: slot / card_slots }
  if space.is_dirty(card) { return }

  space.set_dirty(card, true)
  @dirty_cards.push(card)
}

internal fn Tracer.record_exposure(
  edit self,
  edit space: Space,
  edit costs: [ExposureCost],
  address: u32,
) {
  if space.exposed.has(address) { return }

  space.exposed.add(address)
  costs[layout.type_number(space.memory.header(address))].objects_exposed += 1

  // An old object can't be made young again, since nothing records which old objects link to it.
  if space.marked.has(address) { @old_exposed.push(address) }
}

// Whether the object is on the list that every young collection scans.
internal spec fn Tracer.rescans(self, address: u32) -> Bool { @old_exposed.has(address) }

// Marks the young objects that the roots or old objects reach, and returns the number of words that
// it scanned.
internal fn Tracer.mark_young(
  edit self,
  edit space: Space,
  edit costs: [ExposureCost],
  roots: [Value],
) -> Size {
  // This comes first, since scanning adds to old_exposed and queues what it adds.
  @pending.extend(@old_exposed)
  card_words = @scan_dirty_cards(edit space)
  @follow_roots(edit space.marked, edit space.queued, space.exposed, roots)
  epoch = space.epoch
  card_words
    + @scan_pending(edit space, (header, words) => charge(edit costs, epoch, header, words))
}

// Charges a young collection's scan of an exposed object to its type.
fn charge(edit costs: [ExposureCost], epoch: Epoch, header: Value, words: Size) {
  // A new object would have been scanned even if it were protected.
  if layout.birth_epoch(header) == epoch { return }

  edit cost = costs[layout.type_number(header)]
  cost.rescans += 1
  cost.words_rescanned += words
}

// Marks exactly what the roots reach, and returns the number of words that it scanned.
internal fn Tracer.mark_all(edit self, edit space: Space, roots: [Value]) -> Size {
  space.clear_marks()
  @old_exposed.clear()
  while @dirty_cards.pop() is some(card) { space.set_dirty(card, false) }
  @follow_roots(edit space.marked, edit space.queued, space.exposed, roots)

  // Everything is scanned here, so exposure costs nothing extra.
  @scan_pending(edit space, (_, _) => {})
}

fn Tracer.scan_dirty_cards(edit self, edit space: Space) -> Size {
  var words_scanned = 0
  while @dirty_cards.pop() is some(card) {
    space.set_dirty(card, false)

    // If the object was exposed after the write, all of it gets scanned, and its links checked.
    if space.exposed.has(card.address) { continue }

    slots = space.memory.slots(card.address)
    written = slots[card.index * card_slots..].first_items(card_slots)
    words_scanned += written.size + 1
    @follow_protected(edit space.marked, edit space.queued, space.exposed, written)
  }

  words_scanned
}

// Tells on_exposed the header and the size in words of each exposed object that it scans.
fn Tracer.scan_pending(edit self, edit space: Space, on_exposed: fn(Value, Size)) -> Size {
  var words_scanned = 0, batch = [u32(0); batch_size]
  while not @pending.is_empty() {
    var count = 0
    while count < batch_size and @pending.pop() is some(address) {
      space.memory.words(address).prefetch(0)
      batch[count] = address
      count += 1
    }

    for address in batch[..count] {
      slots = space.memory.slots(address)
      words_scanned += slots.size + 1
      if space.exposed.has(address) {
        on_exposed(space.memory.header(address), slots.size + 1)
        @scan_exposed(edit space, address)
      } else {
        @follow_protected(edit space.marked, edit space.queued, space.exposed, slots)
      }
    }
  }

  words_scanned
}

inline fn Tracer.scan_exposed(edit self, edit space: Space, address: u32) {
  for slot in space.memory.slots(address) {
    // An extension may have stored a link to an object that was already reclaimed.
    if slot.to_object() is some(target) and space.has_unmarked(target) {
      @follow_unprotected(edit space.marked, edit space.queued, space.exposed, target)
    }
  }
}

fn Tracer.follow_roots(
  edit self,
  edit marked: Bitmap,
  edit queued: Bitmap,
  exposed: Bitmap,
  roots: [Value],
) {
  for root in roots {
    if root.to_object() is some(target) {
      @follow_unprotected(edit marked, edit queued, exposed, target)
    }
  }
}

// Follows links that later young collections will skip, so all of their targets become old.
inline fn Tracer.follow_protected(
  edit self,
  edit marked: Bitmap,
  edit queued: Bitmap,
  exposed: Bitmap,
  slots: [Value],
) {
  for slot in slots {
    target = slot.to_object() else continue
    if marked.has(target.address) { continue }

    marked.add(target.address)
    if exposed.has(target.address) { @old_exposed.push(target.address) }
    if not queued.has(target.address) { @pending.push(target.address) }
  }
}

// Follows a link from a root or an exposed object. Every collection reads those again, so an
// exposed target can stay young.
inline fn Tracer.follow_unprotected(
  edit self,
  edit marked: Bitmap,
  edit queued: Bitmap,
  exposed: Bitmap,
  target: Object,
) {
  if marked.has(target.address) or queued.has(target.address) { return }

  if exposed.has(target.address) { queued.add(target.address) } else { marked.add(target.address) }
  @pending.push(target.address)
}
