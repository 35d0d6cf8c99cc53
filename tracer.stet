// Finds the objects that a collection has to keep.
//
// Survivors keep their marks, and a young collection stops at any object that's marked. That's safe
// because, between collections, every link from a marked object to an unmarked one is in a card
// that's listed in dirty_cards.

import ./space as spaces { Card, Group, Space, bit_of, card_slots, group_of, page_of }
import ./value { Value }

internal type Tracer {
  // The objects that have been reached but not yet scanned.
  pending: List<u32> = [],
  dirty_cards: List<Card> = [],
}

internal fn Tracer.new() -> Tracer { Tracer {} }

// The write barrier.
internal inline fn Tracer.record_write(
  edit self,
  edit space: Space,
  address: u32,
  slot: Size,
  value: Value,
) {
  target = value.to_object() else return
  if not space.is_marked(address) or space.is_marked(target.address) { return }

  card = Card { address, index: slot / card_slots }
  if space.is_dirty(card) { return }

  space.set_dirty(card, true)
  @dirty_cards.push(card)
}

// Marks the young objects that the roots or old objects reach, and returns the number of words that
// it scanned.
internal fn Tracer.mark_young(edit self, edit space: Space, roots: [Value]) -> Size {
  card_words = @scan_dirty_cards(edit space)
  @follow(edit space.groups, roots)
  card_words + @scan_pending(edit space)
}

// Marks exactly what the roots reach, and returns the number of words that it scanned.
internal fn Tracer.mark_all(edit self, edit space: Space, roots: [Value]) -> Size {
  space.clear_marks()
  while @dirty_cards.pop() is some(card) { space.set_dirty(card, false) }
  @follow(edit space.groups, roots)
  @scan_pending(edit space)
}

fn Tracer.scan_dirty_cards(edit self, edit space: Space) -> Size {
  var words_scanned = 0
  while @dirty_cards.pop() is some(card) {
    space.set_dirty(card, false)
    slots = space.pages[page_of(card.address)].slots(card.address)
    written = slots[card.index * card_slots..].first_items(card_slots)
    words_scanned += written.size + 1
    @follow(edit space.groups, written)
  }

  words_scanned
}

fn Tracer.scan_pending(edit self, edit space: Space) -> Size {
  var words_scanned = 0
  while @pending.pop() is some(address) {
    slots = space.pages[page_of(address)].slots(address)
    words_scanned += slots.size + 1
    @follow(edit space.groups, slots)
  }

  words_scanned
}

inline fn Tracer.follow(edit self, edit groups: [Group], slots: [Value]) {
  for slot in slots {
    target = slot.to_object() else continue
    edit group = groups[group_of(target.address)]
    bit = bit_of(target.address)
    if (group.marked & bit) != 0 { continue }

    group.marked |= bit
    @pending.push(target.address)
  }
}
