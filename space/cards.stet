// Records which stretches of old objects have been given a link to a young one.

part of space

// A stretch of an object's slots. Writes are remembered by card, so that one write to a huge array
// doesn't cost a scan of all of it.
internal data Card { address: u32, index: Size }

// A small object is a single card.
internal const card_slots = max_small_words

internal spec fn Card.slots(self, memory: Memory) -> [Value] {
  slots = memory.at(@address).slots
  slots[min(@index * card_slots, slots.size)..min((@index + 1) * card_slots, slots.size)]
}

internal spec fn Space.has_dirty(self, card: Card) -> Bool {
  if card.index == 0 { return @queued.holds(card.address) }
  page = card.address / page_cells
  card.address % page_cells == 0
    and page < @dirty_cards.size
    and card.index <= @dirty_cards[page].size
    and @dirty_cards[page][card.index - 1]
}

internal inline fn Space.slots_in(self, card: Card) -> [Value] {
  claim if @memory.at(card.address).cells > 0 { result == card.slots(@memory) }

  @slots(card.address)[card.index * card_slots..].first_items(card_slots)
}

internal fn Space.is_dirty(self, card: Card) -> Bool {
  claim if card.index == 0 or card.address % page_cells == 0 { result == @has_dirty(card) }

  if card.index == 0 { return @queued.has(card.address) }
  @dirty_cards[page_of(card.address)][card.index - 1]
}

internal fn Space.set_dirty(edit self, card: Card, is_dirty: Bool) {
  proved require @is_valid() and @has_object_at(card.address)
  proved require not is_dirty or card.index == 0 or card.address % page_cells == 0
  claim @is_valid() and @has_dirty(card) == is_dirty
  claim every other: Card {
    if other != card and @has_dirty(other) { (old self).has_dirty(other) }
  }

  if card.index > 0 {
    @dirty_cards[page_of(card.address)][card.index - 1] = is_dirty
  } else if is_dirty {
    @queued.add(card.address)
  } else {
    @queued.remove(card.address)
  }
}
