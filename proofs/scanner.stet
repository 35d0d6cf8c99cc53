// Why a scan's parts leave nothing out.

part of scanner

spec fn is_in_part(memory: Memory, objects: [u32], cards: [Card], part: Int, value: Value) -> Bool {
  card_parts = cards.size.ceil_div(cards_per_part)
  (any at, card in cards {
    at / cards_per_part == part and card.slots(memory).has(value)
  })
    or any at, address in objects {
      card_parts + at / objects_per_part == part and memory.at(address).small_slots().has(value)
    }
}

spec fn has_links_of_part(
  space: Space,
  objects: [u32],
  cards: [Card],
  part: Int,
  links: [Value],
) -> Bool {
  opaque

  every value: Value {
    links.has(value)
      == (is_sought(space, value) and is_in_part(space.memory, objects, cards, part, value))
  }
}

proof fn parts_cover_all(space: Space, objects: [u32], cards: [Card], parts: [Findings]) {
  require parts.size
    == cards.size.ceil_div(cards_per_part) + objects.size.ceil_div(objects_per_part)
  require every part, found in parts { has_links_of_part(space, objects, cards, part, found.links) }
  claim every value: Value {
    (any found in parts { found.links.has(value) })
      == (is_sought(space, value)
        and (objects_hold(space.memory, objects, value) or cards_hold(space.memory, cards, value)))
  }

  card_parts = cards.size.ceil_div(cards_per_part)
  prove every at, card in cards {
    every value in card.slots(space.memory) {
      if is_sought(space, value) { parts[at / cards_per_part].links.has(value) }
    }
  }

  prove every at, address in objects {
    every value in space.memory.at(address).small_slots() {
      if is_sought(space, value) { parts[card_parts + at / objects_per_part].links.has(value) }
    }
  }
}
