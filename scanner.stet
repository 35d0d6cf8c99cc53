// Reads objects, and finds their links. It changes nothing in the heap, so several threads can scan
// at once.
//
// Following one slot at a time would wait for memory or mispredict a branch at nearly every step.
// So each stage here handles many objects or slots, in a loop that hardly branches on what it
// reads.

import masks
import parallel
import ./layout { max_small_words }
import ./memory { Memory }
import ./space { Card, Space }
import ./value { Value }

// Each of these is enough work to be worth handing to another thread.
const objects_per_part = 1024
const cards_per_part = 32

// How many objects ahead each stage of prefetching works.
const lookahead = 16
const line_words = 8

// An object with up to this many slots is copied with no loop.
const tiny_slots = 7

// Slots are handled this many at a time, which holds any small object or card.
const batch_size = 1024

internal data Findings {
  // The links to unmarked objects. Some may be repeated, and an exposed object's may be dangling.
  links: List<Value> = [],
  words_scanned: Size = 0,
}

// Scans just the header of a large object, whose slots have to be given as cards.
internal fn scan(space: Space, objects: [u32], cards: [Card]) -> List<Findings> {
  if objects.size <= objects_per_part and cards.size <= cards_per_part {
    return [scan_cards(space, cards), scan_objects(space, objects)]
  }

  card_parts = cards.size.ceil_div(cards_per_part)
  parallel.filled_by(card_parts + objects.size.ceil_div(objects_per_part), part => {
    if part < card_parts {
      return scan_cards(space, cards.chunk_up_to(part, cards_per_part))
    }

    scan_objects(space, objects.chunk_up_to(part - card_parts, objects_per_part))
  })
}

simd fn scan_objects(space: Space, objects: [u32]) -> Findings {
  var links = List<Value>()
  words_scanned = read_links(space.memory, objects, (edit batch) => {
    add_unmarked(space, edit batch, edit links)
  })

  Findings { links, words_scanned }
}

simd fn scan_cards(space: Space, cards: [Card]) -> Findings {
  var found = Findings {}, batch = [Value.nil(); batch_size]
  for at, card in cards {
    if cards.get(at + 1) is some(next) {
      upcoming = space.slots_in(next)
      for slot in 0..upcoming.size by line_words { upcoming.prefetch(slot) }
    }

    slots = space.slots_in(card)
    count = copy_links(slots, edit batch)
    add_unmarked(space, edit batch[..count], edit found.links)
    found.words_scanned += slots.size
  }

  found
}

// Passes on the objects' links in batches, and returns the number of words that it scanned.
internal inline fn read_links(memory: Memory, objects: [u32], on_links: fn(edit [Value])) -> Size {
  var slots = [Value.nil(); batch_size], links = [Value.nil(); batch_size]
  var size = 0, words_scanned = objects.size
  for address in objects.first_items(2 * lookahead) { memory.prefetch(address) }
  for at, address in objects {
    if objects.get(at + 2 * lookahead) is some(later) { memory.prefetch(later) }
    if objects.get(at + lookahead) is some(later) { prefetch_slots(memory.words(later)) }
    size += copy_slots(memory.words(address), edit slots[size..])
    if size > batch_size - max_small_words or at == objects.size - 1 {
      count = copy_links(slots[..size], edit links)
      on_links(edit links[..count])
      words_scanned += replace(edit size, 0)
    }
  }

  words_scanned
}

inline fn prefetch_slots(words: [Value]) {
  slot_count = layout.slot_count(words[0])
  words.prefetch(slot_count)
  for at in line_words..slot_count by line_words { words.prefetch(at) }
}

// Returns the number of slots, and may write past them.
inline fn copy_slots(words: [Value], edit copies: [Value]) -> Size {
  slot_count = layout.slot_count(words[0])
  object = words[..slot_count + 1]
  if slot_count <= tiny_slots {
    for slot, edit item in copies[..tiny_slots] { item = object[min(slot + 1, slot_count)] }
  } else {
    copies[..slot_count].copy_from(object[1..])
  }

  slot_count
}

// Returns the number of links, and may write past them.
simd fn copy_links(values: [Value], edit links: [Value]) -> Size {
  var count = 0, at = 0
  while at + 64 <= values.size {
    block = values[at..at + 64]
    var mask = masks.bitmask_x64(lane => block[lane].is_link())
    while mask != 0 {
      links[count] = block[masks.first_set_bit(mask)]
      count += 1
      mask = masks.clear_first_set_bit(mask)
    }

    at += 64
  }

  for item in values[at..] {
    links[count] = item
    count += Int(item.is_link())
  }

  count
}

// The first test rules out most links, and reads a far smaller table than the second.
inline fn add_unmarked(space: Space, edit batch: [Value], edit links: List<Value>) {
  in_nursery = move_to_front(edit batch, link => space.may_be_unmarked(link.address()))
  unmarked = move_to_front(edit batch[..in_nursery], link => not space.marked.has(link.address()))
  links.extend(batch[..unmarked])
}

// Returns the number of links that it kept.
inline fn move_to_front(edit links: [Value], keep: fn(Value) -> Bool) -> Size {
  var count = 0
  for at in 0..links.size {
    link = links[at]
    links[count] = link
    count += Int(keep(link))
  }

  count
}
