// Reads objects, and finds their links. It changes nothing in the heap, so several threads can scan
// at once.
//
// Following one slot at a time would wait for memory or mispredict a branch at nearly every step.
// So each stage here handles many objects or slots, in a loop that hardly branches on what it
// reads.

part proofs/scanner

import masks
import parallel
import ./blocks { block_size }
import ./layout { max_small_words, page_cells }
import ./memory { Memory }
import ./space { Card, Space }
import ./value { Value }

// Each of these is enough work to be worth handing to another thread.
const objects_per_part = 1024
const cards_per_part = 32

// How many objects ahead each stage of prefetching works.
const lookahead = 16
const line_words = 8

// An object with up to this many slots is copied with no loop.
const tiny_slots = 7

// Slots are handled this many at a time, which holds any small object or card.
const batch_size = 1024

internal data Findings {
  // The links to unmarked objects. Some may be repeated, and an exposed object's may be dangling.
  links: List<Value> = [],
  words_scanned: Size = 0,
}

// Whether these can all be read as objects.
internal spec fn can_scan(memory: Memory, objects: [u32], cards: [Card]) -> Bool {
  (every address in objects { memory.at(address).cells > 0 })
    and every card in cards { memory.at(card.address).cells > 0 }
}

internal spec fn objects_hold(memory: Memory, objects: [u32], value: Value) -> Bool {
  any address in objects { memory.at(address).small_slots().has(value) }
}

internal spec fn cards_hold(memory: Memory, cards: [Card], value: Value) -> Bool {
  any card in cards { card.slots(memory).has(value) }
}

// Whether a value is a link that could lead to an unmarked object.
internal spec fn is_sought(space: Space, value: Value) -> Bool {
  value.is_link()
    and space.is_nursery(value.address() / page_cells)
    and not space.marked.holds(value.address())
}

// Scans just the header of a large object, whose slots have to be given as cards.
internal fn scan(space: Space, objects: [u32], cards: [Card]) -> List<Findings> {
  proved require space.sizes_agree() and can_scan(space.memory, objects, cards)
  claim every value: Value {
    (any found in result { found.links.has(value) })
      == (is_sought(space, value)
        and (objects_hold(space.memory, objects, value) or cards_hold(space.memory, cards, value)))
  }

  if objects.size <= objects_per_part and cards.size <= cards_per_part {
    return [scan_cards(space, cards), scan_objects(space, objects)]
  }

  card_parts = cards.size.ceil_div(cards_per_part)
  parts = parallel.filled_by(
    card_parts + objects.size.ceil_div(objects_per_part),
    part => scan_part(space, objects, cards, part),
  )

  proof parts_cover_all(space, objects, cards, parts)
  parts
}

// The parts have the cards first, and then the objects.
inline fn scan_part(space: Space, objects: [u32], cards: [Card], part: Int) -> Findings {
  proved require space.sizes_agree() and can_scan(space.memory, objects, cards)
  claim has_links_of_part(space, objects, cards, part, result.links)

  card_parts = cards.size.ceil_div(cards_per_part)
  if part < card_parts {
    return scan_cards(space, cards.chunk_up_to(part, cards_per_part))
  }

  scan_objects(space, objects.chunk_up_to(part - card_parts, objects_per_part))
}

simd fn scan_objects(space: Space, objects: [u32]) -> Findings {
  proved require space.sizes_agree() and can_scan(space.memory, objects, [])
  claim every value: Value {
    result.links.has(value)
      == (is_sought(space, value) and objects_hold(space.memory, objects, value))
  }

  var links = List<Value>(), reader = Reader.new(space.memory, objects)
  while reader.done < objects.size {
    invariant every value: Value {
      links.has(value)
        == (is_sought(space, value) and objects_hold(space.memory, objects[..reader.done], value))
    }

    count = reader.read_links(space.memory, objects)
    add_unmarked(space, edit reader.links[..count], edit links)
  }

  Findings { links, words_scanned: reader.words_scanned }
}

simd fn scan_cards(space: Space, cards: [Card]) -> Findings {
  proved require space.sizes_agree() and can_scan(space.memory, [], cards)
  claim every value: Value {
    result.links.has(value) == (is_sought(space, value) and cards_hold(space.memory, cards, value))
  }

  var found = Findings {}, batch = [Value.nil(); batch_size]
  for at, card in cards {
    if cards.get(at + 1) is some(next) {
      upcoming = space.slots_in(next)
      for slot in 0..upcoming.size by line_words { upcoming.prefetch(slot) }
    }

    slots = space.slots_in(card)
    count = gather_links(slots, edit batch)
    add_unmarked(space, edit batch[..count], edit found.links)
    found.words_scanned += slots.size
  }

  found
}

// Reads the links of a list of objects, a batch at a time.
internal type Reader {
  slots: [Value; batch_size] = [Value.nil(); batch_size],
  internal links: [Value; batch_size] = [Value.nil(); batch_size],
  // The number of objects that it has read.
  internal readonly done: Size = 0,
  internal readonly words_scanned: Size,
}

internal inline fn Reader.new(memory: Memory, objects: [u32]) -> Reader {
  claim result.done == 0

  for address in objects.first_items(2 * lookahead) { memory.prefetch(address) }
  Reader { words_scanned: objects.size }
}

// Leaves the next batch at the start of `links`, and returns its size.
internal inline fn Reader.read_links(edit self, memory: Memory, objects: [u32]) -> Size {
  proved require can_scan(memory, objects, []) and @done <= objects.size
  claim old @done <= @done <= objects.size and result <= batch_size
  claim every value: Value {
    @links[..result].has(value)
      == (value.is_link() and objects_hold(memory, objects[old @done..@done], value))
  }

  var size = 0, at = @done
  while at < objects.size and size <= batch_size - max_small_words {
    invariant every value: Value {
      @slots[..size].has(value) == objects_hold(memory, objects[@done..at], value)
    }

    if objects.get(at + 2 * lookahead) is some(later) { memory.prefetch(later) }
    if objects.get(at + lookahead) is some(later) { prefetch_slots(memory.words(later)) }
    spec before = @slots[..size]
    size += gather_slots(memory, objects[at], edit @slots[size..])
    prove @slots[..size] == before + memory.at(objects[at]).small_slots()
    at += 1
  }

  @done = at
  @words_scanned += size
  gather_links(@slots[..size], edit @links)
}

inline fn prefetch_slots(words: [Value]) {
  slot_count = layout.slot_count(words[0])
  words.prefetch(slot_count)
  for at in line_words..slot_count by line_words { words.prefetch(at) }
}

// Returns the number of slots, and may write past them.
inline fn gather_slots(memory: Memory, address: u32, edit copies: [Value]) -> Size {
  proved require memory.at(address).cells > 0
  claim result <= copies.size and copies[..result] == memory.at(address).small_slots()

  words = memory.words(address)
  slot_count = layout.slot_count(words[0])
  object = words[..slot_count + 1]
  if slot_count <= tiny_slots {
    for slot, edit item in copies[..tiny_slots] { item = object[min(slot + 1, slot_count)] }
  } else {
    copies[..slot_count].copy_from(object[1..])
  }

  slot_count
}

// Returns the number of links, and may write past them.
simd fn gather_links(values: [Value], edit links: [Value]) -> Size {
  claim result <= links.size
  claim every value: Value {
    links[..result].has(value) == (value.is_link() and values.has(value))
  }

  var count = 0, at = 0
  while at + block_size <= values.size {
    invariant 0 <= count <= links.size and 0 <= at <= values.size
    invariant every value: Value {
      links[..count].has(value) == (value.is_link() and values[..at].has(value))
    }

    block = blocks.starting_at(values, at)
    var mask = blocks.link_mask(block)
    spec var from = 0
    while mask != 0 {
      invariant 0 <= count <= links.size and 0 <= from <= block_size
      invariant every lane in 0..block_size {
        has_bit(mask, lane) == (lane >= from and block[lane].is_link())
      }

      invariant every value: Value {
        links[..count].has(value) == (value.is_link() and values[..at + from].has(value))
      }

      links[count] = block[masks.first_set_bit(mask)]
      count += 1
      spec from = masks.first_set_bit(mask) + 1
      mask = masks.clear_first_set_bit(mask)
    }

    at += block_size
  }

  for item in values[at..] {
    links[count] = item
    count += Int(item.is_link())
  }

  count
}

// The first test rules out most links, and reads a far smaller table than the second.
inline fn add_unmarked(space: Space, edit batch: [Value], edit links: List<Value>) {
  proved require space.sizes_agree() and every value in batch { value.is_link() }
  claim every value: Value {
    links.has(value)
      == ((old links).has(value) or (old batch).has(value) and is_sought(space, value))
  }

  in_nursery = move_to_front(edit batch, link => space.may_be_unmarked(link.address()))

  // Without these two steps, the search is too long to finish in a user's project.
  prove every value: Value {
    batch[..in_nursery].has(value)
      == ((old batch).has(value) and space.is_nursery(value.address() / page_cells))
  }

  unmarked = move_to_front(edit batch[..in_nursery], link => not space.marked.has(link.address()))

  // What's left is just what's sought.
  prove every value: Value {
    batch[..unmarked].has(value) == ((old batch).has(value) and is_sought(space, value))
  }

  links.extend(batch[..unmarked])
}

// Returns the number of links that it kept.
inline fn move_to_front(edit links: [Value], keep: fn(Value) -> Bool) -> Size {
  claim result <= links.size
  claim every link: Value {
    links[..result].has(link) == ((old links).has(link) and keep(link))
  }

  var count = 0
  for at in 0..links.size {
    invariant every link: Value {
      links[..count].has(link) == ((old links)[..at].has(link) and keep(link))
    }

    invariant every later in at..links.size { links[later] == (old links)[later] }

    link = links[at]
    links[count] = link
    count += Int(keep(link))
  }

  count
}
