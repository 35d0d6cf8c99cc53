// Why the dirty cards and the rescans are enough, and stay so through each change to the heap.

part of tracer

// Holds between marking and the sweep.
internal spec fn Tracer.is_ready_to_sweep(self, space: Space) -> Bool {
  space.protected_links_are_live()
    and @dirty_cards.is_empty()
    and @old_exposed.is_valid(space.memory)
    and (every card: Card {
      if space.has_dirty(card) { card.index == 0 }
    })
    and (every address: Int {
      if space.queued.holds(address) {
        space.exposed.holds(address) and space.is_nursery(address / layout.page_cells)
      }
    })
    and (every address: Int {
      every value: Value { not searches.is_loose(space, address, value) }
    })
    and every address: u32 {
      @old_exposed.count_of(address)
        == Int(space.marked.holds(address) and space.exposed.holds(address))
    }
}

internal proof fn after_sweeping(tracer: Tracer, before: Space, space: Space) {
  require before.flags_agree(), tracer.is_ready_to_sweep(before), space.keeps_just_reached(before)
  claim tracer.is_valid(space)

  rescans.stays_valid(tracer.old_exposed, before.memory, space.memory)
  prove every address: Int {
    every value in before.memory.at(address).slots {
      if before.has_reached(address) and not before.exposed.holds(address) and value.is_link() {
        before.graph().is_live(value)
          and space.marked.holds(value.address())
          and space.graph().is_live(value)
      }
    }
  }
}

internal proof fn after_allocating(tracer: Tracer, before: Space, space: Space) {
  require before.is_valid(), tracer.is_valid(before), space.keeps_objects_of(before)
  require every address: Int {
    if before.has_object_at(address) {
      space.has_object_at(address)
    } else {
      not space.has_object_at(address)
        or every value in space.memory.at(address).slots { value.is_nil() }
    }
  }

  claim tracer.is_valid(space)

  rescans.stays_valid(tracer.old_exposed, before.memory, space.memory)
  prove every value: Value {
    if before.graph().is_live(value) { space.graph().is_live(value) }
  }

  prove every address: u32 {
    every slot: Size { tracer.has_recorded(space, address, slot) }
  }
}

// A write needs no barrier if it stores no link.
internal proof fn after_writing(tracer: Tracer, before: Space, space: Space, address: u32) {
  require before.is_valid(), tracer.is_valid(before), space.differs_only_in_slots(before, address)
  claim tracer.has_valid_lists(space)
  claim every value: Value {
    space.graph().is_live(value) == before.graph().is_live(value)
  }

  claim if every slot, value in space.memory.at(address).slots {
    not value.is_link() or value == before.memory.at(address).slots[slot]
  } {
    tracer.is_valid(space)
  }

  rescans.stays_valid(tracer.old_exposed, before.memory, space.memory)

  prove every other: u32 {
    every slot: Size { other == address or tracer.has_recorded(space, other, slot) }
  } by {
    prove tracer.has_recorded(before, other, slot)
  }

  prove every slot: Size { tracer.has_recorded(before, address, slot) }
}

// Whether all that's missing from `is_valid` is the write barrier for these slots.
spec fn Tracer.is_valid_outside(self, space: Space, address: u32, start: Int, end: Int) -> Bool {
  space.protected_links_are_live() and @has_valid_lists(space) and every other: u32 {
    every slot: Size {
      other == address and start <= slot < end or @has_recorded(space, other, slot)
    }
  }
}

// Whether these are slots of an old, protected object, and are all that's still to be recorded.
spec fn Tracer.can_record_run(self, space: Space, address: u32, start: Int, end: Int) -> Bool {
  space.is_valid()
    and space.marked.holds(address)
    and not space.exposed.holds(address)
    and start <= end <= space.memory.at(address).slots.size
    and @is_valid_outside(space, address, start, end)
}

spec fn can_look_at(space: Space, address: u32, start: Int, end: Int) -> Bool {
  space.sizes_agree()
    and space.flags_agree()
    and space.memory.has_run(address, start, end - start)
    and space.links_are_live(address)
}

// Whether the part of a run that's in one card links to no young object.
spec fn has_only_old_links(space: Space, address: u32, index: Int, start: Int, end: Int) -> Bool {
  every slot, value in space.memory.at(address).slots {
    if start <= slot < end and slot / card_slots == index and value.is_link() {
      space.marked.holds(value.address())
    }
  }
}

// A copy needs no barrier unless its destination is old and protected, and then only for its run.
proof fn after_copying(
  tracer: Tracer,
  before: Space,
  space: Space,
  source: u32,
  source_slot: Size,
  destination: u32,
  destination_slot: Size,
  count: Size,
) {
  require before.is_valid(), tracer.is_valid(before), before.has_object_at(source)
  require space.differs_only_in_slots(before, destination)
  require space.memory.has_copied(
    before.memory, source, source_slot, destination, destination_slot, count,
  )
  require if before.exposed.holds(source) and not before.exposed.holds(destination) {
    before.are_live(before.memory.at(source).slots[source_slot..source_slot + count])
  }

  claim tracer.is_valid_outside(space, destination, destination_slot, destination_slot + count)
  claim if not space.marked.holds(destination) or space.exposed.holds(destination) {
    tracer.is_valid(space)
  }

  after_writing(tracer, before, space, destination)
  prove every other: u32 {
    every slot: Size {
      other == destination and destination_slot <= slot < destination_slot + count
        or tracer.has_recorded(space, other, slot)
    }
  } by {
    prove tracer.has_recorded(before, other, slot)
  }
}

// Extensions may store anything in exposed objects.
internal proof fn after_extensions(tracer: Tracer, before: Space, space: Space) {
  require before.is_valid(), tracer.is_valid(before), space.differs_only_in_exposed(before)
  claim tracer.is_valid(space)

  prove every value: Value {
    space.graph().is_live(value) == before.graph().is_live(value)
  }

  rescans.stays_valid(tracer.old_exposed, before.memory, space.memory)
  prove every address: u32 {
    every slot: Size { tracer.has_recorded(space, address, slot) }
  }
}

// Whether a change has only made some objects old, and listed each of them for rescanning.
spec fn Tracer.has_aged(self, space: Space, before: Tracer, space_before: Space) -> Bool {
  space.has_only_new_marks(space_before)
    and space_before.marked.is_within(space.marked)
    and (every address: Int {
      if space.marked.holds(address) {
        space_before.marked.holds(address) or space.has_object_at(address)
      }
    })
    and every address: u32 {
      @old_exposed.count_of(address)
        == before.old_exposed.count_of(address)
          + Int(space.marked.holds(address) and not space_before.marked.holds(address))
    }
}

spec fn is_old_with_targets(space: Space, address: u32) -> Bool {
  space.marked.holds(address) and every value in space.memory.at(address).slots {
    if value.is_link() { space.marked.holds(value.address()) }
  }
}

// An object needs no dirty card if all that it links to is old.
proof fn after_protecting(
  before: Tracer,
  space_before: Space,
  aged: Tracer,
  aged_space: Space,
  tracer: Tracer,
  space: Space,
  addresses: [u32],
) {
  require space_before.flags_agree(),
    space_before.has_only_exposed_young(),
    before.is_valid(space_before)
  require aged.has_aged(aged_space, before, space_before),
    space.has_protected(aged_space, addresses)
  require identical(space.queued, space_before.queued), tracer.dirty_cards == before.dirty_cards
  require every address in addresses {
    space_before.links_are_live(address) and is_old_with_targets(aged_space, address)
  }

  require tracer.old_exposed.is_valid(space.memory)
  require every address: u32 {
    tracer.old_exposed.count_of(address)
      == if space.exposed.holds(address) { aged.old_exposed.count_of(address) } else { 0 }
  }

  claim tracer.is_valid(space)

  prove space.protected_links_are_live()
  prove tracer.has_valid_lists(space)
}

internal proof fn protected_links_are_live(tracer: Tracer, space: Space) {
  require tracer.is_valid(space)
  claim space.protected_links_are_live()
}

// With no dirty cards, an old, protected object links only to old ones.
internal proof fn links_are_old(tracer: Tracer, space: Space) {
  require space.is_valid(), tracer.is_valid(space), tracer.has_no_dirty_cards()
  claim every address: Int {
    every value in space.memory.at(address).slots {
      if space.marked.holds(address) and not space.exposed.holds(address) and value.is_link() {
        space.marked.holds(value.address()) and space.graph().is_live(value)
      }
    }
  }

  cards_hold_the_rest(tracer, space, [])
}

// An old, protected object's links to young ones are all in the dirty cards.
proof fn cards_hold_the_rest(tracer: Tracer, space: Space, cards: [Card]) {
  require space.is_valid(), tracer.is_valid(space)
  require every card in tracer.dirty_cards { space.exposed.holds(card.address) or cards.has(card) }
  claim every address: Int {
    every value in space.memory.at(address).slots {
      if space.marked.holds(address)
          and not space.exposed.holds(address)
          and value.is_link()
          and not space.marked.holds(value.address()) {
        scanner.cards_hold(space.memory, cards, value)
      }
    }
  }

  prove every address: u32 {
    every slot, value in space.memory.at(address).slots {
      card = Card { address, index: slot / card_slots }
      if space.marked.holds(address)
          and not space.exposed.holds(address)
          and value.is_link()
          and not space.marked.holds(value.address()) {
        cards.has(card) and card.slots(space.memory)[slot % card_slots] == value
      }
    }
  } by {
    prove tracer.has_recorded(space, address, slot)
  }
}

// An old, exposed object's links are all in the worklist.
proof fn worklist_holds_the_rest(tracer: Tracer, space: Space) {
  list = tracer.old_exposed.worklist

  require space.is_valid(), tracer.old_exposed.is_valid(space.memory)
  require every address: u32 {
    list.objects.count_of(address)
      == Int(space.marked.holds(address) and space.exposed.holds(address))
  }

  claim every address: u32 {
    if list.has_part_of(address) { space.marked.holds(address) }
  }

  claim every address: Int {
    if space.marked.holds(address) and space.exposed.holds(address) {
      every value in space.memory.at(address).slots { list.holds(space.memory, value) }
    }
  } by {
    searches.holds_all_slots(list, space.memory, u32(address))
  }
}

spec fn addresses_below(end: Int) -> [u32] {
  claim every address: u32 { result.count_of(address) == Int(address < end) }

  if end <= 0 { return [] }
  if end > 1 << 32 { return addresses_below(end - 1) }
  addresses_below(end - 1) + [u32(end - 1)]
}

// The worklist and the young objects that were charged are just those that were rescanned.
proof fn charges_add_up(space: Space, starts: Starts, listed: [u32], reached: [u32]) {
  young = reached.filter(address => has_survived(space, address))

  require space.is_valid(), identical(starts.kept, space.marked)
  require every address: u32 {
    listed.count_of(address) == Int(space.marked.holds(address) and space.exposed.holds(address))
  }

  require every address: u32 {
    reached.count_of(address) == Int(
      space.exposed.holds(address)
        and space.graph().reaches(starts, address)
        and not space.marked.holds(address)
    )
  }

  claim every number: Int {
    totals.objects_of_type(space.memory, rescanned(space, starts), number)
        == totals.objects_of_type(space.memory, listed, number)
          + totals.objects_of_type(space.memory, young, number)
      and totals.words_of_type(space.memory, rescanned(space, starts), number)
        == totals.words_of_type(space.memory, listed, number)
          + totals.words_of_type(space.memory, young, number)
  }

  graph.reaches_starts(space.graph(), starts)

  totals.order_is_ignored(space.memory, rescanned(space, starts), listed + young)
}
