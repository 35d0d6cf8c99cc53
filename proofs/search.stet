// Why a search marks all that's reachable, and nothing else.

part of search

spec fn Worklist.can_be_scanned(self, space: Space) -> Bool {
  space.sizes_agree() and scanner.can_scan(space.memory, @objects, @cards)
}

// Whether a scan has added the links that matter, of the part that it removed, to the earlier ones.
spec fn Worklist.has_given_up(
  self,
  before: Worklist,
  space: Space,
  links: [Value],
  earlier: [Value],
) -> Bool {
  (every address: u32 {
    if @has_part_of(address) { before.has_part_of(address) }
  })
    and (every value: Value {
      if @holds(space.memory, value) { before.holds(space.memory, value) }
    })
    and (every link in earlier { links.has(link) })
    and (every link in links {
      earlier.has(link) or link.is_link() and before.holds(space.memory, link)
    })
    and every value: Value {
      if before.holds(space.memory, value) and scanner.is_sought(space, value) {
        @holds(space.memory, value) or links.has(value)
      }
    }
}

spec fn Search.wants(self, space: Space, address: Int) -> Bool {
  space.has_object_at(address) and space.graph().reaches(@starts, address)
}

// Holds between the steps of a search.
internal spec fn Search.is_valid(self, space: Space) -> Bool {
  kept = @starts.kept
  space.can_be_marked()
    and kept.is_within(space.marked)
    and (every address: Int {
      if space.queued.holds(address) { space.exposed.holds(address) and not kept.holds(address) }
    })
    and (every address: Int {
      if space.has_reached(address) { space.graph().reaches(@starts, address) }
    })
    and (every address: u32 {
      if @protected.has_part_of(address) {
        space.marked.holds(address) and not space.exposed.holds(address)
      }
    })
    and (every address: u32 {
      if @exposed.has_part_of(address) { space.has_reached(address) }
    })
    and (every address: u32 {
      @exposed_reached.count_of(address) == Int(
        space.exposed.holds(address) and space.has_reached(address) and not kept.holds(address)
      )
    })
    and every address: u32 {
      @exposed_marked.count_of(address) == Int(
        space.exposed.holds(address) and space.marked.holds(address) and not kept.holds(address)
      )
    }
}

internal spec fn Search.has_just_begun(self, starts: Starts, dirty_cards: [Card]) -> Bool {
  identical(@starts, starts)
    and @protected.cards == dirty_cards
    and @protected.objects.is_empty()
    and @exposed.is_empty()
    and @exposed_reached.is_empty()
    and @exposed_marked.is_empty()
}

internal spec fn Search.dirty_cards(self) -> [Card] { @protected.cards }

// A search that has left no link loose has reached all that's reachable.
internal proof fn has_reached_exactly(search: Search, space: Space) {
  require search.is_valid(space), has_reached_all(space, search.starts.roots)
  require every address: Int {
    every value: Value { not is_loose(space, address, value) }
  }

  claim every address: Int {
    space.has_reached(address) == space.graph().reaches(search.starts, address)
  }

  prove every path: graph.Path {
    if space.graph().is_path(search.starts, path.addresses) {
      space.has_reached(path.addresses[path.addresses.size - 1])
    }
  } by {
    has_reached_step(search, space, path.addresses, path.addresses.size - 1)
  }
}

proof fn has_reached_step(search: Search, space: Space, path: [Int], at: Int) {
  require search.starts.kept.is_within(space.marked), has_reached_all(space, search.starts.roots)
  require every address: Int {
    every value: Value { not is_loose(space, address, value) }
  }

  require space.graph().is_path(search.starts, path), 0 <= at < path.size
  claim space.has_reached(path[at])

  if at > 0 { has_reached_step(search, space, path, at - 1) }
}

// A new search misses only the links that aren't in its dirty cards.
internal proof fn begins_well(search: Search, space: Space, dirty_cards: [Card]) {
  require search.has_just_begun(search.starts, dirty_cards), space.can_be_marked()
  require every address: Int {
    search.starts.kept.holds(address) == space.marked.holds(address)
      and not space.queued.holds(address)
  }

  require every card in dirty_cards {
    space.marked.holds(card.address) and not space.exposed.holds(card.address)
  }

  claim search.is_valid(space)
  claim every address: Int {
    every value: Value {
      if search.misses(space, address, value) {
        is_loose(space, address, value)
          and (space.exposed.holds(address)
            or not scanner.cards_hold(space.memory, dirty_cards, value))
      }
    }
  }

  graph.reaches_starts(space.graph(), search.starts)
}

// What a list of reached objects links to can be reached too.
proof fn is_safe_to_scan(search: Search, space: Space, list: Worklist) {
  require search.is_valid(space)
  require every address: u32 {
    if list.has_part_of(address) { space.has_reached(address) }
  }

  claim list.can_be_scanned(space)
  claim every value: Value {
    if list.holds(space.memory, value) and space.graph().is_live(value) {
      space.graph().reaches(search.starts, value.address())
    }
  }

  graph.reaches_onward(space.graph(), search.starts)
}

// Whether the search has put these newly marked objects in its lists.
spec fn Search.has_added(self, before: Search, space: Space, added: [u32]) -> Bool {
  identical(@starts, before.starts)
    and (every address: u32 {
      @protected.has_part_of(address)
        == (before.protected.has_part_of(address)
          or added.has(address) and not space.exposed.holds(address))
    })
    and (every address: u32 {
      if @exposed.has_part_of(address) { before.exposed.has_part_of(address) or added.has(address) }
    })
    and (every value: Value {
      if before.protected.holds(space.memory, value) { @protected.holds(space.memory, value) }
    })
    and (every value: Value {
      if before.exposed.holds(space.memory, value) { @exposed.holds(space.memory, value) }
    })
    and (every address in added {
      every value in space.memory.at(address).slots {
        if space.exposed.holds(address) {
          space.queued.holds(address) or @exposed.holds(space.memory, value)
        } else {
          @protected.holds(space.memory, value)
        }
      }
    })
    and (every address: u32 {
      @exposed_marked.count_of(address)
        == before.exposed_marked.count_of(address)
          + if space.exposed.holds(address) { added.count_of(address) } else { 0 }
    })
    and every address: u32 {
      @exposed_reached.count_of(address)
        == before.exposed_reached.count_of(address)
          + if space.exposed.holds(address) and not space.queued.holds(address) {
            added.count_of(address)
          } else {
            0
          }
    }
}

// What Search.flood knows at its end. `flooded` is the search before it added what remained.
spec fn has_flooded(
  before: Search,
  space_before: Space,
  flooded: Search,
  search: Search,
  space: Space,
  remaining: [u32],
) -> Bool {
  before.is_valid(space_before)
    and space.has_only_new_marks(space_before)
    and identical(space.queued, space_before.queued)
    and identical(flooded, Search {
      ..before,
      protected: flooded.protected,
      words_scanned: flooded.words_scanned,
    })
    and flooded.protected.objects.is_empty()
    and flooded.protected.cards == before.protected.cards
    and space.can_be_marked()
    and flood.has_marked_reachable(space, space_before.marked, before.starts)
    and flood.leaves_only(space, space_before.marked, before.protected.objects, remaining)
    and search.has_added(flooded, space, remaining)
}

proof fn flood_is_valid(
  before: Search,
  space_before: Space,
  flooded: Search,
  search: Search,
  space: Space,
  remaining: [u32],
) {
  require has_flooded(before, space_before, flooded, search, space, remaining)
  claim search.is_valid(space)

  prove every address: u32 {
    if space.exposed.holds(address) {
      remaining.count_of(address)
        == Int(space.marked.holds(address) and not space_before.marked.holds(address))
    }
  }
}

proof fn flood_misses_nothing(
  before: Search,
  space_before: Space,
  flooded: Search,
  search: Search,
  space: Space,
  remaining: [u32],
) {
  require has_flooded(before, space_before, flooded, search, space, remaining)
  claim every address: Int {
    every value: Value {
      if search.misses(space, address, value) { before.misses(space_before, address, value) }
    }
  }

  prove every address in before.protected.objects { before.protected.has_part_of(address) }
  prove every value: Value {
    if before.protected.holds(space.memory, value) and value.is_link() {
      search.protected.holds(space.memory, value) or space.marked.holds(value.address())
    }
  }

  prove every address: Int {
    every value: Value {
      if search.misses(space, address, value) { space_before.has_reached(address) }
    }
  } by {
    prove remaining.has(u32(address)) or not remaining.has(u32(address))
  }
}
