// Why an extension may store anything in its object's slots, and no collection makes a link dangle.

part of generations

// Whether the space was valid as the collector last left it, and only exposed objects' slots have
// changed since.
//
// Code that writes through raw_slots has to prove this, in a user's program too, and has no way to
// give the prover a hint. So it's only asked which words it wrote, which the prover can follow
// through a loop.
spec fn is_sound(lists: Tracer, now: Space, settled: Space) -> Bool {
  claim if result {
    now.is_valid() and lists.is_valid(now) and now.differs_only_in_exposed(settled)
  } by {
    space.exposed_slots_are_apart(settled, now)
    tracer.after_extensions(lists, settled, now)
  }

  settled.is_valid() and lists.is_valid(settled) and now.has_only_exposed_words(settled)
}

// Whether each of the object's slots is among the words that may change.
spec fn Collector.may_lend(self, address: u32) -> Bool {
  body = @space.memory.at(address)
  first = address % layout.page_cells * layout.cell_words + 1
  body.cells > 0 and every word in first..first + body.slots.size {
    @settled.memory.is_slot_among(@settled.exposed, address / layout.page_cells, word)
  }
}

// Whether the object of each open loan is alive and exposed.
spec fn holds_lent_objects(now: Space, loans: Loans) -> Bool {
  every loan: Loan {
    if loans.is_open(loan) {
      now.is_alive(loan.object) and now.exposed.holds(loan.object.address)
    }
  }
}

// Whether a collection has reclaimed what these starts don't reach, and left the rest as it was.
spec fn Collector.keeps_just_reached(self, before: Collector, starts: Starts) -> Bool {
  objects = before.space.graph()
  (every object: Object {
    @contents(object)
      == if objects.reaches(starts, object.address) { before.contents(object) } else { none }
  })
    and @has_kept_targets(before, starts.roots)
    and @space.has_only_exposed_young()
    and @tracer.has_no_dirty_cards()
    and @space.epoch == values.next_epoch(before.space.epoch)
}

proof fn keeps_targets(before: Collector, after: Collector, starts: Starts) {
  objects = before.space.graph()

  require every object: Object {
    after.contents(object)
      == if objects.reaches(starts, object.address) { before.contents(object) } else { none }
  }

  claim after.has_kept_targets(before, starts.roots)

  graph.reaches_starts(objects, starts)
  graph.reaches_onward(objects, starts)
}
