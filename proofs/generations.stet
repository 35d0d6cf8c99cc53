// Why an extension may store anything in its object's slots, and no collection makes a link dangle.

part of generations

// Whether the space was valid as the collector last left it, and only exposed objects' slots have
// changed since.
//
// Code that writes through raw_slots or loan_slots has to prove this, in a user's program too, and
// has no way to give the prover a hint. So it's only asked which words it wrote, which the prover
// can follow through a loop.
spec fn is_sound(lists: Tracer, now: Space, settled: Space) -> Bool {
  opaque

  claim if result {
    now.is_valid() and lists.is_valid(now) and now.differs_only_in_exposed(settled)
  } by {
    space.exposed_slots_are_apart(settled, now)
    tracer.after_extensions(lists, settled, now)
  }

  settled.is_valid() and lists.is_valid(settled) and now.has_only_exposed_words(settled)
}

// What `is_sound` says. That's opaque, so that a long function's proof doesn't open it after every
// call, and each unreported write is given this instead.
spec fn Collector.has_parts_of_soundness(self) -> Bool {
  @settled.is_valid() and @tracer.is_valid(@settled) and @space.has_only_exposed_words(@settled)
}

// Whether each of the object's slots is among the words that may change.
spec fn Collector.may_write_unreported(self, address: u32) -> Bool {
  body = @space.memory.at(address)
  first = address % layout.page_cells * layout.cell_words + 1
  body.cells > 0 and every word in first..first + body.slots.size {
    @settled.memory.is_slot_among(@settled.exposed, address / layout.page_cells, word)
  }
}

// Whether the object of each open loan is alive and exposed.
spec fn holds_lent_objects(now: Space, loans: Loans) -> Bool {
  opaque

  every loan: Loan {
    if loans.has_open(loan) {
      now.is_alive(loan.object) and now.exposed.holds(loan.object.address)
    }
  }
}

// Whether a collection has reclaimed what these starts don't reach, and left the rest as it was.
spec fn Collector.keeps_just_reached(self, before: Collector, starts: Starts) -> Bool {
  objects = before.space.graph()
  (every object: Object {
    @contents(object)
      == if objects.reaches(starts, object.address) { before.contents(object) } else { none }
  })
    and @has_kept_targets(before, starts.roots)
    and @space.has_only_exposed_young()
    and @tracer.has_no_dirty_cards()
    and @space.epoch == values.next_epoch(before.space.epoch)
}

proof fn keeps_targets(before: Collector, after: Collector, starts: Starts) {
  objects = before.space.graph()

  require every object: Object {
    after.contents(object)
      == if objects.reaches(starts, object.address) { before.contents(object) } else { none }
  }

  claim after.has_kept_targets(before, starts.roots)

  graph.reaches_starts(objects, starts)
  graph.reaches_onward(objects, starts)
}

// The objects of the open loans are among the roots, so they survive.
proof fn keeps_lent_objects(before: Space, after: Space, loans: Loans, starts: Starts) {
  require holds_lent_objects(before, loans), every link in loans.links() { starts.roots.has(link) }
  require every address: Int {
    if before.graph().reaches(starts, address) {
      after.has_object_at(address)
        and after.memory.at(address) == before.memory.at(address)
        and after.exposed.holds(address) == before.exposed.holds(address)
    }
  }

  claim holds_lent_objects(after, loans)

  graph.reaches_starts(before.graph(), starts)
  prove every loan: Loan {
    if loans.has_open(loan) { before.graph().reaches(starts, loan.object.address) }
  } by {
    prove loans.links().has(Value.link(loan.object))
  }
}

proof fn survivors_have_aged(heap: Collector) {
  require heap.space.has_only_exposed_young(), heap.tracer.has_no_dirty_cards()
  claim heap.has_aged_survivors()

  tracer.links_are_old(heap.tracer, heap.space)
}

// What `as_survivor` says of an object, `is_due` says of its address.
proof fn due_objects_are_protected(heap: Collector) {
  claim every object: Object {
    if heap.contents(object) is some(found) {
      is_due = heap.loans.is_due(heap.space, object.address)
      heap.as_survivor(object) == Contents { ..found, is_exposed: found.is_exposed and not is_due }
    }
  }

  // Without these two steps, the search is long enough to put a user's release at risk.
  prove every value: Value {
    if value.to_object() is some(target) {
      heap.space.graph().is_live(value) == (heap.contents(target) is not none)
    }
  }

  prove every object: Object {
    if heap.space.is_alive(object) {
      heap.loans.has_open_at(object.address)
        == any loan: Loan { heap.loans.has_open(loan) and loan.object == object }
    }
  }
}

// A sweep makes no survivor's link dangle, so it doesn't change which objects get protected.
proof fn sweep_keeps_survivors(before: Collector, after: Collector, starts: Starts) {
  require after.keeps_just_reached(before, starts), identical(after.loans, before.loans)
  claim every object: Object {
    after.as_survivor(object)
      == if before.space.graph().reaches(starts, object.address) {
        before.as_survivor(object)
      } else {
        none
      }
  }

  prove every object: Object {
    if after.contents(object) is some(found) {
      every slot in found.slots {
        if slot.to_object() is some(target) {
          slot == Value.link(target) and after.contents(target) == before.contents(target)
        }
      }
    }
  }
}

proof fn protection_is_safe(heap: Collector, object: Object) {
  claim heap.space.exposed.holds(object.address) or not heap.needs_exposure(object)

  tracer.protected_links_are_live(heap.tracer, heap.space)
}

proof fn changes_just_its_slot(
  before: Collector,
  after: Collector,
  object: Object,
  slot: Int,
  value: Value,
) {
  require after.space.has_stored(before.space, object, slot, value)
  require after.space.differs_only_in_slots(before.space, object.address)
  require identical(after.loans, before.loans)
  claim after.has_stored(before, object, slot, value)
}
