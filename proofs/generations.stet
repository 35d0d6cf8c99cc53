// Why an extension may store anything in its object's slots, and no collection makes a link dangle.

part of generations

// A function that lends a place can't have proof steps. So address_to_lend claims this, and the
// prover then applies any_write_is_safe wherever the place is written.
spec fn lends(tracer_before: Tracer, before: Space, address: u32) -> Bool {
  opaque

  before.is_valid()
    and tracer_before.is_valid(before)
    and before.has_object_at(address)
    and before.exposed.holds(address)
}

proof fn any_write_is_safe(lists: Tracer, before: Space, address: u32, after: Space) {
  about lends(lists, before, address), after.is_valid()

  require lends(lists, before, address), after.has_only_new_words(before, address)

  claim after.is_valid() and lists.is_valid(after)

  space.slots_are_apart(before, after, address)
  tracer.after_writing(lists, before, after, address)
}

proof fn keeps_targets(before: Collector, after: Collector, starts: Starts) {
  objects = before.space.graph()

  require every object: Object {
    after.contents(object)
      == if objects.reaches(starts, object.address) { before.contents(object) } else { none }
  }

  claim after.has_kept_targets(before, starts.roots)

  graph.reaches_starts(objects, starts)
  graph.reaches_onward(objects, starts)
}
