// The terms that the collector's claims use. A user's own claims may use those that are `pub`.
// Nothing runs these.

part of generations

// What a caller can learn about an object, apart from its age.
pub spec data Contents {
  slots: List<Value>,
  type_number: Int,
  is_exposed: Bool,
  is_exposed_for_life: Bool,
}

// Returns none for an object that has been reclaimed.
pub spec fn Collector.contents(self, object: Object) -> Contents? {
  opaque

  if not @space.is_alive(object) { return none }

  body = @space.memory.at(object.address)
  is_exposed = @space.exposed.holds(object.address)
  Contents {
    slots: body.slots,
    type_number: layout.type_number(body.header),
    is_exposed,
    is_exposed_for_life: is_exposed and not @loans.is_temporary(object.address),
  }
}

pub spec fn Collector.has_old(self, object: Object) -> Bool {
  @space.is_alive(object) and @space.marked.holds(object.address)
}

// How many collections there have been since the object was made. The count starts over in the end.
pub spec fn Collector.collections_since(self, object: Object) -> Int {
  count = Int(@space.epoch) - Int(object.born)
  if count >= 0 { count } else { count + values.last_epoch }
}

// Whether the loan has ended for good.
pub spec fn Collector.has_returned(self, loan: Loan) -> Bool { @loans.has_returned(loan) }

// Whether a change has left every other object's contents and age as they were.
pub spec fn Collector.differs_only_at(self, before: Collector, object: Object?) -> Bool {
  every other: Object {
    @has_old(other) == before.has_old(other)
      and (other == object or @contents(other) == before.contents(other))
  }
}

// Whether a change has left every other loan open if it was open, and returned if it was returned.
pub spec fn Collector.has_same_loans(self, before: Collector, loan: Loan?) -> Bool {
  @loans.differ_only_at(before.loans, loan)
}

// Whether a change has stored the value in this slot, and changed nothing else.
pub spec fn Collector.has_stored(
  self,
  before: Collector,
  object: Object,
  slot: Int,
  value: Value,
) -> Bool {
  @differs_only_at(before, object)
    and before.contents(object) is some(found)
    and 0 <= slot < found.slots.size
    and @contents(object) == Contents { ..found, slots: found.slots.with_item_at(slot, value) }
}

// Whether a change has given the destination's run what the source's run held, and changed nothing
// else.
pub spec fn Collector.has_copied(
  self,
  before: Collector,
  source: Object,
  source_slot: Size,
  destination: Object,
  destination_slot: Size,
  count: Size,
) -> Bool {
  opaque

  @differs_only_at(before, destination)
    and before.contents(source) is some(original)
    and before.contents(destination) is some(found)
    and source_slot + count <= original.slots.size
    and destination_slot + count <= found.slots.size
    and @contents(destination) == Contents {
      ..found,
      slots: found.slots[..destination_slot]
        + original.slots[source_slot..source_slot + count]
        + found.slots[destination_slot + count..],
    }
}

// Whether a change has exposed this object, and changed no object otherwise.
pub spec fn Collector.has_exposed(
  self,
  before: Collector,
  object: Object,
  is_for_life: Bool,
) -> Bool {
  @differs_only_at(before, object)
    and before.contents(object) is some(found)
    and @contents(object) == Contents {
      ..found,
      is_exposed: true,
      is_exposed_for_life: is_for_life or found.is_exposed_for_life,
    }
}

// Whether the object's type has counted these loans, and its exposure if it was protected. Neither
// costs any scanning yet.
spec fn Collector.has_counted(self, before: Collector, object: Object, new_loans: Int) -> Bool {
  opaque

  before.contents(object) is some(found)
    and @costs.size == before.costs.size
    and every number, cost in @costs {
      earlier = before.costs[number]
      ExposureCost { objects_exposed, open_loans, .. } = cost
      is_its_type = number == found.type_number
      objects_exposed == earlier.objects_exposed + Int(is_its_type and not found.is_exposed)
        and open_loans == earlier.open_loans + (if is_its_type { new_loans } else { 0 })
        and cost == ExposureCost { ..earlier, objects_exposed, open_loans }
    }
}

// An open loan is a root too.
spec fn Collector.all_roots(self, passed: [Value]) -> [Value] { passed + @loans.links() }

spec fn Collector.young_starts(self, passed: [Value]) -> Starts {
  young_starts(@all_roots(passed), @space.marked)
}

spec fn Collector.full_starts(self, passed: [Value]) -> Starts { full_starts(@all_roots(passed)) }

// Whether a chain of links leads to the object from a root or an open loan.
pub spec fn Collector.reaches(self, roots: [Value], object: Object) -> Bool {
  opaque

  @space.is_alive(object) and @space.graph().reaches(@full_starts(roots), object.address)
}

// Whether the object is old, or a chain of links leads to it from a root, an open loan or an old
// object.
pub spec fn Collector.reaches_with_old(self, roots: [Value], object: Object) -> Bool {
  opaque

  @space.is_alive(object) and @space.graph().reaches(@young_starts(roots), object.address)
}

// What a collection leaves of an object that survives it. All that can change is that its
// protection comes back.
pub spec fn Collector.as_survivor(self, object: Object) -> Contents? {
  opaque

  found = try @contents(object)
  Contents { ..found, is_exposed: found.is_exposed and @needs_exposure(object) }
}

// Whether the object is exposed for life, has a loan open, or links to a reclaimed object.
pub spec fn Collector.needs_exposure(self, object: Object) -> Bool {
  opaque

  found = @contents(object) else return false
  found.is_exposed_for_life
    or (any loan: Loan { @loans.has_open(loan) and loan.object == object })
    or any slot in found.slots {
      slot.to_object() is some(target) and @contents(target) is none
    }
}

// Whether a collection has made no root, and no survivor's link, dangle. This says what must never
// happen without relying on how `reaches` is defined.
pub spec fn Collector.has_kept_targets(self, before: Collector, roots: [Value]) -> Bool {
  opaque

  every target: Object {
    if before.contents(target) is not none and @contents(target) is none {
      not roots.has(Value.link(target)) and every holder: Object {
        if @contents(holder) is some(found) { not found.slots.has(Value.link(target)) }
      }
    }
  }
}

// Whether every protected object is old, and so is every object that one links to.
pub spec fn Collector.has_aged_survivors(self) -> Bool {
  opaque

  every object: Object {
    if @contents(object) is some(found) and not found.is_exposed {
      @has_old(object) and every slot in found.slots {
        if slot.to_object() is some(target) { @has_old(target) }
      }
    }
  }
}

// Whether each type has been charged for a young collection's rescans of its objects.
spec fn Collector.has_charged(self, before: Collector, roots: [Value]) -> Bool {
  opaque

  rescanned = tracer.rescanned(before.space, before.young_starts(roots))
  costs.has_charged(@costs, before.costs, before.space.memory, rescanned)
}
