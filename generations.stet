// A nonmoving generational collector that stays correct when extensions change objects without
// reporting their writes.

pub module

import ./costs
import ./layout
import ./space { Space }
import ./tracer { Tracer }
import ./value as values

pub type ExposureCost = costs.ExposureCost
pub type HeapFull = space.HeapFull
pub type Object = values.Object
pub type ObjectType = costs.ObjectType
pub type SmallInt = values.SmallInt
pub type Value = values.Value

// An extension's access to one object. Only `expose` makes one, so an extension can't touch an
// object before the collector knows. It doesn't keep the object alive.
pub type Exposed { pub readonly object: Object }

// What one collection did.
pub data Report {
  objects_reclaimed: Size,
  // Counts the header and the slots of each object that was scanned, but not the roots.
  words_scanned: Size,
}

pub type Collector {
  space: Space,
  tracer: Tracer = Tracer.new(),
  // A row for each declared type, by its number.
  costs: List<ExposureCost> = [],
}

pub fn Collector.new() -> Collector { Collector { space: Space.new() } }

// Each call declares a new type, even if its name is in use.
pub fn Collector.declare_type(edit self, take name: Text) -> ObjectType {
  require @costs.size < layout.max_types

  object_type = ObjectType { number: u32(@costs.size) }
  @costs.push(ExposureCost { object_type, name })
  object_type
}

// Makes a young, protected object whose slots are nil. It never starts a collection, so the objects
// that the caller is still building are safe.
pub inline fn Collector.allocate(edit self, object_type: ObjectType, slot_count: Size) -> Object
    fails HeapFull {
  require object_type.number < @costs.size

  @space.allocate(object_type.number, slot_count)
}

// Returns false once the object has been reclaimed, even if another now has its address.
pub fn Collector.has(self, object: Object) -> Bool { @space.has(object) }

// Whether the value is a link to an object that has been reclaimed.
pub fn Collector.is_dangling(self, value: Value) -> Bool {
  value.to_object() is some(target) and not @space.has_target(target)
}

pub fn Collector.type_of(self, object: Object) -> ObjectType {
  require @has(object)

  ObjectType { number: layout.type_number(@space.memory.header(object.address)) }
}

// Whether young collections will keep the object without asking if it's reachable.
pub fn Collector.is_old(self, object: Object) -> Bool {
  require @has(object)

  @space.marked.has(object.address)
}

pub fn Collector.is_exposed(self, object: Object) -> Bool {
  require @has(object)

  @space.exposed.has(object.address)
}

// Lends an object's slots for reading. Panics if it has been reclaimed.
pub inline fn Collector.slots(self, object: Object) -> [Value] { @space.live_slots(object) }

// Stores a value in a slot, and reports the write. Panics if the object, or the one that the value
// links to, has been reclaimed.
pub inline fn Collector.write(edit self, object: Object, slot: Size, value: Value) {
  if value.to_object() is some(target) {
    @write_link(object, slot, target)
  } else {
    @space.store(object, slot, value)
  }
}

fn Collector.write_link(edit self, object: Object, slot: Size, target: Object) {
  if not @space.has_target(target) { panic("the link's target was already reclaimed") }

  @tracer.write_link(edit @space, object, slot, target)
}

// Makes an object unprotected for the rest of its life, and returns the access to give to an
// extension. The objects that it links to stay protected. Exposing it again changes nothing.
pub fn Collector.expose(edit self, object: Object) -> Exposed {
  require @has(object)

  claim result.object == object and @has(object) and @is_exposed(object)
  claim if (old self).is_old(object) { @tracer.rescans(object.address) }

  @tracer.record_exposure(edit @space, edit @costs, object.address)
  Exposed { object }
}

// Lends an exposed object's slots to an extension, which can change them without reporting it.
pub fn Collector.raw_slots(self, exposed: Exposed) -> edit [Value] {
  require @has(exposed.object), @is_exposed(exposed.object)

  @space.slots(exposed.object.address)
}

// Reclaims the young objects that can't be reached from the roots or from an old object.
pub fn Collector.collect_young(edit self, roots: [Value]) -> Report {
  @check_roots(roots)
  count_before = @object_count()
  words_scanned = @tracer.mark_young(edit @space, edit @costs, roots)
  @space.sweep_nursery()
  Report { objects_reclaimed: count_before - @object_count(), words_scanned }
}

// Reclaims every object that can't be reached from the roots.
pub fn Collector.collect_full(edit self, roots: [Value]) -> Report {
  @check_roots(roots)
  count_before = @object_count()
  words_scanned = @tracer.mark_all(edit @space, roots)
  @space.sweep_all()
  Report { objects_reclaimed: count_before - @object_count(), words_scanned }
}

// This isn't a `require`, since no caller could prove it, and each would be warned about its loop.
fn Collector.check_roots(self, roots: [Value]) {
  if roots.any(root => @is_dangling(root)) {
    panic("a root was already reclaimed, so an earlier collection wasn't told about it")
  }
}

// Ranks the types that have had an object exposed, with the most words rescanned first.
pub fn Collector.exposure_costs(self) -> List<ExposureCost> { costs.ranked(@costs) }

// Counts the objects that haven't been reclaimed, whether or not they're reachable.
pub fn Collector.object_count(self) -> Size { @space.object_count }

// The memory that's held for objects, including the free cells. It looks at every page.
pub fn Collector.reserved_bytes(self) -> Int { @space.memory.reserved_bytes() }
