// A nonmoving generational collector that stays correct when extensions change objects without
// reporting their writes.
//
// This file has the calls that a user makes, with their claims. The terms that those use are in
// generations/terms.stet, and the private steps are in generations/steps.stet.

pub module

part generations/steps, generations/terms, proofs/generations

import ./costs
import ./graph
import ./layout
import ./loans as lending { Loans }
import ./space { Space }
import ./starts { Roots, Starts, full_starts, young_starts }
import ./tracer { Tracer }
import ./value as values

pub type ExposureCost = costs.ExposureCost
pub type HeapFull = space.HeapFull
pub type Loan = lending.Loan
pub type Object = values.Object
pub type ObjectType = costs.ObjectType
pub type SmallInt = values.SmallInt
pub type Value = values.Value

// An extension's access to one object. Only `expose` makes one, so an extension can't touch an
// object before the collector knows. It doesn't keep the object alive.
pub type Exposed { pub readonly object: Object }

// What one collection did.
pub data Report {
  objects_reclaimed: Size,
  // Counts the header and the slots of each object that was scanned, but not the roots.
  words_scanned: Size,
}

pub type Collector {
  space: Space,
  tracer: Tracer = Tracer.new(),
  loans: Loans = Loans.new(),
  // A row for each declared type, by its number.
  costs: List<ExposureCost> = [],
  // The space as the last method to change it left it, before any extension's write.
  settled: ProofOnly<Space>,
}
  // Whatever extensions have written, no object overlaps another or a free cell, and a young
  // collection will come to every link from an old object to a young one.
  claim is_sound(@tracer, @space, @settled)
  // An object with an open loan is never protected or reclaimed.
  claim holds_lent_objects(@settled, @loans)
  // Nothing else opens or ends a loan.
  claim every method except [lend, return_loan, raw_slots, loan_slots] {
    @has_same_loans(old self, none)
  }
  claim @costs.size <= layout.max_types
    and every number, cost in @costs { cost.object_type.number == number }
  // Nothing else adds to a type's totals, or takes from them.
  claim every method except [
    declare_type,
    expose,
    lend,
    return_loan,
    collect_young,
    reclaim_young,
    raw_slots,
    loan_slots,
  ] { @costs == old @costs }
  // Only a collection starts an epoch, so an object's birth epoch shows whether it has survived
  // one.
  claim every method except [
    collect_young,
    collect_full,
    reclaim_young,
    reclaim_all,
    raw_slots,
    loan_slots,
  ] { @space.epoch == old @space.epoch }

// Making objects.

pub fn Collector.new() -> Collector {
  claim every object: Object { result.contents(object) is none }
  claim every loan: Loan { not result.is_open(loan) }
  claim result.costs.is_empty()

  empty = Space.new()
  Collector { settled: proof_only(empty), space: empty }
}

// Each call declares a new type, even if its name is in use.
pub fn Collector.declare_type(edit self, take name: Text) -> ObjectType {
  require @costs.size < layout.max_types
  claim @differs_only_at(old self, none) and result.number == old @costs.size
  claim @costs == old @costs + [ExposureCost { object_type: result, name }]

  object_type = ObjectType { number: u32(@costs.size) }
  @costs.push(ExposureCost { object_type, name })
  object_type
}

// Makes a young, protected object whose slots are nil. It never starts a collection, so the objects
// that the caller is still building are safe.
pub inline fn Collector.allocate(edit self, object_type: ObjectType, slot_count: Size) -> Object
    fails HeapFull {
  require object_type.number < @costs.size
  claim if fails { @differs_only_at(old self, none) }
  claim if succeeds {
    (old self).contents(result) is none
      and result.born == @space.epoch
      and @differs_only_at(old self, result)
      and @contents(result) is some(made)
      and made.type_number == object_type.number
      and not made.is_exposed
      and made.slots.size == slot_count
      and every slot in made.slots { slot.is_nil() }
  }

  object = @space.allocate(object_type.number, slot_count) catch full {
    proof tracer.after_allocating(@tracer, old @space, @space)
    @settled = proof_only(@space)
    fail full
  }

  // A new object has no links, so there's nothing for the tracer to record.
  proof tracer.after_allocating(@tracer, old @space, @space)
  @settled = proof_only(@space)
  object
}

// Reading and writing their slots.

// Returns an object's slots for reading. Panics if it has been reclaimed.
pub inline fn Collector.slots(self, object: Object) -> [Value] {
  // This isn't a `require`, which would look up the object's page a second time.
  claim @has(object)
  claim @contents(object) is some(found) and result == found.slots

  @space.live_slots(object)
}

// Stores a value in a slot, and reports the write. Panics if the object, or the one that the value
// links to, has been reclaimed.
pub inline fn Collector.write(edit self, object: Object, slot: Size, value: Value) {
  claim (old self).has(object) and not (old self).is_dangling(value)
  claim @has_stored(old self, object, slot, value)

  if value.to_object() is some(target) {
    prove value == Value.link(target)
    @write_link(object, slot, target)
  } else {
    @space.store(object, slot, value)
    proof tracer.after_writing(@tracer, old @space, @space, object.address)
    @settled = proof_only(@space)
    proof changes_just_its_slot(old self, self, object, slot, value)
  }
}

// Copies a run of slots, and reports the writes. The two runs may overlap. Panics if either object
// has been reclaimed, if either run doesn't fit, or if a protected object would be given a link to
// a reclaimed one.
pub fn Collector.copy_slots(
  edit self,
  source: Object,
  source_slot: Size,
  destination: Object,
  destination_slot: Size,
  count: Size,
) {
  claim @has_copied(old self, source, source_slot, destination, destination_slot, count)

  // A refused copy has to change nothing, so all of the checks must stay ahead of the first write.
  // No claim or test covers that.
  @space.check_run(source, source_slot, count)
  @space.check_run(destination, destination_slot, count)

  // Only an exposed object may have a dangling link, since collections trust the others' links.
  if @space.exposed.has(source.address)
      and not @space.exposed.has(destination.address)
      and @space.any_dangles(@space.slots(source.address)[source_slot..][..count]) {
    panic("a copied link's target was already reclaimed")
  }

  @tracer.copy_slots(
    edit @space,
    source.address,
    source_slot,
    destination.address,
    destination_slot,
    count,
  )
  @settled = proof_only(@space)
}

// Giving them to extensions.

// Exposes an object, and returns a loan to give to an extension. The loan is a root until it's
// returned. An object may have any number of loans open.
pub fn Collector.lend(edit self, object: Object) -> Loan {
  require @has(object)

  claim result.object == object and @is_open(result) and @has_same_loans(old self, result)
  claim not (old self).is_open(result) and not (old self).has_returned(result)
  claim if (old self).is_old(object) { @tracer.rescans(object.address) }
  claim @has_exposed(old self, object, is_for_life: false)
  claim @has_counted(old self, object, new_loans: 1)

  loan = @loans.add(object, was_exposed: @space.exposed.has(object.address))
  @costs[layout.type_number(@space.memory.header(object.address))].open_loans += 1
  @tracer.record_exposure(edit @space, edit @costs, object.address)
  @settled = proof_only(@space)
  loan
}

// Gives an extension the slots of a loan's object, which it can change without reporting it. Panics
// if the loan has been returned.
pub fn Collector.loan_slots(self, loan: Loan) -> edit [Value] { @space.slots(@lent_address(loan)) }

// Ends a loan and every copy of it, for good. Panics if it has been returned already. The object
// stays exposed until a collection protects it.
pub fn Collector.return_loan(edit self, loan: Loan) {
  require @is_open(loan)

  claim @has_returned(loan) and @has_same_loans(old self, loan)
  claim @differs_only_at(old self, none)
  claim @has_counted(old self, loan.object, new_loans: -1)

  @costs[@type_of(loan.object).number].open_loans -= 1
  @loans.remove(loan)
}

// Returns false once the loan has been returned, even if its object has been lent again.
pub fn Collector.is_open(self, loan: Loan) -> Bool {
  claim never panics
  claim if result {
    not @has_returned(loan) and @contents(loan.object) is some(found) and found.is_exposed
  }

  @loans.is_open(loan)
}

// Makes an object unprotected for the rest of its life, and returns the access to give to an
// extension. The objects that it links to stay protected. Exposing it again changes nothing.
pub fn Collector.expose(edit self, object: Object) -> Exposed {
  require @has(object)

  claim result.object == object and @has(object) and @is_exposed(object)
  claim if (old self).is_old(object) { @tracer.rescans(object.address) }
  claim @has_exposed(old self, object, is_for_life: true)
  claim @has_counted(old self, object, new_loans: 0)

  @loans.forget(object.address)
  @tracer.record_exposure(edit @space, edit @costs, object.address)
  @settled = proof_only(@space)
  Exposed { object }
}

// Gives an extension an exposed object's slots, which it can change without reporting it.
pub fn Collector.raw_slots(self, exposed: Exposed) -> edit [Value] {
  require @has(exposed.object), @is_exposed(exposed.object)

  @space.slots(@exposed_address(exposed))
}

// Collecting, and what exposure has cost.

// Reclaims the young objects that can't be reached from the roots, an open loan or an old object.
pub fn Collector.collect_young(edit self, roots: [Value]) -> Report {
  // Nothing that the roots or the open loans reach is lost, or has a slot changed.
  claim every object: Object {
    if (old self).reaches(roots, object) { @contents(object) == (old self).as_survivor(object) }
  }

  claim every object: Object {
    @contents(object)
      == if (old self).reaches_with_old(roots, object) {
        (old self).as_survivor(object)
      } else {
        none
      }
  }

  claim every object: Object {
    if (old self).has_old(object) { @has_old(object) }
  }

  claim @has_kept_targets(old self, roots) and @has_aged_survivors()
  claim @space.epoch == values.next_epoch(old @space.epoch)
  claim @has_charged(old self, roots)

  // Starting from the old objects too can only keep more than the roots would.
  proof graph.reaches_more(@space.graph(), @all_roots(roots), @space.marked)
  @check_roots(roots)
  report = @reclaim_young(roots)
  proof sweep_keeps_survivors(old self, self, (old self).young_starts(roots))
  @protect_returned()
  report
}

// Reclaims every object that can't be reached from the roots or an open loan.
pub fn Collector.collect_full(edit self, roots: [Value]) -> Report {
  claim every object: Object {
    @contents(object)
      == if (old self).reaches(roots, object) { (old self).as_survivor(object) } else { none }
  }

  claim @has_kept_targets(old self, roots) and @has_aged_survivors()
  claim @space.epoch == values.next_epoch(old @space.epoch)

  @check_roots(roots)
  report = @reclaim_all(roots)
  proof sweep_keeps_survivors(old self, self, (old self).full_starts(roots))
  @protect_returned()
  report
}

// Ranks the types that have had an object exposed or lent, with the most words rescanned first.
pub fn Collector.exposure_costs(self) -> List<ExposureCost> {
  claim costs.is_ranking(result, @costs)

  costs.ranked(@costs)
}

// Asking about an object or the heap.

// Returns false once the object has been reclaimed, even if another now has its address.
pub fn Collector.has(self, object: Object) -> Bool {
  claim result == (@contents(object) is not none)

  @space.has(object)
}

// Whether the value is a link to an object that has been reclaimed.
pub fn Collector.is_dangling(self, value: Value) -> Bool {
  claim result == (value.to_object() is some(target) and not @has(target))

  value.to_object() is some(target) and not @space.has_target(target)
}

pub fn Collector.type_of(self, object: Object) -> ObjectType {
  require @has(object)
  claim @contents(object) is some(found) and result.number == found.type_number

  ObjectType { number: layout.type_number(@space.memory.header(object.address)) }
}

// Whether young collections will keep the object without asking if it's reachable.
pub fn Collector.is_old(self, object: Object) -> Bool {
  require @has(object)
  claim result == @has_old(object)

  @space.marked.has(object.address)
}

pub fn Collector.is_exposed(self, object: Object) -> Bool {
  require @has(object)
  claim @contents(object) is some(found) and result == found.is_exposed
  claim result or not @needs_exposure(object)

  proof protection_is_safe(self, object)
  @space.exposed.has(object.address)
}

// Counts the objects that haven't been reclaimed, whether or not they're reachable.
pub fn Collector.object_count(self) -> Size { @space.object_count }

// The memory that's held for objects, including the free cells.
pub fn Collector.reserved_bytes(self) -> Int { @space.memory.reserved_bytes() }
