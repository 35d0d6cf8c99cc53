// Takes each step in both the collector and the model, and compares them after each collection.

import generations { Collector, Exposed, ExposureCost, Loan, Object, ObjectType, Report, Value }
import ./helpers { collect, panics }
import ./model { Cost, Model, Node }

pub type Twins {
  pub readonly heap: Collector,
  types: List<ObjectType>,
  pub readonly model: Model = Model {},
  // Every object that there has been, by its id in the model.
  pub readonly objects: List<Object> = [],
  // What an extension has kept, by id.
  access: Map<Int, Exposed> = Map(),
  // Each open loan has its object's id.
  pub readonly open_loans: List<(Int, Loan)> = [],
  returned_loans: List<Loan> = [],
}

pub fn Twins.new() -> Twins {
  var heap = Collector.new()
  types = ["A", "B", "C"].map(name => heap.declare_type(name))
  Twins { heap, types }
}

pub fn Twins.allocate(edit self, slot_count: Size) -> Int {
  id = @objects.size
  type_index = id % @types.size
  @objects.push(@heap.allocate(@types[type_index], slot_count))
  @model.nodes[id] = Node { type_index, slots: List.filled(slot_count, none) }
  id
}

fn Twins.value(self, target: Int?) -> Value {
  if target is some(id) { Value.link(@objects[id]) } else { Value.nil() }
}

pub fn Twins.write(edit self, id: Int, slot: Size, target: Int?) {
  @heap.write(@objects[id], slot, @value(target))
  @model.write(id, slot, target)
}

fn Twins.loan_of(self, id: Int) -> Loan? {
  if @model.node(id).open_loans == 0 { return none }
  @open_loans.last_where(open => open.0 == id).map(open => open.1)
}

pub fn Twins.extension_has(self, id: Int) -> Bool { @access.has(id) or @loan_of(id) is not none }

// Reports the write only if no extension has the object.
pub fn Twins.write_carelessly(edit self, id: Int, slot: Size, target: Int?) {
  if @loan_of(id) is some(loan) {
    @heap.loan_slots(loan)[slot] = @value(target)
  } else {
    access = @access.get(id) else return @write(id, slot, target)
    @heap.raw_slots(access)[slot] = @value(target)
  }

  @model.write(id, slot, target)
}

pub fn Twins.copy_slots(
  edit self,
  source: Int,
  from: Size,
  destination: Int,
  to: Size,
  count: Size,
) {
  (first, second) = (@objects[source], @objects[destination])
  if @model.copy_slots(source, from, destination, to, count) {
    @heap.copy_slots(first, from, second, to, count)
  } else {
    expect panics(@heap, (edit scratch) => scratch.copy_slots(first, from, second, to, count))
  }
}

pub fn Twins.lend(edit self, id: Int) {
  @open_loans.push((id, @heap.lend(@objects[id])))
  @model.lend(id)
}

// Takes a position among the open loans.
pub fn Twins.return_loan(edit self, at: Size) {
  (id, loan) = @open_loans.swap_remove(at)
  @heap.return_loan(loan)
  @returned_loans.push(loan)
  @model.return_loan(id)
}

pub fn Twins.return_last_loan(edit self) { @return_loan(@open_loans.size - 1) }

pub fn Twins.expose(edit self, id: Int) {
  @access[id] = @heap.expose(@objects[id])
  @model.expose(id)
}

pub fn Twins.collect(edit self, is_full: Bool, root_ids: [Int]) {
  roots = root_ids.map(id => @value(id))
  count_before = @model.nodes.size
  report = collect(edit @heap, is_full, roots)
  words_scanned = if is_full {
    @model.collect_full(root_ids)
  } else {
    @model.collect_young(root_ids)
  }

  expect report == Report { objects_reclaimed: count_before - @model.nodes.size, words_scanned }
  @expect_agreement()
}

pub fn Twins.expect_agreement(self) {
  expect @heap.object_count() == @model.nodes.size
  for id, object in @objects {
    expect @heap.has(object) == @model.nodes.has(id)
    expect @heap.is_dangling(Value.link(object)) != @model.nodes.has(id)
  }

  for id, node in @model.nodes {
    object = @objects[id]
    expect @heap.slots(object) == node.slots.map(target => @value(target))
    expect @heap.type_of(object) == @types[node.type_index]
    expect @heap.is_old(object) == node.is_old and @heap.is_exposed(object) == node.is_exposed
  }

  expect @open_loans.all(open => @heap.is_open(open.1))
  expect not @returned_loans.any(loan => @heap.is_open(loan))

  costs = @model.costs.entry_list().sorted_by(entry => (-entry.value.words_rescanned, entry.key))
  ranking = @heap.exposure_costs().map(cost => {
    ExposureCost { object_type, objects_exposed, rescans, words_rescanned, open_loans, .. } = cost
    (object_type, Cost { objects_exposed, rescans, words_rescanned, open_loans })
  })

  expect ranking == costs.map(entry => (@types[entry.key], entry.value))
}
