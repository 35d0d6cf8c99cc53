import generations { Collector, Object, ObjectType, Report, Value }
import sim
import tasks

// Returns a new collector, and the one type that it has.
pub fn new_heap() -> (Collector, ObjectType) {
  var heap = Collector.new()
  node = heap.declare_type("Node")
  (heap, node)
}

pub fn links(objects: [Object]) -> List<Value> { objects.map(object => Value.link(object)) }

pub fn collect(edit heap: Collector, is_full: Bool, roots: [Value]) -> Report {
  if is_full { heap.collect_full(roots) } else { heap.collect_young(roots) }
}

// Tries a misuse on a copy of the heap.
pub fn panics(heap: Collector, misuse: concurrent fn(edit Collector)) -> Bool {
  sim.allow_panics(1)
  tasks.isolated(() => {
    var scratch = copy heap
    misuse(edit scratch)
  }) catch report {
    return report.reason is :panic
  }

  false
}
