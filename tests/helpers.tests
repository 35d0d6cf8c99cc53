import generations { Collector, Object, ObjectType, Value }
import sim
import tasks

// Returns a new collector, and the one type that it has.
pub fn new_heap() -> (Collector, ObjectType) {
  var heap = Collector.new()
  node = heap.declare_type("Node")
  (heap, node)
}

pub fn links(objects: [Object]) -> List<Value> { objects.map(object => Value.link(object)) }

// Tries a misuse on a copy of the heap.
pub fn panics(heap: Collector, misuse: concurrent fn(edit Collector)) -> Bool {
  sim.allow_panics(1)
  tasks.isolated(() => {
    var scratch = copy heap
    misuse(edit scratch)
  }) catch report {
    return report.reason is :panic
  }

  false
}
