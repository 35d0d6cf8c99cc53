// A slow, plain collector to compare the real one with. It has no marks or lists of things to
// rescan, and doesn't care whether a write was reported. It searches the whole graph each time.

pub data Node {
  type_index: Int,
  // Each slot has another node's id, or nothing.
  slots: List<Int?>,
  is_old: Bool = false,
  is_exposed: Bool = false,
  has_survived: Bool = false,
}

pub data Model {
  // An id is never used again, so a link to a reclaimed node leads nowhere.
  nodes: Map<Int, Node> = Map(),
  // The words rescanned, for each type that has had a node exposed.
  costs: Map<Int, Int> = Map(),
}

pub fn Model.node(self, id: Int) -> edit Node { @nodes.get(id) else panic("the node is alive") }

pub fn Model.expose(edit self, id: Int) {
  @node(id).is_exposed = true
  _ = @costs.get_or_insert(@node(id).type_index, 0)
}

pub fn Model.collect_young(edit self, roots: [Int]) {
  @keep_reachable(roots + @nodes.keys().filter(id => @node(id).is_old))
  for _, node in @nodes {
    if node.is_exposed and node.has_survived {
      @costs.get_or_insert(node.type_index, 0) += node.slots.size + 1
    }
  }

  @age_survivors()
}

pub fn Model.collect_full(edit self, roots: [Int]) {
  @keep_reachable(roots)
  for id in @nodes.keys() { @node(id).is_old = false }
  @age_survivors()
}

fn Model.keep_reachable(edit self, starts: [Int]) {
  var reached = Set<Int>(), waiting = copy starts
  while waiting.pop() is some(id) {
    if reached.has(id) or not @nodes.has(id) { continue }

    reached.add(id)
    waiting.extend(@node(id).slots.filter_map(slot => slot))
  }

  @nodes.retain((id, _) => reached.has(id))
}

// A protected survivor is old, and so is whatever it links to.
fn Model.age_survivors(edit self) {
  for id in @nodes.keys() {
    @node(id).has_survived = true
    if @node(id).is_exposed { continue }

    @node(id).is_old = true
    for target in @node(id).slots.filter_map(slot => slot) { @node(target).is_old = true }
  }
}
