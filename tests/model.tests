// A slow, plain collector to compare the real one with. It has no marks or lists of things to
// rescan, and searches the whole graph each time. It notes writes only to count the words scanned.

const card_slots = 512

pub data Node {
  type_index: Int,
  // Each slot has another node's id, or nothing.
  slots: List<Int?>,
  is_old: Bool = false,
  is_exposed: Bool = false,
  is_exposed_for_life: Bool = false,
  open_loans: Int = 0,
  has_survived: Bool = false,
}

pub data Cost {
  objects_exposed: Int = 0,
  rescans: Int = 0,
  words_rescanned: Int = 0,
  open_loans: Int = 0,
}

pub data Model {
  // An id is never used again, so a link to a reclaimed node leads nowhere.
  nodes: Map<Int, Node> = Map(),
  // Has each type that has had a node exposed.
  costs: Map<Int, Cost> = Map(),
  // The id and the first slot of each stretch of an old node that was given a link to a young one.
  cards: Set<(Int, Int)> = Set(),
}

pub fn Model.node(self, id: Int) -> edit Node { @nodes.get(id) else panic("the node is alive") }

pub fn Model.write(edit self, id: Int, slot: Size, target: Int?) {
  @node(id).slots[slot] = target
  target_node = @nodes.get(target else return) else return
  if @node(id).is_old and not target_node.is_old { @cards.add((id, slot - slot % card_slots)) }
}

// Reads the whole run, and then writes it a slot at a time. Returns false if it's refused.
pub fn Model.copy_slots(
  edit self,
  source: Int,
  from: Size,
  destination: Int,
  to: Size,
  count: Size,
) -> Bool {
  run = copy @node(source).slots[from..from + count]
  if @any_dangles(run) and not @node(destination).is_exposed { return false }

  for at, target in run { @write(destination, to + at, target) }
  true
}

pub fn Model.expose(edit self, id: Int) {
  @unprotect(id)
  @node(id).is_exposed_for_life = true
}

pub fn Model.lend(edit self, id: Int) {
  @unprotect(id)
  @node(id).open_loans += 1
  @costs[@node(id).type_index].open_loans += 1
}

pub fn Model.return_loan(edit self, id: Int) {
  @node(id).open_loans -= 1
  @costs[@node(id).type_index].open_loans -= 1
}

fn Model.unprotect(edit self, id: Int) {
  if @node(id).is_exposed { return }

  @node(id).is_exposed = true
  @costs.get_or_insert(@node(id).type_index, Cost {}).objects_exposed += 1
}

// Returns the number of words that the real collector should scan, as collect_full does too.
pub fn Model.collect_young(edit self, roots: [Int]) -> Int {
  @keep_reachable(roots + @nodes.keys().filter(id => @node(id).is_old))
  var words_scanned = 0
  for _, node in @nodes {
    if node.is_exposed or not node.is_old { words_scanned += node.slots.size + 1 }
    if node.is_exposed and node.has_survived {
      edit cost = @costs.get_or_insert(node.type_index, Cost {})
      cost.rescans += 1
      cost.words_rescanned += node.slots.size + 1
    }
  }

  for (id, first_slot) in @cards {
    node = @node(id)
    if not node.is_exposed {
      words_scanned += min(node.slots.size - first_slot, card_slots) + 1
    }
  }

  @age_survivors()
  words_scanned
}

pub fn Model.collect_full(edit self, roots: [Int]) -> Int {
  @keep_reachable(roots)
  for id in @nodes.keys() { @node(id).is_old = false }
  @age_survivors()
  @nodes.values().sum(node => node.slots.size + 1)
}

fn Model.keep_reachable(edit self, starts: [Int]) {
  var reached = Set<Int>(), waiting = starts + @nodes.keys().filter(id => @node(id).open_loans > 0)
  while waiting.pop() is some(id) {
    if reached.has(id) or not @nodes.has(id) { continue }

    reached.add(id)
    waiting.extend(@node(id).slots.filter_map(slot => slot))
  }

  @nodes.retain((id, _) => reached.has(id))
}

// A protected survivor is old, and so is whatever it links to.
fn Model.age_survivors(edit self) {
  @cards.clear()
  for id in @nodes.keys() {
    @node(id).has_survived = true
    if not @must_stay_exposed(@node(id)) { @node(id).is_exposed = false }
    if @node(id).is_exposed { continue }

    @node(id).is_old = true
    for target in @node(id).slots.filter_map(slot => slot) { @node(target).is_old = true }
  }
}

fn Model.must_stay_exposed(self, node: Node) -> Bool {
  node.is_exposed_for_life or node.open_loans > 0 or @any_dangles(node.slots)
}

fn Model.any_dangles(self, slots: [Int?]) -> Bool {
  slots.any(slot => slot is some(target) and not @nodes.has(target))
}
