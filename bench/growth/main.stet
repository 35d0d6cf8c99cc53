// Times the collector on a large heap, and checks what each collection leaves. Its argument is the
// number of old objects.

import generations { Collector, Exposed, Object, ObjectType, Value }
import random

const default_size = 10_000_000
const rounds = 100
const objects_per_round = 100_000
const survivors_per_round = 1000

type Bench {
  heap: Collector,
  node: ObjectType,
  rng: random.Rng = random.new(1),
  // The nodes of a binary tree, with the root first. Each has two children and a spare slot.
  tree: List<Object> = [],
}

fn Bench.roots(self) -> [Value; 1] { [Value.link(@tree[0])] }

fn Bench.link_tree(edit self) {
  for at, parent in @tree {
    for side in 0..2 {
      child = @tree.get(2 * at + 1 + side).map(object => Value.link(object))
      @heap.write(parent, side, child else Value.nil())
    }

    @heap.write(parent, 2, Value.nil())
  }
}

fn Bench.time_full(edit self, title: Str) {
  @link_tree()
  start = Clock.monotonic()
  _ = @heap.collect_full(@roots())
  Console.print("full collection, {title}: {Clock.monotonic() - start}")
  if @heap.object_count() != @tree.size { panic("a full collection didn't leave just the tree") }
}

// In each round, a few young objects are hung on the tree, and the rest die.
fn Bench.time_young(edit self, title: Str) {
  var running = 0s, collecting = 0s
  for _ in 0..rounds {
    parents = List.filled_by(survivors_per_round, _ => @tree[@rng.below(@tree.size)])
    start = Clock.monotonic()
    for _ in survivors_per_round..objects_per_round { _ = @heap.allocate(@node, 3) }
    for parent in parents { @give_child(parent) }
    stop = Clock.monotonic()
    _ = @heap.collect_young(@roots())
    running += stop - start
    collecting += Clock.monotonic() - stop
    if parents.any(parent => @heap.is_dangling(@heap.slots(parent)[2])) {
      panic("a young collection lost a live object")
    }
  }

  nanos_each = running.micros() * 1000 / (rounds * objects_per_round)
  Console.print("young collection, {title}: {collecting / rounds} (allocation: {nanos_each} ns)")
}

fn write_unreported(edit heap: Collector, access: Exposed, child: Value) {
  heap.raw_slots(access)[2] = child
}

fn Bench.give_child(edit self, parent: Object) {
  child = Value.link(@heap.allocate(@node, 3))
  if @heap.is_exposed(parent) {
    access = @heap.expose(parent)
    write_unreported(edit @heap, access, child)
  } else {
    @heap.write(parent, 2, child)
  }
}

fn requested_size() -> Int? {
  args = Env.args()
  arg = args.first() else return default_size
  size = try arg.to_int()
  if size > 0 { size } else { none }
}

fn main() -> u8 {
  size = requested_size() else {
    Log.line("usage: growth [NUMBER_OF_OLD_OBJECTS]")
    return 2
  }

  var heap = Collector.new()
  node = heap.declare_type("Node")
  tree = List.filled_by(size, _ => heap.allocate(node, 3))
  Console.print("{size.with_commas()} old objects in {heap.reserved_bytes() >> 20} MiB")

  var bench = Bench { heap, node, tree }
  bench.time_full("linked in order")
  bench.rng.shuffle(edit bench.tree)
  bench.time_full("linked at random")
  bench.time_young("nothing exposed")
  for at in 0..size by 100 { _ = bench.heap.expose(bench.tree[at]) }
  bench.time_young("1% exposed")
  bench.time_full("1% exposed")
  0
}
