// Times an interpreter that serves requests over a long-lived heap. Its arguments are the numbers
// of old objects and of rounds, and the rest of the load is in proportion to the first.
//
// It prints what the collector answered, which no tuning may change, and logs the times.

import generations { Collector, Exposed, Object, ObjectType, Report, Value }
import random

const type_count = 40
const rounds_per_full_collection = 100

// The first slots of the old objects link them into chains, which hang on the table.
const chain_length = 8

data Load { old_objects: Size, rounds: Size }

// Takes a count for a heap of 5 million objects.
fn Load.scaled(self, count: Size) -> Size { (count * @old_objects).ceil_div(5_000_000) }

// A slot of an old object that results are hung on.
type Hook { object: Object, slot: Size }

type Interpreter {
  load: Load,
  heap: Collector,
  types: List<ObjectType>,
  table: Object,
  rng: random.Rng = random.new(1),
  old_objects: List<Object> = [],
  hooks: List<Hook> = [],
  // What the extensions write to. They let go of the new objects after each round.
  old_access: List<Exposed> = [],
  new_access: List<Exposed> = [],
  // The heads of this round's lists and trees.
  results: List<Object> = [],
  checksum: Int = 0,
}

fn Interpreter.new(load: Load) -> Interpreter {
  var heap = Collector.new()
  types = List.filled_by(type_count, number => heap.declare_type("Type{number}"))
  table = heap.allocate(types[0], load.scaled(1_000_000))
  var interpreter = Interpreter { load, heap, types, table }
  interpreter.allocate_old_objects()
  interpreter.fill_old_objects()
  interpreter.choose_hooks()
  for _ in 0..load.old_objects / 100 { interpreter.expose_old(interpreter.any_old_object()) }
  interpreter
}

fn Interpreter.allocate_small(edit self) -> Object {
  slot_count = if @rng.below(10) == 0 { 7 + @rng.below(58) } else { 1 + @rng.below(6) }
  @heap.allocate(@types[@rng.below(type_count)], slot_count)
}

fn Interpreter.any_old_object(edit self) -> Object { @old_objects[@rng.below(@old_objects.size)] }

fn Interpreter.allocate_old_objects(edit self) {
  array_spacing = @load.old_objects / @load.scaled(300)
  for at in 0..@load.old_objects {
    if at % array_spacing == 0 {
      array = @heap.allocate(@types[1], 512 + @rng.below(50_000 - 511))
      if at / array_spacing % 60 == 0 { @expose_old(array) }
      @old_objects.push(array)
    } else {
      @old_objects.push(@allocate_small())
    }
  }
}

fn Interpreter.fill_old_objects(edit self) {
  for at, object in @old_objects {
    chain = at / chain_length
    @heap.write(object, 0, @heap.slots(@table)[chain])
    @heap.write(@table, chain, Value.link(object))
    for slot in 1..@heap.slots(object).size {
      value = match @rng.below(10) {
        0..=1 => Value.nil()
        2..=5 => Value.int(at + slot)
        6..=7 => Value.link(@old_objects[max(at - @rng.below(32), 0)])
        else => Value.link(@old_objects[@rng.below(@old_objects.size)])
      }

      @heap.write(object, slot, value)
    }
  }
}

// A tenth of the hooks are in the part of the table that has no chains.
fn Interpreter.choose_hooks(edit self) {
  chains = @old_objects.size.ceil_div(chain_length)
  while @hooks.size < @load.scaled(10_000) {
    (object, first) = if @rng.below(10) == 0 { (@table, chains) } else { (@any_old_object(), 1) }
    size = @heap.slots(object).size
    if size > first {
      @hooks.push(Hook { object, slot: first + @rng.below(size - first) })
    }
  }
}

fn Interpreter.expose_old(edit self, object: Object) {
  access = @heap.expose(object)
  if @heap.slots(object).size > 1 { @old_access.push(access) }
}

// Makes a list or a binary tree of `count` objects, with integers in their other slots.
fn Interpreter.build(edit self, count: Size, is_tree: Bool) -> Object {
  object = @allocate_small()
  size = @heap.slots(object).size
  right = if is_tree and size > 1 { (count - 1) / 2 } else { 0 }
  left = count - 1 - right
  for slot in Int(left > 0) + Int(right > 0)..size {
    @heap.write(object, slot, Value.int(count + slot))
  }

  // allow(may-not-terminate): each branch has fewer objects than the whole.
  if left > 0 { @heap.write(object, 0, Value.link(@build(left, is_tree))) }
  if right > 0 { @heap.write(object, 1, Value.link(@build(right, is_tree))) }
  if @rng.below(100) == 0 { @new_access.push(@heap.expose(object)) }
  object
}

fn total(heap: Collector, object: Object) -> Int {
  var sum = 0
  for slot in heap.slots(object) {
    if slot.to_int() is some(number) {
      sum += number
    } else if slot.to_object() is some(child) {
      // allow(may-not-terminate): a new list or tree has no cycle.
      sum += total(heap, child)
    }
  }

  sum
}

fn Interpreter.serve_requests(edit self) {
  @results.clear()
  @new_access.clear()
  var remaining = @load.scaled(100_000)
  while remaining > 0 {
    count = min(1 + @rng.below(15), remaining)
    remaining -= count
    head = @build(count, is_tree: @rng.below(2) == 0)
    @checksum += total(@heap, head)
    @results.push(head)
    if @rng.below(100) < 3 {
      hook = @hooks[@rng.below(@hooks.size)]
      @heap.write(hook.object, hook.slot, Value.link(head))
    }
  }
}

fn Interpreter.any_result(edit self) -> Object { @results[@rng.below(@results.size)] }

fn Interpreter.run_extensions(edit self) {
  for _ in 0..@load.scaled(100) { @expose_old(@any_old_object()) }
  for number in 0..@load.scaled(2000) {
    value = match @rng.below(4) {
      0 => Value.nil()
      1 => Value.int(number)
      2 => Value.link(@any_old_object())
      else => Value.link(@any_result())
    }

    if @rng.below(4) == 0 and @rng.choice(@new_access) is some(access) {
      @heap.raw_slots(access)[0] = value
    } else if @rng.choice(@old_access) is some(access) {
      edit slots = @heap.raw_slots(access)
      slots[1 + @rng.below(slots.size - 1)] = value
    }
  }
}

// One root in 20 is the result of a request that's still under way.
fn Interpreter.roots(edit self) -> List<Value> {
  var roots: List<Value> = [Value.link(@table)]
  for at in 1..@load.scaled(2000) {
    roots.push(Value.link(if at % 20 == 0 { @any_result() } else { @any_old_object() }))
  }

  roots
}

// What all the collections of one kind have done.
type Totals { objects_reclaimed: Int = 0, words_scanned: Int = 0, time: Duration = 0s }

fn Totals.add(edit self, collect: fn() -> Report) {
  start = Clock.monotonic()
  report = collect()
  @time += Clock.monotonic() - start
  @objects_reclaimed += report.objects_reclaimed
  @words_scanned += report.words_scanned
}

fn run(load: Load) {
  start = Clock.monotonic()
  var interpreter = Interpreter.new(load), young = Totals {}, full = Totals {}
  ready = Clock.monotonic()
  for round in 1..=load.rounds {
    interpreter.serve_requests()
    interpreter.run_extensions()
    roots = interpreter.roots()
    edit heap = interpreter.heap
    young.add(() => heap.collect_young(roots))
    if round % rounds_per_full_collection == 0 {
      full.add(() => heap.collect_full(roots))
      ranking = heap.exposure_costs().map(cost => "{cost.name} {cost.words_rescanned}")
      Console.print("{heap.object_count()} objects; {ranking.first_items(3).join(", ")}")
    }
  }

  serving = Clock.monotonic() - ready - young.time - full.time
  Console.print("young: {young.objects_reclaimed} reclaimed, {young.words_scanned} words scanned")
  Console.print("full: {full.objects_reclaimed} reclaimed, {full.words_scanned} words scanned")
  Console.print("checksum: {interpreter.checksum}")
  Log.line("setup {(ready - start).ms()} ms, requests {serving.ms()} ms")
  Log.line("young collections {young.time.ms()} ms, full collections {full.time.ms()} ms")
  Log.line("{interpreter.heap.reserved_bytes() >> 20} MiB reserved")
}

fn requested_load() -> Load? {
  match Env.args() {
    [] => Load { old_objects: 5_000_000, rounds: 500 }
    [objects, rounds] if objects.to_int() is some(count) and count > 0 => {
      Load { old_objects: try Size.of(count), rounds: try Size.of(try rounds.to_int()) }
    }
    else => none
  }
}

fn main() -> u8 {
  load = requested_load() else {
    Log.line("usage: requests [OLD_OBJECTS ROUNDS]")
    return 2
  }

  run(load)
  0
}
