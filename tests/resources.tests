import generations { Collector, Object, ObjectType, Report, Value }
import sim
import tasks
import ./helpers { collect, links, new_heap }

test "a collection needs little memory, however many slots link to one young object" {
  set_time_limit(120s)
  slot_count = 8 << 20
  heap_bytes = 8 * slot_count
  report = tasks.isolated(limits: tasks.Limits { memory: heap_bytes + heap_bytes / 4 }, () => {
    var (heap, node) = new_heap()
    table = heap.allocate(node, slot_count)
    _ = heap.collect_young(links([table]))
    access = heap.expose(table)
    entry = heap.allocate(node, 0)
    heap.raw_slots(access).fill(Value.link(entry))
    heap.collect_young([])
  })

  expect report.objects_reclaimed == 0
}

// Returns a table of objects whose slots all link to the target.
fn allocate_holders(
  edit heap: Collector,
  node: ObjectType,
  count: Size,
  slot_count: Size,
  target: Object,
  are_exposed: Bool,
) -> Object {
  table = heap.allocate(node, count)
  for at in 0..count {
    holder = heap.allocate(node, slot_count)
    heap.write(table, at, Value.link(holder))
    for slot in 0..slot_count { heap.write(holder, slot, Value.link(target)) }
    if are_exposed { _ = heap.expose(holder) }
  }

  table
}

test "what a collection adds to the heap's memory doesn't grow with the number of links" {
  set_time_limit(120s)
  slot_count = each(63, 511, 100_000)
  are_exposed = each(false, true)
  heap_bytes = 256 << 20
  limits = tasks.Limits { memory: heap_bytes + heap_bytes / 8 + (100 << 20) }
  reclaimed = tasks.isolated(limits: limits, () => {
    var (heap, node) = new_heap()

    // If only exposed objects link to it, it stays young, and every collection finds every link.
    target = heap.expose(heap.allocate(node, 0)).object
    count = heap_bytes / 8 / (slot_count + 1)
    roots = links([allocate_holders(edit heap, node, count, slot_count, target, are_exposed)])
    [heap.collect_young(roots), heap.collect_young(roots), heap.collect_full(roots)].sum(
      report => report.objects_reclaimed
    )
  })

  expect reclaimed == 0
}

// If any of these calls looked at every page, this would run out of steps.
test "an interpreter can ask about its memory and its objects after every allocation" {
  var (heap, node) = new_heap()
  for count in 1..=2_000_000 {
    object = heap.allocate(node, 7)
    expect heap.reserved_bytes() == count.ceil_div(256) * 16 * 1024 and heap.object_count() == count
    expect heap.has(object) and not heap.is_dangling(Value.link(object))
    expect heap.type_of(object) == node and heap.slots(object).size == 7
    expect not heap.is_old(object) and not heap.is_exposed(object)
  }
}

test "a steady turnover of loans needs no more memory" {
  set_time_limit(120s)
  exposures = tasks.isolated(limits: tasks.Limits { memory: 1 << 20 }, () => {
    var (heap, node) = new_heap()
    table = heap.allocate(node, 1)
    _ = heap.lend(heap.allocate(node, 1))
    for _ in 0..1000 {
      for _ in 0..200 {
        for object in [table, heap.allocate(node, 1)] { heap.return_loan(heap.lend(object)) }
      }

      _ = heap.collect_young(links([table]))
    }

    heap.exposure_costs()[0].objects_exposed
  })

  expect exposures == 1 + 1000 * (1 + 200)
}

// Lends every object before it returns any.
fn lend_all_at_once(edit heap: Collector, objects: [Object]) {
  for loan in objects.map(object => heap.lend(object)) { heap.return_loan(loan) }
}

test "the memory of many loans is given back, even while another stays open" {
  set_time_limit(120s)
  limit = 64 << 20
  count = tasks.isolated(limits: tasks.Limits { memory: limit }, () => {
    var (heap, node) = new_heap()
    lend_all_at_once(edit heap, List.filled_by(250_000, _ => heap.allocate(node, 0)))
    _ = heap.lend(heap.allocate(node, 0))
    _ = heap.collect_full([])
    _ = heap.allocate(node, (limit - (2 << 20)) / 8)
    heap.object_count()
  })

  expect count == 2
}

// If a loan looked at the others, or a collection at each past loan or its type, this would run out
// of steps.
test "many loans slow down neither each other nor the collections after them" {
  var heap = Collector.new()
  objects = List.filled_by(200_000, _ => heap.allocate(heap.declare_type("Node"), 0))
  _ = heap.collect_young(links(objects))
  lend_all_at_once(edit heap, objects)
  expect heap.collect_young([]).words_scanned == objects.size
  for _ in objects { expect heap.collect_young([]).words_scanned == 0 }
}

test "an open loan takes no memory for each root" {
  set_time_limit(120s)
  root_count = 10_000_000
  reports = tasks.isolated(limits: tasks.Limits { memory: 8 * root_count + (5 << 20) }, () => {
    var (heap, node) = new_heap()
    var roots = List.filled_by(root_count, number => Value.int(number))
    roots[0] = Value.link(heap.allocate(node, 1))
    _ = heap.lend(heap.allocate(node, 1))
    [heap.collect_young(roots), heap.collect_full(roots)]
  })

  expect reports.all(report => report == Report { objects_reclaimed: 0, words_scanned: 4 })
}

type Role = root | exposed | lent | returned | linked

test "more roots to the same objects don't make a collection allocate more" (
  roles: List<Role>,
  is_old: Bool,
  is_full: Bool,
) {
  var (heap, node) = new_heap()
  table = heap.allocate(node, roles.size)
  if is_old { _ = heap.collect_young(links([table])) }
  var roots: List<Value> = [Value.link(table), Value.nil(), Value.int(1)]
  for at, role in roles {
    object = heap.allocate(node, 1)
    match role {
      :root => roots.push(Value.link(object))
      :exposed => roots.push(Value.link(heap.expose(object).object))
      :lent => _ = heap.lend(object)
      :returned => heap.return_loan(heap.lend(object))
      :linked => heap.write(table, at, Value.link(object))
    }
  }

  many = List.filled_by(10_000, at => roots[at % roots.size])
  expect bytes_to_collect(heap, many, is_full) == bytes_to_collect(heap, roots, is_full)
}

fn bytes_to_collect(heap: Collector, roots: [Value], is_full: Bool) -> Int {
  var scratch = copy heap
  sim.bytes_allocated(() => { _ = collect(edit scratch, is_full, roots) })
}
