// Takes random steps in the collector and the model.

import random
import ./twins { Twins }

pub fn write_at_random(edit twins: Twins, edit rng: random.Rng, id: Int, target: Int?) {
  size = twins.model.node(id).slots.size
  if size == 0 { return }

  slot = rng.below(size)
  if twins.extension_has(id) and rng.chance(0.1) {
    // This object may be long gone.
    twins.write_carelessly(id, slot, rng.below(twins.objects.size))
  } else if rng.chance(0.8) {
    twins.write_carelessly(id, slot, target)
  } else {
    twins.write(id, slot, target)
  }
}

// Lends an object for one call, or else leaves the loan open.
pub fn lend_at_random(edit twins: Twins, edit rng: random.Rng, alive: [Int]) {
  id = alive[rng.below(alive.size)]
  twins.lend(id)
  write_at_random(edit twins, edit rng, id, rng.choice(alive))
  if rng.chance(0.6) { twins.return_last_loan() }
}

pub fn return_at_random(edit twins: Twins, edit rng: random.Rng, rate: F64) {
  for at in reverse 0..twins.open_loans.size {
    if rng.chance(rate) { twins.return_loan(at) }
  }
}

// Copies a run of any length that fits, often within one object.
fn copy_at_random(edit twins: Twins, edit rng: random.Rng, alive: [Int]) {
  source = alive[rng.below(alive.size)]
  destination = if rng.chance(0.3) { source } else { alive[rng.below(alive.size)] }
  (source_size, destination_size) =
    (twins.model.node(source).slots.size, twins.model.node(destination).slots.size)
  count = rng.below(min(source_size, destination_size) + 1)
  twins.copy_slots(
    source,
    rng.below(source_size - count + 1),
    destination,
    rng.below(destination_size - count + 1),
    count,
  )
}

pub fn run_at_random(
  seed: u32,
  collections: Int,
  max_steps_between: Int,
  sizes: [Int],
  has_loans: Bool,
  has_copies: Bool = false,
) {
  var rng = random.new(seed), twins = Twins.new(), roots = List<Int>()
  exposure_rate = rng.float() * rng.float()
  for _ in 0..collections {
    var alive = twins.model.nodes.keys()
    for _ in 0..rng.below(max_steps_between) {
      newest = twins.allocate(sizes[rng.below(sizes.size)])
      alive.push(newest)
      write_at_random(edit twins, edit rng, alive[rng.below(alive.size)], newest)
      target = if rng.chance(0.3) { none } else { rng.choice(alive) }
      write_at_random(edit twins, edit rng, alive[rng.below(alive.size)], target)
      if rng.chance(exposure_rate) { twins.expose(alive[rng.below(alive.size)]) }
      if has_loans and rng.chance(0.5) { lend_at_random(edit twins, edit rng, alive) }
      if has_copies { copy_at_random(edit twins, edit rng, alive) }
      if rng.chance(0.2) { roots.push(newest) }
    }

    return_at_random(edit twins, edit rng, 0.5)
    roots.retain(_ => rng.chance(0.7))
    twins.collect(rng.chance(0.2), roots)
  }

  return_at_random(edit twins, edit rng, 1.0)
  twins.collect(true, [])
  expect twins.heap.reserved_bytes() == 0
}
