// The objects that are both marked and exposed. Every young collection scans them all.

import ./costs as totals { ExposureCost }
import ./layout { TypeNumber }
import ./memory { Memory }
import ./search { Worklist }
import ./space { Card, Space }

// What one young collection spends on the listed objects of one type.
type Charge { objects: Size = 0, words: Size = 0 }

internal type Rescans {
  // The next young collection moves these into the worklist and the charges.
  arrivals: List<u32>,
  internal readonly worklist: Worklist = Worklist {},
  charges: Map<TypeNumber, Charge> = Map(),
  // How many objects have been added to the worklist since it was sorted.
  unsorted: Size = 0,
}

// How many times an object is listed, whether or not it has reached the worklist.
internal spec fn Rescans.count_of(self, address: u32) -> Int {
  @arrivals.count_of(address) + @worklist.objects.count_of(address)
}

spec fn Rescans.charge_of(self, type_number: TypeNumber) -> Charge {
  @charges.get(type_number) else Charge {}
}

// The worklist has whole objects, and the charges add up to a scan of them.
internal spec fn Rescans.is_valid(self, memory: Memory) -> Bool {
  objects = @worklist.objects
  (every address in objects { @worklist.has_all_of(address, memory.at(address).slots.size) })
    and (every card in @worklist.cards { objects.has(card.address) })
    and every number: TypeNumber {
      @charge_of(number).objects == totals.objects_of_type(memory, objects, number)
        and @charge_of(number).words == totals.words_of_type(memory, objects, number)
    }
}

internal proof fn stays_valid(rescans: Rescans, before: Memory, after: Memory) {
  require rescans.is_valid(before)
  require every address: u32 {
    if rescans.count_of(address) > 0 { after.has_same_shape(before, address) }
  }

  claim rescans.is_valid(after)

  totals.values_are_ignored(before, after, rescans.worklist.objects)
}

internal fn Rescans.new(take addresses: List<u32> = []) -> Rescans {
  claim every memory: Memory { result.is_valid(memory) }
  claim every address: u32 { result.count_of(address) == addresses.count_of(address) }

  Rescans { arrivals: addresses }
}

internal fn Rescans.add(edit self, address: u32) {
  claim every other: u32 {
    @count_of(other) == (old self).count_of(other) + Int(other == address)
  }

  @arrivals.push(address)
}

internal fn Rescans.add_all(edit self, addresses: [u32]) {
  claim every other: u32 {
    @count_of(other) == (old self).count_of(other) + addresses.count_of(other)
  }

  @arrivals.extend(addresses)
}

// Drops the objects that have been protected again.
internal fn Rescans.drop_protected(edit self, space: Space) {
  proved require @can_admit(space)
  claim @is_valid(space.memory)
  claim every address: u32 {
    @count_of(address)
      == if space.exposed.holds(address) { (old self).count_of(address) } else { 0 }
  }

  for at, address in @worklist.objects {
    invariant every number: TypeNumber {
      dropped = @worklist.objects[..at].filter(done => not space.exposed.holds(done))
      (old self).charge_of(number).objects
          == @charge_of(number).objects + totals.objects_of_type(space.memory, dropped, number)
        and (old self).charge_of(number).words
          == @charge_of(number).words + totals.words_of_type(space.memory, dropped, number)
    }

    if not space.exposed.has(address) { refund(edit @charges, space, address) }
  }

  proof totals.parts_add_up(space.memory, @worklist.objects, space.exposed)
  @worklist.drop_protected(space)
  @arrivals.retain(address => space.exposed.has(address))
}

inline fn refund(edit charges: Map<TypeNumber, Charge>, space: Space, address: u32) {
  proved require space.memory.at(address).cells > 0
  claim every number: TypeNumber {
    before = (old charges).get(number) else Charge {}
    after = charges.get(number) else Charge {}
    if number == totals.type_at(space.memory, address) {
      after.objects == before.objects - 1
        and after.words == before.words - space.memory.at(address).slots.size - 1
    } else {
      after == before
    }
  }

  type_number = layout.type_number(space.memory.header(address))
  edit charge = charges[type_number]
  charge.objects -= 1
  charge.words -= space.slot_count(address) + 1

  // Every young collection visits each entry.
  if charge == Charge {} { charges.swap_remove(type_number) }
}

// Completes the worklist for a young collection, and charges each type for its part of the scan.
internal fn Rescans.begin_scan(edit self, space: Space, edit costs: [ExposureCost]) {
  proved require @can_admit(space) and costs.size <= layout.max_types

  // Every arrival reaches the worklist, and the objects that were there stay.
  claim @has_admitted(old self, space.memory)
  claim totals.has_charged(costs, old costs, space.memory, @worklist.objects)

  @admit_arrivals(space)
  for type_number, charge in @charges {
    invariant every number, cost in costs {
      owed = if _rest.has(number) { Charge {} } else { @charge_of(u32(number)) }
      cost.has_added((old costs)[number], owed.objects, owed.words)
    }

    costs[type_number].charge(charge.objects, charge.words)
  }
}

internal spec fn Rescans.can_admit(self, space: Space) -> Bool {
  @is_valid(space.memory) and every address: u32 {
    if @count_of(address) > 0 { space.memory.at(address).cells > 0 }
  }
}

internal spec fn Rescans.has_admitted(self, before: Rescans, memory: Memory) -> Bool {
  @is_valid(memory) and @arrivals.is_empty() and every address: u32 {
    @worklist.objects.count_of(address) == before.count_of(address)
  }
}

fn Rescans.admit_arrivals(edit self, space: Space) {
  proved require @can_admit(space)
  claim @has_admitted(old self, space.memory)

  for at, address in @arrivals {
    invariant @is_valid(space.memory)
      and @worklist.objects == old @worklist.objects + @arrivals[..at]

    if @arrivals.get(at + 16) is some(later) { space.memory.prefetch(later) }
    @worklist.add(space, address)
    edit charge =
      @charges.get_or_insert(layout.type_number(space.memory.header(address)), Charge {})
    charge.objects += 1
    charge.words += space.slot_count(address) + 1
  }

  @unsorted += @arrivals.take().size

  // Scattered objects are read about twice as fast in the order of their addresses.
  if @unsorted > @worklist.objects.size / 16 {
    spec unsorted = @worklist.objects
    @worklist.objects.sort_by_int(address => address)
    proof totals.order_is_ignored(space.memory, @worklist.objects, unsorted)
    @unsorted = 0
  }
}
