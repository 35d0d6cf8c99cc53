// The objects that are both marked and exposed. Every young collection scans them all.

import ./costs { ExposureCost }
import ./layout { TypeNumber }
import ./search { Worklist }
import ./space { Space }

// What one young collection spends on the listed objects of one type.
type Charge { objects: Size = 0, words: Size = 0 }

internal type Rescans {
  // The next young collection moves these into the worklist and the charges.
  arrivals: List<u32>,
  internal readonly worklist: Worklist = Worklist {},
  charges: Map<TypeNumber, Charge> = Map(),
  // How many of the worklist's objects have been added since it was sorted.
  unsorted: Size = 0,
}

internal fn Rescans.new(take addresses: List<u32> = []) -> Rescans {
  Rescans { arrivals: addresses }
}

internal fn Rescans.add(edit self, address: u32) { @arrivals.push(address) }

internal spec fn Rescans.has_arrival(self, address: u32) -> Bool { @arrivals.has(address) }

// Completes the worklist for a young collection, and charges each type for its part of the scan.
internal fn Rescans.begin_scan(edit self, space: Space, edit costs: [ExposureCost]) {
  @admit_arrivals(space)
  for type_number, charge in @charges { costs[type_number].charge(charge.objects, charge.words) }
}

fn Rescans.admit_arrivals(edit self, space: Space) {
  for at, address in @arrivals {
    if @arrivals.get(at + 16) is some(later) { space.memory.prefetch(later) }
    @worklist.add(space, address)
    edit charge =
      @charges.get_or_insert(layout.type_number(space.memory.header(address)), Charge {})
    charge.objects += 1
    charge.words += space.slots(address).size + 1
  }

  @unsorted += @arrivals.take().size

  // Scattered objects are read about twice as fast in the order of their addresses.
  if @unsorted > @worklist.objects.size / 16 {
    @worklist.objects.sort_by_int(address => address)
    @unsorted = 0
  }
}
