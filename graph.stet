// Says which objects a collection has to keep. Only claims use it.

import ./bitmap { Bitmap }
import ./layout
import ./memory { Memory }
import ./starts { Starts, full_starts, young_starts }
import ./value { Value }

// The objects and their links, without their ages or protection.
internal spec data Graph { memory: Memory, allocated: Bitmap }

// The addresses of some objects, of which each links to the next.
internal spec data Path { addresses: List<Int> }

internal spec fn Graph.slots(self, address: Int) -> [Value] { @memory.at(address).slots }

// Whether a value links to an object that hasn't been reclaimed.
internal spec fn Graph.is_live(self, value: Value) -> Bool {
  opaque

  claim if result { value.is_link() and @allocated.holds(value.address()) }

  value.to_object() is some(target)
    and @allocated.holds(target.address)
    and layout.birth_epoch(@memory.at(target.address).header) == target.born
}

internal spec fn Graph.leads_to(self, values: [Value], address: Int) -> Bool {
  any value in values { @is_live(value) and value.address() == address }
}

internal spec fn Graph.is_path(self, starts: Starts, path: [Int]) -> Bool {
  path.size > 0
    and (starts.kept.holds(path[0]) or @leads_to(starts.roots, path[0]))
    and every at in 1..path.size { @leads_to(@slots(path[at - 1]), path[at]) }
}

internal spec fn Graph.reaches(self, starts: Starts, address: Int) -> Bool {
  opaque

  any path: Path {
    @is_path(starts, path.addresses) and path.addresses.last() == address
  }
}

// Whether what these values link to is reachable.
internal spec fn Graph.reaches_all(self, starts: Starts, values: [Value]) -> Bool {
  every value in values {
    if @is_live(value) { @reaches(starts, value.address()) }
  }
}

internal proof fn reaches_starts(graph: Graph, starts: Starts) {
  claim graph.reaches_all(starts, starts.roots)
  claim every address: Int {
    if starts.kept.holds(address) { graph.reaches(starts, address) }
  }

  prove every address: Int {
    if starts.kept.holds(address) or graph.leads_to(starts.roots, address) {
      graph.reaches(starts, address)
    }
  } by {
    reaches_end(graph, starts, Path { addresses: [address] })
  }
}

internal proof fn reaches_onward(graph: Graph, starts: Starts) {
  claim every address: Int {
    if graph.reaches(starts, address) { graph.reaches_all(starts, graph.slots(address)) }
  }

  prove every path: Path {
    every value: Value {
      if graph.is_path(starts, path.addresses)
          and graph.is_live(value)
          and graph.slots(path.addresses[path.addresses.size - 1]).has(value) {
        graph.reaches(starts, value.address())
      }
    }
  } by {
    reaches_end(graph, starts, Path { addresses: path.addresses + [Int(value.address())] })
  }
}

// Keeping more objects doesn't make any unreachable.
internal proof fn reaches_more(graph: Graph, all_roots: [Value], marked: Bitmap) {
  claim every address: Int {
    if graph.reaches(full_starts(all_roots), address) {
      graph.reaches(young_starts(all_roots, marked), address)
    }
  }
}

proof fn reaches_end(graph: Graph, starts: Starts, path: Path) {
  require graph.is_path(starts, path.addresses)
  claim graph.reaches(starts, path.addresses[path.addresses.size - 1])
}
