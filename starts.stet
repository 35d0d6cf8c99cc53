// Where a collection starts. The code passes a `Roots` down, and the claims speak of a `Starts`.

import ./bitmap { Bitmap }
import ./value { Value }

// The values that the interpreter passed, and a link to the object of each open loan. They stay in
// two lists, since joining them would copy every root.
internal data Roots { passed: [Value], loan_links: [Value] }

internal spec fn Roots.all(self) -> [Value] { @passed + @loan_links }

// All of the roots, and the objects that are kept whether or not they're reachable.
internal spec data Starts { roots: List<Value>, kept: Bitmap }

// A young collection keeps every marked object.
internal spec fn young_starts(all_roots: [Value], marked: Bitmap) -> Starts {
  Starts { roots: all_roots, kept: marked }
}

internal spec fn full_starts(all_roots: [Value]) -> Starts {
  Starts { roots: all_roots, kept: Bitmap { groups: [] } }
}
