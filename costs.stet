// Keeps track of the scanning that exposure causes, for each type of object.

import ./bitmap { Bitmap }
import ./layout { TypeNumber }
import ./memory { Memory }

// One of the interpreter's types of object. Use it only with the collector that declared it.
pub type ObjectType { internal number: TypeNumber }

ObjectType is Equal

// What exposing one type's objects has cost since the collector was made.
pub data ExposureCost {
  object_type: ObjectType,
  name: Text,
  // How often one of them went from protected to exposed.
  objects_exposed: Size = 0,
  // How often a young collection scanned one of them that had already survived a collection.
  rescans: Size = 0,
  // The headers and slots that those scans read.
  words_rescanned: Size = 0,
  // The loans of them that haven't been returned.
  open_loans: Size = 0,
}

internal spec fn type_at(memory: Memory, address: u32) -> Int {
  layout.type_number(memory.at(address).header)
}

// How many of these objects have a type, and how many words those take to scan.
internal spec fn objects_of_type(memory: Memory, addresses: [u32], type_number: Int) -> Int {
  addresses.count(address => type_at(memory, address) == type_number)
}

internal spec fn words_of_type(memory: Memory, addresses: [u32], type_number: Int) -> Int {
  addresses.sum(address => if type_at(memory, address) == type_number {
    memory.at(address).slots.size + 1
  } else {
    0
  })
}

internal spec fn ExposureCost.has_added(
  self,
  before: ExposureCost,
  rescans: Int,
  words: Int,
) -> Bool {
  @object_type == before.object_type
    and @name == before.name
    and @objects_exposed == before.objects_exposed
    and @open_loans == before.open_loans
    and @rescans == before.rescans + rescans
    and @words_rescanned == before.words_rescanned + words
}

// Whether each type has been charged for one scan of each of its objects among these.
internal spec fn has_charged(
  costs: [ExposureCost],
  before: [ExposureCost],
  memory: Memory,
  addresses: [u32],
) -> Bool {
  costs.size == before.size and every number, cost in costs {
    cost.has_added(
      before[number],
      objects_of_type(memory, addresses, number),
      words_of_type(memory, addresses, number),
    )
  }
}

internal proof fn order_is_ignored(memory: Memory, a: [u32], b: [u32]) {
  require is_permutation(a, b)
  claim every number: Int {
    objects_of_type(memory, a, number) == objects_of_type(memory, b, number)
      and words_of_type(memory, a, number) == words_of_type(memory, b, number)
  }
}

internal proof fn values_are_ignored(before: Memory, after: Memory, addresses: [u32]) {
  require every address in addresses { after.has_same_shape(before, address) }
  claim every number: Int {
    objects_of_type(after, addresses, number) == objects_of_type(before, addresses, number)
      and words_of_type(after, addresses, number) == words_of_type(before, addresses, number)
  }
}

internal proof fn parts_add_up(memory: Memory, addresses: [u32], chosen: Bitmap) {
  inside = addresses.filter(address => chosen.holds(address))
  outside = addresses.filter(address => not chosen.holds(address))

  claim every number: Int {
    objects_of_type(memory, addresses, number)
        == objects_of_type(memory, inside, number) + objects_of_type(memory, outside, number)
      and words_of_type(memory, addresses, number)
        == words_of_type(memory, inside, number) + words_of_type(memory, outside, number)
  }

  order_is_ignored(memory, addresses, inside + outside)
}

internal fn ExposureCost.charge(edit self, rescans: Size, words: Size) {
  @rescans += rescans
  @words_rescanned += words
}

// Whether the ranking has each type that has had an exposure, once, with the most words first. A
// tie goes to the type that was declared first.
internal spec fn is_ranking(ranking: [ExposureCost], costs: [ExposureCost]) -> Bool {
  is_permutation(ranking, costs.filter(cost => cost.objects_exposed > 0))
    and every second in 0..ranking.size {
      every first in 0..second { ranking[first].outranks(ranking[second]) }
    }
}

spec fn ExposureCost.outranks(self, other: ExposureCost) -> Bool {
  @words_rescanned > other.words_rescanned
    or @words_rescanned == other.words_rescanned and @object_type.number < other.object_type.number
}

internal fn ranked(costs: [ExposureCost]) -> List<ExposureCost> {
  proved require every number, cost in costs { cost.object_type.number == number }
  claim is_ranking(result, costs)

  costs.filter(cost => cost.objects_exposed > 0).sorted_by(cost => -cost.words_rescanned)
}
