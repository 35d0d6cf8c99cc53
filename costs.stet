// Keeps track of the scanning that exposure causes, for each type of object.

import ./layout { TypeNumber }

// One of the interpreter's types of object. Use it only with the collector that declared it.
pub type ObjectType { internal number: TypeNumber }

ObjectType is Equal

// What exposing one type's objects has cost since the collector was made.
pub data ExposureCost {
  object_type: ObjectType,
  name: Text,
  objects_exposed: Size = 0,
  // How often a young collection scanned one of them that had already survived a collection.
  rescans: Size = 0,
  // The headers and slots that those scans read.
  words_rescanned: Size = 0,
}

internal fn ExposureCost.charge(edit self, rescans: Size, words: Size) {
  @rescans += rescans
  @words_rescanned += words
}

// A tie goes to the type that was declared first.
internal fn ranked(costs: [ExposureCost]) -> List<ExposureCost> {
  claim is_permutation(result, costs.filter(cost => cost.objects_exposed > 0))
  claim every at in 1..result.size { result[at - 1].words_rescanned >= result[at].words_rescanned }

  costs.filter(cost => cost.objects_exposed > 0).sorted_by(cost => -cost.words_rescanned)
}
