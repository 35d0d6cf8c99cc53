// What a slot holds: nil, an integer or a link to an object, in one 64-bit word.
//
//   nil      all zeros
//   integer  the number (63 bits), 1
//   link     the address (32 bits), the birth epoch (31 bits, never 0), 0

internal const last_epoch = (1 << 31) - 1

// Numbers the stretches of time between collections. Only a collection frees memory, so the objects
// that use an address in turn are born in different epochs.
internal type Epoch = u32 where 1 <= it <= last_epoch

// Epochs start over, so that a long-running interpreter never has to stop collecting.
internal fn next_epoch(epoch: Epoch) -> Epoch {
  claim result != epoch

  if epoch == last_epoch { 1 } else { epoch + 1 }
}

// Refers to an object for as long as it lives. Use it only with the collector that it came from.
pub type Object { internal address: u32, internal born: Epoch }

pub Object is Equal

pub type SmallInt = Int where -(1 << 62) <= it < 1 << 62

pub type Value { internal bits: u64 }

pub Value is Equal

pub fn Value.nil() -> Value {
  claim result.is_nil() and result.to_int() is none and result.to_object() is none

  Value { bits: 0 }
}

pub fn Value.int(number: SmallInt) -> Value {
  claim result.to_int() == number
  claim result.to_object() is none and not result.is_nil()

  Value { bits: (u64.wrap(number) <<% 1) | 1 }
}

pub fn Value.link(object: Object) -> Value {
  claim result.to_object() == object
  claim result.to_int() is none and not result.is_nil()

  Value { bits: (u64(object.address) << 32) | (u64(object.born) << 1) }
}

pub fn Value.is_nil(self) -> Bool { @bits == 0 }

pub fn Value.to_int(self) -> SmallInt? {
  if (@bits & 1) == 1 { Int.wrap(@bits) >> 1 } else { none }
}

pub fn Value.to_object(self) -> Object? {
  low = u32.wrap(@bits)
  if (@bits & 1) != 0 or low == 0 { return none }
  Object { address: u32(@bits >> 32), born: low >> 1 }
}

// Has no branch, so that it can test many values at once.
internal inline fn Value.is_link(self) -> Bool {
  claim result == (@to_object() is not none)

  ((@bits & 1) == 0) & (u32.wrap(@bits) != 0)
}

// These two only mean something for a link.
internal inline fn Value.address(self) -> u32 { u32(@bits >> 32) }

internal inline fn Value.target(self) -> Object {
  claim if @is_link() { @to_object() == result }

  Object { address: @address(), born: u32.wrap(@bits) >> 1 }
}
