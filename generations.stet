// A nonmoving generational collector that stays correct when extensions change objects without
// reporting their writes.

pub module

import ./value

pub type Object = value.Object
pub type SmallInt = value.SmallInt
pub type Value = value.Value
