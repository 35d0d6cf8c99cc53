test "an integer reads back, and is never taken for a link" {
  number = each(-(1 << 62), -1, 0, 1, 1 << 32, (1 << 62) - 1)
  value = Value.int(number)
  expect value.to_int() == number and value.to_object() is none and not value.is_nil()
}

test "a link reads back, even to the first or the last address" {
  object = Object { address: each(0, u32.max_value()), born: each(1, last_epoch) }
  value = Value.link(object)
  expect value.to_object() == object and value.to_int() is none and not value.is_nil()
}

test next_epoch {
  1          => 2
  last_epoch => 1
}
