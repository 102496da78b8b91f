test "a freed handle isn't mistaken for the next tenant of its slot" {
  var slots = Slots.new()
  first = slots.handle(slots.acquire())
  slots.free(first.slot)
  second = slots.handle(slots.acquire())
  expect second.slot == first.slot and slots.end() == 1 and slots.used_count == 1
  expect slots.has(second) and not slots.has(first)
}

test "a handle to a slot that was never made is refused" {
  expect not Slots.new().has(Handle { slot: 3, generation: 1 })
}

test "a slot is retired before its generation can wrap around" {
  var slots = Slots { generations: [last_generation - 2], vacant: [0], used_count: 0 }
  slots.free(slots.acquire())
  expect slots.acquire() == 1
}
