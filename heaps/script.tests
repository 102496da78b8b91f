import ../values { Object }

fn ScriptHeap.value_of(self, object: u32) -> Value {
  :object(Object { handle: @slots.handle(object) })
}

test "a trace keeps an entry's value just when it keeps both the map and the key" {
  var heap = ScriptHeap.new()
  map = heap.allocate_weak_map()
  key = heap.allocate()
  value = heap.allocate()
  heap.set_entry(map, key, heap.value_of(value))
  heap.set(value, "map", heap.value_of(map))
  heap.set(value, "key", heap.value_of(key))
  (holds_map, holds_key) = (each(false, true), each(false, true))
  _ = heap.trace([map].filter(_ => holds_map) + [key].filter(_ => holds_key))
  expect heap.slots.is_used(map) == holds_map and heap.slots.is_used(key) == holds_key
  expect heap.slots.is_used(value) == (holds_map and holds_key)
  expect heap.weak.entries.size == Int(holds_map and holds_key)
  expect heap.weak.sizes.get(map) == if holds_map { Size(Int(holds_key)) } else { none }
}

test "one trace follows entries whose keys and maps are the values of later ones" {
  var heap = ScriptHeap.new()
  outer = heap.allocate_weak_map()
  inner = heap.allocate_weak_map()
  key = heap.allocate()
  value = heap.allocate()
  heap.set_entry(inner, key, heap.value_of(value))
  heap.set_entry(outer, key, heap.value_of(inner))
  heap.set_entry(outer, outer, heap.value_of(key))
  _ = heap.trace([outer])
  expect heap.slots.used_count == 4 and heap.weak.entries.size == 3
  expect heap.delete_entry(outer, outer)
  _ = heap.trace([outer])
  expect heap.slots.used_count == 1 and heap.weak.entries.is_empty()
}
