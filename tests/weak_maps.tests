import twoheaps { Heaps, Value }
import ../support/scenes { rooted_weak_map, three_panels }

test "a value that holds its own key lives as long as the key's gallery, and no longer" {
  var heaps = Heaps.new()
  map = rooted_weak_map(edit heaps)
  gallery = heaps.new_panel()
  wrapper = heaps.wrapper(gallery)
  value = heaps.new_object()
  heaps.set(value, "gallery", :object(wrapper))
  heaps.set_entry(map, wrapper, :object(value))
  heaps.trace_script()
  heaps.collect()
  expect heaps.panel_count() == 1 and heaps.object_count() == 3
  expect heaps.get_entry(map, heaps.wrapper(gallery)) == :object(value)

  heaps.release(gallery)
  heaps.trace_script()
  expect heaps.entry_count(map) == 1
  collection = heaps.collect()
  expect collection.freed_panels == [gallery] and collection.freed_object_count == 2
  expect heaps.entry_count(map) == 0
}

test "an entry keeps its value's panel until its key's panel is dead" {
  var heaps = Heaps.new()
  three = three_panels(edit heaps)
  heaps.collect()
  expect heaps.panel_count() == 3 and heaps.object_count() == 3
  heaps.release(three.b)
  collection = heaps.collect()
  expect collection.freed_panels == [three.b, three.c] and collection.freed_object_count == 2
  expect heaps.entry_count(three.map) == 0
}

test "an entry keeps its value's panel until its map's panel is dead" {
  var heaps = Heaps.new()
  three = three_panels(edit heaps)
  heaps.collect()
  heaps.release(three.a)
  expect not heaps.has_panel(three.a)
  collection = heaps.collect()
  expect collection.freed_panels == [three.c] and collection.freed_object_count == 2
  expect heaps.has_panel(three.b) and heaps.has_object(three.key)
}

test "entries that only lead to each other's keys go in one trace, and a map can be its own key" {
  var heaps = Heaps.new()
  map = rooted_weak_map(edit heaps)
  (x, y, z) = (heaps.new_object(), heaps.new_object(), heaps.new_object())
  heaps.set_entry(map, x, :object(y))
  heaps.set_entry(map, y, :object(x))
  heaps.set_entry(map, map, :object(z))
  reference = heaps.new_weak_reference(x)
  heaps.root(reference)
  heaps.trace_script()
  expect not heaps.has_object(x) and not heaps.has_object(y) and heaps.has_object(z)
  expect heaps.entry_count(map) == 1 and heaps.weak_target(reference) is none
  expect heaps.object_count() == 3
}

test "an entry is replaced and deleted, isn't a property, and a refused call changes nothing" {
  var heaps = Heaps.new()
  map = rooted_weak_map(edit heaps)
  (key, value) = (heaps.new_object(), heaps.new_object())
  heaps.root(key)
  heaps.set_entry(map, key, :object(value))
  heaps.set_entry(map, key, :text("sale"))
  expect heaps.entry_count(map) == 1
  expect heaps.property_names(map).is_empty() and heaps.property_names(key).is_empty()
  expect heaps.collect().freed_object_count == 1 and not heaps.has_object(value)
  expect heaps.get_entry(map, key) == :text("sale")
  expect heaps.delete_entry(map, key) and not heaps.delete_entry(map, key)
  expect heaps.get_entry(map, key) is none

  expect heaps.get_entry(map, value) fails :freed_object
  expect heaps.set_entry(map, key, :object(value)) fails :freed_object
  expect heaps.new_weak_reference(value) fails :freed_object
  expect heaps.get_entry(key, key) fails :not_weak_map
  expect heaps.set_entry(key, key, :number(1)) fails :not_weak_map
  expect heaps.delete_entry(key, key) fails :not_weak_map
  expect heaps.entry_count(key) fails :not_weak_map
  expect heaps.get_entry(key, value) fails :freed_object
  expect heaps.set_entry(key, value, :number(1)) fails :freed_object
  expect heaps.set_entry(key, key, :object(value)) fails :freed_object
  expect heaps.delete_entry(key, value) fails :freed_object
  expect heaps.weak_target(map) fails :not_weak_reference
  expect heaps.entry_count(map) == 0 and heaps.object_count() == 2
}

test "a thousand closed galleries in one rooted weak map are all freed" {
  var heaps = Heaps.new()
  positions = rooted_weak_map(edit heaps)
  for n in 0..1000 {
    gallery = heaps.new_panel()
    heaps.set_entry(positions, heaps.wrapper(gallery), :number(n))
    heaps.release(gallery)
  }

  expect heaps.collect().freed_panels.size == 1000 and heaps.entry_count(positions) == 0

  // What takes a key's slot doesn't take its entry.
  for _ in 0..1000 {
    expect heaps.get_entry(positions, heaps.new_object()) is none
  }
}

test "a property and an entry each give back any value, with an empty name or the map as the key" {
  var heaps = Heaps.new()
  map = rooted_weak_map(edit heaps)
  values: List<Value> = [
    :number(Int.min_value()),
    :number(Int.max_value()),
    :number(4_294_967_295),
    :text(""),
    :text("crêpe"),
    :object(map),
  ]

  for value in values {
    heaps.set(map, "", value)
    heaps.set_entry(map, map, value)
    collection = heaps.collect()
    expect collection.freed_panels.is_empty() and collection.freed_object_count == 0
    expect heaps.get(map, "") == value and heaps.get_entry(map, map) == value
    expect heaps.entry_count(map) == 1 and heaps.property_names(map) == [""]
  }
}

test "a listener that's the map, key and value of one entry is one link, and goes with its panel" {
  var heaps = Heaps.new()
  (panel, map) = (heaps.new_panel(), heaps.new_weak_map())
  heaps.add_listener(panel, map)
  heaps.set_entry(map, map, :object(map))
  condensed = heaps.condense()
  expect condensed.reached_from(map) == [map]
  expect condensed.node_count() == 2 and condensed.link_count() == 1
  heaps.release(panel)
  expect heaps.collect().freed_object_count == 1 and heaps.object_count() == 0
}
