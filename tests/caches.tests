// Which entries matter to the condensed graph.

import twoheaps { Heaps, Object, Panel }

// A retained panel's listener holds a weak map and a key. Only its wrapper holds the closed panel.
type Scene { listener: Object, map: Object, key: Object, closed: Panel, wrapper: Object }

fn set_scene(edit heaps: Heaps) -> Scene {
  (listener, map, key) = (heaps.new_object(), heaps.new_weak_map(), heaps.new_object())
  heaps.add_listener(heaps.new_panel(), listener)
  heaps.set(listener, "map", :object(map))
  heaps.set(listener, "key", :object(key))
  closed = heaps.new_panel()
  wrapper = heaps.wrapper(closed)
  heaps.release(closed)
  Scene { listener, map, key, closed, wrapper }
}

test "an entry matters if its value is the key, or the map, of one that matters" {
  var heaps = Heaps.new()
  Scene { listener, map, key, closed, wrapper } = set_scene(edit heaps)
  is_key = each(true, false)
  between = if is_key { heaps.new_object() } else { heaps.new_weak_map() }
  heaps.set_entry(map, key, :object(between))
  if is_key {
    heaps.set_entry(map, between, :object(wrapper))
  } else {
    heaps.set_entry(between, key, :object(wrapper))
  }

  expect heaps.condense().reached_from(listener) == [listener, wrapper]
  kept = heaps.collect()
  expect kept.freed_panels.is_empty() and kept.freed_object_count == 0

  heaps.delete_entry(map, key)
  expect heaps.condense().reached_from(listener) == [listener]
  freed = heaps.collect()
  expect freed.freed_panels == [closed] and freed.freed_object_count == 2
}

test "an entry comes to matter when its value gets a property, but not in an earlier graph" {
  var heaps = Heaps.new()
  Scene { listener, map, key, wrapper, .. } = set_scene(edit heaps)
  value = heaps.new_object()
  heaps.set_entry(map, key, :object(value))
  first = heaps.condense()
  expect first.reached_from(listener) == [listener]

  heaps.set(value, "gallery", :object(wrapper))
  expect heaps.condense().reached_from(listener) == [listener, wrapper]
  expect first.reached_from(listener) == [listener]
  kept = heaps.collect()
  expect kept.freed_panels.is_empty() and kept.freed_object_count == 0
}

test "entries that lead only to one another aren't in the graph, and still keep their values" {
  var heaps = Heaps.new()
  Scene { map, key, closed, .. } = set_scene(edit heaps)
  other = heaps.new_object()
  heaps.set(other, "map", :object(map))
  heaps.set_entry(map, key, :object(other))
  heaps.set_entry(map, other, :object(key))
  expect heaps.condense().node_count() == 3 and heaps.condense().link_count() == 0
  collection = heaps.collect()
  expect collection.freed_panels == [closed] and collection.freed_object_count == 1
  expect heaps.get_entry(map, key) == :object(other)
}
