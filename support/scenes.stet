// The pieces that the tests and the timing scripts build their heaps from. The demo has its own, so
// that it reads by itself.

import random
import twoheaps { Heaps, Object, Panel }

// Makes a panel that only its parent holds.
pub fn add_child(edit heaps: Heaps, parent: Panel) -> Panel {
  child = heaps.new_panel()
  heaps.append_child(parent, child)
  heaps.release(child)
  child
}

// Gives a panel a new listener, which may hold another object.
pub fn add_listener(edit heaps: Heaps, panel: Panel, captured: Object? = none) -> ignorable Object {
  listener = heaps.new_object()
  if captured is some(object) { heaps.set(listener, "captured", :object(object)) }
  heaps.add_listener(panel, listener)
  listener
}

// The wrappers of as many new, retained panels.
pub fn add_wrappers(edit heaps: Heaps, count: Int) -> List<Object> {
  List.filled_by(count, _ => heaps.wrapper(heaps.new_panel()))
}

pub data Gallery { panel: Panel, photos: List<Panel>, wrapper: Object, listener: Object }

// Makes the spec's leak: a panel holds a listener, whose property "gallery" holds the panel's
// wrapper. The photos are the panel's children. The caller has one retain on the panel.
pub fn open_gallery(edit heaps: Heaps, window: Panel? = none, photo_count: Int = 1) -> Gallery {
  panel = heaps.new_panel()
  if window is some(parent) { heaps.append_child(parent, panel) }
  photos = List.filled_by(photo_count, _ => add_child(edit heaps, panel))
  listener = add_listener(edit heaps, panel)
  wrapper = heaps.wrapper(panel)
  heaps.set(listener, "gallery", :object(wrapper))
  Gallery { panel, photos, wrapper, listener }
}

// Makes objects that come after the wrappers. Each holds the one before it, and a random earlier
// one under each of these names. Returns the new objects.
pub fn add_tangle(edit heaps: Heaps, wrappers: [Object], size: Int, names: [Str]) -> List<Object> {
  var rng = random.new(1), objects = copy wrappers
  for _ in 0..size {
    object = heaps.new_object()
    heaps.set(object, "previous", :object(objects[objects.size - 1]))
    for name in names {
      heaps.set(object, name, :object(objects[rng.below(objects.size)]))
    }

    objects.push(object)
  }

  objects.split_off(wrappers.size)
}

pub fn rooted_weak_map(edit heaps: Heaps) -> Object {
  map = heaps.new_weak_map()
  heaps.root(map)
  map
}

// A holds a weak map as its listener, whose one entry leads from B's wrapper to C's.
pub data ThreePanels { a: Panel, b: Panel, c: Panel, map: Object, key: Object, value: Object }

// The caller has one retain on A, and one on B.
pub fn three_panels(edit heaps: Heaps) -> ThreePanels {
  (a, b, c) = (heaps.new_panel(), heaps.new_panel(), heaps.new_panel())
  (map, key, value) = (heaps.new_weak_map(), heaps.wrapper(b), heaps.wrapper(c))
  heaps.add_listener(a, map)
  heaps.set_entry(map, key, :object(value))
  heaps.release(c)
  ThreePanels { a, b, c, map, key, value }
}
