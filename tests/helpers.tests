import twoheaps { Heaps, Object, Panel }

// Makes a panel that only its parent holds.
pub fn add_child(edit heaps: Heaps, parent: Panel) -> Panel {
  child = heaps.new_panel()
  heaps.append_child(parent, child)
  heaps.release(child)
  child
}

pub data Gallery { panel: Panel, photo: Panel, listener: Object }

// Makes the spec's leak: a panel holds a listener that holds the panel. The caller has one retain.
pub fn open_gallery(edit heaps: Heaps) -> Gallery {
  panel = heaps.new_panel()
  photo = add_child(edit heaps, panel)
  listener = heaps.new_object()
  wrapper = heaps.wrapper(panel)
  heaps.set(listener, "gallery", :object(wrapper))
  heaps.add_listener(panel, listener)
  Gallery { panel, photo, listener }
}

pub fn rooted_weak_map(edit heaps: Heaps) -> Object {
  map = heaps.new_weak_map()
  heaps.root(map)
  map
}

// A holds a weak map as its listener, whose one entry leads from B's wrapper to C's.
pub data ThreePanels { a: Panel, b: Panel, c: Panel, map: Object, key: Object, value: Object }

// The caller has one retain on A, and one on B.
pub fn three_panels(edit heaps: Heaps) -> ThreePanels {
  (a, b, c) = (heaps.new_panel(), heaps.new_panel(), heaps.new_panel())
  (map, key, value) = (heaps.new_weak_map(), heaps.wrapper(b), heaps.wrapper(c))
  heaps.add_listener(a, map)
  heaps.set_entry(map, key, :object(value))
  heaps.release(c)
  ThreePanels { a, b, c, map, key, value }
}
