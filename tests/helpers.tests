import twoheaps { Heaps, Object, Panel }

// Makes a panel that only its parent holds.
pub fn add_child(edit heaps: Heaps, parent: Panel) -> Panel {
  child = heaps.new_panel()
  heaps.append_child(parent, child)
  heaps.release(child)
  child
}

pub data Gallery { panel: Panel, photo: Panel, listener: Object }

// Makes the spec's leak: a panel holds a listener that holds the panel. The caller has one retain.
pub fn open_gallery(edit heaps: Heaps) -> Gallery {
  panel = heaps.new_panel()
  photo = add_child(edit heaps, panel)
  listener = heaps.new_object()
  wrapper = heaps.wrapper(panel)
  heaps.set(listener, "gallery", :object(wrapper))
  heaps.add_listener(panel, listener)
  Gallery { panel, photo, listener }
}
