import twoheaps { Heaps, Problem }
import ../support/scenes { open_gallery }

test "every call refuses a collected gallery, after a new one has taken its slots" {
  var heaps = Heaps.new()
  gone = open_gallery(edit heaps)
  heaps.release(gone.panel)
  heaps.collect()
  fresh = open_gallery(edit heaps)
  map = heaps.new_weak_map()

  expect heaps.root(gone.listener) fails :freed_object
  expect heaps.unroot(gone.listener) fails :freed_object
  expect heaps.set(gone.listener, "zoom", :number(2)) fails :freed_object
  expect heaps.set(fresh.listener, "next", :object(gone.listener)) fails :freed_object
  expect heaps.get(gone.listener, "gallery") fails :freed_object
  expect heaps.delete(gone.listener, "gallery") fails :freed_object
  expect heaps.property_names(gone.listener) fails :freed_object
  expect heaps.wrapped_panel(gone.listener) fails :freed_object
  expect heaps.add_listener(fresh.panel, gone.listener) fails :freed_object
  expect heaps.remove_listener(fresh.panel, gone.listener) fails :freed_object
  expect heaps.new_weak_reference(gone.listener) fails :freed_object
  expect heaps.weak_target(gone.listener) fails :freed_object
  expect heaps.set_entry(gone.listener, fresh.listener, :number(2)) fails :freed_object
  expect heaps.set_entry(map, gone.listener, :number(2)) fails :freed_object
  expect heaps.set_entry(map, fresh.listener, :object(gone.listener)) fails :freed_object
  expect heaps.get_entry(gone.listener, fresh.listener) fails :freed_object
  expect heaps.get_entry(map, gone.listener) fails :freed_object
  expect heaps.delete_entry(gone.listener, fresh.listener) fails :freed_object
  expect heaps.delete_entry(map, gone.listener) fails :freed_object
  expect heaps.entry_count(gone.listener) fails :freed_object
  expect heaps.condense().reached_from(gone.listener) fails :not_boundary

  expect heaps.reference_count(gone.panel) fails :freed_panel
  expect heaps.retain(gone.panel) fails :freed_panel
  expect heaps.release(gone.panel) fails :freed_panel
  expect heaps.append_child(gone.panel, fresh.photos[0]) fails :freed_panel
  expect heaps.append_child(fresh.panel, gone.photos[0]) fails :freed_panel
  expect heaps.detach(gone.photos[0]) fails :freed_panel
  expect heaps.parent(gone.photos[0]) fails :freed_panel
  expect heaps.children(gone.panel) fails :freed_panel
  expect heaps.add_link(gone.panel, fresh.panel) fails :freed_panel
  expect heaps.add_link(fresh.panel, gone.panel) fails :freed_panel
  expect heaps.remove_link(gone.panel, fresh.panel) fails :freed_panel
  expect heaps.remove_link(fresh.panel, gone.panel) fails :freed_panel
  expect heaps.links(gone.panel) fails :freed_panel
  expect heaps.add_listener(gone.panel, fresh.listener) fails :freed_panel
  expect heaps.remove_listener(gone.panel, fresh.listener) fails :freed_panel
  expect heaps.listeners(gone.panel) fails :freed_panel
  expect heaps.wrapper(gone.panel) fails :freed_panel
  expect heaps.swap_panel(gone.photos[0], fresh.panel) fails :freed_panel
  expect heaps.swap_panel(fresh.photos[0], gone.panel) fails :freed_panel
}

expect "{Problem.freed_panel}" == "the panel has been freed"
