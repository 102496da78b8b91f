import twoheaps { Heaps }
import ../support/scenes { open_gallery }

test "a listener lives while a panel holds it" {
  var heaps = Heaps.new()
  panel = heaps.new_panel()
  tap = heaps.new_object()
  swipe = heaps.new_object()
  for listener in [tap, swipe, tap] { heaps.add_listener(panel, listener) }
  expect heaps.remove_listener(panel, tap) and heaps.listeners(panel) == [tap, swipe]
  expect heaps.remove_listener(panel, swipe) and not heaps.remove_listener(panel, swipe)
  heaps.trace_script()
  expect heaps.has_object(tap) and not heaps.has_object(swipe)
  heaps.release(panel)
  heaps.trace_script()
  expect heaps.object_count() == 0
}

test "a wrapper that script has let go of keeps its identity and properties through a trace" {
  var heaps = Heaps.new()
  panel = heaps.new_panel()
  wrapper = heaps.wrapper(panel)
  heaps.set(wrapper, "zoom", :number(2))
  heaps.trace_script()
  expect heaps.wrapper(panel) == wrapper and heaps.get(wrapper, "zoom") == :number(2)
  expect heaps.wrapped_panel(wrapper) == panel and heaps.reference_count(panel) == 2
}

test "neither heap can free a closed gallery by itself" {
  var heaps = Heaps.new()
  gallery = open_gallery(edit heaps)
  heaps.release(gallery.panel)
  heaps.trace_script()
  expect heaps.panel_count() == 2 and heaps.object_count() == 2
  expect heaps.wrapped_panel(gallery.listener) is none
}

test "a wrapper that's twice another panel's listener keeps its own until both are removed" {
  var heaps = Heaps.new()
  (a, b) = (heaps.new_panel(), heaps.new_panel())
  wrapper = heaps.wrapper(b)
  for _ in 0..2 { heaps.add_listener(a, wrapper) }
  heaps.release(b)
  expect heaps.condense().boundary() == [wrapper] and heaps.reference_count(b) == 1
  heaps.remove_listener(a, wrapper)
  expect heaps.collect().freed_panels.is_empty()
  heaps.remove_listener(a, wrapper)
  collection = heaps.collect()
  expect collection.freed_panels == [b] and collection.freed_object_count == 1
}
