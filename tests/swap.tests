import twoheaps { Heaps, Object, Panel }
import ../support/scenes { add_child, rooted_weak_map }

// The window and the gallery are retained once, and only the window holds its three children.
data Screen { window: Panel, a: Panel, placeholder: Panel, b: Panel, gallery: Panel }

fn open_screen(edit heaps: Heaps) -> Screen {
  window = heaps.new_panel()
  a = add_child(edit heaps, window)
  placeholder = add_child(edit heaps, window)
  b = add_child(edit heaps, window)
  Screen { window, a, placeholder, b, gallery: heaps.new_panel() }
}

// Gives the gallery the first of three listeners, and the placeholder the others and a wrapper.
fn add_script(edit heaps: Heaps, placeholder: Panel, gallery: Panel) -> (Object, List<Object>) {
  wrapper = heaps.wrapper(placeholder)
  heaps.set(wrapper, "product", :text("silk scarf"))
  listeners = List.filled_by(3, _ => heaps.new_object())
  heaps.add_listener(placeholder, listeners[1])
  heaps.add_listener(placeholder, listeners[2])
  heaps.add_listener(gallery, listeners[0])
  (wrapper, listeners)
}

test "the gallery takes the placeholder's position, and no wrapper is made" {
  var heaps = Heaps.new()
  Screen { window, a, placeholder, b, gallery } = open_screen(edit heaps)
  heaps.swap_panel(placeholder, gallery)
  expect heaps.children(window) == [a, gallery, b] and heaps.parent(gallery) == window
  expect not heaps.has_panel(placeholder) and heaps.reference_count(gallery) == 2
  expect heaps.panel_count() == 4 and heaps.object_count() == 0
}

test "the gallery gets the placeholder's wrapper, and its listeners after its own" {
  var heaps = Heaps.new()
  Screen { placeholder, gallery, .. } = open_screen(edit heaps)
  (wrapper, listeners) = add_script(edit heaps, placeholder, gallery)
  heaps.swap_panel(placeholder, gallery)
  expect not heaps.has_panel(placeholder) and heaps.listeners(gallery) == listeners
  expect heaps.wrapper(gallery) == wrapper and heaps.wrapped_panel(wrapper) == gallery
  expect heaps.get(wrapper, "product") == :text("silk scarf")
  expect heaps.reference_count(gallery) == 3 and heaps.object_count() == 4
}

test "the wrapper is the same key and target, until the gallery is collected" {
  var heaps = Heaps.new()
  Screen { placeholder, gallery, .. } = open_screen(edit heaps)
  (wrapper, listeners) = add_script(edit heaps, placeholder, gallery)
  heaps.set(listeners[1], "gallery", :object(wrapper))
  map = rooted_weak_map(edit heaps)
  heaps.set_entry(map, wrapper, :number(240))
  reference = heaps.new_weak_reference(wrapper)
  heaps.root(reference)

  heaps.swap_panel(placeholder, gallery)
  heaps.trace_script()
  heaps.collect()
  expect heaps.panel_count() == 4 and heaps.object_count() == 6
  expect heaps.get_entry(map, heaps.wrapper(gallery)) == :number(240)
  expect heaps.weak_target(reference) == wrapper

  heaps.release(gallery)
  heaps.detach(gallery)
  heaps.trace_script()
  expect heaps.panel_count() == 4 and heaps.object_count() == 6
  collection = heaps.collect()
  expect collection.freed_panels == [gallery] and collection.freed_object_count == 4
  expect heaps.entry_count(map) == 0 and heaps.weak_target(reference) is none
}

test "the placeholder lets go of its children and links, and the gallery keeps its own" {
  var heaps = Heaps.new()
  Screen { placeholder, gallery, .. } = open_screen(edit heaps)
  spinner = add_child(edit heaps, placeholder)
  caption = add_child(edit heaps, placeholder)
  heaps.retain(caption)
  loader = heaps.new_panel()
  heaps.add_link(placeholder, loader)
  heaps.release(loader)
  photo = add_child(edit heaps, gallery)

  heaps.swap_panel(placeholder, gallery)
  expect not [placeholder, spinner, loader].any(panel => heaps.has_panel(panel))
  expect heaps.parent(caption) is none and heaps.reference_count(caption) == 1
  expect heaps.children(gallery) == [photo] and heaps.links(gallery) == []
}

test "the gallery can be the placeholder's neighbor, on either side" {
  var heaps = Heaps.new()
  Screen { window, a, placeholder, b, .. } = open_screen(edit heaps)
  neighbor = each(a, b)
  heaps.swap_panel(placeholder, neighbor)
  expect heaps.children(window) == [a, b] and heaps.reference_count(neighbor) == 1
}

test "the gallery can be the placeholder's child" {
  var heaps = Heaps.new()
  Screen { window, a, placeholder, b, .. } = open_screen(edit heaps)
  child = add_child(edit heaps, placeholder)
  heaps.swap_panel(placeholder, child)
  expect heaps.children(window) == [a, child, b] and heaps.reference_count(child) == 1
  expect not heaps.has_panel(placeholder) and heaps.panel_count() == 5
}

test "a swap that can't be made says why" {
  var heaps = Heaps.new()
  Screen { window, a, placeholder, b, gallery } = open_screen(edit heaps)
  expect heaps.swap_panel(window, gallery) fails :no_parent
  expect heaps.swap_panel(placeholder, placeholder) fails :inside_itself
  expect heaps.swap_panel(placeholder, window) fails :inside_itself
  heaps.retain(placeholder)
  expect heaps.swap_panel(placeholder, gallery) fails :still_held
  heaps.release(placeholder)
  heaps.add_link(a, placeholder)
  expect heaps.swap_panel(placeholder, gallery) fails :still_held
  expect heaps.children(window) == [a, placeholder, b]

  heaps.remove_link(a, placeholder)
  heaps.swap_panel(placeholder, gallery)
  expect heaps.swap_panel(placeholder, gallery) fails :freed_panel
}

test "a swap with several problems gives the first" {
  var heaps = Heaps.new()
  Screen { window, a, placeholder, gallery, .. } = open_screen(edit heaps)
  for panel in [window, placeholder, gallery] { _ = heaps.wrapper(panel) }
  heaps.detach(a)
  heaps.retain(placeholder)
  expect heaps.swap_panel(window, a) fails :freed_panel
  expect heaps.swap_panel(window, window) fails :no_parent
  expect heaps.swap_panel(placeholder, window) fails :inside_itself
  expect heaps.swap_panel(placeholder, gallery) fails :still_held
}

test "a link from the placeholder itself, its child or the gallery holds it too" {
  var heaps = Heaps.new()
  Screen { placeholder, gallery, .. } = open_screen(edit heaps)
  child = add_child(edit heaps, placeholder)
  heaps.add_link(each(placeholder, child, gallery), placeholder)
  expect heaps.swap_panel(placeholder, gallery) fails :still_held
}

test "a gallery never loses its own wrapper, so it can't take the placeholder's too" {
  var heaps = Heaps.new()
  Screen { window, a, placeholder, b, gallery } = open_screen(edit heaps)
  (wrapper, listeners) = add_script(edit heaps, placeholder, gallery)
  own = heaps.wrapper(gallery)
  expect heaps.swap_panel(placeholder, gallery) fails :both_wrapped
  expect heaps.wrapped_panel(wrapper) == placeholder and heaps.wrapped_panel(own) == gallery
  expect heaps.listeners(placeholder) == listeners[1..]
  expect heaps.children(window) == [a, placeholder, b]

  // A placeholder with no wrapper can still be swapped for it.
  heaps.swap_panel(a, gallery)
  expect heaps.wrapper(gallery) == own and heaps.reference_count(gallery) == 3
}

test "if only the placeholder held its parent, the gallery lives just if script holds it" {
  var heaps = Heaps.new()
  Screen { window, placeholder, gallery, .. } = open_screen(edit heaps)
  is_wrapped = each(false, true)
  if is_wrapped { _ = heaps.wrapper(placeholder) }
  heaps.add_link(placeholder, window)
  heaps.add_link(placeholder, gallery)
  heaps.release(window)
  heaps.release(gallery)
  heaps.swap_panel(placeholder, gallery)
  expect heaps.has_panel(gallery) == is_wrapped
  expect heaps.panel_count() == heaps.object_count() == Int(is_wrapped)
}

test "a dead panel's link stops a swap until it's collected, and the tree is sound afterward" {
  var heaps = Heaps.new()
  window = heaps.new_panel()
  placeholder = add_child(edit heaps, window)
  closed = heaps.new_panel()
  _ = heaps.wrapper(closed)
  heaps.add_link(closed, placeholder)
  heaps.release(closed)
  gallery = heaps.new_panel()
  expect heaps.swap_panel(placeholder, gallery) fails :still_held
  collection = heaps.collect()
  expect collection.freed_panels == [closed] and collection.freed_object_count == 1
  heaps.swap_panel(placeholder, gallery)

  newest = heaps.new_panel()
  heaps.append_child(window, newest)
  expect heaps.children(window) == [gallery, newest]
  heaps.detach(gallery)
  expect heaps.children(window) == [newest] and heaps.reference_count(gallery) == 1
}
