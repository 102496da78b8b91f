import twoheaps { Heaps }
import ../support/scenes { add_child, open_gallery }

test "empty heaps have nothing to collect" {
  var heaps = Heaps.new()
  collection = heaps.collect()
  expect collection.freed_panels.is_empty() and collection.freed_object_count == 0
}

test "a closed gallery is freed on both sides, and an open one is kept" {
  var heaps = Heaps.new()
  closed = open_gallery(edit heaps)
  open = open_gallery(edit heaps)
  heaps.release(closed.panel)
  collection = heaps.collect()
  expect collection.freed_panels == [closed.panel, closed.photos[0]]
  expect collection.freed_object_count == 2 and not heaps.has_object(closed.listener)
  expect heaps.children(open.panel) == [open.photos[0]]
    and heaps.listeners(open.panel) == [open.listener]
}

test "an unexplained count keeps all that its panel reaches, through both heaps" {
  var heaps = Heaps.new()
  first = open_gallery(edit heaps)
  second = open_gallery(edit heaps)
  wrapper = heaps.wrapper(second.panel)
  heaps.set(first.listener, "related", :object(wrapper))
  heaps.add_link(first.photos[0], first.panel)
  heaps.retain(first.photos[0])  // An animation that the collector knows nothing of.
  heaps.release(first.panel)
  heaps.release(second.panel)
  expect heaps.collect().freed_panels.is_empty() and heaps.object_count() == 4
  heaps.release(first.photos[0])
  expect heaps.collect().freed_panels.size == 4 and heaps.object_count() == 0
}

test "a script root keeps a closed gallery" {
  var heaps = Heaps.new()
  gallery = open_gallery(edit heaps)
  history = heaps.new_object()
  heaps.set(history, "undo", :object(gallery.listener))
  heaps.root(history)
  heaps.release(gallery.panel)
  expect heaps.collect().freed_panels.is_empty()
  heaps.delete(history, "undo")
  expect heaps.collect().freed_panels.size == 2 and heaps.object_count() == 1
}

test "a dead gallery gives back its counts on what survives it" {
  var heaps = Heaps.new()
  window = heaps.new_panel()
  gallery = open_gallery(edit heaps)
  heaps.add_link(gallery.panel, window)
  heaps.retain(gallery.photos[0])
  heaps.release(gallery.panel)
  expect heaps.collect().freed_panels == [gallery.panel]
  expect heaps.reference_count(window) == 1 and heaps.reference_count(gallery.photos[0]) == 1
  expect heaps.parent(gallery.photos[0]) is none
}

test "a cycle of panels alone is collected" {
  var heaps = Heaps.new()
  gallery = heaps.new_panel()
  heaps.add_link(add_child(edit heaps, gallery), gallery)
  heaps.add_link(gallery, gallery)
  heaps.release(gallery)
  expect heaps.collect().freed_panels.size == 2
}

test "a wrapper and what was added to it last exactly as long as its panel" {
  var heaps = Heaps.new()
  photo = add_child(edit heaps, heaps.new_panel())
  wrapper = heaps.wrapper(photo)
  crop = heaps.new_object()
  heaps.set(crop, "shape", :text("square"))
  heaps.set(wrapper, "crop", :object(crop))
  heaps.collect()
  expect heaps.wrapper(photo) == wrapper and heaps.get(wrapper, "crop") == :object(crop)
  expect heaps.get(crop, "shape") == :text("square")
  heaps.detach(photo)
  expect heaps.collect().freed_panels == [photo] and heaps.object_count() == 0
}

test "one collection frees a ring that crosses the boundary many times" {
  var heaps = Heaps.new()
  galleries = List.filled_by(50, _ => open_gallery(edit heaps))
  for at, gallery in galleries {
    wrapper = heaps.wrapper(galleries[(at + 1) % 50].panel)
    heaps.set(gallery.listener, "next", :object(wrapper))
  }

  for gallery in galleries[1..] { heaps.release(gallery.panel) }
  expect heaps.collect().freed_panels.is_empty()
  heaps.release(galleries[0].panel)
  expect heaps.collect().freed_panels.size == 100 and heaps.object_count() == 0
}

test "a gallery is kept by any one of an object's properties, however many it has" {
  size = each(1, 8, 9, 16, 17, 70)
  var heaps = Heaps.new()
  catalog = heaps.new_object()
  heaps.root(catalog)
  for n in 0..size {
    gallery = open_gallery(edit heaps)
    entry = heaps.new_object()
    heaps.set(entry, "open", :object(gallery.listener))
    heaps.set(catalog, "{n}", :object(entry))
    heaps.release(gallery.panel)
  }

  for left in reverse 1..=size {
    heaps.trace_script()
    heaps.collect()
    expect heaps.panel_count() == 2 * left and heaps.object_count() == 1 + 3 * left
    heaps.delete(catalog, "{size - left}")
  }
}

test "collecting a copy of the heaps leaves the original as it was" {
  var heaps = Heaps.new()
  panel = heaps.new_panel()
  wrapper = heaps.wrapper(panel)
  heaps.set(wrapper, "product", :text("silk scarf"))
  heaps.release(panel)
  var other = copy heaps
  expect other.collect().freed_panels == [panel] and other.object_count() == 0
  expect heaps.wrapper(panel) == wrapper and heaps.get(wrapper, "product") == :text("silk scarf")
}
