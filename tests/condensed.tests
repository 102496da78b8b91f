import twoheaps { Heaps }
import ./helpers { open_gallery }

test "the condensed graph has the ways through script, and none through a panel" {
  var heaps = Heaps.new()
  gallery = open_gallery(edit heaps)
  wrapper = heaps.wrapper(gallery.panel)
  heaps.root(wrapper)
  condensed = heaps.condense()
  expect condensed.boundary() == [wrapper, gallery.listener]
  expect condensed.reached_from(gallery.listener) == [wrapper, gallery.listener]
  expect condensed.reached_from(wrapper) == [wrapper]
    and condensed.reached_from_roots() == [wrapper]
  expect condensed.reached_from(heaps.new_object()) fails :not_boundary
}

test "a thousand objects between a listener and a wrapper become one link" {
  var heaps = Heaps.new()
  gallery = open_gallery(edit heaps)
  for _ in 0..1000 {
    between = heaps.new_object()
    rest = try heaps.get(gallery.listener, "gallery")
    heaps.set(between, "next", rest)
    heaps.set(gallery.listener, "gallery", :object(between))
  }

  expect heaps.condense().node_count() == 3 and heaps.condense().link_count() == 1
  collection = heaps.collect()
  expect collection.node_count == 3 and collection.link_count == 1
}
