import twoheaps { Heaps }

test "a weak reference gives a gallery's wrapper until the gallery is collected, and none after" {
  var heaps = Heaps.new()
  gallery = heaps.new_panel()
  wrapper = heaps.wrapper(gallery)
  listener = heaps.new_object()
  heaps.set(listener, "gallery", :object(wrapper))
  heaps.add_listener(gallery, listener)
  reference = heaps.new_weak_reference(wrapper)
  heaps.root(reference)
  heaps.trace_script()
  heaps.collect()
  expect heaps.weak_target(reference) == wrapper

  heaps.release(gallery)
  heaps.trace_script()
  expect heaps.weak_target(reference) == wrapper
  collection = heaps.collect()
  expect collection.freed_panels == [gallery] and collection.freed_object_count == 2
  expect heaps.weak_target(reference) is none
  for _ in 0..1000 { _ = heaps.new_object() }
  expect heaps.weak_target(reference) is none
}

test "what takes a weak reference's slot isn't one" {
  var heaps = Heaps.new()
  target = heaps.new_object()
  heaps.root(target)
  reference = heaps.new_weak_reference(target)
  expect heaps.object_count() == 2 and heaps.property_names(reference).is_empty()
  heaps.trace_script()
  successor = heaps.new_object()
  expect heaps.weak_target(reference) fails :freed_object
  expect heaps.weak_target(successor) fails :not_weak_reference
}

test "a weak reference is no way to its target in the condensed graph" {
  var heaps = Heaps.new()
  panel = heaps.new_panel()
  reference = heaps.new_weak_reference(heaps.wrapper(panel))
  heaps.add_listener(panel, reference)
  heaps.root(reference)
  condensed = heaps.condense()
  expect condensed.reached_from(reference) == [reference]
  expect condensed.reached_from_roots() == [reference]
}
