import twoheaps { Heaps }

test "an object holds numbers, texts and other objects" {
  var heaps = Heaps.new()
  dress = heaps.new_object()
  photo = heaps.new_object()
  heaps.set(dress, "price", :number(-1))
  heaps.set(dress, "fabric", :text("silk"))
  heaps.set(dress, "photo", :object(photo))
  expect heaps.get(dress, "price") == :number(-1) and heaps.get(dress, "fabric") == :text("silk")
  expect heaps.get(dress, "photo") == :object(photo) and heaps.get(photo, "price") is none
  expect heaps.delete(dress, "price") and not heaps.delete(dress, "price")
  expect heaps.property_names(dress).sorted() == ["fabric", "photo"]
}

test "a trace keeps a cycle until its last root is gone" {
  var heaps = Heaps.new()
  cart = heaps.new_object()
  item = heaps.new_object()
  heaps.set(cart, "item", :object(item))
  heaps.set(item, "cart", :object(cart))
  heaps.root(cart)
  heaps.root(cart)
  heaps.unroot(cart)
  heaps.trace_script()
  expect heaps.has_object(cart) and heaps.has_object(item)
  heaps.unroot(cart)
  expect heaps.unroot(cart) fails :not_rooted
  heaps.trace_script()
  expect heaps.object_count() == 0
}

test "a freed object is refused, and leaves nothing to the one that takes its place" {
  var heaps = Heaps.new()
  gone = heaps.new_object()
  heaps.set(gone, "size", :number(8))
  heaps.trace_script()
  fresh = heaps.new_object()
  expect fresh != gone and not heaps.has_object(gone)
  expect heaps.get(gone, "size") fails :freed_object
  expect heaps.root(gone) fails :freed_object
  expect heaps.set(fresh, "other", :object(gone)) fails :freed_object
  expect heaps.property_names(fresh).is_empty()
}
