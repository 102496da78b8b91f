import twoheaps { Heaps, Object }
import ../support/scenes { ThreePanels, add_listener, add_wrappers, open_gallery, three_panels }

test "the condensed graph has the ways through script, and none through a panel" {
  var heaps = Heaps.new()
  gallery = open_gallery(edit heaps)
  wrapper = heaps.wrapper(gallery.panel)
  heaps.root(wrapper)
  condensed = heaps.condense()
  expect condensed.boundary() == [wrapper, gallery.listener]
  expect condensed.reached_from(gallery.listener) == [wrapper, gallery.listener]
  expect condensed.reached_from(wrapper) == [wrapper]
    and condensed.reached_from_roots() == [wrapper]
  expect condensed.reached_from(heaps.new_object()) fails :not_boundary
}

test "an entry counts for one object that reaches both its map and its key, or the roots together" {
  var heaps = Heaps.new()
  ThreePanels { map, key, value, .. } = three_panels(edit heaps)
  all = [map, key, value]
  apart = heaps.condense()
  expect apart.boundary() == all and apart.reached_from_roots().is_empty()
  expect all.all(object => apart.reached_from(object) == [object])

  heaps.set(map, "key", :object(key))
  joined = heaps.condense()
  expect joined.reached_from(map) == all
  expect joined.reached_from(key) == [key] and joined.reached_from(value) == [value]

  heaps.delete(map, "key")
  heaps.root(map)
  expect heaps.condense().reached_from_roots() == [map]
  heaps.root(key)
  rooted = heaps.condense()
  expect rooted.reached_from_roots() == all
  expect all.all(object => rooted.reached_from(object) == [object])
}

test "a thousand objects between a listener and a wrapper become one link" {
  var heaps = Heaps.new()
  gallery = open_gallery(edit heaps)
  for _ in 0..1000 {
    between = heaps.new_object()
    rest = try heaps.get(gallery.listener, "gallery")
    heaps.set(between, "next", rest)
    heaps.set(gallery.listener, "gallery", :object(between))
  }

  expect heaps.condense().node_count() == 3 and heaps.condense().link_count() == 1
  collection = heaps.collect()
  expect collection.node_count == 3 and collection.link_count == 1
}

// Makes a list of orders, each of which refers to the next and to one of the wrappers in turn.
// Every order is a junction until the graph is shrunk.
fn add_orders(edit heaps: Heaps, count: Int, wrappers: [Object]) -> List<Object> {
  orders = List.filled_by(count, _ => heaps.new_object())
  for at, order in orders {
    heaps.set(order, "panel", :object(wrappers[at % wrappers.size]))
    if orders.get(at + 1) is some(next) { heaps.set(order, "next", :object(next)) }
  }

  orders
}

// Makes such a list, where each order refers to the one after next too. So the first two orders
// both reach the rest, and neither owns it. Returns those two.
fn add_shared_orders(edit heaps: Heaps, count: Int, wrappers: [Object]) -> List<Object> {
  orders = add_orders(edit heaps, count, wrappers)
  for at in 2..orders.size { heaps.set(orders[at - 2], "after_next", :object(orders[at])) }
  copy orders[..2]
}

// Checks the size of the graph that `condense` shows, and of the one that `collect` uses.
fn expect_graph(edit heaps: Heaps, node_count: Int, link_count: Int) {
  condensed = heaps.condense()
  expect condensed.node_count() == node_count and condensed.link_count() == link_count
  collection = heaps.collect()
  expect collection.node_count == node_count and collection.link_count == link_count
}

test "a list that two listeners share becomes direct links, however long it is" {
  var heaps = Heaps.new()
  wrappers = add_wrappers(edit heaps, 3)
  orders = add_shared_orders(edit heaps, each(30, 1000), wrappers)
  panel = heaps.new_panel()
  for order in orders { add_listener(edit heaps, panel, order) }
  expect_graph(edit heaps, node_count: 3 + 2 + 1, link_count: 3 * 2)
}

test "with entries, a shared list only becomes direct links if under 1,024 objects need a node" {
  var heaps = Heaps.new()
  map = heaps.new_weak_map()
  wrappers = add_wrappers(edit heaps, 3)
  orders = add_shared_orders(edit heaps, 300_000, wrappers)
  for order in orders { heaps.add_listener(heaps.new_panel(), order) }
  for _ in 0..1017 {
    heaps.set_entry(map, heaps.new_object(), :object(wrappers[0]))
  }

  expect heaps.condense().node_count() == 1023 + 1
  heaps.set_entry(map, heaps.new_object(), :text("no node"))
  heaps.set_entry(map, heaps.new_object(), :object(heaps.new_object()))
  expect heaps.condense().node_count() == 1023 + 1
  heaps.set_entry(map, heaps.new_object(), :object(wrappers[0]))
  left = heaps.condense()
  expect left.node_count() > 299_000 and left.link_count() <= 3 * 300_000 + 1018
}

test "a cache that leads nowhere doesn't stop direct links among over 1,024 boundary objects" {
  var heaps = Heaps.new()
  wrappers = add_wrappers(edit heaps, 1100)
  orders = add_shared_orders(edit heaps, 250_000, wrappers)
  for order in orders { heaps.add_listener(heaps.new_panel(), order) }
  heaps.set_entry(heaps.new_weak_map(), heaps.new_object(), :object(heaps.new_object()))
  expect heaps.condense().node_count() == 1100 + 2 + 1
}

// With this many wrappers, the graph is within its limit on links even before it's shrunk.
test "a list that one listener owns is merged into that listener" {
  var heaps = Heaps.new()
  wrappers = add_wrappers(edit heaps, 40)
  orders = add_orders(edit heaps, 100, wrappers)
  heaps.add_listener(heaps.new_panel(), orders[0])
  expect_graph(edit heaps, node_count: 40 + 1 + 1, link_count: 40)
}

test "what each listener of 150,000 galleries reaches can be read without a stall" {
  var heaps = Heaps.new()
  galleries = List.filled_by(150_000, _ => open_gallery(edit heaps))
  condensed = heaps.condense()
  for gallery in galleries {
    wrapper = heaps.wrapper(gallery.panel)
    expect condensed.reached_from(gallery.listener) == [wrapper, gallery.listener]
  }
}

test "a graph outlasts the objects in it, and refuses those that take their slots" {
  var heaps = Heaps.new()
  (panel, listener) = (heaps.new_panel(), heaps.new_object())
  wrapper = heaps.wrapper(panel)
  heaps.set(listener, "gallery", :object(wrapper))
  heaps.add_listener(panel, listener)
  earlier = heaps.condense()
  heaps.release(panel)
  collection = heaps.collect()
  expect collection.freed_panels == [panel] and collection.freed_object_count == 2
  expect earlier.reached_from(listener) == [wrapper, listener]
  for _ in 0..2 {
    expect earlier.reached_from(heaps.new_object()) fails :not_boundary
  }

  later = heaps.condense()
  expect later.boundary().is_empty() and later.node_count() == 1 and later.link_count() == 0
}
