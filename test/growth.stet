// Makes hundreds of thousands of calls on large heaps, and fails if they take quadratic time. Each
// job needs under a fiftieth of its limit, and would need several times the limit if it were
// quadratic, so a slow machine doesn't change the verdict.
import random
import twoheaps { Condensed, Heaps, Object, Panel }
import ../support/scenes { Gallery, open_gallery }
import ../support/timing { Timer, check }

const size = 400_000
const limit = 15s

// The order in which a tree's panels are given their parents.
type Order = top_down | bottom_up | leaves_first | shuffled

// Each panel's parent is one of the `spread` before it, so the smaller that is, the deeper the
// tree.
fn build_tree(spread: Int, order: Order) {
  var heaps = Heaps.new(), rng = random.new(1)
  panels = List.filled_by(size, _ => heaps.new_panel())
  var edges = List.filled_by(size - 1, at => (at - rng.below(min(spread, at + 1)), at + 1))
  parents = Set.of(edges.map(((parent, _)) => parent))
  match order {
    :top_down => {}
    :bottom_up => edges.reverse()
    :leaves_first => edges.sort_by(((_, child)) => parents.has(child))
    :shuffled => rng.shuffle(edit edges)
  }

  timer = Timer("building a tree of spread {spread}, {order.name}", limit)
  for (parent, child) in edges {
    heaps.append_child(panels[parent], panels[child])
    timer.check()
  }
}

// Moves a tree of one size back and forth between two parents at a depth. Both can't be large.
fn move_tree(tree_size: Int, depth: Int) {
  var heaps = Heaps.new()
  tree = heaps.new_panel()
  _ = add_chain(edit heaps, tree, tree_size)
  window = heaps.new_panel()
  parents = [add_chain(edit heaps, window, depth), add_chain(edit heaps, window, depth)]
  timer = Timer("moving {tree_size} panels at a depth of {depth}", limit)
  for round in 0..size {
    heaps.append_child(parents[round % 2], tree)
    timer.check()
  }
}

// Nests new panels under one, and returns the innermost.
fn add_chain(edit heaps: Heaps, top: Panel, length: Int) -> Panel {
  var innermost = top
  for _ in 0..length {
    child = heaps.new_panel()
    heaps.append_child(innermost, child)
    innermost = child
  }

  innermost
}

// Every call but those that visit a whole heap. Each one here changes or lists just a few things.
type Calls = condensed | objects | properties | counts | tree | links | listeners | wrappers

fn call_on_each_gallery(calls: Calls) {
  var heaps = Heaps.new()
  window = heaps.new_panel()
  galleries = List.filled_by(size, _ => open_gallery(edit heaps, window, photo_count: 0))
  heaps.root(galleries[0].listener)
  condensed = heaps.condense()
  timer = Timer("the calls for {calls.name}", limit)
  for gallery in galleries {
    call(edit heaps, calls, gallery, window, condensed)
    timer.check()
  }
}

fn call(edit heaps: Heaps, calls: Calls, gallery: Gallery, window: Panel, condensed: Condensed) {
  Gallery { panel, listener, .. } = gallery
  is_right = match calls {
    :condensed =>
      condensed.reached_from(listener).size == 2 and condensed.reached_from_roots().size == 2
    :objects => {
      object = heaps.new_object()
      heaps.root(object)
      heaps.root(listener)
      heaps.unroot(object)
      heaps.has_object(object) and heaps.object_count() > size
    }
    :properties => {
      heaps.set(listener, "title", :text("silk scarf"))
      heaps.get(listener, "title") is not none
        and heaps.delete(listener, "gallery")
        and heaps.property_names(listener).size == 1
    }
    :counts => {
      fresh = heaps.new_panel()
      heaps.release(fresh)
      heaps.retain(panel)
      not heaps.has_panel(fresh) and heaps.reference_count(panel) == 4 < heaps.panel_count()
    }
    :tree => heaps.parent(panel) == window and heaps.detach(panel) and heaps.children(panel) == []
    :links => {
      heaps.add_link(panel, window)
      heaps.links(panel) == [window] and heaps.remove_link(panel, window)
    }
    :listeners => {
      heaps.add_listener(window, listener)
      heaps.listeners(panel) == [listener] and heaps.remove_listener(panel, listener)
    }
    :wrappers => {
      wrapper = heaps.wrapper(panel)
      heaps.wrapped_panel(wrapper) == panel
    }
  }

  check(calls.name, is_right)
}

// Every gallery's listener reaches one object, which is the map or the key of an entry for each.
fn remember_each_gallery(shares_map: Bool) {
  var heaps = Heaps.new()
  window = heaps.new_panel()
  shared = heaps.new_weak_map()
  galleries = List.filled_by(size, _ => open_gallery(edit heaps, window, photo_count: 0))
  timer = Timer("the calls for weak things", limit)
  var entries = List<(Object, Object)>()
  for Gallery { panel, listener, .. } in galleries {
    own = heaps.new_weak_map()
    heaps.set(listener, "shared", :object(shared))
    heaps.set(listener, "gallery", :object(own))
    (map, key) = if shares_map { (shared, own) } else { (own, shared) }
    wrapper = heaps.wrapper(panel)
    heaps.set_entry(map, key, :object(wrapper))
    entries.push((map, key))
    is_right = heaps.get_entry(map, key) == :object(wrapper)
      and heaps.entry_count(map) == (if shares_map { entries.size } else { 1 })
      and heaps.weak_target(heaps.new_weak_reference(wrapper)) == wrapper
    check("weak things", is_right)
    timer.check()
  }

  condensed = heaps.condense()
  reading = Timer("reading a graph with entries, and deleting them", limit)
  for at, (map, key) in entries {
    check("weak things", condensed.reached_from(galleries[at].listener).size == 2)
    check("weak things", heaps.delete_entry(map, key))
    reading.check()
  }
}

fn main() {
  for shares_map in [true, false] { remember_each_gallery(shares_map) }
  for calls in Calls.all { call_on_each_gallery(calls) }
  for spread in [1, 2, 5, 100, size] {
    for order in Order.all { build_tree(spread, order) }
  }

  for small in [1, 5] {
    move_tree(small, size)
    move_tree(size, small)
  }
}
