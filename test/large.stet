// Builds heaps of a million things or more, in the shapes that would overflow a stack or take
// quadratic time, and checks and times their collections. An argument sets another size.
import random
import twoheaps { Heaps, Object, Panel }
import ../support/scenes { add_child, add_listener }
import ../support/timing { Timer, size_argument }

data WrongCount { shape: Text, freed_panels: Int, freed_objects: Int }

type Shape = galleries | deep_tree | long_chain | shared_store | tangle | ladder | wide_object

fn add_wrapped_child(edit heaps: Heaps, parent: Panel) -> Object {
  child = add_child(edit heaps, parent)
  heaps.wrapper(child)
}

// Galleries of five panels and ten objects each.
fn galleries(edit heaps: Heaps, window: Panel, size: Int) {
  for _ in 0..size / 10 {
    gallery = add_child(edit heaps, window)
    scope = heaps.new_object()
    wrapper = heaps.wrapper(gallery)
    heaps.set(scope, "gallery", :object(wrapper))
    for name in ["front", "back", "side", "detail"] {
      photo = add_child(edit heaps, gallery)
      details = heaps.new_object()
      heaps.set(details, "price", :number(95))
      heaps.set(scope, name, :object(details))
      add_listener(edit heaps, photo, scope)
    }
  }
}

fn deep_tree(edit heaps: Heaps, window: Panel, size: Int) {
  var panel = window
  for _ in 0..size { panel = add_child(edit heaps, panel) }
  wrapper = heaps.wrapper(window)
  add_listener(edit heaps, panel, wrapper)
}

fn long_chain(edit heaps: Heaps, window: Panel, size: Int) {
  var head = heaps.wrapper(window)
  for _ in 0..size {
    cell = heaps.new_object()
    heaps.set(cell, "next", :object(head))
    head = cell
  }

  heaps.add_listener(window, head)
}

// Every listener reaches every wrapper.
fn shared_store(edit heaps: Heaps, window: Panel, size: Int) {
  store = heaps.new_object()
  for n in 0..size.ceil_div(2) {
    panel = add_child(edit heaps, window)
    wrapper = heaps.wrapper(panel)
    heaps.set(store, "panel {n}", :object(wrapper))
    add_listener(edit heaps, panel, store)
  }
}

// A tree with references to anywhere in it, so that nearly each one misses the cache.
fn tangle(edit heaps: Heaps, window: Panel, size: Int) {
  var rng = random.new(1), objects = List.filled_by(size, _ => heaps.new_object())
  rng.shuffle(edit objects)
  for n, object in objects {
    if n > 0 {
      heaps.set(objects[(n - 1) / 2], if n % 2 == 1 { "left" } else { "right" }, :object(object))
    }

    other = if n % 100 == 1 {
      add_wrapped_child(edit heaps, window)
    } else {
      objects[rng.below(size)]
    }

    heaps.set(object, "other", :object(other))
  }

  heaps.add_listener(window, objects[0])
}

// Every rung is a junction that no listener owns, and there are just few enough boundary objects
// to link them directly. This is the slowest shape to shrink.
fn ladder(edit heaps: Heaps, window: Panel, size: Int) {
  wrappers = List.filled_by(size.isqrt(), _ => add_wrapped_child(edit heaps, window))
  var next = wrappers[0], after_next = wrappers[0]
  for n in 0..size {
    rung = heaps.new_object()
    heaps.set(rung, "next", :object(next))
    heaps.set(rung, "after_next", :object(after_next))
    heaps.set(rung, "panel", :object(wrappers[n % wrappers.size]))
    (next, after_next) = (rung, next)
    if n >= size - wrappers.size { heaps.add_listener(window, rung) }
  }
}

fn wide_object(edit heaps: Heaps, window: Panel, size: Int) {
  wrapper = heaps.wrapper(window)
  for n in 0..size {
    item = heaps.new_object()
    heaps.set(wrapper, "{n}", :object(item))
  }
}

// All that a shape makes is held by the window, so it's all kept until the window is released.
fn run(shape: Shape, size: Int) {
  var heaps = Heaps.new()
  window = heaps.new_panel()
  timer = Timer(shape.name)
  match shape {
    :galleries => galleries(edit heaps, window, size)
    :deep_tree => deep_tree(edit heaps, window, size)
    :long_chain => long_chain(edit heaps, window, size)
    :shared_store => shared_store(edit heaps, window, size)
    :tangle => tangle(edit heaps, window, size)
    :ladder => ladder(edit heaps, window, size)
    :wide_object => wide_object(edit heaps, window, size)
  }

  _ = heaps.wrapper(window)
  Console.print("{shape.name}: {heaps.panel_count()} panels and {heaps.object_count()} objects")
  timer.report("built")
  collect(edit heaps, shape, 0, 0)
  heaps.release(window)
  collect(edit heaps, shape, heaps.panel_count(), heaps.object_count())
}

fn collect(edit heaps: Heaps, shape: Shape, dead_panels: Int, dead_objects: Int) {
  timer = Timer(shape.name)
  collection = heaps.collect()
  took = timer.elapsed()
  freed_panels = collection.freed_panels.size
  freed_objects = collection.freed_object_count
  if freed_panels != dead_panels or freed_objects != dead_objects {
    fail WrongCount { shape: shape.name, freed_panels, freed_objects }
  }

  graph = "{collection.node_count} nodes and {collection.link_count} links"
  Console.print("  {if dead_panels == 0 { "kept" } else { "freed" }} in {took.ms()} ms, by {graph}")
}

fn main() {
  size = size_argument(1_000_000)
  for shape in Shape.all { run(shape, size) }
}
