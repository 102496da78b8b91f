// Builds large heaps with weak caches, and fails if a cache stalls reading the condensed graph, or
// swells it, or loses a value.
import twoheaps { Condensed, Heaps, Object, Panel }
import ../support/scenes { Gallery, add_tangle, open_gallery, rooted_weak_map }
import ../support/timing { Timer, check }

const gallery_count = 100_000
const limit = 2s

data TooManyLinks { count: Int }

// Each gallery's listener holds its wrapper and the shared object.
fn open_galleries(edit heaps: Heaps, window: Panel, shared: Object) -> List<Gallery> {
  List.filled_by(gallery_count, _ => {
    gallery = open_gallery(edit heaps, window, photo_count: 0)
    heaps.release(gallery.panel)
    heaps.set(gallery.listener, "shared", :object(shared))
    gallery
  })
}

// Condenses, and checks that each listener reaches just itself and its wrapper.
fn ask_about_each(heaps: Heaps, galleries: [Gallery], rounds: Int = 1) -> ignorable Condensed {
  timer = Timer("condensing, and asking about each listener", limit)
  condensed = heaps.condense()
  for answered in 0..rounds * galleries.size {
    Gallery { wrapper, listener, .. } = galleries[answered % galleries.size]
    check("what a listener reaches", condensed.reached_from(listener) == [wrapper, listener])
    timer.check()
  }

  timer.report("condensed and asked")
  condensed
}

// The listeners share a store, which holds every product and a cache with a value for each.
fn shared_store(values_refer_back: Bool) {
  Console.print("a shared store, with values that refer back: {values_refer_back}")
  var heaps = Heaps.new()
  (window, store, cache) = (heaps.new_panel(), heaps.new_object(), heaps.new_weak_map())
  heaps.set(store, "cache", :object(cache))
  galleries = open_galleries(edit heaps, window, store)
  for n in 0..gallery_count {
    (product, value) = (heaps.new_object(), heaps.new_object())
    heaps.set(store, "product {n}", :object(product))
    heaps.set_entry(cache, product, :object(value))
    if values_refer_back {
      heaps.set(value, "product", :object(product))
      heaps.set(value, "store", :object(store))
    }
  }

  ask_about_each(heaps, galleries)
  check("what's kept", collect(edit heaps) == (0, 0) and heaps.entry_count(cache) == gallery_count)
  heaps.release(window)
  check("the window", not heaps.has_panel(window))
  check("what's freed", collect(edit heaps) == (gallery_count, 4 * gallery_count + 2))
}

// Returns how many panels and objects were freed.
fn collect(edit heaps: Heaps) -> (Int, Int) {
  collection = heaps.collect()
  (collection.freed_panels.size, collection.freed_object_count)
}

// Which end of the entries the listeners share.
type End = map | key

fn add_entry(edit heaps: Heaps, end: End, shared: Object, other: Object, value: Object) {
  match end {
    :map => heaps.set_entry(shared, other, :object(value))
    :key => heaps.set_entry(other, shared, :object(value))
  }
}

// Makes an object that holds each of these, and that each of them holds, so they're all on a cycle.
fn add_catalog(edit heaps: Heaps, products: [Object]) -> Object {
  catalog = heaps.new_object()
  for n, product in products {
    heaps.set(catalog, "product {n}", :object(product))
    heaps.set(product, "catalog", :object(catalog))
  }

  catalog
}

// The listeners share one end of each thumbnail's entry. The other is a product in a rooted
// catalog.
fn thumbnails(end: End, hold_wrappers: Bool) {
  Console.print("thumbnails that share a {end.name}, and hold wrappers: {hold_wrappers}")
  var heaps = Heaps.new()
  (window, shared) = (heaps.new_panel(), heaps.new_weak_map())
  galleries = open_galleries(edit heaps, window, shared)
  products = galleries.map(_ => if end is :map { heaps.new_object() } else { heaps.new_weak_map() })
  catalog = add_catalog(edit heaps, products)
  heaps.root(catalog)
  for at, product in products {
    value = heaps.new_object()
    if hold_wrappers { heaps.set(value, "gallery", :object(galleries[at].wrapper)) }
    add_entry(edit heaps, end, shared, product, value)
  }

  var from_roots = List<Object>()
  if end is :map {
    (favorites, value) = (heaps.new_weak_map(), heaps.new_object())
    heaps.root(favorites)
    heaps.set_entry(favorites, products[0], :object(value))
    if hold_wrappers {
      heaps.set(value, "gallery", :object(galleries[0].wrapper))
      from_roots.push(galleries[0].wrapper)
    }
  }

  check("what the roots reach", ask_about_each(heaps, galleries).reached_from_roots() == from_roots)
}

// The other entries that products are in. Each product is in fewer than the shared object, whether
// that's counting all entries, or just those that matter, or both ways.
table Others | product_count: Int | that_matter: Int | that_dont: Int | shared_that_dont: Int {
  nothing    | gallery_count      | 0                | 0              | 0
  favorites  | gallery_count      | 2                | 0              | 0
  one_cache  | gallery_count      | 0                | 1              | 0
  caches     | 700                | 0                | 700            | 0
  tables     | 700                | 700              | 0              | 700
}

// The listeners share one end of an entry for each product, and reach no product. So those entries
// may take no time, whatever cycles the products are on.
fn unreached_products(end: End, others: Others, cycle_count: Int) {
  Console.print("a shared {end.name}, with products in {others.name} and on {cycle_count} cycles")
  var heaps = Heaps.new()
  (window, shared) = (heaps.new_panel(), heaps.new_weak_map())
  galleries = open_galleries(edit heaps, window, shared)
  products = List.filled_by(others.product_count, _ => heaps.new_weak_map())
  partners = List.filled_by(others.that_matter + others.that_dont, _ => heaps.new_weak_map())
  dead_end = heaps.new_object()
  for at, product in products {
    add_entry(edit heaps, end, shared, product, galleries[at].wrapper)
    for n, partner in partners {
      value = if n < others.that_matter { galleries[at].wrapper } else { dead_end }
      add_entry(edit heaps, end, partner, product, value)
    }
  }

  for _ in 0..others.shared_that_dont {
    other = heaps.new_weak_map()
    add_entry(edit heaps, end, shared, other, dead_end)
  }

  if cycle_count > 0 {
    for cycle in products.chunks(products.size / cycle_count) { _ = add_catalog(edit heaps, cycle) }
  }

  // With few products, it takes several rounds for a stall to show.
  ask_about_each(heaps, galleries, rounds: if products.size < gallery_count { 8 } else { 1 })
}

// The listeners share a catalog, and each has an object of its own in entries with a few products.
// Each product is in just one entry, but reaching one of them reaches them all.
fn reached_products(end: End, products_each: Int) {
  Console.print("a shared catalog, and a {end.name} for each listener with {products_each} of it")
  var heaps = Heaps.new()
  window = heaps.new_panel()
  products = List.filled_by(products_each * gallery_count, _ => heaps.new_weak_map())
  catalog = add_catalog(edit heaps, products)
  galleries = open_galleries(edit heaps, window, catalog)
  for at, Gallery { wrapper, listener, .. } in galleries {
    own = heaps.new_weak_map()
    heaps.set(listener, "gallery", :object(own))
    for product in products[at * products_each..(at + 1) * products_each] {
      add_entry(edit heaps, end, own, product, wrapper)
    }
  }

  ask_about_each(heaps, galleries)
}

// A million tangled objects lie between 3 listeners and 3 wrappers, beside an unrelated cache.
fn tangle(entry_count: Int) {
  Console.print("a tangle beside {entry_count} entries")
  var heaps = Heaps.new()
  panels = List.filled_by(3, _ => heaps.new_panel())
  wrappers = panels.map(panel => heaps.wrapper(panel))
  objects = add_tangle(edit heaps, wrappers, 1_000_000, ["a", "b", "c"])
  listeners = objects.last_items(3)
  for at, listener in listeners { heaps.add_listener(panels[at], listener) }
  cache = rooted_weak_map(edit heaps)
  entries = List.filled_by(entry_count, _ => (heaps.new_object(), heaps.new_object()))
  for (key, value) in entries {
    heaps.root(key)
    heaps.set_entry(cache, key, :object(value))
  }

  condensed = heaps.condense()
  for listener in listeners {
    reached = condensed.reached_from(listener)
    check("what a listener reaches", wrappers.all(wrapper => reached.has(wrapper)))
  }

  collection = heaps.collect()
  count = max(condensed.link_count(), collection.link_count)
  if count > 21 { fail TooManyLinks { count } }
  check("what's kept", collection.freed_panels.is_empty() and collection.freed_object_count == 0)
  for (key, value) in entries {
    check("a value", heaps.get_entry(cache, key) == :object(value))
  }
}

fn main() {
  for values_refer_back in [false, true] { shared_store(values_refer_back) }
  for end in End.all {
    for hold_wrappers in [false, true] { thumbnails(end, hold_wrappers) }
    for products_each in [1, 3] { reached_products(end, products_each) }
    for others in Others.all {
      for cycle_count in 0..=2 { unreached_products(end, others, cycle_count) }
    }
  }

  for entry_count in [520, 10_000] { tangle(entry_count) }
}
