// Measures the first four of README.md's slow cases, at two sizes each to show how the time grows.
// It takes a few minutes: `stet build slow/limits.stet -o tmp/limits && tmp/limits`.
import twoheaps { Heaps, Object, Panel }
import ../support/scenes { add_listener, add_tangle, add_wrappers }
import ../support/timing { Timer }

fn ask_about_each(job: Str, heaps: Heaps, window: Panel) {
  condensed = heaps.condense()
  timer = Timer(job)
  var longest = 0
  for listener in heaps.listeners(window) {
    longest = max(longest, condensed.reached_from(listener).size)
  }

  Console.print("{job}: {timer.elapsed().ms()} ms, for at most {longest} objects each")
}

// Each order holds the one before it and a tab's wrapper, and has a listener.
fn orders(count: Int) {
  var heaps = Heaps.new(), previous: Object? = none
  (window, tabs) = (heaps.new_panel(), add_wrappers(edit heaps, 3))
  for n in 0..count {
    order = heaps.new_object()
    if previous is some(earlier) { heaps.set(order, "previous", :object(earlier)) }
    heaps.set(order, "tab", :object(tabs[n % tabs.size]))
    add_listener(edit heaps, window, order)
    previous = order
  }

  ask_about_each("{count} orders", heaps, window)
}

// What the listeners' store holds of a cache, besides its map.
type Held = keys | values

// There's an entry for each listener, whose value holds the window's wrapper.
fn shared_entries(held: Held, count: Int) {
  var heaps = Heaps.new()
  (window, store, cache) = (heaps.new_panel(), heaps.new_object(), heaps.new_weak_map())
  wrapper = heaps.wrapper(window)
  heaps.set(store, "cache", :object(cache))
  for n in 0..count {
    (key, value) = (heaps.new_object(), heaps.new_object())
    heaps.set(value, "window", :object(wrapper))
    heaps.set_entry(cache, key, :object(value))
    heaps.set(store, "{n}", :object(if held is :keys { key } else { value }))
    add_listener(edit heaps, window, store)
  }

  ask_about_each("{count} listeners that share as many {held.name}", heaps, window)
}

// Each object holds the one before it and two random earlier ones. The wrappers come before them
// all, and as many of the last are listeners.
fn tangle(size: Int, wrapper_count: Int) {
  var heaps = Heaps.new()
  wrappers = add_wrappers(edit heaps, wrapper_count)
  objects = add_tangle(edit heaps, wrappers, size, ["a", "b"])
  window = heaps.new_panel()
  for listener in objects.last_items(wrapper_count) { heaps.add_listener(window, listener) }
  job = "{size} objects after {wrapper_count} wrappers"
  timer = Timer(job)
  heaps.collect()
  Console.print("{job}: collected in {timer.elapsed().ms()} ms")
}

fn main() {
  for count in [20_000, 40_000] { orders(count) }
  for held in Held.all {
    for count in [10_000, 20_000] { shared_entries(held, count) }
  }

  tangle(2_500_000, 1750)
  tangle(10_000_000, 3500)
}
