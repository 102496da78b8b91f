// Chains entries together, sets them in several orders, and checks and times the collections. A
// search that took a pass over the entries for each step of a chain would need minutes. An argument
// sets another length.
import random
import twoheaps { Heaps, Object, Panel }
import ../support/scenes { add_child, rooted_weak_map }
import ../support/timing { Timer, check, linear_limit, size_argument }

// What leads from one entry to the next.
type Chain = galleries | keys | maps

type Order = first_to_last | last_to_first | shuffled

fn positions(order: Order, length: Int, edit rng: random.Rng) -> List<Int> {
  var all = List.filled_by(length, at => at)
  match order {
    :first_to_last => {}
    :last_to_first => all.reverse()
    :shuffled => rng.shuffle(edit all)
  }

  all
}

// One step of a chain is reached by way of `start`, and then `map` and `key` are.
type Step { start: Object, map: Object, key: Object }

// `shared` is a rooted weak map, which is the map or the key of every entry.
fn add_step(edit heaps: Heaps, chain: Chain, shared: Object) -> Step {
  match chain {
    :galleries => {
      gallery = heaps.new_panel()
      child = add_child(edit heaps, gallery)
      step = Step { start: heaps.wrapper(gallery), map: shared, key: heaps.wrapper(child) }
      heaps.release(gallery)
      step
    }
    :keys => {
      key = heaps.new_object()
      Step { start: key, map: shared, key }
    }
    :maps => {
      map = heaps.new_weak_map()
      Step { start: map, map, key: shared }
    }
  }
}

// A chain of keys or maps is only in the collection's graph if it ends at a gallery.
fn run(chain: Chain, order: Order, length: Int, ends_at_gallery: Bool) {
  var heaps = Heaps.new(), rng = random.new(1), steps = Map<Int, Step>()
  shared = rooted_weak_map(edit heaps)
  for at in positions(order, length, edit rng) { steps[at] = add_step(edit heaps, chain, shared) }
  for at in positions(order, length - 1, edit rng) {
    heaps.set_entry(steps[at].map, steps[at].key, :object(steps[at + 1].start))
  }

  if ends_at_gallery {
    last = add_step(edit heaps, :galleries, shared)
    heaps.set(steps[length - 1].start, "gallery", :object(last.start))
  }

  holder = hold(edit heaps, steps[0].start)
  job = "{chain.name}, {order.name}, ends at a gallery: {ends_at_gallery}"
  before = (heaps.panel_count(), heaps.object_count())
  Console.print("{job}: {before.0} panels and {before.1} objects")
  tracing = Timer(job, linear_limit(length))
  heaps.trace_script()
  tracing.report("traced")
  keeping = Timer(job, linear_limit(length))
  heaps.collect()
  keeping.report("kept")
  check(job, (heaps.panel_count(), heaps.object_count()) == before)

  heaps.release(holder)
  freeing = Timer(job, linear_limit(length))
  heaps.collect()
  freeing.report("freed")
  check(job, (heaps.panel_count(), heaps.object_count(), heaps.entry_count(shared)) == (0, 1, 0))
}

// Returns a retained panel that holds the object. For a wrapper, that's its own.
fn hold(edit heaps: Heaps, object: Object) -> Panel {
  if heaps.wrapped_panel(object) is some(gallery) {
    heaps.retain(gallery)
    return gallery
  }

  panel = heaps.new_panel()
  heaps.add_listener(panel, object)
  panel
}

fn main() {
  length = size_argument(100_000)
  for chain in Chain.all {
    for order in Order.all {
      for ends_at_gallery in [false, true] { run(chain, order, length, ends_at_gallery) }
    }
  }
}
