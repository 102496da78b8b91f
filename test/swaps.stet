// Swaps many placeholders for galleries, and checks and times the swaps. If each took time for the
// placeholder's siblings, the whole heap or the gallery's own listeners, they'd need minutes. An
// argument sets another count.
import random
import twoheaps { Heaps, Object, Panel }
import ../support/scenes { add_child, add_listener }
import ../support/timing { Timer, check, linear_limit, size_argument }

type Placeholder { panel: Panel, wrapper: Object, listener: Object }

// Each placeholder in a window gets a gallery of its own, in a shuffled order.
fn swap_siblings(count: Int) {
  job = "siblings, shuffled"
  var heaps = Heaps.new(), rng = random.new(1)
  window = heaps.new_panel()
  others = List.filled_by(3, _ => add_child(edit heaps, window))
  _ = heaps.new_panel()
  placeholders = List.filled_by(count, _ => {
    panel = add_child(edit heaps, window)
    Placeholder { panel, wrapper: heaps.wrapper(panel), listener: add_listener(edit heaps, panel) }
  })

  galleries = List.filled_by(count, _ => heaps.new_panel())
  var order = List.filled_by(count, at => at)
  rng.shuffle(edit order)
  timer = Timer(job, linear_limit(count))
  for at in order { heaps.swap_panel(placeholders[at].panel, galleries[at]) }
  timer.report("{job}: {count} swaps")

  for at, Placeholder { wrapper, listener, .. } in placeholders {
    check(job, heaps.wrapper(galleries[at]) == wrapper)
    check(job, heaps.listeners(galleries[at]) == [listener])
  }

  check(job, heaps.children(window) == others + galleries)
  check(job, (heaps.panel_count(), heaps.object_count()) == (count + 5, 2 * count))
}

// One gallery with many photos and links takes each position in turn, and gathers the listeners.
fn swap_for_one_gallery(count: Int) {
  job = "one large gallery"
  var heaps = Heaps.new()
  window = heaps.new_panel()
  gallery = heaps.new_panel()
  for _ in 0..count { heaps.add_link(gallery, add_child(edit heaps, gallery)) }
  placeholders = List.filled_by(count, _ => add_child(edit heaps, window))
  listeners = placeholders.map(panel => add_listener(edit heaps, panel))
  timer = Timer(job, linear_limit(count))
  for panel in placeholders { heaps.swap_panel(panel, gallery) }
  timer.report("{job}: {count} swaps")

  check(job, heaps.children(window) == [gallery] and heaps.listeners(gallery) == listeners)
}

// The innermost of many nested panels is swapped over and over, and then the outermost.
fn swap_nested(count: Int) {
  job = "deep in a tree"
  var heaps = Heaps.new()
  window = heaps.new_panel()
  outermost = add_child(edit heaps, window)
  var innermost = outermost
  for _ in 0..count { innermost = add_child(edit heaps, innermost) }
  wrapper = heaps.wrapper(innermost)
  timer = Timer(job, linear_limit(count))
  for _ in 0..count {
    gallery = heaps.new_panel()
    heaps.swap_panel(innermost, gallery)
    heaps.release(gallery)
    innermost = gallery
  }

  heaps.swap_panel(outermost, innermost)
  timer.report("{job}: {count} swaps")

  check(job, heaps.panel_count() == 2 and heaps.wrapped_panel(wrapper) == innermost)
}

fn main() {
  count = size_argument(100_000)
  swap_siblings(count)
  swap_for_one_gallery(count)
  swap_nested(count)
}
