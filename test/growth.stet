// Makes hundreds of thousands of calls on large heaps, and fails if they take quadratic time. Each
// job needs under a fiftieth of its limit, and would need several times the limit if it were
// quadratic, so a slow machine doesn't change the verdict.
import random
import twoheaps { Heaps, Panel }

const size = 400_000
const limit = 15s

data TooSlow { job: Text }

type Timer { job: Text, start: MonotonicTime }

fn Timer.new(job: Str) -> Timer { Timer { job, start: Clock.monotonic() } }

fn Timer.check(self) {
  if Clock.monotonic() - @start > limit { fail TooSlow { job: @job } }
}

// The order in which a tree's panels are given their parents.
type Order = top_down | bottom_up | leaves_first | shuffled

// Each panel's parent is one of the `spread` before it, so the smaller that is, the deeper the
// tree.
fn build_tree(spread: Int, order: Order) {
  var heaps = Heaps.new(), rng = random.new(1)
  panels = List.filled_by(size, _ => heaps.new_panel())
  var edges = List.filled_by(size - 1, at => (at - rng.below(min(spread, at + 1)), at + 1))
  parents = Set.of(edges.map(((parent, _)) => parent))
  match order {
    :top_down => {}
    :bottom_up => edges.reverse()
    :leaves_first => edges.sort_by(((_, child)) => parents.has(child))
    :shuffled => rng.shuffle(edit edges)
  }

  timer = Timer("building a tree of spread {spread}, {order.name}")
  for (parent, child) in edges {
    heaps.append_child(panels[parent], panels[child])
    timer.check()
  }
}

// Moves a tree of one size back and forth between two parents at a depth. Both can't be large.
fn move_tree(tree_size: Int, depth: Int) {
  var heaps = Heaps.new()
  tree = heaps.new_panel()
  _ = add_chain(edit heaps, tree, tree_size)
  window = heaps.new_panel()
  parents = [add_chain(edit heaps, window, depth), add_chain(edit heaps, window, depth)]
  timer = Timer("moving {tree_size} panels at a depth of {depth}")
  for round in 0..size {
    heaps.append_child(parents[round % 2], tree)
    timer.check()
  }
}

// Nests new panels under one, and returns the innermost.
fn add_chain(edit heaps: Heaps, top: Panel, length: Int) -> Panel {
  var innermost = top
  for _ in 0..length {
    child = heaps.new_panel()
    heaps.append_child(innermost, child)
    innermost = child
  }

  innermost
}

fn main() {
  for spread in [1, 2, 5, 100, size] {
    for order in Order.all { build_tree(spread, order) }
  }

  for small in [1, 5] {
    move_tree(small, size)
    move_tree(size, small)
  }
}
