// Why the search's graph is exact.
//
// No way is invented, since each node has a first object, and an edge between two nodes is a way
// between theirs. No way is lost, since each reference of a closed object stays within its node,
// follows an edge, or leads where there's no boundary object.

part of condense

spec fn has_node(state: u32) -> Bool { first_closed <= state < leads_nowhere }

// What `add_successor` adds to the successors.
spec fn nodes_of(state: u32) -> [u32] {
  if has_node(state) { [u32(state - first_closed)] } else { [] }
}

// What's true between any two steps of the search.
spec fn Search.is_sound(self, heap: [[u32]]) -> Bool {
  @states.size == heap.size <= first_closed - first_open
    and @is_listed.size == @graph.node_count
    and (every flag in @is_listed { not flag })
    and open_row(@graph).is_empty()
    and (every object in @boundary { object < @states.size and @states[object] != unseen })
    and are_open(heap, @states, @open)
    and are_ways(heap, rows_of(@graph), @firsts)
    and are_closed(heap, rows_of(@graph), @firsts, @states, @boundary)
}

// The states agree with the list of open objects, each of which reaches the later ones.
spec fn are_open(heap: [[u32]], states: [u32], open: [u32]) -> Bool {
  open.size <= states.size
    and (every at, object in open { object < states.size and states[object] == first_open + at })
    and (every object, state in states {
      if first_open <= state < first_closed {
        state - first_open < open.size and open[state - first_open] == object
      }
    })
    and every later in 0..open.size {
      every at in 0..=later { reaches_by_edges(heap, open[at], open[later]) }
    }
}

// Each edge stands for a way through the heap.
spec fn are_ways(heap: [[u32]], rows: [[u32]], firsts: [u32]) -> Bool {
  firsts.size == rows.size and every node, row in rows {
    every target in row {
      target < node and reaches_by_edges(heap, firsts[node], firsts[target])
    }
  }
}

spec fn are_closed(
  heap: [[u32]],
  rows: [[u32]],
  firsts: [u32],
  states: [u32],
  boundary: [u32],
) -> Bool {
  states.size == heap.size and every object, state in states {
    if state >= first_closed {
      stands_for(heap, firsts, state, object, boundary) and every target in heap[object] {
        target == no_slot or (target < states.size and is_covered(rows, state, states[target]))
      }
    }
  }
}

// An object reaches the first object of its node. A boundary object has a node, and is on a cycle
// with that object.
spec fn stands_for(heap: [[u32]], firsts: [u32], state: u32, object: Int, boundary: [u32]) -> Bool {
  is_boundary = any each in boundary { each == object }
  if has_node(state) {
    node = state - first_closed
    node < firsts.size
      and reaches_by_edges(heap, object, firsts[node])
      and (not is_boundary or reaches_by_edges(heap, firsts[node], object))
  } else {
    not is_boundary
  }
}

// Whether the graph accounts for a reference between closed objects that have these states.
spec fn is_covered(rows: [[u32]], from: u32, to: u32) -> Bool {
  to == leads_nowhere
    or (has_node(from)
      and has_node(to)
      and (from == to or has_edge(rows, from - first_closed, to - first_closed)))
}

// Frames

// A frame answers for the open objects from its own up to `open_end`, which are all in one
// component, and for the successors up to `successor_end`. It has followed its own references up to
// `followed`, and all of the others'.
spec fn Search.is_frame(
  self,
  heap: References,
  frame: Frame,
  open_end: Int,
  successor_end: Int,
  followed: Int,
) -> Bool {
  first_open <= frame.low <= frame.state < first_open + open_end
    and open_end <= @open.size
    and frame.first_successor <= successor_end <= @successors.size
    and {
      position = frame.state - first_open
      object = @open[position]
      found = @successors[frame.first_successor..successor_end]
      object < heap.spans.size
        and heap.spans[object].start <= followed <= frame.end <= heap.targets.size
        and frame.end == heap.spans[object].end
        and reaches_by_edges(heap.rows(), @open[open_end - 1], object)
        and reaches_by_edges(heap.rows(), object, @open[frame.low - first_open])
        and (every node in found {
          node < @firsts.size and reaches_by_edges(heap.rows(), object, @firsts[node])
        })
        and (every at in position..open_end { frame.has_boundary or not @boundary.has(@open[at]) })
        and (every at in heap.spans[object].start..followed {
          is_noted(@states, frame.low, open_end, found, heap.targets[at])
        })
        and every at in position + 1..open_end {
          @open[at] < heap.spans.size and every target in heap.rows()[@open[at]] {
            is_noted(@states, frame.low, open_end, found, target)
          }
        }
    }
}

// A reference that has been followed shows in the frame's `low`, or among its successors.
spec fn is_noted(states: [u32], low: u32, open_end: Int, found: [u32], target: u32) -> Bool {
  target == no_slot
    or (target < states.size and {
      state = states[target]
      if state < first_closed {
        low <= state < first_open + open_end
      } else {
        state == leads_nowhere or found.has(state - first_closed)
      }
    })
}

// The frames that wait for `child`, which was entered when there were this many open objects and
// successors. The lowest was entered for `start`, when there were `base` successors.
spec fn Search.are_waiting(
  self,
  heap: References,
  frames: [Frame],
  child: u32,
  open_end: Int,
  successor_end: Int,
  start: u32,
  base: Int,
) -> Bool {
  claim if result { base <= successor_end }
  decreases frames.size

  frame = frames.last() else return child == start and open_end == 0 and successor_end == base
  1 <= frame.next <= frame.end
    and @is_frame(heap, frame, open_end, successor_end, frame.next - 1)
    and heap.targets[frame.next - 1] == child
    and @are_waiting(
      heap,
      frames[..frames.size - 1],
      @open[frame.state - first_open],
      frame.state - first_open,
      frame.first_successor,
      start,
      base,
    )
}

// The search is at this frame, which has followed its references up to `followed`.
spec fn Search.is_at(
  self,
  heap: References,
  frame: Frame,
  followed: Int,
  start: u32,
  base: Int,
) -> Bool {
  @is_sound(heap.rows())
    and @is_frame(heap, frame, @open.size, @successors.size, followed)
    and @are_waiting(
      heap,
      @frames,
      @open[frame.state - first_open],
      frame.state - first_open,
      frame.first_successor,
      start,
      base,
    )
}

// Nothing that was closed has changed since, and nor have the first open objects and successors.
spec fn Search.extends(self, earlier: Search, open_end: Int, successor_end: Int) -> Bool {
  @boundary == earlier.boundary
    and @states.size == earlier.states.size
    and earlier.firsts.is_prefix_of(@firsts)
    and 0 <= open_end <= min(@open.size, earlier.open.size)
    and (every at in 0..open_end { @open[at] == earlier.open[at] })
    and 0 <= successor_end <= min(@successors.size, earlier.successors.size)
    and (every at in 0..successor_end { @successors[at] == earlier.successors[at] })
    and every object, state in earlier.states {
      if state >= first_closed or first_open <= state < first_open + open_end {
        @states[object] == state
      }
    }
}

proof fn frame_lasts(
  before: Search,
  after: Search,
  heap: References,
  frame: Frame,
  open_end: Int,
  successor_end: Int,
  followed: Int,
) {
  require before.is_frame(heap, frame, open_end, successor_end, followed)
  require after.extends(before, open_end, successor_end)
  claim after.is_frame(heap, frame, open_end, successor_end, followed)
}

proof fn waiting_lasts(
  before: Search,
  after: Search,
  heap: References,
  frames: [Frame],
  child: u32,
  open_end: Int,
  successor_end: Int,
  start: u32,
  base: Int,
) {
  require before.are_waiting(heap, frames, child, open_end, successor_end, start, base)
  require after.extends(before, open_end, successor_end)
  decreases frames.size
  claim after.are_waiting(heap, frames, child, open_end, successor_end, start, base)

  if frames.last() is some(frame) {
    position = frame.state - first_open
    frame_lasts(before, after, heap, frame, open_end, successor_end, frame.next - 1)
    waiting_lasts(
      before,
      after,
      heap,
      frames[..frames.size - 1],
      before.open[position],
      position,
      frame.first_successor,
      start,
      base,
    )
  }
}

// Between two visits

spec fn Search.is_idle(self, heap: [[u32]]) -> Bool {
  @is_sound(heap) and @open.is_empty() and @frames.is_empty()
}

spec fn have_same_nodes(these: [u32], those: [u32]) -> Bool {
  (every node in these { those.has(node) }) and every node in those { these.has(node) }
}

// The objects are closed, and these are the nodes that stand for them.
spec fn are_nodes_of(states: [u32], objects: [u32], nodes: [u32]) -> Bool {
  (every object in objects {
    object < states.size
      and states[object] >= first_closed
      and (states[object] == leads_nowhere or nodes.has(states[object] - first_closed))
  })
    and every node in nodes {
      any object in objects {
        has_node(states[object]) and states[object] == first_closed + node
      }
    }
}

// Steps

// An open object's state can't run into those of the closed ones.
proof fn open_has_room(heap: [[u32]], states: [u32], open: [u32], object: u32) {
  require are_open(heap, states, open), object < states.size, states[object] < first_open
  claim open.size < states.size

  pigeonhole_in_range(open + [object], each => Int(each), 0, states.size)
}

// Every open object reaches the target of the frame's next reference.
proof fn all_reach_next(search: Search, heap: References, frame: Frame) {
  require search.is_sound(heap.rows()), frame.next < frame.end
  require search.is_frame(heap, frame, search.open.size, search.successors.size, frame.next)
  require heap.targets[frame.next] < heap.spans.size
  claim every object in search.open {
    reaches_by_edges(heap.rows(), object, heap.targets[frame.next])
  }

  own = search.open[frame.state - first_open]
  target = heap.targets[frame.next]
  last = search.open[search.open.size - 1]
  edge_is_a_way(heap.rows(), own, target)
  reaches_through(heap.rows(), last, own, target)
}

// The frame follows a reference that needs no new frame.
proof fn step_past(
  before: Search,
  after: Search,
  heap: References,
  was: Frame,
  frame: Frame,
  start: u32,
  base: Int,
) {
  require before.is_at(heap, was, was.next, start, base), was.next < was.end

  target = heap.targets[was.next]
  state = if target < before.states.size { before.states[target] } else { leads_nowhere }

  require target == no_slot or (target < before.states.size and state >= first_open)
  require identical(after, Search { ..before, successors: after.successors })
  require after.successors == before.successors + nodes_of(state)
  require frame == Frame { ..was, next: frame.next, low: frame.low }, frame.next == was.next + 1
  require frame.low == if state < first_closed { min(was.low, state) } else { was.low }

  claim after.is_at(heap, frame, frame.next, start, base)

  position = was.state - first_open
  own = before.open[position]
  waiting_lasts(before, after, heap, before.frames, own, position, was.first_successor, start, base)
  if target != no_slot {
    all_reach_next(before, heap, was)
    if has_node(state) {
      reaches_through(heap.rows(), own, target, before.firsts[state - first_closed])
    }
  }

  prove after.successors[was.first_successor..]
    == before.successors[was.first_successor..] + nodes_of(state)
}

// The frame waits, while a new one follows the references of its next target.
proof fn step_down(
  before: Search,
  after: Search,
  heap: References,
  was: Frame,
  frame: Frame,
  start: u32,
  base: Int,
) {
  require before.is_at(heap, was, was.next, start, base), was.next < was.end
  require after.is_sound(heap.rows()),
    after.extends(before, before.open.size, before.successors.size)
  require after.open == before.open + [heap.targets[was.next]]
  require after.frames == before.frames + [Frame { ..was, next: was.next + 1 }]
  require frame.state == first_open + before.open.size,
    frame.first_successor == before.successors.size
  require after.is_frame(heap, frame, after.open.size, after.successors.size, frame.next)
  claim after.is_at(heap, frame, frame.next, start, base)

  target = heap.targets[was.next]
  waiting_lasts(
    before, after, heap, after.frames, target, before.open.size, before.successors.size, start,
    base,
  )
}

// A finished frame isn't the first of its component, and the one below takes over its objects.
proof fn step_up_open(
  before: Search,
  after: Search,
  heap: References,
  finished: Frame,
  frame: Frame,
  start: u32,
  base: Int,
) {
  require before.is_at(heap, finished, finished.end, start, base), finished.low != finished.state
  require before.frames.size > 0

  was = before.frames[before.frames.size - 1]

  require identical(after, Search { ..before, frames: after.frames })
  require after.frames == before.frames[..before.frames.size - 1]
  require frame == Frame {
    ..was,
    low: min(was.low, finished.low),
    has_boundary: was.has_boundary or finished.has_boundary,
  }

  claim after.is_at(heap, frame, frame.next, start, base)

  rows = heap.rows()
  open = before.open
  middle = finished.state - first_open
  prove before.is_frame(heap, was, middle, finished.first_successor, was.next - 1)
  position = was.state - first_open
  own = open[position]
  child = open[middle]
  lowest = open[finished.low - first_open]
  waiting_lasts(before, after, heap, after.frames, own, position, was.first_successor, start, base)
  reaches_through(rows, own, child, lowest)
  reaches_through(rows, open[open.size - 1], child, own)

  ours = before.successors[was.first_successor..finished.first_successor]
  theirs = before.successors[finished.first_successor..]
  found = before.successors[was.first_successor..]
  prove found == ours + theirs
  prove every node in theirs { reaches_by_edges(rows, own, before.firsts[node]) }

  all_are_noted(before, heap, finished)
}

// A finished frame has noted every reference of its objects.
proof fn all_are_noted(search: Search, heap: References, frame: Frame) {
  require search.is_frame(heap, frame, search.open.size, search.successors.size, frame.end)
  claim every at in frame.state - first_open..search.open.size {
    search.open[at] < heap.spans.size and every target in heap.rows()[search.open[at]] {
      is_noted(
        search.states,
        frame.low,
        search.open.size,
        search.successors[frame.first_successor..],
        target,
      )
    }
  }
}

// The frame's objects are no longer open, and its successors have given way to their node.
spec fn Search.has_closed(self, earlier: Search, frame: Frame) -> Bool {
  position = frame.state - first_open
  @extends(earlier, position, frame.first_successor)
    and @open.size == position < earlier.open.size
    and earlier.open[position] < @states.size
    and @states[earlier.open[position]] >= first_closed
    and @successors
      == earlier.successors[..frame.first_successor] + nodes_of(@states[earlier.open[position]])
}

// A finished frame's component has been closed, and the one below goes on.
proof fn step_up_closed(
  before: Search,
  after: Search,
  heap: References,
  finished: Frame,
  frame: Frame,
  start: u32,
  base: Int,
) {
  require before.is_at(heap, finished, finished.end, start, base)
  require after.is_sound(heap.rows()), after.has_closed(before, finished)
  require before.frames == after.frames + [frame]
  claim after.is_at(heap, frame, frame.next, start, base)

  middle = finished.state - first_open
  child = before.open[middle]
  state = after.states[child]
  waiting_lasts(
    before, after, heap, before.frames, child, middle, finished.first_successor, start, base,
  )
  prove after.is_frame(heap, frame, middle, finished.first_successor, frame.next - 1)
  own = after.open[frame.state - first_open]
  prove reaches_by_edges(heap.rows(), own, child)
  if has_node(state) {
    reaches_through(heap.rows(), own, child, after.firsts[state - first_closed])
  }

  ours = after.successors[frame.first_successor..finished.first_successor]
  prove after.successors[frame.first_successor..] == ours + nodes_of(state)
}

// A component's objects all take one state, which is a new node with an edge to all that they
// found, or else is all that they found.
proof fn component_closed(
  before: Search,
  after: Search,
  heap: References,
  first: Frame,
  found: [u32],
  state: u32,
) {
  require before.is_sound(heap.rows()), first.low == first.state
  require before.is_frame(heap, first, before.open.size, before.successors.size, first.end)
  require have_same_nodes(found, before.successors[first.first_successor..])

  position = first.state - first_open
  own = before.open[position]
  is_new = state == first_closed + before.firsts.size

  require state >= first_closed
  require if is_new {
    has_node(state)
      and after.firsts == before.firsts + [own]
      and rows_of(after.graph) == rows_of(before.graph) + [found]
  } else {
    after.firsts == before.firsts
      and rows_of(after.graph) == rows_of(before.graph)
      and not first.has_boundary
      and found == nodes_of(state)
  }

  require after.states.size == before.states.size, after.open == before.open[..position]
  require every object, was in before.states {
    after.states[object] == if first.state <= was < first_closed { state } else { was }
  }

  claim are_open(heap.rows(), after.states, after.open)
  claim are_ways(heap.rows(), rows_of(after.graph), after.firsts)
  claim are_closed(heap.rows(), rows_of(after.graph), after.firsts, after.states, before.boundary)

  rows = heap.rows()
  last = before.open[before.open.size - 1]
  all_are_noted(before, heap, first)

  prove every at in position..before.open.size {
    stands_for(rows, after.firsts, state, before.open[at], before.boundary)
  } by {
    reaches_through(rows, before.open[at], last, own)
  }

  prove every at in position..before.open.size {
    every target in rows[before.open[at]] {
      target == no_slot
        or (target < after.states.size
          and is_covered(rows_of(after.graph), state, after.states[target]))
    }
  }

  prove every from: u32 {
    every to: u32 {
      if is_covered(rows_of(before.graph), from, to) { is_covered(rows_of(after.graph), from, to) }
    }
  }
}

// The end

// `rows` is the search's graph with one more node, which has an edge to the nodes of the roots.
proof fn finished_is_exact(search: Search, heap: [[u32]], roots: [u32], rows: [[u32]]) {
  require search.is_sound(heap), rows == rows_of(search.graph) + [search.successors]
  require are_nodes_of(search.states, roots, search.successors)
  require every object in search.boundary { search.states[object] >= first_closed }
  claim leads_downward(rows)
  claim every object in search.boundary {
    node = search.states[object] - first_closed
    node < rows.size - 1
      and reaches_by_edges(rows, rows.size - 1, node) == any_reaches_by_edges(heap, roots, object)
      and every start in search.boundary {
        reaches_by_edges(rows, search.states[start] - first_closed, node)
          == reaches_by_edges(heap, start, object)
      }
  }

  prove every object in search.boundary {
    every start in search.boundary {
      reaches_by_edges(
        rows,
        search.states[start] - first_closed,
        search.states[object] - first_closed,
      ) == reaches_by_edges(heap, start, object)
    }
  } by {
    way_is_exact(search, heap, rows, start, object)
  }

  prove every object in search.boundary {
    reaches_by_edges(rows, rows.size - 1, search.states[object] - first_closed)
      == any_reaches_by_edges(heap, roots, object)
  } by {
    node = search.states[object] - first_closed
    way_has_first_edge(rows, rows.size - 1, node)
    prove every root in roots {
      reaches_by_edges(heap, root, object)
        == (has_node(search.states[root])
          and reaches_by_edges(rows, search.states[root] - first_closed, node))
    } by {
      way_is_exact(search, heap, rows, root, object)
    }
  }
}

// A closed object reaches a boundary object just when its node reaches that one's.
proof fn way_is_exact(search: Search, heap: [[u32]], rows: [[u32]], start: u32, object: u32) {
  require search.is_sound(heap), rows == rows_of(search.graph) + [search.successors]
  require start < heap.size, search.states[start] >= first_closed
  require search.boundary.has(object), search.states[object] >= first_closed
  claim reaches_by_edges(heap, start, object)
    == (has_node(search.states[start])
      and reaches_by_edges(
        rows,
        search.states[start] - first_closed,
        search.states[object] - first_closed,
      ))

  states = search.states
  firsts = search.firsts
  from = states[start] - first_closed
  if has_node(states[start]) {
    // No way is invented.
    prove every node, row in rows_of(search.graph) {
      every target in row {
        if reaches_by_edges(heap, start, firsts[node]) {
          reaches_by_edges(heap, start, firsts[target])
        }
      }
    } by {
      if reaches_by_edges(heap, start, firsts[node]) {
        reaches_through(heap, start, firsts[node], firsts[target])
      }
    }

    spreads(rows, from, firsts.map(first => reaches_by_edges(heap, start, first)) + [false])
  }

  // No way is lost.
  reaches_itself(rows, from)
  reaches_on(rows, from)

  has_start = has_node(states[start])
  spreads(
    heap,
    start,
    states.map(
      state => state == leads_nowhere
        or (has_start and has_node(state) and reaches_by_edges(rows, from, state - first_closed))
    ),
  )
}
