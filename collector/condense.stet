// Condenses the script heap into a graph of which boundary objects reach which.
//
// It's one pass of Tarjan's search for strongly connected components. As each component is closed:
// - one that has a boundary object becomes a node,
// - one that leads to no node is forgotten,
// - one that leads to a single node is taken for that node,
// - and one that leads to several becomes a junction, which is a node with no boundary object. With
//   it, n listeners that share a way to m wrappers need n + m edges, and not n * m.

part proofs/condense

import graph { Graph }
import ../store/properties { References }
import ../store/slots { no_slot }
import ./reach {
  add_edges, any_reaches_by_edges, end_row, has_edge, leads_downward, open_row, reaches_by_edges,
  way_has_first_edge, edge_is_a_way, reaches_itself, reaches_on, reaches_through, rows_of, spreads,
}

// The graph has no cycles: each edge leads to a lower node, and no edge is there twice.
pub data Condensation {
  graph: Graph,
  // The node of each boundary object, in the order given. Objects on one cycle share a node.
  boundary_nodes: List<u32>,
}

// The last node stands for all the roots.
pub fn Condensation.root_node(self) -> Size { @graph.node_count - 1 }

// Whether the boundary objects, and the roots, reach just the same boundary objects in this graph
// as they do in the heap.
pub spec fn Condensation.is_exact(self, heap: [[u32]], boundary: [u32], roots: [u32]) -> Bool {
  rows = rows_of(@graph)
  @is_well_formed() and @boundary_nodes.size == boundary.size and every to, object in boundary {
    reaches_by_edges(rows, rows.size - 1, @boundary_nodes[to])
        == any_reaches_by_edges(heap, roots, object)
      and every from, start in boundary {
        reaches_by_edges(rows, @boundary_nodes[from], @boundary_nodes[to])
          == reaches_by_edges(heap, start, object)
      }
  }
}

// Whether the boundary objects, and the roots, reach the same boundary objects in both.
pub spec fn Condensation.is_like(self, other: Condensation) -> Bool {
  rows = rows_of(@graph)
  other_rows = rows_of(other.graph)
  @is_well_formed()
    and @boundary_nodes.size == other.boundary_nodes.size
    and every to, node in other.boundary_nodes {
      reaches_by_edges(rows, rows.size - 1, @boundary_nodes[to])
          == reaches_by_edges(other_rows, other_rows.size - 1, node)
        and every from, start in other.boundary_nodes {
          reaches_by_edges(rows, @boundary_nodes[from], @boundary_nodes[to])
            == reaches_by_edges(other_rows, start, node)
        }
    }
}

pub spec fn Condensation.is_well_formed(self) -> Bool {
  @graph.node_count > 0
    and leads_downward(rows_of(@graph))
    and every node in @boundary_nodes { node < @graph.node_count }
}

// Either list may name an object more than once.
pub fn condense(heap: References, boundary: [u32], roots: [u32]) -> Condensation {
  require heap.spans.size <= first_closed - first_open
  claim result.is_exact(heap.rows(), boundary, roots)

  var search = Search {
    states: List.filled(heap.spans.size, unseen),
    boundary: proof_only(boundary),
  }

  for at, object in boundary {
    invariant search.states.size == heap.spans.size
    invariant every state in search.states { state < first_open }
    invariant every done in boundary[..at] {
      done < heap.spans.size and search.states[done] != unseen
    }

    search.states[object] = unseen_boundary
  }

  for at, object in boundary {
    invariant search.is_idle(heap.rows()) and search.boundary == boundary
    invariant every done in boundary[..at] { search.states[done] >= first_closed }

    search.visit(heap, object)
  }

  search.successors.clear()
  for at, object in roots {
    invariant search.is_idle(heap.rows()) and search.boundary == boundary
    invariant every done in boundary { search.states[done] >= first_closed }
    invariant are_nodes_of(search.states, roots[..at], search.successors)

    search.visit(heap, object)
  }

  search.dedup_successors(0)
  spec closed = search
  _ = search.add_node(0)
  proof finished_is_exact(closed, heap.rows(), roots, rows_of(search.graph))
  Condensation {
    boundary_nodes: boundary.map(object => search.states[object] - first_closed),
    graph: take search.graph,
  }
}

// All that the search knows of an object is in one number, so that following a reference to a known
// object costs one cache miss.
const unseen: u32 = 0
const unseen_boundary: u32 = 1
const first_open: u32 = 2              // Plus the object's position in `open`.
const first_closed: u32 = 0x8000_0000  // Plus the node that stands for the object.
const leads_nowhere: u32 = 0xffff_ffff

// An object whose references are being followed.
type Frame {
  next: u32,
  end: u32,
  state: u32,
  // The lowest state of an open object that this one is known to reach.
  low: u32,
  // How many successors there were when the object was entered.
  first_successor: u32,
  has_boundary: Bool,
}

type Search {
  states: List<u32>,
  // The search keeps its own stack, since a chain of objects can be of any length.
  frames: List<Frame> = [],
  // The objects that have been entered, and whose component isn't closed.
  open: List<u32> = [],
  // The nodes that the open objects lead to, with those of the newest component last.
  successors: List<u32> = [],
  // A flag for each node. They're all false outside `dedup_successors`.
  is_listed: List<Bool> = [],
  graph: Graph = Graph.new(),
  boundary: ProofOnly<List<u32>>,
  // For each node, the first object of the component that it was made for.
  firsts: ProofOnly<List<u32>> = proof_only([]),
}

// Closes all that an object reaches, and leaves its node among the successors, if it has one.
fn Search.visit(edit self, heap: References, start: u32) {
  spec base = old @successors.size

  proved require @is_idle(heap.rows())
  claim @is_idle(heap.rows()) and @extends(old self, 0, base)
  claim start < @states.size and @states[start] >= first_closed
  claim @successors == old @successors + nodes_of(@states[start])

  if @states[start] >= first_closed { return @add_successor(@states[start]) }
  var frame = @enter(heap, start)
  loop {
    invariant @is_at(heap, frame, frame.next, start, base) and @extends(old self, 0, base)

    while frame.next < frame.end {
      spec before = self
      spec was = frame
      target = heap.targets[frame.next]
      frame.next += 1
      if target == no_slot { continue }
      state = @states[target]
      if state >= first_closed {
        @add_successor(state)
        proof step_past(before, self, heap, was, frame, start, base)
      } else if state >= first_open {
        frame.low = min(frame.low, state)
        proof step_past(before, self, heap, was, frame, start, base)
      } else {
        proof all_reach_next(before, heap, was)
        @frames.push(frame)
        frame = @enter(heap, target)
        proof step_down(before, self, heap, was, frame, start, base)
      }
    }

    spec before = self
    finished = frame
    is_first_of_component = finished.low == finished.state
    if is_first_of_component { @close(finished, proof_only(heap)) }
    frame = @frames.pop() else return
    if not is_first_of_component {
      frame.low = min(frame.low, finished.low)
      frame.has_boundary = frame.has_boundary or finished.has_boundary
      proof step_up_open(before, self, heap, finished, frame, start, base)
    } else {
      proof step_up_closed(before, self, heap, finished, frame, start, base)
    }
  }
}

inline fn Search.enter(edit self, heap: References, object: u32) -> Frame {
  proved require @is_sound(heap.rows()) and object < @states.size and @states[object] < first_open
  proved require every earlier in @open { reaches_by_edges(heap.rows(), earlier, object) }
  claim @is_sound(heap.rows()) and @extends(old self, old @open.size, @successors.size)
  claim @open == old @open + [object] and @successors == old @successors and @frames == old @frames
  claim result.state == first_open + old @open.size and result.first_successor == @successors.size
  claim @is_frame(heap, result, @open.size, @successors.size, result.next)

  proof open_has_room(heap.rows(), @states, @open, object)
  proof reaches_itself(heap.rows(), object)
  state = first_open + u32(@open.size)
  has_boundary = replace(edit @states[object], state) == unseen_boundary
  @open.push(object)
  span = heap.spans[object]

  // The first few references would otherwise miss the cache one after another.
  for target in heap.targets[span.start..span.end].first_items(4) {
    @states.prefetch(target)
    heap.spans.prefetch(target)
  }

  Frame {
    next: span.start,
    end: span.end,
    state,
    low: state,
    first_successor: u32(@successors.size),
    has_boundary,
  }
}

inline fn Search.add_successor(edit self, closed_state: u32) {
  if closed_state != leads_nowhere { @successors.push(closed_state - first_closed) }
}

// Closes the component that begins with this object, and leaves only its node among the successors.
inline fn Search.close(edit self, first: Frame, heap: ProofOnly<References>) {
  proved require @is_sound(heap.rows()) and first.low == first.state
  proved require @is_frame(heap, first, @open.size, @successors.size, first.end)
  claim @is_sound(heap.rows()) and @has_closed(old self, first) and @frames == old @frames

  from = first.first_successor
  if @successors.size - from > 1 { @dedup_successors(from) }
  spec found = @successors[from..]
  position = first.state - first_open
  state = if first.has_boundary or @successors.size - from > 1 {
    @firsts = proof_only(@firsts + [@open[position]])
    first_closed + @add_node(from)
  } else if @successors.size > from {
    first_closed + @successors[from]
  } else {
    leads_nowhere
  }

  for at, member in @open[position..] {
    invariant every object, was in old @states {
      @states[object] == if first.state <= was < first.state + at { state } else { was }
    }

    @states[member] = state
  }

  @open.truncate(position)
  @successors.truncate(from)
  @add_successor(state)
  proof component_closed(old self, self, heap, first, found, state)
}

fn Search.dedup_successors(edit self, from: Size) {
  proved require from <= @successors.size and every flag in @is_listed { not flag }
  claim identical(self, Search { ..old self, successors: @successors })
  claim from <= @successors.size and @successors[..from] == (old @successors)[..from]
  claim have_same_nodes(@successors[from..], (old @successors)[from..])

  var end = from
  for at in from..@successors.size {
    invariant from <= end <= at and @successors.size == old @successors.size
    invariant every i in 0..@successors.size {
      from <= i < at or @successors[i] == (old @successors)[i]
    }

    invariant every node, flag in @is_listed {
      not flag or any i in from..end { @successors[i] == node }
    }

    node = @successors[at]
    if replace(edit @is_listed[node], true) { continue }
    @successors[end] = node
    end += 1
  }

  @successors.truncate(end)
  for node in @successors[from..] { @is_listed[node] = false }
}

fn Search.add_node(edit self, first_successor: Size) -> u32 {
  proved require first_successor <= @successors.size and open_row(@graph).is_empty()
  claim identical(self, Search { ..old self, graph: @graph, is_listed: @is_listed })
  claim rows_of(@graph) == rows_of(old @graph) + [@successors[first_successor..]]
  claim open_row(@graph).is_empty() and @is_listed == old @is_listed + [false]
  claim result == old @graph.node_count and @graph.node_count == result + 1

  add_edges(edit @graph, @successors[first_successor..])
  end_row(edit @graph)
  @is_listed.push(false)
  u32(@graph.node_count - 1)
}
