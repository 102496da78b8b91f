// Condenses the script heap into a graph of which boundary objects reach which.
//
// It's one pass of Tarjan's search for strongly connected components. As each component is closed:
// - one that has a boundary object becomes a node,
// - one that leads to no node is forgotten,
// - one that leads to a single node is taken for that node,
// - and one that leads to several becomes a junction, which is a node with no boundary object. With
//   it, n listeners that share a way to m wrappers need n + m links, and not n * m.

import graph { Graph }
import ../store/properties { References }
import ../store/slots { no_slot }

// The graph has no cycles: each link leads to a lower node, and no link is there twice.
pub data Condensation {
  graph: Graph,
  // The node of each boundary object, in the order given. Objects on one cycle share a node.
  boundary_nodes: List<u32>,
}

// The last node stands for all the roots.
pub fn Condensation.root_node(self) -> Size { @graph.node_count - 1 }

// Either list may name an object more than once.
pub fn condense(heap: References, boundary: [u32], roots: [u32]) -> Condensation {
  require heap.spans.size <= first_closed - first_open

  var search = Search { states: List.filled(heap.spans.size, unseen) }
  for object in boundary { search.states[object] = unseen_boundary }
  for object in boundary { search.visit(heap, object) }
  search.successors.clear()
  for object in roots { search.visit(heap, object) }
  search.dedup_successors(0)
  _ = search.add_node(0)
  Condensation {
    boundary_nodes: boundary.map(object => search.states[object] - first_closed),
    graph: take search.graph,
  }
}

// All that the search knows of an object is in one number, so that following a reference to a known
// object costs one cache miss.
const unseen: u32 = 0
const unseen_boundary: u32 = 1
const first_open: u32 = 2              // Plus the object's position in `open`.
const first_closed: u32 = 0x8000_0000  // Plus the node that stands for the object.
const leads_nowhere: u32 = 0xffff_ffff

// An object whose references are being followed.
type Frame {
  next: u32,
  end: u32,
  state: u32,
  // The lowest state of an open object that this one is known to reach.
  low: u32,
  // How many successors there were when the object was entered.
  first_successor: u32,
  has_boundary: Bool,
}

type Search {
  states: List<u32>,
  // The search keeps its own stack, since a chain of objects can be of any length.
  frames: List<Frame> = [],
  // The objects that have been entered, and whose component isn't closed.
  open: List<u32> = [],
  // The nodes that the open objects lead to, with those of the newest component last.
  successors: List<u32> = [],
  // A flag for each node. They're all false outside `dedup_successors`.
  is_listed: List<Bool> = [],
  graph: Graph = Graph.new(),
}

// Closes all that an object reaches, and leaves its node among the successors, if it has one.
fn Search.visit(edit self, heap: References, start: u32) {
  if @states[start] >= first_closed { return @lead_to(@states[start]) }
  var frame = @enter(heap, start)
  loop {
    while frame.next < frame.end {
      target = heap.targets[frame.next]
      frame.next += 1
      if target == no_slot { continue }
      state = @states[target]
      if state >= first_closed {
        @lead_to(state)
      } else if state >= first_open {
        frame.low = min(frame.low, state)
      } else {
        @frames.push(frame)
        frame = @enter(heap, target)
      }
    }

    finished = frame
    is_first_of_component = finished.low == finished.state
    if is_first_of_component { @close(finished) }
    frame = @frames.pop() else return
    if not is_first_of_component {
      frame.low = min(frame.low, finished.low)
      frame.has_boundary = frame.has_boundary or finished.has_boundary
    }
  }
}

inline fn Search.enter(edit self, heap: References, object: u32) -> Frame {
  state = first_open + u32(@open.size)
  has_boundary = replace(edit @states[object], state) == unseen_boundary
  @open.push(object)
  span = heap.spans[object]

  // The first few references would otherwise miss the cache one after another.
  for target in heap.targets[span.start..span.end].first_items(4) {
    @states.prefetch(target)
    heap.spans.prefetch(target)
  }

  Frame {
    next: span.start,
    end: span.end,
    state,
    low: state,
    first_successor: u32(@successors.size),
    has_boundary,
  }
}

inline fn Search.lead_to(edit self, closed_state: u32) {
  if closed_state != leads_nowhere { @successors.push(closed_state - first_closed) }
}

// Closes the component that begins with this object, and leaves only its node among the successors.
inline fn Search.close(edit self, first: Frame) {
  from = first.first_successor
  if @successors.size - from > 1 { @dedup_successors(from) }
  state = if first.has_boundary or @successors.size - from > 1 {
    first_closed + @add_node(from)
  } else if @successors.size > from {
    first_closed + @successors[from]
  } else {
    leads_nowhere
  }

  position = first.state - first_open
  for member in @open[position..] { @states[member] = state }
  @open.truncate(position)
  @successors.truncate(from)
  @lead_to(state)
}

fn Search.dedup_successors(edit self, from: Size) {
  var end = from
  for at in from..@successors.size {
    node = @successors[at]
    if replace(edit @is_listed[node], true) { continue }
    @successors[end] = node
    end += 1
  }

  @successors.truncate(end)
  for node in @successors[from..] { @is_listed[node] = false }
}

fn Search.add_node(edit self, first_successor: Size) -> u32 {
  for node in @successors[first_successor..] { @graph.add(node) }
  @graph.end_node()
  @is_listed.push(false)
  u32(@graph.node_count - 1)
}
