// What it means for one thing to reach another by edges alone, and the calls on a Graph that have
// claims in those terms. In the script heap, an edge is a property that holds an object.
//
// Claims see any graph as rows, where a node's row has the nodes that its edges lead to.

import graph { Graph }

// A number in a row that isn't a node, such as no_slot, is no edge.
pub spec fn has_edge(rows: [[u32]], from: Int, to: Int) -> Bool {
  0 <= from < rows.size and 0 <= to < rows.size and any target in rows[from] { target == to }
}

spec data Way { nodes: List<Int> }

spec fn is_way(rows: [[u32]], way: Way, from: Int, to: Int) -> Bool {
  way.nodes.size > 0
    and way.nodes[0] == from
    and way.nodes[way.nodes.size - 1] == to
    and every at in 1..way.nodes.size { has_edge(rows, way.nodes[at - 1], way.nodes[at]) }
}

// Whether there's a way from one node to another, along any number of edges or none.
pub spec fn reaches_by_edges(rows: [[u32]], from: Int, to: Int) -> Bool {
  opaque
  any way: Way { is_way(rows, way, from, to) }
}

pub spec fn any_reaches_by_edges(rows: [[u32]], starts: [u32], to: Int) -> Bool {
  any start in starts { reaches_by_edges(rows, start, to) }
}

pub spec fn lists(items: [u32], item: Int) -> Bool {
  any each in items { each == item }
}

pub spec fn is_flagged(flags: [Bool], at: Int) -> Bool { 0 <= at < flags.size and flags[at] }

// How many times a number is in a list.
pub spec fn count_in(items: [u32], item: Int) -> Int { items.count(each => each == item) }

// Each edge leads to a lower node, so there are no cycles.
pub spec fn leads_downward(rows: [[u32]]) -> Bool {
  every node, row in rows {
    every target in row { target < node }
  }
}

pub proof fn reaches_itself(rows: [[u32]], node: Int) {
  claim reaches_by_edges(rows, node, node)

  prove is_way(rows, Way { nodes: [node] }, node, node)
}

pub proof fn edge_is_a_way(rows: [[u32]], from: Int, to: Int) {
  require has_edge(rows, from, to)
  claim reaches_by_edges(rows, from, to)

  prove is_way(rows, Way { nodes: [from, to] }, from, to)
}

pub proof fn reaches_through(rows: [[u32]], from: Int, middle: Int, to: Int) {
  require reaches_by_edges(rows, from, middle), reaches_by_edges(rows, middle, to)
  claim reaches_by_edges(rows, from, to)

  prove every first: Way {
    every second: Way {
      if is_way(rows, first, from, middle) and is_way(rows, second, middle, to) {
        reaches_by_edges(rows, from, to)
      }
    }
  } by {
    prove is_way(rows, Way { nodes: first.nodes + second.nodes[1..] }, from, to)
  }
}

// The flags include all that a flagged node has an edge to.
pub spec fn is_closed(rows: [[u32]], flags: [Bool]) -> Bool {
  flags.size == rows.size and every node, row in rows {
    every target in row {
      if flags[node] and target < rows.size { flags[target] }
    }
  }
}

// To show that something is true of all that a node reaches, show that each edge passes it on.
pub proof fn spreads(rows: [[u32]], from: Int, flags: [Bool]) {
  require is_closed(rows, flags), 0 <= from < rows.size, flags[from]
  claim every to in 0..rows.size {
    if reaches_by_edges(rows, from, to) { flags[to] }
  }
}

// All that a reached node has an edge to is reached.
pub proof fn reaches_on(rows: [[u32]], from: Int) {
  claim every node, row in rows {
    every target in row {
      if reaches_by_edges(rows, from, node) and target < rows.size {
        reaches_by_edges(rows, from, target)
      }
    }
  } by {
    edge_is_a_way(rows, node, target)
    reaches_through(rows, from, node, target)
  }
}

pub proof fn way_has_first_edge(rows: [[u32]], from: Int, to: Int) {
  require 0 <= from < rows.size,
    0 <= to < rows.size,
    from != to,
    every target in rows[from] { target < rows.size }
  claim reaches_by_edges(rows, from, to) == any_reaches_by_edges(rows, rows[from], to)

  prove every target in rows[from] {
    if reaches_by_edges(rows, target, to) { reaches_by_edges(rows, from, to) }
  } by {
    edge_is_a_way(rows, from, target)
    reaches_through(rows, from, target, to)
  }

  prove every target in rows[from] { reaches_by_edges(rows, target, target) } by {
    reaches_itself(rows, target)
  }

  all_reach_on(rows, rows[from])
  spreads(
    rows,
    from,
    range_list(0, rows.size)
      .map(node => node == from or any_reaches_by_edges(rows, rows[from], node)),
  )
}

pub proof fn all_reach_on(rows: [[u32]], starts: [u32]) {
  claim every node, row in rows {
    every target in row {
      if any_reaches_by_edges(rows, starts, node) and target < rows.size {
        any_reaches_by_edges(rows, starts, target)
      }
    }
  } by {
    if starts.first_where(start => reaches_by_edges(rows, start, node)) is some(start) {
      reaches_on(rows, start)
    }
  }
}

// A Graph as rows

pub spec fn rows_of(graph: Graph) -> [[u32]] {
  claim result.size == graph.node_count

  range_list(0, graph.node_count).map(node => row_of(graph, node))
}

spec fn row_of(graph: Graph, node: Int) -> [u32] {
  if 0 <= node < graph.node_count and graph.first_edge(node) <= graph.first_edge(node + 1) {
    graph.targets[graph.first_edge(node)..graph.first_edge(node + 1)]
  } else {
    []
  }
}

pub proof fn rows_are_edges(graph: Graph) {
  claim every node, row in rows_of(graph) {
    first = graph.first_edge(node)
    row.size == max(0, graph.first_edge(node + 1) - first)
      and (every at, target in row { graph.targets[first + at] == target })
      and every edge in first..graph.first_edge(node + 1) {
        graph.targets[edge] == row[edge - first]
      }
  }
}

// The edges that have been added since the last node was ended.
pub spec fn open_row(graph: Graph) -> [u32] { graph.targets[graph.first_edge(graph.node_count)..] }

// These are Graph's own calls, with claims in terms of rows.

pub fn graph_of(node_count: Size, edges: [(Int, Int)]) -> Graph {
  claim result.node_count == node_count
  claim every from in 0..node_count {
    every to in 0..node_count { has_edge(rows_of(result), from, to) == edges.has((from, to)) }
  }

  graph = Graph.from_edges(node_count, edges) else panic("there are too many edges for a graph")
  graph
}

pub inline fn edges_from(graph: Graph, node: Size) -> [u32] {
  claim node < graph.node_count and result == rows_of(graph)[node]

  graph.successors(node)
}

pub inline fn add_edges(edit graph: Graph, targets: [u32]) {
  claim rows_of(graph) == rows_of(old graph) and open_row(graph) == open_row(old graph) + targets
  claim graph.targets == old graph.targets + targets

  for target in targets { add_edge(edit graph, target) }
}

pub inline fn add_edge(edit graph: Graph, target: u32) {
  claim rows_of(graph) == rows_of(old graph) and open_row(graph) == open_row(old graph) + [target]
  claim graph.targets == old graph.targets + [target]

  graph.add(target)
}

pub inline fn end_row(edit graph: Graph) {
  claim rows_of(graph) == rows_of(old graph) + [open_row(old graph)] and open_row(graph).is_empty()
  claim graph.targets == old graph.targets

  graph.end_node()
}

// A search that only lists starts, and nodes that earlier ones have an edge to, lists no more than
// is reached.
pub proof fn all_are_reached(rows: [[u32]], starts: [u32], order: [u32], end: Int) {
  require 0 <= end <= order.size
  require every at, node in order {
    starts.has(node) or any earlier in 0..at { has_edge(rows, order[earlier], node) }
  }

  decreases end
  claim every at in 0..end {
    any start in starts { reaches_by_edges(rows, start, order[at]) }
  }

  if end > 0 {
    node = order[end - 1]
    all_are_reached(rows, starts, order, end - 1)
    reaches_itself(rows, node)
    prove every start in starts {
      every earlier in 0..end - 1 {
        if reaches_by_edges(rows, start, order[earlier]) and has_edge(rows, order[earlier], node) {
          reaches_by_edges(rows, start, node)
        }
      }
    } by {
      reaches_on(rows, start)
    }
  }
}
