// Takes junctions out of a condensed graph, without changing what its other nodes reach.
//
// The search leaves a junction wherever ways to different boundary objects part, so a list of a
// million orders that each refer to one of a few panels would leave a million.

import graph { Graph }
import ./condense { Condensation }

// With b boundary objects, the result has at most b * (b + 1) / 2 links, however large the heap is.
// It never has more than it was given.
pub fn shrink(condensed: Condensation) -> Condensation {
  merged = merge_junctions(condensed)
  is_kept = kept_nodes(merged)
  kept_count = is_kept.count(kept => kept)
  pair_count = kept_count * (kept_count - 1) / 2
  if merged.graph.targets.size > pair_count { link_directly(merged, is_kept) } else { merged }
}

// Flags the nodes that aren't junctions.
fn kept_nodes(condensed: Condensation) -> List<Bool> {
  var is_kept = List.filled(condensed.graph.node_count, false)
  for node in condensed.boundary_nodes { is_kept[node] = true }
  is_kept[condensed.root_node()] = true
  is_kept
}

const no_node: u32 = 0xffff_ffff

// Finds the node that each one is to be merged into, which may be itself. A junction is merged if
// all the links to it come from one node, or from junctions that are merged into that node.
fn find_owners(graph: Graph, is_kept: [Bool]) -> List<u32> {
  var owners =
    List.filled_by(graph.node_count, node => if is_kept[node] { u32(node) } else { no_node })

  // Links lead downward, so a node's owner is settled by the time that it's reached.
  for node in reverse 0..graph.node_count {
    owner = owners[node]
    for target in graph.successors(node) {
      owners[target] = if owners[target] == no_node or owners[target] == owner {
        owner
      } else {
        target
      }
    }
  }

  owners
}

// Takes linear time, and leaves each junction with at least two links in.
fn merge_junctions(condensed: Condensation) -> Condensation {
  size = condensed.graph.node_count
  owners = find_owners(condensed.graph, kept_nodes(condensed))
  var graph = Graph.new(), renumbered = List.filled(size, no_node)
  var last_reached_from = List.filled(size, no_node), waiting = List<u32>()
  for owner in 0..u32(size) {
    if owners[owner] != owner { continue }
    waiting.push(owner)
    while waiting.pop() is some(node) {
      for target in condensed.graph.successors(node) {
        if replace(edit last_reached_from[target], owner) == owner { continue }
        if owners[target] == target { graph.add(renumbered[target]) } else { waiting.push(target) }
      }
    }

    renumbered[owner] = u32(graph.node_count)
    graph.end_node()
  }

  Condensation { graph, boundary_nodes: condensed.boundary_nodes.map(node => renumbered[node]) }
}

// Removes every junction, and links each kept node to those that it reached through junctions. It
// takes a pass over the graph for each 64 kept nodes, and is only used when they're few.
fn link_directly(condensed: Condensation, is_kept: [Bool]) -> Condensation {
  var renumbered = List.filled(is_kept.size, no_node), rows = List<List<u32>>()
  for node, kept in is_kept {
    if not kept { continue }
    renumbered[node] = u32(rows.size)
    rows.push([])
  }

  // The kept nodes of this pass that a link to each node leads to, as a bit for each.
  var leads_to = List.filled(is_kept.size, u64(0))
  for first in 0..rows.size by 64 {
    for node, kept in is_kept {
      var bits: u64 = 0
      for target in condensed.graph.successors(node) { bits |= leads_to[target] }
      if not kept {
        leads_to[node] = bits
        continue
      }

      row = Int(renumbered[node])
      leads_to[node] = if first <= row < first + 64 { u64(1) << (row - first) } else { 0 }
      while bits != 0 {
        rows[row].push(u32(first + bits.trailing_zeros()))
        bits &= bits - 1
      }
    }
  }

  Condensation {
    graph: Graph.of_u32_lists(rows),
    boundary_nodes: condensed.boundary_nodes.map(node => renumbered[node]),
  }
}
