// Takes junctions out of a condensed graph, without changing what its other nodes reach.
//
// The search leaves a junction wherever ways to different boundary objects part, so a list of a
// million orders that each refer to one of a few panels would leave a million.

part proofs/shrink

import graph { Graph }
import ./condense { Condensation }
import ./reach {
  add_edge, add_edges, end_row, leads_downward, edges_from, open_row, reaches_by_edges,
  edge_is_a_way, reaches_itself, reaches_on, reaches_through, rows_of, spreads,
}

// With b boundary objects, the result has at most b * (b + 1) / 2 edges, however large the heap is.
// It never has more than it was given.
//
// The first of those limits can take a pass over the graph for each 64 nodes that aren't junctions.
// It's given up if that would be more than `max_passes`.
pub fn shrink(condensed: Condensation, max_passes: Int? = none) -> Condensation {
  proved require condensed.is_well_formed()
  claim result.is_like(condensed)

  merged = merge_junctions(condensed)
  is_kept = kept_nodes(merged)
  kept_count = is_kept.count(kept => kept)
  if max_passes is some(passes) and kept_count.ceil_div(64) > passes { return merged }
  pair_count = kept_count * (kept_count - 1) / 2
  if merged.graph.targets.size > pair_count { connect_directly(merged, is_kept) } else { merged }
}

// Flags the nodes that aren't junctions.
fn kept_nodes(condensed: Condensation) -> List<Bool> {
  claim keeps_boundary(condensed, result)

  var is_kept = List.filled(condensed.graph.node_count, false)
  for node in condensed.boundary_nodes { is_kept[node] = true }
  is_kept[condensed.root_node()] = true
  is_kept
}

const no_node: u32 = 0xffff_ffff

// Finds the node that each one is to be merged into, which may be itself. A junction is merged if
// all the edges to it come from one node, or from junctions that are merged into that node.
fn find_owners(graph: Graph, is_kept: [Bool]) -> List<u32> {
  claim result.size == graph.node_count
  claim every node, kept in is_kept {
    if kept and node < result.size { result[node] == node }
  }

  var owners =
    List.filled_by(graph.node_count, node => if is_kept[node] { u32(node) } else { no_node })

  // Edges lead downward, so a node's owner is settled by the time that it's reached.
  for node in reverse 0..graph.node_count {
    owner = owners[node]
    for target in graph.successors(node) {
      owners[target] = if owners[target] == no_node or owners[target] == owner {
        owner
      } else {
        target
      }
    }
  }

  owners
}

// Takes linear time, and leaves each junction with at least two edges in.
fn merge_junctions(condensed: Condensation) -> Condensation {
  proved require condensed.is_well_formed()
  claim result.is_like(condensed)

  size = condensed.graph.node_count
  owners = find_owners(condensed.graph, kept_nodes(condensed))
  spec rows = rows_of(condensed.graph)
  spec is_kept = range_list(0, size).map(node => owners[node] == node)
  spec var kept: List<u32> = []
  var graph = Graph.new(), renumbered = List.filled(size, no_node)
  var last_reached_from = List.filled(size, no_node), waiting = List<u32>()
  for owner in 0..u32(size) {
    invariant is_numbering(is_kept, owner, kept, renumbered)
    invariant is_contraction(rows, is_kept, kept, rows_of(graph))
    invariant open_row(graph).is_empty() and waiting.is_empty() and last_reached_from.size == size

    if owners[owner] != owner { continue }
    spec done = rows_of(graph)
    waiting.push(owner)
    while waiting.pop() is some(node) {
      invariant rows_of(graph) == done
      invariant has_met(rows, is_kept, renumbered, owner, last_reached_from, open_row(graph))
      invariant every at in open_row(graph) {
        at < kept.size and is_next(rows, is_kept, owner, kept[at])
      }

      invariant every each in waiting {
        each == owner or (each < owner and not is_kept[each] and last_reached_from[each] == owner)
      }

      invariant every each, from in last_reached_from {
        if each == owner or (from == owner and not is_kept[each]) {
          waiting.has(u32(each)) or are_met(rows[each], last_reached_from, owner)
        }
      }

      prove every target in rows[node] { leads_within(rows, is_kept, owner, target) } by {
        prove every end in 0..size {
          if node != owner and ends_at(rows, is_kept, target, end) {
            ends_at(rows, is_kept, node, end)
          }
        }
      }

      for followed, target in edges_from(condensed.graph, node) {
        invariant every at in open_row(graph) {
          at < kept.size and is_next(rows, is_kept, owner, kept[at])
        }

        invariant every each in waiting {
          each == owner or (each < owner and not is_kept[each] and last_reached_from[each] == owner)
        }

        invariant are_met(rows[node][..followed], last_reached_from, owner)
        invariant every each, from in last_reached_from {
          if each != node and (each == owner or (from == owner and not is_kept[each])) {
            waiting.has(u32(each)) or are_met(rows[each], last_reached_from, owner)
          }
        }

        if replace(edit last_reached_from[target], owner) == owner { continue }
        if owners[target] == target {
          add_edge(edit graph, renumbered[target])
        } else {
          waiting.push(target)
        }
      }
    }

    prove every end in kept {
      if is_next(rows, is_kept, owner, end) { last_reached_from[end] == owner }
    } by {
      if rows[owner].first_where(target => ends_at(rows, is_kept, target, end)) is some(target) {
        end_is_met(rows, is_kept, last_reached_from, owner, target, end)
      }
    }

    renumbered[owner] = u32(graph.node_count)
    end_row(edit graph)
    spec kept = kept + [owner]
  }

  merged = Condensation {
    graph,
    boundary_nodes: condensed.boundary_nodes.map(node => renumbered[node]),
  }

  proof contraction_is_like(condensed, merged, is_kept, kept, renumbered)
  merged
}

// Removes every junction, and connects each kept node to those that it reached through junctions.
// It takes a pass over the graph for each 64 kept nodes, and is only used when they're few.
fn connect_directly(condensed: Condensation, is_kept: [Bool]) -> Condensation {
  proved require condensed.is_well_formed() and keeps_boundary(condensed, is_kept)
  claim result.is_like(condensed)

  spec old_rows = rows_of(condensed.graph)
  spec var nodes: List<u32> = []
  var renumbered = List.filled(is_kept.size, no_node), rows = List<List<u32>>()
  for node, kept in is_kept {
    invariant is_numbering(is_kept, node, nodes, renumbered) and rows.size == nodes.size

    if not kept { continue }
    renumbered[node] = u32(rows.size)
    rows.push([])
    spec nodes = nodes + [u32(node)]
  }

  // The kept nodes of this pass that an edge to each node leads to, as a bit for each.
  var end_bits = List.filled(is_kept.size, u64(0))
  for pass in 0..rows.size.ceil_div(64) {
    // Each pass finishes every row's edges to the next 64 kept nodes.
    invariant every at, row in rows {
      is_row(old_rows, is_kept, nodes, nodes[at], row, min(at, 64 * pass))
    }

    first = 64 * pass
    for node, kept in is_kept {
      invariant every done in 0..node {
        are_own_ends(old_rows, is_kept, nodes, first, done, end_bits[done])
      }

      invariant every at, row in rows {
        is_row(
          old_rows,
          is_kept,
          nodes,
          nodes[at],
          row,
          min(at, if nodes[at] < node { first + 64 } else { first }),
        )
      }

      var bits: u64 = 0
      for followed, target in edges_from(condensed.graph, node) {
        invariant are_ends(old_rows, is_kept, nodes, first, old_rows[node][..followed], bits)

        bits |= end_bits[target]
      }

      if not kept {
        end_bits[node] = bits
        continue
      }

      row = Int(renumbered[node])
      proof if first <= row < first + 64 { bits_of_one(row - first) }
      end_bits[node] = if first <= row < first + 64 { u64(1) << (row - first) } else { 0 }
      prove every at in first..min(first + 64, nodes.size) {
        has_bit(bits, at - first) == is_next(old_rows, is_kept, node, nodes[at])
          and (at < row or not has_bit(bits, at - first))
      }

      push_bits(edit rows[row], first, bits)
      prove is_row(old_rows, is_kept, nodes, node, rows[row], min(row, first + 64))
    }
  }

  var graph = Graph.new()
  for at, row in rows {
    invariant rows_of(graph) == rows[..at] and open_row(graph).is_empty()

    add_edges(edit graph, row)
    end_row(edit graph)
  }

  connected = Condensation {
    graph,
    boundary_nodes: condensed.boundary_nodes.map(node => renumbered[node]),
  }

  proof contraction_is_like(condensed, connected, is_kept, nodes, renumbered)
  connected
}

// Pushes the position of each bit that's set, plus `first`.
inline fn push_bits(edit row: List<u32>, first: Int, bits: u64) {
  claim every node in row { (old row).has(node) or has_bit(bits, node - first) }
  claim every node in old row { row.has(node) }
  claim every at in 0..64 {
    if has_bit(bits, at) {
      any node in row { node == first + at }
    }
  }

  var left = bits
  while left != 0 {
    invariant every at in 0..64 {
      if has_bit(bits, at) {
        has_bit(left, at) or any node in row { node == first + at }
      } else {
        not has_bit(left, at)
      }
    }

    row.push(u32(first + left.trailing_zeros()))
    left &= left - 1
  }
}
