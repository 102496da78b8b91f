// Joins what each heap says of itself into one graph, and finds the panels that nothing outside
// holds. It sees neither heap.

import graph { Graph }
import ../heaps/panels { Census }
import ../heaps/script { Summary }

// Returns the slots of the dead panels. The summary has to be of the census's held tokens.
pub fn find_dead_panels(census: Census, summary: Summary) -> List<u32> {
  root = census.counts.size + summary.root_node
  is_live = find_live(joint_graph(census, summary), census.counts, root)
  var dead = List<u32>()
  for panel, count in census.counts {
    if count > 0 and not is_live[panel] { dead.push(u32(panel)) }
  }

  dead
}

// The panels come first, and then the summary's nodes. Each edge to a panel explains one count.
fn joint_graph(census: Census, summary: Summary) -> Graph {
  first_node = census.counts.size
  var joint = Graph.new()
  for panel in 0..first_node {
    for target in census.links.successors(panel) { joint.add(target) }
    for hold in census.holds.first_edge(panel)..census.holds.first_edge(panel + 1) {
      joint.add(first_node + summary.held_nodes[hold])
    }

    joint.end_node()
  }

  var next = 0
  for node in 0..summary.graph.node_count {
    for target in summary.graph.successors(node) { joint.add(first_node + target) }
    while summary.wrappers.get(next) is some(wrapper) and wrapper.node == node {
      joint.add(wrapper.token)
      next += 1
    }

    joint.end_node()
  }

  joint
}

// Flags the nodes that are reached from the root, or from a panel with an unexplained count.
fn find_live(joint: Graph, counts: [Size], root: Size) -> List<Bool> {
  var starts = unexplained_panels(joint.targets, counts)
  starts.push(root)
  joint.reached(starts)  // allow(slow-guard): the search visits each start anyway
}

// The panels that have more counts than there are edges to them.
fn unexplained_panels(targets: [u32], counts: [Size]) -> List<Int> {
  var known = List.filled(counts.size, u32(0))
  for target in targets {
    if target < counts.size { known[target] += 1 }
  }

  var unexplained = List<Int>()
  for panel, count in counts {
    if count < known[panel] { panic("a panel has a link that wasn't counted") }
    if count > known[panel] { unexplained.push(panel) }
  }

  unexplained
}
