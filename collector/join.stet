// Joins what each heap says of itself into one graph, and finds the panels that nothing outside
// holds. It sees neither heap.

import graph { Graph }
import ../heaps/panels { Census }
import ../heaps/script { Summary }

// Returns the slots of the dead panels. The summary has to be of the census's held tokens.
pub fn find_dead_panels(census: Census, summary: Summary) -> List<u32> {
  claim every panel in result { panel < census.counts.size }

  root = census.counts.size + summary.root_node
  is_live = find_live(joint_graph(census, summary), census.counts, root)
  var dead = List<u32>()
  for panel, count in census.counts {
    if count > 0 and not is_live[panel] { dead.push(u32(panel)) }
  }

  dead
}

// The panels come first, and then the summary's nodes. Each edge to a panel explains one count.
fn joint_graph(census: Census, summary: Summary) -> Graph {
  first_node = census.counts.size
  var joint = Graph.new()
  for panel in 0..first_node {
    for target in census.links.successors(panel) { joint.add(target) }
    for hold in census.holds.first_edge(panel)..census.holds.first_edge(panel + 1) {
      joint.add(first_node + summary.held_nodes[hold])
    }

    joint.end_node()
  }

  var next = 0
  for node in 0..summary.graph.node_count {
    for target in summary.graph.successors(node) { joint.add(first_node + target) }
    while summary.wrappers.get(next) is some(wrapper) and wrapper.node == node {
      joint.add(wrapper.token)
      next += 1
    }

    joint.end_node()
  }

  joint
}

// Flags the nodes that are reached from the root, or from a panel with an unexplained count.
fn find_live(joint: Graph, counts: [Size], root: Size) -> List<Bool> {
  require counts.size <= root < joint.node_count
  claim keeps_enough(joint, counts, root, result)

  // No dead cycle is kept: whatever else would be enough to keep has all of these nodes too.
  claim every other: List<Bool> {
    if keeps_enough(joint, counts, root, other) {
      every node in 0..joint.node_count {
        if result[node] { other[node] }
      }
    }
  }

  // No count is left dangling: all of a dead panel's counts come from edges, and those can only be
  // from dead nodes.
  claim every panel, count in counts {
    if not result[panel] { count == joint.targets.count(target => target == panel) }
  }

  var starts = unexplained_panels(joint.targets, counts)
  starts.push(root)
  var is_live = List.filled(joint.node_count, false)

  // allow(slow-guard): the search visits each start anyway
  _ = joint.mark_reached(edit is_live, starts, (_, _) => true)
  is_live
}

// The flags have the root, each panel with an unexplained count, and all that a flagged node holds.
spec fn keeps_enough(joint: Graph, counts: [Size], root: Size, is_kept: [Bool]) -> Bool {
  is_kept.size == joint.node_count
    and counts.size <= root < is_kept.size
    and is_kept[root]
    and (every panel, count in counts {
      if count > joint.targets.count(target => target == panel) { is_kept[panel] }
    })
    and every node in 0..joint.node_count {
      if is_kept[node] {
        every edge in joint.first_edge(node)..joint.first_edge(node + 1) {
          joint.targets[edge] < is_kept.size and is_kept[joint.targets[edge]]
        }
      }
    }
}

// The panels that have more counts than there are edges to them.
fn unexplained_panels(targets: [u32], counts: [Size]) -> List<Int> {
  claim every panel in result {
    0 <= panel < counts.size and counts[panel] > targets.count(target => target == panel)
  }

  claim every panel, count in counts {
    result.has(panel) or count == targets.count(target => target == panel)
  }

  var known = List.filled(counts.size, u32(0))
  for at, target in targets {
    invariant every panel in 0..counts.size {
      known[panel] == targets[..at].count(each => each == panel)
    }

    if target < counts.size { known[target] += 1 }
  }

  var unexplained = List<Int>()
  for panel, count in counts {
    if count < known[panel] { panic("a panel has a link that wasn't counted") }
    if count > known[panel] { unexplained.push(panel) }
  }

  unexplained
}
