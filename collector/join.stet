// Joins what each heap says of itself into one graph, and finds the panels that nothing outside
// holds. It sees neither heap.

part proofs/join

import graph { Graph }
import ../heaps/panels { Census }
import ../heaps/summary { PlacedEntry, Summary, Wrapper, are_in_order, by_nodes, count_wrappers }
import ../store/weak { Entry }
import ./reach {
  add_edge, add_edges, count_in, end_row, is_closed, leads_downward, edges_from, lists, open_row,
  reaches_by_edges, rows_are_edges, rows_of, spreads,
}
import ./reach_entries { are_within, has_all, has_values, has_what_is_reached, reached_is_whole }
import ./rounds { find_reached }

// A choice of panels, and of the summary's nodes, with a flag for each.
pub spec data Kept { panels: List<Bool>, nodes: List<Bool> }

// It has the roots, each panel with a count that no known link explains, and all that those hold.
pub spec fn Kept.is_enough(self, census: Census, summary: Summary) -> Bool {
  fit_together(census, summary)
    and @panels.size == census.counts.size
    and is_closed(rows_of(summary.graph), @nodes)
    and has_values(by_nodes(summary.entries), @nodes)
    and @nodes[summary.root_node]
    and (every wrapper in summary.wrappers { @panels[wrapper.token] or not @nodes[wrapper.node] })
    and every panel, count in census.counts {
      if @panels[panel] {
        (every target in rows_of(census.held_panels)[panel] { @panels[target] })
          and every node in held_by(census, summary, panel) { @nodes[node] }
      } else {
        count <= known_links(census, summary, panel)
      }
    }
}

pub spec fn known_links(census: Census, summary: Summary, panel: Int) -> Int {
  rows_of(census.held_panels).sum(row => count_in(row, panel))
    + count_wrappers(summary.wrappers, panel)
}

// The nodes of the objects that a panel holds.
pub spec fn held_by(census: Census, summary: Summary, panel: Int) -> [u32] {
  if not (0 <= panel < census.held_tokens.node_count) { return [] }
  from = census.held_tokens.first_edge(panel)
  to = census.held_tokens.first_edge(panel + 1)
  if from <= to <= summary.held_nodes.size { summary.held_nodes[from..to] } else { [] }
}

// Each report only names panels and nodes that exist.
pub spec fn fit_together(census: Census, summary: Summary) -> Bool {
  census.held_panels.node_count == census.held_tokens.node_count == census.counts.size
    and (every row in rows_of(census.held_panels) {
      every target in row { target < census.counts.size }
    })
    and summary.root_node < summary.graph.node_count
    and leads_downward(rows_of(summary.graph))
    and summary.held_nodes.size == census.held_tokens.targets.size
    and (every node in summary.held_nodes { node < summary.graph.node_count })
    and are_within(by_nodes(summary.entries), summary.graph.node_count)
    and are_in_order(summary.wrappers)
    and every wrapper in summary.wrappers {
      wrapper.node < summary.graph.node_count and wrapper.token < census.counts.size
    }
}

// Returns the slots of the dead panels. The summary has to be of the census's held tokens.
pub fn find_dead_panels(census: Census, summary: Summary) -> List<u32> {
  proved require fit_together(census, summary)
  claim every panel in result { panel < census.counts.size and census.counts[panel] > 0 }

  // It's enough to keep the others.
  claim any kept: Kept {
    kept.is_enough(census, summary) and every panel in result { not kept.panels[panel] }
  }

  // No dead cycle is missed.
  claim every kept: Kept {
    if kept.is_enough(census, summary) {
      every panel, count in census.counts {
        count == 0 or kept.panels[panel] or lists(result, panel)
      }
    }
  }

  root = census.counts.size + summary.root_node
  joint = joint_graph(census, summary)
  entries = joint_entries(census.counts.size, summary.entries)
  is_live = find_live(joint, entries, census.counts, root)
  var dead = List<u32>()
  for panel, count in census.counts {
    invariant every each in dead {
      each < panel and census.counts[each] > 0 and not is_live[each]
    }

    invariant every each in 0..panel {
      census.counts[each] == 0 or is_live[each] or lists(dead, each)
    }

    if count > 0 and not is_live[panel] { dead.push(u32(panel)) }
  }

  spec live = Kept { panels: is_live[..census.counts.size], nodes: is_live[census.counts.size..] }
  prove live.panels + live.nodes == is_live
  prove live.is_enough(census, summary) by {
    joint_is_faithful(joint, census, summary, live)
    shift_is_faithful(entries, by_nodes(summary.entries), live)
  }

  prove every kept: Kept {
    if kept.is_enough(census, summary) {
      every panel in 0..census.counts.size { kept.panels[panel] or not is_live[panel] }
    }
  } by {
    joint_is_faithful(joint, census, summary, kept)
    shift_is_faithful(entries, by_nodes(summary.entries), kept)
  }

  dead
}

// The panels come first, and then the summary's nodes. Each edge to a panel explains one count.
fn joint_graph(census: Census, summary: Summary) -> Graph {
  proved require fit_together(census, summary)
  claim is_joint(rows_of(result), census, summary) and are_counts(result, census, summary)

  first_node = census.counts.size
  spec held_panels = rows_of(census.held_panels)
  var joint = Graph.new()
  for panel in 0..first_node {
    invariant joint.node_count == panel and open_row(joint).is_empty()
    invariant every done, row in rows_of(joint) { is_panel_row(row, census, summary, done) }
    invariant every each in 0..first_node {
      count_in(joint.targets, each) == held_panels[..panel].sum(row => count_in(row, each))
    }

    add_edges(edit joint, edges_from(census.held_panels, panel))
    held = summary.held_nodes[
      census.held_tokens.first_edge(panel)..census.held_tokens.first_edge(panel + 1)
    ]
    add_node_edges(edit joint, first_node, held)
    end_row(edit joint)
  }

  var next = 0
  for node in 0..summary.graph.node_count {
    invariant joint.node_count == first_node + node and open_row(joint).is_empty()

    invariant every each in 0..first_node {
      count_in(joint.targets, each)
        == held_panels.sum(row => count_in(row, each))
          + count_wrappers(summary.wrappers[..next], each)
    }

    add_node_edges(edit joint, first_node, edges_from(summary.graph, node))
    next = add_wrapper_edges(edit joint, summary.wrappers, next, node)
    end_row(edit joint)
  }

  prove next == summary.wrappers.size
  joint
}

// The summary's entries, between its nodes in the joint graph. They never lead straight to a
// panel, so they explain no count.
fn joint_entries(first_node: Size, entries: [PlacedEntry]) -> List<Entry> {
  claim are_shifted(result, by_nodes(entries), first_node)

  entries.map(entry => Entry {
    map: u32(first_node + entry.nodes.map),
    key: u32(first_node + entry.nodes.key),
    value: u32(first_node + entry.nodes.value),
  })
}

// Adds an edge to each of these nodes of the summary.
inline fn add_node_edges(edit joint: Graph, first_node: Size, nodes: [u32]) {
  claim rows_of(joint) == rows_of(old joint)
  claim every target: Int {
    lists(open_row(joint), target)
      == (lists(open_row(old joint), target) or lists(nodes, target - first_node))
  }

  claim every panel in 0..first_node {
    count_in(joint.targets, panel) == count_in(old joint.targets, panel)
  }

  for node in nodes { add_edge(edit joint, u32(first_node + node)) }
}

// Adds an edge to the panel of each of a node's wrappers. Those begin at `first`, and it returns
// where they end.
inline fn add_wrapper_edges(edit joint: Graph, wrappers: [Wrapper], first: Int, node: Int) -> Int {
  proved require are_in_order(wrappers) and 0 <= first <= wrappers.size
  proved require every at, wrapper in wrappers { (at < first) == (wrapper.node < node) }
  claim rows_of(joint) == rows_of(old joint) and first <= result <= wrappers.size
  claim every at, wrapper in wrappers { (at < result) == (wrapper.node <= node) }
  claim every target: Int {
    lists(open_row(joint), target)
      == (lists(open_row(old joint), target) or wraps(wrappers, node, target))
  }

  claim every panel: Int {
    count_in(joint.targets, panel) - count_wrappers(wrappers[..result], panel)
      == count_in(old joint.targets, panel) - count_wrappers(wrappers[..first], panel)
  }

  var next = first
  while wrappers.get(next) is some(wrapper) and wrapper.node == node {
    add_edge(edit joint, wrapper.token)
    next += 1
  }

  next
}

// Flags the nodes that are reached from the root, or from a panel with an unexplained count.
fn find_live(joint: Graph, entries: [Entry], counts: [Size], root: Size) -> List<Bool> {
  require counts.size <= root < joint.node_count
  claim keeps_enough(joint, counts, root, result) and has_values(entries, result)

  // No dead cycle is kept: whatever else would be enough to keep has all of these nodes too.
  claim every other: List<Bool> {
    if keeps_enough(joint, counts, root, other) and has_values(entries, other) {
      every node in 0..joint.node_count {
        if result[node] { other[node] }
      }
    }
  }

  // No count is left dangling: all of a dead panel's counts come from edges, and those can only be
  // from dead nodes.
  claim every panel, count in counts {
    if not result[panel] { count == joint.targets.count(target => target == panel) }
  }

  var starts = unexplained_panels(joint.targets, counts)
  starts.push(u32(root))
  is_live = find_reached(joint, entries, starts)
  proof reached_is_whole(rows_of(joint), entries, starts)
  prove every other: List<Bool> {
    every node in 0..joint.node_count {
      if keeps_enough(joint, counts, root, other) and has_values(entries, other) and is_live[node] {
        other[node]
      }
    }
  } by {
    has_what_is_reached(rows_of(joint), entries, starts, other)
  }

  is_live
}

// The flags have the root, each panel with an unexplained count, and all that a flagged node holds.
spec fn keeps_enough(joint: Graph, counts: [Size], root: Size, is_kept: [Bool]) -> Bool {
  is_kept.size == joint.node_count
    and counts.size <= root < is_kept.size
    and is_kept[root]
    and (every panel, count in counts {
      if count > joint.targets.count(target => target == panel) { is_kept[panel] }
    })
    and every node in 0..joint.node_count {
      if is_kept[node] {
        every edge in joint.first_edge(node)..joint.first_edge(node + 1) {
          joint.targets[edge] < is_kept.size and is_kept[joint.targets[edge]]
        }
      }
    }
}

// The panels that have more counts than there are edges to them.
fn unexplained_panels(targets: [u32], counts: [Size]) -> List<u32> {
  claim every panel in result {
    panel < counts.size and counts[panel] > targets.count(target => target == panel)
  }

  claim every panel, count in counts {
    lists(result, panel) or count == targets.count(target => target == panel)
  }

  var known = List.filled(counts.size, u32(0))
  for at, target in targets {
    invariant every panel in 0..counts.size {
      known[panel] == targets[..at].count(each => each == panel)
    }

    if target < counts.size { known[target] += 1 }
  }

  var unexplained = List<u32>()
  for panel, count in counts {
    if count < known[panel] { panic("a panel has a link that wasn't counted") }
    if count > known[panel] { unexplained.push(u32(panel)) }
  }

  unexplained
}
