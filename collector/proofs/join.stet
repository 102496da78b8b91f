// Why a search of the joint graph finds what the two reports say has to be kept.

part of join

spec fn is_joint(rows: [[u32]], census: Census, summary: Summary) -> Bool {
  rows.size == census.counts.size + summary.graph.node_count
    and (every panel in 0..census.counts.size { is_panel_row(rows[panel], census, summary, panel) })
    and every node in 0..summary.graph.node_count {
      is_node_row(rows[census.counts.size + node], census, summary, node)
    }
}

spec fn is_panel_row(row: [u32], census: Census, summary: Summary, panel: Int) -> Bool {
  0 <= panel < census.held_panels.node_count and every target: Int {
    lists(row, target)
      == (lists(rows_of(census.held_panels)[panel], target)
        or lists(held_by(census, summary, panel), target - census.counts.size))
  }
}

spec fn is_node_row(row: [u32], census: Census, summary: Summary, node: Int) -> Bool {
  0 <= node < summary.graph.node_count and every target: Int {
    lists(row, target)
      == (lists(rows_of(summary.graph)[node], target - census.counts.size)
        or wraps(summary.wrappers, node, target))
  }
}

spec fn wraps(wrappers: [Wrapper], node: Int, panel: Int) -> Bool {
  any wrapper in wrappers { wrapper.node == node and wrapper.token == panel }
}

spec fn are_counts(joint: Graph, census: Census, summary: Summary) -> Bool {
  every panel in 0..census.counts.size {
    count_in(joint.targets, panel) == known_links(census, summary, panel)
  }
}

spec fn are_shifted(shifted: [Entry], entries: [Entry], first_node: Int) -> Bool {
  shifted.size == entries.size and every at, entry in entries {
    shifted[at].map == first_node + entry.map
      and shifted[at].key == first_node + entry.key
      and shifted[at].value == first_node + entry.value
  }
}

proof fn shift_is_faithful(shifted: [Entry], entries: [Entry], kept: Kept) {
  require are_shifted(shifted, entries, kept.panels.size)
  claim has_values(shifted, kept.panels + kept.nodes) == has_values(entries, kept.nodes)
}

// Flags on the joint graph are enough just when they're enough for the reports that it was made of.
proof fn joint_is_faithful(joint: Graph, census: Census, summary: Summary, kept: Kept) {
  first_node = census.counts.size

  require fit_together(census, summary),
    is_joint(rows_of(joint), census, summary),
    are_counts(joint, census, summary)
  require kept.panels.size == first_node, kept.nodes.size == summary.graph.node_count

  claim (keeps_enough(
    joint,
    census.counts,
    first_node + summary.root_node,
    kept.panels + kept.nodes,
  ) and has_values(by_nodes(summary.entries), kept.nodes)) == kept.is_enough(census, summary)

  rows = rows_of(joint)
  flags = kept.panels + kept.nodes

  if kept.is_enough(census, summary) {
    prove every node, row in rows {
      every target in row { not flags[node] or (target < flags.size and flags[target]) }
    } by {
      prove lists(row, target)
      if node < first_node { prove is_panel_row(row, census, summary, node) }
    }
  }

  if keeps_enough(joint, census.counts, first_node + summary.root_node, flags) {
    prove every node, row in rows {
      every target: Int {
        not (flags[node] and lists(row, target)) or (0 <= target < flags.size and flags[target])
      }
    }
  }
}
