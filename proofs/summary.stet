// Why entries count in the summary just when they do in the script heap. The map, key and value of
// each that matters has a node, so a whole choice of nodes gives a whole choice of objects, and the
// other way round.

part of twoheaps

spec fn is_summary(script: ScriptHeap, summary: Summary, held: [u32]) -> Bool {
  summary.is_exact(script, held) and summary.has_entries(script)
}

// Each object that has a node is flagged just when its node is.
spec fn agree(summary: Summary, objects: [Bool], nodes: [Bool]) -> Bool {
  summary.nodes.size == summary.objects.size and every at, object in summary.objects {
    object >= objects.size or objects[object] == is_flagged(nodes, summary.nodes[at])
  }
}

proof fn values_agree(
  script: ScriptHeap,
  summary: Summary,
  held: [u32],
  objects: [Bool],
  nodes: [Bool],
) {
  require is_summary(script, summary, held), agree(summary, objects, nodes)
  require objects.size == script.tokens.size, nodes.size == summary.graph.node_count
  claim has_values(by_objects(summary.entries), objects)
    == has_values(by_nodes(summary.entries), nodes)

  // These steps keep the search short enough for an importer's `stet prove`.
  prove are_within(by_objects(summary.entries), objects.size) by {
    prove are_within(script.weak.all_object_entries(), objects.size)
    prove every entry in by_objects(summary.entries) { script.weak.all_object_entries().has(entry) }
  }

  // Each entry's three objects are flagged just when their nodes are.
  prove every entry in summary.entries {
    is_flagged(objects, entry.objects.map) == is_flagged(nodes, entry.nodes.map)
      and is_flagged(objects, entry.objects.key) == is_flagged(nodes, entry.nodes.key)
      and is_flagged(objects, entry.objects.value) == is_flagged(nodes, entry.nodes.value)
      and entry.nodes.value < nodes.size
  }
}

// The objects that are reached, by properties alone, from what the flagged nodes stand for.
spec fn is_kept_object(script: ScriptHeap, summary: Summary, nodes: [Bool], object: Int) -> Bool {
  (is_flagged(nodes, summary.root_node) and script.roots_reach_by_edges(object))
    or any at, start in summary.objects {
      at < summary.nodes.size
        and is_flagged(nodes, summary.nodes[at])
        and reaches_by_edges(script.rows(), start, object)
    }
}

// Those, and all the objects that don't matter, so no entry that was left out leads out of them.
spec fn kept_objects(script: ScriptHeap, summary: Summary, nodes: [Bool]) -> [Bool] {
  claim result.size == script.rows().size

  range_list(0, script.rows().size).map(object => {
    is_kept_object(script, summary, nodes, object)
      or not matters(script.rows(), script.weak.all_object_entries(), summary.objects, object)
  })
}

proof fn summary_misses_nothing(script: ScriptHeap, summary: Summary, held: [u32], nodes: [Bool]) {
  heap = script.rows()
  rows = rows_of(summary.graph)
  objects = kept_objects(script, summary, nodes)

  require is_summary(script, summary, held), is_whole(rows, by_nodes(summary.entries), nodes)

  claim is_whole(heap, script.weak.all_object_entries(), objects) and agree(summary, objects, nodes)
  claim if nodes[summary.root_node] {
    every root, _ in script.roots { is_flagged(objects, root) }
  }

  prove every object, row in heap {
    every target in row {
      if is_kept_object(script, summary, nodes, object) and target < heap.size {
        is_kept_object(script, summary, nodes, target)
      }
    }
  } by {
    prove every root, _ in script.roots {
      reaches_by_edges(heap, root, target) or not reaches_by_edges(heap, root, object)
    } by {
      reaches_on(heap, root)
    }

    prove every start in summary.objects {
      reaches_by_edges(heap, start, target) or not reaches_by_edges(heap, start, object)
    } by {
      reaches_on(heap, start)
    }
  }

  prove every root, _ in script.roots { script.roots_reach_by_edges(root) } by {
    reaches_itself(heap, root)
  }

  prove every to, object in summary.objects {
    if is_kept_object(script, summary, nodes, object) { nodes[summary.nodes[to]] }
  } by {
    // A way between objects is one between their nodes, and no edge leaves the flagged nodes.
    if nodes[summary.root_node] { spreads(rows, summary.root_node, nodes) }
    prove every node in summary.nodes {
      if nodes[node] and reaches_by_edges(rows, node, summary.nodes[to]) {
        nodes[summary.nodes[to]]
      }
    } by {
      spreads(rows, node, nodes)
    }
  }

  prove every to, object in summary.objects {
    is_kept_object(script, summary, nodes, object) or not nodes[summary.nodes[to]]
  }

  // The two choices agree on the ends of each entry that matters, so none leads out of the objects.
  what_matters_has_ways_in(heap, script.weak.all_object_entries(), summary.objects)
  values_agree(script, summary, held, objects, nodes)
}

// The nodes that are reached, by edges, from that of a flagged object, or from the roots' if
// they count.
spec fn is_kept_node(summary: Summary, objects: [Bool], has_roots: Bool, node: Int) -> Bool {
  (has_roots and reaches_by_edges(rows_of(summary.graph), summary.root_node, node))
    or any at, start in summary.nodes {
      at < summary.objects.size
        and is_flagged(objects, summary.objects[at])
        and reaches_by_edges(rows_of(summary.graph), start, node)
    }
}

spec fn kept_nodes(summary: Summary, objects: [Bool], has_roots: Bool) -> [Bool] {
  claim result.size == summary.graph.node_count

  range_list(0, summary.graph.node_count)
    .map(node => is_kept_node(summary, objects, has_roots, node))
}

proof fn summary_adds_nothing(
  script: ScriptHeap,
  summary: Summary,
  held: [u32],
  objects: [Bool],
  has_roots: Bool,
) {
  heap = script.rows()
  rows = rows_of(summary.graph)
  nodes = kept_nodes(summary, objects, has_roots)

  require is_summary(script, summary, held),
    is_whole(heap, script.weak.all_object_entries(), objects)
  require if has_roots {
    every root, _ in script.roots { is_flagged(objects, root) }
  }

  claim is_whole(rows, by_nodes(summary.entries), nodes) and agree(summary, objects, nodes)
  claim if has_roots { nodes[summary.root_node] }

  reaches_itself(rows, summary.root_node)
  prove every node, row in rows {
    every target in row {
      if is_kept_node(summary, objects, has_roots, node) {
        is_kept_node(summary, objects, has_roots, target)
      }
    }
  } by {
    reaches_on(rows, summary.root_node)
    prove every start in summary.nodes {
      reaches_by_edges(rows, start, target) or not reaches_by_edges(rows, start, node)
    } by {
      reaches_on(rows, start)
    }
  }

  prove every to, object in summary.objects {
    if object < heap.size and is_kept_node(summary, objects, has_roots, summary.nodes[to]) {
      objects[object]
    }
  } by {
    prove every root, _ in script.roots {
      if has_roots and reaches_by_edges(heap, root, object) { objects[object] }
    }

    prove every start in summary.objects {
      if is_flagged(objects, start) and reaches_by_edges(heap, start, object) { objects[object] }
    } by {
      spreads(heap, start, objects)
    }
  }

  values_agree(script, summary, held, objects, nodes)
}

proof fn objects_reach_alike(
  script: ScriptHeap,
  summary: Summary,
  held: [u32],
  from: Int,
  to: Int,
) {
  heap = script.rows()
  entries = script.weak.all_object_entries()
  rows = rows_of(summary.graph)

  require is_summary(script, summary, held), 0 <= from < held.size, 0 <= to < held.size
  require held[from] < heap.size, held[to] < heap.size

  claim reaches_with_entries(
    rows,
    by_nodes(summary.entries),
    [summary.nodes[from]],
    summary.nodes[to],
  ) == script.reaches_with_entries([held[from]], held[to])

  nodes = reached_with_entries(rows, by_nodes(summary.entries), [summary.nodes[from]])
  reached_is_whole(rows, by_nodes(summary.entries), [summary.nodes[from]])
  summary_misses_nothing(script, summary, held, nodes)
  has_what_is_reached(heap, entries, [held[from]], kept_objects(script, summary, nodes))

  // The other way round, the objects that are reached give a whole choice of nodes.
  objects = reached_with_entries(heap, entries, [held[from]])
  reached_is_whole(heap, entries, [held[from]])
  summary_adds_nothing(script, summary, held, objects, false)

  // So that choice has every node that's reached.
  has_what_is_reached(
    rows,
    by_nodes(summary.entries),
    [summary.nodes[from]],
    kept_nodes(summary, objects, false),
  )
}

proof fn roots_reach_alike(
  script: ScriptHeap,
  summary: Summary,
  held: [u32],
  root_node: u32,
  to: Int,
) {
  heap = script.rows()
  entries = script.weak.all_object_entries()
  rows = rows_of(summary.graph)

  require is_summary(script, summary, held), root_node == summary.root_node
  require 0 <= to < held.size, held[to] < heap.size

  claim reaches_with_entries(rows, by_nodes(summary.entries), [root_node], summary.nodes[to])
    == script.reaches_with_entries(script.roots.keys(), held[to])

  nodes = reached_with_entries(rows, by_nodes(summary.entries), [root_node])
  reached_is_whole(rows, by_nodes(summary.entries), [root_node])
  summary_misses_nothing(script, summary, held, nodes)
  has_what_is_reached(heap, entries, script.roots.keys(), kept_objects(script, summary, nodes))

  objects = reached_with_entries(heap, entries, script.roots.keys())
  reached_is_whole(heap, entries, script.roots.keys())
  summary_adds_nothing(script, summary, held, objects, true)

  // That choice of nodes is whole, so it has every node that's reached.
  has_what_is_reached(
    rows,
    by_nodes(summary.entries),
    [root_node],
    kept_nodes(summary, objects, true),
  )
}
