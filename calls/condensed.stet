// The calls that make the condensed graph and read it.

part of twoheaps

// Which boundary objects reached which through the script heap, when it was condensed. A boundary
// object is a wrapper or a listener. No way through a panel or a weak reference counts here, and an
// entry counts for whatever reaches both its map and its key.
pub type Condensed {
  graph: Graph,
  entries: EntriesByRarerEnd,
  root_node: u32,
  nodes: Map<Object, u32>,
  // For each node, where its objects are in `nodes`.
  members: List<List<Size>>,
}
  claim @root_node < @graph.node_count and leads_downward(rows_of(@graph))
  claim are_within(@entries.all, @graph.node_count)
  claim @members.size == @graph.node_count and are_members(@members, @nodes.values())

// Whether an object is the wrapper or a listener of some panel.
pub spec fn Heaps.is_boundary(self, object: Object) -> Bool {
  @has_object(object) and any record in @panels.all() { record.tokens().has(object.handle.slot) }
}

// Whether there's a way from one object to another, by properties, and by the entries whose map and
// key it reaches too.
pub spec fn Heaps.reaches_in_script(self, from: Object, to: Object) -> Bool {
  @script.reaches_with_entries([from.handle.slot], to.handle.slot)
}

pub spec fn Heaps.roots_reach_in_script(self, object: Object) -> Bool {
  @script.reaches_with_entries(@script.roots.keys(), object.handle.slot)
}

// Makes the graph that `collect` would use, and changes nothing.
pub fn Heaps.condense(self) -> Condensed {
  claim every object: Object { result.nodes.has(object) == @is_boundary(object) }
  claim every to, _ in result.nodes {
    result.reaches_with_entries(result.root_node, to) == @roots_reach_in_script(to)
      and every from, node in result.nodes {
        result.reaches_with_entries(node, to) == @reaches_in_script(from, to)
      }
  }

  held = @panels.held_tokens()
  summary = summarize(@script, held)
  root_node = u32(summary.root_node)
  prove every object in held { @script.slots.is_taken(object) }
  prove every to, object in held {
    reaches_with_entries(
      rows_of(summary.graph),
      by_nodes(summary.entries),
      [root_node],
      summary.nodes[to],
    ) == @script.reaches_with_entries(@script.roots.keys(), object)
  } by {
    roots_reach_alike(@script, summary, held, root_node, to)
  }

  prove every to, object in held {
    every from, start in held {
      reaches_with_entries(
        rows_of(summary.graph),
        by_nodes(summary.entries),
        [summary.nodes[from]],
        summary.nodes[to],
      ) == @script.reaches_with_entries([start], object)
    }
  } by {
    objects_reach_alike(@script, summary, held, from, to)
  }

  var nodes = Map<Object, u32>()
  for at, object in held {
    invariant every known, node in nodes {
      @has_object(known)
        and any i in 0..at { held[i] == known.handle.slot and summary.nodes[i] == node }
    }

    invariant every i in 0..at { nodes.has(@object_at(held[i])) }

    nodes[@object_at(object)] = summary.held_nodes[at]
  }

  members = group_by_node(nodes.values(), summary.graph.node_count)
  entries = EntriesByRarerEnd.new(summary.entries, @script.weak)
  Condensed { entries, root_node, graph: take summary.graph, nodes, members }
}

// For each node, the positions where it's in the list.
fn group_by_node(nodes: [u32], node_count: Size) -> List<List<Size>> {
  claim result.size == node_count and are_members(result, nodes)

  var members = List.filled(node_count, List<Size>())
  for at, node in nodes { members[node].push(at) }

  members
}

spec fn are_members(members: [List<Size>], nodes: [u32]) -> Bool {
  (every at, node in nodes { node < members.size and members[node].has(at) })
    and every node, positions in members {
      every at in positions { at < nodes.size and nodes[at] == node }
    }
}

spec fn Condensed.reaches_with_entries(self, start: u32, object: Object) -> Bool {
  @nodes.get(object) is some(node)
    and reaches_with_entries(rows_of(@graph), @entries.all, [start], node)
}

pub fn Condensed.boundary(self) -> List<Object> { @nodes.keys() }

// The boundary objects that one of them reaches, itself included, in the order of `boundary`.
pub fn Condensed.reached_from(self, object: Object) -> List<Object> fails Problem {
  @objects_reached(@nodes.get(object) else fail :not_boundary)
}

// The boundary objects that the script's roots reach together.
pub fn Condensed.reached_from_roots(self) -> List<Object> { @objects_reached(@root_node) }

// There's a node for the roots, one for each group of boundary objects that all reach each other,
// and one for each junction that several of those share. The map, key and value of an entry that
// matters have nodes as boundary objects do.
pub fn Condensed.node_count(self) -> Size { @graph.node_count }

// The graph's links are its edges, and have nothing to do with a panel's `links`. An entry counts
// as one more if it matters, which is when its value is, or reaches by properties, a boundary
// object, or the map or key of an entry that matters.
pub fn Condensed.link_count(self) -> Size { @graph.targets.size + @entries.count }

fn Condensed.objects_reached(self, start: u32) -> List<Object> {
  proved require start < @graph.node_count
  claim every object: Object { result.has(object) == @reaches_with_entries(start, object) }

  spec nodes = @nodes.values()
  reached = list_reached(@graph, @entries, start)
  var positions = List<Size>()
  for done, node in reached {
    invariant every at in positions { at < nodes.size and lists(reached, nodes[at]) }
    invariant every at, each in nodes { positions.has(at) or not lists(reached[..done], each) }

    positions.extend(@members[node])
  }

  positions.sort()
  objects = positions.map(at => @nodes.key_at(at))
  prove every object in objects { @reaches_with_entries(start, object) }
  prove every object: Object {
    if @nodes.position(object) is some(at) and @reaches_with_entries(start, object) {
      positions.has(at) and objects.has(object)
    }
  }

  objects
}
