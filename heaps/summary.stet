// Makes the script heap's report to the collector, which is its condensed graph.

import graph { Graph }
import ../collector/condense { condense }
import ../collector/matters {
  has_what_matters, keep_what_matters, matters, what_matters, what_matters_has_ways_in,
}
import ../collector/reach {
  any_reaches_by_edges, count_in, leads_downward, reaches_by_edges, rows_of,
}
import ../collector/shrink { shrink }
import ../store/slots { no_slot }
import ../store/weak { Entry }
import ./script { ScriptHeap, mark_by_properties }

pub data Wrapper { node: u32, token: u32 }

// All that the collector is told: the condensed graph, and where the boundary objects are in it.
pub data Summary {
  graph: Graph,
  root_node: Size,
  // The node of each held object, in the order that they were given.
  held_nodes: List<u32>,
  // In order of their nodes.
  wrappers: List<Wrapper>,
  // The entries that matter, and the same by the nodes of their maps, keys and values.
  object_entries: List<Entry>,
  entries: List<Entry>,
  // The held objects, the ends of the entries and then the wrappers, and the node of each.
  objects: ProofOnly<List<u32>>,
  nodes: ProofOnly<List<u32>>,
}

// The boundary objects, and the roots, reach just the same boundary objects in the summary as they
// do in the heap, if entries are left out of both.
pub spec fn Summary.is_exact(self, heap: ScriptHeap, held: [u32]) -> Bool {
  rows = rows_of(@graph)
  @root_node == rows.size - 1
    and leads_downward(rows)
    and @nodes.size == @objects.size
    and (every node in @nodes { node < rows.size })
    and held.is_prefix_of(@objects)
    and @held_nodes == @nodes[..held.size]
    and every to, object in @objects {
      reaches_by_edges(rows, @root_node, @nodes[to]) == heap.roots_reach_by_edges(object)
        and every from, start in @objects {
          reaches_by_edges(rows, @nodes[from], @nodes[to])
            == reaches_by_edges(heap.rows(), start, object)
        }
    }
}

// The summary lists each of the heap's wrappers once, at its node.
pub spec fn Summary.has_wrappers(self, heap: ScriptHeap) -> Bool {
  @nodes.size == @objects.size
    and are_in_order(@wrappers)
    and (every wrapper in @wrappers {
      wrapper.token != no_slot and any at, object in @objects {
        @nodes[at] == wrapper.node and heap.tokens.get(object) == wrapper.token
      }
    })
    and (every object, token in heap.tokens {
      token == no_slot or any at, each in @objects {
        each == object and @wrappers.has(Wrapper { node: @nodes[at], token })
      }
    })
    and every token in 0..no_slot {
      count_wrappers(@wrappers, token) == count_in(heap.tokens, token)
    }
}

// The summary has each entry that matters, by the nodes of its ends.
pub spec fn Summary.has_entries(self, heap: ScriptHeap) -> Bool {
  are_what_matters(heap, @object_entries, @objects)
    and @entries.size == @object_entries.size
    and every at, entry in @object_entries {
      @has_at(entry.map, @entries[at].map)
        and @has_at(entry.key, @entries[at].key)
        and @has_at(entry.value, @entries[at].value)
    }
}

// These are just the entries that matter to those boundary objects.
pub spec fn are_what_matters(heap: ScriptHeap, chosen: [Entry], boundary: [u32]) -> Bool {
  entries = heap.weak.all_object_entries()
  every entry: Entry {
    chosen.has(entry)
      == (entries.has(entry) and matters(heap.rows(), entries, boundary, entry.value))
  }
}

pub spec fn Summary.has_at(self, object: u32, node: u32) -> Bool {
  any at, each in @objects { each == object and @nodes.get(at) == node }
}

pub spec fn are_in_order(wrappers: [Wrapper]) -> Bool {
  every later in 0..wrappers.size {
    every at in 0..later { wrappers[at].node <= wrappers[later].node }
  }
}

pub spec fn count_wrappers(wrappers: [Wrapper], token: Int) -> Int {
  wrappers.count(wrapper => wrapper.token == token)
}

// Entries may only add linear time, but each that matters can add nodes to connect directly, and
// bring a tangle into the graph. So a heap that has any of those gets a fixed number of passes,
// which take about as long as the rest of a collection.
const max_passes_with_entries = 16

// The boundary objects are the ones that are held from outside, and the wrappers.
//
// Whether an entry counts may depend on the panels, so that's left to whoever reads the summary.
// If it matters, its map, key and value are condensed as if they were boundary objects, which gives
// each a node.
pub fn summarize(heap: ScriptHeap, held: [u32]) -> Summary {
  claim result.is_exact(heap, held) and result.has_wrappers(heap) and result.has_entries(heap)

  wrapper_objects = heap.wrappers()
  entries = entries_that_matter(heap, held + wrapper_objects)
  spec objects = wrapper_objects
  ends = entries.map(entry => entry.map)
    + entries.map(entry => entry.key)
    + entries.map(entry => entry.value)
  first_wrapper = held.size + ends.size
  boundary = held + ends + wrapper_objects
  proof ends_add_no_entry(heap, entries, held + objects, boundary)
  roots = heap.roots.keys()
  max_passes = if entries.is_empty() { none } else { max_passes_with_entries }
  var condensed = shrink(condense(heap.properties.references, boundary, roots), max_passes)
  prove condensed.is_exact(heap.rows(), boundary, roots)
  prove every object in boundary {
    any_reaches_by_edges(heap.rows(), roots, object) == heap.roots_reach_by_edges(object)
  }

  spec nodes = condensed.boundary_nodes
  var wrappers = List<Wrapper>()
  for at in first_wrapper..boundary.size {
    invariant wrappers.size == at - first_wrapper
    invariant every i, wrapper in wrappers {
      wrapper.node == nodes[first_wrapper + i] and wrapper.token == heap.tokens[objects[i]]
    }

    wrappers.push(Wrapper { node: condensed.boundary_nodes[at], token: heap.tokens[boundary[at]] })
  }

  prove every at in first_wrapper..boundary.size {
    wrappers[at - first_wrapper] == Wrapper { node: nodes[at], token: heap.tokens[boundary[at]] }
  }

  wrappers.sort_by_int(wrapper => wrapper.node)
  node_entries = entries_of_ends(condensed.boundary_nodes[held.size..first_wrapper])
  prove every i, entry in entries {
    at = held.size + i
    boundary[at] == entry.map
      and boundary[at + entries.size] == entry.key
      and boundary[at + 2 * entries.size] == entry.value
      and node_entries[i] == Entry {
        map: nodes[at],
        key: nodes[at + entries.size],
        value: nodes[at + 2 * entries.size],
      }
  }

  condensed.boundary_nodes.truncate(held.size)
  Summary {
    root_node: condensed.root_node(),
    graph: take condensed.graph,
    held_nodes: take condensed.boundary_nodes,
    wrappers,
    object_entries: entries,
    entries: node_entries,
    objects: proof_only(boundary),
    nodes: proof_only(nodes),
  }
}

fn entries_that_matter(heap: ScriptHeap, boundary: [u32]) -> List<Entry> {
  claim are_what_matters(heap, result, boundary)

  entries = heap.weak.object_entries()
  if entries.is_empty() { return entries }
  var is_cached = List.filled(heap.slots.end(), false)
  _ = mark_by_properties(
    heap.properties.references,
    entries.map(entry => entry.value),
    edit is_cached,
  )
  keep_what_matters(heap.properties.references, entries, boundary, is_cached)
}

// The same entries matter if their maps, keys and values are taken for boundary objects.
proof fn ends_add_no_entry(heap: ScriptHeap, chosen: [Entry], boundary: [u32], wider: [u32]) {
  entries = heap.weak.all_object_entries()

  require are_what_matters(heap, chosen, boundary), every object in boundary { wider.has(object) }
  require every object in wider {
    boundary.has(object) or any entry in chosen {
      object == entry.map or object == entry.key or object == entry.value
    }
  }

  claim are_what_matters(heap, chosen, wider)

  what_matters_has_ways_in(heap.rows(), entries, boundary)
  has_what_matters(heap.rows(), entries, wider, what_matters(heap.rows(), entries, boundary))
  has_what_matters(heap.rows(), entries, boundary, what_matters(heap.rows(), entries, wider))
}

// Takes the nodes of all the maps, then of all the keys, and then of all the values.
fn entries_of_ends(nodes: [u32]) -> List<Entry> {
  count = nodes.size / 3
  List.filled_by(count, at => Entry {
    map: nodes[at],
    key: nodes[count + at],
    value: nodes[2 * count + at],
  })
}
