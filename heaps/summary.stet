// Makes the script heap's report to the collector, which is its condensed graph.

part proofs/summary

import graph { Graph }
import ../collector/condense { condense }
import ../collector/matters {
  has_what_matters, keep_what_matters, matters, what_matters, what_matters_has_ways_in,
}
import ../collector/reach {
  any_reaches_by_edges, count_in, leads_downward, reaches_by_edges, rows_of,
}
import ../collector/shrink { shrink }
import ../store/slots { no_slot }
import ../store/weak { Entry }
import ./script { ScriptHeap, mark_by_properties }

pub data Wrapper { node: u32, token: u32 }

// An entry that matters, and where it is in the graph.
pub data PlacedEntry {
  // The nodes of its map, key and value, which is what the searches follow.
  nodes: Entry,
  // Their slots. At run time these are only read to choose the listings of a `Condensed`
  // (collector/rarer_ends.stet), so they can change its speed and never an answer.
  objects: Entry,
}

pub spec fn by_nodes(entries: [PlacedEntry]) -> [Entry] { entries.map(entry => entry.nodes) }

pub spec fn by_objects(entries: [PlacedEntry]) -> [Entry] { entries.map(entry => entry.objects) }

// All that the collector is told: the condensed graph, and where the boundary objects are in it.
pub data Summary {
  graph: Graph,
  root_node: Size,
  // The node of each held object, in the order that they were given.
  held_nodes: List<u32>,
  // In order of their nodes.
  wrappers: List<Wrapper>,
  entries: List<PlacedEntry>,
  // All the objects that have a node, with the held ones first, and the node of each.
  objects: ProofOnly<List<u32>>,
  nodes: ProofOnly<List<u32>>,
}

// The boundary objects, and the roots, reach just the same boundary objects in the summary as they
// do in the heap, if entries are left out of both.
pub spec fn Summary.is_exact(self, heap: ScriptHeap, held: [u32]) -> Bool {
  rows = rows_of(@graph)
  @root_node == rows.size - 1
    and leads_downward(rows)
    and @nodes.size == @objects.size
    and (every node in @nodes { node < rows.size })
    and held.is_prefix_of(@objects)
    and @held_nodes == @nodes[..held.size]
    and every to, object in @objects {
      reaches_by_edges(rows, @root_node, @nodes[to]) == heap.roots_reach_by_edges(object)
        and every from, start in @objects {
          reaches_by_edges(rows, @nodes[from], @nodes[to])
            == reaches_by_edges(heap.rows(), start, object)
        }
    }
}

// The summary lists each of the heap's wrappers once, at its node.
pub spec fn Summary.has_wrappers(self, heap: ScriptHeap) -> Bool {
  @nodes.size == @objects.size
    and are_in_order(@wrappers)
    and (every wrapper in @wrappers {
      wrapper.token != no_slot and any at, object in @objects {
        @nodes[at] == wrapper.node and heap.tokens.get(object) == wrapper.token
      }
    })
    and (every object, token in heap.tokens {
      token == no_slot or any at, each in @objects {
        each == object and @wrappers.has(Wrapper { node: @nodes[at], token })
      }
    })
    and every token in 0..no_slot {
      count_wrappers(@wrappers, token) == count_in(heap.tokens, token)
    }
}

// The summary has each entry that matters, at the nodes of its map, key and value.
pub spec fn Summary.has_entries(self, heap: ScriptHeap) -> Bool {
  are_what_matters(heap, by_objects(@entries), @objects) and every entry in @entries {
    @has_at(entry.objects.map, entry.nodes.map)
      and @has_at(entry.objects.key, entry.nodes.key)
      and @has_at(entry.objects.value, entry.nodes.value)
  }
}

// These are just the entries that matter to those boundary objects.
pub spec fn are_what_matters(heap: ScriptHeap, chosen: [Entry], boundary: [u32]) -> Bool {
  entries = heap.weak.all_object_entries()
  every entry: Entry {
    chosen.has(entry)
      == (entries.has(entry) and matters(heap.rows(), entries, boundary, entry.value))
  }
}

pub spec fn Summary.has_at(self, object: u32, node: u32) -> Bool {
  any at, each in @objects { each == object and @nodes.get(at) == node }
}

pub spec fn are_in_order(wrappers: [Wrapper]) -> Bool {
  every later in 0..wrappers.size {
    every at in 0..later { wrappers[at].node <= wrappers[later].node }
  }
}

pub spec fn count_wrappers(wrappers: [Wrapper], token: Int) -> Int {
  wrappers.count(wrapper => wrapper.token == token)
}

// Entries may only add linear time, but each that matters can add nodes to connect directly, and
// bring a tangle into the graph. So a heap that has any of those gets a fixed number of passes,
// which take about as long as the rest of a collection.
const max_passes_with_entries = 16

// The boundary objects are the ones that are held from outside, and the wrappers.
//
// Whether an entry counts may depend on the panels, so that's left to whoever reads the summary.
// If it matters, its map, key and value are condensed as if they were boundary objects, which gives
// each a node.
pub fn summarize(heap: ScriptHeap, held: [u32]) -> Summary {
  claim result.is_exact(heap, held) and result.has_wrappers(heap) and result.has_entries(heap)

  wrappers = heap.wrappers()
  entries = entries_that_matter(heap, held, wrappers)
  maps = entries.map(entry => entry.map)
  keys = entries.map(entry => entry.key)
  values = entries.map(entry => entry.value)
  objects = Groups { held, maps, keys, values, wrappers }
  boundary = objects.flatten()
  proof ends_add_no_entry(heap, entries, held + wrappers, boundary)
  roots = heap.roots.keys()
  max_passes = if entries.is_empty() { none } else { max_passes_with_entries }
  var condensed = shrink(condense(heap.properties.references, boundary, roots), max_passes)
  prove every object in boundary {
    any_reaches_by_edges(heap.rows(), roots, object) == heap.roots_reach_by_edges(object)
  }

  nodes = objects.regroup(condensed.boundary_nodes)
  Summary {
    root_node: condensed.root_node(),
    graph: take condensed.graph,
    held_nodes: nodes.held,
    wrappers: place_wrappers(heap, wrappers, nodes.wrappers),
    entries: place_entries(entries, nodes),
    objects: proof_only(boundary),
    nodes: proof_only(condensed.boundary_nodes),
  }
}

// The objects that get a node, grouped by why they get one, or else the nodes that they got. An
// entry's map, key and value are at the same position in their three lists.
data Groups { held: [u32], maps: [u32], keys: [u32], values: [u32], wrappers: [u32] }

// Condensing takes one list of objects, and gives one list with the node of each.
fn Groups.flatten(self) -> List<u32> {
  claim result == @all()

  @held + @maps + @keys + @values + @wrappers
}

// Sorts the nodes of the flattened objects back into their groups.
fn Groups.regroup(self, nodes: [u32]) -> Groups {
  proved require nodes.size == @all().size
  claim result.has_same_sizes(self) and result.all() == nodes

  (held, after_held) = cut_like(nodes, @held)
  (maps, after_maps) = cut_like(after_held, @maps)
  (keys, after_keys) = cut_like(after_maps, @keys)
  (values, wrappers) = cut_like(after_keys, @values)
  Groups { held, maps, keys, values, wrappers }
}

// The nodes of one group's objects, and those that follow.
fn cut_like(nodes: [u32], group: [u32]) -> ([u32], [u32]) {
  (nodes[..group.size], nodes[group.size..])
}

fn place_entries(entries: [Entry], nodes: Groups) -> List<PlacedEntry> {
  List.filled_by(entries.size, at => PlacedEntry {
    nodes: Entry { map: nodes.maps[at], key: nodes.keys[at], value: nodes.values[at] },
    objects: entries[at],
  })
}

// Pairs each wrapper's token with its node, in order of the nodes.
fn place_wrappers(heap: ScriptHeap, objects: [u32], nodes: [u32]) -> List<Wrapper> {
  proved require nodes.size == objects.size
    and every object in objects { object < heap.tokens.size }
  claim are_in_order(result)
  claim every wrapper in result {
    any at, object in objects {
      wrapper == Wrapper { node: nodes[at], token: heap.tokens[object] }
    }
  }

  claim every at, object in objects {
    result.has(Wrapper { node: nodes[at], token: heap.tokens[object] })
  }

  claim every token in 0..no_slot {
    count_wrappers(result, token)
      == objects.count(object => heap.tokens.get(object) is some(each) and each == token)
  }

  var wrappers = List<Wrapper>()
  for at, object in objects {
    invariant wrappers.size == at and every done, wrapper in wrappers {
      wrapper == Wrapper { node: nodes[done], token: heap.tokens[objects[done]] }
    }

    wrappers.push(Wrapper { node: nodes[at], token: heap.tokens[object] })
  }

  wrappers.sort_by_int(wrapper => wrapper.node)
  wrappers
}

fn entries_that_matter(heap: ScriptHeap, held: [u32], wrappers: [u32]) -> List<Entry> {
  claim are_what_matters(heap, result, held + wrappers)

  entries = heap.weak.object_entries()
  if entries.is_empty() { return entries }
  var is_cached = List.filled(heap.slots.end(), false)
  references = heap.properties.references
  _ = mark_by_properties(references, entries.map(entry => entry.value), edit is_cached)
  keep_what_matters(references, entries, held + wrappers, is_cached)
}
