// The script heap, which traces its objects. It takes slots that are known to be in use.
//
// It can't see inside a panel. A wrapper has a token for its panel, which this module only stores
// and gives back.

import graph { Graph }
import ../collector/condense { condense }
import ../collector/matters {
  has_what_matters, keep_what_matters, matters, what_matters, what_matters_has_ways_in,
}
import ../collector/reach {
  all_reach_on, any_reaches_by_edges, count_in, is_closed, leads_downward, lists, rows_of,
  reaches_by_edges, reaches_itself, spreads,
}
import ../collector/shrink { shrink }
import ../collector/reach_entries {
  are_within, reached_is_whole, reached_with_entries, reaches_with_entries,
}
import ../collector/rounds {
  EntriesByEnd, has_marked, is_searching, search_begins, search_ends, search_goes_on,
}
import ../store/properties { Properties, References, Value, references_are_properties }
import ../store/slots { Slots, no_slot, present }
import ../store/weak { EntryValue, Entry, WeakTables }

pub type ScriptHeap {
  pub readonly slots: Slots,
  pub readonly properties: Properties,
  // How many times each root has been rooted.
  pub readonly roots: Map<u32, Size>,
  // For each object, its token if it's a wrapper, and otherwise no_slot.
  pub readonly tokens: List<u32>,
  pub readonly weak: WeakTables,
}
  claim @properties.is_sound()
  claim @tokens.size == @slots.end() == @properties.all().size
  // A vacant slot has nothing left of its last object.
  claim every object, properties in @properties.all() {
    @slots.is_taken(object) or (properties.is_empty() and @tokens[object] == no_slot)
  }
  // No property and no root refers to an object that was freed.
  claim every properties in @properties.all() {
    every property in properties {
      if property.value is :object(target) { @slots.is_taken(target) }
    }
  }
  claim every root, times in @roots { @slots.is_taken(root) and times > 0 }
  // Nor is a freed object a weak reference, a weak map, a key or a value. Nothing is both kinds.
  claim every reference, _ in @weak.targets {
    @slots.is_taken(reference) and not @weak.sizes.has(reference)
  }
  claim every map, _ in @weak.sizes { @slots.is_taken(map) }
  claim every pair, held in @weak.entries {
    @slots.is_taken(pair.1) and if held is :object(value) { @slots.is_taken(value) }
  }

// The objects that each object refers to.
pub spec fn ScriptHeap.rows(self) -> [[u32]] { @properties.references.rows() }

// Whether these objects together reach another, by properties and entries.
pub spec fn ScriptHeap.reaches_with_entries(self, starts: [u32], object: Int) -> Bool {
  reaches_with_entries(@rows(), @weak.all_object_entries(), starts, object)
}

// These are just the entries that matter to those boundary objects.
pub spec fn ScriptHeap.are_what_matters(self, chosen: [Entry], boundary: [u32]) -> Bool {
  entries = @weak.all_object_entries()
  every entry: Entry {
    chosen.has(entry) == (entries.has(entry) and matters(@rows(), entries, boundary, entry.value))
  }
}

// By properties alone.
pub spec fn ScriptHeap.roots_reach_by_edges(self, object: Int) -> Bool {
  any root, _ in @roots { reaches_by_edges(@rows(), root, object) }
}

// Whether an object is still there, and just as it was.
pub spec fn ScriptHeap.has_kept(self, earlier: ScriptHeap, object: Int) -> Bool {
  @slots.is_same(earlier.slots, object)
    and @tokens[object] == earlier.tokens[object]
    and @properties.all()[object] == earlier.properties.all()[object]
}

// The objects that are left are the same kinds of weak things, with the same entries among them.
pub spec fn ScriptHeap.has_kept_weak(self, earlier: ScriptHeap) -> Bool {
  (every object: u32 {
    if @slots.is_taken(object) {
      @weak.targets.get(object) == earlier.weak.targets.get(object)
        and @weak.sizes.has(object) == earlier.weak.sizes.has(object)
    }
  })
    and every pair: (u32, u32) {
      if @slots.is_taken(pair.0) and @slots.is_taken(pair.1) {
        @weak.entries.get(pair) == earlier.weak.entries.get(pair)
      }
    }
}

pub fn ScriptHeap.new() -> ScriptHeap {
  ScriptHeap {
    slots: Slots.new(),
    properties: Properties.new(),
    roots: Map(),
    tokens: [],
    weak: WeakTables.new(),
  }
}

pub fn ScriptHeap.allocate(edit self) -> u32 {
  claim @has_added(old self, result, no_slot) and identical(@weak, old @weak)

  object = @slots.acquire()
  if object == @tokens.size {
    @properties.add_object()
    @tokens.push(no_slot)
  }

  object
}

pub fn ScriptHeap.allocate_wrapper(edit self, token: u32) -> u32 {
  claim @has_added(old self, result, token) and identical(@weak, old @weak)

  wrapper = @allocate()
  @tokens[wrapper] = token
  wrapper
}

pub fn ScriptHeap.allocate_weak_reference(edit self, target: u32) -> u32 {
  claim @has_added(old self, result, no_slot)

  reference = @allocate()
  @weak.add_reference(reference, @slots.handle(target))
  reference
}

pub fn ScriptHeap.allocate_weak_map(edit self) -> u32 {
  claim @has_added(old self, result, no_slot)

  map = @allocate()
  @weak.add_map(map)
  map
}

// There's one new object, with this token and no properties, and the others haven't changed.
pub spec fn ScriptHeap.has_added(self, earlier: ScriptHeap, object: u32, token: u32) -> Bool {
  @slots.follows(earlier.slots)
    and @slots.is_taken(object)
    and not earlier.slots.is_taken(object)
    and object <= earlier.tokens.size
    and @tokens
      == (if object < earlier.tokens.size {
        earlier.tokens.with_item_at(object, token)
      } else {
        earlier.tokens + [token]
      })
    and @properties.all()[object].is_empty()
    and identical(@roots, earlier.roots)
    and every other in 0..earlier.tokens.size { other == object or @has_kept(earlier, other) }
}

pub fn ScriptHeap.token(self, object: u32) -> u32? { present(@tokens[object]) }

// Makes a wrapper stand for another panel.
pub fn ScriptHeap.set_token(edit self, wrapper: u32, token: u32) {
  proved require @slots.is_taken(wrapper)

  @tokens[wrapper] = token
}

pub fn ScriptHeap.set(edit self, object: u32, name: Str, value: Value) {
  proved require @slots.is_taken(object) and if value is :object(target) { @slots.is_taken(target) }

  @properties.set(object, name, value)
}

pub fn ScriptHeap.delete(edit self, object: u32, name: Str) -> Bool {
  proved require object < @slots.end()

  @properties.delete(object, name)
}

pub fn ScriptHeap.set_entry(edit self, map: u32, key: u32, take value: EntryValue) {
  proved require @weak.sizes.has(map) and @slots.is_taken(key)
  proved require if value is :object(target) { @slots.is_taken(target) }

  @weak.set(map, key, value)
}

pub fn ScriptHeap.delete_entry(edit self, map: u32, key: u32) -> Bool { @weak.delete(map, key) }

pub fn ScriptHeap.root(edit self, object: u32) {
  proved require @slots.is_taken(object)

  @roots.get_or_insert(object, 0) += 1
}

// Returns false if the object isn't a root.
pub fn ScriptHeap.unroot(edit self, object: u32) -> Bool {
  edit times = @roots.get(object) else return false
  times -= 1
  if times == 0 { @roots.swap_remove(object) }
  true
}

pub data Wrapper { node: u32, token: u32 }

// All that the collector is told: the condensed graph, and where the boundary objects are in it.
pub data Summary {
  graph: Graph,
  root_node: Size,
  // The node of each held object, in the order that they were given.
  held_nodes: List<u32>,
  // In order of their nodes.
  wrappers: List<Wrapper>,
  // The entries that matter, and the same by the nodes of their maps, keys and values.
  object_entries: List<Entry>,
  entries: List<Entry>,
  // The held objects, the ends of the entries and then the wrappers, and the node of each.
  objects: ProofOnly<List<u32>>,
  nodes: ProofOnly<List<u32>>,
}

// The boundary objects, and the roots, reach just the same boundary objects in the summary as they
// do in the heap, if entries are left out of both.
pub spec fn Summary.is_exact(self, heap: ScriptHeap, held: [u32]) -> Bool {
  rows = rows_of(@graph)
  @root_node == rows.size - 1
    and leads_downward(rows)
    and @nodes.size == @objects.size
    and (every node in @nodes { node < rows.size })
    and held.is_prefix_of(@objects)
    and @held_nodes == @nodes[..held.size]
    and every to, object in @objects {
      reaches_by_edges(rows, @root_node, @nodes[to]) == heap.roots_reach_by_edges(object)
        and every from, start in @objects {
          reaches_by_edges(rows, @nodes[from], @nodes[to])
            == reaches_by_edges(heap.rows(), start, object)
        }
    }
}

// The summary lists each of the heap's wrappers once, at its node.
pub spec fn Summary.has_wrappers(self, heap: ScriptHeap) -> Bool {
  @nodes.size == @objects.size
    and are_in_order(@wrappers)
    and (every wrapper in @wrappers {
      wrapper.token != no_slot and any at, object in @objects {
        @nodes[at] == wrapper.node and heap.tokens.get(object) == wrapper.token
      }
    })
    and (every object, token in heap.tokens {
      token == no_slot or any at, each in @objects {
        each == object and @wrappers.has(Wrapper { node: @nodes[at], token })
      }
    })
    and every token in 0..no_slot {
      count_wrappers(@wrappers, token) == count_in(heap.tokens, token)
    }
}

// The summary has each entry that matters, by the nodes of its ends.
pub spec fn Summary.has_entries(self, heap: ScriptHeap) -> Bool {
  heap.are_what_matters(@object_entries, @objects)
    and @entries.size == @object_entries.size
    and every at, entry in @object_entries {
      @has_at(entry.map, @entries[at].map)
        and @has_at(entry.key, @entries[at].key)
        and @has_at(entry.value, @entries[at].value)
    }
}

pub spec fn Summary.has_at(self, object: u32, node: u32) -> Bool {
  any at, each in @objects { each == object and @nodes.get(at) == node }
}

pub spec fn are_in_order(wrappers: [Wrapper]) -> Bool {
  every later in 0..wrappers.size {
    every at in 0..later { wrappers[at].node <= wrappers[later].node }
  }
}

pub spec fn count_wrappers(wrappers: [Wrapper], token: Int) -> Int {
  wrappers.count(wrapper => wrapper.token == token)
}

// Entries may only add linear time, but each that matters can add nodes to connect directly, and
// bring a tangle into the graph. So a heap that has any of those gets a fixed number of passes,
// which take about as long as the rest of a collection.
const max_passes_with_entries = 16

// The boundary objects are the ones that are held from outside, and the wrappers.
//
// Whether an entry counts may depend on the panels, so that's left to whoever reads the summary.
// If it matters, its map, key and value are condensed as if they were boundary objects, which gives
// each a node.
pub fn ScriptHeap.summarize(self, held: [u32]) -> Summary {
  claim result.is_exact(self, held) and result.has_wrappers(self) and result.has_entries(self)

  wrapper_objects = @wrappers()
  entries = @entries_that_matter(held + wrapper_objects)
  spec objects = wrapper_objects
  ends = entries.map(entry => entry.map)
    + entries.map(entry => entry.key)
    + entries.map(entry => entry.value)
  first_wrapper = held.size + ends.size
  boundary = held + ends + wrapper_objects
  proof ends_add_no_entry(self, entries, held + objects, boundary)
  roots = @roots.keys()
  max_passes = if entries.is_empty() { none } else { max_passes_with_entries }
  var condensed = shrink(condense(@properties.references, boundary, roots), max_passes)
  prove condensed.is_exact(@rows(), boundary, roots)
  prove every object in boundary {
    any_reaches_by_edges(@rows(), roots, object) == @roots_reach_by_edges(object)
  }

  spec nodes = condensed.boundary_nodes
  var wrappers = List<Wrapper>()
  for at in first_wrapper..boundary.size {
    invariant wrappers.size == at - first_wrapper
    invariant every i, wrapper in wrappers {
      wrapper.node == nodes[first_wrapper + i] and wrapper.token == @tokens[objects[i]]
    }

    wrappers.push(Wrapper { node: condensed.boundary_nodes[at], token: @tokens[boundary[at]] })
  }

  prove every at in first_wrapper..boundary.size {
    wrappers[at - first_wrapper] == Wrapper { node: nodes[at], token: @tokens[boundary[at]] }
  }

  wrappers.sort_by_int(wrapper => wrapper.node)
  node_entries = entries_of_ends(condensed.boundary_nodes[held.size..first_wrapper])
  prove every i, entry in entries {
    at = held.size + i
    boundary[at] == entry.map
      and boundary[at + entries.size] == entry.key
      and boundary[at + 2 * entries.size] == entry.value
      and node_entries[i] == Entry {
        map: nodes[at],
        key: nodes[at + entries.size],
        value: nodes[at + 2 * entries.size],
      }
  }

  condensed.boundary_nodes.truncate(held.size)
  Summary {
    root_node: condensed.root_node(),
    graph: take condensed.graph,
    held_nodes: take condensed.boundary_nodes,
    wrappers,
    object_entries: entries,
    entries: node_entries,
    objects: proof_only(boundary),
    nodes: proof_only(nodes),
  }
}

fn ScriptHeap.entries_that_matter(self, boundary: [u32]) -> List<Entry> {
  claim @are_what_matters(result, boundary)

  entries = @weak.object_entries()
  if entries.is_empty() { return entries }
  var is_cached = List.filled(@slots.end(), false)
  _ = mark_by_properties(@properties.references, entries.map(entry => entry.value), edit is_cached)
  keep_what_matters(@properties.references, entries, boundary, is_cached)
}

// The same entries matter if their maps, keys and values are taken for boundary objects.
proof fn ends_add_no_entry(heap: ScriptHeap, chosen: [Entry], boundary: [u32], wider: [u32]) {
  entries = heap.weak.all_object_entries()

  require heap.are_what_matters(chosen, boundary), every object in boundary { wider.has(object) }
  require every object in wider {
    boundary.has(object) or any entry in chosen {
      object == entry.map or object == entry.key or object == entry.value
    }
  }

  claim heap.are_what_matters(chosen, wider)

  what_matters_has_ways_in(heap.rows(), entries, boundary)
  has_what_matters(heap.rows(), entries, wider, what_matters(heap.rows(), entries, boundary))
  has_what_matters(heap.rows(), entries, boundary, what_matters(heap.rows(), entries, wider))
}

// Takes the nodes of all the maps, then of all the keys, and then of all the values.
fn entries_of_ends(nodes: [u32]) -> List<Entry> {
  count = nodes.size / 3
  List.filled_by(count, at => Entry {
    map: nodes[at],
    key: nodes[count + at],
    value: nodes[2 * count + at],
  })
}

fn ScriptHeap.wrappers(self) -> List<u32> {
  claim every object in result { object < @tokens.size and @tokens[object] != no_slot }
  claim every object, token in @tokens {
    token == no_slot or any each in result { each == object }
  }

  claim every token in 0..no_slot {
    result.count(object => @tokens.get(object) is some(each) and each == token)
      == count_in(@tokens, token)
  }

  var wrappers = List<u32>()
  for object, token in @tokens {
    invariant every known in 0..no_slot {
      wrappers.count(done => @tokens.get(done) is some(each) and each == known)
        == count_in(@tokens[..object], known)
    }

    if token != no_slot { wrappers.push(u32(object)) }
  }

  wrappers
}

// Frees every object that can't be reached from a root, or from the objects that are held from
// outside. Returns the tokens of the wrappers that it freed.
pub fn ScriptHeap.trace(edit self, held: [u32]) -> List<u32> {
  claim @slots.only_freed((old self).slots) and identical(@roots, old @roots)
  claim @has_kept_weak(old self)
  claim every object in 0..@slots.end() {
    if (old self).reaches_with_entries(@roots.keys() + held, object) {
      @has_kept(old self, object)
    } else {
      not @slots.is_taken(object)
    }
  }

  claim every token: Int {
    count_in(result, token)
      == if token == no_slot { 0 } else { count_in(old @tokens, token) - count_in(@tokens, token) }
  }

  is_marked = @mark(held)
  @weak.sweep(is_marked)
  var freed_tokens = List<u32>()

  // Going down leaves the lowest slots to be reused first, so that new objects are near each other.
  for object in reverse 0..@slots.end() {
    invariant @properties.is_sound() and @slots.only_freed(old @slots)
    invariant @tokens.size == @slots.end() == @properties.all().size
    invariant every each, properties in @properties.all() {
      if each < object or is_marked[each] {
        @slots.is_same(old @slots, each)
          and @tokens[each] == (old @tokens)[each]
          and properties == (old @properties).all()[each]
      } else {
        not @slots.is_taken(each) and @tokens[each] == no_slot and properties.is_empty()
      }
    }

    invariant every token: Int {
      count_in(freed_tokens, token)
        == if token == no_slot {
          0
        } else {
          count_in(old @tokens, token) - count_in(@tokens, token)
        }
    }

    if is_marked[object] or not @slots.is_used(object) { continue }
    if present(replace(edit @tokens[object], no_slot)) is some(token) { freed_tokens.push(token) }
    @properties.clear(u32(object))
    @slots.free(u32(object))
  }

  freed_tokens
}

// Flags all that the roots and the held objects reach. Each round goes on from the values of the
// entries whose map and key are marked by then.
fn ScriptHeap.mark(self, held: [u32]) -> List<Bool> {
  claim result.size == @slots.end() and every root, _ in @roots { result[root] }
  claim every object, marked in result {
    marked == @reaches_with_entries(@roots.keys() + held, object)
  }

  claim every pair, stored in @weak.entries {
    if result[pair.0] and result[pair.1] and stored is :object(value) { result[value] }
  }

  claim every object, properties in @properties.all() {
    every property in properties {
      if result[object] and property.value is :object(target) { result[target] }
    }
  }

  by_end = EntriesByEnd.new(@weak.object_entries())
  var is_marked = List.filled(@slots.end(), false), next = @roots.keys() + held
  spec entries = @weak.all_object_entries()
  spec starts = next
  proof search_begins(@rows(), entries, starts, is_marked)
  while not next.is_empty() {
    invariant is_searching(@rows(), entries, starts, is_marked, next)
      and is_marked.size == @slots.end()

    spec before = is_marked
    spec from = next
    newest = mark_by_properties(@properties.references, next, edit is_marked)
    next = by_end.next_values(newest, is_marked)
    proof search_goes_on(@rows(), entries, starts, by_end, before, from, is_marked, newest, next)
  }

  proof search_ends(@rows(), entries, starts, is_marked)
  proof reached_is_whole(@rows(), entries, starts)
  proof references_are_properties(@properties)
  is_marked
}

// Marks all that the starts reach by properties, and returns the objects that weren't marked yet.
fn mark_by_properties(heap: References, starts: [u32], edit is_marked: [Bool]) -> List<u32> {
  spec rows = heap.rows()

  proved require is_marked.size == rows.size <= no_slot
  claim has_marked(rows, starts, old is_marked, is_marked, result)

  var queue = List<u32>(), next = 0
  for object in starts {
    proof reaches_itself(rows, object)
    if not replace(edit is_marked[object], true) { queue.push(object) }
  }

  // Going breadth first tells which objects are coming, so their cache misses can overlap.
  while next < queue.size {
    invariant is_marking(rows, starts, old is_marked, is_marked, queue) and 0 <= next <= queue.size
    invariant every start in starts { start < is_marked.size and is_marked[start] }

    // The objects before `next` have been followed.
    invariant every at in 0..next { are_marked(rows[queue[at]], is_marked) }

    if queue.get(next + 16) is some(later) { heap.spans.prefetch(later) }
    if queue.get(next + 8) is some(soon) { heap.targets.prefetch(heap.spans[soon].start) }
    spec object = queue[next]
    prove every target in rows[object] {
      target >= rows.size or any_reaches_by_edges(rows, starts, target)
    } by {
      all_reach_on(rows, starts)
    }

    for followed, target in heap.of(queue[next]) {
      invariant are_marked(rows[object][..followed], is_marked)

      if target == no_slot or is_marked[target] { continue }
      is_marked[target] = true
      queue.push(target)
    }

    next += 1
  }

  queue
}

// The queue has the newly marked objects, and the starts reach each of them.
spec fn is_marking(
  rows: [[u32]],
  starts: [u32],
  before: [Bool],
  is_marked: [Bool],
  queue: [u32],
) -> Bool {
  is_marked.size == before.size == rows.size
    and (every object in queue {
      object < rows.size and any_reaches_by_edges(rows, starts, object)
    })
    and every object, marked in is_marked { marked == (before[object] or lists(queue, object)) }
}

spec fn are_marked(targets: [u32], is_marked: [Bool]) -> Bool {
  every target in targets { target >= is_marked.size or is_marked[target] }
}
