// The script heap, which traces its objects. It takes slots that are known to be in use.
//
// It can't see inside a panel. A wrapper has a token for its panel, which this module only stores
// and gives back.

import graph { Graph }
import ../collector/condense { condense }
import ../collector/shrink { shrink }
import ../store/properties { Properties, Value }
import ../store/slots { Slots, no_slot, present }

pub type ScriptHeap {
  pub readonly slots: Slots,
  pub readonly properties: Properties,
  // How many times each root has been rooted.
  roots: Map<u32, Size>,
  // For each object, its token if it's a wrapper, and otherwise no_slot.
  tokens: List<u32>,
}
  claim @properties.is_sound()
  claim @tokens.size == @slots.end() == @properties.entries().size

pub fn ScriptHeap.new() -> ScriptHeap {
  ScriptHeap { slots: Slots.new(), properties: Properties.new(), roots: Map(), tokens: [] }
}

pub fn ScriptHeap.allocate(edit self) -> u32 {
  object = @slots.acquire()
  if object == @tokens.size {
    @properties.add_object()
    @tokens.push(no_slot)
  }

  object
}

pub fn ScriptHeap.allocate_wrapper(edit self, token: u32) -> u32 {
  wrapper = @allocate()
  @tokens[wrapper] = token
  wrapper
}

pub fn ScriptHeap.token(self, object: u32) -> u32? { present(@tokens[object]) }

pub fn ScriptHeap.set(edit self, object: u32, name: Str, value: Value) {
  proved require object < @slots.end()

  @properties.set(object, name, value)
}

pub fn ScriptHeap.delete(edit self, object: u32, name: Str) -> Bool {
  proved require object < @slots.end()

  @properties.delete(object, name)
}

pub fn ScriptHeap.root(edit self, object: u32) { @roots.get_or_insert(object, 0) += 1 }

// Returns false if the object isn't a root.
pub fn ScriptHeap.unroot(edit self, object: u32) -> Bool {
  edit times = @roots.get(object) else return false
  times -= 1
  if times == 0 { @roots.swap_remove(object) }
  true
}

pub data Wrapper { node: u32, token: u32 }

// All that the collector is told: the condensed graph, and where the boundary objects are in it.
pub data Summary {
  graph: Graph,
  root_node: Size,
  // The node of each held object, in the order that they were given.
  held_nodes: List<u32>,
  // In order of their nodes.
  wrappers: List<Wrapper>,
}

// The boundary objects are the ones that are held from outside, and the wrappers.
pub fn ScriptHeap.summarize(self, held: [u32]) -> Summary {
  var boundary = copy held
  for object, token in @tokens {
    if token != no_slot { boundary.push(u32(object)) }
  }

  var condensed = shrink(condense(@properties.references, boundary, @roots.keys()))
  var wrappers = List<Wrapper>()
  for at in held.size..boundary.size {
    wrappers.push(Wrapper { node: condensed.boundary_nodes[at], token: @tokens[boundary[at]] })
  }

  wrappers.sort_by_int(wrapper => wrapper.node)
  condensed.boundary_nodes.truncate(held.size)
  Summary {
    root_node: condensed.root_node(),
    graph: take condensed.graph,
    held_nodes: take condensed.boundary_nodes,
    wrappers,
  }
}

// Frees every object that can't be reached from a root, or from the objects that are held from
// outside. Returns the tokens of the wrappers that it freed.
pub fn ScriptHeap.trace(edit self, held: [u32]) -> List<u32> {
  is_marked = @mark(@roots.keys() + held)
  var freed_tokens = List<u32>()

  // Going down leaves the lowest slots to be reused first, so that new objects are near each other.
  for object in reverse 0..@slots.end() {
    invariant @properties.is_sound() and @tokens.size == @slots.end() == @properties.entries().size

    if is_marked[object] or not @slots.is_used(object) { continue }
    if present(replace(edit @tokens[object], no_slot)) is some(token) { freed_tokens.push(token) }
    @properties.clear(u32(object))
    @slots.free(u32(object))
  }

  freed_tokens
}

fn ScriptHeap.mark(self, starts: [u32]) -> List<Bool> {
  heap = @properties.references
  var is_marked = List.filled(@slots.end(), false), queue = List<u32>(), next = 0
  for object in starts {
    if not replace(edit is_marked[object], true) { queue.push(object) }
  }

  // Going breadth first tells which objects are coming, so their cache misses can overlap.
  while next < queue.size {
    if queue.get(next + 16) is some(later) { heap.spans.prefetch(later) }
    if queue.get(next + 8) is some(soon) { heap.targets.prefetch(heap.spans[soon].start) }
    for target in heap.of(queue[next]) {
      if target == no_slot or is_marked[target] { continue }
      is_marked[target] = true
      queue.push(target)
    }

    next += 1
  }

  is_marked
}
