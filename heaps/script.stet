// The script heap, which traces its objects. It takes slots and values that are known to be in use.
//
// It can't see inside a panel. A wrapper has a token for its panel, which this module only stores
// and gives back.

import ../collector/reach {
  all_reach_on, any_reaches_by_edges, count_in, lists, reaches_by_edges, reaches_itself,
}
import ../collector/reach_entries { reached_is_whole, reaches_with_entries }
import ../collector/rounds {
  EntriesByEnd, has_marked, is_searching, search_begins, search_ends, search_goes_on,
}
import ../store/properties { Properties, References, references_are_properties }
import ../store/slots { Slots, no_slot, present }
import ../store/weak { WeakTables }
import ../values { Value }

pub type ScriptHeap {
  pub readonly slots: Slots,
  pub readonly properties: Properties,
  // How many times each root has been rooted.
  pub readonly roots: Map<u32, Size>,
  // For each object, its token if it's a wrapper, and otherwise no_slot.
  pub readonly tokens: List<u32>,
  pub readonly weak: WeakTables,
}
  claim @properties.is_sound()
  claim @tokens.size == @slots.end() == @properties.all().size
  // A vacant slot has nothing left of its last object.
  claim every object, properties in @properties.all() {
    @slots.is_taken(object) or (properties.is_empty() and @tokens[object] == no_slot)
  }
  // No property and no root refers to an object that was freed.
  claim every properties in @properties.all() {
    every property in properties {
      if property.value is :object(target) { @slots.is_taken(target) }
    }
  }
  claim every root, times in @roots { @slots.is_taken(root) and times > 0 }
  // Nor is a freed object a weak reference, a weak map, a key or a value. Nothing is both kinds.
  claim every reference, _ in @weak.targets {
    @slots.is_taken(reference) and not @weak.sizes.has(reference)
  }
  claim every map, _ in @weak.sizes { @slots.is_taken(map) }
  claim every pair, held in @weak.entries {
    @slots.is_taken(pair.1) and if held is :object(value) { @slots.has(value.handle) }
  }

// The objects that each object refers to.
pub spec fn ScriptHeap.rows(self) -> [[u32]] { @properties.references.rows() }

// Whether these objects together reach another, by properties and entries.
pub spec fn ScriptHeap.reaches_with_entries(self, starts: [u32], object: Int) -> Bool {
  reaches_with_entries(@rows(), @weak.all_object_entries(), starts, object)
}

pub spec fn ScriptHeap.roots_reach_by_edges(self, object: Int) -> Bool {
  any root, _ in @roots { reaches_by_edges(@rows(), root, object) }
}

// Whether an object is still there, and just as it was.
pub spec fn ScriptHeap.has_kept(self, earlier: ScriptHeap, object: Int) -> Bool {
  @slots.is_same(earlier.slots, object)
    and @tokens[object] == earlier.tokens[object]
    and @properties.all()[object] == earlier.properties.all()[object]
}

// The objects that are left are the same kinds of weak things, with the same entries among them.
pub spec fn ScriptHeap.has_kept_weak(self, earlier: ScriptHeap) -> Bool {
  (every object: u32 {
    if @slots.is_taken(object) {
      @weak.targets.get(object) == earlier.weak.targets.get(object)
        and @weak.sizes.has(object) == earlier.weak.sizes.has(object)
    }
  })
    and every pair: (u32, u32) {
      if @slots.is_taken(pair.0) and @slots.is_taken(pair.1) {
        @weak.entries.get(pair) == earlier.weak.entries.get(pair)
      }
    }
}

pub fn ScriptHeap.new() -> ScriptHeap {
  ScriptHeap {
    slots: Slots.new(),
    properties: Properties.new(),
    roots: Map(),
    tokens: [],
    weak: WeakTables.new(),
  }
}

pub fn ScriptHeap.allocate(edit self) -> u32 {
  claim @has_added(old self, result, no_slot) and identical(@weak, old @weak)

  object = @slots.acquire()
  if object == @tokens.size {
    @properties.add_object()
    @tokens.push(no_slot)
  }

  object
}

pub fn ScriptHeap.allocate_wrapper(edit self, token: u32) -> u32 {
  claim @has_added(old self, result, token) and identical(@weak, old @weak)

  wrapper = @allocate()
  @tokens[wrapper] = token
  wrapper
}

pub fn ScriptHeap.allocate_weak_reference(edit self, target: u32) -> u32 {
  claim @has_added(old self, result, no_slot)

  reference = @allocate()
  @weak.add_reference(reference, @slots.handle(target))
  reference
}

pub fn ScriptHeap.allocate_weak_map(edit self) -> u32 {
  claim @has_added(old self, result, no_slot)

  map = @allocate()
  @weak.add_map(map)
  map
}

// There's one new object, with this token and no properties, and the others haven't changed.
pub spec fn ScriptHeap.has_added(self, earlier: ScriptHeap, object: u32, token: u32) -> Bool {
  @slots.follows(earlier.slots)
    and @slots.is_taken(object)
    and not earlier.slots.is_taken(object)
    and object <= earlier.tokens.size
    and @tokens
      == (if object < earlier.tokens.size {
        earlier.tokens.with_item_at(object, token)
      } else {
        earlier.tokens + [token]
      })
    and @properties.all()[object].is_empty()
    and identical(@roots, earlier.roots)
    and every other in 0..earlier.tokens.size { other == object or @has_kept(earlier, other) }
}

pub fn ScriptHeap.token(self, object: u32) -> u32? { present(@tokens[object]) }

// Makes a wrapper stand for another panel.
pub fn ScriptHeap.set_token(edit self, wrapper: u32, token: u32) {
  proved require @slots.is_taken(wrapper)

  @tokens[wrapper] = token
}

pub fn ScriptHeap.set(edit self, object: u32, name: Str, value: Value) {
  proved require @slots.is_taken(object)
    and if value is :object(target) { @slots.has(target.handle) }

  @properties.set(object, name, value)
}

pub fn ScriptHeap.delete(edit self, object: u32, name: Str) -> Bool {
  proved require object < @slots.end()

  @properties.delete(object, name)
}

pub fn ScriptHeap.set_entry(edit self, map: u32, key: u32, take value: Value) {
  proved require @weak.sizes.has(map) and @slots.is_taken(key)
  proved require if value is :object(target) { @slots.has(target.handle) }

  @weak.set(map, key, value)
}

pub fn ScriptHeap.delete_entry(edit self, map: u32, key: u32) -> Bool { @weak.delete(map, key) }

pub fn ScriptHeap.root(edit self, object: u32) {
  proved require @slots.is_taken(object)

  @roots.get_or_insert(object, 0) += 1
}

// Returns false if the object isn't a root.
pub fn ScriptHeap.unroot(edit self, object: u32) -> Bool {
  edit times = @roots.get(object) else return false
  times -= 1
  if times == 0 { @roots.swap_remove(object) }
  true
}

pub fn ScriptHeap.wrappers(self) -> List<u32> {
  claim every object in result { object < @tokens.size and @tokens[object] != no_slot }
  claim every object, token in @tokens {
    token == no_slot or any each in result { each == object }
  }

  claim every token in 0..no_slot {
    result.count(object => @tokens.get(object) is some(each) and each == token)
      == count_in(@tokens, token)
  }

  var wrappers = List<u32>()
  for object, token in @tokens {
    invariant every known in 0..no_slot {
      wrappers.count(done => @tokens.get(done) is some(each) and each == known)
        == count_in(@tokens[..object], known)
    }

    if token != no_slot { wrappers.push(u32(object)) }
  }

  wrappers
}

// Frees every object that can't be reached from a root, or from the objects that are held from
// outside. Returns the tokens of the wrappers that it freed.
pub fn ScriptHeap.trace(edit self, held: [u32]) -> List<u32> {
  claim @slots.only_freed((old self).slots) and identical(@roots, old @roots)
  claim @has_kept_weak(old self)
  claim every object in 0..@slots.end() {
    if (old self).reaches_with_entries(@roots.keys() + held, object) {
      @has_kept(old self, object)
    } else {
      not @slots.is_taken(object)
    }
  }

  claim every token: Int {
    count_in(result, token)
      == if token == no_slot { 0 } else { count_in(old @tokens, token) - count_in(@tokens, token) }
  }

  is_marked = @mark(held)
  @weak.sweep(is_marked)
  var freed_tokens = List<u32>()

  // Going down leaves the lowest slots to be reused first, so that new objects are near each other.
  for object in reverse 0..@slots.end() {
    invariant @properties.is_sound() and @slots.only_freed(old @slots)
    invariant @tokens.size == @slots.end() == @properties.all().size
    invariant every each, properties in @properties.all() {
      if each < object or is_marked[each] {
        @slots.is_same(old @slots, each)
          and @tokens[each] == (old @tokens)[each]
          and properties == (old @properties).all()[each]
      } else {
        not @slots.is_taken(each) and @tokens[each] == no_slot and properties.is_empty()
      }
    }

    invariant every token: Int {
      count_in(freed_tokens, token)
        == if token == no_slot {
          0
        } else {
          count_in(old @tokens, token) - count_in(@tokens, token)
        }
    }

    if is_marked[object] or not @slots.is_used(object) { continue }
    if present(replace(edit @tokens[object], no_slot)) is some(token) { freed_tokens.push(token) }
    @properties.clear(u32(object))
    @slots.free(u32(object))
  }

  freed_tokens
}

// Flags all that the roots and the held objects reach. Each round goes on from the values of the
// entries whose map and key are marked by then.
fn ScriptHeap.mark(self, held: [u32]) -> List<Bool> {
  claim result.size == @slots.end() and every root, _ in @roots { result[root] }
  claim every object, marked in result {
    marked == @reaches_with_entries(@roots.keys() + held, object)
  }

  claim every pair, stored in @weak.entries {
    if result[pair.0] and result[pair.1] and stored is :object(value) { result[value.handle.slot] }
  }

  claim every object, properties in @properties.all() {
    every property in properties {
      if result[object] and property.value is :object(target) { result[target] }
    }
  }

  by_end = EntriesByEnd.new(@weak.object_entries())
  var is_marked = List.filled(@slots.end(), false), next = @roots.keys() + held
  spec entries = @weak.all_object_entries()
  spec starts = next
  proof search_begins(@rows(), entries, starts, is_marked)
  while not next.is_empty() {
    invariant is_searching(@rows(), entries, starts, is_marked, next)
      and is_marked.size == @slots.end()

    spec before = is_marked
    spec from = next
    newest = mark_by_properties(@properties.references, next, edit is_marked)
    next = by_end.next_values(newest, is_marked)
    proof search_goes_on(@rows(), entries, starts, by_end, before, from, is_marked, newest, next)
  }

  proof search_ends(@rows(), entries, starts, is_marked)
  proof reached_is_whole(@rows(), entries, starts)
  proof references_are_properties(@properties)
  is_marked
}

// Marks all that the starts reach by properties, and returns the objects that weren't marked yet.
pub fn mark_by_properties(heap: References, starts: [u32], edit is_marked: [Bool]) -> List<u32> {
  spec rows = heap.rows()

  proved require is_marked.size == rows.size <= no_slot
  claim has_marked(rows, starts, old is_marked, is_marked, result)

  var queue = List<u32>(), next = 0
  for object in starts {
    proof reaches_itself(rows, object)
    if not replace(edit is_marked[object], true) { queue.push(object) }
  }

  // Going breadth first tells which objects are coming, so their cache misses can overlap.
  while next < queue.size {
    invariant is_marking(rows, starts, old is_marked, is_marked, queue) and 0 <= next <= queue.size
    invariant every start in starts { start < is_marked.size and is_marked[start] }

    // The objects before `next` have been followed.
    invariant every at in 0..next { are_marked(rows[queue[at]], is_marked) }

    if queue.get(next + 16) is some(later) { heap.spans.prefetch(later) }
    if queue.get(next + 8) is some(soon) { heap.targets.prefetch(heap.spans[soon].start) }
    spec object = queue[next]
    prove every target in rows[object] {
      target >= rows.size or any_reaches_by_edges(rows, starts, target)
    } by {
      all_reach_on(rows, starts)
    }

    for followed, target in heap.of(queue[next]) {
      invariant are_marked(rows[object][..followed], is_marked)

      if target == no_slot or is_marked[target] { continue }
      is_marked[target] = true
      queue.push(target)
    }

    next += 1
  }

  queue
}

// The queue has the newly marked objects, and the starts reach each of them.
spec fn is_marking(
  rows: [[u32]],
  starts: [u32],
  before: [Bool],
  is_marked: [Bool],
  queue: [u32],
) -> Bool {
  is_marked.size == before.size == rows.size
    and (every object in queue {
      object < rows.size and any_reaches_by_edges(rows, starts, object)
    })
    and every object, marked in is_marked { marked == (before[object] or lists(queue, object)) }
}

spec fn are_marked(targets: [u32], is_marked: [Bool]) -> Bool {
  every target in targets { target >= is_marked.size or is_marked[target] }
}
