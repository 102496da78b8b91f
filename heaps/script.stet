// The script heap, which traces its objects. It takes slots that are known to be in use.

import ../store/properties { Properties, Value }
import ../store/slots { Slots, no_slot }

pub type ScriptHeap {
  pub readonly slots: Slots,
  pub readonly properties: Properties,
  // How many times each root has been rooted.
  roots: Map<u32, Size>,
}

pub fn ScriptHeap.new() -> ScriptHeap {
  ScriptHeap { slots: Slots.new(), properties: Properties.new(), roots: Map() }
}

pub fn ScriptHeap.allocate(edit self) -> u32 {
  object = @slots.acquire()
  if object == @properties.references.spans.size { @properties.add_object() }
  object
}

pub fn ScriptHeap.set(edit self, object: u32, name: Str, value: Value) {
  @properties.set(object, name, value)
}

pub fn ScriptHeap.delete(edit self, object: u32, name: Str) -> Bool {
  @properties.delete(object, name)
}

pub fn ScriptHeap.root(edit self, object: u32) { @roots.get_or_insert(object, 0) += 1 }

// Returns false if the object isn't a root.
pub fn ScriptHeap.unroot(edit self, object: u32) -> Bool {
  edit times = @roots.get(object) else return false
  times -= 1
  if times == 0 { @roots.swap_remove(object) }
  true
}

// Frees every object that no root reaches.
pub fn ScriptHeap.trace(edit self) {
  is_marked = @mark(@roots.keys())

  // Going down leaves the lowest slots to be reused first, so that new objects are near each other.
  for object in reverse 0..@slots.end() {
    if is_marked[object] or not @slots.is_used(object) { continue }
    @properties.clear(u32(object))
    @slots.free(u32(object))
  }
}

fn ScriptHeap.mark(self, starts: [u32]) -> List<Bool> {
  var is_marked = List.filled(@slots.end(), false), unscanned = copy starts
  for object in starts { is_marked[object] = true }
  while unscanned.pop() is some(object) {
    for target in @properties.references.of(object) {
      if target == no_slot or is_marked[target] { continue }
      is_marked[target] = true
      unscanned.push(target)
    }
  }

  is_marked
}
