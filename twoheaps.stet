// Simulates a traced script heap beside a counted tree of panels, and collects the dead cycles that
// run between them.
//
// Objects and panels are known by handles, which keep nothing alive. A call that's given a handle
// to something that was freed fails, and a call that fails changes nothing.

pub module

import ./heaps/script { ScriptHeap }
import ./store/slots { Handle }

// Refers to a script object. Use it only with the Heaps that it came from.
pub type Object { handle: Handle }

pub Object is Equal

// What a property holds.
pub type Value = number(Int) | text(Text) | object(Object)

pub table Problem | message: Str {
  freed_object    | "the script object has been freed"
  not_rooted      | "the script object isn't a root"
}

Problem is Shown {
  fn text(self) -> Text { @message }
}

pub type Heaps { script: ScriptHeap }

pub fn Heaps.new() -> Heaps { Heaps { script: ScriptHeap.new() } }

// Script objects

// Makes an object with no properties. The next trace or collection frees it, unless it has been
// rooted or something refers to it by then.
pub fn Heaps.new_object(edit self) -> Object { @object_at(@script.allocate()) }

pub fn Heaps.has_object(self, object: Object) -> Bool { @script.slots.has(object.handle) }

pub fn Heaps.object_count(self) -> Size { @script.slots.used_count }

// Keeps an object alive, as a global or a variable on the script's stack would, until `unroot` has
// been called as many times as this.
pub fn Heaps.root(edit self, object: Object) fails Problem { @script.root(@object_slot(object)) }

pub fn Heaps.unroot(edit self, object: Object) fails Problem {
  if not @script.unroot(@object_slot(object)) { fail Problem.not_rooted }
}

pub fn Heaps.set(edit self, object: Object, name: Str, value: Value) fails Problem {
  slot = @object_slot(object)
  match value {
    :number(number) => @script.set(slot, name, :number(number))
    :text(text) => @script.set(slot, name, :text(text))
    :object(target) => @script.set(slot, name, :object(@object_slot(target)))
  }
}

pub fn Heaps.get(self, object: Object, name: Str) -> Value? fails Problem {
  match try @script.properties.get(@object_slot(object), name) {
    :number(number) => :number(number)
    :text(text) => :text(text)
    :object(target) => :object(@object_at(target))
  }
}

// Deletes a property, and returns whether the object had it.
pub fn Heaps.delete(edit self, object: Object, name: Str) -> ignorable Bool fails Problem {
  @script.delete(@object_slot(object), name)
}

// The names of an object's properties, in no particular order.
pub fn Heaps.property_names(self, object: Object) -> List<Text> fails Problem {
  @script.properties.names(@object_slot(object))
}

// Collecting

// Runs the script heap's own collector.
pub fn Heaps.trace_script(edit self) { @script.trace() }

fn Heaps.object_at(self, slot: u32) -> Object { Object { handle: @script.slots.handle(slot) } }

fn Heaps.object_slot(self, object: Object) -> u32 {
  if not @has_object(object) { fail Problem.freed_object }
  object.handle.slot
}
