// The calls on script objects, their roots and their properties.

part of twoheaps

// Makes an object with no properties. The next trace or collection frees it, unless it has been
// rooted or something refers to it by then.
pub fn Heaps.new_object(edit self) -> Object {
  claim @is_new(old self, result) and @is_plain(result)

  @object_at(@script.allocate())
}

// The object wasn't there before, and has nothing of any that had its slot.
pub spec fn Heaps.is_new(self, earlier: Heaps, object: Object) -> Bool {
  @has_object(object) and not earlier.has_object(object) and every name: Text {
    every value: Value { not @has_property(object, name.bytes, value) }
  }
}

// It's neither a weak map nor a weak reference.
pub spec fn Heaps.is_plain(self, object: Object) -> Bool {
  not @is_weak_map(object) and @made_for(object) is none
}

pub fn Heaps.has_object(self, object: Object) -> Bool { @script.slots.has(object.handle) }

pub fn Heaps.object_count(self) -> Size { @script.slots.used_count }

// How many more times an object has been rooted than unrooted. It's 0 for one that's been freed.
pub spec fn Heaps.times_rooted(self, object: Object) -> Int {
  if @has_object(object) { @script.roots.get(object.handle.slot) else 0 } else { 0 }
}

// Keeps an object alive, as a global or a variable on the script's stack would, until `unroot` has
// been called as many times as this.
pub fn Heaps.root(edit self, object: Object) fails Problem {
  claim succeeds == @has_object(object)
  claim every each: Object {
    @times_rooted(each) == (old self).times_rooted(each) + Int(succeeds and each == object)
  }

  @script.root(@object_slot(object))
}

pub fn Heaps.unroot(edit self, object: Object) fails Problem {
  claim succeeds == ((old self).times_rooted(object) > 0)
  claim every each: Object {
    @times_rooted(each) == (old self).times_rooted(each) - Int(succeeds and each == object)
  }

  if not @script.unroot(@object_slot(object)) { fail Problem.not_rooted }
}

// Whether `get` would return this value.
pub spec fn Heaps.has_property(self, object: Object, name: [u8], value: Value) -> Bool {
  if not @has_object(object) { return false }
  properties = @script.properties.all()[object.handle.slot]
  match value {
    :number(number) => properties.has(Property { name, value: :number(number) })
    :text(text) => properties.has(Property { name, value: :text(text.bytes) })
    :object(target) =>
      @has_object(target) and properties.has(Property { name, value: :object(target.handle.slot) })
  }
}

pub spec fn Heaps.has_same_properties(self, earlier: Heaps, object: Object) -> Bool {
  every name: Text {
    every value: Value {
      @has_property(object, name.bytes, value) == earlier.has_property(object, name.bytes, value)
    }
  }
}

// Every property but this one is as it was.
pub spec fn Heaps.has_only_changed(self, earlier: Heaps, object: Object, name: Str) -> Bool {
  every each: Object {
    every key: Text {
      every value: Value {
        (each == object and key == name)
          or @has_property(each, key.bytes, value) == earlier.has_property(each, key.bytes, value)
      }
    }
  }
}

pub fn Heaps.set(edit self, object: Object, name: Str, value: Value) fails Problem {
  claim succeeds
    == (@has_object(object) and if value is :object(target) { @has_object(target) } else { true })
  claim if succeeds { @has_property(object, name.bytes, value) }
  claim @has_only_changed(old self, object, name)

  @check_value(value)
  @script.set(@object_slot(object), name, value)
}

pub fn Heaps.get(self, object: Object, name: Str) -> Value? fails Problem {
  claim succeeds == @has_object(object)
  claim every value: Value {
    if succeeds {
      (result == value) == @has_property(object, name.bytes, value)
    }
  }

  @script.properties.get(@object_slot(object), name, @script.slots)
}

// Deletes a property, and returns whether the object had it.
pub fn Heaps.delete(edit self, object: Object, name: Str) -> ignorable Bool fails Problem {
  claim succeeds == @has_object(object) and @has_only_changed(old self, object, name)
  claim every value: Value { not @has_property(object, name.bytes, value) }

  @script.delete(@object_slot(object), name)
}

// The names of an object's properties, in no particular order.
pub fn Heaps.property_names(self, object: Object) -> List<Text> fails Problem {
  @script.properties.names(@object_slot(object))
}
