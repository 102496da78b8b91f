// The calls on weak references and weak maps.

part of twoheaps

// Weak references

// The target that a weak reference was made for, which may have been freed since.
pub spec fn Heaps.made_for(self, reference: Object) -> Object? {
  if not @has_object(reference) { return none }
  Object { handle: try @script.weak.targets.get(reference.handle.slot) }
}

// Makes a script object that remembers another without keeping it alive. It isn't rooted.
pub fn Heaps.new_weak_reference(edit self, target: Object) -> Object fails Problem {
  claim succeeds == (old self).has_object(target)
  claim if succeeds {
    @is_new(old self, result) and @made_for(result) == target and not @is_weak_map(result)
  }

  @object_at(@script.allocate_weak_reference(@object_slot(target)))
}

// The object that a weak reference was made for, or none once that has been freed.
pub fn Heaps.weak_target(self, reference: Object) -> Object? fails Problem {
  claim succeeds == (@made_for(reference) is not none)
  claim if @made_for(reference) is some(target) {
    succeeds and result == if @has_object(target) { target } else { none }
  }

  handle = @script.weak.targets.get(@object_slot(reference)) else fail :not_weak_reference
  if @script.slots.has(handle) { Object { handle } } else { none }
}

// Weak maps

pub spec fn Heaps.is_weak_map(self, object: Object) -> Bool {
  @has_object(object) and @script.weak.sizes.has(object.handle.slot)
}

// What `get_entry` returns. There's no entry if the map or the key has been freed.
pub spec fn Heaps.entry(self, map: Object, key: Object) -> Value? {
  if not (@has_object(map) and @has_object(key)) { return none }
  @script.weak.entries.get((map.handle.slot, key.handle.slot))
}

// Every entry but this one is as it was.
pub spec fn Heaps.has_other_entries(self, earlier: Heaps, map: Object, key: Object) -> Bool {
  every each_map: Object {
    every each_key: Object {
      (each_map == map and each_key == key)
        or @entry(each_map, each_key) == earlier.entry(each_map, each_key)
    }
  }
}

// Makes a script object that has a value for each of some other objects, its keys. An entry keeps
// neither the map nor its key alive, and keeps its value as long as both of those live. The map
// starts empty, and isn't rooted.
pub fn Heaps.new_weak_map(edit self) -> Object {
  claim @is_new(old self, result) and @is_weak_map(result) and @made_for(result) is none
  claim every key: Object { @entry(result, key) is none }

  @object_at(@script.allocate_weak_map())
}

// Gives a key a value, in place of any that it had in this map.
pub fn Heaps.set_entry(edit self, map: Object, key: Object, value: Value) fails Problem {
  claim succeeds
    == (@is_weak_map(map)
      and @has_object(key)
      and if value is :object(target) { @has_object(target) } else { true })
  claim if succeeds { @entry(map, key) == value }
  claim @has_other_entries(old self, map, key)

  key_slot = @object_slot(key)
  @check_value(value)
  @script.set_entry(@weak_map_slot(map), key_slot, value)
}

pub fn Heaps.get_entry(self, map: Object, key: Object) -> Value? fails Problem {
  claim succeeds == (@is_weak_map(map) and @has_object(key))
  claim if succeeds { result == @entry(map, key) }

  // It never gives something that has been freed.
  claim if succeeds and result is some(:object(value)) { @has_object(value) }

  key_slot = @object_slot(key)
  @script.weak.entries.get((@weak_map_slot(map), key_slot))
}

// Deletes a key's entry, and returns whether the map had one.
pub fn Heaps.delete_entry(edit self, map: Object, key: Object) -> ignorable Bool fails Problem {
  claim succeeds == (@is_weak_map(map) and @has_object(key))
  claim if succeeds { result == ((old self).entry(map, key) is not none) }
  claim @entry(map, key) is none and @has_other_entries(old self, map, key)

  key_slot = @object_slot(key)
  @script.delete_entry(@weak_map_slot(map), key_slot)
}

pub fn Heaps.entry_count(self, map: Object) -> Size fails Problem {
  claim succeeds == @is_weak_map(map)
  claim if succeeds { result == @script.weak.count_entries(map.handle.slot) }

  @script.weak.sizes[@weak_map_slot(map)]
}

// A call looks at its other handles first, since a freed one is the problem to report.
fn Heaps.weak_map_slot(self, map: Object) -> u32 {
  slot = @object_slot(map)
  if not @script.weak.sizes.has(slot) { fail Problem.not_weak_map }
  slot
}
