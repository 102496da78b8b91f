// Simulates a traced script heap beside a counted tree of panels, and collects the dead cycles that
// run between them.
//
// Objects and panels are known by handles, which keep nothing alive. A call that's given a handle
// to something that was freed fails, and a call that fails changes nothing.

pub module

part collection, laws
part proofs/collection, proofs/summary, proofs/twoheaps

import graph { Graph }
import ./collector/join { Kept, find_dead_panels, fit_together, held_by, known_links }
import ./collector/live { Things, is_live_object, is_live_panel }
import ./collector/matters { matters, what_matters_has_ways_in }
import ./collector/reach {
  any_reaches, count_in, has_link, is_closed, is_flagged, leads_downward, lists, reaches,
  reaches_itself, reaches_on, rows_are_edges, rows_of, spreads,
}
import ./collector/weak_links {
  Choice, LinksByRarerEnd, are_within, has_all, has_values, has_what_is_led_to, is_whole, lead_to,
  leads_by_ways, led_to, led_to_is_whole, list_reached,
}
import ./heaps/panels {
  Census, PanelHeap, has_a_holder, held_panels_exist, is_inside, lacking, lacks_newest, replaced,
}
import ./heaps/script { ScriptHeap, Summary }
import ./store/properties { Entry, references_are_properties }
import ./store/slots { Handle, no_slot }
import ./store/weak { EntryValue }

// Refers to a script object. Use it only with the Heaps that it came from.
pub type Object { handle: Handle }

pub Object is Equal

// Refers to a panel. Use it only with the Heaps that it came from.
pub type Panel { handle: Handle }

pub Panel is Equal

// What a property or a weak map's entry holds.
pub type Value = number(Int) | text(Text) | object(Object)

pub table Problem    | message: Str {
  freed_object       | "the script object has been freed"
  freed_panel        | "the panel has been freed"
  not_retained       | "the panel has been released as often as it was retained"
  inside_itself      | "a panel can't be put inside itself"
  not_boundary       | "the script object wasn't a wrapper or a listener when the heap was condensed"
  not_rooted         | "the script object isn't a root"
  not_weak_reference | "the script object isn't a weak reference"
  not_weak_map       | "the script object isn't a weak map"
  no_parent          | "the placeholder has no parent"
  still_held         | "the placeholder is retained, or a panel links to it"
  both_wrapped       | "the placeholder and the gallery both have wrappers"
}

Problem is Shown {
  fn text(self) -> Text { @message }
}

pub type Heaps { script: ScriptHeap, panels: PanelHeap }
  // Each count is explained, and nothing that's held has been freed.
  claim are_joined(@script, @panels) and are_paired(@script, @panels)
  // A wrapper keeps its identity as long as its panel lives.
  claim every pub method {
    every panel: Panel {
      every wrapper: Object {
        if (old self).is_wrapper(panel, wrapper) and @has_panel(panel) {
          @is_wrapper(panel, wrapper)
        }
      }
    }
  }
  // An object, and so a wrapper, keeps its properties as long as it lives. The claims of `set` and
  // `delete` say that they only change the one that they're given.
  claim every pub method except [set, delete] {
    every object: Object {
      if (old self).has_object(object) and @has_object(object) {
        @has_same_properties(old self, object)
      }
    }
  }
  // An object stays the kind that it was made, and a weak reference keeps its one target.
  claim every pub method {
    every object: Object {
      if (old self).has_object(object) and @has_object(object) {
        @is_weak_map(object) == (old self).is_weak_map(object)
          and @made_for(object) == (old self).made_for(object)
      }
    }
  }
  // An entry stays, with the same value, as long as its map and its key both live, and no entry
  // appears by itself. The claims of these two calls say that they only change the one that they're
  // given.
  claim every pub method except [set_entry, delete_entry] {
    every map: Object {
      every key: Object {
        if @has_object(map) and @has_object(key) { @entry(map, key) == (old self).entry(map, key) }
      }
    }
  }
  // No object is freed until the caller asks.
  claim every pub method except [collect, trace_script] {
    every object: Object { @has_object(object) or not (old self).has_object(object) }
  }
  // A root is never freed or forgotten, and only these two calls change how often it's rooted.
  claim every pub method except [root, unroot] {
    every object: Object { @times_rooted(object) == (old self).times_rooted(object) }
  }
  // A retained panel is never freed, and only these three calls change how often it's retained.
  claim every pub method except [new_panel, retain, release] {
    every panel: Panel { @retains(panel) == (old self).retains(panel) }
  }
  // A panel keeps its children, its links and its listeners until it's told otherwise.
  claim every pub method except [append_child, detach, swap_panel] {
    every panel: Panel {
      if @has_panel(panel) { @child_slots(panel) == (old self).child_slots(panel) }
    }
  }
  claim every pub method except [add_link, remove_link] {
    every panel: Panel {
      if @has_panel(panel) { @link_slots(panel) == (old self).link_slots(panel) }
    }
  }
  claim every pub method except [add_listener, remove_listener, swap_panel] {
    every panel: Panel {
      if @has_panel(panel) { @listener_slots(panel) == (old self).listener_slots(panel) }
    }
  }
  // A call that's refused changes nothing.
  claim every pub method {
    if fails { identical(self, old self) }
  }
  // What has been freed never comes back.
  claim every pub method { @script.slots.follows((old self).script.slots) }
  claim every pub method { @panels.slots.follows((old self).panels.slots) }

pub fn Heaps.new() -> Heaps { Heaps { script: ScriptHeap.new(), panels: PanelHeap.new() } }

// Script objects

// Makes an object with no properties. The next trace or collection frees it, unless it has been
// rooted or something refers to it by then.
pub fn Heaps.new_object(edit self) -> Object {
  claim @is_new(old self, result) and @is_plain(result)

  @object_at(@script.allocate())
}

// The object wasn't there before, and has nothing of any that had its slot.
pub spec fn Heaps.is_new(self, earlier: Heaps, object: Object) -> Bool {
  @has_object(object) and not earlier.has_object(object) and every name: Text {
    every value: Value { not @has_property(object, name.bytes, value) }
  }
}

// It's neither a weak map nor a weak reference.
pub spec fn Heaps.is_plain(self, object: Object) -> Bool {
  not @is_weak_map(object) and @made_for(object) is none
}

pub fn Heaps.has_object(self, object: Object) -> Bool { @script.slots.has(object.handle) }

pub fn Heaps.object_count(self) -> Size { @script.slots.used_count }

// How many more times an object has been rooted than unrooted. It's 0 for one that's been freed.
pub spec fn Heaps.times_rooted(self, object: Object) -> Int {
  if @has_object(object) { @script.roots.get(object.handle.slot) else 0 } else { 0 }
}

// Keeps an object alive, as a global or a variable on the script's stack would, until `unroot` has
// been called as many times as this.
pub fn Heaps.root(edit self, object: Object) fails Problem {
  claim succeeds == @has_object(object)
  claim every each: Object {
    @times_rooted(each) == (old self).times_rooted(each) + Int(succeeds and each == object)
  }

  @script.root(@object_slot(object))
}

pub fn Heaps.unroot(edit self, object: Object) fails Problem {
  claim succeeds == ((old self).times_rooted(object) > 0)
  claim every each: Object {
    @times_rooted(each) == (old self).times_rooted(each) - Int(succeeds and each == object)
  }

  if not @script.unroot(@object_slot(object)) { fail Problem.not_rooted }
}

// Whether `get` would return this value.
pub spec fn Heaps.has_property(self, object: Object, name: [u8], value: Value) -> Bool {
  if not @has_object(object) { return false }
  entries = @script.properties.entries()[object.handle.slot]
  match value {
    :number(number) => entries.has(Entry { name, value: :number(number) })
    :text(text) => entries.has(Entry { name, value: :text(text.bytes) })
    :object(target) =>
      @has_object(target) and entries.has(Entry { name, value: :object(target.handle.slot) })
  }
}

pub spec fn Heaps.has_same_properties(self, earlier: Heaps, object: Object) -> Bool {
  every name: Text {
    every value: Value {
      @has_property(object, name.bytes, value) == earlier.has_property(object, name.bytes, value)
    }
  }
}

// Every property but this one is as it was.
pub spec fn Heaps.has_only_changed(self, earlier: Heaps, object: Object, name: Str) -> Bool {
  every each: Object {
    every key: Text {
      every value: Value {
        (each == object and key == name)
          or @has_property(each, key.bytes, value) == earlier.has_property(each, key.bytes, value)
      }
    }
  }
}

pub fn Heaps.set(edit self, object: Object, name: Str, value: Value) fails Problem {
  claim succeeds
    == (@has_object(object) and if value is :object(target) { @has_object(target) } else { true })
  claim if succeeds { @has_property(object, name.bytes, value) }
  claim @has_only_changed(old self, object, name)

  slot = @object_slot(object)
  match value {
    :number(number) => @script.set(slot, name, :number(number))
    :text(text) => @script.set(slot, name, :text(text))
    :object(target) => @script.set(slot, name, :object(@object_slot(target)))
  }
}

pub fn Heaps.get(self, object: Object, name: Str) -> Value? fails Problem {
  claim succeeds == @has_object(object)
  claim every value: Value {
    if succeeds {
      (result == value) == @has_property(object, name.bytes, value)
    }
  }

  match try @script.properties.get(@object_slot(object), name) {
    :number(number) => :number(number)
    :text(text) => :text(text)
    :object(target) => :object(@object_at(target))
  }
}

// Deletes a property, and returns whether the object had it.
pub fn Heaps.delete(edit self, object: Object, name: Str) -> ignorable Bool fails Problem {
  claim succeeds == @has_object(object) and @has_only_changed(old self, object, name)
  claim every value: Value { not @has_property(object, name.bytes, value) }

  @script.delete(@object_slot(object), name)
}

// The names of an object's properties, in no particular order.
pub fn Heaps.property_names(self, object: Object) -> List<Text> fails Problem {
  @script.properties.names(@object_slot(object))
}

// Weak references

// The target that a weak reference was made for, which may have been freed since.
pub spec fn Heaps.made_for(self, reference: Object) -> Object? {
  if not @has_object(reference) { return none }
  Object { handle: try @script.weak.targets.get(reference.handle.slot) }
}

// Makes a script object that remembers another without keeping it alive. It isn't rooted.
pub fn Heaps.new_weak_reference(edit self, target: Object) -> Object fails Problem {
  claim succeeds == (old self).has_object(target)
  claim if succeeds {
    @is_new(old self, result) and @made_for(result) == target and not @is_weak_map(result)
  }

  @object_at(@script.allocate_weak_reference(@object_slot(target)))
}

// The object that a weak reference was made for, or none once that has been freed.
pub fn Heaps.weak_target(self, reference: Object) -> Object? fails Problem {
  claim succeeds == (@made_for(reference) is not none)
  claim if @made_for(reference) is some(target) {
    succeeds and result == if @has_object(target) { target } else { none }
  }

  handle = @script.weak.targets.get(@object_slot(reference)) else fail :not_weak_reference
  if @script.slots.has(handle) { Object { handle } } else { none }
}

// Weak maps

pub spec fn Heaps.is_weak_map(self, object: Object) -> Bool {
  @has_object(object) and @script.weak.sizes.has(object.handle.slot)
}

// What `get_entry` returns. There's no entry if the map or the key has been freed.
pub spec fn Heaps.entry(self, map: Object, key: Object) -> Value? {
  if not (@has_object(map) and @has_object(key)) { return none }
  match try @script.weak.entries.get((map.handle.slot, key.handle.slot)) {
    :number(number) => :number(number)
    :text(text) => :text(text)
    :object(target) => :object(@object_at(target))
  }
}

// Every entry but this one is as it was.
pub spec fn Heaps.has_other_entries(self, earlier: Heaps, map: Object, key: Object) -> Bool {
  every each_map: Object {
    every each_key: Object {
      (each_map == map and each_key == key)
        or @entry(each_map, each_key) == earlier.entry(each_map, each_key)
    }
  }
}

// Makes a script object that has a value for each of some other objects, its keys. An entry keeps
// neither the map nor its key alive, and keeps its value as long as both of those live. The map
// starts empty, and isn't rooted.
pub fn Heaps.new_weak_map(edit self) -> Object {
  claim @is_new(old self, result) and @is_weak_map(result) and @made_for(result) is none
  claim every key: Object { @entry(result, key) is none }

  @object_at(@script.allocate_weak_map())
}

// Gives a key a value, in place of any that it had in this map.
pub fn Heaps.set_entry(edit self, map: Object, key: Object, value: Value) fails Problem {
  claim succeeds
    == (@is_weak_map(map)
      and @has_object(key)
      and if value is :object(target) { @has_object(target) } else { true })
  claim if succeeds { @entry(map, key) == value }
  claim @has_other_entries(old self, map, key)

  key_slot = @object_slot(key)
  held: EntryValue = match value {
    :number(number) => :number(number)
    :text(text) => :text(text)
    :object(target) => :object(@object_slot(target))
  }

  @script.set_entry(@weak_map_slot(map), key_slot, held)
}

pub fn Heaps.get_entry(self, map: Object, key: Object) -> Value? fails Problem {
  claim succeeds == (@is_weak_map(map) and @has_object(key))
  claim if succeeds { result == @entry(map, key) }

  // It never gives something that has been freed.
  claim if succeeds and result is some(:object(value)) { @has_object(value) }

  key_slot = @object_slot(key)
  match try @script.weak.entries.get((@weak_map_slot(map), key_slot)) {
    :number(number) => :number(number)
    :text(text) => :text(text)
    :object(target) => :object(@object_at(target))
  }
}

// Deletes a key's entry, and returns whether the map had one.
pub fn Heaps.delete_entry(edit self, map: Object, key: Object) -> ignorable Bool fails Problem {
  claim succeeds == (@is_weak_map(map) and @has_object(key))
  claim if succeeds { result == ((old self).entry(map, key) is not none) }
  claim @entry(map, key) is none and @has_other_entries(old self, map, key)

  key_slot = @object_slot(key)
  @script.delete_entry(@weak_map_slot(map), key_slot)
}

pub fn Heaps.entry_count(self, map: Object) -> Size fails Problem {
  claim succeeds == @is_weak_map(map)
  claim if succeeds { result == @script.weak.count_entries(map.handle.slot) }

  @script.weak.sizes[@weak_map_slot(map)]
}

// Panels

// Makes a panel that the caller has retained once. Release it once something else holds it.
pub fn Heaps.new_panel(edit self) -> Panel {
  claim not (old self).has_panel(result) and @has_panel(result)
  claim every panel: Panel {
    @retains(panel) == (old self).retains(panel) + Int(panel == result)
  }

  @panel_at(@panels.allocate())
}

// The slots of what `children`, `links` and `listeners` return. A panel that's been freed has none.
pub spec fn Heaps.child_slots(self, panel: Panel) -> [u32] {
  if @has_panel(panel) { @panels.all()[panel.handle.slot].children } else { [] }
}

pub spec fn Heaps.link_slots(self, panel: Panel) -> [u32] {
  if @has_panel(panel) { @panels.all()[panel.handle.slot].links } else { [] }
}

pub spec fn Heaps.listener_slots(self, panel: Panel) -> [u32] {
  if @has_panel(panel) { @panels.all()[panel.handle.slot].listeners } else { [] }
}

// How many more times a panel has been retained than released. It's 0 for one that's been freed.
pub spec fn Heaps.retains(self, panel: Panel) -> Int {
  if @has_panel(panel) { @panels.retains().get(panel.handle.slot) else 0 } else { 0 }
}

// How many references to a panel the collector knows of: its parent's, the links, and its
// wrapper's.
pub spec fn Heaps.known_references(self, panel: Panel) -> Int {
  slot = panel.handle.slot
  has_parent = @panels.all().get(slot) is some(record) and record.parent != no_slot
  Int(has_parent) + @panels.links_to(slot) + count_in(@script.tokens, slot)
}

pub fn Heaps.has_panel(self, panel: Panel) -> Bool { @panels.slots.has(panel.handle) }

pub fn Heaps.panel_count(self) -> Size { @panels.slots.used_count }

// How many references a panel has, of all kinds.
pub fn Heaps.reference_count(self, panel: Panel) -> Size fails Problem {
  claim succeeds == @has_panel(panel)
  claim if succeeds { result == @retains(panel) + @known_references(panel) }

  @panels.count(@panel_slot(panel))
}

// Adds a count that the collector has no link for, as a window or a running animation would.
pub fn Heaps.retain(edit self, panel: Panel) fails Problem {
  claim succeeds == (old self).has_panel(panel)
  claim every each: Panel {
    @retains(each) == (old self).retains(each) + Int(succeeds and each == panel)
  }

  @panels.retain(@panel_slot(panel))
}

// Undoes a `retain`, or the one that `new_panel` makes. A panel is freed as soon as its count is
// zero.
pub fn Heaps.release(edit self, panel: Panel) fails Problem {
  claim succeeds == ((old self).retains(panel) > 0)
  claim every each: Panel {
    @retains(each) == (old self).retains(each) - Int(succeeds and each == panel)
  }

  if not @panels.release(@panel_slot(panel)) { fail :not_retained }
}

// Whether a panel is the top itself, or anywhere inside it.
pub spec fn Heaps.is_within(self, panel: Panel, top: Panel) -> Bool {
  is_inside(@panels.all(), panel.handle.slot, top.handle.slot)
}

// Makes a panel the last child of another, and takes it from the parent that it had. A parent holds
// its children, and they don't hold it.
pub fn Heaps.append_child(edit self, parent: Panel, child: Panel) fails Problem {
  claim succeeds
    == (@has_panel(parent) and @has_panel(child) and not (old self).is_within(parent, child))

  // It never closes a cycle, which a walk up the tree would go round forever.
  claim if succeeds { not @is_within(parent, child) }
  claim every each: Panel { @has_panel(each) == (old self).has_panel(each) }
  claim every each: Panel {
    was = (old self).child_slots(each)
    now = @child_slots(each)
    if succeeds {
      if each == parent {
        now.last() == child.handle.slot
          and lacks_newest(now[..now.size - 1], was, child.handle.slot)
      } else {
        lacks_newest(now, was, child.handle.slot)
      }
    }
  }

  if not @panels.append_child(@panel_slot(parent), @panel_slot(child)) { fail :inside_itself }
}

// Takes a panel from its parent, and returns whether it had one.
pub fn Heaps.detach(edit self, panel: Panel) -> ignorable Bool fails Problem {
  claim succeeds == (old self).has_panel(panel)
  claim if succeeds {
    result == ((old @panels).all()[panel.handle.slot].parent != no_slot)
  }

  claim every each: Panel {
    if succeeds and @has_panel(each) {
      lacks_newest(@child_slots(each), (old self).child_slots(each), panel.handle.slot)
    }
  }

  @panels.detach(@panel_slot(panel))
}

pub fn Heaps.parent(self, panel: Panel) -> Panel? fails Problem {
  claim succeeds == @has_panel(panel)
  claim every each: Panel {
    if succeeds {
      (result == each) == @child_slots(each).has(panel.handle.slot)
    }
  }

  @panel_at(try @panels.parent(@panel_slot(panel)))
}

pub fn Heaps.children(self, panel: Panel) -> List<Panel> fails Problem {
  claim succeeds == @has_panel(panel)
  claim if succeeds { @are_panels(result, @child_slots(panel)) }

  proof held_panels_exist(@panels)
  @panels.children(@panel_slot(panel)).map(child => @panel_at(child))
}

// Makes a panel hold another that needn't be its child, such as its delegate. The collector knows
// of the link.
pub fn Heaps.add_link(edit self, panel: Panel, target: Panel) fails Problem {
  claim succeeds == (@has_panel(panel) and @has_panel(target))
  claim every each: Panel {
    if @has_panel(each) {
      was = (old self).link_slots(each)
      @link_slots(each) == if succeeds and each == panel { was + [target.handle.slot] } else { was }
    }
  }

  @panels.add_link(@panel_slot(panel), @panel_slot(target))
}

// Removes a panel's newest link to the target, and returns whether it had one.
pub fn Heaps.remove_link(edit self, panel: Panel, target: Panel) -> ignorable Bool fails Problem {
  claim succeeds == ((old self).has_panel(panel) and (old self).has_panel(target))
  claim if succeeds {
    result == (old self).link_slots(panel).has(target.handle.slot)
  }

  claim every each: Panel {
    if succeeds and @has_panel(each) {
      was = (old self).link_slots(each)
      now = @link_slots(each)
      if each == panel { lacks_newest(now, was, target.handle.slot) } else { now == was }
    }
  }

  @panels.remove_link(@panel_slot(panel), @panel_slot(target))
}

// The panels that a panel links to, oldest link first.
pub fn Heaps.links(self, panel: Panel) -> List<Panel> fails Problem {
  claim succeeds == @has_panel(panel)
  claim if succeeds { @are_panels(result, @link_slots(panel)) }

  proof held_panels_exist(@panels)
  @panels.links(@panel_slot(panel)).map(target => @panel_at(target))
}

// The boundary

// Makes a panel hold a script object. An object that's added twice is there twice.
pub fn Heaps.add_listener(edit self, panel: Panel, listener: Object) fails Problem {
  claim succeeds == (@has_panel(panel) and @has_object(listener))
  claim every each: Panel {
    if @has_panel(each) {
      was = (old self).listener_slots(each)
      @listener_slots(each)
        == if succeeds and each == panel { was + [listener.handle.slot] } else { was }
    }
  }

  @panels.add_listener(@panel_slot(panel), @object_slot(listener))
}

// Undoes the newest `add_listener` of this object to this panel, and returns whether there was one.
pub fn Heaps.remove_listener(edit self, panel: Panel, listener: Object) -> ignorable Bool
    fails Problem {
  claim succeeds == (@has_panel(panel) and @has_object(listener))
  claim if succeeds {
    result == (old self).listener_slots(panel).has(listener.handle.slot)
  }

  claim every each: Panel {
    if succeeds and @has_panel(each) {
      was = (old self).listener_slots(each)
      now = @listener_slots(each)
      if each == panel { lacks_newest(now, was, listener.handle.slot) } else { now == was }
    }
  }

  @panels.remove_listener(@panel_slot(panel), @object_slot(listener))
}

// A panel's listeners, oldest first.
pub fn Heaps.listeners(self, panel: Panel) -> List<Object> fails Problem {
  claim succeeds == @has_panel(panel)
  claim if succeeds {
    result.map(listener => listener.handle.slot) == @listener_slots(panel)
      and every listener in result { @has_object(listener) }
  }

  @panels.listeners(@panel_slot(panel)).map(listener => @object_at(listener))
}

pub spec fn Heaps.is_wrapper(self, panel: Panel, object: Object) -> Bool {
  @has_panel(panel)
    and @has_object(object)
    and @panels.all()[panel.handle.slot].wrapper == object.handle.slot
}

// The object by which script holds a panel. The first call makes it, and it's then the same object,
// with all its properties, for as long as the panel lives.
pub fn Heaps.wrapper(edit self, panel: Panel) -> Object fails Problem {
  claim succeeds == (old self).has_panel(panel)
  claim if succeeds {
    @is_wrapper(panel, result)
      and ((old self).is_wrapper(panel, result)
        or (@is_new(old self, result) and @is_plain(result)))
      and every known: Object { known == result or not (old self).is_wrapper(panel, known) }
  }

  slot = @panel_slot(panel)
  if @panels.wrapper(slot) is some(known) { return @object_at(known) }
  wrapper = @script.allocate_wrapper(slot)
  @panels.adopt_wrapper(slot, wrapper)
  @object_at(wrapper)
}

// The panel that an object wraps, or none if it isn't a wrapper.
pub fn Heaps.wrapped_panel(self, object: Object) -> Panel? fails Problem {
  claim succeeds == @has_object(object)
  claim every panel: Panel {
    if succeeds { (result == panel) == @is_wrapper(panel, object) }
  }

  @panel_at(try @script.token(@object_slot(object)))
}

// Swapping

pub spec fn Heaps.has_parent(self, panel: Panel) -> Bool {
  @has_panel(panel) and @panels.all()[panel.handle.slot].parent != no_slot
}

pub spec fn Heaps.has_wrapper(self, panel: Panel) -> Bool {
  @has_panel(panel) and @panels.all()[panel.handle.slot].wrapper != no_slot
}

// The first thing that stands in the way of a swap.
pub spec fn Heaps.swap_problem(self, placeholder: Panel, gallery: Panel) -> Problem? {
  if not (@has_panel(placeholder) and @has_panel(gallery)) { return :freed_panel }
  if not @has_parent(placeholder) { return :no_parent }
  if @is_within(placeholder, gallery) { return :inside_itself }
  if @retains(placeholder) > 0 or @panels.is_linked_to(placeholder.handle.slot) {
    return :still_held
  }

  if @has_wrapper(placeholder) and @has_wrapper(gallery) { return :both_wrapped }
  none
}

// Puts the gallery in the placeholder's position, gives it the placeholder's listeners and wrapper,
// and frees the placeholder. The gallery leaves any parent that it had, and keeps all that it
// holds.
pub fn Heaps.swap_panel(edit self, placeholder: Panel, gallery: Panel) fails Problem {
  claim match (old self).swap_problem(placeholder, gallery) {
    some(problem) => fails problem
    none => succeeds and not @has_panel(placeholder)
  }

  // It never closes a cycle, which a walk up the tree would go round forever.
  claim if succeeds {
    parent = (old @panels).all()[placeholder.handle.slot].parent
    not is_inside(@panels.all(), parent, gallery.handle.slot)
  }

  // Whatever in script held the placeholder holds the gallery, since that has the same wrapper. No
  // object is made or freed, and the claims on `Heaps` say that none changes what it holds.
  claim every object: Object {
    if succeeds and (old self).is_wrapper(placeholder, object) { @is_wrapper(gallery, object) }
  }

  claim every object: Object { @has_object(object) == (old self).has_object(object) }

  // No other panel gains a wrapper.
  claim every each: Panel {
    if @has_wrapper(each) {
      (old self).has_wrapper(each) or (each == gallery and (old self).has_wrapper(placeholder))
    }
  }

  // The gallery has left its parent, and is where the placeholder was.
  claim every each: Panel {
    if succeeds and @has_panel(each) {
      listeners = (old self).listener_slots(each)
      moved = (old self).listener_slots(placeholder)
      others = lacking((old self).child_slots(each), gallery.handle.slot)
      @child_slots(each) == replaced(others, placeholder.handle.slot, gallery.handle.slot)
        and @listener_slots(each) == if each == gallery { listeners + moved } else { listeners }
    }
  }

  from = @panel_slot(placeholder)
  to = @panel_slot(gallery)
  if @panels.parent(from) is none { fail :no_parent }
  if @panels.is_within(from, to) { fail :inside_itself }
  if @panels.is_retained_or_linked(from) { fail :still_held }
  if @panels.wrapper(from) is some(wrapper) {
    // A panel has one wrapper, which has to stay the same object as long as the panel lives.
    if @panels.wrapper(to) is not none { fail :both_wrapped }
    @script.set_token(wrapper, to)
  }

  @panels.swap(from, to)
}

// Collecting

// What a collection freed, and the size of the condensed graph that it used.
pub data Collection {
  freed_panels: List<Panel>,
  freed_object_count: Size,
  node_count: Size,
  link_count: Size,
}

// Whether a script root or a retained panel reaches this panel, through either heap or both.
pub spec fn Heaps.reaches_panel(self, panel: Panel) -> Bool {
  @has_panel(panel) and is_live_panel(@script, @panels, panel.handle.slot)
}

pub spec fn Heaps.reaches_object(self, object: Object) -> Bool {
  @has_object(object) and is_live_object(@script, @panels, object.handle.slot)
}

// Frees everything in both heaps that can't be reached from a script root or a retained panel.
pub fn Heaps.collect(edit self) -> ignorable Collection {
  claim every panel: Panel { @has_panel(panel) == (old self).reaches_panel(panel) }
  claim every object: Object { @has_object(object) == (old self).reaches_object(object) }
  claim every panel: Panel {
    result.freed_panels.has(panel) == ((old self).has_panel(panel) and not @has_panel(panel))
  }

  // A panel that's kept has the children, links and listeners that it had.
  claim every panel: Panel {
    if @has_panel(panel) {
      @panels.all()[panel.handle.slot].holds_same((old @panels).all()[panel.handle.slot])
    }
  }

  census = @panels.census()
  summary = @script.summarize(census.holds.targets)
  dead = find_dead(census, summary, proof_only(@script), proof_only(@panels))
  freed_panels = dead.map(panel => @panel_at(panel))
  prove every panel: Panel {
    freed_panels.has(panel) == (@has_panel(panel) and lists(dead, panel.handle.slot))
  }

  objects_before = @object_count()
  panels_before = @panel_count()
  free_dead(edit @script, edit @panels, dead)

  // The claims don't rest on this check, since those of `free_dead` are proved without it.
  if @panel_count() != panels_before - dead.size or freed_panels.any(panel => @has_panel(panel)) {
    panic("the panels that were freed aren't the ones that were found dead")
  }

  Collection {
    freed_panels,
    freed_object_count: objects_before - @object_count(),
    node_count: summary.graph.node_count,
    link_count: summary.graph.targets.size + summary.weak_links.size,
  }
}

// Runs the script heap's own collector. It has to keep whatever any panel holds, so a cycle through
// a panel survives it.
pub fn Heaps.trace_script(edit self) {
  claim every object: Object {
    @has_object(object)
      == ((old self).has_object(object) and is_traced(old @script, old @panels, object.handle.slot))
  }

  trace_held(edit @script, edit @panels)
}

// The condensed graph

// Which boundary objects reached which through the script heap, when it was condensed. A boundary
// object is a wrapper or a listener. No way through a panel or a weak reference counts here, and an
// entry counts for whatever reaches both its map and its key.
pub type Condensed {
  graph: Graph,
  weak_links: LinksByRarerEnd,
  root_node: u32,
  nodes: Map<Object, u32>,
  // For each node, where its objects are in `nodes`.
  members: List<List<Size>>,
}
  claim @root_node < @graph.node_count and leads_downward(rows_of(@graph))
  claim are_within(@weak_links.all, @graph.node_count)
  claim @members.size == @graph.node_count and are_members(@members, @nodes.values())

// Whether an object is the wrapper or a listener of some panel.
pub spec fn Heaps.is_boundary(self, object: Object) -> Bool {
  @has_object(object) and any record in @panels.all() { record.tokens().has(object.handle.slot) }
}

// Whether there's a way from one object to another, by properties, and by the entries whose map and
// key it reaches too.
pub spec fn Heaps.reaches_in_script(self, from: Object, to: Object) -> Bool {
  @script.leads([from.handle.slot], to.handle.slot)
}

pub spec fn Heaps.roots_reach_in_script(self, object: Object) -> Bool {
  @script.leads(@script.roots.keys(), object.handle.slot)
}

// Makes the graph that `collect` would use, and changes nothing.
pub fn Heaps.condense(self) -> Condensed {
  claim every object: Object { result.nodes.has(object) == @is_boundary(object) }
  claim every to, _ in result.nodes {
    result.leads_to(result.root_node, to) == @roots_reach_in_script(to)
      and every from, node in result.nodes {
        result.leads_to(node, to) == @reaches_in_script(from, to)
      }
  }

  held = @panels.held_tokens()
  summary = @script.summarize(held)
  root_node = u32(summary.root_node)
  prove every object in held { @script.slots.is_taken(object) }
  prove every to, object in held {
    lead_to(rows_of(summary.graph), summary.weak_links, [root_node], summary.nodes[to])
      == @script.leads(@script.roots.keys(), object)
  } by {
    roots_lead_alike(@script, summary, held, root_node, to)
  }

  prove every to, object in held {
    every from, start in held {
      lead_to(rows_of(summary.graph), summary.weak_links, [summary.nodes[from]], summary.nodes[to])
        == @script.leads([start], object)
    }
  } by {
    objects_lead_alike(@script, summary, held, from, to)
  }

  var nodes = Map<Object, u32>()
  for at, object in held {
    invariant every known, node in nodes {
      @has_object(known)
        and any i in 0..at { held[i] == known.handle.slot and summary.nodes[i] == node }
    }

    invariant every i in 0..at { nodes.has(@object_at(held[i])) }

    nodes[@object_at(object)] = summary.held_nodes[at]
  }

  members = group_by_node(nodes.values(), summary.graph.node_count)
  weak_links = LinksByRarerEnd.new(summary.weak_links, summary.entries, @script.weak.entries.keys())
  Condensed { weak_links, root_node, graph: take summary.graph, nodes, members }
}

// For each node, the positions where it's in the list.
fn group_by_node(nodes: [u32], node_count: Size) -> List<List<Size>> {
  claim result.size == node_count and are_members(result, nodes)

  var members = List.filled(node_count, List<Size>())
  for at, node in nodes { members[node].push(at) }

  members
}

spec fn are_members(members: [List<Size>], nodes: [u32]) -> Bool {
  (every at, node in nodes { node < members.size and members[node].has(at) })
    and every node, positions in members {
      every at in positions { at < nodes.size and nodes[at] == node }
    }
}

spec fn Condensed.leads_to(self, start: u32, object: Object) -> Bool {
  @nodes.get(object) is some(node) and lead_to(rows_of(@graph), @weak_links.all, [start], node)
}

pub fn Condensed.boundary(self) -> List<Object> { @nodes.keys() }

// The boundary objects that one of them reaches, itself included, in the order of `boundary`.
pub fn Condensed.reached_from(self, object: Object) -> List<Object> fails Problem {
  @objects_reached(@nodes.get(object) else fail :not_boundary)
}

// The boundary objects that the script's roots reach together.
pub fn Condensed.reached_from_roots(self) -> List<Object> { @objects_reached(@root_node) }

// There's a node for the roots, one for each group of boundary objects that all reach each other,
// and one for each junction that several of those share. The map, key and value of an entry that
// matters have nodes as boundary objects do.
pub fn Condensed.node_count(self) -> Size { @graph.node_count }

// An entry counts as one link if it matters, which is when its value is, or reaches by properties,
// a boundary object, or the map or key of an entry that matters.
pub fn Condensed.link_count(self) -> Size { @graph.targets.size + @weak_links.count }

fn Condensed.objects_reached(self, start: u32) -> List<Object> {
  proved require start < @graph.node_count
  claim every object: Object { result.has(object) == @leads_to(start, object) }

  spec nodes = @nodes.values()
  reached = list_reached(@graph, @weak_links, start)
  var positions = List<Size>()
  for done, node in reached {
    invariant every at in positions { at < nodes.size and lists(reached, nodes[at]) }
    invariant every at, each in nodes { positions.has(at) or not lists(reached[..done], each) }

    positions.extend(@members[node])
  }

  positions.sort()
  objects = positions.map(at => @nodes.key_at(at))
  prove every object in objects { @leads_to(start, object) }
  prove every object: Object {
    if @nodes.position(object) is some(at) and @leads_to(start, object) {
      positions.has(at) and objects.has(object)
    }
  }

  objects
}

// Handles

fn Heaps.object_at(self, slot: u32) -> Object { Object { handle: @script.slots.handle(slot) } }

fn Heaps.object_slot(self, object: Object) -> u32 {
  if not @has_object(object) { fail Problem.freed_object }
  object.handle.slot
}

// A call looks at its other handles first, since a freed one is the problem to report.
fn Heaps.weak_map_slot(self, map: Object) -> u32 {
  slot = @object_slot(map)
  if not @script.weak.sizes.has(slot) { fail Problem.not_weak_map }
  slot
}

fn Heaps.panel_at(self, slot: u32) -> Panel { Panel { handle: @panels.slots.handle(slot) } }

// Whether these are the handles of the panels in those slots.
pub spec fn Heaps.are_panels(self, panels: [Panel], slots: [u32]) -> Bool {
  panels.map(panel => panel.handle.slot) == slots and every panel in panels { @has_panel(panel) }
}

fn Heaps.panel_slot(self, panel: Panel) -> u32 {
  if not @has_panel(panel) { fail Problem.freed_panel }
  panel.handle.slot
}
