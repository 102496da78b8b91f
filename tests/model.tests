// Makes random calls on the package and on the plain version, and compares all that a caller sees.

import random
import twoheaps { Condensed, Heaps, Object, Panel, Problem, Value }
import ./plain { PlainHeaps, PlainObject, PlainPanel }

type Trial {
  rng: random.Rng,
  // How many property names there are. With more than eight, objects get large enough to be
  // indexed.
  name_count: Int,
  // How many of the changes are to weak things.
  weak_share: F64,
  heaps: Heaps = Heaps.new(),
  plain: PlainHeaps = PlainHeaps {},
  // Every handle that was ever returned, freed or not.
  all_objects: List<Object> = [],
  all_panels: List<Panel> = [],
}

test "both heaps behave like one plain graph" (seed: u32) {
  var trial = Trial { rng: random.new(seed), name_count: each(4, 20), weak_share: each(0.0, 0.3) }
  steps_between_collections = trial.rng.between(5, 100)
  for step in 1..=300 {
    trial.change()
    if step % steps_between_collections == 0 { trial.collect() }
  }

  // Once the app has let go of everything, nothing may be left.
  for panel in trial.plain.panels.keys() {
    for _ in 0..replace(edit trial.plain.panels[panel].retains, 0) { trial.heaps.release(panel) }
  }

  for object, expected in trial.plain.objects {
    for _ in 0..expected.roots { trial.heaps.unroot(object) }
  }

  trial.heaps.collect()
  expect trial.heaps.panel_count() == 0 and trial.heaps.object_count() == 0
}

// Few of the swaps above can be made, so these are among panels that only their parents hold.
test "swaps in a tangled tree behave like those in one plain graph" (seed: u32) {
  var trial = Trial { rng: random.new(seed), name_count: 4, weak_share: 0.3 }
  for step in 1..=30 {
    for _ in 0..2 { trial.add_child() }
    for _ in 0..4 { trial.change() }
    trial.swap(trial.any_panel(), trial.any_panel())
    if step % 10 == 0 { trial.collect() } else { trial.compare() }
  }
}

// With few boundary objects among many entries, an entry often matters only by way of others.
test "entries that lead to one another behave like those in one plain graph" (seed: u32) {
  var trial = Trial { rng: random.new(seed), name_count: 4, weak_share: 0.3 }
  for _ in 0..3 {
    trial.add_child()
    for _ in 0..12 { _ = trial.add_weak_map() }
    for _ in 0..trial.rng.below(24) {
      trial.set(trial.any_object(), "{trial.rng.below(4)}", :object(trial.any_object()))
    }

    for _ in 0..trial.rng.below(24) {
      trial.set_entry(trial.any_weak_map(), trial.any_object(), :object(trial.any_object()))
    }

    for _ in 0..10 { trial.change() }
    trial.collect()
  }
}

fn Trial.collect(edit self) {
  @compare()
  @compare_condensed()
  if @rng.chance(0.2) {
    @heaps.trace_script()
    @plain.trace_script()
  } else {
    panels_before = Set.of(@plain.panels.keys())
    objects_before = @plain.objects.size
    condensed = @heaps.condense()
    collection = @heaps.collect()
    expect collection.node_count == condensed.node_count()
    expect collection.link_count == condensed.link_count()
    @plain.collect()
    expect Set.of(collection.freed_panels) == panels_before.difference(Set.of(@plain.panels.keys()))
    expect collection.freed_object_count == objects_before - @plain.objects.size
  }

  @compare()
}

fn Trial.change(edit self) {
  object = @any_object()
  panel = @any_panel()
  if @rng.chance(@weak_share) { return @change_weak(object) }
  if @rng.chance(0.5) { @change_object(object) } else { @change_panel(panel, object) }
}

fn Trial.add_object(edit self, object: Object, wraps: Panel?) -> Object {
  expect not @all_objects.has(object)
  @all_objects.push(object)
  @plain.objects[object] = PlainObject { wraps }
  object
}

fn Trial.add_panel(edit self) -> Panel {
  panel = @heaps.new_panel()
  expect not @all_panels.has(panel)
  @all_panels.push(panel)
  @plain.panels[panel] = PlainPanel {}
  panel
}

fn Trial.any_object(edit self) -> Object {
  @rng.choice(@plain.objects.keys()) else @add_object(@heaps.new_object(), none)
}

fn Trial.any_weak_map(edit self) -> Object { @rng.choice(@plain.weak_maps()) else @add_weak_map() }

fn Trial.any_panel(edit self) -> Panel { @rng.choice(@plain.panels.keys()) else @add_panel() }

// Makes a panel that only its parent holds. It may have a wrapper, a listener and a link.
fn Trial.add_child(edit self) {
  parent = @any_panel()
  child = @add_panel()
  var expected = PlainPanel { retains: 0 }
  if @rng.chance(0.4) { expected.wrapper = @add_object(@heaps.wrapper(child), child) }
  if @rng.chance(0.5) {
    expected.listeners.push(@add_object(@heaps.new_object(), none))
  }

  if @rng.chance(0.3) { expected.links.push(@any_panel()) }
  for listener in expected.listeners { @heaps.add_listener(child, listener) }
  for target in expected.links { @heaps.add_link(child, target) }
  @heaps.append_child(parent, child)
  @heaps.release(child)
  @plain.panels[parent].children.push(child)
  @plain.panels[child] = expected
}

fn Trial.change_object(edit self, object: Object) {
  name = "{@rng.below(@name_count)}"
  other = @rng.choice(@plain.objects.keys()) else object
  match @rng.below(20) {
    0..=4 => _ = @add_object(@heaps.new_object(), none)
    5 => {
      @heaps.root(object)
      @plain.objects[object].roots += 1
    }
    6 | 7 => if @rng.choice(@plain.roots()) is some(root) {
      @heaps.unroot(root)
      @plain.objects[root].roots -= 1
    }
    8 => {
      had = @plain.objects[object].properties.swap_remove(name) is not none
      expect @heaps.delete(object, name) == had
    }
    9 => @set(object, name, :number(@rng.below(100)))
    10 => @set(object, name, :text("{@rng.below(6)}"))
    11 => @fill(object)
    else => @set(object, name, :object(other))
  }
}

// Sets many properties at once, each of which is the only way to a new object or to a number.
fn Trial.fill(edit self, object: Object) {
  for name in 0..@rng.between(1, @name_count) {
    value: Value = if @rng.chance(0.7) {
      :number(name)
    } else {
      :object(@add_object(@heaps.new_object(), none))
    }

    @set(object, "{name}", value)
  }
}

fn Trial.set(edit self, object: Object, name: Str, value: Value) {
  @heaps.set(object, name, value)
  @plain.objects[object].properties[name] = value
}

fn Trial.change_weak(edit self, object: Object) {
  map = @any_weak_map()
  match @rng.below(16) {
    0 => {
      reference = @add_object(@heaps.new_weak_reference(object), none)
      @plain.objects[reference].weak_target = object
    }
    1 => _ = @add_weak_map()
    2 => @set(object, "map", :object(map))
    3 => {
      edit entries = @plain.objects[map].entries else panic("it's a weak map")
      key = @rng.choice(entries.keys()) else object
      expect @heaps.delete_entry(map, key) == (entries.swap_remove(key) is not none)
    }
    4 => @set_entry(map, object, :number(@rng.below(100)))
    5 => @set_entry(map, object, :text("{@rng.below(6)}"))
    6..=8 => @set_entry(map, object, :object(@add_object(@heaps.new_object(), none)))
    9..=11 => @set_entry(map, object, :object(@rng.choice(@plain.boundary()) else object))
    12 => @set_entry(map, object, :object(@add_closed_gallery()))
    else => @set_entry(map, object, :object(@rng.choice(@plain.objects.keys()) else object))
  }
}

fn Trial.add_weak_map(edit self) -> Object {
  map = @add_object(@heaps.new_weak_map(), none)
  @plain.objects[map].entries = Map<Object, Value>()
  map
}

// Makes a panel that only its wrapper holds, and returns the wrapper.
fn Trial.add_closed_gallery(edit self) -> Object {
  panel = @add_panel()
  wrapper = @add_object(@heaps.wrapper(panel), panel)
  @heaps.release(panel)
  @plain.panels[panel] = PlainPanel { retains: 0, wrapper }
  wrapper
}

fn Trial.set_entry(edit self, map: Object, key: Object, value: Value) {
  @heaps.set_entry(map, key, value)
  if edit @plain.objects[map].entries is some(entries) { entries[key] = value }
}

fn Trial.change_panel(edit self, panel: Panel, object: Object) {
  other = @rng.choice(@plain.panels.keys()) else panel
  match @rng.below(26) {
    0..=3 => _ = @add_panel()
    4 => {
      @heaps.retain(panel)
      @plain.panels[panel].retains += 1
    }
    5..=11 => if @plain.panels[panel].retains == 0 {
      expect @heaps.release(panel) fails :not_retained
    } else {
      @heaps.release(panel)
      @plain.panels[panel].retains -= 1
      @plain.free_uncounted()
    }
    12..=14 => if @plain.is_within(panel, other) {
      expect @heaps.append_child(panel, other) fails :inside_itself
    } else {
      @heaps.append_child(panel, other)
      _ = @plain.detach(other)
      @plain.panels[panel].children.push(other)
    }
    15 => {
      expect @heaps.detach(panel) == @plain.detach(panel)
      @plain.free_uncounted()
    }
    16 => {
      @heaps.add_link(panel, other)
      @plain.panels[panel].links.push(other)
    }
    17 => {
      target = @rng.choice(@plain.panels[panel].links) else other
      expect @heaps.remove_link(panel, target)
        == remove_last(edit @plain.panels[panel].links, target)
      @plain.free_uncounted()
    }
    18..=20 => {
      @heaps.add_listener(panel, object)
      @plain.panels[panel].listeners.push(object)
    }
    21 => {
      listener = @rng.choice(@plain.panels[panel].listeners) else object
      had = remove_last(edit @plain.panels[panel].listeners, listener)
      expect @heaps.remove_listener(panel, listener) == had
    }
    22 | 23 => @swap(@rng.choice(@plain.panels[panel].children) else panel, other)
    else => if @plain.panels[panel].wrapper is none {
      wrapper = @add_object(@heaps.wrapper(panel), panel)
      @plain.panels[panel].wrapper = wrapper
    }
  }
}

fn Trial.swap(edit self, placeholder: Panel, gallery: Panel) {
  var problem: Problem? = none
  @heaps.swap_panel(placeholder, gallery) catch refusal { problem = refusal }
  expect problem == @plain.swap_problem(placeholder, gallery)
  if problem is none { @plain.swap(placeholder, gallery) }
}

fn remove_last<T: Equal + Plain>(edit items: List<T>, item: T) -> Bool {
  for at in reverse 0..items.size {
    if items[at] != item { continue }
    items.remove(at)
    return true
  }

  false
}

fn Trial.compare(edit self) {
  expect @heaps.object_count() == @plain.objects.size and @heaps.panel_count() == @plain.panels.size
  expect @all_objects.all(object => @heaps.has_object(object) == @plain.objects.has(object))
  expect @all_panels.all(panel => @heaps.has_panel(panel) == @plain.panels.has(panel))
  for object, expected in @plain.objects {
    expect @heaps.property_names(object).sorted() == expected.properties.keys().sorted()
    for name, value in expected.properties { expect @heaps.get(object, name) == value }
    expect @heaps.wrapped_panel(object) == expected.wraps
    if expected.weak_target is some(target) {
      expect @heaps.weak_target(object) == if @plain.objects.has(target) { target } else { none }
    } else {
      expect @heaps.weak_target(object) fails :not_weak_reference
    }

    if expected.entries is some(entries) {
      expect @heaps.entry_count(object) == entries.size
      for key, _ in @plain.objects { expect @heaps.get_entry(object, key) == entries.get(key) }
    } else {
      expect @heaps.entry_count(object) fails :not_weak_map
    }
  }

  for panel, expected in @plain.panels {
    expect @heaps.reference_count(panel) == @plain.count(panel)
    expect @heaps.parent(panel) == @plain.parent(panel)
    expect @heaps.children(panel) == expected.children and @heaps.links(panel) == expected.links
    expect @heaps.listeners(panel) == expected.listeners
    if expected.wrapper is some(wrapper) { expect @heaps.wrapper(panel) == wrapper }
  }
}

fn Trial.compare_condensed(self) {
  condensed = @heaps.condense()
  boundary = condensed.boundary()
  expect Set.of(boundary) == Set.of(@plain.boundary()) and boundary.size == Set.of(boundary).size
  @check_size(condensed)
  expect condensed.reached_from_roots() == @reached_among(boundary, @plain.roots())
  for object in boundary {
    expect condensed.reached_from(object) == @reached_among(boundary, [object])
  }
}

// Only the entries that matter count toward the graph's limits, and the others add nothing to it.
fn Trial.check_size(self, condensed: Condensed) {
  entries = @plain.entries_that_matter()
  ends = entries.flat_map(((map, key, value)) => [map, key, value])
  kept = Set.of(@plain.boundary() + ends).size
  expect condensed.link_count() <= kept * (kept + 1) / 2 + entries.size

  references =
    @plain.objects.values().sum(object => object.properties.count((_, held) => held is :object(_)))
  expect condensed.link_count() <= references + @plain.roots().size + entries.size

  var bare = copy @heaps
  for (map, key, value) in @plain.object_entries() {
    if not entries.has((map, key, value)) { bare.delete_entry(map, key) }
  }

  without = bare.condense()
  expect condensed.node_count() == without.node_count()
  expect condensed.link_count() == without.link_count()
}

fn Trial.reached_among(self, boundary: [Object], starts: [Object]) -> List<Object> {
  reached = @plain.reached_in_script(starts)
  boundary.filter(object => reached.has(:object(object)))
}
