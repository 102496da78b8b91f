// The plain version: both heaps as one graph that it can see all of. It stores no counts, condenses
// nothing and never reuses anything. It only uses the package's handles as names.

import twoheaps { Object, Panel, Problem, Value }

pub data PlainObject {
  properties: Map<Text, Value> = Map(),
  roots: Int = 0,
  wraps: Panel? = none,
  weak_target: Object? = none,
  // By key, if it's a weak map.
  entries: Map<Object, Value>? = none,
}

pub data PlainPanel {
  retains: Int = 1,
  children: List<Panel> = [],
  links: List<Panel> = [],
  listeners: List<Object> = [],
  wrapper: Object? = none,
}

pub data PlainHeaps {
  objects: Map<Object, PlainObject> = Map(),
  panels: Map<Panel, PlainPanel> = Map(),
}

pub type Thing = object(Object) | panel(Panel)

pub fn PlainHeaps.parent(self, child: Panel) -> Panel? {
  @panels.keys().first_where(panel => @panels[panel].children.has(child))
}

pub fn PlainHeaps.is_within(self, panel: Panel, top: Panel) -> Bool {
  panel == top or (@parent(panel) is some(parent) and @is_within(parent, top))
}

pub fn PlainHeaps.detach(edit self, child: Panel) -> Bool {
  parent = @parent(child) else return false
  @panels[parent].children.retain(each => each != child)
  true
}

pub fn PlainHeaps.swap_problem(self, placeholder: Panel, gallery: Panel) -> Problem? {
  if @parent(placeholder) is none { return :no_parent }
  if @is_within(placeholder, gallery) { return :inside_itself }
  if @panels[placeholder].retains > 0 or @panels.any((_, panel) => panel.links.has(placeholder)) {
    return :still_held
  }

  if [placeholder, gallery].all(panel => @panels[panel].wrapper is not none) {
    return :both_wrapped
  }

  none
}

pub fn PlainHeaps.swap(edit self, placeholder: Panel, gallery: Panel) {
  _ = @detach(gallery)
  parent = @parent(placeholder) else panic("the swap isn't refused")
  for edit child in @panels[parent].children {
    if child == placeholder { child = gallery }
  }

  gone = @panels.swap_remove(placeholder) else panic("the swap isn't refused")
  @panels[gallery].listeners.extend(gone.listeners)
  if gone.wrapper is some(wrapper) {
    @panels[gallery].wrapper = wrapper
    @objects[wrapper].wraps = gallery
  }

  @free_uncounted()
}

pub fn PlainHeaps.count(self, panel: Panel) -> Int {
  var count = @panels[panel].retains + @objects.count((_, object) => object.wraps == panel)
  for _, holder in @panels {
    count += (holder.children + holder.links).count(held => held == panel)
  }

  count
}

pub fn PlainHeaps.free_uncounted(edit self) {
  while @panels.keys().filter(panel => @count(panel) == 0).first() is some(panel) {
    @panels.swap_remove(panel)
  }
}

// The wrappers and the listeners.
pub fn PlainHeaps.boundary(self) -> List<Object> {
  @objects.keys().filter(object => {
    @objects[object].wraps is not none or @panels.any((_, panel) => panel.listeners.has(object))
  })
}

pub fn PlainHeaps.roots(self) -> List<Object> {
  @objects.keys().filter(object => @objects[object].roots > 0)
}

pub fn PlainHeaps.reached_in_script(self, starts: [Object]) -> Set<Thing> {
  @reached(starts.map(object => Thing.object(object)), crosses: false)
}

pub fn PlainHeaps.trace_script(edit self) {
  @keep_objects(@reached_in_script(@roots() + @boundary()))
}

pub fn PlainHeaps.collect(edit self) {
  retained = @panels.keys().filter(panel => @panels[panel].retains > 0)
  starts = @roots().map(object => Thing.object(object)) + retained.map(panel => Thing.panel(panel))
  live = @reached(starts)
  @keep_objects(live)
  @panels.retain((panel, _) => live.has(:panel(panel)))
}

fn PlainHeaps.keep_objects(edit self, live: Set<Thing>) {
  @objects.retain((object, _) => live.has(:object(object)))
  for map in @weak_maps() {
    if edit @objects[map].entries is some(entries) {
      entries.retain((key, _) => live.has(:object(key)))
    }
  }
}

pub fn PlainHeaps.weak_maps(self) -> List<Object> {
  @objects.keys().filter(object => @objects[object].entries is not none)
}

// The map, key and value of each entry that holds an object.
pub fn PlainHeaps.object_entries(self) -> List<(Object, Object, Object)> {
  var found = List<(Object, Object, Object)>()
  for map, object in @objects {
    entries = object.entries else continue
    for key, held in entries {
      if held is :object(value) { found.push((map, key, value)) }
    }
  }

  found
}

// An entry matters if its value is, or reaches by properties, a boundary object, or the map or key
// of an entry that matters. This starts with none, and looks again until it finds no more.
pub fn PlainHeaps.entries_that_matter(self) -> List<(Object, Object, Object)> {
  var found = List<(Object, Object, Object)>()
  loop {
    goals = @boundary() + found.flat_map(((map, key, _)) => [map, key])
    more = @object_entries().filter(((_, _, value)) => {
      reached = @reached_strongly([Thing.object(value)], crosses: false)
      goals.any(goal => reached.has(:object(goal)))
    })

    if more.size == found.size { return found }
    found = more
  }
}

// Starts again with the value of each entry whose map and key were reached, until that adds
// nothing.
fn PlainHeaps.reached(self, starts: [Thing], crosses: Bool = true) -> Set<Thing> {
  reached = @reached_strongly(starts, crosses)
  var more = List<Thing>()
  for (map, key, value) in @object_entries() {
    if reached.has(:object(map)) and reached.has(:object(key)) and not reached.has(:object(value)) {
      more.push(:object(value))
    }
  }

  if more.is_empty() { reached } else { @reached(starts + more, crosses) }
}

fn PlainHeaps.reached_strongly(self, starts: [Thing], crosses: Bool) -> Set<Thing> {
  var reached = Set<Thing>(), waiting = copy starts
  while waiting.pop() is some(thing) {
    if reached.has(thing) { continue }
    reached.add(thing)
    match thing {
      :object(object) => {
        for _, value in @objects[object].properties {
          if value is :object(target) { waiting.push(:object(target)) }
        }

        if crosses and @objects[object].wraps is some(panel) { waiting.push(:panel(panel)) }
      }
      :panel(panel) => {
        holder = @panels[panel]
        for held in holder.children + holder.links { waiting.push(:panel(held)) }
        for listener in holder.listeners { waiting.push(:object(listener)) }
        if holder.wrapper is some(wrapper) { waiting.push(:object(wrapper)) }
      }
    }
  }

  reached
}
