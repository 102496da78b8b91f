// What makes some script objects weak references or weak maps. It's kept apart from the properties,
// so no trace follows it by accident, and other objects pay nothing for it.

import ./slots { Handle }

// What an entry holds.
pub type EntryValue = number(Int) | text(Text) | object(u32)

// An entry that holds an object, as a search sees it. It leads to its value only from both its map
// and its key. The three are slots in the script heap, and nodes in a graph that's made from it.
pub data WeakLink { map: u32, key: u32, value: u32 }

pub type WeakTables {
  // Each weak reference's target. A handle stops working when its object is freed, so a trace has
  // nothing to clear.
  pub readonly targets: Map<u32, Handle>,
  // How many entries each weak map has.
  pub readonly sizes: Map<u32, Size>,
  // By map and key. With one table for all the maps, any of them can reuse the room of another's.
  pub readonly entries: Map<(u32, u32), EntryValue>,
}

pub fn WeakTables.new() -> WeakTables {
  WeakTables { targets: Map(), sizes: Map(), entries: Map() }
}

pub fn WeakTables.add_reference(edit self, reference: u32, target: Handle) {
  @targets[reference] = target
}

pub fn WeakTables.add_map(edit self, map: u32) { @sizes[map] = 0 }

pub fn WeakTables.set(edit self, map: u32, key: u32, take value: EntryValue) {
  if @entries.put((map, key), value) is none { @sizes[map] += 1 }
}

// Returns false if there was no such entry.
pub fn WeakTables.delete(edit self, map: u32, key: u32) -> Bool {
  if @entries.swap_remove((map, key)) is none { return false }
  @sizes[map] -= 1
  true
}

pub fn WeakTables.links(self) -> List<WeakLink> {
  var links = List<WeakLink>()
  for (map, key), held in @entries {
    if held is :object(value) { links.push(WeakLink { map, key, value }) }
  }

  links
}

// Forgets the weak references and maps that aren't marked, and the entries whose map or key isn't.
pub fn WeakTables.sweep(edit self, is_marked: [Bool]) {
  for (map, key) in @entries.keys() {
    if not (is_marked[map] and is_marked[key]) { _ = @delete(map, key) }
  }

  @sizes.retain((map, _) => is_marked[map])
  @targets.retain((reference, _) => is_marked[reference])
}
