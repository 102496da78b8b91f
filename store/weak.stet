// What makes some script objects weak references or weak maps. It's kept apart from the properties,
// so no trace follows it by accident, and other objects pay nothing for it.

import ../values { Value }
import ./slots { Handle }

// An entry that holds an object, as a search sees it. It leads to its value only from both its map
// and its key. The three are slots in the script heap, and nodes in a graph that's made from it.
pub data Entry { map: u32, key: u32, value: u32 }

pub type WeakTables {
  // Each weak reference's target. A handle stops working when its object is freed, so a trace has
  // nothing to clear.
  pub readonly targets: Map<u32, Handle>,
  // How many entries each weak map has.
  pub readonly sizes: Map<u32, Size>,
  // By map and key. With one table for all the maps, any of them can reuse the room of another's.
  pub readonly entries: Map<(u32, u32), Value>,
}
  claim every pair, _ in @entries { @sizes.has(pair.0) }
  claim every map, size in @sizes { size == @count_entries(map) }

pub spec fn WeakTables.count_entries(self, map: u32) -> Int {
  @entries.keys().count(pair => pair.0 == map)
}

// The same objects are weak maps, and the same are weak references, to the same targets.
pub spec fn WeakTables.has_same_kinds(self, earlier: WeakTables) -> Bool {
  identical(@targets, earlier.targets)
    and every map: u32 { @sizes.has(map) == earlier.sizes.has(map) }
}

// This entry has this value, and nothing else has changed.
pub spec fn WeakTables.has_put(
  self,
  earlier: WeakTables,
  map: u32,
  key: u32,
  value: Value?,
) -> Bool {
  @has_same_kinds(earlier) and every pair: (u32, u32) {
    @entries.get(pair) == if pair == (map, key) { value } else { earlier.entries.get(pair) }
  }
}

// These are the entries that hold objects.
pub spec fn WeakTables.all_object_entries(self) -> [Entry] {
  opaque

  claim every entry in result {
    @entries.get((entry.map, entry.key)) is some(:object(value))
      and value.handle.slot == entry.value
  }

  claim every pair, held in @entries {
    if held is :object(value) {
      result.has(Entry { map: pair.0, key: pair.1, value: value.handle.slot })
    }
  }

  @entries.entry_list().filter_map(each => object_entry(each.key, each.value))
}

pub fn WeakTables.new() -> WeakTables {
  WeakTables { targets: Map(), sizes: Map(), entries: Map() }
}

pub fn WeakTables.add_reference(edit self, reference: u32, target: Handle) {
  @targets[reference] = target
}

pub fn WeakTables.add_map(edit self, map: u32) {
  proved require not @sizes.has(map)

  @sizes[map] = 0
}

pub fn WeakTables.set(edit self, map: u32, key: u32, take value: Value) {
  proved require @sizes.has(map)
  claim @has_put(old self, map, key, old value)

  if @entries.put((map, key), value) is none { @sizes[map] += 1 }
}

// Returns false if there was no such entry.
pub fn WeakTables.delete(edit self, map: u32, key: u32) -> Bool {
  claim @has_put(old self, map, key, none) and result == (old @entries).has((map, key))

  if @entries.swap_remove((map, key)) is none { return false }
  @sizes[map] -= 1
  true
}

pub fn WeakTables.object_entries(self) -> List<Entry> {
  claim result == @all_object_entries()

  @entries.filter_map((pair, held) => object_entry(pair, held))
}

fn object_entry(pair: (u32, u32), held: Value) -> Entry? {
  :object(value) = held else return none
  Entry { map: pair.0, key: pair.1, value: value.handle.slot }
}

// Forgets the weak references and maps that aren't marked, and the entries whose map or key isn't.
pub fn WeakTables.sweep(edit self, is_marked: [Bool]) {
  claim every object: u32 {
    is_kept = is_marked.get(object) == true
    @sizes.has(object) == ((old @sizes).has(object) and is_kept)
      and @targets.get(object) == if is_kept { (old @targets).get(object) } else { none }
  }

  claim every pair: (u32, u32) {
    @entries.get(pair) == if are_marked(pair, is_marked) { (old @entries).get(pair) } else { none }
  }

  pairs = @entries.keys()
  for at, (map, key) in pairs {
    invariant @has_same_kinds(old self)
    invariant every pair: (u32, u32) {
      @entries.get(pair)
        == if are_marked(pair, is_marked) or not pairs[..at].has(pair) {
          (old @entries).get(pair)
        } else {
          none
        }
    }

    if not (is_marked[map] and is_marked[key]) { _ = @delete(map, key) }
  }

  @sizes.retain((map, _) => is_marked[map])
  @targets.retain((reference, _) => is_marked[reference])
}

spec fn are_marked(pair: (u32, u32), is_marked: [Bool]) -> Bool {
  is_marked.get(pair.0) == true and is_marked.get(pair.1) == true
}
