// What the proof of `summarize` needs to know of its groups, and of the entries that matter.

part of summary

spec fn Groups.all(self) -> [u32] { @held + @maps + @keys + @values + @wrappers }

spec fn Groups.has_same_sizes(self, other: Groups) -> Bool {
  @held.size == other.held.size
    and @maps.size == other.maps.size
    and @keys.size == other.keys.size
    and @values.size == other.values.size
    and @wrappers.size == other.wrappers.size
}

// The same entries matter if their maps, keys and values are taken for boundary objects.
proof fn ends_add_no_entry(heap: ScriptHeap, chosen: [Entry], boundary: [u32], wider: [u32]) {
  entries = heap.weak.all_object_entries()

  require are_what_matters(heap, chosen, boundary), every object in boundary { wider.has(object) }
  require every object in wider {
    boundary.has(object) or any entry in chosen {
      object == entry.map or object == entry.key or object == entry.value
    }
  }

  claim are_what_matters(heap, chosen, wider)

  what_matters_has_ways_in(heap.rows(), entries, boundary)
  has_what_matters(heap.rows(), entries, wider, what_matters(heap.rows(), entries, boundary))
  has_what_matters(heap.rows(), entries, boundary, what_matters(heap.rows(), entries, wider))
}
