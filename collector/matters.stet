// Finds the entries that matter to the condensed graph. One does if its value is, or reaches by
// properties, a boundary object, or the map or key of an entry that matters. No other can be on a
// way to a boundary object, so the rest are left to the script heap's own trace.

part proofs/matters

import ../store/properties { References }
import ../store/slots { no_slot }
import ../store/weak { Entry }
import ./reach { graph_of, has_edge, is_closed, is_flagged, lists, rows_of }
import ./reach_entries {
  Choice, are_within, has_all, has_what_is_reached, reached_is_whole, reached_with_entries,
}
import ./rounds { find_reached }

// The flags have the boundary, each object that refers to a flagged one, and the map and key of
// each entry whose value is flagged.
pub spec fn has_ways_in(rows: [[u32]], entries: [Entry], boundary: [u32], flags: [Bool]) -> Bool {
  flags.size == rows.size
    and has_all(flags, boundary)
    and (every object, row in rows {
      every target in row { flags[object] or not is_flagged(flags, target) }
    })
    and every entry in entries {
      if is_flagged(flags, entry.value) {
        is_flagged(flags, entry.map) and is_flagged(flags, entry.key)
      }
    }
}

// Whether an entry with this object as its value matters: no such choice can leave the object out.
pub spec fn matters(rows: [[u32]], entries: [Entry], boundary: [u32], object: Int) -> Bool {
  opaque
  every choice: Choice {
    if has_ways_in(rows, entries, boundary, choice.flags) { is_flagged(choice.flags, object) }
  }
}

// Searches backward from the boundary. `is_cached` flags the values, and all that they reach by
// properties. No other object's references are read, so a small cache in a large heap costs little.
pub fn keep_what_matters(
  heap: References,
  entries: [Entry],
  boundary: [u32],
  is_cached: [Bool],
) -> List<Entry> {
  proved require is_closed(heap.rows(), is_cached) and are_within(entries, is_cached.size)
  proved require is_cached.size <= no_slot and every entry in entries { is_cached[entry.value] }
  claim every entry: Entry {
    result.has(entry)
      == (entries.has(entry) and matters(heap.rows(), entries, boundary, entry.value))
  }

  backward = graph_of(is_cached.size, steps_back(heap, entries, is_cached))
  is_reached = find_reached(backward, [], boundary)
  proof reached_is_what_matters(heap.rows(), entries, boundary, is_cached, rows_of(backward))
  entries.filter(entry => is_reached[entry.value])
}

// Pairs each object with the cached ones that refer to it, and each value with its map and its key.
fn steps_back(heap: References, entries: [Entry], is_cached: [Bool]) -> List<(Int, Int)> {
  spec rows = heap.rows()

  proved require is_cached.size == rows.size
  claim every step: (Int, Int) {
    result.has(step) == is_step_back(rows, entries, is_cached, step.0, step.1)
  }

  var steps = List<(Int, Int)>()
  for object, cached in is_cached {
    if not cached { continue }
    for followed, target in heap.of(u32(object)) {
      invariant every step: (Int, Int) {
        steps.has(step)
          == ((step.1 < object and is_step_back(rows, [], is_cached, step.0, step.1))
            or (step.1 == object and step.0 != no_slot and lists(rows[object][..followed], step.0)))
      }

      if target != no_slot { steps.push((target, object)) }
    }
  }

  for entry in entries {
    steps.push((entry.value, entry.map))
    steps.push((entry.value, entry.key))
  }

  steps
}
