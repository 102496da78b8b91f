// Finds the entries that matter to the condensed graph. One does if its value is, or reaches by
// properties, a boundary object, or the map or key of an entry that matters. No other can be on a
// way to a boundary object, so the rest are left to the script heap's own trace.

part proofs/matters

import ../store/properties { References }
import ../store/slots { no_slot }
import ../store/weak { WeakLink }
import ./reach { graph_of, has_link, is_closed, is_flagged, lists, rows_of }
import ./weak_links {
  Choice, are_within, find_reached, has_all, has_what_is_led_to, led_to, led_to_is_whole,
}

// The flags have the boundary, each object that refers to a flagged one, and the map and key of
// each link whose value is flagged.
pub spec fn has_ways_in(rows: [[u32]], links: [WeakLink], boundary: [u32], flags: [Bool]) -> Bool {
  flags.size == rows.size
    and has_all(flags, boundary)
    and (every object, row in rows {
      every target in row { flags[object] or not is_flagged(flags, target) }
    })
    and every link in links {
      if is_flagged(flags, link.value) {
        is_flagged(flags, link.map) and is_flagged(flags, link.key)
      }
    }
}

// Whether an entry with this object as its value matters: no such choice can leave the object out.
pub spec fn matters(rows: [[u32]], links: [WeakLink], boundary: [u32], object: Int) -> Bool {
  opaque
  every choice: Choice {
    if has_ways_in(rows, links, boundary, choice.flags) { is_flagged(choice.flags, object) }
  }
}

// Searches backward from the boundary. `is_cached` flags the values, and all that they reach by
// properties. No other object's references are read, so a small cache in a large heap costs little.
pub fn links_that_matter(
  heap: References,
  links: [WeakLink],
  boundary: [u32],
  is_cached: [Bool],
) -> List<WeakLink> {
  proved require is_closed(heap.rows(), is_cached) and are_within(links, is_cached.size)
  proved require is_cached.size <= no_slot and every link in links { is_cached[link.value] }
  claim every link: WeakLink {
    result.has(link) == (links.has(link) and matters(heap.rows(), links, boundary, link.value))
  }

  backward = graph_of(is_cached.size, steps_back(heap, links, is_cached))
  is_reached = find_reached(backward, [], boundary)
  proof reached_is_what_matters(heap.rows(), links, boundary, is_cached, rows_of(backward))
  links.filter(link => is_reached[link.value])
}

// Pairs each object with the cached ones that refer to it, and each value with its map and its key.
fn steps_back(heap: References, links: [WeakLink], is_cached: [Bool]) -> List<(Int, Int)> {
  spec rows = heap.rows()

  proved require is_cached.size == rows.size
  claim every step: (Int, Int) {
    result.has(step) == is_step_back(rows, links, is_cached, step.0, step.1)
  }

  var steps = List<(Int, Int)>()
  for object, cached in is_cached {
    if not cached { continue }
    for followed, target in heap.of(u32(object)) {
      invariant every step: (Int, Int) {
        steps.has(step)
          == ((step.1 < object and is_step_back(rows, [], is_cached, step.0, step.1))
            or (step.1 == object and step.0 != no_slot and lists(rows[object][..followed], step.0)))
      }

      if target != no_slot { steps.push((target, object)) }
    }
  }

  for link in links {
    steps.push((link.value, link.map))
    steps.push((link.value, link.key))
  }

  steps
}
