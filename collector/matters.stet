// Finds the entries that matter to the condensed graph. One does if its value is, or reaches by
// properties, a boundary object, or the map or key of an entry that matters. No other can be on a
// way to a boundary object, so the rest are left to the script heap's own trace.

import graph { Graph }
import ../store/properties { References }
import ../store/slots { no_slot }
import ../store/weak { WeakLink }
import ./weak_links { find_reached }

// Searches backward from the boundary. `is_cached` flags the values, and all that they reach by
// properties. No other object's references are read, so a small cache in a large heap costs little.
pub fn links_that_matter(
  heap: References,
  links: [WeakLink],
  boundary: [u32],
  is_cached: [Bool],
) -> List<WeakLink> {
  is_reached = find_reached(turn_around(heap, links, is_cached), [], boundary)
  links.filter(link => is_reached[link.value])
}

// Links each object to the cached ones that refer to it, and each value to its map and its key.
fn turn_around(heap: References, links: [WeakLink], is_cached: [Bool]) -> Graph {
  var edges = List<(Int, Int)>()
  for object, cached in is_cached {
    if not cached { continue }
    for target in heap.of(u32(object)) {
      if target != no_slot { edges.push((target, object)) }
    }
  }

  for link in links {
    edges.push((link.value, link.map))
    edges.push((link.value, link.key))
  }

  Graph.from_edges(is_cached.size, edges) else panic("the script heap has too many references")
}
