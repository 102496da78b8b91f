// Searches that follow weak links too, each of which needs both its map and its key to be reached.

import graph { Graph }
import ../store/weak { WeakLink }

// The weak links of which each node is the map or the key. With it a search looks at a link twice
// at most, where going over all of them until nothing changes would take quadratic time.
pub type LinksByEnd { links: Map<u32, List<WeakLink>> }

pub fn LinksByEnd.new(links: [WeakLink]) -> LinksByEnd {
  var by_end = Map<u32, List<WeakLink>>()
  for link in links {
    by_end.get_or_insert(link.map, []).push(link)
    by_end.get_or_insert(link.key, []).push(link)
  }

  LinksByEnd { links: by_end }
}

// The values that a search goes on to, now that it has reached these nodes.
pub fn LinksByEnd.next_values(self, newest: [u32], is_reached: [Bool]) -> List<u32> {
  var values = List<u32>()
  if @links.is_empty() { return values }
  for node in newest {
    links = @links.get(node) else continue
    for link in links {
      if is_reached[link.map] and is_reached[link.key] { values.push(link.value) }
    }
  }

  values
}

// Flags the nodes that the starts reach together.
pub fn find_reached(graph: Graph, links: [WeakLink], starts: [Int]) -> List<Bool> {
  by_end = LinksByEnd.new(links)
  var is_reached = List.filled(graph.node_count, false), next = copy starts
  while not next.is_empty() {
    // allow(slow-guard): the search visits each start anyway
    newest = graph.mark_reached(edit is_reached, next, (_, _) => true)
    next = by_end.next_values(newest, is_reached).map(value => Int(value))
  }

  is_reached
}
