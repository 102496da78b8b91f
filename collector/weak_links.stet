// Searches that follow weak links too, each of which needs both its map and its key to be reached.

import graph { Graph }
import ../store/weak { WeakLink }
import ./reach { links_from }

// The weak links of which each node is the map or the key. With it a search looks at a link twice
// at most, where going over all of them until nothing changes would take quadratic time.
pub type LinksByEnd { links: Map<u32, List<WeakLink>> }

pub fn LinksByEnd.new(links: [WeakLink]) -> LinksByEnd {
  var by_end = Map<u32, List<WeakLink>>()
  for link in links {
    by_end.get_or_insert(link.map, []).push(link)
    by_end.get_or_insert(link.key, []).push(link)
  }

  LinksByEnd { links: by_end }
}

// The values that a search goes on to, now that it has reached these nodes.
pub fn LinksByEnd.next_values(self, newest: [u32], is_reached: [Bool]) -> List<u32> {
  var values = List<u32>()
  if @links.is_empty() { return values }
  for node in newest {
    links = @links.get(node) else continue
    for link in links {
      if is_reached[link.map] and is_reached[link.key] { values.push(link.value) }
    }
  }

  values
}

// Flags the nodes that the starts reach together.
pub fn find_reached(graph: Graph, links: [WeakLink], starts: [Int]) -> List<Bool> {
  by_end = LinksByEnd.new(links)
  var is_reached = List.filled(graph.node_count, false), next = copy starts
  while not next.is_empty() {
    // allow(slow-guard): the search visits each start anyway
    newest = graph.mark_reached(edit is_reached, next, (_, _) => true)
    next = by_end.next_values(newest, is_reached).map(value => Int(value))
  }

  is_reached
}

// Each weak link, under just the end that has fewer of them. Many small searches may each reach one
// large map, and they mustn't each go through all of its entries.
pub type LinksByRarerEnd { links: Map<u32, List<WeakLink>>, pub readonly count: Size }

pub fn LinksByRarerEnd.new(links: [WeakLink]) -> LinksByRarerEnd {
  var uses = Map<u32, Int>(), by_end = Map<u32, List<WeakLink>>()
  for link in links {
    uses.increment(link.map)
    uses.increment(link.key)
  }

  for link in links {
    end = if uses[link.map] < uses[link.key] { link.map } else { link.key }
    by_end.get_or_insert(end, []).push(link)
  }

  LinksByRarerEnd { links: by_end, count: links.size }
}

// The nodes that one start reaches. Unlike `find_reached`, it takes no time for the others.
pub fn list_reached(graph: Graph, by_end: LinksByRarerEnd, start: Size) -> List<u32> {
  var reached = Set<u32>(), next: List<u32> = [u32(start)]

  // For each node, the values of the links that only wait for it.
  var waiting = Map<u32, List<u32>>()
  while next.pop() is some(node) {
    if not reached.add(node) { continue }
    next.extend(links_from(graph, node))
    if waiting.get(node) is some(values) { next.extend(values) }
    links = by_end.links.get(node) else continue
    for link in links {
      other = if link.map == node { link.key } else { link.map }
      if reached.has(other) {
        next.push(link.value)
      } else {
        waiting.get_or_insert(other, []).push(link.value)
      }
    }
  }

  reached.keys()
}
