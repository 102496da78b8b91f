// The search that a collection and a trace use, which flags all that many starts reach together.
// Each round follows edges as far as they go, and the next begins at the values of the entries
// whose map and key have both been reached by then.

part proofs/rounds

import graph { Graph }
import ../store/weak { Entry }
import ./listing { Listing, has_only, is_under, put_under }
import ./reach {
  all_are_reached, any_reaches_by_edges, is_closed, is_flagged, lists, reaches_by_edges, rows_of,
  spreads,
}
import ./reach_entries { has_all, reached_is_whole, reached_with_entries, reaches_with_entries }

// The entries of which each node is the map or the key. With it a search looks at an entry twice
// at most, where going over all of them until nothing changes would take quadratic time.
pub type EntriesByEnd { listing: Listing }

pub spec fn EntriesByEnd.is_of(self, entries: [Entry]) -> Bool {
  has_only(@listing, entries) and every entry in entries {
    is_under(@listing, entry.map, entry) and is_under(@listing, entry.key, entry)
  }
}

pub fn EntriesByEnd.new(entries: [Entry]) -> EntriesByEnd {
  claim result.is_of(entries)

  var by_end = Listing()
  for at, entry in entries {
    invariant every done in entries[..at] {
      is_under(by_end, done.map, done) and is_under(by_end, done.key, done)
    }

    put_under(edit by_end, entry.map, entry)
    put_under(edit by_end, entry.key, entry)
  }

  EntriesByEnd { listing: by_end }
}

// The values that a search goes on to, now that it has reached these nodes.
pub fn EntriesByEnd.next_values(self, newest: [u32], is_reached: [Bool]) -> List<u32> {
  claim @has_next_values(newest, is_reached, result)

  var values = List<u32>()
  if @listing.is_empty() { return values }
  for at, node in newest {
    entries = @listing.get(node) else continue
    for seen, entry in entries {
      invariant @has_next_values(newest[..at], is_reached, values)
      invariant every done in entries[..seen] {
        lists(values, done.value) or not is_open(done, is_reached)
      }

      if is_reached[entry.map] and is_reached[entry.key] { values.push(entry.value) }
    }
  }

  values
}

// Flags the nodes that the starts reach together.
pub fn find_reached(graph: Graph, entries: [Entry], starts: [u32]) -> List<Bool> {
  spec rows = rows_of(graph)

  claim result == reached_with_entries(rows, entries, starts)
  claim every start in starts { start < result.size }

  // The search panics if it meets an edge to a node that isn't there.
  claim every node, row in rows {
    every target in row { target < rows.size or not result[node] }
  }

  by_end = EntriesByEnd.new(entries)
  var is_reached = List.filled(graph.node_count, false), next = copy starts

  // Nothing is flagged yet, so the starts are all that's still to be followed.
  proof search_begins(rows, entries, starts, is_reached)
  while not next.is_empty() {
    // Each round goes on from the values of the entries that the one before has opened.
    invariant is_searching(rows, entries, starts, is_reached, next)

    spec before = is_reached
    spec from = next
    newest = mark_by_edges(graph, next, edit is_reached)
    next = by_end.next_values(newest, is_reached)
    proof search_goes_on(rows, entries, starts, by_end, before, from, is_reached, newest, next)
  }

  proof search_ends(rows, entries, starts, is_reached)
  is_reached
}

// Marks all that the starts reach by edges, and returns the nodes that weren't marked yet.
fn mark_by_edges(graph: Graph, starts: [u32], edit is_marked: [Bool]) -> List<u32> {
  spec rows = rows_of(graph)

  claim has_marked(rows, starts, old is_marked, is_marked, result)
  claim every node in result {
    every target in rows[node] { target < rows.size }
  }

  // allow(slow-guard): the search visits each start anyway
  order = graph.mark_reached(edit is_marked, starts.map(start => Int(start)), (_, _) => true)
  proof all_are_reached(rows, starts, order, order.size)
  order
}
