// The search that reads a condensed graph, which lists what one start reaches. It's run once for
// each question, so it takes no time for the rest of the graph.

part proofs/one_start

import graph { Graph }
import ../store/weak { Entry }
import ./listing { Listing, is_under, put_under }
import ./rarer_ends { EntriesByRarerEnd }
import ./reach { edges_from, is_flagged, leads_downward, lists, rows_of }
import ./reach_entries {
  are_within, has_values, has_what_is_reached, reached_is_whole, reached_with_entries,
  reaches_with_entries,
}

// What one listing has under the nodes that a search has reached.
type Backlog {
  // The nodes whose entries haven't been looked at.
  ends: List<u32> = [],
  // How many entries there are, with those that have been.
  cost: Int = 0,
}

// The nodes that one start reaches.
//
// It always goes on by the listing that costs least so far, and ends when that has no backlog. So
// it never looks at more entries in any listing than the best one for this start has.
pub fn list_reached(graph: Graph, listed: EntriesByRarerEnd, start: u32) -> List<u32> {
  spec rows = rows_of(graph)
  spec goal = reached_with_entries(rows, listed.all, [start])

  proved require start < rows.size and leads_downward(rows) and are_within(listed.all, rows.size)
  claim every node in result { node < rows.size }
  claim every node in 0..rows.size {
    lists(result, node) == reaches_with_entries(rows, listed.all, [start], node)
  }

  proof reached_is_whole(rows, listed.all, [start])
  var reached = Set<u32>(), next: List<u32> = [start]
  var backlogs = listed.listings.map(_ => Backlog {})

  // For each node, the entries that only wait for it.
  var waiting = Listing()
  loop {
    invariant are_on_the_way(goal, reached, next, waiting) and is_met(reached, next, start)
    invariant every done in reached {
      every target in rows[done] { is_met(reached, next, target) }
    }

    invariant backlogs.size == listed.listings.size and every at, listing in listed.listings {
      has_backlog(reached, next, waiting, listing, backlogs[at].ends)
    }

    if next.pop() is some(node) {
      if not reached.add(node) { continue }
      next.extend(edges_from(graph, node))
      if waiting.get(node) is some(entries) { next.extend(entries.map(entry => entry.value)) }
      add_to_backlogs(edit backlogs, listed.listings, node)
    } else {
      cheapest = backlogs.find_min_by(backlog => backlog.cost) else break
      end = backlogs[cheapest].ends.pop() else break
      entries = listed.listings[cheapest][end]
      follow_or_wait(entries, end, reached, edit next, edit waiting, proof_only(goal))
    }
  }

  order = reached.keys()
  proof has_what_is_reached(
    rows,
    listed.all,
    [start],
    range_list(0, rows.size).map(node => lists(order, node)),
  )
  order
}

fn add_to_backlogs(edit backlogs: [Backlog], listings: [Listing], node: u32) {
  proved require backlogs.size == listings.size
  claim every at, listing in listings {
    backlogs[at].ends == (old backlogs)[at].ends + if listing.has(node) { [node] } else { [] }
  }

  for at, listing in listings {
    entries = listing.get(node) else continue
    backlogs[at].ends.push(node)
    backlogs[at].cost += entries.size
  }
}

// Looks at the entries under an end that has been reached.
fn follow_or_wait(
  entries: [Entry],
  end: u32,
  reached: Set<u32>,
  edit next: List<u32>,
  edit waiting: Listing,
  goal: ProofOnly<List<Bool>>,
) {
  proved require are_on_the_way(goal, reached, next, waiting) and reached.has(end)
  proved require has_values(entries, goal) and are_within(entries, goal.size)
  proved require every entry in entries { entry.map == end or entry.key == end }
  claim are_on_the_way(goal, reached, next, waiting)
    and every node in old next { lists(next, node) }
  claim every entry: Entry {
    if entries.has(entry) or is_in_hand(reached, old next, old waiting, entry) {
      is_in_hand(reached, next, waiting, entry)
    }
  }

  for entry in entries {
    other = if entry.map == end { entry.key } else { entry.map }
    if reached.has(other) { next.push(entry.value) } else { put_under(edit waiting, other, entry) }
  }
}
