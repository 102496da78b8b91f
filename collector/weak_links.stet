// Searches that follow entries too, each of which needs both its map and its key to be reached.

part proofs/weak_links

import graph { Graph }
import ../store/weak { Entry }
import ./reach {
  all_are_reached, any_reaches_by_edges, is_closed, is_flagged, leads_downward, edges_from, lists,
  reaches_by_edges, reaches_itself, all_reach_on, rows_of, spreads,
}

// Some of a graph's nodes, with a flag for each.
pub spec data Choice { flags: List<Bool> }

// As in a row, a number that isn't a node needs no flag.
pub spec fn has_all(flags: [Bool], nodes: [u32]) -> Bool {
  every node in nodes { node >= flags.size or flags[node] }
}

// The flags include the value of each entry whose map and key are both flagged.
pub spec fn has_values(entries: [Entry], flags: [Bool]) -> Bool {
  every entry in entries {
    if is_flagged(flags, entry.map) and is_flagged(flags, entry.key) and entry.value < flags.size {
      flags[entry.value]
    }
  }
}

// No edge or entry leads out of the flags.
pub spec fn is_whole(rows: [[u32]], entries: [Entry], flags: [Bool]) -> Bool {
  is_closed(rows, flags) and has_values(entries, flags)
}

// Whether the starts together reach a node: no whole choice has them and not it.
pub spec fn reaches_with_entries(rows: [[u32]], entries: [Entry], starts: [u32], to: Int) -> Bool {
  opaque
  every choice: Choice {
    if is_whole(rows, entries, choice.flags) and has_all(choice.flags, starts) {
      is_flagged(choice.flags, to)
    }
  }
}

// Flags all that the starts reach.
pub spec fn reached_with_entries(rows: [[u32]], entries: [Entry], starts: [u32]) -> [Bool] {
  claim result.size == rows.size

  range_list(0, rows.size).map(node => reaches_with_entries(rows, entries, starts, node))
}

pub spec fn are_within(entries: [Entry], size: Int) -> Bool {
  every entry in entries { entry.map < size and entry.key < size and entry.value < size }
}

// The entries of which each node is the map or the key. With it a search looks at an entry twice
// at most, where going over all of them until nothing changes would take quadratic time.
pub type EntriesByEnd { entries: Map<u32, List<Entry>> }

pub spec fn EntriesByEnd.is_of(self, entries: [Entry]) -> Bool {
  has_only(@entries, entries) and every entry in entries {
    is_under(@entries, entry.map, entry) and is_under(@entries, entry.key, entry)
  }
}

pub fn EntriesByEnd.new(entries: [Entry]) -> EntriesByEnd {
  claim result.is_of(entries)

  var by_end = Map<u32, List<Entry>>()
  for at, entry in entries {
    invariant every done in entries[..at] {
      is_under(by_end, done.map, done) and is_under(by_end, done.key, done)
    }

    put_under(edit by_end, entry.map, entry)
    put_under(edit by_end, entry.key, entry)
  }

  EntriesByEnd { entries: by_end }
}

fn put_under(edit by_end: Map<u32, List<Entry>>, end: u32, entry: Entry) {
  claim every node: u32 {
    every each: Entry {
      is_under(by_end, node, each)
        == (is_under(old by_end, node, each) or (node == end and each == entry))
    }
  }

  by_end.get_or_insert(end, []).push(entry)
}

// The values that a search goes on to, now that it has reached these nodes.
pub fn EntriesByEnd.next_values(self, newest: [u32], is_reached: [Bool]) -> List<u32> {
  claim @has_next_values(newest, is_reached, result)

  var values = List<u32>()
  if @entries.is_empty() { return values }
  for at, node in newest {
    entries = @entries.get(node) else continue
    for seen, entry in entries {
      invariant @has_next_values(newest[..at], is_reached, values)
      invariant every done in entries[..seen] {
        lists(values, done.value) or not is_open(done, is_reached)
      }

      if is_reached[entry.map] and is_reached[entry.key] { values.push(entry.value) }
    }
  }

  values
}

// Flags the nodes that the starts reach together.
pub fn find_reached(graph: Graph, entries: [Entry], starts: [u32]) -> List<Bool> {
  spec rows = rows_of(graph)

  claim result == reached_with_entries(rows, entries, starts)
  claim every start in starts { start < result.size }

  // The search panics if it meets an edge to a node that isn't there.
  claim every node, row in rows {
    every target in row { target < rows.size or not result[node] }
  }

  by_end = EntriesByEnd.new(entries)
  var is_reached = List.filled(graph.node_count, false), next = copy starts
  proof search_begins(rows, entries, starts, is_reached)
  while not next.is_empty() {
    // Each round goes on from the values of the entries that the one before has opened.
    invariant is_searching(rows, entries, starts, is_reached, next)

    spec before = is_reached
    spec from = next
    newest = mark_by_edges(graph, next, edit is_reached)
    next = by_end.next_values(newest, is_reached)
    proof search_goes_on(rows, entries, starts, by_end, before, from, is_reached, newest, next)
  }

  proof search_ends(rows, entries, starts, is_reached)
  is_reached
}

// Marks all that the starts reach without entries, and returns the nodes that weren't marked
// yet.
fn mark_by_edges(graph: Graph, starts: [u32], edit is_marked: [Bool]) -> List<u32> {
  spec rows = rows_of(graph)

  claim has_marked(rows, starts, old is_marked, is_marked, result)
  claim every node in result {
    every target in rows[node] { target < rows.size }
  }

  // allow(slow-guard): the search visits each start anyway
  order = graph.mark_reached(edit is_marked, starts.map(start => Int(start)), (_, _) => true)
  proof all_are_reached(rows, starts, order, order.size)
  order
}

// Each entry, under just the end that has fewer of them. Many small searches may each reach one
// large map, and they mustn't each go through all of its entries.
//
// No one way of counting suits every search, so there's a listing for each way that differs. Any
// one of them is enough for a search to go by.
pub type EntriesByRarerEnd {
  listings: List<Map<u32, List<Entry>>>,
  pub readonly count: Size,
  pub readonly all: ProofOnly<List<Entry>>,
}
  claim @all.is_empty() or not @listings.is_empty()
  claim every listing in @listings { is_listing(listing, @all) }

// `object_entries` are the same entries between objects, and not nodes. `all_pairs` has the map and
// the key of every entry in the heap, whether it matters or not.
pub fn EntriesByRarerEnd.new(
  entries: [Entry],
  object_entries: [Entry],
  all_pairs: [(u32, u32)],
) -> EntriesByRarerEnd {
  require object_entries.size == entries.size
  claim result.all == entries

  var choices = List<List<Bool>>()
  if not entries.is_empty() {
    // The README's promise is about objects. It has to hold whichever entries are counted, since
    // adding some that don't matter mustn't cause a stall.
    choices.push_unique(flag_rarer_maps(object_entries, all_pairs))
    choices.push_unique(
      flag_rarer_maps(object_entries, object_entries.map(entry => (entry.map, entry.key)))
    )

    // The objects on a cycle may be in few entries each, but a search reaches them all at once.
    choices.push_unique(flag_rarer_maps(entries, entries.map(entry => (entry.map, entry.key))))
  }

  EntriesByRarerEnd {
    listings: choices.map(is_under_map => list_under_ends(entries, is_under_map)),
    count: entries.size,
    all: proof_only(copy entries),
  }
}

// Flags each entry whose map is in fewer of the pairs than its key is.
fn flag_rarer_maps(entries: [Entry], pairs: [(u32, u32)]) -> List<Bool> {
  var uses = Map<u32, Int>()
  for (map, key) in pairs {
    uses.increment(map)
    if key != map { uses.increment(key) }
  }

  entries.map(entry => uses[entry.map] < uses[entry.key])
}

fn list_under_ends(entries: [Entry], is_under_map: [Bool]) -> Map<u32, List<Entry>> {
  claim is_listing(result, entries)

  var by_end = Map<u32, List<Entry>>()
  for at, entry in entries {
    put_under(edit by_end, if is_under_map[at] { entry.map } else { entry.key }, entry)
  }

  by_end
}

// What one listing has under the nodes that a search has reached.
type Backlog {
  // The nodes whose entries haven't been looked at.
  ends: List<u32> = [],
  // How many entries there are, with those that have been.
  cost: Int = 0,
}

// The nodes that one start reaches. Unlike `find_reached`, it takes no time for the others.
//
// It always goes on by the listing that costs least so far, and ends when that has no backlog. So
// it never looks at more entries in any listing than the best one for this start has.
pub fn list_reached(graph: Graph, by_end: EntriesByRarerEnd, start: u32) -> List<u32> {
  spec rows = rows_of(graph)
  spec goal = reached_with_entries(rows, by_end.all, [start])

  proved require start < rows.size and leads_downward(rows) and are_within(by_end.all, rows.size)
  claim every node in result { node < rows.size }
  claim every node in 0..rows.size {
    lists(result, node) == reaches_with_entries(rows, by_end.all, [start], node)
  }

  proof reached_is_whole(rows, by_end.all, [start])
  var reached = Set<u32>(), next: List<u32> = [start]
  var backlogs = by_end.listings.map(_ => Backlog {})

  // For each node, the entries that only wait for it.
  var waiting = Map<u32, List<Entry>>()
  loop {
    invariant are_on_the_way(goal, reached, next, waiting) and is_met(reached, next, start)
    invariant every done in reached {
      every target in rows[done] { is_met(reached, next, target) }
    }

    invariant backlogs.size == by_end.listings.size and every at, listing in by_end.listings {
      has_backlog(reached, next, waiting, listing, backlogs[at].ends)
    }

    if next.pop() is some(node) {
      if not reached.add(node) { continue }
      next.extend(edges_from(graph, node))
      if waiting.get(node) is some(entries) { next.extend(entries.map(entry => entry.value)) }
      add_to_backlogs(edit backlogs, by_end.listings, node)
    } else {
      cheapest = backlogs.find_min_by(backlog => backlog.cost) else break
      end = backlogs[cheapest].ends.pop() else break
      entries = by_end.listings[cheapest][end]
      follow_or_wait(entries, end, reached, edit next, edit waiting, proof_only(goal))
    }
  }

  order = reached.keys()
  proof has_what_is_reached(
    rows,
    by_end.all,
    [start],
    range_list(0, rows.size).map(node => lists(order, node)),
  )
  order
}

fn add_to_backlogs(edit backlogs: [Backlog], listings: [Map<u32, List<Entry>>], node: u32) {
  proved require backlogs.size == listings.size
  claim every at, listing in listings {
    backlogs[at].ends == (old backlogs)[at].ends + if listing.has(node) { [node] } else { [] }
  }

  for at, listing in listings {
    entries = listing.get(node) else continue
    backlogs[at].ends.push(node)
    backlogs[at].cost += entries.size
  }
}

// Looks at the entries under an end that has been reached.
fn follow_or_wait(
  entries: [Entry],
  end: u32,
  reached: Set<u32>,
  edit next: List<u32>,
  edit waiting: Map<u32, List<Entry>>,
  goal: ProofOnly<List<Bool>>,
) {
  proved require are_on_the_way(goal, reached, next, waiting) and reached.has(end)
  proved require has_values(entries, goal) and are_within(entries, goal.size)
  proved require every entry in entries { entry.map == end or entry.key == end }
  claim are_on_the_way(goal, reached, next, waiting)
    and every node in old next { lists(next, node) }
  claim every entry: Entry {
    if entries.has(entry) or is_in_hand(reached, old next, old waiting, entry) {
      is_in_hand(reached, next, waiting, entry)
    }
  }

  for entry in entries {
    other = if entry.map == end { entry.key } else { entry.map }
    if reached.has(other) { next.push(entry.value) } else { put_under(edit waiting, other, entry) }
  }
}
