// Chooses the end that each entry is listed under, for the search from one start.
//
// Many small searches may each reach one large map, or one key of many maps, and they mustn't each
// go through all of its entries. An entry needs both its ends, so it's enough to list it under the
// one that's in fewer entries.

import ../heaps/summary { PlacedEntry, by_nodes }
import ../store/weak { Entry, WeakTables }
import ./listing { Listing, has_only, is_under, put_under }

// The ways to count an end's entries. Each prevents a stall that the other two allow. The stalls
// are told here with a shared map, and go just the same for a shared key.
type Counting =
  // All the entries that the object is in. The listeners share a map whose keys they don't reach.
  // It's in more entries than they are, but fewer that matter (`tables` in test/caches.stet).
  | all_of_object
  // Just those that matter. The keys of the shared map are in many caches, and on one cycle, so
  // either other count makes the map look rarer than they are (`caches`, there).
  | mattering_of_object
  // Those that matter at the object's node. The listeners reach a cycle of keys that are in one
  // entry each. Each looks rare by itself, but a search reaches them all at once
  // (`reached_products`).
  | mattering_of_node

// The entries that matter, each under its rarer end. There's a listing for each way of counting
// that comes out differently. Any one of them has every entry, so a search goes by the cheapest.
pub type EntriesByRarerEnd {
  pub readonly listings: List<Listing>,
  pub readonly count: Size,
  pub readonly all: ProofOnly<List<Entry>>,
}
  claim @all.is_empty() or not @listings.is_empty()
  claim every listing in @listings { is_listing(listing, @all) }

pub fn EntriesByRarerEnd.new(entries: [PlacedEntry], weak: WeakTables) -> EntriesByRarerEnd {
  claim result.all == by_nodes(entries)

  var choices = List<List<Bool>>()
  if not entries.is_empty() {
    for counting in Counting.all {
      choices.push_unique(flag_rarer_maps(entries, weak, counting))
    }
  }

  in_graph = entries.map(entry => entry.nodes)
  EntriesByRarerEnd {
    listings: choices.map(is_under_map => list_under_ends(in_graph, is_under_map)),
    count: entries.size,
    all: proof_only(in_graph),
  }
}

// Flags each entry whose map is in fewer entries than its key is.
fn flag_rarer_maps(entries: [PlacedEntry], weak: WeakTables, counting: Counting) -> List<Bool> {
  ends = match counting {
    :all_of_object | :mattering_of_object =>
      entries.map(entry => (entry.objects.map, entry.objects.key))
    :mattering_of_node => entries.map(entry => (entry.nodes.map, entry.nodes.key))
  }

  uses = if counting is :all_of_object { count_uses(weak.entries.keys()) } else { count_uses(ends) }
  ends.map(((map, key)) => uses[map] < uses[key])
}

// How many of the pairs each map or key is in.
fn count_uses(pairs: [(u32, u32)]) -> Map<u32, Int> {
  var uses = Map<u32, Int>()
  for (map, key) in pairs {
    uses.increment(map)
    if key != map { uses.increment(key) }
  }

  uses
}

fn list_under_ends(entries: [Entry], is_under_map: [Bool]) -> Listing {
  claim is_listing(result, entries)

  var listing = Listing()
  for at, entry in entries {
    put_under(edit listing, if is_under_map[at] { entry.map } else { entry.key }, entry)
  }

  listing
}

// It has just these entries, each under at least one of its ends.
pub spec fn is_listing(listing: Listing, entries: [Entry]) -> Bool {
  has_only(listing, entries) and every entry in entries {
    is_under(listing, entry.map, entry) or is_under(listing, entry.key, entry)
  }
}
