// Chooses the end that each entry is listed under, for the search from one start.

import ../store/weak { Entry }
import ./listing { Listing, has_only, is_under, put_under }

// Each entry, under just the end that has fewer of them. Many small searches may each reach one
// large map, and they mustn't each go through all of its entries.
//
// No one way of counting suits every search, so there's a listing for each way that differs. Any
// one of them is enough for a search to go by.
pub type EntriesByRarerEnd {
  pub readonly listings: List<Listing>,
  pub readonly count: Size,
  pub readonly all: ProofOnly<List<Entry>>,
}
  claim @all.is_empty() or not @listings.is_empty()
  claim every listing in @listings { is_listing(listing, @all) }

// `object_entries` are the same entries between objects, and not nodes. `all_pairs` has the map and
// the key of every entry in the heap, whether it matters or not.
pub fn EntriesByRarerEnd.new(
  entries: [Entry],
  object_entries: [Entry],
  all_pairs: [(u32, u32)],
) -> EntriesByRarerEnd {
  require object_entries.size == entries.size
  claim result.all == entries

  var choices = List<List<Bool>>()
  if not entries.is_empty() {
    // The README's promise is about objects. It has to hold whichever entries are counted, since
    // adding some that don't matter mustn't cause a stall.
    choices.push_unique(flag_rarer_maps(object_entries, all_pairs))
    choices.push_unique(
      flag_rarer_maps(object_entries, object_entries.map(entry => (entry.map, entry.key)))
    )

    // The objects on a cycle may be in few entries each, but a search reaches them all at once.
    choices.push_unique(flag_rarer_maps(entries, entries.map(entry => (entry.map, entry.key))))
  }

  EntriesByRarerEnd {
    listings: choices.map(is_under_map => list_under_ends(entries, is_under_map)),
    count: entries.size,
    all: proof_only(copy entries),
  }
}

// Flags each entry whose map is in fewer of the pairs than its key is.
fn flag_rarer_maps(entries: [Entry], pairs: [(u32, u32)]) -> List<Bool> {
  var uses = Map<u32, Int>()
  for (map, key) in pairs {
    uses.increment(map)
    if key != map { uses.increment(key) }
  }

  entries.map(entry => uses[entry.map] < uses[entry.key])
}

fn list_under_ends(entries: [Entry], is_under_map: [Bool]) -> Listing {
  claim is_listing(result, entries)

  var by_end = Listing()
  for at, entry in entries {
    put_under(edit by_end, if is_under_map[at] { entry.map } else { entry.key }, entry)
  }

  by_end
}

// It has just these entries, each under at least one of its ends.
pub spec fn is_listing(by_end: Listing, entries: [Entry]) -> Bool {
  has_only(by_end, entries) and every entry in entries {
    is_under(by_end, entry.map, entry) or is_under(by_end, entry.key, entry)
  }
}
