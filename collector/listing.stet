// Lets a search find the entries at a node, without going through the others.

import ../store/weak { Entry }

// Entries under their ends. An entry's two ends are its map and its key.
pub type Listing = Map<u32, List<Entry>>

pub spec fn is_under(listing: Listing, end: u32, entry: Entry) -> Bool {
  listing.get(end) is some(entries) and entries.has(entry)
}

// Each is one of these entries, and is under one of its own ends.
pub spec fn has_only(listing: Listing, entries: [Entry]) -> Bool {
  every end: u32 {
    every entry: Entry {
      if is_under(listing, end, entry) {
        entries.has(entry) and (end == entry.map or end == entry.key)
      }
    }
  }
}

pub fn put_under(edit listing: Listing, end: u32, entry: Entry) {
  claim every node: u32 {
    every each: Entry {
      is_under(listing, node, each)
        == (is_under(old listing, node, each) or (node == end and each == entry))
    }
  }

  listing.get_or_insert(end, []).push(entry)
}
