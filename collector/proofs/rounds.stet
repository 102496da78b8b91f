// Why a search in rounds finds just what its starts reach.

part of rounds

spec fn is_open(entry: Entry, flags: [Bool]) -> Bool {
  is_flagged(flags, entry.map) and is_flagged(flags, entry.key)
}

// Each value is that of an open entry, and no open entry at one of these nodes was missed.
pub spec fn EntriesByEnd.has_next_values(self, nodes: [u32], flags: [Bool], values: [u32]) -> Bool {
  (every value in values {
    any end: u32 {
      any entry: Entry {
        is_under(@listing, end, entry) and is_open(entry, flags) and entry.value == value
      }
    }
  })
    and every end in nodes {
      every entry: Entry {
        if is_under(@listing, end, entry) and is_open(entry, flags) { lists(values, entry.value) }
      }
    }
}

// Between rounds, all that's marked or next is within reach, and only what's next is still to be
// followed.
pub spec fn is_searching(
  rows: [[u32]],
  entries: [Entry],
  starts: [u32],
  flags: [Bool],
  next: [u32],
) -> Bool {
  opaque
  is_closed(rows, flags)
    and (every node, flag in flags {
      reaches_with_entries(rows, entries, starts, node) or not flag
    })
    and has_all(reached_with_entries(rows, entries, starts), next)
    and (every start in starts { is_flagged(flags, start) or lists(next, start) })
    and every entry in entries {
      if is_open(entry, flags) { is_flagged(flags, entry.value) or lists(next, entry.value) }
    }
}

// A round has marked its starts, and what they reach by edges. `newest` lists the new marks.
pub spec fn has_marked(
  rows: [[u32]],
  starts: [u32],
  before: [Bool],
  flags: [Bool],
  newest: [u32],
) -> Bool {
  flags.size == before.size == rows.size
    and (every start in starts { is_flagged(flags, start) })
    and (every node, flag in flags { flag == (before[node] or lists(newest, node)) })
    and every node in newest {
      node < rows.size and any_reaches_by_edges(rows, starts, node) and has_all(flags, rows[node])
    }
}

pub proof fn search_begins(rows: [[u32]], entries: [Entry], starts: [u32], flags: [Bool]) {
  require flags.size == rows.size, every flag in flags { not flag }
  claim is_searching(rows, entries, starts, flags, starts)
}

pub proof fn search_goes_on(
  rows: [[u32]],
  entries: [Entry],
  starts: [u32],
  by_end: EntriesByEnd,
  before: [Bool],
  from: [u32],
  flags: [Bool],
  newest: [u32],
  next: [u32],
) {
  require is_searching(rows, entries, starts, before, from), by_end.is_of(entries)
  require has_marked(rows, from, before, flags, newest), by_end.has_next_values(newest, flags, next)
  claim is_searching(rows, entries, starts, flags, next)

  goal = reached_with_entries(rows, entries, starts)
  reached_is_whole(rows, entries, starts)
  prove every start in from {
    every node in newest { goal[node] or not reaches_by_edges(rows, start, node) }
  } by {
    spreads(rows, start, goal)
  }
}

pub proof fn search_ends(rows: [[u32]], entries: [Entry], starts: [u32], flags: [Bool]) {
  require is_searching(rows, entries, starts, flags, [])
  claim flags == reached_with_entries(rows, entries, starts)
}
