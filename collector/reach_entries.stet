// What it means to reach something when entries count as well as edges. An entry leads to its value
// once its map and its key have both been reached. Only claims use this, and it judges the searches
// in rounds.stet and one_start.stet.

import ../store/weak { Entry }
import ./reach {
  all_reach_on, any_reaches_by_edges, is_closed, is_flagged, reaches_by_edges, reaches_itself,
  spreads,
}

// Some of a graph's nodes, with a flag for each.
pub spec data Choice { flags: List<Bool> }

// As in a row, a number that isn't a node needs no flag.
pub spec fn has_all(flags: [Bool], nodes: [u32]) -> Bool {
  every node in nodes { node >= flags.size or flags[node] }
}

// The flags include the value of each entry whose map and key are both flagged.
pub spec fn has_values(entries: [Entry], flags: [Bool]) -> Bool {
  every entry in entries {
    if is_flagged(flags, entry.map) and is_flagged(flags, entry.key) and entry.value < flags.size {
      flags[entry.value]
    }
  }
}

// No edge or entry leads out of the flags.
pub spec fn is_whole(rows: [[u32]], entries: [Entry], flags: [Bool]) -> Bool {
  is_closed(rows, flags) and has_values(entries, flags)
}

// Whether the starts together reach a node: no whole choice has them and not it.
pub spec fn reaches_with_entries(rows: [[u32]], entries: [Entry], starts: [u32], to: Int) -> Bool {
  opaque
  every choice: Choice {
    if is_whole(rows, entries, choice.flags) and has_all(choice.flags, starts) {
      is_flagged(choice.flags, to)
    }
  }
}

// Flags all that the starts reach.
pub spec fn reached_with_entries(rows: [[u32]], entries: [Entry], starts: [u32]) -> [Bool] {
  claim result.size == rows.size

  range_list(0, rows.size).map(node => reaches_with_entries(rows, entries, starts, node))
}

pub spec fn are_within(entries: [Entry], size: Int) -> Bool {
  every entry in entries { entry.map < size and entry.key < size and entry.value < size }
}

// To show that something is true of all that's reached, show that edges and entries pass it on.
pub proof fn has_what_is_reached(rows: [[u32]], entries: [Entry], starts: [u32], flags: [Bool]) {
  require is_whole(rows, entries, flags), has_all(flags, starts)
  claim every node: Int {
    is_flagged(flags, node) or not reaches_with_entries(rows, entries, starts, node)
  }
}

pub proof fn reached_is_whole(rows: [[u32]], entries: [Entry], starts: [u32]) {
  claim is_whole(rows, entries, reached_with_entries(rows, entries, starts))
  claim has_all(reached_with_entries(rows, entries, starts), starts)
}

// With no entries, that's just what some start has a way to.
pub proof fn edges_alone_without_entries(rows: [[u32]], starts: [u32], to: Int) {
  require 0 <= to < rows.size, every start in starts { start < rows.size }
  claim reaches_with_entries(rows, [], starts, to) == any_reaches_by_edges(rows, starts, to)

  prove every start in starts {
    reaches_with_entries(rows, [], starts, to) or not reaches_by_edges(rows, start, to)
  } by {
    spreads(rows, start, reached_with_entries(rows, [], starts))
  }

  prove every start in starts { reaches_by_edges(rows, start, start) } by {
    reaches_itself(rows, start)
  }

  all_reach_on(rows, starts)
  has_what_is_reached(
    rows,
    [],
    starts,
    range_list(0, rows.size).map(node => any_reaches_by_edges(rows, starts, node)),
  )
}
