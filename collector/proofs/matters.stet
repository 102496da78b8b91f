// Why a search backward from the boundary finds just the entries that matter.

part of matters

pub spec fn what_matters(rows: [[u32]], entries: [Entry], boundary: [u32]) -> [Bool] {
  claim result.size == rows.size

  range_list(0, rows.size).map(object => matters(rows, entries, boundary, object))
}

// To show that something is true of all that matters, show that it passes back along each step.
pub proof fn has_what_matters(rows: [[u32]], entries: [Entry], boundary: [u32], flags: [Bool]) {
  require has_ways_in(rows, entries, boundary, flags)
  claim every object: Int {
    is_flagged(flags, object) or not matters(rows, entries, boundary, object)
  }
}

pub proof fn what_matters_has_ways_in(rows: [[u32]], entries: [Entry], boundary: [u32]) {
  require are_within(entries, rows.size)
  claim has_ways_in(rows, entries, boundary, what_matters(rows, entries, boundary))
}

spec fn is_step_back(
  rows: [[u32]],
  entries: [Entry],
  is_cached: [Bool],
  from: Int,
  to: Int,
) -> Bool {
  (is_flagged(is_cached, to) and to < rows.size and from != no_slot and lists(rows[to], from))
    or any entry in entries { entry.value == from and (entry.map == to or entry.key == to) }
}

spec fn is_turned_around(
  rows: [[u32]],
  entries: [Entry],
  is_cached: [Bool],
  backward: [[u32]],
) -> Bool {
  backward.size == rows.size and every from in 0..rows.size {
    every to in 0..rows.size {
      has_edge(backward, from, to) == is_step_back(rows, entries, is_cached, from, to)
    }
  }
}

proof fn reached_is_what_matters(
  rows: [[u32]],
  entries: [Entry],
  boundary: [u32],
  is_cached: [Bool],
  backward: [[u32]],
) {
  is_reached = reached_with_entries(backward, [], boundary)

  require is_closed(rows, is_cached), is_turned_around(rows, entries, is_cached, backward)
  require rows.size <= no_slot,
    are_within(entries, rows.size),
    every entry in entries { is_cached[entry.value] }

  claim every entry in entries {
    is_reached[entry.value] == matters(rows, entries, boundary, entry.value)
  }

  what_matters_has_ways_in(rows, entries, boundary)
  has_what_is_reached(backward, [], boundary, what_matters(rows, entries, boundary))

  // The objects that weren't read may matter too, but no value is one or refers to one.
  reached_is_whole(backward, [], boundary)
  has_what_matters(
    rows,
    entries,
    boundary,
    range_list(0, rows.size).map(object => is_reached[object] or not is_cached[object]),
  )
}
