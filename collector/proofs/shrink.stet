// Why shrinking changes nothing that a boundary object or the roots reach.
//
// Both ways of shrinking make a contraction. They keep some nodes, and connect each of those to the
// kept nodes that it reached through dropped ones alone.

part of shrink

// Whether an edge to `from` ends up at the kept node `to`, by way of dropped nodes alone.
spec fn ends_at(rows: [[u32]], is_kept: [Bool], from: Int, to: Int) -> Bool {
  claim if result { 0 <= to <= from and to < is_kept.size and is_kept[to] }
  decreases from

  if not (0 <= from < min(rows.size, is_kept.size)) { return false }
  if is_kept[from] { return from == to }
  any target in rows[from] { target < from and ends_at(rows, is_kept, target, to) }
}

spec fn is_next(rows: [[u32]], is_kept: [Bool], from: Int, to: Int) -> Bool {
  0 <= from < rows.size and any target in rows[from] { ends_at(rows, is_kept, target, to) }
}

// `kept` lists the kept nodes below `end` in order, and `renumbered` has their places in it.
spec fn is_numbering(is_kept: [Bool], end: Int, kept: [u32], renumbered: [u32]) -> Bool {
  0 <= end <= is_kept.size == renumbered.size
    and kept.size <= end
    and (every at, node in kept { node < end and is_kept[node] and renumbered[node] == at })
    and (every node in 0..end {
      if is_kept[node] {
        renumbered[node] < kept.size and kept[renumbered[node]] == node
      }
    })
    and every later in 0..kept.size {
      every at in 0..later { kept[at] < kept[later] }
    }
}

// The row of `from` has the new numbers, below `end`, of the kept nodes that are next after it.
spec fn is_row(
  rows: [[u32]],
  is_kept: [Bool],
  kept: [u32],
  from: Int,
  row: [u32],
  end: Int,
) -> Bool {
  end <= kept.size
    and (every at in row { at < end and is_next(rows, is_kept, from, kept[at]) })
    and every at in 0..end {
      if is_next(rows, is_kept, from, kept[at]) {
        any target in row { target == at }
      }
    }
}

spec fn is_contraction(rows: [[u32]], is_kept: [Bool], kept: [u32], new_rows: [[u32]]) -> Bool {
  new_rows.size == kept.size
    and every at, row in new_rows { is_row(rows, is_kept, kept, kept[at], row, at) }
}

spec fn keeps_boundary(condensed: Condensation, is_kept: [Bool]) -> Bool {
  is_kept.size == condensed.graph.node_count > 0
    and is_kept[is_kept.size - 1]
    and every node in condensed.boundary_nodes { node < is_kept.size and is_kept[node] }
}

proof fn contraction_is_like(
  before: Condensation,
  after: Condensation,
  is_kept: [Bool],
  kept: [u32],
  renumbered: [u32],
) {
  require before.is_well_formed(), keeps_boundary(before, is_kept)
  require is_numbering(is_kept, is_kept.size, kept, renumbered)
  require is_contraction(rows_of(before.graph), is_kept, kept, rows_of(after.graph))
  require after.boundary_nodes == before.boundary_nodes.map(node => renumbered[node])
  claim after.is_like(before)

  rows = rows_of(before.graph)
  new_rows = rows_of(after.graph)
  prove every from in 0..kept.size {
    every to in 0..kept.size {
      reaches_by_edges(new_rows, from, to) == reaches_by_edges(rows, kept[from], kept[to])
    }
  } by {
    none_is_invented(rows, is_kept, kept, renumbered, new_rows, from)
    none_is_lost(rows, is_kept, kept, renumbered, new_rows, from)
  }
}

proof fn reaches_its_end(rows: [[u32]], is_kept: [Bool], from: Int, to: Int) {
  require ends_at(rows, is_kept, from, to)
  decreases from
  claim reaches_by_edges(rows, from, to)

  reaches_itself(rows, from)
  if not is_kept[from]
      and rows[from].first_where(target => target < from and ends_at(rows, is_kept, target, to))
        is some(target) {
    reaches_its_end(rows, is_kept, target, to)
    edge_is_a_way(rows, from, target)
    reaches_through(rows, from, target, to)
  }
}

proof fn reaches_its_next(rows: [[u32]], is_kept: [Bool], from: Int, to: Int) {
  require is_next(rows, is_kept, from, to)
  claim reaches_by_edges(rows, from, to)

  if rows[from].first_where(target => ends_at(rows, is_kept, target, to)) is some(target) {
    reaches_its_end(rows, is_kept, target, to)
    edge_is_a_way(rows, from, target)
    reaches_through(rows, from, target, to)
  }
}

proof fn none_is_invented(
  rows: [[u32]],
  is_kept: [Bool],
  kept: [u32],
  renumbered: [u32],
  new_rows: [[u32]],
  from: Int,
) {
  require is_kept.size == rows.size, is_numbering(is_kept, rows.size, kept, renumbered)
  require is_contraction(rows, is_kept, kept, new_rows), 0 <= from < kept.size
  claim every to in 0..kept.size {
    if reaches_by_edges(new_rows, from, to) { reaches_by_edges(rows, kept[from], kept[to]) }
  }

  reaches_itself(rows, kept[from])
  prove every at, row in new_rows {
    every target in row {
      if reaches_by_edges(rows, kept[from], kept[at]) {
        reaches_by_edges(rows, kept[from], kept[target])
      }
    }
  } by {
    reaches_its_next(rows, is_kept, kept[at], kept[target])
    reaches_through(rows, kept[from], kept[at], kept[target])
  }

  spreads(new_rows, from, kept.map(node => reaches_by_edges(rows, kept[from], node)))
}

// In the new graph, `from` reaches each kept node at which an edge to `node` ends.
spec fn reaches_ends(
  rows: [[u32]],
  is_kept: [Bool],
  kept: [u32],
  new_rows: [[u32]],
  from: Int,
  node: Int,
) -> Bool {
  every to, end in kept {
    if ends_at(rows, is_kept, node, end) { reaches_by_edges(new_rows, from, to) }
  }
}

proof fn none_is_lost(
  rows: [[u32]],
  is_kept: [Bool],
  kept: [u32],
  renumbered: [u32],
  new_rows: [[u32]],
  from: Int,
) {
  require is_kept.size == rows.size, is_numbering(is_kept, rows.size, kept, renumbered)
  require leads_downward(rows), is_contraction(rows, is_kept, kept, new_rows), 0 <= from < kept.size
  claim every to in 0..kept.size {
    if reaches_by_edges(rows, kept[from], kept[to]) { reaches_by_edges(new_rows, from, to) }
  }

  reaches_itself(new_rows, from)
  reaches_on(new_rows, from)
  prove every node in kept { ends_at(rows, is_kept, node, node) }

  spreads(
    rows,
    kept[from],
    range_list(0, rows.size).map(node => reaches_ends(rows, is_kept, kept, new_rows, from, node)),
  )
}

// Merging

// The search from an owner has only met nodes that lead where the owner does, and has connected it
// to those that are kept.
spec fn has_met(
  rows: [[u32]],
  is_kept: [Bool],
  renumbered: [u32],
  owner: u32,
  reached_from: [u32],
  row: [u32],
) -> Bool {
  reached_from.size == rows.size == is_kept.size == renumbered.size
    and every node, from in reached_from {
      if from == owner {
        node < owner
          and leads_within(rows, is_kept, owner, node)
          and (not is_kept[node] or row.has(renumbered[node]))
      } else {
        from < owner or from == no_node
      }
    }
}

spec fn leads_within(rows: [[u32]], is_kept: [Bool], owner: Int, node: Int) -> Bool {
  every end in 0..rows.size {
    if ends_at(rows, is_kept, node, end) { is_next(rows, is_kept, owner, end) }
  }
}

spec fn are_met(targets: [u32], reached_from: [u32], owner: u32) -> Bool {
  every target in targets { target < reached_from.size and reached_from[target] == owner }
}

// Once a search has met all that the dropped nodes which it met lead to, it has met their ends.
proof fn end_is_met(
  rows: [[u32]],
  is_kept: [Bool],
  reached_from: [u32],
  owner: u32,
  node: Int,
  end: Int,
) {
  require reached_from.size == rows.size == is_kept.size, ends_at(rows, is_kept, node, end)
  require reached_from[node] == owner
  require every each, from in reached_from {
    if from == owner and not is_kept[each] { are_met(rows[each], reached_from, owner) }
  }

  decreases node
  claim reached_from[end] == owner

  if not is_kept[node]
      and rows[node].first_where(target => target < node and ends_at(rows, is_kept, target, end))
        is some(target) {
    end_is_met(rows, is_kept, reached_from, owner, target, end)
  }
}

// Connecting directly

spec fn has_bit(bits: u64, at: Int) -> Bool {
  opaque
  0 <= at < 64 and ((bits >> at) & 1) == 1
}

proof fn bits_of_one(shift: Int) {
  require 0 <= shift < 64
  claim every at in 0..64 { has_bit(u64(1 << shift), at) == (at == shift) }
}

// The bits say at which of the 64 kept nodes from `first` the edges to these targets end.
spec fn are_ends(
  rows: [[u32]],
  is_kept: [Bool],
  kept: [u32],
  first: Int,
  targets: [u32],
  bits: u64,
) -> Bool {
  first >= 0 and every at in 0..64 {
    has_bit(bits, at)
      == (first + at < kept.size
        and any target in targets { ends_at(rows, is_kept, target, kept[first + at]) })
  }
}

spec fn are_own_ends(
  rows: [[u32]],
  is_kept: [Bool],
  kept: [u32],
  first: Int,
  node: Int,
  bits: u64,
) -> Bool {
  first >= 0 and every at in 0..64 {
    has_bit(bits, at) == (first + at < kept.size and ends_at(rows, is_kept, node, kept[first + at]))
  }
}
