// Why a search from one start finds just what that reaches.

part of one_start

spec fn is_met(reached: Set<u32>, next: [u32], node: u32) -> Bool {
  reached.has(node) or lists(next, node)
}

// All that it has met is in the goal, and each entry that waits has its other end there.
spec fn are_on_the_way(goal: [Bool], reached: Set<u32>, next: [u32], waiting: Listing) -> Bool {
  (every node in reached { is_flagged(goal, node) })
    and (every node in next { is_flagged(goal, node) })
    and every end: u32 {
      every entry: Entry {
        if is_under(waiting, end, entry) {
          entry.value < goal.size and (goal[entry.value] or not is_flagged(goal, end))
        }
      }
    }
}

// Its value has been met, or it waits for an end that hasn't been reached.
spec fn is_in_hand(reached: Set<u32>, next: [u32], waiting: Listing, entry: Entry) -> Bool {
  is_met(reached, next, entry.value)
    or (is_under(waiting, entry.map, entry) and not reached.has(entry.map))
    or (is_under(waiting, entry.key, entry) and not reached.has(entry.key))
}

// Each entry that's under a reached node is in hand, unless that node is still in the backlog.
spec fn has_backlog(
  reached: Set<u32>,
  next: [u32],
  waiting: Listing,
  listing: Listing,
  ends: [u32],
) -> Bool {
  (every end in ends { reached.has(end) }) and every end in reached {
    every entry: Entry {
      if is_under(listing, end, entry) {
        ends.has(end) or is_in_hand(reached, next, waiting, entry)
      }
    }
  }
}
