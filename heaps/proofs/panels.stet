// What the panel heap keeps true of its records.

part of panels

// The tree

// The weak pointers agree with each record's list of children.
spec fn is_tree(records: [Record]) -> Bool {
  records.size <= no_slot
    and (every panel in 0..records.size { lists_children(records, panel) })
    and every panel, record in records {
      if record.parent == no_slot {
        record.previous == no_slot and record.next == no_slot
      } else {
        record.parent < records.size and records[record.parent].children.has(u32(panel))
      }
    }
}

spec fn lists_children(records: [Record], panel: Int) -> Bool {
  require 0 <= panel < records.size

  children = records[panel].children
  records[panel].first_child == child_at(children, 0)
    and records[panel].last_child == child_at(children, children.size - 1)
    and (every at, child in children {
      child < records.size
        and records[child].parent == panel
        and records[child].previous == child_at(children, at - 1)
        and records[child].next == child_at(children, at + 1)
    })
    and every later in 0..children.size {
      every at in 0..later { children[at] != children[later] }
    }
}

spec fn child_at(children: [u32], at: Int) -> u32 {
  if 0 <= at < children.size { children[at] } else { no_slot }
}

// The child at `gap` has left its parent, and its neighbors now point to each other.
proof fn gap_is_closed(records: [Record], earlier: [Record], parent: Int, gap: Int) {
  require records.size == earlier.size <= no_slot,
    0 <= parent < records.size,
    lists_children(earlier, parent)

  was = earlier[parent].children
  before = child_at(was, gap - 1)
  after = child_at(was, gap + 1)

  require 0 <= gap < was.size, records[parent].children == was.without(gap)
  require records[parent].first_child
    == if before == no_slot { after } else { earlier[parent].first_child }
  require records[parent].last_child
    == if after == no_slot { before } else { earlier[parent].last_child }
  require every panel, record in records {
    panel == was[gap]
      or (record.parent == earlier[panel].parent
        and record.previous == (if panel == after { before } else { earlier[panel].previous })
        and record.next == if panel == before { after } else { earlier[panel].next })
  }

  claim lists_children(records, parent)
  claim every at, child in was { at == gap or records[parent].children.has(child) }

  children = records[parent].children
  prove every at, child in was {
    at == gap or children[if at < gap { at } else { at - 1 }] == child
  }

  prove every at in -1..=children.size {
    child_at(children, at) == child_at(was, if at < gap { at } else { at + 1 })
  }

  prove every at, child in children {
    child < records.size
      and records[child].parent == parent
      and records[child].previous == child_at(children, at - 1)
      and records[child].next == child_at(children, at + 1)
  }
}

// A child is only in its parent's list, and only once.
proof fn leaves_one_list(records: [Record], child: u32, at: Int) {
  require is_tree(records), child < records.size, records[child].parent < records.size

  parent = records[child].parent
  siblings = records[parent].children

  require 0 <= at < siblings.size, siblings[at] == child

  claim lacks_newest(siblings.without(at), siblings, child)
  claim every panel, record in records {
    panel == parent or lacks_newest(record.children, record.children, child)
  }
}

// Where a child is among its siblings, or the end of the list if it isn't there.
spec fn position_of(children: [u32], child: u32) -> Int {
  children.find_where(each => each == child) else children.size
}

spec fn inserted(children: [u32], at: Int, child: u32) -> [u32] {
  require 0 <= at <= children.size

  children[..at] + [child] + children[at..]
}

// A child has joined its parent at `gap`, and its neighbors now point to it.
proof fn gap_is_filled(records: [Record], earlier: [Record], parent: Int, gap: Int, child: u32) {
  require records.size == earlier.size <= no_slot,
    0 <= parent < records.size,
    lists_children(earlier, parent)
  require child < records.size, earlier[child].parent == no_slot

  was = earlier[parent].children
  before = child_at(was, gap - 1)
  after = child_at(was, gap)

  require 0 <= gap <= was.size, records[parent].children == inserted(was, gap, child)
  require records[parent].first_child
    == if before == no_slot { child } else { earlier[parent].first_child }
  require records[parent].last_child
    == if after == no_slot { child } else { earlier[parent].last_child }
  require records[child].parent == parent,
    records[child].previous == before,
    records[child].next == after
  require every panel, record in records {
    panel == child
      or (record.parent == earlier[panel].parent
        and record.previous == (if panel == after { child } else { earlier[panel].previous })
        and record.next == if panel == before { child } else { earlier[panel].next })
  }

  claim lists_children(records, parent) and records[parent].children.has(child)
  claim every each in was { records[parent].children.has(each) }

  children = records[parent].children
  prove every at, each in was {
    children[if at < gap { at } else { at + 1 }] == each
  }

  prove every at in -1..=children.size {
    child_at(children, at)
      == if at == gap {
        child
      } else {
        child_at(was, if at < gap { at } else { at - 1 })
      }
  }

  prove every at, each in children {
    each < records.size
      and records[each].parent == parent
      and records[each].previous == child_at(children, at - 1)
      and records[each].next == child_at(children, at + 1)
  }
}

// Putting a successor just before a child, and then taking the child out, replaces it.
proof fn takes_its_place(children: [u32], was: [u32], child: u32, successor: u32) {
  at = position_of(was, child)

  require was.has(child),
    child != successor,
    every later in 0..was.size {
      every earlier in 0..later { was[earlier] != was[later] }
    }

  require lacks_newest(children, inserted(was, at, successor), child)

  claim children == replaced(was, child, successor)
}

// In a list with no repeats, the newest of an item is all of it.
proof fn lacks_the_only(items: [u32], earlier: [u32], item: u32) {
  require every later in 0..earlier.size {
    every at in 0..later { earlier[at] != earlier[later] }
  }

  require lacks_newest(items, earlier, item) or (items == earlier and not earlier.has(item))
  claim items == lacking(earlier, item)
}

spec fn is_inside_any(records: [Record], panel: Int, tops: [u32]) -> Bool {
  any top in tops { is_inside(records, panel, top) }
}

proof fn inside_by_parent(records: [Record], panel: Int, top: Int) {
  require is_tree(records), 0 <= panel < records.size, 0 <= top < records.size

  parent = records[panel].parent

  claim is_inside(records, panel, top)
    == (panel == top or (parent != no_slot and is_inside(records, parent, top)))

  reaches_itself(parents_of(records), top)
  if panel != top { way_has_first_edge(parents_of(records), panel, top) }
}

proof fn inside_by_child(records: [Record], panel: Int, top: Int) {
  require is_tree(records), 0 <= panel < records.size, 0 <= top < records.size
  claim if panel != top and is_inside(records, panel, top) {
    is_inside_any(records, panel, records[top].children)
  }

  rows = parents_of(records)
  flags = range_list(0, records.size).map(
    each => is_inside(records, panel, each)
      and (each == panel or is_inside_any(records, panel, records[each].children))
  )
  reaches_itself(rows, panel)
  reaches_on(rows, panel)
  spreads(rows, panel, flags)
}

// If only the child has a new parent, then what wasn't inside it still isn't.
proof fn makes_no_cycle(records: [Record], earlier: [Record], panel: Int, child: Int) {
  require records.size == earlier.size, 0 <= panel < records.size, 0 <= child < records.size
  require every each, was in earlier {
    each == child or records[each].parent == was.parent or records[each].parent == no_slot
  }

  require not is_inside(earlier, panel, child)
  claim not is_inside(records, panel, child)

  reaches_itself(parents_of(earlier), panel)
  reaches_on(parents_of(earlier), panel)
  spreads(
    parents_of(records),
    panel,
    range_list(0, records.size).map(each => is_inside(earlier, panel, each)),
  )
}

// The records differ in nothing but the tree.
spec fn differ_in_tree(records: [Record], earlier: [Record]) -> Bool {
  records.size == earlier.size and every panel, was in earlier {
    now = records[panel]
    now.count == was.count
      and now.retains == was.retains
      and now.wrapper == was.wrapper
      and now.links == was.links
      and now.listeners == was.listeners
  }
}

// Counts

spec fn all_links(records: [Record]) -> [[u32]] { records.map(record => record.links) }

spec fn count_links(links: [[u32]], panel: Int) -> Int {
  claim result >= 0

  links.sum(row => count_in(row, panel))
}

proof fn no_links_beyond(links: [[u32]], end: Int) {
  require every row in links {
    every target in row { target < end }
  }

  claim count_links(links, end) == 0
}

proof fn links_are_counted(links: [[u32]], panel: u32) {
  claim (count_links(links, panel) > 0) == any row in links { row.has(panel) }
}

proof fn links_replaced(records: [Record], earlier: [Record], panel: Int) {
  require records.size == earlier.size, 0 <= panel < records.size
  require every other, was in earlier { other == panel or records[other].links == was.links }
  claim every target: Int {
    count_links(all_links(records), target)
      == count_links(all_links(earlier), target)
        - count_in(earlier[panel].links, target)
        + count_in(records[panel].links, target)
  }
}

// Every reference has its count, and a panel with a count hasn't been freed.
spec fn PanelHeap.is_counted(self) -> Bool {
  @records.size == @slots.end()
    and (every panel, record in @records {
      @script_counts(panel) >= Int(record.wrapper != no_slot)
        and (@slots.is_taken(panel) or (record.count == 0 and record.holds_nothing()))
        and every target in record.links { target < @records.size }
    })
    and (every panel in @unheld { @slots.is_taken(panel) and @records[panel].count == 0 })
    and every later in 0..@unheld.size {
      every at in 0..later { @unheld[at] != @unheld[later] }
    }
}

// Freeing

// Whether a panel has a count, or is waiting to be freed.
spec fn PanelHeap.is_pending(self, panel: Int) -> Bool {
  0 <= panel < @records.size
    and (@records[panel].count > 0 or any each in @unheld { each == panel })
}

spec fn PanelHeap.has_same_pending(self, earlier: PanelHeap) -> Bool {
  every panel in 0..@records.size { @is_pending(panel) == earlier.is_pending(panel) }
}

// No panel has lost its last count unnoticed.
spec fn PanelHeap.is_freeing(self) -> Bool {
  @is_counted()
    and every panel in 0..@records.size { @is_pending(panel) or not @slots.is_taken(panel) }
}

// No other panel has given up anything, and none has been freed yet.
spec fn PanelHeap.is_letting_go(self, earlier: PanelHeap, panel: Int) -> Bool {
  identical(@slots, earlier.slots)
    and @records.size == earlier.records.size
    and @has_same_pending(earlier)
    and every other, was in earlier.records {
      now = @records[other]
      now.retains == was.retains
        and (other == panel or (now.wrapper == was.wrapper and now.holds_same(was)))
    }
}

// The same, and each hold that the panel has given up has taken its count with it.
spec fn PanelHeap.has_let_go(self, earlier: PanelHeap, panel: Int) -> Bool {
  @is_counted()
    and @is_letting_go(earlier, panel)
    and every each in 0..@records.size { @script_counts(each) == earlier.script_counts(each) }
}

proof fn gains_no_parent(heap: PanelHeap, earlier: PanelHeap) {
  require heap.is_sound(), earlier.is_sound(), heap.has_only_freed(earlier)
  claim every panel, was in earlier.records {
    heap.records[panel].parent == was.parent or heap.records[panel].parent == no_slot
  }
}

proof fn gains_no_link(heap: PanelHeap, earlier: PanelHeap, panel: u32) {
  require heap.is_sound(), heap.has_only_freed(earlier), earlier.links_to(panel) == 0
  claim heap.links_to(panel) == 0

  links_are_counted(all_links(heap.records), panel)
}

// The census

// A panel is among the children of its parent once, and of no other panel.
proof fn holds_add_up(records: [Record], rows: [[u32]], panel: Int, end: Int) {
  require is_tree(records), 0 <= panel < records.size, 0 <= end <= records.size
  require rows == records.map(record => record.children + record.links)
  decreases end
  claim rows[..end].sum(row => count_in(row, panel))
    == Int(records[panel].parent < end) + count_links(all_links(records)[..end], panel)

  if end > 0 {
    holds_add_up(records, rows, panel, end - 1)
    children = records[end - 1].children
    counted_once(children, panel)
  }
}

proof fn counted_once(items: [u32], item: Int) {
  require every later in 0..items.size {
    every at in 0..later { items[at] != items[later] }
  }

  claim count_in(items, item) == Int(any each in items { each == item })
}
