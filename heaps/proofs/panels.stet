// What the panel heap keeps true of its records.

part of panels

// The tree

// The weak pointers agree with each record's list of children.
spec fn is_tree(records: [Record]) -> Bool {
  records.size <= no_slot
    and (every panel in 0..records.size { lists_children(records, panel) })
    and every panel, record in records {
      if record.parent == no_slot {
        record.previous == no_slot and record.next == no_slot
      } else {
        record.parent < records.size and records[record.parent].children.has(u32(panel))
      }
    }
}

spec fn lists_children(records: [Record], panel: Int) -> Bool {
  require 0 <= panel < records.size

  children = records[panel].children
  records[panel].first_child == child_at(children, 0)
    and records[panel].last_child == child_at(children, children.size - 1)
    and (every at, child in children {
      child < records.size
        and records[child].parent == panel
        and records[child].previous == child_at(children, at - 1)
        and records[child].next == child_at(children, at + 1)
    })
    and every later in 0..children.size {
      every at in 0..later { children[at] != children[later] }
    }
}

spec fn child_at(children: [u32], at: Int) -> u32 {
  if 0 <= at < children.size { children[at] } else { no_slot }
}

// The records differ in nothing but the tree.
spec fn differ_in_tree(records: [Record], earlier: [Record]) -> Bool {
  records.size == earlier.size and every panel, was in earlier {
    now = records[panel]
    now.count == was.count
      and now.retains == was.retains
      and now.wrapper == was.wrapper
      and now.links == was.links
      and now.listeners == was.listeners
  }
}
