// The calls on panels, their counts, their tree and their links.

part of twoheaps

// Makes a panel that the caller has retained once. Release it once something else holds it.
pub fn Heaps.new_panel(edit self) -> Panel {
  claim not (old self).has_panel(result) and @has_panel(result)
  claim every panel: Panel {
    @retains(panel) == (old self).retains(panel) + Int(panel == result)
  }

  @panel_at(@panels.allocate())
}

// The slots of what `children`, `links` and `listeners` return. A panel that's been freed has none.
pub spec fn Heaps.child_slots(self, panel: Panel) -> [u32] {
  if @has_panel(panel) { @panels.all()[panel.handle.slot].children } else { [] }
}

pub spec fn Heaps.link_slots(self, panel: Panel) -> [u32] {
  if @has_panel(panel) { @panels.all()[panel.handle.slot].links } else { [] }
}

pub spec fn Heaps.listener_slots(self, panel: Panel) -> [u32] {
  if @has_panel(panel) { @panels.all()[panel.handle.slot].listeners } else { [] }
}

// Whether these are the handles of the panels in those slots.
pub spec fn Heaps.are_panels(self, panels: [Panel], slots: [u32]) -> Bool {
  panels.map(panel => panel.handle.slot) == slots and every panel in panels { @has_panel(panel) }
}

// How many more times a panel has been retained than released. It's 0 for one that's been freed.
pub spec fn Heaps.retains(self, panel: Panel) -> Int {
  if @has_panel(panel) { @panels.retains().get(panel.handle.slot) else 0 } else { 0 }
}

// How many references to a panel the collector knows of: its parent's, the links, and its
// wrapper's.
pub spec fn Heaps.known_references(self, panel: Panel) -> Int {
  slot = panel.handle.slot
  has_parent = @panels.all().get(slot) is some(record) and record.parent != no_slot
  Int(has_parent) + @panels.links_to(slot) + count_in(@script.tokens, slot)
}

pub fn Heaps.has_panel(self, panel: Panel) -> Bool { @panels.slots.has(panel.handle) }

pub fn Heaps.panel_count(self) -> Size { @panels.slots.used_count }

// How many references a panel has, of all kinds.
pub fn Heaps.reference_count(self, panel: Panel) -> Size fails Problem {
  claim succeeds == @has_panel(panel)
  claim if succeeds { result == @retains(panel) + @known_references(panel) }

  @panels.count(@panel_slot(panel))
}

// Adds a count that the collector has no link for, as a window or a running animation would.
pub fn Heaps.retain(edit self, panel: Panel) fails Problem {
  claim succeeds == (old self).has_panel(panel)
  claim every each: Panel {
    @retains(each) == (old self).retains(each) + Int(succeeds and each == panel)
  }

  @panels.retain(@panel_slot(panel))
}

// Undoes a `retain`, or the one that `new_panel` makes. A panel is freed as soon as its count is
// zero.
pub fn Heaps.release(edit self, panel: Panel) fails Problem {
  claim succeeds == ((old self).retains(panel) > 0)
  claim every each: Panel {
    @retains(each) == (old self).retains(each) - Int(succeeds and each == panel)
  }

  if not @panels.release(@panel_slot(panel)) { fail :not_retained }
}

// Whether a panel is the top itself, or anywhere inside it.
pub spec fn Heaps.is_within(self, panel: Panel, top: Panel) -> Bool {
  is_inside(@panels.all(), panel.handle.slot, top.handle.slot)
}

// Makes a panel the last child of another, and takes it from the parent that it had. A parent holds
// its children, and they don't hold it.
pub fn Heaps.append_child(edit self, parent: Panel, child: Panel) fails Problem {
  claim succeeds
    == (@has_panel(parent) and @has_panel(child) and not (old self).is_within(parent, child))

  // It never closes a cycle, which a walk up the tree would go round forever.
  claim if succeeds { not @is_within(parent, child) }
  claim every each: Panel { @has_panel(each) == (old self).has_panel(each) }
  claim every each: Panel {
    was = (old self).child_slots(each)
    now = @child_slots(each)
    if succeeds {
      if each == parent {
        now.last() == child.handle.slot
          and lacks_newest(now[..now.size - 1], was, child.handle.slot)
      } else {
        lacks_newest(now, was, child.handle.slot)
      }
    }
  }

  if not @panels.append_child(@panel_slot(parent), @panel_slot(child)) { fail :inside_itself }
}

// Takes a panel from its parent, and returns whether it had one.
pub fn Heaps.detach(edit self, panel: Panel) -> ignorable Bool fails Problem {
  claim succeeds == (old self).has_panel(panel)
  claim if succeeds {
    result == ((old @panels).all()[panel.handle.slot].parent != no_slot)
  }

  claim every each: Panel {
    if succeeds and @has_panel(each) {
      lacks_newest(@child_slots(each), (old self).child_slots(each), panel.handle.slot)
    }
  }

  @panels.detach(@panel_slot(panel))
}

pub fn Heaps.parent(self, panel: Panel) -> Panel? fails Problem {
  claim succeeds == @has_panel(panel)
  claim every each: Panel {
    if succeeds {
      (result == each) == @child_slots(each).has(panel.handle.slot)
    }
  }

  @panel_at(try @panels.parent(@panel_slot(panel)))
}

pub fn Heaps.children(self, panel: Panel) -> List<Panel> fails Problem {
  claim succeeds == @has_panel(panel)
  claim if succeeds { @are_panels(result, @child_slots(panel)) }

  proof held_panels_exist(@panels)
  @panels.children(@panel_slot(panel)).map(child => @panel_at(child))
}

// Makes a panel hold another that needn't be its child, such as its delegate. The collector knows
// of the link.
pub fn Heaps.add_link(edit self, panel: Panel, target: Panel) fails Problem {
  claim succeeds == (@has_panel(panel) and @has_panel(target))
  claim every each: Panel {
    if @has_panel(each) {
      was = (old self).link_slots(each)
      @link_slots(each) == if succeeds and each == panel { was + [target.handle.slot] } else { was }
    }
  }

  @panels.add_link(@panel_slot(panel), @panel_slot(target))
}

// Removes a panel's newest link to the target, and returns whether it had one.
pub fn Heaps.remove_link(edit self, panel: Panel, target: Panel) -> ignorable Bool fails Problem {
  claim succeeds == ((old self).has_panel(panel) and (old self).has_panel(target))
  claim if succeeds {
    result == (old self).link_slots(panel).has(target.handle.slot)
  }

  claim every each: Panel {
    if succeeds and @has_panel(each) {
      was = (old self).link_slots(each)
      now = @link_slots(each)
      if each == panel { lacks_newest(now, was, target.handle.slot) } else { now == was }
    }
  }

  @panels.remove_link(@panel_slot(panel), @panel_slot(target))
}

// The panels that a panel links to, oldest link first.
pub fn Heaps.links(self, panel: Panel) -> List<Panel> fails Problem {
  claim succeeds == @has_panel(panel)
  claim if succeeds { @are_panels(result, @link_slots(panel)) }

  proof held_panels_exist(@panels)
  @panels.links(@panel_slot(panel)).map(target => @panel_at(target))
}
