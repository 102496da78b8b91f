// Why a collection frees just what isn't live.

part of twoheaps

// The live things

spec fn live_things(script: ScriptHeap, panels: PanelHeap) -> Things {
  claim result.panels.size == panels.all().size and result.objects.size == script.tokens.size

  Things {
    panels: range_list(0, panels.all().size).map(panel => is_live_panel(script, panels, panel)),
    objects: range_list(0, script.tokens.size)
      .map(object => is_live_object(script, panels, object)),
  }
}

// Any choice that's enough has all the live things.
proof fn has_the_live(script: ScriptHeap, panels: PanelHeap, things: Things) {
  require things.is_enough(script, panels)
  claim every panel: Int {
    is_flagged(things.panels, panel) or not is_live_panel(script, panels, panel)
  }

  claim every object: Int {
    is_flagged(things.objects, object) or not is_live_object(script, panels, object)
  }
}

proof fn live_is_enough(script: ScriptHeap, panels: PanelHeap) {
  require are_joined(script, panels)
  claim live_things(script, panels).is_enough(script, panels)

  held_panels_exist(panels)

  prove every object, row in script.rows() {
    every target in row {
      if is_live_object(script, panels, object) and target < script.rows().size {
        is_live_object(script, panels, target)
      }
    }
  }

  prove every entry in script.weak.all_object_entries() {
    if is_live_object(script, panels, entry.map) and is_live_object(script, panels, entry.key) {
      is_live_object(script, panels, entry.value)
    }
  }

  prove every object, token in script.tokens {
    if token != no_slot and is_live_object(script, panels, object) {
      is_live_panel(script, panels, token)
    }
  }

  prove every panel, record in panels.all() {
    record.retains == 0 or is_live_panel(script, panels, panel)
  }

  prove every panel, record in panels.all() {
    every target in record.children + record.links {
      if is_live_panel(script, panels, panel) { is_live_panel(script, panels, target) }
    }
  }
}

// Otherwise the live things would be enough without this object.
proof fn live_has_a_holder(script: ScriptHeap, panels: PanelHeap, object: u32) {
  live = live_things(script, panels)

  require are_joined(script, panels),
    object < script.tokens.size,
    is_live_object(script, panels, object)

  claim script.roots.has(object)
    or (any panel, record in panels.all() { live.panels[panel] and record.tokens().has(object) })
    or (any holder, flag in live.objects {
      flag and holder != object and has_edge(script.rows(), holder, object)
    })
    or any entry in script.weak.all_object_entries() {
      entry.value == object
        and entry.map != object
        and entry.key != object
        and is_flagged(live.objects, entry.map)
        and is_flagged(live.objects, entry.key)
    }

  live_is_enough(script, panels)
  others = Things { panels: live.panels, objects: live.objects.with_item_at(object, false) }
  prove not others.is_enough(script, panels)
}

proof fn live_things_exist(script: ScriptHeap, panels: PanelHeap) {
  require are_joined(script, panels)
  claim every panel: Int {
    panels.slots.is_taken(panel) or not is_live_panel(script, panels, panel)
  }

  claim every object: Int {
    script.slots.is_taken(object) or not is_live_object(script, panels, object)
  }

  held_panels_exist(panels)
  references_are_properties(script.properties)
  prove every token in script.tokens { token == no_slot or panels.slots.is_taken(token) } by {
    prove count_in(script.tokens, token) > 0
  }

  has_the_live(script, panels, Things {
    panels: range_list(0, panels.all().size).map(panel => panels.slots.is_taken(panel)),
    objects: range_list(0, script.tokens.size).map(object => script.slots.is_taken(object)),
  })
}

// The reports

spec fn are_reports(
  script: ScriptHeap,
  panels: PanelHeap,
  census: Census,
  summary: Summary,
) -> Bool {
  are_joined(script, panels)
    and census.is_of(panels)
    and summary.is_exact(script, census.held_tokens.targets)
    and summary.has_entries(script)
    and summary.has_wrappers(script)
}

proof fn reports_fit(script: ScriptHeap, panels: PanelHeap, census: Census, summary: Summary) {
  require are_reports(script, panels, census, summary)
  claim fit_together(census, summary)

  // The counts that no known link explains are the retains.
  claim every panel, record in panels.all() {
    census.counts[panel] == known_links(census, summary, panel) + record.retains
  }
}

// A panel's objects and their nodes are side by side in the summary.
proof fn holds_line_up(
  script: ScriptHeap,
  panels: PanelHeap,
  census: Census,
  summary: Summary,
  panel: Int,
) {
  require are_reports(script, panels, census, summary), 0 <= panel < panels.all().size

  first = census.held_tokens.first_edge(panel)
  tokens = panels.all()[panel].tokens()

  claim held_by(census, summary, panel).size == tokens.size
    and first + tokens.size <= summary.objects.size
  claim every at, token in tokens {
    summary.objects[first + at] == token
      and summary.nodes[first + at] == held_by(census, summary, panel)[at]
  }

  rows_are_edges(census.held_tokens)
}

// What's enough for the reports has all the live panels.
proof fn reports_miss_nothing(
  script: ScriptHeap,
  panels: PanelHeap,
  census: Census,
  summary: Summary,
  kept: Kept,
) {
  require are_reports(script, panels, census, summary), kept.is_enough(census, summary)
  claim every panel in 0..panels.all().size {
    kept.panels[panel] or not is_live_panel(script, panels, panel)
  }

  heap = script.rows()
  things = Things { panels: kept.panels, objects: kept_objects(script, summary, kept.nodes) }
  reports_fit(script, panels, census, summary)
  summary_misses_nothing(script, summary, census.held_tokens.targets, kept.nodes)
  prove every panel, record in panels.all() {
    every at, object in record.tokens() {
      is_flagged(things.objects, object) or not kept.panels[panel]
    }
  } by {
    holds_line_up(script, panels, census, summary, panel)
    prove object < heap.size and kept.nodes[held_by(census, summary, panel)[at]]
  }

  has_the_live(script, panels, things)
}

spec fn as_reported(summary: Summary, things: Things) -> Kept {
  Kept { panels: things.panels, nodes: kept_nodes(summary, things.objects, true) }
}

// What's enough for the heaps is enough for the reports.
proof fn reports_add_nothing(
  script: ScriptHeap,
  panels: PanelHeap,
  census: Census,
  summary: Summary,
  things: Things,
) {
  require are_reports(script, panels, census, summary), things.is_enough(script, panels)
  claim as_reported(summary, things).is_enough(census, summary)

  kept = as_reported(summary, things)
  reports_fit(script, panels, census, summary)
  summary_adds_nothing(script, summary, census.held_tokens.targets, things.objects, true)
  prove every panel, record in panels.all() {
    every at, node in held_by(census, summary, panel) {
      is_flagged(kept.nodes, node) or not things.panels[panel]
    }
  } by {
    holds_line_up(script, panels, census, summary, panel)
    prove is_flagged(things.objects, record.tokens()[at])
  }
}

// The list has just the panels that exist and aren't live.
spec fn are_dead(script: ScriptHeap, panels: PanelHeap, dead: [u32]) -> Bool {
  every panel: Int {
    lists(dead, panel)
      == (panels.slots.is_taken(panel) and not is_live_panel(script, panels, panel))
  }
}

// Freeing

// A trace has kept no object that isn't live, since only live panels still held any.
proof fn trace_keeps_no_more(
  script: ScriptHeap,
  panels: PanelHeap,
  unlinked: PanelHeap,
  dead: [u32],
  object: Int,
) {
  require are_joined(script, panels), are_dead(script, panels, dead), unlinked.is_sound()
  require unlinked.has_unlinked(panels, dead), unlinked.slots.only_freed(panels.slots)
  require 0 <= object < script.tokens.size, is_traced(script, unlinked, object)
  claim is_live_object(script, panels, object)

  live = live_things(script, panels)
  live_is_enough(script, panels)
  prove every panel, record in unlinked.all() {
    every start in record.tokens() { is_flagged(live.objects, start) }
  } by {
    prove live.panels[panel] and record.tokens() == panels.all()[panel].tokens()
  }

  prove is_enough_to_trace(script, unlinked, Choice { flags: live.objects })
}

// Nothing that's left in the later heaps has changed, apart from the dead panels, which hold
// nothing.
spec fn has_swept(
  script: ScriptHeap,
  panels: PanelHeap,
  was_script: ScriptHeap,
  was_panels: PanelHeap,
) -> Bool {
  are_joined(script, panels)
    and identical(script.roots, was_script.roots)
    and script.slots.only_freed(was_script.slots)
    and script.has_kept_weak(was_script)
    and panels.slots.only_freed(was_panels.slots)
    and (every object in 0..script.tokens.size {
      if script.slots.is_taken(object) {
        script.has_kept(was_script, object) and is_live_object(was_script, was_panels, object)
      }
    })
    and panels.all().size == was_panels.all().size
    and every panel, was in was_panels.all() {
      now = panels.all()[panel]
      now.retains == was.retains
        and if panels.slots.is_taken(panel) and is_live_panel(was_script, was_panels, panel) {
          now.holds_same(was) and now.wrapper == was.wrapper
        } else {
          now.holds_nothing()
        }
    }
}

// All that's live is left, since what's left is held by counts and references that haven't changed.
proof fn live_are_left(
  script: ScriptHeap,
  panels: PanelHeap,
  was_script: ScriptHeap,
  was_panels: PanelHeap,
) {
  require are_joined(was_script, was_panels), has_swept(script, panels, was_script, was_panels)
  claim every panel: Int {
    panels.slots.is_taken(panel) or not is_live_panel(was_script, was_panels, panel)
  }

  claim every object: Int {
    script.slots.is_taken(object) or not is_live_object(was_script, was_panels, object)
  }

  live = live_things(was_script, was_panels)
  left = Things {
    panels: range_list(0, panels.all().size)
      .map(panel => live.panels[panel] and panels.slots.is_taken(panel)),
    objects: range_list(0, script.tokens.size).map(object => script.slots.is_taken(object)),
  }

  live_is_enough(was_script, was_panels)
  held_panels_exist(panels)
  references_are_properties(was_script.properties)
  prove every object, row in was_script.rows() {
    every at, target in row {
      if script.slots.is_taken(object) and target < script.tokens.size {
        script.slots.is_taken(target)
      }
    }
  } by {
    prove script.properties.all()[object][at].value == :object(target)
  }

  prove every entry in was_script.weak.all_object_entries() {
    if script.slots.is_taken(entry.map) and script.slots.is_taken(entry.key) {
      script.slots.is_taken(entry.value)
    }
  }

  prove every object, token in was_script.tokens {
    if token != no_slot and script.slots.is_taken(object) { is_flagged(left.panels, token) }
  } by {
    prove script.tokens[object] == token and count_in(script.tokens, token) > 0
  }

  prove every panel, record in was_panels.all() {
    if left.panels[panel] {
      record.children + record.links == panels.all()[panel].children + panels.all()[panel].links
        and record.tokens() == panels.all()[panel].tokens()
    }
  }

  has_the_live(was_script, was_panels, left)
}

// A dead panel isn't left, since nothing that's left has a count on it.
proof fn dead_is_gone(
  script: ScriptHeap,
  panels: PanelHeap,
  was_script: ScriptHeap,
  was_panels: PanelHeap,
  panel: Int,
) {
  require are_joined(was_script, was_panels), has_swept(script, panels, was_script, was_panels)
  require panels.slots.is_taken(panel)
  claim is_live_panel(was_script, was_panels, panel)

  live = live_things(was_script, was_panels)
  live_is_enough(was_script, was_panels)
  has_a_holder(panels, panel)
  prove every holder, record in panels.all() {
    if lists(record.children + record.links, panel) { live.panels[panel] }
  } by {
    prove live.panels[holder] and record.holds_same(was_panels.all()[holder])
  }

  prove every object, token in script.tokens { token != panel or live.panels[panel] } by {
    prove script.slots.is_taken(object)
  }
}

// A collection has freed all that wasn't live, and left the rest as it was.
spec fn has_collected(
  script: ScriptHeap,
  panels: PanelHeap,
  was_script: ScriptHeap,
  was_panels: PanelHeap,
) -> Bool {
  has_swept(script, panels, was_script, was_panels)
    and (every panel: Int {
      panels.slots.is_taken(panel) == is_live_panel(was_script, was_panels, panel)
    })
    and every object: Int {
      script.slots.is_taken(object) == is_live_object(was_script, was_panels, object)
    }
}
