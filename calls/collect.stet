// The calls that free what's dead. Their steps are in collection.stet.

part of twoheaps

// What a collection freed, and the size of the condensed graph that it used.
pub data Collection {
  freed_panels: List<Panel>,
  freed_object_count: Size,
  node_count: Size,
  link_count: Size,
}

// Whether a script root or a retained panel reaches this panel, through either heap or both.
pub spec fn Heaps.reaches_panel(self, panel: Panel) -> Bool {
  @has_panel(panel) and is_live_panel(@script, @panels, panel.handle.slot)
}

pub spec fn Heaps.reaches_object(self, object: Object) -> Bool {
  @has_object(object) and is_live_object(@script, @panels, object.handle.slot)
}

// Frees everything in both heaps that can't be reached from a script root or a retained panel.
pub fn Heaps.collect(edit self) -> ignorable Collection {
  claim every panel: Panel { @has_panel(panel) == (old self).reaches_panel(panel) }
  claim every object: Object { @has_object(object) == (old self).reaches_object(object) }
  claim every panel: Panel {
    result.freed_panels.has(panel) == ((old self).has_panel(panel) and not @has_panel(panel))
  }

  // A panel that's kept has the children, links and listeners that it had.
  claim every panel: Panel {
    if @has_panel(panel) {
      @panels.all()[panel.handle.slot].holds_same((old @panels).all()[panel.handle.slot])
    }
  }

  census = @panels.census()
  summary = summarize(@script, census.held_tokens.targets)
  dead = find_dead(census, summary, proof_only(@script), proof_only(@panels))
  freed_panels = dead.map(panel => @panel_at(panel))
  prove every panel: Panel {
    freed_panels.has(panel) == (@has_panel(panel) and lists(dead, panel.handle.slot))
  }

  objects_before = @object_count()
  panels_before = @panel_count()
  free_dead(edit @script, edit @panels, dead)

  // The claims don't rest on this check, since those of `free_dead` are proved without it.
  if @panel_count() != panels_before - dead.size or freed_panels.any(panel => @has_panel(panel)) {
    panic("the panels that were freed aren't the ones that were found dead")
  }

  Collection {
    freed_panels,
    freed_object_count: objects_before - @object_count(),
    node_count: summary.graph.node_count,
    link_count: summary.graph.targets.size + summary.entries.size,
  }
}

// Runs the script heap's own collector. It has to keep whatever any panel holds, so a cycle through
// a panel survives it.
pub fn Heaps.trace_script(edit self) {
  claim every object: Object {
    @has_object(object)
      == ((old self).has_object(object) and is_traced(old @script, old @panels, object.handle.slot))
  }

  trace_held(edit @script, edit @panels)
}
