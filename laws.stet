// What callers can rely on across several calls. The claims of a single call are on that call.

part of twoheaps

// What a collection keeps

// What's reached, and so kept by `collect`, in terms of the calls that read the heaps.
pub proof fn retained_is_kept_with_all_it_reaches(heaps: Heaps, panel: Panel, object: Object) {
  claim if heaps.retains(panel) > 0 { heaps.reaches_panel(panel) }
  claim if heaps.times_rooted(object) > 0 { heaps.reaches_object(object) }
  claim if heaps.reaches_panel(panel) and heaps.children(panel) returns children {
    every child in children { heaps.reaches_panel(child) }
  }

  claim if heaps.reaches_panel(panel) and heaps.links(panel) returns targets {
    every target in targets { heaps.reaches_panel(target) }
  }

  claim if heaps.reaches_panel(panel) and heaps.listeners(panel) returns listeners {
    every listener in listeners { heaps.reaches_object(listener) }
  }

  claim if heaps.is_wrapper(panel, object) {
    heaps.reaches_panel(panel) == heaps.reaches_object(object)
  }

  claim every name: Text {
    every target: Object {
      if heaps.reaches_object(object) and heaps.has_property(object, name.bytes, :object(target)) {
        heaps.reaches_object(target)
      }
    }
  } by {
    links_are_properties(heaps, object, target)
  }

  claim every key: Object {
    if heaps.reaches_object(object)
        and heaps.reaches_object(key)
        and heaps.entry(object, key) is some(:object(value)) {
      heaps.reaches_object(value)
    }
  }

  live_is_enough(heaps.script, heaps.panels)
  held_panels_exist(heaps.panels)
}

// Nothing is kept only because it's a weak reference's target, an entry's key, or the value of an
// entry whose map or key is dead. Nor is it kept because it holds itself.
pub proof fn kept_is_held_strongly(heaps: Heaps, object: Object) {
  require heaps.reaches_object(object)
  claim heaps.times_rooted(object) > 0
    or (any panel: Panel {
      heaps.reaches_panel(panel)
        and (heaps.is_wrapper(panel, object) or heaps.listener_slots(panel).has(object.handle.slot))
    })
    or (any holder: Object {
      holder != object
        and heaps.reaches_object(holder)
        and has_edge(heaps.script.rows(), holder.handle.slot, object.handle.slot)
    })
    or any map: Object {
      any key: Object {
        map != object
          and key != object
          and heaps.reaches_object(map)
          and heaps.reaches_object(key)
          and heaps.entry(map, key) == :object(object)
      }
    }

  slot = object.handle.slot
  live_has_a_holder(heaps.script, heaps.panels, slot)
  live_things_exist(heaps.script, heaps.panels)
  prove every panel in 0..heaps.panels.all().size {
    if is_live_panel(heaps.script, heaps.panels, panel) {
      heaps.reaches_panel(heaps.panel_at(u32(panel)))
    }
  }

  prove every each in 0..heaps.script.tokens.size {
    if is_live_object(heaps.script, heaps.panels, each) {
      heaps.reaches_object(heaps.object_at(u32(each)))
    }
  }

  prove every entry in heaps.script.weak.all_object_entries() {
    entry.value != slot
      or heaps.entry(heaps.object_at(entry.map), heaps.object_at(entry.key)) == :object(object)
  }
}

// What the condensed graph says

// The answers that a caller gets from the condensed graph are those of the script heap itself.
pub proof fn condensed_graph_is_exact(heaps: Heaps, from: Object, to: Object) {
  claim if heaps.condense() returns condensed and condensed.boundary() returns boundary {
    boundary.has(to) == heaps.is_boundary(to)
  }

  claim if heaps.condense() returns condensed and condensed.reached_from_roots() returns reached {
    reached.has(to) == (heaps.is_boundary(to) and heaps.roots_reach_in_script(to))
  }

  claim if heaps.condense() returns condensed and condensed.reached_from(from) returns reached {
    heaps.is_boundary(from)
      and reached.has(to) == (heaps.is_boundary(to) and heaps.reaches_in_script(from, to))
  }

  claim if heaps.condense() returns condensed and condensed.reached_from(from) fails {
    not heaps.is_boundary(from)
  }
}

// With no entries, reaching an object in script takes a chain of properties.
pub proof fn reaches_by_properties(heaps: Heaps, from: Object, to: Object) {
  require heaps.has_object(from), heaps.has_object(to), heaps.script.weak.entries.is_empty()
  claim heaps.reaches_in_script(from, to)
    == reaches_by_edges(heaps.script.rows(), from.handle.slot, to.handle.slot)
  claim heaps.roots_reach_in_script(to) == heaps.script.roots_reach_by_edges(to.handle.slot)

  prove heaps.script.weak.all_object_entries() == []

  edges_alone_without_entries(heaps.script.rows(), [from.handle.slot], to.handle.slot)
  edges_alone_without_entries(heaps.script.rows(), heaps.script.roots.keys(), to.handle.slot)
}

// The edges of those ways are just the properties that hold objects.
pub proof fn links_are_properties(heaps: Heaps, from: Object, to: Object) {
  require heaps.has_object(from), heaps.has_object(to)
  claim has_edge(heaps.script.rows(), from.handle.slot, to.handle.slot)
    == any property in heaps.script.properties.all()[from.handle.slot] {
      heaps.has_property(from, property.name, :object(to))
    }

  references_are_properties(heaps.script.properties)
}
