// Simulates a traced script heap beside a counted tree of panels, and collects the dead cycles that
// run between them.
//
// Objects and panels are known by handles, which keep nothing alive. A call that's given a handle
// to something that was freed fails, and a call that fails changes nothing.
//
// This file has the types, and what every call keeps true. The calls are in calls/, by subject,
// each with its own claims and the terms that those use.

pub module

part calls/objects, calls/weak, calls/panels, calls/boundary, calls/swap
part calls/collect, calls/condensed
part collection, laws
part proofs/collection, proofs/summary, proofs/twoheaps

import graph { Graph }
import ./collector/join { Kept, find_dead_panels, fit_together, held_by, known_links }
import ./collector/live { Things, is_live_object, is_live_panel }
import ./collector/matters { matters, what_matters_has_ways_in }
import ./collector/reach {
  any_reaches_by_edges, count_in, has_edge, is_closed, is_flagged, leads_downward, lists,
  reaches_by_edges, reaches_itself, reaches_on, rows_are_edges, rows_of, spreads,
}
import ./collector/one_start { list_reached }
import ./collector/rarer_ends { EntriesByRarerEnd }
import ./collector/reach_entries {
  Choice, are_within, edges_alone_without_entries, has_all, has_values, has_what_is_reached,
  is_whole, reached_is_whole, reached_with_entries, reaches_with_entries,
}
import ./heaps/panels {
  Census, PanelHeap, has_a_holder, held_panels_exist, is_inside, lacking, lacks_newest, replaced,
}
import ./heaps/script { ScriptHeap }
import ./heaps/summary { Summary, by_nodes, by_objects, summarize }
import ./store/properties { Property, references_are_properties }
import ./store/slots { Handle, no_slot }
import ./values

// Refers to a script object. Use it only with the Heaps that it came from.
pub type Object = values.Object

// Refers to a panel. Use it only with the Heaps that it came from.
pub type Panel { handle: Handle }

pub Panel is Equal

// What a property or a weak map's entry holds: `:number(Int)`, `:text(Text)` or `:object(Object)`.
pub type Value = values.Value

pub table Problem    | message: Str {
  freed_object       | "the script object has been freed"
  freed_panel        | "the panel has been freed"
  not_retained       | "the panel has been released as often as it was retained"
  inside_itself      | "a panel can't be put inside itself"
  not_boundary       | "the script object wasn't a wrapper or a listener when the heap was condensed"
  not_rooted         | "the script object isn't a root"
  not_weak_reference | "the script object isn't a weak reference"
  not_weak_map       | "the script object isn't a weak map"
  no_parent          | "the placeholder has no parent"
  still_held         | "the placeholder is retained, or a panel links to it"
  both_wrapped       | "the placeholder and the gallery both have wrappers"
}

Problem is Shown {
  fn text(self) -> Text { @message }
}

pub type Heaps { script: ScriptHeap, panels: PanelHeap }
  // Each count is explained, and nothing that's held has been freed.
  claim are_joined(@script, @panels) and are_paired(@script, @panels)
  // A wrapper keeps its identity as long as its panel lives.
  claim every pub method {
    every panel: Panel {
      every wrapper: Object {
        if (old self).is_wrapper(panel, wrapper) and @has_panel(panel) {
          @is_wrapper(panel, wrapper)
        }
      }
    }
  }
  // An object, and so a wrapper, keeps its properties as long as it lives. The claims of `set` and
  // `delete` say that they only change the one that they're given.
  claim every pub method except [set, delete] {
    every object: Object {
      if (old self).has_object(object) and @has_object(object) {
        @has_same_properties(old self, object)
      }
    }
  }
  // An object stays the kind that it was made, and a weak reference keeps its one target.
  claim every pub method {
    every object: Object {
      if (old self).has_object(object) and @has_object(object) {
        @is_weak_map(object) == (old self).is_weak_map(object)
          and @made_for(object) == (old self).made_for(object)
      }
    }
  }
  // An entry stays, with the same value, as long as its map and its key both live, and no entry
  // appears by itself. The claims of these two calls say that they only change the one that they're
  // given.
  claim every pub method except [set_entry, delete_entry] {
    every map: Object {
      every key: Object {
        if @has_object(map) and @has_object(key) { @entry(map, key) == (old self).entry(map, key) }
      }
    }
  }
  // No object is freed until the caller asks.
  claim every pub method except [collect, trace_script] {
    every object: Object { @has_object(object) or not (old self).has_object(object) }
  }
  // A root is never freed or forgotten, and only these two calls change how often it's rooted.
  claim every pub method except [root, unroot] {
    every object: Object { @times_rooted(object) == (old self).times_rooted(object) }
  }
  // A retained panel is never freed, and only these three calls change how often it's retained.
  claim every pub method except [new_panel, retain, release] {
    every panel: Panel { @retains(panel) == (old self).retains(panel) }
  }
  // A panel keeps its children, its links and its listeners until it's told otherwise.
  claim every pub method except [append_child, detach, swap_panel] {
    every panel: Panel {
      if @has_panel(panel) { @child_slots(panel) == (old self).child_slots(panel) }
    }
  }
  claim every pub method except [add_link, remove_link] {
    every panel: Panel {
      if @has_panel(panel) { @link_slots(panel) == (old self).link_slots(panel) }
    }
  }
  claim every pub method except [add_listener, remove_listener, swap_panel] {
    every panel: Panel {
      if @has_panel(panel) { @listener_slots(panel) == (old self).listener_slots(panel) }
    }
  }
  // A call that's refused changes nothing.
  claim every pub method {
    if fails { identical(self, old self) }
  }
  // What has been freed never comes back.
  claim every pub method { @script.slots.follows((old self).script.slots) }
  claim every pub method { @panels.slots.follows((old self).panels.slots) }

pub fn Heaps.new() -> Heaps { Heaps { script: ScriptHeap.new(), panels: PanelHeap.new() } }

// Between handles and slots

fn Heaps.object_at(self, slot: u32) -> Object { Object { handle: @script.slots.handle(slot) } }

fn Heaps.object_slot(self, object: Object) -> u32 {
  if not @has_object(object) { fail Problem.freed_object }
  object.handle.slot
}

fn Heaps.check_value(self, value: Value) {
  if value is :object(target) and not @has_object(target) { fail Problem.freed_object }
}

fn Heaps.panel_at(self, slot: u32) -> Panel { Panel { handle: @panels.slots.handle(slot) } }

fn Heaps.panel_slot(self, panel: Panel) -> u32 {
  if not @has_panel(panel) { fail Problem.freed_panel }
  panel.handle.slot
}
