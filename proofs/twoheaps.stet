// What the two heaps keep true of each other.

part of twoheaps

// Each wrapper has one count on its panel, and all that the panels hold is there.
spec fn are_joined(script: ScriptHeap, panels: PanelHeap) -> Bool {
  panels.is_sound()
    and (every token in script.tokens { token == no_slot or token < panels.all().size })
    and every panel, record in panels.all() {
      panels.script_counts(panel) == count_in(script.tokens, panel)
        and (record.wrapper == no_slot
          or (record.wrapper < script.tokens.size and script.tokens[record.wrapper] == panel))
        and every listener in record.listeners { script.slots.is_taken(listener) }
    }
}

// Each wrapper is the one that its panel holds. That's only untrue in the middle of a collection.
spec fn are_paired(script: ScriptHeap, panels: PanelHeap) -> Bool {
  every object, token in script.tokens {
    token == no_slot or (token < panels.all().size and panels.all()[token].wrapper == object)
  }
}

proof fn held_are_kept(script: ScriptHeap, earlier: ScriptHeap, panels: PanelHeap, held: [u32]) {
  require are_joined(earlier, panels), panels.are_held(held, panels.all().size)
  require script.tokens.size == earlier.tokens.size
  require every object in 0..earlier.tokens.size {
    if earlier.reaches_with_entries(earlier.roots.keys() + held, object) {
      script.has_kept(earlier, object)
    }
  }

  claim every record in panels.all() {
    (record.wrapper == no_slot or script.has_kept(earlier, record.wrapper))
      and every listener in record.listeners { script.has_kept(earlier, listener) }
  }

  starts = earlier.roots.keys() + held
  prove every object in held {
    object >= earlier.tokens.size or earlier.reaches_with_entries(starts, object)
  } by {
    prove starts.has(object)
  }

  prove every record in panels.all() {
    (record.wrapper == no_slot or record.tokens().has(record.wrapper))
      and every listener in record.listeners { record.tokens().has(listener) }
  }
}

// It has the roots and all that any panel holds, and no property or entry leads out of it.
spec fn is_enough_to_trace(script: ScriptHeap, panels: PanelHeap, choice: Choice) -> Bool {
  is_whole(script.rows(), script.weak.all_object_entries(), choice.flags)
    and has_all(choice.flags, script.roots.keys())
    and every record in panels.all() { has_all(choice.flags, record.tokens()) }
}

// Whether the roots, and the objects that the panels hold, together reach this one.
spec fn is_traced(script: ScriptHeap, panels: PanelHeap, object: Int) -> Bool {
  opaque
  every choice: Choice {
    is_flagged(choice.flags, object) or not is_enough_to_trace(script, panels, choice)
  }
}

proof fn traces_from_held(script: ScriptHeap, panels: PanelHeap, held: [u32]) {
  starts = script.roots.keys() + held

  require panels.are_held(held, panels.all().size)

  claim every object: Int {
    is_traced(script, panels, object) == script.reaches_with_entries(starts, object)
  }

  prove every choice: Choice {
    is_enough_to_trace(script, panels, choice)
      == (is_whole(script.rows(), script.weak.all_object_entries(), choice.flags)
        and has_all(choice.flags, starts))
  }
}
