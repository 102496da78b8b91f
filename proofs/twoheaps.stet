// What the two heaps keep true of each other.

part of twoheaps

// Each wrapper has one count on its panel, and all that the panels hold is there.
spec fn are_joined(script: ScriptHeap, panels: PanelHeap) -> Bool {
  panels.is_sound()
    and (every token in script.tokens { token == no_slot or token < panels.all().size })
    and every panel, record in panels.all() {
      panels.script_counts(panel) == count_in(script.tokens, panel)
        and (record.wrapper == no_slot
          or (record.wrapper < script.tokens.size and script.tokens[record.wrapper] == panel))
        and every listener in record.listeners { script.slots.is_taken(listener) }
    }
}

// Each wrapper is the one that its panel holds. That's only untrue in the middle of a collection.
spec fn are_paired(script: ScriptHeap, panels: PanelHeap) -> Bool {
  every object, token in script.tokens {
    token == no_slot or (token < panels.all().size and panels.all()[token].wrapper == object)
  }
}

proof fn held_are_kept(script: ScriptHeap, earlier: ScriptHeap, panels: PanelHeap, held: [u32]) {
  require are_joined(earlier, panels), panels.are_held(held, panels.all().size)
  require script.tokens.size == earlier.tokens.size
  require every object in 0..earlier.tokens.size {
    if any_reaches(earlier.rows(), held, object) { script.has_kept(earlier, object) }
  }

  claim every record in panels.all() {
    (record.wrapper == no_slot or script.has_kept(earlier, record.wrapper))
      and every listener in record.listeners { script.has_kept(earlier, listener) }
  }

  prove every object in held { any_reaches(earlier.rows(), held, object) } by {
    reaches_itself(earlier.rows(), object)
  }

  prove every record in panels.all() {
    (record.wrapper == no_slot or record.tokens().has(record.wrapper))
      and every listener in record.listeners { record.tokens().has(listener) }
  }
}

// Whether a root, or an object that some panel holds, reaches this one.
spec fn is_traced(script: ScriptHeap, panels: PanelHeap, object: Int) -> Bool {
  script.roots_reach(object)
    or any record in panels.all() { any_reaches(script.rows(), record.tokens(), object) }
}
