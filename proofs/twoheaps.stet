// What the two heaps keep true of each other.

part of twoheaps

// Each wrapper has one count on its panel, and all that the panels hold is there.
spec fn are_joined(script: ScriptHeap, panels: PanelHeap) -> Bool {
  panels.is_sound()
    and (every token in script.tokens { token == no_slot or token < panels.all().size })
    and every panel, record in panels.all() {
      panels.script_counts(panel) == count_in(script.tokens, panel)
        and (record.wrapper == no_slot
          or (record.wrapper < script.tokens.size and script.tokens[record.wrapper] == panel))
        and every listener in record.listeners { script.slots.is_taken(listener) }
    }
}

proof fn held_are_kept(script: ScriptHeap, earlier: ScriptHeap, panels: PanelHeap, held: [u32]) {
  require are_joined(earlier, panels), panels.are_held(held, panels.all().size)
  require script.tokens.size == earlier.tokens.size
  require every object in 0..earlier.tokens.size {
    if any_reaches(earlier.rows(), held, object) { script.has_kept(earlier, object) }
  }

  claim every record in panels.all() {
    (record.wrapper == no_slot or script.has_kept(earlier, record.wrapper))
      and every listener in record.listeners { script.has_kept(earlier, listener) }
  }

  prove every object in held { any_reaches(earlier.rows(), held, object) } by {
    reaches_itself(earlier.rows(), object)
  }

  prove every record in panels.all() {
    (record.wrapper == no_slot or record.tokens().has(record.wrapper))
      and every listener in record.listeners { record.tokens().has(listener) }
  }
}

spec fn are_reports(
  script: ScriptHeap,
  panels: PanelHeap,
  census: Census,
  summary: Summary,
) -> Bool {
  are_joined(script, panels)
    and census.is_of(panels)
    and summary.is_exact(script, census.holds.targets)
    and summary.has_wrappers(script)
}

proof fn reports_fit(script: ScriptHeap, panels: PanelHeap, census: Census, summary: Summary) {
  require are_reports(script, panels, census, summary)
  claim fit_together(census, summary)

  held_panels_exist(panels)
}
