// The steps of `collect` and `trace_script`, which work on the two heaps by their slots.

part of twoheaps

// The heaps are only there for the claim. The collector goes by their reports alone.
fn find_dead(
  census: Census,
  summary: Summary,
  script: ProofOnly<ScriptHeap>,
  panels: ProofOnly<PanelHeap>,
) -> List<u32> {
  proved require are_reports(script, panels, census, summary)
  claim are_dead(script, panels, result)

  dead = find_dead_panels(census, summary)
  prove every kept: Kept {
    if kept.is_enough(census, summary) {
      every panel in 0..panels.all().size {
        kept.panels[panel] or not is_live_panel(script, panels, panel)
      }
    }
  } by {
    reports_miss_nothing(script, panels, census, summary, kept)
  }

  proof live_is_enough(script, panels)
  proof reports_add_nothing(script, panels, census, summary, live_things(script, panels))
  dead
}

// Nothing is freed on the collector's word. With the dead panels unlinked, each heap frees what it
// then finds unheld, by its own rules.
fn free_dead(edit script: ScriptHeap, edit panels: PanelHeap, dead: [u32]) {
  proved require are_joined(script, panels) and are_dead(script, panels, dead)
  claim has_collected(script, panels, old script, old panels)

  panels.unlink(dead)
  spec unlinked = panels
  trace_held(edit script, edit panels)
  prove every object in 0..script.tokens.size {
    is_live_object(old script, old panels, object) or not script.slots.is_taken(object)
  } by {
    trace_keeps_no_more(old script, old panels, unlinked, dead, object)
  }

  proof live_are_left(script, panels, old script, old panels)
  prove every panel: Int {
    is_live_panel(old script, old panels, panel) or not panels.slots.is_taken(panel)
  } by {
    dead_is_gone(script, panels, old script, old panels, panel)
  }
}

// Frees the objects that no root or panel reaches, and gives back their counts on panels.
fn trace_held(edit script: ScriptHeap, edit panels: PanelHeap) {
  proved require are_joined(script, panels)
  claim are_joined(script, panels) and panels.has_only_freed(old panels)
  claim script.slots.only_freed((old script).slots) and identical(script.roots, (old script).roots)
  claim script.has_kept_weak(old script)
  claim every object in 0..script.tokens.size {
    if is_traced(old script, old panels, object) {
      script.has_kept(old script, object)
    } else {
      not script.slots.is_taken(object)
    }
  }

  held = panels.held_tokens()
  proof traces_from_held(script, panels, held)
  freed_tokens = script.trace(held)
  proof held_are_kept(script, old script, panels, held)
  prove every token in freed_tokens { token < panels.all().size } by {
    prove count_in(freed_tokens, token) > 0 and count_in((old script).tokens, token) > 0
  }

  for at, panel in freed_tokens {
    invariant panels.is_sound() and panels.has_only_freed(old panels)
    invariant every each in 0..panels.all().size {
      panels.script_counts(each)
        == count_in(script.tokens, each) + count_in(freed_tokens[at..], each)
    }

    prove count_in(freed_tokens[at..], panel) > 0
    panels.drop_reference(panel)
  }
}
