// What a collection has to keep, as if both heaps were one graph. Only claims use this, and it's
// written without the census, the counts or the condensed graph, since it judges those.

import ../heaps/panels { PanelHeap }
import ../heaps/script { ScriptHeap }
import ../store/slots { no_slot }
import ./reach { is_flagged }
import ./reach_entries { is_whole }

// A choice of panels and objects, with a flag for each slot.
pub spec data Things { panels: List<Bool>, objects: List<Bool> }

// It has the roots and the retained panels, and all that anything in it holds. An entry's value
// is held by its map and its key together, and a weak reference holds nothing.
pub spec fn Things.is_enough(self, script: ScriptHeap, panels: PanelHeap) -> Bool {
  @panels.size == panels.all().size
    and is_whole(script.rows(), script.weak.all_object_entries(), @objects)
    and (every root, _ in script.roots { is_flagged(@objects, root) })
    and (every object, token in script.tokens {
      token == no_slot or is_flagged(@panels, token) or not is_flagged(@objects, object)
    })
    and every panel, record in panels.all() {
      if @panels[panel] {
        (every target in record.children + record.links { is_flagged(@panels, target) })
          and every object in record.tokens() { is_flagged(@objects, object) }
      } else {
        record.retains == 0
      }
    }
}

// A thing is live if no choice is enough without it. That is, a root or a retained panel reaches
// it.
pub spec fn is_live_panel(script: ScriptHeap, panels: PanelHeap, panel: Int) -> Bool {
  opaque
  every things: Things {
    is_flagged(things.panels, panel) or not things.is_enough(script, panels)
  }
}

pub spec fn is_live_object(script: ScriptHeap, panels: PanelHeap, object: Int) -> Bool {
  opaque
  every things: Things {
    is_flagged(things.objects, object) or not things.is_enough(script, panels)
  }
}
