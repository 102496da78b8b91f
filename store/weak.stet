// What makes some script objects weak references. It's kept apart from the properties, so no trace
// follows it by accident, and other objects pay nothing for it.

import ./slots { Handle }

pub type WeakTables {
  // Each weak reference's target. A handle stops working when its object is freed, so a trace has
  // nothing to clear.
  pub readonly targets: Map<u32, Handle>,
}

pub fn WeakTables.new() -> WeakTables { WeakTables { targets: Map() } }

pub fn WeakTables.add_reference(edit self, reference: u32, target: Handle) {
  @targets[reference] = target
}

// Forgets the weak references that aren't marked.
pub fn WeakTables.sweep(edit self, is_marked: [Bool]) {
  @targets.retain((reference, _) => is_marked[reference])
}
