// The call that swaps a placeholder for a gallery.

part of twoheaps

pub spec fn Heaps.has_parent(self, panel: Panel) -> Bool {
  @has_panel(panel) and @panels.all()[panel.handle.slot].parent != no_slot
}

pub spec fn Heaps.has_wrapper(self, panel: Panel) -> Bool {
  @has_panel(panel) and @panels.all()[panel.handle.slot].wrapper != no_slot
}

// The first thing that stands in the way of a swap.
pub spec fn Heaps.swap_problem(self, placeholder: Panel, gallery: Panel) -> Problem? {
  if not (@has_panel(placeholder) and @has_panel(gallery)) { return :freed_panel }
  if not @has_parent(placeholder) { return :no_parent }
  if @is_within(placeholder, gallery) { return :inside_itself }
  if @retains(placeholder) > 0 or @panels.is_linked_to(placeholder.handle.slot) {
    return :still_held
  }

  if @has_wrapper(placeholder) and @has_wrapper(gallery) { return :both_wrapped }
  none
}

// Puts the gallery in the placeholder's position, gives it the placeholder's listeners and wrapper,
// and frees the placeholder. The gallery leaves any parent that it had, and keeps all that it
// holds.
pub fn Heaps.swap_panel(edit self, placeholder: Panel, gallery: Panel) fails Problem {
  claim match (old self).swap_problem(placeholder, gallery) {
    some(problem) => fails problem
    none => succeeds and not @has_panel(placeholder)
  }

  // It never closes a cycle, which a walk up the tree would go round forever.
  claim if succeeds {
    parent = (old @panels).all()[placeholder.handle.slot].parent
    not is_inside(@panels.all(), parent, gallery.handle.slot)
  }

  // Whatever in script held the placeholder holds the gallery, since that has the same wrapper. No
  // object is made or freed, and the claims on `Heaps` say that none changes what it holds.
  claim every object: Object {
    if succeeds and (old self).is_wrapper(placeholder, object) { @is_wrapper(gallery, object) }
  }

  claim every object: Object { @has_object(object) == (old self).has_object(object) }

  // No other panel gains a wrapper.
  claim every each: Panel {
    if @has_wrapper(each) {
      (old self).has_wrapper(each) or (each == gallery and (old self).has_wrapper(placeholder))
    }
  }

  // The gallery has left its parent, and is where the placeholder was.
  claim every each: Panel {
    if succeeds and @has_panel(each) {
      listeners = (old self).listener_slots(each)
      moved = (old self).listener_slots(placeholder)
      others = lacking((old self).child_slots(each), gallery.handle.slot)
      @child_slots(each) == replaced(others, placeholder.handle.slot, gallery.handle.slot)
        and @listener_slots(each) == if each == gallery { listeners + moved } else { listeners }
    }
  }

  from = @panel_slot(placeholder)
  to = @panel_slot(gallery)
  if @panels.parent(from) is none { fail :no_parent }
  if @panels.is_within(from, to) { fail :inside_itself }
  if @panels.is_retained_or_linked(from) { fail :still_held }
  if @panels.wrapper(from) is some(wrapper) {
    // A panel has one wrapper, which has to stay the same object as long as the panel lives.
    if @panels.wrapper(to) is not none { fail :both_wrapped }
    @script.set_token(wrapper, to)
  }

  @panels.swap(from, to)
}
