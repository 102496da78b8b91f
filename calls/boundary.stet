// The calls by which panels hold script objects as listeners, and script holds panels by wrappers.

part of twoheaps

// Makes a panel hold a script object. An object that's added twice is there twice.
pub fn Heaps.add_listener(edit self, panel: Panel, listener: Object) fails Problem {
  claim succeeds == (@has_panel(panel) and @has_object(listener))
  claim every each: Panel {
    if @has_panel(each) {
      was = (old self).listener_slots(each)
      @listener_slots(each)
        == if succeeds and each == panel { was + [listener.handle.slot] } else { was }
    }
  }

  @panels.add_listener(@panel_slot(panel), @object_slot(listener))
}

// Undoes the newest `add_listener` of this object to this panel, and returns whether there was one.
pub fn Heaps.remove_listener(edit self, panel: Panel, listener: Object) -> ignorable Bool
    fails Problem {
  claim succeeds == (@has_panel(panel) and @has_object(listener))
  claim if succeeds {
    result == (old self).listener_slots(panel).has(listener.handle.slot)
  }

  claim every each: Panel {
    if succeeds and @has_panel(each) {
      was = (old self).listener_slots(each)
      now = @listener_slots(each)
      if each == panel { lacks_newest(now, was, listener.handle.slot) } else { now == was }
    }
  }

  @panels.remove_listener(@panel_slot(panel), @object_slot(listener))
}

// A panel's listeners, oldest first.
pub fn Heaps.listeners(self, panel: Panel) -> List<Object> fails Problem {
  claim succeeds == @has_panel(panel)
  claim if succeeds {
    result.map(listener => listener.handle.slot) == @listener_slots(panel)
      and every listener in result { @has_object(listener) }
  }

  @panels.listeners(@panel_slot(panel)).map(listener => @object_at(listener))
}

pub spec fn Heaps.is_wrapper(self, panel: Panel, object: Object) -> Bool {
  @has_panel(panel)
    and @has_object(object)
    and @panels.all()[panel.handle.slot].wrapper == object.handle.slot
}

// The object by which script holds a panel. The first call makes it, and it's then the same object,
// with all its properties, for as long as the panel lives.
pub fn Heaps.wrapper(edit self, panel: Panel) -> Object fails Problem {
  claim succeeds == (old self).has_panel(panel)
  claim if succeeds {
    @is_wrapper(panel, result)
      and ((old self).is_wrapper(panel, result)
        or (@is_new(old self, result) and @is_plain(result)))
      and every known: Object { known == result or not (old self).is_wrapper(panel, known) }
  }

  slot = @panel_slot(panel)
  if @panels.wrapper(slot) is some(known) { return @object_at(known) }
  wrapper = @script.allocate_wrapper(slot)
  @panels.adopt_wrapper(slot, wrapper)
  @object_at(wrapper)
}

// The panel that an object wraps, or none if it isn't a wrapper.
pub fn Heaps.wrapped_panel(self, object: Object) -> Panel? fails Problem {
  claim succeeds == @has_object(object)
  claim every panel: Panel {
    if succeeds { (result == panel) == @is_wrapper(panel, object) }
  }

  @panel_at(try @script.token(@object_slot(object)))
}
