// The boutique's app. A shopper opens three product galleries and closes two, which leak until a
// collection finds them. Script remembers how far each was scrolled, in a weak map that keeps none.
import twoheaps { Heaps, Object, Panel }

// A gallery holds a swipe listener, and the listener holds the gallery by its wrapper.
fn open_gallery(edit heaps: Heaps, window: Panel, product: Str) -> Panel {
  gallery = add_child(edit heaps, window)
  for _ in 0..4 { _ = add_child(edit heaps, gallery) }
  wrapper = heaps.wrapper(gallery)
  heaps.set(wrapper, "product", :text(product))
  on_swipe = heaps.new_object()
  heaps.set(on_swipe, "gallery", :object(wrapper))
  heaps.add_listener(gallery, on_swipe)
  gallery
}

fn add_child(edit heaps: Heaps, parent: Panel) -> Panel {
  child = heaps.new_panel()
  heaps.append_child(parent, child)
  heaps.release(child)
  child
}

// Names the galleries that are still in memory, by the property that was added to each wrapper.
fn report(edit heaps: Heaps, galleries: [Panel], scrolled: Object, event: Str) {
  var products = List<Text>()
  for gallery in galleries {
    if not heaps.has_panel(gallery) { continue }
    wrapper = heaps.wrapper(gallery)
    if heaps.get(wrapper, "product") is some(:text(product))
        and heaps.get_entry(scrolled, wrapper) is some(:number(photo)) {
      products.push("{product} at photo {photo}")
    }
  }

  Console.print(event)
  counts = "{heaps.panel_count()} panels, {heaps.object_count()} objects"
  Console.print("  {counts}, {heaps.entry_count(scrolled).with_noun("entry", "entries")}")
  Console.print("  {products.join(", ")}")
}

fn main() {
  var heaps = Heaps.new()
  window = heaps.new_panel()
  scarf = open_gallery(edit heaps, window, "silk scarf")
  coat = open_gallery(edit heaps, window, "wool coat")
  boots = open_gallery(edit heaps, window, "ankle boots")
  galleries = [scarf, coat, boots]
  scrolled = heaps.new_weak_map()
  heaps.root(scrolled)
  for at, gallery in galleries {
    heaps.set_entry(scrolled, heaps.wrapper(gallery), :number(at + 1))
  }

  report(edit heaps, galleries, scrolled, "Three galleries are open.")

  heaps.retain(coat)  // The animation that fades it out holds it, and tells the collector nothing.
  heaps.detach(scarf)
  heaps.detach(coat)
  heaps.trace_script()
  report(edit heaps, galleries, scrolled, "Two are closed, but neither heap can free them.")

  heaps.collect()
  report(
    edit heaps,
    galleries,
    scrolled,
    "A collection frees the scarf. An animation still holds the coat.",
  )

  heaps.release(coat)
  heaps.collect()
  report(
    edit heaps,
    galleries,
    scrolled,
    "The animation ends, and the next collection frees the coat.",
  )
}
