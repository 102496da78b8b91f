# twoheaps
A collector for dead cycles that run between a traced script heap and a counted tree of panels. A panel holds a script listener, the listener holds the panel, and neither heap can free them, because neither can see inside the other. This package simulates both heaps, and collects across them.

Add it with `stet add PATH_TO_THIS_FOLDER boutique/twoheaps`, and then:

```stet
import boutique/twoheaps { Heaps }

fn main() {
  var heaps = Heaps.new()
  gallery = heaps.new_panel()
  wrapper = heaps.wrapper(gallery)  // This is how script holds a panel.
  on_swipe = heaps.new_object()
  heaps.set(on_swipe, "gallery", :object(wrapper))
  heaps.add_listener(gallery, on_swipe)

  heaps.release(gallery)
  heaps.trace_script()
  Console.print("leaked: {heaps.has_panel(gallery)}")  // leaked: true

  heaps.collect()
  Console.print("leaked: {heaps.has_panel(gallery)}")  // leaked: false
}
```

demo/main.stet tells the boutique's story at more length. Build and run it with `stet build demo/main.stet -o tmp/demo && tmp/demo`.

## The calls
| For | Methods of `Heaps` |
|-|-|
| Script objects | `new_object`, `root`, `unroot`, `has_object`, `object_count` |
| Their properties, which hold a number, a text or an object | `set`, `get`, `delete`, `property_names` |
| Panels | `new_panel`, `retain`, `release`, `reference_count`, `has_panel`, `panel_count` |
| The tree | `append_child`, `detach`, `parent`, `children` |
| Other links between panels | `add_link`, `remove_link`, `links` |
| Panels that hold script | `add_listener`, `remove_listener`, `listeners` |
| Script that holds panels | `wrapper`, `wrapped_panel` |
| Freeing | `trace_script` runs the script heap's own collector, and `collect` collects both heaps |
| Looking at the condensed graph | `condense`, whose result has `boundary`, `reached_from`, `reached_from_roots`, `node_count` and `link_count` |

An `Object` or a `Panel` is a handle, and keeps nothing alive. `root` keeps an object, and `retain` keeps a panel. A new panel comes retained once, and a new object isn't rooted. A call that's given a freed handle fails with a `Problem`. Use a handle only with the `Heaps` that made it, since that isn't checked.

## How a collection works
1. **The panels report** their counts, their links, and which script objects they hold (heaps/panels.stet).
2. **The script heap is condensed** to a graph of which boundary objects reach which. Those are the wrappers and the listeners. Cycles become one node, chains become one link, and what leads to no boundary object is left out (collector/condense.stet). With b boundary objects there are at most b(b + 1)/2 links, and never more than the heap has references and roots (collector/shrink.stet).
3. **The two are joined.** A panel with more counts than known links is held from outside. What such panels and the script's roots reach is live (collector/join.stet).
4. **The other panels are unlinked.** Counting and an ordinary trace then free them and their script objects.

## Speed
test/large.stet builds heaps in seven shapes, and times their collections. On one core of a shared machine:

| Heap | All of it live | All of it dead |
|-|-:|-:|
| 100,000 galleries: 500,000 panels and a million objects | 0.10 s | 0.18 s |
| A chain of a million objects | 0.04 s | 0.05 s |
| A tree a million panels deep | 0.08 s | 0.12 s |
| A million objects with random references | 0.32 s | 0.35 s |

A collection visits both heaps whole, and takes linear time, with one exception. If a huge tangle lies between a few boundary objects, shrinking it takes a pass for each 64 of them, which came to 7 s for ten million objects. Other calls take constant time for each thing that they add, list or free, except that removing a listener or a link scans that panel's own, and appending a panel that has children walks up from its new parent. Addresses have 32 bits, so a heap with about a billion things or references panics.

## What's proved
- Given the joined graph, the collector keeps each panel with an unexplained count, the script's roots, and all that those reach. It keeps nothing else. Building that graph from the two heaps, and listing and unlinking the other panels, are only tested.
- A call that fails changes nothing.
- Once `has_object` or `has_panel` has said that a handle's thing is freed, no later call makes the handle valid again. That each call refuses such a handle is only tested.

## What's tested, or checked as it runs
- The condensed graph is exact. It's compared with a plain search, on every heap of three objects and on random ones. Its limits on size are tested too.
- A collection frees all that's unreachable, and leaves the rest as it was, including each wrapper's identity and added properties. Random calls are compared with a plain version that sees both heaps as one graph (tests/plain.tests).
- Every collection checks that no panel has more known links than counts, and that the panels that were freed are exactly those that it found dead. It panics if not.
