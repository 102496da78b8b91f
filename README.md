# twoheaps
A collector for dead cycles that run between a traced script heap and a counted tree of panels. A panel holds a script listener, the listener holds the panel, and neither heap can free them, because neither can see inside the other. This package simulates both heaps, and collects across them.

Add it with `stet add PATH_TO_THIS_FOLDER boutique/twoheaps`, and then:

```stet
import boutique/twoheaps { Heaps }

fn main() {
  var heaps = Heaps.new()
  gallery = heaps.new_panel()
  wrapper = heaps.wrapper(gallery)  // This is how script holds a panel.
  on_swipe = heaps.new_object()
  heaps.set(on_swipe, "gallery", :object(wrapper))
  heaps.add_listener(gallery, on_swipe)

  heaps.release(gallery)
  heaps.trace_script()
  Console.print("leaked: {heaps.has_panel(gallery)}")  // leaked: true

  heaps.collect()
  Console.print("leaked: {heaps.has_panel(gallery)}")  // leaked: false
}
```

Script can remember a gallery without keeping it, in a weak map or by a weak reference:

```stet
import boutique/twoheaps { Heaps }

fn main() {
  var heaps = Heaps.new()
  scrolled = heaps.new_weak_map()
  heaps.root(scrolled)
  gallery = heaps.new_panel()
  wrapper = heaps.wrapper(gallery)
  heaps.set_entry(scrolled, wrapper, :number(240))
  last_seen = heaps.new_weak_reference(wrapper)
  heaps.root(last_seen)

  heaps.collect()
  Console.print("kept: {heaps.get_entry(scrolled, wrapper) == :number(240)}")  // kept: true

  heaps.release(gallery)
  heaps.collect()
  Console.print("entries: {heaps.entry_count(scrolled)}")  // entries: 0
  Console.print("gone: {heaps.weak_target(last_seen) is none}")  // gone: true
}
```

When the real gallery is ready, one call swaps its placeholder for it:

```stet
import boutique/twoheaps { Heaps }

fn main() {
  var heaps = Heaps.new()
  window = heaps.new_panel()
  placeholder = heaps.new_panel()
  heaps.append_child(window, placeholder)
  heaps.release(placeholder)
  wrapper = heaps.wrapper(placeholder)

  gallery = heaps.new_panel()
  heaps.swap_panel(placeholder, gallery)
  Console.print("in place: {heaps.children(window) == [gallery]}")  // in place: true
  Console.print("same wrapper: {heaps.wrapper(gallery) == wrapper}")  // same wrapper: true
  Console.print("freed: {not heaps.has_panel(placeholder)}")  // freed: true
}
```

demo/main.stet tells the boutique's story at more length. Build and run it with `stet build demo/main.stet -o tmp/demo && tmp/demo`.

## The calls
| For | Methods of `Heaps` |
|-|-|
| Script objects | `new_object`, `root`, `unroot`, `has_object`, `object_count` |
| Their properties, which hold a number, a text or an object | `set`, `get`, `delete`, `property_names` |
| Weak references | `new_weak_reference`, `weak_target` |
| Weak maps, whose entries hold a number, a text or an object | `new_weak_map`, `set_entry`, `get_entry`, `delete_entry`, `entry_count` |
| Panels | `new_panel`, `retain`, `release`, `reference_count`, `has_panel`, `panel_count` |
| The tree | `append_child`, `detach`, `parent`, `children` |
| Other links between panels | `add_link`, `remove_link`, `links` |
| Panels that hold script | `add_listener`, `remove_listener`, `listeners` |
| Script that holds panels | `wrapper`, `wrapped_panel` |
| Swapping a placeholder for a gallery | `swap_panel` |
| Freeing | `trace_script` runs the script heap's own collector, and `collect` collects both heaps |
| Looking at the condensed graph | `condense`, whose result has `boundary`, `reached_from`, `reached_from_roots`, `node_count` and `link_count` |

An `Object` or a `Panel` is a handle, and keeps nothing alive. `root` keeps an object, and `retain` keeps a panel. A new panel comes retained once, and a new object isn't rooted. A call that's given a freed handle fails with a `Problem`. Use a handle only with the `Heaps` that made it, since that isn't checked: another `Heaps` may take it for one of its own things.

Weak references and weak maps are script objects like any other, and start unrooted. A weak reference gives its target until that's freed, and none ever after. An entry keeps neither its map nor its key. It keeps its value just when both of those are reached, by any way through either heap, and it goes when either is freed. `trace_script` starts from every panel's wrapper, so a wrapper stays a key or a target as long as its panel lives. Using another object as one of these fails with `not_weak_map` or `not_weak_reference`, unless the call was also given a freed handle.

In the condensed graph, an entry counts for a boundary object that alone reaches both its map and its key, and for the roots if they together reach both. A weak reference never counts.

### Swapping
`swap_panel(placeholder, gallery)` puts the gallery in the placeholder's position among its parent's children. The gallery leaves any parent that it had, even the placeholder, and keeps its own children, links and retains. The placeholder's listeners follow the gallery's own. Its wrapper, if it has one, becomes the gallery's, and is still the same object, key and target. The placeholder is freed at once, and lets go of its other children and its links.

A swap is refused with the first of these that applies:
1. `freed_panel`: either panel has been freed.
2. `no_parent`: the placeholder has no parent.
3. `inside_itself`: the gallery is the placeholder, or contains it.
4. `still_held`: the placeholder is retained, or some panel links to it.
5. `both_wrapped`: each has a wrapper, and the gallery can't give up its own. So if the placeholder has one, don't ask for the gallery's until after the swap.

## How a collection works
1. **The panels report** their counts, their links, and which script objects they hold (heaps/panels.stet).
2. **The script heap is condensed** to a graph of which boundary objects reach which. Those are the wrappers and the listeners. Cycles become one node, chains become one link, and what leads to no boundary object is left out (collector/condense.stet). With b boundary objects there are at most b(b + 1)/2 links, and never more than the heap has references and roots (collector/shrink.stet). Entries raise those limits, as below.
3. **The two are joined.** A panel with more counts than known links is held from outside. What such panels and the script's roots reach is live (collector/join.stet). An entry is followed once its map and its key have both been reached (collector/rounds.stet).
4. **The other panels are unlinked.** Counting and an ordinary trace then free them and their script objects.

### Entries and the graph's size
An entry *matters* if its value is, or reaches by properties, a boundary object, or the map or key of an entry that matters (collector/matters.stet). Entries that lead only to one another don't, and nor does a cache that leads to no wrapper or listener. Those add nothing to the graph, and the trace still keeps each value while its map and key live. Weak references add nothing either.

An entry that matters is one more link, which leads from its map and its key together. Its map, key and value are condensed as boundary objects are, though `boundary` doesn't list them. Say that e entries matter, and that k objects are boundary objects or the map, key or value of one of those, so k is at most b + 3e.
- There are never more links than the heap has references and roots, plus e.
- If k is under 1,024, or e is 0, there are at most k(k + 1)/2 + e links. Otherwise only the first limit holds, since keeping to this one could take more than linear time.

## Speed
test/large.stet builds heaps in seven shapes, and times their collections. On one core of a shared machine:

| Heap | All of it live | All of it dead |
|-|-:|-:|
| 100,000 galleries: 500,000 panels and a million objects | 0.10 s | 0.18 s |
| A chain of a million objects | 0.04 s | 0.05 s |
| A tree a million panels deep | 0.08 s | 0.12 s |
| A million objects with random references | 0.32 s | 0.35 s |
| 100,000 galleries chained by entries, in order (test/entries.stet) | 0.10 s | 0.09 s |
| The same, shuffled | 0.21 s | 0.09 s |

A collection visits both heaps whole, and takes linear time, except for the tangles below. The same goes for `condense`, and `trace_script` takes linear time. Entries add only linear time to all three, however they're chained.

`reached_from` and `reached_from_roots` take time for just the part of the condensed graph that's reached. An entry that doesn't matter is never in that part. One that matters is in it only if its map or its key is reached, whichever of those two objects is in fewer entries, so a large map that many listeners share doesn't slow each of them down. That holds whatever cycles the two are on, and whether you count all their entries or just those that matter. Condensing 100,000 galleries that share a cache, and asking about every listener, takes about 0.05 s (test/caches.stet).

Other calls take constant time on average for each thing that they add, list or free, except that removing a listener or a link scans that panel's own, and appending a panel takes time for its new parent's depth or for the panels inside it, whichever is less. A swap takes as long as appending the gallery there would, plus time for the listeners that it moves and for the panels that it frees, with their children and links. 100,000 shuffled swaps take 0.04 s (test/swaps.stet).

Addresses have 32 bits, so a heap with about a billion things or references panics.

### What's slow
slow/limits.stet measures each of these. On a busy machine they can take several times as long.

**A short answer can be slow, even without entries.** Each call walks all the nodes that it reaches, and shares no work with other calls. So asking about n listeners that each reach n nodes takes quadratic time: twice as many take four times as long. Say that each order holds the order before it and one of three tabs' wrappers, and has a listener that holds it. Asking about 20,000 listeners took 3.4 s, and 40,000 took 14 s, for at most four objects each.

**So can one whose listeners share many entries that matter,** and that's quadratic too. Say that n listeners hold a store, which holds a weak map and its n keys, and that each value holds the window's wrapper. Every answer then follows all n entries to find two objects. Asking about 10,000 listeners took 4.8 s, and 20,000 took 23 s. The map, key and value of such an entry are also nodes, which take time whenever they're reached by properties, even if the entry isn't looked at. If the store holds the values in place of the keys, the same questions take 2.0 s and 7.9 s.

**Collecting or condensing a huge tangle takes more than linear time.** If the tangle has more links than the boundary objects have pairs, shrinking it takes a pass over it for each 64 boundary objects. So the time grows as the references times the boundary objects. At worst that's r√r for r references, where four times the heap takes eight times as long, or more as it outgrows the processor's caches. Say that after 3,500 wrappers come ten million objects, each holding the one before it and two random earlier ones, and that the last 3,500 are listeners. One collection took 23 s, and other runs have taken from 30 s to 83 s. With a quarter of the objects and half the wrappers and listeners, it took 1.7 s. A heap where some entry matters gets at most 16 passes, and may have a larger graph instead. One where none matters takes as long as it would without entries.

## What's proved
These are claims in twoheaps.stet, about the calls that you make, in every state that the heaps can get into.
- **The condensed graph is exact.** `boundary` has just the panels' wrappers and listeners. `reached_from` and `reached_from_roots` return just the boundary objects that are reached by properties, and by entries whose map and key are both reached.
- **A collection frees exactly what no root and no retained panel reaches,** through both heaps and their entries, and `freed_panels` has just the panels that it freed. What's kept has the same properties, children, links, listeners and wrapper. A kept panel does lose a dead parent, and the counts that dead panels had on it.
- **Each count is explained.** `reference_count` is a panel's retains, plus one each for its parent, its wrapper and every link to it. So the counts that no known link explains are just the retains. No call frees a retained panel, and nothing that a panel, a property or a root holds has been freed.
- **A wrapper keeps its identity and its properties as long as its panel lives.** `wrapper` always returns the same object for a panel. `wrapped_panel` returns that panel, until a swap hands the wrapper to a gallery. For any object, `get` returns what `set` stored until that property is set again or deleted.
- **An entry stays, with its value and all that the value reaches, as long as its map and its key both live.** `get_entry` returns what `set_entry` stored until that entry is set again or deleted, and `delete_entry` says whether it was there. A new map has no entries, and a new object is the key of none. `entry_count` is the number of entries that the map has.
- **Nothing weak keeps an object.** Each object that a collection keeps is a root, a kept panel's wrapper or listener, a property of another kept object, or the value of an entry whose map and key are other kept objects.
- **A weak reference or an entry never gives something freed, or what took its place.** `weak_target` returns the object that the reference was made for until that's freed, and then none.
- **After a swap, whatever in script held the placeholder holds the gallery.** The placeholder's wrapper is the gallery's, and no other panel gains one. No script object is made or freed, and no property, entry, weak reference or root changes.
- A swap is refused just when one of the five problems above applies, and gives the first that does.
- Any other swap frees the placeholder. The gallery takes its position, and gets its listeners after its own. The panels that are left have no other change to their children, links, listeners or retains, and none ends up inside itself.
- That isn't a promise that the gallery or its new parent survives the swap. A parent that was only held by way of the placeholder is freed with it. The gallery then has no parent, and is freed too unless something else holds it.
- An object is a root until `unroot` has been called as often as `root`, and no other call changes that. A new object, or a new wrapper, is one that wasn't there, and has no properties.
- `children`, `links` and `listeners` return what was added to a panel and not yet removed or moved away, in order. No other call but a swap changes them while the panel lives. `parent` agrees with `children`.
- `append_child` refuses two live panels just when the parent is the child or is inside it, and it never leaves a panel inside itself.
- `trace_script` frees exactly the objects that the roots and the panels' wrappers and listeners don't together reach. No other call but `collect` frees an object.
- A call that fails changes nothing.
- Once `has_object` or `has_panel` has said that a handle's thing is freed, no later call makes the handle valid again.
- A new object or panel takes the place of a freed one if there is any, until that place has been used two billion times (store/slots.stet). Reusing the room of properties, texts and entries is only tested.

The proofs stop here:
- They cover calls that return. That a call ends and doesn't panic is only tested.
- They're about one `Heaps`. A handle from another may be taken for one of its own things.
- They assume the claims of Stet's own libraries, such as the search in `graph`.

collector/live.stet says what a collection has to keep, and collector/reach.stet and collector/reach_entries.stet say what it means to reach an object. Those count every entry, so leaving out the ones that don't matter is proved to change no answer. The lemmas are in the proofs/ folders.

## What's tested, or checked as it runs
- Random calls are compared with a plain version that sees both heaps as one graph (tests/plain.tests), with objects that are small and ones that are large enough to be indexed, and with weak things and without. Swaps are among those calls, and have a run of their own in tangled trees. That also covers what isn't proved: `property_names`, what `delete` returns, `object_count`, `panel_count`, the numbers in a `Collection`, and that the condensed graph's lists are in order and have no repeats.
- The condensed graph's limits on size are only tested. The limits by pairs, with entries and without, and both ways of shrinking, are tested on the graph that `collect` and `condense` use. On random heaps, the graph is checked against both limits, counted over the entries that the plain version says matter, and has to be the same size once the others are deleted. It's also compared with a plain search, on every heap of three objects and on random ones.
- Speed is only tested. test/growth.stet fails if building a tree, or making a small call for each of many galleries, takes quadratic time. It leaves out removing many listeners or links from one panel, which does. test/entries.stet fails if collecting or tracing a chain of 100,000 entries takes two seconds, and test/swaps.stet if 100,000 swaps do. test/caches.stet fails if condensing and asking about 100,000 listeners does, for some forty ways of sharing a cache, or if an unrelated cache swells the graph.
- That each call refuses a freed handle is tested call by call, and so is which `Problem` a refused call gives. For a swap, both are proved too.
- Opening, closing and collecting galleries over and over needs no more slots or property cells (twoheaps.tests). Entries whose key or map was freed leave nothing in the tables, which is tested there too. That strings reuse their room is tested in store/.
- Every collection also checks that no panel has more known links than counts, and that the panels that were freed are exactly those that it found dead. It panics if not. The proof of what a collection frees doesn't rest on the second check.
