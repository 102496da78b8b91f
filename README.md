# twoheaps
This package finds and frees dead cycles that run between two heaps. It simulates an app that has both. The *script heap* holds objects, and frees them by tracing what can still be reached. The other heap holds a tree of *panels*, which are interface elements, and frees a panel when its count of references falls to zero.

When a panel holds a script object that holds the panel, neither heap can free them, because neither can see inside the other. That's how a shopping app leaks each product gallery that it closes. One call, `collect`, frees such cycles on both sides.

## Five words
- A **listener** is a script object that a panel holds.
- A **wrapper** is the script object by which script holds a panel. A panel has at most one, and each of the two holds the other.
- A **boundary object** is a wrapper or a listener. These are where the two heaps meet.
- A **root** is a script object that your app keeps alive, as a global variable would. A new object isn't a root until you call `root`.
- To **retain** a panel is to keep it alive from outside both heaps, until you `release` it. A new panel comes retained once.

A collection keeps all that the roots and the retained panels reach, and frees everything else.

## Collect a leak
In your own Stet project, run `stet add PATH_TO_THIS_FOLDER boutique/twoheaps`. Put this in src/main.stet, and run it with `stet run src/main.stet`.

```stet
import boutique/twoheaps { Heaps }

fn main() {
  var heaps = Heaps.new()
  gallery = heaps.new_panel()
  wrapper = heaps.wrapper(gallery)
  on_swipe = heaps.new_object()
  heaps.set(on_swipe, "gallery", :object(wrapper))
  heaps.add_listener(gallery, on_swipe)

  heaps.release(gallery)
  heaps.trace_script()  // The script heap's own collector can't free the cycle.
  Console.print("leaked: {heaps.has_panel(gallery)}")  // leaked: true

  heaps.collect()
  Console.print("leaked: {heaps.has_panel(gallery)}")  // leaked: false
}
```

For a longer story, run `stet run demo/main.stet` in this folder.

## The calls
These are the methods of `Heaps`. Each is described in its file in calls/.

| For | Methods |
|-|-|
| Script objects | `new_object`, `root`, `unroot`, `has_object`, `object_count` |
| Their properties, which hold a number, a text or an object | `set`, `get`, `delete`, `property_names` |
| Weak references | `new_weak_reference`, `weak_target` |
| Weak maps | `new_weak_map`, `set_entry`, `get_entry`, `delete_entry`, `entry_count` |
| Panels | `new_panel`, `retain`, `release`, `reference_count`, `has_panel`, `panel_count` |
| The tree | `append_child`, `detach`, `parent`, `children` |
| Links, by which a panel holds one that needn't be its child | `add_link`, `remove_link`, `links` |
| Listeners and wrappers | `add_listener`, `remove_listener`, `listeners`, `wrapper`, `wrapped_panel` |
| Replacing a panel | `swap_panel` |
| Freeing | `collect`, `trace_script` |
| Finding a leak | `condense` |

An `Object` or a `Panel` is only a handle, and keeps nothing alive. No object is freed until you collect or trace. A call that's given a freed handle fails with a `Problem` that says so, whatever else is wrong. Use a handle only with the `Heaps` that made it, because another may take it for one of its own.

### Remember a gallery without keeping it
Weak references and weak maps are script objects, so they start unrooted too. A weak reference gives its target until that's freed, and none after. A weak map has an *entry* for each of its keys, which holds a number, a text or an object. An entry keeps neither its map nor its key. It keeps its value while both of those live, and goes when either is freed. Using another object as one of these fails with `not_weak_map` or `not_weak_reference`.

```stet
import boutique/twoheaps { Heaps }

fn main() {
  var heaps = Heaps.new()
  scrolled = heaps.new_weak_map()
  heaps.root(scrolled)
  gallery = heaps.new_panel()
  wrapper = heaps.wrapper(gallery)
  heaps.set_entry(scrolled, wrapper, :number(240))

  heaps.collect()
  Console.print("entries: {heaps.entry_count(scrolled)}")  // entries: 1

  heaps.release(gallery)
  heaps.collect()
  Console.print("entries: {heaps.entry_count(scrolled)}")  // entries: 0
}
```

### Swap a placeholder for the real gallery
`swap_panel(placeholder, gallery)` puts the gallery in the placeholder's position. The gallery leaves any parent that it had, and keeps its own children, links and retains. It gets the placeholder's listeners after its own, and the placeholder's wrapper if there is one. The placeholder is freed at once, and lets go of its other children and its links. If those were all that held its parent, the parent is freed too, and so is the gallery unless something else holds it.

A swap is refused with the first of these problems that applies:
1. `freed_panel`: Either panel has been freed.
2. `no_parent`: The placeholder has no parent.
3. `inside_itself`: The gallery is the placeholder, or contains it.
4. `still_held`: The placeholder is retained, or some panel links to it.
5. `both_wrapped`: Each has a wrapper. So don't ask for the gallery's wrapper until after the swap.

### Find out what holds a gallery
`condense` shrinks the script heap to a *condensed graph* of which boundary objects reach which. A collection makes the same graph, and joins it with the panels' counts to find what nothing outside holds.

The graph's `boundary` lists those objects, and `reached_from` and `reached_from_roots` list the ones that are reached through the script heap. An entry counts for an object that alone reaches both its map and its key, and for the roots if they together reach both. A weak reference never counts. `node_count` and `link_count` give the graph's size.

## What's proved
`stet prove` proves these of the calls that you make, in every state that the heaps can get into. The claims are in twoheaps.stet, laws.stet and calls/.
- **A collection frees exactly what no root and no retained panel reaches,** and `freed_panels` has just the panels that it freed. What's kept has the same properties, children, links, listeners and wrapper.
- **Nothing weak keeps an object.** Each object that a collection keeps is a root, a kept panel's wrapper or listener, a property of another kept object, or the value of an entry whose map and key are other kept objects.
- **A trace frees exactly the objects that the roots and the boundary objects don't together reach.** No other call but `collect` frees an object.
- **The condensed graph is exact.** `boundary`, `reached_from` and `reached_from_roots` return just the objects that are described above.
- **Each count is explained.** `reference_count` is a panel's retains, plus one each for its parent, its wrapper and every link to it. An object stays a root until `unroot` has been called as often as `root`, and the same goes for retaining and releasing a panel. No call frees either.
- **A wrapper keeps its identity and its properties as long as its panel lives,** and `wrapped_panel` returns that panel.
- **What you store stays.** `get` and `get_entry` return what was set, until it's set again or deleted. An entry lasts as long as its map and its key both live, and `entry_count` and `delete_entry` agree with it. A new object has no properties or entries.
- **The tree is what you built.** `children`, `links` and `listeners` return what was added and not yet removed or moved, in order, and `parent` agrees with `children`. `append_child` refuses two live panels just when the parent is the child or is inside it, and never leaves a panel inside itself.
- **After a swap, whatever in script held the placeholder holds the gallery.** A swap is refused just as the list above says. Any other frees the placeholder, and gives its position, listeners and wrapper to the gallery. It leaves no panel inside itself, changes nothing else that the remaining panels hold, and makes or frees no script object. It isn't promised that the gallery or its parent survives.
- **Nothing freed comes back.** A freed handle stays freed, and no panel, property, root, entry or weak reference gives something that was freed, or what took its place. `weak_target` returns its object until that's freed.
- **A call that fails changes nothing.**
- **A new object or panel takes the place of a freed one** if there is any, until that place has been used two billion times. This claim is in store/slots.stet.

The proofs cover the calls that return, on one `Heaps` with its own handles. They assume the claims of Stet's own libraries.

## What's only tested
`stet test --scripts` runs the tests, and the timing scripts in test/.
- Random calls are compared with a plain version that sees both heaps as one graph (tests/plain.tests). That covers `property_names`, what `delete` returns, `object_count`, `panel_count`, the numbers in a `Collection`, and that the condensed graph's lists are in order and have no repeats.
- That calls end and don't panic is only tested. So is which `Problem` a refused call gives, except for a swap.
- Speed, the limits on the graph's size, and reusing the room of properties, texts and entries are only tested. The scripts fail if building trees, swapping, chaining entries or sharing a cache takes quadratic time.

Every collection also checks, as it runs, that no panel has more known references than counts, and that it freed just the panels that it found dead. It panics if not.

## Speed and limits
Collecting, tracing and condensing visit whole heaps, and take linear time, apart from the tangles below. Entries add only linear time to each. These collections were timed on one core of a shared machine, by test/large.stet and test/entries.stet.

| Heap | All of it live | All of it dead |
|-|-:|-:|
| 100,000 galleries, with 500,000 panels and a million objects | 0.10 s | 0.18 s |
| A chain of a million objects | 0.04 s | 0.05 s |
| A tree a million panels deep | 0.08 s | 0.12 s |
| A million objects with random references | 0.32 s | 0.35 s |
| 100,000 galleries chained by entries, in order | 0.10 s | 0.09 s |
| The same, shuffled | 0.21 s | 0.09 s |

Reading the condensed graph takes time for just the part that's reached. Condensing 100,000 galleries that share a cache, and asking about every listener, takes about 0.05 s. Other calls take constant time on average for each thing that they add, list, move or free, apart from the slow cases below. For example, 100,000 swaps take 0.04 s.

Addresses have 32 bits, so a heap with about a billion things or references panics.

### The graph's size
An entry *matters* if its value is, or reaches by properties, a boundary object, or the map or key of an entry that matters. Entries that lead only to one another don't matter. One that doesn't matter adds nothing to the graph, and nor does a weak reference. One that matters is one link in `link_count`, and its map, key and value get nodes. Reading follows it only if its map or its key is reached, whichever of the two is in fewer entries. That holds whatever cycles they're on, and whether you count all their entries or just those that matter.

Say that e entries matter, and that k objects are boundary objects or the map, key or value of one of those entries.
- The graph never has more links than the heap has references and roots, plus e.
- If e is 0, or k is under 1,024, it has at most k(k + 1)/2 + e links.

### What's slow
slow/limits.stet measures the first four of these. On a busy machine they can take several times as long.
- **Asking about many listeners that each reach many nodes takes quadratic time,** even if the answers are short. Say that each order holds the one before it and one of three wrappers, and has a listener that holds it. Asking about 20,000 listeners took 3.4 s, and 40,000 took 14 s.
- **So does asking about listeners that share many entries that matter.** Say that n listeners hold a store with a weak map and its n keys, and that each value holds a wrapper. Asking about 10,000 took 4.8 s, and 20,000 took 23 s.
- **The map, key and value of an entry that matters take time whenever they're reached by properties,** even if the entry isn't followed. If that store holds the values in place of the keys, the same questions take 2.0 s and 7.9 s.
- **Collecting or condensing a huge tangle takes more than linear time.** If it has more links than the boundary objects have pairs, it takes a pass for each 64 boundary objects, which is at worst r√r for r references. Say that after 3,500 wrappers come ten million objects, each holding the one before it and two random earlier ones, and that the last 3,500 are listeners. One collection took from 23 s to 83 s. With a quarter of the objects and half the boundary objects, it took 1.7 s. A heap where some entry matters gets at most 16 passes, and may have a larger graph instead.
- **Removing a listener or a link scans that panel's list.** Removing 100,000 from one panel, oldest first, takes about 3 s, and twice as many take four times as long.
- **Appending or swapping in a panel takes time for its new parent's depth,** or for the panels inside it if those are fewer. Swapping 100,000 placeholders that are nested in one chain, each around its gallery, took from 66 s to 82 s.
- **A collection takes time for the largest that the heaps have ever been,** since they reuse freed room but don't give it back. Once 300,000 galleries have been freed, each collection still takes 20 to 30 ms.

## Changing the package
twoheaps.stet has the types, and calls/ has the calls. heaps/ has the two heaps, which keep their data in store/, and the report that each gives the collector. collector/ condenses the script heap and joins the two reports, and collection.stet then frees what's dead. The lemmas are in the proofs/ folders, and the helpers that tests and scripts share are in support/. NOTES.md has the rules that a change has to keep.
