# Notes

## Open questions
- **Should reaching an entry's value, or its commoner end, be free too?** Rule 14 is taken to be about
  looking at the entry. The map, key and value of one that matters still have nodes, as the README's k
  counts them, and a node takes time whenever it's reached. So listeners whose shared store holds
  many such values are slow, though they reach no key. README.md has a figure.

## Rules that must always hold
1. Nothing that a root or a retained panel reaches is freed or changed by a collection, except that
   a kept panel loses a dead parent, and the counts that dead panels had on it, a kept weak map
   loses the entries of dead keys, and a kept weak reference loses a dead target.
2. A panel with a count that no known link explains is kept, with everything it reaches.
3. One collection frees everything else, on both sides, whatever cycles it's in.
4. The condensed graph says that one boundary object reaches another exactly when it does in the
   script heap. An entry counts there when that object alone reaches both its map and its key, and
   for the roots, when they together reach both. A weak reference never counts.
5. A wrapper keeps its identity and its added properties as long as its panel lives.
6. A handle to something that was freed is refused by the `Heaps` that made it, and never leads to
   what took its place.
7. An entry stays, with its value and all that the value reaches, as long as its map and its key both
   live, until it's replaced or deleted.
8. Nothing survives a collection only because it's a weak reference's target, an entry's key, or the
   value of an entry whose map or key is dead.
9. A weak reference or an entry never gives something freed, or what took its place.
10. After a swap, whatever in script held the placeholder holds the gallery.
11. A swap frees no script object, and a refused swap changes nothing.
12. A swap is refused if both panels have wrappers.
13. An entry that doesn't matter, as README.md defines that, adds nothing to the condensed graph. So a
    cache that leads to no wrapper or listener never slows reading it. Rule 7 still keeps its values.
14. An entry that matters takes time in reading only if its map or its key is reached, whichever of
    those two objects is in fewer entries, and whatever cycles they're on.
15. Entries add only linear time to condensing, collecting and tracing.

## Other rules
- A child doesn't keep its parent alive. One that's held from outside survives its dead gallery, so
  `parent` gives the closed gallery before a collection, and none after it.
- A wrapper is never dropped and made again, even if it has no properties. So a panel that has one is
  only ever freed by a collection, or by a swap that hands the wrapper on. The wrapper stays a key or
  a target until a collection frees it.
- Any link to a placeholder stops its swap: its own, its child's, the gallery's, or that of a dead
  panel that hasn't been collected yet.
- A swap doesn't retain anything. If the placeholder's parent was only held by way of the
  placeholder's links or children, it's freed too, and so is the gallery unless something else holds it.
- A handle from another `Heaps` isn't checked. It's taken for whatever has the same slot and
  generation. That goes for a `Heaps` that replaces an old one too, and for what's made after one is
  copied.
- Removing a listener or a link may scan the panel's list. Removing 100,000 from one panel, oldest
  first, takes about 3 s, and twice as many take four times as long.
- A call that's given a freed handle says so, even if it's also given something that isn't a weak map.
- Nothing is traced or collected until the caller asks, so an unrooted object is safe until then.
- Roots and retains are counted. An `unroot` or a `release` too many is refused, so the app can't
  take away a count that a parent, a link or a wrapper owns.
- A panel can't be appended inside itself. Appending one that has a parent moves it.
- A listener or a link that's added twice is there twice, and removing it takes the newest.
- Any script object can be a listener, even a wrapper.
- A boundary object reaches itself, and a way may pass through other boundary objects.
- A `Condensed` is a snapshot, and later changes to the heaps don't show in it.
- `reached_from` and `reached_from_roots` list objects in the order of `boundary`.
- The heaps reuse freed room, but don't give it back until they're dropped. So a collection takes
  time for the largest that they've ever been. An object keeps the room of its deleted properties
  until it's freed. The room of an entry that's gone can go to any weak map.
