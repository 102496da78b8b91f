# Notes

## Rules that must always hold
1. One collection frees just what no root and no retained panel reaches, in both heaps, whatever
   cycles it's in. A panel with a count that no known link explains is a retained one. Nothing is
   kept only because it's a weak reference's target, an entry's key, or the value of an entry whose
   map or key is dead.
2. A collection doesn't change what it keeps, except that a panel loses a dead parent and the counts
   that dead panels had on it, a weak map loses the entries of dead keys, and a weak reference loses
   a dead target.
3. An entry stays, with its value and all that the value reaches, as long as its map and its key both
   live, until it's replaced or deleted.
4. No handle, weak reference or entry ever leads to something freed, or to what took its place. The
   `Heaps` that made a handle refuses it once its object or panel has been freed.
5. A wrapper keeps its identity and its added properties as long as its panel lives. So a swap is
   refused if both panels have wrappers.
6. After a swap, whatever in script held the placeholder holds the gallery. A swap frees no script
   object, and a refused swap changes nothing.
7. The condensed graph says that one boundary object reaches another exactly when it does in the
   script heap. An entry counts there when that object alone reaches both its map and its key, and
   for the roots, when they together reach both. A weak reference never counts.
8. An entry that doesn't matter, as README.md defines that, adds nothing to the condensed graph, so a
   cache that leads to no wrapper or listener never slows reading it. Reading follows one that
   matters only if its map or its key is reached, whichever of those two objects is in fewer entries,
   and whatever cycles they're on. Its map, key and value do take time whenever they're reached by
   properties.
9. Entries add only linear time to condensing, collecting and tracing.

## Other rules
- A child doesn't keep its parent alive. One that's held from outside survives its dead gallery, so
  `parent` gives the closed gallery before a collection, and none after it.
- A wrapper is never dropped and made again, even if it has no properties. So a panel that has one is
  only ever freed by a collection, or by a swap that hands the wrapper on.
- Any link to a placeholder stops its swap: its own, its child's, the gallery's, or that of a dead
  panel that hasn't been collected yet.
- A copy of a `Heaps` takes the handles that were made before it was copied. For any that's made
  afterward, the two are different `Heaps`, as are an old one and its replacement. A handle from
  another `Heaps` is taken for whatever has the same slot and generation.
- An `unroot` or a `release` too many is refused, so the app can't take away a count that a parent, a
  link or a wrapper owns.
- Appending a panel that has a parent moves it.
- A listener or a link that's added twice is there twice, and removing it takes the newest.
- Any script object can be a listener, even a wrapper.
- A boundary object reaches itself, and a way may pass through other boundary objects.
- A `Condensed` is a snapshot, and later changes to the heaps don't show in it.
- `reached_from` and `reached_from_roots` list objects in the order of `boundary`.
- An object keeps the room of its deleted properties until it's freed. The room of an entry that's
  gone can go to any weak map.
