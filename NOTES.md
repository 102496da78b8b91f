# Notes

## Open questions
SPEC.md doesn't settle these. Each has the answer that the package gives today.
- **Does a child keep its parent alive?** No. A parent counts its children, and a child's pointer
  back is weak. A child that's held from outside survives its dead gallery, and has no parent
  afterward. A browser's DOM would keep the whole tree. So an app that holds only a photo, or its
  wrapper, gets the closed gallery from `parent` before a collection, and none after it.
- **May a wrapper with no added properties be dropped and made again?** No, since its identity
  would change. So a panel that has a wrapper is only ever freed by a collection.
- **Should a handle from another `Heaps` be refused?** It isn't. It's taken for whatever has the
  same slot and generation, so `second.release(panel_of_first)` can free a panel of `second`. That
  goes for a `Heaps` that replaces an old one too, and for what's made after one is copied. To refuse
  it, each `Heaps` would need an id, from the caller or from a port that every importer must grant.
- **Will one panel have tens of thousands of listeners or links?** The package assumes not. Removing
  one scans the panel's list, so removing 100,000 oldest first takes about 3 s, and twice as many
  take four times as long. An index would cure that, and cost memory and time in each add.

## Rules that must always hold
1. Nothing that a root or a retained panel reaches is freed or changed by a collection, except that
   a kept panel loses a dead parent, and the counts that dead panels had on it.
2. A panel with a count that no known link explains is kept, with everything it reaches.
3. One collection frees everything else, on both sides, whatever cycles it's in.
4. The condensed graph says that one boundary object reaches another exactly when it does in the
   script heap.
5. A wrapper keeps its identity and its added properties as long as its panel lives.
6. A handle to something that was freed is refused by the `Heaps` that made it, and never leads to
   what took its place.

## Other rules
- Nothing is traced or collected until the caller asks, so an unrooted object is safe until then.
- Roots and retains are counted. An `unroot` or a `release` too many is refused, so the app can't
  take away a count that a parent, a link or a wrapper owns.
- A panel can't be appended inside itself. Appending one that has a parent moves it.
- A listener or a link that's added twice is there twice, and removing it takes the newest.
- Any script object can be a listener, even a wrapper.
- A boundary object reaches itself, and a way may pass through other boundary objects.
- A `Condensed` is a snapshot, and later changes to the heaps don't show in it.
- `reached_from` and `reached_from_roots` list objects in the order of `boundary`.
- The heaps reuse freed room, but don't give it back until they're dropped. So a collection takes
  time for the largest that they've ever been. An object keeps the room of its deleted properties
  until it's freed.
