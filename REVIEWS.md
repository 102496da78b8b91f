# Reviews

## 2027-01-07, at b3b0c89
One bug, which is a stall. I saw no wrong answer, lost object or panic.

### What I tried
I read the code and its claims, and called the package from a separate project that had added it.
- 30 million random calls, some with freed handles. 1.5 million were swaps that were made, each
  checked for its position and listeners. A second collection never found more to free, and nothing
  was left once all was let go. The project's own tests also ran for two minutes of generated input.
- A swap that frees two million panels and moves a million listeners, and one wrapper handed on
  through a million swaps. Each took under 0.1 s.
- A million roots, properties and entries set and removed, a million weak maps chained by their own
  entries, and empty, odd and 5 MB names and texts.
- The README's examples, the demo, and `stet prove deps` in the importing project, which passes.

### Bug
**Reading the condensed graph takes quadratic time when the listeners share a weak cache and its keys.**
- Input: one `store` object, whose property "cache" is a weak map. For each of n galleries in a
  retained window:
  - make a product object, and put it in a property of `store`
  - `set_entry(cache, product, :object(new_object()))`
  - add a listener, with one property for the gallery's wrapper and one for `store`.

  Then `condense` once, and call `reached_from` for each listener.
- Right answer: two objects each, the listener and its wrapper, in well under a second altogether.
  The store, the products and the cached values lead to no boundary object. README.md says that "a
  large map that many listeners share doesn't slow each of them down", and caches are what weak maps
  were asked for. The start of that sentence does count an entry whose key is reached, but a reader
  wouldn't expect this from it.
- What it did: it gave the right number of objects, and took 17 minutes for 100,000 galleries.
  `condense` and `collect` each took under 0.1 s.

| Galleries | Each cached value is | All the `reached_from` calls |
|-:|-|-:|
| 10,000 | an object, in the weak map | 5.9 s |
| 20,000 | an object, in the weak map | 24 s |
| 100,000 | an object, in the weak map | 997 s |
| 100,000 | a number, in the weak map | 0.02 s |
| 100,000 | an object, in a property of its product | 0.03 s |

### For the owner to decide
README.md or NOTES.md allows each of these. I ran them all, and each could hurt a user.
1. **A swap is refused if both panels have wrappers** (the open question in NOTES.md). A wrapper is
   never dropped, so once script has asked for the gallery's, even just to set a property while it
   loads, that pair can never be swapped. A trace or a collection doesn't help.
2. **A swap can succeed and free the gallery.** Say that a card holds the placeholder, the placeholder
   holds the gallery as its child, and only the placeholder's link holds the card. The swap frees all
   three. If script has rooted the placeholder's wrapper, the card survives a collection, but the swap
   still frees it, and the gallery is left with no parent.
3. **A link from something that's about to go stops a swap.** A spinner inside the placeholder that
   links back to it gives `still_held`. So does a closed panel that hasn't been collected, and then
   the same swap is made after a `collect`. No call says which panel has the link.
4. **A swap deep in a tree is slow if the gallery is large too.** With 100,000 placeholders nested in
   one chain, each around its gallery, swapping them all takes 66 s. Doing it by appends takes 67 s,
   so the ticket's limit is met.
5. **`reached_from` can be slow for a short answer without entries too.** Each order refers to the
   order before it and to one of three tabs' wrappers, and each has a listener that holds it. Asking
   about 20,000 listeners takes 3.7 s, for at most four objects each.
6. **Two that you've already accepted.** Another `Heaps` takes a foreign handle for its own, and a
   swap with such handles freed one of its panels with no warning. Removing 100,000 listeners from
   one panel, oldest first, takes 2.4 s.

## 2027-01-07, a second review, at 0b33c52
One more bug, which is also a stall in `reached_from`. I saw no wrong answer, lost object or panic.
The code hasn't changed since the review above, so its bug is still open.

### What I tried
I read the code and the earlier tickets, and called the package from a separate project.
- 24 million calls, with each answer and problem compared with a model that I wrote in Python. Half
  of the runs were random calls, which included reading a `Condensed` after the heaps had changed.
  Half were dense tangles with 62 to 200 boundary objects and up to 500 entries. At each
  collection I checked the README's limits on links.
- A million entries in grids of maps and keys, a million properties, roots and entries passed through
  queues of 7 to 131,072, and collecting one copy of a `Heaps` while keeping the other.
- Opening, swapping, closing and collecting a million galleries, each with names and texts of its
  own. It needed 14 MB, as 20,000 did.
- Making and freeing one panel 2.2 billion times, which retires its slot. The first handle stayed freed.
- `stet release` of the package, and of a program that imports it. Both pass.

### Bug
**One entry in a second weak map makes reading the condensed graph quadratic, if the keys are on a cycle.**
It differs from the bug above in that no listener reaches any key.
- Input: a rooted `catalog` object, a weak map `thumbnails`, and a rooted weak map `favorites`. For
  each of n galleries in a retained window:
  - make a product, put it in a property of `catalog`, and set its property "catalog" to `catalog`
  - `set_entry(thumbnails, product, :object(new_object()))`
  - add a listener, with one property for the gallery's wrapper and one for `thumbnails`.

  For the first product alone, also `set_entry(favorites, product, :object(new_object()))`. Then
  `condense` once, and call `reached_from` for each listener.
- Right answer: the listener and its wrapper each time, in well under a second altogether. README.md
  says that an entry only takes time if "its map or its key is reached, whichever of the two is in
  fewer entries, so a large map that many listeners share doesn't slow each of them down". Here each
  key is in one or two entries and `thumbnails` is in n, so no entry should take any time.
- What it did: it gave the right objects, and took a minute or more for 100,000 galleries.

| Galleries | Products refer to the catalog | Entries in `favorites` | All the `reached_from` calls |
|-:|-|-:|-:|
| 10,000 | yes | 1 | 0.8 s |
| 20,000 | yes | 1 | 3.5 s |
| 100,000 | yes | 1 | 58 s, and 79 s in another run |
| 100,000 | yes | 0 | 0.05 s |
| 100,000 | no | 1 | 0.06 s |

With maps and keys the other way round, it needs no `favorites`. Make each product a weak map, whose
one entry has the object that the listeners share as its key. Then 20,000 galleries take 2.6 s, or
0.01 s if the products don't refer to the catalog.

### For the owner to decide
README.md or NOTES.md allows each of these, and the review above doesn't list them.
1. **Collecting a tangle can take ten times the README's 7 s.** Take ten million objects, each with a
   reference to the one before it and two to random earlier ones. Before them come 3,500 wrappers,
   and the last 3,500 are listeners. One `collect` took 52 s, and 83 s in another run, where a trace
   takes about 1 s. With one unrelated entry that holds an object, it takes 9 to 11 s. The README's
   own shape took 6 s here.
2. **A small weak cache can stop the graph from being small.** Take a million objects tangled like
   that, with four references each, between 3 wrappers and 3 listeners. Beside an unrelated weak map
   with 500 objects as values, the graph has 1,012 links. With 520 it has 3.7 million, since the
   README's k has reached 1,024. The collection is no slower.
3. **Collections stay slow after a peak.** Once 300,000 galleries have been closed and collected, and
   one panel is left, each `collect` takes 22 ms. On new heaps with one panel it takes under 0.001 ms.
