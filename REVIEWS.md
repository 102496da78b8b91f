# Reviews

## 2027-01-07, at b3b0c89
One bug, which is a stall. I saw no wrong answer, lost object or panic.

### What I tried
I read the code and its claims, and called the package from a separate project that had added it.
- 30 million random calls, some with freed handles. 1.5 million were swaps that were made, each
  checked for its position and listeners. A second collection never found more to free, and nothing
  was left once all was let go. The project's own tests also ran for two minutes of generated input.
- A swap that frees two million panels and moves a million listeners, and one wrapper handed on
  through a million swaps. Each took under 0.1 s.
- A million roots, properties and entries set and removed, a million weak maps chained by their own
  entries, and empty, odd and 5 MB names and texts.
- The README's examples, the demo, and `stet prove deps` in the importing project, which passes.

### Bug
**Reading the condensed graph takes quadratic time when the listeners share a weak cache and its keys.**
- Input: one `store` object, whose property "cache" is a weak map. For each of n galleries in a
  retained window:
  - make a product object, and put it in a property of `store`
  - `set_entry(cache, product, :object(new_object()))`
  - add a listener, with one property for the gallery's wrapper and one for `store`.

  Then `condense` once, and call `reached_from` for each listener.
- Right answer: two objects each, the listener and its wrapper, in well under a second altogether.
  The store, the products and the cached values lead to no boundary object. README.md says that "a
  large map that many listeners share doesn't slow each of them down", and caches are what weak maps
  were asked for. The start of that sentence does count an entry whose key is reached, but a reader
  wouldn't expect this from it.
- What it did: it gave the right number of objects, and took 17 minutes for 100,000 galleries.
  `condense` and `collect` each took under 0.1 s.

| Galleries | Each cached value is | All the `reached_from` calls |
|-:|-|-:|
| 10,000 | an object, in the weak map | 5.9 s |
| 20,000 | an object, in the weak map | 24 s |
| 100,000 | an object, in the weak map | 997 s |
| 100,000 | a number, in the weak map | 0.02 s |
| 100,000 | an object, in a property of its product | 0.03 s |

### For the owner to decide
README.md or NOTES.md allows each of these. I ran them all, and each could hurt a user.
1. **A swap is refused if both panels have wrappers** (the open question in NOTES.md). A wrapper is
   never dropped, so once script has asked for the gallery's, even just to set a property while it
   loads, that pair can never be swapped. A trace or a collection doesn't help.
2. **A swap can succeed and free the gallery.** Say that a card holds the placeholder, the placeholder
   holds the gallery as its child, and only the placeholder's link holds the card. The swap frees all
   three. If script has rooted the placeholder's wrapper, the card survives a collection, but the swap
   still frees it, and the gallery is left with no parent.
3. **A link from something that's about to go stops a swap.** A spinner inside the placeholder that
   links back to it gives `still_held`. So does a closed panel that hasn't been collected, and then
   the same swap is made after a `collect`. No call says which panel has the link.
4. **A swap deep in a tree is slow if the gallery is large too.** With 100,000 placeholders nested in
   one chain, each around its gallery, swapping them all takes 66 s. Doing it by appends takes 67 s,
   so the ticket's limit is met.
5. **`reached_from` can be slow for a short answer without entries too.** Each order refers to the
   order before it and to one of three tabs' wrappers, and each has a listener that holds it. Asking
   about 20,000 listeners takes 3.7 s, for at most four objects each.
6. **Two that you've already accepted.** Another `Heaps` takes a foreign handle for its own, and a
   swap with such handles freed one of its panels with no warning. Removing 100,000 listeners from
   one panel, oldest first, takes 2.4 s.
