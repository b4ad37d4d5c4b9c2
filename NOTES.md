# Notes

## Open questions
- **Does a batch take a partner from a key that it doesn't mention?** SPEC.md doesn't say. Here it
  doesn't: the batch is refused, unless it also removes or reassigns that key's pair.
- **What if a batch gives one key two different partners?** Here that's a collision, and the batch
  is refused. The last one doesn't win, since a batch's changes are simultaneous.
- **Does "any two key types" include borrowed ones, such as Str?** Here it doesn't, so use Text. A
  refusal carries keys, and a failure can't hold a borrow.
- **Should one function be able to pass on the refusals of maps with different key types?** Here it
  can't, since a refusal holds its pairs as typed values. The alternative is one failure type that
  holds them as text, which a caller could print but not act on.

## Rules that must always hold
1. Looking up a key and then looking up its partner returns the original key, from either side.
2. An insertion displaces at most two pairs, hands both back, and leaves every other pair alone.
3. A batch is accepted exactly when its final state is one-to-one, and the map is then that state.
4. A refused insertion or batch names the colliding pairs and changes nothing.
5. The inverse has the same pairs, each turned around.
6. Composing loses nothing: each pair of either map is joined or is reported as having no partner.
7. No result lists a pair twice, and no refusal names a collision twice.
8. Maps are equal exactly when they have the same pairs, and a loop visits each pair once.
9. The work of a lookup, an insertion, a removal or a batch doesn't grow with the map, on average.

## Other rules
- A batch takes pairs out, and hands them back, in the order that its changes first name their keys.
  It then adds the new pairs in the order that it first asks for them.
- A refusal lists its collisions in the order that the wanted pairs were asked for. A wanted pair
  has at most two, with its left key's first.
- The inverse keeps the map's order. A composition's joined pairs are in the first map's order, and
  the unmatched ones are in their own map's.
