# Notes

## Open questions
- **Does a batch take a partner from a key that it doesn't mention?** SPEC.md doesn't say. Here it
  doesn't: the batch is refused, unless it also removes or reassigns that key's pair.
- **What if a batch gives one key two different partners?** Here that's a collision, and the batch
  is refused. The last one doesn't win, since a batch's changes are simultaneous.
- **Does "any two key types" include borrowed ones, such as Str?** Here it doesn't, so use Text. A
  refusal carries keys, and a failure can't hold a borrow.

## Rules that must always hold
1. Looking up a key and then looking up its partner returns the original key, from either side.
2. An insertion displaces at most two pairs, hands both back, and leaves every other pair alone.
3. A batch is accepted exactly when its final state is one-to-one, and the map is then that state.
4. A refused insertion or batch names the colliding pairs and changes nothing.
5. The inverse has the same pairs, each turned around.
6. Composing loses nothing: each pair of either map is joined or is reported as having no partner.
