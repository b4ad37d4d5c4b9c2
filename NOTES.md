# Notes

## Open questions
None.

## Rules that must always hold
1. Looking up a key and then looking up its partner returns the original key, from either side.
2. An insertion displaces at most two pairs, hands both back, and leaves every other pair alone.
3. A batch is accepted exactly when its final state is one-to-one, and the map is then that state.
4. A refused insertion or batch names the colliding pairs and changes nothing.
5. The inverse has the same pairs, each turned around.
6. Composing loses nothing: each pair of either map is joined or is reported as having no partner.
7. No result lists a pair twice, and no refusal names a collision twice.
8. Maps are equal exactly when they have the same pairs, and a loop visits each pair once.
9. The work of a lookup, an insertion, a removal or a batch doesn't grow with the map, on average.
   Nor does that of planning a batch, or of carrying out steps, whether they're accepted or refused.
10. Each step of a plan is legal in its turn, and the last leaves exactly the state that was asked for.
11. A plan never touches a pair that's in both states, or leaves a left key that's in both without a
    partner.
12. Refused steps change nothing, not even the order. After accepted steps, their reverse is accepted
    and brings back the same pairs.
13. Planning is refused for want of a spare exactly when there's a ring, and the spare is missing or
    is a right key in both states.
14. An input that has no ring, or whose spare is in neither state, gives the very same plan as it did
    when no other spare was accepted.
15. With Text or Int on either side, a program can claim that a plan reaches its target, and be
    released.
16. Steps that are saved and read back are the same steps, in the same order. Users keep them, so
    their saved form doesn't change.
17. Wherever a plan stops, and whether or not the failed write was made, following README.md finishes
    or undoes it, and leaves the map and the store with the same pairs. That advice relies on no
    step's result being there before its turn.

## Other rules
- A batch never takes a partner from a key that it doesn't mention. It's refused, unless it also
  removes or reassigns that key's pair.
- A batch that gives one key two different partners is refused, as a collision. The last one doesn't
  win, since a batch's changes are simultaneous.
- A key type can't be a borrowed one, such as Str, since a refusal carries keys.
- A key type that can't be saved as JSON works everywhere else. Only saving its steps is refused, by
  the compiler.
- In a saved step, a key that's none is null. One that's left out is a failure, and isn't read as none.
- A refusal holds its pairs as typed values, so one function can't pass on the refusals of maps with
  different key types.
- A batch takes pairs out, and hands them back, in the order that its changes first name their keys.
  It then adds the new pairs in the order that it first asks for them.
- A refusal lists its collisions in the order that the wanted pairs were asked for. A wanted pair
  has at most two, with its left key's first.
- The inverse keeps the map's order. A composition's joined pairs are in the first map's order, and
  the unmatched ones are in their own map's.
- In a refusal's list for a ring, each pair is waiting for the next one's right key, and the last for
  the first's.
- Rings are taken in the map's order, or for a batch in the order that it takes pairs out. Each
  ring's earliest pair is listed first, or goes to the spare.
- A move or a rename to the same key is illegal. The refusal has that very pair in its way.
- Equal maps in different orders may give different plans. Those can differ in the order within a
  kind of step, and in which of a ring's keys goes to the spare.
