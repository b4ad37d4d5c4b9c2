# Notes

## Open questions
None.

## Rules that must always hold
1. Looking up a key and then looking up its partner returns the original key, from either side.
2. An insertion displaces at most two pairs, hands both back, and leaves every other pair alone.
3. A batch is accepted exactly when its final state is one-to-one, and the map is then that state.
4. A refused call names the pairs that it was refused for, and changes nothing, not even the order.
5. The inverse has the same pairs, each turned around.
6. Composing loses nothing: each pair of either map is joined or is reported as having no partner.
7. A loop visits each pair once, no result lists a pair twice, and no refusal names a collision twice.
8. Maps are equal exactly when they have the same pairs.
9. The work of a lookup, an insertion, a removal or a batch doesn't grow with the map, on average.
   Nor does that of planning a batch, or of carrying out steps, whether they're accepted or refused.
10. Each step of a plan is legal in its turn, and the last leaves exactly the state that was asked for.
    With Text or Int on either side, a program can claim that a plan reaches its target, and be
    released.
11. A plan never touches a pair that's in both states, or leaves a left key that's in both without a
    partner.
12. After accepted steps, their reverse is accepted and brings back the same pairs.
13. Planning is refused for want of a spare exactly when there's a ring, and the spare is missing or
    is a right key in both states.
14. Steps that are saved and read back are the same steps, in the same order. Users keep them, so
    their saved form doesn't change.
15. Wherever a plan stops, and whether or not the failed write was made, following README.md finishes
    or undoes it, and leaves the map and the store with the same pairs. That advice relies on no
    step's result being there before its turn.

## Other rules
- A batch that gives one key two different partners is refused, as a collision. The last one doesn't
  win, since a batch's changes are simultaneous.
- A batch takes pairs out, and hands them back, in the order that its changes first name their keys.
  It then adds the new pairs in the order that it first asks for them.
- A refusal lists its collisions in the order that the wanted pairs were asked for. If a wanted pair
  has two, its left key's comes first.
- In a refusal's list for a ring, each pair is waiting for the next one's right key, and the last for
  the first's.
- Rings are taken in the map's order, or for a batch in the order that it takes pairs out. Each
  ring's earliest pair is listed first, or goes to the spare.
- The plans for equal maps in different orders can differ in the order within a kind of step, and in
  which of a ring's keys goes to the spare.
- When a move or a rename to the same key is refused, that very pair is the one in its way.
- In a saved step, a key that's none is null. One that's left out is a failure, and isn't read as none.
- A key type that can't be saved as JSON works everywhere else. Only saving its steps is refused, by
  the compiler.
