# Reviews

## 2027-01-06, at 7aa7e2e
**No bug found.**

### What was tried
Each of these was a separate program that added the package.
- Two million random calls against a new model on plain lists: displacing insertions, removals,
  batches, plans with each kind of spare, plans stopped midway and reversed, and compositions. They
  used ten pairs of key types, including odd text, extreme Ints, optionals, variants, lists, tuples,
  Decimals, `()` and types with a `where`. Every answer agreed.
- 500,000 pairs in seven shapes, such as keys that differ only in their high bits and long texts with
  a shared prefix. They were shuffled, planned, composed and shrunk, and all made to want one key.
  No shape was more than eight times as slow as plain Ints.
- README.md's loop for a store, failing at each of six steps, and then run again.
- A map composed with itself or planned to itself, keys borrowed from the map that's being changed,
  and printing keys that have quotes and newlines.
- Releases under `must not panic`, with eight pairs of key types. Five passed, and three are in 5.

### For the owner to decide
None of these breaks a stated rule, but each could hurt a user.
1. **A plan that was stopped midway can be refused when it's tried again with the same spare.** The
   map has (ann, 1), (bob, 2), (cy, 3), (dee, 4), and the target has (ann, 2), (bob, 1), (cy, 4),
   (dee, 3), (eve, 9). With the spare 9, the plan begins by moving ann to 9. If the store then fails,
   and the map is brought level as README.md shows, planning again with 9 fails with `NeedsSpare`,
   since 9 is now in both states. So a caller that retries with a fixed spare stays stuck, with ann
   on the key that's meant for eve. The spare 1 works then. Should README.md warn of this?
2. **`NeedsSpare` asks for more than it needs.** It prints "needs an unused spare key", though a key
   that one state uses will do. A user with a fixed set of seats may conclude that there's no plan.
3. **A key outside its type's `where` panics.** With `type Port = Int where 1 <= it <= 9` on the
   right, `has_right(n)` stops the program when n is 10, where std's Map says false. README.md and
   the compiler both warn of that. But `plan_to(target, spare: n)` also stops it when n is -1, even
   with no ring, and there the compiler gave no warning.
4. **A refusal can be far larger than its input,** since each collision copies its blocker. A map
   with one left key of 100 KB, and a batch of 20,000 short keys that all want its partner, took
   1.9 GB. That matters if strangers supply the keys.
5. **Some key types can't be released under `must not panic`.** `<Int?, Int>` and `<Bool, ()>` fail,
   as README.md says, and wrapping the optional in a record does work. A recursive key type fails
   too, since comparing one could run out of stack.
