# Reviews

## 2027-01-06, at 7aa7e2e
**No bug found.**

### What was tried
Each of these was a separate program that added the package.
- Two million random calls against a new model on plain lists: displacing insertions, removals,
  batches, plans with each kind of spare, plans stopped midway and reversed, and compositions. They
  used ten pairs of key types, including odd text, extreme Ints, optionals, variants, lists, tuples,
  Decimals, `()` and types with a `where`. Every answer agreed.
- 500,000 pairs in seven shapes, such as keys that differ only in their high bits and long texts with
  a shared prefix. They were shuffled, planned, composed and shrunk, and all made to want one key.
  No shape was more than eight times as slow as plain Ints.
- README.md's loop for a store, failing at each of six steps, and then run again.
- A map composed with itself or planned to itself, keys borrowed from the map that's being changed,
  and printing keys that have quotes and newlines.
- Releases under `must not panic`, with eight pairs of key types. Five passed, and three are in 5.

### For the owner to decide
None of these breaks a stated rule, but each could hurt a user.
1. **A plan that was stopped midway can be refused when it's tried again with the same spare.** The
   map has (ann, 1), (bob, 2), (cy, 3), (dee, 4), and the target has (ann, 2), (bob, 1), (cy, 4),
   (dee, 3), (eve, 9). With the spare 9, the plan begins by moving ann to 9. If the store then fails,
   and the map is brought level as README.md shows, planning again with 9 fails with `NeedsSpare`,
   since 9 is now in both states. So a caller that retries with a fixed spare stays stuck, with ann
   on the key that's meant for eve. The spare 1 works then. Should README.md warn of this?
2. **`NeedsSpare` asks for more than it needs.** It prints "needs an unused spare key", though a key
   that one state uses will do. A user with a fixed set of seats may conclude that there's no plan.
3. **A key outside its type's `where` panics.** With `type Port = Int where 1 <= it <= 9` on the
   right, `has_right(n)` stops the program when n is 10, where std's Map says false. README.md and
   the compiler both warn of that. But `plan_to(target, spare: n)` also stops it when n is -1, even
   with no ring, and there the compiler gave no warning.
4. **A refusal can be far larger than its input,** since each collision copies its blocker. A map
   with one left key of 100 KB, and a batch of 20,000 short keys that all want its partner, took
   1.9 GB. That matters if strangers supply the keys.
5. **Some key types can't be released under `must not panic`.** `<Int?, Int>` and `<Bool, ()>` fail,
   as README.md says, and wrapping the optional in a record does work. A recursive key type fails
   too, since comparing one could run out of stack.

## 2027-01-06, at 191d186
**No bug found.** This second review looked where the one above didn't.

### What was tried
Again, these were separate programs that added the package.
- The same 100,000 random calls with each of 14 sets of keys, both natively and as JavaScript. The
  calls included illegal steps, and the keys included Box, Frozen, arrays, i128, nested optionals,
  lists of empty records, Moments, Ints near 2^53 and "__proto__". A hash of all the answers, in
  their order, matched that for small Ints every time. Memory stayed at 14 MB over seven million calls.
- Hidden copies, on 500,000 pairs: changing a map by a key borrowed from it, or inside a record in a
  list, and inverting one in place or after it had shrunk. None was much slower than on 1,000 pairs.
- 1.5 million removals and insertions at each of 112 steady sizes, near where a table might grow.
  Among similar sizes, the slowest took under three times as long as the quickest. Planning 5,000
  and 50,000 trades took time roughly in proportion, also as JavaScript.
- A map as a `const`, and passed in and out of `cores.compute`. `==` on maps inside lists, tuples,
  optionals and Maps. A copied or exhausted iterator, and changing a map and its inverse separately.
  The compiler refuses a key that has its own `equals`, and a change to a map in a loop over it.
- `stet prove deps` in an importer, which proves all 147 claims, and an importer's own claims.

### For the owner to decide
None of these breaks a stated rule. The numbers go on from the five above, which are still open.

6. **With Text on the right, an importer's true claim about a plan stops its release.** A function
   does `m.carry_out(m.plan_to(target, spare: "spare"))`, and says `claim if succeeds { m == target }`.
   With `<Int, Text>`, `stet release` fails after a minute, at plan.stet's lines 323 and 352, and
   advises a change to the package's own proof. `stet prove` fails likewise with `<Text, Text>`.
   With `<Text, Int>` and the spare -1, it's released. So are the other two without the claim, even
   under `must not panic`. README.md says that the proofs are checked for Int on the right, but not
   that this can stop a user's own.
7. **README.md's loop for a store assumes that a failed write wasn't made.** The map has (ann, 1),
   (bob, 2), and they trade, with the spare -1. If the first write is saved but times out, the store
   has (ann, -1), while the map that was "brought level" has (ann, 1). A store that checks the old
   row then refuses the first step of every retry. Should README.md say to read the store again?
8. **That loop also assumes that nothing else changes the map meanwhile.** In the same trade with the
   spare 9, add (cy, 9) to the store and the map after the last write. The closing `carry_out(plan)`
   is then refused, so the store has the trade and the map doesn't.
9. **A plan can't be saved or sent as it is,** as a caller would want in order to resume after a crash.
   The compiler refuses `is Json` and `is Bytes` for a record that holds Steps, and an importer can't
   give Step those lines. It has to copy them to a variant of its own. A map can't be saved either,
   though its `pairs()` and a list of changes can be written as JSON.
10. **A Change, an Obstacle and a Composition can't be printed with Text keys,** though a map, a Step
    and the refusals can. So `"{changes}"`, to log a refused batch, doesn't compile.
