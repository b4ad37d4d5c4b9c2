# twoway
This Stet package is a one-to-one map that can be searched from either side, for programs that pair
names with codes. It holds `(left, right)` pairs, and no two of them share a left key or a right key.
You choose whether a collision is refused or displaces the pairs in its way. You can also change many
pairs at once, invert a map, or compose two.

It makes *plans* too. If your map mirrors a store that changes one row at a time, such as a table with
two unique columns, a plan lists single steps that reach a new state without ever using a key twice.

The main rules are [proved](#whats-proved) for Text and Int keys. Speed, printing and other key types
are among the things that are [only tested](#whats-only-tested). Read the [limits](#limits) before you
choose your key types.

## Getting started
Make a program, and add this package to it:

```sh
stet new codes tool empty
cd codes
stet add PATH/TO/THIS/FOLDER local/twoway
```

Put this in src/main.stet, and run it with `stet run`:

```stet
import local/twoway { TwoWayMap }

fn main() {
  var codes = TwoWayMap<Text, Int>.of_pairs([("ann", 1), ("bob", 2)])
  if codes.left_of(2) is some(name) { Console.print(name) }

  codes.insert_or_refuse("cy", 1) catch refused { Console.print("{refused}") }

  // Two keys trade partners.
  _ = codes.apply([:reassign_left("ann", 2), :reassign_left("bob", 1)])

  displaced = codes.insert_or_displace("ann", 1)
  Console.print("{displaced}")
}
```

It prints:

```text
bob
("cy", 1) collides with ("ann", 1)
[("ann", 2), ("bob", 1)]
```

The next program makes a plan, and runs in the same way. Ann and bob can't trade codes one row at a
time unless one of them steps aside, so it offers the spare code 0.

```stet
import local/twoway { TwoWayMap }

fn main() {
  var codes = TwoWayMap<Text, Int>.of_pairs([("ann", 1), ("bob", 2), ("cy", 3), ("dee", 4)])
  target = TwoWayMap<Text, Int>.of_pairs([("ann", 2), ("bob", 1), ("cyril", 3), ("eve", 5)])

  plan = codes.plan_to(target, spare: 0)
  for step in plan { Console.print("{step}") }

  codes.carry_out(plan)
  Console.print("reached the target: {codes == target}")
}
```

It prints:

```text
drop ("dee", 4)
rename ("cy", 3) to ("cyril", 3)
move ("ann", 1) to ("ann", 0)
move ("bob", 2) to ("bob", 1)
move ("ann", 0) to ("ann", 2)
add ("eve", 5)
reached the target: true
```

[demo/main.stet](demo/main.stet) is a longer program, which also inverts and composes. Run it from this
package's folder with `stet run demo/main.stet`.

## Calls
| Call | What it does |
|-|-|
| `TwoWayMap<L, R>.new()` | Makes an empty map. |
| `TwoWayMap.of_pairs(pairs)` | Makes a map, or fails with `Refused` if any of the pairs collide. |
| `right_of(left)`, `left_of(right)` | Return a key's partner, or none. |
| `has_left(left)`, `has_right(right)`, `has_pair(left, right)` | Say whether the map has it. |
| `insert_or_refuse(left, right)` | Adds a pair, or fails with `Refused` if another has one of its keys. |
| `insert_or_displace(left, right)` | Adds a pair, and returns the pairs that were in its way: at most two, with the left key's first. |
| `remove_left(left)`, `remove_right(right)` | Remove a key's pair, and return its partner, or none. |
| `apply(changes)` | Makes a batch of changes at once, and returns the pairs that the map no longer has. Or it fails with `Refused`. |
| `plan_to(target, spare)` | Returns the single steps that lead to another map, or fails with `NeedsSpare`. |
| `plan_batch(changes, spare)` | Returns the steps that lead to a batch's final state, or fails with `Refused` or `NeedsSpare`. |
| `carry_out(steps)` | Takes single steps in turn, or fails with `IllegalStep`. |
| `inverse()` | Returns a map with the sides exchanged. |
| `compose(second)` | Joins each `(a, b)` with the second map's `(b, c)`. The result has a `map` of the `(a, c)` pairs, and each map's leftover pairs in `unmatched_first` and `unmatched_second`. |
| `size()`, `is_empty()`, `pairs()`, `iter()` | Count the pairs, copy them to a List, or loop over them. |

- A pair never collides with itself, so asking for one twice, or for one that's there, does no harm.
- Pairs are listed in the order that they were added, except that when one leaves, the last moves
  into its place. `==` ignores the order. A map can be printed if its keys can.
- Lookups, insertions and removals take constant time on average, and a batch takes time in
  proportion to its own size. So do `plan_batch` and `carry_out`, while `plan_to` takes time in
  proportion to the two maps. `inverse()` copies the map only if you go on using the original.

## Batches
| Change | What it asks for |
|-|-|
| `:reassign_left(left, right)` | `left` gives up any partner that it has, and gets `right`. |
| `:reassign_right(right, left)` | `right` gives up any partner that it has, and gets `left`. |
| `:remove_left(left)`, `:remove_right(right)` | The key gives up any partner that it has. |

Each change is about the key that it names first. The *final state* is the pairs that nobody gave
up, along with the new ones, and the batch is accepted if that's one-to-one. So the order of the
changes never decides that, and a removal doesn't cancel a reassignment in the same batch. To take a
partner from a key that isn't being reassigned, remove that pair too:
`[:reassign_left("ann", 2), :remove_right(2)]`.

## Refusals
`Refused` has a list of `collisions`. Each has the `wanted` pair, and the `blocker` that shares a key
with it. The blocker is a pair that stays in the map, or else the batch's first to ask for that key.

## Steps
A `Step` changes one pair, as a store would change one row. It can be printed if its keys can.

| Step | What it does |
|-|-|
| `:drop(left, right)` | Takes the pair out. |
| `:rename(right, old_left, new_left)` | The right key goes from one left key to another. |
| `:move(left, old_right, new_right)` | The left key goes from one right key to another. |
| `:add(left, right)` | Puts the pair in. |

A step is legal if the map has the pair that it takes out, and no pair holds a key that it brings in.
So it's illegal to add a pair that's already there, or to move or rename to the same key.

`carry_out(steps)` takes each step in its turn, and orders the pairs as a removal and then an
insertion would. If one is illegal, nothing changes, and it fails with `IllegalStep`. That has the
first such step's `position`, from 0, and its `obstacle`: `:missing(pair)`, or else
`:in_the_way(pairs)`, with the left key's first.

`reverse_steps(steps)` returns the steps that undo a list, last first.

### Saving steps
Steps can be written and read as JSON whenever both key types can.

```stet
import json { Json }
import local/twoway { Step, TwoWayMap }

data Pending is Json { plan: List<Step<Text, Int>> }

fn main() {
  codes = TwoWayMap<Text, Int>.of_pairs([("ann", 1)])
  saved = json.encode(Pending { plan: codes.plan_batch([:reassign_right(1, "amy")]) })
  Console.print(saved)
  Console.print("{json.decode<Pending>(saved).plan}")
}
```

It prints:

```text
{"plan":[{"rename":[1,"ann","amy"]}]}
[rename ("ann", 1) to ("amy", 1)]
```

A step's keys are saved in the order that it holds them.

| Step | Its saved form |
|-|-|
| `:drop("ann", 1)` | `{"drop":["ann",1]}` |
| `:rename(3, "cy", "cyril")` | `{"rename":[3,"cy","cyril"]}` |
| `:move("bob", 2, 1)` | `{"move":["bob",2,1]}` |
| `:add("eve", 2)` | `{"add":["eve",2]}` |

Reading fails with `json.Error` if a step's kind is unknown, or it has too few keys or too many.

## Plans
`plan_to(target)` works out legal steps that lead to the target, and `plan_batch(changes)` those that
lead to a batch's final state. Neither changes the map. A batch that `apply` would refuse gets that
same refusal, before anything else is judged.
- A left key in both states moves if its partner differs.
- If a right key's old partner isn't in the final state, and its new partner wasn't in the first,
  that's one rename.
- The other pairs that go are dropped, and the others that come are added.

Drops come first, then renames, moves and adds. The same pairs in the same order always give the same
plan, but equal maps in different orders may not.

Moves that wait on each other in a circle, as in a trade, are a *ring*. For those, offer one spare
right key, as in `plan_to(target, spare: -1)`. One of each ring's left keys moves to the spare, and
later to its new partner, so each ring costs one extra move.

The spare can be any right key that isn't in both states. So if your keys are a fixed set, such as
seats, offer one that's being given up or one that stands empty now.

| The spare is a right key of | If there's a ring |
|-|-|
| neither state | The rings use it after the other moves. |
| the first state alone | The same, since a drop or one of those moves frees it. |
| the final state alone | The rings use it before the other moves, and then a move or an add takes it. |
| both states, even with different partners | Planning fails with `NeedsSpare`, as it does with no spare. |

The refusal's `rings` lists each ring's present pairs. With no ring, the spare is ignored. The drops,
renames and adds are the same whichever spare is offered.

## Sending a plan to a store
A write that's reported as failed may still have been saved, as after a timeout. So there's one rule:
**after any failure, read the store again before going on.** Then finish the same plan, or undo the
part that was done.

**Nothing else may change the map or the store** from when you plan until the plan is finished or
undone. That includes the failed write, so be sure that it can't still arrive after you've read.

Here `read_rows()` and `write_row(step)` are your own. The first returns all of the store's pairs, and
the second makes one step, wholly or not at all. Import `Step`, `TwoWayMap` and `reverse_steps`.

```stet
type Codes = TwoWayMap<Text, Int>

// Start a change with this, as in send(edit codes, plan). If it fails, call finish or undo.
fn send(edit codes: Codes, steps: [Step<Text, Int>]) {
  for step in steps {
    write_row(step)
    codes.carry_out([step])
  }
}

fn finish(edit codes: Codes, plan: [Step<Text, Int>]) {
  codes = Codes.of_pairs(read_rows())
  send(edit codes, plan[count_done(codes, plan)..])
}

fn undo(edit codes: Codes, plan: [Step<Text, Int>]) {
  codes = Codes.of_pairs(read_rows())
  send(edit codes, reverse_steps(plan[..count_done(codes, plan)]))
}

// A plan has got as far as the last step whose result is there.
fn count_done(codes: Codes, plan: [Step<Text, Int>]) -> Size {
  last = plan.find_last_where(step => match step {
    :drop(left, right) => not codes.has_pair(left, right)
    :rename(right, _, left) | :move(left, _, right) | :add(left, right) =>
      codes.has_pair(left, right)
  })

  if last is some(at) { at + 1 } else { 0 }
}
```

If `finish` or `undo` fails too, call either one again. Until one succeeds, the map may differ from the
store. Always give them the whole plan, just as `plan_to` or `plan_batch` returned it. They need nothing
else, so to get over a crash, [save the plan](#saving-steps) before you send it. Delete it once it's
finished or undone, before any other change.

**Don't plan afresh from a half-done state.** A left key may be waiting on the spare, and then planning
can be refused in two ways, however often you try:
- `NeedsSpare`, if the final state has the spare and a ring is left, since the spare is now in both
  states.
- `Refused`, for the very batch that was accepted before. Say that ann and bob trade by
  `[:reassign_right(2, "ann"), :reassign_right(1, "bob")]`, and bob is waiting on -1. No change is
  about that pair, so it would stay, and `("bob", 1)` collides with it.

## Limits
### Key types
- Each side can be of any type that can be a Map's key and doesn't borrow, so use Text and not Str.
  A Text key can still be looked up by a Str, and a List by a slice, which is copied for the call.
- If a key's type has a `where`, test outside input against it first, as with `Code.of(n)`. Passing a
  key that doesn't meet it panics, even in a lookup, where std's Map would find nothing. A spare that
  doesn't meet it panics too, even when there's no ring.

### Releasing your program
- A recursive key type can't be released under `must not panic`.
- Under `must not panic`, a release repeats some of the proofs for your key types. Those can fail for
  `()` and for a bare optional, so wrap an optional key in a record.
- Your own claims can build on the package's, such as that a plan reaches its target. Your release
  then repeats those proofs, and with keys other than Text and Int they may not go through.

### Large refusals, and those of several types
- A refusal can be far larger than its input, since each collision holds its own copies of both pairs.
  One 100 KB key that blocks 20,000 changes takes 1.9 GB. If strangers supply the keys, limit their size.
- A Stet function can't pass on both a `Refused<Text, Int>` and a `Refused<Int, Text>`. If yours uses
  maps of different types, catch one of the refusals and convert it, as the demo does. The same goes
  for `IllegalStep` and `NeedsSpare`.

### Printing and JSON
- An `Obstacle` and a `Composition` can't be printed, nor can a `Change` with Text keys. Print their
  parts instead.
- A map can't be written as JSON, but its `pairs()` can.

## What's proved
These rules are proved for maps of any size. [Where the proofs stop](#where-the-proofs-stop) says which
key types they cover.

### Lookups and listing
- Looking up a key and then its partner returns the original key, from either side.
- Two maps are `==` exactly when they have the same pairs.
- `pairs()` lists each pair once, `size()` is their number, and `iter()` visits that same list.
- No result lists a pair twice.

### Insertions and removals
- A displacing insertion adds its pair, and hands back exactly the pairs that it removed. Those are
  at most two, and each had one of its keys.
- A refusing insertion fails exactly when another pair has one of its keys. It then names those
  pairs and changes nothing. Otherwise it adds its pair, and leaves the rest alone.
- A removal takes out that key's pair and no other.
- Insertions and removals keep the order that's described above, and an insertion names the left
  key's pair first.

### Batches and their refusals
- A batch is accepted exactly when its final state is one-to-one. The map is then that state, and
  the result has exactly the pairs that left. No change in it is dropped, and two keys can always
  trade partners.
- A refused batch changes nothing. It names every pair of its final state that collides, and no other.
- `of_pairs` gives just the pairs that were listed, or names just those that collide.
- A refusal gives each `wanted` pair at most one blocker for each of its two keys, and a pair that the
  map already has is never the `wanted` one.

### Inverting and composing
- The inverse has the same pairs turned around, and inverting twice gives the original.
- A composition has exactly the pairs that join, and lists exactly the pairs of each map that don't.
- The inverse and a composition keep the order of the maps that they came from.

### Carrying out and saving steps
- Steps are accepted exactly when each is legal in its turn, and leave the pairs and the order that
  are described above. Refused steps change nothing, not even the order. The refusal has the first
  illegal step's position, and its missing pair or else just the pairs in its way, the left key's first.
- After accepted steps, their reverse is accepted and brings back the same pairs.
- A list of steps with Text or Int keys reads back from its JSON as the same list.

### Planning
- Each step of a plan is legal in its turn, and the last leaves exactly the state that was asked for.
  Its drops, renames and adds are the ones described above, each move is to the key's new partner or
  to the spare, and the kinds are in order.
- A plan never touches a pair that's in both states. Wherever it's stopped, a left key that's in both
  has a partner.
- Planning a batch fails with `Refused` exactly when `apply` does, and with the same collisions.
- Otherwise, planning fails with `NeedsSpare` exactly when there's a ring, and the spare is missing
  or is a right key in both states. The refusal lists every ring once, and nothing else.

### Panics and allocation
- With Int keys, no call panics or loops forever, though one can run out of memory.
- With Int keys, lookups, removals, `==`, `iter()` and inverting a map that isn't used again
  allocate nothing.

### Where the proofs stop
The code is the same for all key types, but each call's claims are proved for maps with Text or Int
on either side. Most of the laws in proved/laws.stet, which are about several calls, are for Text on
the left and Int on the right.

The proofs rely on std's claims about Set and JSON, and say nothing about printing or about how long
a call takes. None of them rests on a check at run time.

The rules on panics and allocation don't hold for every key type. A type with a `where` has the
[limit](#key-types) above. Removing a Text key allocates, as does looking one up by a Str. The other
rules are about calls that return.

## What's only tested
- Other key types, searching by a Str or a slice, and printing are only tested.
- The example for a store finishes or undoes a stopped plan. tests/store.tests fails each write of many
  plans, before or after it's saved.
- Each step has the saved form that's shown above, and damaged steps fail to be read.
- A batch and `of_pairs` leave their pairs in a fixed order, and list pairs and collisions in one.
  [NOTES.md](NOTES.md) gives those orders.
- A refused batch or `of_pairs` gives the `blocker` that's described above, and doesn't name a collision
  twice, once each way round.
- Each ring costs exactly one extra move, and no other move goes to the spare.
- Rings come in a fixed order, and each one's earliest pair is listed first or goes to the spare.
- The steps of each kind come in a fixed order, with the rings before or after the other moves as above.
- A plan with no ring is the same for every spare.
- Speed is only tested. test/scaling.stet checks that lookups, insertions, removals, and batches, planned
  batches and steps of up to 130 changes are about as quick on a large map as on a small one.
  test/large.stet runs the map on a million pairs, and prints its times. test/large_plans.stet plans
  and carries out a million moves, and allows ten seconds for each case.
- A program that adds the package can be released, even if it says `must not panic` or `must terminate`,
  within the [limits](#releasing-your-program) above. test/importer.sh tries that.
- A program that claims that a plan reaches its target can be released with Text on the right.
  test/importer_claims.sh tries that.
- The programs on this page print what's shown. test/readme.sh runs them.

## Working on the package
In this folder, `stet prove --thorough` checks the proofs, and `stet test --thorough --scripts` runs
every test. [NOTES.md](NOTES.md) has the rules that a change must keep, and the top of
[proved.stet](proved.stet) says where to list a new call. The lemmas are in proofs/, and the helpers
that tests share are in tests/helpers/.

tests/model.tests compares the map with a plain list of pairs, tests/sizes.tests tries every size up
to 130 and a few in the thousands, and tests/keys.tests tries borrowed and optional keys.
tests/step_model.tests and tests/plan_model.tests judge steps and plans on plain lists, including
the exact steps of every plan between maps with four keys on a side.
