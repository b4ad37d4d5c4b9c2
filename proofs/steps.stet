// Lemmas and definitions that only the proofs about steps use.
part of twoway

spec fn Draft.has(self, map: TwoWayMap<L, R>, pair: (L, R)) -> Bool {
  @added.has_pair(pair.0, pair.1) or (map.has_pair(pair.0, pair.1) and not @vacated.has(pair.0))
}

// Whether the draft is the map as the steps leave it, and is one-to-one.
spec fn Draft.shows(self, map: TwoWayMap<L, R>, steps: [Step<L, R>]) -> Bool {
  (every pair: (L, R) { @has(map, pair) == map.has_after(steps, pair) })
    and every a: (L, R), b: (L, R) { not (@has(map, a) and @has(map, b) and collide(a, b)) }
}

proof fn prefixes_are_accepted<L: Key + Copy + Owned, R: Key + Copy + Owned>(
  map: TwoWayMap<L, R>,
  steps: [Step<L, R>],
) {
  claim if map.accepts(steps) {
    every at in 0..steps.size {
      map.accepts(steps[..at]) and map.allows(steps[..at], steps[at])
    }
  }

  if not steps.is_empty() { prefixes_are_accepted(map, steps[..steps.size - 1]) }
}

proof fn stays_one_to_one<L: Key + Copy + Owned, R: Key + Copy + Owned>(
  map: TwoWayMap<L, R>,
  steps: [Step<L, R>],
) {
  require map.accepts(steps)
  claim every a: (L, R), b: (L, R) {
    not (map.has_after(steps, a) and map.has_after(steps, b) and collide(a, b))
  }

  if steps.last() is some(last) {
    done = steps[..steps.size - 1]
    stays_one_to_one(map, done)
    prove if last.old_pair() is some(pair) { map.has_after(done, pair) }
  }
}

// Undoing the last `count` steps is legal, and leaves what the others had.
proof fn retrace<L: Key + Copy + Owned, R: Key + Copy + Owned>(
  first: TwoWayMap<L, R>,
  steps: [Step<L, R>],
  final: TwoWayMap<L, R>,
  undo: [Step<L, R>],
  count: Int,
) {
  require first.leads_to(steps, final), 0 <= count <= steps.size, undo.size == steps.size
  require every at in 0..steps.size { undo[at] == steps[steps.size - 1 - at].opposite() }
  decreases count
  claim final.accepts(undo[..count])
  claim every pair: (L, R) {
    final.has_after(undo[..count], pair) == first.has_after(steps[..steps.size - count], pair)
  }

  if count > 0 {
    at = steps.size - count
    retrace(first, steps, final, undo, count - 1)
    prefixes_are_accepted(first, steps)
    stays_one_to_one(first, steps[..at])

    prove if steps[at].old_pair() is some(pair) { first.has_after(steps[..at], pair) }
  }
}
