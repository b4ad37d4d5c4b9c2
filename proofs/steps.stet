// Lemmas and definitions that only the proofs about steps use.
part of twoway

spec fn Draft.has(self, map: TwoWayMap<L, R>, pair: (L, R)) -> Bool {
  @added.has_pair(pair.0, pair.1) or (map.has_pair(pair.0, pair.1) and not @vacated.has(pair.0))
}

// Whether the draft is the map as the steps leave it, and is one-to-one.
spec fn Draft.shows(self, map: TwoWayMap<L, R>, steps: [Step<L, R>]) -> Bool {
  (every pair: (L, R) { @has(map, pair) == map.has_after(steps, pair) })
    and every a: (L, R), b: (L, R) { not (@has(map, a) and @has(map, b) and collide(a, b)) }
}

proof fn prefixes_are_accepted<L: Key + Copy + Owned, R: Key + Copy + Owned>(
  map: TwoWayMap<L, R>,
  steps: [Step<L, R>],
) {
  claim if map.accepts(steps) {
    every at in 0..steps.size {
      map.accepts(steps[..at]) and map.allows(steps[..at], steps[at])
    }
  }

  if not steps.is_empty() { prefixes_are_accepted(map, steps[..steps.size - 1]) }
}
