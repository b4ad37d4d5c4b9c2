// Lemmas and definitions that only the proofs use.
part of twoway

spec fn TwoWayMap.is_among_first(self, count: Int, left: L) -> Bool {
  @lefts.position(left) is some(at) and at < count
}

// A map that has all of another's pairs is at least as large, and if it's no larger, it has no
// more.
proof fn compare_sizes<L: Key + Copy + Owned, R: Key + Copy + Owned>(
  part: TwoWayMap<L, R>,
  whole: TwoWayMap<L, R>,
) {
  spec is_within = every l: L, r: R {
    if part.has_pair(l, r) { whole.has_pair(l, r) }
  }

  claim if is_within { part.size() <= whole.size() }
  claim if is_within and part.size() == whole.size() {
    every l: L, r: R {
      if whole.has_pair(l, r) { part.has_pair(l, r) }
    }
  }

  if is_within {
    prove every l in part.lefts.keys() { whole.lefts.keys().has(l) } by {
      prove part.right_of(l) is some(r) and part.has_pair(l, r)
    }

    pigeonhole(part.lefts.keys(), l => l, whole.lefts.keys())
    if part.size() == whole.size() {
      prove every l: L, r: R {
        if whole.has_pair(l, r) { part.has_pair(l, r) }
      } by {
        prove part.right_of(l) is some(partner)
          and part.has_pair(l, partner)
          and whole.has_pair(l, partner)
      }
    }
  }
}
