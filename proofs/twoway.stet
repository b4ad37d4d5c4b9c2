// Lemmas and definitions that only the proofs use.
part of twoway

spec fn TwoWayMap.is_among_first(self, count: Int, left: L) -> Bool {
  @lefts.position(left) is some(at) and at < count
}

spec fn TwoWayMap.is_within(self, whole: TwoWayMap<L, R>) -> Bool {
  every l: L, r: R {
    if @has_pair(l, r) { whole.has_pair(l, r) }
  }
}

// A map that has all of another's pairs is at least as large, and if it's no larger, it has no
// more.
proof fn compare_sizes<L: Key + Copy + Owned, R: Key + Copy + Owned>(
  part: TwoWayMap<L, R>,
  whole: TwoWayMap<L, R>,
) {
  claim if part.is_within(whole) { part.size() <= whole.size() }
  claim if part.is_within(whole) and part.size() == whole.size() {
    every l: L, r: R {
      if whole.has_pair(l, r) { part.has_pair(l, r) }
    }
  }

  if part.is_within(whole) {
    prove every l in part.lefts.keys() { whole.lefts.keys().has(l) } by {
      prove part.right_of(l) is some(r) and part.has_pair(l, r)
    }

    pigeonhole(part.lefts.keys(), l => l, whole.lefts.keys())
    if part.size() == whole.size() {
      prove every l: L, r: R {
        if whole.has_pair(l, r) { part.has_pair(l, r) }
      } by {
        prove part.right_of(l) is some(partner)
          and part.has_pair(l, partner)
          and whole.has_pair(l, partner)
      }
    }
  }
}
