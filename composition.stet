part of twoway

// What composing two maps gives. Each pair of either one is joined in `map` or is unmatched.
pub data Composition<L: Key + Copy + Owned, Middle: Owned, R: Key + Copy + Owned> {
  map: TwoWayMap<L, R>,
  unmatched_first: List<(L, Middle)>,
  unmatched_second: List<(Middle, R)>,
}

// Joins each pair (a, b) of this map with the pair (b, c) of the second, to give (a, c). The joined
// pairs are in this map's order, and the unmatched ones are in their own map's.
pub fn TwoWayMap.compose<L, R, Far: Key + Copy + Owned>(
  self,
  second: TwoWayMap<R, Far>,
) -> Composition<L, R, Far> {
  claim every a: L, c: Far {
    result.map.has_pair(a, c) == (@right_of(a) is some(b) and second.has_pair(b, c))
  }

  claim every a: L, b: R {
    result.unmatched_first.has((a, b)) == (@has_pair(a, b) and not second.has_left(b))
  }

  claim every b: R, c: Far {
    result.unmatched_second.has((b, c)) == (second.has_pair(b, c) and not @has_right(b))
  }

  claim result.map.size() + result.unmatched_first.size == @size()
  claim result.unmatched_first == @pairs().filter(pair => not second.has_left(pair.1))
  claim result.unmatched_second == second.pairs().filter(pair => not @has_right(pair.0))
  claim result.map.pairs().map(pair => pair.0)
    == @pairs().filter(pair => second.has_left(pair.1)).map(pair => pair.0)
  claim result.unmatched_first.all_distinct(pair => pair)
  claim result.unmatched_second.all_distinct(pair => pair)

  var map = TwoWayMap<L, Far>.new(), unmatched_first = List<(L, R)>()
  for at in 0..@size() {
    invariant map.size() + unmatched_first.size == at
    invariant unmatched_first == @pairs()[..at].filter(pair => not second.has_left(pair.1))
    invariant map.pairs().map(pair => pair.0)
      == @pairs()[..at].filter(pair => second.has_left(pair.1)).map(pair => pair.0)
    invariant unmatched_first.all_distinct(pair => pair)
    invariant every a: L, c: Far {
      map.has_pair(a, c)
        == (@is_among_first(at, a) and @right_of(a) is some(b) and second.has_pair(b, c))
    }

    invariant every a: L, b: R {
      unmatched_first.has((a, b))
        == (@is_among_first(at, a) and @has_pair(a, b) and not second.has_left(b))
    }

    (left, middle) = @pair_at(at)
    prove @has_pair(left, middle) and not @is_among_first(at, left)
    if second.right_of(middle) is some(far) {
      prove if map.right_of(left) is some(c) { map.has_pair(left, c) }
      prove if map.left_of(far) is some(a) { map.has_pair(a, far) }
      prove second.has_pair(middle, far)
      prove not map.has_left(left)
      prove not map.has_right(far)
      map.push(left, far)
    } else {
      unmatched_first.push((left, middle))
    }
  }

  var unmatched_second = second.pairs()
  unmatched_second.retain(pair => not @has_right(pair.0))
  Composition { map, unmatched_first, unmatched_second }
}
