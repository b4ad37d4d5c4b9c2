import twoway { TwoWayMap }

// This can't fail, so it takes generated pairs, and one test can make maps of several types.
fn map_by_displacing<L: Key + Copy + Owned, R: Key + Copy + Owned>(
  pairs: [(L, R)],
) -> TwoWayMap<L, R> {
  var map = TwoWayMap<L, R>.new()
  for (left, right) in pairs { _ = map.insert_or_displace(left, right) }
  map
}

test "composing reports the pairs of both maps that found no partner" {
  codes = map_by_displacing<Text, Int>([("ann", 1), ("bob", 2), ("cy", 3)])
  desks = map_by_displacing<Int, Char>([(9, 'Z'), (3, 'C'), (1, 'A')])
  joined = codes.compose(desks)
  expect joined.map.pairs() == [("ann", 'A'), ("cy", 'C')]
  expect joined.unmatched_first == [("bob", 2)] and joined.unmatched_second == [(9, 'Z')]
}

test "a map can be composed with itself" {
  next = TwoWayMap<Int, Int>.of_pairs([(1, 2), (2, 3), (3, 4)])
  joined = next.compose(next)
  expect joined.map.pairs() == [(1, 3), (2, 4)]
  expect joined.unmatched_first == [(3, 4)] and joined.unmatched_second == [(1, 2)]
}

test "nothing finds a partner in an empty map" {
  full = map_by_displacing<Int, Int>([(1, 2)])
  empty = TwoWayMap<Int, Int>.new()
  expect full.compose(empty).map.is_empty() and full.compose(empty).unmatched_first == [(1, 2)]
  expect empty.compose(full).map.is_empty() and empty.compose(full).unmatched_second == [(1, 2)]
}

type Small = Int where 0 <= it < 6
type SmallPairs = List<(Small, Small)>

test "composing agrees with trying every two pairs" (a: SmallPairs, b: SmallPairs) {
  first = map_by_displacing(a)
  second = map_by_displacing(b)
  var expected = SmallPairs()
  for x in first.pairs() {
    for y in second.pairs() {
      if x.1 == y.0 { expected.push((x.0, y.1)) }
    }
  }

  joined = first.compose(second)
  expect joined.map.pairs() == expected
  expect joined.unmatched_first == first.pairs().filter(x => second.pairs().all(y => x.1 != y.0))
  expect joined.unmatched_second == second.pairs().filter(y => first.pairs().all(x => x.1 != y.0))
}

test "composition is associative" (a: SmallPairs, b: SmallPairs, c: SmallPairs) {
  (f, g, h) = (map_by_displacing(a), map_by_displacing(b), map_by_displacing(c))
  expect f.compose(g).map.compose(h).map == f.compose(g.compose(h).map).map
}

test "a map and its inverse compose to the identity on its keys" (pairs: SmallPairs) {
  map = map_by_displacing(pairs)
  joined = map.compose(map.inverse())
  expect joined.map.pairs() == map.pairs().map(((left, _)) => (left, left))
  expect joined.unmatched_first == [] and joined.unmatched_second == []
}
