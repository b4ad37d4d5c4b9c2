// A caller's key isn't always of the map's own key type. It may be a Str for a Text, a slice for a
// List, or a plain value for an optional. These tests give such keys to every call that takes one.
import twoway { NeedsSpare, TwoWayMap }

// With so few keys, the ones that are asked for are often there.
type Small = Int where 0 <= it < 4
type SmallPairs = List<(Small, Small)>

const letters = "abc"
const digits: List<Int> = [1, 2, 3]

fn word(size: Small) -> Str { letters[..size] }

fn path(size: Small) -> [Int] { digits[..size] }

fn paths_by_word(sizes: SmallPairs) -> TwoWayMap<Text, List<Int>> {
  var map = TwoWayMap<Text, List<Int>>.new()
  for (a, b) in sizes { _ = map.insert_or_displace(word(a), path(b)) }
  map
}

test "a borrowed key is found exactly if it's listed" (sizes: SmallPairs, a: Small, b: Small) {
  map = paths_by_word(sizes)
  pairs = map.pairs()
  expect map.right_of(word(a)) == pairs.first_where(pair => pair.0 == word(a))?.1
  expect map.left_of(path(b)) == pairs.first_where(pair => pair.1 == path(b))?.0
  expect map.has_left(word(a)) == pairs.any(pair => pair.0 == word(a))
  expect map.has_right(path(b)) == pairs.any(pair => pair.1 == path(b))
  expect map.has_pair(word(a), path(b))
    == pairs.any(pair => pair.0 == word(a) and pair.1 == path(b))
}

test "a partner that was found leads back to its key, and removes its pair" (sizes: SmallPairs) {
  var map = paths_by_word(sizes)
  for at, (left, right) in map.pairs() {
    expect map.left_of(try map.right_of(left)) == left
    expect map.right_of(try map.left_of(right)) == right
    if at % 2 == 0 {
      expect map.remove_left(try map.left_of(right)) == right
    } else {
      expect map.remove_right(try map.right_of(left)) == left
    }
  }

  expect map.is_empty()
}

test "none is a key like any other, and a partner that's none is still found" {
  var map = TwoWayMap<Int?, Int?>.of_pairs([(none, 1), (2, none)])
  expect map.right_of(none) is some(some(1)) and map.left_of(1) is some(none)
  expect map.right_of(2) is some(none) and map.left_of(none) is some(some(2))
  expect map.right_of(1) is none and map.left_of(2) is none
  expect map.has_left(none) and map.has_right(1) and not map.has_left(1) and not map.has_right(2)
  expect map.has_pair(2, none) and not map.has_pair(none, none) and not map.has_pair(3, none)
  expect map.remove_left(2) is some(none) and map.remove_right(1) is some(none) and map.is_empty()
}

test "none can be planned for like any other key, and can be the spare" {
  var map = TwoWayMap<Int?, Int?>.of_pairs([(none, 1), (2, 3)])
  traded = TwoWayMap<Int?, Int?>.of_pairs([(none, 3), (2, 1)])
  expect map.plan_to(traded) fails NeedsSpare { rings: [[(none, 1), (2, 3)]] }
  plan = map.plan_to(traded, spare: some(none))
  expect plan == [:move(none, 1, none), :move(2, 3, 1), :move(none, none, 3)]
  expect map.plan_batch([:reassign_left(none, 3), :reassign_left(2, 1)], some(none)) == plan

  map.carry_out(plan + [:move(2, 1, none)])
  expect map.plan_batch([:reassign_left(none, none), :reassign_left(2, 3)]) fails NeedsSpare {
    rings: [[(none, 3), (2, none)]],
  }
}

test "a spare can be borrowed" {
  map = TwoWayMap<Int, Text>.of_pairs([(1, "x"), (2, "y")])
  traded = TwoWayMap<Int, Text>.of_pairs([(1, "y"), (2, "x")])
  expect map.plan_to(traded, spare: word(2))[0] == :move(1, "x", "ab")
}
