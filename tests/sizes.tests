// Generated maps are small, so these tests try every size up to 130, and a few in the thousands.
// Their keys are of types that the proofs aren't checked for.
import twoway { TwoWayMap }

data Seat { row: Int, side: Char }

fn seat(n: Int) -> Seat {
  Seat { row: n / 2, side: if n % 2 == 0 { 'L' } else { 'R' } }
}

fn guest(n: Int) -> List<Text> { ["guest", "{n}"] }

fn seated(count: Int) -> List<(List<Text>, Seat)> {
  List.filled_by(count, n => (guest(n), seat(n)))
}

fn sizes() -> List<Int> { List.filled_by(131, n => n) + [1000, 4097, 10_001] }

test "maps that differ in their first, middle or last pair aren't equal" {
  count = each(sizes())
  map = TwoWayMap.of_pairs(seated(count))
  var other = TwoWayMap.of_pairs(seated(count).reversed())
  expect map == other and other == map
  for n in [0, count / 2, count - 1].filter(n => 0 <= n < count) {
    _ = other.insert_or_displace(guest(n), seat(count))
    expect map != other and other != map
    _ = other.insert_or_displace(guest(n), seat(n))
    expect map == other and other == map
  }
}

test "a loop and a printout have every pair, in order" {
  pairs = seated(each(sizes()))
  map = TwoWayMap.of_pairs(pairs)
  var visited = List<(List<Text>, Seat)>()
  for (left, right) in map.iter() { visited.push((left, right)) }
  expect visited == pairs and map.pairs() == pairs
  expect "{map}" == "TwoWayMap {pairs}"
}
