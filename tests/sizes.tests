// Generated maps are small, so these tests try every size up to 130, and a few in the thousands.
// Their keys are of types that the proofs aren't checked for.
import twoway { Change, Collision, TwoWayMap }

// Unlike the samples' Seat, this has room for thousands of rows.
data AisleSeat { row: Int, side: Char }

fn seat(n: Int) -> AisleSeat {
  AisleSeat { row: n / 2, side: if n % 2 == 0 { 'L' } else { 'R' } }
}

fn guest(n: Int) -> List<Text> { ["guest", "{n}"] }

fn seated(count: Int) -> List<(List<Text>, AisleSeat)> {
  List.filled_by(count, n => (guest(n), seat(n)))
}

fn sizes() -> List<Int> { List.filled_by(131, n => n) + [1000, 4097, 10_001] }

test "maps that differ in their first, middle or last pair aren't equal" {
  count = each(sizes())
  map = TwoWayMap.of_pairs(seated(count))
  var other = TwoWayMap.of_pairs(seated(count).reversed())
  expect map == other and other == map
  for n in [0, count / 2, count - 1].filter(n => 0 <= n < count) {
    _ = other.insert_or_displace(guest(n), seat(count))
    expect map != other and other != map
    _ = other.insert_or_displace(guest(n), seat(n))
    expect map == other and other == map
  }
}

test "a loop and a printout have every pair, in order" {
  pairs = seated(each(sizes()))
  map = TwoWayMap.of_pairs(pairs)
  var visited = List<(List<Text>, AisleSeat)>()
  for (left, right) in map.iter() { visited.push((left, right)) }
  expect visited == pairs and map.pairs() == pairs
  expect "{map}" == "TwoWayMap {pairs}"
}

type Reseating = Change<List<Text>, AisleSeat>

test "a batch hands back each pair that left, once" {
  count = each(sizes())
  var map = TwoWayMap.of_pairs(seated(count))
  changes = List<Reseating>.filled_by(count, n => :reassign_left(guest(n), seat(n + 1)))
  expect map.apply(changes + changes) == seated(count)
  expect map.pairs() == List.filled_by(count, n => (guest(n), seat(n + 1)))
}

test "a refusal names each collision once, with the pair that stays or that asked first" {
  count = each(sizes().filter(size => size > 0))
  is_taken = each(false, true)
  var map = TwoWayMap.of_pairs(seated(Int(is_taken)))
  var changes = List<Reseating>.filled_by(count, n => :reassign_left(guest(n + 1), seat(0)))
  changes.insert(if is_taken { count } else { 0 }, :reassign_left(guest(0), seat(0)))
  expected = List.filled_by(count, n => {
    Collision { wanted: (guest(n + 1), seat(0)), blocker: (guest(0), seat(0)) }
  })

  _ = map.apply(changes + changes) catch refused {
    expect refused.collisions == expected and map.pairs() == seated(Int(is_taken))
    expect "{refused}" == expected.map(collision => "{collision}").join("; ")
    return
  }

  panic("the batch was accepted")
}

test "a composition lists each pair once, in its own map's order" {
  count = each(sizes())
  first = TwoWayMap.of_pairs(seated(2 * count))
  prices = List.filled_by(2 * count, n => (seat(count + n), n))
  joined = first.compose(TwoWayMap<AisleSeat, Int>.of_pairs(prices) catch _ { panic("refused") })
  expect joined.map.pairs() == List.filled_by(count, n => (guest(count + n), n))
  expect joined.unmatched_first == seated(count) and joined.unmatched_second == prices[count..]
}
