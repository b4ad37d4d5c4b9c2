// Laws about several calls. This file is only here for its proofs, and users can't import it.
import cost
import ./twoway { Change, Composition, Pairs, TwoWayMap }

pub proof fn lookups_round_trip(map: TwoWayMap<Text, Int>, name: Text, code: Int) {
  claim if map.right_of(name) is some(partner) { map.left_of(partner) == name }
  claim if map.left_of(code) is some(partner) { map.right_of(partner) == code }
}

pub proof fn inverting_twice_changes_nothing(map: TwoWayMap<Text, Int>) {
  claim identical(map.inverse().inverse(), map)
}

pub proof fn equal_maps_give_the_same_answers(
  a: TwoWayMap<Text, Int>,
  b: TwoWayMap<Text, Int>,
  name: Text,
  code: Int,
) {
  claim if a == b {
    a.right_of(name) == b.right_of(name) and a.left_of(code) == b.left_of(code)
  }

  claim a == a

  prove if a.right_of(name) is some(partner) { a.has_pair(name, partner) }
  prove if b.right_of(name) is some(partner) { b.has_pair(name, partner) }
  prove if a.left_of(code) is some(partner) { a.has_pair(partner, code) }
  prove if b.left_of(code) is some(partner) { b.has_pair(partner, code) }
}

pub fn a_loop_visits_each_pair_once(map: TwoWayMap<Text, Int>) -> List<(Text, Int)> {
  claim result == map.pairs()

  var visited = List<(Text, Int)>()
  for (name, code) in map.iter() { visited.push((name, code)) }

  visited
}

// These two don't use the definitions that `apply` is claimed by, so they'd catch a slip in those.

pub fn two_keys_can_always_trade(edit map: TwoWayMap<Text, Int>, a: (Text, Int), b: (Text, Int)) {
  require map.has_pair(a.0, a.1) and map.has_pair(b.0, b.1)
  claim succeeds and map.has_pair(a.0, b.1) and map.has_pair(b.0, a.1)

  _ = map.apply([:reassign_left(a.0, b.1), :reassign_left(b.0, a.1)])
}

// Whether it's accepted or refused, a batch that isn't about a pair's keys leaves that pair alone.
pub fn a_bystander_keeps_its_partner(
  edit map: TwoWayMap<Text, Int>,
  changes: [Change<Text, Int>],
  name: Text,
  code: Int,
) {
  require map.has_pair(name, code)
  require changes.all(change => match change {
    :reassign_left(left, _) | :remove_left(left) => left != name
    :reassign_right(right, _) | :remove_right(right) => right != code
  })

  claim map.right_of(name) == code and map.left_of(code) == name

  _ = map.apply(changes)
}

// What the calls cost. A step is about one turn of a loop, or 16 bytes copied or compared, so the
// keys here are Ints, which all cost the same. The numbers leave room for fair changes. What
// matters is the sizes that each limit leaves out.

pub type Numbers = TwoWayMap<Int, Int>

pub fn lookups_take_constant_time(map: Numbers, left: Int, right: Int) -> [Bool; 7] {
  claim cost.steps() <= 20
  claim never panics

  [
    map.right_of(left) == right,
    map.left_of(right) == left,
    map.has_left(left),
    map.has_right(right),
    map.has_pair(left, right),
    map.is_empty(),
    map.size() == 1,
  ]
}

pub fn edits_take_constant_time(edit map: Numbers, keys: [Int; 6]) {
  claim cost.steps() <= 100
  claim never panics

  _ = map.remove_left(keys[0])
  _ = map.remove_right(keys[1])
  _ = map.insert_or_displace(keys[2], keys[3])
  map.insert_or_refuse(keys[4], keys[5])
}

// This holds whether the batch is accepted or refused.
pub fn a_batch_costs_its_own_size(
  edit map: Numbers,
  changes: [Change<Int, Int>],
) -> List<(Int, Int)> {
  claim cost.steps() <= 100 * changes.size + 20
  claim never panics

  map.apply(changes)
}

pub fn inverting_copies_nothing(take map: Numbers) -> Numbers {
  claim cost.steps() <= 20
  claim never panics

  map.inverse()
}

pub fn building_is_linear(pairs: [(Int, Int)]) -> Numbers {
  claim cost.steps() <= 100 * pairs.size + 20
  claim never panics

  Numbers.of_pairs(pairs)
}

pub fn composing_is_linear(first: Numbers, second: Numbers) -> Composition<Int, Int, Int> {
  claim cost.steps() <= 20 * (first.size() + second.size()) + 20
  claim never panics

  first.compose(second)
}

pub fn listing_and_comparing_are_linear(map: Numbers, other: Numbers) -> (List<(Int, Int)>, Bool) {
  claim cost.steps() <= 20 * map.size() + 20
  claim never panics

  (map.pairs(), map == other)
}

pub fn a_loop_starts_and_advances_in_constant_time(
  map: Numbers,
  edit rest: Pairs<Int, Int>,
) -> Bool {
  claim cost.steps() <= 20
  claim never panics

  var all = map.iter()
  all.next() == rest.next()
}
