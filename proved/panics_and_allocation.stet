// No call panics or loops forever, and those that shouldn't copy the map allocate nothing. The keys
// here are Ints, since copying a Text allocates. test/scaling.stet checks how long the calls take.
part of proved

pub type Numbers = TwoWayMap<Int, Int>

pub fn look_up(map: Numbers, other: Numbers, left: Int, right: Int) -> [Bool; 8] {
  claim never panics
  claim terminates
  claim never allocates

  [
    map.right_of(left) == right,
    map.left_of(right) == left,
    map.has_left(left),
    map.has_right(right),
    map.has_pair(left, right),
    map.is_empty(),
    map.size() == 1,
    map == other,
  ]
}

pub fn start_and_advance_a_loop(map: Numbers, edit rest: Pairs<Int, Int>) -> Bool {
  claim never panics
  claim terminates
  claim never allocates

  var all = map.iter()
  all.next() == rest.next()
}

pub fn remove(edit map: Numbers, left: Int, right: Int) -> (Int?, Int?) {
  claim never panics
  claim terminates
  claim never allocates

  (map.remove_left(left), map.remove_right(right))
}

pub fn invert(take map: Numbers) -> Numbers {
  claim never panics
  claim terminates
  claim never allocates

  map.inverse()
}

pub fn insert(edit map: Numbers, first: (Int, Int), second: (Int, Int)) {
  claim never panics
  claim terminates

  _ = map.insert_or_displace(first.0, first.1)
  map.insert_or_refuse(second.0, second.1)
}

pub fn apply(edit map: Numbers, changes: [Change<Int, Int>]) -> List<(Int, Int)> {
  claim never panics
  claim terminates

  map.apply(changes)
}

pub fn build(pairs: [(Int, Int)]) -> Numbers {
  claim never panics
  claim terminates

  Numbers.of_pairs(pairs)
}

pub fn list_and_compose(
  first: Numbers,
  second: Numbers,
) -> (List<(Int, Int)>, Composition<Int, Int, Int>) {
  claim never panics
  claim terminates

  (first.pairs(), first.compose(second))
}

pub fn carry_out_and_reverse(edit map: Numbers, steps: [Step<Int, Int>]) -> List<Step<Int, Int>> {
  claim never panics
  claim terminates

  map.carry_out(steps)
  reverse_steps(steps)
}

pub fn plan_to(map: Numbers, target: Numbers, spare: Int?) -> List<Step<Int, Int>> {
  claim never panics
  claim terminates

  map.plan_to(target, spare)
}

pub fn plan_batch(map: Numbers, changes: [Change<Int, Int>], spare: Int?) -> List<Step<Int, Int>> {
  claim never panics
  claim terminates

  map.plan_batch(changes, spare)
}
