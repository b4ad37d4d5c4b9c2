// A generic function is proved only for the key types that it's given, and an importer's claim
// repeats those proofs for its own. So this makes every call with Text or Int on either side.
part of proved

pub fn with_each_pair_of_key_types(name: Text, code: Int) {
  make_each_call(name, code) catch _ {}
  make_each_call(name, name) catch _ {}
  make_each_call(code, name) catch _ {}
  make_each_call(code, code) catch _ {}
}

// The three laws are generic, so they're proved for these types too. The calls that aren't named
// here are reached through those that are.
fn make_each_call<L: Key + Copy + Owned, R: Key + Copy + Owned>(left: L, right: R) {
  target = TwoWayMap.of_pairs([(left, right)])
  var map = TwoWayMap<L, R>.new()
  accepted_steps_can_be_undone(edit map, [:add(left, right)])
  a_plan_reaches_its_target(edit map, target, right)
  _ = a_planned_batch_agrees_with_apply(edit map, [:remove_left(left)], right)
  map.insert_or_refuse(left, right)
  _ = (map.compose(TwoWayMap<R, Text>.new()), map.compose(TwoWayMap<R, Int>.new()))
  _ = (map.is_empty(), map.pairs(), map.inverse())
}
