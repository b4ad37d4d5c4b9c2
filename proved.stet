// Laws about several calls. This file is only here for its proofs, and users can't import it.
import json
import ./twoway { Change, Composition, IllegalStep, Pairs, Refused, Step, TwoWayMap, reverse_steps }

// This covers the whole package. In twoway.stet, it would have every importer repeat the proofs.
must not panic

pub proof fn lookups_round_trip(map: TwoWayMap<Text, Int>, name: Text, code: Int) {
  claim if map.right_of(name) is some(partner) { map.left_of(partner) == name }
  claim if map.left_of(code) is some(partner) { map.right_of(partner) == code }
}

pub proof fn inverting_twice_changes_nothing(map: TwoWayMap<Text, Int>) {
  claim identical(map.inverse().inverse(), map)
}

pub proof fn equal_maps_give_the_same_answers(
  a: TwoWayMap<Text, Int>,
  b: TwoWayMap<Text, Int>,
  name: Text,
  code: Int,
) {
  claim if a == b {
    a.right_of(name) == b.right_of(name) and a.left_of(code) == b.left_of(code)
  }

  claim a == a

  prove if a.right_of(name) is some(partner) { a.has_pair(name, partner) }
  prove if b.right_of(name) is some(partner) { b.has_pair(name, partner) }
  prove if a.left_of(code) is some(partner) { a.has_pair(partner, code) }
  prove if b.left_of(code) is some(partner) { b.has_pair(partner, code) }
}

pub fn a_loop_visits_each_pair_once(map: TwoWayMap<Text, Int>) -> List<(Text, Int)> {
  claim result == map.pairs()

  var visited = List<(Text, Int)>()
  for (name, code) in map.iter() { visited.push((name, code)) }

  visited
}

// These three don't use the definitions that `apply` is claimed by, so they'd catch a slip in
// those.

pub fn two_keys_can_always_trade(edit map: TwoWayMap<Text, Int>, a: (Text, Int), b: (Text, Int)) {
  require map.has_pair(a.0, a.1) and map.has_pair(b.0, b.1)
  claim succeeds and map.has_pair(a.0, b.1) and map.has_pair(b.0, a.1)

  _ = map.apply([:reassign_left(a.0, b.1), :reassign_left(b.0, a.1)])
}

// Whether it's accepted or refused, a batch that isn't about a pair's keys leaves that pair alone.
pub fn a_bystander_keeps_its_partner(
  edit map: TwoWayMap<Text, Int>,
  changes: [Change<Text, Int>],
  name: Text,
  code: Int,
) {
  require map.has_pair(name, code)
  require changes.all(change => match change {
    :reassign_left(left, _) | :remove_left(left) => left != name
    :reassign_right(right, _) | :remove_right(right) => right != code
  })

  claim map.right_of(name) == code and map.left_of(code) == name

  _ = map.apply(changes)
}

// No change is dropped from a batch that's accepted. A key that it removes is left with no partner,
// unless the same batch gives it one.
pub fn an_accepted_batch_makes_each_change(
  edit map: TwoWayMap<Text, Int>,
  changes: [Change<Text, Int>],
) {
  claim if succeeds {
    every change in changes {
      match change {
        :reassign_left(name, code) | :reassign_right(code, name) => map.has_pair(name, code)
        :remove_left(name) => every code: Int {
          if map.has_pair(name, code) { asks_for(changes, name, code) }
        }
        :remove_right(code) => every name: Text {
          if map.has_pair(name, code) { asks_for(changes, name, code) }
        }
      }
    }
  }

  _ = map.apply(changes)
}

spec fn asks_for(changes: [Change<Text, Int>], name: Text, code: Int) -> Bool {
  changes.has(:reassign_left(name, code)) or changes.has(:reassign_right(code, name))
}

pub fn refused_steps_change_nothing(edit map: TwoWayMap<Text, Int>, steps: [Step<Text, Int>]) {
  claim if fails { identical(map, old map) and map.pairs() == (old map).pairs() }

  map.carry_out(steps)
}

fn accepted_steps_can_be_undone<L: Key + Copy + Owned, R: Key + Copy + Owned>(
  edit map: TwoWayMap<L, R>,
  steps: [Step<L, R>],
) {
  claim succeeds and map == old map

  map.carry_out(steps) catch _ { return }
  map.carry_out(reverse_steps(steps))
}

fn a_plan_reaches_its_target<L: Key + Copy + Owned, R: Key + Copy + Owned>(
  edit map: TwoWayMap<L, R>,
  target: TwoWayMap<L, R>,
  spare: R?,
) {
  claim never fails IllegalStep { .. }
  claim if succeeds { map == target }

  map.carry_out(map.plan_to(target, spare))
}

// This doesn't use the definition that `plan_to` is claimed by, so it would catch a slip in that.
pub fn a_key_that_either_state_lacks_will_do(
  map: TwoWayMap<Text, Int>,
  target: TwoWayMap<Text, Int>,
  spare: Int,
) -> List<Step<Text, Int>> {
  require map.left_of(spare) is none or target.left_of(spare) is none
  claim succeeds

  map.plan_to(target, spare)
}

// Unless it lacks a spare, planning a batch and carrying it out ends just as applying it does.
fn a_planned_batch_agrees_with_apply<L: Key + Copy + Owned, R: Key + Copy + Owned>(
  edit map: TwoWayMap<L, R>,
  changes: [Change<L, R>],
  spare: R?,
) -> Bool {
  claim not fails IllegalStep { .. } and not fails Refused { .. }
  claim if succeeds { result }

  var applied = copy map
  _ = applied.apply(changes) catch refused {
    _ = map.plan_batch(changes, spare) catch failure {
      return failure is Refused { collisions } and collisions == refused.collisions
    }

    return false
  }

  map.carry_out(map.plan_batch(changes, spare))
  map == applied
}

// Wherever a store fails in a plan, it still has each pair that's in both states, and a partner for
// each left key that is.
pub fn a_plan_can_stop_anywhere(
  edit map: TwoWayMap<Text, Int>,
  target: TwoWayMap<Text, Int>,
  spare: Int?,
  done: Size,
  name: Text,
  code: Int,
) {
  require map.has_pair(name, code) and target.has_left(name)
  claim never fails IllegalStep { .. }
  claim map.has_left(name) and if target.has_pair(name, code) { map.has_pair(name, code) }

  plan = map.plan_to(target, spare)
  if done > plan.size { return }
  proof stop_is_safe(map, target, spare, plan, done, name, code)
  map.carry_out(plan[..done])
}

// A left key that's in both states always has its old partner, its new one or the spare.
proof fn stop_is_safe(
  first: TwoWayMap<Text, Int>,
  target: TwoWayMap<Text, Int>,
  spare: Int?,
  plan: [Step<Text, Int>],
  done: Int,
  name: Text,
  code: Int,
) {
  require first.accepts(plan) and first.follows_rules(target, spare, plan)
  require 0 <= done <= plan.size and first.has_pair(name, code) and target.has_left(name)
  claim first.accepts(plan[..done])
  claim if not first.has_after(plan[..done], (name, code)) {
    not target.has_pair(name, code)
      and ((target.right_of(name) is some(new_code)
          and first.has_after(plan[..done], (name, new_code)))
        or (spare is some(key) and first.has_after(plan[..done], (name, key))))
  }

  if plan.last() is some(last) {
    stop_is_safe(first, target, spare, plan[..plan.size - 1], min(done, plan.size - 1), name, code)
  }
}

pub proof fn saved_steps_read_back(
  codes: List<Step<Text, Int>>,
  seats: List<Step<Text, Text>>,
  names: List<Step<Int, Text>>,
  numbers: List<Step<Int, Int>>,
) {
  claim json.try_decode<List<Step<Text, Int>>>(json.encode(codes)) == codes
  claim json.try_decode<List<Step<Text, Text>>>(json.encode(seats)) == seats
  claim json.try_decode<List<Step<Int, Text>>>(json.encode(names)) == names
  claim json.try_decode<List<Step<Int, Int>>>(json.encode(numbers)) == numbers
}

// A generic function is proved only for the key types that it's given, and an importer's claim
// repeats those proofs for its own. So this makes every call with Text or Int on either side.
pub fn with_each_pair_of_key_types(name: Text, code: Int) {
  make_each_call(name, code) catch _ {}
  make_each_call(name, name) catch _ {}
  make_each_call(code, name) catch _ {}
  make_each_call(code, code) catch _ {}
}

fn make_each_call<L: Key + Copy + Owned, R: Key + Copy + Owned>(left: L, right: R) {
  target = TwoWayMap.of_pairs([(left, right)])
  var map = TwoWayMap<L, R>.new()
  accepted_steps_can_be_undone(edit map, [:add(left, right)])
  a_plan_reaches_its_target(edit map, target, right)
  _ = a_planned_batch_agrees_with_apply(edit map, [:remove_left(left)], right)
  map.insert_or_refuse(left, right)
  _ = (map.compose(TwoWayMap<R, Text>.new()), map.compose(TwoWayMap<R, Int>.new()))
  _ = (map.is_empty(), map.pairs(), map.inverse())
}

// No call panics or loops forever, and those that shouldn't copy the map allocate nothing. The keys
// here are Ints, since copying a Text allocates. test/scaling.stet checks how long the calls take.

pub type Numbers = TwoWayMap<Int, Int>

pub fn look_up(map: Numbers, other: Numbers, left: Int, right: Int) -> [Bool; 8] {
  claim never panics
  claim terminates
  claim never allocates

  [
    map.right_of(left) == right,
    map.left_of(right) == left,
    map.has_left(left),
    map.has_right(right),
    map.has_pair(left, right),
    map.is_empty(),
    map.size() == 1,
    map == other,
  ]
}

pub fn start_and_advance_a_loop(map: Numbers, edit rest: Pairs<Int, Int>) -> Bool {
  claim never panics
  claim terminates
  claim never allocates

  var all = map.iter()
  all.next() == rest.next()
}

pub fn remove(edit map: Numbers, left: Int, right: Int) -> (Int?, Int?) {
  claim never panics
  claim terminates
  claim never allocates

  (map.remove_left(left), map.remove_right(right))
}

pub fn invert(take map: Numbers) -> Numbers {
  claim never panics
  claim terminates
  claim never allocates

  map.inverse()
}

pub fn insert(edit map: Numbers, first: (Int, Int), second: (Int, Int)) {
  claim never panics
  claim terminates

  _ = map.insert_or_displace(first.0, first.1)
  map.insert_or_refuse(second.0, second.1)
}

pub fn apply(edit map: Numbers, changes: [Change<Int, Int>]) -> List<(Int, Int)> {
  claim never panics
  claim terminates

  map.apply(changes)
}

pub fn build(pairs: [(Int, Int)]) -> Numbers {
  claim never panics
  claim terminates

  Numbers.of_pairs(pairs)
}

pub fn list_and_compose(
  first: Numbers,
  second: Numbers,
) -> (List<(Int, Int)>, Composition<Int, Int, Int>) {
  claim never panics
  claim terminates

  (first.pairs(), first.compose(second))
}

pub fn carry_out_and_reverse(edit map: Numbers, steps: [Step<Int, Int>]) -> List<Step<Int, Int>> {
  claim never panics
  claim terminates

  map.carry_out(steps)
  reverse_steps(steps)
}

pub fn plan_to(map: Numbers, target: Numbers, spare: Int?) -> List<Step<Int, Int>> {
  claim never panics
  claim terminates

  map.plan_to(target, spare)
}

pub fn plan_batch(map: Numbers, changes: [Change<Int, Int>], spare: Int?) -> List<Step<Int, Int>> {
  claim never panics
  claim terminates

  map.plan_batch(changes, spare)
}
