// Laws about several calls, and those that check a call without using its own definitions.
part of proved

pub proof fn lookups_round_trip(map: TwoWayMap<Text, Int>, name: Text, code: Int) {
  claim if map.right_of(name) is some(partner) { map.left_of(partner) == name }
  claim if map.left_of(code) is some(partner) { map.right_of(partner) == code }
}

pub proof fn inverting_twice_changes_nothing(map: TwoWayMap<Text, Int>) {
  claim identical(map.inverse().inverse(), map)
}

pub proof fn equal_maps_give_the_same_answers(
  a: TwoWayMap<Text, Int>,
  b: TwoWayMap<Text, Int>,
  name: Text,
  code: Int,
) {
  claim if a == b {
    a.right_of(name) == b.right_of(name) and a.left_of(code) == b.left_of(code)
  }

  claim a == a

  prove if a.right_of(name) is some(partner) { a.has_pair(name, partner) }
  prove if b.right_of(name) is some(partner) { b.has_pair(name, partner) }
  prove if a.left_of(code) is some(partner) { a.has_pair(partner, code) }
  prove if b.left_of(code) is some(partner) { b.has_pair(partner, code) }
}

pub fn a_loop_visits_each_pair_once(map: TwoWayMap<Text, Int>) -> List<(Text, Int)> {
  claim result == map.pairs()

  var visited = List<(Text, Int)>()
  for (name, code) in map.iter() { visited.push((name, code)) }

  visited
}

// These three don't use the definitions that `apply` is claimed by, so they'd catch a slip in
// those.

pub fn two_keys_can_always_trade(edit map: TwoWayMap<Text, Int>, a: (Text, Int), b: (Text, Int)) {
  require map.has_pair(a.0, a.1) and map.has_pair(b.0, b.1)
  claim succeeds and map.has_pair(a.0, b.1) and map.has_pair(b.0, a.1)

  _ = map.apply([:reassign_left(a.0, b.1), :reassign_left(b.0, a.1)])
}

// Whether it's accepted or refused, a batch that isn't about a pair's keys leaves that pair alone.
pub fn a_bystander_keeps_its_partner(
  edit map: TwoWayMap<Text, Int>,
  changes: [Change<Text, Int>],
  name: Text,
  code: Int,
) {
  require map.has_pair(name, code)
  require changes.all(change => match change {
    :reassign_left(left, _) | :remove_left(left) => left != name
    :reassign_right(right, _) | :remove_right(right) => right != code
  })

  claim map.right_of(name) == code and map.left_of(code) == name

  _ = map.apply(changes)
}

// No change is dropped from a batch that's accepted. A key that it removes is left with no partner,
// unless the same batch gives it one.
pub fn an_accepted_batch_makes_each_change(
  edit map: TwoWayMap<Text, Int>,
  changes: [Change<Text, Int>],
) {
  claim if succeeds {
    every change in changes {
      match change {
        :reassign_left(name, code) | :reassign_right(code, name) => map.has_pair(name, code)
        :remove_left(name) => every code: Int {
          if map.has_pair(name, code) { asks_for(changes, name, code) }
        }
        :remove_right(code) => every name: Text {
          if map.has_pair(name, code) { asks_for(changes, name, code) }
        }
      }
    }
  }

  _ = map.apply(changes)
}

spec fn asks_for(changes: [Change<Text, Int>], name: Text, code: Int) -> Bool {
  changes.has(:reassign_left(name, code)) or changes.has(:reassign_right(code, name))
}

fn accepted_steps_can_be_undone<L: Key + Copy + Owned, R: Key + Copy + Owned>(
  edit map: TwoWayMap<L, R>,
  steps: [Step<L, R>],
) {
  claim succeeds and map == old map

  map.carry_out(steps) catch _ { return }
  map.carry_out(reverse_steps(steps))
}

fn a_plan_reaches_its_target<L: Key + Copy + Owned, R: Key + Copy + Owned>(
  edit map: TwoWayMap<L, R>,
  target: TwoWayMap<L, R>,
  spare: R?,
) {
  claim never fails IllegalStep { .. }
  claim if succeeds { map == target }

  map.carry_out(map.plan_to(target, spare))
}

// This doesn't use the definition that `plan_to` is claimed by, so it would catch a slip in that.
pub fn a_key_that_either_state_lacks_will_do(
  map: TwoWayMap<Text, Int>,
  target: TwoWayMap<Text, Int>,
  spare: Int,
) -> List<Step<Text, Int>> {
  require map.left_of(spare) is none or target.left_of(spare) is none
  claim succeeds

  map.plan_to(target, spare)
}

// Unless it lacks a spare, planning a batch and carrying it out ends just as applying it does.
fn a_planned_batch_agrees_with_apply<L: Key + Copy + Owned, R: Key + Copy + Owned>(
  edit map: TwoWayMap<L, R>,
  changes: [Change<L, R>],
  spare: R?,
) -> Bool {
  claim not fails IllegalStep { .. } and not fails Refused { .. }
  claim if succeeds { result }

  var applied = copy map
  _ = applied.apply(changes) catch refused {
    _ = map.plan_batch(changes, spare) catch failure {
      return failure is Refused { collisions } and collisions == refused.collisions
    }

    return false
  }

  map.carry_out(map.plan_batch(changes, spare))
  map == applied
}

// Wherever a store fails in a plan, it still has each pair that's in both states, and a partner for
// each left key that is.
pub fn a_plan_can_stop_anywhere(
  edit map: TwoWayMap<Text, Int>,
  target: TwoWayMap<Text, Int>,
  spare: Int?,
  done: Size,
  name: Text,
  code: Int,
) {
  require map.has_pair(name, code) and target.has_left(name)
  claim never fails IllegalStep { .. }
  claim map.has_left(name) and if target.has_pair(name, code) { map.has_pair(name, code) }

  plan = map.plan_to(target, spare)
  if done > plan.size { return }
  proof stop_is_safe(map, target, spare, plan, done, name, code)
  map.carry_out(plan[..done])
}

// A left key that's in both states always has its old partner, its new one or the spare.
proof fn stop_is_safe(
  first: TwoWayMap<Text, Int>,
  target: TwoWayMap<Text, Int>,
  spare: Int?,
  plan: [Step<Text, Int>],
  done: Int,
  name: Text,
  code: Int,
) {
  require first.accepts(plan) and first.follows_rules(target, spare, plan)
  require 0 <= done <= plan.size and first.has_pair(name, code) and target.has_left(name)
  claim first.accepts(plan[..done])
  claim if not first.has_after(plan[..done], (name, code)) {
    not target.has_pair(name, code)
      and ((target.right_of(name) is some(new_code)
          and first.has_after(plan[..done], (name, new_code)))
        or (spare is some(key) and first.has_after(plan[..done], (name, key))))
  }

  if plan.last() is some(last) {
    stop_is_safe(first, target, spare, plan[..plan.size - 1], min(done, plan.size - 1), name, code)
  }
}

pub proof fn saved_steps_read_back(
  codes: List<Step<Text, Int>>,
  seats: List<Step<Text, Text>>,
  names: List<Step<Int, Text>>,
  numbers: List<Step<Int, Int>>,
) {
  claim json.try_decode<List<Step<Text, Int>>>(json.encode(codes)) == codes
  claim json.try_decode<List<Step<Text, Text>>>(json.encode(seats)) == seats
  claim json.try_decode<List<Step<Int, Text>>>(json.encode(names)) == names
  claim json.try_decode<List<Step<Int, Int>>>(json.encode(numbers)) == numbers
}
