// Laws about several calls. This file is only here for its proofs, and users can't import it.
import ./twoway { Change, TwoWayMap }

pub proof fn lookups_round_trip(map: TwoWayMap<Text, Int>, name: Text, code: Int) {
  claim if map.right_of(name) is some(partner) { map.left_of(partner) == name }
  claim if map.left_of(code) is some(partner) { map.right_of(partner) == code }
}

pub proof fn inverting_twice_changes_nothing(map: TwoWayMap<Text, Int>) {
  claim identical(map.inverse().inverse(), map)
}

// These two don't use the definitions that `apply` is claimed by, so they'd catch a slip in those.

pub fn two_keys_can_always_trade(edit map: TwoWayMap<Text, Int>, a: (Text, Int), b: (Text, Int)) {
  require map.has_pair(a.0, a.1) and map.has_pair(b.0, b.1)
  claim succeeds and map.has_pair(a.0, b.1) and map.has_pair(b.0, a.1)

  _ = map.apply([:reassign_left(a.0, b.1), :reassign_left(b.0, a.1)])
}

// Whether it's accepted or refused, a batch that isn't about a pair's keys leaves that pair alone.
pub fn a_bystander_keeps_its_partner(
  edit map: TwoWayMap<Text, Int>,
  changes: [Change<Text, Int>],
  name: Text,
  code: Int,
) {
  require map.has_pair(name, code)
  require changes.all(change => match change {
    :reassign_left(left, _) | :remove_left(left) => left != name
    :reassign_right(right, _) | :remove_right(right) => right != code
  })

  claim map.right_of(name) == code and map.left_of(code) == name

  _ = map.apply(changes)
}
