// Laws about several calls. This file is only here for its proofs, and users can't import it.
import ./twoway { TwoWayMap }

pub proof fn lookups_round_trip(map: TwoWayMap<Text, Int>, name: Text, code: Int) {
  claim if map.right_of(name) is some(partner) { map.left_of(partner) == name }
  claim if map.left_of(code) is some(partner) { map.right_of(partner) == code }
}

pub proof fn inverting_twice_changes_nothing(map: TwoWayMap<Text, Int>) {
  claim identical(map.inverse().inverse(), map)
}
