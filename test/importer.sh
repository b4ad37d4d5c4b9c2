#!/bin/sh
# Releases separate programs that add this package, and runs them. Such a release checks the
# package's guards again for its own key types, so it can fail though every proof here passes.
set -eu

. test/helpers/new_importer.sh

cat > src/main.stet << 'END'
must not panic
must terminate

import json { Json }
import local/twoway { Step, TwoWayMap, reverse_steps }

data Seat { row: Char, number: u8 }
type Guest = named(Text) | party(List<Text>)
data Pending is Json { plan: List<Step<Guest, Seat>> }

fn main() {
  (a1, a2) = (Seat { row: 'A', number: 1 }, Seat { row: 'A', number: 2 })
  (ann, band) = (Guest.named("ann"), Guest.party(["bob", "cy"]))
  var seating = TwoWayMap<Guest, Seat>.of_pairs([(ann, a1)])
  seating.insert_or_refuse(band, a1) catch refused { Console.print("{refused.collisions.size}") }
  _ = seating.insert_or_displace(band, a2)
  _ = seating.apply([:reassign_left(ann, a2), :reassign_left(band, a1)])
  Console.print("{seating.right_of(ann) == a2} {seating.left_of(a1) == band}")
  joined = seating.compose(seating.inverse())
  for (left, right) in joined.map.iter() { Console.print("{left == right}") }
  var rest = seating.iter()
  while rest.next() is some((_, seat)) { Console.print("{seat.number}") }
  Console.print("{seating.iter().count()} {seating.iter().map(((_, seat)) => Int(seat.number))}")
  Console.print("{seating.iter().all(((guest, seat)) => seating.has_pair(guest, seat))}")
  Console.print("{seating == seating.inverse().inverse()} {seating}")
  first = TwoWayMap<Guest, Seat>.of_pairs([(ann, a1), (band, a2)])
  _ = seating.plan_to(first) catch refused { Console.print("{refused.rings.size}") }
  plan = seating.plan_to(first, spare: Seat { row: 'Z', number: 9 })
  Console.print("{json.decode<Pending>(json.encode(Pending { plan })).plan == plan}")
  seating.carry_out(plan.last_items(2)) catch illegal { Console.print("{illegal}") }
  seating.carry_out(plan + reverse_steps(plan))
  Console.print("{seating.plan_batch([:remove_left(ann)])}")
  Console.print("{seating.remove_left(ann) == a2} {seating.remove_right(a1) == band}")
}
END

stet release
out/main > printed
diff - printed << 'END'
1
true true
true
true
2
1
2 [2, 1]
true
true TwoWayMap [(named("ann"), Seat { row: 'A', number: 2 }), (party(["bob", "cy"]), Seat { row: 'A', number: 1 })]
1
true
step 0 is illegal, with [(named("ann"), Seat { row: 'A', number: 2 })] in the way
[drop (named("ann"), Seat { row: 'A', number: 2 })]
true true
END

# Releases a program that starts with the given lines, and makes every call with each pair of keys.
release_with() {
  lines=$1
  shift
  cat > src/main.stet << END
$lines
import local/twoway { TwoWayMap, reverse_steps }

pub type Price = Decimal(2)
pub type Badge { number: Int }
pub type Tree = leaf | node(List<Tree>)

fn works<L: Key + Copy + Owned, R: Key + Copy + Owned>(pair: (L, R)) -> Bool {
  (left, right) = pair
  var map = TwoWayMap.of_pairs([pair]) catch _ { return false }
  if map.remove_left(left) != right or map.remove_right(right) is not none { return false }
  map.insert_or_refuse(left, right) catch _ { return false }
  gone = map.apply([:remove_right(right)]) catch _ { return false }
  if gone != [pair] or not map.is_empty() or map.insert_or_displace(left, right) != [] {
    return false
  }

  plan = map.plan_batch([:remove_left(left)], spare: some(right)) catch _ { return false }
  map.carry_out(plan) catch _ { return false }
  back = map.plan_to(TwoWayMap.of_pairs([pair])) catch _ { return false }
  if back != reverse_steps(plan) { return false }
  map.carry_out(back) catch _ { return false }

  map.right_of(left) == right and map.left_of(right) == left
    and map.has_left(left) and map.has_right(right)
    and map.iter().all(((l, r)) => map.has_pair(l, r)) and map.pairs() == [pair]
    and map == map.inverse().inverse() and map.compose(map.inverse()).map.size() == 1
}

fn main() -> u8 {
$(for keys in "$@"; do echo "  if not works$keys { return 1 }"; done)
  0
}
END
  stet release
  out/main
}

# JSON has no form for a Badge, a Duration or an Int??, and only saving steps may need one.
release_with "must not panic
must terminate" '<Text, Int>(("ann", 1))' '<List<u8>, Price>(([1, 2], 1.50))' \
  '<Badge, Duration>((Badge { number: 1 }, 1s))'

# The package's proofs don't go through for all of these types. A program that asks for no proofs
# mustn't be made to repeat them, as it would be by a `must` line in twoway.stet.
release_with "" '<Int?, Text?>((none, "ann"))' '<Bool, ()>((true, ()))' '<Tree, Int>((:leaf, 1))' \
  '<Int??, Int>((some(none), 1))'
