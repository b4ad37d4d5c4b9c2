#!/bin/sh
# Releases a separate program that adds this package, and runs it. Such a release checks the
# package's guards again for its own key types, so it can fail though every proof here passes.
set -eu

package=$PWD
folder=$(mktemp -d)
trap 'rm -rf "$folder"' EXIT
cd "$folder"
stet new user tool empty
cd user
stet add "$package" local/twoway
rm -f src/*.tests

cat > src/main.stet << 'END'
must not panic
must terminate

import local/twoway { TwoWayMap }

data Seat { row: Char, number: u8 }
type Guest = named(Text) | party(List<Text>)

fn main() {
  (a1, a2) = (Seat { row: 'A', number: 1 }, Seat { row: 'A', number: 2 })
  (ann, band) = (Guest.named("ann"), Guest.party(["bob", "cy"]))
  var seating = TwoWayMap<Guest, Seat>.of_pairs([(ann, a1)])
  seating.insert_or_refuse(band, a1) catch refused { Console.print("{refused.collisions.size}") }
  _ = seating.insert_or_displace(band, a2)
  _ = seating.apply([:reassign_left(ann, a2), :reassign_left(band, a1)])
  Console.print("{seating.right_of(ann) == a2} {seating.left_of(a1) == band}")
  joined = seating.compose(seating.inverse())
  for (left, right) in joined.map.iter() { Console.print("{left == right}") }
  var rest = seating.iter()
  while rest.next() is some((_, seat)) { Console.print("{seat.number}") }
  Console.print("{seating.iter().count()} {seating.iter().map(((_, seat)) => Int(seat.number))}")
  Console.print("{seating.iter().all(((guest, seat)) => seating.has_pair(guest, seat))}")
  Console.print("{seating == seating.inverse().inverse()} {seating}")
  Console.print("{seating.remove_left(ann) == a2} {seating.remove_right(a1) == band}")
}
END

stet release
out/main > printed
diff - printed << 'END'
1
true true
true
true
2
1
2 [2, 1]
true
true TwoWayMap [(named("ann"), Seat { row: 'A', number: 2 }), (party(["bob", "cy"]), Seat { row: 'A', number: 1 })]
true true
END
