#!/bin/sh
# Releases a separate program that claims that its plans reach their targets, and runs it. That
# release repeats the package's proofs for its own key types, without those saved in proofs/found.
set -eu

. test/helpers/new_importer.sh

cat > src/main.stet << 'END'
import local/twoway { TwoWayMap }

fn reach_names(edit map: TwoWayMap<Int, Text>, target: TwoWayMap<Int, Text>) {
  claim if succeeds { map == target }

  map.carry_out(map.plan_to(target, spare: "spare"))
}

fn reach_seats(edit map: TwoWayMap<Text, Text>, target: TwoWayMap<Text, Text>) {
  claim if succeeds { map == target }

  map.carry_out(map.plan_to(target, spare: "spare"))
}

fn trade_names() {
  var names = TwoWayMap<Int, Text>.of_pairs([(1, "ann"), (2, "bob")])
  reach_names(edit names, TwoWayMap.of_pairs([(1, "bob"), (2, "ann")]))
  Console.print("{names.pairs().sorted()}")
}

fn trade_seats() {
  var seats = TwoWayMap<Text, Text>.of_pairs([("ann", "A1"), ("bob", "A2")])
  reach_seats(edit seats, TwoWayMap.of_pairs([("ann", "A2"), ("bob", "A1")]))
  Console.print("{seats.pairs().sorted()}")
}

fn main() {
  trade_names() catch failure { Console.print("{failure}") }
  trade_seats() catch failure { Console.print("{failure}") }
}
END

stet release
out/main > printed
diff - printed << 'END'
[(1, "bob"), (2, "ann")]
[("ann", "A2"), ("bob", "A1")]
END
