import ./tests/helpers/samples { Guest, Seat, three_codes }

test "a new map finds nothing" {
  codes = TwoWayMap<Text, Int>.new()
  expect codes.is_empty() and codes.size() == 0 and codes.pairs() == []
  expect codes.right_of("ann") is none and codes.left_of(1) is none
}

test "a map built from a list has each pair once, in order" {
  expect TwoWayMap.of_pairs([(2, 20), (1, 10), (2, 20)]).pairs() == [(2, 20), (1, 10)]
}

test "a list that isn't one-to-one is refused, with all of its collisions" {
  expect TwoWayMap.of_pairs([(1, 10), (1, 11), (2, 20), (3, 20), (4, 40)]) fails Refused {
    collisions: [
      Collision { wanted: (1, 11), blocker: (1, 10) },
      Collision { wanted: (3, 20), blocker: (2, 20) },
    ],
  }
}

test "a pair is found from either side" {
  codes = three_codes()
  expect codes.right_of("bob") == 2 and codes.left_of(2) == "bob"
  expect codes.has_left("bob") and codes.has_right(2) and codes.has_pair("bob", 2)
  expect not codes.has_left("dee") and not codes.has_right(4) and not codes.has_pair("bob", 3)
  expect codes.pairs() == [("ann", 1), ("bob", 2), ("cy", 3)]
}

test "a partner that was found can be looked up in turn" {
  codes = three_codes()
  name = try codes.left_of(2)
  expect codes.right_of(name) == 2
}

test "an insertion displaces the pair that has either key" {
  var codes = three_codes()
  expect codes.insert_or_displace("ann", 7) == [("ann", 1)]
  expect codes.insert_or_displace("dee", 2) == [("bob", 2)]
  expect codes.left_of(1) is none and codes.right_of("bob") is none
}

test "an insertion that joins two pairs hands both back" {
  var codes = three_codes()
  expect codes.insert_or_displace("bob", 1) == [("bob", 2), ("ann", 1)]
  expect codes.pairs() == [("cy", 3), ("bob", 1)]
}

test "a pair doesn't displace itself" {
  var codes = three_codes()
  expect codes.insert_or_displace("ann", 1) == []
  expect codes.pairs() == three_codes().pairs()
}

test "an insertion that collides with nothing isn't refused" {
  var codes = three_codes()
  codes.insert_or_refuse("dee", 4)
  codes.insert_or_refuse("ann", 1)
  expect codes.pairs() == three_codes().pairs() + [("dee", 4)]
}

test "a refused insertion names the pairs in its way and changes nothing" {
  var codes = three_codes()
  expect codes.insert_or_refuse("ann", 7) fails Refused {
    collisions: [Collision { wanted: ("ann", 7), blocker: ("ann", 1) }],
  }

  expect codes.insert_or_refuse("dee", 2) fails Refused {
    collisions: [Collision { wanted: ("dee", 2), blocker: ("bob", 2) }],
  }

  expect codes.pairs() == three_codes().pairs()
}

test "a refusal can be printed" {
  var codes = three_codes(), message = ""
  codes.insert_or_refuse("bob", 1) catch refused { message = "{refused}" }
  expect message == `("bob", 1) collides with ("bob", 2); ("bob", 1) collides with ("ann", 1)`
}

test "removing either key frees both" {
  var codes = three_codes()
  expect codes.remove_left("ann") == 1 and codes.remove_right(2) == "bob"
  expect codes.remove_left("bob") is none and codes.remove_right(1) is none
  codes.insert_or_refuse("bob", 1)
  expect codes.pairs() == [("cy", 3), ("bob", 1)]
}

test "a loop visits each pair, and a map can be printed" {
  var seen = ""
  codes = three_codes()
  for (name, code) in codes.iter() { seen.add("{name}={code} ") }
  expect seen == "ann=1 bob=2 cy=3 "
  expect "{codes}" == `TwoWayMap [("ann", 1), ("bob", 2), ("cy", 3)]`
}

test "equality ignores the order of the pairs" {
  var codes = three_codes()
  _ = codes.remove_left("ann")
  expect codes != three_codes() and three_codes() != codes
  codes.insert_or_refuse("ann", 1)
  expect codes == three_codes() and codes.pairs() != three_codes().pairs()
}

test "maps that pair the same keys differently aren't equal" {
  var codes = three_codes()
  _ = codes.insert_or_displace("ann", 2)
  codes.insert_or_refuse("bob", 1)
  expect codes != three_codes()
}

test "the inverse has each pair turned around, and is a map of its own" {
  codes = three_codes()
  var names = codes.inverse()
  expect names.pairs() == [(1, "ann"), (2, "bob"), (3, "cy")]
  expect names.remove_left(1) == "ann"
  expect codes == three_codes()
}

test "the two sides are apart even when they have the same type" {
  var next = TwoWayMap<Int, Int>.new()
  for n in 0..3 { expect next.insert_or_displace(n, n + 1) == [] }
  expect next.right_of(1) == 2 and next.left_of(1) == 0
}

test "keys can be records and variants" {
  var seating = TwoWayMap<Guest, Seat>.new()
  seat = Seat { row: 'A', number: 4 }
  _ = seating.insert_or_displace(:party(["ann", "bob"]), seat)
  expect seating.insert_or_displace(:named("cy"), seat) == [(:party(["ann", "bob"]), seat)]
  expect seating.right_of(:named("cy")) == seat
}
