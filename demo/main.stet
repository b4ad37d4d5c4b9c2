// An office gives each person a badge, and each badge opens one locker.
import twoway { TwoWayMap }

data BadLockers { why: Text }

// A function can pass on the refusals of only one type of map, and main already does for the
// badges. So this one is converted.
fn lockers() -> TwoWayMap<Int, Text> {
  TwoWayMap<Int, Text>.of_pairs([(1, "north"), (2, "south"), (4, "east")]) catch refused {
    fail BadLockers { why: "{refused}" }
  }
}

fn main() {
  var badges = TwoWayMap<Text, Int>.of_pairs([("Ann", 1), ("Bob", 2), ("Cy", 3)])
  if badges.left_of(2) is some(name) { Console.print("Badge 2 is {name}'s.") }

  badges.insert_or_refuse("Dee", 2) catch refused { Console.print("Refused: {refused}") }
  for (name, badge) in badges.insert_or_displace("Dee", 3) {
    Console.print("{name} lost badge {badge}.")
  }

  // Either change would be refused by itself, but together they leave nobody sharing a badge.
  _ = badges.apply([:reassign_left("Ann", 2), :reassign_left("Bob", 1)])
  Console.print("After the trade: {badges.pairs().sorted()}")
  Console.print("By badge: {badges.inverse().pairs().sorted()}")

  joined = badges.compose(lockers())
  for (name, locker) in joined.map.iter() { Console.print("{name} has the {locker} locker.") }
  for (name, _) in joined.unmatched_first { Console.print("{name} has no locker.") }
  for (_, locker) in joined.unmatched_second { Console.print("The {locker} locker is free.") }
}
