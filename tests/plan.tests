import twoway { NeedsSpare, TwoWayMap, reverse_steps }

type Codes = TwoWayMap<Text, Int>

test "a chain of moves starts at the end that's free" {
  var codes = Codes.of_pairs([("ann", 1), ("bob", 2), ("cy", 3)])
  target = Codes.of_pairs([("ann", 2), ("bob", 3), ("cy", 4)])
  plan = codes.plan_to(target)
  expect plan == [:move("cy", 3, 4), :move("bob", 2, 3), :move("ann", 1, 2)]
  expect codes.pairs() == [("ann", 1), ("bob", 2), ("cy", 3)]
  codes.carry_out(plan)
  expect codes == target
}

test "the same pairs in another order need no steps" {
  codes = Codes.of_pairs([("ann", 1), ("bob", 2), ("cy", 3)])
  expect codes.plan_to(Codes.of_pairs(codes.pairs().reversed())) == []
  expect Codes.new().plan_to(Codes.new()) == []
}

test "a plan drops, renames, moves and adds, and can be rolled back from midway" {
  first = Codes.of_pairs([("ann", 1), ("bob", 2), ("cy", 3), ("dee", 4)])
  plan = first.plan_to(Codes.of_pairs([("dee", 4), ("eve", 2), ("bob", 1), ("cyril", 3)]))
  expect plan == [:drop("ann", 1), :rename(3, "cy", "cyril"), :move("bob", 2, 1), :add("eve", 2)]
  expect reverse_steps(plan)
    == [:drop("eve", 2), :move("bob", 1, 2), :rename(3, "cyril", "cy"), :add("ann", 1)]

  var codes = copy first
  codes.carry_out(plan[..2])
  expect codes != first
  codes.carry_out(reverse_steps(plan[..2]))
  expect codes == first
}

fn five() -> Codes {
  Codes.of_pairs([("a", 1), ("b", 2), ("c", 3), ("d", 4), ("e", 5)])
}

fn five_in_two_rings() -> Codes {
  Codes.of_pairs([("a", 2), ("b", 1), ("c", 4), ("d", 5), ("e", 3)])
}

test "rings are refused, each with its present pairs" {
  (codes, target) = (five(), five_in_two_rings())
  expect codes.plan_to(target) fails NeedsSpare {
    rings: [[("a", 1), ("b", 2)], [("c", 3), ("d", 4), ("e", 5)]],
  }
}

test "a refusal for rings can be printed" {
  (codes, target) = (five(), five_in_two_rings())
  var message = ""
  _ = codes.plan_to(target) catch refused { message = "{refused}" }
  expect message.split_text("; ").list() == [
    `the ring [("a", 1), ("b", 2)] needs an unused spare key`,
    `the ring [("c", 3), ("d", 4), ("e", 5)] needs an unused spare key`,
  ]
}
