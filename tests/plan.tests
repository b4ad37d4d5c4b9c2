import twoway { Change, Collision, NeedsSpare, Refused, reverse_steps }
import ./helpers/samples { Codes, three_codes, two_codes }

// Each of these three gives a map and its target.

fn two_rings() -> (Codes, Codes) {
  codes = Codes.of_pairs([("a", 1), ("b", 2), ("c", 3), ("d", 4), ("e", 5)])
  (codes, Codes.of_pairs([("a", 2), ("b", 1), ("c", 4), ("d", 5), ("e", 3)]))
}

fn two_rings_with_drop_and_add() -> (Codes, Codes) {
  (codes, target) = two_rings()
  (Codes.of_pairs(codes.pairs() + [("f", 6)]), Codes.of_pairs(target.pairs() + [("g", 7)]))
}

fn chain_and_ring() -> (Codes, Codes) {
  codes = Codes.of_pairs([("cy", 3), ("dee", 4), ("ann", 1), ("bob", 2)])
  (codes, Codes.of_pairs([("cy", 4), ("dee", 5), ("ann", 2), ("bob", 1)]))
}

// A batch that makes one ring.
fn trade() -> List<Change<Text, Int>> { [:reassign_left("ann", 2), :reassign_left("bob", 1)] }

// Plans with no ring.

test "the same pairs in another order need no steps" {
  codes = three_codes()
  expect codes.plan_to(Codes.of_pairs(codes.pairs().reversed())) == []
  expect Codes.new().plan_to(Codes.new()) == []
}

test "a chain of moves starts at the end that's free" {
  var codes = three_codes()
  target = Codes.of_pairs([("ann", 2), ("bob", 3), ("cy", 4)])
  plan = codes.plan_to(target, spare: each(none, some(2)))
  expect plan == [:move("cy", 3, 4), :move("bob", 2, 3), :move("ann", 1, 2)]
  expect codes.pairs() == [("ann", 1), ("bob", 2), ("cy", 3)]
  codes.carry_out(plan)
  expect codes == target
}

test "a plan drops, renames, moves and adds, and can be rolled back from midway" {
  first = Codes.of_pairs([("ann", 1), ("bob", 2), ("cy", 3), ("dee", 4)])
  plan = first.plan_to(Codes.of_pairs([("dee", 4), ("eve", 2), ("bob", 1), ("cyril", 3)]))
  expect plan == [:drop("ann", 1), :rename(3, "cy", "cyril"), :move("bob", 2, 1), :add("eve", 2)]
  expect reverse_steps(plan)
    == [:drop("eve", 2), :move("bob", 1, 2), :rename(3, "cyril", "cy"), :add("ann", 1)]

  var codes = copy first
  codes.carry_out(plan[..2])
  expect codes != first
  codes.carry_out(reverse_steps(plan[..2]))
  expect codes == first
}

test "with no ring, the spare is ignored" {
  codes = Codes.of_pairs([("ann", 1), ("cy", 3)])
  target = Codes.of_pairs([("bob", 2), ("cy", 3)])
  expect codes.plan_to(target, spare: each(none, some(1), some(2), some(3)))
    == [:drop("ann", 1), :add("bob", 2)]
}

test "with no ring, a spare that a move takes doesn't hold that move back" {
  target = Codes.of_pairs([("ann", 4), ("bob", 5), ("cy", 6)])
  expect three_codes().plan_to(target, spare: each(1..=7))
    == [:move("ann", 1, 4), :move("bob", 2, 5), :move("cy", 3, 6)]
}

// Plans that take rings through the spare.

test "a ring's earliest pair goes to the spare, so equal maps can give different plans" {
  target = Codes.of_pairs([("ann", 2), ("bob", 3), ("cy", 1)])
  expect three_codes().plan_to(target, spare: 0)
    == [:move("ann", 1, 0), :move("cy", 3, 1), :move("bob", 2, 3), :move("ann", 0, 2)]
  expect Codes.of_pairs([("cy", 3), ("ann", 1), ("bob", 2)]).plan_to(target, spare: 0)
    == [:move("cy", 3, 0), :move("bob", 2, 3), :move("ann", 1, 2), :move("cy", 0, 1)]
}

test "one spare serves every ring, for one extra move each" {
  (first, target) = two_rings()
  plan = first.plan_to(target, spare: 0)
  expect plan.size == 7 and plan.all(step => step is :move(_, _, _))
  expect plan.count(step => step is :move(_, _, 0)) == 2

  var codes = copy first
  codes.carry_out(plan)
  expect codes == target
}

test "a key that's added can be the spare" {
  codes = two_codes()
  target = Codes.of_pairs([("ann", 2), ("bob", 1), ("cy", 9)])
  expect codes.plan_to(target, spare: 9)
    == [:move("ann", 1, 9), :move("bob", 2, 1), :move("ann", 9, 2), :add("cy", 9)]
  expect codes.plan_to(target, spare: 8)
    == [:move("ann", 1, 8), :move("bob", 2, 1), :move("ann", 8, 2), :add("cy", 9)]
}

test "a key that's dropped can be the spare" {
  expect three_codes().plan_to(Codes.of_pairs([("ann", 2), ("bob", 1)]), spare: 3)
    == [:drop("cy", 3), :move("ann", 1, 3), :move("bob", 2, 1), :move("ann", 3, 2)]
}

test "a key that a move gives up can be the spare, after that move" {
  expect three_codes().plan_to(Codes.of_pairs([("ann", 2), ("bob", 1), ("cy", 4)]), spare: 3)
    == [:move("cy", 3, 4), :move("ann", 1, 3), :move("bob", 2, 1), :move("ann", 3, 2)]
}

test "a key that a move takes can be the spare, before that move's chain" {
  (codes, target) = chain_and_ring()
  expect codes.plan_to(target, spare: 5) == [
    :move("ann", 1, 5),
    :move("bob", 2, 1),
    :move("ann", 5, 2),
    :move("dee", 4, 5),
    :move("cy", 3, 4),
  ]
}

test "whichever spare serves the rings, the other steps are the same" {
  (first, target) = two_rings_with_drop_and_add()
  spare = each(6, 7, 8)
  plan = first.plan_to(target, spare)
  expect plan.size == 9 and plan[0] == :drop("f", 6) and plan[8] == :add("g", 7)
  expect plan[1..8].all(step => step is :move(_, _, _))
  expect plan.count(step => step is :move(_, _, right) and right == spare) == 2

  var codes = copy first
  codes.carry_out(plan)
  expect codes == target
}

// Plans for batches.

test "a batch is planned to its final state" {
  codes = two_codes()
  expect codes.plan_batch([:reassign_left("ann", 2), :remove_right(2)])
    == [:drop("bob", 2), :move("ann", 1, 2)]
  expect codes.plan_batch([:reassign_right(1, "amy")]) == [:rename(1, "ann", "amy")]
  expect codes.plan_batch([:remove_left("ann"), :reassign_left("ann", 1)]) == []
}

test "a batch's spare can be a key that neither state has" {
  (five, _) = two_rings()
  expect five.plan_batch([:reassign_left("a", 2), :reassign_left("b", 1)], spare: 6)
    == [:move("a", 1, 6), :move("b", 2, 1), :move("a", 6, 2)]
}

test "a batch's spare can belong to a pair that the batch removes" {
  expect three_codes().plan_batch(trade() + [:remove_left("cy")], spare: 3)
    == [:drop("cy", 3), :move("ann", 1, 3), :move("bob", 2, 1), :move("ann", 3, 2)]
}

test "a batch's spare can be a key that the batch brings in" {
  expect three_codes().plan_batch([:reassign_left("cy", 4)] + trade(), spare: 4)
    == [:move("ann", 1, 4), :move("bob", 2, 1), :move("ann", 4, 2), :move("cy", 3, 4)]
}

// Refusals, by plan_to, plan_batch and carry_out.

test "without a usable spare, rings are refused, and each one's present pairs are printed" {
  (codes, target) = each(two_rings(), two_rings_with_drop_and_add())
  spare: Int? = each(none, some(5))
  expect codes.plan_to(target, spare) fails NeedsSpare {
    rings: [[("a", 1), ("b", 2)], [("c", 3), ("d", 4), ("e", 5)]],
  }

  var message = ""
  _ = codes.plan_to(target, spare) catch refused { message = "{refused}" }
  expect message.split_text("; ").list() == [
    `the ring [("a", 1), ("b", 2)] needs a spare key that is free before or after the change`,
    `the ring [("c", 3), ("d", 4), ("e", 5)] needs a spare key that is free before or after the change`,
  ]
}

test "rings are refused unless a spare is offered, even if one of the target's keys would do" {
  codes = Codes.of_pairs([("ann", 1), ("bob", 2), ("cy", 3), ("dee", 4)])
  target = Codes.of_pairs([("ann", 2), ("bob", 1), ("cy", 4), ("dee", 3), ("eve", 9)])
  expect codes.plan_to(target, spare: 9).size == 7
  expect codes.plan_to(target) fails NeedsSpare {
    rings: [[("ann", 1), ("bob", 2)], [("cy", 3), ("dee", 4)]],
  }
}

test "a key that's renamed is in both states, so it can't be the spare" {
  (codes, target) = (three_codes(), Codes.of_pairs([("ann", 2), ("bob", 1), ("cyril", 3)]))
  expect codes.plan_to(target, spare: 3) fails NeedsSpare { rings: [[("ann", 1), ("bob", 2)]] }
}

test "a key that one move frees and the next takes is in both states, so it can't be the spare" {
  (codes, target) = chain_and_ring()
  expect codes.plan_to(target, spare: 4) fails NeedsSpare { rings: [[("ann", 1), ("bob", 2)]] }
}

test "a batch that collides gets its usual refusal, even if it has a ring too" {
  codes = two_codes()
  expect codes.plan_batch([:reassign_left("ann", 2)]) fails Refused {
    collisions: [Collision { wanted: ("ann", 2), blocker: ("bob", 2) }],
  }

  expect codes.plan_batch(trade() + [:reassign_left("cy", 1)]) fails Refused {
    collisions: [Collision { wanted: ("cy", 1), blocker: ("bob", 1) }],
  }
}

test "a spare doesn't help a batch that collides" {
  codes = three_codes()
  expect codes.plan_batch([:reassign_left("ann", 2)], spare: 3) fails Refused {
    collisions: [Collision { wanted: ("ann", 2), blocker: ("bob", 2) }],
  }
}

test "a batch's spare can't belong to a pair that the batch leaves alone" {
  (five, _) = two_rings()
  expect five.plan_batch(
    [:reassign_left("a", 2), :reassign_left("b", 1)],
    spare: 5,
  ) fails NeedsSpare { rings: [[("a", 1), ("b", 2)]] }

  codes = three_codes()
  expect codes.plan_batch(trade(), spare: 3) fails NeedsSpare { rings: [[("ann", 1), ("bob", 2)]] }
}

test "a batch's spare can't be a key that the batch takes out and hands back or on" {
  codes = three_codes()
  changes = trade() + [:remove_left("cy"), :reassign_left(each("cy", "cyril"), 3)]
  expect codes.plan_batch(changes, spare: 3) fails NeedsSpare { rings: [[("ann", 1), ("bob", 2)]] }
}

test "a plan that's been carried out is refused the second time" {
  var codes = three_codes(), message = ""
  plan = codes.plan_to(Codes.of_pairs([("ann", 2), ("bob", 3), ("cy", 1)]), spare: 0)
  codes.carry_out(plan)
  expect codes.pairs() == [("bob", 3), ("cy", 1), ("ann", 2)]

  codes.carry_out(plan) catch illegal { message = "{illegal}" }
  expect message == `step 0 is illegal, with ("ann", 1) missing`
  expect codes.pairs() == [("bob", 3), ("cy", 1), ("ann", 2)]
}
