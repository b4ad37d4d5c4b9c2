import twoway { Change }
import ./helpers/samples { three_codes, two_codes }

// Returns what the refusal says, having checked that the batch changed nothing, not even the order.
fn refusal(changes: [Change<Text, Int>]) -> Text {
  var codes = three_codes()
  _ = codes.apply(changes) catch refused {
    expect codes.pairs() == three_codes().pairs()
    return "{refused}"
  }

  "accepted"
}

test "two keys trade partners" {
  var codes = three_codes()
  expect codes.apply([:reassign_left("ann", 2), :reassign_left("bob", 1)])
    == [("ann", 1), ("bob", 2)]
  expect codes.pairs().sorted() == [("ann", 2), ("bob", 1), ("cy", 3)]
}

test "three right keys pass their partners around" {
  var codes = three_codes()
  _ = codes.apply([:reassign_right(1, "bob"), :reassign_right(2, "cy"), :reassign_right(3, "ann")])
  expect codes.pairs().sorted() == [("ann", 3), ("bob", 1), ("cy", 2)]
}

test "a removal frees a key for another change, wherever it comes in the batch" {
  var codes = three_codes()
  expect codes.apply([:reassign_left("ann", 2), :remove_right(2)]) == [("ann", 1), ("bob", 2)]
  expect codes.pairs().sorted() == [("ann", 2), ("cy", 3)]
}

test "a batch that asks for what's already so changes nothing" {
  var codes = three_codes()
  expect codes.apply([]) == []
  expect codes.apply([:reassign_left("ann", 1), :reassign_right(1, "ann"), :remove_left("dee")])
    == []
  expect codes.pairs() == three_codes().pairs()
}

test "a batch can't take the partner of a key that it doesn't mention" {
  expect refusal([:reassign_left("dee", 4), :reassign_left("ann", 2)])
    == `("ann", 2) collides with ("bob", 2)`
  expect refusal([:remove_left("cy"), :reassign_right(9, "bob")])
    == `("bob", 9) collides with ("bob", 2)`
}

test "a batch's own pairs can collide, and each collision is named once" {
  expect refusal([:reassign_left("ann", 7), :reassign_left("bob", 7), :reassign_left("bob", 7)])
    == `("bob", 7) collides with ("ann", 7)`
  expect refusal([:reassign_left("ann", 7), :reassign_left("ann", 8)])
    == `("ann", 8) collides with ("ann", 7)`
}

test "a pair that's leaving isn't blamed" {
  expect refusal([:reassign_left("ann", 2), :reassign_left("bob", 3)])
    == `("bob", 3) collides with ("cy", 3)`
}

test "a removal doesn't cancel a reassignment of the same key, in either order" {
  var codes = two_codes()
  changes: List<Change<Text, Int>> = [:reassign_left("ann", 5), :remove_left("ann")]
  expect codes.apply(each(changes, changes.reversed())) == [("ann", 1)]
  expect codes.pairs() == [("bob", 2), ("ann", 5)]
}

test "a pair that collides on both sides is refused in the same words, applied or planned" {
  var codes = two_codes(), applied = "", planned = ""
  changes: List<Change<Text, Int>> = [:reassign_left("dee", 7), :reassign_right(7, "bob")]
  _ = codes.apply(changes) catch refused { applied = "{refused}" }
  _ = codes.plan_batch(changes) catch refused { planned = "{refused}" }
  expect applied == `("bob", 7) collides with ("bob", 2); ("bob", 7) collides with ("dee", 7)`
  expect planned == applied and codes.pairs() == [("ann", 1), ("bob", 2)]
}
