import twoway { IllegalStep, Step, reverse_steps }
import ./helpers/samples { three_codes }

type Steps = List<Step<Text, Int>>

fn one_of_each() -> Steps {
  [:drop("ann", 1), :rename(3, "cy", "cyril"), :move("bob", 2, 1), :add("eve", 2)]
}

test "steps can be printed" {
  expect one_of_each().map(step => "{step}") == [
    `drop ("ann", 1)`,
    `rename ("cy", 3) to ("cyril", 3)`,
    `move ("bob", 2) to ("bob", 1)`,
    `add ("eve", 2)`,
  ]
}

test "the reverse undoes each step, last first" {
  expect reverse_steps(one_of_each())
    == [:drop("eve", 2), :move("bob", 1, 2), :rename(3, "cyril", "cy"), :add("ann", 1)]
  expect reverse_steps(one_of_each()[..2]) == [:rename(3, "cyril", "cy"), :add("ann", 1)]
  expect reverse_steps(Steps()) == []
}

test "reversing twice gives the same steps" (steps: Steps) {
  expect reverse_steps(reverse_steps(steps)) == steps
}

test "steps order the pairs as removals and insertions would" {
  var codes = three_codes()
  codes.carry_out([:move("ann", 1, 7)])
  expect codes.pairs() == [("cy", 3), ("bob", 2), ("ann", 7)]
  codes.carry_out([:rename(3, "cy", "cyril"), :add("dee", 4), :drop("bob", 2)])
  expect codes.pairs() == [("ann", 7), ("dee", 4), ("cyril", 3)]
}

test "a refusal names the pairs that are in the way by then, and changes nothing" {
  var codes = three_codes()
  expect codes.carry_out([:drop("ann", 1), :move("bob", 2, 1), :add("cy", 1)]) fails IllegalStep {
    position: 2,
    obstacle: :in_the_way([("cy", 3), ("bob", 1)]),
  }

  expect codes.pairs() == [("ann", 1), ("bob", 2), ("cy", 3)]
}

test "a pair that's already there is in its own way, once" {
  var codes = three_codes()
  steps: Steps = [each(:add("ann", 1), :move("ann", 1, 1), :rename(1, "ann", "ann"))]
  expect codes.carry_out(steps) fails IllegalStep {
    position: 0,
    obstacle: :in_the_way([("ann", 1)]),
  }
}

test "a missing pair is reported, and not what's in the way" {
  var codes = three_codes()
  expect codes.carry_out([:move("ann", 2, 3)]) fails IllegalStep {
    position: 0,
    obstacle: :missing(("ann", 2)),
  }
}

fn refusal(steps: Steps) -> Text {
  var codes = three_codes()
  codes.carry_out(steps) catch illegal { return "{illegal}" }
  "accepted"
}

test "an illegal step's refusal can be printed" {
  expect refusal([:drop("ann", 1), :drop("ann", 1)]) == `step 1 is illegal, with ("ann", 1) missing`
  expect refusal([:add("bob", 1)]) == `step 0 is illegal, with [("bob", 2), ("ann", 1)] in the way`
}
