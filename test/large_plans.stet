// Plans and carries out changes to a million pairs. Each case has to take ten seconds at most.
import json
import twoway { Step, TwoWayMap, reverse_steps }

const count = 1_000_000

type Numbers = TwoWayMap<Int, Int>

data Wrong { why: Text }

fn numbers(partner: fn(Int) -> Int) -> Numbers {
  var map = Numbers.new()
  for n in 0..count { _ = map.insert_or_displace(n, partner(n)) }
  map
}

// Runs a case on a map that pairs each number with itself, and checks the state that it leaves.
fn timed<E>(name: Str, final: Numbers, is_right: fn(edit Numbers) -> Bool fails E) fails E | Wrong {
  var map = numbers(n => n)
  start = Clock.monotonic()
  was_right = is_right(edit map)
  took = Clock.monotonic() - start
  if not was_right or map != final { fail Wrong { why: "{name} is wrong" } }
  if took > 10s { fail Wrong { why: "{name} took {took}" } }
  Console.print("{name}: {took.ms()} ms")
}

fn check_plan(name: Str, target: Numbers, spare: Int?, moves: Int) {
  timed(name, target, map => {
    plan = map.plan_to(target, spare)
    map.carry_out(plan)
    plan.size == moves and plan.all(step => step is :move(_, _, _))
  })
}

fn main() {
  same = numbers(n => n)
  raised = numbers(n => n + 1)
  rotated = numbers(n => (n + 1) % count)
  check_plan("one chain", raised, none, count)
  check_plan("one chain, the other way", numbers(n => n - 1), none, count)
  check_plan("one ring", rotated, -1, count + 1)
  check_plan("a ring for every two keys", numbers(n => n ^ 1), -1, count + count / 2)

  // The lower half trades in twos. The upper half is a chain, which frees `half` and takes `count`.
  half = count / 2
  mixed = numbers(n => if n < half { n ^ 1 } else { n + 1 })
  check_plan("rings and a chain, with a spare in neither state", mixed, -1, count + half / 2)
  check_plan("rings and a chain that frees the spare", mixed, half, count + half / 2)
  check_plan("rings and a chain that takes the spare", mixed, count, count + half / 2)

  timed("100,000 trades, each a batch", numbers(n => if n < 200_000 { n ^ 1 } else { n }), map => {
    for n in 0..200_000 by 2 {
      plan = map.plan_batch([:reassign_left(n, n + 1), :reassign_left(n + 1, n)], spare: -1)
      if plan.size != 3 { return false }
      map.carry_out(plan)
    }

    true
  })

  timed("one ring, as a batch", rotated, map => {
    plan = map.plan_batch(List.filled_by(count, n => :reassign_left(n, (n + 1) % count)), spare: -1)
    map.carry_out(plan)
    plan.size == count + 1
  })

  timed("one ring, refused", same, map => {
    _ = map.plan_to(rotated) catch refused { return refused.rings == [same.pairs()] }
    false
  })

  timed("a chain and its reverse", same, map => {
    plan = map.plan_to(raised)
    map.carry_out(plan)
    map.carry_out(reverse_steps(plan))
    true
  })

  timed("a chain that's saved and read back", raised, map => {
    map.carry_out(json.decode<List<Step<Int, Int>>>(json.encode(map.plan_to(raised))))
    true
  })

  timed("steps that are refused at the last", same, map => {
    plan = map.plan_to(raised)
    map.carry_out(plan + [:drop(0, 0)]) catch illegal {
      return illegal.position == count and map.pairs() == same.pairs()
    }

    false
  })
}
