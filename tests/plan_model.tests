// Judges plans by the rules for them, which are worked out here on plain lists of pairs.
import random
import twoway { Change, NeedsSpare, Refused, Step }
import ./helpers/inputs { all_changes, all_states, map_or_panic, one_sided_keys, shuffled }
import ./helpers/list_model { Pair, Steps, final_state, leavers, left_of, right_of, take_step }

// The steps that the two states call for, with the kinds mixed and every move made directly.
fn direct_steps(first: [Pair], final: [Pair]) -> Steps {
  var steps = Steps(), renamed = List<Int>()
  for (left, right) in first {
    if right_of(final, left) is some(new_right) {
      if new_right != right { steps.push(:move(left, right, new_right)) }
    } else if left_of(final, right) is some(new_left) and right_of(first, new_left) is none {
      steps.push(:rename(right, left, new_left))
      renamed.push(right)
    } else {
      steps.push(:drop(left, right))
    }
  }

  for (left, right) in final {
    if right_of(first, left) is none and not renamed.has(right) { steps.push(:add(left, right)) }
  }

  steps
}

// Follows who waits for whom, and returns the pairs on the way if that leads back to the start.
fn ring_from(first: [Pair], final: [Pair], start: Pair) -> List<Pair>? {
  var ring: List<Pair> = [start], pair = start
  loop {
    wanted = try right_of(final, pair.0)
    pair = (try left_of(first, wanted), wanted)
    if pair == start {
      return if ring.size > 1 { ring } else { none }
    }

    ring.push(pair)
  }
}

fn rings_of(first: [Pair], final: [Pair]) -> List<List<Pair>> {
  var rings = List<List<Pair>>()
  for pair in first {
    if ring_from(first, final, pair) is some(ring) and not rings.any(seen => seen.has(pair)) {
      rings.push(ring)
    }
  }

  rings
}

table rank(step: Step<Int, Int>) -> Int {
  :drop(_, _)      => 0
  :rename(_, _, _) => 1
  :move(_, _, _)   => 2
  :add(_, _)       => 3
}

// The moves that aren't in rings. Each right key of the final state that's free in its turn goes to
// the pair that's waiting for it, and the key that this frees goes on in the same way.
fn chain_moves(first: [Pair], final: [Pair]) -> Steps {
  var waiting = first.filter(pair => right_of(final, pair.0) is not none and not final.has(pair))
  var moves = Steps()
  for (_, right) in final {
    if left_of(waiting, right) is not none { continue }
    var free = right
    while left_of(final, free) is some(left) and right_of(waiting, left) is some(freed) {
      moves.push(:move(left, freed, free))
      waiting.retain(pair => pair.0 != left)
      free = freed
    }
  }

  moves
}

// A ring's first left key waits on the spare while the others move, from the last one back.
fn ring_moves(ring: [Pair], spare: Int) -> Steps {
  var moves: Steps = [:move(ring[0].0, ring[0].1, spare)]
  for at in reverse 1..ring.size {
    moves.push(:move(ring[at].0, ring[at].1, ring[(at + 1) % ring.size].1))
  }

  moves + [:move(ring[0].0, spare, ring[1].1)]
}

// The whole plan, step for step.
fn exact_plan(first: [Pair], final: [Pair], spare: Int?) -> Steps {
  others = direct_steps(first, final).filter(step => step is not :move(_, _, _))
  chains = chain_moves(first, final)
  rings = rings_of(first, final).flat_map(ring => ring_moves(ring, spare else panic("no spare")))
  is_wanted = spare is some(key) and left_of(final, key) is not none
  moves = if is_wanted { rings + chains } else { chains + rings }
  (others + moves).sorted_by(step => rank(step))
}

fn expect_plan(
  first: [Pair],
  final: [Pair],
  spare: Int?,
  make_plan: fn() -> Steps fails NeedsSpare<Int, Int>,
) {
  rings = rings_of(first, final)
  has_spare = spare is some(key) and (left_of(first, key) is none or left_of(final, key) is none)
  plan = make_plan() catch refused {
    expect not rings.is_empty() and not has_spare and refused.rings == rings
    return
  }

  expect rings.is_empty() or has_spare
  expect plan == make_plan() and plan.map(step => rank(step)).is_sorted()
  expect plan == exact_plan(first, final, spare)

  // In each ring, the earliest left key goes by way of the spare.
  var expected = direct_steps(first, final)
  for ring in rings {
    key = spare else panic("there's no spare")
    (left, right) = ring[0]
    new_right = right_of(final, left) else panic("it's in a ring")
    expected.retain(step => step != :move(left, right, new_right))
    expected += [:move(left, right, key), :move(left, key, new_right)]
  }

  expect plan.size == expected.size and expected.all(step => plan.has(step))

  var model = copy first
  for step in plan {
    expect take_step(edit model, step) is none
    expect first.all(pair => model.has(pair) or not final.has(pair))
    expect first.all(pair => right_of(model, pair.0) is not none or right_of(final, pair.0) is none)
  }

  expect model.sorted() == final.sorted()
}

fn expect_plan_to(first: [Pair], final: [Pair], spare: Int?) {
  expect_plan(first, final, spare, () => map_or_panic(first).plan_to(map_or_panic(final), spare))
}

// Four keys on a side allow 209 states. The spare 0 is in neither, one or both of any two.
test "every plan between two small maps follows the rules" {
  spare = each(none, some(0), some(9))
  states = all_states(4)
  for first in states {
    for final in states { expect_plan_to(first, final, spare) }
  }
}

// A shuffle gives long rings, and the pairs that are left out break some of them into chains.
test "plans between shuffled maps follow the rules" (seed: u64, size: u8, spare: u8?) {
  var rng = random.new(seed)
  count = Int(size % 24)
  (first, final) = (shuffled(edit rng, count), shuffled(edit rng, count))
  expect_plan_to(first, final, spare.map(key => Int(key)))
  for key in one_sided_keys(first, final) { expect_plan_to(first, final, key) }
}

fn expect_plan_batch(start: [Pair], changes: [Change<Int, Int>], spare: Int?) {
  map = map_or_panic(start)
  var applied = copy map
  _ = applied.apply(changes) catch refused {
    expect map.plan_batch(changes, spare) fails Refused { collisions }
      and collisions == refused.collisions
    return
  }

  // A batch's rings are taken in the order that it takes their pairs out.
  leaving = leavers(start, changes)
  first = leaving + start.filter(pair => not leaving.has(pair))
  expect_plan(first, final_state(start, changes), spare, () => {
    map.plan_batch(changes, spare) catch Refused(_) { panic("apply accepted it") }
  })
}

// The spares are in neither state, in a pair that a change can reach or make, and in one that none
// can.
test "every plan for a batch of three changes follows the rules" {
  spare = each(none, some(9), some(2), some(7))
  start = List<Pair>.filled_by(each(2, 3), n => (n, n)) + [(7, 7)]
  all = all_changes(3)
  for a in all {
    for b in all {
      for c in all { expect_plan_batch(start, [a, b, c], spare) }
    }
  }
}

test "plans for batches that shuffle a map follow the rules" (seed: u64, size: u8, spare: u8?) {
  var rng = random.new(seed)
  count = Int(size % 24)
  (first, final) = (shuffled(edit rng, count), shuffled(edit rng, count))
  var changes = first.map(pair => Change<Int, Int>.remove_right(pair.1))
    + final.map(pair => Change<Int, Int>.reassign_left(pair.0, pair.1))
  rng.shuffle(edit changes)
  expect_plan_batch(first + [(30, 30)], changes, spare.map(key => Int(key)))
  for key in one_sided_keys(first, final) { expect_plan_batch(first + [(30, 30)], changes, key) }
}
