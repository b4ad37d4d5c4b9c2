// Compares steps with a plain list of pairs, which is searched from the start.
import twoway { IllegalStep, reverse_steps }
import ./helpers/inputs { all_steps, map_or_panic }
import ./helpers/list_model { Pair, Steps, take_step }

fn expect_steps(start: [Pair], steps: Steps) {
  var model = copy start, expected: IllegalStep<Int, Int>? = none
  for position, step in steps {
    if take_step(edit model, step) is some(obstacle) {
      expected = IllegalStep { position, obstacle }
      break
    }
  }

  var map = map_or_panic(start)
  map.carry_out(steps) catch illegal {
    expect expected == illegal and map.pairs() == start
    return
  }

  expect expected is none and map.pairs() == model
  map.carry_out(reverse_steps(steps))
  expect map.pairs().sorted() == start.sorted()
}

fn legal_steps(model: [Pair], limit: Int) -> Steps {
  all_steps(limit).filter(step => {
    var scratch = copy model
    take_step(edit scratch, step) is none
  })
}

// Few lists of random steps get far, so each of these is legal up to its last two.
test "any step after a run of legal ones agrees with the list" (size: u8, picks: List<u8>) {
  start = List<Pair>.filled_by(size % 5, n => (n, (n + 1) % 4))
  var model = copy start, steps = Steps()
  for pick in picks.first_items(20) {
    legal = legal_steps(model, 4)
    step = legal[Int(pick) % legal.size]
    _ = take_step(edit model, step)
    steps.push(step)
  }

  expect_steps(start, steps)
  for step in all_steps(4) { expect_steps(start, steps + [step, :drop(0, 0)]) }
}

test "every two steps on a small map agree with the list" {
  start = List<Pair>.filled_by(each(0..=3), n => (n, (n + 1) % 3))
  for a in all_steps(3) {
    for b in all_steps(3) { expect_steps(start, [a, b]) }
  }
}
