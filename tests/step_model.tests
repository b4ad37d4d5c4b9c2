// Compares steps with a plain list of pairs, which is searched from the start.
import twoway { IllegalStep, Obstacle, Step, TwoWayMap, reverse_steps }

pub type Pair = (Int, Int)
pub type Steps = List<Step<Int, Int>>

pub fn map_of(pairs: [Pair]) -> TwoWayMap<Int, Int> {
  TwoWayMap.of_pairs(pairs) catch _ { panic("they collide") }
}

// Takes a step in the list, or else returns why it's illegal.
pub fn take_step(edit model: List<Pair>, step: Step<Int, Int>) -> Obstacle<Int, Int>? {
  var leaving: Pair? = none, arriving: Pair? = none, blockers = List<Pair>()
  match step {
    :drop(left, right) => leaving = (left, right)
    :rename(right, old_left, new_left) => {
      leaving = (old_left, right)
      arriving = (new_left, right)
      blockers = model.filter(pair => pair.0 == new_left)
    }
    :move(left, old_right, new_right) => {
      leaving = (left, old_right)
      arriving = (left, new_right)
      blockers = model.filter(pair => pair.1 == new_right)
    }
    :add(left, right) => {
      arriving = (left, right)
      blockers = model.filter(pair => pair.0 == left)
        + model.filter(pair => pair.0 != left and pair.1 == right)
    }
  }

  if leaving is some(pair) and not model.has(pair) { return :missing(pair) }
  if not blockers.is_empty() { return :in_the_way(blockers) }
  if leaving is some(pair) {
    _ = model.swap_remove(model.find(pair) else panic("it was there"))
  }

  if arriving is some(pair) { model.push(pair) }
  none
}

fn expect_steps(start: [Pair], steps: Steps) {
  var model = copy start, expected: IllegalStep<Int, Int>? = none
  for position, step in steps {
    if take_step(edit model, step) is some(obstacle) {
      expected = IllegalStep { position, obstacle }
      break
    }
  }

  var map = map_of(start)
  map.carry_out(steps) catch illegal {
    expect expected == illegal and map.pairs() == start
    return
  }

  expect expected is none and map.pairs() == model
  map.carry_out(reverse_steps(steps))
  expect map.pairs().sorted() == start.sorted()
}

// Every step whose keys are below `limit`.
fn all_steps(limit: Int) -> Steps {
  var steps = Steps()
  for a in 0..limit {
    for b in 0..limit {
      steps += [:drop(a, b), :add(a, b)]
      for c in 0..limit { steps += [:rename(a, b, c), :move(a, b, c)] }
    }
  }

  steps
}

fn legal_steps(model: [Pair], limit: Int) -> Steps {
  all_steps(limit).filter(step => {
    var scratch = copy model
    take_step(edit scratch, step) is none
  })
}

// Few lists of random steps get far, so each of these is legal up to its last two.
test "any step after a run of legal ones agrees with the list" (size: u8, picks: List<u8>) {
  start = List<Pair>.filled_by(size % 5, n => (n, (n + 1) % 4))
  var model = copy start, steps = Steps()
  for pick in picks.first_items(20) {
    legal = legal_steps(model, 4)
    step = legal[Int(pick) % legal.size]
    _ = take_step(edit model, step)
    steps.push(step)
  }

  expect_steps(start, steps)
  for step in all_steps(4) { expect_steps(start, steps + [step, :drop(0, 0)]) }
}

test "every two steps on a small map agree with the list" {
  start = List<Pair>.filled_by(each(0..=3), n => (n, (n + 1) % 3))
  for a in all_steps(3) {
    for b in all_steps(3) { expect_steps(start, [a, b]) }
  }
}
