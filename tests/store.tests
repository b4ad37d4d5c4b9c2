// Follows README.md's advice for a store, with one whose writes fail before or after they're saved.
import json
import random
import twoway { Change, Collision, NeedsSpare, Refused, Step, TwoWayMap, reverse_steps }
import ./helpers/inputs { all_states, one_sided_keys, shuffled }
import ./helpers/list_model { Pair }
import ./helpers/samples { two_codes }

// README.md's example starts here. test/readme.sh checks that the two are the same.
type Codes = TwoWayMap<Text, Int>

// Start a change with this, as in send(edit codes, plan). If it fails, call finish or undo.
fn send(edit codes: Codes, steps: [Step<Text, Int>]) {
  for step in steps {
    write_row(step)
    codes.carry_out([step])
  }
}

fn finish(edit codes: Codes, plan: [Step<Text, Int>]) {
  codes = Codes.of_pairs(read_rows())
  send(edit codes, plan[count_done(codes, plan)..])
}

fn undo(edit codes: Codes, plan: [Step<Text, Int>]) {
  codes = Codes.of_pairs(read_rows())
  send(edit codes, reverse_steps(plan[..count_done(codes, plan)]))
}

// A plan has got as far as the last step whose result is there.
fn count_done(codes: Codes, plan: [Step<Text, Int>]) -> Size {
  last = plan.find_last_where(step => match step {
    :drop(left, right) => not codes.has_pair(left, right)
    :rename(right, _, left) | :move(left, _, right) | :add(left, right) =>
      codes.has_pair(left, right)
  })

  if last is some(at) { at + 1 } else { 0 }
}

// README.md's example ends here.

data TimedOut {}

port Store {
  pairs() -> List<(Text, Int)>
  write(step: Step<Text, Int>) fails TimedOut
}

fn read_rows() -> List<(Text, Int)> { Store.pairs() }

fn write_row(step: Step<Text, Int>) { Store.write(step) }

// One write that's reported as failed, after some that aren't.
data Fault { good_writes: Size, is_saved: Bool }

shared type FakeStore { rows: Codes = Codes.new(), fault: Fault? = none }

FakeStore is Store {
  // A store needn't keep the map's order.
  fn pairs(self) -> List<(Text, Int)> { @rows.pairs().sorted() }

  fn write(edit self, step: Step<Text, Int>) fails TimedOut {
    fault = @fault.take() else return @save(step)
    if fault.good_writes > 0 {
      @fault = Fault { ..fault, good_writes: fault.good_writes - 1 }
      return @save(step)
    }

    if fault.is_saved { @save(step) }
    fail TimedOut {}
  }
}

fn FakeStore.save(edit self, step: Step<Text, Int>) {
  @rows.carry_out([step]) catch _ { panic("the store was sent an illegal step") }
}

with Store = FakeStore {}

// Sends a plan to a store that's level with the map, until the fault stops it.
fn stop(edit codes: Codes, plan: [Step<Text, Int>], fault: Fault) {
  Store.rows = codes
  Store.fault = fault
  expect send(edit codes, plan) fails TimedOut {}
}

fn traded() -> Codes { Codes.of_pairs([("ann", 2), ("bob", 1)]) }

test "a trade is finished or undone after any write fails, whether or not it was saved" {
  var codes = two_codes()
  plan = codes.plan_to(traded(), spare: -1)
  expect plan.size == 3
  stop(edit codes, plan, Fault { good_writes: each(0..3), is_saved: each(false, true) })
  if each(true, false) {
    finish(edit codes, plan)
    expect codes == traded() and Store.rows == traded()
  } else {
    undo(edit codes, plan)
    expect codes == two_codes() and Store.rows == two_codes()
  }
}

test "a plan that stops with a key on a spare that the target has is finished" {
  var codes = Codes.of_pairs([("ann", 1), ("bob", 2), ("cy", 3), ("dee", 4)])
  target = Codes.of_pairs([("ann", 2), ("bob", 1), ("cy", 4), ("dee", 3), ("eve", 9)])
  plan = codes.plan_to(target, spare: 9)
  expect plan.size == 7 and plan[0] == :move("ann", 1, 9)
  stop(edit codes, plan, Fault { good_writes: 1, is_saved: false })
  expect codes.plan_to(target, spare: 9) fails NeedsSpare { rings: [[("dee", 4), ("cy", 3)]] }

  finish(edit codes, json.decode<List<Step<Text, Int>>>(json.encode(plan)))

  // The first two writes are the one that was made and the one that failed.
  expect Store.write.calls[2..].map(call => call.args.step) == plan[1..]
  expect codes == target and Store.rows == target
}

test "a batch's plan that stops with a key on the spare is finished" {
  var codes = two_codes()
  changes: List<Change<Text, Int>> = [:reassign_right(2, "ann"), :reassign_right(1, "bob")]
  plan = codes.plan_batch(changes, spare: -1)
  expect plan == [:move("bob", 2, -1), :move("ann", 1, 2), :move("bob", -1, 1)]
  stop(edit codes, plan, Fault { good_writes: 1, is_saved: false })
  expect codes.plan_batch(changes, spare: -1) fails Refused {
    collisions: [Collision { wanted: ("bob", 1), blocker: ("bob", -1) }],
  }

  finish(edit codes, plan)
  expect codes == traded() and Store.rows == traded()
}

fn codes_of(pairs: [Pair]) -> Codes {
  Codes.of_pairs(pairs.map(((left, right)) => ("{left}", right)))
}

fn all_faults(writes: Size) -> List<Fault> {
  List.filled_by(2 * writes, n => Fault { good_writes: n / 2, is_saved: n % 2 == 1 })
}

fn recover(edit codes: Codes, plan: [Step<Text, Int>], is_undone: Bool) {
  if is_undone { undo(edit codes, plan) } else { finish(edit codes, plan) }
}

fn expect_recovery(first: Codes, target: Codes, spare: Int) {
  plan = first.plan_to(target, spare)
  for fault in all_faults(plan.size) {
    for is_undone in [false, true] {
      var codes = copy first
      stop(edit codes, plan, fault)
      recover(edit codes, plan, is_undone)
      wanted = if is_undone { first } else { target }
      expect codes == wanted and Store.rows == wanted
    }
  }
}

test "every plan between two small maps is finished or undone, wherever it stops" {
  states = all_states(3).map(state => codes_of(state))
  for first in states {
    for target in states { expect_recovery(first, target, -1) }
  }
}

test "plans between shuffled maps are finished or undone, with any spare" (seed: u64, size: u8) {
  var rng = random.new(seed)
  count = Int(size % 8)
  (first, final) = (shuffled(edit rng, count), shuffled(edit rng, count))
  for spare in one_sided_keys(first, final) + [-1] {
    expect_recovery(codes_of(first), codes_of(final), spare)
  }
}

// A try at finishing or undoing, by a program that has just started and knows only the plan.
data Attempt { is_undone: Bool, good_writes: u8, is_saved: Bool }

test "finishing and undoing can fail too, or be repeated, in any order" (attempts: List<Attempt>) {
  first = Codes.of_pairs([("ann", 1), ("bob", 2), ("cy", 3), ("dee", 4), ("eve", 5)])
  target = Codes.of_pairs([("ann", 2), ("bob", 1), ("cyril", 3), ("eve", 6), ("fay", 5)])
  plan = first.plan_to(target, spare: each(-1, 4, 6))
  Store.rows = first
  for attempt in attempts {
    var codes = Codes.new()
    Store.fault = Fault { good_writes: attempt.good_writes % 9, is_saved: attempt.is_saved }
    recover(edit codes, plan, attempt.is_undone) catch TimedOut(_) { continue }
    wanted = if attempt.is_undone { first } else { target }
    expect codes == wanted and Store.rows == wanted
  }
}
