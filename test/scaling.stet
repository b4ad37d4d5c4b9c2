// Checks that a call on a few keys does no work for the rest of the map, by timing it on a small
// map and on one that's 500 times as large. Each time is the best of several, so a busy machine
// doesn't matter, and nor does a table that grows now and then.
import twoway { Change, Step, TwoWayMap, reverse_steps }

type Codes = TwoWayMap<Text, Int>
type Batch = List<Change<Text, Int>>

data Maps { small: Codes, large: Codes }
data Wrong { why: Text }

fn name(n: Int) -> Text { "name {n}" }

fn codes_of(count: Int) -> Codes {
  var codes = Codes.new()
  for n in 0..count { _ = codes.insert_or_displace(name(n), n) }
  codes
}

// `is_right` has to leave the map with the pairs that it had.
fn Maps.compare(edit self, step: Str, is_right: fn(edit Codes) -> Bool) {
  var small = 1h, large = 1h
  for _ in 0..10 {
    start = Clock.monotonic()
    if not is_right(edit @small) { fail Wrong { why: "{step} is wrong on the small map" } }
    middle = Clock.monotonic()
    if not is_right(edit @large) { fail Wrong { why: "{step} is wrong on the large map" } }
    small = min(small, middle - start)
    large = min(large, Clock.monotonic() - middle)
  }

  if large > small * 5 + 20us {
    fail Wrong { why: "{step} took {large}, and not about {small}" }
  }
}

// Returns the number of pairs that left, or none if the batch was refused.
fn count_leaving(edit codes: Codes, batch: Batch) -> Int? {
  (codes.apply(batch) catch _ { return none }).size
}

fn Maps.compare_batches(edit self, size: Int) {
  restore = Batch.filled_by(size, n => :reassign_left(name(n), n))
  restore_by_code = Batch.filled_by(size, n => :reassign_right(n, name(n)))
  for (kind, batch, undo) in [
    ("new codes", Batch.filled_by(size, n => :reassign_left(name(n), -1 - n)), restore),
    ("new names", Batch.filled_by(size, n => :reassign_right(n, name(-1 - n))), restore_by_code),
    ("removed names", Batch.filled_by(size, n => :remove_left(name(n))), restore),
    ("removed codes", Batch.filled_by(size, n => :remove_right(n)), restore_by_code),
  ] {
    @compare("a batch of {size} {kind}", codes => {
      count_leaving(edit codes, batch) == size and count_leaving(edit codes, undo) is not none
    })
  }

  @compare(
    "a batch of {size} that changes nothing",
    codes => count_leaving(edit codes, restore) == 0,
  )
  colliding = Batch.filled_by(size + 1, n => :reassign_left(name(n), 999))
  @compare("a refused batch of {size + 1}", codes => count_leaving(edit codes, colliding) is none)
}

// Plans a batch, carries it out and rolls it back. Returns the number of steps, or none if refused.
fn count_steps(edit codes: Codes, batch: Batch, spare: Int?) -> Int? {
  plan = codes.plan_batch(batch, spare) catch _ { return none }
  codes.carry_out(plan) catch _ { return none }
  codes.carry_out(reverse_steps(plan)) catch _ { return none }
  plan.size
}

fn Maps.compare_plans(edit self, size: Int) {
  ring = Batch.filled_by(size, n => :reassign_left(name(n), (n + 1) % size))
  for (kind, batch, steps) in [
    ("drops", Batch.filled_by(size, n => :remove_left(name(n))), size),
    ("renames", Batch.filled_by(size, n => :reassign_right(n, name(-1 - n))), size),
    ("moves", Batch.filled_by(size, n => :reassign_left(name(n), n - 1)), size),
    ("adds", Batch.filled_by(size, n => :reassign_left(name(-1 - n), -1 - n)), size),
    ("in a ring", ring, size + 1),
  ] {
    @compare("a plan of {size} {kind}", codes => count_steps(edit codes, batch, -1) == steps)
  }

  // The spare is a key that one more move gives up, and then the one that it takes.
  beside = ring + [:reassign_left(name(999), -1)]
  for spare in [999, -1] {
    @compare("a ring of {size} with the spare {spare}", codes => {
      count_steps(edit codes, beside, spare) == size + 2
    })
  }

  @compare("a refused ring of {size}", codes => count_steps(edit codes, ring, 999) is none)
  colliding = ring + [:reassign_left("nobody", 999)]
  @compare("a colliding plan of {size}", codes => count_steps(edit codes, colliding, -1) is none)

  steps = List<Step<Text, Int>>.filled_by(size, n => :drop(name(n), n)) + [:add("nobody", 999)]
  @compare("{size} steps and an illegal one", codes => {
    codes.carry_out(steps) catch illegal { return illegal.position == size }
    false
  })
}

fn main() {
  var maps = Maps { small: codes_of(1000), large: codes_of(500_000) }
  maps.compare("finding keys", codes => {
    last = codes.size() - 1
    codes.right_of(name(last)) == last
      and codes.left_of(last) == name(last)
      and codes.has_pair(name(last), last)
  })

  maps.compare("missing keys", codes => {
    codes.right_of("nobody") is none
      and codes.left_of(-1) is none
      and not (codes.has_left("nobody") or codes.has_right(-1) or codes.has_pair("nobody", -1))
  })

  maps.compare("displacing", codes => {
    [(1, 2), (1, 1), (2, 2)].map(((n, code)) => codes.insert_or_displace(name(n), code).size)
      == [2, 1, 0]
  })

  maps.compare("refusing", codes => {
    codes.insert_or_refuse(name(1), 2) catch refused { return refused.collisions.size == 2 }
    false
  })

  maps.compare("removing and adding", codes => {
    was_there = codes.remove_left(name(1)) == 1 and codes.remove_right(2) == name(2)
    for n in 1..=2 {
      codes.insert_or_refuse(name(n), n) catch _ { return false }
    }

    was_there
  })

  for size in 0..=130 { maps.compare_batches(size) }
  for size in 2..=130 { maps.compare_plans(size) }
}
