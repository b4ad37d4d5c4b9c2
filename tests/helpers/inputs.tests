// Makes the maps, changes and steps that the tests try against the slow model.
import random
import twoway { Change, TwoWayMap }
import ./list_model { Pair, Steps, left_of }

pub fn map_or_panic(pairs: [Pair]) -> TwoWayMap<Int, Int> {
  TwoWayMap.of_pairs(pairs) catch _ { panic("they collide") }
}

// Every one-to-one list whose keys are below `limit`, in the order of its left keys.
pub fn all_states(limit: Int) -> List<List<Pair>> {
  var states: List<List<Pair>> = [[]]
  for left in 0..limit {
    for state in copy states {
      for right in 0..limit {
        if left_of(state, right) is none { states.push(state + [(left, right)]) }
      }
    }
  }

  states
}

// Every change whose keys are below `limit`.
pub fn all_changes(limit: Int) -> List<Change<Int, Int>> {
  var changes = List<Change<Int, Int>>()
  for a in 0..limit {
    changes += [:remove_left(a), :remove_right(a)]
    for b in 0..limit { changes += [:reassign_left(a, b), :reassign_right(a, b)] }
  }

  changes
}

// Every step whose keys are below `limit`.
pub fn all_steps(limit: Int) -> Steps {
  var steps = Steps()
  for a in 0..limit {
    for b in 0..limit {
      steps += [:drop(a, b), :add(a, b)]
      for c in 0..limit { steps += [:rename(a, b, c), :move(a, b, c)] }
    }
  }

  steps
}

// Pairs the keys below `count` at random, in a random order, and leaves out up to three pairs.
pub fn shuffled(edit rng: random.Rng, count: Int) -> List<Pair> {
  var rights = List.filled_by(count, n => n)
  rng.shuffle(edit rights)
  var pairs = List<Pair>.filled_by(count, n => (n, rights[n]))
  rng.shuffle(edit pairs)
  pairs.truncate(max(count - rng.below(4), 0))
  pairs
}

// The right keys that just one of the states has. A random spare is seldom one of them.
pub fn one_sided_keys(first: [Pair], final: [Pair]) -> List<Int> {
  keys = (first + final).map(pair => pair.1)
  keys.filter(key => left_of(first, key) is none or left_of(final, key) is none)
}
