// The parts of the slow model that several files of tests use. It keeps a map as a plain list of
// pairs. It repeats the package's rules on purpose, so it mustn't call the package's code.
import twoway { Change, Obstacle, Step }

pub type Pair = (Int, Int)
pub type Steps = List<Step<Int, Int>>

pub fn right_of(pairs: [Pair], left: Int) -> Int? { pairs.first_where(pair => pair.0 == left)?.1 }

pub fn left_of(pairs: [Pair], right: Int) -> Int? { pairs.first_where(pair => pair.1 == right)?.0 }

pub fn final_state(model: [Pair], changes: [Change<Int, Int>]) -> List<Pair> {
  var kept = copy model, added = List<Pair>()
  for change in changes {
    match change {
      :reassign_left(name, code) => {
        kept.retain(pair => pair.0 != name)
        added.push_unique((name, code))
      }
      :reassign_right(code, name) => {
        kept.retain(pair => pair.1 != code)
        added.push_unique((name, code))
      }
      :remove_left(name) => kept.retain(pair => pair.0 != name)
      :remove_right(code) => kept.retain(pair => pair.1 != code)
    }
  }

  kept + added
}

// The pairs that leave, in the order that the batch first names one of their keys.
pub fn leavers(model: [Pair], changes: [Change<Int, Int>]) -> List<Pair> {
  final = final_state(model, changes)
  var leaving = List<Pair>()
  for change in changes {
    for pair in model {
      if not final.has(pair) and not final_state([pair], [change]).has(pair) {
        leaving.push_unique(pair)
      }
    }
  }

  leaving
}

// Takes a step in the list, or else returns why it's illegal.
pub fn take_step(edit model: List<Pair>, step: Step<Int, Int>) -> Obstacle<Int, Int>? {
  var leaving: Pair? = none, arriving: Pair? = none, blockers = List<Pair>()
  match step {
    :drop(left, right) => leaving = (left, right)
    :rename(right, old_left, new_left) => {
      leaving = (old_left, right)
      arriving = (new_left, right)
      blockers = model.filter(pair => pair.0 == new_left)
    }
    :move(left, old_right, new_right) => {
      leaving = (left, old_right)
      arriving = (left, new_right)
      blockers = model.filter(pair => pair.1 == new_right)
    }
    :add(left, right) => {
      arriving = (left, right)
      blockers = model.filter(pair => pair.0 == left)
        + model.filter(pair => pair.0 != left and pair.1 == right)
    }
  }

  if leaving is some(pair) and not model.has(pair) { return :missing(pair) }
  if not blockers.is_empty() { return :in_the_way(blockers) }
  if leaving is some(pair) {
    _ = model.swap_remove(model.find(pair) else panic("it was there"))
  }

  if arriving is some(pair) { model.push(pair) }
  none
}
