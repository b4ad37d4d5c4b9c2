// Compares the package with a plain list of pairs, which is searched from the start.
import twoway { Change, Collision, TwoWayMap }
import ./helpers/inputs { all_changes }
import ./helpers/list_model { Pair, final_state, leavers, left_of, right_of }

// With so few keys, random calls often collide.
type Name = Int where 0 <= it < 5
type Code = Int where 10 <= it < 15

type Call =
  | displace(Name, Code)
  | refuse(Name, Code)
  | remove_name(Name)
  | remove_code(Code)
  | batch(List<Change<Name, Code>>)

fn collide(a: Pair, b: Pair) -> Bool { a != b and (a.0 == b.0 or a.1 == b.1) }

// The pairs in a new one's way, starting with the one that has its left key.
fn blockers(model: [Pair], wanted: Pair) -> List<Pair> {
  model.filter(pair => collide(pair, wanted)).sorted_by(pair => pair.0 != wanted.0)
}

// Takes pairs out one by one, each time moving the last into the gap.
fn remove_each(edit model: List<Pair>, leaving: [Pair]) {
  for pair in leaving {
    _ = model.swap_remove(model.find(pair) else panic("it isn't there"))
  }
}

fn expect_same(map: TwoWayMap<Int, Int>, model: [Pair]) {
  expect map.pairs() == model
  expect map.iter().map(((left, right)) => (Int(left), Int(right))) == map.pairs()
  expect map.size() == model.size and map.is_empty() == model.is_empty()
  for key in 0..25 {
    expect map.right_of(key) == right_of(model, key)
    expect map.left_of(key) == left_of(model, key)
    expect map.has_left(key) == model.any(pair => pair.0 == key)
    expect map.has_right(key) == model.any(pair => pair.1 == key)
  }
}

fn widened(change: Change<Name, Code>) -> Change<Int, Int> {
  match change {
    :reassign_left(name, code) => :reassign_left(name, code)
    :reassign_right(code, name) => :reassign_right(code, name)
    :remove_left(name) => :remove_left(name)
    :remove_right(code) => :remove_right(code)
  }
}

// The pairs that a batch asks for, in the order that it first does.
fn asked_for(changes: [Change<Int, Int>]) -> List<Pair> { final_state([], changes) }

// Each key is held by the pair that stays in the map, or else by the first to ask for it.
fn collisions_of(model: [Pair], changes: [Change<Int, Int>]) -> List<Collision<Int, Int>> {
  final = final_state(model, changes)
  holders = model.filter(pair => final.has(pair)) + asked_for(changes)
  var collisions = List<Collision<Int, Int>>()
  for wanted in asked_for(changes) {
    for blocker in holders.filter(pair => pair.0 == wanted.0).first_items(1) {
      if blocker != wanted { collisions.push(Collision { wanted, blocker }) }
    }

    for blocker in holders.filter(pair => pair.1 == wanted.1).first_items(1) {
      if blocker != wanted { collisions.push(Collision { wanted, blocker }) }
    }
  }

  collisions
}

// Applies a batch, checks its answer, and returns the pairs that the map should now have.
fn expect_batch(
  edit map: TwoWayMap<Int, Int>,
  model: [Pair],
  changes: [Change<Int, Int>],
) -> List<Pair> {
  final = final_state(model, changes)
  colliding = final.filter(a => final.any(b => collide(a, b)))
  gone = map.apply(changes) catch refused {
    var named = List<Pair>()
    for each in refused.collisions {
      expect collide(each.wanted, each.blocker) and refused.collisions.count(c => c == each) == 1
      named.push_unique(each.wanted)
      named.push_unique(each.blocker)
    }

    expect not colliding.is_empty() and named.sorted() == colliding.sorted()
    expect refused.collisions == collisions_of(model, changes)
    return copy model
  }

  expect colliding == [] and gone.sorted() == model.filter(pair => not final.has(pair)).sorted()
  expect gone == leavers(model, changes)
  var ordered = copy model
  remove_each(edit ordered, gone)
  for pair in asked_for(changes) { ordered.push_unique(pair) }
  expect ordered.sorted() == final.sorted()
  ordered
}

// Three keys on a side allow 24 changes, so this tries 13,824 batches on each size of map.
test "every batch of three changes to a small map agrees with the list" {
  all = all_changes(3)
  model = List<Pair>.filled_by(each(0..=3), n => (n, (n + 1) % 3))
  var start = TwoWayMap<Int, Int>.new()
  for (name, code) in model { start.insert_or_refuse(name, code) }
  for a in all {
    for b in all {
      for c in all {
        var map = copy start
        expected = expect_batch(edit map, model, [a, b, c])
        expect map.pairs() == expected
      }
    }
  }
}

test "the map agrees with a list of pairs" (calls: List<Call>) {
  var map = TwoWayMap<Int, Int>.new(), model = List<Pair>()
  for call in calls {
    earlier_map = map
    earlier_model = model.sorted()
    match call {
      :displace(name, code) => {
        in_the_way = blockers(model, (name, code))
        expect map.insert_or_displace(name, code) == in_the_way
        remove_each(edit model, in_the_way)
        model.push_unique((name, code))
      }
      :refuse(name, code) => {
        wanted: Pair = (name, code)
        in_the_way = blockers(model, wanted)
        var named = List<(Pair, Pair)>()
        map.insert_or_refuse(name, code) catch refused {
          expect not in_the_way.is_empty()
          named = refused.collisions.map(each => (each.wanted, each.blocker))
        }

        expect named == in_the_way.map(pair => (wanted, pair))
        if in_the_way.is_empty() { model.push_unique(wanted) }
      }
      :remove_name(name) => {
        expect map.remove_left(name) == right_of(model, name)
        remove_each(edit model, model.filter(pair => pair.0 == name))
      }
      :remove_code(code) => {
        expect map.remove_right(code) == left_of(model, code)
        remove_each(edit model, model.filter(pair => pair.1 == code))
      }
      :batch(changes) =>
        model = expect_batch(edit map, model, changes.map(change => widened(change)))
    }

    expect_same(map, model)
    expect_same(map.inverse(), model.map(((name, code)) => (code, name)))
    expect (map == earlier_map) == (model.sorted() == earlier_model)
  }
}
