// Compares the package with a plain list of pairs, which is searched from the start.
import twoway { TwoWayMap }

// With so few keys, random steps often collide.
type Name = Int where 0 <= it < 5
type Code = Int where 10 <= it < 15
type Pair = (Int, Int)
type Step = displace(Name, Code) | refuse(Name, Code) | remove_name(Name) | remove_code(Code)

fn collide(a: Pair, b: Pair) -> Bool { a != b and (a.0 == b.0 or a.1 == b.1) }

fn expect_same(map: TwoWayMap<Int, Int>, model: [Pair]) {
  expect map.pairs().sorted() == model.sorted()
  expect map.iter().map(((left, right)) => (Int(left), Int(right))) == map.pairs()
  expect map.size() == model.size and map.is_empty() == model.is_empty()
  for key in 0..25 {
    expect map.right_of(key) == model.first_where(pair => pair.0 == key)?.1
    expect map.left_of(key) == model.first_where(pair => pair.1 == key)?.0
  }
}

test "the map agrees with a list of pairs" (steps: List<Step>) {
  var map = TwoWayMap<Int, Int>.new(), model = List<Pair>()
  for step in steps {
    earlier_map = map
    earlier_model = model.sorted()
    match step {
      :displace(name, code) => {
        in_the_way = model.filter(pair => collide(pair, (name, code)))
        expect map.insert_or_displace(name, code).sorted() == in_the_way.sorted()
        model.retain(pair => not in_the_way.has(pair))
        model.push_unique((name, code))
      }
      :refuse(name, code) => {
        wanted: Pair = (name, code)
        in_the_way = model.filter(pair => collide(pair, wanted))
        var named = List<(Pair, Pair)>()
        map.insert_or_refuse(name, code) catch refused {
          expect not in_the_way.is_empty()
          named = refused.collisions.map(each => (each.wanted, each.blocker))
        }

        expect named.sorted() == in_the_way.map(pair => (wanted, pair)).sorted()
        if in_the_way.is_empty() { model.push_unique(wanted) }
      }
      :remove_name(name) => {
        expect map.remove_left(name) == model.first_where(pair => pair.0 == name)?.1
        model.retain(pair => pair.0 != name)
      }
      :remove_code(code) => {
        expect map.remove_right(code) == model.first_where(pair => pair.1 == code)?.0
        model.retain(pair => pair.1 != code)
      }
    }

    expect_same(map, model)
    expect_same(map.inverse(), model.map(((name, code)) => (code, name)))
    expect (map == earlier_map) == (model.sorted() == earlier_model)
  }
}
