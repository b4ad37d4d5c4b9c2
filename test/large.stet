// Runs each operation on a million pairs, and prints how long it took. One that visited the whole
// map for each key would never finish.
import twoway { Change, TwoWayMap }

const count = 1_000_000

data Wrong { step: Text }

fn timed<E>(step: Str, is_right: fn() -> Bool fails E) fails E | Wrong {
  start = Clock.monotonic()
  if not is_right() { fail Wrong { step } }
  Console.print("{step}: {(Clock.monotonic() - start).ms()} ms")
}

// Runs a step for each key. A million quick calls take about a second, and a million that each
// copied the map would take hours, so this gives up far from either.
fn timed_for_each<E>(step: Str, is_right: fn(Int) -> Bool fails E) fails E | Wrong {
  deadline = Clock.monotonic() + 60s
  timed(step, () => {
    for n in 0..count {
      if not is_right(n) { return false }
      if Clock.monotonic() > deadline { fail Wrong { step: "{step} is too slow" } }
    }

    true
  })
}

fn main() {
  names = List<Text>.filled_by(count, n => "name {n}")
  var codes = TwoWayMap<Text, Int>.new()
  timed("insert", () => {
    for n, name in names { codes.insert_or_refuse(name, n) }
    codes.size() == count
  })

  timed("look up from both sides", () => {
    names.all(name => codes.right_of(name) is some(code) and codes.left_of(code) == name)
  })

  timed("build from a list", () => TwoWayMap.of_pairs(codes.pairs()) == codes)

  timed("refuse one code for every name", () => {
    _ = codes.apply(names.map(name => Change<Text, Int>.reassign_left(name, 0))) catch refused {
      return refused.collisions.size == count - 1 and codes.right_of(names[5]) == 5
    }

    false
  })

  timed("rotate all the codes in one batch", () => {
    changes =
      List<Change<Text, Int>>.filled_by(count, n => :reassign_left(names[n], (n + 1) % count))
    codes.apply(changes).size == count and codes.left_of(0) == names[count - 1]
  })

  timed("trade back, two names to a batch", () => {
    for n in reverse 1..count {
      _ = codes.apply([:reassign_right(n, names[n]), :reassign_right(0, names[n - 1])])
    }

    codes.iter().all(((name, code)) => names[code] == name)
  })

  timed_for_each("an empty batch", _ => codes.apply([]) == [])

  timed_for_each("refuse a batch of one change", n => {
    _ = codes.apply([:reassign_left(names[n], (n + 1) % count)]) catch refused {
      return refused.collisions.size == 1
    }

    false
  })

  timed_for_each("each kind of change, in a batch of its own", n => {
    codes.apply([:reassign_left(names[n], -1)]) == [(names[n], n)]
      and codes.apply([:remove_right(-1)]) == [(names[n], -1)]
      and codes.apply([:reassign_right(n, names[n])]) == []
      and codes.apply([:remove_left("nobody")]) == []
  })

  timed("compose with the inverse", () => codes.compose(codes.inverse()).map.size() == count)

  timed("displace two pairs at a time", () => {
    for n in 0..count by 2 {
      if codes.insert_or_displace(names[n], n + 1).size != 2 { return false }
    }

    codes.size() == count / 2
  })

  timed("remove", () => {
    for n in 0..count { _ = codes.remove_right(n) }
    codes.is_empty()
  })
}
