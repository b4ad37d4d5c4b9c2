part of twoway

// A change to a single pair, as a store makes it to a single row. A rename gives a right key
// another left key, and a move gives a left key another right key.
pub type Step<L: Owned, R: Owned> =
  | drop(left: L, right: R)
  | rename(right: R, old_left: L, new_left: L)
  | move(left: L, old_right: R, new_right: R)
  | add(left: L, right: R)

// Users keep saved steps, so the cases have to keep their names, and their keys that order.
Step<L: Json + Owned, R: Json + Owned> is Json

// Keys are printed in pairs, which quote them as a map and a refusal do.
Step<L: Shown + Copy + Owned, R: Shown + Copy + Owned> is Shown {
  fn text(self) -> Text {
    match self {
      :drop(left, right) => "drop {(left, right)}"
      :rename(right, old_left, new_left) => "rename {(old_left, right)} to {(new_left, right)}"
      :move(left, old_right, new_right) => "move {(left, old_right)} to {(left, new_right)}"
      :add(left, right) => "add {(left, right)}"
    }
  }
}

// The failure of a list of steps. `position` counts from 0, and is that of the first illegal one.
pub data IllegalStep<L: Owned, R: Owned> { position: Size, obstacle: Obstacle<L, R> }

// Why a step is illegal. The map lacks the pair that it takes out, or else one or two pairs hold
// keys that it brings in. The left key's holder comes first.
pub type Obstacle<L: Owned, R: Owned> = missing((L, R)) | in_the_way(List<(L, R)>)

IllegalStep<L: Shown + Owned, R: Shown + Owned> is Shown {
  fn text(self) -> Text {
    match @obstacle {
      :missing(pair) => "step {@position} is illegal, with {pair} missing"
      :in_the_way(pairs) => "step {@position} is illegal, with {pairs} in the way"
    }
  }
}

// Takes each step in its turn, or none of them if one is illegal. The work depends on the number of
// steps, and not on the size of the map.
pub fn TwoWayMap.carry_out(edit self, steps: [Step<L, R>]) fails IllegalStep<L, R> {
  spec before = old self

  claim succeeds == before.accepts(steps)
  claim if succeeds {
    every l: L, r: R { @has_pair(l, r) == before.has_after(steps, (l, r)) }
  } else {
    identical(self, before)
  }

  claim if succeeds { @pairs() == order_after(before.pairs(), steps) }
  claim if fails IllegalStep { position, obstacle } {
    position < steps.size
      and before.accepts(steps[..position])
      and not before.allows(steps[..position], steps[position])
      and before.is_obstacle(steps[..position], steps[position], obstacle)
  }

  @rehearse(steps)
  for at, step in steps {
    invariant every l: L, r: R { @has_pair(l, r) == before.has_after(steps[..at], (l, r)) }
    invariant @pairs() == order_after(before.pairs(), steps[..at])

    prove before.allows(steps[..at], step)
    @take_step(step)
  }
}

// Takes a step that's been judged legal, so its new pair collides with none. It mustn't insist that
// the old pair is there, since `rehearse` calls it on a draft's added pairs alone.
fn TwoWayMap.take_step(edit self, step: Step<L, R>) {
  spec is_ready = (old self).allows([], step)

  claim if is_ready { @pairs() == order_after_one((old self).pairs(), step) }

  if step.old_pair() is some((left, _)) { _ = @remove_left(left) }

  if step.new_pair() is some((left, right)) {
    prove if is_ready and @right_of(left) is some(r) {
      @has_pair(left, r) and (old self).has_after([], (left, r))
    }

    prove if is_ready and @left_of(right) is some(l) {
      @has_pair(l, right) and (old self).has_after([], (l, right))
    }

    prove if is_ready { not @has_left(left) and not @has_right(right) }
    @insert_known_to_fit(left, right)
  }
}

// Judges each step against what the earlier ones would leave, without changing or copying the map.
fn TwoWayMap.rehearse(self, steps: [Step<L, R>]) fails IllegalStep<L, R> {
  claim if succeeds { @accepts(steps) }
  claim if fails IllegalStep { position, obstacle } {
    position < steps.size
      and @accepts(steps[..position])
      and not @allows(steps[..position], steps[position])
      and @is_obstacle(steps[..position], steps[position], obstacle)
  }

  var draft = Draft<L, R> { vacated: Set(), added: TwoWayMap.new() }
  for position, step in steps {
    invariant @accepts(steps[..position])
    invariant draft.shows(self, steps[..position])

    if draft.obstacle(self, step) is some(obstacle) { fail IllegalStep { position, obstacle } }
    if step.old_pair() is some((left, _)) { draft.vacated.put(left) }

    // If the old pair is the map's own, `added` has no pair with its left key. Then take_step
    // removes nothing, and just adds the new pair.
    draft.added.take_step(step)
  }
}

// A map as some steps would leave it. It has the `added` pairs, and those of the map itself whose
// left key isn't in `vacated`.
type Draft<L: Key + Copy + Owned, R: Key + Copy + Owned> { vacated: Set<L>, added: TwoWayMap<L, R> }

fn Draft.obstacle(self, map: TwoWayMap<L, R>, step: Step<L, R>) -> Obstacle<L, R>? {
  if step.old_pair() is some(pair) and @holder_of_left(map, pair.0) != pair {
    return :missing(pair)
  }

  var holders = List<(L, R)>()
  if step is :add(left, _) | :rename(_, _, left) {
    if @holder_of_left(map, left) is some(pair) { holders.push(pair) }
  }

  if step is :add(_, right) | :move(_, _, right) {
    if @holder_of_right(map, right) is some(pair) { holders.push_unique(pair) }
  }

  if holders.is_empty() { none } else { :in_the_way(holders) }
}

fn Draft.holder_of_left(self, map: TwoWayMap<L, R>, left: L) -> (L, R)? {
  claim if result is some(pair) {
    pair.0 == left and @has(map, pair)
  } else {
    every r: R { not @has(map, (left, r)) }
  }

  if @added.lefts.position(left) is some(at) { return @added.pair_at(at) }
  if @vacated.has(left) { none } else { map.pair_at(try map.lefts.position(left)) }
}

fn Draft.holder_of_right(self, map: TwoWayMap<L, R>, right: R) -> (L, R)? {
  claim if result is some(pair) {
    pair.1 == right and @has(map, pair)
  } else {
    every l: L { not @has(map, (l, right)) }
  }

  if @added.rights.position(right) is some(at) { return @added.pair_at(at) }
  pair = map.pair_at(try map.rights.position(right))
  if @vacated.has(pair.0) { none } else { pair }
}

// Returns the steps that undo these, last first.
pub fn reverse_steps<L: Key + Copy + Owned, R: Key + Copy + Owned>(
  steps: [Step<L, R>],
) -> List<Step<L, R>> {
  claim result.size == steps.size
  claim every at in 0..steps.size { result[at] == steps[steps.size - 1 - at].opposite() }
  claim every first: TwoWayMap<L, R>, final: TwoWayMap<L, R> {
    if first.leads_to(steps, final) { final.leads_to(result, first) }
  } by {
    retrace(first, steps, final, result, steps.size)
  }

  List.filled_by(steps.size, at => steps[steps.size - 1 - at].opposite())
}

fn Step.opposite<L: Copy + Owned, R: Copy + Owned>(self) -> Step<L, R> {
  match self {
    :drop(left, right) => :add(left, right)
    :rename(right, old_left, new_left) => :rename(right, new_left, old_left)
    :move(left, old_right, new_right) => :move(left, new_right, old_right)
    :add(left, right) => :drop(left, right)
  }
}

// Returns the pair that the step takes out, if any.
fn Step.old_pair<L: Copy + Owned, R: Copy + Owned>(self) -> (L, R)? {
  match self {
    :drop(left, right) | :rename(right, left, _) | :move(left, right, _) => (left, right)
    :add(_, _) => none
  }
}

// Returns the pair that the step puts in, if any.
fn Step.new_pair<L: Copy + Owned, R: Copy + Owned>(self) -> (L, R)? {
  match self {
    :add(left, right) | :rename(right, _, left) | :move(left, _, right) => (left, right)
    :drop(_, _) => none
  }
}

// The claims above are written in terms of these definitions, which are never compiled.

pub spec fn Step.takes_out<L: Key + Owned, R: Key + Owned>(self, pair: (L, R)) -> Bool {
  match self {
    :drop(left, right) => pair == (left, right)
    :rename(right, old_left, _) => pair == (old_left, right)
    :move(left, old_right, _) => pair == (left, old_right)
    :add(_, _) => false
  }
}

pub spec fn Step.puts_in<L: Key + Owned, R: Key + Owned>(self, pair: (L, R)) -> Bool {
  match self {
    :drop(_, _) => false
    :rename(right, _, new_left) => pair == (new_left, right)
    :move(left, _, new_right) => pair == (left, new_right)
    :add(left, right) => pair == (left, right)
  }
}

// Whether the pair has a key that the step brings in.
pub spec fn Step.is_blocked_by<L: Key + Owned, R: Key + Owned>(self, pair: (L, R)) -> Bool {
  match self {
    :drop(_, _) => false
    :rename(_, _, new_left) => pair.0 == new_left
    :move(_, _, new_right) => pair.1 == new_right
    :add(left, right) => pair.0 == left or pair.1 == right
  }
}

// Whether the map would have a pair after these steps.
pub spec fn TwoWayMap.has_after(self, steps: [Step<L, R>], pair: (L, R)) -> Bool {
  last = steps.last() else return @has_pair(pair.0, pair.1)
  last.puts_in(pair) or (@has_after(steps[..steps.size - 1], pair) and not last.takes_out(pair))
}

// Whether a step is legal after those that are done.
pub spec fn TwoWayMap.allows(self, done: [Step<L, R>], step: Step<L, R>) -> Bool {
  every pair: (L, R) {
    if @has_after(done, pair) { not step.is_blocked_by(pair) } else { not step.takes_out(pair) }
  }
}

// Whether each step is legal in its turn.
pub spec fn TwoWayMap.accepts(self, steps: [Step<L, R>]) -> Bool {
  last = steps.last() else return true
  @accepts(steps[..steps.size - 1]) and @allows(steps[..steps.size - 1], last)
}

// Whether each step is legal in its turn, and the last leaves exactly the pairs of `final`.
pub spec fn TwoWayMap.leads_to(self, steps: [Step<L, R>], final: TwoWayMap<L, R>) -> Bool {
  @accepts(steps) and every l: L, r: R { @has_after(steps, (l, r)) == final.has_pair(l, r) }
}

pub spec fn TwoWayMap.is_obstacle(
  self,
  done: [Step<L, R>],
  step: Step<L, R>,
  obstacle: Obstacle<L, R>,
) -> Bool {
  match obstacle {
    :missing(pair) => step.takes_out(pair) and not @has_after(done, pair)
    :in_the_way(pairs) => (every pair: (L, R) {
      if step.takes_out(pair) { @has_after(done, pair) }
    })
      and (every pair: (L, R) {
        pairs.has(pair) == (@has_after(done, pair) and step.is_blocked_by(pair))
      })
      and (pairs.size == 1
        or (pairs.size == 2
          and step is :add(left, _)
          and pairs[0].0 == left
          and pairs[1].0 != left))
  }
}

// The list of pairs after these steps, each of which is a removal and then an insertion.
pub spec fn order_after<L: Key + Copy + Owned, R: Key + Copy + Owned>(
  pairs: [(L, R)],
  steps: [Step<L, R>],
) -> [(L, R)] {
  last = steps.last() else return pairs
  order_after_one(order_after(pairs, steps[..steps.size - 1]), last)
}

pub spec fn order_after_one<L: Key + Copy + Owned, R: Key + Copy + Owned>(
  pairs: [(L, R)],
  step: Step<L, R>,
) -> [(L, R)] {
  match step {
    :drop(left, right) => without_pair(pairs, (left, right))
    :rename(right, old_left, new_left) =>
      without_pair(pairs, (old_left, right)) + [(new_left, right)]
    :move(left, old_right, new_right) =>
      without_pair(pairs, (left, old_right)) + [(left, new_right)]
    :add(left, right) => pairs + [(left, right)]
  }
}
