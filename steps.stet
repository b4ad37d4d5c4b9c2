part of twoway

// A change to a single pair, as a store makes it to a single row. A rename gives a right key
// another left key, and a move gives a left key another right key.
pub type Step<L: Owned, R: Owned> =
  | drop(left: L, right: R)
  | rename(right: R, old_left: L, new_left: L)
  | move(left: L, old_right: R, new_right: R)
  | add(left: L, right: R)

// Keys are printed in pairs, which quote them as a map and a refusal do.
Step<L: Shown + Copy + Owned, R: Shown + Copy + Owned> is Shown {
  fn text(self) -> Text {
    match self {
      :drop(left, right) => "drop {(left, right)}"
      :rename(right, old_left, new_left) => "rename {(old_left, right)} to {(new_left, right)}"
      :move(left, old_right, new_right) => "move {(left, old_right)} to {(left, new_right)}"
      :add(left, right) => "add {(left, right)}"
    }
  }
}

// The failure of a list of steps. `position` counts from 0, and is that of the first illegal one.
pub data IllegalStep<L: Owned, R: Owned> { position: Size, obstacle: Obstacle<L, R> }

// Why a step is illegal. The map lacks the pair that it takes out, or else one or two pairs hold
// keys that it brings in. The left key's holder comes first.
pub type Obstacle<L: Owned, R: Owned> = missing((L, R)) | in_the_way(List<(L, R)>)

IllegalStep<L: Shown + Owned, R: Shown + Owned> is Shown {
  fn text(self) -> Text {
    match @obstacle {
      :missing(pair) => "step {@position} is illegal, with {pair} missing"
      :in_the_way(pairs) => "step {@position} is illegal, with {pairs} in the way"
    }
  }
}

// Takes each step in its turn, or none of them if one is illegal. The work depends on the number of
// steps, and not on the size of the map.
pub fn TwoWayMap.carry_out(edit self, steps: [Step<L, R>]) fails IllegalStep<L, R> {
  @rehearse(steps)
  for step in steps { @take_step(step) }
}

fn TwoWayMap.take_step(edit self, step: Step<L, R>) {
  if step.old_pair() is some((left, _)) { _ = @remove_left(left) }
  if step.new_pair() is some((left, right)) { _ = @insert_or_displace(left, right) }
}

// Judges each step against what the earlier ones would leave, without changing or copying the map.
fn TwoWayMap.rehearse(self, steps: [Step<L, R>]) fails IllegalStep<L, R> {
  var draft = Draft<L, R> { vacated: Set(), added: TwoWayMap.new() }
  for position, step in steps {
    if draft.obstacle(self, step) is some(obstacle) { fail IllegalStep { position, obstacle } }
    if step.old_pair() is some((left, _)) { draft.vacated.put(left) }
    draft.added.take_step(step)
  }
}

// A map as some steps would leave it. It has the `added` pairs, and those of the map itself whose
// left key isn't in `vacated`.
type Draft<L: Key + Copy + Owned, R: Key + Copy + Owned> { vacated: Set<L>, added: TwoWayMap<L, R> }

fn Draft.obstacle(self, map: TwoWayMap<L, R>, step: Step<L, R>) -> Obstacle<L, R>? {
  if step.old_pair() is some(pair) and @holder_of_left(map, pair.0) != pair {
    return :missing(pair)
  }

  var holders = List<(L, R)>()
  if step is :add(left, _) | :rename(_, _, left) {
    if @holder_of_left(map, left) is some(pair) { holders.push(pair) }
  }

  if step is :add(_, right) | :move(_, _, right) {
    if @holder_of_right(map, right) is some(pair) { holders.push_unique(pair) }
  }

  if holders.is_empty() { none } else { :in_the_way(holders) }
}

fn Draft.holder_of_left(self, map: TwoWayMap<L, R>, left: L) -> (L, R)? {
  if @added.lefts.position(left) is some(at) { return @added.pair_at(at) }
  if @vacated.has(left) { none } else { map.pair_at(try map.lefts.position(left)) }
}

fn Draft.holder_of_right(self, map: TwoWayMap<L, R>, right: R) -> (L, R)? {
  if @added.rights.position(right) is some(at) { return @added.pair_at(at) }
  pair = map.pair_at(try map.rights.position(right))
  if @vacated.has(pair.0) { none } else { pair }
}

// Returns the steps that undo these, last first.
pub fn reverse_steps<L: Copy + Owned, R: Copy + Owned>(steps: [Step<L, R>]) -> List<Step<L, R>> {
  List.filled_by(steps.size, at => steps[steps.size - 1 - at].opposite())
}

fn Step.opposite<L: Copy + Owned, R: Copy + Owned>(self) -> Step<L, R> {
  match self {
    :drop(left, right) => :add(left, right)
    :rename(right, old_left, new_left) => :rename(right, new_left, old_left)
    :move(left, old_right, new_right) => :move(left, new_right, old_right)
    :add(left, right) => :drop(left, right)
  }
}

// Returns the pair that the step takes out, if any.
fn Step.old_pair<L: Copy + Owned, R: Copy + Owned>(self) -> (L, R)? {
  match self {
    :drop(left, right) | :rename(right, left, _) | :move(left, right, _) => (left, right)
    :add(_, _) => none
  }
}

// Returns the pair that the step puts in, if any.
fn Step.new_pair<L: Copy + Owned, R: Copy + Owned>(self) -> (L, R)? {
  match self {
    :add(left, right) | :rename(right, _, left) | :move(left, _, right) => (left, right)
    :drop(_, _) => none
  }
}
