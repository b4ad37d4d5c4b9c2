part of twoway

// The failure of a plan whose moves wait on each other in circles, and that has no unused spare
// key. Each ring lists its present pairs. Each of those is waiting for the next one's right key,
// and the last for the first's.
pub data NeedsSpare<L: Owned, R: Owned> { rings: List<List<(L, R)>> }

NeedsSpare<L: Shown + Owned, R: Shown + Owned> is Shown {
  fn text(self) -> Text {
    @rings.map(ring => "the ring {ring} needs an unused spare key").join("; ")
  }
}

// Returns legal steps that lead from this map to the target: drops, then renames, moves and adds.
// The work is in proportion to the two maps.
//
// Moves that wait on each other in a ring need a `spare` right key that neither map has. One of the
// ring's left keys holds it while the others move. If there's no ring, the spare is ignored.
pub fn TwoWayMap.plan_to(self, target: TwoWayMap<L, R>, spare: R? = none) -> List<Step<L, R>>
    fails NeedsSpare<L, R> {
  var steps = List<Step<L, R>>()
  @plan_drops(target, edit steps)
  @plan_renames(target, edit steps)

  var waiting = @movers(target)
  plan_chains(target, edit waiting, edit steps)
  if spare is some(key) and not @has_right(key) and not target.has_right(key) {
    @plan_rings(target, key, waiting, edit steps)
  } else if not waiting.is_empty() {
    fail NeedsSpare { rings: @list_rings(target, waiting) }
  }

  @plan_adds(target, edit steps)
  steps
}

// Plans the steps to a batch's final state, as plan_to does. A batch that `apply` would refuse gets
// the same refusal. The work depends on the size of the batch, and not of the map.
pub fn TwoWayMap.plan_batch(self, changes: [Change<L, R>], spare: R? = none) -> List<Step<L, R>>
    fails Refused<L, R> | NeedsSpare<L, R> {
  (wanted, leaving) = @judge(changes)

  // The pairs that stay share no key with those that go or come, so they only matter to the spare.
  going = @pairs_among(leaving, is_present: true)
  coming = @pairs_among(wanted, is_present: false)
  going.plan_to(coming, if spare is some(key) and @has_right(key) { none } else { spare })
}

// Makes a map of those of the pairs that this map has, or else of those that it doesn't.
fn TwoWayMap.pairs_among(self, pairs: Set<(L, R)>, is_present: Bool) -> TwoWayMap<L, R> {
  var map = TwoWayMap<L, R>.new()
  for (left, right) in pairs {
    if @has_pair(left, right) == is_present { _ = map.insert_or_displace(left, right) }
  }

  map
}

// Whether a right key's old partner isn't in the target, and its new one isn't in this map.
fn TwoWayMap.is_renamed(self, target: TwoWayMap<L, R>, right: R) -> Bool {
  @left_of(right) is some(old_left)
    and target.left_of(right) is some(new_left)
    and not target.has_left(old_left)
    and not @has_left(new_left)
}

fn TwoWayMap.plan_drops(self, target: TwoWayMap<L, R>, edit steps: List<Step<L, R>>) {
  for (left, right) in @iter() {
    if not target.has_left(left) and not @is_renamed(target, right) {
      steps.push(:drop(left, right))
    }
  }
}

fn TwoWayMap.plan_renames(self, target: TwoWayMap<L, R>, edit steps: List<Step<L, R>>) {
  for (left, right) in @iter() {
    if @is_renamed(target, right) and target.left_of(right) is some(new_left) {
      steps.push(:rename(right, left, new_left))
    }
  }
}

fn TwoWayMap.plan_adds(self, target: TwoWayMap<L, R>, edit steps: List<Step<L, R>>) {
  for (left, right) in target.iter() {
    if not @has_left(left) and not @is_renamed(target, right) { steps.push(:add(left, right)) }
  }
}

// Returns the pairs whose left key has another partner in the target.
fn TwoWayMap.movers(self, target: TwoWayMap<L, R>) -> TwoWayMap<L, R> {
  var movers = TwoWayMap<L, R>.new()
  for (left, right) in @iter() {
    if target.right_of(left) is some(new_right) and new_right != right {
      _ = movers.insert_or_displace(left, right)
    }
  }

  movers
}

// Makes every move that isn't in a ring. `waiting` has the pairs that have yet to move.
fn plan_chains<L: Key + Copy + Owned, R: Key + Copy + Owned>(
  target: TwoWayMap<L, R>,
  edit waiting: TwoWayMap<L, R>,
  edit steps: List<Step<L, R>>,
) {
  for (_, right) in target.iter() {
    if not waiting.has_right(right) { pass_on(right, target, edit waiting, edit steps) }
  }
}

// Moving one pair of a ring to the spare leaves a chain, which ends by freeing the spare again.
fn TwoWayMap.plan_rings(
  self,
  target: TwoWayMap<L, R>,
  spare: R,
  take waiting: TwoWayMap<L, R>,
  edit steps: List<Step<L, R>>,
) {
  for (left, right) in @iter() {
    if waiting.has_left(left) {
      steps.push(:move(left, right, spare))
      _ = waiting.insert_or_displace(left, spare)
      pass_on(right, target, edit waiting, edit steps)
    }
  }
}

// Gives a free right key to the left key that's waiting for it. That frees another, and so on.
fn pass_on<L: Key + Copy + Owned, R: Key + Copy + Owned>(
  first: R,
  target: TwoWayMap<L, R>,
  edit waiting: TwoWayMap<L, R>,
  edit steps: List<Step<L, R>>,
) {
  var free = first
  while target.left_of(free) is some(left) and waiting.remove_left(left) is some(freed) {
    decreases waiting.size()

    steps.push(:move(left, freed, free))
    free = freed
  }
}

// Sorts the pairs that are still waiting into their rings. Each ring starts at its earliest pair in
// this map, and the rings are in the order of those pairs.
fn TwoWayMap.list_rings(
  self,
  target: TwoWayMap<L, R>,
  take waiting: TwoWayMap<L, R>,
) -> List<List<(L, R)>> {
  var rings = List<List<(L, R)>>()
  for (_, first) in @iter() {
    if waiting.has_right(first) { rings.push(take_ring(first, target, edit waiting)) }
  }

  rings
}

// Takes out the pair that has this right key, then the one that it's waiting for, and so on.
fn take_ring<L: Key + Copy + Owned, R: Key + Copy + Owned>(
  first: R,
  target: TwoWayMap<L, R>,
  edit waiting: TwoWayMap<L, R>,
) -> List<(L, R)> {
  var ring = List<(L, R)>(), next: R? = first
  while next is some(right) and waiting.remove_right(right) is some(left) {
    decreases waiting.size()

    ring.push((left, right))
    next = target.right_of(left)
  }

  ring
}
