part of twoway

// The failure of a plan whose moves wait on each other in circles, and whose spare key is missing
// or is in both states. Each ring lists its present pairs. Each of those is waiting for the next
// one's right key, and the last for the first's.
pub data NeedsSpare<L: Owned, R: Owned> { rings: List<List<(L, R)>> }

NeedsSpare<L: Shown + Owned, R: Shown + Owned> is Shown {
  fn text(self) -> Text {
    @rings
      .map(ring => "the ring {ring} needs a spare key that is free before or after the change")
      .join("; ")
  }
}

// Returns legal steps that lead from this map to the target: drops, then renames, moves and adds.
// The work is in proportion to the two maps.
//
// Moves that wait on each other in a ring need a `spare` right key that isn't in both maps. One of
// the ring's left keys holds it while the others move. If there's no ring, the spare is ignored.
pub fn TwoWayMap.plan_to(self, target: TwoWayMap<L, R>, spare: R? = none) -> List<Step<L, R>>
    fails NeedsSpare<L, R> {
  claim if succeeds {
    @leads_to(result, target) and @follows_rules(target, spare, result)
  }

  claim if succeeds and not @can_use(target, spare) { @has_no_ring(target) }
  claim if fails NeedsSpare { rings } {
    not @can_use(target, spare) and @are_the_rings(target, rings)
  }

  var steps = @plan_drops(target)
  @plan_renames(target, edit steps)
  @plan_moves(target, spare, edit steps)
  @plan_adds(target, edit steps)
  steps
}

// Plans the steps to a batch's final state, as plan_to does. A batch that `apply` would refuse gets
// the same refusal. The work depends on the size of the batch, and not of the map.
pub fn TwoWayMap.plan_batch(self, changes: [Change<L, R>], spare: R? = none) -> List<Step<L, R>>
    fails Refused<L, R> | NeedsSpare<L, R> {
  // A batch that isn't refused has a final state, and plan_to's claims hold of any map that has it.
  claim every target: TwoWayMap<L, R> {
    if @ends_as(changes, target) {
      (if succeeds {
        @leads_to(result, target)
          and @follows_rules(target, spare, result)
          and (@can_use(target, spare) or @has_no_ring(target))
      })
        and if fails NeedsSpare { rings } {
          not @can_use(target, spare) and @are_the_rings(target, rings)
        }
    }
  }

  (wanted, leaving) = @judge(changes)

  // The pairs that stay share no key with those that go or come, so they only matter to the spare.
  going = @pairs_among(leaving, is_present: true)
  coming = @pairs_among(wanted, is_present: false)
  stays = spare is some(key) and @has_right(key) and not going.has_right(key)
  offered: R? = if stays { none } else { spare }
  prove every target: TwoWayMap<L, R> {
    if @ends_as(changes, target) { @differs_by(target, going, coming) }
  }

  prove every target: TwoWayMap<L, R> {
    if @ends_as(changes, target) {
      @can_use(target, spare) == going.can_use(coming, offered)
        and every ring: List<(L, R)> { @is_ring(target, ring) == going.is_ring(coming, ring) }
    }
  } by {
    widen_rings(self, target, going, coming, spare)
  }

  steps = going.plan_to(coming, offered)
  prove every target: TwoWayMap<L, R> {
    if @ends_as(changes, target) {
      @leads_to(steps, target) and @follows_rules(target, spare, steps)
    }
  } by {
    widen_plan(self, target, going, coming, spare, offered, steps)
  }

  steps
}

// Makes a map of those of the pairs that this map has, or else of those that it doesn't. They come
// from a batch that's been accepted, so no two of them collide.
fn TwoWayMap.pairs_among(self, pairs: Set<(L, R)>, is_present: Bool) -> TwoWayMap<L, R> {
  spec is_ready = every a in pairs {
    every b in pairs { not collide(a, b) }
  }

  claim if is_ready {
    every l: L, r: R {
      result.has_pair(l, r) == (pairs.has((l, r)) and @has_pair(l, r) == is_present)
    }
  }

  var map = TwoWayMap<L, R>.new()
  for (left, right) in pairs {
    invariant if is_ready {
      every l: L, r: R {
        map.has_pair(l, r)
          == (pairs.has((l, r)) and not _rest.has((l, r)) and @has_pair(l, r) == is_present)
      }
    }

    if @has_pair(left, right) == is_present { map.insert_known_to_fit(left, right) }
  }

  map
}

// Whether a right key's old partner isn't in the target, and its new one isn't in this map.
fn TwoWayMap.is_renamed(self, target: TwoWayMap<L, R>, right: R) -> Bool {
  @left_of(right) is some(old_left)
    and target.left_of(right) is some(new_left)
    and not target.has_left(old_left)
    and not @has_left(new_left)
}

// The four stages follow, and then the helpers for the moves. Each stage's claim picks up where the
// last one's left off. The top of twoway.stet says why they use `is_ready`.

fn TwoWayMap.plan_drops(self, target: TwoWayMap<L, R>) -> List<Step<L, R>> {
  claim @is_dropping(target, result, @size())

  var steps = List<Step<L, R>>()
  for (left, right) in @iter() {
    invariant @is_rest(_rest) and @is_dropping(target, steps, _rest.at)

    if not target.has_left(left) and not @is_renamed(target, right) {
      steps.push(:drop(left, right))
    }
  }

  steps
}

fn TwoWayMap.plan_renames(self, target: TwoWayMap<L, R>, edit steps: List<Step<L, R>>) {
  spec is_ready = @is_dropping(target, old steps, @size())

  claim if is_ready { @is_renaming(target, steps, @size()) }

  for (left, right) in @iter() {
    invariant @is_rest(_rest) and if is_ready { @is_renaming(target, steps, _rest.at) }

    if @is_renamed(target, right) and target.left_of(right) is some(new_left) {
      steps.push(:rename(right, left, new_left))
    }
  }
}

// Moves the chains and the rings, or fails if there's a ring and no spare that it can use.
fn TwoWayMap.plan_moves(self, target: TwoWayMap<L, R>, spare: R?, edit steps: List<Step<L, R>>)
    fails NeedsSpare<L, R> {
  spec is_ready = @is_renaming(target, old steps, @size())

  claim if succeeds and is_ready { @is_adding(target, spare, steps, 0) }
  claim if succeeds and not @can_use(target, spare) { @has_no_ring(target) }
  claim if fails NeedsSpare { rings } {
    not @can_use(target, spare) and @are_the_rings(target, rings)
  }

  var waiting = @movers(target)
  spec movers = waiting
  chains_at = steps.size
  plan_chains(target, edit waiting, edit steps)
  prove @has_rings_in(target, movers) and @has_rings_in(target, waiting)
  if waiting.is_empty() {
    proof if is_ready {
      finish_moving(self, target, none, movers, waiting, old steps, steps)
    }
  } else if spare is some(key) and not (@has_right(key) and target.has_right(key)) {
    spec stuck = waiting
    spec chained = steps
    proof no_ring_has_spare(self, target, key, stuck)
    rings_at = steps.size
    @plan_rings(target, key, edit waiting, edit steps)
    proof if is_ready {
      finish_rings(self, target, key, movers, stuck, waiting, old steps, chained, steps)
    }

    // A chain may end up holding a spare that the target has, so then the rings go first. The two
    // share no other key. The chains still have to be planned first, since that finds the rings.
    if target.has_right(key) { steps[chains_at..].rotate_left(rings_at - chains_at) }
  } else {
    prove waiting.has_pair(waiting.pair_at(0).0, waiting.pair_at(0).1)
    fail NeedsSpare { rings: @list_rings(target, waiting) }
  }
}

fn TwoWayMap.plan_adds(self, target: TwoWayMap<L, R>, edit steps: List<Step<L, R>>) {
  claim every spare: R? {
    if @is_adding(target, spare, old steps, 0) { @is_adding(target, spare, steps, target.size()) }
  }

  for (left, right) in target.iter() {
    invariant target.is_rest(_rest)
    invariant every spare: R? {
      if @is_adding(target, spare, old steps, 0) { @is_adding(target, spare, steps, _rest.at) }
    }

    if not @has_left(left) and not @is_renamed(target, right) { steps.push(:add(left, right)) }
  }
}

// Returns the pairs whose left key has another partner in the target. They're all this map's, so no
// two of them collide.
fn TwoWayMap.movers(self, target: TwoWayMap<L, R>) -> TwoWayMap<L, R> {
  claim every l: L, r: R {
    result.has_pair(l, r) == (@has_pair(l, r) and @moves(target, l))
  }

  var movers = TwoWayMap<L, R>.new()
  for (left, right) in @iter() {
    invariant @is_rest(_rest)
    invariant every l: L, r: R {
      movers.has_pair(l, r)
        == (@has_pair(l, r) and @moves(target, l) and @is_among_first(_rest.at, l))
    }

    if target.right_of(left) is some(new_right) and new_right != right {
      movers.insert_known_to_fit(left, right)
    }
  }

  movers
}

// Makes every move that isn't in a ring. `waiting` has the pairs that have yet to move.
fn plan_chains<L: Key + Copy + Owned, R: Key + Copy + Owned>(
  target: TwoWayMap<L, R>,
  edit waiting: TwoWayMap<L, R>,
  edit steps: List<Step<L, R>>,
) {
  spec before = old waiting

  claim before.adds_moves(target, none, old steps, steps, waiting)
  claim before.has_rings_in(target, waiting) and waiting.is_stuck(target)

  for (_, right) in target.iter() {
    invariant target.is_rest(_rest) and before.has_rings_in(target, waiting)
    invariant before.adds_moves(target, none, old steps, steps, waiting)
    invariant every l: L, r: R {
      if target.has_pair(l, r) and target.is_among_first(_rest.at, l) and waiting.has_left(l) {
        waiting.has_right(r)
      }
    }

    if not waiting.has_right(right) {
      spec earlier = waiting
      spec done = steps
      pass_on(right, target, edit waiting, edit steps)
      proof join_moves(before, target, none, old steps, done, earlier, steps, waiting)
    }
  }
}

// Moves the pairs that are still waiting, a ring at a time, in this map's order. Moving one pair of
// a ring to the spare leaves a chain, which ends by freeing the spare again.
fn TwoWayMap.plan_rings(
  self,
  target: TwoWayMap<L, R>,
  spare: R,
  edit waiting: TwoWayMap<L, R>,
  edit steps: List<Step<L, R>>,
) {
  spec before = old waiting
  spec is_ready = before.is_within(self)
    and before.is_stuck(target)
    and before.all_move(target)
    and not before.has_right(spare)

  claim if is_ready {
    before.adds_moves(target, spare, old steps, steps, waiting)
      and every l: L, r: R { not waiting.has_pair(l, r) }
  }

  for (left, right) in @iter() {
    invariant @is_rest(_rest)
    invariant if is_ready {
      before.adds_moves(target, spare, old steps, steps, waiting)
        and waiting.is_within(before)
        and waiting.is_stuck(target)
        and @is_ahead(waiting, _rest.at)
        and not waiting.has_right(spare)
    }

    if waiting.has_left(left) {
      spec stuck = waiting
      spec done = steps
      steps.push(:move(left, right, spare))

      // This displaces just (left, right), as that move does. The key now waits on the spare.
      _ = waiting.insert_or_displace(left, spare)
      spec parked = waiting
      spec begun = steps
      pass_on(right, target, edit waiting, edit steps)
      proof if is_ready {
        prove stuck.right_of(left) is some(r) and stuck.has_pair(left, r)
        park(before, target, spare, stuck, parked, old steps, done, (left, right))
        join_moves(before, target, spare, old steps, begun, parked, steps, waiting)
        unpark(target, spare, stuck, parked, waiting, (left, right))
      }
    }
  }
}

// Gives a free right key to the left key that's waiting for it. That frees another, and so on.
fn pass_on<L: Key + Copy + Owned, R: Key + Copy + Owned>(
  start_key: R,
  target: TwoWayMap<L, R>,
  edit waiting: TwoWayMap<L, R>,
  edit steps: List<Step<L, R>>,
) {
  spec before = old waiting
  spec is_ready = not before.has_right(start_key)

  claim if is_ready {
    before.adds_moves(target, none, old steps, steps, waiting)
      and before.has_passed_on(target, start_key, waiting, none)
  }

  // Each pass takes one pair out. An importer sees that a `for` ends without repeating any proof.
  var free = start_key
  for passes in 0..waiting.size() {
    invariant waiting.size() + passes == before.size()
    invariant if is_ready {
      before.adds_moves(target, none, old steps, steps, waiting)
        and before.has_passed_on(target, start_key, waiting, free)
        and not waiting.has_right(free)
    }

    spec earlier = waiting
    left = target.left_of(free) else break
    freed = waiting.remove_at(waiting.lefts.position(left) else break).1
    proof if is_ready {
      hand_over(before, target, earlier, waiting, old steps, steps, (left, freed), free)
    }

    steps.push(:move(left, freed, free))
    free = freed
  }
}

// Sorts the pairs that are still waiting into their rings. Each ring starts at its earliest pair in
// this map, and the rings are in the order of those pairs.
fn TwoWayMap.list_rings(
  self,
  target: TwoWayMap<L, R>,
  take waiting: TwoWayMap<L, R>,
) -> List<List<(L, R)>> {
  spec stuck = old waiting
  spec is_ready = stuck.is_within(self) and stuck.is_stuck(target) and stuck.all_move(target)

  claim if is_ready {
    @are_rings(target, result)
      and every l: L, r: R { is_listed(result, (l, r)) == stuck.has_pair(l, r) }
  }

  var rings = List<List<(L, R)>>()
  for (_, start_key) in @iter() {
    invariant @is_rest(_rest)
    invariant if is_ready {
      waiting.is_within(stuck)
        and waiting.is_stuck(target)
        and @is_ahead(waiting, _rest.at)
        and @are_rings(target, rings)
        and every l: L, r: R {
          is_listed(rings, (l, r)) == (stuck.has_pair(l, r) and not waiting.has_pair(l, r))
        }
    }

    if waiting.has_right(start_key) { rings.push(take_ring(start_key, target, edit waiting)) }
  }

  rings
}

// Takes out the pair that has this right key, then the one that it's waiting for, and so on.
fn take_ring<L: Key + Copy + Owned, R: Key + Copy + Owned>(
  start_key: R,
  target: TwoWayMap<L, R>,
  edit waiting: TwoWayMap<L, R>,
) -> List<(L, R)> {
  spec before = old waiting
  spec is_ready =
    before.is_stuck(target) and before.all_move(target) and before.has_right(start_key)

  claim if is_ready {
    before.is_ring(target, result) and result[0].1 == start_key and waiting.is_stuck(target)
  }

  claim every l: L, r: R {
    waiting.has_pair(l, r) == (before.has_pair(l, r) and not result.has((l, r)))
  }

  var ring = List<(L, R)>(), next: R? = start_key
  for passes in 0..waiting.size() {
    invariant waiting.size() + passes == before.size()
    invariant every l: L, r: R {
      waiting.has_pair(l, r) == (before.has_pair(l, r) and not ring.has((l, r)))
    }

    invariant before.is_chain(target, ring)
    invariant if ring.last() is some(last) {
      ring[0].1 == start_key and next == target.right_of(last.0)
    } else {
      next == start_key
    }

    right = next else break
    left = waiting.remove_right(right) else break
    ring.push((left, right))
    next = target.right_of(left)
  }

  proof if is_ready { close_ring(before, target, waiting, ring) }
  ring
}

// The claims above are written in terms of these definitions, which are never compiled.

// Whether `target` is the batch's final state.
pub spec fn TwoWayMap.ends_as(self, changes: [Change<L, R>], target: TwoWayMap<L, R>) -> Bool {
  every l: L, r: R { target.has_pair(l, r) == @ends_with(changes, (l, r)) }
}

// Whether each step is one that the two states call for, and their kinds are in order.
pub spec fn TwoWayMap.follows_rules(
  self,
  target: TwoWayMap<L, R>,
  spare: R?,
  steps: [Step<L, R>],
) -> Bool {
  (every step in steps { @calls_for(target, spare, step) })
    and every at in 1..steps.size { steps[at - 1].rank() <= steps[at].rank() }
}

pub spec fn Step.rank(self) -> Int {
  match self {
    :drop(_, _) => 0
    :rename(_, _, _) => 1
    :move(_, _, _) => 2
    :add(_, _) => 3
  }
}

pub spec fn TwoWayMap.calls_for(
  self,
  target: TwoWayMap<L, R>,
  spare: R?,
  step: Step<L, R>,
) -> Bool {
  match step {
    :drop(left, right) => @has_pair(left, right)
      and not target.has_left(left)
      and if target.left_of(right) is some(new_left) { @has_left(new_left) }
    :rename(right, old_left, new_left) => @has_pair(old_left, right)
      and target.has_pair(new_left, right)
      and not target.has_left(old_left)
      and not @has_left(new_left)
    :move(left, _, new_right) => @moves(target, left)
      and (target.has_pair(left, new_right) or (spare == new_right and @can_use(target, spare)))
    :add(left, right) => target.has_pair(left, right)
      and not @has_left(left)
      and if @left_of(right) is some(old_left) { target.has_left(old_left) }
  }
}

pub spec fn TwoWayMap.can_use(self, target: TwoWayMap<L, R>, spare: R?) -> Bool {
  spare is some(key) and not (@has_right(key) and target.has_right(key))
}

// Whether these are different pairs of this map, each of which is to get the next one's right key.
pub spec fn TwoWayMap.is_chain(self, target: TwoWayMap<L, R>, pairs: [(L, R)]) -> Bool {
  pairs.all_distinct(pair => pair)
    and (every pair in pairs { @has_pair(pair.0, pair.1) })
    and every at in 1..pairs.size { target.has_pair(pairs[at - 1].0, pairs[at].1) }
}

pub spec fn TwoWayMap.is_ring(self, target: TwoWayMap<L, R>, pairs: [(L, R)]) -> Bool {
  pairs.size >= 2
    and @is_chain(target, pairs)
    and target.has_pair(pairs[pairs.size - 1].0, pairs[0].1)
}

pub spec fn TwoWayMap.has_no_ring(self, target: TwoWayMap<L, R>) -> Bool {
  every pairs: List<(L, R)> { not @is_ring(target, pairs) }
}

// Whether each of these is a ring, and no two share a pair.
pub spec fn TwoWayMap.are_rings(self, target: TwoWayMap<L, R>, rings: [List<(L, R)>]) -> Bool {
  (every ring in rings { @is_ring(target, ring) }) and every at in 0..rings.size {
    every pair in rings[at] { not is_listed(rings[..at], pair) }
  }
}

// Whether there are rings, and the list has each of them once and nothing else.
pub spec fn TwoWayMap.are_the_rings(self, target: TwoWayMap<L, R>, rings: [List<(L, R)>]) -> Bool {
  not rings.is_empty() and @are_rings(target, rings) and every ring: List<(L, R)> {
    if @is_ring(target, ring) {
      every pair in ring { is_listed(rings, pair) }
    }
  }
}

pub spec fn is_listed<L: Key, R: Key>(rings: [List<(L, R)>], pair: (L, R)) -> Bool {
  any ring in rings { ring.has(pair) }
}

// Whether a left key is in both states, with different partners.
pub spec fn TwoWayMap.moves(self, target: TwoWayMap<L, R>, left: L) -> Bool {
  @right_of(left) is some(right) and target.has_left(left) and not target.has_pair(left, right)
}
