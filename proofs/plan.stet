// Lemmas and definitions that only the proofs about plans use.
part of twoway

// The spare, for a stage that needs it only in its proof. A bare ProofOnly<Text?> could be longer
// than any real text, but a record's fields keep their limits.
type Spare<R: Owned> { key: R? }

// Whether these are the pairs that a loop over this map has left.
spec fn TwoWayMap.is_rest(self, rest: Pairs<L, R>) -> Bool { identical(rest.map, self) }

spec fn TwoWayMap.is_within(self, whole: TwoWayMap<L, R>) -> Bool {
  every l: L, r: R {
    if @has_pair(l, r) { whole.has_pair(l, r) }
  }
}

// Whether the waiting pairs are all in this map, and come after its first `count`.
spec fn TwoWayMap.is_ahead(self, waiting: TwoWayMap<L, R>, count: Int) -> Bool {
  every l: L, r: R {
    if waiting.has_pair(l, r) { @has_pair(l, r) and not @is_among_first(count, l) }
  }
}

// Whether the steps are a good start to a plan, and have got no further than the kind with `rank`.
spec fn TwoWayMap.is_begun(
  self,
  target: TwoWayMap<L, R>,
  spare: R?,
  steps: [Step<L, R>],
  rank: Int,
) -> Bool {
  @accepts(steps)
    and @follows_rules(target, spare, steps)
    and if steps.last() is some(last) { last.rank() <= rank }
}

// The next four say what the steps leave during each stage. `count` is the number of pairs that the
// stage has visited.

spec fn TwoWayMap.is_dropping(
  self,
  target: TwoWayMap<L, R>,
  steps: [Step<L, R>],
  count: Int,
) -> Bool {
  @is_begun(target, none, steps, 0) and every l: L, r: R {
    @has_after(steps, (l, r))
      == (@has_pair(l, r)
        and (not @is_among_first(count, l) or target.has_left(l) or @is_renamed(target, r)))
  }
}

spec fn TwoWayMap.is_renaming(
  self,
  target: TwoWayMap<L, R>,
  steps: [Step<L, R>],
  count: Int,
) -> Bool {
  @is_begun(target, none, steps, 1) and every l: L, r: R {
    @has_after(steps, (l, r))
      == if not @is_renamed(target, r) {
        @has_pair(l, r) and target.has_left(l)
      } else if @left_of(r) is some(holder) and @is_among_first(count, holder) {
        target.has_pair(l, r)
      } else {
        @has_pair(l, r)
      }
  }
}

// Only the pairs in `scope` are moving yet. That's the whole map, or the rings if they go first.
spec fn TwoWayMap.is_moving(
  self,
  target: TwoWayMap<L, R>,
  spare: R?,
  scope: TwoWayMap<L, R>,
  waiting: TwoWayMap<L, R>,
  steps: [Step<L, R>],
) -> Bool {
  @is_begun(target, spare, steps, 2)
    and @waits_within(target, scope)
    and (every l: L, r: R {
      if waiting.has_pair(l, r) { @moves(target, l) and scope.has_left(l) }
    })
    and every l: L, r: R {
      @has_after(steps, (l, r))
        == if waiting.has_left(l) {
          waiting.has_pair(l, r)
        } else {
          @is_at_rest(target, scope, l, r)
        }
    }
}

spec fn TwoWayMap.is_adding(
  self,
  target: TwoWayMap<L, R>,
  spare: R?,
  steps: [Step<L, R>],
  count: Int,
) -> Bool {
  @is_begun(target, spare, steps, 3) and every l: L, r: R {
    @has_after(steps, (l, r))
      == (@is_kept(target, l, r) or (target.has_pair(l, r) and target.is_among_first(count, l)))
  }
}

// Whether a pair of the target gets there without being added.
spec fn TwoWayMap.is_kept(self, target: TwoWayMap<L, R>, left: L, right: R) -> Bool {
  target.has_pair(left, right) and (@has_left(left) or @is_renamed(target, right))
}

// Whether a left key that isn't waiting has this partner while the pairs in `scope` move.
spec fn TwoWayMap.is_at_rest(
  self,
  target: TwoWayMap<L, R>,
  scope: TwoWayMap<L, R>,
  left: L,
  right: R,
) -> Bool {
  if @moves(target, left) and not scope.has_left(left) {
    @has_pair(left, right)
  } else {
    @is_kept(target, left, right)
  }
}

// Whether no pair in `scope` wants the right key of one outside it.
spec fn TwoWayMap.waits_within(self, target: TwoWayMap<L, R>, scope: TwoWayMap<L, R>) -> Bool {
  every l: L, r: R {
    if target.has_pair(l, r) and scope.has_left(l) and @left_of(r) is some(holder) {
      scope.has_left(holder)
    }
  }
}

// Whether no pair has the spare, or will have it while the pairs in `scope` move.
spec fn TwoWayMap.leaves_free(
  self,
  target: TwoWayMap<L, R>,
  scope: TwoWayMap<L, R>,
  waiting: TwoWayMap<L, R>,
  spare: R,
) -> Bool {
  not waiting.has_right(spare) and every l: L { not @is_at_rest(target, scope, l, spare) }
}

// Whether each step takes a left key to its partner in this map, so that it's no longer waiting.
spec fn TwoWayMap.are_last_moves(self, steps: [Step<L, R>], waiting: TwoWayMap<L, R>) -> Bool {
  every step in steps {
    step is :move(left, _, right) and @has_pair(left, right) and not waiting.has_left(left)
  }
}

spec fn TwoWayMap.adds_last_moves(
  self,
  before: [Step<L, R>],
  steps: [Step<L, R>],
  waiting: TwoWayMap<L, R>,
) -> Bool {
  before.size <= steps.size
    and steps[..before.size] == before
    and @are_last_moves(steps[before.size..], waiting)
}

spec fn TwoWayMap.all_move(self, target: TwoWayMap<L, R>) -> Bool {
  every l: L, r: R {
    if @has_pair(l, r) { target.has_left(l) and not target.has_pair(l, r) }
  }
}

// Whether each of these pairs is waiting for a right key that one of them has.
spec fn TwoWayMap.is_stuck(self, target: TwoWayMap<L, R>) -> Bool {
  every l: L, r: R {
    if target.has_pair(l, r) and @has_left(l) { @has_right(r) }
  }
}

// Whether the waiting pairs are this map's, and include each one that's in a ring.
spec fn TwoWayMap.has_rings_in(self, target: TwoWayMap<L, R>, waiting: TwoWayMap<L, R>) -> Bool {
  waiting.is_within(self) and every ring: List<(L, R)> {
    if @is_ring(target, ring) {
      every pair in ring { waiting.has_pair(pair.0, pair.1) }
    }
  }
}

// What holds as a chain is followed from the right key `first`. No ring is broken into, and no pair
// is left waiting for a key that the chain has freed, unless it's the latest.
spec fn TwoWayMap.has_passed_on(
  self,
  target: TwoWayMap<L, R>,
  before: TwoWayMap<L, R>,
  first: R,
  waiting: TwoWayMap<L, R>,
  latest: R?,
) -> Bool {
  waiting.is_within(before)
    and (if @has_rings_in(target, before) { @has_rings_in(target, waiting) })
    and every l: L, r: R {
      if target.has_pair(l, r) and waiting.has_left(l) and (r == first or before.has_right(r)) {
        waiting.has_right(r) or latest == r
      }
    }
}

proof fn start_moving<L: Key + Copy + Owned, R: Key + Copy + Owned>(
  first: TwoWayMap<L, R>,
  target: TwoWayMap<L, R>,
  movers: TwoWayMap<L, R>,
  steps: [Step<L, R>],
) {
  require first.is_renaming(target, steps, first.size())
  require every l: L, r: R {
    movers.has_pair(l, r) == (first.has_pair(l, r) and first.moves(target, l))
  }

  claim first.is_moving(target, none, first, movers, steps) and first.has_rings_in(target, movers)

  prove every l: L { movers.has_left(l) == first.moves(target, l) } by {
    prove if movers.right_of(l) is some(r) { movers.has_pair(l, r) }
  }
}

proof fn finish_moving<L: Key + Copy + Owned, R: Key + Copy + Owned>(
  first: TwoWayMap<L, R>,
  target: TwoWayMap<L, R>,
  spare: R?,
  waiting: TwoWayMap<L, R>,
  steps: [Step<L, R>],
) {
  require first.is_moving(target, spare, first, waiting, steps)
  require every l: L, r: R { not waiting.has_pair(l, r) }
  claim first.is_adding(target, spare, steps, 0)

  prove every l: L { not waiting.has_left(l) } by {
    prove if waiting.right_of(l) is some(r) { waiting.has_pair(l, r) }
  }
}

// Giving a free right key to the pair that's waiting for it is legal, and frees just that pair's.
proof fn hand_over<L: Key + Copy + Owned, R: Key + Copy + Owned>(
  first: TwoWayMap<L, R>,
  target: TwoWayMap<L, R>,
  spare: R?,
  scope: TwoWayMap<L, R>,
  earlier: TwoWayMap<L, R>,
  waiting: TwoWayMap<L, R>,
  steps: [Step<L, R>],
  pair: (L, R),
  free: R,
) {
  spec left = pair.0
  spec freed = pair.1

  require first.is_moving(target, spare, scope, earlier, steps) and not earlier.has_right(free)
  require earlier.has_pair(left, freed) and target.has_pair(left, free)
  require every l: L, r: R {
    waiting.has_pair(l, r) == (earlier.has_pair(l, r) and (l, r) != pair)
  }

  claim first.is_moving(target, spare, scope, waiting, steps + [:move(left, freed, free)])
  claim if first.has_rings_in(target, earlier) { first.has_rings_in(target, waiting) }
  claim every l: L { waiting.has_left(l) == (earlier.has_left(l) and l != left) }
  claim every r: R {
    waiting.has_right(r) == (earlier.has_right(r) and r != freed)
  }

  prove every l: L { waiting.has_left(l) == (earlier.has_left(l) and l != left) } by {
    prove if waiting.right_of(l) is some(r) { waiting.has_pair(l, r) }
    prove if earlier.right_of(l) is some(r) { earlier.has_pair(l, r) }
  }

  prove every r: R {
    waiting.has_right(r) == (earlier.has_right(r) and r != freed)
  } by {
    prove if waiting.left_of(r) is some(l) { waiting.has_pair(l, r) }
    prove if earlier.left_of(r) is some(l) { earlier.has_pair(l, r) }
  }

  prove every l: L { not first.has_after(steps, (l, free)) }
  if first.has_rings_in(target, earlier) {
    prove every ring: List<(L, R)> {
      if first.is_ring(target, ring) { not ring.has(pair) }
    }
  }
}

// Once the chains have moved, a key that the target lacks is free.
proof fn start_rings_last<L: Key + Copy + Owned, R: Key + Copy + Owned>(
  first: TwoWayMap<L, R>,
  target: TwoWayMap<L, R>,
  spare: R,
  stuck: TwoWayMap<L, R>,
  steps: [Step<L, R>],
) {
  require first.is_moving(target, none, first, stuck, steps) and stuck.is_stuck(target)
  require not target.has_right(spare)
  claim first.is_moving(target, spare, first, stuck, steps)
  claim first.leaves_free(target, first, stuck, spare)

  stuck_keys_are_wanted(stuck, target)
  prove if stuck.left_of(spare) is some(l) { stuck.has_pair(l, spare) }
}

// Before the chains have moved, a key that the first map lacks is free, and the rings can move
// alone.
proof fn start_rings_first<L: Key + Copy + Owned, R: Key + Copy + Owned>(
  first: TwoWayMap<L, R>,
  target: TwoWayMap<L, R>,
  spare: R,
  movers: TwoWayMap<L, R>,
  stuck: TwoWayMap<L, R>,
  steps: [Step<L, R>],
) {
  require first.is_moving(target, none, first, movers, steps)
  require every l: L, r: R {
    movers.has_pair(l, r) == (first.has_pair(l, r) and first.moves(target, l))
  }

  require stuck.is_within(movers) and stuck.is_stuck(target) and not first.has_right(spare)
  claim first.is_moving(target, spare, stuck, stuck, steps)
  claim first.leaves_free(target, stuck, stuck, spare)
  claim every l: L, r: R {
    if not stuck.has_left(l) {
      first.has_after(steps, (l, r)) == first.is_at_rest(target, stuck, l, r)
    }
  }

  has_keys_of(first, stuck)
  prove every l: L { movers.has_left(l) == first.moves(target, l) } by {
    prove if movers.right_of(l) is some(r) { movers.has_pair(l, r) }
  }

  prove every l: L, r: R {
    if stuck.has_left(l) {
      stuck.has_pair(l, r) == movers.has_pair(l, r) and movers.has_left(l)
    }
  } by {
    prove stuck.right_of(l) is some(own) and stuck.has_pair(l, own) and movers.has_pair(l, own)
  }

  prove every r: R {
    if stuck.has_right(r) { stuck.left_of(r) == first.left_of(r) }
  } by {
    prove stuck.left_of(r) is some(l) and stuck.has_pair(l, r) and first.has_pair(l, r)
  }
}

// The chains, which were planned to follow `start`, finish the moves if they follow the rings.
proof fn resume_chains<L: Key + Copy + Owned, R: Key + Copy + Owned>(
  first: TwoWayMap<L, R>,
  target: TwoWayMap<L, R>,
  spare: R,
  stuck: TwoWayMap<L, R>,
  waiting: TwoWayMap<L, R>,
  start: [Step<L, R>],
  done: [Step<L, R>],
  chains: [Step<L, R>],
) {
  require first.is_moving(target, spare, stuck, stuck, start)
  require first.is_moving(target, spare, stuck, waiting, done)
  require first.is_moving(target, none, first, stuck, start + chains)
  require target.are_last_moves(chains, stuck) and every l: L, r: R { not waiting.has_pair(l, r) }
  claim first.is_moving(target, spare, first, waiting, done + chains)

  prove every l: L { not waiting.has_left(l) } by {
    prove if waiting.right_of(l) is some(r) { waiting.has_pair(l, r) }
  }

  prove every l: L {
    if stuck.has_left(l) { first.moves(target, l) }
  } by {
    prove stuck.right_of(l) is some(r) and stuck.has_pair(l, r)
  }

  replay(first, target, spare, stuck, start, done, chains)
}

// Whether the rings have moved makes no difference to the other moves.
proof fn replay<L: Key + Copy + Owned, R: Key + Copy + Owned>(
  first: TwoWayMap<L, R>,
  target: TwoWayMap<L, R>,
  spare: R,
  stuck: TwoWayMap<L, R>,
  start: [Step<L, R>],
  done: [Step<L, R>],
  chains: [Step<L, R>],
) {
  require first.is_begun(target, spare, done, 2) and first.accepts(start + chains)
  require target.are_last_moves(chains, stuck)
  require every step in chains { first.calls_for(target, spare, step) }
  require every l: L, r: R {
    first.has_after(done, (l, r))
      == if stuck.has_left(l) { target.has_pair(l, r) } else { first.has_after(start, (l, r)) }
  }

  claim first.is_begun(target, spare, done + chains, 2)
  claim every l: L, r: R {
    first.has_after(done + chains, (l, r))
      == if stuck.has_left(l) {
        target.has_pair(l, r)
      } else {
        first.has_after(start + chains, (l, r))
      }
  }

  if chains.last() is some(last) {
    earlier = chains[..chains.size - 1]
    prove start + chains == start + earlier + [last] and done + chains == done + earlier + [last]
    replay(first, target, spare, stuck, start, done, earlier)
  }
}

// Moving a stuck pair to the spare is legal, and frees its right key.
proof fn park<L: Key + Copy + Owned, R: Key + Copy + Owned>(
  first: TwoWayMap<L, R>,
  target: TwoWayMap<L, R>,
  spare: R,
  scope: TwoWayMap<L, R>,
  stuck: TwoWayMap<L, R>,
  parked: TwoWayMap<L, R>,
  steps: [Step<L, R>],
  pair: (L, R),
) {
  spec left = pair.0
  spec right = pair.1

  require first.can_use(target, spare) and first.is_moving(target, spare, scope, stuck, steps)
  require first.leaves_free(target, scope, stuck, spare)
  require stuck.is_within(first) and stuck.has_left(left) and first.has_pair(left, right)
  require parked.has_pair(left, spare)
  require every l: L, r: R {
    if l != left and r != spare { parked.has_pair(l, r) == stuck.has_pair(l, r) }
  }

  claim first.is_moving(target, spare, scope, parked, steps + [:move(left, right, spare)])
  claim every l: L { parked.has_left(l) == stuck.has_left(l) }
  claim every r: R {
    parked.has_right(r) == (r == spare or (r != right and stuck.has_right(r)))
  }

  claim stuck.has_right(right) and right != spare

  prove stuck.right_of(left) is some(r) and stuck.has_pair(left, r)

  prove every l: L { parked.has_left(l) == stuck.has_left(l) } by {
    prove if parked.right_of(l) is some(r) { parked.has_pair(l, r) }
    prove if stuck.right_of(l) is some(r) {
      stuck.has_pair(l, r) and parked.has_pair(l, if l == left { spare } else { r })
    }
  }

  prove every r: R {
    parked.has_right(r) == (r == spare or (r != right and stuck.has_right(r)))
  } by {
    prove if parked.left_of(r) is some(l) { parked.has_pair(l, r) }
    prove if stuck.left_of(r) is some(l) and r != right {
      stuck.has_pair(l, r) and parked.has_pair(l, r)
    }
  }
}

// The chain that parking starts goes right around the ring, since no stuck pair wants the spare.
proof fn unpark<L: Key + Copy + Owned, R: Key + Copy + Owned>(
  first: TwoWayMap<L, R>,
  target: TwoWayMap<L, R>,
  spare: R,
  stuck: TwoWayMap<L, R>,
  parked: TwoWayMap<L, R>,
  waiting: TwoWayMap<L, R>,
  pair: (L, R),
) {
  spec left = pair.0
  spec right = pair.1

  require stuck.is_stuck(target) and not stuck.has_right(spare) and parked.has_pair(left, spare)
  require every l: L { parked.has_left(l) == stuck.has_left(l) }
  require every r: R {
    parked.has_right(r) == (r == spare or (r != right and stuck.has_right(r)))
  }

  require every l: L, r: R {
    if l != left and r != spare { parked.has_pair(l, r) == stuck.has_pair(l, r) }
  }

  require first.has_passed_on(target, parked, right, waiting, none)
  require every l: L, r: R {
    if waiting.has_pair(l, r) { target.has_left(l) }
  }

  claim waiting.is_stuck(target) and waiting.is_within(stuck)
  claim not waiting.has_left(left) and not waiting.has_right(spare)

  has_keys_of(parked, waiting)
  stuck_keys_are_wanted(waiting, target)

  prove if waiting.left_of(spare) is some(l) { waiting.has_pair(l, spare) }
  prove if waiting.right_of(left) is some(r) { waiting.has_pair(left, r) }
}

// Pairs that are stuck wait for as many right keys as they have, so they have no others.
proof fn stuck_keys_are_wanted<L: Key + Copy + Owned, R: Key + Copy + Owned>(
  waiting: TwoWayMap<L, R>,
  target: TwoWayMap<L, R>,
) {
  require waiting.is_stuck(target)
  require every l: L, r: R {
    if waiting.has_pair(l, r) { target.has_left(l) }
  }

  claim every l: L, r: R {
    if waiting.has_pair(l, r) { target.left_of(r) is some(next) and waiting.has_left(next) }
  }

  spec wanted = waiting.rights.keys().map(r => some(r))
  prove every l in waiting.lefts.keys() { wanted.has(target.wants(l)) } by {
    prove target.right_of(l) is some(r) and target.has_pair(l, r) and waiting.has_right(r)
  }

  pigeonhole(waiting.lefts.keys(), l => target.wants(l), wanted)
}

// The same as right_of, but its result isn't borrowed.
spec fn TwoWayMap.wants(self, left: L) -> R? { @right_of(left) }

proof fn has_keys_of<L: Key + Copy + Owned, R: Key + Copy + Owned>(
  whole: TwoWayMap<L, R>,
  part: TwoWayMap<L, R>,
) {
  require part.is_within(whole)
  claim every l: L {
    if part.has_left(l) { whole.has_left(l) }
  } by {
    prove part.right_of(l) is some(r) and part.has_pair(l, r)
  }

  claim every r: R {
    if part.has_right(r) { whole.has_right(r) }
  } by {
    prove part.left_of(r) is some(l) and part.has_pair(l, r)
  }
}

// A path among stuck pairs can only run into its own start, as no two want the same right key.
proof fn close_ring<L: Key + Copy + Owned, R: Key + Copy + Owned>(
  before: TwoWayMap<L, R>,
  target: TwoWayMap<L, R>,
  waiting: TwoWayMap<L, R>,
  path: [(L, R)],
) {
  require before.is_stuck(target) and before.all_move(target)
  require before.is_chain(target, path) and path.size > 0
  require every l: L, r: R {
    waiting.has_pair(l, r) == (before.has_pair(l, r) and not path.has((l, r)))
  }

  require if target.right_of(path[path.size - 1].0) is some(key) { not waiting.has_right(key) }
  claim before.is_ring(target, path) and waiting.is_stuck(target)

  last = path[path.size - 1]
  if target.right_of(last.0) is some(key) {
    prove before.has_pair(last.0, last.1) and target.has_pair(last.0, key) and before.has_right(key)
    if before.left_of(key) is some(holder) {
      prove before.has_pair(holder, key) and path.has((holder, key))
    }
  }

  prove every l: L, r: R {
    if target.has_pair(l, r) and waiting.has_left(l) { waiting.has_right(r) }
  } by {
    prove waiting.right_of(l) is some(own) and waiting.has_pair(l, own) and before.has_pair(l, own)
    if before.left_of(r) is some(holder) {
      if path.find((holder, r)) is some(at) {
        behind = path[if at > 0 { at - 1 } else { path.size - 1 }]
        prove target.has_pair(behind.0, r)
          and before.has_pair(behind.0, behind.1)
          and path.has(behind)
      }

      prove waiting.has_pair(holder, r)
    }
  }
}

// Whether `going` is the pairs that only this map has, and `coming` those that only the target has.
spec fn TwoWayMap.differs_by(
  self,
  target: TwoWayMap<L, R>,
  going: TwoWayMap<L, R>,
  coming: TwoWayMap<L, R>,
) -> Bool {
  every l: L, r: R {
    going.has_pair(l, r) == (@has_pair(l, r) and not target.has_pair(l, r))
      and coming.has_pair(l, r) == (target.has_pair(l, r) and not @has_pair(l, r))
  }
}

// A key of a pair that goes or comes is in no pair that stays.
proof fn widen_keys<L: Key + Copy + Owned, R: Key + Copy + Owned>(
  first: TwoWayMap<L, R>,
  target: TwoWayMap<L, R>,
  going: TwoWayMap<L, R>,
  coming: TwoWayMap<L, R>,
) {
  require first.differs_by(target, going, coming)
  claim every l: L {
    if going.has_left(l) or coming.has_left(l) {
      first.right_of(l) == going.right_of(l) and target.right_of(l) == coming.right_of(l)
    }
  } by {
    prove if first.right_of(l) is some(r) { first.has_pair(l, r) }
    prove if target.right_of(l) is some(r) { target.has_pair(l, r) }
    prove if going.right_of(l) is some(r) { going.has_pair(l, r) and first.has_pair(l, r) }
    prove if coming.right_of(l) is some(r) { coming.has_pair(l, r) and target.has_pair(l, r) }
  }

  claim every r: R {
    if going.has_right(r) or coming.has_right(r) or not first.has_right(r) {
      first.left_of(r) == going.left_of(r) and target.left_of(r) == coming.left_of(r)
    }
  } by {
    prove if first.left_of(r) is some(l) { first.has_pair(l, r) }
    prove if target.left_of(r) is some(l) { target.has_pair(l, r) }
    prove if going.left_of(r) is some(l) { going.has_pair(l, r) and first.has_pair(l, r) }
    prove if coming.left_of(r) is some(l) { coming.has_pair(l, r) and target.has_pair(l, r) }
  }
}

// The pairs that stay make no difference to the rings, or to a spare that none of them has.
proof fn widen_rings<L: Key + Copy + Owned, R: Key + Copy + Owned>(
  first: TwoWayMap<L, R>,
  target: TwoWayMap<L, R>,
  going: TwoWayMap<L, R>,
  coming: TwoWayMap<L, R>,
  spare: R?,
) {
  require first.differs_by(target, going, coming)
  claim first.can_use(target, spare)
    == (spare is some(key)
      and (going.has_right(key) or not first.has_right(key))
      and going.can_use(coming, spare))
  claim every ring: List<(L, R)> { first.is_ring(target, ring) == going.is_ring(coming, ring) }

  widen_keys(first, target, going, coming)
}

// Nor do they get in the way of a plan for the others.
proof fn widen_plan<L: Key + Copy + Owned, R: Key + Copy + Owned>(
  first: TwoWayMap<L, R>,
  target: TwoWayMap<L, R>,
  going: TwoWayMap<L, R>,
  coming: TwoWayMap<L, R>,
  spare: R?,
  offered: R?,
  steps: [Step<L, R>],
) {
  require first.differs_by(target, going, coming)
  require if offered is some(key) {
    spare == key and (going.has_right(key) or not first.has_right(key))
  }

  require going.accepts(steps) and going.follows_rules(coming, offered, steps)
  claim first.accepts(steps) and first.follows_rules(target, spare, steps)
  claim every l: L, r: R {
    first.has_after(steps, (l, r))
      == (going.has_after(steps, (l, r)) or (first.has_pair(l, r) and target.has_pair(l, r)))
  }

  if steps.last() is some(last) {
    done = steps[..steps.size - 1]
    widen_plan(first, target, going, coming, spare, offered, done)
    widen_step(first, target, going, coming, spare, offered, last)
  }
}

proof fn widen_step<L: Key + Copy + Owned, R: Key + Copy + Owned>(
  first: TwoWayMap<L, R>,
  target: TwoWayMap<L, R>,
  going: TwoWayMap<L, R>,
  coming: TwoWayMap<L, R>,
  spare: R?,
  offered: R?,
  step: Step<L, R>,
) {
  require first.differs_by(target, going, coming) and going.calls_for(coming, offered, step)
  require if offered is some(key) {
    spare == key and (going.has_right(key) or not first.has_right(key))
  }

  claim first.calls_for(target, spare, step) by { widen_keys(first, target, going, coming) }

  claim every l: L, r: R {
    if first.has_pair(l, r) and target.has_pair(l, r) {
      not step.takes_out((l, r)) and not step.is_blocked_by((l, r))
    }
  }
}
