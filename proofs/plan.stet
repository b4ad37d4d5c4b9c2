// Lemmas and definitions that only the proofs about plans use.
part of twoway

// Whether these are the pairs that a loop over this map has left.
spec fn TwoWayMap.is_rest(self, rest: Pairs<L, R>) -> Bool { identical(rest.map, self) }

// Whether the waiting pairs are all in this map, and come after its first `count`.
spec fn TwoWayMap.is_ahead(self, waiting: TwoWayMap<L, R>, count: Int) -> Bool {
  every l: L, r: R {
    if waiting.has_pair(l, r) { @has_pair(l, r) and not @is_among_first(count, l) }
  }
}

// Whether the steps are a good start to a plan, and have got no further than the kind with `rank`.
spec fn TwoWayMap.is_begun(
  self,
  target: TwoWayMap<L, R>,
  spare: R?,
  steps: [Step<L, R>],
  rank: Int,
) -> Bool {
  @accepts(steps)
    and @follows_rules(target, spare, steps)
    and if steps.last() is some(last) { last.rank() <= rank }
}

// The next three say what the steps leave during the drops, the renames and the adds. `count` is
// the number of pairs that the stage has visited.

spec fn TwoWayMap.is_dropping(
  self,
  target: TwoWayMap<L, R>,
  steps: [Step<L, R>],
  count: Int,
) -> Bool {
  @is_begun(target, none, steps, 0) and every l: L, r: R {
    @has_after(steps, (l, r))
      == (@has_pair(l, r)
        and (not @is_among_first(count, l) or target.has_left(l) or @is_renamed(target, r)))
  }
}

spec fn TwoWayMap.is_renaming(
  self,
  target: TwoWayMap<L, R>,
  steps: [Step<L, R>],
  count: Int,
) -> Bool {
  @is_begun(target, none, steps, 1) and every l: L, r: R {
    @has_after(steps, (l, r))
      == if not @is_renamed(target, r) {
        @has_pair(l, r) and target.has_left(l)
      } else if @left_of(r) is some(holder) and @is_among_first(count, holder) {
        target.has_pair(l, r)
      } else {
        @has_pair(l, r)
      }
  }
}

spec fn TwoWayMap.is_adding(
  self,
  target: TwoWayMap<L, R>,
  spare: R?,
  steps: [Step<L, R>],
  count: Int,
) -> Bool {
  @is_begun(target, spare, steps, 3) and every l: L, r: R {
    @has_after(steps, (l, r))
      == (@is_kept(target, l, r) or (target.has_pair(l, r) and target.is_among_first(count, l)))
  }
}

// Whether a pair of the target gets there without being added.
spec fn TwoWayMap.is_kept(self, target: TwoWayMap<L, R>, left: L, right: R) -> Bool {
  target.has_pair(left, right) and (@has_left(left) or @is_renamed(target, right))
}

// Whether the moves are legal on this map, and take each left key that's no longer waiting to its
// partner in the target. This map has only pairs that move, and `move_within` brings in the rest.
spec fn TwoWayMap.has_moved(
  self,
  target: TwoWayMap<L, R>,
  spare: R?,
  moves: [Step<L, R>],
  waiting: TwoWayMap<L, R>,
) -> Bool {
  @accepts(moves)
    and (every step in moves {
      step is :move(left, _, right)
        and @has_left(left)
        and (spare == right or (target.has_pair(left, right) and not waiting.has_left(left)))
    })
    and (every l: L {
      if waiting.has_left(l) { @has_left(l) }
    })
    and every l: L, r: R {
      @has_after(moves, (l, r))
        == if waiting.has_left(l) {
          waiting.has_pair(l, r)
        } else {
          @has_left(l) and target.has_pair(l, r)
        }
    }
}

// Whether `steps` is `start` and then such moves.
spec fn TwoWayMap.adds_moves(
  self,
  target: TwoWayMap<L, R>,
  spare: R?,
  start: [Step<L, R>],
  steps: [Step<L, R>],
  waiting: TwoWayMap<L, R>,
) -> Bool {
  start.size <= steps.size
    and steps[..start.size] == start
    and @has_moved(target, spare, steps[start.size..], waiting)
}

spec fn TwoWayMap.all_move(self, target: TwoWayMap<L, R>) -> Bool {
  every l: L, r: R {
    if @has_pair(l, r) { target.has_left(l) and not target.has_pair(l, r) }
  }
}

// Whether each of these pairs is waiting for a right key that one of them has.
spec fn TwoWayMap.is_stuck(self, target: TwoWayMap<L, R>) -> Bool {
  every l: L, r: R {
    if target.has_pair(l, r) and @has_left(l) { @has_right(r) }
  }
}

// Whether the waiting pairs are this map's, and include each one that's in a ring.
spec fn TwoWayMap.has_rings_in(self, target: TwoWayMap<L, R>, waiting: TwoWayMap<L, R>) -> Bool {
  waiting.is_within(self) and every ring: List<(L, R)> {
    if @is_ring(target, ring) { waiting.is_ring(target, ring) }
  }
}

// What holds as a chain of this map's pairs is followed from `start_key`. No ring is broken into,
// and no pair is left waiting for a key that the chain has freed, unless it's the latest.
spec fn TwoWayMap.has_passed_on(
  self,
  target: TwoWayMap<L, R>,
  start_key: R,
  waiting: TwoWayMap<L, R>,
  latest: R?,
) -> Bool {
  @has_rings_in(target, waiting) and every l: L, r: R {
    if target.has_pair(l, r) and waiting.has_left(l) and (r == start_key or @has_right(r)) {
      waiting.has_right(r) or latest == r
    }
  }
}

// Moves that are legal on a part of a map are legal on the whole, if no other pair is in their way.
proof fn move_within<L: Key + Copy + Owned, R: Key + Copy + Owned>(
  whole: TwoWayMap<L, R>,
  done: [Step<L, R>],
  part: TwoWayMap<L, R>,
  moves: [Step<L, R>],
) {
  require whole.accepts(done) and part.accepts(moves)
  require every l: L, r: R {
    part.has_pair(l, r) == (part.has_left(l) and whole.has_after(done, (l, r)))
  }

  require every step in moves {
    step is :move(left, _, right) and part.has_left(left) and every l: L {
      if whole.has_after(done, (l, right)) { part.has_left(l) }
    }
  }

  claim whole.accepts(done + moves)
  claim every l: L, r: R {
    whole.has_after(done + moves, (l, r))
      == if part.has_left(l) {
        part.has_after(moves, (l, r))
      } else {
        whole.has_after(done, (l, r))
      }
  }

  if moves.last() is some(last) {
    earlier = moves[..moves.size - 1]
    move_within(whole, done, part, earlier)
  }
}

// Moves that are planned for the pairs that were still waiting can follow the ones that are done.
proof fn join_moves<L: Key + Copy + Owned, R: Key + Copy + Owned>(
  movers: TwoWayMap<L, R>,
  target: TwoWayMap<L, R>,
  spare: R?,
  start: [Step<L, R>],
  done: [Step<L, R>],
  earlier: TwoWayMap<L, R>,
  steps: [Step<L, R>],
  waiting: TwoWayMap<L, R>,
) {
  require movers.adds_moves(target, spare, start, done, earlier)
  require earlier.adds_moves(target, none, done, steps, waiting)
  claim movers.adds_moves(target, spare, start, steps, waiting)

  move_within(movers, done[start.size..], earlier, steps[done.size..])
}

// Once every mover has moved, only the adds are left.
proof fn finish_moving<L: Key + Copy + Owned, R: Key + Copy + Owned>(
  first: TwoWayMap<L, R>,
  target: TwoWayMap<L, R>,
  spare: R?,
  movers: TwoWayMap<L, R>,
  waiting: TwoWayMap<L, R>,
  start: [Step<L, R>],
  steps: [Step<L, R>],
) {
  require first.is_renaming(target, start, first.size())
  require every l: L, r: R {
    movers.has_pair(l, r) == (first.has_pair(l, r) and first.moves(target, l))
  }

  require spare is none or first.can_use(target, spare)
  require movers.adds_moves(target, spare, start, steps, waiting)
  require every l: L, r: R { not waiting.has_pair(l, r) }
  claim first.is_adding(target, spare, steps, 0)

  prove every l: L { movers.has_left(l) == first.moves(target, l) } by {
    prove if movers.right_of(l) is some(r) { movers.has_pair(l, r) }
  }

  prove every l: L { not waiting.has_left(l) } by {
    prove if waiting.right_of(l) is some(r) { waiting.has_pair(l, r) }
  }

  moves = steps[start.size..]
  move_within(first, start, movers, moves)
  prove first.follows_rules(target, spare, start + moves)
}

// Giving a free right key to the pair that's waiting for it is legal, and frees just that pair's.
proof fn hand_over<L: Key + Copy + Owned, R: Key + Copy + Owned>(
  movers: TwoWayMap<L, R>,
  target: TwoWayMap<L, R>,
  earlier: TwoWayMap<L, R>,
  waiting: TwoWayMap<L, R>,
  start: [Step<L, R>],
  steps: [Step<L, R>],
  pair: (L, R),
  free: R,
) {
  spec left = pair.0
  spec freed = pair.1

  require movers.adds_moves(target, none, start, steps, earlier) and not earlier.has_right(free)
  require earlier.has_pair(left, freed) and target.has_pair(left, free)
  require every l: L, r: R {
    waiting.has_pair(l, r) == (earlier.has_pair(l, r) and (l, r) != pair)
  }

  claim movers.adds_moves(target, none, start, steps + [:move(left, freed, free)], waiting)
  claim if movers.has_rings_in(target, earlier) { movers.has_rings_in(target, waiting) }
  claim every l: L { waiting.has_left(l) == (earlier.has_left(l) and l != left) }
  claim every r: R {
    waiting.has_right(r) == (earlier.has_right(r) and r != freed)
  }

  prove every l: L { waiting.has_left(l) == (earlier.has_left(l) and l != left) } by {
    prove if waiting.right_of(l) is some(r) { waiting.has_pair(l, r) }
    prove if earlier.right_of(l) is some(r) { earlier.has_pair(l, r) }
  }

  prove every r: R {
    waiting.has_right(r) == (earlier.has_right(r) and r != freed)
  } by {
    prove if waiting.left_of(r) is some(l) { waiting.has_pair(l, r) }
    prove if earlier.left_of(r) is some(l) { earlier.has_pair(l, r) }
  }

  // No pair that has already moved took this key, since the target gives it to `left`.
  prove every l: L { not movers.has_after(steps[start.size..], (l, free)) }

  // A pair in a ring wants the key of another that's waiting, so this one is in none.
  if movers.has_rings_in(target, earlier) {
    prove every ring: List<(L, R)> {
      if movers.is_ring(target, ring) { not ring.has(pair) }
    }
  }
}

// Each right key of a ring is in both states.
proof fn no_ring_has_spare<L: Key + Copy + Owned, R: Key + Copy + Owned>(
  first: TwoWayMap<L, R>,
  target: TwoWayMap<L, R>,
  spare: R,
  stuck: TwoWayMap<L, R>,
) {
  require stuck.is_within(first) and stuck.is_stuck(target) and stuck.all_move(target)
  require first.can_use(target, spare)
  claim not stuck.has_right(spare)

  stuck_keys_are_wanted(stuck, target)
  prove if stuck.left_of(spare) is some(l) { stuck.has_pair(l, spare) }
}

// `start` and the chains make `chained`, and that and the rings make `steps`. The moves are then
// finished, once the rings are on the side of the chains that their spare calls for.
proof fn finish_rings<L: Key + Copy + Owned, R: Key + Copy + Owned>(
  first: TwoWayMap<L, R>,
  target: TwoWayMap<L, R>,
  spare: R,
  movers: TwoWayMap<L, R>,
  stuck: TwoWayMap<L, R>,
  waiting: TwoWayMap<L, R>,
  start: [Step<L, R>],
  chained: [Step<L, R>],
  steps: [Step<L, R>],
) {
  require first.is_renaming(target, start, first.size()) and first.can_use(target, spare)
  require every l: L, r: R {
    movers.has_pair(l, r) == (first.has_pair(l, r) and first.moves(target, l))
  }

  require movers.adds_moves(target, none, start, chained, stuck)
  require stuck.adds_moves(target, spare, chained, steps, waiting)
  require stuck.is_within(movers) and stuck.is_stuck(target)
  require every l: L, r: R { not waiting.has_pair(l, r) }
  claim if target.has_right(spare) {
    first.is_adding(target, spare, start + steps[chained.size..] + chained[start.size..], 0)
  } else {
    first.is_adding(target, spare, steps, 0)
  }

  chains = chained[start.size..]
  rings = steps[chained.size..]
  either_goes_first(movers, target, spare, chains, stuck, rings, waiting)
  if target.has_right(spare) {
    has_keys_of(first, movers)
    finish_moving(first, target, spare, movers, waiting, start, start + rings + chains)
  } else {
    finish_moving(first, target, spare, movers, waiting, start, steps)
  }
}

// The rings can follow the chains if the target lacks the spare, since a chain frees it if need be.
// They can go before the chains if no mover has it to begin with.
proof fn either_goes_first<L: Key + Copy + Owned, R: Key + Copy + Owned>(
  movers: TwoWayMap<L, R>,
  target: TwoWayMap<L, R>,
  spare: R,
  chains: [Step<L, R>],
  stuck: TwoWayMap<L, R>,
  rings: [Step<L, R>],
  waiting: TwoWayMap<L, R>,
) {
  require movers.has_moved(target, none, chains, stuck)
  require stuck.has_moved(target, spare, rings, waiting)
  require stuck.is_within(movers) and stuck.is_stuck(target)
  require every l: L, r: R { not waiting.has_pair(l, r) }
  claim if not target.has_right(spare) { movers.has_moved(target, spare, chains + rings, waiting) }
  claim if not movers.has_right(spare) { movers.has_moved(target, spare, rings + chains, waiting) }

  prove every l: L { not waiting.has_left(l) } by {
    prove if waiting.right_of(l) is some(r) { waiting.has_pair(l, r) }
  }

  if not target.has_right(spare) { move_within(movers, chains, stuck, rings) }
  if not movers.has_right(spare) {
    prove every l: L, r: R {
      if movers.has_pair(l, r) and (stuck.has_left(l) or stuck.has_right(r)) {
        stuck.has_pair(l, r)
      }
    } by {
      prove if stuck.right_of(l) is some(own) { stuck.has_pair(l, own) and movers.has_pair(l, own) }
      prove if stuck.left_of(r) is some(own) { stuck.has_pair(own, r) and movers.has_pair(own, r) }
    }

    move_within(movers, [], stuck, rings)
    replay(movers, target, stuck, rings, chains)
  }
}

// Whether the rings have moved makes no difference to the chains.
proof fn replay<L: Key + Copy + Owned, R: Key + Copy + Owned>(
  movers: TwoWayMap<L, R>,
  target: TwoWayMap<L, R>,
  stuck: TwoWayMap<L, R>,
  rings: [Step<L, R>],
  chains: [Step<L, R>],
) {
  require movers.accepts(rings) and movers.accepts(chains)
  require every step in chains {
    step is :move(left, _, right) and target.has_pair(left, right) and not stuck.has_left(left)
  }

  require every l: L, r: R {
    movers.has_after(rings, (l, r))
      == if stuck.has_left(l) { target.has_pair(l, r) } else { movers.has_pair(l, r) }
  }

  claim movers.accepts(rings + chains)
  claim every l: L, r: R {
    movers.has_after(rings + chains, (l, r))
      == if stuck.has_left(l) { target.has_pair(l, r) } else { movers.has_after(chains, (l, r)) }
  }

  if chains.last() is some(last) {
    earlier = chains[..chains.size - 1]
    replay(movers, target, stuck, rings, earlier)
  }
}

// Moving a stuck pair to the spare is legal, and frees its right key.
proof fn park<L: Key + Copy + Owned, R: Key + Copy + Owned>(
  movers: TwoWayMap<L, R>,
  target: TwoWayMap<L, R>,
  spare: R,
  stuck: TwoWayMap<L, R>,
  parked: TwoWayMap<L, R>,
  start: [Step<L, R>],
  steps: [Step<L, R>],
  pair: (L, R),
) {
  spec left = pair.0
  spec right = pair.1

  require movers.is_stuck(target) and movers.adds_moves(target, spare, start, steps, stuck)
  require not movers.has_right(spare) and not stuck.has_right(spare)
  require stuck.has_pair(left, right) and parked.has_pair(left, spare)
  require every l: L, r: R {
    if l != left and r != spare { parked.has_pair(l, r) == stuck.has_pair(l, r) }
  }

  claim movers.adds_moves(target, spare, start, steps + [:move(left, right, spare)], parked)
  claim every l: L { parked.has_left(l) == stuck.has_left(l) }
  claim every r: R {
    parked.has_right(r) == (r == spare or (r != right and stuck.has_right(r)))
  }

  claim stuck.has_right(right) and right != spare

  prove every l: L { parked.has_left(l) == stuck.has_left(l) } by {
    prove if parked.right_of(l) is some(r) { parked.has_pair(l, r) }
    prove if stuck.right_of(l) is some(r) {
      stuck.has_pair(l, r) and parked.has_pair(l, if l == left { spare } else { r })
    }
  }

  prove every r: R {
    parked.has_right(r) == (r == spare or (r != right and stuck.has_right(r)))
  } by {
    prove if parked.left_of(r) is some(l) { parked.has_pair(l, r) }
    prove if stuck.left_of(r) is some(l) and r != right {
      stuck.has_pair(l, r) and parked.has_pair(l, r)
    }
  }
}

// The chain that parking starts goes right around the ring, since no stuck pair wants the spare.
proof fn unpark<L: Key + Copy + Owned, R: Key + Copy + Owned>(
  target: TwoWayMap<L, R>,
  spare: R,
  stuck: TwoWayMap<L, R>,
  parked: TwoWayMap<L, R>,
  waiting: TwoWayMap<L, R>,
  pair: (L, R),
) {
  spec left = pair.0
  spec right = pair.1

  require stuck.is_stuck(target) and not stuck.has_right(spare) and parked.has_pair(left, spare)
  require every l: L { parked.has_left(l) == stuck.has_left(l) }
  require every r: R {
    parked.has_right(r) == (r == spare or (r != right and stuck.has_right(r)))
  }

  require every l: L, r: R {
    if l != left and r != spare { parked.has_pair(l, r) == stuck.has_pair(l, r) }
  }

  require parked.has_passed_on(target, right, waiting, none)
  require every l: L, r: R {
    if waiting.has_pair(l, r) { target.has_left(l) }
  }

  claim waiting.is_stuck(target) and waiting.is_within(stuck)
  claim not waiting.has_left(left) and not waiting.has_right(spare)

  has_keys_of(parked, waiting)
  stuck_keys_are_wanted(waiting, target)

  prove if waiting.left_of(spare) is some(l) { waiting.has_pair(l, spare) }
  prove if waiting.right_of(left) is some(r) { waiting.has_pair(left, r) }
}

// Pairs that are stuck wait for as many right keys as they have, so they have no others.
proof fn stuck_keys_are_wanted<L: Key + Copy + Owned, R: Key + Copy + Owned>(
  waiting: TwoWayMap<L, R>,
  target: TwoWayMap<L, R>,
) {
  require waiting.is_stuck(target)
  require every l: L, r: R {
    if waiting.has_pair(l, r) { target.has_left(l) }
  }

  claim every l: L, r: R {
    if waiting.has_pair(l, r) { target.left_of(r) is some(next) and waiting.has_left(next) }
  }

  spec wanted = waiting.rights.keys().map(r => some(r))
  prove every l in waiting.lefts.keys() { wanted.has(target.wants(l)) } by {
    prove target.right_of(l) is some(r) and target.has_pair(l, r) and waiting.has_right(r)
  }

  pigeonhole(waiting.lefts.keys(), l => target.wants(l), wanted)
}

// The same as right_of, but its result isn't borrowed.
spec fn TwoWayMap.wants(self, left: L) -> R? { @right_of(left) }

proof fn has_keys_of<L: Key + Copy + Owned, R: Key + Copy + Owned>(
  whole: TwoWayMap<L, R>,
  part: TwoWayMap<L, R>,
) {
  require part.is_within(whole)
  claim every l: L {
    if part.has_left(l) { whole.has_left(l) }
  } by {
    prove part.right_of(l) is some(r) and part.has_pair(l, r)
  }

  claim every r: R {
    if part.has_right(r) { whole.has_right(r) }
  } by {
    prove part.left_of(r) is some(l) and part.has_pair(l, r)
  }
}

// A path among stuck pairs can only run into its own start, as no two want the same right key.
proof fn close_ring<L: Key + Copy + Owned, R: Key + Copy + Owned>(
  before: TwoWayMap<L, R>,
  target: TwoWayMap<L, R>,
  waiting: TwoWayMap<L, R>,
  path: [(L, R)],
) {
  require before.is_stuck(target) and before.all_move(target)
  require before.is_chain(target, path) and path.size > 0
  require every l: L, r: R {
    waiting.has_pair(l, r) == (before.has_pair(l, r) and not path.has((l, r)))
  }

  require if target.right_of(path[path.size - 1].0) is some(key) { not waiting.has_right(key) }
  claim before.is_ring(target, path) and waiting.is_stuck(target)

  last = path[path.size - 1]
  if target.right_of(last.0) is some(key) {
    prove before.has_pair(last.0, last.1) and target.has_pair(last.0, key) and before.has_right(key)
    if before.left_of(key) is some(holder) {
      prove before.has_pair(holder, key) and path.has((holder, key))
    }
  }

  prove every l: L, r: R {
    if target.has_pair(l, r) and waiting.has_left(l) { waiting.has_right(r) }
  } by {
    prove waiting.right_of(l) is some(own) and waiting.has_pair(l, own) and before.has_pair(l, own)
    if before.left_of(r) is some(holder) {
      if path.find((holder, r)) is some(at) {
        behind = path[if at > 0 { at - 1 } else { path.size - 1 }]
        prove target.has_pair(behind.0, r)
          and before.has_pair(behind.0, behind.1)
          and path.has(behind)
      }

      prove waiting.has_pair(holder, r)
    }
  }
}

// Whether `going` is the pairs that only this map has, and `coming` those that only the target has.
spec fn TwoWayMap.differs_by(
  self,
  target: TwoWayMap<L, R>,
  going: TwoWayMap<L, R>,
  coming: TwoWayMap<L, R>,
) -> Bool {
  every l: L, r: R {
    going.has_pair(l, r) == (@has_pair(l, r) and not target.has_pair(l, r))
      and coming.has_pair(l, r) == (target.has_pair(l, r) and not @has_pair(l, r))
  }
}

// A key of a pair that goes or comes is in no pair that stays.
proof fn widen_keys<L: Key + Copy + Owned, R: Key + Copy + Owned>(
  first: TwoWayMap<L, R>,
  target: TwoWayMap<L, R>,
  going: TwoWayMap<L, R>,
  coming: TwoWayMap<L, R>,
) {
  require first.differs_by(target, going, coming)
  claim every l: L {
    if going.has_left(l) or coming.has_left(l) {
      first.right_of(l) == going.right_of(l) and target.right_of(l) == coming.right_of(l)
    }
  } by {
    prove if first.right_of(l) is some(r) { first.has_pair(l, r) }
    prove if target.right_of(l) is some(r) { target.has_pair(l, r) }
    prove if going.right_of(l) is some(r) { going.has_pair(l, r) and first.has_pair(l, r) }
    prove if coming.right_of(l) is some(r) { coming.has_pair(l, r) and target.has_pair(l, r) }
  }

  claim every r: R {
    if going.has_right(r) or coming.has_right(r) or not first.has_right(r) {
      first.left_of(r) == going.left_of(r) and target.left_of(r) == coming.left_of(r)
    }
  } by {
    prove if first.left_of(r) is some(l) { first.has_pair(l, r) }
    prove if target.left_of(r) is some(l) { target.has_pair(l, r) }
    prove if going.left_of(r) is some(l) { going.has_pair(l, r) and first.has_pair(l, r) }
    prove if coming.left_of(r) is some(l) { coming.has_pair(l, r) and target.has_pair(l, r) }
  }
}

// The pairs that stay make no difference to the rings, or to a spare that none of them has.
proof fn widen_rings<L: Key + Copy + Owned, R: Key + Copy + Owned>(
  first: TwoWayMap<L, R>,
  target: TwoWayMap<L, R>,
  going: TwoWayMap<L, R>,
  coming: TwoWayMap<L, R>,
  spare: R?,
) {
  require first.differs_by(target, going, coming)
  claim first.can_use(target, spare)
    == (spare is some(key)
      and (going.has_right(key) or not first.has_right(key))
      and going.can_use(coming, spare))
  claim every ring: List<(L, R)> { first.is_ring(target, ring) == going.is_ring(coming, ring) }

  widen_keys(first, target, going, coming)
}

// Nor do they get in the way of a plan for the others.
proof fn widen_plan<L: Key + Copy + Owned, R: Key + Copy + Owned>(
  first: TwoWayMap<L, R>,
  target: TwoWayMap<L, R>,
  going: TwoWayMap<L, R>,
  coming: TwoWayMap<L, R>,
  spare: R?,
  offered: R?,
  steps: [Step<L, R>],
) {
  require first.differs_by(target, going, coming)
  require if offered is some(key) {
    spare == key and (going.has_right(key) or not first.has_right(key))
  }

  require going.accepts(steps) and going.follows_rules(coming, offered, steps)
  claim first.accepts(steps) and first.follows_rules(target, spare, steps)
  claim every l: L, r: R {
    first.has_after(steps, (l, r))
      == (going.has_after(steps, (l, r)) or (first.has_pair(l, r) and target.has_pair(l, r)))
  }

  if steps.last() is some(last) {
    done = steps[..steps.size - 1]
    widen_plan(first, target, going, coming, spare, offered, done)
    widen_step(first, target, going, coming, spare, offered, last)
  }
}

proof fn widen_step<L: Key + Copy + Owned, R: Key + Copy + Owned>(
  first: TwoWayMap<L, R>,
  target: TwoWayMap<L, R>,
  going: TwoWayMap<L, R>,
  coming: TwoWayMap<L, R>,
  spare: R?,
  offered: R?,
  step: Step<L, R>,
) {
  require first.differs_by(target, going, coming) and going.calls_for(coming, offered, step)
  require if offered is some(key) {
    spare == key and (going.has_right(key) or not first.has_right(key))
  }

  claim first.calls_for(target, spare, step) by { widen_keys(first, target, going, coming) }

  claim every l: L, r: R {
    if first.has_pair(l, r) and target.has_pair(l, r) {
      not step.takes_out((l, r)) and not step.is_blocked_by((l, r))
    }
  }
}
