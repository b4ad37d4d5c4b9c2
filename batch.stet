part of twoway

// One change in a batch. The first value is the key that it's about, and that key's pair leaves
// the map, if it has one. A reassignment then pairs the key with the second value.
pub type Change<L: Owned, R: Owned> =
  | reassign_left(L, R)
  | reassign_right(R, L)
  | remove_left(L)
  | remove_right(R)

// Makes all of the changes at once, and returns the pairs that the map no longer has.
//
// Only the final state has to be one-to-one, so keys can trade partners. If it wouldn't be, nothing
// changes, and the refusal names every pair in it that shares a key with another. The work depends
// on the size of the batch, and not of the map.
pub fn TwoWayMap.apply(edit self, changes: [Change<L, R>]) -> List<(L, R)> fails Refused<L, R> {
  spec before = old self

  claim if succeeds {
    every l: L, r: R { @has_pair(l, r) == before.ends_with(changes, (l, r)) }
  } else {
    identical(self, before)
  }

  claim if succeeds {
    every l: L, r: R {
      result.has((l, r)) == (before.has_pair(l, r) and not @has_pair(l, r))
    }
  }

  claim if succeeds { result.all_distinct(pair => pair) }

  // A batch is only refused for a real collision in its final state.
  claim if fails Refused { collisions } {
    not collisions.is_empty() and every each in collisions {
      collide(each.wanted, each.blocker)
        and is_requested(changes, each.wanted)
        and before.ends_with(changes, each.blocker)
    }
  }

  claim if fails Refused { collisions } {
    every a: (L, R), b: (L, R) {
      if before.ends_with(changes, a) and before.ends_with(changes, b) and collide(a, b) {
        is_named(collisions, a)
      }
    }
  }

  // No collision is named twice, and a pair that the map already has is never the one at fault.
  claim if fails Refused { collisions } {
    names_each_once(collisions)
      and every each in collisions { not before.has_pair(each.wanted.0, each.wanted.1) }
  }

  (wanted, leaving) = @judge(changes)
  @exchange(wanted, leaving)
  leaving.into_list()
}

// Returns the pairs that a batch asks for and those that it takes out, or else refuses it.
fn TwoWayMap.judge(self, changes: [Change<L, R>]) -> (Set<(L, R)>, Set<(L, R)>)
    fails Refused<L, R> {
  wanted = requested_pairs(changes)
  leaving = @leaving_pairs(changes, wanted)
  collisions = @find_collisions(wanted, leaving)
  if not collisions.is_empty() { fail Refused { collisions } }
  (wanted, leaving)
}

fn requested_pairs<L: Key + Copy + Owned, R: Key + Copy + Owned>(
  changes: [Change<L, R>],
) -> Set<(L, R)> {
  claim every pair: (L, R) { result.has(pair) == is_requested(changes, pair) }

  var wanted = Set<(L, R)>()
  for at, change in changes {
    invariant every pair: (L, R) { wanted.has(pair) == is_requested(changes[..at], pair) }

    match change {
      :reassign_left(left, right) | :reassign_right(right, left) => wanted.put((left, right))
      :remove_left(_) | :remove_right(_) => {}
    }
  }

  wanted
}

// Returns the pairs whose keys the changes are about, apart from those that are asked for again.
fn TwoWayMap.leaving_pairs(self, changes: [Change<L, R>], wanted: Set<(L, R)>) -> Set<(L, R)> {
  claim every pair: (L, R) {
    result.has(pair)
      == (@has_pair(pair.0, pair.1) and is_released(changes, pair) and not wanted.has(pair))
  }

  var leaving = Set<(L, R)>()
  for done, change in changes {
    // The claim holds of the changes so far, since `wanted` already covers the whole batch.
    invariant every pair: (L, R) {
      leaving.has(pair)
        == (@has_pair(pair.0, pair.1)
          and is_released(changes[..done], pair)
          and not wanted.has(pair))
    }

    position = match change {
      :reassign_left(left, _) | :remove_left(left) => @lefts.position(left)
      :reassign_right(right, _) | :remove_right(right) => @rights.position(right)
    }

    pair = @pair_at(position else continue)
    if not wanted.has(pair) { leaving.put(pair) }
  }

  leaving
}

// Each key is held by the pair that has it now, if that one stays, or else by the first that wants
// it. Any other pair that wants it collides with the holder. So a thousand pairs that want one key
// give 999 collisions, and not one for every two of them.
fn TwoWayMap.find_collisions(
  self,
  wanted: Set<(L, R)>,
  leaving: Set<(L, R)>,
) -> List<Collision<L, R>> {
  proved require every pair in leaving { not wanted.has(pair) }
  claim names_each_once(result)
  claim every each in result { not @has_pair(each.wanted.0, each.wanted.1) }
  claim every each in result {
    collide(each.wanted, each.blocker)
      and wanted.has(each.wanted)
      and @would_have(wanted, leaving, each.blocker)
  }

  claim every a: (L, R), b: (L, R) {
    if @would_have(wanted, leaving, a) and @would_have(wanted, leaving, b) and collide(a, b) {
      is_named(result, a)
    }
  }

  var right_of = Map<L, R>(), left_of = Map<R, L>(), collisions = List<Collision<L, R>>()
  for pair in wanted {
    invariant every l, r in right_of { @would_have(wanted, leaving, (l, r)) }
    invariant every r, l in left_of { @would_have(wanted, leaving, (l, r)) }
    invariant every l, r in right_of {
      @staying_right(l, leaving) is none or @staying_right(l, leaving) == r
    }

    invariant every r, l in left_of {
      @staying_left(r, leaving) is none or @staying_left(r, leaving) == l
    }

    invariant every each in collisions {
      collide(each.wanted, each.blocker)
        and wanted.has(each.wanted)
        and @would_have(wanted, leaving, each.blocker)
    }

    invariant names_each_once(collisions)
    invariant every each in collisions {
      not _rest.has(each.wanted) and not @has_pair(each.wanted.0, each.wanted.1)
    }

    invariant every p in wanted {
      _rest.has(p)
        or (right_of.get(p.0) is some(r)
          and (r == p.1 or collisions.has(Collision { wanted: p, blocker: (p.0, r) })))
    }

    invariant every p in wanted {
      _rest.has(p)
        or (left_of.get(p.1) is some(l)
          and (l == p.0 or collisions.has(Collision { wanted: p, blocker: (l, p.1) })))
    }

    (left, right) = pair
    held_right = right_of.get_or_insert(left, @staying_right(left, leaving) else right)
    if held_right != right {
      collisions.push(Collision { wanted: pair, blocker: (left, held_right) })
    }

    held_left = left_of.get_or_insert(right, @staying_left(right, leaving) else left)
    if held_left != left {
      collisions.push(Collision { wanted: pair, blocker: (held_left, right) })
    }
  }

  collisions
}

// Returns a left key's partner, unless their pair is leaving.
fn TwoWayMap.staying_right(self, left: L, leaving: Set<(L, R)>) -> R? {
  pair = @pair_at(try @lefts.position(left))
  if leaving.has(pair) { none } else { pair.1 }
}

fn TwoWayMap.staying_left(self, right: R, leaving: Set<(L, R)>) -> L? {
  pair = @pair_at(try @rights.position(right))
  if leaving.has(pair) { none } else { pair.0 }
}

fn TwoWayMap.exchange(edit self, wanted: Set<(L, R)>, leaving: Set<(L, R)>) {
  spec before = old self

  proved require every pair in leaving { @has_pair(pair.0, pair.1) }
  proved require every a: (L, R), b: (L, R) {
    not (@would_have(wanted, leaving, a) and @would_have(wanted, leaving, b) and collide(a, b))
  }

  claim every l: L, r: R {
    @has_pair(l, r) == before.would_have(wanted, leaving, (l, r))
  }

  for pair in leaving {
    invariant every l: L, r: R {
      @has_pair(l, r) == (before.has_pair(l, r) and (_rest.has((l, r)) or not leaving.has((l, r))))
    }

    _ = @remove_left(pair.0)
  }

  for (left, right) in wanted {
    invariant every l: L, r: R {
      @has_pair(l, r)
        == ((before.has_pair(l, r) and not leaving.has((l, r)))
          or (wanted.has((l, r)) and not _rest.has((l, r))))
    }

    // This displaces nothing, since a pair that had either key would collide with this one, and
    // both are in the final state.
    prove before.would_have(wanted, leaving, (left, right))
    prove if @right_of(left) is some(r) { before.would_have(wanted, leaving, (left, r)) }
    prove if @left_of(right) is some(l) { before.would_have(wanted, leaving, (l, right)) }
    @insert_known_to_fit(left, right)
  }
}

// The claims above are written in terms of these definitions, which are never compiled.

// Whether a pair is in the batch's final state.
pub spec fn TwoWayMap.ends_with(self, changes: [Change<L, R>], pair: (L, R)) -> Bool {
  is_requested(changes, pair) or (@has_pair(pair.0, pair.1) and not is_released(changes, pair))
}

pub spec fn is_requested<L: Key + Copy + Owned, R: Key + Copy + Owned>(
  changes: [Change<L, R>],
  pair: (L, R),
) -> Bool {
  changes.has(:reassign_left(pair.0, pair.1)) or changes.has(:reassign_right(pair.1, pair.0))
}

// Whether some change is about one of the pair's keys.
pub spec fn is_released<L: Key + Copy + Owned, R: Key + Copy + Owned>(
  changes: [Change<L, R>],
  pair: (L, R),
) -> Bool {
  any change in changes {
    match change {
      :reassign_left(left, _) | :remove_left(left) => left == pair.0
      :reassign_right(right, _) | :remove_right(right) => right == pair.1
    }
  }
}

pub spec fn collide<L: Key, R: Key>(a: (L, R), b: (L, R)) -> Bool {
  a != b and (a.0 == b.0 or a.1 == b.1)
}

pub spec fn is_named<L: Key + Owned, R: Key + Owned>(
  collisions: [Collision<L, R>],
  pair: (L, R),
) -> Bool {
  any each in collisions { each.wanted == pair or each.blocker == pair }
}

// Whether each wanted pair has at most one collision for its left key, and one for its right.
pub spec fn names_each_once<L: Key + Owned, R: Key + Owned>(collisions: [Collision<L, R>]) -> Bool {
  collisions.all_distinct(each => (each.wanted, each.wanted.0 == each.blocker.0))
}

spec fn TwoWayMap.would_have(
  self,
  wanted: Set<(L, R)>,
  leaving: Set<(L, R)>,
  pair: (L, R),
) -> Bool {
  wanted.has(pair) or (@has_pair(pair.0, pair.1) and not leaving.has(pair))
}
