// A one-to-one map that can be searched from either side, such as names and their codes.
//
// It holds pairs, written as (left, right) tuples, and no two of them share a left key or a right
// key. Lookups and removals take constant time on average, as do insertions (amortized).

pub module

import json { Json }

part batch, composition, plan, steps, proofs/plan, proofs/steps, proofs/twoway

// In these parts, a private function that relies on its caller names what it needs `is_ready`, and
// claims its result on that condition. With a `proved require` instead, an importer that says
// `must not panic` would have to repeat the callers' proofs for its own key types.

// The keys at the same position in the two sets are partners. So each key is stored once, and there
// is no second index that could disagree with the first. Their sizes are tied by a `where` and not
// a claim, since that lets an importer's release see that each index is in range.
pub type TwoWayMap<L: Key + Copy + Owned, R: Key + Copy + Owned> { lefts: Set<L>, rights: Set<R> }
  where lefts.size == rights.size

// Maps are equal if they have the same pairs, in any order. Comparing the fields wouldn't do, since
// two sets are equal however their keys are lined up.
TwoWayMap<L, R> is Equal {
  fn equals(self, other: Self) -> Bool {
    claim result == every l: L, r: R { @has_pair(l, r) == other.has_pair(l, r) }

    // Between maps of one size, it's enough to look in one direction.
    proof compare_sizes(self, other)
    proof compare_sizes(other, self)
    if @size() != other.size() { return false }
    for at in 0..@size() {
      if not other.has_pair(@lefts.key_at(at), @rights.key_at(at)) { return false }
    }

    true
  }
}

TwoWayMap<L: Key + Copy + Owned + Shown, R: Key + Copy + Owned + Shown> is Shown {
  fn text(self) -> Text { "TwoWayMap {@pairs()}" }
}

// Two different pairs that share a key. `wanted` is one that was asked for, and `blocker` is the
// one in its way.
pub data Collision<L: Owned, R: Owned> { wanted: (L, R), blocker: (L, R) }

// The failure of a call that would have given some key two partners. It has at least one collision.
pub data Refused<L: Owned, R: Owned> { collisions: List<Collision<L, R>> }

Collision<L: Shown + Owned, R: Shown + Owned> is Shown {
  fn text(self) -> Text { "{@wanted} collides with {@blocker}" }
}

Refused<L: Shown + Owned, R: Shown + Owned> is Shown {
  fn text(self) -> Text { @collisions.map(collision => "{collision}").join("; ") }
}

pub fn TwoWayMap.new() -> TwoWayMap<L, R> {
  claim result.size() == 0
  claim every l: L, r: R { not result.has_pair(l, r) }

  TwoWayMap { lefts: Set(), rights: Set() }
}

// Builds a map as one batch, so a refusal names all of the pairs that collide. A pair that's
// repeated counts once.
pub fn TwoWayMap.of_pairs(pairs: [(L, R)]) -> TwoWayMap<L, R> fails Refused<L, R> {
  claim if succeeds {
    every l: L, r: R { result.has_pair(l, r) == pairs.has((l, r)) }
  }

  claim if fails Refused { collisions } {
    not collisions.is_empty() and every each in collisions {
      collide(each.wanted, each.blocker) and pairs.has(each.wanted) and pairs.has(each.blocker)
    }
  }

  claim if fails Refused { collisions } {
    every a in pairs {
      every b in pairs {
        if collide(a, b) { is_named(collisions, a) }
      }
    }
  }

  claim if fails Refused { collisions } { names_each_once(collisions) }

  var map = TwoWayMap<L, R>.new()
  _ = map.apply(pairs.map(((left, right)) => Change<L, R>.reassign_left(left, right)))
  map
}

// Returns the number of pairs.
pub fn TwoWayMap.size(self) -> Size { @lefts.size }

pub fn TwoWayMap.is_empty(self) -> Bool {
  claim result == (@size() == 0)

  @lefts.is_empty()
}

// Returns the partner of a left key, or none if no pair has that key.
pub fn TwoWayMap.right_of(self, left: L) -> read R? {
  from self

  @rights.key_at(try @lefts.position(left))
}

// Returns the partner of a right key, or none if no pair has that key.
pub fn TwoWayMap.left_of(self, right: R) -> read L? {
  from self

  @lefts.key_at(try @rights.position(right))
}

pub fn TwoWayMap.has_left(self, left: L) -> Bool {
  claim result == (@right_of(left) is not none)

  @lefts.has(left)
}

pub fn TwoWayMap.has_right(self, right: R) -> Bool {
  claim result == (@left_of(right) is not none)

  @rights.has(right)
}

// Says whether the two keys are each other's partners.
pub fn TwoWayMap.has_pair(self, left: L, right: R) -> Bool {
  // The other claims are written with has_pair, so these two tie them to the lookups.
  claim result == (@right_of(left) == right)
  claim result == (@left_of(right) == left)

  @lefts.position(left) is some(at) and @rights.key_at(at) == right
}

// Returns a copy of the pairs. They're in the order that they were added, except that removing or
// displacing one moves the last pair into the gap.
pub fn TwoWayMap.pairs(self) -> List<(L, R)> {
  claim result.size == @size()
  claim every l: L, r: R { result.has((l, r)) == @has_pair(l, r) }
  claim result.all_distinct(pair => pair)
  claim every at in 0..@size() { result[at] == @pair_at(at) }

  List.filled_by(@size(), at => @pair_at(at))
}

// Visits the pairs in that same order without copying them, as in `for (l, r) in map.iter()`.
pub fn TwoWayMap.iter(self) -> Pairs<L, R> {
  claim result.remaining() == @pairs()

  Pairs { map: self, at: 0 }
}

pub type Pairs<L: Key + Copy + Owned, R: Key + Copy + Owned> { map: read TwoWayMap<L, R>, at: Size }
  claim @at <= @map.size()

// The pairs that the loop hasn't visited yet, for use in claims.
pub spec fn Pairs.remaining(self) -> [(L, R)] { @map.pairs()[@at..] }

pub Pairs<L, R> is Iterator {
  fn next(edit self) -> (read L, read R)? {
    claim if result is some((left, right)) {
      (old self).remaining() == [(left, right)] + @remaining()
    } else {
      (old self).remaining() == [] and @remaining() == []
    }

    // An importer's check sees from these two that a loop ends. It doesn't use the claim above.
    claim @map.size() == (old self).map.size()
    claim result is none or old @at < @at <= @map.size()

    if @at >= @map.size() { return none }
    @at += 1
    (@map.lefts.key_at(@at - 1), @map.rights.key_at(@at - 1))
  }
}

// Adds a pair, unless another pair has one of its keys. The refusal names first the pair that has
// its left key, and then the one that has its right key. If the map already has this very pair,
// the call succeeds and nothing changes.
pub fn TwoWayMap.insert_or_refuse(edit self, take left: L, take right: R) fails Refused<L, R> {
  spec before = old self

  claim succeeds
    == (before.has_pair(left, right) or not (before.has_left(left) or before.has_right(right)))
  claim if succeeds {
    every l: L, r: R {
      @has_pair(l, r) == (before.has_pair(l, r) or (l, r) == (left, right))
    }
  } else {
    identical(self, before)
  }

  claim if fails Refused { collisions } {
    every l: L, r: R {
      collisions.has(Collision { wanted: (left, right), blocker: (l, r) })
        == (before.has_pair(l, r) and (l == left or r == right))
    }
  }

  claim if fails Refused { collisions } { collisions.all(each => each.wanted == (left, right)) }
  claim if fails Refused { collisions } { names_each_once(collisions) }
  claim if fails Refused { collisions } {
    if before.has_left(left) { collisions[0].blocker.0 == left }
  }

  claim if succeeds {
    @pairs()
      == if before.has_pair(left, right) {
        before.pairs()
      } else {
        before.pairs() + [(left, right)]
      }
  }

  if @has_pair(left, right) { return }

  var collisions = List<Collision<L, R>>()
  for holder in [@lefts.position(left), @rights.position(right)] {
    if holder is some(at) {
      collisions.push(Collision { wanted: (left, right), blocker: @pair_at(at) })
    }
  }

  if not collisions.is_empty() { fail Refused { collisions } }
  @push(left, right)
}

// Adds a pair, and returns the pairs that it pushed out: first the one that had its left key, and
// then the one that had its right key. If the map already has this very pair, nothing changes.
pub fn TwoWayMap.insert_or_displace(edit self, take left: L, take right: R) -> List<(L, R)> {
  claim @has_pair(left, right)
  claim every l: L, r: R {
    if l != left and r != right { @has_pair(l, r) == (old self).has_pair(l, r) }
  }

  // No pair is lost without being handed back.
  claim result.size <= 2 and result.all_distinct(pair => pair)
  claim @size() + result.size == (old self).size() + Int(not (old self).has_pair(left, right))
  claim every l: L, r: R {
    result.has((l, r)) == ((old self).has_pair(l, r) and not @has_pair(l, r))
  }

  claim if (old self).has_pair(left, right) {
    identical(self, old self)
  } else {
    @pairs() == without_each((old self).pairs(), result) + [(left, right)]
  }

  claim if result.size == 2 { result[0].0 == left }

  var displaced = List<(L, R)>()
  if @has_pair(left, right) { return displaced }
  if @lefts.position(left) is some(at) { displaced.push(@remove_at(at)) }
  if @rights.position(right) is some(at) { displaced.push(@remove_at(at)) }
  @push(left, right)
  displaced
}

// Removes the pair that has this left key. Returns the key's partner, or none if it had none.
pub fn TwoWayMap.remove_left(edit self, left: L) -> R? {
  claim result == (old self).right_of(left)
  claim every l: L, r: R { @has_pair(l, r) == ((old self).has_pair(l, r) and l != left) }
  claim @pairs()
    == if result is some(right) {
      without_pair((old self).pairs(), (left, right))
    } else {
      (old self).pairs()
    }

  @remove_at(try @lefts.position(left)).1
}

// Removes the pair that has this right key. Returns the key's partner, or none if it had none.
pub fn TwoWayMap.remove_right(edit self, right: R) -> L? {
  claim result == (old self).left_of(right)
  claim every l: L, r: R {
    @has_pair(l, r) == ((old self).has_pair(l, r) and r != right)
  }

  claim @pairs()
    == if result is some(left) {
      without_pair((old self).pairs(), (left, right))
    } else {
      (old self).pairs()
    }

  @remove_at(try @rights.position(right)).0
}

// Returns the map with its sides exchanged. That takes constant time if the original isn't used
// afterward. Otherwise it's copied, and the two are independent.
pub fn TwoWayMap.inverse(take self) -> TwoWayMap<R, L> {
  claim result.size() == @size()
  claim every l: L, r: R { result.has_pair(r, l) == @has_pair(l, r) }
  claim result.pairs() == @pairs().map(pair => (pair.1, pair.0))

  TwoWayMap { lefts: take @rights, rights: take @lefts }
}

fn TwoWayMap.pair_at(self, at: Int) -> (L, R) {
  require 0 <= at < @lefts.size

  (@lefts.key_at(at), @rights.key_at(at))
}

// Adds a pair that collides with none, though it may be there already. Nothing is displaced, so no
// pair is lost by ignoring the result, as the callers' own claims show.
//
// `push` would skip some lookups, but an importer that says `must not panic` has to prove its
// condition again at each call, for its own key types, and is rejected if that fails.
inline fn TwoWayMap.insert_known_to_fit(edit self, take left: L, take right: R) {
  _ = @insert_or_displace(left, right)
}

// Adds a pair whose keys are both free. Only the insertions and `compose` call this, since
// importers can repeat the proof for those. Before you add a caller, see `insert_known_to_fit`.
fn TwoWayMap.push(edit self, take left: L, take right: R) {
  proved require not @lefts.has(left) and not @rights.has(right)
  claim @size() == (old self).size() + 1
  claim @pairs() == (old self).pairs() + [(left, right)]
  claim every l: L, r: R {
    @has_pair(l, r) == ((old self).has_pair(l, r) or (l, r) == (left, right))
  }

  @lefts.put(left)
  @rights.put(right)
}

// Both sets move their last key into the gap, so that pair stays together.
fn TwoWayMap.remove_at(edit self, at: Int) -> (L, R) {
  require 0 <= at < @lefts.size
  claim result == (old self).pair_at(at)
  claim @size() == (old self).size() - 1
  claim @pairs() == without_pair((old self).pairs(), result)
  claim every l: L, r: R {
    @has_pair(l, r) == ((old self).has_pair(l, r) and (l, r) != result)
  }

  pair = @pair_at(at)
  @lefts.swap_remove(pair.0)
  @rights.swap_remove(pair.1)
  pair
}

// How a list of pairs changes when one leaves: the last moves into its place.
pub spec fn without_pair<T: Exact + Equal>(pairs: [T], pair: T) -> [T] {
  if pairs.find(pair) is some(at) { pairs.swap_removed(at) } else { pairs }
}

pub spec fn without_each<T: Exact + Equal>(pairs: [T], leaving: [T]) -> [T] {
  last = leaving.last() else return pairs
  without_pair(without_each(pairs, leaving[..leaving.size - 1]), last)
}
