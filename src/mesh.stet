// The laid hikes, in a form whose spots can still be merged.
import ./geo { Leg, Point }
import ./layout
import ./order
import ./room { Room }
import ./spot { Limits, Sample, Spot }

// Each walk has the numbers of the spots that one hike passes. After a merge, `walks` and `links`
// may name a spot that has become part of another, until `renumber` is called.
pub type Mesh {
  pub readonly limits: Limits,
  pub readonly room: Room,
  pub readonly spots: List<Spot>,
  pub readonly walks: List<List<Int>>,
  pub readonly links: List<List<Int>>,
  // The samples that each hike was laid from.
  pub readonly sampled: ProofOnly<List<List<Sample>>>,
  // For each spot, the earlier one that it was merged into, or else itself.
  merged_into: List<Size>,
}
  // However spots are merged, each walk keeps its whole hike in order, within the same limits.
  claim @walks.size == @sampled.size
  claim every i, walk in @walks { order.carries(@spots, walk, @sampled[i]) }
  claim every spot in @spots { identical(spot.limits, @limits) }
  // No hike shrinks to a point.
  claim every walk in @walks { walk.size >= 2 and is_spread(@merged_into, walk) }
  claim @merged_into.size == @spots.size
  claim every spot, into in @merged_into {
    into <= spot and @spots[into].holds_all(@spots[spot].samples)
  }

// Returns the spot that this one has become part of, after any number of merges.
spec fn root(merged_into: [Size], spot: Int) -> Int {
  decreases spot

  if 0 <= spot < merged_into.size and merged_into[spot] < spot {
    root(merged_into, merged_into[spot])
  } else {
    spot
  }
}

spec fn is_spread(merged_into: [Size], walk: [Int]) -> Bool {
  any spot in walk { root(merged_into, spot) != root(merged_into, walk[0]) }
}

pub fn Mesh.new(
  limits: Limits,
  room: Room,
  take spots: List<Spot>,
  take walks: List<List<Int>>,
  sampled: ProofOnly<List<List<Sample>>>,
) -> Mesh {
  proved require walks.size == sampled.size
  proved require every i, walk in walks { order.carries(spots, walk, sampled[i]) }
  proved require every walk in walks { walk.size >= 2 and walk[0] != walk[1] }
  proved require every spot in spots { identical(spot.limits, limits) }
  claim identical(result.limits, limits) and identical(result.sampled, sampled)

  links = layout.neighbors(walks, spots.size)
  merged_into: List<Size> = List.filled_by(spots.size, spot => spot)
  Mesh { limits, room, spots, walks, links, sampled, merged_into }
}

pub fn Mesh.point(self, spot: Int) -> Point { @spots[spot].point }

pub fn Mesh.leg(self, from: Int, to: Int) -> Leg { Leg { start: @point(from), end: @point(to) } }

// Returns the spot that this one has become part of, or else itself.
pub fn Mesh.current(self, spot: Int) -> Int {
  claim result == root(@merged_into, spot)
  claim 0 <= result <= spot < @spots.size and @merged_into[result] == result
  claim @spots[result].holds_all(@spots[spot].samples)

  var found = spot
  while @merged_into[found] != found { found = @merged_into[found] }

  found
}

// Makes one spot of several, at the first of `places` that suits all their samples. Returns false
// if none does, or if a hike would shrink to a point.
pub fn Mesh.merge(edit self, spots: [Int], places: [Point]) -> Bool {
  claim identical(@limits, old @limits) and identical(@sampled, old @sampled)

  var group = List<Int>()
  for spot in spots {
    invariant every member in group { 0 <= member < @spots.size and @merged_into[member] == member }

    group.push_unique(@current(spot))
  }

  if group.size < 2 { return false }

  combined = @combine_at_first(group, places) else return false
  if @walks.any(walk => walk.all(spot => group.has(@current(spot)))) { return false }

  kept = group.min() else panic("the group has two spots")
  @links[kept] = group.flat_map(spot => @links[spot])
  @spots[kept] = combined
  for done, spot in group {
    invariant every i, into in @merged_into {
      into == if group[..done].has(i) { kept } else { (old @merged_into)[i] }
    }

    @merged_into[spot] = kept
  }

  prove every i, walk in @walks { order.carries(@spots, walk, @sampled[i]) } by {
    order.growing(old @spots, @spots, walk, @sampled[i])
  }

  prove every walk in @walks { is_spread(@merged_into, walk) } by {
    prove every spot in walk {
      root(@merged_into, spot)
        == if group.has(root(old @merged_into, spot)) { kept } else { root(old @merged_into, spot) }
    } by {
      redirecting(old @merged_into, @merged_into, group, kept, spot)
    }
  }

  true
}

proof fn redirecting(before: [Size], after: [Size], group: [Int], kept: Int, spot: Int) {
  require group.has(kept), after.size == before.size
  require every member in group {
    0 <= kept <= member < before.size and before[member] == member
  }

  require every i, into in after {
    into == if group.has(i) { kept } else { before[i] }
  }

  decreases spot
  claim root(after, spot) == if group.has(root(before, spot)) { kept } else { root(before, spot) }

  if 0 <= spot < before.size and before[spot] < spot {
    redirecting(before, after, group, kept, before[spot])
  }
}

fn Mesh.combine_at_first(self, group: [Int], places: [Point]) -> Spot? {
  claim if result is some(combined) { @is_union(combined, group) }

  for place in places {
    if @combine(group, place) is some(combined) { return combined }
  }

  none
}

fn Mesh.combine(self, group: [Int], place: Point) -> Spot? {
  claim if result is some(combined) { @is_union(combined, group) }

  var combined = @spots[group[0]]
  for i in 1..group.size {
    combined = try combined.merge(@spots[group[i]], place, @room)
  }

  combined
}

spec fn Mesh.is_union(self, combined: Spot, group: [Int]) -> Bool {
  identical(combined.limits, @limits) and every spot in group {
    0 <= spot < @spots.size and combined.holds_all(@spots[spot].samples)
  }
}

pub fn Mesh.renumber(edit self) {
  claim identical(@limits, old @limits) and identical(@sampled, old @sampled)

  var walks = List<List<Int>>()
  for hike in 0..@walks.size {
    invariant walks.size == hike

    walks.push(@renumbered(hike))
  }

  @links = layout.neighbors(walks, @spots.size)
  @walks = walks
}

fn Mesh.renumbered(self, hike: Int) -> List<Int> {
  require 0 <= hike < @walks.size
  claim order.carries(@spots, result, @sampled[hike])
  claim result.size >= 2 and is_spread(@merged_into, result)

  var walk = @walks[hike].map(spot => @current(spot))
  proof order.replacing(@spots, @walks[hike], @spots, walk, @sampled[hike])
  proof order.deduping(@spots, walk, @sampled[hike])
  prove every spot in walk { root(@merged_into, spot) == spot }
  prove any spot in walk { spot != walk[0] }
  walk.dedup()
  walk
}

// Returns the spots on the shortest way to a wanted one, if the trails lead there within this
// distance. The way is given backward.
pub fn Mesh.way_to(self, from: Int, max_distance: F64, is_wanted: fn(Int) -> Bool) -> List<Int>? {
  var came_from = Map<Int, Int?>(), open = Heap<Arrival>()
  open.push(Arrival { spot: @current(from), previous: none, distance: 0.0 }, is_nearer)
  while open.pop(is_nearer) is some(Arrival { spot, previous, distance })
      and distance <= max_distance {
    if came_from.has(spot) { continue }
    came_from[spot] = previous
    if is_wanted(spot) {
      var way: List<Int> = [spot]
      while came_from[way[way.size - 1]] is some(before) { way.push(before) }
      return way
    }

    for link in @links[spot] {
      next = @current(link)
      farther = distance + @point(spot).distance(@point(next))
      open.push(Arrival { spot: next, previous: spot, distance: farther }, is_nearer)
    }
  }

  none
}

data Arrival { spot: Int, previous: Int?, distance: F64 }

fn is_nearer(a: Arrival, b: Arrival) -> Bool { a.distance < b.distance }
