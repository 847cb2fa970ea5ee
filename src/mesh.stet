// The laid hikes, in a form whose spots can still be merged.
import graph { UnionFind }
import ./geo { Leg, Point }
import ./layout
import ./spot { Spot }

// Each walk has the numbers of the spots that one hike passes. After a merge, `walks` and `links`
// may name a spot that has become part of another, until `renumber` is called.
pub type Mesh {
  pub readonly spots: List<Spot>,
  pub readonly walks: List<List<Int>>,
  pub readonly links: List<List<Int>>,
  merged: UnionFind = UnionFind.new(),
}

pub fn Mesh.new(take spots: List<Spot>, take walks: List<List<Int>>) -> Mesh {
  links = layout.neighbors(walks, spots.size)
  Mesh { spots, walks, links }
}

pub fn Mesh.point(self, spot: Int) -> Point { @spots[spot].point }

pub fn Mesh.leg(self, from: Int, to: Int) -> Leg { Leg { start: @point(from), end: @point(to) } }

// Returns the spot that this one has become part of, or else itself.
pub fn Mesh.current(edit self, spot: Int) -> Int { @merged.find(spot) }

// Makes one spot of several, at the first of `places` that suits all their samples. Returns false
// if none does, or if a hike would shrink to a point.
pub fn Mesh.merge(edit self, spots: [Int], places: [Point]) -> Bool {
  var group = List<Int>()
  for spot in spots { group.push_unique(@current(spot)) }
  if group.size < 2 { return false }

  combined = places.filter_map(place => @combine(group, place)).first() else return false
  if @walks.any(walk => walk.all(spot => group.has(@merged.find(spot)))) { return false }

  for spot in group { _ = @merged.union(group[0], spot) }
  kept = @current(group[0])
  @links[kept] = group.flat_map(spot => @links[spot])
  @spots[kept] = combined
  true
}

fn Mesh.combine(self, group: [Int], place: Point) -> Spot? {
  var combined = @spots[group[0]]
  for spot in group[1..] { combined = try combined.merge(@spots[spot], place) }
  combined
}

pub fn Mesh.renumber(edit self) {
  for edit walk in @walks {
    for edit spot in walk { spot = @merged.find(spot) }
    walk.dedup()
  }

  @links = layout.neighbors(@walks, @spots.size)
}

// Returns the spots that the trails lead to within this distance.
pub fn Mesh.reachable(edit self, from: Int, max_distance: F64) -> Set<Int> {
  var seen = Set<Int>(), open = Heap<(F64, Int)>()
  open.push((0.0, @current(from)), is_nearer)
  while open.pop(is_nearer) is some((distance, spot)) and distance <= max_distance {
    if seen.has(spot) { continue }
    seen.add(spot)
    for link in @links[spot] {
      next = @merged.find(link)
      open.push((distance + @point(spot).distance(@point(next)), next), is_nearer)
    }
  }

  seen
}

fn is_nearer(a: (F64, Int), b: (F64, Int)) -> Bool { a.0 < b.0 }
