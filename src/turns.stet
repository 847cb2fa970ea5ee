// Keeps lines at a height in between from linking a bridge to the path below. These are steps 3 and
// 4 of the rule that overpasses.stet describes.
import graph { UnionFind }
import ./forks
import ./geo { Decimals, Point }
import ./grid { Grid }
import ./journal { Visit }
import ./layer { Layer, Mark }
import ./mesh { Mesh }
import ./overpasses { Overpass }
import ./spot { Limits }
import ./tracks { Track }

// A line has bent back once it has gone this many times as far as it has got.
const bent_detour = 1.5

// A mark that a hike's sample has to keep to.
pub data Side { hike: Int, sample: Int, mark: Mark }

// The visits `first..end` of a hike, which are one of its approaches to an overpass.
data Approach { hike: Int, first: Int, end: Int }

// A visit, as it's seen from one overpass. `layer` has only the marks for that, and `distance` is
// from there to the spot.
data Sighting { hike: Int, sample: Int, point: Point, layer: Layer, spot: Int, distance: F64 }

// The points of two samples at one spot. The lowest `rank` is the best encounter.
data Encounter { own: Point, other: Point, rank: (Bool, F64) }

// The surroundings of one overpass. `sightings_at` has the sightings at each spot in the outer
// radius, and `layers_at` stands for all their layers.
type Scene {
  limits: Limits,
  tracks: read List<Track>,
  overpass: Overpass,
  approaches: List<List<Sighting>> = [],
  sightings_at: Map<Int, List<Sighting>> = Map(),
  layers_at: Map<Int, Layer> = Map(),
}

// Whether a junction of these two spots would offer a turn, because the trail through one of them
// has just met the other's opposite side. Steps that really climb from the one side to the other
// are on different ground at each end, so they may join both.
pub fn would_link_sides(mesh: Mesh, a: Int, b: Int) -> Bool {
  [(a, b), (b, a)].any(((spot, other)) => {
    way = mesh.way_to(spot, mesh.limits.tolerance, near => {
      mesh.spots[near].layer.is_across(mesh.spots[other].layer)
        and not mesh.spots[near].is_on_other_ground(mesh.spots[spot])
    })

    way is not none
  })
}

// A line that comes within the inner radius may not link the two sides within the outer one.
fn inner_radius(limits: Limits) -> F64 { limits.tolerance + 0.01 }

fn outer_radius(limits: Limits) -> F64 { 2.0 * limits.tolerance + 0.01 }

// Returns the sides that samples have yet to take. If there are none, the mesh has no false turn,
// as it is or when it's rounded. `visits` has those of each track, in order.
//
// A strand is an approach to an overpass, or a part of one between two real climbs. Strands that
// share a spot form a group, and no group may have marks from both sides.
pub fn find_sides(
  mesh: Mesh,
  laid: List<Track>,
  visits: [List<Visit>],
  overpasses: [Overpass],
  decimals: Decimals?,
) -> List<Side> {
  if overpasses.is_empty() { return [] }

  written = mesh.spots.map(spot => spot.point.rounded(decimals))
  var sides = List<Side>()
  for place, approaches in find_approaches(laid, visits, overpasses, mesh.limits) {
    overpass = overpasses[place]
    var scene = Scene { limits: mesh.limits, tracks: laid, overpass }
    for Approach { hike, first, end } in approaches {
      scene.add(visits[hike][first..end].map(visit => {
        spot = mesh.current(visit.spot)
        Sighting {
          hike,
          sample: visit.sample,
          point: laid[hike].samples[visit.sample].point,
          layer: laid[hike].bundle(visit.sample).layer_for(place),
          spot,
          distance: min(overpass.distance(mesh.point(spot)), overpass.distance(written[spot])),
        }
      }))
    }

    sides.append(scene.sides())
  }

  sides
}

// Returns the approaches to each overpass. They have every sample that could move into the outer
// radius.
fn find_approaches(
  laid: [Track],
  visits: [List<Visit>],
  overpasses: [Overpass],
  limits: Limits,
) -> List<List<Approach>> {
  reach = outer_radius(limits) + limits.tolerance
  widest = overpasses.map(overpass => overpass.width()).max() else panic("there's an overpass")
  var places = Grid.new<Int>(reach + widest), found = List.filled(overpasses.size, List<Approach>())
  for place, overpass in overpasses { places.add(overpass.corner(), place) }
  for hike, track in laid {
    for i, visit in visits[hike] {
      point = track.samples[visit.sample].point
      places.each_near(point, place => {
        if overpasses[place].distance(point) > reach { return }
        if edit found[place].last() is some(approach)
            and approach.hike == hike
            and approach.end == i {
          approach.end += 1
        } else {
          found[place].push(Approach { hike, first: i, end: i + 1 })
        }
      })
    }
  }

  found
}

fn Scene.add(edit self, take sightings: List<Sighting>) {
  for sighting in sightings {
    if sighting.distance <= outer_radius(@limits) {
      @sightings_at.get_or_insert(sighting.spot, []).push(sighting)
      @layers_at.get_or_insert(sighting.spot, sighting.layer).join(sighting.layer)
    }
  }

  @approaches.push(sightings)
}

fn Scene.sides(self) -> List<Side> {
  near = @approaches.filter(sightings => {
    sightings.any(
      sighting => sighting.distance <= inner_radius(@limits) or not sighting.layer.marks.is_empty()
    )
  })

  // It's slow to tell which approaches climb, and mostly it makes no difference.
  if not near.any(is_on_both_sides) and @part(near).is_empty() { return [] }

  // A line of the crossing keeps to its side all along, unless it climbs to the other itself.
  is_climb = near.map(sightings => @climbs_between(sightings))
  links = @climbing_links(near, is_climb)
  var strands = List<List<Sighting>>()
  for i, sightings in near {
    is_whole = not is_climb[i] and not layer_of(sightings).marks.is_empty()
    if is_whole { strands.push(sightings) } else { strands.append(split(sightings, links)) }
  }

  @part(strands)
}

// Groups the strands that meet, starting with those that share most, but never across the overpass.
// Returns the sides for the groups that had to be parted.
fn Scene.part(self, strands: [List<Sighting>]) -> List<Side> {
  var groups = UnionFind.new(), layers = strands.map(layer_of), parted = List<Int>()
  for (a, b) in @meetings(strands) {
    (ours, theirs) = (groups.find(a), groups.find(b))
    if ours == theirs { continue }
    if layers[ours].is_across(layers[theirs]) {
      parted.extend([a, b])
    } else {
      var joined = copy layers[ours]
      joined.join(layers[theirs])
      _ = groups.union(a, b)
      layers[groups.find(a)] = joined
    }
  }

  var sides = List<Side>()
  parted_groups = Set.of(parted.map(strand => groups.find(strand)))
  for number, sightings in strands {
    group = groups.find(number)
    if not parted_groups.has(group) { continue }
    for sighting in sightings {
      if min(sighting.distance, @overpass.distance(sighting.point)) > outer_radius(@limits) {
        continue
      }

      for mark in layers[group].marks {
        if not sighting.layer.has(mark) {
          sides.push(Side { hike: sighting.hike, sample: sighting.sample, mark })
        }
      }
    }
  }

  sides
}

// Pairs the first strand at each spot with the others there, and puts the commonest pairs first.
fn Scene.meetings(self, strands: [List<Sighting>]) -> List<(Int, Int)> {
  var firsts = Map<Int, Int>(), counts = Map<(Int, Int), Int>()
  for number, sightings in strands {
    for sighting in sightings {
      if sighting.distance > outer_radius(@limits) { continue }
      first = firsts.get_or_insert(sighting.spot, number)
      if first != number { counts.increment((first, number)) }
    }
  }

  counts.entry_list().sorted_by(entry => -entry.value).map(entry => entry.key)
}

// Returns the links by which hikes really climb from one side to the other. That leaves out the
// links along a side, where the marks stay the same.
fn Scene.climbing_links(self, approaches: [List<Sighting>], is_climb: [Bool]) -> Set<(Int, Int)> {
  var links = Set<(Int, Int)>()
  for number, sightings in approaches {
    if not is_climb[number] { continue }
    for i in 1..sightings.size {
      (from, to) = (sightings[i - 1].spot, sightings[i].spot)
      marks = @marks_at(from)
      is_along_side = not marks.is_empty() and marks == @marks_at(to)
      if from != to and not is_along_side { links.extend([(from, to), (to, from)]) }
    }
  }

  links
}

fn Scene.marks_at(self, spot: Int) -> Set<Mark> {
  if @layers_at.get(spot) is some(here) { Set.of(here.marks) } else { Set() }
}

// Whether the hike really goes from one side to the other, as on steps or round a spiral.
fn Scene.climbs_between(self, sightings: [Sighting]) -> Bool {
  if is_on_both_sides(sightings) { return true }

  own = layer_of(sightings)
  if own.high - own.low <= layer.millimeters(@limits.height_gap) { return false }
  if own.marks.is_empty() { @is_steps(sightings) } else { @bends_to_other_side(sightings) }
}

// A line of the crossing that only goes on along a slope has to stay apart from the other.
fn Scene.bends_to_other_side(self, sightings: [Sighting]) -> Bool {
  sightings.any(top => sightings.any(foot => {
    top.point.height - foot.point.height > @limits.height_gap
      and @tracks[top.hike].walked(top.sample, foot.sample)
        > bent_detour * top.point.distance(foot.point)
      and @layers_at.get(top.spot) is some(upper)
      and @layers_at.get(foot.spot) is some(lower)
      and upper.passes_over(lower)
  }))
}

// Between meeting the two sides, steps climb more than the gap, and leave no more than the gap
// unclimbed. So a line that only follows their slope doesn't count.
fn Scene.is_steps(self, sightings: [Sighting]) -> Bool {
  met = @nearest_encounters(sightings)
  met.any((upper, top) => met.any((lower, foot) => {
    climb = top.own.height - foot.own.height
    unclimbed = top.other.height - foot.other.height - climb
    upper.is_above(lower) and climb > @limits.height_gap and unclimbed <= @limits.height_gap
  }))
}

// For each mark at the spots of these sightings, returns where they come nearest to a sample with
// it. Encounters within the inner radius come first.
fn Scene.nearest_encounters(self, sightings: [Sighting]) -> Map<Mark, Encounter> {
  var met = Map<Mark, Encounter>()
  for sighting in sightings {
    others = @sightings_at.get(sighting.spot) else continue
    is_far = sighting.distance > inner_radius(@limits)
    for other in others {
      rank = (is_far, forks.separation(sighting.point, other.point))
      for mark in other.layer.marks {
        if met.get(mark) is some(best) and best.rank <= rank { continue }
        met[mark] = Encounter { own: sighting.point, other: other.point, rank }
      }
    }
  }

  met
}

// Cuts an approach into strands at these links.
fn split(sightings: [Sighting], links: Set<(Int, Int)>) -> List<List<Sighting>> {
  var strands = List<List<Sighting>>()
  for i, sighting in sightings {
    if i == 0 or links.has((sightings[i - 1].spot, sighting.spot)) { strands.push([]) }
    strands[strands.size - 1].push(sighting)
  }

  strands
}

fn is_on_both_sides(sightings: [Sighting]) -> Bool {
  own = layer_of(sightings)
  own.passes_over(own)
}

fn layer_of(sightings: [Sighting]) -> Layer {
  var joined = copy sightings[0].layer
  for sighting in sightings { joined.join(sighting.layer) }
  joined
}
