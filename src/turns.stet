// Finds where the woven trails would lead from a bridge to the path below. The two never share a
// spot near their crossing, but lines at a height in between can link them. Each of those is then
// given one side of the crossing, for the next time that the hikes are woven.
import graph { UnionFind }
import ./forks
import ./geo { Decimals, Point }
import ./grid { Grid }
import ./journal { Visit }
import ./level { Level, Mark }
import ./mesh { Mesh }
import ./spot { Limits }
import ./tracks { Overpass, Track }

// A line has bent back once it has gone this many times as far as it has got.
const bent_detour = 1.5

// A mark that a hike's sample has to keep to.
pub data Side { hike: Int, sample: Int, mark: Mark }

// The visits `first..end` of a hike, which are one of its passes by an overpass.
data Pass { hike: Int, first: Int, end: Int }

// A visit, as it's seen from one overpass. `level` has only the marks for that, and `distance` is
// from there to the spot.
data Stop { hike: Int, sample: Int, point: Point, level: Level, spot: Int, distance: F64 }

// A stop, and the point of another at its spot. The lowest `rank` is the best contact.
data Contact { stop: Stop, other: Point, rank: (Bool, F64, F64) }

// The surroundings of one overpass. `stops_at` has the stops at each spot in the outer radius.
type Scene {
  limits: Limits,
  tracks: read List<Track>,
  overpass: Overpass,
  passes: List<List<Stop>> = [],
  stops_at: Map<Int, List<Stop>> = Map(),
}

// A line that comes within the inner radius may not link the two sides within the outer one.
fn inner_radius(limits: Limits) -> F64 { limits.tolerance + 0.01 }

fn outer_radius(limits: Limits) -> F64 { 2.0 * limits.tolerance + 0.01 }

// Returns the sides that samples have yet to take. If there are none, the mesh has no false turn,
// as it is or when it's rounded. `visits` has those of each track, in order.
pub fn find_sides(
  mesh: Mesh,
  laid: List<Track>,
  visits: [List<Visit>],
  overpasses: [Overpass],
  decimals: Decimals?,
) -> List<Side> {
  if overpasses.is_empty() { return [] }

  written = mesh.spots.map(spot => spot.point.rounded(decimals))
  var sides = List<Side>()
  for place, passes in find_passes(laid, visits, overpasses, mesh.limits) {
    overpass = overpasses[place]
    var scene = Scene { limits: mesh.limits, tracks: laid, overpass }
    for Pass { hike, first, end } in passes {
      scene.add(visits[hike][first..end].map(visit => {
        spot = mesh.current(visit.spot)
        Stop {
          hike,
          sample: visit.sample,
          point: laid[hike].samples[visit.sample].point,
          level: laid[hike].level_for(visit.sample, place),
          spot,
          distance: min(overpass.distance(mesh.point(spot)), overpass.distance(written[spot])),
        }
      }))
    }

    sides.append(scene.sides())
  }

  sides
}

// Returns the passes by each overpass. They have every sample that could move into the outer
// radius.
fn find_passes(
  laid: [Track],
  visits: [List<Visit>],
  overpasses: [Overpass],
  limits: Limits,
) -> List<List<Pass>> {
  reach = outer_radius(limits) + limits.tolerance
  widest = overpasses.map(overpass => overpass.width()).max() else panic("there's an overpass")
  var places = Grid.new<Int>(reach + widest), found = List.filled(overpasses.size, List<Pass>())
  for place, overpass in overpasses { places.add(overpass.corner(), place) }
  for hike, track in laid {
    for i, visit in visits[hike] {
      point = track.samples[visit.sample].point
      places.each_near(point, place => {
        if overpasses[place].distance(point) > reach { return }
        if edit found[place].last() is some(pass) and pass.hike == hike and pass.end == i {
          pass.end += 1
        } else {
          found[place].push(Pass { hike, first: i, end: i + 1 })
        }
      })
    }
  }

  found
}

fn Scene.add(edit self, take stops: List<Stop>) {
  for stop in stops {
    if stop.distance <= outer_radius(@limits) { @stops_at.get_or_insert(stop.spot, []).push(stop) }
  }

  @passes.push(stops)
}

fn Scene.sides(self) -> List<Side> {
  near = @passes.filter(stops => {
    stops.any(stop => stop.distance <= inner_radius(@limits) or not stop.level.marks.is_empty())
  })

  // It's slow to tell which passes climb, and mostly it makes no difference.
  if not near.any(is_on_both_sides) and @part(near).is_empty() { return [] }

  // A line of the crossing keeps to its side all along, unless it climbs to the other itself.
  is_climb = near.map(stops => @climbs_between(stops))
  links = @climbing_links(near, is_climb)
  var strands = List<List<Stop>>()
  for i, stops in near {
    is_whole = not is_climb[i] and not level_of(stops).marks.is_empty()
    if is_whole { strands.push(stops) } else { strands.append(split(stops, links)) }
  }

  @part(strands)
}

// Groups the strands that meet, starting with those that share most, but never across the overpass.
// Returns the sides for the groups that had to be parted.
fn Scene.part(self, strands: [List<Stop>]) -> List<Side> {
  var groups = UnionFind.new(), levels = strands.map(level_of), parted = List<Int>()
  for (a, b) in @meetings(strands) {
    (ours, theirs) = (groups.find(a), groups.find(b))
    if ours == theirs { continue }
    if levels[ours].is_across(levels[theirs]) {
      parted.extend([a, b])
    } else {
      var joined = copy levels[ours]
      joined.join(levels[theirs])
      _ = groups.union(a, b)
      levels[groups.find(a)] = joined
    }
  }

  var sides = List<Side>()
  parted_groups = Set.of(parted.map(strand => groups.find(strand)))
  for number, stops in strands {
    group = groups.find(number)
    if not parted_groups.has(group) { continue }
    for stop in stops {
      if min(stop.distance, @overpass.distance(stop.point)) > outer_radius(@limits) { continue }
      for mark in levels[group].marks {
        if not stop.level.has(mark) {
          sides.push(Side { hike: stop.hike, sample: stop.sample, mark })
        }
      }
    }
  }

  sides
}

// Pairs the first strand at each spot with the others there, and puts the commonest pairs first.
fn Scene.meetings(self, strands: [List<Stop>]) -> List<(Int, Int)> {
  var firsts = Map<Int, Int>(), counts = Map<(Int, Int), Int>()
  for number, stops in strands {
    for stop in stops {
      if stop.distance > outer_radius(@limits) { continue }
      first = firsts.get_or_insert(stop.spot, number)
      if first != number { counts.increment((first, number)) }
    }
  }

  counts.entry_list().sorted_by(entry => -entry.value).map(entry => entry.key)
}

// Returns the links by which hikes really climb from one side to the other. That leaves out the
// links along a side, where the marks stay the same.
fn Scene.climbing_links(self, passes: [List<Stop>], is_climb: [Bool]) -> Set<(Int, Int)> {
  var links = Set<(Int, Int)>(), marks = Map<Int, Set<Mark>>()
  for spot, stops in @stops_at {
    here = level_of(stops).marks
    if not here.is_empty() { marks[spot] = Set.of(here) }
  }

  for number, stops in passes {
    if not is_climb[number] { continue }
    for i in 1..stops.size {
      (from, to) = (stops[i - 1].spot, stops[i].spot)
      is_along_side = marks.has(from) and marks.has(to) and marks[from] == marks[to]
      if from != to and not is_along_side { links.extend([(from, to), (to, from)]) }
    }
  }

  links
}

// Whether the hike really goes from one side to the other, as on steps or round a spiral. Between
// meeting them it has to climb more than the gap, and leave no more than the gap unclimbed. So a
// line that only follows their slope doesn't count.
fn Scene.climbs_between(self, stops: [Stop]) -> Bool {
  if is_on_both_sides(stops) { return true }

  (own, gap) = (level_of(stops), @limits.height_gap)
  if own.high - own.low <= level.millimeters(gap) { return false }

  met = @nearest_contacts(stops)
  met.any((upper, top) => met.any((lower, foot) => {
    climb = top.stop.point.height - foot.stop.point.height
    has_bent = @tracks[top.stop.hike].walked(top.stop.sample, foot.stop.sample)
      > bent_detour * top.stop.point.distance(foot.stop.point)
    upper.is_above(lower)
      and climb > gap
      and top.other.height - foot.other.height - climb <= gap
      and (own.marks.is_empty() or has_bent)
  }))
}

// For each mark at the spots of these stops, returns where they come nearest to a sample with it.
// Contacts within the inner radius come first.
fn Scene.nearest_contacts(self, stops: [Stop]) -> Map<Mark, Contact> {
  var met = Map<Mark, Contact>()
  for stop in stops {
    others = @stops_at.get(stop.spot) else continue
    is_far = stop.distance > inner_radius(@limits)
    for other in others {
      rank = (is_far, forks.separation(stop.point, other.point), stop.distance)
      for mark in other.level.marks {
        if met.get(mark) is some(best) and best.rank <= rank { continue }
        met[mark] = Contact { stop, other: other.point, rank }
      }
    }
  }

  met
}

// Cuts a pass into strands at these links.
fn split(stops: [Stop], links: Set<(Int, Int)>) -> List<List<Stop>> {
  var strands = List<List<Stop>>()
  for i, stop in stops {
    if i == 0 or links.has((stops[i - 1].spot, stop.spot)) { strands.push([]) }
    strands[strands.size - 1].push(stop)
  }

  strands
}

fn is_on_both_sides(stops: [Stop]) -> Bool {
  own = level_of(stops)
  own.passes_over(own)
}

fn level_of(stops: [Stop]) -> Level {
  var joined = copy stops[0].level
  for stop in stops { joined.join(stop.level) }
  joined
}
