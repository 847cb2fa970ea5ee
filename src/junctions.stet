// Adds the junctions that laying the hikes leaves out: where trails cross or touch without running
// together, and where one stops just short of another. Then merges junctions that are really one.
import ./forks
import ./geo { Leg, Point }
import ./grid { Grid }
import ./layout
import ./mesh { Mesh }
import ./returns
import ./spot { Limits }
import ./turns

// A difference in height lengthens a short way round by at most this many meters.
const max_climbing_way = 120.0

// Two spots where trails are closest to each other, or beside a crossing. `crossing_rise` is how
// far apart in height the trails are where they cross, and is none for a closest pair.
data Contact { earlier: Int, later: Int, distance: F64, crossing_rise: F64? = none }

pub fn join_contacts(edit mesh: Mesh, limits: Limits) {
  claim identical(mesh.limits, old mesh.limits) and identical(mesh.sampled, old mesh.sampled)

  // On a slope the closest spots can be too far apart in height, though the trails cross within
  // the gap. So the other spots beside each crossing are tried afterward.
  contacts = find_contacts(mesh, limits)
  hikes = hikes_at_spots(mesh)
  for contact in contacts.sorted_by(
    contact => (contact.crossing_rise is not none, contact.distance)
  ) {
    earlier = mesh.current(contact.earlier)
    later = mesh.current(contact.later)
    if mesh.spots[earlier].is_on_other_ground(mesh.spots[later]) { continue }
    rise = max(mesh.point(earlier).rise(mesh.point(later)), contact.crossing_rise else 0.0)
    is_one_hike = hikes[contact.earlier].any(hike => hikes[contact.later].has(hike))
    if needs_no_junction(mesh, earlier, later, rise, is_one_hike, limits) { continue }
    if turns.would_link_sides(mesh, earlier, later) { continue }

    // If every place would take some hike beyond the tolerance, the trails stay apart.
    _ = mesh.merge([earlier, later], meeting_places(mesh, earlier, later))
  }

  mesh.renumber()
}

fn find_contacts(mesh: Mesh, limits: Limits) -> List<Contact> {
  var contacts = List<Contact>(), passed = Grid.new<Int>(limits.tolerance)
  for later, spot in mesh.spots {
    passed.each_near(spot.point, earlier => {
      distance = mesh.point(earlier).distance(spot.point)
      contact = Contact { earlier, later, distance }
      if not limits.reaches(distance, spot.point, mesh.room) { return }
      if is_closest(mesh, contact) {
        contacts.push(contact)
      } else if crossing_rise(mesh, earlier, later) is some(rise) and rise <= limits.height_gap {
        contacts.push(Contact { ..contact, crossing_rise: rise })
      }
    })

    passed.add(spot.point, later)
  }

  contacts
}

// Whether no step along either trail, or both, brings them closer.
fn is_closest(mesh: Mesh, contact: Contact) -> Bool {
  for here in mesh.links[contact.earlier] + [contact.earlier] {
    for there in mesh.links[contact.later] + [contact.later] {
      if mesh.point(here).distance(mesh.point(there)) < contact.distance { return false }
    }
  }

  true
}

// If a link of one spot crosses a link of the other, returns how far apart in height they do so.
fn crossing_rise(mesh: Mesh, a: Int, b: Int) -> F64? {
  for after_a in mesh.links[a] {
    for after_b in mesh.links[b] {
      if after_a == b or after_b == a or after_a == after_b { continue }
      (here, there) = mesh.leg(a, after_a).crossing(mesh.leg(b, after_b)) else continue
      return here.rise(there)
    }
  }

  none
}

fn hikes_at_spots(mesh: Mesh) -> List<List<Int>> {
  var hikes = List.filled(mesh.spots.size, List<Int>())
  for hike, walk in mesh.walks {
    for spot in walk { hikes[spot].push_unique(hike) }
  }

  hikes
}

// Whether the spots are on the two sides of one bend, one narrow fork or one switchback. A long
// way round is a switchback only if one hike passes both spots.
fn needs_no_junction(
  mesh: Mesh,
  a: Int,
  b: Int,
  rise: F64,
  is_one_hike: Bool,
  limits: Limits,
) -> Bool {
  is_end = is_dead_end(mesh, a) or is_dead_end(mesh, b)
  fork = if is_end {
    0.0
  } else {
    2.0 * mesh.point(a).distance(mesh.point(b)) / forks.parting_rate
  }

  flat_way = returns.longest_bend(limits) + fork
  climbing_way = min(rise, limits.height_gap) / returns.switchback_grade

  way = mesh.way_to(a, flat_way + climbing_way, spot => spot == b) else return false
  if length(mesh, way) <= flat_way + max_climbing_way { return true }

  // Arms may bulge and come close again, but a wide loop that's closed is no switchback.
  is_closed = is_end or crossing_rise(mesh, a, b) is not none
  is_one_hike and (not is_closed or is_narrow(way.map(spot => mesh.point(spot)), limits))
}

// Whether a way round goes out and back side by side. Its longer side may have more arms.
fn is_narrow(way: [Point], limits: Limits) -> Bool {
  turn = way.find_max_by(point => point.distance(way[0])) else panic("a way has a spot")
  (out, back) = (way[..turn + 1], way[turn..])
  (shorter, longer) = if geo.length(out) <= geo.length(back) { (out, back) } else { (back, out) }
  shorter.all(point => longer.any(other => point.distance(other) <= returns.longest_bend(limits)))
}

fn is_dead_end(mesh: Mesh, spot: Int) -> Bool { mesh.links[spot].size == 1 }

// Returns the places for a junction, best first: where the trails cross, where a dead end would
// meet the other trail, and halfway.
fn meeting_places(mesh: Mesh, earlier: Int, later: Int) -> List<Point> {
  var places = List<Point>()
  for leg in legs_at(mesh, earlier) {
    for other in legs_at(mesh, later) {
      if leg.crossing(other) is some((here, _)) { places.push(here) }
    }
  }

  for (end, trail) in [(later, earlier), (earlier, later)] {
    if not is_dead_end(mesh, end) { continue }
    feet = legs_at(mesh, trail).map(leg => leg.nearest(mesh.point(end)))
    places.extend(feet.sorted_by(foot => foot.distance(mesh.point(end))))
  }

  between = mesh.leg(earlier, later)
  places + [between.at(0.5), between.start, between.end]
}

fn legs_at(mesh: Mesh, spot: Int) -> List<Leg> {
  mesh.links[spot].map(next => mesh.leg(spot, next))
}

// Shrinks each short segment to a point, if its hikes can all move there. That tidies overshot
// ends, scattered trailheads and crossings of three or more trails.
pub fn collapse_short_segments(edit mesh: Mesh, limits: Limits) {
  claim identical(mesh.limits, old mesh.limits) and identical(mesh.sampled, old mesh.sampled)

  loop {
    segments = layout.cut(mesh.walks, mesh.spots.size).segments
    short = segments.filter(spots => is_short(mesh, spots, limits))
    var has_changed = false
    for spots in short.sorted_by(spots => length(mesh, spots)) {
      // The busier end stays where it is if it can, or else the one that was drawn first.
      ends = [spots[0], spots[spots.size - 1]].sorted_by(end => (-mesh.links[end].size, end))
      var places = (ends + spots).map(spot => mesh.point(mesh.current(spot)))
      places.insert(2, Leg { start: places[0], end: places[1] }.at(0.5))
      if mesh.merge(spots, places) { has_changed = true }
    }

    if not has_changed { return }
    mesh.renumber()
  }
}

// A short segment has its ends within the tolerance of each other, and at most a bend between them.
fn is_short(mesh: Mesh, spots: [Int], limits: Limits) -> Bool {
  mesh.point(spots[0]).distance(mesh.point(spots[spots.size - 1])) <= limits.tolerance
    and length(mesh, spots) <= returns.longest_bend(limits)
}

fn length(mesh: Mesh, spots: [Int]) -> F64 { geo.length(spots.map(spot => mesh.point(spot))) }
