// Adds the junctions that laying the hikes leaves out: where trails cross or touch without running
// together, and where one stops just short of another. Then merges junctions that are really one.
import ./forks
import ./geo { Leg, Point }
import ./grid { Grid }
import ./layout
import ./mesh { Mesh }
import ./returns
import ./spot { Limits }

// Two spots where trails are closest to each other.
data Contact { earlier: Int, later: Int, distance: F64 }

pub fn join_contacts(edit mesh: Mesh, limits: Limits) {
  for contact in find_contacts(mesh, limits).sorted_by(contact => contact.distance) {
    earlier = mesh.current(contact.earlier)
    later = mesh.current(contact.later)
    if mesh.spots[earlier].is_on_other_ground(mesh.spots[later]) { continue }
    if mesh.is_connected(earlier, later, fair_way_round(mesh, earlier, later, limits)) { continue }

    // If every place would take some hike beyond the tolerance, the trails stay apart.
    _ = mesh.merge([earlier, later], meeting_places(mesh, earlier, later))
  }

  mesh.renumber()
}

fn find_contacts(mesh: Mesh, limits: Limits) -> List<Contact> {
  var contacts = List<Contact>(), passed = Grid.new<Int>(limits.tolerance)
  for later, spot in mesh.spots {
    passed.each_near(spot.point, earlier => {
      distance = mesh.point(earlier).distance(spot.point)
      contact = Contact { earlier, later, distance }
      if distance <= limits.reach() and is_closest(mesh, contact) { contacts.push(contact) }
    })

    passed.add(spot.point, later)
  }

  contacts
}

// Whether no step along either trail, or both, brings them closer.
fn is_closest(mesh: Mesh, contact: Contact) -> Bool {
  for here in mesh.links[contact.earlier] + [contact.earlier] {
    for there in mesh.links[contact.later] + [contact.later] {
      if mesh.point(here).distance(mesh.point(there)) < contact.distance { return false }
    }
  }

  true
}

// Spots that the trails already connect within this distance need no junction. They're on the two
// sides of one bend, one switchback or one narrow fork.
fn fair_way_round(mesh: Mesh, a: Int, b: Int, limits: Limits) -> F64 {
  bend = returns.longest_bend(limits)
  switchback = min(mesh.point(a).rise(mesh.point(b)), limits.height_gap) / returns.switchback_grade
  if is_dead_end(mesh, a) or is_dead_end(mesh, b) { return bend + switchback }
  bend + switchback + 2.0 * mesh.point(a).distance(mesh.point(b)) / forks.parting_rate
}

fn is_dead_end(mesh: Mesh, spot: Int) -> Bool { mesh.links[spot].size == 1 }

// Returns the places for a junction, best first: where the trails cross, where a dead end would
// meet the other trail, and halfway.
fn meeting_places(mesh: Mesh, earlier: Int, later: Int) -> List<Point> {
  var places = List<Point>()
  for leg in legs_at(mesh, earlier) {
    for other in legs_at(mesh, later) {
      if leg.crossing(other) is some((here, _)) { places.push(here) }
    }
  }

  for (end, trail) in [(later, earlier), (earlier, later)] {
    if not is_dead_end(mesh, end) { continue }
    feet = legs_at(mesh, trail).map(leg => leg.nearest(mesh.point(end)))
    places.extend(feet.sorted_by(foot => foot.distance(mesh.point(end))))
  }

  between = Leg { start: mesh.point(earlier), end: mesh.point(later) }
  places + [between.at(0.5), between.start, between.end]
}

fn legs_at(mesh: Mesh, spot: Int) -> List<Leg> {
  mesh.links[spot].map(next => Leg { start: mesh.point(spot), end: mesh.point(next) })
}

// Shrinks each short segment to a point, if its hikes can all move there. That tidies overshot
// ends, scattered trailheads and crossings of three or more trails.
pub fn collapse_short_segments(edit mesh: Mesh, limits: Limits) {
  loop {
    segments = layout.cut(mesh.walks, mesh.spots.size).segments
    short = segments.filter(spots => is_short(mesh, spots, limits))
    var has_changed = false
    for spots in short.sorted_by(spots => length(mesh, spots)) {
      // The busier end stays where it is if it can, or else the one that was drawn first.
      ends = [spots[0], spots[spots.size - 1]].sorted_by(end => (-mesh.links[end].size, end))
      var places = (ends + spots).map(spot => mesh.point(mesh.current(spot)))
      places.insert(2, Leg { start: places[0], end: places[1] }.at(0.5))
      if mesh.merge(spots, places) { has_changed = true }
    }

    if not has_changed { return }
    mesh.renumber()
  }
}

// A short segment has its ends within the tolerance of each other, and at most a bend between them.
fn is_short(mesh: Mesh, spots: [Int], limits: Limits) -> Bool {
  mesh.point(spots[0]).distance(mesh.point(spots[spots.size - 1])) <= limits.tolerance
    and length(mesh, spots) <= returns.longest_bend(limits)
}

fn length(mesh: Mesh, spots: [Int]) -> F64 { geo.length(spots.map(spot => mesh.point(spot))) }
