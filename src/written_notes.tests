// Compares the notes that the command writes with a plain search for the nearest place. This reads
// only the written files, and has its own geometry, so that it shares no mistake with the program.
import random
import ./geojson { collection }
import ./written { Written }

// Meters east, north and up from a place in the Alps. Nearby, distances are right to a centimeter.
data Place { x: F64, y: F64, z: F64 }

fn Place.position(self, has_height: Bool) -> List<F64> {
  position = [
    (8.0 + @x / 76_056.0).round_to(8),
    (47.0 + @y / 111_170.8).round_to(8),
    @z.round_to(3),
  ]
  copy position[..if has_height { 3 } else { 2 }]
}

fn place_of(position: [F64]) -> Place {
  Place {
    x: (position[0] - 8.0) * 76_056.0,
    y: (position[1] - 47.0) * 111_170.8,
    z: position.get(2) else 0.0,
  }
}

fn Place.distance(self, other: Place, has_height: Bool) -> F64 {
  (@x - other.x).hypot(@y - other.y).hypot(if has_height { @z - other.z } else { 0.0 })
}

fn Place.toward(self, other: Place, part: F64) -> Place {
  Place {
    x: @x + part * (other.x - @x),
    y: @y + part * (other.y - @y),
    z: @z + part * (other.z - @z),
  }
}

// Closes in on each leg's nearest place by dropping the worse third of it, again and again.
fn Place.nearest_on_legs(self, line: [Place], has_height: Bool) -> List<Place> {
  var found = List<Place>()
  for i in 1..line.size {
    var from = line[i - 1], to = line[i]
    for _ in 0..30 {
      (a, b) = (from.toward(to, 1.0 / 3.0), from.toward(to, 2.0 / 3.0))
      if @distance(a, has_height) < @distance(b, has_height) { to = b } else { from = a }
    }

    found.push(from)
  }

  found
}

fn Place.distance_to_line(self, line: [Place], has_height: Bool) -> F64 {
  distances = @nearest_on_legs(line, has_height).map(place => @distance(place, has_height))
  distances.min() else panic("a line has a leg")
}

data DrawnNote { hike: Int, position: List<F64> }

// `notes` has one file of GeoJSON, and `hikes` another.
pub data Club { hikes: Text, notes: Text, drawn_notes: List<DrawnNote> }

fn anywhere(edit rng: random.Rng, margin: F64) -> Place {
  width = 80.0 + 2.0 * margin
  Place { x: width * rng.float() - margin, y: width * rng.float() - margin, z: 20.0 * rng.float() }
}

// Draws three hikes between the same few corners, so that they share trails and pass over each
// other. Some notes are at corners, some near the trails, and some well away.
pub fn draw_club(seed: Int) -> Club {
  var rng = random.new(seed), corners = List<Place>(), hikes = List<Text>()
  for _ in 0..6 { corners.push(anywhere(edit rng, 0.0)) }
  for hike in 0..3 {
    line = rng.sample(corners, 4).map(corner => corner.position(true))
    hikes.push(geojson.hike("H{hike}", "{line}"))
  }

  var notes = List<Text>(), drawn_notes = List<DrawnNote>()
  for number in 0..12 {
    place = if number < 3 {
      corners[number]
    } else {
      anywhere(edit rng, if number < 9 { 0.0 } else { 60.0 })
    }

    note = DrawnNote { hike: rng.below(3), position: place.position(rng.chance(0.5)) }
    notes.push(geojson.note("H{note.hike}", "{note.position}", "\"number\":{number}"))
    drawn_notes.push(note)
  }

  Club { hikes: collection(hikes), notes: collection(notes), drawn_notes }
}

pub fn Club.expect_notes_placed(self, map: Written) {
  segments =
    Map.of(map.segments, segment => (segment.id, segment.line.map(position => place_of(position))))
  walks = map.routes.map(route => route.steps.map(step => step.segment))
  expect map.notes.size == @drawn_notes.size
  for number, drawn in @drawn_notes {
    ending = "\"number\":{number}}"
    note =
      map.notes.first_where(entry => entry.properties.ends_with(ending)) else panic("it's lost")
    expect note.hike == "H{drawn.hike}" and walks[drawn.hike].has(note.segment)
    expect note.original == drawn.position

    (from, to) = (place_of(drawn.position), place_of(note.position))
    has_height = drawn.position.size == 3
    expect to.distance_to_line(segments[note.segment], true) <= 0.005
    for other in walks[drawn.hike] {
      for rival in from.nearest_on_legs(segments[other], has_height) {
        // An elevation counts only among the places within the tolerance.
        if has_height and from.distance(rival, false) > 9.98 { continue }
        expect from.distance(to, has_height) <= from.distance(rival, has_height) + 0.005
      }
    }

    moved = from.distance(to, false)
    for other in walks[drawn.hike] {
      expect moved <= max(10.0, from.distance_to_line(segments[other], false)) + 0.005
    }

    expect note.moved_m.is_near(moved, 0.02)
    if not moved.is_near(10.0, 0.02) { expect map.report.contains(ending) == (moved > 10.0) }
  }
}
