import random
import ./building { build }
import ./canvas { Canvas, Place }
import ./guarantees { build_checked, junctions_on }
import ./sketch { at, default_limits, drawing, hike, line }

test "a fork has numbered junctions, and each segment knows its hikes" {
  network = build([hike(line("0,0 100,0 200,0")), hike(line("100,90 100,3 0,3"))], default_limits)
  expect drawing(network.junctions) == "0,0 100,0 200,0 100,90"
  expect network.segments.map(segment => "{segment.start}-{segment.end} {segment.hikes}")
    == ["0-1 [0, 1]", "1-2 [0]", "3-1 [1]"]
  expect network.routes.map(route => route.shift.largest.to_fixed(1)) == ["0.0", "3.0"]
}

test "hikes are merged at a pole and across the 180th meridian" {
  latitude = each(-16.8, 89.9999, 90.0)
  across = [
    Point.from_degrees(179.999, latitude - 0.001, 5.0),
    Point.from_degrees(-179.999, latitude, 5.0),
  ]
  network = build([hike(across), hike(across.reversed())], default_limits)
  expect network.segments.size == 1 and network.routes[1].steps[0].is_reversed
}

test "junctions and segments are rounded, and shifts are measured from the rounded lines" {
  network =
    build([hike(line("0,0.5 100,0.5 200,0.5")), hike(line("100,90 100,0.5"))], default_limits, 5)
  expect "{network.junctions.map(point => point.coordinates())}"
    == "[[8, 47, 1000], [8.00131, 47, 1000], [8.00263, 47, 1000], [8.00131, 47.00081, 1000]]"
  for segment in network.segments {
    expect segment.line == [network.junctions[segment.start], network.junctions[segment.end]]
  }

  expect network.routes[0].shift.largest.to_fixed(1) == "0.5"
}

test "a trailhead that's led on to a steep trail keeps within the height gap" {
  _ = build_checked([line("15,16,14 5,23,3"), line("2,26,12 32,1,1")], default_limits)
}

data Corner {
  east: Int where 0 <= it <= 60,
  north: Int where 0 <= it <= 60,
  up: Int where 0 <= it <= 9,
}

fn Corner.point(self) -> Point { at(F64(@east), F64(@north), F64(@up)) }

test "any tangle of scribbles keeps the guarantees" (
  scribbles: List<[Corner; 5]>,
  is_coarse: Bool,
) {
  tolerance = if is_coarse { 25.0 } else { 6.0 }
  lines = scribbles.first_items(6).map(corners => copy corners.map(corner => corner.point())[..])
  _ = build_checked(lines, Limits { tolerance, height_gap: 4.0 })
}

// Small steps make rests, and steep ones make a hike pass over itself while it rests.
test "recordings that jitter and drift keep the guarantees, at any limits" (seed: u32) {
  var canvas = Canvas.with_any_limits(seed), lines = List<List<Point>>()
  stride = canvas.between(0.1, 1.0)
  climb = canvas.between(0.0, 1.0).powi(2)
  for _ in 0..canvas.count(1, 3) {
    var place = Place { x: 0.0, y: 0.0, z: 0.0 }, places = List<Place>()
    for _ in 0..canvas.count(2, 40) {
      place.x = 0.8 * place.x + canvas.between(-stride, stride)
      place.y = 0.8 * place.y + canvas.between(-stride, stride)
      place.z = 0.8 * place.z + canvas.between(-climb, climb)
      places.push(place)
    }

    lines.push(canvas.line(places))
  }

  _ = build_checked(lines, canvas.limits)
}

test "straight hikes that cross at different heights share no junction there" (seed: u32) {
  var rng = random.new(seed), lines = List<List<Point>>()
  for _ in 0..5 {
    var corners = List<Point>()
    for _ in 0..2 {
      corners.push(at(80.0 * rng.float(), 80.0 * rng.float(), 20.0 * rng.float()))
    }

    lines.push(corners)
  }

  network = build_checked(lines, default_limits)
  for a in 0..5 {
    for b in 0..a {
      (here, there) = geo.legs(lines[a])[0].crossing(geo.legs(lines[b])[0]) else continue
      if here.rise(there) <= 4.001 { continue }
      for junction in junctions_on(network, network.routes[a]) {
        is_shared = junctions_on(network, network.routes[b]).has(junction)
        expect not is_shared or network.junctions[junction].distance(here) > 10.0
      }
    }
  }
}
