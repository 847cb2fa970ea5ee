// Rounding to fewer decimals moves points, and mustn't break the guarantees.
import random
import ./geo { Decimals, Point }
import ./guarantees { build_checked }
import ./network { Network }
import ./sketch { at, default_limits, line }
import ./spot { Limits }

// At five decimals, a trail half a meter north of the origin is rounded onto it.
test "a trail isn't shared if rounding it would take a hike beyond the tolerance" {
  lines = [line("0,0.5 300,0.5"), line("0,10.2 300,10.2")]
  expect build_checked(lines, default_limits).segments.size == 1
  expect build_checked(lines, default_limits, 6).segments.size == 1
  expect build_checked(lines, default_limits, 5).segments.size == 2
}

test "a trail that's as far away is still shared if rounding brings it nearer" {
  lines = [line("0,0.5 300,0.5"), line("0,-9.2 300,-9.2")]
  expect build_checked(lines, default_limits, 5).segments.size == 1
}

test "leaving room for rounding still shares close trails, and joins crossings" {
  tolerance = each(1.0, 2.0, 10.0)
  far = 0.5 + 0.97 * tolerance
  lines = [
    line("0,0.5 300,0.5"),
    line("0,{far} 300,{far}"),
    line("300,0.4 0,0.4"),
    line("150,-50 150,0.6"),
    line("100,-20 200,-20"),
  ]
  built = build_checked(lines, Limits { ..default_limits, tolerance }, 5)
  expect built.segments.map(segment => "{segment.hikes}").filter(hikes => hikes.contains("0"))
    == ["[0, 2]", "[0, 2]"]
  expect built.routes[4].steps.size == 2
}

test "a hike that's smaller than a step of the rounding still has a route" {
  tiny = line(each("0,0 0.2,0.1", "0,0 0.2,0.1,0.1", "0,0 0.2,0.1 0,0.2 0,0"))
  tolerance = each(1.0, 10.0)
  _ = build_checked([tiny], Limits { ..default_limits, tolerance }, 5)
  _ = build_checked([line("-20,0 20,0"), tiny], Limits { ..default_limits, tolerance }, 5)
}

// Returns a few hikes that wander in one place. It's at the equator, where rounding moves points
// farthest, or elsewhere up to a pole. Some are flat, so that their short legs round to nothing.
fn tangle(edit rng: random.Rng, tolerance: F64) -> List<List<Point>> {
  latitude = rng.choice([0.0, 0.0, -33.5, 47.0, 89.99]) else panic("there's a choice")
  stride = tolerance / 111_000.0 * (0.1 + 4.0 * rng.float().powi(2))
  climb = if rng.chance(0.4) { 0.0 } else { 8.0 * rng.float() }
  var lines = List<List<Point>>()
  for _ in 0..rng.between(1, 4) {
    var east = 0.0, north = 0.0, up = 0.0, points = List<Point>()
    for _ in 0..rng.between(2, 30) {
      east = 0.8 * east + stride * (2.0 * rng.float() - 1.0)
      north = 0.8 * north + stride * (2.0 * rng.float() - 1.0)
      up = 0.8 * up + climb * (2.0 * rng.float() - 1.0)
      points.push(Point.from_degrees(east / latitude.to_radians().cos(), latitude + north, up))
    }

    lines.push(points)
  }

  lines
}

test "tangles keep the guarantees when they're rounded, down to the least tolerance" (seed: u32) {
  var rng = random.new(seed)
  tolerance = rng.choice([1.0, 1.0, 1.5, 3.0, 10.0, 50.0]) else panic("there's a choice")
  decimals: Decimals = if rng.chance(0.7) { 5 } else { rng.between(6, 7) }
  _ = build_checked(tangle(edit rng, tolerance), Limits { ..default_limits, tolerance }, decimals)
}

// Returns the segments that begin south of 1 km, with their hikes.
fn southern_segments(built: Network) -> List<(List<Point>, List<Int>)> {
  southern = built.segments.filter(segment => segment.line[0].coordinates()[1] < 47.009)
  southern.map(segment => (segment.line, segment.hikes))
}

test "what rounding does to some hikes doesn't depend on others far away" (seed: u32) {
  var rng = random.new(seed)
  tolerance = rng.choice([1.0, 3.0, 10.0, 10.0]) else panic("there's a choice")

  // These wander up to a tolerance from the first.
  near = List.filled_by(3, number => List.filled_by(5, i => {
    aside = if number == 0 { 0.0 } else { 1.05 - 0.3 * rng.float() }
    at(4.0 * tolerance * F64(i), 0.3 * F64(i) + aside * tolerance)
  }))

  // Rounding takes the first of these half a meter away from the second.
  far = [0.5, 0.5 + 0.97 * tolerance].map(
    north => [0.0, 90.0].map(east => at(east, 2223.416 + north))
  )
  alone = build_checked(near, Limits { ..default_limits, tolerance }, 5)
  together = build_checked(near + far, Limits { ..default_limits, tolerance }, 5)
  expect together.routes[3].steps[0].segment != together.routes[4].steps[0].segment
  expect southern_segments(together) == southern_segments(alone)
}

test "a trail is split only around the place where rounding would break the tolerance" (seed: u32) {
  var rng = random.new(seed)
  (bulge, aside) = (200.0 + 600.0 * rng.float(), 8.0 + 1.9 * rng.float())
  first = line("0,0 {bulge - 9.0},0 {bulge},0.5 {bulge + 9.0},0 1000,0")
  second = line("0,{aside} {bulge - 9.0},{aside} {bulge},10.3 {bulge + 9.0},{aside} 1000,{aside}")
  expect build_checked([first, second], default_limits).segments.size == 1
  for segment in build_checked([first, second], default_limits, 5).segments {
    is_around =
      segment.line.all(point => point.distance(at(bulge, 0.0)) < 7.0 * default_limits.tolerance)
    expect segment.hikes.size == 2 or is_around
  }
}
