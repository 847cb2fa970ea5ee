// Rounding to fewer decimals moves points, and mustn't break the guarantees.
import random
import ./geo { Decimals, Point }
import ./guarantees { build_checked }
import ./sketch { line }
import ./spot { Limits }

const limits = Limits { tolerance: 10.0, height_gap: 4.0 }

// At five decimals, a trail half a meter north of the origin is rounded onto it.
test "a trail isn't shared if rounding it would take a hike beyond the tolerance" {
  lines = [line("0,0.5 300,0.5"), line("0,10.2 300,10.2")]
  expect build_checked(lines, limits).segments.size == 1
  expect build_checked(lines, limits, 6).segments.size == 1
  expect build_checked(lines, limits, 5).segments.size == 2
}

test "a trail that's as far away is still shared if rounding brings it nearer" {
  lines = [line("0,0.5 300,0.5"), line("0,-9.2 300,-9.2")]
  expect build_checked(lines, limits, 5).segments.size == 1
}

test "leaving room for rounding still shares close trails, and joins crossings" {
  tolerance = each(1.0, 2.0, 10.0)
  far = 0.5 + 0.97 * tolerance
  lines = [
    line("0,0.5 300,0.5"),
    line("0,{far} 300,{far}"),
    line("300,0.4 0,0.4"),
    line("150,-50 150,0.6"),
    line("100,-20 200,-20"),
  ]
  built = build_checked(lines, Limits { ..limits, tolerance }, 5)
  expect built.segments.map(segment => "{segment.hikes}").filter(hikes => hikes.contains("0"))
    == ["[0, 2]", "[0, 2]"]
  expect built.routes[4].steps.size == 2
}

test "a hike that's smaller than a step of the rounding still has a route" {
  tiny = line(each("0,0 0.2,0.1", "0,0 0.2,0.1,0.1", "0,0 0.2,0.1 0,0.2 0,0"))
  tolerance = each(1.0, 10.0)
  _ = build_checked([tiny], Limits { ..limits, tolerance }, 5)
  _ = build_checked([line("-20,0 20,0"), tiny], Limits { ..limits, tolerance }, 5)
}

// Returns a few hikes that wander in one place. It's at the equator, where rounding moves points
// farthest, or elsewhere up to a pole. Some are flat, so that their short legs round to nothing.
fn tangle(edit rng: random.Rng, tolerance: F64) -> List<List<Point>> {
  latitude = rng.choice([0.0, 0.0, -33.5, 47.0, 89.99]) else panic("there's a choice")
  stride = tolerance / 111_000.0 * (0.1 + 4.0 * rng.float().powi(2))
  climb = if rng.chance(0.4) { 0.0 } else { 8.0 * rng.float() }
  var lines = List<List<Point>>()
  for _ in 0..rng.between(1, 4) {
    var east = 0.0, north = 0.0, up = 0.0, points = List<Point>()
    for _ in 0..rng.between(2, 30) {
      east = 0.8 * east + stride * (2.0 * rng.float() - 1.0)
      north = 0.8 * north + stride * (2.0 * rng.float() - 1.0)
      up = 0.8 * up + climb * (2.0 * rng.float() - 1.0)
      points.push(Point.from_degrees(east / latitude.to_radians().cos(), latitude + north, up))
    }

    lines.push(points)
  }

  lines
}

test "tangles keep the guarantees when they're rounded, down to the least tolerance" (seed: u32) {
  var rng = random.new(seed)
  tolerance = rng.choice([1.0, 1.0, 1.5, 3.0, 10.0, 50.0]) else panic("there's a choice")
  decimals: Decimals = if rng.chance(0.7) { 5 } else { rng.between(6, 7) }
  _ = build_checked(tangle(edit rng, tolerance), Limits { ..limits, tolerance }, decimals)
}
