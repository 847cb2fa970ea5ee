import ./sketch { at, line }

fn shift(drawn: Str, route: Str) -> Text {
  found = measure(line(drawn), line(route), 10.0) else return "too far"
  "{found.largest.to_fixed(1)} {found.mean.to_fixed(1)}"
}

test "the largest and the mean shift" {
  expect shift("0,0 100,0", "0,0 37,0 100,0") == "0.0 0.0"
  expect shift("0,3 100,3", "0,0 100,0") == "3.0 3.0"
  expect shift("0,0 50,8 100,0", "0,0 100,0") == "8.0 4.0"
  expect shift("0,0 0,0,9", "0,2 0,2,9") == "2.0 2.0"
}

test "a route that strays, stops short, is reversed or skips a repeat is too far" {
  expect shift("0,0 100,0", each("0,0 50,11 100,0", "0,0 89,0", "11,0 100,0", "100,0 0,0"))
    == "too far"
  expect shift("0,0 100,0 0,0 100,0", "0,0 100,0") == "too far"
  expect shift("0,0 90,0 0,90 0,0", "0,0 0,90 90,0 0,0") == "too far"
}

// Returns the drawn line's heights at the route's junctions, with a leash of 10 m by 4 m.
fn passed(drawn: Str, parts: [Str]) -> Text {
  leash = Leash { length: 10.0, rise: 4.0 }
  bands = heights_passed(line(drawn), parts.map(part => line(part)), leash) else return "too far"
  bands.map(band => "{(band.low - 1000.0).round()} to {(band.high - 1000.0).round()}").join(", ")
}

test "a junction is passed at the heights that are within the leash" {
  expect passed("0,0 100,0,20", ["0,0,1 50,0,10", "50,0,10 100,0,19"])
    == "0 to 0, 8 to 12, 20 to 20"
  expect passed("0,0,20 100,0", ["0,0,20 50,0,13", "50,0,13 100,0"]) == "20 to 20, 9 to 12, 0 to 0"
  expect passed("0,0 0,0,20", ["0,0 0,0,9", "0,0,9 0,0,20"]) == "0 to 0, 5 to 13, 20 to 20"
}

test "a route that's too high or too low anywhere is too far" {
  route = each("0,0,5 100,0", "0,0 100,0,-5", "0,0 50,0,5 100,0", "0,0 50,0,-5 100,0")
  expect passed("0,0 100,0", [route]) == "too far"
  expect passed(route, ["0,0 100,0"]) == "too far"
}

test "a route that takes a bridge and the path below it in the wrong order is too far" {
  expect passed("0,0 50,0 50,0,9 0,0,9 0,0", ["0,0 0,0,9 50,0,9 50,0 0,0"]) == "too far"
}

// The textbook table for the distance between two lines, using only their points.
fn discrete_frechet(a: [Point], b: [Point], apart: fn(Point, Point) -> F64) -> F64 {
  var best = List.filled(a.size + 1, List.filled(b.size + 1, F64.infinity()))
  best[0][0] = 0.0
  for i, here in a {
    for j, there in b {
      best[i + 1][j + 1] =
        max(apart(here, there), min(best[i][j], min(best[i][j + 1], best[i + 1][j])))
    }
  }

  best[a.size][b.size]
}

type Meters = Int where 0 <= it <= 14

test "the largest shift matches a slow model" (a: [(Meters, Meters); 4], b: [(Meters, Meters); 4]) {
  drawn = a.map(((x, y)) => at(F64(x), F64(y)))
  route = b.map(((x, y)) => at(F64(x), F64(y)))

  // With points every half meter, the model overstates the distance by at most that much.
  model = discrete_frechet(
    geo.subdivide(drawn, 0.5),
    geo.subdivide(route, 0.5),
    (here, there) => here.distance(there),
  )
  found = measure(drawn, route, 25.0) else panic("the lines are close")
  expect model - 0.5 <= found.largest <= model + 0.005
}

test "a leash that limits heights matches a slow model" (
  a: [(Meters, Meters, Meters); 3],
  b: [(Meters, Meters, Meters); 3],
) {
  drawn = a.map(((x, y, z)) => at(F64(x), F64(y), F64(z) / 2.0))
  route = b.map(((x, y, z)) => at(F64(x), F64(y), F64(z) / 2.0))

  // This is the model's shortest leash, of those that are twice as long as they're high.
  model = discrete_frechet(
    geo.subdivide(drawn, 0.5, 0.25),
    geo.subdivide(route, 0.5, 0.25),
    (here, there) => { max(here.distance(there), 2.0 * here.rise(there)) },
  )

  for (length, is_enough) in [(model + 0.005, true), (model - 0.5, false)] {
    leash = Leash { length, rise: length / 2.0 }
    if length > 0.004 {
      expect (heights_passed(drawn, [route], leash) is not none) == is_enough
    }
  }
}
