import ./sketch { at, line }

fn shift(drawn: Str, route: Str) -> Text {
  found = measure(line(drawn), line(route), 10.0) else return "too far"
  "{found.largest.to_fixed(1)} {found.mean.to_fixed(1)}"
}

test "the largest and the mean shift" {
  expect shift("0,0 100,0", "0,0 37,0 100,0") == "0.0 0.0"
  expect shift("0,3 100,3", "0,0 100,0") == "3.0 3.0"
  expect shift("0,0 50,8 100,0", "0,0 100,0") == "8.0 4.0"
  expect shift("0,0 0,0,9", "0,2 0,2,9") == "2.0 2.0"
}

test "a route that strays, stops short, is reversed or skips a repeat is too far" {
  expect shift("0,0 100,0", each("0,0 50,11 100,0", "0,0 89,0", "11,0 100,0", "100,0 0,0"))
    == "too far"
  expect shift("0,0 100,0 0,0 100,0", "0,0 100,0") == "too far"
  expect shift("0,0 90,0 0,90 0,0", "0,0 0,90 90,0 0,0") == "too far"
}

// The textbook table for the distance between two lines, using only their points.
fn discrete_frechet(a: [Point], b: [Point]) -> F64 {
  var best = List.filled(a.size + 1, List.filled(b.size + 1, F64.infinity()))
  best[0][0] = 0.0
  for i, here in a {
    for j, there in b {
      best[i + 1][j + 1] =
        max(here.distance(there), min(best[i][j], min(best[i][j + 1], best[i + 1][j])))
    }
  }

  best[a.size][b.size]
}

type Meters = Int where 0 <= it <= 14

test "the largest shift matches a slow model" (a: [(Meters, Meters); 4], b: [(Meters, Meters); 4]) {
  drawn = a.map(((x, y)) => at(F64(x), F64(y)))
  route = b.map(((x, y)) => at(F64(x), F64(y)))

  // With points every half meter, the model overstates the distance by at most that much.
  model = discrete_frechet(geo.subdivide(drawn, 0.5), geo.subdivide(route, 0.5))
  found = measure(drawn, route, 25.0) else panic("the lines are close")
  expect model - 0.5 <= found.largest <= model + 0.005
}
