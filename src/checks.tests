import ./building { build }
import ./sketch { default_limits, hike, line }

// Builds the network with a gap of 6 m, and checks it against one of 4 m.
fn passes_narrower_check(drawings: [Str]) -> Bool {
  drawn = drawings.map(text => hike(line(text)))
  keeps_heights(build(drawn, Limits { ..default_limits, height_gap: 6.0 }), drawn, default_limits)
}

test "the check on every run refuses a route that has moved up or down too far" {
  expect passes_narrower_check(["0,0 100,0", "0,0 50,0,4 100,0"])
  expect not passes_narrower_check(["0,0 100,0", "0,0 50,0,5 100,0"])
}

test "the check on every run refuses a junction halfway between a bridge and the path below" {
  between = "-50,-50,3 50,50,3"
  expect passes_narrower_check([between, "-50,0,1 50,0,1", "0,-50,5 0,50,5"])
  expect not passes_narrower_check([between, "-50,0 50,0", "0,-50,5 0,50,5"])
  expect not passes_narrower_check([between, "-50,0 90,0 90,90 0,90,5 0,-50,5"])
  expect not passes_narrower_check([between, "0,0 50,0", "0,-50,5 0,0,5"])
}

test "the check on every run lets heights go only in a rest that the route lists" {
  drawn = [hike(line("0,0 49,0 {"50,2,9 50,-2,-9 ".repeat(10)} 51,0 100,0"))]
  var built = build(drawn, default_limits)
  expect keeps_heights(built, drawn, default_limits)
  built.routes[0].rests.clear()
  expect not keeps_heights(built, drawn, default_limits)
}
