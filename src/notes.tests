import ./building
import ./sketch { default_limits, drawing, hike, line }

// Returns the segment and the point that a note on the first hike goes to.
fn placed(drawings: [Str], position: Str) -> Text {
  drawn = drawings.map(text => hike(line(text)))
  built = building.build(drawn, default_limits)
  has_height = position.count(",") == 2
  note = Note { point: line(position)[0], has_height, properties: drawn[0].properties }
  placement = place(note, built.routes[0].steps, built.segments, default_limits)
  "{placement.segment}: {drawing([placement.point])}"
}

test "a note goes to its own hike, even if another is nearer" {
  fork = ["0,0 100,0 200,0", "0,0 100,0 100,100"]
  expect placed(fork, "105,60") == "1: 105,0"
  expect placed(fork, "40,-3") == "0: 40,0"
  expect placed(fork, "900,0") == "1: 200,0"
}

test "a note at a junction goes to the segment that's walked first" {
  expect placed(["0,0 100,0 200,0", "100,0 100,100"], "100,0") == "0: 100,0"
}

test "a note's elevation chooses between a bridge and the path below" {
  over = ["-50,0 50,0 50,50 0,50,6 0,-50,6"]
  expect placed(over, "2,1,6") == "0: 0,1,6"
  expect placed(over, "2,1") == "0: 2,0"
}

// Some editors write 0 for every marker, and a GPS device can be tens of meters out.
test "a wrong elevation doesn't carry a note away along its trail" {
  slope = ["0,0 2000,0,600"]
  expect placed(slope, "1900,0,-1000") == "0: 1900,0,570"
  expect placed(slope, "1000,0,345") == "0: 1000,0,300"
  expect placed(slope, "1000,30,-1000") == "0: 1000,0,300"
}
