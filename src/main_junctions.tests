// Runs the command on lines that cross, and looks at which of them get a junction.
import server/scenarios
import ./geo { Point }
import ./geojson { hike }
import ./main { map_for, with_tool }
import ./written { Written }

// Returns the junctions that a hike passes within this many meters of 8°E 47°N, by their ids.
fn junctions_near_middle(map: Written, name: Str, meters: F64) -> List<Text> {
  middle = Point.from_degrees(8.0, 47.0, 0.0)
  var found = List<Text>()
  for segment in map.segments.filter(segment => segment.hikes.has(name)) {
    line = segment.line.map(position => Point.from_degrees(position[0], position[1], 0.0))
    if line[0].distance(middle) <= meters { found.push_unique(segment.from) }
    if line[line.size - 1].distance(middle) <= meters { found.push_unique(segment.to) }
  }

  found
}

test "hikes from one trailhead get a junction where they cross within a large gap" with scenarios {
  low = hike("H0", "[[8,47,500],[8.0019722,47.0005397,500],[8.0052593,46.9994603,500]]")
  high = hike("H1", "[[8,47,520],[8.0019722,46.9994603,520],[8.0052593,47.0005397,520]]")
  with_tool(() => {
    map = map_for([low, high], "--height-gap 25")
    expect map.report.contains(" 4 segments, 4 junctions")
    expect map.junctions.any(junction => junction.coordinates.starts_with("[8.003615"))
  })
}

test "two lines in between make no ladder from a path to the bridge above" with scenarios {
  path = hike("H0", "[[7.9973704,47,500],[8.0026296,47,500]]")
  bridge = hike("H1", "[[8,46.998201,506],[8,47.001799,506]]")
  low = hike("H2", "[[7.9978305,46.9989835,502],[8.0021695,47.0010165,502]]")
  high = hike("H3", "[[8.0017487,46.9986597,504],[7.9982513,47.0013403,504]]")
  with_tool(() => {
    map = map_for([path, bridge, low, high])
    passed = ["H0", "H1", "H2", "H3"].map(name => junctions_near_middle(map, name, 20.0))
    expect passed.all(junctions => junctions.size == 1) and passed[0] != passed[1]
  })
}

test "a line in between doesn't share a stretch with both a bridge and the path below"
    with scenarios {
  between = hike("H0", "[[7.9974098,46.9996672,503],[8.0025902,47.0002968,503]]")
  bridge = hike("H1", "[[7.9977254,46.9991005,506],[8.0022746,47.0008995,506]]")
  path = hike("H2", "[[7.9973704,47,500],[8.0026296,47,500]]")
  with_tool(() => {
    map = map_for([between, bridge, path])
    expect ["H1", "H2"].any(name => junctions_near_middle(map, name, 20.0).is_empty())
  })
}

test "steep hikes that cross at different heights stay apart for twice the tolerance"
    with scenarios {
  under = hike("H0", "[[7.99998537,46.99913694,223.04],[8.00002365,47.00139554,162.75]]")
  over = hike("H1", "[[8.00019623,46.99855703,253.36],[7.99982377,47.00129587,165.24]]")
  with_tool(() => {
    map = map_for([under, over])
    expect ["H0", "H1"].all(name => junctions_near_middle(map, name, 20.0).is_empty())
    expect map.segments.any(segment => segment.hikes == ["H0", "H1"])
  })
}
