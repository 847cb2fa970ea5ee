// Runs the command with --level.
import random
import server/scenarios { CommandResult, run_command, write_file }
import ./geojson { hike, note }
import ./main { expected_report, lake, map_for, peak, view, with_tool }
import ./written { Note, Route, is_nothing_written, read_written }

const rest_under_bridge: Str = embed "../test/under_bridge.geojson"

// Levels the features by up to 20 m, and checks that the routes have the report's offsets. Returns
// the number of segments, and the report's rows on leveling.
fn leveled(features: [Text]) -> (Int, List<Text>) {
  map = map_for(features, "--level 20")
  rows = map.rows("Heights leveled")
  expect map.offsets() == rows.map(row => row.words().get(1)?.to_float() else panic("no offset"))
  (map.segments.size, rows)
}

// Returns three hikes between the same few corners, each with two notes. Each device is steadily
// off, and `decimeters` is added to its heights, as a member would by hand.
fn recorded_club(seed: Int, decimeters: [Int]) -> List<Text> {
  var rng = random.new(seed), features = List<Text>()
  corners = List.filled_by(5, _ => (rng.below(6_000), rng.below(4_000), rng.between(500, 800)))
  for number, added in decimeters {
    error = rng.between(-150, 150)
    var places = List<Text>(), positions = List<Text>()
    for (east, north, up) in rng.sample(corners, 4) {
      place = "8.{(east + rng.below(30)).zero_pad(6)},47.{(north + rng.below(20)).zero_pad(6)}"
      positions.push("[{place},{F64(up + rng.below(10) + error + added) / 10.0}]")
      places.push("[{place}]")
    }

    name = "H{number}"
    features.push(hike(name, "[{positions.join(",")}]", "\"fixed_heights\":{rng.chance(0.2)}"))
    for position in [positions[1], places[2]] {
      features.push(note(name, position, `"text":"View"`))
    }
  }

  features
}

test "a hike is leveled against one that comes later, once that one is settled" with scenarios {
  west = hike("H0", "[[8,47,100],[8.00788892,47,100]]")
  east = hike("H1", "[[8.01577785,47.00001799,95],[8.01051857,47.00001799,95]]")
  whole = hike("H2", "[[8,47.000009,108],[8.01577785,47.000009,108]]")
  with_tool(() => {
    expect leveled([west, east, whole])
      == (
        3,
        [
          "H0  +0.0 m  base",
          "H1  +5.0 m  against H2 for 0.40 km",
          "H2  -8.0 m  against H0 for 0.61 km",
        ],
      )
  })
}

test "a fixed hike stays where it is, even if it isn't first" with scenarios {
  low = hike("H0", "[[8,47,100],[8.00788892,47,100]]")
  high = hike("H1", "[[8,47.00001799,108],[8.00788892,47.00001799,108]]", `"fixed_heights":true`)
  with_tool(() => {
    expect leveled([low, high]) == (1, ["H0  +8.0 m  against H1 for 0.60 km", "H1  +0.0 m  fixed"])
  })
}

test "bridges, crossings and notes go by the leveled heights" with scenarios {
  path = hike("H0", "[[8,47,100],[8.00788892,47,100]]")
  round = hike(
    "H1",
    "[[8,47.000009,94],[8.00394446,47.000009,94],[8.00394446,47.00089952,94],"
      + "[8.00328705,47.00089952,100],[8.00328705,46.99910048,100],[8.0065741,46.99910048,94],"
      + "[8.0065741,47.00089952,94]]",
  )
  deck = note("H1", "[8.00328705,47.000009,100]", `"n":0`)
  with_tool(() => {
    expect leveled([path, round, deck])
      == (5, ["H0  +0.0 m  base", "H1  +6.0 m  against H0 for 0.31 km"])
    map = read_written()
    expect not map.junctions.any(junction => junction.coordinates.starts_with("[8.00328"))
    expect map.junctions.any(junction => junction.coordinates == "[8.0065741,47.00000004,100]")
    expect map.notes[0].original == [8.00328705, 47.000009, 100.0]
    expect map.notes[0].coordinates == "[8.00328705,47.000009,106]"
  })
}

test "a rest under a bridge doesn't run with it" with scenarios {
  bridge = hike("H0", "[[8.00262964,46.99730145,106],[8.00262964,47.00269855,106]]")
  with_tool(() => {
    expect leveled([bridge, rest_under_bridge]) == (2, ["H0  +0.0 m  base", "H1  +0.0 m  base"])
  })
}

test "a hike that drifts, or is too far off, isn't moved, and the report says why" with scenarios {
  flat = hike("H0", "[[8,47,100],[8.00788892,47,100]]")
  drifting = hike("H1", "[[8,47.00003598,105],[8.00788892,47.00003598,135]]")
  low = hike("H2", "[[8,46.99992804,69],[8.00788892,46.99992804,69]]")
  with_tool(() => {
    expect leveled([flat, drifting, low])
      == (
        3,
        [
          "H0  +0.0 m  base",
          "H1  +0.0 m  unsteady against H0",
          "H2  +0.0 m  needs +31.0 m against H0",
        ],
      )
  })
}

test "switchbacks are leveled arm by arm" with scenarios {
  up = hike(
    "H0",
    "[[7.99737036,47,100],[8,47,100],[8.00105186,47.00003598,108],"
      + "[8,47.00007196,116],[8.00105186,47.00010794,124],[8,47.00014392,132],"
      + "[8.00105186,47.0001799,140],[8,47.00021588,148],[8.00105186,47.00025186,156],"
      + "[8,47.00028785,164],[8.00105186,47.00032383,172],[8,47.00035981,180],"
      + "[8.00105186,47.00039579,188],[8,47.00043177,196]]",
  )
  down = hike(
    "H1",
    "[[8,47.00045875,203],[8.00105186,47.00042277,195],[8,47.00038679,187],"
      + "[8.00105186,47.00035081,179],[8,47.00031483,171],[8.00105186,47.00027885,163],"
      + "[8,47.00024287,155],[8.00105186,47.00020689,147],[8,47.00017091,139],"
      + "[8.00105186,47.00013493,131],[8,47.00009895,123],[8.00105186,47.00006297,115],"
      + "[8,47.00002699,107],[7.99737036,47.00002699,107]]",
  )
  with_tool(() => {
    expect leveled([up, down]) == (1, ["H0  +0.0 m  base", "H1  -7.0 m  against H0 for 1.16 km"])
  })
}

test "a hike may be leveled to 0 everywhere, or beyond the range of the input" with scenarios {
  (surveyed, device, expected) = each(
    ("[[8,47,0],[8.01,47,0],[8.02,47,0.1]]", "[[8,47,5],[8.01,47,5]]", "-5.0"),
    ("[[8,47,10000],[8.01,47,10000]]", "[[8,47,9990],[8.01,47,9990],[8.02,47,10000]]", "+10.0"),
    ("[[8,47,9],[8.01,47,9]]", "[[8,47,1],[8,47,1.0000000001],[8.01,47,1]]", "+8.0"),
  )
  with_tool(() => {
    expect leveled([hike("H0", surveyed), hike("H1", device)]).1[1].contains(expected)
  })
}

test "leveling writes what adding the reported offsets by hand does" (seed: u32) with scenarios {
  with_tool(() => {
    given = recorded_club(seed, [0, 0, 0])
    _ = leveled(given)
    map = read_written()
    decimeters = map.offsets().map(meters => (10.0 * meters).round().to_int_clamped(-999, 999))
    for number, added in decimeters {
      expect added.abs() <= if given[3 * number].contains(":true") { 0 } else { 200 }
    }

    by_hand = map_for(recorded_club(seed, decimeters))
    expect map.junctions == by_hand.junctions and map.segments == by_hand.segments
    expect map.routes.map(route => Route { ..route, height_offset_m: none }) == by_hand.routes
    expect map.notes.map(placed => Note { ..placed, original: [] })
      == by_hand.notes.map(placed => Note { ..placed, original: [] })
  })
}

test "the offsets come between the table of shifts and the notes" with scenarios {
  rows = "Heights leveled:\nLake  +0.0 m  base\nPeak  +0.0 m  base\n\n"
  with_tool(() => {
    expect map_for([lake, peak, view], "--level 20").report
      == expected_report.replace("Notes that", rows + "Notes that")
  })
}

test "a wrong fixed_heights exits with 1 if it's used, and a wrong --level with 2" with scenarios {
  with_tool(() => {
    write_file("yes", lake.replace(`"by"`, `"fixed_heights":"yes","by"`))
    expect run_command("yes --out map --level 20") == CommandResult {
      exit_code: 1,
      stderr: "trailnet: yes: \"properties.fixed_heights\": must be true or false\n",
    }

    for limit in ["0", "0.9", "1000.1", "-5", "nan", "high"] {
      refused = run_command("lake --out map --level {limit}")
      expect refused.exit_code == 2 and refused.stderr.contains("--level")
    }

    expect is_nothing_written()
    for arguments in ["yes", "lake --level 1", "lake --level 1000"] {
      expect run_command("{arguments} --out map") == CommandResult {}
    }
  })
}
