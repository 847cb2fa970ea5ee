// These tests run the real main on a simulated machine.
import random
import system { FakeDisk }
import server/scenarios { CommandResult, check_concurrent, read_file, run_command, write_file }
import ./geo { Point }
import ./geojson { collection, hike, note }
import ./written { Note, Route, Written, is_nothing_written, read_written }
import ./written_notes

const lake = hike("Lake", "[[8,47,900],[8.001,47,910],[8.002,47,910]]", `"by":"Ann"`)
const peak = hike("Peak", "[[8.001,47.001,950],[8.001,47.00003,910],[8,47.00003,900]]")
const view = note("Peak", "[8.0015,47.001]", `"text":"View"`)

const expected_network: Str = embed "../test/golden/network.geojson"
const expected_routes: Str = embed "../test/golden/routes.json"
const expected_report: Str = embed "../test/golden/report.txt"

fn with_tool(scene: fn()) {
  files: List<(Str, [u8])> = [("lake", lake), ("peak", peak), ("note", view), ("bad", "[]")]
  scenarios.run(main, autostart: false, files: files, scene)
}

test "the network and the routes are written" with scenarios {
  with_tool(() => {
    expect run_command("lake peak note -o map").exit_code == 0
    expect read_file("map/network.geojson") == expected_network
    expect read_file("map/routes.json") == expected_routes
  })
}

test "the report has each hike's shift, and the notes that moved far" with scenarios {
  with_tool(() => {
    expect run_command("lake peak note -o map") == CommandResult {}
    expect read_file("map/report.txt") == expected_report
  })
}

test "every note is written once, at the nearest place on its own route" (seed: u32)
    with scenarios {
  club = written_notes.draw_club(seed)
  with_tool(() => {
    write_file("hikes", club.hikes)
    write_file("notes", club.notes)
    expect run_command("notes hikes -o map") == CommandResult {}
    club.expect_notes_placed(read_written())
  })
}

test "the tolerance and the height gap can be set" with scenarios {
  with_tool(() => {
    write_file("high", hike("High", "[[8,47,910],[8.001,47,920],[8.002,47,920]]"))
    for (arguments, is_shared) in [
      ("lake peak", true),
      ("lake peak --tolerance 2.5", false),
      ("lake high", false),
      ("lake high --height-gap 12", true),
    ] {
      expect run_command("{arguments} -o map").exit_code == 0
      expect read_written().segments.any(segment => segment.hikes is ["Lake", _, ..]) == is_shared
    }
  })
}

test "bad input exits with 1, a wrong command line with 2, and a failed save with 3"
    with scenarios {
  with_tool(() => {
    expect run_command("x -o map")
      == CommandResult { exit_code: 1, stderr: "trailnet: \"x\": no such file or folder\n" }
    expect run_command("lake bad -o map").exit_code == 1
    expect is_nothing_written()
    for arguments in ["-o map", "lake", "lake -o map -t 0", "lake -o map -t nan"] {
      expect run_command(arguments).exit_code == 2
    }

    expect run_command("lake -o peak").exit_code == 3
  })
}

test "an input is never overwritten" with scenarios {
  with_tool(() => {
    write_file("map/network.geojson", lake)
    expect run_command("map/network.geojson -o map").exit_code == 1
    expect read_file("map/network.geojson") == lake
  })
}

test "two runs at once act as if one ran after the other" with scenarios {
  with_tool(() => check_concurrent("lake -o map", "peak lake -o map"))
}

fn outputs_saying(contents: Text) -> List<OutputFile> {
  ["network", "routes"].map(name => OutputFile { name, contents })
}

test "a power cut never leaves files from two runs"
    with Fs, Disk, FileInfo, FileControl = FakeDisk.new() {
  save(outputs_saying("old"), "map", [])
  Disk.power_loss_after = each(0..30)
  save(outputs_saying("new"), "map", []) catch _ {}
  Disk.restart(each(0..10))
  network = io.read("map/network")
  expect not io.exists("map/routes") or io.read("map/routes") == network
}

test "a hike whose elevations are all 0 is refused, and nothing is written" with scenarios {
  with_tool(() => {
    write_file("path", hike("H0", "[[8,47,0.0],[8.00262964,47,0.0]]"))
    write_file("bridge", hike("H1", "[[8.00131482,46.99910048,0],[8.00131482,47.00089952,0]]"))
    expect run_command("lake path bridge --out map") == CommandResult {
      exit_code: 1,
      stderr: "trailnet: path: every elevation of the hike \"H0\" is 0, which means unknown\n",
    }

    expect is_nothing_written()
  })
}

test "a hike with one elevation that isn't 0 is accepted, and so is a note at 0" with scenarios {
  with_tool(() => {
    write_file("beach", hike("H0", "[[8,47,0],[8.00131482,47,0.5],[8.00262964,47,0]]"))
    write_file("shell", note("H0", "[8.00065741,47.00001799,0]"))
    expect run_command("beach shell --out map") == CommandResult {}
    expect read_written().notes.size == 1
  })
}

// A level walk at 100 m. Halfway, it has 60 positions within 3 m of one place, from 97 to 103 m up.
const lunch: Str = embed "../test/lunch.geojson"
const listed_lunch = "\n\nRests whose heights were evened out:\nH0  8.002629  47.000001  5.9 m\n"

// Runs the command on these features, and expects it to succeed in silence.
fn map_for(features: [Text], options: Str = "") -> Written {
  write_file("in", collection(features))
  expect run_command("in --out map {options}") == CommandResult {}
  read_written()
}

test "a lunch stop with noisy heights adds no junction" with scenarios {
  with_tool(() => {
    report = map_for([lunch]).report
    expect report.contains("1 segment, 2 junctions, 0.40 km")
    expect report.ends_with(listed_lunch)
  })
}

test "a lunch stop with noisy heights stays off the bridge above it" with scenarios {
  bridge = hike("H1", "[[8.00262964,46.99910048,106],[8.00262964,47.00089952,106]]")
  with_tool(() => {
    report = map_for([lunch, bridge]).report
    expect report.contains(" 2 segments, 4 junctions")
    expect report.ends_with(listed_lunch)
  })
}

test "a tower that's climbed once keeps its heights, and isn't a lunch stop" with scenarios {
  up = "[8,47,100],[8.00262964,47,100],[8.00265594,47,110],[8.00262964,47.00001799,120]"
  down = "[8.00265594,47,110],[8.00262964,47,100],[8.00525928,47,100]"
  with_tool(() => {
    map = map_for([hike("H0", "[{up},{down}]")])
    expect not map.report.contains("Rests")
    expect map.segments.any(segment => segment.line.has([8.00262964, 47.00001799, 120.0]))
  })
}

// Returns positions that go up from 100 m and back ten times.
fn bobbing(place: Str, height: Int) -> Text {
  "[{place},100],[{place},{height}],".repeat(10) + "[{place},100]"
}

test "the report ends with the rests, in the order of the hikes and then of the walk"
    with scenarios {
  west = hike("West", "[{bobbing("8.02,47", 105)},{bobbing("8.01,47", 112)}]")
  south = hike("South", "[[-70,-33,100],{bobbing("-70,-33.001", 107)}]")
  expected = """
    "View"}

    Rests whose heights were evened out:
    West     8.020000   47.000000   5.0 m
    West     8.010000   47.000000  12.0 m
    South  -70.000000  -33.001000   7.0 m

    """
  with_tool(() => {
    expect map_for([west, peak, view, south]).report.ends_with(expected)
  })
}

const rest_under_bridge: Str = embed "../test/under_bridge.geojson"

// Levels the features by up to 20 m, and checks that the routes have the report's offsets. Returns
// the number of segments, and the report's rows on leveling.
fn leveled(features: [Text]) -> (Int, List<Text>) {
  map = map_for(features, "--level 20")
  rows = map.rows("Heights leveled")
  expect map.offsets() == rows.map(row => row.words().get(1)?.to_float() else panic("no offset"))
  (map.segments.size, rows)
}

test "a hike is leveled against one that comes later, once that one is settled" with scenarios {
  west = hike("H0", "[[8,47,100],[8.00788892,47,100]]")
  east = hike("H1", "[[8.01577785,47.00001799,95],[8.01051857,47.00001799,95]]")
  whole = hike("H2", "[[8,47.000009,108],[8.01577785,47.000009,108]]")
  with_tool(() => {
    expect leveled([west, east, whole])
      == (
        3,
        [
          "H0  +0.0 m  base",
          "H1  +5.0 m  against H2 for 0.40 km",
          "H2  -8.0 m  against H0 for 0.61 km",
        ],
      )
  })
}

test "a fixed hike stays where it is, even if it isn't first" with scenarios {
  low = hike("H0", "[[8,47,100],[8.00788892,47,100]]")
  high = hike("H1", "[[8,47.00001799,108],[8.00788892,47.00001799,108]]", `"fixed_heights":true`)
  with_tool(() => {
    expect leveled([low, high]) == (1, ["H0  +8.0 m  against H1 for 0.60 km", "H1  +0.0 m  fixed"])
  })
}

test "bridges, crossings and notes go by the leveled heights" with scenarios {
  path = hike("H0", "[[8,47,100],[8.00788892,47,100]]")
  round = hike(
    "H1",
    "[[8,47.000009,94],[8.00394446,47.000009,94],[8.00394446,47.00089952,94],"
      + "[8.00328705,47.00089952,100],[8.00328705,46.99910048,100],[8.0065741,46.99910048,94],"
      + "[8.0065741,47.00089952,94]]",
  )
  deck = note("H1", "[8.00328705,47.000009,100]", `"n":0`)
  with_tool(() => {
    expect leveled([path, round, deck])
      == (5, ["H0  +0.0 m  base", "H1  +6.0 m  against H0 for 0.31 km"])
    map = read_written()
    expect not map.junctions.any(junction => junction.coordinates.starts_with("[8.00328"))
    expect map.junctions.any(junction => junction.coordinates == "[8.0065741,47.00000004,100]")
    expect map.notes[0].original == [8.00328705, 47.000009, 100.0]
    expect map.notes[0].coordinates == "[8.00328705,47.000009,106]"
  })
}

test "a rest under a bridge doesn't run with it" with scenarios {
  bridge = hike("H0", "[[8.00262964,46.99730145,106],[8.00262964,47.00269855,106]]")
  with_tool(() => {
    expect leveled([bridge, rest_under_bridge]) == (2, ["H0  +0.0 m  base", "H1  +0.0 m  base"])
  })
}

test "a hike that drifts, or is too far off, isn't moved, and the report says why" with scenarios {
  flat = hike("H0", "[[8,47,100],[8.00788892,47,100]]")
  drifting = hike("H1", "[[8,47.00003598,105],[8.00788892,47.00003598,135]]")
  low = hike("H2", "[[8,46.99992804,69],[8.00788892,46.99992804,69]]")
  with_tool(() => {
    expect leveled([flat, drifting, low])
      == (
        3,
        [
          "H0  +0.0 m  base",
          "H1  +0.0 m  unsteady against H0",
          "H2  +0.0 m  needs +31.0 m against H0",
        ],
      )
  })
}

test "switchbacks are leveled arm by arm" with scenarios {
  up = hike(
    "H0",
    "[[7.99737036,47,100],[8,47,100],[8.00105186,47.00003598,108],"
      + "[8,47.00007196,116],[8.00105186,47.00010794,124],[8,47.00014392,132],"
      + "[8.00105186,47.0001799,140],[8,47.00021588,148],[8.00105186,47.00025186,156],"
      + "[8,47.00028785,164],[8.00105186,47.00032383,172],[8,47.00035981,180],"
      + "[8.00105186,47.00039579,188],[8,47.00043177,196]]",
  )
  down = hike(
    "H1",
    "[[8,47.00045875,203],[8.00105186,47.00042277,195],[8,47.00038679,187],"
      + "[8.00105186,47.00035081,179],[8,47.00031483,171],[8.00105186,47.00027885,163],"
      + "[8,47.00024287,155],[8.00105186,47.00020689,147],[8,47.00017091,139],"
      + "[8.00105186,47.00013493,131],[8,47.00009895,123],[8.00105186,47.00006297,115],"
      + "[8,47.00002699,107],[7.99737036,47.00002699,107]]",
  )
  with_tool(() => {
    expect leveled([up, down]) == (1, ["H0  +0.0 m  base", "H1  -7.0 m  against H0 for 1.16 km"])
  })
}

test "a wrong fixed_heights exits with 1 if it's used, and a wrong --level with 2" with scenarios {
  with_tool(() => {
    write_file("yes", lake.replace(`"by"`, `"fixed_heights":"yes","by"`))
    expect run_command("yes --out map --level 20") == CommandResult {
      exit_code: 1,
      stderr: "trailnet: yes: \"properties.fixed_heights\": must be true or false\n",
    }

    for limit in ["0", "0.9", "1000.1", "-5", "nan", "high"] {
      refused = run_command("lake --out map --level {limit}")
      expect refused.exit_code == 2 and refused.stderr.contains("--level")
    }

    expect is_nothing_written()
    for arguments in ["yes", "lake --level 1", "lake --level 1000"] {
      expect run_command("{arguments} --out map") == CommandResult {}
    }
  })
}

test "the offsets come between the table of shifts and the notes" with scenarios {
  rows = "Heights leveled:\nLake  +0.0 m  base\nPeak  +0.0 m  base\n\n"
  with_tool(() => {
    expect map_for([lake, peak, view], "--level 20").report
      == expected_report.replace("Notes that", rows + "Notes that")
  })
}

// Returns three hikes between the same few corners, each with two notes. Each device is steadily
// off, and `decimeters` is added to its heights, as a member would by hand.
fn recorded_club(seed: Int, decimeters: [Int]) -> List<Text> {
  var rng = random.new(seed), features = List<Text>()
  corners = List.filled_by(5, _ => (rng.below(6_000), rng.below(4_000), rng.between(500, 800)))
  for number, added in decimeters {
    error = rng.between(-150, 150)
    var places = List<Text>(), positions = List<Text>()
    for (east, north, up) in rng.sample(corners, 4) {
      place = "8.{(east + rng.below(30)).zero_pad(6)},47.{(north + rng.below(20)).zero_pad(6)}"
      positions.push("[{place},{F64(up + rng.below(10) + error + added) / 10.0}]")
      places.push("[{place}]")
    }

    name = "H{number}"
    features.push(hike(name, "[{positions.join(",")}]", "\"fixed_heights\":{rng.chance(0.2)}"))
    for position in [positions[1], places[2]] {
      features.push(note(name, position, `"text":"View"`))
    }
  }

  features
}

test "leveling writes what adding the reported offsets by hand does" (seed: u32) with scenarios {
  with_tool(() => {
    given = recorded_club(seed, [0, 0, 0])
    _ = leveled(given)
    map = read_written()
    decimeters = map.offsets().map(meters => (10.0 * meters).round().to_int_clamped(-999, 999))
    for number, added in decimeters {
      expect added.abs() <= if given[3 * number].contains(":true") { 0 } else { 200 }
    }

    by_hand = map_for(recorded_club(seed, decimeters))
    expect map.junctions == by_hand.junctions and map.segments == by_hand.segments
    expect map.routes.map(route => Route { ..route, height_offset_m: none }) == by_hand.routes
    expect map.notes.map(placed => Note { ..placed, original: [] })
      == by_hand.notes.map(placed => Note { ..placed, original: [] })
  })
}

test "a hike may be leveled to 0 everywhere, or beyond the range of the input" with scenarios {
  (surveyed, device, expected) = each(
    ("[[8,47,0],[8.01,47,0],[8.02,47,0.1]]", "[[8,47,5],[8.01,47,5]]", "-5.0"),
    ("[[8,47,10000],[8.01,47,10000]]", "[[8,47,9990],[8.01,47,9990],[8.02,47,10000]]", "+10.0"),
    ("[[8,47,9],[8.01,47,9]]", "[[8,47,1],[8,47,1.0000000001],[8.01,47,1]]", "+8.0"),
  )
  with_tool(() => {
    expect leveled([hike("H0", surveyed), hike("H1", device)]).1[1].contains(expected)
  })
}

fn lines_of(map: Written) -> List<Text> { map.segments.map(segment => segment.coordinates) }

const bend =
  "[[8.0000123,47.0000371,100.25],[8.0040168,47.0000449,104.5],[8.0040232,47.0020083,110.125]]"

const straight = "[[8.0000012,47.0000031,100],[8.0080021,47.0000031,100]]"

test "--decimals rounds a segment, and its length is that of the rounded line" with scenarios {
  (decimals, length, expected) = each(
    (5, 524.0, "[[8.00001,47.00004,100.25],[8.00402,47.00004,104.5],[8.00402,47.00201,110.125]]"),
    (
      6,
      522.8,
      "[[8.000012,47.000037,100.25],[8.004017,47.000045,104.5],[8.004023,47.002008,110.125]]",
    ),
  )
  with_tool(() => {
    map = map_for([hike("H0", bend)], "--decimals {decimals}")
    expect lines_of(map) == [expected]
    expect map.segments[0].length_m.is_near(length, 0.1)
  })
}

test "--decimals rounds west and south too, with no trailing zeros" with scenarios {
  south = hike("H0", "[[-70.1234561,-33.4999982,900],[-70.1200039,-33.5012341,930]]")
  with_tool(() => {
    map = map_for([south], "--decimals 5")
    expect lines_of(map) == ["[[-70.12346,-33.5,900],[-70.12,-33.50123,930]]"]
    expect map.junctions.map(junction => junction.coordinates)
      == ["[-70.12346,-33.5,900]", "[-70.12,-33.50123,930]"]
  })
}

test "--decimals rounds a note but not its original, and moved_m is between the two"
    with scenarios {
  with_tool(() => {
    map = map_for([hike("H0", straight), note("H0", "[8.0031278,47.0000412]")], "--decimals 5")
    expect lines_of(map) == ["[[8,47,100],[8.008,47,100]]"]
    expect map.notes.map(placed => placed.coordinates) == ["[8.00313,47,100]"]
    expect map.notes[0].moved_m == 4.58 and map.notes[0].original == [8.0031278, 47.0000412]
  })
}

test "the report lists a note that rounding takes beyond the tolerance" with scenarios {
  // The note is just under 10 m from the rounded trail, and then moves 0.37 m along it.
  features = [hike("H0", straight), note("H0", "[8.0000049,47.00008992]")]
  with_tool(() => {
    expect not map_for(features).report.contains("Notes that")
    expect map_for(features, "--decimals 5").report.contains("H0  10.0 m  to S1")
  })
}

test "--decimals works with --level" with scenarios {
  fork = "[[8.0000012,47.0000123,108],[8.0040033,47.0000123,108],[8.0040033,47.0030021,108]]"
  with_tool(() => {
    map = map_for([hike("H0", straight), hike("H1", fork)], "--decimals 5 --level 20")
    expect map.segments.map(segment => segment.coordinates.contains("[8.004,47,100]"))
      == [true, true, true]
    expect map.offsets() == [0.0, -8.0]
  })
}

test "--decimals leaves the positions of rests as they were" with scenarios {
  with_tool(() => {
    expect map_for([lunch], "--decimals 5").report.ends_with(listed_lunch)
  })
}

test "there are eight decimals without the option, and seven with --decimals 7" with scenarios {
  given = "[[8.00000012,47.00000018,100],[8.00100036,47.00000018,100]]"
  with_tool(() => {
    expect lines_of(map_for([hike("H0", given)])) == [given]
    expect lines_of(map_for([hike("H0", given)], "--decimals 7"))
      == ["[[8.0000001,47.0000002,100],[8.0010004,47.0000002,100]]"]
  })
}

test "no junction, segment or note has more decimals than were asked for" (
  seed: u32,
  decimals: Decimals,
) with scenarios {
  club = written_notes.draw_club(seed)
  with_tool(() => {
    write_file("hikes", club.hikes)
    write_file("notes", club.notes)
    expect run_command("notes hikes -o map --decimals {decimals}") == CommandResult {}
    map = read_written()
    expect map.notes.size == club.drawn_notes.size
    points = map.junctions.map(junction => junction.coordinates)
      + map.notes.map(placed => placed.coordinates)
    for places in points + lines_of(map) {
      for i, number in places.split(',').list() {
        digits = number.trim_chars(ascii_set("[]")).cut('.').1 else continue
        expect digits.size <= (if i % 3 == 2 { 3 } else { decimals }) and not digits.ends_with("0")
      }
    }
  })
}

test "a wrong --decimals exits with 2, and names the option" with scenarios {
  with_tool(() => {
    for decimals in ["4", "8", "5.5", "0", "-5", "five", "99999999999999999999", ""] {
      refused = run_command("lake --out map --decimals {decimals}")
      expect refused.exit_code == 2 and refused.stderr.contains("--decimals")
    }

    expect is_nothing_written()
    expect run_command("--help").stdout.contains("--decimals N")
  })
}

test "hikes that begin at 0 until they have a height are refused, and nothing is written"
    with scenarios {
  recorded = List.filled_by(50, i => {
    (east, north) = (8.0 + F64(i % 8) / 1e5, 47.0 + F64(i / 8) / 1e5)
    end = "[8.01,{47.0 + F64(i) / 1000.0},1550]"
    hike("H{i}", "[[{east},{north},0],[{east + 5e-5},{north},1500],{end}]")
  })

  with_tool(() => {
    for count in [1, 50] {
      write_file("in", collection(recorded[..count]))
      expect run_command("in --out map {each("", "--level 20")}") == CommandResult {
        exit_code: 1,
        stderr: `trailnet: in: "features[0].geometry.coordinates[0]": has an elevation of 0, `
          + "which means unknown, since the hike \"H0\" jumps there\n",
      }

      expect is_nothing_written()
    }
  })
}

test "real climbs from sea level are accepted" with scenarios {
  ladder = hike("H0", "[[8,47,0],[8,47,20],[8.0039445,47,20]]")
  slope = hike("H1", "[[8,47.0044976,0],[8.0039445,47.0044976,150]]")
  lift = hike("H2", "[[8,47.0089952,0.1],[8,47.0089952,72],[8.0039445,47.0089952,72]]")
  with_tool(() => {
    expect map_for([ladder, slope, lift]).report.contains(" 3 segments")
  })
}

test "hikes from one trailhead get a junction where they cross within a large gap" with scenarios {
  low = hike("H0", "[[8,47,500],[8.0019722,47.0005397,500],[8.0052593,46.9994603,500]]")
  high = hike("H1", "[[8,47,520],[8.0019722,46.9994603,520],[8.0052593,47.0005397,520]]")
  with_tool(() => {
    map = map_for([low, high], "--height-gap 25")
    expect map.report.contains(" 4 segments, 4 junctions")
    expect map.junctions.any(junction => junction.coordinates.starts_with("[8.003615"))
  })
}

test "a rest at one position becomes one point, whether its height or its position flickers"
    with scenarios {
  seconds = each(60, 2400, 3600)
  bobs = List.filled_by(seconds, i => "[8.004,47,500.{2 * (i % 2)}]")
  sways = List.filled_by(seconds, i => "[8.004000{i % 2},47.01,500]")
  first = hike("H0", "[[8,47,500],{bobs.join(",")},[8.008,47,500]]")
  second = hike("H1", "[[8,47.01,500],{sways.join(",")},[8.008,47.01,500]]")
  with_tool(() => {
    map = map_for([first, second])
    expect map.report.contains(" 2 segments, 4 junctions, 1.22 km")
    expect map.segments.all(segment => segment.line.size <= 5)
    expect map.segments[0].length_m.is_near(608.0, 1.0)
  })
}

// Returns the junctions that a hike passes within this many meters of 8°E 47°N, by their ids.
fn junctions_near_middle(map: Written, name: Str, meters: F64) -> List<Text> {
  middle = Point.from_degrees(8.0, 47.0, 0.0)
  var found = List<Text>()
  for segment in map.segments.filter(segment => segment.hikes.has(name)) {
    line = segment.line.map(position => Point.from_degrees(position[0], position[1], 0.0))
    if line[0].distance(middle) <= meters { found.push_unique(segment.from) }
    if line[line.size - 1].distance(middle) <= meters { found.push_unique(segment.to) }
  }

  found
}

test "two lines in between make no ladder from a path to the bridge above" with scenarios {
  path = hike("H0", "[[7.9973704,47,500],[8.0026296,47,500]]")
  bridge = hike("H1", "[[8,46.998201,506],[8,47.001799,506]]")
  low = hike("H2", "[[7.9978305,46.9989835,502],[8.0021695,47.0010165,502]]")
  high = hike("H3", "[[8.0017487,46.9986597,504],[7.9982513,47.0013403,504]]")
  with_tool(() => {
    map = map_for([path, bridge, low, high])
    passed = ["H0", "H1", "H2", "H3"].map(name => junctions_near_middle(map, name, 20.0))
    expect passed.all(junctions => junctions.size == 1) and passed[0] != passed[1]
  })
}

test "a line in between doesn't share a stretch with both a bridge and the path below"
    with scenarios {
  between = hike("H0", "[[7.9974098,46.9996672,503],[8.0025902,47.0002968,503]]")
  bridge = hike("H1", "[[7.9977254,46.9991005,506],[8.0022746,47.0008995,506]]")
  path = hike("H2", "[[7.9973704,47,500],[8.0026296,47,500]]")
  with_tool(() => {
    map = map_for([between, bridge, path])
    expect ["H1", "H2"].any(name => junctions_near_middle(map, name, 20.0).is_empty())
  })
}

test "steep hikes that cross at different heights stay apart for twice the tolerance"
    with scenarios {
  under = hike("H0", "[[7.99998537,46.99913694,223.04],[8.00002365,47.00139554,162.75]]")
  over = hike("H1", "[[8.00019623,46.99855703,253.36],[7.99982377,47.00129587,165.24]]")
  with_tool(() => {
    map = map_for([under, over])
    expect ["H0", "H1"].all(name => junctions_near_middle(map, name, 20.0).is_empty())
    expect map.segments.any(segment => segment.hikes == ["H0", "H1"])
  })
}

test "--decimals doesn't split a shared trail because of hikes a kilometer away" with scenarios {
  hikes = List.filled_by(4, i => {
    north = ["47", "47.000085", "47.010004", "47.010093"][i]
    hike("H{i}", "[[8,{north},100],[8.008,{north},100]]")
  })

  with_tool(() => {
    map = map_for(hikes, "--decimals 5")
    expect map.segments.count(segment => segment.hikes[0] == "H0") == 1
    expect map.segments.any(segment => segment.hikes == ["H0", "H1"])
  })
}
