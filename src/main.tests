// These tests run the real main on a simulated machine. They're about its files, options and exit
// codes. The other main_ files run it too, each on one subject, with the helpers that are here.
import system { FakeDisk }
import server/scenarios { CommandResult, check_concurrent, read_file, run_command, write_file }
import ./geojson { collection, feature, hike, note }
import ./written { Written, is_nothing_written, read_written }
import ./written_notes

pub const lake = hike("Lake", "[[8,47,900],[8.001,47,910],[8.002,47,910]]", `"by":"Ann"`)
pub const peak = hike("Peak", "[[8.001,47.001,950],[8.001,47.00003,910],[8,47.00003,900]]")
pub const view = note("Peak", "[8.0015,47.001]", `"text":"View"`)

// A flat trail, and a branch that comes down to its middle and follows it to its start.
const trail = "[[8,47,500],[8.004,47,500],[8.008,47,500]]"
const branch = "[[8.004,47.003,540],[8.004,47,500],[8,47,500]]"

const expected_network: Str = embed "../test/golden/network.geojson"
const expected_routes: Str = embed "../test/golden/routes.json"
pub const expected_report: Str = embed "../test/golden/report.txt"
const example: Str = embed "../example/club.geojson"
const readme: Str = embed "../README.md"

pub fn with_tool(scene: fn()) {
  files: List<(Str, [u8])> = [("lake", lake), ("peak", peak), ("note", view), ("bad", "[]")]
  scenarios.run(main, autostart: false, files: files, scene)
}

// Runs the command on these features, and expects it to succeed in silence.
pub fn map_for(features: [Text], options: Str = "") -> Written {
  write_file("in", collection(features))
  expect run_command("in --out map {options}") == CommandResult {}
  read_written()
}

fn routes_of(map: Written) -> List<Text> {
  map.routes.map(route => route.steps.map(step => "{step.segment} {step.direction}").join(", "))
}

fn outputs_saying(contents: Text) -> List<OutputFile> {
  ["network", "routes"].map(name => OutputFile { name, contents })
}

// What's written

test "the network and the routes are written" with scenarios {
  with_tool(() => {
    expect run_command("lake peak note -o map").exit_code == 0
    expect read_file("map/network.geojson") == expected_network
    expect read_file("map/routes.json") == expected_routes
  })
}

test "the report has each hike's shift, and the notes that moved far" with scenarios {
  with_tool(() => {
    expect run_command("lake peak note -o map") == CommandResult {}
    expect read_file("map/report.txt") == expected_report
  })
}

test "README.md shows the report that its example gives" with scenarios {
  with_tool(() => {
    write_file("club", example)
    expect run_command("club --out map") == CommandResult {}
    expect readme.replace("\n    ", "\n").contains("this report:\n\n{read_written().report}\n")
  })
}

test "hikes and notes are gathered from several files, in any order" with scenarios {
  track = feature("MultiLineString", "[{branch}]", `"name":"Peak"`)
  with_tool(() => {
    write_file("bench", note("Lake", "[8.006,47.00003]", `"text":"Bench"`))
    write_file("trail", hike("Lake", trail))
    write_file("track", collection([track, feature("Point", "[8.006,47]", `"text":"View"`)]))
    expect run_command("bench trail track --out map") == CommandResult {}
    map = read_written()
    expect routes_of(map) == ["S1 forward, S2 forward", "S3 forward, S1 backward"]
    expect map.notes.map(placed => "{placed.hike} {placed.moved_m.to_fixed(1)} {placed.segment}")
      == ["Lake 3.3 S2", "Peak 152.1 S3"]
    expect map.rows("Notes that moved farther than the tolerance")
      == [`Peak  152.1 m  to S3  {"text":"View"}`]
  })
}

test "every note is written once, at the nearest place on its own route" (seed: u32)
    with scenarios {
  club = written_notes.draw_club(seed)
  with_tool(() => {
    write_file("hikes", club.hikes)
    write_file("notes", club.notes)
    expect run_command("notes hikes -o map") == CommandResult {}
    club.expect_notes_placed(read_written())
  })
}

test "the tolerance and the height gap can be set" with scenarios {
  with_tool(() => {
    write_file("high", hike("High", "[[8,47,910],[8.001,47,920],[8.002,47,920]]"))
    for (arguments, is_shared) in [
      ("lake peak", true),
      ("lake peak --tolerance 2.5", false),
      ("lake high", false),
      ("lake high --height-gap 12", true),
    ] {
      expect run_command("{arguments} -o map").exit_code == 0
      expect read_written().segments.any(segment => segment.hikes is ["Lake", _, ..]) == is_shared
    }
  })
}

test "wider limits let a hike share a trail that's 12 m aside and 5 m below" with scenarios {
  high = hike("High", "[[8.008,47.000108,505],[8,47.000108,505]]")
  with_tool(() => {
    map = map_for([hike("Lake", trail), high], "-t 15 --height-gap 6")
    expect map.segments.size == 1 and routes_of(map) == ["S1 forward", "S1 backward"]
    expect map.report.contains("\nHigh         12.0 m ")
  })
}

// What's refused

test "bad input exits with 1, a wrong command line with 2, and a failed save with 3"
    with scenarios {
  with_tool(() => {
    expect run_command("x -o map")
      == CommandResult { exit_code: 1, stderr: "trailnet: \"x\": no such file or folder\n" }
    expect run_command("lake bad -o map").exit_code == 1
    expect is_nothing_written()
    for arguments in ["-o map", "lake", "lake -o map -t 0", "lake -o map -t nan"] {
      expect run_command(arguments).exit_code == 2
    }

    expect run_command("lake -o peak").exit_code == 3
  })
}

test "a refused run says why, writes nothing and leaves its inputs as they were" with scenarios {
  files: List<(Str, Text)> = [
    ("trail", hike("Lake", trail)),
    ("twin", hike("Lake", branch)),
    ("broken", feature("MultiLineString", "[{branch},{trail}]", `"name":"Peak"`)),
    ("lost", collection([hike("Lake", trail), note("Peak", "[8.006,47]")])),
    ("old/network.geojson", hike("Lake", trail)),
    ("plain", "not a folder\n"),
  ]
  (arguments, exit_code, reason) = each(
    ("broken --out map", 1, "unbroken"),
    ("trail twin --out map", 1, "earlier"),
    ("lost --out map", 1, "unknown"),
    ("old/network.geojson --out old", 1, "overwritten"),
    ("trail --out plain", 3, "plain"),
    ("trail --out map --tolerance 0.5", 2, "tolerance"),
  )
  with_tool(() => {
    for (name, contents) in files { write_file(name, contents) }
    refused = run_command(arguments)
    expect refused.exit_code == exit_code and refused.stderr.contains(reason)
    expect refused.stdout == "" and is_nothing_written()
    expect read_file("old/routes.json") is none and read_file("old/report.txt") is none
    for (name, contents) in files { expect read_file(name) == contents }
  })
}

test "a hike whose elevations are all 0 is refused, and nothing is written" with scenarios {
  with_tool(() => {
    write_file("path", hike("H0", "[[8,47,0.0],[8.00262964,47,0.0]]"))
    write_file("bridge", hike("H1", "[[8.00131482,46.99910048,0],[8.00131482,47.00089952,0]]"))
    expect run_command("lake path bridge --out map") == CommandResult {
      exit_code: 1,
      stderr: "trailnet: path: every elevation of the hike \"H0\" is 0, which means unknown\n",
    }

    expect is_nothing_written()
  })
}

test "a hike with one elevation that isn't 0 is accepted, and so is a note at 0" with scenarios {
  with_tool(() => {
    write_file("beach", hike("H0", "[[8,47,0],[8.00131482,47,0.5],[8.00262964,47,0]]"))
    write_file("shell", note("H0", "[8.00065741,47.00001799,0]"))
    expect run_command("beach shell --out map") == CommandResult {}
    expect read_written().notes.size == 1
  })
}

test "hikes that begin at 0 until they have a height are refused, and nothing is written"
    with scenarios {
  recorded = List.filled_by(50, i => {
    (east, north) = (8.0 + F64(i % 8) / 1e5, 47.0 + F64(i / 8) / 1e5)
    end = "[8.01,{47.0 + F64(i) / 1000.0},1550]"
    hike("H{i}", "[[{east},{north},0],[{east + 5e-5},{north},1500],{end}]")
  })

  with_tool(() => {
    for count in [1, 50] {
      write_file("in", collection(recorded[..count]))
      expect run_command("in --out map {each("", "--level 20")}") == CommandResult {
        exit_code: 1,
        stderr: `trailnet: in: "features[0].geometry.coordinates[0]": has an elevation of 0, `
          + "which means unknown, since the hike \"H0\" jumps there\n",
      }

      expect is_nothing_written()
    }
  })
}

test "real climbs from sea level are accepted" with scenarios {
  ladder = hike("H0", "[[8,47,0],[8,47,20],[8.0039445,47,20]]")
  slope = hike("H1", "[[8,47.0044976,0],[8.0039445,47.0044976,150]]")
  lift = hike("H2", "[[8,47.0089952,0.1],[8,47.0089952,72],[8.0039445,47.0089952,72]]")
  with_tool(() => {
    expect map_for([ladder, slope, lift]).report.contains(" 3 segments")
  })
}

// Saving

test "an input is never overwritten" with scenarios {
  with_tool(() => {
    write_file("map/network.geojson", lake)
    expect run_command("map/network.geojson -o map").exit_code == 1
    expect read_file("map/network.geojson") == lake
  })
}

test "two runs at once act as if one ran after the other" with scenarios {
  with_tool(() => check_concurrent("lake -o map", "peak lake -o map"))
}

test "a power cut never leaves files from two runs"
    with Fs, Disk, FileInfo, FileControl = FakeDisk.new() {
  save(outputs_saying("old"), "map", [])
  Disk.power_loss_after = each(0..30)
  save(outputs_saying("new"), "map", []) catch _ {}
  Disk.restart(each(0..10))
  network = io.read("map/network")
  expect not io.exists("map/routes") or io.read("map/routes") == network
}
