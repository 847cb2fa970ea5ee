// These tests run the real main on a simulated machine.
import system { FakeDisk }
import server/scenarios { CommandResult, check_concurrent, read_file, run_command, write_file }
import ./written_notes

const lake = `{"type":"Feature","properties":{"name":"Lake","by":"Ann"},"geometry":{"type":"LineString","coordinates":[[8,47,900],[8.001,47,910],[8.002,47,910]]}}`
const peak = `{"type":"Feature","properties":{"name":"Peak"},"geometry":{"type":"LineString","coordinates":[[8.001,47.001,950],[8.001,47.00003,910],[8,47.00003,900]]}}`
const note = `{"type":"Feature","properties":{"hike":"Peak","text":"View"},"geometry":{"type":"Point","coordinates":[8.0015,47.001]}}`

const expected_network: Str = embed "../test/golden/network.geojson"
const expected_routes: Str = embed "../test/golden/routes.json"
const expected_report: Str = embed "../test/golden/report.txt"

fn with_tool(scene: fn()) {
  files: List<(Str, [u8])> = [("lake", lake), ("peak", peak), ("note", note), ("bad", "[]")]
  scenarios.run(main, autostart: false, files: files, scene)
}

test "the network and the routes are written" with scenarios {
  with_tool(() => {
    expect run_command("lake peak note -o map").exit_code == 0
    expect read_file("map/network.geojson") == expected_network
    expect read_file("map/routes.json") == expected_routes
  })
}

test "the report has each hike's shift, and the notes that moved far" with scenarios {
  with_tool(() => {
    expect run_command("lake peak note -o map") == CommandResult {}
    expect read_file("map/report.txt") == expected_report
  })
}

test "every note is written once, at the nearest place on its own route" (seed: u32)
    with scenarios {
  club = written_notes.draw_club(seed)
  with_tool(() => {
    write_file("hikes", club.hikes)
    write_file("notes", club.notes)
    expect run_command("notes hikes -o map") == CommandResult {}
    [network, routes, report] = ["network.geojson", "routes.json", "report.txt"].map(name => {
      read_file("map/{name}") else panic("a file is missing")
    }) else panic("there are three")

    club.expect_notes_placed(network, routes, report)
  })
}

test "the tolerance and the height gap can be set" with scenarios {
  with_tool(() => {
    write_file(
      "high",
      lake
        .replace("Lake", "High")
        .replace(",90", ",91")
        .replace(",910],[8.002,47,910]", ",920],[8.002,47,920]"),
    )
    for (arguments, is_shared) in [
      ("lake peak", true),
      ("lake peak --tolerance 2.5", false),
      ("lake high", false),
      ("lake high --height-gap 12", true),
    ] {
      expect run_command("{arguments} -o map").exit_code == 0
      expect read_file("map/network.geojson")?.contains(`"hikes":["Lake",`) == is_shared
    }
  })
}

test "bad input exits with 1, a wrong command line with 2, and a failed save with 3"
    with scenarios {
  with_tool(() => {
    expect run_command("x -o map")
      == CommandResult { exit_code: 1, stderr: "trailnet: \"x\": no such file or folder\n" }
    expect run_command("lake bad -o map").exit_code == 1
    expect read_file("map/network.geojson") is none
    for arguments in ["-o map", "lake", "lake -o map -t 0", "lake -o map -t nan"] {
      expect run_command(arguments).exit_code == 2
    }

    expect run_command("lake -o peak").exit_code == 3
  })
}

test "an input is never overwritten" with scenarios {
  with_tool(() => {
    write_file("map/network.geojson", lake)
    expect run_command("map/network.geojson -o map").exit_code == 1
    expect read_file("map/network.geojson") == lake
  })
}

test "two runs at once act as if one ran after the other" with scenarios {
  with_tool(() => check_concurrent("lake -o map", "peak lake -o map"))
}

fn outputs_saying(contents: Text) -> List<OutputFile> {
  ["network", "routes"].map(name => OutputFile { name, contents })
}

test "a power cut never leaves files from two runs"
    with Fs, Disk, FileInfo, FileControl = FakeDisk.new() {
  save(outputs_saying("old"), "map", [])
  Disk.power_loss_after = each(0..30)
  save(outputs_saying("new"), "map", []) catch _ {}
  Disk.restart(each(0..10))
  network = io.read("map/network")
  expect not io.exists("map/routes") or io.read("map/routes") == network
}

fn hike_at(name: Str, positions: Str) -> Text {
  geometry = "\{\"type\":\"LineString\",\"coordinates\":{positions}}"
  "\{\"type\":\"Feature\",\"properties\":\{\"name\":\"{name}\"},\"geometry\":{geometry}}"
}

test "a hike whose elevations are all 0 is refused, and nothing is written" with scenarios {
  with_tool(() => {
    write_file("path", hike_at("H0", "[[8,47,0.0],[8.00262964,47,0.0]]"))
    write_file("bridge", hike_at("H1", "[[8.00131482,46.99910048,0],[8.00131482,47.00089952,0]]"))
    expect run_command("lake path bridge --out map") == CommandResult {
      exit_code: 1,
      stderr: "trailnet: path: every elevation of the hike \"H0\" is 0, which means unknown\n",
    }

    for name in ["network.geojson", "routes.json", "report.txt"] {
      expect read_file("map/{name}") is none
    }
  })
}

test "a hike with one elevation that isn't 0 is accepted, and so is a note at 0" with scenarios {
  with_tool(() => {
    write_file("beach", hike_at("H0", "[[8,47,0],[8.00131482,47,0.5],[8.00262964,47,0]]"))
    write_file(
      "shell",
      `{"type":"Feature","properties":{"hike":"H0"},"geometry":{"type":"Point","coordinates":[8.00065741,47.00001799,0]}}`,
    )
    expect run_command("beach shell --out map") == CommandResult {}
    expect read_file("map/network.geojson")?.contains(`"kind":"note"`) == true
  })
}

// A level walk at 100 m. Halfway, it has 60 positions within 3 m of one place, from 97 to 103 m up.
const lunch: Str = embed "../test/lunch.geojson"
const listed_lunch = "\n\nRests whose heights were evened out:\nH0  8.002629  47.000001  5.9 m\n"

fn report_for(hikes: [Str]) -> Text {
  write_file("in", "\{\"type\":\"FeatureCollection\",\"features\":[{hikes.join(",")}]}")
  expect run_command("in --out map") == CommandResult {}
  read_file("map/report.txt") else panic("the report is missing")
}

test "a lunch stop with noisy heights adds no junction" with scenarios {
  with_tool(() => {
    report = report_for([lunch])
    expect report.contains("1 segment, 2 junctions, 0.40 km")
    expect report.ends_with(listed_lunch)
  })
}

test "a lunch stop with noisy heights stays off the bridge above it" with scenarios {
  bridge = hike_at("H1", "[[8.00262964,46.99910048,106],[8.00262964,47.00089952,106]]")
  with_tool(() => {
    report = report_for([lunch, bridge])
    expect report.contains(" 2 segments, 4 junctions")
    expect report.ends_with(listed_lunch)
  })
}

test "a tower that's climbed once keeps its heights, and isn't a lunch stop" with scenarios {
  up = "[8,47,100],[8.00262964,47,100],[8.00265594,47,110],[8.00262964,47.00001799,120]"
  down = "[8.00265594,47,110],[8.00262964,47,100],[8.00525928,47,100]"
  with_tool(() => {
    expect not report_for([hike_at("H0", "[{up},{down}]")]).contains("Rests")
    expect read_file("map/network.geojson")?.contains("[8.00262964,47.00001799,120]") == true
  })
}

// Returns positions that go up from 100 m and back ten times.
fn bobbing(place: Str, height: Int) -> Text {
  "[{place},100],[{place},{height}],".repeat(10) + "[{place},100]"
}

test "the report ends with the rests, in the order of the hikes and then of the walk"
    with scenarios {
  west = hike_at("West", "[{bobbing("8.02,47", 105)},{bobbing("8.01,47", 112)}]")
  south = hike_at("South", "[[-70,-33,100],{bobbing("-70,-33.001", 107)}]")
  expected = """
    "View"}

    Rests whose heights were evened out:
    West     8.020000   47.000000   5.0 m
    West     8.010000   47.000000  12.0 m
    South  -70.000000  -33.001000   7.0 m

    """
  with_tool(() => {
    expect report_for([west, peak, note, south]).ends_with(expected)
  })
}
