// Runs the command with --decimals.
import server/scenarios { CommandResult, run_command, write_file }
import ./geo { Decimals }
import ./geojson { hike, note }
import ./main { map_for, with_tool }
import ./written { Written, is_nothing_written, read_written }
import ./written_notes

const bend =
  "[[8.0000123,47.0000371,100.25],[8.0040168,47.0000449,104.5],[8.0040232,47.0020083,110.125]]"

const straight = "[[8.0000012,47.0000031,100],[8.0080021,47.0000031,100]]"

fn lines_of(map: Written) -> List<Text> { map.segments.map(segment => segment.coordinates) }

test "--decimals rounds a segment, and its length is that of the rounded line" with scenarios {
  (decimals, length, expected) = each(
    (5, 524.0, "[[8.00001,47.00004,100.25],[8.00402,47.00004,104.5],[8.00402,47.00201,110.125]]"),
    (
      6,
      522.8,
      "[[8.000012,47.000037,100.25],[8.004017,47.000045,104.5],[8.004023,47.002008,110.125]]",
    ),
  )
  with_tool(() => {
    map = map_for([hike("H0", bend)], "--decimals {decimals}")
    expect lines_of(map) == [expected]
    expect map.segments[0].length_m.is_near(length, 0.1)
  })
}

test "--decimals rounds west and south too, with no trailing zeros" with scenarios {
  south = hike("H0", "[[-70.1234561,-33.4999982,900],[-70.1200039,-33.5012341,930]]")
  with_tool(() => {
    map = map_for([south], "--decimals 5")
    expect lines_of(map) == ["[[-70.12346,-33.5,900],[-70.12,-33.50123,930]]"]
    expect map.junctions.map(junction => junction.coordinates)
      == ["[-70.12346,-33.5,900]", "[-70.12,-33.50123,930]"]
  })
}

test "there are eight decimals without the option, and seven with --decimals 7" with scenarios {
  given = "[[8.00000012,47.00000018,100],[8.00100036,47.00000018,100]]"
  with_tool(() => {
    expect lines_of(map_for([hike("H0", given)])) == [given]
    expect lines_of(map_for([hike("H0", given)], "--decimals 7"))
      == ["[[8.0000001,47.0000002,100],[8.0010004,47.0000002,100]]"]
  })
}

test "no junction, segment or note has more decimals than were asked for" (
  seed: u32,
  decimals: Decimals,
) with scenarios {
  club = written_notes.draw_club(seed)
  with_tool(() => {
    write_file("hikes", club.hikes)
    write_file("notes", club.notes)
    expect run_command("notes hikes -o map --decimals {decimals}") == CommandResult {}
    map = read_written()
    expect map.notes.size == club.drawn_notes.size
    points = map.junctions.map(junction => junction.coordinates)
      + map.notes.map(placed => placed.coordinates)
    for places in points + lines_of(map) {
      for i, number in places.split(',').list() {
        digits = number.trim_chars(ascii_set("[]")).cut('.').1 else continue
        expect digits.size <= (if i % 3 == 2 { 3 } else { decimals }) and not digits.ends_with("0")
      }
    }
  })
}

test "--decimals rounds a note but not its original, and moved_m is between the two"
    with scenarios {
  with_tool(() => {
    map = map_for([hike("H0", straight), note("H0", "[8.0031278,47.0000412]")], "--decimals 5")
    expect lines_of(map) == ["[[8,47,100],[8.008,47,100]]"]
    expect map.notes.map(placed => placed.coordinates) == ["[8.00313,47,100]"]
    expect map.notes[0].moved_m == 4.58 and map.notes[0].original == [8.0031278, 47.0000412]
  })
}

test "the report lists a note that rounding takes beyond the tolerance" with scenarios {
  // The note is just under 10 m from the rounded trail, and then moves 0.37 m along it.
  features = [hike("H0", straight), note("H0", "[8.0000049,47.00008992]")]
  with_tool(() => {
    expect not map_for(features).report.contains("Notes that")
    expect map_for(features, "--decimals 5").report.contains("H0  10.0 m  to S1")
  })
}

test "--decimals doesn't split a shared trail because of hikes a kilometer away" with scenarios {
  hikes = List.filled_by(4, i => {
    north = ["47", "47.000085", "47.010004", "47.010093"][i]
    hike("H{i}", "[[8,{north},100],[8.008,{north},100]]")
  })

  with_tool(() => {
    map = map_for(hikes, "--decimals 5")
    expect map.segments.count(segment => segment.hikes[0] == "H0") == 1
    expect map.segments.any(segment => segment.hikes == ["H0", "H1"])
  })
}

test "--decimals works with --level" with scenarios {
  fork = "[[8.0000012,47.0000123,108],[8.0040033,47.0000123,108],[8.0040033,47.0030021,108]]"
  with_tool(() => {
    map = map_for([hike("H0", straight), hike("H1", fork)], "--decimals 5 --level 20")
    expect map.segments.map(segment => segment.coordinates.contains("[8.004,47,100]"))
      == [true, true, true]
    expect map.offsets() == [0.0, -8.0]
  })
}

test "a wrong --decimals exits with 2, and names the option" with scenarios {
  with_tool(() => {
    for decimals in ["4", "8", "5.5", "0", "-5", "five", "99999999999999999999", ""] {
      refused = run_command("lake --out map --decimals {decimals}")
      expect refused.exit_code == 2 and refused.stderr.contains("--decimals")
    }

    expect is_nothing_written()
    expect run_command("--help").stdout.contains("--decimals N")
  })
}
