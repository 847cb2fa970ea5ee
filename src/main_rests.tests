// Runs the command on recordings with rests.
import server/scenarios
import ./geojson { hike }
import ./main { map_for, peak, view, with_tool }

// A level walk at 100 m. Halfway, it has 60 positions within 3 m of one place, from 97 to 103 m up.
const lunch: Str = embed "../test/lunch.geojson"
const listed_lunch = "\n\nRests whose heights were evened out:\nH0  8.002629  47.000001  5.9 m\n"

// Returns positions that go up from 100 m and back ten times.
fn bobbing(place: Str, height: Int) -> Text {
  "[{place},100],[{place},{height}],".repeat(10) + "[{place},100]"
}

test "a lunch stop with noisy heights adds no junction" with scenarios {
  with_tool(() => {
    report = map_for([lunch]).report
    expect report.contains("1 segment, 2 junctions, 0.40 km")
    expect report.ends_with(listed_lunch)
  })
}

test "a lunch stop with noisy heights stays off the bridge above it" with scenarios {
  bridge = hike("H1", "[[8.00262964,46.99910048,106],[8.00262964,47.00089952,106]]")
  with_tool(() => {
    report = map_for([lunch, bridge]).report
    expect report.contains(" 2 segments, 4 junctions")
    expect report.ends_with(listed_lunch)
  })
}

test "a tower that's climbed once keeps its heights, and isn't a lunch stop" with scenarios {
  up = "[8,47,100],[8.00262964,47,100],[8.00265594,47,110],[8.00262964,47.00001799,120]"
  down = "[8.00265594,47,110],[8.00262964,47,100],[8.00525928,47,100]"
  with_tool(() => {
    map = map_for([hike("H0", "[{up},{down}]")])
    expect not map.report.contains("Rests")
    expect map.segments.any(segment => segment.line.has([8.00262964, 47.00001799, 120.0]))
  })
}

test "the report ends with the rests, in the order of the hikes and then of the walk"
    with scenarios {
  west = hike("West", "[{bobbing("8.02,47", 105)},{bobbing("8.01,47", 112)}]")
  south = hike("South", "[[-70,-33,100],{bobbing("-70,-33.001", 107)}]")
  expected = """
    "View"}

    Rests whose heights were evened out:
    West     8.020000   47.000000   5.0 m
    West     8.010000   47.000000  12.0 m
    South  -70.000000  -33.001000   7.0 m

    """
  with_tool(() => {
    expect map_for([west, peak, view, south]).report.ends_with(expected)
  })
}

test "--decimals leaves the positions of rests as they were" with scenarios {
  with_tool(() => {
    expect map_for([lunch], "--decimals 5").report.ends_with(listed_lunch)
  })
}

test "a rest at one position becomes one point, whether its height or its position flickers"
    with scenarios {
  seconds = each(60, 2400, 3600)
  bobs = List.filled_by(seconds, i => "[8.004,47,500.{2 * (i % 2)}]")
  sways = List.filled_by(seconds, i => "[8.004000{i % 2},47.01,500]")
  first = hike("H0", "[[8,47,500],{bobs.join(",")},[8.008,47,500]]")
  second = hike("H1", "[[8,47.01,500],{sways.join(",")},[8.008,47.01,500]]")
  with_tool(() => {
    map = map_for([first, second])
    expect map.report.contains(" 2 segments, 4 junctions, 1.22 km")
    expect map.segments.all(segment => segment.line.size <= 5)
    expect map.segments[0].length_m.is_near(608.0, 1.0)
  })
}
