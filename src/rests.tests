import ./guarantees { build_checked }
import ./sketch { at, default_limits, drawing, line }

fn spans(drawn: [Point]) -> List<F64> {
  find_noisy(drawn, default_limits, Room.empty()).map(rest => rest.span.round_to(2))
}

// Returns a level walk with a stop, which goes this far to and fro at these heights.
fn stop_at(heights: [F64], sway: F64) -> List<Point> {
  stop =
    List.filled_by(heights.size, i => at(50.0, if i % 2 == 0 { sway } else { -sway }, heights[i]))
  line("0,0 49,0") + stop + line("51,0 100,0")
}

fn up_and_down(turns: Int, noise: F64) -> List<F64> {
  List.filled_by(turns, i => if i % 2 == 0 { noise } else { -noise })
}

test "heights have to turn ten times, and a height that's repeated is no turn" {
  sway = each(0.0, 0.2, 2.0, 5.0)
  repeats = each(1, 3)
  for (turns, rests) in [(9, 0), (10, 1)] {
    heights = up_and_down(turns, 3.0).flat_map(height => List.filled(repeats, height))
    expect spans(stop_at(heights, sway)) == List.filled(rests, 6.0)
  }
}

test "heights within the gap aren't evened out" {
  expect spans(stop_at(up_and_down(40, 2.0), 2.0)) == []
  expect spans(stop_at(up_and_down(40, 2.005), 2.0)) == [4.01]
}

test "noisy heights aren't evened out if the hiker strays too far, or walks on" {
  expect spans(stop_at(up_and_down(40, 3.0), 7.0)) == []

  heights = up_and_down(400, 3.0)
  stroll = List.filled_by(400, i => at(F64(i) / 2.0, 0.0, heights[i]))
  expect spans(stroll + stroll.reversed()) == []
}

test "a quiet rest at the top of a tower keeps its height" {
  rest = "52,2,30 48,-2,31 ".repeat(20)
  expect spans(line("0,0 50,0 50,0,30 {rest} 50,0,30 50,0 100,0")) == []
}

test "a tower beside a noisy rest keeps its height" {
  rest = "50,2,3 50,-2,-3 ".repeat(20)
  built = build_checked([line("0,0 50,0 {rest} 50,0 55,0 55,0,30 55,0 100,0")], default_limits)
  expect built.segments.map(segment => drawing(segment.line)) == ["0,0 55,0 55,0,30 55,0 100,0"]
}

// Not even rounding sets the points of the second climb apart on the map.
test "two hikes that rest at the same short climb share all of it" {
  lines = ["201.1,2.4,3 200,-1.5,-3 ", "198.4,1.8,3 201.6,-2.1,-3 "].map(rest => {
    line("150,0 199,0 {rest.repeat(6)} 201,0,6 250,0,6")
  })

  expect build_checked(lines, default_limits).segments.size == 1
}
