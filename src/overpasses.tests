import ./rests
import ./room { Room }
import ./sketch { default_limits, drawing, line }

fn tracks_of(drawings: [Str]) -> List<Track> {
  var all = drawings.map(text => rests.sample(line(text), default_limits, Room.empty()))
  _ = mark_all(edit all, default_limits)
  all
}

// Returns the first and last samples that have such a mark.
fn marked(track: Track, has_mark: fn(layer.Layer) -> Bool) -> Text {
  points = track.samples.filter(sample => has_mark(sample.layer)).map(sample => sample.point)
  drawing(points.first_items(1) + points.last_items(1))
}

test "a bridge marks both lines for twice the tolerance" {
  tracks = tracks_of(["-49,0,6 49,0,6", "1,-48 1,50"])
  expect marked(
    tracks[0],
    layer => layer.marks == [Mark { place: 0, divide: 1_003_000, is_upper: true }],
  ) == "-20,0,6 22,0,6"
  expect marked(
    tracks[1],
    layer => layer.marks == [Mark { place: 0, divide: 1_003_000, is_upper: false }],
  ) == "1,-21 1,21"
}

test "lines that cross within the height gap, or don't cross, aren't marked" {
  tracks = tracks_of(["-50,0 50,0", each("0,-50,4 0,50,4", "0,1,9 0,50,9")])
  expect tracks.all(track => marked(track, layer => not layer.marks.is_empty()) == "")
}

test "a tight spiral is marked, but no sample is on both sides" {
  samples = tracks_of(["-50,0 8,0 8,8,2 0,8,4 0,0,6 0,-50,6"])[0].samples
  expect samples.any(sample => sample.layer.marks.any(mark => mark.is_upper))
  expect samples.all(
    sample => sample.layer.marks.all(mark => mark.is_upper)
      or sample.layer.marks.all(mark => not mark.is_upper)
  )
}

test "a bridge is found wherever it crosses the way through a noisy rest" {
  rest = "0,5,3 0,-5,-3 ".repeat(20)
  east = F64(each(-10..11)) / 2.0 + 0.1
  tracks = tracks_of(["-50,0 -5.8,0 {rest} 5.8,0 50,0", "{east},-50,6 {east},50,6"])
  expect tracks[0].rests.size == 1
  expect tracks.all(track => marked(track, layer => not layer.marks.is_empty()) != "")
}
