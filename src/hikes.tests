import ./geojson { collection, feature, note }

fn hike_at(positions: Str) -> Text { geojson.hike("a", positions) }

fn hike_named(name: Str) -> Text { geojson.hike(name, "[[8,47,900],[8.001,47,910]]") }

fn hike_fixed_by(value: Str) -> Text {
  geojson.hike("a", "[[8,47,1],[8,47,2]]", "\"fixed_heights\":{value}")
}

fn track_at(positions: Str) -> Text { feature("MultiLineString", "[{positions}]", `"name":"a"`) }

fn read_all(files: [Text], is_leveled: Bool = false) -> List<Hike> {
  var gathered = Collection.new(is_leveled)
  for contents in files { gathered.add_file("in", contents) }
  gathered.finish()
}

fn refusal(contents: Text) -> Text {
  _ = read_all([contents]) catch e { return e.message }
  "accepted"
}

test "a note finds its hike in another file" {
  mud = note("b", "[8,47]", `"text":"Mud"`)
  hikes = read_all([mud, collection([hike_named("a"), hike_named("b")])])
  expect hikes.map(hike => "{hike.name} {hike.notes.size}") == ["a 0", "b 1"]
  expect hikes[1].notes[0].properties.text() == `{"hike":"b","text":"Mud"}`
  expect not hikes[1].notes[0].has_height
}

test "a note needn't name the only hike in its file" {
  mud = feature("Point", "[8,47,900]", `"text":"Mud"`)
  hikes = read_all([hike_named("a"), collection([mud, hike_named("b")])])
  expect hikes.map(hike => hike.notes.size) == [0, 1]
  expect refusal(collection([mud, hike_named("a"), hike_named("b")])).contains("properties.hike")
}

test "a track in one part is a line, and a repeated position counts once" {
  track = track_at("[[8,47,1],[8,47,1],[8,47,2,99]]")
  expect read_all([track])[0].line.map(point => point.height) == [1.0, 2.0]
}

test "a mistake is reported with its place" {
  expect refusal(collection([hike_at("[[8,47,1],[8,47.1]]")]))
    == `in: "features[0].geometry.coordinates[1]": has no elevation`
}

test "bad input is refused" {
  expect refusal(hike_at("[[8,47,1],[8,47,1]]")).contains("two different positions")
  expect refusal(hike_at("[[181,47,1],[8,47,1]]")).contains("longitude")
  expect refusal(hike_at("[[8,91,1],[8,47,1]]")).contains("latitude")
  expect refusal(hike_at("[[8,47,-9999],[8,47,1]]")).contains("elevation from")
  expect refusal(hike_at("[[8,47,1],[0,0,0]]")).contains("100 km")
  expect refusal(feature("Polygon", "[]")).contains("must be LineString")
  expect refusal(feature("MultiLineString", "[[],[]]")).contains("unbroken")
  expect refusal(note("z", "[8,47]")).contains(`unknown hike "z"`)
  expect refusal(collection([hike_named("a"), hike_named("a")])).contains("earlier hike")
  expect refusal(hike_named("")).contains("properties.name")
  expect refusal(collection([])) == "there are no hikes in the input"
}

test "a damaged file is read or refused, with no panic" (position: u16, new_byte: u8?) {
  var input = collection([hike_named("a"), note("a", "[8,47]")]).into_bytes()
  index = Int(position) % input.size
  if new_byte is some(byte) { input[index] = byte } else { input.truncate(index) }

  var gathered = Collection.new()
  gathered.add_file("in", input) catch BadInput(_) { return }
  hikes = gathered.finish() catch BadInput(_) { return }
  expect hikes.all(hike => hike.line.size >= 2)
}

test "properties are kept whole, on one line" {
  properties = "\n  \"name\": \"a b\",\n  \"id\": 12345678901234567890\n"
  hikes = read_all([feature("LineString", "[[8,47,1],[8,47,2]]", properties)])
  expect hikes[0].properties.text() == `{"name":"a b","id":12345678901234567890}`
}

table Elevation | written: Str | is_zero: Bool {
  zero          | "0"          | true
  decimal_zero  | "0.0"        | true
  minus_zero    | "-0.0"       | true
  just_above    | "0.0001"     | false
  below         | "-2"         | false
}

test "a hike is refused just if all its elevations are 0, however they're written" (
  elevations: [Elevation; 3],
  is_track: Bool,
) {
  [start, middle, end] = elevations
  positions = "[[8,47,{start.written}],[8.1,47,{middle.written}],[8.2,47,{end.written}]]"
  hike = if is_track { track_at(positions) } else { hike_at(positions) }

  expect refusal(collection([hike_named("b"), hike]))
    == if elevations.all(height => height.is_zero) {
      `in: every elevation of the hike "a" is 0, which means unknown`
    } else {
      "accepted"
    }
}

// These are on both sides of each limit: 20 m, and a leg of 30.4 m. A stride of 0 may repeat a
// position.
table Height | written: Str | meters: F64 {
  zero       | "0"          | 0.0
  minus_zero | "-0.0"       | 0.0
  shore      | "0.1"        | 0.1
  ladder     | "20"         | 20.0
  tower      | "20.01"      | 20.01
  slope      | "30"         | 30.0
  cliff      | "31"         | 31.0
  pit        | "-31"        | -31.0
  summit     | "1500"       | 1500.0
}

data Stride { height: Height, legs: Int where 0 <= it <= 2 }

test "a hike is refused just if it jumps to or from 0, and the first such 0 is named" (
  strides: List<Stride>,
  is_leveled: Bool,
) {
  var positions: List<Text> = ["[7.9,47,5]"], legs = 0, jumps = List<Int>()
  for i, stride in strides {
    legs += stride.legs
    positions.push("[{8.0 + 0.0004 * F64(legs)},47,{stride.height.written}]")
    before = strides.get(i - 1) else continue
    rise = (stride.height.meters - before.height.meters).abs()
    if rise <= 20.0 or rise <= 30.4 * F64(stride.legs) { continue }
    if before.height.meters == 0.0 { jumps.push(i) }
    if stride.height.meters == 0.0 { jumps.push(i + 1) }
  }

  line = "[{positions.join(",")},[8.5,47,5]]"
  (hike, path) = each((hike_at(line), "coordinates"), (track_at(line), "coordinates[0]"))
  input = collection([hike, note("a", "[8,47,0]")])
  if jumps.min() is some(first) {
    expect read_all([input], is_leveled) fails BadInput {
      message: "in: \"features[0].geometry.{path}[{first}]\": has an elevation of 0, "
        + `which means unknown, since the hike "a" jumps there`,
    }
  } else {
    expect read_all([input], is_leveled)[0].notes.size == 1
  }
}

test "a stray 0 is refused before a name that's taken, and a hike of all zeros after it" {
  expect refusal(collection([hike_named("a"), hike_at("[[8,47,0],[8,47,900]]")]))
    .contains("jumps there")
  expect refusal(collection([hike_named("a"), hike_at("[[8,47,0],[8,47.1,0]]")]))
    .contains("earlier hike")
}

test "a hike is fixed just if fixed_heights is true" {
  for (value, is_fixed) in [("true", true), ("false", false), ("null", false)] {
    hikes = read_all([hike_fixed_by(value), hike_named("b")], is_leveled: true)
    expect hikes.map(hike => hike.is_fixed) == [is_fixed, false]
  }
}

test "any other fixed_heights is refused, but only for leveling" {
  hike = hike_fixed_by(each(`"yes"`, `"true"`, "1", "0", "[]", "\{}"))
  expect not read_all([hike])[0].is_fixed
  expect read_all([hike], is_leveled: true) fails BadInput {
    message: `in: "properties.fixed_heights": must be true or false`,
  }
}
