// The members' hikes and notes, and how they're read from GeoJSON.
import json
import ./geo { Point }

// These catch a mistyped position, and the values that devices write for an unknown elevation.
const max_leg_length = 100_000.0
pub const min_height = -1000.0
pub const max_height = 10_000.0

// A step to or from exactly 0 may always rise or fall this much, as on a ladder from the shore.
const max_step_at_zero = 20.0

// `properties` are passed on as the member wrote them, but on one line.
pub data Note { point: Point, has_height: Bool, properties: json.RawJson }

pub type Line = List<Point> where it.size >= 2

// Leveling never moves a hike that `is_fixed`.
pub data Hike {
  name: Text,
  line: Line,
  properties: json.RawJson,
  notes: List<Note> = [],
  is_fixed: Bool = false,
}

pub data BadInput { message: Text }

data LooseNote { file: Text, hike: Text, note: Note }

// Gathers the hikes of several files. A note may come before its hike, or in another file.
// The property fixed_heights is only read if the hikes are to be leveled.
pub type Collection {
  is_leveled: Bool,
  hikes: Map<Text, Hike> = Map(),
  notes: List<LooseNote> = [],
}

pub fn Collection.new(is_leveled: Bool = false) -> Collection { Collection { is_leveled } }

pub fn Collection.add_file(edit self, file: Str, contents: [u8]) {
  @add_features(file, json.parse(contents).root()) catch json.Error(e) {
    fail BadInput { message: "{file}: {e}" }
  }
}

fn Collection.add_features(edit self, file: Str, root: json.Node) {
  var features = List<json.Node>()
  match root.at("type").text() {
    "Feature" => features.push(root)
    "FeatureCollection" => for feature in root.at("features").items() { features.push(feature) }
    else => fail root.at("type").error("must be Feature or FeatureCollection")
  }

  var names = List<Text>()
  for feature in features {
    if is_note(feature) { continue }
    hike = @read_hike(file, feature)
    names.push(hike.name)
    @hikes[hike.name] = hike
  }

  for feature in features {
    if not is_note(feature) { continue }
    owner = feature.at("properties").at("hike")
    hike = if names is [only] and not owner.has_value() { only } else { owner.text() }
    @notes.push(LooseNote { file, hike, note: read_note(feature) })
  }
}

// Returns the hikes in the order that they were given, each with its notes.
pub fn Collection.finish(take self) -> List<Hike> {
  var hikes = take @hikes
  for loose in @notes {
    edit hike = hikes.get(loose.hike) else fail BadInput {
      message: "{loose.file}: a note is for the unknown hike {json.quote(loose.hike)}",
    }

    hike.notes.push(loose.note)
  }

  if hikes.is_empty() { fail BadInput { message: "there are no hikes in the input" } }
  hikes.values()
}

fn is_note(feature: json.Node) -> Bool { feature.at("geometry").at("type").text() == "Point" }

// A hike with several faults is refused for the first of them, in this order.
fn Collection.read_hike(self, file: Str, feature: json.Node) -> Hike {
  positions = find_positions(feature.at("geometry"))
  var line = read_points(positions)

  // The message counts positions as they're given, so this comes before the repeats are dropped.
  stray_zero = find_stray_zero(line)
  line.dedup()
  if line.size < 2 {
    fail positions.error("must have at least two different positions")
  }

  properties = feature.at("properties")
  name = properties.at("name").text(min: 1)
  if stray_zero is some(stray) {
    zero = positions.item(stray).error("has an elevation of 0, which means unknown")
    fail BadInput { message: "{file}: {zero}, since the hike {json.quote(name)} jumps there" }
  }

  is_fixed = @is_leveled and properties.at("fixed_heights").opt_bool() == true
  if @hikes.has(name) {
    fail properties.at("name").error("is the name of an earlier hike")
  }

  if is_all_zeros(line) {
    fail BadInput {
      message: "{file}: every elevation of the hike {json.quote(name)} is 0, which means unknown",
    }
  }

  Hike { name, line, properties: compact(properties), is_fixed }
}

fn find_positions(geometry: json.Node) -> json.Node {
  coordinates = geometry.at("coordinates")
  match geometry.at("type").text() {
    "LineString" => coordinates
    // Converters from GPX write a track this way, even if it has only one part.
    "MultiLineString" => {
      if coordinates.item(1).has_value() { fail coordinates.error("must be one unbroken line") }
      coordinates.item(0)
    }
    else => fail geometry.at("type").error("must be LineString for a hike, or Point for a note")
  }
}

// Some editors write 0 for every elevation, which would hide the hike's bridges.
fn is_all_zeros(points: [Point]) -> Bool { points.all(point => point.height == 0.0) }

// Some devices write 0 until they have a height. Returns the first 0 that's next to a jump.
fn find_stray_zero(points: [Point]) -> Int? {
  for i, leg in geo.legs(points) {
    if leg.start.rise(leg.end) <= max(max_step_at_zero, leg.length()) { continue }
    if leg.start.height == 0.0 { return i }
    if leg.end.height == 0.0 { return i + 1 }
  }

  none
}

fn read_points(positions: json.Node) -> List<Point> {
  var points = List<Point>()
  for position in positions.items() {
    if not position.item(2).has_value() { fail position.error("has no elevation") }
    point = read_point(position)
    if points.last() is some(previous) and previous.distance(point) > max_leg_length {
      fail position.error("is more than 100 km from the position before it")
    }

    points.push(point)
  }

  points
}

fn read_note(feature: json.Node) -> Note {
  position = feature.at("geometry").at("coordinates")
  Note {
    point: read_point(position),
    has_height: position.item(2).has_value(),
    properties: compact(feature.at("properties")),
  }
}

// A position with no elevation is put at sea level.
fn read_point(position: json.Node) -> Point {
  longitude = position.item(0).float()
  latitude = position.item(1).float()
  height = position.item(2).opt_float() else 0.0
  if not (-180.0 <= longitude <= 180.0) {
    fail position.error("needs a longitude from -180 to 180")
  }

  if not (-90.0 <= latitude <= 90.0) { fail position.error("needs a latitude from -90 to 90") }
  if not (min_height <= height <= max_height) {
    fail position.error("needs an elevation from -1000 to 10000 m")
  }

  Point.from_degrees(longitude, latitude, height)
}

fn compact(value: json.Node) -> json.RawJson {
  json.RawJson.read_json(value.json()) else panic("what json writes is JSON")
}
