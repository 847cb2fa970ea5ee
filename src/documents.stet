// Writes the network as GeoJSON, and the routes as JSON. Each record has a line to itself, so that
// the files are easy to read and to compare.
import json { Json }
import ./geo { Point }
import ./hikes { Hike, Note }
import ./network { Network, Segment }
import ./notes { Placement }
import ./offsets { Offset }

type Geometry = point(Position) | line(Line)
data Position { coordinates: [F64; 3] }
data Line { coordinates: List<[F64; 3]> }

Geometry is Json {
  tag = :member("type")
  point as "Point"
  line as "LineString"
}

type Properties = junction(JunctionEntry) | segment(SegmentEntry) | note(NoteEntry)
data JunctionEntry { id: Text }
data SegmentEntry { id: Text, from: Text, to: Text, length_m: F64, hikes: List<Text> }
data NoteEntry { hike: Text, segment: Text, moved_m: F64, original: List<F64>, note: json.RawJson }
Properties is Json { tag = :member("kind") }

data Feature { kind: Text = "Feature", properties: Properties, geometry: Geometry }
Feature is Json { kind as "type" }

type Direction = forward | backward
data StepEntry { segment: Text, direction: Direction }

data RouteEntry is Json {
  name: Text,
  properties: json.RawJson,
  height_offset_m: F64?,
  steps: List<StepEntry>,
}

fn junction_id(number: Int) -> Text { "J{number + 1}" }

pub fn segment_id(number: Int) -> Text { "S{number + 1}" }

// `placements` has those of each hike's notes.
pub fn network_geojson(drawn: [Hike], network: Network, placements: [List<Placement>]) -> Text {
  var features = List<Feature>()
  for number, point in network.junctions {
    features.push(point_feature(point, :junction(JunctionEntry { id: junction_id(number) })))
  }

  for number, segment in network.segments { features.push(segment_feature(drawn, number, segment)) }
  for number, hike in drawn {
    for i, note in hike.notes {
      features.push(note_feature(hike, note, placements[number][i]))
    }
  }

  records = features.map(feature => json.encode(feature)).join(",\n")
  "\{\"type\":\"FeatureCollection\",\"features\":[\n{records}\n]}\n"
}

fn point_feature(point: Point, properties: Properties) -> Feature {
  Feature { properties, geometry: :point(Position { coordinates: point.coordinates() }) }
}

fn segment_feature(drawn: [Hike], number: Int, segment: Segment) -> Feature {
  entry = SegmentEntry {
    id: segment_id(number),
    from: junction_id(segment.start),
    to: junction_id(segment.end),
    length_m: geo.length(segment.line).round_to(2),
    hikes: segment.hikes.map(hike => drawn[hike].name),
  }

  coordinates = segment.line.map(point => point.coordinates())
  Feature { properties: :segment(entry), geometry: :line(Line { coordinates }) }
}

fn note_feature(hike: Hike, note: Note, placement: Placement) -> Feature {
  entry = NoteEntry {
    hike: hike.name,
    segment: segment_id(placement.segment),
    moved_m: note.point.distance(placement.point).round_to(2),
    original: note.point.coordinates()[..if note.has_height { 3 } else { 2 }],
    note: note.properties,
  }

  point_feature(placement.point, :note(entry))
}

pub fn routes_json(drawn: [Hike], height_offsets: List<Offset>?, network: Network) -> Text {
  var records = List<Text>()
  for number, hike in drawn {
    steps = network.routes[number].steps.map(step => StepEntry {
      segment: segment_id(step.segment),
      direction: if step.is_reversed { :backward } else { :forward },
    })

    height_offset_m = height_offsets.map(all => offsets.meters(all[number].decimeters))
    entry = RouteEntry { name: hike.name, properties: hike.properties, height_offset_m, steps }
    records.push(json.encode(entry))
  }

  "[\n{records.join(",\n")}\n]\n"
}
