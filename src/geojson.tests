// Writes the GeoJSON that tests give to the program. Coordinates are JSON text, and properties are
// the text between an object's braces, so that a test can spell them as it likes.

pub fn feature(kind: Str, coordinates: Str, properties: Str = "") -> Text {
  geometry = `{"type":"` + kind + `","coordinates":` + coordinates + "}"
  `{"type":"Feature","properties":{` + properties + `},"geometry":` + geometry + "}"
}

pub fn hike(name: Str, positions: Str, more_properties: Str = "") -> Text {
  feature("LineString", positions, with_more("\"name\":\"{name}\"", more_properties))
}

pub fn note(hike_name: Str, position: Str, more_properties: Str = "") -> Text {
  feature("Point", position, with_more("\"hike\":\"{hike_name}\"", more_properties))
}

pub fn collection(features: [Text]) -> Text {
  `{"type":"FeatureCollection","features":[` + features.join(",") + "]}"
}

fn with_more(properties: Str, more: Str) -> Text {
  if more.is_empty() { properties } else { "{properties},{more}" }
}
