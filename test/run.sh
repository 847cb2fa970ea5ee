#!/bin/sh
# Tries the built program, $PROGRAM, in an empty folder.
set -eu

cat > in.geojson <<'END'
{"type": "Feature", "properties": {"name": "Lake"},
 "geometry": {"type": "LineString", "coordinates": [[8, 47, 900], [8.001, 47, 910]]}}
END
"$PROGRAM" in.geojson --out map
grep -q Lake map/routes.json
"$PROGRAM" --help | grep -q usage
