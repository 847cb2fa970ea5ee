# trailnet

Remodels separately drawn hikes as one network of junctions and shared trail segments. Each hike becomes a route through the network, and each note moves to the nearest segment of its own hike.

    stet build -o tmp/trailnet
    tmp/trailnet example/club.geojson --out tmp/map
    cat tmp/map/report.txt

| Option | Meaning |
|-|-|
| `-o`, `--out FOLDER` | Where to write. It's made if it's missing. |
| `-t`, `--tolerance METERS` | How far a point may move on the map. The default is 10. |
| `--height-gap METERS` | Lines farther apart in height than this are never joined. The default is 4. |

Set both a little above the disagreement between members' lines. Heights that a GPS device recorded often need a gap of 15 m or more. If the report shows far more segments than you expect, one of the two is too small.

It exits with 1 for input that it can't use, 2 for a wrong command line, and 3 if it can't write. 200 hikes of 10 km take about 8 seconds and 250 MB. A tolerance far from the lines' real accuracy, such as 1 m or 1000 m, can take minutes.

## Input
Give one or more GeoJSON files, like [example/club.geojson](example/club.geojson).
- A **hike** is a LineString of `[longitude, latitude, elevation]`, with a unique `name` among its properties.
- A **note** is a Point whose `hike` property names its hike. That can be left out if the file has just one hike. The elevation is optional.

Other properties are passed on. Where hikes share a trail, the one that comes first supplies its shape, so put the best-drawn first.

## Output
- **network.geojson** has features of three `kind`s. A `junction` has an `id`. A `segment` has an `id`, the junctions `from` and `to`, its `length_m` and its `hikes`. A `note` has its `hike`, its `segment`, its `original` position, `moved_m`, and its own properties as `note`.
- **routes.json** lists each hike's `steps` in order, each a `segment` and a `direction` of `forward` or `backward`.
- **report.txt** gives each hike's largest and mean shift and its length before and after, and lists the notes that moved farther than the tolerance.

## How it works
Hikes are sampled closely (src/tracks.stet) and laid one at a time, each along the trails already there where it can (src/weave.stet). Crossings and near misses then become junctions (src/junctions.stet), and the result is cut into segments (src/layout.stet).

## What's proved, checked and tested
**Proved**
- Cutting the laid hikes into segments loses nothing. Each route is its whole laid hike, unbroken and in the same direction, and every segment is on some route.
- Sampled points that are merged are all within reach of the place that they move to. No two of them differ by more than the height gap, or are marked as the upper and lower line of one crossing. Sampling, measuring distances and finding those crossings are only tested.
- A note goes to a segment of its own route, and no other segment of that route is nearer. Finding the nearest point of each segment is only tested.

**Checked on every run,** before anything is written: each route has no gap, and follows its drawn hike from start to end, in order, within the tolerance.

**Only tested:** that shared trails are stored once, that junctions appear where they should and not at bridges or switchbacks, and all reading and writing. Sharing and switchbacks are judged from the lines' shapes, so noisy lines occasionally get an extra short segment beside a junction or at the tip of a switchback.
