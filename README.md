# trailnet

Remodels separately drawn hikes as one network of junctions and shared trail segments. Each hike becomes a route through the network, and each note moves to the nearest segment of its own hike.

    stet build -o tmp/trailnet
    tmp/trailnet example/club.geojson --out tmp/map
    cat tmp/map/report.txt

| Option | Meaning |
|-|-|
| `-o`, `--out FOLDER` | Where to write. It's made if it's missing. |
| `-t`, `--tolerance METERS` | How far a point may move on the map. The default is 10. |
| `--height-gap METERS` | Lines farther apart in height than this are never joined. The default is 4. |
| `--level METERS` | Levels the hikes' heights, moving each up or down by at most this much. It's off by default. |
| `--decimals N` | [Rounds](#fewer-decimals) longitudes and latitudes to 5, 6 or 7 decimals. Without it, they have up to 8. |

Set the tolerance and the height gap a little above the disagreement between members' lines. Heights that a GPS device recorded often need a gap of 15 m or more. If the report shows far more segments than you expect, one of the two is too small, or the heights need [leveling](#leveling-heights). But a large height gap can merge a switchback's arms if the hike makes a side trip between them.

It exits with 1 for input that it can't use, 2 for a wrong command line, and 3 if it can't write. 200 hikes of 10 km take about 8 seconds and 350 MB. A tolerance far from the lines' real accuracy, such as 1 m or 1000 m, can take minutes.

## Input
Give one or more GeoJSON files, like [example/club.geojson](example/club.geojson).
- A **hike** is a LineString of `[longitude, latitude, elevation]`, with a unique `name` among its properties.
- A **note** is a Point whose `hike` property names its hike. That can be left out if the file has just one hike. The elevation is optional.

Some editors write 0 for an elevation that they don't know, so a hike whose elevations are all exactly 0 is refused. For a real walk at sea level, give at least one position another elevation, such as 0.1.

Some devices write 0 until they have a height. So a hike is also refused if it steps to or from an elevation of exactly 0, and that step rises or falls more than 20 m and more than its length on the map. That goes by the elevations as given, before any leveling. The message names the hike and the first such 0, counting its positions from 0. A real climb from sea level can start at 0.1, and a note may be at 0.

Other properties are passed on. Where hikes share a trail, the one that comes first supplies its shape, so put the best-drawn first.

## Output
- **network.geojson** has features of three `kind`s. A `junction` has an `id`. A `segment` has an `id`, the junctions `from` and `to`, its `length_m` and its `hikes`. A `note` has its `hike`, its `segment`, its `original` position, `moved_m`, and its own properties as `note`.
- **routes.json** lists each hike's `steps` in order, each a `segment` and a `direction` of `forward` or `backward`. With `--level`, it also has the hike's `height_offset_m`.
- **report.txt** gives each hike's largest and mean shift and its length before and after, then any offsets from leveling, and lists the notes that moved farther than the tolerance. It ends with any rests whose heights were evened out, in the order of the hikes and then of the walk: the hike, the longitude, the latitude and the span of the heights.

## Junctions
Trails that cross within the height gap get a junction, and so do those that touch or end within the tolerance of each other, unless they're already connected a short way round. **A short way round is at most 284 m** at the default tolerance, whatever the heights and the height gap. It's the sum of:
- three tolerances, for a bend
- 30 m for each meter between their heights, up to 120 m
- 13.3 times the distance between them, for a narrow fork, unless one ends there. At a crossing, that adds about two tolerances at most.

A switchback keeps its arms apart however long they are, if one hike walks both and climbs at 1 in 30 or more. But if they're more than three tolerances apart on the way round, and then cross or one ends at the other, they count as a loop and get their junction.

Lines that cross farther apart in height than the gap are a bridge and a path. They stay apart for twice the tolerance, and no chain of segments within the tolerance of their crossing leads from the one to the other, unless some hike really climbs between them there. A line at a height in between joins only one of them. If the hikes' heights disagree by more than the gap, the map is full of such crossings, and parting them can take up to three times as long.

## Fewer decimals
`--decimals 5` makes a smaller download. It rounds the longitude and latitude of every junction, segment position and note to the nearest, which moves them by at most 0.79 m, or 8 cm at 6 decimals. Lengths, shifts and `moved_m` are those of the rounded network. Elevations, a note's `original`, members' properties and the report's positions of rests aren't rounded any further.
- **The tolerance still holds.** Where rounding would take some hike beyond it, points get that much less room to move, so lines that are nearly a tolerance apart may be stored separately around that place. The rest of the map is shared and joined as it is without the option. Each such place adds about two segments. They're common at a tolerance of a few meters or less, so use 6 decimals there.
- A segment never has the same position, with the same elevation, twice in a row. One that rounds to a single position gets another between its ends, 1 mm higher, and has a length of 0.
- A note may sit a little beside its segment's line.

## Leveling heights
Devices often read a steady few meters high or low. Use `--level` if the hikes come from different devices, and a shared trail shows up several times or in many short segments. Unlike a large height gap, it keeps the bridges. Set it a little above the largest disagreement that you expect, such as `--level 20`, and give surveyed hikes the property `"fixed_heights": true`. False or null means not fixed, and any other value is refused.

Each hike gets one offset, rounded to 0.1 m, which is added to its elevations and its notes'. Everything else goes by those heights, but a note's `original` stays as given.

A hike *runs with* another along each unbroken stretch that keeps within the tolerance of it on the map, and has two points at least 20 tolerances apart. Their difference is the median along those stretches, by length. They're *steady* if two thirds of that length is within the height gap of the median.

Fixed hikes are settled first, at 0. Then the steady pair that runs together longest, of an unsettled hike and a settled one, gives the next offset, unless that's over the limit. If there's no such pair, the first remaining hike stays at 0. Under "Heights leveled:", the report has each hike's offset and its reason:

| Reason | Meaning |
|-|-|
| `fixed` | Its heights are fixed. |
| `against NAME for 0.61 km` | It was leveled to NAME, which it runs with for that far. |
| `base` | It runs with no hike that was settled before it. |
| `unsteady against NAME` | It wasn't moved. It runs with NAME longest, but their difference varies too much. |
| `needs +31.0 m against NAME` | It wasn't moved. It runs with NAME longest, but that offset is over the limit. |

- **Drift isn't corrected.** A device whose error changes during the walk still gets one offset, or none.
- **Separate trails that run one above the other may be leveled into one,** unless their hikes are fixed.
- With no fixed hike, heights follow the base's device, right or wrong.
- If most of what two hikes share is switchbacks, the offset can be out by the climb of an arm or more. That happens mainly with arms of under two and a half tolerances, and rarely with noisy recordings of longer ones.

For 200 hikes of 10 km, leveling adds 5 to 40% to the time. If they all share one trail and no pair can be leveled, it nearly doubles it.

## Rests with noisy heights
A recording jitters while the hiker rests. If it keeps within about 0.6 tolerances of its middle, and its heights span more than the gap and turn at least ten times, the heights between arriving and leaving are ignored. The rest becomes one point, or one short climb if the hike leaves at another height, and the report lists it.
- A noisy recording of a tower may pass for a rest and lose its climb, and so may a tower with a rest on it or right at its foot. So look through the list. A tower that's drawn once up and once down keeps its heights.
- The positions of arriving and leaving keep their heights. If those are meters off too, the hike may join a low bridge there, or leave a shared trail for a moment. A larger gap helps with the second.
- Jitter that strays farther is several rests or none, and may still be a knot of short segments, and slow. A larger tolerance helps.

## How it works
Any leveling comes first (src/leveling.stet). It finds the shared stretches (src/courses.stet), compares their heights arm by arm (src/pairing.stet and src/differences.stet) and settles the hikes (src/offsets.stet).

Noisy rests are found and evened out next (src/stays.stet and src/jitter.stet). Hikes are then sampled closely (src/tracks.stet), their other rests are gathered (src/rests.stet), and they're laid one at a time, each along the trails already there where it can (src/weave.stet). Crossings and near misses become junctions (src/junctions.stet). If that links a bridge to the path below, the lines there are each given one side, and the hikes are laid again (src/turns.stet), keeping to their first ways elsewhere (src/journal.stet). The result is cut into segments (src/layout.stet).

## What's proved, checked and tested
The proofs are about *samples*: a hike's drawn points, and more that are put between them. Inside a rest that was evened out, they're about the new heights. With `--level`, the proofs and checks of the network and the notes are about the leveled hikes.

**Proved,** for any run that finishes:
- Every hike gets an unbroken route, which passes all its samples in the order that they were drawn.
- Every segment is on some route.
- No sample moves farther than the tolerance on the map, or the height gap (plus 2 mm) up or down.
- Evening out a noisy rest moves no drawn point on the map, and changes heights only inside that rest. Finding the rests and printing them in the report are only tested.
- Samples that share a junction, or any other point of a trail, are within the height gap of each other, to the millimeter.
- Samples that are marked as a bridge never share a point with those marked as the path below it. Finding bridges and marking their samples are only tested.
- Every note of a hike goes to the nearest segment of that hike's route, and in a tie to the one that's walked first. Among places within the tolerance, its elevation counts toward which is nearest. It moves beyond the tolerance only if it has to. With `--decimals`, it's placed like this on the rounded segments, and then rounded itself.
- Leveling adds one offset to all of a hike's elevations and its notes', to the nanometer, and moves nothing on the map. The network is built from those hikes, and the notes are placed by them.
- The offset that's found for a hike is never more than the limit, and is 0 if the hike is fixed. Offsets that were all 0 would meet this. Finding the right ones, passing them on and printing them are only tested.

**Where the proofs stop.**
- They don't say that trails are shared or joined, or that switchbacks keep their arms. Any map within the two limits would meet them.
- They don't rule out a turn from a bridge to the path below by way of other lines. Every run searches for such turns, and parts the lines until it finds none, but that search is only tested.
- Samples in a row may move to one point, so a short step back can vanish from a route.
- They take distances and the other geometry as given. They don't cover reading the input, or simplifying, rounding and writing the segments. So for the routes as they're written, the tolerance and the height gap are checked on every run, and not proved.

**Checked on every run,** on the final coordinates and before anything is written. With `--decimals`, a failure that rounding can explain builds the network again, with room for rounding around each such place. Any other is a bug, and the command stops with 101.
- Each route has no gap, and follows its drawn hike from start to end, in order, within the tolerance and the height gap. Inside a rest that the report lists, this check and the next use the evened heights.
- All the passes through a junction are within the height gap of each other, each at some place within the tolerance of it. Both checks of heights allow a centimeter for rounding. On a slope this one can't tell a bridge from the path beside it.

**Only tested,** mostly on random scenes:
- Bridges get no junction, unless both lines use the same ladder there. The scenes have bent lines, hikes over themselves, spirals, bridges that several hikes share, hikes with a ladder each, and lines at a height in between. Tangles of hikes are tried at limits from 1 to 1000 m, and the other scenes at six likely pairs of limits.
- On the finished map, no chain of segments within the tolerance of such a crossing leads from the one line to the other, and they share no junction within twice the tolerance. Steps that really climb, and lines that keep clear of the crossing, still join both.
- Trails that cross within the height gap are joined, on slopes and at angles down to about a degree, and also if they're connected a long way round.
- Shared trails are stored once, even at a lift, or a ladder whose drawings don't cross each other.
- A noisy rest adds no junction: alone, at a hike's end, on a shared trail or lift, or under a bridge. An hour of it takes under 3 seconds.
- A rest at one position becomes one point, whether its height or its position flickers. An hour of that takes under 3 seconds too.
- Switchbacks keep their arms apart, even if an earlier hike drew only part of them.
- The stretches that hikes share, the median and the choice of offsets are those that plain searches give. A rest adds no length, and switchbacks are compared arm by arm.
- With `--level`, the network and the routes are those that adding the reported offsets by hand gives. slow/leveling_time.py checks that it at most doubles the time.
- With `--decimals`, every position is the nearest with that many decimals, no segment repeats one, and lengths and `moved_m` go by them. Rounded tangles keep both limits, down to a tolerance of 1 m. Hikes are written the same whatever rounding does to others far away, and a trail is split only around the place that needs it.
- The written notes are where a plain search of the written network puts them.
- The geometry, the checks above, and all reading and writing.

All the test data is synthetic. Sharing and switchbacks are judged from the lines' shapes, so noisy lines occasionally get an extra short segment beside a junction or at the tip of a switchback. Noisy heights can also make a gentle switchback look like a turn back.
