# trailnet

A hiking club's members each draw or record their own hikes, so a popular trail turns up many times, a little differently each time. This command turns those lines into one network, in which each stretch of trail is stored once and trails meet at junctions. Each hike becomes a route through the network, and each of its notes moves to the nearest segment of that route. Elevations tell a real junction from a bridge or a switchback.

## Running it
Build the command, and give it your GeoJSON files and a folder to write to. This example has three hikes and two notes.

    stet build -o tmp/trailnet
    tmp/trailnet example/club.geojson --out tmp/map
    cat tmp/map/report.txt

The folder now holds the network in network.geojson, the routes in routes.json, and this report:

    Drawn:   3 hikes, 4.54 km
    Network: 7 segments, 6 junctions, 3.02 km
    Limits:  tolerance 10 m, height gap 4 m

    Hike              Largest shift  Mean shift    Drawn    Route  Steps
    Lake loop                 4.0 m       0.5 m  1.96 km  1.97 km      4
    Summit                    5.0 m       1.2 m  1.85 km  1.86 km      6
    Ridge and bridge          0.0 m       0.0 m  0.73 km  0.73 km      2

    Notes that moved farther than the tolerance:
    Lake loop  21.2 m  to S3  {"hike":"Lake loop","text":"Swimming spot"}

The 4.54 km that were drawn need only 3.02 km of trail, and no hike had to shift by more than 5 m. One note was 21 m from its hike, so it's listed for someone to look at.

Two limits decide what counts as the same trail. The **tolerance** is how far a point may move on the map. The **height gap** is how far apart in height two lines may be and still be joined. Set each a little above the disagreement between your members' lines. Heights that a GPS device recorded often need a gap of 15 m or more. If the report shows far more segments than you expect, one of the limits is too small, or the heights need [leveling](#leveling-heights).

| Option | Meaning |
|-|-|
| `-o`, `--out FOLDER` | This is where to write. The folder is made if it's missing. |
| `-t`, `--tolerance METERS` | This sets the tolerance. The default is 10. |
| `--height-gap METERS` | This sets the height gap. The default is 4. |
| `--level METERS` | This [levels](#leveling-heights) the hikes, moving each up or down by at most this much. It's off by default. |
| `--decimals N` | This [rounds](#fewer-decimals) longitudes and latitudes to 5, 6 or 7 decimals. Without it, they have up to 8. |

The command exits with 1 for input that it can't use, 2 for a wrong command line, and 3 if it can't write. Two hundred well-drawn hikes of 10 km take about 10 seconds and 350 MB.

## What's proved and what's only tested
The proofs are about *samples*, which are a hike's drawn points and more that are put between them. Inside a [rest](#rests) that was evened out, they're about the new heights. With `--level`, they're about the leveled hikes.

**These are proved** for any run that finishes:
- Every hike gets an unbroken route, which passes all its samples in the order that they were drawn.
- Every segment is on some route.
- No sample moves farther than the tolerance on the map, or the height gap (plus 2 mm) up or down.
- Samples that share a junction, or any other point of a trail, are within the height gap of each other, to the millimeter.
- Samples that are marked as a bridge never share a point with those marked as the path below it.
- Evening out a noisy rest moves no drawn point on the map, and changes heights only inside that rest.
- Every note of a hike goes to the nearest segment of that hike's route, and moves beyond the tolerance only if it has to. With `--decimals`, it's placed like this on the rounded segments, and then rounded itself.
- Leveling adds one offset to all of a hike's elevations and its notes', to the nanometer, and moves nothing on the map. The network is built from those hikes, and the notes are placed by them.
- The offset that's found for a hike is never more than `--level`, and is 0 if the hike is fixed.

**These are checked on every run,** on the final coordinates and before anything is written:
- Each route has no gap, and follows its drawn hike from start to end, in order, within the tolerance and the height gap.
- All the passes through a junction are within the height gap of each other.

**The rest is only tested,** on synthetic data and mostly on random scenes:
- Shared trails are stored once, trails that cross are joined, and switchbacks keep their arms. Any map within the two limits would meet the proofs.
- Bridges are found and marked, and no chain of other lines leads from one to the path below. Every run searches for such chains, but that search isn't proved.
- Rests are found, become one point, and are listed in the report if they were noisy.
- Leveling finds the right offsets, passes them on and prints them. Offsets that were all 0 would meet the proofs.
- The input is read correctly, and the segments are simplified, rounded and written correctly. The geometry and the checks above are only tested too.

There's [more on the proofs and tests](#more-on-the-proofs-and-tests) below.

## Known limits
- **Heights that disagree are costly.** At the default limits, 200 recordings from devices about 8 m off took 134 s and 1.2 GB, where they took 23 s and 581 MB before turns off bridges were searched for. Leveled, with wider limits, they take 17 s. Many dense, noisy recordings of one trail can also take minutes, and so can a tolerance far from the lines' accuracy, such as 1 m or 1000 m.
- **A trail may be stored more than once** if its recordings are noisy or their heights drift, which leveling doesn't correct. Rarely, that happens even to a hike and its exact reverse. Noise can also add a short segment beside a junction or at a switchback's tip.
- **A route can gain or lose a short turn back.** Rarely, a straight hike gets a dead end that nobody drew. A real step back of under two tolerances along an earlier hike's trail may be left out.
- **Switchbacks can be merged or get false junctions.** Arms within both limits are merged if different hikes drew them, or if the hike made a side trip between them. At a large height gap, two hikes that meet end to end on long switchbacks may get a false junction. Noisy heights can cause either fault.
- **Adding a hike can remove a junction,** with no warning, if its heights are off enough to make the crossing look like a bridge. Leveling can mend that.
- **Leveling can join separate trails** that run one above the other, unless their hikes are fixed. If two hikes share mostly switchbacks, the offset can be out by an arm's climb or more, mainly with arms of under two and a half tolerances.
- **A noisy rest can mislead.** A recorded tower, or one with a rest on it or at its foot, may lose its climb, so look through the report's list. If the heights of arriving and leaving are meters off, the hike may join a low bridge there, or briefly leave a shared trail, which a larger gap helps. Jitter that strays far can become a slow knot of segments, which a larger tolerance helps.
- **`--decimals 5` splits many shared trails at a tolerance of a few meters or less,** and the report doesn't say that rounding was the cause. Use 6 decimals there.
- **The report's mean shift is rough** where a line weaves across its route. It can be twice too large, or far too small.
- **A note at elevation 0 is believed,** so it goes to the lowest part of its route that's within the tolerance.
- **A viewer may draw some lines elsewhere.** Two hikes that meet on the 180th meridian get a segment that's drawn round the world. A leg of tens of kilometers is taken as the shortest way over the earth, so a hike that seems to end on it may get no junction.
- **A feature's `id` is dropped,** for hikes and notes alike.
- **A failed write loses the last good routes and report.** A run that succeeds resets those two files' permissions.

## The fine print
[NOTES.md](NOTES.md) has the rules that must always hold, and the details that aren't here.

### Input
Give one or more GeoJSON files, like [example/club.geojson](example/club.geojson).
- A **hike** is a LineString of `[longitude, latitude, elevation]`, with a unique `name` among its properties. One with no elevations is refused, since its bridges couldn't be told from junctions.
- A **note** is a Point whose `hike` property names its hike. That can be left out if the file has just one hike. The elevation is optional.

Other properties are passed on. Where hikes share a trail, the one that comes first supplies its shape, so put the best-drawn first.

Some editors write 0 for an elevation that they don't know, so a hike whose elevations are all exactly 0 is refused. For a real walk at sea level, give at least one position another elevation, such as 0.1.

Some devices write 0 until they have a height. So a hike is also refused if it steps to or from an elevation of exactly 0, and that step rises or falls more than 20 m and more than its length on the map. The message names the hike and the first such 0, counting its positions from 0. A real climb from sea level can start at 0.1, and a note may be at 0.

### Output
- **network.geojson** has features of three `kind`s. A `junction` has an `id`. A `segment` has an `id`, the junctions `from` and `to`, its `length_m` and its `hikes`. A `note` has its `hike`, its `segment`, its `original` position, `moved_m`, and its own properties as `note`.
- **routes.json** lists each hike's `steps` in order, each a `segment` and a `direction` of `forward` or `backward`. With `--level`, it also has the hike's `height_offset_m`.
- **report.txt** gives each hike's largest and mean shift and its length before and after, then any offsets from leveling, and lists the notes that moved farther than the tolerance. It ends with any rests whose heights were evened out, in the order of the hikes and then of the walk. Each has its hike, its longitude, its latitude and the span of its heights.

A note goes to its own hike however far away that is. Its elevation, if it has one, chooses among the places within the tolerance of it, such as a bridge and the path below. If there are none, it goes to the nearest place on the map. In a tie, the segment that's walked first wins.

### Junctions
Trails that cross within the height gap get a junction, and so do those that touch or end within the tolerance of each other at one height. They get none if that would move some hike too far, or if they're already connected a short way round. **A short way round is at most 284 m** at the default tolerance, whatever the heights and the height gap. It's the sum of three parts:
- A bend gets three tolerances.
- A climb gets 30 m for each meter between the trails' heights, up to 120 m.
- A narrow fork gets 13.3 times the distance between the trails, unless one ends there. At a crossing, that adds about two tolerances at most.

A switchback keeps its arms apart however long they are, if one hike walks both and climbs at 1 in 30 or more. But if they're more than three tolerances apart on the way round, and then cross or one ends at the other, they count as a loop and get their junction.

Lines that cross farther apart in height than the gap are a bridge and a path. They stay apart for twice the tolerance, and no chain of segments within the tolerance of their crossing leads from the one to the other, unless some hike really climbs between them there. A line at a height in between joins only one of them.

### Fewer decimals
`--decimals 5` makes a smaller download. It rounds the longitude and latitude of every junction, segment position and note to the nearest, which moves them by at most 0.79 m, or 8 cm at 6 decimals. Lengths, shifts, `moved_m` and the report's list of notes are those of the rounded network. Elevations, a note's `original`, members' properties and the report's positions of rests aren't rounded any further.
- **The tolerance still holds.** Where rounding would take some hike beyond it, points get that much less room to move, so lines that are nearly a tolerance apart may be stored separately around that place. Each such place adds about two segments. The rest of the map is shared and joined as it is without the option.
- A segment never has the same position, with the same elevation, twice in a row. One that rounds to a single position gets another between its ends, 1 mm higher, and has a length of 0.
- A note may sit a little beside its segment's line.

### Leveling heights
Devices often read a steady few meters high or low. Use `--level` if the hikes come from different devices, and a shared trail shows up several times or in many short segments. Unlike a large height gap, it keeps the bridges. Set it a little above the largest disagreement that you expect, such as `--level 20`, and give surveyed hikes the property `"fixed_heights": true`. Only `--level` reads that property. It takes false or null as not fixed, and refuses any other value.

Each hike gets one offset, rounded to 0.1 m, which is added to its elevations and to any that its notes have. Everything else goes by those heights, but a note's `original` stays as given.

A hike *runs with* another along each unbroken stretch that keeps within the tolerance of it on the map, and has two points at least 20 tolerances apart. Their difference is the median along those stretches, by length. They're *steady* if two thirds of that length is within the height gap of the median.

Fixed hikes are settled first, at 0. Then the steady pair that runs together longest, of an unsettled hike and a settled one, gives the next offset, unless that's over the limit. If there's no such pair, the first remaining hike stays at 0. So with no fixed hike, heights follow that one's device, right or wrong. Under "Heights leveled:", the report has each hike's offset and its reason:

| Reason | Meaning |
|-|-|
| `fixed` | Its heights are fixed. |
| `against NAME for 0.61 km` | It was leveled to NAME, which it runs with for that far. |
| `base` | It runs with no hike that was settled before it. |
| `unsteady against NAME` | It wasn't moved. It runs with NAME longest, but their difference varies too much. |
| `needs +31.0 m against NAME` | It wasn't moved. It runs with NAME longest, but that offset is over the limit. |

For 200 hikes of 10 km, leveling adds 5 to 40% to the time. If they all share one trail and no pair can be leveled, it nearly doubles it.

### Rests
A recording jitters while the hiker rests. Jitter that keeps within about 0.6 tolerances of its middle becomes one point, and adds no junction of its own.

A rest is *noisy* if its heights span more than the gap, and turn from rising to falling, or back, at least ten times. The positions of arriving and leaving keep their heights, and the heights between them are ignored. The rest becomes one point, or one short climb if the hike leaves at a clearly different height, and the report lists it. A tower that's drawn once up and once down keeps its heights.

### More on the proofs and tests
The proofs take distances and the other geometry as given, and stop before the segments are simplified, rounded and written. That's why the written routes are checked on every run. Samples in a row may move to one point, so the proofs don't stop a short step back from vanishing. How a note's elevation and a tie decide its segment is proved.

The checks on every run use the evened heights inside a rest that the report lists, and allow a centimeter of height for rounding. A pass through a junction may be anywhere within the tolerance of it, so on a slope that check can't tell a bridge from the path beside it. With `--decimals`, a failure that rounding can explain builds the network again. Any other is a bug, and the command stops with 101.

The tests cover these cases in particular:
- Bridges get no junction, unless both lines use the same ladder there. The scenes have bent lines, hikes over themselves, spirals, bridges that several hikes share, hikes with a ladder each, and lines at a height in between. Tangles of hikes are tried at limits from 1 to 1000 m, and the other scenes at six likely pairs of limits.
- On the finished map, no chain of segments within the tolerance of such a crossing leads from the one line to the other, and they share no junction within twice the tolerance. Steps that really climb, and lines that keep clear of the crossing, still join both.
- Trails that cross within the height gap are joined, on slopes and at angles down to about a degree, and also if they're connected a long way round.
- Shared trails are stored once, even at a lift, or a ladder whose drawings don't cross each other.
- A noisy rest adds no junction when it's alone, at a hike's end, on a shared trail or lift, or under a bridge. A rest at one position becomes one point, whether its height or its position flickers. An hour of either takes under 3 seconds.
- Switchbacks keep their arms apart, even if an earlier hike drew only part of them.
- The stretches that hikes share, the median and the choice of offsets are those that plain searches give. A rest adds no length, and switchbacks are compared arm by arm.
- With `--level`, the network and the routes are those that adding the reported offsets by hand gives.
- With `--decimals`, every position is the nearest with that many decimals, no segment repeats one, and lengths and `moved_m` go by them. Rounded tangles keep both limits, down to a tolerance of 1 m. Hikes are written the same whatever rounding does to others far away, and a trail is split only around the place that needs it.
- The written notes are where a plain search of the written network puts them.

### Finding your way in the code
A run goes through the modules of src/ in this order:
1. main.stet reads the options, and hikes.stet reads the hikes.
2. leveling.stet levels them, if that's asked for. It finds the shared stretches (courses.stet), compares their heights arm by arm (pairing.stet and differences.stet) and settles the hikes (offsets.stet).
3. sampling.stet samples each hike closely. It gathers the rests, whose kinds rests.stet describes, and marks the bridges, whose whole rule overpasses.stet describes.
4. weave.stet lays the hikes one at a time, each along the trails already there where it can. junctions.stet joins crossings and near misses, and turns.stet looks for turns off a bridge.
5. network.stet cuts the result into segments, and checks.stet checks them. building.stet runs steps 3 to 5, and says when it has to go round again.
6. notes.stet places the notes, and documents.stet and report.stet make the text of the files.

`stet prove` proves the claims, and `stet test --scripts` runs the tests, along with the scripts in test/ that try large inputs. slow/leveling_time.py is run by hand, and checks that leveling at most doubles the time. The tests draw their hikes with sketch.tests and canvas.tests, write GeoJSON with geojson.tests, and read the output with written.tests. guarantees.tests, written_notes.tests and the slow models repeat some of the program's logic on purpose, so keep them apart from the code that they check.
