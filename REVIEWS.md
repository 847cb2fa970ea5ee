# Reviews

## 2027-01-07, of d4ad55e
Four bugs. Options are the defaults unless they're given. `(x, y, z)` is x meters east and y north of 8°E 47°N, at elevation z. That's `[8 + x/76056, 47 + y/111171, z]`, to seven decimals.

### Bugs, worst first
**1. A line at a height in between joins a bridge to the path below, with no warning.** Give these four straight, level hikes in this order:

    path    (-200, 0, 500)     (200, 0, 500)
    bridge  (0, -200, 506)     (0, 200, 506)
    C       (-165, -113, 502)  (165, 113, 502)
    D       (133, -149, 504)   (-133, 149, 504)

- *Right:* no turn between the path and the bridge, which cross 6 m apart in height. SPEC.md and rule 3 of NOTES.md say so, and NOTES.md says that a line in between "joins only the first that's tried".
- *Seen:* exit 0. The path has J2 at (0, 0, 500) and the bridge J5 at (0, 0, 506). S6 joins them, with a length of 0, so the map has a 6 m ladder that nobody drew. C, which was drawn level, climbs it.
- One line in between is enough. Give `(-197, -37, 503) (197, 33, 503)`, then the bridge `(-173, -100, 506) (173, 100, 506)`, then the path above. The bridge comes down to 503 at J3, the path comes up to 503 at J4, and S3 joins them in 2.5 m. Without the first line they don't meet.
- In random straight crossings, the bridge and the path were linked within 10 m in 4 of 600 scenes with one line in between, and in 56 of 600 with two.

**2. A rest at one fixed position takes minutes, and doesn't become one point.** A device that holds its position while the hiker sits, and still logs its barometer each second, records this:

    rest = [[8.004, 47, 500 + i % 2 / 5] for i in range(3600)]
    line = [[8, 47, 500]] + rest + [[8.008, 47, 500]]

- *Right:* a plain 608 m segment, at once. NOTES.md says that jitter in one place and within the height gap becomes one point. An hour's rest that also jitters by 5 cm on the map takes under 0.1 s.
- *Seen:* it hadn't finished when I stopped it, after 580 s of processor time. With 300, 600 and 1200 positions it takes 0.3, 2.2 and 17 s, and the written segment keeps the flicker: 500, 500.2, 500, 500.2 and so on, at one place.
- An hour of randomly wandering heights (σ 0.3 m) took over 60 s too. With σ 3 m it's instant at the default gap, but takes over 90 s with `--height-gap 25`.

**3. A single elevation of 0 in each hike makes the run hundreds of times slower.** Some devices write 0 until they have a height. Give 50 hikes from one trailhead, for `i` from 0 to 49:

    x, y = 8 + i % 8 / 1e5, 47 + i // 8 / 1e5
    line = [[x, y, 0], [x + 5e-5, y, 1500], [8.01, 47 + i / 1000, 1550]]

- *Right:* an answer or a refusal in seconds. With 1500 in place of the 0, it takes 0.3 s.
- *Seen:* 50 s, for 150 positions. With noisy 1 km recordings that each begin at 0, 10 hikes took 2 s, 20 took 13 s and 50 took 92 s, against 0.2 s without the zeros. One 2 km recording with 20 scattered zeros took 13 s.

**4. A hike and its exact reverse aren't always stored once.** Give this line, and then the same positions backward:

    (0, 0, 800) (-16.3, -76.6, 800) (-9.8, -59.7, 803.4) (-3.1, -44.2, 802.8) (-42, -92.4, 800.4)

- *Right:* both use the same segments, by rule 5 of NOTES.md.
- *Seen:* the first has its zigzag merged into one segment that it walks three times. The second gets a 39 m segment of its own, S4, beside that. It's rare: 2 of 2000 random trails.

### For the owner to decide
These follow the rules in README.md or NOTES.md, but could hurt a user. I saw each one.
- **A stray 0 among real elevations is taken as true.** A trail at 1500 m with one such position gets a 10 m segment that dives to sea level and back, and another hike there gets a second segment beside it. The report shows a shift of 0.0 m and no warning.
- **A noisy rest under a bridge can get a junction with it,** against SPEC.md. That happened with a path at 500 m, a bridge at 506 m, and a rest whose first and last heights read 503 m.
- **A short stretch that's walked twice can vanish,** against SPEC.md. A step back of 15 m on an earlier hike's trail was left out, so a 430 m hike got a 400 m route.
- **A recorded tower can lose its climb.** A 30 m tower with a minute at the top, and heights that wobble by 0.3 m, came out flat. The report lists it as a rest.
- **Separate trails can be merged.** `--level 20` made one trail of two that run 15 m above each other for 400 m. Without it, two arms of a switchback 3 to 6 m apart, and up to 3.5 m in height, became one when different hikes drew them.
- **Drifting heights store a trail twice.** A 2 km walk out and back gave 2.4 km of trail with 5 m of drift, and 3.0 km with 8 m.
- **`--decimals 5` can wreck the sharing at a small tolerance, and the report doesn't say that the network was built again.** At `-t 1`, 20 recordings of one 2 km trail gave 11.5 km in 4262 segments, against 2.8 km in 201 without the option.
- **The default is 8 decimals, and the ticket says 7.** That's the first open question in NOTES.md.

### What I tried without finding a bug
- 4000 random tangles with rests, ladders and notes, at tolerances of 1 to 50 m, with and without `--level` and `--decimals`. A separate script checked that routes are unbroken, in order and within the tolerance, that every segment is used, that notes go to the nearest place, and the decimals. None panicked.
- 300 sets of three noisy recordings with known offsets, which `--level` found to within 1 m. 2000 trails given twice in the same direction. Up to 50 laps, slopes up to 80%, switchbacks with side trips, and moving jitter of up to 8 hours.
- A file that's cut short, given twice, piped in or begins with a byte order mark, the output as input, links to and from the output folder, control characters in names, huge numbers in properties, notes with no properties, and wrong options.

## 2027-01-07, second review, of 4262458
The code is the same as in the review above, and this one looks where that didn't. Five more bugs, numbered on from its four, with positions written in the same way. None of them loses a hike or a note.

### Bugs, worst first
**5. With a large height gap, a crossing gets no junction if the hikes share a trailhead 300 m back.** Give these with `--height-gap 25`, as for two devices that read 20 m apart:

    (0, 0, 500) (150, 60, 500)  (400, -60, 500)
    (0, 0, 520) (150, -60, 520) (400, 60, 520)

- *Right:* a junction at (275, 0), where they cross within the gap. NOTES.md excuses only trails that are "already connected a short way round". These are 120 m apart in between, and the way round is 600 m.
- *Seen:* exit 0, and two segments that meet only at the trailhead. Start the first hike at (0, 40, 500), and the same crossing does get its junction.

**6. A level rest whose position flickers by under a centimeter takes minutes, and doesn't become one point.** It's like bug 2, but here the heights never change and the position does, so try both after a fix. This is 40 minutes, logged each second:

    rest = [[8.004 + i % 2 / 1e7, 47, 500] for i in range(2400)]
    line = [[8, 47, 500]] + rest + [[8.008, 47, 500]]

- *Right:* a plain 608 m segment, at once, by NOTES.md's rule on jitter in one place. That's what a longer rest, of 2700 positions, gets.
- *Seen:* 98 s, and a segment of 627 m. With 1200 and 1800 positions it takes 11 and 43 s, and the written segment keeps the flicker.

**7. A straight hike can get a route that turns back.** Give these three straight, level hikes:

    A (179, -114, 500) (-161, 97, 500)
    B (163, -92, 500)  (-193, 90, 500)
    C (-156, 104, 500) (185, -106, 500)

- *Right:* C goes one way throughout. SPEC.md has each hike "in its original direction", and C walks nothing twice.
- *Seen:* C's steps include S4 backward and then S4 forward. That's a 13 m dead end to B's start and back, which nobody drew. C is listed among S4's hikes, and its 400 m become 430 m, though it keeps within the tolerance.
- It's rare. A route turned back in 3 of 3000 scenes of straight lines, and in 11 of 3000 with several wavering drawings of one trail.

**8. The report's mean shift can be twice too large, or far too small.** Give `(0, 0, 500) (400, 0, 500)`, and then a hike that weaves across it, `(5 * i, 3 * (-1) ** i, 500)` for `i` from 0 to 80.

- *Right:* 1.5 m. NOTES.md takes the mean "along the drawn line", whose distance from the route runs evenly between 0 and 3 m.
- *Seen:* 3.0 m, the same as the largest shift.
- The other way round, give `(5 * i, [0, 3, 0, -3][i % 4], 500)` and then `(0, 0, 500) (399, 0, 500)`. The second hike's mean is about 1.3 m, and the report says 0.3 m. For a recording with 2.5 m of random noise, it said 2.0 m in place of 1.6 m.

**9. Two hikes that meet on the 180th meridian get a segment that's drawn round the world.** Give these, in degrees:

    [179.99, -16.8, 100]  [180, -16.8, 110]
    [-180, -16.8, 110]    [-179.99, -16.8, 120]

- *Right:* the first segment ends at 180, as it was drawn, and as it does when that hike is given alone. GeoJSON joins positions by straight lines in longitude and latitude, which is why lines are cut there.
- *Seen:* S1 is `[[179.99,-16.8,100],[-180,-16.8,110]]`, which spans 359.99 degrees, with a `length_m` of 1065.98 and a reported shift of 0.0 m. Only a club on that meridian would meet this.

### For the owner to decide
I saw each of these too. They follow README.md or NOTES.md, or neither rules them out.
- **Adding a hike can remove a real junction, with no warning.** Two trails that cross at 500 and 498 m are joined. Add a second drawing of the first, at 503 m, and it shares that segment, but the crossing becomes a bridge and the map falls into two parts. Trails that cross at the very same height part too, if later drawings of them read 2.5 m high and 2 m low. `--level 20` mended that one.
- **A note at elevation 0 goes to the lowest trail in reach.** Some editors write 0 for unknown, and a hike like that is refused, but a note is believed. One that lay exactly on a bridge moved 8 m to the path below, and one on a slope went past a junction to the wrong segment. The report lists neither.
- **Many recordings of one trail are slow, and aren't stored once.** README.md's 8 s for 200 hikes of 10 km doesn't hold for recordings of the same 10 km with a position every 1.2 m. With 2 m of noise on the map and 0.3 m in height, 200 took 69 s. With 3 m in height and `--height-gap 15`, they took 152 s and gave 33 km of trail. With 4 m and the default gap, 50 took 129 s and gave 291 km.
- **A rest with poor reception becomes a knot of trails.** An hour that wanders by 5 m (σ), and by 8 m in height, turned a 600 m walk into 125 segments and 2 km of trail. At 10 and 15 m, wandering faster, it was 1649 segments and 20 km, in 71 s.
- **A recorded climb loses part of its switchbacks.** With eight arms of 60 m at 8%, heights that wander by 2.5 m and `--height-gap 15`, all 200 recordings got false junctions. Typically about 100 m of trail was merged away.
- **A failed write takes the last good routes and report with it.** When the new network was too large to write, the command exited with 3, and left only the old network. A run that succeeds also resets those two files' permissions, from 600 to 644, while the network keeps its own.
- **A feature's `id` is dropped,** for hikes and notes alike, so a map that refers to them by it loses the link.
- **A very long leg isn't where a GeoJSON viewer draws it.** It's taken as the shortest way over the earth. A hike that ended on the middle of a 30 km leg from west to east got no junction with it.

### What I tried without finding a bug
- 6000 random tangles, spread over the pole, the equator, the 180th meridian and ordinary places, with coarsely rounded positions and heights, limits from 1 to 1000 m, `--level` and `--decimals`. None panicked or took 5 s.
- 4500 clubs of 2 to 20 hikes over a known grid of trails, drawn exactly, by hand and by GPS, comparing the lengths with the true ones. Junctions moved by a few meters, and the worst maps had about 300 m too much in 5 km.
- 3000 hikes that end on or beside another, on slopes up to 50%: all were joined. 5000 scenes of bent lines that cross: none offered a turn at a bridge. 200 trails drawn twice, up to exactly the height gap apart: all were stored once.
- 1600 cleanly drawn switchbacks at gaps of 4 and 15 m, in loops, out and back, and shared with a shifted or a partial drawing. `--level` across an hour's rest with drifting heights.
- A hike of 2000 km, legs of 99 km, 3000 short hikes with `--level`, and 1000 notes on one hike.
- Four runs at once into one folder, a folder in place of an output file, null geometry, duplicate keys, text that isn't UTF-8, properties nested 1000 deep, a fourth coordinate, and a note on the far side of the earth.
