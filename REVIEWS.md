# Reviews

## 2027-01-07, of d4ad55e
Four bugs. Options are the defaults unless they're given. `(x, y, z)` is x meters east and y north of 8°E 47°N, at elevation z. That's `[8 + x/76056, 47 + y/111171, z]`, to seven decimals.

### Bugs, worst first
**1. A line at a height in between joins a bridge to the path below, with no warning.** Give these four straight, level hikes in this order:

    path    (-200, 0, 500)     (200, 0, 500)
    bridge  (0, -200, 506)     (0, 200, 506)
    C       (-165, -113, 502)  (165, 113, 502)
    D       (133, -149, 504)   (-133, 149, 504)

- *Right:* no turn between the path and the bridge, which cross 6 m apart in height. SPEC.md and rule 3 of NOTES.md say so, and NOTES.md says that a line in between "joins only the first that's tried".
- *Seen:* exit 0. The path has J2 at (0, 0, 500) and the bridge J5 at (0, 0, 506). S6 joins them, with a length of 0, so the map has a 6 m ladder that nobody drew. C, which was drawn level, climbs it.
- One line in between is enough. Give `(-197, -37, 503) (197, 33, 503)`, then the bridge `(-173, -100, 506) (173, 100, 506)`, then the path above. The bridge comes down to 503 at J3, the path comes up to 503 at J4, and S3 joins them in 2.5 m. Without the first line they don't meet.
- In random straight crossings, the bridge and the path were linked within 10 m in 4 of 600 scenes with one line in between, and in 56 of 600 with two.

**2. A rest at one fixed position takes minutes, and doesn't become one point.** A device that holds its position while the hiker sits, and still logs its barometer each second, records this:

    rest = [[8.004, 47, 500 + i % 2 / 5] for i in range(3600)]
    line = [[8, 47, 500]] + rest + [[8.008, 47, 500]]

- *Right:* a plain 608 m segment, at once. NOTES.md says that jitter in one place and within the height gap becomes one point. An hour's rest that also jitters by 5 cm on the map takes under 0.1 s.
- *Seen:* it hadn't finished when I stopped it, after 580 s of processor time. With 300, 600 and 1200 positions it takes 0.3, 2.2 and 17 s, and the written segment keeps the flicker: 500, 500.2, 500, 500.2 and so on, at one place.
- An hour of randomly wandering heights (σ 0.3 m) took over 60 s too. With σ 3 m it's instant at the default gap, but takes over 90 s with `--height-gap 25`.

**3. A single elevation of 0 in each hike makes the run hundreds of times slower.** Some devices write 0 until they have a height. Give 50 hikes from one trailhead, for `i` from 0 to 49:

    x, y = 8 + i % 8 / 1e5, 47 + i // 8 / 1e5
    line = [[x, y, 0], [x + 5e-5, y, 1500], [8.01, 47 + i / 1000, 1550]]

- *Right:* an answer or a refusal in seconds. With 1500 in place of the 0, it takes 0.3 s.
- *Seen:* 50 s, for 150 positions. With noisy 1 km recordings that each begin at 0, 10 hikes took 2 s, 20 took 13 s and 50 took 92 s, against 0.2 s without the zeros. One 2 km recording with 20 scattered zeros took 13 s.

**4. A hike and its exact reverse aren't always stored once.** Give this line, and then the same positions backward:

    (0, 0, 800) (-16.3, -76.6, 800) (-9.8, -59.7, 803.4) (-3.1, -44.2, 802.8) (-42, -92.4, 800.4)

- *Right:* both use the same segments, by rule 5 of NOTES.md.
- *Seen:* the first has its zigzag merged into one segment that it walks three times. The second gets a 39 m segment of its own, S4, beside that. It's rare: 2 of 2000 random trails.

### For the owner to decide
These follow the rules in README.md or NOTES.md, but could hurt a user. I saw each one.
- **A stray 0 among real elevations is taken as true.** A trail at 1500 m with one such position gets a 10 m segment that dives to sea level and back, and another hike there gets a second segment beside it. The report shows a shift of 0.0 m and no warning.
- **A noisy rest under a bridge can get a junction with it,** against SPEC.md. That happened with a path at 500 m, a bridge at 506 m, and a rest whose first and last heights read 503 m.
- **A short stretch that's walked twice can vanish,** against SPEC.md. A step back of 15 m on an earlier hike's trail was left out, so a 430 m hike got a 400 m route.
- **A recorded tower can lose its climb.** A 30 m tower with a minute at the top, and heights that wobble by 0.3 m, came out flat. The report lists it as a rest.
- **Separate trails can be merged.** `--level 20` made one trail of two that run 15 m above each other for 400 m. Without it, two arms of a switchback 3 to 6 m apart, and up to 3.5 m in height, became one when different hikes drew them.
- **Drifting heights store a trail twice.** A 2 km walk out and back gave 2.4 km of trail with 5 m of drift, and 3.0 km with 8 m.
- **`--decimals 5` can wreck the sharing at a small tolerance, and the report doesn't say that the network was built again.** At `-t 1`, 20 recordings of one 2 km trail gave 11.5 km in 4262 segments, against 2.8 km in 201 without the option.
- **The default is 8 decimals, and the ticket says 7.** That's the first open question in NOTES.md.

### What I tried without finding a bug
- 4000 random tangles with rests, ladders and notes, at tolerances of 1 to 50 m, with and without `--level` and `--decimals`. A separate script checked that routes are unbroken, in order and within the tolerance, that every segment is used, that notes go to the nearest place, and the decimals. None panicked.
- 300 sets of three noisy recordings with known offsets, which `--level` found to within 1 m. 2000 trails given twice in the same direction. Up to 50 laps, slopes up to 80%, switchbacks with side trips, and moving jitter of up to 8 hours.
- A file that's cut short, given twice, piped in or begins with a byte order mark, the output as input, links to and from the output folder, control characters in names, huge numbers in properties, notes with no properties, and wrong options.
