# Notes

## Open questions
None.

## Rules that must always hold
1. My hike is still one unbroken walk, in the direction that I drew it, with every stretch that I walk twice.
2. No point of my hike has moved farther than the tolerance on the map, or up or down by more than the height gap outside a rest that the report lists.
3. The map never offers a turn between lines at clearly different heights, which means more than the height gap apart, such as a bridge and the path below it, whatever other hikes pass there, unless they use the same ladder or some hike really climbs between them there.
4. Every segment on the map belongs to some hike.
5. A trail that several of us drew is on the map once, with a junction where we part.
6. My notes are all kept, each on the nearest segment of my own hike.
7. Leveling moves my whole hike up or down by the one amount that the report gives, never by more than `--level`, and never if it's fixed.
8. With `--level`, the junctions, segments and routes are those that I'd get by adding the offsets myself. So every other rule here is about the leveled heights.
9. No junction, segment or note is placed with more decimals of longitude or latitude than `--decimals` asks for. Rules 1 to 4 and 6 are about the rounded network.
10. Rounding changes what's shared or joined only around the places where it would otherwise break a limit, so it never splits my trail because of hikes elsewhere.

## Other rules
These add to what SPEC.md and README.md say.

### Input and output
- The tolerance, the height gap and `--level` are from 1 to 1000 m. Elevations are from -1000 to 10,000 m, and a hike's consecutive positions at most 100 km apart, to catch typing errors and devices' markers for "unknown". A MultiLineString counts as a hike only if it has one part.
- The input is checked as it's given, so leveled heights may be out of that range, or 0. One bad feature refuses the whole run, and nothing is written. If a stray 0 is repeated at one position, the message names the repeat that's next to the jump.
- Ids are given afresh in each run. An interrupted run may leave the routes or the report missing, but never beside another run's network. An input is never overwritten.
- The largest shift keeps the order of the walk (it's the Fréchet distance). The mean shift is from the drawn line to the route, along the drawn line. Lengths ignore climbing.

### Sharing and junctions
- Lines share a segment only if they run together for more than about the tolerance, and longer if they're far apart. Lines that approach at more than about 9 degrees share from where they meet, not from where they come within the tolerance.
- A junction is wherever trails fork, cross or stop, and wherever a hike starts, ends or turns back. A turn back of less than about one and a half tolerances may stay inside its segment.
- A segment of up to three tolerances, whose ends are within the tolerance of each other, shrinks to one junction if all its hikes can move there. A whole hike never shrinks to a point, though `--decimals` may round a tiny one to a single place on the map.
- A walk that comes back past itself, and is too flat to be a switchback, is the same trail walked twice. A switchback's arm may be merged with the one before if it's hardly longer than the tolerance and the hike turns back at its end. So may one of under about two and a half tolerances, if an earlier hike drew only part of the switchbacks.

### Bridges
- A bridge and a path stay apart for twice the tolerance along each, even if a slope brings their heights together. Where one soon bends back to the other's side, as in a spiral, it's a third of the way round. Nor do they share a junction within twice the tolerance of the crossing on the map, unless one really climbs to the other.
- A line in between, or a chain of them, joins the one that it shares more with, or else the first that's tried, and crosses the other with no junction. That holds within twice the tolerance of the crossing for lines that come within the tolerance of it, and elsewhere near it within a tolerance along the line.
- A hike really climbs between the two if it meets both, climbs more than the gap in between, and leaves no more than the gap unclimbed, as on steps. It may join both. One of the two lines themselves really climbs only if it bends back to meet the other, and not if it goes straight on along a slope.
- Two lines aren't a bridge and a path if they use the same ladder or lift. Both have to climb from the one's height to the other's within the tolerance of their crossing, by more than the gap, and as steeply as one gap in a quarter of the tolerance. Halfway up, they have to be within the tolerance of each other.
- Keeping bridges apart comes before sharing. So a trail may be stored once for each hike where their ladders themselves cross at clearly different heights, or where it passes over one line and drops below another within about a tolerance.

### Rests
- A quiet rest keeps within the height gap, and has to go three tolerances in all, unless it's a flicker. The report lists neither.
- A flicker keeps within a twentieth of the tolerance, as when a device holds its position. It has at least three steps, and with its heights counted in, it goes two and a half times as far as it gets. A step counts as at least 10 cm, so a drift of under 4 cm a position is a flicker, but a ladder that's climbed once, or up and down, isn't.
- In a noisy rest, a repeated height is no turn, and the span is from the lowest turn to the highest, so a steady climb to a quiet rest doesn't count. Its heights are ignored for finding bridges and joining trails too. If it becomes one point, that's halfway between the heights of arriving and leaving.

### Leveling
- The stretches of a pair are measured along the hike that's being settled, so one that it walks twice counts twice. A rest counts as the straight way in to its center and out again, and a climb on the spot has no length.
- Where the settled hike passes a place more than once, as on switchbacks, heights are compared with the pass that can be followed with no jump or turn back, and that climbs the same way. If that leaves a choice, it's the nearest on the map. Arms that only the unsettled hike walks still count while they're within the tolerance, so they can make a pair unsteady.
- Pairs that run together equally long, to the meter, are a tie. It goes to the unsettled hike that comes first in the input, and then to the settled one that does.
- An offset is rounded, with halves away from 0, before it's compared with `--level` or used to settle another hike. The report writes no offset as +0.0 m.

### Rounding
- Where rounding would break rule 2 or 3, the room that's left for it is 0.79 m at 5 decimals, and a tenth of that for each further one. It's left within one and a half tolerances of the place, or half as far again for each further try that's needed. That can move a fork by a few tolerances, and at a tolerance under about 2 m it can leave a rest's jitter as it is.
- Junctions that round to the same place stay separate.
