# Notes

## Open questions
None.

## Rules that must always hold
1. My hike is still one unbroken walk, in the direction that I drew it, with every stretch that I walk twice.
2. No point of my hike has moved farther than the tolerance, or up or down by more than the height gap outside a rest that the report lists.
3. The map never offers a turn between lines at clearly different heights, such as a bridge and the path below it, whatever other hikes pass there, unless they use the same ladder or some hike really climbs between them there.
4. Every segment on the map belongs to some hike.
5. A trail that several of us drew is on the map once, with a junction where we part.
6. My notes are all kept, each on the nearest segment of my own hike.
7. Leveling moves my whole hike up or down by the one amount that the report gives, never by more than `--level`, and never if it's fixed.
8. With `--level`, the junctions, segments and routes are those that I'd get by adding the offsets myself. So every other rule here is about the leveled heights.
9. No junction, segment or note is placed with more decimals of longitude or latitude than `--decimals` asks for. Rules 1 to 4 and 6 are about the rounded network.
10. Rounding changes what's shared or joined only around the places where it would otherwise break a limit, so it never splits my trail because of hikes elsewhere.

## Other rules
- The tolerance is measured on the map. Heights are "clearly different" if they're more than the height gap apart.
- A line that's within the height gap of both a bridge and the path below joins only one of them, and crosses the other with no junction. That's the one that it shares more with, or else the first that's tried. The same goes for a chain of such lines. It holds within twice the tolerance of the crossing for lines that come within the tolerance of it, and elsewhere near it within a tolerance along the line.
- A hike really climbs between the two if it meets both, climbs more than the gap in between, and leaves no more than the gap unclimbed, as on steps. It may join both. One of the two lines themselves really climbs only if it bends back to meet the other, and not if it goes straight on along a slope.
- A hike with no elevation is refused, since its bridges couldn't be told from junctions. So is one whose elevations are all exactly 0. A note may be at 0. If a stray 0 is repeated at one position, the message names the repeat that's next to the jump.
- A step back of under two tolerances along an earlier hike's trail may be left out of the route.
- A junction is wherever trails fork, cross or stop, and wherever a hike starts, ends or turns back. A turn back of less than about one and a half tolerances may stay inside its segment.
- Lines that cross at clearly different heights stay apart for twice the tolerance along each, even if a slope brings their heights together. Where one soon bends back to the other's side, as in a spiral, it's a third of the way round. Nor do they share a junction within twice the tolerance of the crossing on the map, unless one really climbs to the other.
- Two lines aren't a bridge and a path if both climb from the one's level to the other's within the tolerance of their crossing, almost on the spot, as on a ladder or in a lift. That means more than the height gap, as steeply as one gap in a quarter of the tolerance. It has to be the same ladder, so halfway between the levels the two are within the tolerance of each other. If the ladders themselves cross at clearly different heights, they're kept apart, and the trail there may be stored twice.
- A trail that passes over one line and drops below another within about a tolerance may be stored there once for each hike. Keeping bridges apart comes before sharing.
- A walk that comes back past itself after climbing at 1 in 30 or more is a switchback, and its arms stay apart. If it's flatter, it's the same trail walked twice. If a hike turns back at the end of an arm that's hardly longer than the tolerance, that arm may be merged with the one before. So may an arm that's shorter than about two and a half tolerances, if an earlier hike drew only part of the switchbacks.
- Two arms of a switchback that are within both limits of each other are merged if different hikes drew them, or if the hike made a side trip between them.
- Lines share a segment only if they run together for more than about the tolerance, and longer if they're far apart. Lines that approach at more than about 9 degrees share from where they meet, not from where they come within the tolerance.
- Trails that cross within the height gap, or touch or end within the tolerance of each other at one height, get a junction, unless they're already connected a short way round, or joining them would move some hike too far. README.md says what's short.
- A segment of up to three tolerances, whose ends are within the tolerance of each other, shrinks to one junction if all its hikes can move there. A whole hike never shrinks to a point, though `--decimals` may round a tiny one to a single place on the map.
- Jitter in one place, as when a recording runs during a rest, becomes one point, if it keeps within about 0.6 tolerances of its middle and within the height gap. It has to go three tolerances in all, unless it's a flicker.
- Jitter in one place is a rest even if its heights span more than the gap, so long as they turn from rising to falling, or back, at least ten times. A repeated height is no turn. The span is from the lowest turn to the highest, so a steady climb to a quiet rest doesn't count.
- The positions at which the hike arrives at that rest and leaves it keep their heights. The heights between them are ignored, also for finding bridges and joining trails. If the two are within the gap, the rest becomes one point, halfway between their heights. Otherwise it becomes one climb on the spot. It adds no junction of its own.
- A flicker keeps within a twentieth of the tolerance, as when a device holds its position. It has at least three steps, and with its heights counted in, it goes two and a half times as far as it gets. A step counts as at least 10 cm, so a drift of under 4 cm a position is a flicker, but a ladder that's climbed once, or up and down, isn't. The report doesn't list flickers.
- The largest shift keeps the order of the walk (it's the Fréchet distance). The mean shift is from the drawn line to the route, along the drawn line. Lengths ignore climbing.
- The tolerance doesn't hold for notes. One that's farther from its hike still goes to its segment, keeps its original position beside the new one, and is listed in the report.
- A note's elevation, if it has one, chooses among the places within the tolerance of it, such as a bridge and the path below. If there are none, the note goes to the nearest place on the map. In a tie, the segment that's walked first wins.
- The tolerance, the height gap and `--level` are from 1 to 1000 m. Elevations, as they're given, are from -1000 to 10,000 m, and a hike's consecutive positions at most 100 km apart, to catch typing errors and devices' markers for "unknown".
- A MultiLineString counts as a hike only if it has one part. One bad feature refuses the whole run, and nothing is written.
- Ids are given afresh in each run. An interrupted run may leave the routes or the report missing, but never beside another run's network. An input is never overwritten.
- The input is checked before it's leveled, so leveled heights may be out of that range, or all 0. A note with no elevation still has none. Without `--level`, `fixed_heights` is a property like any other.
- The stretches of a pair are measured along the hike that's being settled, so one that it walks twice counts twice. A rest counts as the straight way in to its center and out again, and a climb on the spot has no length.
- Where the settled hike passes a place more than once, as on switchbacks, heights are compared with the pass that can be followed with no jump or turn back, and that climbs the same way. If that leaves a choice, it's the nearest on the map. Arms that only the unsettled hike walks still count while they're within the tolerance, so they can make a pair unsteady.
- Pairs that run together equally long, to the meter, are a tie. It goes to the unsettled hike that comes first in the input, and then to the settled one that does.
- An offset is rounded, with halves away from 0, before it's compared with `--level` or used to settle another hike. The report writes no offset as +0.0 m.
- Rounding counts toward the tolerance. `--decimals` rounds the network that a run without it gives, unless the result would break rule 2 or 3. Then it's built again, and around those places points move less than the tolerance by the most that rounding can add: 0.79 m at 5 decimals, and a tenth of that for each further one. That's within one and a half tolerances, or half as far again for each further try that's needed. It can keep apart lines that are nearly a tolerance from each other, and move their forks by a few tolerances. At a tolerance under about 2 m it can leave a rest's jitter as it is. Leveling isn't affected.
- With `--decimals`, a position is a repeat only if its elevation is the same too, so a climb on the spot is kept. Junctions that round to the same place stay separate.
- A note goes to its place on the rounded network, and is then rounded itself. If that takes it beyond the tolerance, the report lists it.
