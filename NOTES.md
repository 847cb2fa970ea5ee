# Notes

## Open questions
- **Does the tolerance hold for notes?** The spec moves each note to the nearest segment of its hike, and also says that no point moves farther than the tolerance. A note on a view 50 m off the trail can't meet both. It goes to its segment, keeps its original position beside the new one, and is listed in the report.
- **Is the tolerance measured on the map or in space?** On the map. Heights have a limit of their own, the height gap.
- **What are "clearly different heights"?** More than the height gap, which is 4 m unless the user sets it.
- **What about hikes with no elevation?** They're refused, since their bridges couldn't be told from junctions.

## Rules that must always hold
1. My hike is still one unbroken walk, in the direction that I drew it, with every stretch that I walk twice.
2. No point of my hike has moved farther than the tolerance.
3. The map never offers a turn from a bridge onto the path below it, or across a switchback.
4. Every segment on the map belongs to some hike.
5. A trail that several of us drew is on the map once, with a junction where we part.
6. My notes are all kept, each on the nearest segment of my own hike.
