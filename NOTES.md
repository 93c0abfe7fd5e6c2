# Notes

## Open questions about the spec
None.

## Rules that must always hold
1. A vehicle is approved for a route only if each of its tiers keeps the required gap from everything: either in height, or on the plan at every tested position, plus the allowance for the step size. So it keeps the gap between those positions too. A coarse step may bar it, but no step approves a vehicle that a finer one shows to be struck.
2. Each object that's struck or too close is listed exactly once for each vehicle and route, at its worst place over the tiers that don't pass it.
3. Gaps match the plain version's to within 0.005 mm.
4. Asking for a wider gap never gets a barred vehicle approved.
5. If I move, raise or lower something in the file as suggested, it bars no vehicle on any route.
6. A mistake in my layout file is refused with its own line number, and is never skipped.
7. A track that ends within 1 mm of its start is a circuit. As a `loop`, it gets exactly the report of the same loop closed on its start. As a `route`, it's always refused, so no vehicle is approved with that join untested.
8. `--whole` changes nothing above `Suggestions`, and doesn't change the exit code.

## Other rules
These are the ones that neither SPEC.md nor README.md gives.

### The file
- Lines end with LF or CR LF. A comment that runs on past any other line break, such as a lone CR, is refused.
- A vehicle, a route or an object has to be declared above a line that names it. Names are unique among vehicles, among routes, among objects and among one vehicle's tiers.
- To keep the stated precision, coordinates are within 1 km of the origin, a vehicle's sizes are from 1 to 5,000 mm, and a gap or a radius is at most 1,000 mm. An arc is at most 270 degrees, and is followed to within 0.001 mm. Loose points are rounded to 0.0005 mm. Heights, and the gap that they're compared with, are read to the nearest billionth of a millimetre, and are exact from there on.
- The 1 mm that closes a circuit is in a straight line, with a billionth of a millimetre to spare for rounding. Only the arc to the first point has to be allowed, and not the one to the last point as it was written. A last point that's written again on the lines below it is still one point, and the point before it is taken as written, even if it's within 1 mm of the start too.
- A line in a list that's neither a point nor starts with a keyword may be a mistyped point. So it's the one that's refused, even if the points above it are too few, or end where they start.
- A vehicle that has no tier of its full width is only named once the rest of the file has been read without a mistake.

### What bars a vehicle
- A vehicle is checked both ways round, so its longer overhang counts at both ends.
- At each end of a route, the body overhangs the last point. Anything there counts, even a buffer stop.
- A vehicle is barred, with no list of spots, if its pivots don't fit on a route or the track between them turns by a right angle or more, even in a curl at the very end. The place that's named is where the first such turn reaches a right angle.
- Any vehicle on any route may meet any other, unless the layout says that it can't. Two that clash are both barred, and one that's barred by an object or a train still counts as a passing train.
- A route is also checked against itself, as where a dogbone's sides run together. Two vehicles on it are following each other, and aren't checked, if they're less than about two lengths apart, or too near for the route's tightest right-angle turn to fit under and between them. That doesn't grow with the gap or the step. So a gap of about a vehicle's length or more can bar it for the one ahead on a curve, as `gap 300` bars a coach on a plain oval. `single` stops that.
- On a gradient, each train may be at any height in the range, whatever the other's is. That holds for two on the same route too, so a route that climbs over itself has to be `single`.
- `needs`, and which vehicles count as following each other, go by a vehicle's full width.
- A negative gap is how deep a point is inside the body, or how far two bodies would have to move to part.
- Where several places tie, as along a straight or an arc, the report names one of them. `end` or `middle` goes by that one, and so does the way that an object is first pushed in looking for its move.

### Suggestions
- Moves and shifts are in tenths of a millimetre unless `--whole` is given, and aren't checked against other scenery. A shift up or down is instead of the move or the cutting back.
- A move need only clear the tiers that don't pass the object, and may not be the shortest. It takes none of the object's points past the limit on coordinates.
- An object that stands on one side of a track, and that a move straight away from it would clear, gets a `Move` line that keeps it on its own side. On a curve, straight away is midway between the ways out at the two ends of the part that's near the track.
- An object that bars a vehicle at a route's end, and lies wholly beyond it and across its line, is moved straight back by no more than it needs, unless that puts it in another train's way, or over a track when it wasn't standing on one. The line is that of the route's last piece. An object that's level with the end counts as beyond it, and loose points on both sides count as across. Of several such ends, the one with the smallest gap decides.
- `across the track` is only said of a move that takes some of the object over the centre line of a route where it has a tier to clear. One that crosses no such line gets a `Move` line, however it was found. One that only slides the object along a track, to within 1 in 10, isn't offered after `Cut back`.
- An object is only raised if its underside is now above the highest rails where it bars a vehicle, and only lowered if its top stays above them. On a gradient, those are at the top of the range. An underside may be raised to exactly 5,000 mm.
- With `--whole`, a half is rounded away from zero, and rule 5 outranks rounding.
  - A rounded move is measured, with 0.01 mm to spare like any other. If it isn't clear, or rounding takes it over a track or makes `across the track` untrue, the nearest whole move that will do takes its place. If there's none within 2 mm each way of the rounded one, a move is looked for afresh in whole millimetres.
  - If a shift that's rounded up meets another tier, sinks the top to the rails or lifts the underside past the limit, the smallest whole shift that will do takes its place, either way.
- The figure for cutting something back or spreading two routes is a lower bound that's rounded up, so run the check again afterwards.
