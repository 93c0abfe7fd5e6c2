# Notes

## Open questions about the spec
None.

## Rules that must always hold
1. A vehicle is approved for a route only if each of its tiers keeps the required gap from everything: either in height, or on the plan at every tested position, plus the allowance for the step size.
2. An approved vehicle keeps the gap between the tested positions too. A coarse step may bar it, but never lets it through: no step approves a vehicle that a finer one shows to be struck.
3. Each object that's struck or too close is listed exactly once for each vehicle and route, at its worst place over the tiers that don't pass it.
4. Gaps match the plain version's to within 0.005 mm.
5. Asking for a wider gap never gets a barred vehicle approved.
6. If I move something in the file as suggested, every vehicle that can run on a route clears it there.
7. A mistake in my layout file is refused with its own line number, and is never skipped.
8. A loop that ends within 1 mm of its start gets exactly the report of the same loop closed on its start.
9. A `route` that ends within 1 mm of its start is always refused, so no vehicle is approved with that join untested.
10. If I raise or lower something in the file as suggested, it bars no vehicle on any route.
11. A layout with no `tier`, `height` or `level` gets the report of one that's judged on the plan alone, and as quickly.
12. `--whole` changes nothing above `Suggestions`, and doesn't change the exit code.

## Other rules
- A tier passes over or under something if the vertical space is at least the required gap, and more than zero, with no allowance. Otherwise it's measured on the plan, as a rectangle of its own width.
- Heights, and the gap that they're compared with, are read to the nearest billionth of a millimetre, and are exact from there on.
- On a gradient, each train may be at any height in the range, whatever the other's is. That holds for two on the same route too, so a route that climbs over itself has to be `single`.
- `needs`, and which vehicles count as following each other, go by a vehicle's full width.
- A tier's name is unique within its vehicle. A vehicle that has no tier of its full width is only named once the rest of the file has been read without a mistake.
- Any vehicle on any route may meet any other, unless the layout says that it can't.
- Two vehicles that clash are both barred. Once the layout keeps one off its route, the other is approved.
- Every step is a tested position, but a vehicle is only seated at one if the bounds can't show that it's no nearer than another. The gaps are those of seating them all, to within the tolerance.
- A vehicle is checked both ways round, so its longer overhang counts at both ends.
- A vehicle is barred, with no list of spots, if its pivots don't fit on a route or the track between them turns by a right angle or more, even in a curl at the very end. The step has no part in that, and the place that's named is where the first such turn reaches a right angle. The vehicle then doesn't count as a passing train on that route. One that's barred for any other reason still does.
- At each end of a route, the body overhangs the last point. Anything there counts, even a buffer stop.
- A route is also checked against itself, as where a dogbone's sides run together. Two vehicles on it are following each other, and aren't checked, if they're less than about two lengths apart, or too near for the route's tightest right-angle turn to fit under and between them. That doesn't grow with the gap or the step.
- A very wide gap applies to the vehicle ahead on a curve, once the two no longer count as following. So a gap of about a vehicle's length or more can bar it, as `gap 300` bars a coach on a plain oval for its own kind. `single` stops that.
- A negative gap is how deep a point is inside the body, or how far two bodies would have to move to part.
- Where several places tie, as along a straight or an arc, the report names one of them. `end` or `middle` goes by that one, and so does the way that an object is first pushed in looking for its move.
- An object's move is in tenths of a millimetre unless `--whole` is given, need only clear the tiers that don't pass it, and may not be the shortest. It isn't checked against other scenery. An object that stands on one side of a track, and that a move straight away from it would clear, gets a `Move` line that keeps it on its own side. On a curve, straight away is midway between the ways out at the two ends of the part that's near the track. An object that stands on both sides of a track, or between two, is to be cut back, or moved right across if such a move is found.
- An object that bars a vehicle at a route's end, and lies wholly beyond it and across its line, is moved straight back by no more than it needs, unless that puts it in another train's way, or over a track when it wasn't standing on one. The line is that of the route's last piece. An object that's level with the end counts as beyond it, and loose points on both sides count as across. Of several such ends, the one with the smallest gap decides.
- `across the track` is only said of a move that takes some of the object over the centre line of a route where it has a tier to clear. One that crosses no such line gets a `Move` line, however it was found. One that only slides the object along a track, to within 1 in 10, isn't offered after `Cut back`.
- A shift up or down is instead of the move or the cutting back, and isn't checked against other scenery either. Without `--whole`, it's the smallest in whole tenths, and on a tie it's a raise. An object is only raised if its underside is now above the highest rails where it bars a vehicle, and only lowered if its top stays above them. On a gradient, those are at the top of the range.
- A shift may take a top above 5,000 mm or an underside below -5,000, which is then written as the limit. It never takes an underside above 5,000, though exactly that is allowed. Likewise, no move takes any of an object's points past the limit on coordinates.
- With `--whole`, each number of a move is rounded to the nearest millimetre, and a half away from zero. Rule 6 outranks that: the rounded move is measured, with 0.01 mm to spare like any other, and if it isn't clear, or rounding takes it over a track or makes `across the track` untrue, the nearest whole move that will do takes its place. If there's none within 2 mm each way of the rounded one, a move is looked for afresh in whole millimetres. If that finds no room, the object is to be cut back, or moved right across.
- With `--whole`, rule 10 outranks rounding a shift to the nearest millimetre, since one that's rounded down is never enough. So 2.3 becomes 3. If that's too far, because it meets another tier, sinks the top to the rails or lifts the underside past the limit, the smallest whole shift that will do takes its place, either way. If none will, there's no such line.
- The figure for cutting something back or spreading two routes is a lower bound that's rounded up, so run the check again afterwards.
- A last point that's written again on the lines below it is still one point. The point before it is taken as written, even if it's within 1 mm of the start too.
- The 1 mm is in a straight line, with a billionth of a millimetre to spare for rounding.
- Only the arc to the first point has to be allowed, and not the one to the last point as it was written.
- Lines end with LF or CR LF. A comment that runs on past any other line break, such as a lone CR, is refused.
- A line in a list that's neither a point nor starts with a keyword may be a mistyped point. So it's the one that's refused, even if the points above it are too few, or end where they start.
- A vehicle, a route or an object has to be declared above a line that names it. Names are unique among vehicles, among routes and among objects.
- To keep the stated precision, coordinates are within 1 km of the origin, a vehicle's sizes are from 1 to 5,000 mm, and a gap or a radius is at most 1,000 mm. An arc is at most 270 degrees, and is followed to within 0.001 mm. Loose points are rounded to 0.0005 mm.
