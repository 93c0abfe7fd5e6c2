# Notes

## Open questions about the spec
- **Do heights matter?** The spec gives none, so the check is on the plan. Everything in the layout is taken to be tall enough to hit, and a body is a rectangle. That can bar a coach that would swing over a low platform, but never approves one that wouldn't.
- **Which trains pass each other?** Any vehicle on any route may meet any other, unless the layout says that it can't. Forgetting to say so gives a false alarm, and never a false approval.
- **Which of two vehicles that clash is barred?** Both are, since that choice is the club's. Once the layout keeps one off its route, the other is approved.

## Rules that must always hold
1. A vehicle is approved for a route only if every tested position keeps the required gap, plus the allowance for the step size.
2. An approved vehicle keeps the gap between the tested positions too. A coarse step may bar it, but never lets it through.
3. Each object that's struck or too close is listed exactly once for each vehicle and route, at its worst place.
4. Gaps match the plain version's to within 0.005 mm.
5. If I move something as suggested, every vehicle clears it on every route.
6. A mistake in my layout file is refused with its line number, and is never skipped.
