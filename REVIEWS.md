# Reviews

## 2027-01-09, of 1b42a31

### Bugs, worst first

**1. A coarser step approves a vehicle that a finer one shows to be struck.**

    gap 2
    vehicle van length 80 width 32 pivots 40
    vehicle mk3 length 303 width 36 pivots 213
    route inner
      -400 -155
      0 -155
      0 155 via 155 0
      -400 155
    route outer
      -400 -200
      0 -200
      0 200 via 200 0
      -400 200
    keep van off inner
    keep mk3 off outer

- **Right answer:** the van is barred from `outer` at every step. NOTES.md's rule 2 says that a coarse step may bar a vehicle, but never lets it through. The mk3 can run on `inner`, where the track between its pivots turns by 87 degrees, which is under the right angle that NOTES.md allows. At steps of 0.25, 1, 2 and 5, the van gets `strikes  mk3 on inner  gap -17.04` (-17.03 at 5).
- **What it did:** with `--step 10`, `outer` has `May use it: van`, and there's no suggestion. The mk3 gets `the track turns too sharply at (154.9, 6.7)`, which isn't so. The exit code is still 1.
- It happens at the default step too. With 151.2 for each 155, the van is approved, and `--step 0.05` shows it struck by 13.62. It takes a curve that's nearly too tight for the other vehicle. Four of about 9,400 random layouts lost rows between `--step 0.02` and `--step 10`, and the two that I looked into were like this.

**2. A mistake just below `points` or `route` is refused with the wrong line and reason.** This one is small.

    gap 2
    vehicle van length 80 width 32 pivots 40
    route a
    0 0
    1000 0
    points scan
    x,y
    500,10
    501,11

- **Right answer:** line 7 is refused, which is a spreadsheet's heading. Rule 7 says that a mistake is refused with its line number.
- **What it did:** `line 6: this needs a point below it`, though there are two. A first point that's quoted, or starts with a no-break space, gets the same. A route of `0 0`, `l000 0` and `2000 0` is likewise told at its own line that it `needs at least two different points`.

### For the owner to decide
README.md or NOTES.md allows each of these, but they could hurt.
- **A circuit that's written as a `route`, with its ends just over 1 mm apart, is approved with its join untested.** The mk3 above may use a `single` route of `438 0`, `-438 0 via 0 438` and `437.995 -2 via 0 -438`, with `post m 410 0 radius 1`. As a `loop`, it strikes the post by 4.15. The report gives no warning.
- **A raise over a tier that goes `to 5000` can't be made.** A lamp at `40 to 60` is told `Or raise lamp by 4962.0`. Written as `5000 to 5000`, it still bars the van, against rule 10, and is told to rise by 2.0 more.
- **A deck may be told to rise above the trains that it carries.** With `height deck 52 to 62`, examples/flyover.layout says `Or raise deck by 76.0`. That puts it 53 mm over the flyover's highest rails.
- **`--whole` can change a line's wording,** though the ticket says that the lines keep it. With the van on straights at y = 0 and y = 38.8, `post m 500 18.2 radius 1` gets `Move m 1.1`. With `--whole` it gets `Cut back m`, or a move of 38 across the track.
- **A very wide gap takes minutes on a large layout.** test/exhibition.awk's with `gap 1000` took 147 s and 345 MB, for a report of 80 MB. With `gap 20` it took 1.5 s.

### What else was tried, and found no bug
- About 4,000 random layouts against a brute-force model that was written for this review, at steps from 1 to 10. They had arcs, kinks, loops, tiers, gradients, passing trains and coordinates near the limit. Two were flagged: in one the model's own threshold was wrong, and the other's run is an exact number of steps, so the two probably tested different positions (0.08 mm, deep inside a body).
- On the 9,400 above, every move and shift cleared when it was written into the file, with and without `--whole`. `--whole` changed nothing above `Suggestions`, and a wider gap never lost a row.
- Odd numbers and names, CR LF, lone CRs, a byte order mark, UTF-16, a link, a pipe, half-read standard input, a file twice over, a file cut short while it's read, the report as input, and a full disk.
- A million points as a floor, a ring, one point repeated or an edge; 100,000 posts; 500 vehicles; 1,000 routes; and 2 km of track at `--step 0.01`. Each took about a second or less.

## 2027-01-09, a second review, of b3d3585
The code is the same as above, so those two bugs are still open. The last review checked that a suggested move clears. This one also asked whether `Cut back` is true. Every input below starts with:

    gap 2
    vehicle mk3 length 303 width 36 pivots 213

### Bugs, worst first
Neither one approves a vehicle wrongly. Both tell the club to cut scenery that only needs a small move.

**3. A long curved platform on one side of a single track is to be cut back, or moved half a metre, where 1 mm would do.**

    loop oval
      0 -438
      1500 -438
      1500 438 via 1938 0
      0 438
      0 -438 via -438 0
    edge platform
      1702.4 -350.6
      1702.4 350.6 via 1904.8 0

- **Right answer:** a `Move platform` line. With (-1, 0) added to the platform, the mk3 is approved. NOTES.md gives `Cut back` for an object that "stands on both sides of a track, or between two", and this does neither. It follows 120 degrees of the inside of one curve.
- **What it did:** `Cut back platform. It needs at least 0.3 more at (1717.8, 341.3). Or move it across the track: 488.4, by adding (264.2, 410.8) to its position`. `--whole` says much the same.
- It may offer no move at all. A platform on the outside, of `1659 -437` and `1659 437 via 1965 0`, gets only `Cut back`, though adding (16, 0) clears it.
- It may call a move `across the track` that crosses nothing. A platform of `1702 -351` and `1702 351 via 1905 0` gets `Cut back`, and then `Or move it across the track: 1.1, by adding (-1.1, 0.1)`, which is away from the track.
- Of 1,200 random platforms along this curve, inside and outside, it happened to none of the 710 under 110 degrees, and to 342 of the 352 from 130 to 170. Each one that was to be cut back could be cleared by a move straight away from the track.

**4. A wall beyond the end of a siding is to be cut back, or slid along itself, where moving it back would do.**

    route siding
      0 0
      1000 0
    edge wall
      -25 -1500
      -25 1500

- **Right answer:** `Move wall 22.4, by adding (-22.4, 0.0) to its position`. That's what it prints if the siding's two points are written in the other order. The wall is 25 mm past the last of the track, so it isn't on both sides of one. NOTES.md lets a tie decide the first push, and a move be longer than the shortest, but doesn't say that a move may be lost.
- **What it did:** `Cut back wall. It needs at least 20.4 more at (-25.0, 0.0)`, with no move. A wall from -300 to 300 gets `Move wall 320.4, by adding (0.0, 320.4)`.
- It happened when the wall was 20 mm or more into the overhang, and not at 5 or 10. On a slanting siding it happens at both ends.

### For the owner to decide
README.md or NOTES.md allows each of these, but they could hurt.
- **A branch that's written from its turnout is approved without its entry being tested.** The mk3 may use a route of `0 0` and `438 438 via 309.713 128.287`, with `post m -110 -22 radius 1`, and the exit code is 0. With `-400 0` written first, its tail strikes the post by 1.86 as it turns in. README.md doesn't say to start a branch a vehicle's length before the turnout.
- **A sideways jog of 0.1 mm in one route gets vehicles approved on the next.** That's a joint that was measured twice. A route of `0 0`, `500 0`, `500 0.1` and `1000 0.1` `turns too sharply` for every vehicle, so it has no trains. A route from `0 30` to `1000 30` then says `May use it: mk3`. Without the jog, two mk3s strike by 6.11. The exit code is 1, but nothing on the second route says that its approval depends on the first being empty.

### What else was tried, and found no bug
- About 12,000 random layouts against a new brute-force model, for up to five runs in each, comparing the rows, gaps and `needs`. They had steps from 0.01 to 10, up to 18 vehicles, routes that pass themselves, roughly measured loops and scans of up to 9,000 points. About 2,700 were on a whole-number grid, for exact ties, and 2,600 had sizes anywhere from 1 to 5,000 mm. None differed or panicked, and every move cleared. They had no heights.
- About 1,200 more on a build with `--no-avx512`, which also gives the same report for the exhibition layout.
- About 900 files, most of them large enough to be read in several chunks, with scans among edges, mixed number formats, comments and CR LF. Each object had one point in the way, which was always found. A planted mistake always got its own line number, and a file and a pipe gave the same output.
- Odd and repeated options, and closed standard input and output.
- With 20 vehicles: routes and edges of 100,000 points or more, a helix of six turns, a fiddle yard of 12 roads with no `exclusive`, and 100,000 scans. The slowest were the helix and the yard, at under 6 s with `--step 0.01`.
