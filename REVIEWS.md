# Reviews

## 2027-01-09, of 1b42a31

### Bugs, worst first

**1. A coarser step approves a vehicle that a finer one shows to be struck.**

    gap 2
    vehicle van length 80 width 32 pivots 40
    vehicle mk3 length 303 width 36 pivots 213
    route inner
      -400 -155
      0 -155
      0 155 via 155 0
      -400 155
    route outer
      -400 -200
      0 -200
      0 200 via 200 0
      -400 200
    keep van off inner
    keep mk3 off outer

- **Right answer:** the van is barred from `outer` at every step. NOTES.md's rule 2 says that a coarse step may bar a vehicle, but never lets it through. The mk3 can run on `inner`, where the track between its pivots turns by 87 degrees, which is under the right angle that NOTES.md allows. At steps of 0.25, 1, 2 and 5, the van gets `strikes  mk3 on inner  gap -17.04` (-17.03 at 5).
- **What it did:** with `--step 10`, `outer` has `May use it: van`, and there's no suggestion. The mk3 gets `the track turns too sharply at (154.9, 6.7)`, which isn't so. The exit code is still 1.
- It happens at the default step too. With 151.2 for each 155, the van is approved, and `--step 0.05` shows it struck by 13.62. It takes a curve that's nearly too tight for the other vehicle. Four of about 9,400 random layouts lost rows between `--step 0.02` and `--step 10`, and the two that I looked into were like this.

**2. A mistake just below `points` or `route` is refused with the wrong line and reason.** This one is small.

    gap 2
    vehicle van length 80 width 32 pivots 40
    route a
    0 0
    1000 0
    points scan
    x,y
    500,10
    501,11

- **Right answer:** line 7 is refused, which is a spreadsheet's heading. Rule 7 says that a mistake is refused with its line number.
- **What it did:** `line 6: this needs a point below it`, though there are two. A first point that's quoted, or starts with a no-break space, gets the same. A route of `0 0`, `l000 0` and `2000 0` is likewise told at its own line that it `needs at least two different points`.

### For the owner to decide
README.md or NOTES.md allows each of these, but they could hurt.
- **A circuit that's written as a `route`, with its ends just over 1 mm apart, is approved with its join untested.** The mk3 above may use a `single` route of `438 0`, `-438 0 via 0 438` and `437.995 -2 via 0 -438`, with `post m 410 0 radius 1`. As a `loop`, it strikes the post by 4.15. The report gives no warning.
- **A raise over a tier that goes `to 5000` can't be made.** A lamp at `40 to 60` is told `Or raise lamp by 4962.0`. Written as `5000 to 5000`, it still bars the van, against rule 10, and is told to rise by 2.0 more.
- **A deck may be told to rise above the trains that it carries.** With `height deck 52 to 62`, examples/flyover.layout says `Or raise deck by 76.0`. That puts it 53 mm over the flyover's highest rails.
- **`--whole` can change a line's wording,** though the ticket says that the lines keep it. With the van on straights at y = 0 and y = 38.8, `post m 500 18.2 radius 1` gets `Move m 1.1`. With `--whole` it gets `Cut back m`, or a move of 38 across the track.
- **A very wide gap takes minutes on a large layout.** test/exhibition.awk's with `gap 1000` took 147 s and 345 MB, for a report of 80 MB. With `gap 20` it took 1.5 s.

### What else was tried, and found no bug
- About 4,000 random layouts against a brute-force model that was written for this review, at steps from 1 to 10. They had arcs, kinks, loops, tiers, gradients, passing trains and coordinates near the limit. Two were flagged: in one the model's own threshold was wrong, and the other's run is an exact number of steps, so the two probably tested different positions (0.08 mm, deep inside a body).
- On the 9,400 above, every move and shift cleared when it was written into the file, with and without `--whole`. `--whole` changed nothing above `Suggestions`, and a wider gap never lost a row.
- Odd numbers and names, CR LF, lone CRs, a byte order mark, UTF-16, a link, a pipe, half-read standard input, a file twice over, a file cut short while it's read, the report as input, and a full disk.
- A million points as a floor, a ring, one point repeated or an edge; 100,000 posts; 500 vehicles; 1,000 routes; and 2 km of track at `--step 0.01`. Each took about a second or less.
