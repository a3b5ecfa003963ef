# Reviews

## 2027-01-07, at 3d1219e
Two bugs, both in shapes that aren't asked to grow. No wrong plot was found, and no abort.

### Bugs
In each case the spacing is 110, the seed is 1 (2 gives the same), and the rate is 0 everywhere.
A distance is how far the furthest point is from the other line, between the outline and its start.

The right answer is the same for both. Rule 11 in NOTES.md says that such a loop only moves to get
clear, apart from a slow creep, which the owner accepted so long as README.md gives its limit.
README.md allows about 2 spacings to make room, and then about 3 in 8,000 ticks, so 5 at the very most.

**1. A cramped loop travels and turns by itself, by 10 to 26 spacings.**

| Input | After 1,000 ticks | After 8,000 |
|-|-|-|
| One loop, alone: (−690, 0), (−400, 20), (190, 50), (600, 40), (−20, 70), (−650, 30), (80, 60) | 6.9 spacings | 20.1 |
| One loop, alone: (−180, 40), (240, 40), (−560, −50), (−80, 20), (−480, −10) | 8.2 | 12.5 |
| The loop (1100, 10), (−1450, 60), (−1410, 30), and then the loop (−1440, 90), (−820, 70), (−1030, 80), (620, 90) | 6.2 | 25.8 |
| The loop (480, −70), (−1090, 10), (520, −70), (−570, 100), (−1250, 0), and an open boundary from (−1320, 110) to (−590, 120) | 17.6, and already 18.0 after 300 | 17.6 |
| The triangle (240, 30), (−360, −490), (−1350, 470), around an open boundary from (−370, −450) to (−50, 70) | 6.0 | 9.7 |

The first loop has nothing near it, yet it turns right round and leaves the place where it was drawn.
Its point (600, 40) is at (−2811, −419) after 8,000 ticks, which is 86 mm away at 0.025 mm a unit.
This is rare. Of random, mostly thin loops of 3 to 7 points, at least 84 in 618,000 went past 3.3
spacings when alone, 252 in 209,000 in pairs, and 331 in 94,000 with a boundary.

**2. A thin letter C uncurls past the limit.** The loop is (1200 cos a, 1200 sin a), rounded, for
a = 0°, 20°, … 300°, and then back from 300° to 0° at a radius of 1,180. It has moved 2.4 spacings
after 1,000 ticks, 6.5 after 8,000 and 7.9 after 40,000. This is milder, but it's usual for such
shapes. Of 48 Cs that were 20 to 80 units thick, with radii of 800 to 5,000, 21 went past the 3.3 that
README.md gives as the worst seen, and 4 went past 5. Thin spirals went up to 5.4.

### For the owner to decide
- **Thinning can leave a small hole outside its outline.** NOTES.md names this gap. Plot the loop
  (0, 0), (1000, −100), (2000, 0), (2000, 2000), (0, 2000), with the hole (980, −60), (1020, −60),
  (1000, −30), at a tolerance of 100. You get the plain square, with the hole as an island beside it.
- **A spot is kept where dropping it would cross a stroke,** which is the other open question. Move
  that hole's last point to (1000, 30), and (1000, −100) stays, though the ticket would drop it.
  That seems the safer choice.
- **A ring at every tick, with a tiny gap, takes about two minutes to plot.** Grow a circle of radius
  300 with 24 points, in a dish of radius 3,000 with 90, for 1,200 ticks at rate 1.5, which takes 6 s.
  With the newest in front, no shift and a gap of 1, a plot takes 0.5 s with a ring every 30 ticks,
  10 s with one every 5, and 109 to 134 s with one every tick. At a gap of 16, that last takes 3 or
  4 s. It isn't counted as a bug, since no pen could show such a gap, but README.md doesn't warn of it.
- **Close rings can hide nearly everything.** That plot at a gap of 16 is a single stroke, with either
  end in front, since a ring that isn't drawn still hides the next. It's as the rules say.
- **A finely drawn heart is refused.** Take x = 3200 sin³ t, y = 200 (13 cos t − 5 cos 2t − 2 cos 3t −
  cos 4t). With 40 points it's accepted, but with 120 or 360 it isn't. At 120, the cusp rounds to
  (0, 1011), (0, 1000), (0, 1011), which touches itself. That's by the rules too, but may puzzle a student.

### What else was tried
All of it went through the built C library, with checkers that share no code with it.
- 127,000 plots of random layers, with slivers, ties, late loops and the grid's edges, from 8 units
  across to 2 billion. Hiding, cut ends, crumbs, pens, order, refused shifts and spare spots were all
  right. One sampled point was left undrawn beside another line of its layer, as NOTES.md allows.
  Another 234,000 plots were only watched for an abort or a hang.
- Rules 8 and 9 on 2,600 polygons, circles, stars and pixel outlines, at spacings of 4 to 1,000, and
  rule 8 on crescents, horns and spikes. Rule 10's limit on folding, on squares and circles.
- The birth spot and ancestry of 10,848 points, under a rate that comes and goes.
- Infinite, NaN and tiny rates, the largest spacing, gap, pens and tolerance, and tiny starting loops.
- A loop of 400,000 points at six tolerances, 20,000 loops, and a boundary of 50,000 points. Each took
  a few seconds at most.
- Both sketches, with bad arguments and a full disk too, and README.md's first example.

## 2027-01-07, a second review, at a58409f
Two more bugs, both in loops that are asked to grow. No wrong plot was found, and no abort. The code
hasn't changed since the review above, so its two bugs are still open.

### Bugs
The spacing is 110, and the rate is the same at every spot. Each shape is centered on (0, 0). Of its
n points, point j is at the angle t = 360° × j / n, counting from 0, and is rounded to the grid.

**1. A finely drawn gear or scalloped circle grows far faster than its rate.** Rule 9 in NOTES.md says
that a line with room grows no faster than its rate, with 5% on top, however many points it's drawn
with. README.md says so too. Each of these loops is alone and has room, since any two of its points
that are within two spacings of each other are less than 3¾ spacings apart along the line.

| Points | Radius | Rate | Ticks | The rate gives | The loop gained |
|-|-|-|-|-|-|
| 800 | 1200 + 13 × abs((j mod 20) − 10) | 0.1 | 130 | 13.9% | 44.8%, from 13,108 to 18,977 |
| 360 | 600 + 100 × abs((j mod 12) − 6) / 6 | 0.5 | 27 | 14.4% | 33.4%, from 7,250 to 9,673 |
| 960 | 1200 + 90 × abs(sin 30t) | 0.5 | 23 | 12.2% | 28.9%, from 13,901 to 17,916 |

That's with seed 1, and seeds 2 and 3 break the rule too. The first gear's teeth swell into ragged
knobs. Drawn by its 80 corners alone, the same gear gains 5.1%, and at a rate of 0 it keeps its length.

A rate of zero doesn't stop the swelling, though README.md says that it stops a line. Give the first
gear 100 ticks at 0.1, which asks for 10.5%, and it has gained 16.8%. After 100 more at exactly 0, it
has gained 35.1%. It's back to 6.0% after another 2,000.

Of 10,274 runs of rippled, toothed and scalloped circles with room, at rates of 0.05 to 1, 150 broke
the rule.

**2. A circle in a small round dish can stay a plain circle, and leave the dish empty.** README.md
says that a closed boundary fills up, that lines fold, and that rates of 0.5 to 3 look good. So each of
these should fill its dish with folds. Each was still a circle after 8,000 ticks, and with seed 1
after 50,000.

| Closed boundary | Loop | Rate | What it became | For comparison |
|-|-|-|-|-|
| Radius 880, 180 points | Radius 748, 180 points | 0.5 | With seeds 1 to 5, a circle 4,691 long, and over 13 spacings across | It began about 4,700 long |
| Radius 770, 90 points | Radius 693, 90 points | 1.5 | With seeds 1 to 3, a circle 4,006 long | Seeds 4 and 5 fill the dish, at over 14,000 |
| Radius 440, 90 points | Radius 44, 12 points | 0.5 | With seeds 1 to 5, a circle about 1,960 long | A rate of 3 fills the dish, at over 4,100 |

This is milder, since it takes a small dish. Of 1,499 random circles in dishes, at rates of 0.5 to 3,
it happened to 129 of 222 where the dish's radius was 3 or 3½ spacings, 42 of 327 at 4 to 5, 14 of 704
at 5½ to 8, and none of 246 at 8½ or 9. Past 5 spacings, it only happened to a loop that began near
the wall.

### For the owner to decide
- **A thinned stroke can cross a boundary.** Add an open boundary from (1000, −50) to (1000, 500), and
  the loop (0, 0), (1000, −100), (2000, 0), (2000, 2000), (0, 2000). At a tolerance of 100 the plot is
  the plain square, whose edge crosses the boundary at (1000, 0). The rules only keep outlines off
  boundaries, and not strokes, so it isn't counted as a bug. But a sketch that draws its boundaries
  would show it, and neither README.md nor NOTES.md warns of it.

### What else was tried
All of it went through the built C library, and nothing else was found.
- Filling round, square, triangular and narrow boundaries, in 100 runs of 8,000 ticks, at spacings of 4
  to 1,000 and rates of 0.5 to 20. Also 6,000 tiny, thin or finely drawn starting loops, loops that grow
  inside each other, and 600 loops that were grown and then stopped.
- Rules 9 and 10 with 3,000 patches of growth on coarse polygons. Rule 8 on 1,258 snowflakes, gears,
  leaves, roses and freehand shapes, none of which moved more than a third of a spacing.
- A full A3 sheet with 20 rings, plotted in 50 ways, with gaps up to 2,000, shifts up to 20,000 and
  tolerances up to a million. None took over 5 s. Plots of a spiral and a zigzag of 100,000 points, 400
  nested circles, hatching, a Hilbert curve and 50,000 dots each took about 2 s at most.
- Giving a grown outline back as a loop, and a thinned stroke as a loop and as a boundary.
- Separate Growths on four threads, and a run of every call but `tick_count` under valgrind, with a
  refused plot and refused loops.
- Both sketches print the same bytes as they did before thinning was added.
