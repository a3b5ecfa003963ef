# Notes

## Rules that must always hold
1. No outline crosses itself, another outline or a boundary, on the integer grid. Touching counts as
   crossing, so they don't even share a point.
2. Nothing jumps over a line. What began inside a loop or a closed boundary stays inside it.
3. Each loop stays closed, and its surviving points stay in their order.
4. A point is only added at a spot where my growth rate is above zero.
5. The past doesn't change. A ring shows the outlines just as they were at its tick, and a point
   keeps its id, its birth and its parents, for as long as the Growth is kept.
6. A loop or a boundary that's refused changes nothing, and nor does asking for a plot.
7. The same seed and the same calls give the same drawing, and the same drawing and choices give the
   same plot.
8. A shape that has room, and that I don't ask to grow, stays the shape that I drew. For any number
   of ticks, its outline and its starting points stay within one spacing of each other's line, and
   it gets at most 5% longer.
9. A line with room grows no faster than my rate says, whatever its shape and however finely I drew
   it. At a rate of r, that's r% a tick, compounded from the loop's start, with 5% on top of the
   total. That holds at every tick.
10. Where just part of a loop grows, the rest doesn't lengthen or fold of its own accord.
11. A loop doesn't travel by itself. If I never ask it to grow, it only moves to get clear of a
    line that crowds it, and that includes another part of itself. A few cramped shapes creep on
    from there. But its outline and its starting points stay within five spacings of each other's
    line, for any number of ticks, even if that leaves it crowded. The five spacings don't hold while
    a growing loop pushes it, directly or through other loops, and they count again from where growth
    leaves it.
12. No stroke of a plot, thinned or not, crosses or touches itself or another, on the integer grid,
    except that a whole outline ends where it began.
13. A tolerance only drops spots. I get the same strokes in the same order, with the same ends, pens,
    ticks and loops, and the spots that are kept stay in order. A spot that's dropped is at most the
    tolerance from the segment that joins the kept spots on either side of it.
14. A round dish with a radius of four spacings or more fills with folds and settles, at any rate
    from 0.5 to 3, with any seed and any starting circle.

A loop has room if it's at least five spacings across, and no boundary, other loop or other part of
itself is within two spacings of it. The line running on from a point, straight or round a corner,
isn't another part. Two sides are a corner if they narrow steadily to a point, however sharp, or are
less than 3¾ spacings apart along the line. The sides of a deeper slot or of a neck push each other,
unless they're under 5 grid units apart.

A stretch that isn't growing has folded, and not just been pushed, if its turn changes by 45° or
more, between points that are a spacing apart, while the rest of the loop grows for 60 ticks at a
rate of 1. Longer growth can push it further.

## Other rules
- A loop may lie inside another, and on either side of a boundary.
- An outline begins at its loop's first point. That's its oldest, so it's never removed.
- A line forgets the shape that it was drawn with as it grows, and has lost it once it has been asked
  to grow by 10%. Until then, each point stays within 4½ spacings of where it was drawn, or of where
  it was when its loop last grew or was pushed by growth.
- Growth that an edge hasn't taken up when its rate drops to zero is kept until it grows again, and
  any rate above zero then releases all of it.
- An edge splits at most once in a tick. A starting edge that's longer than half the spacing splits
  at any rate above zero, however small, and a shorter one once it has grown by 60%. Any other edge
  splits when it's longer than 0.6 of the spacing. Both of those lengths are at least 4 grid units.
- Of two neighbors that are too close, the younger is removed. For a starting point that's under an
  eighth of the spacing, or under 2 grid units, which thins a finely drawn loop on its first tick.
  For any other point it's under a sixteenth. A point that's held to its 4½ spacings is only removed
  if the older one is within that range too, and the older one then stays there.
- A move that would cross something, or leave the grid, is dropped, and the point stays where it is.

### Plots
- An empty ring is still a layer. The present outlines replace a ring of the present tick.
- A spot is inside a layer if an odd number of its outlines surround it. A layer doesn't hide its own
  lines, and an outline that's too short to draw still hides those behind it.
- A stroke carries on past its outline's first point. It has the moved outline's own points, in order
  or reversed, between two cut ends. An outline that's drawn whole is in order, and starts at its
  first point. A stretch that's only a single spot is left out.
- An edge that nothing hides is drawn whole, even if it's exactly the gap from a layer in front.
- A cut end is within one unit of its edge. Where a cut edge would touch another line of its own
  layer, its end is tried on both sides of the edge, and at a dozen places up to about 4,000 units
  further back. If none is clear, the stretch within about a unit of that line is left out.
- A visible stretch may break where it's less than a unit from being hidden, but only on an edge
  that's cut elsewhere, and whose rounded end would tilt it under a layer in front.
- The lowest pen comes first, and the pen stays where it is when it's changed. A stroke's nearness is
  that of its nearer end, and it's reversed if need be. A tie goes to the layer that's nearer the
  front, and then to the lower loop.
- Thinning tries spots one at a time, with no search for another choice of them that would have
  avoided a clash.
