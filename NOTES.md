# Notes

## Open questions
- **Is the limit on growth counted from a loop's start?** It's taken so. A smooth line is squeezed
  for some ticks before it buckles, and then catches up. Over those later ticks alone, it can gain
  nearly 30% more than its rate. So can one whose rate is lowered, unless that's to zero. After a
  spell at zero, any rate above zero releases all the growth that was withheld, however small it is.
  So a circle that has had 10 ticks at a rate of 3 gains 27% more at a rate of 1e-9, and nothing at
  zero. The alternative is to release it only as fast as the present rate allows.
- **Should a grown coral keep its shape at a rate of zero?** It's taken that only a drawn shape does.
  A coral keeps its length, but its folds relax, by about two spacings in 500 ticks. The alternative
  is for a line to remember the shape in which it stopped.
- **May a coral stretch a still loop that's around it?** It's taken to be a push, so it may. In 1,200
  ticks at a rate of 1.5, a square of four points got 11% longer, and a finely drawn one became a
  circle 2.7 times as long. The alternative is for a still line to hold its length, like a string.
- **Should a tiny boundary keep lines at a distance?** A boundary pushes in proportion to its length,
  up to half a spacing, so a dot doesn't push at all. Lines never touch it, but can pass less than a
  grid unit away. The alternative is a least push for every boundary.
- **When are two sides of a loop just a corner, and not another part?** It's taken to be when they
  narrow steadily to a point, however sharp, or are less than 3¾ spacings apart along the line. The
  sides of a deeper slot or of a neck push each other, unless they're under 5 grid units apart.
- **When is a stretch that isn't growing folded, and not just pushed?** It's taken to be when its
  turn changes by 45° or more, between points that are a spacing apart, while the rest of the loop
  grows for 60 ticks at a rate of 1. Longer growth can push it further, to about 70° in 600 ticks.

## Rules that must always hold
1. No outline crosses or touches itself, another outline or a boundary, on the integer grid.
2. Nothing jumps over a line. What began inside a loop or a closed boundary stays inside it.
3. Each loop stays closed, and its surviving points stay in their order.
4. A point is only added at a spot where my growth rate is above zero.
5. The past doesn't change. A ring shows the outlines just as they were at its tick, and a point
   keeps its id, its birth and its parents.
6. A loop or a boundary that's refused changes nothing.
7. The same seed and the same calls give the same drawing.
8. A shape that has room, and that I don't ask to grow, stays the shape that I drew. For any number
   of ticks, its outline and its starting points stay within one spacing of each other's line, and
   it gets at most 5% longer.
9. A line with room grows no faster than my rate says, however many points I drew it with. At a rate
   of r, that's r% a tick, compounded, with 5% on top of the total.
10. Where just part of a loop grows, the rest doesn't lengthen or fold of its own accord.
11. A loop doesn't travel by itself. If I never ask it to grow, it only moves to get clear of a
    line that crowds it, and that includes another part of itself.

A loop has room if it's at least five spacings across, and no boundary, other loop or other part of
itself is within two spacings of it. The line running on from a point, straight or round a corner,
isn't another part.

## Other rules
- Touching counts as crossing, so lines don't even share a point.
- A line forgets the shape that it was drawn with as it grows, and has lost it once it has been asked
  to grow by 10%.
- Growth that an edge hasn't taken up when its rate drops to zero is kept until it grows again.
- Of two neighbors that are too close, the younger is removed. For a starting point that's under an
  eighth of the spacing, or under 2 grid units, which thins a finely drawn loop on its first tick.
  For any other point it's under a sixteenth.
- An outline begins at its loop's first point. That's its oldest, so it's never removed.
- An edge splits at most once in a tick. A starting edge that's longer than half the spacing splits
  at any rate above zero, however small, and a shorter one once it has grown by 60%. Any other edge
  splits when it's longer than 0.6 of the spacing. Both of those lengths are at least 4 grid units.
- A point moves at most an eighth of the spacing in a tick, before it's rounded to the grid. A move
  that would cross something, or leave the grid, is dropped, and the point stays where it is.
- A loop may lie inside another, and on either side of a boundary.
- Rings and ancestries are kept for as long as the Growth is.
