# Notes

## Open questions
- **May growth rings cross each other?** The spec forbids crossings between outlines. That's taken
  to mean the outlines of one tick. A ring is a true copy of an earlier tick, and folds move
  sideways as they grow, so a ring may cross another ring or today's outline.
- **Does a rate of zero also hold a line still?** The spec only says that it gains no points there.
  So it can still be pushed and smoothed. To keep a shape fixed, make it a boundary.

## Rules that must always hold
1. No outline crosses or touches itself, another outline or a boundary, on the integer grid.
2. Nothing jumps over a line. What began inside a loop or a closed boundary stays inside it.
3. Each loop stays closed, and its surviving points stay in their order.
4. A point is only added at a spot where my growth rate is above zero.
5. The past doesn't change. A ring shows the outlines just as they were at its tick, and a point
   keeps its id, its birth and its parents.
6. A loop or a boundary that's refused changes nothing.
7. The same seed and the same calls give the same drawing.

## Other rules
- Touching counts as crossing, so lines don't even share a point.
- Of two neighbors that are closer than an eighth of the spacing, the younger is removed. That also
  thins a finely drawn starting loop, on its first tick.
- An outline begins at its loop's first point. If that's removed, it begins at the next.
- An edge splits at most once in a tick, and only when it's longer than half the spacing. A starting
  edge that's already that long splits at any rate above zero, however small.
- A point moves at most an eighth of the spacing in a tick, before it's rounded to the grid. A move
  that would cross something, or leave the grid, is dropped, and the point stays where it is.
- A loop may lie inside another, and on either side of a boundary.
- Rings and ancestries are kept for as long as the Growth is.
