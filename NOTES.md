# Notes

## Open questions
- **May growth rings cross each other?** The spec forbids crossings between outlines. That's taken
  to mean the outlines of one tick. A ring is a true copy of an earlier tick, and folds move
  sideways as they grow, so a ring may cross another ring or today's outline.
- **Does a rate of zero also hold a line still?** The spec only says that it gains no points there.
  So it can still be pushed and smoothed. To keep a shape fixed, make it a boundary.

## Rules that must always hold
1. No outline crosses or touches itself, another outline or a boundary, on the integer grid.
2. Nothing jumps over a line. What began inside a loop or a closed boundary stays inside it.
3. Each loop stays closed, and its surviving points stay in their order.
4. A point is only added at a spot where my growth rate is above zero.
5. The past doesn't change. A ring shows the outlines just as they were at its tick, and a point
   keeps its id, its birth and its parents.
6. A loop or a boundary that's refused changes nothing.
7. The same seed and the same calls give the same drawing.
