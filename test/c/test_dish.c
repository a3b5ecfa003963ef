// Grows one coral until it has filled a dish, and checks that it's smooth and that it then settles.
// The seed is the argument, or else 1.
#include "helpers.h"

// Whether the line turns by at most this much at over half of its points.
static bool has_median_turn_within(growfold_Growth *growth, double degrees) {
  growfold_OutlineList outlines = growfold_Growth_outlines(growth);
  growfold_PointList points = outlines.data[0].points;
  size_t count = points.size, gentle = 0;
  for (size_t i = 0; i < count; i++) {
    growfold_Spot a = points.data[i].spot, b = points.data[(i + 1) % count].spot, c = points.data[(i + 2) % count].spot;
    double turn = atan2(c.y - b.y, c.x - b.x) - atan2(b.y - a.y, b.x - a.x);
    gentle += cos(turn) >= cos(degrees * M_PI / 180);
  }
  growfold_drop_OutlineList(&outlines);
  return 2 * gentle > count;
}

int main(int argc, char **argv) {
  growfold_Growth growth = seedling(argc > 1 ? atoi(argv[1]) : 1, 0);
  grow(&growth, 1200, 1.5);
  EXPECT(has_median_turn_within(&growth, 12));

  double full = length_after(&growth, 1800, 1.5);
  double later = length_after(&growth, 500, 1.5);
  printf("the coral was %.0f long after 3,000 ticks, and %.0f after 500 more\n", full, later);
  EXPECT(full >= 200000 && later < 1.03 * full);
  growfold_drop_Growth(&growth);
}
