// Grows one coral until it has filled a dish, and checks that it then settles.
#include <math.h>
#include <stdio.h>
#include "growfold.h"

static double steady_rate(void *context, const growfold_Spot *spot) {
  (void)context, (void)spot;
  return 1.5;
}

static growfold_SpotSlice circle(growfold_Spot *spots, size_t count, int radius) {
  for (size_t i = 0; i < count; i++) {
    double angle = 2 * M_PI * i / count;
    spots[i] = (growfold_Spot){lround(radius * cos(angle)), lround(radius * sin(angle))};
  }
  return (growfold_SpotSlice){spots, count};
}

static double length_after(growfold_Growth *growth, int ticks) {
  for (int tick = 0; tick < ticks; tick++) growfold_Growth_tick(growth, steady_rate, NULL);

  growfold_OutlineList outlines = growfold_Growth_outlines(growth);
  growfold_PointList points = outlines.data[0].points;
  double length = 0;
  for (size_t i = 0; i < points.size; i++) {
    growfold_Spot from = points.data[i].spot, to = points.data[(i + 1) % points.size].spot;
    length += hypot(to.x - from.x, to.y - from.y);
  }
  growfold_drop_OutlineList(&outlines);
  return length;
}

int main(void) {
  growfold_GrowthOrBadSettings made = growfold_Growth_new(&(growfold_Settings){.spacing = 110, .seed = 1});
  if (made.kind != growfold_GrowthOrBadSettings_ok) return 1;
  growfold_Growth *growth = &made.ok;

  growfold_Spot spots[90];
  if (growfold_Growth_add_boundary(growth, circle(spots, 90, 3000), true).kind != growfold_NothingOrRefusal_ok) return 1;
  if (growfold_Growth_add_loop(growth, circle(spots, 24, 300)).kind != growfold_IntOrRefusal_ok) return 1;

  double full = length_after(growth, 3000);
  double later = length_after(growth, 500);
  printf("the coral was %.0f long after 3,000 ticks, and %.0f after 500 more\n", full, later);
  growfold_drop_Growth(growth);
  return full >= 200000 && later < 1.03 * full ? 0 : 1;
}
