// Grows one round loop at a steady rate, and measures it, for the tests of long runs.
#include <math.h>
#include <stdio.h>
#include <stdlib.h>
#include "growfold.h"

#define EXPECT(condition) \
  ((condition) ? (void)0 : (fprintf(stderr, "line %d: expected %s\n", __LINE__, #condition), exit(1)))

enum { MOST_SPOTS = 1000 };

// The points are at even angles. If there are teeth, each is 20 points wide and this deep.
typedef struct { size_t count; double radius, tooth_depth; } Round;

static growfold_SpotSlice draw(Round round, growfold_Spot *spots) {
  EXPECT(round.count <= MOST_SPOTS);
  for (size_t i = 0; i < round.count; i++) {
    double angle = 2 * M_PI * i / round.count;
    double radius = round.radius + round.tooth_depth * abs((int)(i % 20) - 10) / 10;
    spots[i] = (growfold_Spot){lround(radius * cos(angle)), lround(radius * sin(angle))};
  }
  return (growfold_SpotSlice){spots, round.count};
}

// A dish with no points is left out.
static growfold_Growth plant(Round dish, Round loop, uint64_t seed) {
  growfold_GrowthOrBadSettings made = growfold_Growth_new(&(growfold_Settings){.spacing = 110, .seed = seed});
  EXPECT(made.kind == growfold_GrowthOrBadSettings_ok);

  growfold_Spot spots[MOST_SPOTS];
  if (dish.count > 0) {
    EXPECT(growfold_Growth_add_boundary(&made.ok, draw(dish, spots), true).kind == growfold_NothingOrRefusal_ok);
  }
  EXPECT(growfold_Growth_add_loop(&made.ok, draw(loop, spots)).kind == growfold_IntOrRefusal_ok);
  return made.ok;
}

static double steady_rate(void *rate, const growfold_Spot *spot) {
  (void)spot;
  return *(double *)rate;
}

static double length_after(growfold_Growth *growth, int ticks, double rate) {
  for (int tick = 0; tick < ticks; tick++) growfold_Growth_tick(growth, steady_rate, &rate);

  growfold_OutlineList outlines = growfold_Growth_outlines(growth);
  growfold_PointList points = outlines.data[0].points;
  double length = 0;
  for (size_t i = 0; i < points.size; i++) {
    growfold_Spot from = points.data[i].spot, to = points.data[(i + 1) % points.size].spot;
    length += hypot(to.x - from.x, to.y - from.y);
  }
  growfold_drop_OutlineList(&outlines);
  return length;
}
