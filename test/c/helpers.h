// What the C tests share: expecting, planting round loops, growing them and measuring them.
#include <math.h>
#include <stdio.h>
#include <stdlib.h>
#include <time.h>
#include "growfold.h"

#define EXPECT(condition) \
  ((condition) ? (void)0 : (fprintf(stderr, "line %d: expected %s\n", __LINE__, #condition), exit(1)))

typedef growfold_Spot Spot;
typedef struct { Spot from, to; } Edge;

static inline double seconds_since(clock_t start) { return (double)(clock() - start) / CLOCKS_PER_SEC; }

static inline growfold_Growth new_growth(growfold_Settings settings) {
  growfold_GrowthOrBadSettings made = growfold_Growth_new(&settings);
  EXPECT(made.kind == growfold_GrowthOrBadSettings_ok);
  return made.ok;
}

enum { SPACING = 110, MOST_SPOTS = 1000 };

// The points are at even angles. If there are teeth, each is 20 points wide and this deep.
typedef struct { size_t count; double radius, tooth_depth; } Round;

static inline Round circle(size_t count, double radius) { return (Round){.count = count, .radius = radius}; }

static inline growfold_SpotSlice draw(Round round, Spot *spots) {
  EXPECT(round.count <= MOST_SPOTS);
  for (size_t i = 0; i < round.count; i++) {
    double angle = 2 * M_PI * i / round.count;
    double radius = round.radius + round.tooth_depth * abs((int)(i % 20) - 10) / 10;
    spots[i] = (Spot){lround(radius * cos(angle)), lround(radius * sin(angle))};
  }
  return (growfold_SpotSlice){spots, round.count};
}

static inline void add_round_loop(growfold_Growth *growth, Round loop) {
  Spot spots[MOST_SPOTS];
  EXPECT(growfold_Growth_add_loop(growth, draw(loop, spots)).kind == growfold_IntOrRefusal_ok);
}

static inline growfold_Growth planted_in_dish(Round dish, Round loop, growfold_Settings settings) {
  growfold_Growth growth = new_growth(settings);
  Spot spots[MOST_SPOTS];
  EXPECT(growfold_Growth_add_boundary(&growth, draw(dish, spots), true).kind == growfold_NothingOrRefusal_ok);
  add_round_loop(&growth, loop);
  return growth;
}

// A small circle in a 15 cm dish, which grows into a full-sized coral.
static inline growfold_Growth seedling(uint64_t seed, uint32_t ticks_per_ring) {
  growfold_Settings settings = {.spacing = SPACING, .seed = seed, .ticks_per_ring = ticks_per_ring};
  return planted_in_dish(circle(90, 3000), circle(24, 300), settings);
}

static inline double steady_rate(void *rate, const Spot *spot) {
  (void)spot;
  return *(double *)rate;
}

static inline void grow(growfold_Growth *growth, int ticks, double rate) {
  for (int tick = 0; tick < ticks; tick++) growfold_Growth_tick(growth, steady_rate, &rate);
}

// Grows, and returns the first loop's length.
static inline double length_after(growfold_Growth *growth, int ticks, double rate) {
  grow(growth, ticks, rate);

  growfold_OutlineList outlines = growfold_Growth_outlines(growth);
  growfold_PointList points = outlines.data[0].points;
  double length = 0;
  for (size_t i = 0; i < points.size; i++) {
    growfold_Spot from = points.data[i].spot, to = points.data[(i + 1) % points.size].spot;
    length += hypot(to.x - from.x, to.y - from.y);
  }
  growfold_drop_OutlineList(&outlines);
  return length;
}
