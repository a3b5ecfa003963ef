// Tests the built library from C, including at the size of a full plot.
#include "helpers.h"

static growfold_IntOrRefusal add_square(growfold_Growth *growth, int32_t x, int32_t y, int32_t size) {
  Spot spots[] = {{x, y}, {x + size, y}, {x + size, y + size}, {x, y + size}};
  return growfold_Growth_add_loop(growth, (growfold_SpotSlice){spots, 4});
}

static double right_of_line(void *line_x, const Spot *spot) { return spot->x > *(int *)line_x ? 3 : 0; }

static void test_refusals(void) {
  EXPECT(growfold_Growth_new(&(growfold_Settings){0}).kind == growfold_GrowthOrBadSettings_failed);

  growfold_Growth growth = new_growth((growfold_Settings){.spacing = 20, .seed = 7});
  growfold_IntOrRefusal added = growfold_Growth_add_loop(&growth, (growfold_SpotSlice){NULL, 0});
  EXPECT(added.kind == growfold_IntOrRefusal_failed && added.failed == growfold_Refusal_too_few_points);
  added = add_square(&growth, 0, 0, 10);
  EXPECT(added.kind == growfold_IntOrRefusal_ok && added.ok == 0);
  added = add_square(&growth, 5, 5, 10);
  EXPECT(added.kind == growfold_IntOrRefusal_failed && added.failed == growfold_Refusal_meets_outline);
  EXPECT(!growfold_Growth_ancestry(&growth, -1).is_some);
  growfold_drop_Growth(&growth);
}

static void test_rate_ages_and_rings(void) {
  growfold_Growth growth = new_growth((growfold_Settings){.spacing = 20, .seed = 7, .ticks_per_ring = 25});
  EXPECT(add_square(&growth, -50, -50, 100).kind == growfold_IntOrRefusal_ok);
  int line_x = 10, births = 0;
  for (int tick = 1; tick <= 100; tick++) {
    growfold_Growth_tick(&growth, right_of_line, &line_x);
    growfold_OutlineList outlines = growfold_Growth_outlines(&growth);
    for (size_t i = 0; i < outlines.data[0].points.size; i++) {
      growfold_Point point = outlines.data[0].points.data[i];
      growfold_AncestryOrNone ancestry = growfold_Growth_ancestry(&growth, point.id);
      EXPECT(ancestry.is_some && ancestry.value.born + point.age == tick && ancestry.value.founder < 4);
      EXPECT(point.age > 0 || point.spot.x > line_x);
      births += point.age == 0;
    }
    growfold_drop_OutlineList(&outlines);
  }

  growfold_RingSlice rings = growfold_Growth_rings(&growth);
  EXPECT(births > 30 && rings.size == 4 && rings.data[0].tick == 25 && rings.data[3].tick == 100);
  EXPECT(rings.data[0].outlines.data[0].points.size < rings.data[3].outlines.data[0].points.size);
  growfold_drop_Growth(&growth);
}

static int turn(Spot a, Spot b, Spot c) {
  int64_t cross = (int64_t)(b.x - a.x) * (c.y - a.y) - (int64_t)(b.y - a.y) * (c.x - a.x);
  return (cross > 0) - (cross < 0);
}

static bool is_same(Spot a, Spot b) { return a.x == b.x && a.y == b.y; }

static bool lies_on(Spot p, Edge e) {
  int64_t dot = (int64_t)(e.from.x - p.x) * (e.to.x - p.x) + (int64_t)(e.from.y - p.y) * (e.to.y - p.y);
  return turn(e.from, e.to, p) == 0 && dot <= 0;
}

// An edge may only be touched at its end, by the start of the next one.
static bool are_tangled(Edge a, Edge b) {
  bool cross = turn(a.from, a.to, b.from) * turn(a.from, a.to, b.to) < 0 &&
               turn(b.from, b.to, a.from) * turn(b.from, b.to, a.to) < 0;
  return cross || (lies_on(a.from, b) && !is_same(a.from, b.to)) || (lies_on(b.from, a) && !is_same(b.from, a.to));
}

static int left_of(const Edge *edge) { return edge->from.x < edge->to.x ? edge->from.x : edge->to.x; }
static int by_left(const void *a, const void *b) { return left_of(a) - left_of(b); }

static void expect_untangled(Edge *edges, size_t count) {
  qsort(edges, count, sizeof *edges, by_left);
  for (size_t i = 0; i < count; i++) {
    int right = edges[i].from.x + edges[i].to.x - left_of(&edges[i]);
    for (size_t j = i + 1; j < count && left_of(&edges[j]) <= right; j++) EXPECT(!are_tangled(edges[i], edges[j]));
  }
}

// Fills an A3 sheet, in steps of 0.025 mm, with folds that are 2 mm wide.
static void test_full_sheet(void) {
  enum { WIDTH = 16800, HEIGHT = 11880, TICKS = 200 };
  growfold_Growth growth = new_growth((growfold_Settings){.spacing = 80, .seed = 7});
  Spot page[] = {{0, 0}, {WIDTH, 0}, {WIDTH, HEIGHT}, {0, HEIGHT}};
  EXPECT(growfold_Growth_add_boundary(&growth, (growfold_SpotSlice){page, 4}, true).kind == growfold_NothingOrRefusal_ok);
  for (int x = 200; x < WIDTH - 400; x += 700) {
    for (int y = 200; y < HEIGHT - 400; y += 700) EXPECT(add_square(&growth, x, y, 300).kind == growfold_IntOrRefusal_ok);
  }

  int line_x = -1;
  clock_t start = clock();
  for (int tick = 0; tick < TICKS; tick++) growfold_Growth_tick(&growth, right_of_line, &line_x);
  double seconds = seconds_since(start);

  growfold_OutlineList outlines = growfold_Growth_outlines(&growth);
  size_t count = 0;
  for (size_t i = 0; i < outlines.size; i++) count += outlines.data[i].points.size;
  Edge *edges = malloc(count * sizeof *edges), *next = edges;
  EXPECT(edges && count > 60000);
  for (size_t i = 0; i < outlines.size; i++) {
    growfold_PointList points = outlines.data[i].points;
    for (size_t j = 0; j < points.size; j++) {
      Spot spot = points.data[j].spot;
      EXPECT(0 < spot.x && spot.x < WIDTH && 0 < spot.y && spot.y < HEIGHT);
      *next++ = (Edge){spot, points.data[(j + 1) % points.size].spot};
    }
  }

  expect_untangled(edges, count);
  printf("%zu loops grew to %zu points in %d ticks and %.1f s\n", outlines.size, count, TICKS, seconds);
  free(edges);
  growfold_drop_OutlineList(&outlines);
  growfold_drop_Growth(&growth);
}

int main(void) {
  test_refusals();
  test_rate_ages_and_rings();
  test_full_sheet();
}
