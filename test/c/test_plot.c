// Plots the 40 rings of a full-sized coral, and checks the plots against their rules and the clock.
#include "helpers.h"

enum { SEED = 1, TICKS = 1200, TICKS_PER_RING = 30, LAYERS = TICKS / TICKS_PER_RING, GAP = 20, PENS = 4 };
static const double rate = 1.5;

// Each row lists the edges that come within GAP + 3 of its band of y.
enum { LOWEST_Y = -3200, ROW_HEIGHT = 16, ROWS = 520 };
typedef struct { Edge *edges; size_t count; } Row;
typedef struct { Row rows[ROWS]; } Lines;

static void add_edge(Lines *lines, Edge edge) {
  int low = fmin(edge.from.y, edge.to.y) - GAP - 3, high = fmax(edge.from.y, edge.to.y) + GAP + 3;
  for (int y = (low - LOWEST_Y) / ROW_HEIGHT; y <= (high - LOWEST_Y) / ROW_HEIGHT; y++) {
    EXPECT(0 <= y && y < ROWS);
    Row *row = &lines->rows[y];
    EXPECT((row->edges = realloc(row->edges, (row->count + 1) * sizeof edge)));
    row->edges[row->count++] = edge;
  }
}

static void clear(Lines *lines) {
  for (int y = 0; y < ROWS; y++) free(lines->rows[y].edges), lines->rows[y] = (Row){0};
}

static const Row *row_at(const Lines *lines, double y) { return &lines->rows[(int)(y - LOWEST_Y) / ROW_HEIGHT]; }

// This is only right if it's under GAP + 3.
static double distance_to(const Lines *lines, double x, double y) {
  double nearest = INFINITY;
  const Row *row = row_at(lines, y);
  for (const Edge *e = row->edges; e < row->edges + row->count; e++) {
    double dx = e->to.x - e->from.x, dy = e->to.y - e->from.y, px = x - e->from.x, py = y - e->from.y;
    double share = (px * dx + py * dy) / (dx * dx + dy * dy);
    share = share < 0 ? 0 : share > 1 ? 1 : share;
    double squared = (px - share * dx) * (px - share * dx) + (py - share * dy) * (py - share * dy);
    if (squared < nearest) nearest = squared;
  }
  return sqrt(nearest);
}

static bool is_inside(const Lines *lines, double x, double y) {
  bool inside = false;
  const Row *row = row_at(lines, y);
  for (const Edge *e = row->edges; e < row->edges + row->count; e++) {
    if ((e->from.y > y) == (e->to.y > y)) continue;
    inside ^= x < e->from.x + (y - e->from.y) * (e->to.x - e->from.x) / (e->to.y - e->from.y);
  }
  return inside;
}

static bool is_covered(const Lines *layers, int count, double x, double y, double gap) {
  while (count-- > 0) {
    if (is_inside(&layers[count], x, y) || distance_to(&layers[count], x, y) < gap) return true;
  }
  return false;
}

// Each stroke is tried every two units, and each edge at its start and its middle.
static void check_layer(Lines *layers, int k, growfold_Ring ring, growfold_PlotSettings settings, growfold_StrokeList plot) {
  static Lines drawn;
  for (const growfold_Stroke *stroke = plot.data; stroke < plot.data + plot.size; stroke++) {
    if (stroke->tick != ring.tick) continue;
    EXPECT(stroke->pen == k * PENS / LAYERS && stroke->loop_number == 0 && stroke->spots.size >= 2);
    for (size_t i = 1; i < stroke->spots.size; i++) {
      Spot a = stroke->spots.data[i - 1], b = stroke->spots.data[i];
      add_edge(&drawn, (Edge){a, b});
      double steps = ceil(hypot(b.x - a.x, b.y - a.y) / 2);
      for (int step = 0; step <= steps; step++) {
        EXPECT(!is_covered(layers, k, a.x + (b.x - a.x) * step / steps, a.y + (b.y - a.y) * step / steps, GAP - 1e-9));
      }
    }
  }

  growfold_PointList points = ring.outlines.data[0].points;
  for (size_t i = 0; i < points.size; i++) {
    Spot a = points.data[i].spot, b = points.data[(i + 1) % points.size].spot;
    a.x += k * settings.shift_x, a.y += k * settings.shift_y, b.x += k * settings.shift_x, b.y += k * settings.shift_y;
    add_edge(&layers[k], (Edge){a, b});
    for (double share = 0; share < 1; share += 0.5) {
      double x = a.x + share * (b.x - a.x), y = a.y + share * (b.y - a.y);
      EXPECT(distance_to(&drawn, x, y) <= 1 || is_covered(layers, k, x, y, GAP + 3));
    }
  }

  // Every spot of a stroke is on its outline, or within a unit if it's an end.
  for (const growfold_Stroke *stroke = plot.data; stroke < plot.data + plot.size; stroke++) {
    for (size_t i = 0; stroke->tick == ring.tick && i < stroke->spots.size; i++) {
      Spot spot = stroke->spots.data[i];
      EXPECT(distance_to(&layers[k], spot.x, spot.y) <= (i == 0 || i + 1 == stroke->spots.size));
    }
  }
  clear(&drawn);
}

static int64_t squared_distance(Spot a, Spot b) {
  return (int64_t)(a.x - b.x) * (a.x - b.x) + (int64_t)(a.y - b.y) * (a.y - b.y);
}

static Spot end_of(const growfold_Stroke *stroke) { return stroke->spots.data[stroke->spots.size - 1]; }

static void check_order(growfold_StrokeList plot) {
  Spot here = {0, 0};
  for (const growfold_Stroke *stroke = plot.data; stroke < plot.data + plot.size; here = end_of(stroke++)) {
    int64_t travel = squared_distance(here, stroke->spots.data[0]);
    for (const growfold_Stroke *later = stroke; later < plot.data + plot.size; later++) {
      EXPECT(later->pen > stroke->pen || (later->pen == stroke->pen && travel <= squared_distance(here, end_of(later)) &&
                                          travel <= squared_distance(here, later->spots.data[0])));
    }
  }
}

static growfold_StrokeList plot_of(const growfold_Growth *growth, growfold_PlotSettings settings) {
  growfold_StrokeListOrBadPlot plot = growfold_Growth_plot(growth, &settings);
  EXPECT(plot.kind == growfold_StrokeListOrBadPlot_ok);
  return plot.ok;
}

// The last ring is of the last tick, so this compares the outlines too.
static void check_that_asking_changes_nothing(growfold_RingSlice unasked) {
  growfold_Growth growth = seedling(SEED, TICKS_PER_RING);
  for (int tick = 1; tick <= TICKS; tick++) {
    grow(&growth, 1, rate);
    if (tick % 100 != 0) continue;
    growfold_StrokeList plot = plot_of(&growth, (growfold_PlotSettings){.gap = GAP, .pens = PENS});
    growfold_drop_StrokeList(&plot);
  }

  growfold_RingSlice asked = growfold_Growth_rings(&growth);
  EXPECT(asked.size == unasked.size);
  for (size_t ring = 0; ring < asked.size; ring++) {
    growfold_PointList a = asked.data[ring].outlines.data[0].points, b = unasked.data[ring].outlines.data[0].points;
    EXPECT(a.size == b.size);
    for (size_t i = 0; i < a.size; i++) {
      EXPECT(a.data[i].id == b.data[i].id && squared_distance(a.data[i].spot, b.data[i].spot) == 0);
    }
  }
  growfold_drop_Growth(&growth);
}

// This is exact, since the dish is small.
static bool is_within(Spot spot, Spot from, Spot to, int64_t tolerance) {
  int64_t dx = to.x - from.x, dy = to.y - from.y, px = spot.x - from.x, py = spot.y - from.y;
  int64_t along = px * dx + py * dy, across = px * dy - py * dx, whole = dx * dx + dy * dy;
  if (along <= 0 || along >= whole) return squared_distance(spot, along <= 0 ? from : to) <= tolerance * tolerance;
  return across * across <= tolerance * tolerance * whole;
}

static void check_thinned_stroke(growfold_Stroke full, growfold_Stroke thin, int64_t tolerance) {
  EXPECT(thin.pen == full.pen && thin.tick == full.tick && thin.loop_number == full.loop_number);
  EXPECT(squared_distance(thin.spots.data[0], full.spots.data[0]) == 0);
  size_t reached = 1;
  for (size_t i = 1; i < full.spots.size; i++) {
    EXPECT(reached < thin.spots.size);
    EXPECT(is_within(full.spots.data[i], thin.spots.data[reached - 1], thin.spots.data[reached], tolerance));
    reached += squared_distance(full.spots.data[i], thin.spots.data[reached]) == 0;
  }
  EXPECT(reached == thin.spots.size);
}

static void check_thinning(const growfold_Growth *growth, int64_t tolerance, size_t most_spots, double tick_seconds) {
  growfold_PlotSettings settings = {.front = growfold_Front_oldest, .shift_x = 10, .shift_y = 40, .gap = GAP, .pens = PENS};
  growfold_StrokeList full = plot_of(growth, settings);
  settings.tolerance = tolerance;
  clock_t start = clock();
  growfold_StrokeList thin = plot_of(growth, settings);
  double plot_seconds = seconds_since(start);

  EXPECT(thin.size == full.size);
  size_t full_spots = 0, thin_spots = 0;
  for (size_t i = 0; i < full.size; i++) {
    check_thinned_stroke(full.data[i], thin.data[i], tolerance);
    full_spots += full.data[i].spots.size, thin_spots += thin.data[i].spots.size;
  }
  printf("a tolerance of %d left %zu of %zu spots, in %.2f s\n", (int)tolerance, thin_spots, full_spots, plot_seconds);
  EXPECT(thin_spots <= most_spots && plot_seconds < tick_seconds / 4);
  growfold_drop_StrokeList(&thin);
  growfold_drop_StrokeList(&full);
}

// Returns the seconds that it took.
static double timed_growth(growfold_Growth *growth) {
  clock_t start = clock();
  grow(growth, TICKS, rate);
  return seconds_since(start);
}

static void check_thinning_without_rings(void) {
  growfold_Growth growth = seedling(SEED, 0);
  double tick_seconds = timed_growth(&growth);
  check_thinning(&growth, 8, 2900, tick_seconds);

  // This is wider than the dish, so only the other folds hold a spot back.
  check_thinning(&growth, 10000, 2900, tick_seconds);
  growfold_drop_Growth(&growth);
}

int main(void) {
  growfold_Growth growth = seedling(SEED, TICKS_PER_RING);
  double tick_seconds = timed_growth(&growth);
  growfold_RingSlice rings = growfold_Growth_rings(&growth);
  EXPECT(rings.size == LAYERS);

  for (int choice = 0; choice < 4; choice++) {
    bool is_oldest_first = choice % 2, is_shifted = choice / 2;
    growfold_PlotSettings settings = {.front = is_oldest_first ? growfold_Front_oldest : growfold_Front_newest,
                                      .shift_x = 10 * is_shifted, .shift_y = 40 * is_shifted, .gap = GAP, .pens = PENS};
    clock_t start = clock();
    growfold_StrokeList plot = plot_of(&growth, settings);
    double plot_seconds = seconds_since(start);
    printf("%zu strokes took %.2f s, after %.1f s of ticks\n", plot.size, plot_seconds, tick_seconds);
    EXPECT(plot_seconds <= tick_seconds);

    static Lines layers[LAYERS];
    for (int k = 0; k < LAYERS; k++) check_layer(layers, k, rings.data[is_oldest_first ? k : LAYERS - 1 - k], settings, plot);
    for (int k = 0; k < LAYERS; k++) clear(&layers[k]);
    check_order(plot);
    growfold_drop_StrokeList(&plot);
  }

  // Every edge is within this gap of every other.
  clock_t start = clock();
  growfold_StrokeList front_alone = plot_of(&growth, (growfold_PlotSettings){.gap = 1000000, .pens = PENS});
  EXPECT(front_alone.size == 1 && seconds_since(start) <= tick_seconds);
  growfold_drop_StrokeList(&front_alone);

  growfold_StrokeListOrBadPlot refused = growfold_Growth_plot(&growth, &(growfold_PlotSettings){.gap = GAP});
  EXPECT(refused.kind == growfold_StrokeListOrBadPlot_failed && refused.failed == growfold_BadPlot_too_few_pens);
  refused = growfold_Growth_plot(&growth, &(growfold_PlotSettings){.gap = GAP, .pens = PENS, .tolerance = -1});
  EXPECT(refused.kind == growfold_StrokeListOrBadPlot_failed && refused.failed == growfold_BadPlot_negative_tolerance);

  check_thinning(&growth, 8, 11000, tick_seconds);
  check_thinning_without_rings();
  check_that_asking_changes_nothing(rings);
  growfold_drop_Growth(&growth);
}
