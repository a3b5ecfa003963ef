// A small sketch. It grows three corals in a dish, and prints them as an SVG for a pen plotter,
// with one group of lines for each pen. The latest growth rings go in the page's corners.
//
//   coral [TICKS [SEED]] > coral.svg
#include <math.h>
#include <stdio.h>
#include <stdlib.h>
#include "growfold.h"

// A grid unit is 0.025 mm, which is one step of many plotters.
enum { UNITS_PER_MM = 40, DISH_RADIUS = 3600, PAGE_SIZE = 8000, SPACING = 110, PEN_COUNT = 4 };

// From the youngest points to the oldest.
static const char *const pens[PEN_COUNT] = {"#f08a24", "#d6336c", "#7048a8", "#14507a"};

// Growth slows toward the dish's rim, and stops just short of it.
static double rate_at(void *context, const growfold_Spot *spot) {
  (void)context;
  return fmin(1.2, 8 * (0.95 - hypot(spot->x, spot->y) / DISH_RADIUS));
}

static growfold_SpotSlice circle(growfold_Spot *spots, size_t count, int x, int y, int radius) {
  for (size_t i = 0; i < count; i++) {
    double angle = 2 * M_PI * i / count;
    spots[i] = (growfold_Spot){x + lround(radius * cos(angle)), y + lround(radius * sin(angle))};
  }
  return (growfold_SpotSlice){spots, count};
}

static bool plant(growfold_Growth *growth) {
  growfold_Spot spots[90];
  growfold_SpotSlice dish = circle(spots, 90, 0, 0, DISH_RADIUS);
  if (growfold_Growth_add_boundary(growth, dish, true).kind != growfold_NothingOrRefusal_ok) return false;

  const growfold_Spot centers[] = {{0, -1300}, {-1200, 800}, {1200, 700}};
  for (int i = 0; i < 3; i++) {
    growfold_SpotSlice loop = circle(spots, 20, centers[i].x, centers[i].y, 200);
    if (growfold_Growth_add_loop(growth, loop).kind != growfold_IntOrRefusal_ok) return false;
  }
  return true;
}

static void print_outline(growfold_PointList points) {
  printf("<polygon points=\"");
  for (size_t i = 0; i < points.size; i++) printf("%d,%d ", points.data[i].spot.x, points.data[i].spot.y);
  puts("\"/>");
}

// An edge gets its color from the average age of the points around it, so that the pen isn't lifted
// for every young point between two old ones.
static int pen_for(growfold_PointList points, size_t at, int64_t ticks) {
  enum { WINDOW = 24 };
  int64_t total = 0;
  for (size_t i = 0; i < WINDOW; i++) {
    total += points.data[(at + i + WINDOW * points.size - WINDOW / 2) % points.size].age;
  }
  double share_of_run = (double)total / WINDOW / (ticks + 1);
  return (share_of_run > 0.22) + (share_of_run > 0.36) + (share_of_run > 0.52);
}

static void print_strokes(growfold_PointList points, int pen, int64_t ticks) {
  bool is_down = false;
  printf("<path d=\"");
  for (size_t i = 0; i < points.size; i++) {
    growfold_Spot from = points.data[i].spot, to = points.data[(i + 1) % points.size].spot;
    bool is_mine = pen_for(points, i, ticks) == pen;
    if (is_mine && !is_down) printf("M%d,%d ", from.x, from.y);
    if (is_mine) printf("L%d,%d ", to.x, to.y);
    is_down = is_mine;
  }
  puts("\"/>");
}

static void print_rings(growfold_RingSlice rings) {
  size_t first = rings.size > 4 ? rings.size - 4 : 0;
  for (size_t corner = 0; first + corner < rings.size; corner++) {
    int x = corner % 2 ? 3250 : -3250, y = corner / 2 ? 3250 : -3250;
    printf("<g transform=\"translate(%d %d) scale(0.2)\" stroke-width=\"40\">\n", x, y);
    growfold_OutlineList outlines = rings.data[first + corner].outlines;
    for (size_t i = 0; i < outlines.size; i++) print_outline(outlines.data[i].points);
    puts("</g>");
  }
}

static void print_svg(const growfold_Growth *growth) {
  printf("<svg xmlns=\"http://www.w3.org/2000/svg\" width=\"%dmm\" height=\"%dmm\" viewBox=\"%d %d %d %d\"\n"
         "  fill=\"none\" stroke-linecap=\"round\" stroke-linejoin=\"round\">\n",
         PAGE_SIZE / UNITS_PER_MM, PAGE_SIZE / UNITS_PER_MM, -PAGE_SIZE / 2, -PAGE_SIZE / 2, PAGE_SIZE, PAGE_SIZE);

  puts("<g stroke=\"#777777\" stroke-width=\"8\">");
  printf("<circle r=\"%d\"/>\n", DISH_RADIUS);
  print_rings(growfold_Growth_rings(growth));
  puts("</g>");

  growfold_OutlineList outlines = growfold_Growth_outlines(growth);
  for (int pen = 0; pen < PEN_COUNT; pen++) {
    printf("<g stroke=\"%s\" stroke-width=\"20\">\n", pens[pen]);
    for (size_t i = 0; i < outlines.size; i++) {
      print_strokes(outlines.data[i].points, pen, growfold_Growth_tick_count(growth));
    }
    puts("</g>");
  }
  growfold_drop_OutlineList(&outlines);
  puts("</svg>");
}

static bool read_number(const char *text, long *number) {
  char *end;
  *number = strtol(text, &end, 10);
  return end != text && *end == '\0' && *number >= 0;
}

int main(int argc, char **argv) {
  long ticks = 750, seed = 1;
  if (argc > 3 || (argc > 1 && !read_number(argv[1], &ticks)) || (argc > 2 && !read_number(argv[2], &seed))) {
    fputs("usage: coral [TICKS [SEED]] > coral.svg\n", stderr);
    return 2;
  }

  growfold_Settings settings = {.spacing = SPACING, .seed = seed, .ticks_per_ring = 160};
  growfold_GrowthOrBadSettings made = growfold_Growth_new(&settings);
  if (made.kind != growfold_GrowthOrBadSettings_ok) {
    fputs("coral: the spacing is too small\n", stderr);
    return 1;
  }

  growfold_Growth *growth = &made.ok;
  bool is_planted = plant(growth);
  if (is_planted) {
    for (long tick = 0; tick < ticks; tick++) growfold_Growth_tick(growth, rate_at, NULL);
    print_svg(growth);
  } else {
    fputs("coral: the starting shapes touch each other\n", stderr);
  }
  growfold_drop_Growth(growth);

  if (fflush(stdout) != 0 || ferror(stdout)) {
    fputs("coral: the drawing couldn't be written\n", stderr);
    return 1;
  }
  return is_planted ? 0 : 1;
}
