// A second small sketch. It grows one coral, and prints its growth rings as a stack of paper
// cutouts, in an SVG with one group of strokes for each pen.
//
//   stack [TICKS [SEED]] > stack.svg
#include <math.h>
#include <stdio.h>
#include <stdlib.h>
#include "growfold.h"

// A grid unit is 0.025 mm, which is one step of many plotters.
enum { UNITS_PER_MM = 40, MARGIN = 400, SPACING = 280, TICKS_PER_RING = 12, PEN_COUNT = 4 };

// From the front of the stack to the back.
static const char *const pens[PEN_COUNT] = {"#f08a24", "#d6336c", "#7048a8", "#14507a"};

// The seedling is on top, and each later ring spreads out below it, like the terraces of a hill.
static const growfold_PlotSettings choices = {
    .front = growfold_Front_oldest,
    .shift_x = 6,
    .shift_y = 24,
    .gap = 16,              // A little more than the pen is wide.
    .shortest_stroke = 60,  // Anything shorter would just be a blot.
    .pens = PEN_COUNT,
};

static double rate_at(void *context, const growfold_Spot *spot) {
  (void)context, (void)spot;
  return 1.0;
}

static bool plant(growfold_Growth *growth) {
  enum { COUNT = 24, RADIUS = 600 };
  growfold_Spot spots[COUNT];
  for (int i = 0; i < COUNT; i++) {
    double angle = 2 * M_PI * i / COUNT;
    spots[i] = (growfold_Spot){lround(RADIUS * cos(angle)), lround(RADIUS * sin(angle))};
  }
  return growfold_Growth_add_loop(growth, (growfold_SpotSlice){spots, COUNT}).kind == growfold_IntOrRefusal_ok;
}

// The page is just large enough for the strokes and a margin.
static void print_page(growfold_StrokeList plot) {
  double left = 0, top = 0, right = 0, bottom = 0;
  for (size_t i = 0; i < plot.size; i++) {
    for (size_t j = 0; j < plot.data[i].spots.size; j++) {
      growfold_Spot spot = plot.data[i].spots.data[j];
      left = fmin(left, spot.x), right = fmax(right, spot.x);
      top = fmin(top, spot.y), bottom = fmax(bottom, spot.y);
    }
  }

  double width = right - left + 2 * MARGIN, height = bottom - top + 2 * MARGIN;
  printf("<svg xmlns=\"http://www.w3.org/2000/svg\" width=\"%.3fmm\" height=\"%.3fmm\" viewBox=\"%.0f %.0f %.0f %.0f\"\n"
         "  fill=\"none\" stroke-width=\"12\" stroke-linecap=\"round\" stroke-linejoin=\"round\">\n",
         width / UNITS_PER_MM, height / UNITS_PER_MM, left - MARGIN, top - MARGIN, width, height);
}

static void print_stroke(growfold_SpotList spots) {
  printf("<polyline points=\"");
  for (size_t i = 0; i < spots.size; i++) printf("%d,%d ", spots.data[i].x, spots.data[i].y);
  puts("\"/>");
}

// The strokes already come pen by pen, in a good order for the plotter.
static void print_svg(growfold_StrokeList plot) {
  print_page(plot);
  size_t next = 0;
  for (int pen = 0; pen < PEN_COUNT; pen++) {
    printf("<g id=\"pen%d\" stroke=\"%s\">\n", pen, pens[pen]);
    for (; next < plot.size && plot.data[next].pen == pen; next++) print_stroke(plot.data[next].spots);
    puts("</g>");
  }
  puts("</svg>");
}

static bool draw(growfold_Growth *growth, long ticks) {
  if (!plant(growth)) {
    fputs("stack: the starting loop was refused\n", stderr);
    return false;
  }
  for (long tick = 0; tick < ticks; tick++) growfold_Growth_tick(growth, rate_at, NULL);

  growfold_StrokeListOrBadPlot plot = growfold_Growth_plot(growth, &choices);
  if (plot.kind != growfold_StrokeListOrBadPlot_ok) {
    fprintf(stderr, "stack: the plot was refused, for growfold_BadPlot number %d\n", plot.failed);
    return false;
  }
  print_svg(plot.ok);
  growfold_drop_StrokeList(&plot.ok);
  return true;
}

static bool read_number(const char *text, long *number) {
  char *end;
  *number = strtol(text, &end, 10);
  return end != text && *end == '\0' && *number >= 0;
}

int main(int argc, char **argv) {
  long ticks = 432, seed = 1;
  if (argc > 3 || (argc > 1 && !read_number(argv[1], &ticks)) || (argc > 2 && !read_number(argv[2], &seed))) {
    fputs("usage: stack [TICKS [SEED]] > stack.svg\n", stderr);
    return 2;
  }

  growfold_Settings settings = {.spacing = SPACING, .seed = seed, .ticks_per_ring = TICKS_PER_RING};
  growfold_GrowthOrBadSettings made = growfold_Growth_new(&settings);
  if (made.kind != growfold_GrowthOrBadSettings_ok) {
    fputs("stack: the spacing is too small\n", stderr);
    return 1;
  }

  bool is_drawn = draw(&made.ok, ticks);
  growfold_drop_Growth(&made.ok);

  if (fflush(stdout) != 0 || ferror(stdout)) {
    fputs("stack: the drawing couldn't be written\n", stderr);
    return 1;
  }
  return is_drawn ? 0 : 1;
}
