// Runs a stopped gear and three small dishes for thousands of ticks. The seed is the argument.
#include "helpers.h"

static void test_stopped_gear(uint64_t seed) {
  growfold_Growth growth = new_growth((growfold_Settings){.spacing = SPACING, .seed = seed});
  add_round_loop(&growth, (Round){.count = 800, .radius = 1200, .tooth_depth = 130});
  for (int tick = 0; tick < 2200; tick++) EXPECT(length_after(&growth, 1, tick < 100 ? 0.1 : 0) <= 15210);
  growfold_drop_Growth(&growth);
}

static void test_small_dish(Round dish, Round loop, double rate, double least_length, uint64_t seed) {
  growfold_Growth growth = planted_in_dish(dish, loop, (growfold_Settings){.spacing = SPACING, .seed = seed});
  double earlier = length_after(&growth, 7500, rate);
  double full = length_after(&growth, 500, rate);
  printf("a dish of radius %.0f held %.0f after 8,000 ticks\n", dish.radius, full);
  EXPECT(full >= least_length && full < 1.03 * earlier);
  growfold_drop_Growth(&growth);
}

int main(int argc, char **argv) {
  EXPECT(argc == 2);
  uint64_t seed = atoi(argv[1]);
  test_stopped_gear(seed);
  test_small_dish(circle(180, 880), circle(180, 748), 0.5, 15000, seed);
  test_small_dish(circle(90, 770), circle(90, 693), 1.5, 11000, seed);
  test_small_dish(circle(90, 440), circle(12, 44), 0.5, 3300, seed);
}
