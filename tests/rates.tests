// A loop with room grows at about its rate and no faster, however it's drawn.

import random
import ../growfold { Settings }
import ../core/figures { Grain, circle, perimeter, roomy_loop }
import ../core/plain { square }
import ./helpers/busy_sheet { BusySheet, busy_rate }
import ./helpers/drawings {
  expect_to_keep_pace, grown, length_of, planted, points_of, small, usual,
}
import ./helpers/gears { Tooth, fine_gear, roomy_gear, scallops, small_gear }

test "a higher rate grows more" {
  counts = [0.1, 1.0, 3.0].map(rate => points_of(grown([square(0, 0, 40)], 100, rate, small)).size)
  expect counts[0] < counts[1] < counts[2]
}

test "a loop that's much smaller than the spacing still grows" {
  var growth = planted([square(0, 0, each(1, 5, 30))], Settings { spacing: each(10, 100) })
  for _ in 0..250 { growth.tick(_ => 3.0) }
  expect points_of(growth).size > 50
}

test "a coarse circle hardly lengthens at a tiny rate" {
  expect length_of(grown([circle(24)], 50, 0.01)) <= 6612.0
}

test "a circle grows at about its rate, however many points it has" {
  start = circle(each(24, 360, 2000))
  expect 1.2 <= length_of(grown([start], 50, 1.0)) / perimeter(start) <= 1.73
}

table Pace | rate: F64 | ticks: Int {
  still    | 0.0       | 60
  creeping | 0.001     | 60
  slow     | 0.15      | 150
  usual    | 1.0       | 30
  fast     | 5.0       | 10
}

test "a loop with room is never longer than its rate allows" (grain: Grain, pace: Pace, seed: u64) {
  set_time_limit(120s)
  start = roomy_loop(F64(grain.spacing), seed)
  var growth = planted([start], Settings { spacing: grain.spacing, seed })
  expect_to_keep_pace(edit growth, [(pace.rate, pace.ticks)])
}

test "a loop stops lengthening when its rate drops to zero" (grain: Grain, pace: Pace, seed: u64) {
  set_time_limit(120s)
  start = roomy_loop(F64(grain.spacing), seed)
  var growth = planted([start], Settings { spacing: grain.spacing, seed })
  for _ in 0..pace.ticks { growth.tick(_ => pace.rate) }

  // A tick moves before it asks for rates, so this one still shows the last tick's growth.
  growth.tick(_ => 0.0)
  expect_to_keep_pace(edit growth, [(0.0, 60)])
}

test "a rate that comes and goes still adds up" {
  period = each(1, 10)
  var growth = planted([circle(60)])
  for tick in 0..300 { growth.tick(_ => F64(tick / period % 2)) }
  expect length_of(growth) > 2.0 * perimeter(circle(60))
}

// Some ticks at one rate. Short fast spells leave the most growth to be withheld.
table Spell | rate: F64 | ticks: Int {
  blink     | 0.0       | 1
  rest      | 0.0       | 15
  creep     | 0.001     | 15
  stroll    | 1.0       | 5
  twitch    | 5.0       | 1
  burst     | 5.0       | 4
}

type Spells = List<Spell> where it.size <= 12

test "a loop with room is never longer than its changing rates allow" (
  grain: Grain,
  spells: Spells,
  seed: u64,
) {
  set_time_limit(120s)
  start = roomy_loop(F64(grain.spacing), seed)
  var growth = planted([start], Settings { spacing: grain.spacing, seed })

  // The last two spells withhold whatever is left, and then release it.
  all_spells = spells + [Spell.blink, :creep]
  expect_to_keep_pace(edit growth, all_spells.map(spell => (spell.rate, spell.ticks)))
}

test "withheld growth waits for a rate above zero, and is then released just once" {
  set_time_limit(120s)
  start = circle(each(60, 360))
  var growth = planted([start])
  for _ in 0..4 { growth.tick(_ => 5.0) }
  for _ in 0..50 { growth.tick(_ => 0.0) }
  expect length_of(growth) < 1.05 * perimeter(start)

  asked_for = 1.05.powi(4) * perimeter(start)
  for _ in 0..5 {
    for _ in 0..100 { growth.tick(_ => 1e-9) }
    growth.tick(_ => 0.0)
    expect length_of(growth) <= 1.05 * asked_for
  }

  expect length_of(growth) >= 0.95 * asked_for
}

test "a finely drawn gear or scalloped circle keeps to its rate" {
  set_time_limit(120s)
  (start, rate, ticks) = each((fine_gear, 0.1, 130), (small_gear, 0.5, 27), (scallops, 0.5, 23))
  var growth = planted([start], Settings { ..usual, seed: u64(each(1..=5)) })
  expect_to_keep_pace(edit growth, [(rate, ticks)])
}

test "a gear doesn't swell after its rate drops to zero" {
  set_time_limit(120s)
  var growth = planted([fine_gear])
  expect_to_keep_pace(edit growth, [(0.1, 100), (0.0, 200)])
}

test "a gear or a scalloped circle still grows" {
  set_time_limit(120s)
  start = each(fine_gear, small_gear, scallops)
  growth = grown([start], 150, 1.5, Settings { ..usual, seed: u64(each(1..=5)) })
  expect length_of(growth) >= 2.0 * perimeter(start)
}

// It's asked to grow by 5% to 25%, so it stops before, while or after it forgets its drawn shape.
test "any gear with room keeps to its rates" (grain: Grain, tooth: Tooth, seed: u64) {
  set_time_limit(120s)
  var rng = random.new(seed)
  start = roomy_gear(tooth, F64(grain.spacing), edit rng)
  ticks = rng.between(2, 80)
  rate = (5.0 + 20.0 * rng.float()) / F64(ticks)
  var growth = planted([start], Settings { spacing: grain.spacing, seed })
  expect_to_keep_pace(edit growth, [(rate, ticks), (0.0, 40)])
}

test "a late loop grows at its own rate, and not at its neighbors'" (grain: Grain, seed: u64) {
  set_time_limit(120s)
  var busy = BusySheet(grain.spacing, 10, seed)
  dish_floor = busy.dish_floor
  expect_to_keep_pace(edit busy.growth, [(0.5, 80)], busy.number, (spot, rate) => {
    busy_rate(dish_floor, spot, rate)
  })

  expect length_of(busy.growth, busy.number) > 1.1 * perimeter(busy.start)
}
