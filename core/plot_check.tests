import ./plain

fn passes(lines: [List<(i32, i32)>]) -> Bool {
  check_untangled(lines.map(line => Stroke {
    spots: plain.spots(line),
    pen: 0,
    tick: 0,
    loop_number: 0,
  }))
}

test "the check passes open and closed lines that keep apart" {
  expect passes([])
  expect passes([[(0, 0), (9, 0), (9, 9), (0, 0)], [(0, 1), (8, 9), (4, 9), (0, 9)]])
}

test "the check finds a stroke that touches itself or is just a spot" {
  expect not passes([[(0, 0)]])
  expect not passes([[(0, 0), (0, 0)]])
  expect not passes([[(0, 0), (9, 0), (0, 0)]])
  expect not passes([[(0, 0), (9, 0), (9, 9), (4, 0)]])
  expect not passes([[(-5, 0), (0, 0), (9, 0), (9, 9), (0, 0)]])
}

test "the check finds strokes that cross, or that share an end" {
  expect not passes([[(0, 0), (1, 1)], [(0, 1), (1, 0)]])
  expect not passes([[(0, 0), (9, 0)], [(9, 0), (9, 9)]])
}
