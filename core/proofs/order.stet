// Carries the order of a loop's points through any number of changes.

part of loops

pub proof fn order_carries_over(first: Loops, second: Loops, third: Loops) {
  about keeps_order(first, second), keeps_order(second, third)

  require keeps_order(first, second), keeps_order(second, third)

  claim keeps_order(first, third)
}

proof fn a_lap_has_each_point_once(loops: Loops, number: Size) {
  require number < loops.laps.size

  claim every id: Size {
    loops.laps[number].count_of(id) == Int(loops.has(id) and loops.nodes[id].loop_number == number)
  }
}
