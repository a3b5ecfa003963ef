// Carries the order of a loop's points through any number of changes.

part of loops

pub proof fn order_carries_over(first: Loops, second: Loops, third: Loops) {
  about keeps_order(first, second), keeps_order(second, third)

  require keeps_order(first, second), keeps_order(second, third)

  claim keeps_order(first, third)

  // A point that's there at the start and at the end was there in between.
  prove every number, lap in first.laps { agree_on_order(lap, third.laps[number]) } by {
    agreement_carries_over(lap, second.laps[number], third.laps[number])
  }
}

proof fn agreement_carries_over(first: [Size], second: [Size], third: [Size]) {
  require agree_on_order(first, second), agree_on_order(second, third)
  require every id in third { second.has(id) or not first.has(id) }

  claim agree_on_order(first, third)
}

proof fn a_lap_has_each_point_once(loops: Loops, number: Size) {
  require number < loops.laps.size

  claim every id: Size {
    loops.laps[number].count_of(id) == Int(loops.has(id) and loops.nodes[id].loop_number == number)
  }
}
