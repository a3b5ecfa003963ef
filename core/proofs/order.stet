// Carries the order of a loop's points through any number of changes.

part of loops

pub proof fn order_carries_over(first: Loops, second: Loops, third: Loops) {
  about keeps_order(first, second), keeps_order(second, third)

  require keeps_order(first, second), keeps_order(second, third)

  claim keeps_order(first, third)
}
