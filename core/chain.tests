import ./plain { spots }

fn Chain.try_to_drop(edit self, at: Size) -> Bool {
  @join(@shortcut_past(at) else return false)
  true
}

test "the ends stay, and any other spot is dropped just once" {
  var chain = Chain(spots([(0, 0), (1, 0), (2, 0), (3, 0)]), 1)
  expect not chain.try_to_drop(0) and not chain.try_to_drop(3)
  (first, second) = each((1, 2), (2, 1))
  expect chain.try_to_drop(first) and chain.try_to_drop(second)
  expect not chain.try_to_drop(each(0..4))
  expect chain.kept_spots() == spots([(0, 0), (3, 0)])
}

test "a spot stays if one that was dropped earlier would be left too far away" {
  var chain = Chain(spots([(0, 0), (100, 14), (200, 9), (300, 0)]), 10)
  expect chain.try_to_drop(1) and not chain.try_to_drop(2)
  expect chain.kept_spots() == spots([(0, 0), (200, 9), (300, 0)])
}

test "a spot is measured to the segment, and not to the line through it" {
  spike = spots([(0, 0), (3000, 0), (2000, 1)])
  expect Chain(spike, 1000).shortcut_past(1) is none
  expect Chain(spike, 1001).shortcut_past(1) == Shortcut { from: 0, to: 2 }
}
