import random

type Change = put(u8, Segment) | remove(u8)

fn expect_the_same_finds(index: SegmentIndex, model: Map<Size, Segment>, area: Bounds) {
  var search = Search {}
  index.find(area, edit search)
  near = model.filter((_, segment) => segment.bounds().overlaps(area))
  expect search.found.size == near.size
  expect Map.of(search.found, entry => (entry.id, entry.segment)) == near
}

test "an index agrees with a plain map" (changes: List<Change>, probe: Segment) {
  var index = SegmentIndex {}, model = Map<Size, Segment>()
  for change in changes {
    match change {
      :put(id, segment) => {
        index.put(id, segment)
        model[id] = segment
      }
      :remove(id) => {
        index.remove(id)
        _ = model.swap_remove(id)
      }
    }

    expect_the_same_finds(index, model, probe.bounds())
  }

  for id in 0..256 { expect index.get(id) == model.get(id) }
}

fn short_segment(edit rng: random.Rng) -> Segment {
  from = Spot { x: i32(rng.between(-500, 500)), y: i32(rng.between(-500, 500)) }
  to = Spot { x: from.x + i32(rng.between(-40, 40)), y: from.y + i32(rng.between(-40, 40)) }
  Segment { from, to }
}

test "a large index still agrees after many moves, removals and repacks" {
  var rng = random.new(1), index = SegmentIndex {}, model = Map<Size, Segment>()
  for step in 0..20_000 {
    id = rng.below(5000)
    if rng.chance(0.1) {
      index.remove(id)
      _ = model.swap_remove(id)
    } else {
      model[id] = short_segment(edit rng)
      index.put(id, model[id])
    }

    if step % 100 == 0 {
      expect_the_same_finds(index, model, short_segment(edit rng).bounds())
    }
  }
}
