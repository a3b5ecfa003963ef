// Checks a tick against the rules that must always hold.

import ../../growfold { Growth, Outline, Parents, Spot }
import ../../core/figures { distance_to_side }
import ../../core/plain
import ./drawings { polygons_of }

// Runs one tick, and checks it against the rules by plain means. `fences` are closed boundaries.
pub fn tick_and_check(edit growth: Growth, fences: [List<Spot>], rate_at: fn(Spot) -> F64) {
  before = growth.outlines()
  was = polygons_of(growth)
  var asked = List<Spot>(), fertile = Set<Spot>()
  growth.tick(spot => {
    rate = rate_at(spot)
    asked.push(spot)
    if rate > 0.0 { fertile.add(spot) }
    rate
  })

  check_questions(growth, asked)
  now = polygons_of(growth)
  expect now.size == was.size
  for number, outline in growth.outlines() {
    expect plain.is_simple(now[number])
    expect plain.has_positive_area(now[number]) == plain.has_positive_area(was[number])
    for other in 0..now.size + fences.size {
      if other == number { continue }
      (old_line, line) = ((was + fences)[other], (now + fences)[other])
      expect plain.are_apart(now[number], line)
      expect plain.surrounds(now[number], line[0]) == plain.surrounds(was[number], old_line[0])
      expect plain.surrounds(line, now[number][0]) == plain.surrounds(old_line, was[number][0])
    }

    old_ids = before[number].points.map(point => point.id)
    ids = outline.points.map(point => point.id)
    expect ids.filter(id => old_ids.has(id)) == old_ids.filter(id => ids.has(id))
    expect outline.points.all(point => old_ids.has(point.id) or fertile.has(point.spot))
    check_ages_and_parents(growth, before[number], outline)
  }
}

// The rate is asked once for each edge, about a spot on it, give or take the rounding to the grid.
// Those are the edges that the tick ends with, but for its new points.
fn check_questions(growth: Growth, asked: [Spot]) {
  edges = growth.outlines().flat_map(outline => {
    plain.sides(outline.points.filter(point => point.age > 0).map(point => point.spot))
  })

  expect asked.size == edges.size
  for at, edge in edges { expect distance_to_side(asked[at], edge) < 0.71 }
}

fn check_ages_and_parents(growth: Growth, before: Outline, now: Outline) {
  old_ages = Map.of(before.points, point => (point.id, point.age))
  for at, point in now.points {
    if old_ages.get(point.id) is some(age) {
      expect point.age == age + 1
      continue
    }

    parents = Parents {
      before: now.points[at - 1].id,
      after: now.points[(at + 1) % now.points.size].id,
    }

    expect point.age == 0
    expect growth.ancestry(point.id)?.parents == parents
    expect growth.ancestry(point.id)?.born == growth.tick_count()

    lineage = [point.id, parents.before, parents.after].filter_map(id => growth.ancestry(id))
    expect lineage[0].founder == lineage[1].founder
    expect lineage[0].generation == 1 + max(lineage[1].generation, lineage[2].generation)
  }
}
