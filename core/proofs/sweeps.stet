// Shows that the sheet's test for a jump misses nothing.

part of sheet

proof fn what_is_swept_is_found(was: Path, path: Path, segment: Segment) {
  about is_swept(was, path, segment)

  claim if is_swept(was, path, segment) {
    segment.bounds().overlaps(path.bounds().union(was.bounds())) and is_between(was, path, segment)
  }

  area = path.bounds().union(was.bounds())
  geometry.a_ray_from_outside(was.first, area, segment)
  geometry.a_ray_from_outside(path.first, area, segment)
  geometry.a_ray_from_outside(was.second else was.first, area, segment)
  geometry.a_ray_from_outside(path.second else path.first, area, segment)
  geometry.a_ray_from_the_middle(was.first, segment)
  geometry.a_ray_from_the_middle(path.first, segment)
  geometry.a_ray_from_the_middle(was.second else was.first, segment)
  geometry.a_ray_from_the_middle(path.second else path.first, segment)
}

pub proof fn crossings_keep_their_parity(was: Path, path: Path, segment: Segment) {
  require have_the_same_ends(was, path), not is_swept(was, path, segment)
  require not meet(was.first, segment), not meet(was.second else was.first, segment)
  require not meet(path.first, segment), not meet(path.second else path.first, segment)

  claim (was.crossings(segment.from) + path.crossings(segment.from)) % 2 == 0
}
