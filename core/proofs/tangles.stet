// Shows that the sheet stays untangled when a path is redrawn.

part of sheet

proof fn a_clear_path_adds_no_tangle(
  was: SegmentIndex,
  now: SegmentIndex,
  first_id: Size,
  second_id: Size,
  path: Path,
) {
  require is_untangled(was), path.is_drawable()
  require now.get(first_id) == path.first, now.get(second_id) == path.second
  require every id: Size {
    id == first_id
      or id == second_id
      or (now.get(id) == was.get(id)
        and not (was.get(id) is some(edge) and path.clashes_with(edge)))
  }

  claim is_untangled(now)

  // The path was only tested against each other edge one way round.
  prove every id: Size {
    if now.get(id) is some(edge) {
      clash(edge, path.first) == clash(path.first, edge)
        and clash(edge, path.second else path.first) == clash(path.second else path.first, edge)
    }
  } by {
    if now.get(id) is some(edge) {
      a_clash_is_mutual(edge, path.first)
      a_clash_is_mutual(edge, path.second else path.first)
    }
  }
}

proof fn a_clash_is_mutual(a: Segment, b: Segment) { claim clash(a, b) == clash(b, a) }
