// The lines that a pen draws.

import ./geometry { Segment, Spot }

// A line to draw without lifting the pen.
pub data Stroke {
  // Two or more. Only an outline that's drawn whole ends at the spot where it starts.
  spots: List<Spot>,
  // Pens count from 0.
  pen: Int,
  // The tick of its layer.
  tick: Size,
  // Its loop's position among that layer's outlines.
  loop_number: Size,
}

internal fn Stroke.start(self) -> Spot { @spots[0] }
internal fn Stroke.end(self) -> Spot { @spots[@spots.size - 1] }

// Joins the pieces of one outline, which are in its order, into unbroken lines.
pub fn join(pieces: [Segment]) -> List<List<Spot>> {
  var lines = List<List<Spot>>()
  for at, piece in pieces {
    if at == 0 or pieces[at - 1].to != piece.from { lines.push([piece.from]) }
    lines[lines.size - 1].push(piece.to)
  }

  // The last line may carry on past the outline's first point.
  if lines.size > 1 and pieces[pieces.size - 1].to == pieces[0].from {
    first = lines.remove(0)
    lines[lines.size - 1].extend(first[1..])
  }

  lines
}

pub fn length_of(line: [Spot]) -> F64 {
  var length = 0.0
  for at in 1..line.size {
    length += F64(line[at - 1].squared_distance_to(line[at])).sqrt()
  }

  length
}
