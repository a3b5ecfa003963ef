// The lines that a pen draws.

import ./geometry { Spot }

// A line to draw without lifting the pen.
pub data Stroke {
  // Two or more. Only an outline that's drawn whole ends at the spot where it starts.
  spots: List<Spot>,
  // Pens count from 0.
  pen: Int,
  // The tick of its layer.
  tick: Size,
  // Its loop's position among that layer's outlines.
  loop_number: Size,
}

internal fn Stroke.start(self) -> Spot { @spots[0] }
internal fn Stroke.end(self) -> Spot { @spots[@spots.size - 1] }
