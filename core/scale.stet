// The lengths that set the size of the folds. They're in grid units, and all come from the spacing.

pub data Scale {
  // Lines that are closer than this push each other away.
  reach: F64,
  // A longer segment pushes harder, up to this length.
  full_push_length: F64,
  // A piece of wall that's closer than this pushes as if it were longer.
  close_wall_gap: F64,
  // A growing edge between two starting points splits when it's longer than this.
  starting_split_length: F64,
  // Any other growing edge splits when it's longer than this.
  grown_split_length: F64,
  // An edge that's no longer than this gains its point near its middle.
  middle_bud_length: F64,
  // An edge that's no longer than this forgets its drawn shape as it grows.
  forgetting_length: F64,
  // A starting edge that was drawn shorter than this has its growth counted from this length.
  least_drawn_length: F64,
  // A starting point is removed when it's closer than this to an older neighbor.
  starting_prune_gap: F64,
  // Any other point is removed when it's this close.
  grown_prune_gap: F64,
  // The furthest that a point moves in one tick.
  longest_step: F64,
  // A joint gets stiffer with the length of its edges, up to this.
  longest_lever: F64,
  // The furthest that a point of a drawn shape goes, unless growth takes it there.
  longest_drift: F64,
}

pub fn Scale.new(spacing: F64) -> Scale {
  // Edges of less than two grid units would be a staircase, which is longer than the line itself.
  fine_edge = max(spacing / 8.0, 2.0)
  usual_edge = max(spacing / 2.0, 4.0)
  grown_edge = max(spacing * 0.6, 4.0)
  Scale {
    reach: spacing * 1.25,
    full_push_length: usual_edge,
    close_wall_gap: spacing / 16.0,
    starting_split_length: usual_edge,
    grown_split_length: grown_edge,
    middle_bud_length: usual_edge,
    forgetting_length: grown_edge,
    least_drawn_length: fine_edge,
    starting_prune_gap: fine_edge,
    grown_prune_gap: spacing / 16.0,
    longest_step: spacing / 8.0,
    longest_lever: spacing / 3.0,
    longest_drift: spacing * 4.5,
  }
}
