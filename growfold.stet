// Grows closed curves into coral-like folds, without ever letting them cross.

import ./core/geometry

pub type Spot = geometry.Spot
